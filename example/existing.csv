name,owner
paypal.com,PayPal
mall.com,Mall Ltd
strasse.de,Stadtplan GmbH
