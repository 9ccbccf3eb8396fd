name,owner
xn--pypai-4ve.com,Mallory
ma11.com,Mall Ltd
xn--strae-oqa.de,Jo
bücher.de,Kim
