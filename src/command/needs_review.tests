// Which names the command sends to review, and what it shows for each.
import server/scenarios
import /src/main { expect_report, run_on, sample_files, with_headers }

test "ordinary Hindi, Khmer, Thai and Vietnamese names are clear" with scenarios {
  applications = "भारत.com,Asha\nខ្មែរ.com,Dara\nที่นี่.com,Niran\nviệt.vn,Linh\n"
  expect_report(with_headers(applications, ""), 0, """
    Compared 4 applications and 0 existing names. Of the applications:
          0 FLAGGED: could pass for someone else's name
          0 NEEDS REVIEW: not cleared, and not accused
          0 clear: only resembles its owner's names
          4 clear: resembles no other name

    == Applications with no lookalike ==
      भारत.com
        application on line 2, owner "Asha"
      ខ្មែរ.com
        application on line 3, owner "Dara"
      ที่นี่.com
        application on line 4, owner "Niran"
      việt.vn
        application on line 5, owner "Linh"

    """)
}

test "a name with an added mark isn't cleared" with scenarios {
  name = each("paypal\u{17d2}.com", "mi\u{307}crosoft.com", "xn--microsoft-6jf.com")
  run = run_on(sample_files("{name},Mallory\n"))
  expect run.exit_code == 1 and run.stdout.contains(" 1 NEEDS REVIEW")
}

test "a name with a stray mark is shown the mark, and what it could pass for" with scenarios {
  applications = "paypal\u{17d2}.com,Mallory\nxn--microsoft-6jf.com,Mallory\n"
  existing = "paypal.com,PayPal\nmicrosoft.com,Microsoft\n"
  expect_report(with_headers(applications, existing), 1, """
    Compared 2 applications and 2 existing names. Of the applications:
          0 FLAGGED: could pass for someone else's name
          2 NEEDS REVIEW: not cleared, and not accused
          0 clear: only resembles its owner's names
          0 clear: resembles no other name

    == Needs review ==
    These names couldn't be confirmed, which is no sign of fraud. The codec follows the naming rules
    of 2003, so it fails some names that are valid today.

      paypal\u{17d2}.com
        application on line 2, owner "Mallory"
        label "paypal\u{17d2}" has U+17D2, a mark that doesn't belong to its letter
        read another way, looks like paypal.com (existing name on line 2, owner "PayPal")

      mi\u{307}crosoft.com
        application on line 3, owner "Mallory", written xn--microsoft-6jf.com
        label "xn--microsoft-6jf" has U+0307, a mark that doesn't belong to its letter
        read another way, looks like microsoft.com (existing name on line 3, owner "Microsoft")

    """)
}

test "names with stray marks are grouped by their own letters, and aren't flagged" with scenarios {
  applications = "l\u{17d2}ink.com,Bob\n"
  expect_report(with_headers(applications, "1\u{17d2}ink.com,Ann\n"), 1, """
    Compared 1 application and 1 existing name. Of the applications:
          0 FLAGGED: could pass for someone else's name
          1 NEEDS REVIEW: not cleared, and not accused
          0 clear: only resembles its owner's names
          0 clear: resembles no other name

    == Different owners ==

    A group of 2 names like 1\u{17d2}ink.com
      [1]\u{17d2}ink.com
        existing name on line 2, owner "Ann"
        NEEDS REVIEW: not cleared, and not accused
      [l]\u{17d2}ink.com
        application on line 2, owner "Bob"
        NEEDS REVIEW: not cleared, and not accused
        compared with 1\u{17d2}ink.com, owner "Ann":
          letter 1 is l (U+006C Latin)
            like 1 (U+0031), by table line 2

    == Needs review ==
    These names couldn't be confirmed, which is no sign of fraud. The codec follows the naming rules
    of 2003, so it fails some names that are valid today.

      l\u{17d2}ink.com
        application on line 2, owner "Bob"
        label "l\u{17d2}ink" has U+17D2, a mark that doesn't belong to its letter
        is in the group of 2 names like 1\u{17d2}ink.com

      1\u{17d2}ink.com
        existing name on line 2, owner "Ann"
        label "1\u{17d2}ink" has U+17D2, a mark that doesn't belong to its letter
        is in the group of 2 names like 1\u{17d2}ink.com

    """)
}

test "a name with a styled letter isn't cleared" with scenarios {
  name = each("ᵖaypal.com", "🄿aypal.com", "xn--aypal-c463d.com")
  run = run_on(sample_files("{name},Mallory\n"))
  expect run.exit_code == 1 and run.stdout.contains(" 1 NEEDS REVIEW")
}

test "a name with a styled letter is shown how it's read, and what it could pass for"
    with scenarios {
  applications = "ᵖaypal.com,Mallory\nxn--aypal-c463d.com,Mallory\nᵖaypa1\u{17d2}.com,Eve\n"
  expect_report(with_headers(applications, "paypal.com,PayPal\n"), 1, """
    Compared 3 applications and 1 existing name. Of the applications:
          0 FLAGGED: could pass for someone else's name
          3 NEEDS REVIEW: not cleared, and not accused
          0 clear: only resembles its owner's names
          0 clear: resembles no other name

    == Needs review ==
    These names couldn't be confirmed, which is no sign of fraud. The codec follows the naming rules
    of 2003, so it fails some names that are valid today.

      ᵖaypal.com
        application on line 2, owner "Mallory"
        label "ᵖaypal" is read as "paypal" by today's rules
        read another way, looks like paypal.com (existing name on line 2, owner "PayPal")
        read another way, looks like another reading of ᵖaypa1\u{17d2}.com (application on line 4, owner "Eve")

      🄿aypal.com
        application on line 3, owner "Mallory", written xn--aypal-c463d.com
        label "xn--aypal-c463d" is read as "paypal" by today's rules
        read another way, looks like paypal.com (existing name on line 2, owner "PayPal")
        read another way, looks like another reading of ᵖaypa1\u{17d2}.com (application on line 4, owner "Eve")

      ᵖaypa1\u{17d2}.com
        application on line 4, owner "Eve"
        label "ᵖaypa1\u{17d2}" is read as "paypa1\u{17d2}" by today's rules
        read another way, looks like paypal.com (existing name on line 2, owner "PayPal")
        read another way, looks like another reading of ᵖaypal.com (application on line 2, owner "Mallory")

    """)
}

test "names that can't be registered go to review, in either file" with scenarios {
  long = "bücher.".repeat(18) + "de"
  applications = "-paypal.com,Mallory\nxn--bcher--3ya.de,Eve\n{long},Kim\npay-pal.com,Ann\n"
  expect_report(with_headers(applications, "paypal.com,PayPal\nshop-.com,Bob\n"), 1, """
    Compared 4 applications and 2 existing names. Of the applications:
          0 FLAGGED: could pass for someone else's name
          3 NEEDS REVIEW: not cleared, and not accused
          0 clear: only resembles its owner's names
          1 clear: resembles no other name

    == Needs review ==
    These names couldn't be confirmed, which is no sign of fraud. The codec follows the naming rules
    of 2003, so it fails some names that are valid today.

      -paypal.com
        application on line 2, owner "Mallory"
        label "-paypal" begins or ends with a hyphen

      bücher-.de
        application on line 3, owner "Eve", written xn--bcher--3ya.de
        label "xn--bcher--3ya" begins or ends with a hyphen

      {long}
        application on line 4, owner "Kim"
        the whole name is longer than DNS allows

      shop-.com
        existing name on line 3, owner "Bob"
        label "shop-" begins or ends with a hyphen

    == Applications with no lookalike ==
      pay-pal.com
        application on line 5, owner "Ann"

    """)
}

test "each label's reason is shown, with the report's own marks escaped" with scenarios {
  long = "a".repeat(64)
  applications = "ß..{long}.a[b.de,\"Bob \"\"Ann\"\" <x>\"\npaypal.com,Eve\n"
  existing = "paypal.com。,PayPal\n"
  expect_report(with_headers(applications, existing, ""), 1, """
    Compared 2 applications and 1 existing name. Of the applications:
          0 FLAGGED: could pass for someone else's name
          2 NEEDS REVIEW: not cleared, and not accused
          0 clear: only resembles its owner's names
          0 clear: resembles no other name

    == Needs review ==
    These names couldn't be confirmed, which is no sign of fraud. The codec follows the naming rules
    of 2003, so it fails some names that are valid today.

      ß..{long}.a<U+005B>b.de
        application on line 2, owner "Bob <U+0022>Ann<U+0022> <U+003C>x>"
        label "ß" came back from the codec as "ss"
        label "" is empty
        label "{long}" is longer than DNS allows
        label "a<U+005B>b" has U+005B, which doesn't belong in a host name

      paypal.com
        application on line 3, owner "Eve"
        looks like another reading of paypal.com。 (existing name on line 2, owner "PayPal")

      paypal.com。
        existing name on line 2, owner "PayPal"
        label "com。" came back from the codec as "com."
        read another way, looks like paypal.com (application on line 3, owner "Eve")

    """)
}

test "a name with an invisible character holds back a stranger's lookalike, and not its owner's"
    with scenarios {
  applications = "paypa1.com,Bob\nshop.com,Ann\n"
  existing = "paypal\u{2064}.com,Ann\nsh\u{2064}op.com,Ann\n"
  expect_report(with_headers(applications, existing), 1, """
    Compared 2 applications and 2 existing names. Of the applications:
          0 FLAGGED: could pass for someone else's name
          1 NEEDS REVIEW: not cleared, and not accused
          0 clear: only resembles its owner's names
          1 clear: resembles no other name

    == Needs review ==
    These names couldn't be confirmed, which is no sign of fraud. The codec follows the naming rules
    of 2003, so it fails some names that are valid today.

      paypa1.com
        application on line 2, owner "Bob"
        looks like another reading of paypal<U+2064>.com (existing name on line 2, owner "Ann")

      paypal<U+2064>.com
        existing name on line 2, owner "Ann"
        label "paypal<U+2064>" has U+2064, which doesn't belong in a host name
        read another way, looks like paypa1.com (application on line 2, owner "Bob")

      sh<U+2064>op.com
        existing name on line 3, owner "Ann"
        label "sh<U+2064>op" has U+2064, which doesn't belong in a host name
        read another way, looks like shop.com (application on line 3, owner "Ann")

    == Applications with no lookalike ==
      shop.com
        application on line 3, owner "Ann"

    """)
}

test "a second reading still undoes what the codec does" with scenarios {
  applications = "strasse.de,Bob\n"
  expect_report(with_headers(applications, "straße\u{2064}.de,Jo\n"), 1, """
    Compared 1 application and 1 existing name. Of the applications:
          0 FLAGGED: could pass for someone else's name
          1 NEEDS REVIEW: not cleared, and not accused
          0 clear: only resembles its owner's names
          0 clear: resembles no other name

    == Needs review ==
    These names couldn't be confirmed, which is no sign of fraud. The codec follows the naming rules
    of 2003, so it fails some names that are valid today.

      strasse.de
        application on line 2, owner "Bob"
        looks like another reading of straße<U+2064>.de (existing name on line 2, owner "Jo")

      straße<U+2064>.de
        existing name on line 2, owner "Jo"
        label "straße<U+2064>" came back from the codec as "strasse<U+2064>"
        read another way, looks like strasse.de (application on line 2, owner "Bob")

    """)
}

test "two owners' names under review are tied together by their second readings" with scenarios {
  applications = "gr0ssstraße.de,Mallory\ngroßstrasse.de,Stadtplan\nmaßstraße.de,Jo\n"
  existing = "großstraße.de,Stadtplan\nmassstraße.de,Jo\n"
  expect_report(with_headers(applications, existing), 1, """
    Compared 3 applications and 2 existing names. Of the applications:
          0 FLAGGED: could pass for someone else's name
          3 NEEDS REVIEW: not cleared, and not accused
          0 clear: only resembles its owner's names
          0 clear: resembles no other name

    == Needs review ==
    These names couldn't be confirmed, which is no sign of fraud. The codec follows the naming rules
    of 2003, so it fails some names that are valid today.

      gr0ssstraße.de
        application on line 2, owner "Mallory"
        label "gr0ssstraße" came back from the codec as "gr0ssstrasse"
        read another way, looks like another reading of großstraße.de (existing name on line 2, owner "Stadtplan")

      großstrasse.de
        application on line 3, owner "Stadtplan"
        label "großstrasse" came back from the codec as "grossstrasse"
        read another way, looks like another reading of gr0ssstraße.de (application on line 2, owner "Mallory")

      maßstraße.de
        application on line 4, owner "Jo"
        label "maßstraße" came back from the codec as "massstrasse"

      großstraße.de
        existing name on line 2, owner "Stadtplan"
        label "großstraße" came back from the codec as "grossstrasse"
        read another way, looks like another reading of gr0ssstraße.de (application on line 2, owner "Mallory")

      massstraße.de
        existing name on line 3, owner "Jo"
        label "massstraße" came back from the codec as "massstrasse"

    """)
}

test "an entry is shown the first name that's read alike and isn't its owner's" with scenarios {
  applications = "fass.de,Ann\nｆass.de,Cy\n"
  existing = "faß.de,Ann\nfᵃss.de,Ann\nfa\u{2064}ss.de,Bob\n"
  expect_report(with_headers(applications, existing), 1, """
    Compared 2 applications and 3 existing names. Of the applications:
          0 FLAGGED: could pass for someone else's name
          2 NEEDS REVIEW: not cleared, and not accused
          0 clear: only resembles its owner's names
          0 clear: resembles no other name

    == Needs review ==
    These names couldn't be confirmed, which is no sign of fraud. The codec follows the naming rules
    of 2003, so it fails some names that are valid today.

      fass.de
        application on line 2, owner "Ann"
        looks like another reading of fa<U+2064>ss.de (existing name on line 4, owner "Bob")

      ｆass.de
        application on line 3, owner "Cy"
        label "ｆass" came back from the codec as "fass"
        read another way, looks like fass.de (application on line 2, owner "Ann")
        read another way, looks like another reading of faß.de (existing name on line 2, owner "Ann")

      faß.de
        existing name on line 2, owner "Ann"
        label "faß" came back from the codec as "fass"
        read another way, looks like fass.de (application on line 2, owner "Ann")
        read another way, looks like another reading of fa<U+2064>ss.de (existing name on line 4, owner "Bob")

      fᵃss.de
        existing name on line 3, owner "Ann"
        label "fᵃss" is read as "fass" by today's rules
        read another way, looks like fass.de (application on line 2, owner "Ann")
        read another way, looks like another reading of fa<U+2064>ss.de (existing name on line 4, owner "Bob")

      fa<U+2064>ss.de
        existing name on line 4, owner "Bob"
        label "fa<U+2064>ss" has U+2064, which doesn't belong in a host name
        read another way, looks like fass.de (application on line 2, owner "Ann")
        read another way, looks like another reading of faß.de (existing name on line 2, owner "Ann")

    """)
}

test "an entry isn't shown a name that's read alike if they share a group" with scenarios {
  applications = "ßl.de,Ann\nß1.de,Bob\nｓsl.de,Cy\n"
  existing = ""
  expect_report(with_headers(applications, existing), 1, """
    Compared 3 applications and 0 existing names. Of the applications:
          0 FLAGGED: could pass for someone else's name
          3 NEEDS REVIEW: not cleared, and not accused
          0 clear: only resembles its owner's names
          0 clear: resembles no other name

    == Different owners ==

    A group of 2 names like ßl.de
      ß[l].de
        application on line 2, owner "Ann"
        NEEDS REVIEW: not cleared, and not accused
        compared with ß1.de, owner "Bob":
          letter 2 is l (U+006C Latin)
            like 1 (U+0031), by table line 2
      ß[1].de
        application on line 3, owner "Bob"
        NEEDS REVIEW: not cleared, and not accused
        compared with ßl.de, owner "Ann":
          letter 2 is 1 (U+0031)
            like l (U+006C Latin), by table line 2

    == Needs review ==
    These names couldn't be confirmed, which is no sign of fraud. The codec follows the naming rules
    of 2003, so it fails some names that are valid today.

      ßl.de
        application on line 2, owner "Ann"
        label "ßl" came back from the codec as "ssl"
        is in the group of 2 names like ßl.de

      ß1.de
        application on line 3, owner "Bob"
        label "ß1" came back from the codec as "ss1"
        is in the group of 2 names like ßl.de

      ｓsl.de
        application on line 4, owner "Cy"
        label "ｓsl" came back from the codec as "ssl"
        read another way, looks like another reading of ßl.de (application on line 2, owner "Ann")

    """)
}

test "a row of 512 bytes is repeated, and a longer one is referred to by its line" with scenarios {
  (longest, too_long) = ("A".repeat(505), "B".repeat(506))  // Each name has 7 bytes.
  applications = "fass.de,Kim\nmass.de,Kim\n"
  existing = "faß.de,{longest}\nmaß.de,{too_long}\n"
  expect_report(with_headers(applications, existing), 1, """
    Compared 2 applications and 2 existing names. Of the applications:
          0 FLAGGED: could pass for someone else's name
          2 NEEDS REVIEW: not cleared, and not accused
          0 clear: only resembles its owner's names
          0 clear: resembles no other name

    == Needs review ==
    These names couldn't be confirmed, which is no sign of fraud. The codec follows the naming rules
    of 2003, so it fails some names that are valid today.

      fass.de
        application on line 2, owner "Kim"
        looks like another reading of faß.de (existing name on line 2, owner "{longest}")

      mass.de
        application on line 3, owner "Kim"
        looks like another reading of the existing name on line 3

      faß.de
        existing name on line 2, owner "{longest}"
        label "faß" came back from the codec as "fass"
        read another way, looks like fass.de (application on line 2, owner "Kim")

      maß.de
        existing name on line 3, owner "{too_long}"
        label "maß" came back from the codec as "mass"
        read another way, looks like mass.de (application on line 3, owner "Kim")

    """)
}
