// What the command reports when the table has sequences, such as rn for m.
import server/scenarios
import /src/main { expect_report, with_headers }

test "a sequence passes for its letter, even with a lookalike inside it" with scenarios {
  rows = "l,1\no,0\nm,rn\nw,vv\nd,cl\n"
  applications = "rnicr0soft.com,Mallory\nc1ropbox.com,Mallory\n"
  existing = "microsoft.com,Microsoft\ndropbox.com,Dropbox\n"
  expect_report(with_headers(applications, existing, rows), 1, """
    Compared 2 applications and 2 existing names. Of the applications:
          2 FLAGGED: could pass for someone else's name
          0 NEEDS REVIEW: not cleared, and not accused
          0 clear: only resembles its owner's names
          0 clear: resembles no other name

    == Different owners ==

    A group of 2 names like microsoft.com
      [m]icr[o]soft.com
        existing name on line 2, owner "Microsoft"
      [rn]icr[0]soft.com
        application on line 2, owner "Mallory"
        FLAGGED: could pass for someone else's name
        compared with microsoft.com, owner "Microsoft":
          letters 1-2 are rn, in place of m
            rn (U+0072 Latin, U+006E Latin) is like m (U+006D Latin), by table line 4
          letter 6 is 0 (U+0030)
            like o (U+006F Latin), by table line 3

    A group of 2 names like dropbox.com
      [d]ropbox.com
        existing name on line 3, owner "Dropbox"
      [c1]ropbox.com
        application on line 3, owner "Mallory"
        FLAGGED: could pass for someone else's name
        compared with dropbox.com, owner "Dropbox":
          letters 1-2 are c1, in place of d
            1 (U+0031) is like l (U+006C Latin), by table line 2
            cl (U+0063 Latin, U+006C Latin) is like d (U+0064 Latin), by table line 6

    """)
}

test "a sequence may be code points, and doesn't reach across a dot" with scenarios {
  rows = "U+0072 U+006E,m\n"
  applications = "modem.com,Ann\nmodenn.com,Bob\nmoder.n.com,Bob\n"
  existing = "modern.com,Ann\n"
  expect_report(with_headers(applications, existing, rows), 0, """
    Compared 3 applications and 1 existing name. Of the applications:
          0 FLAGGED: could pass for someone else's name
          0 NEEDS REVIEW: not cleared, and not accused
          1 clear: only resembles its owner's names
          2 clear: resembles no other name

    == One owner ==

    A group of 2 names like modern.com
      mode[rn].com
        existing name on line 2, owner "Ann"
      mode[m].com
        application on line 2, owner "Ann"
        clear: only resembles its owner's names
        compared with modern.com, owner "Ann":
          letter 5 is m, in place of rn
            m (U+006D Latin) is like rn (U+0072 Latin, U+006E Latin), by table line 2

    == Applications with no lookalike ==
      modenn.com
        application on line 3, owner "Bob"
      moder.n.com
        application on line 4, owner "Bob"

    """)
}

test "pieces that overlap are bracketed together" with scenarios {
  rows = "l,1\no,0\nm,rn\nw,vv\nd,cl\n"
  applications = "wv.com,Mallory\nvvv.com,Eve\n"
  existing = "vw.com,VW\n"
  expect_report(with_headers(applications, existing, rows), 1, """
    Compared 2 applications and 1 existing name. Of the applications:
          2 FLAGGED: could pass for someone else's name
          0 NEEDS REVIEW: not cleared, and not accused
          0 clear: only resembles its owner's names
          0 clear: resembles no other name

    == Different owners ==

    A group of 3 names like vw.com
      [vw].com
        existing name on line 2, owner "VW"
      [wv].com
        application on line 2, owner "Mallory"
        FLAGGED: could pass for someone else's name
        compared with vw.com, owner "VW":
          letters 1-2 are wv, in place of vw
            w (U+0077 Latin) is like vv (U+0076 Latin, U+0076 Latin), by table line 5
            vv (U+0076 Latin, U+0076 Latin) is like w (U+0077 Latin), by table line 5
      [vvv].com
        application on line 3, owner "Eve"
        FLAGGED: could pass for someone else's name
        compared with vw.com, owner "VW":
          letters 2-3 are vv, in place of w
            vv (U+0076 Latin, U+0076 Latin) is like w (U+0077 Latin), by table line 5

    """)
}

test "two letters with the same sequence are linked through it" with scenarios {
  rows = "m,rn\nм,rn\nd,cI\n"
  applications = "мd.net,Mallory\nmci.net,Eve\n"
  existing = "md.net,Ann\n"
  expect_report(with_headers(applications, existing, rows), 1, """
    Compared 2 applications and 1 existing name. Of the applications:
          2 FLAGGED: could pass for someone else's name
          0 NEEDS REVIEW: not cleared, and not accused
          0 clear: only resembles its owner's names
          0 clear: resembles no other name

    == Different owners ==

    A group of 3 names like md.net
      [m][d].net
        existing name on line 2, owner "Ann"
      [м][d].net
        application on line 2, owner "Mallory"
        FLAGGED: could pass for someone else's name
        compared with md.net, owner "Ann":
          letter 1 is м, in place of m
            м (U+043C Cyrillic) is like rn (U+0072 Latin, U+006E Latin), by table line 3
            rn (U+0072 Latin, U+006E Latin) is like m (U+006D Latin), by table line 2
      [m][ci].net
        application on line 3, owner "Eve"
        FLAGGED: could pass for someone else's name
        compared with md.net, owner "Ann":
          letters 2-3 are ci, in place of d
            ci (U+0063 Latin, U+0069 Latin) is like d (U+0064 Latin), by table line 4, which pairs d with cI

    """)
}

test "a letter has the sequence of the letter that it's linked to" with scenarios {
  rows = "l,1\no,0\nm,rn\nw,vv\nd,cl\nd,c1\nw,ԝ\n"
  applications = "saԝy.com,Mallory\nԝeb.com,Mallory\n"
  existing = "savvy.com,Ann\nweb.com,Bob\n"
  expect_report(with_headers(applications, existing, rows), 1, """
    Compared 2 applications and 2 existing names. Of the applications:
          2 FLAGGED: could pass for someone else's name
          0 NEEDS REVIEW: not cleared, and not accused
          0 clear: only resembles its owner's names
          0 clear: resembles no other name

    == Different owners ==

    A group of 2 names like savvy.com
      sa[vv]y.com
        existing name on line 2, owner "Ann"
      sa[ԝ]y.com
        application on line 2, owner "Mallory"
        FLAGGED: could pass for someone else's name
        compared with savvy.com, owner "Ann":
          letter 3 is ԝ, in place of vv
            ԝ (U+051D Cyrillic) is like w (U+0077 Latin), by table line 8
            w (U+0077 Latin) is like vv (U+0076 Latin, U+0076 Latin), by table line 5

    A group of 2 names like web.com
      [w]eb.com
        existing name on line 3, owner "Bob"
      [ԝ]eb.com
        application on line 3, owner "Mallory"
        FLAGGED: could pass for someone else's name
        compared with web.com, owner "Bob":
          letter 1 is ԝ (U+051D Cyrillic)
            like w (U+0077 Latin), by table line 8

    """)
}

test "sequences link names under review, and their second readings" with scenarios {
  rows = "l,1\no,0\nm,rn\nw,vv\nd,cl\nß,ss\n"
  applications = "straße.de,Jo\narnazon.com,Bob\n"
  existing = "strasse.de,Stadtplan\nama\u{2064}zon.com,Ann\n"
  expect_report(with_headers(applications, existing, rows), 1, """
    Compared 2 applications and 2 existing names. Of the applications:
          0 FLAGGED: could pass for someone else's name
          2 NEEDS REVIEW: not cleared, and not accused
          0 clear: only resembles its owner's names
          0 clear: resembles no other name

    == Different owners ==

    A group of 2 names like strasse.de
      stra[ss]e.de
        existing name on line 2, owner "Stadtplan"
      stra[ß]e.de
        application on line 2, owner "Jo"
        NEEDS REVIEW: not cleared, and not accused
        compared with strasse.de, owner "Stadtplan":
          letter 5 is ß, in place of ss
            ß (U+00DF Latin) is like ss (U+0073 Latin, U+0073 Latin), by table line 7

    == Needs review ==
    These names couldn't be confirmed, which is no sign of fraud. The codec follows the naming rules
    of 2003, so it fails some names that are valid today.

      straße.de
        application on line 2, owner "Jo"
        label "straße" came back from the codec as "strasse"
        is in the group of 2 names like strasse.de

      arnazon.com
        application on line 3, owner "Bob"
        looks like another reading of ama<U+2064>zon.com (existing name on line 3, owner "Ann")

      ama<U+2064>zon.com
        existing name on line 3, owner "Ann"
        label "ama<U+2064>zon" has U+2064, which doesn't belong in a host name
        read another way, looks like arnazon.com (application on line 3, owner "Bob")

    """)
}
