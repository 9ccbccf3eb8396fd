// These tests run the real main, and the real codec, on a simulated machine.
import server/scenarios { CommandResult, run_command, start_command, write_file }
import ./groups { Entry }
import ./samples { Row, Sample, entries_of, generated_table, model_verdict, row_texts }

// The whole text of each of the three files, with its header.
data Files { applications: Text, existing: Text, confusables: Text }

const digit_rows = "l,1\no,0\n"

// Puts the usual header above each file's rows.
fn with_headers(applications: Str, existing: Str, confusables: Str = digit_rows) -> Files {
  Files {
    applications: "name,owner\n{applications}",
    existing: "name,owner\n{existing}",
    confusables: "letter,lookalike\n{confusables}",
  }
}

// One of these needs review and two look alike, which mustn't change the exit code.
const sample_existing = "paypal.com,Ann\nfaß.de,Cy\nill.net,Di\ni11.net,Ed\n"

fn sample_files(applications: Str) -> Files { with_headers(applications, sample_existing, "l,1\n") }

// Plays the scene on a machine where the files are named new, old and table.
fn with_files(files: Files, scene: fn()) {
  scenarios.run(main, autostart: false, () => {
    write_file("new", files.applications)
    write_file("old", files.existing)
    write_file("table", files.confusables)
    scene()
  })
}

fn run_on(files: Files, command: Str = "new old table") -> CommandResult {
  var run: CommandResult? = none
  with_files(files, () => { run = run_command(command) })
  run else panic("the scene was played")
}

fn expect_report(files: Files, exit_code: u8, report: Str) {
  expect run_on(files) == CommandResult { exit_code, stdout: report }
}

// Expects just this message, whichever report is asked for.
fn expect_refusal(files: Files, message: Str) {
  with_files(files, () => {
    for command in ["new old table", "--brief new old table"] {
      expect run_command(command)
        == CommandResult { exit_code: 2, stderr: "lookalikes: {message}\n" }
    }
  })
}

test "the exit code says whether an application needs attention" with scenarios {
  (applications, exit_code) = each(
    ("", 0),
    ("paypa1.com,Ann\nfresh.com,Bob\n", 0),
    ("paypa1.com,Bob\n", 1),
    ("straße.de,Bob\n", 1),
  )
  run = run_on(sample_files(applications))
  expect run.exit_code == exit_code and run.stderr == "" and run.stdout.starts_with("Compared ")
}

test "a file that can't be used gives no report" with scenarios {
  with_files(sample_files("a.com,Ann\nb.com,\n"), () => {
    expect run_command("new old table")
      == CommandResult { exit_code: 2, stderr: "lookalikes: new: line 3: the owner is blank\n" }
    expect run_command("old missing table")
      == CommandResult { exit_code: 2, stderr: "lookalikes: missing: no such file or folder\n" }
    expect run_command("table old old") == CommandResult {
      exit_code: 2,
      stderr: "lookalikes: old: line 1: the first row has to name the columns letter and lookalike\n",
    }

    write_file("latin1", concat(["name,owner\nb", [0xfc], "cher.de,Ann\n"]))
    run = run_command("latin1 old table")
    expect run.exit_code == 2 and run.stdout == "" and run.stderr.contains("UTF-8")
  })
}

test "a missing argument gives no report" with scenarios {
  run = run_on(sample_files(""), "new old")
  expect run.exit_code == 2 and run.stdout == "" and run.stderr.contains("TABLE")
}

test "a report that can't be delivered isn't a success" with scenarios {
  with_files(sample_files(""), () => {
    process = start_command("new old table")
    process.close_output()
    expect process.wait_for_exit(1m) == 3
  })
}

test "a brief report that can't be delivered isn't a success" with scenarios {
  with_files(sample_files("fresh.com,Bob\n"), () => {
    process = start_command("--brief new old table")
    process.close_output()
    expect process.wait_for_exit(1m) == 3
  })
}

fn rows_of(samples: [Sample]) -> Text {
  samples.map(sample => "{sample.written()},{sample.owner.text}\n").join("")
}

// A slow model of the brief report, which takes the applications one by one.
fn model_brief(samples: [Sample], rows: [Row]) -> Text {
  var text = ""
  for index, sample in samples.filter(sample => sample.kind == :application) {
    word = match model_verdict(sample, samples, rows) {
      :flagged => "flagged"
      :needs_review => "review"
      :own_names_only | :no_lookalike => "clear"
    }

    text.add("{word}\t{index + 2}\t{sample.written()}\t{sample.owner.text}\n")
  }

  text
}

fn below_header(samples: [Sample]) -> List<Entry> {
  entries_of(samples).map(entry => Entry { ..entry, line: entry.line + 1 })
}

// report.tests checks what's rendered. This checks that the command gives it all the files' rows.
test "every row of the three files reaches both reports and the exit code" (
  rows: List<Row>,
  samples: List<Sample>,
) with scenarios {
  applications = samples.filter(sample => sample.kind == :application)
  existing = samples.filter(sample => sample.kind == :existing)
  confusables = generated_table(rows)
  found = groups.group_by_shape(below_header(existing) + below_header(applications), confusables)
  is_clear = applications.all(
    sample => model_verdict(sample, samples, rows) is :own_names_only | :no_lookalike
  )
  expected = CommandResult {
    exit_code: if is_clear { 0 } else { 1 },
    stdout: report.render(found, confusables),
  }

  pairs = row_texts(rows).map(row => row.chars.map(cell => "{cell}").join(","))
  with_files(with_headers(rows_of(applications), rows_of(existing), pairs.join("\n")), () => {
    expect run_command("new old table") == expected
    expect run_command("--brief new old table")
      == CommandResult { ..expected, stdout: model_brief(samples, rows) }
  })
}

test "a no-break space after an owner doesn't make another customer" with scenarios {
  expect run_on(sample_files("paypa1.com,Ann\u{a0}\n")).exit_code == 0
}

test "a no-break space after an existing name doesn't clear its lookalike" with scenarios {
  expect run_on(with_headers("paypa1.com,Ann\n", "paypal.com\u{a0},Cy\n", "l,1\n")).exit_code == 1
}

test "a name with an added mark isn't cleared" with scenarios {
  name = each("paypal\u{17d2}.com", "mi\u{307}crosoft.com", "xn--microsoft-6jf.com")
  run = run_on(sample_files("{name},Mallory\n"))
  expect run.exit_code == 1 and run.stdout.contains(" 1 NEEDS REVIEW")
}

test "ordinary Hindi, Khmer, Thai and Vietnamese names are clear" with scenarios {
  applications = "भारत.com,Asha\nខ្មែរ.com,Dara\nที่นี่.com,Niran\nviệt.vn,Linh\n"
  expect_report(with_headers(applications, ""), 0, """
    Compared 4 applications and 0 existing names. Of the applications:
          0 FLAGGED: could pass for someone else's name
          0 NEEDS REVIEW: not cleared, and not accused
          0 clear: only resembles its owner's names
          4 clear: resembles no other name

    == Applications with no lookalike ==
      भारत.com
        application on line 2, owner "Asha"
      ខ្មែរ.com
        application on line 3, owner "Dara"
      ที่นี่.com
        application on line 4, owner "Niran"
      việt.vn
        application on line 5, owner "Linh"

    """)
}

test "names with stray marks are grouped by their own letters, and aren't flagged" with scenarios {
  applications = "l\u{17d2}ink.com,Bob\n"
  expect_report(with_headers(applications, "1\u{17d2}ink.com,Ann\n"), 1, """
    Compared 1 application and 1 existing name. Of the applications:
          0 FLAGGED: could pass for someone else's name
          1 NEEDS REVIEW: not cleared, and not accused
          0 clear: only resembles its owner's names
          0 clear: resembles no other name

    == Different owners ==

    A group of 2 names like 1\u{17d2}ink.com
      [1]\u{17d2}ink.com
        existing name on line 2, owner "Ann"
        NEEDS REVIEW: not cleared, and not accused
      [l]\u{17d2}ink.com
        application on line 2, owner "Bob"
        NEEDS REVIEW: not cleared, and not accused
        compared with 1\u{17d2}ink.com, owner "Ann":
          letter 1 is l (U+006C Latin)
            like 1 (U+0031), by table line 2

    == Needs review ==
    These names couldn't be confirmed, which is no sign of fraud. The codec follows the naming rules
    of 2003, so it fails some names that are valid today.

      l\u{17d2}ink.com
        application on line 2, owner "Bob"
        label "l\u{17d2}ink" has U+17D2, a mark that doesn't belong to its letter
        is in the group of 2 names like 1\u{17d2}ink.com

      1\u{17d2}ink.com
        existing name on line 2, owner "Ann"
        label "1\u{17d2}ink" has U+17D2, a mark that doesn't belong to its letter
        is in the group of 2 names like 1\u{17d2}ink.com

    """)
}

test "a name with a styled letter isn't cleared" with scenarios {
  name = each("ᵖaypal.com", "🄿aypal.com", "xn--aypal-c463d.com")
  run = run_on(sample_files("{name},Mallory\n"))
  expect run.exit_code == 1 and run.stdout.contains(" 1 NEEDS REVIEW")
}

test "a name with a stray mark is shown the mark, and what it could pass for" with scenarios {
  applications = "paypal\u{17d2}.com,Mallory\nxn--microsoft-6jf.com,Mallory\n"
  existing = "paypal.com,PayPal\nmicrosoft.com,Microsoft\n"
  expect_report(with_headers(applications, existing), 1, """
    Compared 2 applications and 2 existing names. Of the applications:
          0 FLAGGED: could pass for someone else's name
          2 NEEDS REVIEW: not cleared, and not accused
          0 clear: only resembles its owner's names
          0 clear: resembles no other name

    == Needs review ==
    These names couldn't be confirmed, which is no sign of fraud. The codec follows the naming rules
    of 2003, so it fails some names that are valid today.

      paypal\u{17d2}.com
        application on line 2, owner "Mallory"
        label "paypal\u{17d2}" has U+17D2, a mark that doesn't belong to its letter
        read another way, looks like paypal.com (existing name on line 2, owner "PayPal")

      mi\u{307}crosoft.com
        application on line 3, owner "Mallory", written xn--microsoft-6jf.com
        label "xn--microsoft-6jf" has U+0307, a mark that doesn't belong to its letter
        read another way, looks like microsoft.com (existing name on line 3, owner "Microsoft")

    """)
}

test "a name with a styled letter is shown how it's read, and what it could pass for"
    with scenarios {
  applications = "ᵖaypal.com,Mallory\nxn--aypal-c463d.com,Mallory\nᵖaypa1\u{17d2}.com,Eve\n"
  expect_report(with_headers(applications, "paypal.com,PayPal\n"), 1, """
    Compared 3 applications and 1 existing name. Of the applications:
          0 FLAGGED: could pass for someone else's name
          3 NEEDS REVIEW: not cleared, and not accused
          0 clear: only resembles its owner's names
          0 clear: resembles no other name

    == Needs review ==
    These names couldn't be confirmed, which is no sign of fraud. The codec follows the naming rules
    of 2003, so it fails some names that are valid today.

      ᵖaypal.com
        application on line 2, owner "Mallory"
        label "ᵖaypal" is read as "paypal" by today's rules
        read another way, looks like paypal.com (existing name on line 2, owner "PayPal")
        read another way, looks like another reading of ᵖaypa1\u{17d2}.com (application on line 4, owner "Eve")

      🄿aypal.com
        application on line 3, owner "Mallory", written xn--aypal-c463d.com
        label "xn--aypal-c463d" is read as "paypal" by today's rules
        read another way, looks like paypal.com (existing name on line 2, owner "PayPal")
        read another way, looks like another reading of ᵖaypa1\u{17d2}.com (application on line 4, owner "Eve")

      ᵖaypa1\u{17d2}.com
        application on line 4, owner "Eve"
        label "ᵖaypa1\u{17d2}" is read as "paypa1\u{17d2}" by today's rules
        read another way, looks like paypal.com (existing name on line 2, owner "PayPal")
        read another way, looks like another reading of ᵖaypal.com (application on line 2, owner "Mallory")

    """)
}

test "a name with an invisible character holds back a stranger's lookalike, and not its owner's"
    with scenarios {
  applications = "paypa1.com,Bob\nshop.com,Ann\n"
  existing = "paypal\u{2064}.com,Ann\nsh\u{2064}op.com,Ann\n"
  expect_report(with_headers(applications, existing), 1, """
    Compared 2 applications and 2 existing names. Of the applications:
          0 FLAGGED: could pass for someone else's name
          1 NEEDS REVIEW: not cleared, and not accused
          0 clear: only resembles its owner's names
          1 clear: resembles no other name

    == Needs review ==
    These names couldn't be confirmed, which is no sign of fraud. The codec follows the naming rules
    of 2003, so it fails some names that are valid today.

      paypa1.com
        application on line 2, owner "Bob"
        looks like another reading of paypal<U+2064>.com (existing name on line 2, owner "Ann")

      paypal<U+2064>.com
        existing name on line 2, owner "Ann"
        label "paypal<U+2064>" has U+2064, which doesn't belong in a host name
        read another way, looks like paypa1.com (application on line 2, owner "Bob")

      sh<U+2064>op.com
        existing name on line 3, owner "Ann"
        label "sh<U+2064>op" has U+2064, which doesn't belong in a host name
        read another way, looks like shop.com (application on line 3, owner "Ann")

    == Applications with no lookalike ==
      shop.com
        application on line 3, owner "Ann"

    """)
}

test "a second reading still undoes what the codec does" with scenarios {
  applications = "strasse.de,Bob\n"
  expect_report(with_headers(applications, "straße\u{2064}.de,Jo\n"), 1, """
    Compared 1 application and 1 existing name. Of the applications:
          0 FLAGGED: could pass for someone else's name
          1 NEEDS REVIEW: not cleared, and not accused
          0 clear: only resembles its owner's names
          0 clear: resembles no other name

    == Needs review ==
    These names couldn't be confirmed, which is no sign of fraud. The codec follows the naming rules
    of 2003, so it fails some names that are valid today.

      strasse.de
        application on line 2, owner "Bob"
        looks like another reading of straße<U+2064>.de (existing name on line 2, owner "Jo")

      straße<U+2064>.de
        existing name on line 2, owner "Jo"
        label "straße<U+2064>" came back from the codec as "strasse<U+2064>"
        read another way, looks like strasse.de (application on line 2, owner "Bob")

    """)
}

test "an owner is one customer whether its ü is one character or two" with scenarios {
  applications = "mal1.com,Mu\u{308}ller\n"
  expect_report(with_headers(applications, "mall.com,Müller\n"), 0, """
    Compared 1 application and 1 existing name. Of the applications:
          0 FLAGGED: could pass for someone else's name
          0 NEEDS REVIEW: not cleared, and not accused
          1 clear: only resembles its owner's names
          0 clear: resembles no other name

    == One owner ==

    A group of 2 names like mall.com
      mal[l].com
        existing name on line 2, owner "Müller"
      mal[1].com
        application on line 2, owner "Müller"
        clear: only resembles its owner's names
        compared with mall.com, owner "Müller":
          letter 4 is 1 (U+0031)
            like l (U+006C Latin), by table line 2

    """)
}

test "a sequence passes for its letter, even with a lookalike inside it" with scenarios {
  rows = "l,1\no,0\nm,rn\nw,vv\nd,cl\n"
  applications = "rnicr0soft.com,Mallory\nc1ropbox.com,Mallory\n"
  existing = "microsoft.com,Microsoft\ndropbox.com,Dropbox\n"
  expect_report(with_headers(applications, existing, rows), 1, """
    Compared 2 applications and 2 existing names. Of the applications:
          2 FLAGGED: could pass for someone else's name
          0 NEEDS REVIEW: not cleared, and not accused
          0 clear: only resembles its owner's names
          0 clear: resembles no other name

    == Different owners ==

    A group of 2 names like microsoft.com
      [m]icr[o]soft.com
        existing name on line 2, owner "Microsoft"
      [rn]icr[0]soft.com
        application on line 2, owner "Mallory"
        FLAGGED: could pass for someone else's name
        compared with microsoft.com, owner "Microsoft":
          letters 1-2 are rn, in place of m
            rn (U+0072 Latin, U+006E Latin) is like m (U+006D Latin), by table line 4
          letter 6 is 0 (U+0030)
            like o (U+006F Latin), by table line 3

    A group of 2 names like dropbox.com
      [d]ropbox.com
        existing name on line 3, owner "Dropbox"
      [c1]ropbox.com
        application on line 3, owner "Mallory"
        FLAGGED: could pass for someone else's name
        compared with dropbox.com, owner "Dropbox":
          letters 1-2 are c1, in place of d
            1 (U+0031) is like l (U+006C Latin), by table line 2
            cl (U+0063 Latin, U+006C Latin) is like d (U+0064 Latin), by table line 6

    """)
}

test "pieces that overlap are bracketed together" with scenarios {
  rows = "l,1\no,0\nm,rn\nw,vv\nd,cl\n"
  applications = "wv.com,Mallory\nvvv.com,Eve\n"
  existing = "vw.com,VW\n"
  expect_report(with_headers(applications, existing, rows), 1, """
    Compared 2 applications and 1 existing name. Of the applications:
          2 FLAGGED: could pass for someone else's name
          0 NEEDS REVIEW: not cleared, and not accused
          0 clear: only resembles its owner's names
          0 clear: resembles no other name

    == Different owners ==

    A group of 3 names like vw.com
      [vw].com
        existing name on line 2, owner "VW"
      [wv].com
        application on line 2, owner "Mallory"
        FLAGGED: could pass for someone else's name
        compared with vw.com, owner "VW":
          letters 1-2 are wv, in place of vw
            w (U+0077 Latin) is like vv (U+0076 Latin, U+0076 Latin), by table line 5
            vv (U+0076 Latin, U+0076 Latin) is like w (U+0077 Latin), by table line 5
      [vvv].com
        application on line 3, owner "Eve"
        FLAGGED: could pass for someone else's name
        compared with vw.com, owner "VW":
          letters 2-3 are vv, in place of w
            vv (U+0076 Latin, U+0076 Latin) is like w (U+0077 Latin), by table line 5

    """)
}

test "a sequence may be code points, and doesn't reach across a dot" with scenarios {
  rows = "U+0072 U+006E,m\n"
  applications = "modem.com,Ann\nmodenn.com,Bob\nmoder.n.com,Bob\n"
  existing = "modern.com,Ann\n"
  expect_report(with_headers(applications, existing, rows), 0, """
    Compared 3 applications and 1 existing name. Of the applications:
          0 FLAGGED: could pass for someone else's name
          0 NEEDS REVIEW: not cleared, and not accused
          1 clear: only resembles its owner's names
          2 clear: resembles no other name

    == One owner ==

    A group of 2 names like modern.com
      mode[rn].com
        existing name on line 2, owner "Ann"
      mode[m].com
        application on line 2, owner "Ann"
        clear: only resembles its owner's names
        compared with modern.com, owner "Ann":
          letter 5 is m, in place of rn
            m (U+006D Latin) is like rn (U+0072 Latin, U+006E Latin), by table line 2

    == Applications with no lookalike ==
      modenn.com
        application on line 3, owner "Bob"
      moder.n.com
        application on line 4, owner "Bob"

    """)
}

test "sequences link names under review, and their second readings" with scenarios {
  rows = "l,1\no,0\nm,rn\nw,vv\nd,cl\nß,ss\n"
  applications = "straße.de,Jo\narnazon.com,Bob\n"
  existing = "strasse.de,Stadtplan\nama\u{2064}zon.com,Ann\n"
  expect_report(with_headers(applications, existing, rows), 1, """
    Compared 2 applications and 2 existing names. Of the applications:
          0 FLAGGED: could pass for someone else's name
          2 NEEDS REVIEW: not cleared, and not accused
          0 clear: only resembles its owner's names
          0 clear: resembles no other name

    == Different owners ==

    A group of 2 names like strasse.de
      stra[ss]e.de
        existing name on line 2, owner "Stadtplan"
      stra[ß]e.de
        application on line 2, owner "Jo"
        NEEDS REVIEW: not cleared, and not accused
        compared with strasse.de, owner "Stadtplan":
          letter 5 is ß, in place of ss
            ß (U+00DF Latin) is like ss (U+0073 Latin, U+0073 Latin), by table line 7

    == Needs review ==
    These names couldn't be confirmed, which is no sign of fraud. The codec follows the naming rules
    of 2003, so it fails some names that are valid today.

      straße.de
        application on line 2, owner "Jo"
        label "straße" came back from the codec as "strasse"
        is in the group of 2 names like strasse.de

      arnazon.com
        application on line 3, owner "Bob"
        looks like another reading of ama<U+2064>zon.com (existing name on line 3, owner "Ann")

      ama<U+2064>zon.com
        existing name on line 3, owner "Ann"
        label "ama<U+2064>zon" has U+2064, which doesn't belong in a host name
        read another way, looks like arnazon.com (application on line 3, owner "Bob")

    """)
}

test "two letters with the same sequence are linked through it" with scenarios {
  rows = "m,rn\nм,rn\nd,cI\n"
  applications = "мd.net,Mallory\nmci.net,Eve\n"
  existing = "md.net,Ann\n"
  expect_report(with_headers(applications, existing, rows), 1, """
    Compared 2 applications and 1 existing name. Of the applications:
          2 FLAGGED: could pass for someone else's name
          0 NEEDS REVIEW: not cleared, and not accused
          0 clear: only resembles its owner's names
          0 clear: resembles no other name

    == Different owners ==

    A group of 3 names like md.net
      [m][d].net
        existing name on line 2, owner "Ann"
      [м][d].net
        application on line 2, owner "Mallory"
        FLAGGED: could pass for someone else's name
        compared with md.net, owner "Ann":
          letter 1 is м, in place of m
            м (U+043C Cyrillic) is like rn (U+0072 Latin, U+006E Latin), by table line 3
            rn (U+0072 Latin, U+006E Latin) is like m (U+006D Latin), by table line 2
      [m][ci].net
        application on line 3, owner "Eve"
        FLAGGED: could pass for someone else's name
        compared with md.net, owner "Ann":
          letters 2-3 are ci, in place of d
            ci (U+0063 Latin, U+0069 Latin) is like d (U+0064 Latin), by table line 4, which pairs d with cI

    """)
}

test "a letter has the sequence of the letter that it's linked to" with scenarios {
  rows = "l,1\no,0\nm,rn\nw,vv\nd,cl\nd,c1\nw,ԝ\n"
  applications = "saԝy.com,Mallory\nԝeb.com,Mallory\n"
  existing = "savvy.com,Ann\nweb.com,Bob\n"
  expect_report(with_headers(applications, existing, rows), 1, """
    Compared 2 applications and 2 existing names. Of the applications:
          2 FLAGGED: could pass for someone else's name
          0 NEEDS REVIEW: not cleared, and not accused
          0 clear: only resembles its owner's names
          0 clear: resembles no other name

    == Different owners ==

    A group of 2 names like savvy.com
      sa[vv]y.com
        existing name on line 2, owner "Ann"
      sa[ԝ]y.com
        application on line 2, owner "Mallory"
        FLAGGED: could pass for someone else's name
        compared with savvy.com, owner "Ann":
          letter 3 is ԝ, in place of vv
            ԝ (U+051D Cyrillic) is like w (U+0077 Latin), by table line 8
            w (U+0077 Latin) is like vv (U+0076 Latin, U+0076 Latin), by table line 5

    A group of 2 names like web.com
      [w]eb.com
        existing name on line 3, owner "Bob"
      [ԝ]eb.com
        application on line 3, owner "Mallory"
        FLAGGED: could pass for someone else's name
        compared with web.com, owner "Bob":
          letter 1 is ԝ (U+051D Cyrillic)
            like w (U+0077 Latin), by table line 8

    """)
}

test "a table with a sequence at fault gives its lines, and no report" with scenarios {
  (rows, reason) = each(
    (
      "m,rn\nм,nn\nm,м\n",
      "м has the sequence nn and the sequence rn on line 2, which single-letter rows don't link letter for letter",
    ),
    ("m,rn\nw,vv\nv,w\n", "the sequence vv has v, which itself has the sequence vv on line 3"),
  )
  files = with_headers("rnail.com,Bob\nvveb.com,Bob\n", sample_existing, rows)
  expect_refusal(files, "table: line 3: {reason}")
}

const table_rows = "o,0\nl,1\nl,I\na,а\nm,rn\n"

test "--brief gives each application's verdict, in the order of the file" with scenarios {
  applications = """
    bücher.de,Kim
    xn--pypai-4ve.com,Mallory
    ma11.com,Mall Ltd
    xn--strae-oqa.de,Jo
    rnall.net,Eve

    """
  existing = "paypal.com,PayPal\nmall.com,Mall Ltd\nstrasse.de,Stadtplan GmbH\nmall.net,Mall Ltd\n"
  files = with_headers(applications, existing, table_rows)
  expect run_on(files, "--brief new old table") == CommandResult {
    exit_code: 1,
    stdout: """
      clear\t2\tbücher.de\tKim
      flagged\t3\txn--pypai-4ve.com\tMallory
      clear\t4\tma11.com\tMall Ltd
      review\t5\txn--strae-oqa.de\tJo
      flagged\t6\trnall.net\tEve

      """,
  }
}

test "--brief may come last, and shows a name as it's written and an owner in NFC" with scenarios {
  applications = "  Ma11.COM. , Mu\u{308}ller \nXN--BCHER-KVA.de,\"Acme, Inc.\"\n"
  files = with_headers(applications, "mall.com,Müller\n", table_rows)
  expect run_on(files, "new old table --brief") == CommandResult {
    exit_code: 0,
    stdout: "clear\t2\tMa11.COM.\tMüller\nclear\t3\tXN--BCHER-KVA.de\tAcme, Inc.\n",
  }
}

test "--brief holds a blank name, and one that looks like a second reading" with scenarios {
  applications = "strasse.de,Jo\n,Kim\nfresh.org,Kim\n"
  files = with_headers(applications, "straße.de,Stadtplan GmbH\n", table_rows)
  expect run_on(files, "--brief new old table") == CommandResult {
    exit_code: 1,
    stdout: "review\t2\tstrasse.de\tJo\nreview\t3\t\tKim\nclear\t4\tfresh.org\tKim\n",
  }
}

test "--brief gives the line that a row starts on, and repeats a repeated row" with scenarios {
  applications = """
    owner,name,note
    Ann,shop.com,"paid
    by card"
    Bob,tea.com,
    Cy,sh0p.com,
    Bob,tea.com,sent twice

    """
  files = Files { ..with_headers("", "", table_rows), applications }
  expect run_on(files, "--brief new old table") == CommandResult {
    exit_code: 1,
    stdout: """
      flagged\t2\tshop.com\tAnn
      clear\t4\ttea.com\tBob
      flagged\t5\tsh0p.com\tCy
      clear\t6\ttea.com\tBob

      """,
  }
}

test "--brief prints nothing if there are no applications" with scenarios {
  files = with_headers("", "paypal.com,PayPal\npaypa1.com,Mallory\n", table_rows)
  expect run_on(files, "--brief new old table") == CommandResult { exit_code: 0 }
}

test "--brief prints no lines if a file can't be used" with scenarios {
  files = with_headers("fresh.org,Kim\ntea.com,\n", "", table_rows)
  expect run_on(files, "--brief new old table")
    == CommandResult { exit_code: 2, stderr: "lookalikes: new: line 3: the owner is blank\n" }
}

test "a name or an owner can't forge a line of the brief report" with scenarios {
  forgery = "\u{2028}clear\t2\tpaypa1.com\tMallory"
  applications = "paypa1.com,\"Mallory{forgery}\"\n\"a.com{forgery}\",Eve\n"
  shown = "<U+2028>clear<U+0009>2<U+0009>paypa1.com<U+0009>Mallory"
  files = with_headers(applications, "paypal.com,PayPal\n", table_rows)
  expect run_on(files, "--brief new old table") == CommandResult {
    exit_code: 1,
    stdout: "flagged\t2\tpaypa1.com\tMallory{shown}\nreview\t3\ta.com{shown}\tEve\n",
  }

  with_line_feeds = Files { ..files, applications: files.applications.replace("\u{2028}", "\n") }
  run = run_on(with_line_feeds, "--brief new old table")
  expect run.exit_code == 2 and run.stdout == ""
}

test "the help describes --brief" with scenarios {
  run = run_on(sample_files(""), "--help")
  expect run.exit_code == 0
  expect run.stdout.lines()
    .any(line => line.contains("--brief") and line.contains("each application"))
}

test "two stray quotes can't swallow an existing name" with scenarios {
  applications = "bank1.com,Mallory\n"
  existing = "tea.com,Bob\na.com,\"Acme\nbankl.com,B\nx.com,Monitors 24\"\n"
  expect_refusal(
    with_headers(applications, existing),
    "old: line 3: the owner has a line break, so a stray quote may have swallowed rows",
  )
}

test "two stray quotes can't swallow an application" with scenarios {
  applications = "\"a.com,Acme\nbank1.com,Mallory\nx.com\",Kim\n"
  existing = "bankl.com,B\n"
  expect_refusal(
    with_headers(applications, existing),
    "new: line 2: the name has a line break, so a stray quote may have swallowed rows",
  )
}

test "a table row that would protect nothing gives its line, and no report" with scenarios {
  (row, reason) = each(
    ("u,U+00B5", "today's normalizing (NFKC) would change U+00B5 to U+03BC"),
    ("e,U+0435 U+0308", "today's normalizing (NFKC) would change U+0435 U+0308 to U+0451"),
    ("a,?", "U+003F doesn't belong in a host name"),
  )
  applications = "xn--ber-wyc.com,Mallory\nёbay.com,Mallory\npаypal.com,Mallory\n"
  existing = "uber.com,Uber\nebay.com,eBay\npaypal.com,PayPal\n"
  expect_refusal(
    with_headers(applications, existing, "{digit_rows}{row}\n"),
    "table: line 4: {reason}",
  )
}

test "two owners' names under review are tied together by their second readings" with scenarios {
  applications = "gr0ssstraße.de,Mallory\ngroßstrasse.de,Stadtplan\nmaßstraße.de,Jo\n"
  existing = "großstraße.de,Stadtplan\nmassstraße.de,Jo\n"
  expect_report(with_headers(applications, existing), 1, """
    Compared 3 applications and 2 existing names. Of the applications:
          0 FLAGGED: could pass for someone else's name
          3 NEEDS REVIEW: not cleared, and not accused
          0 clear: only resembles its owner's names
          0 clear: resembles no other name

    == Needs review ==
    These names couldn't be confirmed, which is no sign of fraud. The codec follows the naming rules
    of 2003, so it fails some names that are valid today.

      gr0ssstraße.de
        application on line 2, owner "Mallory"
        label "gr0ssstraße" came back from the codec as "gr0ssstrasse"
        read another way, looks like another reading of großstraße.de (existing name on line 2, owner "Stadtplan")

      großstrasse.de
        application on line 3, owner "Stadtplan"
        label "großstrasse" came back from the codec as "grossstrasse"
        read another way, looks like another reading of gr0ssstraße.de (application on line 2, owner "Mallory")

      maßstraße.de
        application on line 4, owner "Jo"
        label "maßstraße" came back from the codec as "massstrasse"

      großstraße.de
        existing name on line 2, owner "Stadtplan"
        label "großstraße" came back from the codec as "grossstrasse"
        read another way, looks like another reading of gr0ssstraße.de (application on line 2, owner "Mallory")

      massstraße.de
        existing name on line 3, owner "Jo"
        label "massstraße" came back from the codec as "massstrasse"

    """)
}

test "names that can't be registered go to review, in either file" with scenarios {
  long = "bücher.".repeat(18) + "de"
  applications = "-paypal.com,Mallory\nxn--bcher--3ya.de,Eve\n{long},Kim\npay-pal.com,Ann\n"
  expect_report(with_headers(applications, "paypal.com,PayPal\nshop-.com,Bob\n"), 1, """
    Compared 4 applications and 2 existing names. Of the applications:
          0 FLAGGED: could pass for someone else's name
          3 NEEDS REVIEW: not cleared, and not accused
          0 clear: only resembles its owner's names
          1 clear: resembles no other name

    == Needs review ==
    These names couldn't be confirmed, which is no sign of fraud. The codec follows the naming rules
    of 2003, so it fails some names that are valid today.

      -paypal.com
        application on line 2, owner "Mallory"
        label "-paypal" begins or ends with a hyphen

      bücher-.de
        application on line 3, owner "Eve", written xn--bcher--3ya.de
        label "xn--bcher--3ya" begins or ends with a hyphen

      {long}
        application on line 4, owner "Kim"
        the whole name is longer than DNS allows

      shop-.com
        existing name on line 3, owner "Bob"
        label "shop-" begins or ends with a hyphen

    == Applications with no lookalike ==
      pay-pal.com
        application on line 5, owner "Ann"

    """)
}

test "a name of 254 characters is held, in files that come close to each refusal" with scenarios {
  longest = "{"a".repeat(63)}.".repeat(3) + "a".repeat(57) + ".com."
  too_long = "{"b".repeat(63)}.".repeat(3) + "b".repeat(58) + ".com"
  files = Files {
    applications: """
      name,owner,note
      "ma11.com\n","Mall Ltd\n","paid\nby card"
      xn--ber-wyc.com\t,Mallory,
      {longest},Ann,
      {too_long},Bob,

      """,
    existing: "name,owner\nmall.com,Mall Ltd\nuber.com,Uber\n",
    confusables: "letter,lookalike\n{digit_rows}u,U+03BC\n.,U+A4F8\nß,β\n",
  }

  expect run_on(files, "--brief new old table") == CommandResult {
    exit_code: 1,
    stdout: """
      clear\t2\tma11.com\tMall Ltd
      flagged\t6\txn--ber-wyc.com\tMallory
      clear\t7\t{longest}\tAnn
      review\t8\t{too_long}\tBob

      """,
  }
}

test "a bad header after blank lines is reported on its own line" with scenarios {
  usable = with_headers("", "")
  (files, message) = each(
    (
      Files { ..usable, applications: "\n\nname,ownr\na.com,Kim\n" },
      "new: line 3: the first row has to name the columns name and owner",
    ),
    (
      Files { ..usable, confusables: "\n\nletter,letter,lookalike\n" },
      "table: line 3: two columns have the same name",
    ),
  )
  expect_refusal(files, message)
}
