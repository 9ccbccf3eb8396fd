// These tests run the real main, and the real codec, on a simulated machine.
import server/scenarios { CommandResult, run_command, start_command, write_file }
import ./groups { Entry }
import ./samples { Row, Sample, entries_of, generated_table, model_verdict, row_texts }

fn with_files(applications: Str, scene: fn()) {
  scenarios.run(main, autostart: false, () => {
    write_file("new", "name,owner\n{applications}")
    write_file("old", "name,owner\npaypal.com,Ann\nfaß.de,Cy\nill.net,Di\ni11.net,Ed\n")
    write_file("table", "letter,lookalike\nl,1\n")
    scene()
  })
}

test "the exit code says whether an application needs attention" with scenarios {
  (applications, exit_code) = each(
    ("", 0),
    ("paypa1.com,Ann\nfresh.com,Bob\n", 0),
    ("paypa1.com,Bob\n", 1),
    ("straße.de,Bob\n", 1),
  )
  with_files(applications, () => {
    run = run_command("new old table")
    expect run.exit_code == exit_code and run.stderr == "" and run.stdout.starts_with("Compared ")
  })
}

test "a file that can't be used gives no report" with scenarios {
  with_files("a.com,Ann\nb.com,\n", () => {
    expect run_command("new old table")
      == CommandResult { exit_code: 2, stderr: "lookalikes: new: line 3: the owner is blank\n" }
    expect run_command("old missing table")
      == CommandResult { exit_code: 2, stderr: "lookalikes: missing: no such file or folder\n" }
    expect run_command("table old old") == CommandResult {
      exit_code: 2,
      stderr: "lookalikes: old: line 1: the first row has to name the columns letter and lookalike\n",
    }

    write_file("latin1", concat(["name,owner\nb", [0xfc], "cher.de,Ann\n"]))
    run = run_command("latin1 old table")
    expect run.exit_code == 2 and run.stdout == "" and run.stderr.contains("UTF-8")
  })
}

test "a missing argument gives no report" with scenarios {
  with_files("", () => {
    run = run_command("new old")
    expect run.exit_code == 2 and run.stdout == "" and run.stderr.contains("TABLE")
  })
}

test "a report that can't be delivered isn't a success" with scenarios {
  with_files("", () => {
    process = start_command("new old table")
    process.close_output()
    expect process.wait_for_exit(1m) == 3
  })
}

fn csv_of(samples: [Sample]) -> Text {
  "name,owner\n" + samples.map(sample => "{sample.written()},{sample.owner.text}\n").join("")
}

fn below_header(samples: [Sample]) -> List<Entry> {
  entries_of(samples).map(entry => Entry { ..entry, line: entry.line + 1 })
}

// report.tests checks what's rendered. This checks that the command gives it all the files' rows.
test "every row of the three files reaches the report and the exit code" (
  rows: List<Row>,
  samples: List<Sample>,
) with scenarios {
  applications = samples.filter(sample => sample.kind == :application)
  existing = samples.filter(sample => sample.kind == :existing)
  confusables = generated_table(rows)
  found = groups.group_by_shape(below_header(existing) + below_header(applications), confusables)
  is_clear = applications.all(
    sample => model_verdict(sample, samples, rows) is :own_names_only | :no_lookalike
  )
  expected = CommandResult {
    exit_code: if is_clear { 0 } else { 1 },
    stdout: report.render(found, confusables),
  }

  scenarios.run(main, autostart: false, () => {
    write_file("new", csv_of(applications))
    write_file("old", csv_of(existing))
    cells = row_texts(rows).map(row => row.chars.map(cell => "{cell}").join(","))
    write_file("table", "letter,lookalike\n{cells.join("\n")}")
    expect run_command("new old table") == expected
  })
}

test "a no-break space after an owner doesn't make another customer" with scenarios {
  with_files("paypa1.com,Ann\u{a0}\n", () => { expect run_command("new old table").exit_code == 0 })
}

test "a no-break space after an existing name doesn't clear its lookalike" with scenarios {
  with_files("paypa1.com,Ann\n", () => {
    write_file("old", "name,owner\npaypal.com\u{a0},Cy\n")
    expect run_command("new old table").exit_code == 1
  })
}

test "a name with an added mark isn't cleared" with scenarios {
  name = each("paypal\u{17d2}.com", "mi\u{307}crosoft.com", "xn--microsoft-6jf.com")
  with_files("{name},Mallory\n", () => {
    run = run_command("new old table")
    expect run.exit_code == 1 and run.stdout.contains(" 1 NEEDS REVIEW")
  })
}

// Runs the command on these rows, with a table that links l to 1 and o to 0.
fn expect_report(applications: Str, existing: Str, exit_code: u8, report: Str) {
  scenarios.run(main, autostart: false, () => {
    write_file("new", "name,owner\n{applications}")
    write_file("old", "name,owner\n{existing}")
    write_file("table", "letter,lookalike\nl,1\no,0\n")
    expect run_command("new old table") == CommandResult { exit_code, stdout: report }
  })
}

test "ordinary Hindi, Khmer, Thai and Vietnamese names are clear" with scenarios {
  applications = "भारत.com,Asha\nខ្មែរ.com,Dara\nที่นี่.com,Niran\nviệt.vn,Linh\n"
  expect_report(applications, "", 0, """
    Compared 4 applications and 0 existing names. Of the applications:
          0 FLAGGED: could pass for someone else's name
          0 NEEDS REVIEW: not cleared, and not accused
          0 clear: only resembles its owner's names
          4 clear: resembles no other name

    == Applications with no lookalike ==
      भारत.com
        application on line 2, owner "Asha"
      ខ្មែរ.com
        application on line 3, owner "Dara"
      ที่นี่.com
        application on line 4, owner "Niran"
      việt.vn
        application on line 5, owner "Linh"

    """)
}

test "names with stray marks are grouped by their own letters, and aren't flagged" with scenarios {
  applications = "l\u{17d2}ink.com,Bob\n"
  expect_report(applications, "1\u{17d2}ink.com,Ann\n", 1, """
    Compared 1 application and 1 existing name. Of the applications:
          0 FLAGGED: could pass for someone else's name
          1 NEEDS REVIEW: not cleared, and not accused
          0 clear: only resembles its owner's names
          0 clear: resembles no other name

    == Different owners ==

    A group of 2 names like 1\u{17d2}ink.com
      [1]\u{17d2}ink.com
        existing name on line 2, owner "Ann"
        NEEDS REVIEW: not cleared, and not accused
      [l]\u{17d2}ink.com
        application on line 2, owner "Bob"
        NEEDS REVIEW: not cleared, and not accused
        compared with 1\u{17d2}ink.com, owner "Ann":
          letter 1 is l (U+006C Latin)
            like 1 (U+0031), by table line 2

    == Needs review ==
    These names couldn't be confirmed, which is no sign of fraud. The codec follows the naming rules
    of 2003, so it fails some names that are valid today.

      l\u{17d2}ink.com
        application on line 2, owner "Bob"
        label "l\u{17d2}ink" has U+17D2, a mark that doesn't belong to its letter
        is in the group of 2 names like 1\u{17d2}ink.com

      1\u{17d2}ink.com
        existing name on line 2, owner "Ann"
        label "1\u{17d2}ink" has U+17D2, a mark that doesn't belong to its letter
        is in the group of 2 names like 1\u{17d2}ink.com

    """)
}

test "a name with a styled letter isn't cleared" with scenarios {
  name = each("ᵖaypal.com", "🄿aypal.com", "xn--aypal-c463d.com")
  with_files("{name},Mallory\n", () => {
    run = run_command("new old table")
    expect run.exit_code == 1 and run.stdout.contains(" 1 NEEDS REVIEW")
  })
}

test "a name with a stray mark is shown the mark, and what it could pass for" with scenarios {
  applications = "paypal\u{17d2}.com,Mallory\nxn--microsoft-6jf.com,Mallory\n"
  expect_report(applications, "paypal.com,PayPal\nmicrosoft.com,Microsoft\n", 1, """
    Compared 2 applications and 2 existing names. Of the applications:
          0 FLAGGED: could pass for someone else's name
          2 NEEDS REVIEW: not cleared, and not accused
          0 clear: only resembles its owner's names
          0 clear: resembles no other name

    == Needs review ==
    These names couldn't be confirmed, which is no sign of fraud. The codec follows the naming rules
    of 2003, so it fails some names that are valid today.

      paypal\u{17d2}.com
        application on line 2, owner "Mallory"
        label "paypal\u{17d2}" has U+17D2, a mark that doesn't belong to its letter
        read another way, looks like paypal.com (existing name on line 2, owner "PayPal")

      mi\u{307}crosoft.com
        application on line 3, owner "Mallory", written xn--microsoft-6jf.com
        label "xn--microsoft-6jf" has U+0307, a mark that doesn't belong to its letter
        read another way, looks like microsoft.com (existing name on line 3, owner "Microsoft")

    """)
}

test "a name with a styled letter is shown how it's read, and what it could pass for"
    with scenarios {
  applications = "ᵖaypal.com,Mallory\nxn--aypal-c463d.com,Mallory\nᵖaypa1\u{17d2}.com,Eve\n"
  expect_report(applications, "paypal.com,PayPal\n", 1, """
    Compared 3 applications and 1 existing name. Of the applications:
          0 FLAGGED: could pass for someone else's name
          3 NEEDS REVIEW: not cleared, and not accused
          0 clear: only resembles its owner's names
          0 clear: resembles no other name

    == Needs review ==
    These names couldn't be confirmed, which is no sign of fraud. The codec follows the naming rules
    of 2003, so it fails some names that are valid today.

      ᵖaypal.com
        application on line 2, owner "Mallory"
        label "ᵖaypal" is read as "paypal" by today's rules
        read another way, looks like paypal.com (existing name on line 2, owner "PayPal")

      🄿aypal.com
        application on line 3, owner "Mallory", written xn--aypal-c463d.com
        label "xn--aypal-c463d" is read as "paypal" by today's rules
        read another way, looks like paypal.com (existing name on line 2, owner "PayPal")

      ᵖaypa1\u{17d2}.com
        application on line 4, owner "Eve"
        label "ᵖaypa1\u{17d2}" is read as "paypa1\u{17d2}" by today's rules
        read another way, looks like paypal.com (existing name on line 2, owner "PayPal")

    """)
}

test "a name with an invisible character holds back a stranger's lookalike, and not its owner's"
    with scenarios {
  applications = "paypa1.com,Bob\nshop.com,Ann\n"
  expect_report(applications, "paypal\u{2064}.com,Ann\nsh\u{2064}op.com,Ann\n", 1, """
    Compared 2 applications and 2 existing names. Of the applications:
          0 FLAGGED: could pass for someone else's name
          1 NEEDS REVIEW: not cleared, and not accused
          0 clear: only resembles its owner's names
          1 clear: resembles no other name

    == Needs review ==
    These names couldn't be confirmed, which is no sign of fraud. The codec follows the naming rules
    of 2003, so it fails some names that are valid today.

      paypa1.com
        application on line 2, owner "Bob"
        looks like another reading of paypal<U+2064>.com (existing name on line 2, owner "Ann")

      paypal<U+2064>.com
        existing name on line 2, owner "Ann"
        label "paypal<U+2064>" has U+2064, which doesn't belong in a host name
        read another way, looks like paypa1.com (application on line 2, owner "Bob")

      sh<U+2064>op.com
        existing name on line 3, owner "Ann"
        label "sh<U+2064>op" has U+2064, which doesn't belong in a host name
        read another way, looks like shop.com (application on line 3, owner "Ann")

    == Applications with no lookalike ==
      shop.com
        application on line 3, owner "Ann"

    """)
}

test "a second reading still undoes what the codec does" with scenarios {
  applications = "strasse.de,Bob\n"
  expect_report(applications, "straße\u{2064}.de,Jo\n", 1, """
    Compared 1 application and 1 existing name. Of the applications:
          0 FLAGGED: could pass for someone else's name
          1 NEEDS REVIEW: not cleared, and not accused
          0 clear: only resembles its owner's names
          0 clear: resembles no other name

    == Needs review ==
    These names couldn't be confirmed, which is no sign of fraud. The codec follows the naming rules
    of 2003, so it fails some names that are valid today.

      strasse.de
        application on line 2, owner "Bob"
        looks like another reading of straße<U+2064>.de (existing name on line 2, owner "Jo")

      straße<U+2064>.de
        existing name on line 2, owner "Jo"
        label "straße<U+2064>" came back from the codec as "strasse<U+2064>"
        read another way, looks like strasse.de (application on line 2, owner "Bob")

    """)
}

test "an owner is one customer whether its ü is one character or two" with scenarios {
  applications = "mal1.com,Mu\u{308}ller\n"
  expect_report(applications, "mall.com,Müller\n", 0, """
    Compared 1 application and 1 existing name. Of the applications:
          0 FLAGGED: could pass for someone else's name
          0 NEEDS REVIEW: not cleared, and not accused
          1 clear: only resembles its owner's names
          0 clear: resembles no other name

    == One owner ==

    A group of 2 names like mall.com
      mal[l].com
        existing name on line 2, owner "Müller"
      mal[1].com
        application on line 2, owner "Müller"
        clear: only resembles its owner's names
        compared with mall.com, owner "Müller":
          letter 4 is 1 (U+0031)
            like l (U+006C Latin), by table line 2

    """)
}
