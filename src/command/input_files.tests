// How the command reads the three files, and which ones it refuses.
import server/scenarios { CommandResult, run_command, write_file }
import /src/main {
  Files, digit_rows, expect_refusal, expect_report, run_on, sample_existing, sample_files,
  with_files, with_headers,
}

test "a file that can't be used gives no report" with scenarios {
  with_files(sample_files("a.com,Ann\nb.com,\n"), () => {
    expect run_command("new old table")
      == CommandResult { exit_code: 2, stderr: "lookalikes: new: line 3: the owner is blank\n" }
    expect run_command("old missing table")
      == CommandResult { exit_code: 2, stderr: "lookalikes: missing: no such file or folder\n" }
    expect run_command("table old old") == CommandResult {
      exit_code: 2,
      stderr: "lookalikes: old: line 1: the first row has to name the columns letter and lookalike\n",
    }

    write_file("latin1", concat(["name,owner\nb", [0xfc], "cher.de,Ann\n"]))
    run = run_command("latin1 old table")
    expect run.exit_code == 2 and run.stdout == "" and run.stderr.contains("UTF-8")
  })
}

test "a bad header after blank lines is reported on its own line" with scenarios {
  usable = with_headers("", "")
  (files, message) = each(
    (
      Files { ..usable, applications: "\n\nname,ownr\na.com,Kim\n" },
      "new: line 3: the first row has to name the columns name and owner",
    ),
    (
      Files { ..usable, confusables: "\n\nletter,letter,lookalike\n" },
      "table: line 3: two columns have the same name",
    ),
  )
  expect_refusal(files, message)
}

test "two stray quotes can't swallow an existing name" with scenarios {
  applications = "bank1.com,Mallory\n"
  existing = "tea.com,Bob\na.com,\"Acme\nbankl.com,B\nx.com,Monitors 24\"\n"
  expect_refusal(
    with_headers(applications, existing),
    "old: line 3: the owner has a line break, so a stray quote may have swallowed rows",
  )
}

test "two stray quotes can't swallow an application" with scenarios {
  applications = "\"a.com,Acme\nbank1.com,Mallory\nx.com\",Kim\n"
  existing = "bankl.com,B\n"
  expect_refusal(
    with_headers(applications, existing),
    "new: line 2: the name has a line break, so a stray quote may have swallowed rows",
  )
}

test "ditto marks can't swallow an existing name" with scenarios {
  expect_refusal(
    with_headers("sh0p.com,Mallory\n", "tea.com,Ann\nmall.com,\"\nshop.com,\"\n"),
    "old: line 3: the owner has a line break, so a stray quote may have swallowed rows",
  )
}

test "ditto marks can't swallow a row of the table" with scenarios {
  expect_refusal(
    with_headers("mail.com,Mallory\n", "mall.com,Ann\n", "l,1\n\",I\n\",ӏ\n"),
    "table: line 3: the letter has a line break, so a stray quote may have swallowed rows",
  )
}

test "a table row that would protect nothing gives its line, and no report" with scenarios {
  (row, reason) = each(
    ("u,U+00B5", "today's normalizing (NFKC) would change U+00B5 to U+03BC"),
    ("e,U+0435 U+0308", "today's normalizing (NFKC) would change U+0435 U+0308 to U+0451"),
    ("a,?", "U+003F doesn't belong in a host name"),
  )
  applications = "xn--ber-wyc.com,Mallory\nёbay.com,Mallory\npаypal.com,Mallory\n"
  existing = "uber.com,Uber\nebay.com,eBay\npaypal.com,PayPal\n"
  expect_refusal(
    with_headers(applications, existing, "{digit_rows}{row}\n"),
    "table: line 4: {reason}",
  )
}

test "a table with a sequence at fault gives its lines, and no report" with scenarios {
  (rows, reason) = each(
    (
      "m,rn\nм,nn\nm,м\n",
      "м has the sequence nn and the sequence rn on line 2, which single-letter rows don't link letter for letter",
    ),
    ("m,rn\nw,vv\nv,w\n", "the sequence vv has v, which itself has the sequence vv on line 3"),
  )
  files = with_headers("rnail.com,Bob\nvveb.com,Bob\n", sample_existing, rows)
  expect_refusal(files, "table: line 3: {reason}")
}

test "a name of 254 characters is held, in files that come close to each refusal" with scenarios {
  longest = "{"a".repeat(63)}.".repeat(3) + "a".repeat(57) + ".com."
  too_long = "{"b".repeat(63)}.".repeat(3) + "b".repeat(58) + ".com"
  files = Files {
    applications: """
      name,owner,note
      "ma11.com\n","Mall Ltd\n","paid\nby card"
      xn--ber-wyc.com\t,Mallory,
      {longest},Ann,
      {too_long},Bob,

      """,
    existing: "name,owner\nmall.com,Mall Ltd\nuber.com,Uber\n",
    confusables: "letter,lookalike\n{digit_rows}u,U+03BC\n.,U+A4F8\nß,β\n",
  }

  expect run_on(files, "--brief new old table") == CommandResult {
    exit_code: 1,
    stdout: """
      clear\t2\tma11.com\tMall Ltd
      flagged\t6\txn--ber-wyc.com\tMallory
      clear\t7\t{longest}\tAnn
      review\t8\t{too_long}\tBob

      """,
  }
}

test "a no-break space after an owner doesn't make another customer" with scenarios {
  expect run_on(sample_files("paypa1.com,Ann\u{a0}\n")).exit_code == 0
}

test "a no-break space after an existing name doesn't clear its lookalike" with scenarios {
  expect run_on(with_headers("paypa1.com,Ann\n", "paypal.com\u{a0},Cy\n", "l,1\n")).exit_code == 1
}

test "an owner is one customer whether its ü is one character or two" with scenarios {
  applications = "mal1.com,Mu\u{308}ller\n"
  expect_report(with_headers(applications, "mall.com,Müller\n"), 0, """
    Compared 1 application and 1 existing name. Of the applications:
          0 FLAGGED: could pass for someone else's name
          0 NEEDS REVIEW: not cleared, and not accused
          1 clear: only resembles its owner's names
          0 clear: resembles no other name

    == One owner ==

    A group of 2 names like mall.com
      mal[l].com
        existing name on line 2, owner "Müller"
      mal[1].com
        application on line 2, owner "Müller"
        clear: only resembles its owner's names
        compared with mall.com, owner "Müller":
          letter 4 is 1 (U+0031)
            like l (U+006C Latin), by table line 2

    """)
}
