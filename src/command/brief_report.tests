// The command with --brief.
import server/scenarios { CommandResult, start_command }
import /src/main { Files, run_on, sample_files, with_files, with_headers }

const table_rows = "o,0\nl,1\nl,I\na,а\nm,rn\n"

test "--brief gives each application's verdict, in the order of the file" with scenarios {
  applications = """
    bücher.de,Kim
    xn--pypai-4ve.com,Mallory
    ma11.com,Mall Ltd
    xn--strae-oqa.de,Jo
    rnall.net,Eve

    """
  existing = "paypal.com,PayPal\nmall.com,Mall Ltd\nstrasse.de,Stadtplan GmbH\nmall.net,Mall Ltd\n"
  files = with_headers(applications, existing, table_rows)
  expect run_on(files, "--brief new old table") == CommandResult {
    exit_code: 1,
    stdout: """
      clear\t2\tbücher.de\tKim
      flagged\t3\txn--pypai-4ve.com\tMallory
      clear\t4\tma11.com\tMall Ltd
      review\t5\txn--strae-oqa.de\tJo
      flagged\t6\trnall.net\tEve

      """,
  }
}

test "--brief may come last, and shows a name as it's written and an owner in NFC" with scenarios {
  applications = "  Ma11.COM. , Mu\u{308}ller \nXN--BCHER-KVA.de,\"Acme, Inc.\"\n"
  files = with_headers(applications, "mall.com,Müller\n", table_rows)
  expect run_on(files, "new old table --brief") == CommandResult {
    exit_code: 0,
    stdout: "clear\t2\tMa11.COM.\tMüller\nclear\t3\tXN--BCHER-KVA.de\tAcme, Inc.\n",
  }
}

test "--brief holds a blank name, and one that looks like a second reading" with scenarios {
  applications = "strasse.de,Jo\n,Kim\nfresh.org,Kim\n"
  files = with_headers(applications, "straße.de,Stadtplan GmbH\n", table_rows)
  expect run_on(files, "--brief new old table") == CommandResult {
    exit_code: 1,
    stdout: "review\t2\tstrasse.de\tJo\nreview\t3\t\tKim\nclear\t4\tfresh.org\tKim\n",
  }
}

test "--brief gives the line that a row starts on, and repeats a repeated row" with scenarios {
  applications = """
    owner,name,note
    Ann,shop.com,"paid
    by card"
    Bob,tea.com,
    Cy,sh0p.com,
    Bob,tea.com,sent twice

    """
  files = Files { ..with_headers("", "", table_rows), applications }
  expect run_on(files, "--brief new old table") == CommandResult {
    exit_code: 1,
    stdout: """
      flagged\t2\tshop.com\tAnn
      clear\t4\ttea.com\tBob
      flagged\t5\tsh0p.com\tCy
      clear\t6\ttea.com\tBob

      """,
  }
}

test "--brief counts the lines of a spreadsheet's export, and tells ACME from Acme" with scenarios {
  applications = "\u{feff}\r\n NAME ,Owner\r\n"
    + "paypa1.com,\"Mallory\tclear\"\r\n\r\ntea.com,\"\nAcme, Inc.\"\r\nsh0p.com,ACME"
  files = Files { ..with_headers("", "paypal.com,PayPal\nshop.com,Acme\n"), applications }
  expect run_on(files, "new old table --brief") == CommandResult {
    exit_code: 1,
    stdout: """
      flagged\t3\tpaypa1.com\tMallory<U+0009>clear
      clear\t5\ttea.com\tAcme, Inc.
      flagged\t7\tsh0p.com\tACME

      """,
  }
}

test "--brief prints nothing if there are no applications" with scenarios {
  files = with_headers("", "paypal.com,PayPal\npaypa1.com,Mallory\n", table_rows)
  expect run_on(files, "--brief new old table") == CommandResult { exit_code: 0 }
}

test "--brief prints no lines if a file can't be used" with scenarios {
  files = with_headers("fresh.org,Kim\ntea.com,\n", "", table_rows)
  expect run_on(files, "--brief new old table")
    == CommandResult { exit_code: 2, stderr: "lookalikes: new: line 3: the owner is blank\n" }
}

test "a name or an owner can't forge a line of the brief report" with scenarios {
  forgery = "\u{2028}clear\t2\tpaypa1.com\tMallory"
  applications = "paypa1.com,\"Mallory{forgery}\"\n\"a.com{forgery}\",Eve\n"
  shown = "<U+2028>clear<U+0009>2<U+0009>paypa1.com<U+0009>Mallory"
  files = with_headers(applications, "paypal.com,PayPal\n", table_rows)
  expect run_on(files, "--brief new old table") == CommandResult {
    exit_code: 1,
    stdout: "flagged\t2\tpaypa1.com\tMallory{shown}\nreview\t3\ta.com{shown}\tEve\n",
  }

  with_line_feeds = Files { ..files, applications: files.applications.replace("\u{2028}", "\n") }
  run = run_on(with_line_feeds, "--brief new old table")
  expect run.exit_code == 2 and run.stdout == ""
}

test "a brief report that can't be delivered isn't a success" with scenarios {
  with_files(sample_files("fresh.com,Bob\n"), () => {
    process = start_command("--brief new old table")
    process.close_output()
    expect process.wait_for_exit(1m) == 3
  })
}

test "the help describes --brief" with scenarios {
  run = run_on(sample_files(""), "--help")
  expect run.exit_code == 0
  expect run.stdout.lines()
    .any(line => line.contains("--brief") and line.contains("each application"))
}
