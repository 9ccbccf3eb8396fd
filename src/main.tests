// These tests run the real main, and the real codec, on a simulated machine. This file has the
// helpers for that, and the tests of the command as a whole. command/ has a file for each subject.
import server/scenarios { CommandResult, run_command, start_command, write_file }
import ./entries { Entry }
import ./samples { Row, Sample, entries_of, generated_table, model_verdict, row_texts }

// The whole text of each of the three files, with its header.
pub data Files { applications: Text, existing: Text, confusables: Text }

pub const digit_rows = "l,1\no,0\n"

// Puts the usual header above each file's rows.
pub fn with_headers(applications: Str, existing: Str, confusables: Str = digit_rows) -> Files {
  Files {
    applications: "name,owner\n{applications}",
    existing: "name,owner\n{existing}",
    confusables: "letter,lookalike\n{confusables}",
  }
}

// One of these needs review and two look alike, which mustn't change the exit code.
pub const sample_existing = "paypal.com,Ann\nfaß.de,Cy\nill.net,Di\ni11.net,Ed\n"

pub fn sample_files(applications: Str) -> Files {
  with_headers(applications, sample_existing, "l,1\n")
}

// Plays the scene on a machine where the files are named new, old and table.
pub fn with_files(files: Files, scene: fn()) {
  scenarios.run(main, autostart: false, () => {
    write_file("new", files.applications)
    write_file("old", files.existing)
    write_file("table", files.confusables)
    scene()
  })
}

pub fn run_on(files: Files, command: Str = "new old table") -> CommandResult {
  var run: CommandResult? = none
  with_files(files, () => { run = run_command(command) })
  run else panic("the scene was played")
}

pub fn expect_report(files: Files, exit_code: u8, report: Str) {
  expect run_on(files) == CommandResult { exit_code, stdout: report }
}

// Expects just this message, whichever report is asked for.
pub fn expect_refusal(files: Files, message: Str) {
  with_files(files, () => {
    for command in ["new old table", "--brief new old table"] {
      expect run_command(command)
        == CommandResult { exit_code: 2, stderr: "lookalikes: {message}\n" }
    }
  })
}

const readme: Str = embed "../README.md"
const example_applications: Str = embed "../example/applications.csv"
const example_existing: Str = embed "../example/existing.csv"
const starter_table: Str = embed "../confusables.csv"

fn readme_shows(text: Str) -> Bool {
  indented = text.lines().map(line => if line.is_empty() { "" } else { "    {line}" })
  not text.is_empty() and readme.contains("\n\n{indented.join("\n")}\n\n")
}

test "the example in README.md runs as shown" with scenarios {
  files = Files {
    applications: example_applications,
    existing: example_existing,
    confusables: starter_table,
  }

  expect readme_shows(files.applications) and readme_shows(files.existing)
  expect readme_shows(starter_table.lines().first_items(5).join("\n"))

  run = run_on(files, each("new old table", "--brief new old table"))
  expect run.exit_code == 1 and readme_shows(run.stdout)
}

test "the exit code says whether an application needs attention" with scenarios {
  (applications, exit_code) = each(
    ("", 0),
    ("paypa1.com,Ann\nfresh.com,Bob\n", 0),
    ("paypa1.com,Bob\n", 1),
    ("straße.de,Bob\n", 1),
  )
  run = run_on(sample_files(applications))
  expect run.exit_code == exit_code and run.stderr == "" and run.stdout.starts_with("Compared ")
}

test "a missing argument gives no report" with scenarios {
  run = run_on(sample_files(""), "new old")
  expect run.exit_code == 2 and run.stdout == "" and run.stderr.contains("TABLE")
}

test "a report that can't be delivered isn't a success" with scenarios {
  with_files(sample_files(""), () => {
    process = start_command("new old table")
    process.close_output()
    expect process.wait_for_exit(1m) == 3
  })
}

test "each flagged application is compared with another owner's name" with scenarios {
  applications = "mail.com,Ann\nMALL.com.,Eve\n"
  existing = "go.net,Di\ng0.net,Ed\nmall.com,Ann\nma1l.com,Bob\nunrelated.org,Cy\n"
  expect_report(with_headers(applications, existing, "l,1\no,0\nl,I\n"), 1, """
    Compared 2 applications and 5 existing names. Of the applications:
          2 FLAGGED: could pass for someone else's name
          0 NEEDS REVIEW: not cleared, and not accused
          0 clear: only resembles its owner's names
          0 clear: resembles no other name

    == Different owners ==

    A group of 4 names like mall.com
      ma[l]l.com
        existing name on line 4, owner "Ann"
      ma[1]l.com
        existing name on line 5, owner "Bob"
        compared with mall.com, owner "Ann":
          letter 3 is 1 (U+0031)
            like l (U+006C Latin), by table line 2
      ma[i]l.com
        application on line 2, owner "Ann"
        FLAGGED: could pass for someone else's name
        compared with ma1l.com, owner "Bob":
          letter 3 is i (U+0069 Latin)
            like l (U+006C Latin), by table line 4, which pairs l with I
            like 1 (U+0031), by table line 2
      ma[l]l.com
        application on line 3, owner "Eve", written MALL.com.
        FLAGGED: could pass for someone else's name
        has the same letters as mall.com, owner "Ann"

    == Different owners, among existing names only ==

    A group of 2 names like go.net
      g[o].net
        existing name on line 2, owner "Di"
      g[0].net
        existing name on line 3, owner "Ed"
        compared with go.net, owner "Di":
          letter 2 is 0 (U+0030)
            like o (U+006F Latin), by table line 3

    """)
}

fn rows_of(samples: [Sample]) -> Text {
  samples.map(sample => "{sample.written()},{sample.owner.text}\n").join("")
}

// A slow model of the brief report, which takes the applications one by one.
fn model_brief(samples: [Sample], rows: [Row]) -> Text {
  var text = ""
  for index, sample in samples.filter(sample => sample.kind == :application) {
    word = match model_verdict(sample, samples, rows) {
      :flagged => "flagged"
      :needs_review => "review"
      :own_names_only | :no_lookalike => "clear"
    }

    text.add("{word}\t{index + 2}\t{sample.written()}\t{sample.owner.text}\n")
  }

  text
}

fn below_header(samples: [Sample]) -> List<Entry> {
  entries_of(samples).map(entry => Entry { ..entry, line: entry.line + 1 })
}

// report.tests checks what's rendered. This checks that the command gives it all the files' rows.
test "every row of the three files reaches both reports and the exit code" (
  rows: List<Row>,
  samples: List<Sample>,
) with scenarios {
  applications = samples.filter(sample => sample.kind == :application)
  existing = samples.filter(sample => sample.kind == :existing)
  confusables = generated_table(rows)
  found = groups.group_by_shape(below_header(existing) + below_header(applications), confusables)
  is_clear = applications.all(
    sample => model_verdict(sample, samples, rows) is :own_names_only | :no_lookalike
  )
  expected = CommandResult {
    exit_code: if is_clear { 0 } else { 1 },
    stdout: report.render(found, confusables),
  }

  pairs = row_texts(rows).map(row => row.chars.map(cell => "{cell}").join(","))
  with_files(with_headers(rows_of(applications), rows_of(existing), pairs.join("\n")), () => {
    expect run_command("new old table") == expected
    expect run_command("--brief new old table")
      == CommandResult { ..expected, stdout: model_brief(samples, rows) }
  })
}
