// lookalikes [--brief] APPLICATIONS EXISTING TABLE
//
// Reports which applications for domain names could pass for someone else's name.
import cli
import io
import system
import ./brief
import ./csv_rows { InvalidRow }
import ./groups
import ./inputs
import ./report

// Groups domain names that could be mistaken for one another. Exits with 1 if an application is
// flagged or needs review.
data Options {
  applications: cli.File,  // a CSV file of today's applications, with the columns name and owner
  existing: cli.File,  // a CSV file of existing names, with the same columns
  confusables: cli.File,  // a CSV file of confusable letters, with the columns letter and lookalike
  brief: Bool,  // print just a line for each application: verdict, line, name and owner, with tabs
}

Options is cli.Cli {
  applications as "APPLICATIONS", existing as "EXISTING", confusables as "TABLE"
}

data UnusableFile { message: Text }

fn load<T: Owned>(file: cli.File, parse: fn(Str) -> T fails InvalidRow) -> T {
  text = io.read_text(file.path()) catch e { fail UnusableFile { message: "{e.unquoted()}" } }
  parse(text) catch e {
    fail UnusableFile { message: "{file}: line {e.line}: {e.message}" }
  }
}

data Outcome { report: Text, needs_attention: Bool }

fn compare(options: Options) -> Outcome {
  confusables = load(options.confusables, text => inputs.read_table(text))
  applications = load(options.applications, text => inputs.read_entries(text, :application))

  // Existing names go first, so that a group begins with the name that may be imitated.
  var entries = load(options.existing, text => inputs.read_entries(text, :existing))
  entries.append(applications)

  grouping = groups.group_by_shape(entries, confusables)
  Outcome {
    report: if options.brief {
      brief.render(grouping.groups)
    } else {
      report.render(grouping, confusables)
    },
    needs_attention: groups.needs_attention(grouping.groups),
  }
}

fn main() -> u8 {
  options = cli.read<Options>("lookalikes") catch e { return cli.report(e) }
  outcome = compare(options) catch e {
    return io.report(2, "lookalikes: {system.unquoted_line(e.message)}")
  }

  io.write_stdout(outcome.report) catch e {
    return io.report(3, "lookalikes: the report is incomplete: {e}")
  }

  if outcome.needs_attention { 1 } else { 0 }
}
