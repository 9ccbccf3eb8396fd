// Writes the brief report, which has a line for each application, for a script to read.
import ./display
import ./entries { Entry }
import ./groups { Group, Verdict, needs_attention }

data Line { verdict: Verdict, application: Entry }

table verdict_word(verdict: Verdict) -> Str {
  :flagged                         => "flagged"
  :needs_review                    => "review"
  :own_names_only or :no_lookalike => "clear"
}

// `groups` has all the groups that `group_by_shape` made.
pub fn render(groups: [Group]) -> Text { lines_of(groups).map(line_text).join("") }

fn lines_of(groups: [Group]) -> List<Line> {
  // Every application has a line, and there are no more lines than applications.
  claim every group in groups {
    every member in group.members {
      if member.kind == :application {
        any line in result {
          line.application == member and line.verdict == group.verdict(member)
        }
      }
    }
  }

  claim result.size
    == groups.sum(group => group.members.count(member => member.kind == :application))

  // Each line is an application's, with the verdict that the full report is written from.
  claim every line in result {
    line.application.kind == :application and any group in groups {
      group.members.has(line.application) and line.verdict == group.verdict(line.application)
    }
  }

  // The lines are in the order of the file.
  claim every at in 1..result.size {
    result[at - 1].application.line <= result[at].application.line
  }

  var lines = List<Line>()
  for group in groups {
    for member in group.members {
      if member.kind == :application {
        lines.push(Line { verdict: group.verdict(member), application: member })
      }
    }
  }

  lines.sort_by(line => line.application.line)
  lines
}

fn line_text(line: Line) -> Text {
  entry = line.application
  (name, owner) = (display.field(entry.name.written), display.field(entry.owner))
  "{verdict_word(line.verdict)}\t{entry.line}\t{name}\t{owner}\n"
}

// A script that only looks at the exit code can't release what the lines would hold back.
pub proof fn lines_agree_with_the_exit_code(groups: [Group]) {
  claim needs_attention(groups)
    == any line in lines_of(groups) { verdict_word(line.verdict) != "clear" }
}
