// Writes the brief report, which has a line for each application, for a script to read.
import ./display
import ./groups { Entry, Group, Verdict }

data Line { verdict: Verdict, application: Entry }

table verdict_word(verdict: Verdict) -> Str {
  :flagged                         => "flagged"
  :needs_review                    => "review"
  :own_names_only or :no_lookalike => "clear"
}

// `groups` is the whole result of `group_by_shape`.
pub fn render(groups: [Group]) -> Text { lines_of(groups).map(line_text).join("") }

fn lines_of(groups: [Group]) -> List<Line> {
  var lines = List<Line>()
  for group in groups {
    for member in group.members {
      if member.kind == :application {
        lines.push(Line { verdict: group.verdict(member), application: member })
      }
    }
  }

  lines.sort_by(line => line.application.line)
  lines
}

fn line_text(line: Line) -> Text {
  entry = line.application
  (name, owner) = (display.field(entry.name.written), display.field(entry.owner))
  "{verdict_word(line.verdict)}\t{entry.line}\t{name}\t{owner}\n"
}
