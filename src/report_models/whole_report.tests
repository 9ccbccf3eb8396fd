// Checks the report's summary, sections and groups against a model of a table of single letters.
import /src/entries { Entry }
import /src/groups { Verdict }
import /src/names { Name }
import /src/samples {
  Letter, Row, Sample, entries_of, generated_table, model_distance, model_verdict, row_texts,
}
import ./reader { Block, blocks, number_after, report_block }

data Scene { rows: List<Row>, samples: List<Sample> }

fn Scene.report(self) -> Block { report_block(entries_of(@samples), generated_table(@rows)) }

fn Scene.positions_where(self, is_chosen: fn(Sample) -> Bool) -> List<Int> {
  List.filled_by(@samples.size, at => Int(at)).filter(at => is_chosen(@samples[at]))
}

// The verdict that the reviewer should see beside a name, if any.
fn Scene.verdict(self, sample: Sample) -> Verdict? {
  if sample.kind == :existing and sample.ending.passes { return none }
  model_verdict(sample, @samples, @rows)
}

table verdict_line(verdict: Verdict) -> Str {
  :flagged        => "FLAGGED: could pass for someone else's name"
  :needs_review   => "NEEDS REVIEW: not cleared, and not accused"
  :own_names_only => "clear: only resembles its owner's names"
  :no_lookalike   => "clear: resembles no other name"
}

test "each group shows its names, their marks, their verdicts and their chains" (scene: Scene) {
  for group in blocks(
    scene.report().body,
    line => line.starts_with("A group of ") or line.starts_with("== "),
  ) {
    if group.head.starts_with("== ") { continue }
    names = group.indented(2)
    members = names.map(name => scene.samples[name.position()])
    expect names.map(name => name.position())
      == scene.positions_where(other => members[0].resembles(other, scene.rows))
    expect group.head
      == "A group of {members.size} names like {Text.from_chars(members[0].letters())}"

    for at, member in members {
      expect names[at].head == with_marks(member, members)

      var details = names[at].indented(4)
      origin_line = details.remove(0).head
      expect origin_line.starts_with(
        if member.kind == :application { "application " } else { "existing name " }
      )
      expect origin_line.contains(", owner \"{member.owner.text}\"")
      if scene.verdict(member) is some(verdict) {
        expect details.remove(0) == Block { head: verdict_line(verdict), body: [] }
      }

      rival = members.first_where(other => other.owner != member.owner)
      if rival is some(other) and member.kind == :application and member.owner == members[0].owner {
        scene.check_comparison(details, member, other)
      } else if at > 0 {
        scene.check_comparison(details, member, members[0])
      } else {
        expect details == []
      }
    }
  }
}

fn with_marks(sample: Sample, group: [Sample]) -> Text {
  var text = ""
  for at, letter in sample.letters() {
    is_shared = group.all(other => other.letters()[at] == letter)
    text.add(if is_shared { "{letter}" } else { "[{letter}]" })
  }

  text
}

fn Scene.check_comparison(self, details: [Block], sample: Sample, other: Sample) {
  (letters, goals) = (sample.letters(), other.letters())
  other_name = "{Text.from_chars(goals)}, owner \"{other.owner.text}\""
  if letters == goals {
    expect details == [Block { head: "has the same letters as {other_name}", body: [] }]
    return
  }

  expect details.map(detail => detail.head) == ["compared with {other_name}:"]
  chains = details[0].indented(6)
  differing = List.filled_by(letters.size, at => at).filter(at => letters[at] != goals[at])
  expect chains.size == differing.size
  for index, at in differing {
    expect chains[index].head.starts_with("letter {at + 1} is {with_code(letters[at])}")
    @check_chain(chains[index].body, letters[at], goals[at])
  }
}

fn with_code(letter: Char) -> Text { "{letter} (U+{Int(letter).hex(4).upper_ascii()}" }

fn letter_of(cell: Char) -> Letter? {
  Letter.all.first_where(letter => cell == letter.char or cell == letter.capital)
}

// Looks up each step's line in the table, and follows it.
fn Scene.check_chain(self, steps: [Text], from: Char, to: Char) {
  var reached = from
  for step in steps {
    cells = row_texts(@rows)[number_after(", by table line ", step) - 2].char_list()
    ends = cells.map(cell => letter_of(cell)?.char else cell)
    expect ends.has(reached)
    reached = if ends[0] == reached { ends[1] } else { ends[0] }
    expect step.trim().starts_with("like {with_code(reached)}")
    expect step.ends_with(", which pairs {cells[0]} with {cells[1]}") == (ends != cells)
  }

  expect reached == to
  if (letter_of(from), letter_of(to)) is (some(start), some(goal)) {
    expect model_distance(@rows, start, goal) == steps.size
  }
}

const headings: List<Text> = [
  "== Different owners ==",
  "== Different owners, among existing names only ==",
  "== Needs review ==",
  "== One owner ==",
  "== Applications with no lookalike ==",
]

// Whether the sample belongs under each of `headings`.
fn Scene.places(self, sample: Sample) -> List<Bool> {
  alike = @samples.filter(other => sample.resembles(other, @rows))
  has_rival = alike.any(other => other.owner != sample.owner)
  has_application = alike.any(other => other.kind == :application)
  [
    has_rival and has_application,
    has_rival and not has_application,
    @verdict(sample) == :needs_review,
    not has_rival and alike.size > 1,
    @verdict(sample) == :no_lookalike,
  ]
}

test "the sections are in order, and each has just its own names" (scene: Scene) {
  var sections = scene.report().sections()
  for index, title in headings {
    expected = scene.positions_where(sample => scene.places(sample)[index])
    if expected.is_empty() { continue }
    next = sections.remove(0)
    expect next.head == title
    expect next.indented(2).map(name => name.position()).sorted() == expected
  }

  expect sections == []
}

test "each name under review is shown the reason" (scene: Scene) {
  sections = scene.report().sections()
  review = sections.first_where(each => each.head == "== Needs review ==") else return
  for name in review.indented(2) {
    sample = scene.samples[name.position()]
    expect name.head == Text.from_chars(sample.letters())
    reason = match sample.ending {
      :changed => "    label \"ß\" came back from the codec as \"ss\""
      :refused => "    label \"xn--ss-\" was refused by the codec: "
      :styled => "    label \"s🅂\" is read as \"ss\" by today's rules"
      :marked => "    label \"ss\u{17d2}\" has U+17D2, a mark that doesn't belong to its letter"
      :plain | :beta => "    looks like another reading of "
    }

    expect name.body.any(line => line.starts_with(reason))
  }
}

test "the summary counts each verdict" (scene: Scene) {
  lines = scene.report().body
  applications = scene.samples.filter(sample => sample.kind == :application)
  expect lines[0].starts_with("Compared {applications.size} application")
  expect lines[0].contains(" and {scene.samples.size - applications.size} existing name")
  for index, verdict in Verdict.all {
    count = applications.count(sample => scene.verdict(sample) == verdict)
    expect lines[index + 1].trim() == "{count} {verdict_line(verdict)}"
  }
}

test "however long one row is, it only makes its own listing longer" (scene: Scene) {
  var entries = entries_of(scene.samples)
  first = entries.first() else return
  entries[0] = each(
    Entry { ..first, owner: "M".repeat(1000) },
    Entry { ..first, name: Name.read(first.name.written + "\u{ad}".repeat(1000)) },
  )

  for section in report_block(entries, generated_table(scene.rows)).sections() {
    for name in section.indented(2) {
      if name.position() != 0 { expect name.body.all(line => line.size < 200) }
    }
  }
}
