// Writes the reviewer's report.
import ./confusables { Step, Table }
import ./display
import ./entries { Entry, Kind }
import ./groups { Group, Grouping, Standing, Verdict }
import ./leads { Lead, LeadFinder }
import ./letters { small }
import ./names { Doubt, Problem }
import ./pieces { CutName }

table verdict_words(verdict: Verdict) -> Str {
  :flagged        => "FLAGGED: could pass for someone else's name"
  :needs_review   => "NEEDS REVIEW: not cleared, and not accused"
  :own_names_only => "clear: only resembles its owner's names"
  :no_lookalike   => "clear: resembles no other name"
}

table heading(standing: Standing) -> Str {
  :contested      => "Different owners"
  :already_shared => "Different owners, among existing names only"
  :one_owner      => "One owner"
}

table kind_words(kind: Kind) -> Str {
  :application => "application"
  :existing    => "existing name"
}

// `confusables` is the table that the names were grouped by.
pub fn render(grouping: Grouping, confusables: Table) -> Text {
  groups = grouping.groups
  summary(groups)
    + group_section(groups, :contested, confusables)
    + group_section(groups, :already_shared, confusables)
    + review_section(grouping, confusables)
    + group_section(groups, :one_owner, confusables)
    + no_lookalike_section(groups)
}

fn section(title: Str, body: Str) -> Text {
  if body.is_empty() { "" } else { "\n== {title} ==\n{body}" }
}

fn summary(groups: [Group]) -> Text {
  verdicts = groups.flat_map(group => group.application_verdicts())
  existing_count = groups.sum(group => group.members.size) - verdicts.size
  var text = "Compared {verdicts.size.with_noun("application", "applications")}"
  text.add(
    " and {existing_count.with_noun("existing name", "existing names")}. Of the applications:\n"
  )
  for verdict in Verdict.all {
    count = verdicts.count(each => each == verdict)
    text.add("{count.with_commas().pad_start(7)} {verdict_words(verdict)}\n")
  }

  text
}

fn group_section(groups: [Group], standing: Standing, confusables: Table) -> Text {
  var body = ""
  for group in groups {
    if group.standing == standing and group.members.size > 1 {
      body.add(group_text(group, confusables))
    }
  }

  section(heading(standing), body)
}

// An existing name isn't judged, but it does go to review if it has a doubt.
fn shown_verdict(group: Group, member: Entry) -> Verdict? {
  if member.kind == :application or member.name.needs_review() {
    group.verdict(member)
  } else {
    none
  }
}

fn group_title(group: Group) -> Text {
  "group of {group.members.size.with_commas()} names like {display.name(group.members[0].name.letters)}"
}

fn group_text(group: Group, confusables: Table) -> Text {
  cut_names = pieces.cut(group.members.map(member => member.name.letters[..]), confusables)
  differs = pieces.differing(cut_names)
  var text = "\nA {group_title(group)}\n"
  counterparts = group.counterparts()
  for at, member in group.members {
    text.add("  {marked(cut_names[at], differs)}\n    {origin(member)}\n")
    if shown_verdict(group, member) is some(verdict) { text.add("    {verdict_words(verdict)}\n") }

    if counterparts[at] != at {
      text.add(comparison(member, group.members[counterparts[at]], confusables))
    }
  }

  text
}

// Puts brackets around each piece that isn't the same throughout the group.
fn marked(name: CutName, differs: [Bool]) -> Text {
  var text = ""
  for index, is_marked in differs {
    piece = display.name(name.piece(index))
    text.add(if is_marked { "[{piece}]" } else { piece })
  }

  text
}

// Shows the chain for each piece in which two members of a group differ.
fn comparison(entry: Entry, other: Entry, confusables: Table) -> Text {
  other_name = if is_too_long_to_repeat(other) {
    "the {place(other)}"
  } else {
    "{display.name(other.name.letters)}, owner {display.quoted(other.owner)}"
  }

  if entry.name.letters == other.name.letters {
    return "    has the same letters as {other_name}\n"
  }

  var text = "    compared with {other_name}:\n"
  pair = pieces.cut([entry.name.letters, other.name.letters], confusables)
  for index, differs in pieces.differing(pair) {
    if differs {
      text.add(
        difference(pair[0].cuts[index], pair[0].piece(index), pair[1].piece(index), confusables)
      )
    }
  }

  text
}

// Shows how the piece that's at `start` in its name turns into `goal`.
fn difference(start: Size, piece: [Char], goal: [Char], confusables: Table) -> Text {
  if (piece, goal) is ([from], [to]) and confusables.links_letters(from, to) {
    var text = "      letter {start + 1} is {display.identified(piece)}\n"
    for step in confusables.letter_chain(from, to) { text.add("        {step_text(step)}\n") }
    return text
  }

  subject = if piece.size == 1 {
    "letter {start + 1} is"
  } else {
    "letters {start + 1}-{start + piece.size} are"
  }

  var text = "      {subject} {display.name(piece)}, in place of {display.name(goal)}\n"
  for step in confusables.chain(piece, goal) {
    text.add("        {display.identified(step.from)} is {step_text(step)}\n")
  }

  text
}

fn step_text(step: Step) -> Text {
  link = step.link
  text = "like {display.identified(step.to)}, by table line {link.line}"
  if not has_capital(link.left) and not has_capital(link.right) { return text }

  // The likeness may only show in capitals, as with I and l.
  "{text}, which pairs {display.name(link.left)} with {display.name(link.right)}"
}

fn has_capital(cell: [Char]) -> Bool { cell.any(letter => small(letter) != letter) }

// Any number of names may be compared with one row, so a huge one could bury the report.
fn is_too_long_to_repeat(entry: Entry) -> Bool {
  entry.name.written.size + entry.owner.size > max_repeated_bytes
}

const max_repeated_bytes = 512

// Says where to find the entry in the reviewer's files.
fn place(entry: Entry) -> Text { "{kind_words(entry.kind)} on line {entry.line}" }

fn origin(entry: Entry) -> Text {
  text = "{place(entry)}, owner {display.quoted(entry.owner)}"
  if entry.name.written.char_list() == entry.name.letters { return text }
  "{text}, written {display.written_name(entry.name.written)}"
}

// Returns the chosen entries in the order of the reviewer's files, applications first.
fn entries_where(groups: [Group], is_chosen: fn(Group, Entry) -> Bool) -> List<Entry> {
  chosen = groups.flat_map(group => group.members.filter(member => is_chosen(group, member)))
  chosen.sorted_by(entry => (Int(entry.kind), entry.line))
}

fn review_section(grouping: Grouping, confusables: Table) -> Text {
  doubtful =
    entries_where(grouping.groups, (group, member) => shown_verdict(group, member) == :needs_review)
  if doubtful.is_empty() { return "" }

  finder = LeadFinder(grouping, confusables)
  var body = "{review_advice}\n"
  for entry in doubtful {
    body.add("\n  {display.name(entry.name.letters)}\n    {origin(entry)}\n")
    for doubt in entry.name.doubts { body.add("    {doubt_words(doubt)}\n") }
    for lead in finder.leads(entry) { body.add("    {lead_words(lead)}\n") }
  }

  section("Needs review", body)
}

fn lead_words(lead: Lead) -> Text {
  match lead {
    :name_like_group(group) => "is in the {group_title(group)}"
    :name_like_second_reading(other) => "looks like another reading of {reference(other)}"
    :second_reading_like_group(group) => "read another way, looks like {group_reference(group)}"
    :second_readings_alike(other) =>
      "read another way, looks like another reading of {reference(other)}"
  }
}

// A name that's alone has no group in the report to point to.
fn group_reference(group: Group) -> Text {
  [only] = group.members else return "the {group_title(group)}"
  reference(only)
}

fn reference(entry: Entry) -> Text {
  if is_too_long_to_repeat(entry) { return "the {place(entry)}" }
  "{display.name(entry.name.letters)} ({origin(entry)})"
}

const review_advice = """
  These names couldn't be confirmed, which is no sign of fraud. The codec follows the naming rules
  of 2003, so it fails some names that are valid today.
  """

fn doubt_words(doubt: Doubt) -> Text {
  match doubt {
    :bad_label(label, problem) => "label \"{display.written_name(label)}\" {problem_words(problem)}"
    :name_too_long => "the whole name is longer than DNS allows"
  }
}

fn problem_words(problem: Problem) -> Text {
  match problem {
    :empty => "is empty"
    :too_long => "is longer than DNS allows"
    :refused(reason) => "was refused by the codec: {display.quoted(reason)}"
    :changed(came_back) => "came back from the codec as \"{display.written_name(came_back)}\""
    :unfit(character) => "has {display.code_point(character)}, which doesn't belong in a host name"
    :unnormalized(read_as) => "is read as \"{display.name(read_as)}\" by today's rules"
    :stray_mark(mark) => "has {display.code_point(mark)}, a mark that doesn't belong to its letter"
    :outer_hyphen => "begins or ends with a hyphen"
  }
}

fn no_lookalike_section(groups: [Group]) -> Text {
  alone = entries_where(groups, (group, member) => shown_verdict(group, member) == :no_lookalike)
  lines = alone.map(entry => "  {display.name(entry.name.letters)}\n    {origin(entry)}\n")
  section("Applications with no lookalike", lines.join(""))
}
