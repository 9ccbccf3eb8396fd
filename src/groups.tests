import unicode
import ./samples {
  Row, Sample, applied, entries_of, existing, generated_table, model_verdict, table_of,
}

fn grouped(entries: [Entry]) -> List<Group> {
  group_by_shape(entries, table_of(["l1", "1i", "ßβ"])).groups
}

fn verdict_of(application: Entry, groups: [Group]) -> Verdict {
  group = groups.first_where(each => each.members.has(application)) else panic("it's in a group")
  group.verdict(application)
}

fn last_verdict(entries: [Entry]) -> Verdict {
  verdict_of(entries[entries.size - 1], grouped(entries))
}

expect last_verdict([existing("mall.com", "Ann"), applied("mail.com", "Bob")]) == :flagged
expect last_verdict([existing("mall.com", "Ann"), applied("MALL.com.", "Bob")]) == :flagged
expect last_verdict([applied("mall.com", "Ann"), applied("ma11.com", "Bob")]) == :flagged
expect last_verdict([existing("mall.com", "Ann"), applied("mail.com", "Ann")]) == :own_names_only
expect last_verdict([existing("mall.com", "Ann"), applied("mall.net", "Bob")]) == :no_lookalike

test "owning one lookalike doesn't excuse resembling another" {
  others = [existing("mall.com", "Ann"), existing("ma11.com", "Bob")]
  expect last_verdict(others + [applied("mail.com", each("Ann", "Bob"))]) == :flagged
}

test "a name that fails the round trip is neither flagged nor cleared" {
  application = applied("straße.de", "Bob")
  expect last_verdict([application]) == :needs_review
  expect last_verdict([existing("straβe.de", each("Ann", "Bob")), application]) == :needs_review
}

test "an existing name that fails the round trip is still protected" {
  expect last_verdict([existing("xn--strae-oqa.de", "Ann"), applied("straβe.de", "Bob")])
    == :flagged
}

test "a name that can't be registered is still grouped, and isn't flagged itself" {
  (unsound, sound) = each(("-a.com", "一a.com"), ("rn.".repeat(100), "m.".repeat(100)))
  entries = [applied(unsound, "Ann"), applied(sound, "Bob")]
  groups = group_by_shape(entries, table_of(["-一", "m,rn"])).groups
  expect verdict_of(entries[0], groups) == :needs_review
  expect verdict_of(entries[1], groups) == :flagged
}

test "an application isn't cleared if the codec takes someone else's name for it" {
  decomposed = existing("bu\u{308}cher.nl", "Ann")
  expect last_verdict([decomposed, applied(each("bücher.nl", "bücher.n1"), "Bob")]) == :needs_review
  expect last_verdict([decomposed, applied("bücher.nl", "Ann")]) == :no_lookalike
}

test "an application holds back another that the codec takes it for, on the same day" {
  (anns, bobs) = (applied("straße.de", "Ann"), applied("strasse.de", "Bob"))
  expect verdict_of(bobs, grouped(each([anns, bobs], [bobs, anns]))) == :needs_review
}

test "different owners come first, and applications first among those" {
  groups = grouped([
    existing("l.a", "Ann"),
    applied("1.a", "Ann"),
    existing("l.b", "Ann"),
    existing("1.b", "Bob"),
    existing("l.c", "Ann"),
    applied("1.c", "Bob"),
  ])
  expect groups.map(group => group.members[0].name.written) == ["l.c", "l.b", "l.a"]
}

test "verdicts match a comparison of every pair" (rows: List<Row>, samples: List<Sample>) {
  entries = entries_of(samples)
  groups = group_by_shape(entries, generated_table(rows)).groups
  expect groups.sum(group => group.members.size) == entries.size

  for index, sample in samples {
    expect verdict_of(entries[index], groups) == model_verdict(sample, samples, rows)
  }
}

test "a name that the codec shortens to fit DNS still holds back its twin" {
  korean = "한국인터넷진흥원".repeat(3)  // As separate jamo, this has 69 characters.
  (anns, bobs) = each(("pay{"\u{ad}".repeat(60)}pal", "paypal"), (unicode.nfd(korean), korean))
  expect last_verdict([existing("{anns}.com", "Ann"), applied("{bobs}.com", "Bob")])
    == :needs_review
}

// Names that the codec passes. The last three are nearly as long as DNS allows.
type Original = plain | accented | korean | greek | many_labels

fn Original.text(self) -> Text {
  match self {
    :plain => "paypal.com"
    :accented => "bücher.de"
    :korean => "{"한국인터넷진흥원".repeat(3)}.kr"
    :greek => "{"ἄ".repeat(55)}.gr"
    :many_labels => "{"a".repeat(61)}.".repeat(4) + "com"
  }
}

table Filler  | char: Char {
  soft_hyphen | '\u{ad}'
  joiner      | '\u{200d}'
  mongolian   | '\u{1806}'
  selector    | '\u{fe0f}'
}

type Padding = Int where 0 <= it <= 2000

// Ways to write a name differently, all of which the codec undoes.
type Disguise = capitals | decomposed | full_width | wide_dots | padded(Filler, Padding, at: u8)

fn Disguise.applied_to(self, name: Str) -> Text {
  match self {
    :capitals => unicode.upper(name)
    :decomposed => unicode.nfd(name)
    :full_width => name.replace("a", "ａ").replace("r", "ｒ")
    :wide_dots => name.replace(".", "。")
    :padded(filler, count, at) => inserted(name, "{filler.char}".repeat(count), at)
  }
}

test "however someone else's name is written, the same name isn't cleared" (
  original: Original,
  disguises: List<Disguise>,
) {
  var written = original.text()
  for disguise in disguises { written = disguise.applied_to(written) }

  anns = existing(written, "Ann")
  expect last_verdict([anns, applied(original.text(), "Bob")])
    == if anns.name.needs_review() { :needs_review } else { :flagged }
}

test "a capital sharp s is linked like its small letter, in a name and in the table" {
  expect last_verdict([existing("STRAẞE.de", "Ann"), applied("straβe.de", "Bob")]) == :flagged

  entries = [existing("faß.de", "Ann"), applied("fab.de", "Bob")]
  expect verdict_of(entries[1], group_by_shape(entries, table_of(["ẞB"])).groups) == :flagged
}

test "an invisible character doesn't leave a name unprotected, though the codec keeps it" {
  anns = existing("paypal{each("\u{ad}", "\u{2064}")}.com", "Ann")
  expect last_verdict([anns, applied("paypa1.com", "Bob")]) == :needs_review
  expect last_verdict([anns, applied("paypa1.com", "Ann")]) == :no_lookalike
}

table Invisible | char: Char {
  plus          | '\u{2064}'
  override      | '\u{202e}'  // The codec refuses a label that has this.
  selector      | '\u{e0100}'
  hangul_filler | '\u{3164}'
  braille       | '\u{2800}'
  soft_hyphen   | '\u{ad}'
}

// None of these is of an original's script, or joins with a letter to make another.
table Mark | char: Char {
  khmer    | '\u{17d2}'
  thai     | '\u{e31}'
  low_line | '\u{332}'
  circle   | '\u{20dd}'
}

// Ways to write a name differently, all of which today's rules or a reader's eye would undo.
type NewerDisguise = capitals | decomposed | raised | squared | hidden(Invisible, Padding, at: u8)

fn inserted(name: Str, text: Str, at: u8) -> Text {
  start = name.first_bytes(Int(at))
  start + text + name[start.size..]
}

fn NewerDisguise.applied_to(self, name: Str) -> Text {
  match self {
    :capitals => unicode.upper(name)
    :decomposed => unicode.nfd(name)
    :raised => name.replace("a", "ᵃ").replace("e", "ᵉ")
    :squared => name.replace("p", "🄿").replace("r", "🅁")
    :hidden(invisible, count, at) => inserted(name, "{invisible.char}".repeat(count), at)
  }
}

test "a disguise that the codec doesn't undo holds back a stranger's twin, and not its owner's" (
  original: Original,
  marks: List<(Mark, u8)>,
  disguises: List<NewerDisguise>,
) {
  var written = original.text()
  for (mark, at) in marks { written = inserted(written, "{mark.char}", at) }
  for disguise in disguises { written = disguise.applied_to(written) }

  anns = each(existing(written, "Ann"), applied(written, "Ann"))
  expect last_verdict([anns, applied(original.text(), "Bob")])
    == if anns.name.needs_review() { :needs_review } else { :flagged }
  expect last_verdict([anns, applied(original.text(), "Ann")])
    == if anns.name.needs_review() { :no_lookalike } else { :own_names_only }
}
