// These tests call the real codec, unless they set its answer.
import unicode
import ./samples { characters_with }

fn passes_as(written: Str, letters: Str) -> Bool {
  name = Name.read(written)
  not name.needs_review() and Text.from_chars(name.letters) == letters
}

fn problems(written: Str) -> List<Problem> {
  label_doubts(Name.read(written)).map(((_, problem)) => problem)
}

fn label_doubts(name: Name) -> List<(Text, Problem)> {
  name.doubts.map(doubt => {
    :bad_label(label, problem) = doubt else panic("each doubt is about a label")
    (copy label, copy problem)
  })
}

expect passes_as("PayPal.com", "paypal.com")
expect passes_as("paypal.com.", "paypal.com")
expect passes_as("xn--bcher-kva.de", "bücher.de")
expect passes_as("XN--BCHER-KVA.DE", "bücher.de")
expect passes_as("BÜCHER.de", "bücher.de")
expect passes_as("пример.xn--p1ai", "пример.рф")
expect passes_as("שלום.com", "שלום.com")

test "a label that the codec changes needs review" {
  expect problems("straße.de") == [:changed("strasse")]
  expect problems("STRAẞE.de") == [:changed("strasse")]
  expect problems("βόλος.gr") == [:changed("βόλοσ")]
  expect problems("ｐaypal.com") == [:changed("paypal")]
  expect problems("pay\u{ad}pal.com") == [:changed("paypal")]
  expect problems("pay\u{200d}pal.com") == [:changed("paypal")]
  expect problems("\u{212a}ey.com") == [:changed("key")]
  expect problems("bu\u{308}cher.de") == [:changed("bücher")]
  expect problems("paypal。com") == [:changed("paypal.com")]
}

test "a label that the codec refuses needs review" {
  written = each(
    "xn--strae-oqa.de",  // straße, which today's rules allow
    "XN--STRAE-OQA.de",
    "xn--paypal-.com",
    "xn--.com",
    "xn--9.com",
    "xn--ib9b.com",  // a lone surrogate
    "xn--bücher.de",
    "שלוםa.com",
    "a\u{202e}b.com",
  )
  expect problems(written) is [:refused(_)]
}

test "a dot can't hide inside an encoded label" {
  expect problems("xn--ab-r13a.com") == [:changed("a.b")]
}

test "a name that fails keeps the letters that it was written with" {
  expect Text.from_chars(Name.read(each("Straße.de", "xn--strae-oqa.de")).letters) == "straße.de"
  expect Text.from_chars(Name.read("xn--9.xn--p1ai").letters) == "xn--9.рф"
}

test "a name that fails also has the codec's reading, if that's different" {
  expect Name.read(each("Straße.de", "xn--strae-oqa.de")).second_reading == "strasse.de".char_list()
  expect Name.read(each("bücher.de", "xn--9.de", "a..de")).second_reading is none
}

test "every label is checked" {
  expect Name.read("ß.ok.Ｃom").doubts
    == [:bad_label("ß", :changed("ss")), :bad_label("Ｃom", :changed("com"))]
}

test "an empty or a long label needs review" {
  expect problems(each("", ".", ".com", "a..com", "a.com..")) == [:empty]
  expect problems("a".repeat(63)) == []
  expect problems("a".repeat(64)) == [:too_long]
  expect problems("ü".repeat(63)) is [:refused(_)]
}

test "what the codec passes but a host name can't hold needs review" {
  character = each(' ', '/', '_', '\n', '\0', '\u{2064}', '\u{115f}', '\u{e0100}')
  expect problems("pay{character}pal.com") == [:unfit(character)]
}

test "a symbol that's drawn as a blank needs review" {
  blank = each('\u{2800}', '\u{13441}', '\u{13442}', '\u{16fe4}', '\u{1d159}')
  expect problems("paypal{blank}.com") == [:unfit(blank)]
}

test "a mark that has no glyph of its own needs review" {
  mark = each('\u{2d7f}', '\u{1107f}', '\u{13440}', '\u{1bc9d}')
  expect problems("paypal{mark}.com") == [:unfit(mark)]
}

test "the codec's word isn't taken for it" {
  Idna.round_trip.answer_next(:completed("bücher", "xn--bcher-kvb"))
  expect problems("xn--bcher-kva") == [:changed("xn--bcher-kvb")]
}

test "no text breaks the codec's glue" (text: Text, is_encoded: Bool) {
  name = Name.read(if is_encoded { "xn--{text}" } else { text })
  expect name.needs_review() or name.letters.all(letter => letter == '.' or not is_unfit(letter))
}

// Labels whose fate is known without asking the codec.
table Label | written: Str    | letters: Str | as_read: Str | passes: Bool {
  plain     | "Shop"          | "shop"       | "shop"       | true
  accented  | "BÜCHER"        | "bücher"     | "bücher"     | true
  encoded   | "XN--P1AI"      | "рф"         | "рф"         | true
  changed   | "Straße"        | "straße"     | "strasse"    | false
  newer     | "xn--strae-oqa" | "straße"     | "strasse"    | false
  damaged   | "xn--9"         | "xn--9"      | "xn--9"      | false
  spaced    | "a b"           | "a b"        | "a b"        | false
  dangling  | "Shop-"         | "shop-"      | "shop-"      | false
}

test "a name is read as the sum of its labels" (
  first: Label,
  rest: List<Label>,
  ends_in_dot: Bool,
) {
  labels = [first] + each(rest, rest.filter(label => label.passes))
  name =
    Name.read(labels.map(label => label.written).join(".") + if ends_in_dot { "." } else { "" })
  failing = labels.filter(label => not label.passes).map(label => label.written)
  is_too_long =
    labels.map(label => label.written).join(".").replace("BÜCHER", "xn--bcher-kva").size > 253
  if failing.is_empty() and is_too_long {
    expect name.doubts == [:name_too_long]
  } else {
    expect label_doubts(name).map(((label, _)) => label[..]) == failing
  }

  expect name.needs_review() == (is_too_long or not failing.is_empty())

  letters = labels.map(label => label.letters).join(".").char_list()
  as_read = labels.map(label => label.as_read).join(".").char_list()
  expect name.letters == letters
  expect name.second_reading == if as_read == letters { none } else { as_read }
}

test "a doubt about a late label isn't lost" {
  expect problems("a.".repeat(each(3, 126, 1000)) + "straße") == [:changed("strasse")]
}

test "a final dot that only the codec sees is ignored in its reading" {
  expect Name.read("paypal.com{each("。", "．", "｡")}").second_reading == "paypal.com".char_list()
  expect Name.read("paypal.com..").second_reading is none
}

test "a label that's too long needs review, and has a reading if the codec can shorten it" {
  padded = "pay{"\u{ad}".repeat(each(60, 100_000))}pal"
  expect problems(padded) == [:too_long]
  expect Name.read(padded).second_reading == "paypal".char_list()
  expect Name.read("ü".repeat(each(64, 252, 253))).second_reading is none
}

test "no mark in Unicode passes on a Latin letter, on a digit or at the start of a label" {
  for mark in characters_with("M") {
    for written in ["q{mark}.com", "1{mark}.com", "भारत.{mark}"] {
      expect Name.read(written).needs_review()
    }
  }
}

test "the first mark that doesn't belong to its letter is named" {
  (written, mark) = each(
    ("paypal\u{17d2}.com", '\u{17d2}'),
    ("xn--microsoft-6jf.com", '\u{307}'),
    ("q\u{17d2}q\u{307}.com", '\u{17d2}'),
    ("ក\u{17d2}q\u{17b6}.com", '\u{17b6}'),  // The Khmer letter isn't the nearest.
    ("ក\u{17b6}\u{e31}.com", '\u{e31}'),     // A Thai mark follows a Khmer one.
    ("ក.\u{17d2}ក", '\u{17d2}'),             // It begins a label.
    ("ب\u{64e}ب.com", '\u{64e}'),            // Arabic shares this vowel with Syriac.
    ("1\u{1d165}.com", '\u{1d165}'),         // Neither has a script.
  )
  expect problems(written) == [:stray_mark(mark)]
}

test "whole letters pass, and so do marks on a letter of their own script" {
  written = each("भारत.com", "हिंदी.com", "ខ្មែរ.com", "ที่นี่.com", "việt.vn", "ü.de", "о\u{483}.рф")
  expect passes_as(written, written)
}

test "a label has one reason: the codec's, an unfit character, normalizing, then a stray mark" {
  expect problems("ß\u{17d2}") == [:changed("ss\u{17d2}")]
  expect problems("ᵖß") == [:changed("ᵖss")]
  expect problems(each("l\u{17d2}_", "ᵖ_")) == [:unfit('_')]
  expect problems("l\u{17d2}ᵖ") == [:unnormalized("l\u{17d2}p".char_list())]
}

test "no character in Unicode passes if today's normalizing would change it" {
  for character in characters_with("Assigned") {
    if unicode.nfkc("{character}") == "{character}" { continue }
    for written in ["{character}.com", "q{character}.com"] {
      expect Name.read(written).needs_review()
    }
  }
}

test "a label that today's normalizing changes keeps its letters, and is shown how it's read" {
  (written, letters, read_as) = each(
    ("ᵖaypal", "ᵖaypal", "paypal"),
    ("xn--aypal-c463d", "🄿aypal", "paypal"),  // Normalizing makes this a capital.
    // These two Kirat Rai letters only change when they're together.
    ("\u{16d63}\u{16d67}", "\u{16d63}\u{16d67}", "\u{16d69}"),
  )
  expect problems(written) == [:unnormalized(read_as.char_list())]
  expect Text.from_chars(Name.read(written).letters) == letters
}

test "a second reading starts from the codec's, and takes its steps in order" {
  (written, reading) = each(
    ("straße\u{2064}.de", "strasse.de"),
    ("bu\u{2064}\u{308}cher.de", "bücher.de"),   // The accent is joined, and not left out.
    ("ក\u{2064}\u{17b6}.com", "ក\u{17b6}.com"),  // The mark is back on its own letter.
    ("ᵃ\u{308}\u{17d2}.com", "ä.com"),
    ("🄿aypal.com", "paypal.com"),
    ("ក.\u{17b6}ក", "ក.ក"),
    ("xn--microsoft-6jf.com", "microsoft.com"),
    ("paypal.com.\u{2064}", "paypal.com"),
    ("ខ្មែរ\u{2064}.com", "ខ្មែរ.com"),
  )
  expect Name.read(written).second_reading == reading.char_list()
}

test "no invisible character is left in a second reading" {
  for invisible in characters_with("Default_Ignorable_Code_Point") + characters_with("Cf") {
    expect Name.read("pay{invisible}pal.com").second_reading == "paypal.com".char_list()
  }
}

test "a label that begins or ends with a hyphen, once it's decoded, needs review" {
  written =
    each("-paypal.com", "shop-.com", "a.-.com", "a.com-.", "-a-", "bücher-.de", "xn--bcher--3ya.de")
  expect problems(written) == [:outer_hyphen]
}

expect passes_as("pay-pal.a--b.com", "pay-pal.a--b.com")

test "a hyphen is the last of a label's reasons" {
  expect problems("-ß") == [:changed("-ss")]
  expect problems("-_") == [:unfit('_')]
  expect problems("-ᵖ") == [:unnormalized("-p".char_list())]
  expect problems("-l\u{17d2}") == [:stray_mark('\u{17d2}')]
}

test "a name may have 253 characters once it's encoded, not counting a final dot" {
  start = each("bücher.", "xn--bcher-kva.", "abcdefghijklm.").repeat(18)  // This comes to 252.
  dot = each("", ".")
  expect Name.read("{start}d{dot}").doubts == []
  expect Name.read("{start}de{dot}").doubts == [:name_too_long]
  expect Name.read("{start}d-{dot}").doubts == [:bad_label("d-", :outer_hyphen)]
}
