// Shows letters, names and owners, which strangers chose, so that they can't hide or forge a part
// of the report. A character that could is written as its code point, as in <U+202E>.
import unicode
import ./letters { is_mark, is_unfit, is_visible }

pub fn code_point(letter: Char) -> Text { "U+{Int(letter).hex(4).upper_ascii()}" }

pub fn code_points(characters: [Char]) -> Text { characters.map(code_point).join(" ") }

pub fn letter(character: Char) -> Text { name([character]) }

// What could be taken for the quotes around an owner, or for the start of an escape.
const delimiters: List<Char> = [
  // Quotation marks
  '"', '“', '”', '\u{201e}', '\u{201f}', '\u{2e42}', '\u{301d}', '\u{301e}', '\u{301f}', '\u{ff02}',
  // Their ornamental forms
  '\u{275d}', '\u{275e}', '\u{2760}', '\u{1f676}', '\u{1f677}', '\u{1f678}',
  // Double primes, accents and other pairs of strokes
  '\u{2033}', '\u{2036}', '\u{02ba}', '\u{02dd}', '\u{02ee}', '\u{02f5}', '\u{02f6}', '\u{05f4}',
  '\u{1cd3}', '\u{3003}',
  // Less-than signs
  '<', '＜', '\u{fe64}', '\u{02c2}',
]

fn is_like_a_mark(character: Char) -> Bool {
  delimiters.has(character) or unicode.category(character) is :open_punctuation | :close_punctuation
}

// Tells letters from their lookalikes, as in "а (U+0430 Cyrillic)" or "c1 (U+0063 Latin, U+0031)".
pub fn identified(characters: [Char]) -> Text {
  // An accent with no letter before it needs a dotted circle to sit on.
  base = if is_mark(characters[0]) { "◌" } else { "" }
  var text = "{base}{name(characters)} ("
  for at, character in characters {
    text.add("{if at > 0 { ", " } else { "" }}{code_point(character)}{script_suffix(character)}")
  }

  text + ")"
}

fn script_suffix(character: Char) -> Text {
  script = unicode.script(character)
  if script is :common | :inherited | :unknown { return "" }
  words = script.name.split('_').map(word => word[..1].upper_ascii() + word[1..])
  " {words.join(" ")}"
}

// A name can't show a space or a bracket either, since brackets mark its letters.
pub fn name(characters: [Char]) -> Text {
  var text = ""
  for character in characters {
    is_plain = character == '.' or not (is_unfit(character) or is_like_a_mark(character))
    if is_plain { text.push_char(character) } else { text.add("<{code_point(character)}>") }
  }

  text
}

pub fn written_name(text: Str) -> Text { name(text.char_list()) }

pub fn quoted(text: Str) -> Text {
  parts = text.chars.map(character => {
    is_plain = is_visible(character) and not delimiters.has(character)
    if is_plain { "{character}" } else { "<{code_point(character)}>" }
  })

  "\"{parts.join("")}\""
}

// A name or an owner in the brief report. The reviewer looks it up in her own records, so it stays
// as it's written, apart from what could start another field or line, or steer her terminal.
pub fn field(text: Str) -> Text {
  var shown = ""
  for character in text.chars {
    if character.is_unsafe_to_print() {
      shown.add("<{code_point(character)}>")
    } else {
      shown.push_char(character)
    }
  }

  shown
}
