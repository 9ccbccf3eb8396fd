// Shows letters, names and owners, which strangers chose, so that they can't hide or forge a part
// of the report. A character that could is written as its code point, as in <U+202E>.
import ./letters { is_unfit, is_visible }

pub fn code_point(letter: Char) -> Text { "U+{Int(letter).hex(4).upper_ascii()}" }

// A name can't show a space or a bracket either, since brackets mark its letters.
pub fn letter(character: Char) -> Text {
  if character != '.' and is_unfit(character) { "<{code_point(character)}>" } else { "{character}" }
}

pub fn name(characters: [Char]) -> Text { characters.map(letter).join("") }

pub fn written_name(text: Str) -> Text { name(text.char_list()) }

pub fn quoted(text: Str) -> Text {
  parts = text.chars.map(character => {
    is_plain = is_visible(character) and character is not '"' | '<'
    if is_plain { "{character}" } else { "<{code_point(character)}>" }
  })

  "\"{parts.join("")}\""
}
