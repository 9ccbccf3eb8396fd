// Letter case as domain names ignore it, which characters can be seen, and which marks are stray.
import unicode

// Returns the small letter that `letter` is the capital of, or else `letter` itself.
//
// Unicode's own case folding is too generous here. It takes the Kelvin sign for k and a final ς for
// σ, and those are the very changes that the round trip has to notice.
pub fn small(letter: Char) -> Char {
  // No two capitals share a small letter.
  claim result == letter or letter == if result == 'ß' { 'ẞ' } else { unicode.upper_char(result) }
  claim if Int(letter) < 128 { result == letter.lower_ascii() }

  // Unicode maps ẞ to ß but not back, since the usual capital of ß is SS.
  if letter == 'ẞ' { return 'ß' }

  lower = unicode.lower_char(letter)
  if unicode.upper_char(lower) == letter { lower } else { letter }
}

pub fn without_case(text: Str) -> List<Char> { text.char_list().map(small) }

// Unicode counts these as printable, but they're drawn as a blank or not at all.
const blanks: List<Char> = [
  '\u{2800}',   // an empty braille pattern
  '\u{2d7f}',   // a Tifinagh joiner
  '\u{fffc}',   // the place of an embedded object
  '\u{1107f}',  // a Brahmi joiner
  '\u{13440}',  // a hieroglyphic mirror control
  '\u{13441}',  // a hieroglyphic blank
  '\u{13442}',  // a hieroglyphic half blank
  '\u{16fe4}',  // a Khitan filler
  '\u{1bc9d}',  // a Duployan selector
  '\u{1d159}',  // a null notehead
]

// Whether a reader would see this character. A plain space counts.
pub fn is_visible(letter: Char) -> Bool {
  unicode.is_printable(letter)
    and not unicode.is_default_ignorable(letter)
    and not blanks.has(letter)
}

// Whether this character has no place in a label of a host name.
pub fn is_unfit(character: Char) -> Bool {
  if Int(character) >= 128 { return not is_visible(character) }
  character is not 'a'..='z' | 'A'..='Z' | '0'..='9' | '-'
}

// Whether the character at `at` is a combining mark that doesn't belong to its letter. It only
// belongs if it has a script, which is that of the nearest character before it that isn't a mark.
pub spec fn is_stray_mark(label: [Char], at: Int) -> Bool {
  0 <= at < label.size
    and is_mark(label[at])
    and (unicode.script(label[at]) is :common | :inherited | :unknown or not any base in 0..at {
      not is_mark(label[base])
        and unicode.script(label[base]) == unicode.script(label[at])
        and every between in (base + 1)..at { is_mark(label[between]) }
    })
}

// For each character of a label, whether it's a stray mark.
pub fn stray_marks(label: [Char]) -> List<Bool> {
  claim result.size == label.size
  claim every at in 0..label.size { result[at] == is_stray_mark(label, at) }

  var strays = List<Bool>(), base: Size? = none
  for at, character in label {
    invariant strays.size == at
    invariant every done in 0..at { strays[done] == is_stray_mark(label, done) }
    invariant if base is some(found) { found < at and not is_mark(label[found]) }
    invariant every done in 0..at {
      is_mark(label[done]) or (base is some(found) and done <= found)
    }

    if is_mark(character) {
      strays.push(not (base is some(found) and share_a_script(label[found], character)))
    } else {
      strays.push(false)
      base = at
    }
  }

  strays
}

fn share_a_script(a: Char, b: Char) -> Bool {
  script = unicode.script(a)
  script == unicode.script(b) and script is not :common | :inherited | :unknown
}

pub fn is_mark(character: Char) -> Bool {
  unicode.category(character) is :nonspacing_mark | :spacing_mark | :enclosing_mark
}
