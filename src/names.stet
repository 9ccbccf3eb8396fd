// Reads a domain name's letters, and insists that each of its labels survives the round trip and
// holds no disguise that the codec misses.
import unicode
import ./idna { Idna, RoundTrip }
import ./letters { is_stray_mark, is_unfit, is_visible, small, stray_marks, without_case }

// These are the limits of DNS.
const max_label_length = 63
const max_name_length = 253

// Why a label has to be reviewed by a person.
pub type Problem =
  | empty
  | too_long
  | refused(reason: Text)
  | changed(came_back: Text)
  | unfit(character: Char)
  | unnormalized(read_as: List<Char>)
  | stray_mark(mark: Char)
  | outer_hyphen

// Why a name has to be reviewed.
pub type Doubt = bad_label(label: Text, problem: Problem) | name_too_long

// Only `Name.read` makes one, so no other module can skip the round trip or drop a doubt.
pub type Name {
  pub readonly written: Text,
  // The decoded name, in small letters. With doubts, it's only our best guess.
  pub readonly letters: List<Char>,
  pub readonly doubts: List<Doubt>,
  // What else a name with doubts could be taken for, if that's different from `letters`.
  pub readonly second_reading: List<Char>? = none,
}

pub fn Name.needs_review(self) -> Bool { not @doubts.is_empty() }

pub fn Name.read(written: Str) -> Name {
  spec parts = written.trim_suffix(".").parts('.')
  claim result.written == written

  // Every label that didn't pass has a doubt, however many labels there are.
  claim every label in parts {
    (any forms: Forms { passed(label.lower_ascii(), forms) })
      or any doubt in result.doubts { doubt.is_about(label) }
  }

  // A name only has doubts for a reason. Its length is only one if all its labels passed.
  claim every doubt in result.doubts {
    if doubt is :bad_label(label, _) { parts.has(label) and failed(label.lower_ascii()) }
  }

  claim if result.doubts.has(:name_too_long) {
    any forms: List<Forms> {
      all_passed(parts, forms) and forms.sum(each => each.encoded_length) + parts.size - 1 > 253
    }
  }

  // The letters of a name with no doubts are those of all its labels, as the codec decoded them,
  // and it fits in DNS once it's encoded.
  claim if result.doubts.is_empty() {
    any forms: List<Forms> {
      all_passed(parts, forms)
        and result.letters == letters_of(forms.map(each => each.decoded))
        and forms.sum(each => each.encoded_length) + parts.size - 1 <= 253
    }
  }

  // A name that passed has no second reading, which could hold back someone else's application.
  claim if result.doubts.is_empty() { result.second_reading is none }

  labels = check_labels(written.trim_suffix(".").split('.').list())
  letters = letters_of(labels.texts)
  var doubts = take labels.doubts
  if doubts.is_empty() and is_too_long(labels.forms) { doubts.push(:name_too_long) }

  second_reading = if doubts.is_empty() { none } else { second_reading_of(written, letters) }
  Name { written, letters, doubts, second_reading }
}

fn letters_of(labels: [Text]) -> List<Char> { without_case(labels.join(".")) }

fn is_too_long(labels: [Forms]) -> Bool {
  dots = labels.size - 1
  labels.sum(each => each.encoded_length) + dots > max_name_length
}

// What else a name with doubts could be taken for, if that's different from its own letters.
fn second_reading_of(written: Str, letters: [Char]) -> List<Char>? {
  // A stray no-break space at either end mustn't keep a label from being decoded.
  bare = unicode.trim(written).trim_suffix(".").lower_ascii()
  recoded = letters_of(bare.split('.').map(label => as_codec_reads(check_label(label).text())))
  var reading = undisguised(recoded)

  // Both "com。" and "com.<U+2064>" are read as "com.", whose final dot is ignored like any other.
  if reading.last() == '.' and letters.last() != '.' { _ = reading.pop() }

  if reading == letters { none } else { reading }
}

// Even a label that's too long as it's written may have a reading, since the codec can shorten it.
fn as_codec_reads(label: Str) -> Text {
  if Idna.round_trip(label) is :completed(decoded, _) { decoded } else { label }
}

// Undoes what the codec leaves in a name. The order matters: an invisible character may part a
// letter from its mark, and normalizing may join the two or make a capital.
fn undisguised(name: [Char]) -> List<Char> {
  var visible = ""
  for character in name {
    if is_visible(character) { visible.push_char(character) }
  }

  // A dot is of no script, so a mark that begins any of the labels is stray.
  normalized = unicode.nfkc(visible).char_list()
  var letters = List<Char>()
  for at, is_stray in stray_marks(normalized) {
    if not is_stray { letters.push(small(normalized[at])) }
  }

  letters
}

// A label that passed, as the codec decoded and encoded it.
data Forms { decoded: Text, encoded_length: Size }

// A label that failed still has letters, so that it can be compared with other names.
type CheckedLabel = passed(Forms) | failed(text: Text, problem: Problem)

fn CheckedLabel.text(self) -> Str {
  match self {
    :passed(forms) => forms.decoded
    :failed(text, _) => text
  }
}

// The text of every label, the forms of those that passed, and a doubt for each of the others.
data CheckedLabels { texts: List<Text>, forms: List<Forms>, doubts: List<Doubt> }

fn check_labels(labels: [Str]) -> CheckedLabels {
  claim every label in labels {
    (any forms: Forms { passed(label.lower_ascii(), forms) })
      or any doubt in result.doubts { doubt.is_about(label) }
  }

  claim every doubt in result.doubts {
    doubt is :bad_label(label, _) and labels.has(label) and failed(label.lower_ascii())
  }

  claim if result.doubts.is_empty() {
    result.forms.size == labels.size
      and every at in 0..labels.size { passed(labels[at].lower_ascii(), result.forms[at]) }
      and result.texts == result.forms.map(each => each.decoded)
  }

  var found = CheckedLabels { texts: [], forms: [], doubts: [] }
  for label in labels {
    // The codec only knows "xn--" in small letters, and would pass "XN--…" without decoding it.
    checked = check_label(label.lower_ascii())
    found.texts.push(checked.text())
    match take checked {
      :passed(forms) => found.forms.push(forms)
      :failed(_, problem) => found.doubts.push(:bad_label(label, problem))
    }
  }

  found
}

fn check_label(label: Str) -> CheckedLabel {
  // A label only passes if the codec was asked about it, and gave it back.
  claim if result is :passed(forms) { passed(label, forms) } else { failed(label) }

  if label.is_empty() { return :failed(label, :empty) }
  if label.char_count() > max_label_length { return :failed(label, :too_long) }

  match Idna.round_trip(label) {
    :refused(reason) => :failed(best_decoding(label), :refused(reason))
    :completed(decoded, encoded) => {
      returned = if label.is_ascii() { encoded } else { decoded }
      if without_case(returned) != without_case(label) {
        return :failed(best_decoding(label), :changed(returned))
      }

      if missed_by_codec(decoded) is some(problem) { return :failed(decoded, problem) }
      :passed(Forms { decoded, encoded_length: encoded.size })
    }
  }
}

// The codec passes any ASCII, any character that's newer than it is, and a mark on any letter. A
// name that's disguised by one of those would match nothing, and so be cleared. It also passes a
// hyphen at either end, which can't be registered.
fn missed_by_codec(decoded: Str) -> Problem? {
  characters = decoded.char_list()
  if characters.first_where(is_unfit) is some(unfit) { return :unfit(unfit) }

  normalized = unicode.nfkc(decoded)
  if normalized != decoded { return :unnormalized(without_case(normalized)) }

  if stray_marks(characters).find(true) is some(at) { return :stray_mark(characters[at]) }
  if characters.first() == '-' or characters.last() == '-' { :outer_hyphen } else { none }
}

spec fn Doubt.is_about(self, label: [u8]) -> Bool {
  self is :bad_label(own, _) and own.bytes == label
}

// Whether the codec was asked about this label, and gave a good answer with these forms.
spec fn passed(label: [u8], forms: Forms) -> Bool {
  any Idna.round_trip(asked) returned answer {
    asked.bytes == label
      and is_sound(asked, answer)
      and answer is :completed(decoded, encoded)
      and decoded == forms.decoded
      and encoded.size == forms.encoded_length
  }
}

spec fn all_passed(labels: [[u8]], forms: [Forms]) -> Bool {
  forms.size == labels.size
    and every at in 0..labels.size { passed(labels[at].lower_ascii(), forms[at]) }
}

// Whether no host name could have a label of this length, or the codec gave a bad answer for it.
spec fn failed(label: [u8]) -> Bool {
  label.is_empty()
    or utf8_chars(label).size > 63
    or any Idna.round_trip(asked) returned answer {
      asked.bytes == label and not is_sound(asked, answer)
    }
}

spec fn is_sound(label: Str, answer: RoundTrip) -> Bool {
  answer is :completed(decoded, encoded)
    and came_back(label, decoded, encoded)
    and not decoded.char_list().any(is_unfit)
    and unicode.nfkc(decoded) == decoded
    and every at in 0..decoded.char_list().size { not is_stray_mark(decoded.char_list(), at) }
    and decoded.char_list().first() != '-'
    and decoded.char_list().last() != '-'
}

// Whether the codec returned the label in the form that it was written in, apart from letter case.
spec fn came_back(label: Str, decoded: Str, encoded: Str) -> Bool {
  if label.is_ascii() { return without_case(encoded) == without_case(label) }
  without_case(decoded) == without_case(label)
}

// Decodes a label that failed the round trip, with none of the codec's rules.
fn best_decoding(label: Str) -> Text {
  digits = label.strip_prefix("xn--") else return label
  Idna.decode_punycode(digits) else label
}
