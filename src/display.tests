import ./samples

expect written_name("PayPal-1.рф") == "PayPal-1.рф"
expect written_name("p[a] \u{202e}\n") == "p<U+005B>a<U+005D><U+0020><U+202E><U+000A>"
expect quoted("Müller & Co. [EU]") == "\"Müller & Co. [EU]\""
expect quoted("a\"\u{1b}\u{200b}<") == "\"a<U+0022><U+001B><U+200B><U+003C>\""
expect identified(['а']) == "а (U+0430 Cyrillic)" and identified(['1']) == "1 (U+0031)"
expect identified(['\u{301}']) == "◌\u{301} (U+0301)"
expect identified(['c', '1']) == "c1 (U+0063 Latin, U+0031)"
expect identified(['e', '\u{301}']) == "e\u{301} (U+0065 Latin, U+0301)"

test "nothing that's shown can break a line or steer a terminal" (text: Text) {
  expect not "{quoted(text)}{written_name(text)}".chars.any(shown => shown.is_unsafe_to_print())
}

test "no character that's unsafe to print is ever shown as itself" {
  for code in 0..=0x10ffff {
    character = Char.of(u32(code)) else continue
    if not character.is_unsafe_to_print() { continue }
    escaped = "<{code_point(character)}>"
    expect letter(character) == escaped and quoted("{character}") == "\"{escaped}\""
  }
}

expect written_name("a\u{2800}") == "a<U+2800>"
expect written_name("a\u{fffc}") == "a<U+FFFC>"

test "lookalikes of the report's brackets and quotes are escaped too" {
  expect written_name("p［a］y⁅p⁆al") == "p<U+FF3B>a<U+FF3D>y<U+2045>p<U+2046>al"
  expect quoted("Bob”, owner “Ann") == "\"Bob<U+201D>, owner <U+201C>Ann\""
  expect quoted("O’Neill（株）") == "\"O’Neill（株）\""
}

test "an owner can't close its quotes with a rarer lookalike" {
  quote =
    each('\u{301e}', '\u{2036}', '„', '\u{275e}', '\u{05f4}', '\u{02dd}', '˶', '᳓', '\u{3003}', '🙷')
  expect quoted("Ann{quote}, written x") == "\"Ann<{code_point(quote)}>, written x\""
}

// Single quotes, guillemets and corner brackets, none of which looks like a double quote.
const unlike_ours: Str = "'‘’‚‛＇«»‹›「」『』｢｣﹁﹂﹃﹄"

test "each of Unicode's double quotes is escaped, and so is each other form of a delimiter" {
  quotes = unicode.property_ranges("Quotation_Mark") else panic("Unicode has this property")
  for code in 0..=0x10ffff {
    character = Char.of(u32(code)) else continue
    text = "{character}"
    is_quote = quotes.chunks(2).any(range => range[0] <= code <= range[1])
    if (is_quote and not unlike_ours.contains(text))
        or unicode.nfkc(text) is "\"" | "<" | "′′" | "\u{2035}\u{2035}" {
      expect quoted(text) == "\"<{code_point(character)}>\""
    }
  }
}

expect field("") == ""
expect field("_A b[1].COM. \"<ü>\" \\t\u{200c}") == "_A b[1].COM. \"<ü>\" \\t\u{200c}"
expect field("a\tb\r\nc\u{1b}[2K\u{202e}") == "a<U+0009>b<U+000D><U+000A>c<U+001B>[2K<U+202E>"

test "a field only escapes controls, separators, marks of direction and stand-ins for bytes" {
  marks_of_direction = Set.of(samples.characters_with("Bidi_Control"))
  for code in 0..=0x10ffff {
    character = Char.of(u32(code)) else continue
    is_escaped = unicode.category(character) is :control | :line_separator | :paragraph_separator
      or marks_of_direction.has(character)
      or 0x10fe80 <= code <= 0x10feff
    expected = if is_escaped { "<{code_point(character)}>" } else { "{character}" }
    expect field("{character}") == expected
  }
}
