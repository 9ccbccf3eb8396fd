expect without_case("PayPal-1.COM") == "paypal-1.com".char_list()
expect without_case("BÜCHER.РФ") == "bücher.рф".char_list()

test "a character that's more than another case of a letter is kept" {
  kelvin_sign = '\u{212a}'
  letter = each(kelvin_sign, 'ς', 'ß', 'İ', 'ı', 'ſ')
  expect small(letter) == letter
}

test "a small letter stays as it is" (letter: Char) { expect small(small(letter)) == small(letter) }

test "ignoring case never turns another character into ASCII, or into a capital" {
  for code in 128..=0x10ffff {
    letter = Char.of(u32(code)) else continue
    lower = small(letter)
    if lower != letter { expect Int(lower) >= 128 and small(lower) == lower }
  }
}

// A sign such as Kelvin's is only a copy of some other capital, and normalizing replaces it.
test "every capital that has one small letter, and isn't a copy of another, stands for it" {
  for code in 0..=0x10ffff {
    letter = Char.of(u32(code)) else continue
    if not unicode.is_upper(letter) or unicode.nfkc("{letter}") != "{letter}" { continue }
    [lower] = unicode.lower("{letter}").char_list() else continue
    expect small(letter) == lower
  }
}
