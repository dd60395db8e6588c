import unicode

fn expect_agreement(text: Str) {
  var characters = Characters.new(text), start = 0
  for character in unicode.graphemes(text) {
    for (offset, char) in unicode.char_indices(character) {
      expect characters.round_down(start + offset) == start
      expect characters.round_up(start + offset + char.utf8_size()) == start + character.size
    }

    if start + character.size == text.size { expect characters.last_start() == start }
    start += character.size
  }

  expect count(text) == unicode.grapheme_count(text)
}

test "any text is split as Unicode says" (text: Text) { expect_agreement(text) }

test "characters of several code points are found, both by searching and from the list" {
  expect_agreement("a\r\nе\u{301}é🇦🇧🇦\u{600}я👍🏽\u{200d}©각".repeat(each(1, 4)))
}

test "no character of one or two bytes is wrongly taken to stand alone" {
  for code in 0..0x800 {
    char = Char.of(u32(code)) else panic("it isn't a surrogate")
    expect_agreement("a{char}{char}я")
  }
}
