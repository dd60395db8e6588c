import unicode

test "each half of each flag has its own tag, but for a doubled letter's" {
  expect halves().size == 2 * 26 * 26 - 26 and halves().keys().all(is_tag)
}

test "so does each nation's flag" {
  tags = Set.of(nation_tags())
  expect tags.size == 3 and tags.all(tag => is_tag(tag) and not halves().has(tag))
}

test "just the flag letters that Unicode pairs up are tagged" (picks: List<u8>) {
  parts = ["🇦", "🇦", "🇿", "🇿", "\u{1f1e5}", "\u{1f200}", "a", "\u{200d}", "\u{600}", "🏽"]
  text = picks.map(pick => parts[pick % 10]).join("")
  var expected = List<Bool>()
  for whole in unicode.graphemes(text) {
    are_letters = whole.char_list().map(char => char is '🇦'..='🇿')
    expected.append(
      are_letters.map(is_letter => is_letter and are_letters.count(each => each) == 2)
    )
  }

  expect tagged(text).char_list().map(is_tag) == expected
}

test "a tag that's typed is invisible, and stays so without being taken for one" {
  for code in 0xe0000..0xe1100 {
    char = Char(u32(code))
    [after] = tagged("{char}").char_list() else panic("it's still one code point")
    if is_tag(char) {
      expect unicode.is_default_ignorable(char) and may_change("{char}")
      expect unicode.is_default_ignorable(after) and not is_tag(after)
    } else {
      expect after == char
    }
  }
}
