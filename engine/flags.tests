import unicode

test "each half of each flag has its own label, but for a doubled letter's" {
  expect halves().size == 2 * 26 * 26 - 26 and halves().keys().all(is_label)
}

test "so does each nation's flag" {
  labels = Set.of(nation_labels())
  expect labels.size == 3 and labels.all(label => is_label(label) and not halves().has(label))
}

test "just the flag letters that Unicode pairs up are labeled" (picks: List<u8>) {
  parts = ["🇦", "🇦", "🇿", "🇿", "\u{1f1e5}", "\u{1f200}", "a", "\u{200d}", "\u{600}", "🏽"]
  text = picks.map(pick => parts[pick % 10]).join("")
  var expected = List<Bool>()
  for whole in unicode.graphemes(text) {
    are_letters = whole.char_list().map(char => char is '🇦'..='🇿')
    expected.append(
      are_letters.map(is_letter => is_letter and are_letters.count(each => each) == 2)
    )
  }

  expect labeled(text).char_list().map(is_label) == expected
}

test "a label that's typed is invisible, and stays so without being taken for one" {
  for code in 0xe0000..0xe1100 {
    char = Char(u32(code))
    [after] = labeled("{char}").char_list() else panic("it's still one code point")
    if is_label(char) {
      expect unicode.is_default_ignorable(char) and may_change("{char}")
      expect unicode.is_default_ignorable(after) and not is_label(after)
    } else {
      expect after == char
    }
  }
}
