test "separators come first, and characters that aren't mentioned come last" {
  alphabet = Alphabet.new(".-.", "ab-a")
  expect alphabet.separator_count == 2 and alphabet.size() == 5
  expect alphabet.read(".-abz?") == [0, 1, 2, 3, 4, 4]
}

test "every case of a letter has the same symbol" {
  alphabet = Alphabet.new("", "KяＡ")
  expect alphabet.read("kK\u{212a}Яяａ") == [0, 0, 0, 1, 1, 2]
}

test "invisible characters and accents are skipped, but a script's own vowel marks aren't" {
  alphabet = Alphabet.new("", "a")
  expect alphabet.read("a\u{ad}\u{200b}\u{301}\u{fe0f}a") == [0, 0]
  expect alphabet.read("का") == [1, 1]
}

test "the arrays agree with a plain lookup" (separators: Text, letters: Text, text: Text) {
  alphabet = Alphabet.new(separators, letters)
  message = text + letters + separators
  expect alphabet.read(message)
    == message.char_list().filter_map(char => look_up(alphabet.by_folded_char, char))
}
