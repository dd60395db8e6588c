import ./samples { sample_alphabet, sample_words }

fn is_listed(text: Str) -> Bool {
  alphabet = sample_alphabet()
  entries: List<Text> = ["hello", "shell", "shells", "Hello"]
  Verbatim.new(entries, sample_words(entries), alphabet).has(text, 0, alphabet)
}

test is_listed {
  "hello"         => true
  "SHELL, you"    => true
  "shel\u{301}ls" => true
  "hell"          => false
  "hellos"        => false
  "hello."        => false
  "he1lo"         => false
  ""              => false
}

test "a word is found even in a large alphabet, or else is left out" {
  chars = List.filled_by(400, n => Char.of(u32(0x4e00 + n)) else panic("it's a character"))
  words = chars.map(char => "{char}")
  alphabet = Alphabet.new("", words.join(""), [])
  var spelled = List<Word>()
  for word in words {
    spelled.push(alphabet.spell(word) else panic("it's in the alphabet"))
  }

  verbatim = Verbatim.new(words, spelled, alphabet)
  for word in words {
    expect verbatim.has(word, 0, alphabet) == (alphabet.next(word, 0).0 < 256)
    expect not verbatim.has(word + word, 0, alphabet)
  }
}
