import ./samples { letters, sample_alphabet, sample_words }

fn starts(words: [Text], text: Str) -> List<Size> {
  alphabet = sample_alphabet()
  classes = Classes.new(alphabet)
  var sieve = Sieve.new(alphabet, classes), found = List<Size>()
  for word in sample_words(words) { sieve.add(classes.spell(word), classes.gap(2)) }

  var scan = Scan.new(text.size)
  loop {
    more = sieve.find_starts(text, edit scan, alphabet, classes)
    if more.is_empty() { return found.reversed() }
    for start in more { found.push(start) }
  }
}

test "a word of any length is reported where it starts" {
  (word, indent) = (letters[..each(1..9)], each(0..18))
  expect starts([word], " ".repeat(indent) + word + each("", " to you too")) == [indent]
}

test "a word is reported through lookalikes, repeats, separators and invisible characters" {
  text = each("h111", "hiiiiiillll", "h.i.l..l", "h!l!l", "h\u{200b}i\u{301}ll")
  expect starts(["hill"], "é " + text) == [3]
}

test "only the last repeat of a first letter starts a shortest match" {
  expect starts(["hill"], "hhhhhill") == [4]
}

test "starts are reported from the last to the first" {
  expect starts(["ab"], "ab ab ab é ab ab ab ab") == [0, 3, 6, 12, 15, 18, 21]
}

test "near misses aren't reported" {
  expect starts(["ass", "hill", "abcdefg"], "as hil hi ll hixll h.ll abcdexg ab. \u{200b}") == []
}
