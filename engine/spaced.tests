// The usual locator and the spaced one for some entries, where a space may stand for an o.
fn locators(entries: [Text]) -> (Locator, Spaced) {
  alphabet = Alphabet.new(".", entries.join(""), [(' ', "o")])
  words = entries.filter_map(entry => Word.of(try alphabet.spell(entry)))
  usual = Locator.new(words, 2, alphabet)
  (
    usual,
    Spaced.new(
      words,
      Alphabet.new(".{spaces}", entries.join(""), [(' ', "o")]),
      AllowedList { spellings: [], words: [], ties: [] },
      usual,
    ),
  )
}

fn matched(entries: [Text], text: Str) -> List<(Size, Text)> {
  (usual, spaced) = locators(entries)
  spaced.find(text, text, Surroundings {}, usual)
    .map(found => (found.word, "{text[found.start..found.end]}"))
}

test "a spaced match is a whole word, whose spaces and separators share a limit" {
  expect matched(["hi"], "h .i, h . i, oh i, h in, h\ti") == [(0, "h .i"), (0, "h\ti")]
}

test "an entry's own spaces aren't letters, and words keep their numbers" {
  expect matched(["c \td", "a b"], ", \t, ab") == [(1, "ab")]
}

test "it never grows over a space, even one that stands for its letter" {
  expect matched(["go", "on"], "g o  ,  o n") == [(0, "g o"), (1, "o n")]
}

test "a text isn't cut in a spaced match, or in what may become one" {
  (text, cut, expected) = each(
    ("a h i b", 4, 2),
    ("a h \u{200b}", 4, 2),
    ("a h i b", 5, 5),
    ("a h in ", 4, 4),
    ("a h i\t  ", 6, 6),
    ("aah i b", 4, 4),
  )
  expect locators(["hi"]).1.spans(text, text, Surroundings {}).round_down(cut) == expected
}
