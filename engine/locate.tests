import ./samples { letters, sample_alphabet, sample_words }

// The parts of a text that match a word, with at most two separators in a row.
fn matched(word: Str, text: Str) -> List<Text> {
  locator = locator_of(["first", word, "third"])
  var matches = locator.shortest_matches(text)
  locator.stretch(text, text, edit matches)
  matches.map(span => "{text[span.start..span.end]}")
}

// The entries that are in a text.
fn found(locator: Locator, text: Str) -> List<Size> {
  var entries = locator.shortest_matches(text).map(span => span.word)
  entries.dedup()
  entries
}

fn locator_of(words: [Text]) -> Locator { Locator.new(sample_words(words), 2, sample_alphabet()) }

test "a match runs from the first letter to the last, with their repeats" {
  expect matched("hill", "a .hh.ii..llll. b") == ["hh.ii..llll"]
  expect matched("hill", "h.hill.l") == ["hill"]
  expect matched("x", "axxb x") == ["xx", "x"]
}

test "separators are counted from one letter to the next" {
  expect matched("hill", "h..i..i..l..l") == ["h..i..i..l..l"]
  expect matched("hill", "h...ill") == []
}

test "a separator that's a lookalike too is read both ways" {
  expect matched("hill", "h!i!l!l") == ["h!i!l!l"]
  expect matched("hill", "h..!..ll") == ["h..!..ll"]
  expect matched("hill", "h!!!!!!ll") == ["h!!!!!!ll"]
  expect matched("hill", "h..!...ll") == []
  expect matched("hill", "hil!!!l") == []
}

test "matches that overlap are joined, and those that only touch aren't" {
  expect matched("aba", "ababa") == ["ababa"]
  expect matched("aa", "aaaaa") == ["aaaaa"]
  expect matched("ab", "abbaab") == ["abb", "aab"]
}

test "a word may fill its lane" {
  long = "ab".repeat(32)
  expect matched(long, "c{long}bc") == ["{long}b"]
  expect found(locator_of(["c", long, "d"]), long) == [1]
  expect found(locator_of(["c", long, "d"]), long[1..] + "d") == [2]
}

test "a word is found through lookalikes, repeats and separators" {
  text = each("a hill.", "h111", "hhiiillll", "h.i.l..l", "h!l!l")
  expect found(locator_of(["hell", "hill", "ill"]), text) == [1, 2]
}

test "a word with a letter missing, or another among them, isn't found" {
  expect found(locator_of(["hill"]), each("", "hil", "hi ll", "hixll", "h.ll")) == []
}

test "neighbors in a lane don't run together" {
  expect found(locator_of(["ab", "cd"]), "abd") == [0]
}

test "an empty list finds nothing" { expect found(locator_of([]), "hill") == [] }

test "each word of a list with several shelves is found under its own number" {
  words =
    List.filled_by(700, n => "w{letters[n / 27..n / 27 + 1]}x{letters[n % 27..n % 27 + 1]}2345")
  locator = locator_of(words)
  expect locator.words.lanes.size > 64
  for index, word in words { expect found(locator, word) == [index] }
}
