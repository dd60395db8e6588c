import ./samples { sample }

// The parts of an ASCII text that match a word, with at most two separators in a row.
fn matched(word: Str, text: Str) -> List<Text> {
  (words, symbols) = sample(["first", word, "third"])
  (pattern, message) = (words.pattern(1), symbols.read(text))
  spans = stretch(pattern, message, shortest_matches(pattern, message, 2))
  spans.map(span => "{text[span.start..span.end]}")
}

test "a match runs from the first letter to the last, with their repeats" {
  expect matched("hill", "a .hh.ii..llll. b") == ["hh.ii..llll"]
  expect matched("hill", "h.hill.l") == ["hill"]
  expect matched("x", "axxb x") == ["xx", "x"]
}

test "separators are counted from one letter to the next" {
  expect matched("hill", "h..i..i..l..l") == ["h..i..i..l..l"]
  expect matched("hill", "h...ill") == []
}

test "a separator that's a lookalike too is read both ways" {
  expect matched("hill", "h!i!l!l") == ["h!i!l!l"]
  expect matched("hill", "h..!..ll") == ["h..!..ll"]
  expect matched("hill", "h!!!!!!ll") == ["h!!!!!!ll"]
  expect matched("hill", "h..!...ll") == []
  expect matched("hill", "hil!!!l") == []
}

test "matches that overlap are joined, and those that only touch aren't" {
  expect matched("aba", "ababa") == ["ababa"]
  expect matched("aa", "aaaaa") == ["aaaaa"]
  expect matched("ab", "abbaab") == ["abb", "aab"]
}

test "a word may fill its lane" {
  long = "ab".repeat(32)
  expect matched(long, "c{long}bc") == ["{long}b"]
}
