import ./samples { letters, sample_alphabet, sample_words }

// The lanes that are visited for a text's first symbols, in a list that has a lane for each word.
fn visited(beginnings: [Text], text: Str) -> List<Text> {
  alphabet = sample_alphabet()
  classes = Classes.new(alphabet)
  words = sample_words(beginnings.map(beginning => beginning.pad_end(40, 'e')))
  lexicon = Lexicon.new(words, :banned, 2, alphabet, classes)
  var found = List<Text>()
  var candidates = lexicon.candidates(Opening.at(text, 0, alphabet, classes))
  while candidates.next() is some(lane) { found.push(beginnings[lane]) }
  found.sorted()
}

fn among_few(text: Str) -> List<Text> { visited(["hill", "hall", "lift", "oops", "idle"], text) }

test among_few {
  "hill" => ["hill"]
  "h"    => ["hall", "hill"]
  "h.a"  => ["hall"]
  "haaa" => ["hall"]
  "1"    => ["idle", "lift"]
  "ops"  => ["oops"]
  "hole" => []
}

test "each lane of a list with several shelves is found" {
  words = List.filled_by(200, n => "{Char(letters[n / 20])}{Char(letters[n % 20])}")
  for word in words { expect visited(words, word).has(word) }
}
