import ./edges { Tie }
import ./samples { sample_alphabet, sample_words }

// The shortest matches of a word in an ASCII text, and then the same once they've grown.
fn matched(word: Str, tie: Tie, text: Str) -> (List<Text>, List<Text>) {
  banned = Locator.new(sample_words([word]), 2, sample_alphabet())
  var matches = List<Match>()
  for start in 0..text.size {
    if Edges { tie }.may_start(text, start, banned.alphabet) {
      add_shortest(banned, 0, 1, Edges { tie }, text, start, edit matches)
    }
  }

  shortest = matches.map(found => "{text[found.start..found.end]}")
  banned.stretch(text, text, edit matches, Edges { tie })
  (shortest, matches.map(found => "{text[found.start..found.end]}"))
}

test "the shortest match is taken among those that keep the tie" {
  expect matched("hill", :untied, "h.hill.l").0 == ["hill"]
  expect matched("hill", :start, "hhilll").0 == ["hhill"]
  expect matched("hill", :end, "hhilll").0 == ["hilll"]
  expect matched("hill", :whole_word, "hhilll h.hill.l hills chill").0 == ["hhilll", "hill"]
}

test "separators are counted from one letter to the next, and may be letters" {
  expect matched("hill", :whole_word, "h..!..ll h...ill h..!...ll").0 == ["h..!..ll"]
}

test "a match grows only to another that keeps the tie" {
  expect matched("hi", :end, "hi!! hi!!x").1 == ["hi!!", "hi!"]
  expect matched("it", :start, "!!it x!!it").1 == ["!!it", "!it"]
}
