import ./locate { Locator }
import ./samples { sample_alphabet, sample_words }

// Where each "ass" starts that one allowed word doesn't spare.
fn unspared(allowed: Text, tie: Tie, text: Str) -> List<Size> {
  banned = Locator.new(sample_words(["ass"]), 2, sample_alphabet())
  allowance = Allowance { word: sample_words([allowed])[0], tie, banned: [0] }
  var matches = banned.shortest_matches(text)
  Sparers.new([allowance], banned.alphabet)
    .remove_spared(text, Surroundings {}, banned.alphabet, edit matches)
  matches.map(found => found.start)
}

test "an allowed word spares only where it keeps its tie" {
  text = "bass dumbass bassist"
  expect unspared("bass", :untied, text) == []
  expect unspared("bass", :start, text) == [9]
  expect unspared("bass", :end, text) == [14]
  expect unspared("bass", :whole_word, text) == [9, 14]
}

test "it may be stretched, but takes no separators" {
  expect unspared("bass", :whole_word, "bbaasss b.ass") == [10]
}

test "one match of it spares all that are inside" {
  expect unspared("assassin", :whole_word, "assassin assassins") == [9, 12]
}
