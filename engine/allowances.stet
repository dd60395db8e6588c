// Works out which banned words each allowed entry spares.
//
// An entry only spares those that are found in its own spelling. Otherwise "bob", when stretched,
// would spare "boob".

import ./edges { Tie, tie_at }
import ./lanes { Word }
import ./locate { Locator, Match }

part proofs/allowances

// The allowed list: each entry's text with its flags labeled, its letters, and any tie.
pub data AllowedList { spellings: List<Text>, words: List<Word>, ties: List<Tie> }

// An allowed entry, and the banned words that it spares.
pub data Allowance { word: Word, tie: Tie, banned: List<Size> }

// The allowances of the entries that spare any of a locator's words, sorted by their letters. For
// spaced matches, an entry also spares the words that the `spaced` locator finds in it.
pub fn AllowedList.allowances(
  self,
  banned: Locator,
  spaced: read Locator? = none,
) -> List<Allowance> {
  claim every allowance in result { @words.has(allowance.word) }
  claim every index in 0..@words.size { @has_allowance(result, index, banned) }

  var allowances = List<Allowance>()
  order = @words.sorted_indexes((a, b) => a < b)
  for place, index in order {
    invariant every done in order[..place] { @has_allowance(allowances, done, banned) }

    var inside = words_in(@spellings[index], banned)
    if spaced is some(locator) {
      inside = united(inside, words_in(@spellings[index], locator))
    }

    if inside.is_empty() { continue }
    allowances.push(Allowance { word: @words[index], tie: tie_at(@ties, index), banned: inside })
  }

  allowances
}

// The entries that spare nothing but spaced matches.
pub fn AllowedList.only_for_spaced(self, banned: Locator, spaced: Locator) -> List<Word> {
  claim every word in result { @words.has(word) }

  var words = List<Word>()
  for index, word in @words {
    spelling = @spellings[index]
    if words_in(spelling, banned).is_empty() and not words_in(spelling, spaced).is_empty() {
      words.push(word)
    }
  }

  words
}

// The banned words that are found in an allowed entry's own spelling, whatever their edges.
fn words_in(spelling: Str, banned: Locator) -> List<Size> {
  claim are_all_in(result, spelling, banned)

  matches = banned.shortest_matches(spelling)
  proof finds_words(matches, spelling, banned)
  var words = matches.map(found => found.word)
  words.dedup()
  words
}

fn united(take words: List<Size>, more: [Size]) -> List<Size> {
  claim every word in old words { result.has(word) }

  for word in more { words.push_unique(word) }
  words
}
