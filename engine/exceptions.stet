// The allowed words, grouped by the banned word that each one contains, so that a match is only
// checked against the words that could excuse it. They usually fit in one lane.

import ./alphabet { Alphabet }
import ./lanes { Lane, Lanes, Word }
import ./locate { Locator, Match }

// Separators never come between an allowed word's letters, or "bass" would excuse "dumb-ass".
pub const allowed_separators = 0

// Banned word n is in the words `group_starts[n]..group_starts[n + 1]`.
pub type Exceptions { words: Lanes, group_starts: List<u32> }

// An allowed word, and the banned words that it excuses.
pub data Excuse { word: Word, banned: List<Size> }

// An allowed word only excuses the banned words that are found in its own spelling. Otherwise
// "bob", when stretched, would excuse "boob". One that has none of them is left out.
pub fn find_excuses(spellings: [Text], words: [Word], banned: Locator) -> List<Excuse> {
  var excuses = List<Excuse>()
  for index, spelling in spellings {
    var inside = banned.shortest_matches(spelling).map(found => found.word)
    inside.dedup()
    if not inside.is_empty() { excuses.push(Excuse { word: words[index], banned: inside }) }
  }

  excuses
}

pub fn Exceptions.new(excuses: [Excuse], banned_count: Size, alphabet: Alphabet) -> Exceptions {
  var groups = List.filled(banned_count, List<Word>())
  for excuse in excuses {
    for banned in excuse.banned { groups[banned].push(excuse.word) }
  }

  var words = List<Word>(), group_starts: List<u32> = [0]
  for group in take groups {
    words.append(group)
    group_starts.push(u32(words.size))
  }

  Exceptions { words: Lanes.new(words, alphabet), group_starts }
}

// Removes each match that's wholly inside one allowed word. The matches have to be ordered by word,
// and then by start.
pub fn Exceptions.remove_excused(self, text: [u8], alphabet: Alphabet, edit matches: List<Match>) {
  var kept = 0, from = 0
  while from < matches.size {
    word = matches[from].word
    var to = from + 1
    while to < matches.size and matches[to].word == word { to += 1 }
    for index in from..from + @keep_unexcused(word, text, alphabet, edit matches[from..to]) {
      matches[kept] = matches[index]
      kept += 1
    }

    from = to
  }

  matches.truncate(kept)
}

// Moves the matches of one word that aren't excused to the front, and returns how many they are.
inline fn Exceptions.keep_unexcused(
  self,
  word: Size,
  text: [u8],
  alphabet: Alphabet,
  edit matches: [Match],
) -> Size {
  (from, to) = (Int(@group_starts[word]), Int(@group_starts[word + 1]))
  if from == to { return matches.size }

  (first, last) = (@words.slots[from], @words.slots[to - 1])
  var left = matches.size
  for number in Int(first.lane)..=Int(last.lane) {
    // The group may share its first and last lanes with others.
    var group_bits = u64.max_value()
    if number == first.lane { group_bits <<%= Int(first.first) }
    if number == last.lane { group_bits &= u64.max_value() >> (63 - Int(last.last)) }
    left = keep_uncovered(@words.lane(number), group_bits, text, alphabet, edit matches[..left])
  }

  left
}

// Does the same for some of the words in one lane. It passes over the text about once, however many
// matches there are.
inline fn keep_uncovered(
  lane: Lane,
  group_bits: u64,
  text: [u8],
  alphabet: Alphabet,
  edit matches: [Match],
) -> Size {
  // `live` has the partial matches at `at`. `reach` is the furthest end of the allowed words that
  // start there or earlier.
  var kept = 0, at = 0, live = u64(0), reach = 0
  for index in 0..matches.size {
    found = matches[index]

    // No allowed word comes from before a symbol that none of them has.
    var from = found.start
    while from > at {
      (symbol, before) = alphabet.previous(text, from)
      if lane.letters[symbol] & group_bits == 0 { (at, live) = (from, 0) } else { from = before }
    }

    // `known` has those that were followed to their ends for an earlier match.
    var known = live
    while at <= found.start {
      (symbol, after) = alphabet.next(text, at)
      (at, live, known) = (after, lane.advance(live, symbol), lane.follow(known, symbol))
    }

    var fresh = live & group_bits & ~known, ahead = at
    while fresh != 0 {
      if fresh & lane.last_bits != 0 { reach = max(reach, ahead) }
      (symbol, after) = alphabet.next(text, ahead)
      (ahead, known) = (after, lane.follow(known, symbol))
      fresh = lane.follow(fresh, symbol) & ~known
    }

    matches[kept] = found
    kept += Int(found.end > reach)
  }

  kept
}
