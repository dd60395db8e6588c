// Spares the matches that lookalikes spell wholly inside a plain number.

import ./alphabet { Alphabet, Letter }
import ./edges { Edges, Surroundings }
import ./lanes { Word }
import ./literal { Transcript }
import ./locate { Locator, Match }
import ./numbers { Digits, NumberReader }

pub type NumberSparer {
  // The locator's alphabet without lookalikes, and its words.
  literal: Alphabet,
  pub readonly words: List<Word>,
  max_separators: Size,
}

pub spec fn NumberSparer.is_for(self, banned: Locator) -> Bool {
  @words == banned.words.words and @max_separators == banned.words.max_separators
}

// Whether a text reads as a word with just repeats and separators.
pub spec fn NumberSparer.is_literal(self, word: [Letter], text: Str) -> Bool {
  literal.is_whole_match(word, @max_separators, text, @literal)
}

// Whether a match lies within no such text of its word.
pub spec fn NumberSparer.is_spelled_by_lookalikes(self, found: Match, text: Str) -> Bool {
  opaque

  found.word < @words.size and every start in 0..found.start + 1 {
    every end in max(start, found.end)..text.size + 1 {
      not (text.is_boundary(start)
        and text.is_boundary(end)
        and @is_literal(@words[found.word], text[start..end]))
    }
  }
}

pub fn NumberSparer.new(banned: Locator, words: [Word], take literal: Alphabet) -> NumberSparer {
  proved require words == banned.words.words
  claim result.is_for(banned)

  NumberSparer { literal, words, max_separators: banned.words.max_separators }
}

// The matches that aren't spared. They're the shortest that keep to the edges, and have to be
// ordered by word, and then by start.
pub fn NumberSparer.unspared(
  self,
  matches: [Match],
  text: Str,
  edges: Edges,
  alphabet: Alphabet,
) -> List<Match> {
  require matches.all(found => text.is_boundary(found.start) and text.is_boundary(found.end))
  proved require locate.are_ordered(matches)
  proved require every found in matches { found.is_in(text) and found.word < @words.size }
  claim locate.are_ordered(result) and every found in result { matches.has(found) }
  claim every found in matches {
    result.has(found)
      or numbers.is_in_plain_number(text, found.start, found.end, edges.around, alphabet)
  }

  claim every found in matches {
    result.has(found) or edges.tie != :untied or @is_spelled_by_lookalikes(found, text)
  }

  claim never panics
  claim terminates

  var kept = List<Match>(), reader = NumberReader {}, scan: LiteralScan? = none
  for found in matches {
    is_spared = reader.is_in_number(text, found.start, found.end, edges.around, alphabet)
      and @needs_lookalikes(found, text, edges, edit scan)
    if not is_spared { kept.push(found) }
  }

  kept
}

// A text without lookalikes, and the earliest starts in it of the last word that was asked about.
data LiteralScan { transcript: Transcript, word: Size? = none, starts: List<Size> = [] }

spec fn NumberSparer.has_scanned(self, last: LiteralScan?, text: Str, edges: Edges) -> Bool {
  scan = last else return true
  if not scan.transcript.is_of(text, @literal) { return false }
  edges.tie != :untied
    or (scan.transcript.is_untied() and every number, word in @words {
      scan.word != number
        or literal.are_earliest(
          scan.starts,
          scan.transcript.search(word, @max_separators, @literal),
        )
    })
}

// Whether a match lies within none of its word that keeps to the edges and needs no lookalike.
fn NumberSparer.needs_lookalikes(
  self,
  found: Match,
  text: Str,
  edges: Edges,
  edit last: LiteralScan?,
) -> Bool {
  proved require found.is_in(text) and found.word < @words.size and @has_scanned(last, text, edges)
  claim @has_scanned(last, text, edges)
  claim if result and edges.tie == :untied { @is_spelled_by_lookalikes(found, text) }
  claim never panics
  claim terminates

  // This settles it for most words, which have no digits.
  word = @words[found.word]
  if literal.is_foreign(word, text, found.start, @literal) {
    proof literal.stops_at_foreign(word, @max_separators, text, found.start, @literal)
    return true
  }

  var scan = last.take() else LiteralScan { transcript: Transcript.new(text, edges, @literal) }
  if scan.word != found.word {
    scan.starts = scan.transcript.earliest_starts(word, @max_separators, @literal)
    scan.word = found.word
  }

  (first, end) = (scan.transcript.indexes[found.start], scan.transcript.indexes[found.end])
  is_outside = scan.starts.get(end - 1) is some(earliest) and earliest > first
  proof if is_outside and edges.tie == :untied {
    search = scan.transcript.search(word, @max_separators, @literal)
    literal.starts_no_sooner(scan.starts, search, text, found.start, found.end)
  }

  last = scan
  is_outside
}

// Where the first match starts that's in a plain number, but wouldn't be if a letter came next.
//
// Untied matches stand in for the others. One that's tied to the start ends where one of these
// does, and any other that ends in the last word is held anyway, since it could still go on.
pub fn NumberSparer.first_undecided(
  self,
  text: Str,
  around: Surroundings,
  banned: Locator,
) -> Size? {
  claim if result is some(start) { text.is_boundary(start) }
  claim never panics
  claim terminates

  last = Digits.at(text, text.size, around, banned.alphabet)
  if not last.is_word { return none }
  var first: Size? = none, reader = NumberReader {}
  for found in banned.shortest_matches(text) {
    if found.end >= last.start
        and reader.is_in_number(text, found.start, found.end, around, banned.alphabet) {
      first = min(first else found.start, found.start)
    }
  }

  first
}
