// Spares the matches that lookalikes spell wholly inside a plain number.
//
// An entry such as `1488` is in a number with no lookalike's help. A letter may share its symbol
// with its lookalikes, so such entries are read again, in an alphabet that has none.

import ./alphabet { Alphabet, Letter }
import ./edges { Edges, Surroundings }
import ./lanes { Lane, Word, pack }
import ./locate { Locator, Match }
import ./numbers { Digits, NumberReader, is_number_char }
import ./tracing { Trace }
import ./verbatim { Verbatim }

pub type NumberSparer {
  literal: Alphabet,

  // A lane in that alphabet for each banned word that has only a number's characters.
  lanes: Map<Size, Lane>,
  max_separators: Size,
  no_words: Verbatim,
}
  claim every _, lane in @lanes { lane.is_for(@literal) }

pub spec fn NumberSparer.is_for(self, banned: Locator) -> Bool { @no_words.is_for(banned.alphabet) }

// Makes an alphabet in which each character stands only for itself.
pub fn literal_alphabet(separators: Str, spelled: Str, lookalikes: [(Char, Text)]) -> Alphabet {
  // The symbols stay listed, since a mark that isn't may be ignored.
  Alphabet.new(separators, spelled, lookalikes.map(((symbol, _)) => (symbol, "")))
}

// `words` are the locator's, and `literal` is its alphabet without lookalikes.
pub fn NumberSparer.new(banned: Locator, words: [Word], take literal: Alphabet) -> NumberSparer {
  claim result.is_for(banned)

  var number_letters = Set<Letter>(), by_word = Map<Size, Lane>()
  for byte in u8(0)..0x80 {
    if is_number_char(byte) { number_letters.extend(literal.spell("{Char(byte)}") else []) }
  }

  for index, word in words {
    if word.all(letter => number_letters.has(letter)) {
      by_word[index] = pack([word], :banned, literal)[0]
    }
  }

  NumberSparer {
    literal,
    lanes: by_word,
    max_separators: banned.words.max_separators,
    no_words: Verbatim.new([], [], banned.alphabet),
  }
}

// The matches that aren't spared. They're the shortest that keep to the edges, and have to be
// ordered by word, and then by start.
pub fn NumberSparer.unspared(
  self,
  matches: [Match],
  text: Str,
  edges: Edges,
  alphabet: Alphabet,
) -> List<Match> {
  require matches.all(found => text.is_boundary(found.start) and text.is_boundary(found.end))
  proved require locate.are_ordered(matches) and every found in matches { found.is_in(text) }
  claim locate.are_ordered(result) and every found in result { matches.has(found) }
  claim every found in matches {
    result.has(found) or numbers.is_number_shaped(text[found.start..found.end], alphabet)
  }

  claim never panics
  claim terminates

  var kept = List<Match>(), reader = NumberReader {}, scan = LiteralScan {}
  for index, found in matches {
    if index > 0 and matches[index - 1].word != found.word { scan = LiteralScan {} }
    if reader.is_in_number(text, found.start, found.end, edges.around, alphabet) {
      lane = @lanes.get(found.word) else continue
      scan.pass(found.start, lane, @max_separators, edges, text, @literal)
      if scan.reach < found.end { continue }
    }

    kept.push(found)
  }

  kept
}

// Where the first match starts that's in a plain number, but wouldn't be if a letter came next.
//
// Untied matches stand in for the others. One that's tied to the start ends where one of these
// does, and any other that ends in the last word is held anyway, since it could still go on.
pub fn NumberSparer.first_undecided(
  self,
  text: Str,
  around: Surroundings,
  banned: Locator,
) -> Size? {
  proved require @is_for(banned)
  claim if result is some(start) { text.is_boundary(start) }
  claim never panics
  claim terminates

  last = Digits.at(text, text.size, around, banned.alphabet)
  if not last.is_word { return none }
  var first: Size? = none, reader = NumberReader {}
  for found in banned.shortest_matches(text, @no_words) {
    if found.end >= last.start
        and reader.is_in_number(text, found.start, found.end, around, banned.alphabet) {
      first = min(first else found.start, found.start)
    }
  }

  first
}

// How far one word reaches without lookalikes, from the starts before `at`.
data LiteralScan { at: Size = 0, reach: Size = 0, trace: Trace = Trace.new() }

// Takes in the starts up to and including `last`.
fn LiteralScan.pass(
  edit self,
  last: Size,
  lane: Lane,
  max_separators: Size,
  edges: Edges,
  text: Str,
  literal: Alphabet,
) {
  proved require lane.is_for(literal) and last < text.size
  proved require text.is_boundary(@at) and text.is_boundary(@trace.at)
  claim text.is_boundary(@at) and text.is_boundary(@trace.at)
  claim never panics
  claim terminates

  while @at <= last {
    (symbol, after) = literal.next(text, @at)
    if lane.letters[symbol] & lane.first_bits != 0 and edges.may_start(text, @at, literal) {
      reach = @trace.reach(lane, lane.first_bits, max_separators, edges, text, @at, literal)
      @reach = max(@reach, reach.end)
    }

    @at = after
  }
}
