// Finds spaced matches: whole words in which a space counts as a separator.
//
// They can only start where a word does, so the index is asked at each of those places.

import ./allowances { AllowedList }
import ./allowed { Allowed }
import ./alphabet { Alphabet }
import ./characters { Characters }
import ./edges { Edges, Surroundings, spaces }
import ./judge { Judge }
import ./lanes { Word }
import ./lexicon { Opening }
import ./locate { Locator, Match }
import ./number_sparing { NumberSparer }
import ./spans { Spans }
import ./sparing { Sparers }
import ./strict { Strict }
import ./tracing { Trace }
import ./utf8

pub type Spaced {
  // The banned words without their spaces, in an alphabet whose separators include those.
  pub readonly banned: Locator,
  judge: Judge,
  allowed: Allowed,
}

// Allowed words are still read in the alphabet of the usual locator, and banned ones keep its
// numbers.
pub spec fn Spaced.is_for(self, usual: Locator) -> Bool {
  @banned.words.word_count == usual.words.word_count
    and @judge.is_for(@banned, usual.alphabet)
    and @allowed.is_for(@banned, usual.alphabet)
}

// `words` are the usual locator's, and `usual_strict` has its strict form if there's one. The
// alphabet has to have the usual one's letters. If plain numbers are spared, `literal` is the same
// alphabet without lookalikes.
pub fn Spaced.new(
  words: [Word],
  take alphabet: Alphabet,
  list: AllowedList,
  usual: Locator,
  usual_strict: Strict? = none,
  literal: Alphabet? = none,
) -> Spaced {
  proved require words.size == usual.words.word_count
  claim result.is_for(usual)

  space_letters = spaces.char_list().flat_map(space => alphabet.spell("{space}") else [])
  unspaced: List<Word> = words.map(word => {
    Word.of(word.filter(letter => not space_letters.has(letter)))
      else panic("an entry of spaces alone is refused")
  })

  banned = Locator.new(unspaced, usual.words.max_separators, alphabet)
  numbers = literal.map(symbols => NumberSparer.new(banned, unspaced, symbols))
  strictly = banned.strict_form(unspaced).map(locator => {
    strict_usual = if usual_strict is some(second) { second.banned } else { usual }
    strict_sparers = Sparers.new(list.allowances(strict_usual, locator), usual.alphabet)
    Strict.new(locator, Allowed { sparers: strict_sparers })
  })

  sparers = Sparers.new(list.allowances(usual, banned), usual.alphabet)
  Spaced { banned, judge: Judge { numbers, strictly }, allowed: Allowed { sparers } }
}

// Returns the spaced matches that are to be hidden, grown to whole characters of the text as it was
// typed.
pub fn Spaced.find(
  self,
  reading: Str,
  typed: Str,
  around: Surroundings,
  usual: Locator,
) -> List<Match> {
  require reading.size == typed.size
  proved require @is_for(usual) and utf8.lines_up(reading, typed)
  claim @banned.are_valid(result, reading)
  claim never panics
  claim terminates

  edges = Edges.spaced(around)
  var shortest = List<Match>()
  for start in around.spaced_starts(reading, @banned.alphabet) {
    var candidates = @candidates(reading, start)
    while candidates.next() is some(lane) {
      decreases candidates.work_left()

      first_bits = @banned.words.lanes[lane].first_bits
      tracing.add_shortest(@banned, lane, first_bits, edges, reading, start, edit shortest)
    }
  }

  if shortest.is_empty() { return [] }
  shortest.sort_by(found => (found.word, found.start))
  var hidden = @judge.to_hide(:listed(shortest), @allowed, reading, edges, @banned, usual.alphabet)
  @banned.stretch(reading, typed, edit hidden, edges)
  hidden
}

// The stretches that are spaced matches, or that later text could make into them. `reading` may
// lack an unfinished flag at the end of `typed`.
pub fn Spaced.spans(self, reading: Str, typed: Str, around: Surroundings) -> Spans {
  require reading.size <= typed.size
  proved require utf8.lines_up(reading, typed)
  claim result.are_in(typed)
  claim never panics
  claim terminates

  (words, alphabet, edges) = (@banned.words, @banned.alphabet, Edges.spaced(around))
  (_, last_end) = alphabet.next(reading, alphabet.previous(reading, reading.size).1)
  var found = Spans.new(), characters = Characters.new(typed)
  var traces = List.filled(words.lanes.size, Trace.new())
  for start in around.spaced_starts(reading, alphabet) {
    invariant characters.text == typed and found.are_in(typed) and traces.size == words.lanes.size
    invariant every trace in traces { reading.is_boundary(trace.at) }

    var candidates = @candidates(reading, start)
    while candidates.next() is some(number) {
      decreases candidates.work_left()

      (lane, first_bits) = (words.lanes[number], words.lanes[number].first_bits)
      reach = traces[number].reach(
        lane, first_bits, words.max_separators, edges, reading, start, alphabet,
      )
      end = if reach.partial_end >= last_end { typed.size } else { reach.end }
      if end > start { found.add(start, end, edit characters) }
    }
  }

  found
}

inline fn Spaced.candidates(self, text: Str, start: Size) -> lexicon.Candidates {
  from self
  proved require text.is_boundary(start)

  @banned.words.candidates(Opening.at(text, start, @banned.alphabet, @banned.classes))
}
