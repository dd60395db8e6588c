// Finds exactly where the banned words are, by running their lanes from the places that the sieve
// reports. Positions are bytes of the text, and a match runs from its first letter to its last.

import ./alphabet { Alphabet }
import ./classes { Classes, members }
import ./lanes { Lane, Word }
import ./lexicon { Lexicon, Opening }
import ./sieve { Scan, Sieve, Starts }
import ./verbatim { Verbatim }

// The bytes `start..end` read as this word of the lexicon, whose last letter is a bit of a lane.
pub data Match { word: Size, lane: u32, last_bit: u8, start: Size, end: Size }

pub type Locator {
  pub readonly alphabet: Alphabet,
  pub readonly classes: Classes,
  pub readonly words: Lexicon,
  sieve: Sieve,
  shortest_word: Size,
}

pub fn Locator.new(words: [Word], max_separators: Size, take alphabet: Alphabet) -> Locator {
  classes = Classes.new(alphabet)
  var sieve = Sieve.new(alphabet, classes)
  for word in words { sieve.add(classes.spell(word), classes.gap(max_separators)) }
  Locator {
    shortest_word: words.map(word => word.size).min() else 0,
    words: Lexicon.new(words, max_separators, alphabet, classes),
    sieve,
    alphabet,
    classes,
  }
}

// Returns the matches that have no other match of their word inside them, ordered by word and then
// by start. `ass.s` is a match too, but judging it as one would mask the end of `class.so`.
// Those in a word that `skipped` has are left out.
pub inline fn Locator.shortest_matches(self, text: Str, skipped: Verbatim) -> List<Match> {
  if text.size < @shortest_word { return [] }
  var scan = Scan.new(text.size)
  starts = @sieve.find_starts(text, edit scan, @alphabet, @classes)
  if starts.is_empty() { [] } else { @search_from(text, starts, scan, skipped) }
}

// Looks at the first starts that a scan has found, and then finishes it.
fn Locator.search_from(
  self,
  text: Str,
  first_starts: Starts,
  first_scan: Scan,
  skipped: Verbatim,
) -> List<Match> {
  var matches = List<Match>(), starts = first_starts, scan = first_scan
  var word_start = text.size, is_skipped = false
  while not starts.is_empty() {
    while starts.next() is some(start) {
      if start < word_start {
        word_start = @alphabet.start_of_word(text, start)
        is_skipped = skipped.has(text, word_start, @alphabet)
      }

      if is_skipped { continue }
      opening = Opening.at(text, start, @alphabet, @classes)
      @words.each_lane(opening, number => @run_lane(number, text, start, edit matches))
    }

    if is_skipped { scan.skip_to(word_start) }
    starts = @sieve.find_starts(text, edit scan, @alphabet, @classes)
  }

  if matches.size > 1 { matches.sort_by(found => (found.word, found.start)) }
  matches
}

// `own` has the partial matches from `start`, and `later` has those that began after it. One that's
// in both can't become a shortest match, and is dropped. So no two starts follow the same partial
// match, and the time stays linear however many there are in a run.
inline fn Locator.run_lane(self, number: Size, text: Str, start: Size, edit matches: List<Match>) {
  lane = @words.lanes[number]
  (first, after_first) = @alphabet.next(text, start)
  var own = lane.advance(0, first), later = u64(0), at = after_first
  var unseen = lane.last_bits, separator_run = 0
  while own != 0 {
    if own & lane.last_bits != 0 {
      for bit in members(own & unseen) {
        word = lane.word_at(bit)
        matches.push(Match { word, lane: u32(number), last_bit: u8(bit), start, end: at })
      }

      unseen &= ~own
      own &= ~lane.last_bits
      if own == 0 { return }
    }

    (symbol, end) = @alphabet.next(text, at)
    at = end
    if @alphabet.is_separator(symbol) {
      // A separator may be a lookalike too, so both readings go on.
      (own, later) = (own | lane.follow(own, symbol), later | lane.advance(later, symbol))
      separator_run += 1
      if separator_run > @words.max_separators {
        recent = lane.letters_before(text, at, @words.max_separators + 1, @alphabet)
        (own, later) = (own & recent, later & recent)
      }
    } else {
      (own, later) = (lane.follow(own, symbol), lane.advance(later, symbol))
      separator_run = 0
    }

    own &= ~later
  }
}

// Extends the matches over the repeats of their first and last letters, and joins those of one word
// that then overlap. They have to be ordered by word, and then by start. Each symbol is passed
// about once for each word, however many matches share a long run.
pub fn Locator.stretch(self, text: Str, edit matches: List<Match>) {
  require matches.all(found => found.start < found.end <= text.size)

  var kept = 0
  for index in 0..matches.size {
    found = matches[index]
    lane = @words.lanes[found.lane]
    (first, last) = (lane.first_letter(found.last_bit), Int(found.last_bit))
    is_same_word = kept > 0 and matches[kept - 1].word == found.word
    previous_end = if is_same_word { matches[kept - 1].end } else { 0 }

    var start = found.start, end = max(found.end, previous_end)
    while start >= previous_end {
      (symbol, before) = @alphabet.previous(text, start)
      if (lane.letters[symbol] >> first) & 1 == 0 { break }
      start = before
    }

    // The previous match's end has been extended already.
    while end > previous_end {
      (symbol, after) = @alphabet.next(text, end)
      if (lane.letters[symbol] >> last) & 1 == 0 { break }
      end = after
    }

    if start < previous_end {
      matches[kept - 1].end = end
    } else {
      matches[kept] = Match { ..found, start, end }
      kept += 1
    }
  }

  matches.truncate(kept)
}
