// Finds exactly where the banned words are, by running their lanes from the places that the sieve
// reports. Positions are bytes of the text, and a match runs from its first letter to its last.

import ./alphabet { Alphabet, Kind, Symbol, nth, other }
import ./characters { Characters }
import ./classes { Classes, members }
import ./edges { Edges }
import ./lanes { Bit, Lane, Word }
import ./lexicon { Lexicon, Opening }
import ./matching { Search, is_inside }
import ./running { run_of }
import ./sieve { Scan, Sieve, Sifting, Starts }
import ./stretching { Stretcher }
import ./utf8
import ./verbatim { Verbatim }

part proofs/locate

// The bytes `start..end` read as this word of the lexicon, whose last letter is a bit of a lane.
pub data Match { word: Size, lane: Size, last_bit: Bit, start: Size, end: Size }

// Whether a match is some whole code points of this text.
pub spec fn Match.is_in(self, text: Str) -> Bool {
  @start < @end and text.is_boundary(@start) and text.is_boundary(@end)
}

pub type Locator {
  pub readonly alphabet: Alphabet,
  pub readonly classes: Classes,
  pub readonly words: Lexicon,
  sieve: Sieve,
  shortest_word: Size,
}
  claim @classes.are_of(@alphabet) and @words.is_for(@alphabet)
  claim @sieve.is_for(@alphabet, @classes)
    and has_words(@sieve, @words.words, @words.max_separators, @classes)
  claim every word in @words.words { @shortest_word <= word.size }
  claim @classes.cover(@alphabet) and @words.is_complete(@alphabet, @classes)

pub spec fn Locator.search(self, word: Int, text: Str) -> Search {
  @words.search(word, @alphabet.symbols(text), @alphabet)
}

// Whether each of them is a shortest match of its word, from its first symbol to its last.
pub spec fn Locator.are_shortest(self, matches: [Match], text: Str) -> Bool {
  every found in matches {
    @alphabet.has_symbol_at(text, found.start)
      and @alphabet.ends_symbol(text, found.end)
      and @search(found.word, text)
        .is_shortest(@alphabet.index(text, found.start), @alphabet.index(text, found.end) - 1)
  }
}

// Whether one of them is this word, at the symbols `first..=last`.
pub spec fn Locator.has_found(
  self,
  matches: [Match],
  text: Str,
  word: Int,
  first: Int,
  last: Int,
) -> Bool {
  any found in matches {
    found.word == word
      and @alphabet.index(text, found.start) == first
      and @alphabet.index(text, found.end) == last + 1
  }
}

// Whether each match is in the text, and is of a word and a lane that this locator has.
pub spec fn Locator.are_valid(self, matches: [Match], text: Str) -> Bool {
  every found in matches {
    found.is_in(text) and found.word < @words.word_count and found.lane < @words.lanes.size
  }
}

// Whether they have each shortest match of each word, unless it's inside one of the allowed words.
pub spec fn Locator.has_all(self, matches: [Match], text: Str, allowed: [Word]) -> Bool {
  every first in 0..@alphabet.symbols(text).size { @has_all_at(matches, text, first, allowed) }
}

pub spec fn Locator.has_all_at(
  self,
  matches: [Match],
  text: Str,
  first: Int,
  allowed: [Word],
) -> Bool {
  every word in 0..@words.word_count {
    every last in first..@alphabet.symbols(text).size {
      if @search(word, text).is_shortest(first, last) {
        @has_found(matches, text, word, first, last)
          or is_inside(allowed, @alphabet.symbols(text), first, last, @alphabet)
      }
    }
  }
}

pub spec fn are_ordered(matches: [Match]) -> Bool {
  every j in 0..matches.size {
    every i in 0..j {
      (matches[i].word, matches[i].start) <= (matches[j].word, matches[j].start)
    }
  }
}

// Whether they're fit to be judged: valid, in order, and known to be shortest if they're untied.
pub spec fn Locator.are_candidates(self, matches: [Match], text: Str, edges: Edges) -> Bool {
  @are_valid(matches, text)
    and are_ordered(matches)
    and (edges.tie != :untied or @are_shortest(matches, text))
}

pub spec fn Match.is_within(self, outer: Match) -> Bool {
  @word == outer.word and outer.start <= @start and @end <= outer.end
}

// Whether each of the first is within one of the second, and each of those has one within it.
pub spec fn are_extended(before: [Match], after: [Match]) -> Bool {
  (every inner in before {
    any outer in after { inner.is_within(outer) }
  })
    and every outer in after {
      any inner in before { inner.is_within(outer) }
    }
}

pub fn Locator.new(
  words: [Word],
  max_separators: Size,
  take alphabet: Alphabet,
  kind: Kind = :banned,
) -> Locator {
  claim result.words.words == words and result.words.max_separators == max_separators
  claim identical(result.alphabet, old alphabet) and result.words.kind == kind

  classes = Classes.new(alphabet)
  var sieve = Sieve.new(alphabet, classes)
  for index, word in words {
    invariant every done in words[..index] {
      sieve.has_word(classes.spelling(done), classes.gap(max_separators))
    }

    sieve.add(classes.spell(word), classes.gap(max_separators))
  }

  Locator {
    shortest_word: words.map(word => word.size).min() else 0,
    words: Lexicon.new(words, kind, max_separators, alphabet, classes),
    sieve,
    alphabet,
    classes,
  }
}

// Whether it's the same as another, but that each separator stands only for itself.
pub spec fn Locator.is_strict_form_of(self, loose: Locator) -> Bool {
  @words.kind == :strict
    and identical(@alphabet, loose.alphabet)
    and @words.words == loose.words.words
    and @words.max_separators == loose.words.max_separators
    and @words.lanes.size == loose.words.lanes.size
}

// Makes that form of a locator from its words, unless it would find the same matches.
pub fn Locator.strict_form(self, words: [Word]) -> Locator? {
  proved require words == @words.words
  claim if result is some(strict) { strict.is_strict_form_of(self) }

  if not @alphabet.loose_symbols().has(true) { return none }
  strict = Locator.new(words, @words.max_separators, @alphabet, :strict)
  if strict.words.lanes.size != @words.lanes.size { panic("the same words fill the same lanes") }
  strict
}

// Returns the matches that have no other match of their word inside them, ordered by word and then
// by start. `ass.s` is a match too, but judging it as one would mask the end of `class.so`.
// Those in a word that `skipped` has are left out.
pub inline fn Locator.shortest_matches(
  self,
  text: Str,
  skipped: read Verbatim? = none,
) -> List<Match> {
  spec allowed = verbatim.words_of(skipped)

  proved require if skipped is some(table) { table.is_for(@alphabet) }
  claim @are_valid(result, text) and @are_shortest(result, text) and are_ordered(result)
  claim @has_all(result, text, allowed)
  claim never panics
  claim terminates

  if text.size < @shortest_word { return [] }
  var scan = Scan.new(text.size)
  starts = @sieve.find_starts(text, edit scan, @alphabet, @classes)
  proof @needs_only_starts([], text, allowed, starts, scan, text.size)
  if starts.is_empty() {
    proof @is_done([], text, allowed, starts)
    return []
  }

  @search_from(text, starts, scan, skipped)
}

// Looks at the first starts that a scan has found, and then finishes it.
fn Locator.search_from(
  self,
  text: Str,
  first_starts: Starts,
  first_scan: Scan,
  skipped: read Verbatim?,
) -> List<Match> {
  spec allowed = verbatim.words_of(skipped)

  proved require first_starts.are_in(text, @alphabet) and first_starts.first == first_scan.at
  proved require not first_starts.is_empty() and @is_scanning(text, first_scan)
  proved require if skipped is some(table) { table.is_for(@alphabet) }
  proved require @has_all_but([], text, allowed, first_scan.at, first_starts)
  claim @are_valid(result, text) and @are_shortest(result, text) and are_ordered(result)
  claim @has_all(result, text, allowed)
  claim never panics
  claim terminates

  var matches = List<Match>(), starts = first_starts, scan = first_scan
  var word_start = text.size, is_skipped = false
  while not starts.is_empty() {
    invariant @are_valid(matches, text) and @are_shortest(matches, text)
    invariant starts.are_in(text, @alphabet)
      and starts.first == scan.at
      and (not starts.is_empty() or scan.at == 0)
    invariant @is_scanning(text, scan) and @has_all_but(matches, text, allowed, scan.at, starts)
    invariant if is_skipped {
      skipped is not none and @can_skip_to(word_start, matches, text, allowed)
    }

    decreases scan.at + Int(not starts.is_empty())

    while starts.next() is some(start) {
      invariant starts.are_in(text, @alphabet)
        and starts.first == scan.at
        and text.is_boundary(word_start)
      invariant @has_all_but(matches, text, allowed, scan.at, starts)
      invariant if is_skipped {
        skipped is not none and @can_skip_to(word_start, matches, text, allowed)
      }

      decreases starts.bits

      if start < word_start and skipped is some(table) {
        word_start = @alphabet.start_of_word(text, start)
        is_skipped = table.has(text, word_start, @alphabet)
        proof if is_skipped { @skips_rightly(word_start, start, matches, text, allowed) }
      }

      if is_skipped { continue }
      spec before = matches
      @match_at(text, start, edit matches)
      proof @keeps_all(before, matches, text, allowed)
    }

    proof @sifting(text, word_start).starts_scan(text, word_start, @alphabet)
    if is_skipped { scan.skip_to(word_start) }
    spec passed = scan.at
    starts = @sieve.find_starts(text, edit scan, @alphabet, @classes)
    proof @needs_only_starts(matches, text, allowed, starts, scan, passed)
  }

  proof @is_done(matches, text, allowed, starts)
  spec unsorted = matches
  if matches.size > 1 { matches.sort_by(found => (found.word, found.start)) }
  proof @keeps_all(unsorted, matches, text, allowed)
  matches
}

// Adds the shortest matches from one start.
inline fn Locator.match_at(self, text: Str, start: Size, edit matches: List<Match>) {
  spec first = @alphabet.index(text, start)
  spec end = @alphabet.symbols(text).size

  proved require @alphabet.has_symbol_at(text, start)
  proved require @are_valid(matches, text) and @are_shortest(matches, text)
  claim @are_valid(matches, text)
    and @are_shortest(matches, text)
    and (old matches).is_prefix_of(matches)
  claim @has_all_at(matches, text, first, [])
  claim never panics
  claim terminates

  opening = Opening.at(text, start, @alphabet, @classes)
  var candidates = @words.candidates(opening)
  while candidates.next() is some(number) {
    invariant every each, lane in @words.lanes {
      if @words.is_candidate(each, opening) and not candidates.has(each) {
        @has_run(matches, text, lane, first, end)
      }
    }

    decreases candidates.work_left()

    @run_lane(number, text, start, edit matches)
  }

  proof @needs_only_candidates(matches, text, first, opening)
}

// `own` has the partial matches from `start`, and `later` has those that began after it. One that's
// in both can't become a shortest match, and is dropped. So no two starts follow the same partial
// match, and the time stays linear however many there are in a run.
inline fn Locator.run_lane(self, number: Size, text: Str, start: Size, edit matches: List<Match>) {
  spec first = @alphabet.index(text, start)

  proved require number < @words.lanes.size and @alphabet.has_symbol_at(text, start)
  proved require @are_valid(matches, text) and @are_shortest(matches, text)
  claim @are_valid(matches, text)
    and @are_shortest(matches, text)
    and (old matches).is_prefix_of(matches)
  claim @has_run(matches, text, @words.lanes[number], first, @alphabet.symbols(text).size)
  claim never panics
  claim terminates

  lane = @words.lanes[number]
  (first_symbol, after_first) = @alphabet.next(text, start)
  var own = lane.advance(0, first_symbol), later = u64(0), at = after_first
  var unseen = lane.last_bits, separator_run: Size = 0

  spec run = run_of(@words, number, text, @alphabet)
  spec var place = first
  proof @words.has_lanes(@alphabet, @classes)
  proof run.starts(own, first)
  proof run.starts_ahead(own, first)
  while own != 0 {
    invariant start < at and text.is_boundary(at) and 0 <= separator_run <= at
    invariant first <= place
      and (own == 0 or (@alphabet.index(text, at) == place + 1 and @alphabet.ends_symbol(text, at)))
    invariant run.is_ahead(own, later, first, place) and run.has_seen(unseen, first, place)
    invariant unseen & ~lane.last_bits == 0
      and run.is_recent(own | later, place - separator_run, place + 1)
    invariant run.are_real(own, first, first, place)
      and run.are_real(later, first + 1, place, place)
    invariant run.has_shortest(own, unseen, first, place)
      and @has_run(matches, text, lane, first, place)
    invariant @are_valid(matches, text)
      and @are_shortest(matches, text)
      and (old matches).is_prefix_of(matches)
    decreases text.size - at + Int(own != 0)

    spec (own_before, unseen_before, later_before) = (own, unseen, later)
    proof run.sorts_shortest(own, unseen, first, place)
    proof run.ends_shortest(own, later, unseen, first, place)
    if own & lane.last_bits != 0 {
      @add_matches(number, own & unseen, text, start, at, edit matches)
      unseen &= ~own
      own &= ~lane.last_bits
      if own == 0 { return }
    }

    prove own == own_before & ~lane.last_bits and unseen == unseen_before & ~own_before
    prove @has_run(matches, text, lane, first, place + 1) and run.has_seen(unseen, first, place + 1)
    (symbol, end) = @alphabet.next(text, at)
    at = end
    spec place += 1
    (own, later) =
      @step(number, own, later, symbol, edit separator_run, text, at, proof_only(place))
    proof {
      run.fewer_are_real(later_before, later_before, first + 1, place - 1, place, place - 1)
      run.stay_real(later_before, later, first + 1, place, place, true)
      run.keeps_shortest(own_before, unseen_before, own, later, first, place)
      run.stays_ahead(own_before, later_before, own, later, first, place)
    }

    own &= ~later
  }

  proof run.sorts_shortest(own, unseen, first, place)
}

// Moves both sets on by a symbol, which ends at `end`. New matches only start in `later`.
inline fn Locator.step(
  self,
  number: Size,
  own: u64,
  later: u64,
  symbol: Symbol,
  edit separator_run: Size,
  text: Str,
  end: Size,
  place: ProofOnly<Int>,
) -> (u64, u64) {
  spec run = run_of(@words, number, text, @alphabet)

  proved require number < @words.lanes.size and text.is_boundary(end) and separator_run <= text.size
  proved require symbol == run.symbol(place)
    and (symbol == other or @alphabet.index(text, end) == place + 1)
  proved require run.is_recent(own | later, place - 1 - separator_run, place)
  claim run.is_step(own, result.0, place, false) and run.is_step(later, result.1, place, true)
  claim run.is_recent(result.0 | result.1, place - separator_run, place + 1)
  claim separator_run <= old separator_run + 1
    and (symbol != other or (result.0 == 0 and separator_run == 0))
  claim never panics
  claim terminates

  lane = @words.lanes[number]
  if not @alphabet.is_separator(symbol) {
    separator_run = 0
    return (lane.follow(own, symbol), lane.advance(later, symbol))
  }

  // A separator may be a lookalike too, so both readings go on.
  separator_run += 1
  recent = if separator_run > @words.max_separators {
    lane.letters_before(text, end, @words.max_separators + 1, @alphabet)
  } else {
    u64.max_value()
  }

  ((own | lane.follow(own, symbol)) & recent, (later | lane.advance(later, symbol)) & recent)
}

// Adds a match for each of a lane's words whose last letter is in `ended`.
inline fn Locator.add_matches(
  self,
  number: Size,
  ended: u64,
  text: Str,
  start: Size,
  end: Size,
  edit matches: List<Match>,
) {
  spec first = @alphabet.index(text, start)
  spec last = @alphabet.index(text, end) - 1

  proved require number < @words.lanes.size and start < end and text.is_boundary(end)
  proved require @alphabet.has_symbol_at(text, start) and @alphabet.ends_symbol(text, end)
  proved require @are_valid(matches, text) and @are_shortest(matches, text)
  proved require every bit in 0..64 {
    if has_bit(ended, bit) {
      has_bit(@words.lanes[number].last_bits, bit)
        and @search(@words.lanes[number].word_number(bit), text).is_shortest(first, last)
    }
  }

  claim @are_valid(matches, text)
    and @are_shortest(matches, text)
    and (old matches).is_prefix_of(matches)
  claim every bit in 0..64 {
    if has_bit(ended, bit) {
      @has_found(matches, text, @words.lanes[number].word_number(bit), first, last)
    }
  }

  claim never panics
  claim terminates

  lane = @words.lanes[number]
  for bit in members(ended) {
    invariant _rest.are_in(ended)
    invariant every done in 0..64 {
      if has_bit(ended, done) and not has_bit(_rest.rest, done) {
        @has_found(matches, text, lane.word_number(done), first, last)
      }
    }

    matches.push(Match { word: lane.word_at(bit), lane: number, last_bit: bit, start, end })
  }
}

// Extends the matches over the letters that touch them, as far as they're still their words, and
// then to whole characters of the text as it was typed. It joins those of one word that then
// overlap. They have to be ordered by word, and then by start.
pub fn Locator.stretch(
  self,
  reading: Str,
  typed: Str,
  edit matches: List<Match>,
  edges: Edges = Edges {},
) {
  require reading.size == typed.size
  require matches.all(found => reading.is_boundary(found.start) and reading.is_boundary(found.end))
  proved require @are_valid(matches, reading) and are_ordered(matches)
  proved require utf8.lines_up(reading, typed)
  claim @are_valid(matches, reading) and are_extended(old matches, matches)
  claim never panics
  claim terminates

  starts = @stretched_starts(reading, matches, edges)
  var kept = 0, stretcher = Stretcher.new(reading, :forward), whole = Characters.new(typed)
  for index in 0..matches.size {
    invariant @are_valid(matches, reading) and matches.size == old matches.size
    invariant 0 <= kept <= index and matches[index..] == (old matches)[index..]
    invariant are_extended((old matches)[..index], matches[..kept])

    found = matches[index]
    start = whole.round_down(starts[index])
    end = whole.round_up(stretcher.reach(found, self, edges))
    if kept > 0 and matches[kept - 1].word == found.word and start < matches[kept - 1].end {
      matches[kept - 1].end = max(matches[kept - 1].end, end)
    } else {
      matches[kept] = Match { ..found, start, end }
      kept += 1
    }
  }

  matches.truncate(kept)
}

// Where each match starts once it's stretched, or where a later one of its word does if that's
// sooner.
fn Locator.stretched_starts(self, text: Str, matches: [Match], edges: Edges) -> List<Size> {
  proved require @are_valid(matches, text)
  claim result.size == matches.size
  claim every index, start in result { text.is_boundary(start) and start <= matches[index].start }
  claim never panics
  claim terminates

  var starts = List.filled(matches.size, Size(0)), stretcher = Stretcher.new(text, :backward)
  for index in reverse 0..matches.size {
    starts[index] = stretcher.reach(matches[index], self, edges)
    if index + 1 < matches.size and matches[index + 1].word == matches[index].word {
      starts[index] = min(starts[index], starts[index + 1])
    }
  }

  starts
}
