// Runs a lane forward from one start, and counts only the matches that keep to some edges.

import ./alphabet { Alphabet, Symbol }
import ./classes { members }
import ./edges { Edges }
import ./lanes { Lane }
import ./locate { Locator, Match }

// `own` has the partial matches at `at` from one start, and `others` has those from other starts.
// One that's in both is left to the others, so the time stays linear however many starts there are.
pub type Trace { pub readonly at: Size, own: u64 = 0, others: u64 = 0, separator_run: Size = 0 }
  claim @separator_run <= @at

// Reads the next symbol, and returns it.
inline fn Trace.step(
  edit self,
  lane: Lane,
  max_separators: Size,
  text: Str,
  alphabet: Alphabet,
) -> Symbol {
  proved require lane.is_for(alphabet) and text.is_boundary(@at) and @at < text.size
  claim result < alphabet.size and text.is_boundary(@at) and @at > old @at
  claim never panics
  claim terminates

  (symbol, end) = alphabet.next(text, @at)
  @at = end
  @separator_run = if alphabet.is_separator(symbol) { @separator_run + 1 } else { 0 }

  // These letters may wait for the separator to pass.
  var waiting = if @separator_run == 0 { 0 } else { u64.max_value() }
  if @separator_run > max_separators {
    waiting = lane.letters_before(text, end, max_separators + 1, alphabet)
  }

  @others = lane.follow(@others, symbol) | (@others & waiting)
  @own = (lane.follow(@own, symbol) | (@own & waiting)) & ~@others
  symbol
}

// Adds the matches from `start` that keep to the edges, and have no other that does inside them.
// It looks for those of one lane's words whose first letters are in `first_bits`.
pub fn add_shortest(
  banned: Locator,
  number: Size,
  first_bits: u64,
  edges: Edges,
  text: Str,
  start: Size,
  edit matches: List<Match>,
) {
  require text.is_boundary(start) and start < text.size
  proved require number < banned.words.lanes.size and banned.are_valid(matches, text)
  claim banned.are_valid(matches, text)
  claim never panics
  claim terminates

  (lane, alphabet) = (banned.words.lanes[number], banned.alphabet)
  (first, after_first) = alphabet.next(text, start)
  var trace = Trace { at: after_first, own: lane.letters[first] & first_bits }
  loop {
    invariant start < trace.at and text.is_boundary(trace.at) and banned.are_valid(matches, text)
    decreases text.size - trace.at

    (ended, end) = (trace.own & lane.last_bits, trace.at)
    if ended != 0 and edges.may_end(text, end, alphabet) {
      for bit in members(ended) {
        invariant _rest.are_in(lane.last_bits) and trace.at == end

        matches.push(Match { word: lane.word_at(bit), lane: number, last_bit: bit, start, end })
        trace.own &= ~lane.word_bits(bit)
      }
    }

    if trace.own == 0 or end == text.size { return }
    symbol = trace.step(lane, banned.words.max_separators, text, alphabet)
    started = lane.letters[symbol] & first_bits
    if started != 0 and edges.may_start(text, end, alphabet) {
      trace.others |= started
      trace.own &= ~started
    }
  }
}

// The shortest matches of a sample's word that keep to the edges, in order.
pub fn shortest_like(sample: Match, edges: Edges, text: Str, banned: Locator) -> List<Match> {
  proved require sample.lane < banned.words.lanes.size
  claim banned.are_valid(result, text) and locate.are_ordered(result)
  claim never panics
  claim terminates

  lane = banned.words.lanes[sample.lane]
  first_bit = u64(1) << lane.first_letter(sample.last_bit)
  var matches = List<Match>(), at = text.size
  while at > 0 {
    (symbol, start) = banned.alphabet.previous(text, at)
    at = start
    if lane.letters[symbol] & first_bit != 0 and edges.may_start(text, start, banned.alphabet) {
      add_shortest(banned, sample.lane, first_bit, edges, text, start, edit matches)
    }
  }

  matches.sort_by(found => (found.word, found.start))
  matches
}

// Where the longest match from a start ends, and where the longest partial one does, or else 0.
pub data Reach { end: Size = 0, partial_end: Size = 0 }

pub fn Trace.new() -> Trace {
  claim result.at == 0

  Trace { at: 0 }
}

// How far those words reach from `start`. A trace has to be given one lane's starts in order, and
// it leaves out what an earlier one has reached by the same way.
pub fn Trace.reach(
  edit self,
  lane: Lane,
  first_bits: u64,
  max_separators: Size,
  edges: Edges,
  text: Str,
  start: Size,
  alphabet: Alphabet,
) -> Reach {
  proved require lane.is_for(alphabet) and text.is_boundary(@at) and text.is_boundary(start)
  claim text.is_boundary(@at)
  claim never panics
  claim terminates

  (first, after_first) = alphabet.next(text, start)
  while @others != 0 and @at < after_first { _ = @step(lane, max_separators, text, alphabet) }
  if @others == 0 { self = Trace { at: after_first } }

  var ahead = Trace { ..self, own: lane.letters[first] & first_bits & ~@others }, reach = Reach {}
  @others |= ahead.own
  var symbol = first
  while ahead.own != 0 {
    decreases text.size - ahead.at

    reach.partial_end = ahead.at
    ended = ahead.own & lane.last_bits & lane.letters[symbol]
    if ended != 0 and edges.may_end(text, ahead.at, alphabet) { reach.end = ahead.at }
    if ahead.at == text.size { break }
    symbol = ahead.step(lane, max_separators, text, alphabet)
  }

  reach
}
