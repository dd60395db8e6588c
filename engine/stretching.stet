// Finds how far a word runs on past its shortest match.
//
// That's usually over the repeats of its first and last letters. But if `1` is an i or an l, `k111`
// is "kill" already and may still go on to `k111ill`, so each reading of a match is followed.

import ./alphabet { Alphabet, Symbol, other }
import ./edges { Edges }
import ./lanes { Lane }
import ./locate { Locator, Match }

pub type Way = forward | backward

// Returns the next symbol, and the place on its far side.
inline fn Way.pass(self, text: Str, at: Size, alphabet: Alphabet) -> (Symbol, Size) {
  proved require text.is_boundary(at)

  if self is :forward { alphabet.next(text, at) } else { alphabet.previous(text, at) }
}

// Does the same as a mask grows. A symbol that it can't grow over is `other`.
inline fn Way.grow(self, edges: Edges, text: Str, at: Size, alphabet: Alphabet) -> (Symbol, Size) {
  proved require text.is_boundary(at)

  (symbol, next) = @pass(text, at, alphabet)
  (if edges.stop_growth(text, at, next) { other } else { symbol }, next)
}

inline fn Way.bytes_left(self, text: Str, at: Size) -> Int {
  if self is :forward { text.size - at } else { at }
}

// Reads one symbol as a letter.
inline fn Way.follow(self, lane: Lane, live: u64, symbol: Symbol) -> u64 {
  if self is :forward {
    lane.follow(live, symbol)
  } else {
    lane.retreat(live) & lane.letters[symbol]
  }
}

// Whether a match may stop at a place, when it's going this way.
inline fn Way.may_stop(self, edges: Edges, text: Str, at: Size, alphabet: Alphabet) -> Bool {
  proved require text.is_boundary(at)

  if self is :forward {
    edges.may_end(text, at, alphabet)
  } else {
    edges.may_start(text, at, alphabet)
  }
}

// The letters that the last `count` symbols that were passed stand for.
inline fn Way.latest_letters(
  self,
  lane: Lane,
  text: Str,
  at: Size,
  count: Size,
  alphabet: Alphabet,
) -> u64 {
  proved require lane.is_for(alphabet) and text.is_boundary(at)

  if self is :forward {
    lane.letters_before(text, at, count, alphabet)
  } else {
    lane.letters_after(text, at, count, alphabet)
  }
}

// A place in a text, and one of a word's letters as a bit of its lane.
data Edge { at: Size, letter: u64 }

// Where a match is entered, and where it's left.
inline fn Way.edges(self, found: Match, lane: Lane) -> (Edge, Edge) {
  first = Edge { at: found.start, letter: u64(1) << lane.first_letter(found.last_bit) }
  last = Edge { at: found.end, letter: u64(1) << found.last_bit }
  if self is :forward { (first, last) } else { (last, first) }
}

// The letters that a match's readings can have got to where it's left.
inline fn Way.read_across(self, found: Match, text: Str, banned: Locator) -> u64 {
  proved require found.is_in(text) and found.lane < banned.words.lanes.size
  claim never panics
  claim terminates

  (lane, max_separators) = (banned.words.lanes[found.lane], banned.words.max_separators)
  (near, far) = @edges(found, lane)
  var live = near.letter, at = @pass(text, near.at, banned.alphabet).1, separator_run = 0
  while @bytes_left(text, at) > @bytes_left(text, far.at) {
    invariant text.is_boundary(at) and separator_run <= text.size - @bytes_left(text, at)
    decreases @bytes_left(text, at)

    (symbol, next) = @pass(text, at, banned.alphabet)
    at = next
    followed = @follow(lane, live, symbol)
    if banned.alphabet.is_separator(symbol) {
      live |= followed
      separator_run += 1
      if separator_run > max_separators {
        live &= @latest_letters(lane, text, at, max_separators + 1, banned.alphabet)
      }
    } else {
      (live, separator_run) = (followed, 0)
    }
  }

  live
}

// Stretches shortest matches one way. It has to be given each word's in the order that it meets
// them.
//
// `live` has the readings of `word` at `at` that have been followed to their ends. They aren't
// followed again, so the time stays linear however many matches share a long run.
pub type Stretcher {
  pub readonly text: Str,
  pub readonly way: Way,
  word: Size = 0,
  at: Size = 0,
  live: u64 = 0,
}
  claim @text.is_boundary(@at)

pub inline fn Stretcher.new(text: Str, way: Way) -> Stretcher { Stretcher { text, way } }

// Returns the furthest place at which a reading of the match is the whole word and keeps to the
// edges, without passing any more separators. It may stop sooner if an earlier match has reached
// that far.
pub inline fn Stretcher.reach(edit self, found: Match, banned: Locator, edges: Edges) -> Size {
  proved require found.is_in(@text) and found.lane < banned.words.lanes.size
  claim @text == old @text and @way == old @way and @text.is_boundary(result)
  claim if @way is :forward { result >= found.end } else { result <= found.start }
  claim never panics
  claim terminates

  (lane, way, text) = (banned.words.lanes[found.lane], @way, @text)
  (_, far) = way.edges(found, lane)
  var known = if found.word == @word { @live } else { 0 }, at = @at
  while known != 0 and way.bytes_left(text, at) > way.bytes_left(text, far.at) {
    decreases way.bytes_left(text, at)

    (symbol, next) = way.grow(edges, text, at, banned.alphabet)
    (known, at) = (way.follow(lane, known, symbol), next)
  }

  var fresh = way.read_across(found, text, banned) & ~known, furthest = far.at
  (@word, @at, @live) = (found.word, far.at, known | fresh)
  at = far.at
  while fresh != 0 and way.bytes_left(text, at) > 0 {
    invariant way.bytes_left(text, at)
      <= way.bytes_left(text, furthest)
      <= way.bytes_left(text, far.at)
    decreases way.bytes_left(text, at)

    (symbol, next) = way.grow(edges, text, at, banned.alphabet)
    (known, at) = (way.follow(lane, known, symbol), next)
    fresh = way.follow(lane, fresh, symbol) & ~known
    if fresh & far.letter != 0 and way.may_stop(edges, text, at, banned.alphabet) { furthest = at }
  }

  furthest
}
