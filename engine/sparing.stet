// Drops the matches that are inside an allowed word, where that word's own match keeps its ties.
//
// exceptions.stet does this for the same allowances, but disregards ties. This is slower, since it
// traces one allowed word at a time, and what it spares is only tested. But it can also be given
// tied and spaced matches.

import ./allowances { Allowance }
import ./alphabet { Alphabet }
import ./classes { members }
import ./edges { Edges, Surroundings, Tie }
import ./lanes { Bit, Lane, pack }
import ./locate { Match }
import ./tracing { Trace }

// Where an allowance is in the lanes, and its tie.
data Sparer { lane: Size, last_bit: Bit, tie: Tie }

pub type Sparers { lanes: List<Lane>, by_banned_word: Map<Size, List<Sparer>> }
  claim every _, sparers in @by_banned_word {
    every sparer in sparers { sparer.lane < @lanes.size }
  }

pub spec fn Sparers.are_for(self, alphabet: Alphabet) -> Bool {
  every lane in @lanes { lane.is_for(alphabet) }
}

pub fn Sparers.new(allowances: [Allowance], alphabet: Alphabet) -> Sparers {
  claim result.are_for(alphabet)

  packed = pack(allowances.map(allowance => allowance.word), :allowed, alphabet)
  var by_banned_word = Map<Size, List<Sparer>>()
  for number, lane in packed {
    for last_bit in members(lane.last_bits) {
      invariant _rest.are_in(lane.last_bits)

      allowance = allowances[lane.word_at(last_bit)]
      sparer = Sparer { lane: number, last_bit, tie: allowance.tie }
      for word in allowance.banned { by_banned_word.get_or_insert(word, []).push(sparer) }
    }
  }

  Sparers { lanes: packed, by_banned_word }
}

// Removes the matches that are spared. They have to be ordered by word, and then by start.
pub fn Sparers.remove_spared(
  self,
  text: Str,
  around: Surroundings,
  alphabet: Alphabet,
  edit matches: List<Match>,
) {
  require matches.all(found => text.is_boundary(found.start) and text.is_boundary(found.end))
  proved require @are_for(alphabet) and every found in matches { found.is_in(text) }
  proved require locate.are_ordered(matches)
  claim locate.are_ordered(matches) and every found in matches { (old matches).has(found) }
  claim never panics
  claim terminates

  var is_spared = List.filled(matches.size, false), from = 0
  while from < matches.size {
    var to = from + 1
    while to < matches.size and matches[to].word == matches[from].word { to += 1 }
    if @by_banned_word.get(matches[from].word) is some(sparers) {
      for sparer in sparers {
        @mark_spared(sparer, matches[from..to], text, around, alphabet, edit is_spared[from..to])
      }
    }

    from = to
  }

  var kept = 0
  for index in 0..matches.size {
    invariant 0 <= kept <= index and matches.size == old matches.size
    invariant matches[index..] == (old matches)[index..] and locate.are_ordered(matches[..kept])

    if is_spared[index] { continue }
    matches[kept] = matches[index]
    kept += 1
  }

  matches.truncate(kept)
}

// Marks those of one word's matches that are inside an allowed word. It passes over the text about
// once, however many there are.
fn Sparers.mark_spared(
  self,
  sparer: Sparer,
  matches: [Match],
  text: Str,
  around: Surroundings,
  alphabet: Alphabet,
  edit is_spared: [Bool],
) {
  proved require @are_for(alphabet) and sparer.lane < @lanes.size
  proved require is_spared.size == matches.size and every found in matches { found.is_in(text) }
  claim never panics
  claim terminates

  (lane, edges) = (@lanes[sparer.lane], Edges { tie: sparer.tie, around })
  first_bit = u64(1) << lane.first_letter(sparer.last_bit)
  var trace = Trace.new(), done: Size = 0, reach: Size = 0
  for index, found in matches {
    invariant text.is_boundary(trace.at)

    // The word doesn't come from before a symbol that it lacks.
    var at = found.start
    while at > done {
      (symbol, before) = alphabet.previous(text, at)
      if lane.letters[symbol] & lane.word_bits(sparer.last_bit) == 0 { break }
      at = before
    }

    while at <= found.start {
      decreases text.size - at

      (symbol, after) = alphabet.next(text, at)
      if lane.letters[symbol] & first_bit != 0 and edges.may_start(text, at, alphabet) {
        reach = max(reach, trace.reach(lane, first_bit, 0, edges, text, at, alphabet).end)
      }

      at = after
    }

    done = at
    is_spared[index] |= found.end <= reach
  }
}
