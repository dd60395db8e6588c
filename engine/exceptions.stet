// The allowed words, and which banned words each one excuses.

import ./alphabet { Alphabet, other }
import ./classes { members }
import ./lanes { Lane, Word }
import ./lexicon { Lexicon }
import ./locate { Locator, Match, are_ordered }
import ./matching { is_inside }
import ./running { run_of }
import ./verbatim { Verbatim }

part proofs/exceptions

// A bit for each letter. Past the 32nd, letters share them.
type LetterSet = u32

// An allowed word. `last_bit` is that of its last letter, counting through all the lanes.
data Excuser { letters: LetterSet, last_bit: u32 }

pub type Exceptions {
  pub readonly words: Lexicon,

  // The words that excuse banned word n are `excusers[starts[n]..starts[n + 1]]`, in order.
  excusers: List<Excuser>,
  starts: List<u32>,

  // For each symbol, the letters that it stands for.
  letters_of: List<LetterSet>,
}
  claim every excuser in @excusers { excuser.last_bit / 64 < @words.lanes.size }
  claim every n in 1..@starts.size { @starts[n - 1] <= @starts[n] <= @excusers.size }

pub spec fn Exceptions.are_for(self, banned: Locator) -> Bool {
  @starts.size == banned.words.word_count + 1
    and @letters_of.size == banned.alphabet.size
    and @words.is_for(banned.alphabet)
    and @words.is_complete(banned.alphabet, banned.classes)
    and @words.max_separators == 0
}

// Whether a match is wholly inside one of the words.
pub spec fn Exceptions.cover(self, found: Match, text: Str, alphabet: Alphabet) -> Bool {
  @span(found.start, found.end, text, alphabet)
}

pub spec fn Exceptions.span(self, start: Int, end: Int, text: Str, alphabet: Alphabet) -> Bool {
  (first, last) = (alphabet.index(text, start), alphabet.index(text, end) - 1)
  is_inside(@words.words, alphabet.symbols(text), first, last, alphabet)
}

// Whether `kept` is some of `all`, in order, and the words cover the rest.
pub spec fn Exceptions.leave(
  self,
  kept: [Match],
  all: [Match],
  text: Str,
  alphabet: Alphabet,
) -> Bool {
  are_ordered(kept)
    and (every found in kept { all.has(found) })
    and every found in all { kept.has(found) or @cover(found, text, alphabet) }
}

// An allowed word, and the banned words that it excuses.
pub data Excuse { word: Word, banned: List<Size> }

// An allowed word only excuses the banned words that are found in its own spelling. Otherwise
// "bob", when stretched, would excuse "boob". One that has none is left out, and the rest are
// sorted.
pub fn find_excuses(spellings: [Text], words: [Word], banned: Locator) -> List<Excuse> {
  claim every excuse in result { words.has(excuse.word) }

  no_words = Verbatim.new([], [], banned.alphabet)
  var excuses = List<Excuse>()
  for index in words.sorted_indexes((a, b) => a < b) {
    invariant every excuse in excuses { words.has(excuse.word) }

    var inside = banned.shortest_matches(spellings[index], no_words).map(found => found.word)
    inside.dedup()
    if not inside.is_empty() { excuses.push(Excuse { word: words[index], banned: inside }) }
  }

  excuses
}

pub fn Exceptions.new(excuses: [Excuse], banned: Locator) -> Exceptions {
  claim result.are_for(banned) and result.words.words == excuses.map(excuse => excuse.word)

  // Separators never come between an allowed word's letters, or "bass" would excuse "dumb-ass".
  words = Lexicon.new(excuses.map(excuse => excuse.word), 0, banned.alphabet, banned.classes)
  var groups = List.filled(banned.words.word_count, List<Excuser>())
  for lane in 0..words.lanes.size {
    invariant groups.size == banned.words.word_count and are_in_lanes(groups, words.lanes.size)

    for bit in members(words.lanes[lane].last_bits) {
      invariant _rest.are_in(words.lanes[lane].last_bits)
      invariant groups.size == banned.words.word_count and are_in_lanes(groups, words.lanes.size)

      excuse = excuses[words.lanes[lane].word_at(bit)]
      var excuser = Excuser { letters: 0, last_bit: u32(64 * lane + bit) }
      for letter in excuse.word { excuser.letters |= letter_bit(letter) }
      for word in excuse.banned {
        invariant groups.size == banned.words.word_count and are_in_lanes(groups, words.lanes.size)

        groups[word].push(excuser)
      }
    }
  }

  var excusers = List<Excuser>(), starts = List.filled(groups.size + 1, u32(0))
  for word, group in groups {
    invariant starts.size == groups.size + 1 and starts[word] == excusers.size
    invariant every n in 1..word + 1 { starts[n - 1] <= starts[n] <= excusers.size }
    invariant every excuser in excusers { excuser.last_bit / 64 < words.lanes.size }

    excusers.extend(group)
    starts[word + 1] = u32(excusers.size)
  }

  var letters_of = List.filled(banned.alphabet.size, u32(0))
  for letter, symbols in banned.alphabet.stand_ins {
    for symbol in symbols { letters_of[symbol] |= letter_bit(letter) }
  }

  excusers.shrink_to_fit()
  Exceptions { words, excusers, starts, letters_of }
}

spec fn are_in_lanes(groups: [List<Excuser>], lane_count: Int) -> Bool {
  every group in groups {
    every excuser in group { excuser.last_bit / 64 < lane_count }
  }
}

fn letter_bit(letter: Size) -> LetterSet { u32(1) << (letter % 32) }

// Removes each match that's wholly inside one allowed word. The matches have to be ordered by word,
// and then by start.
pub fn Exceptions.remove_excused(self, text: Str, banned: Locator, edit matches: List<Match>) {
  proved require @are_for(banned) and banned.are_valid(matches, text) and are_ordered(matches)
  claim @leave(matches, old matches, text, banned.alphabet)
  claim never panics
  claim terminates

  nearby = @letters_near(text, matches, banned.alphabet)
  var kept = 0, from = 0
  while from < matches.size {
    invariant 0 <= kept <= from <= matches.size and matches.size == old matches.size
    invariant matches[from..] == (old matches)[from..]
    invariant @leave(matches[..kept], (old matches)[..from], text, banned.alphabet)

    var to = from + 1
    while to < matches.size and matches[to].word == matches[from].word {
      invariant every index in from..to { matches[index].word == matches[from].word }

      to += 1
    }

    spec earlier = matches[..kept]
    prove matches[from..to] == (old matches)[from..to]
    count = @keep_unexcused(text, nearby, banned, edit matches[from..to])
    spec group = matches[from..from + count]
    for index in 0..count {
      invariant matches.size == old matches.size and matches[to..] == (old matches)[to..]
      invariant matches[..kept + index] == earlier + group[..index]
      invariant every later in index..count { matches[from + later] == group[later] }

      matches[kept + index] = matches[from + index]
    }

    proof @leave_both(earlier, group, old matches, from, to, text, banned.alphabet)
    kept += count

    from = to
  }

  matches.truncate(kept)
}

// The letters that an allowed word could be made of, if it's to cover any of the matches.
inline fn Exceptions.letters_near(
  self,
  text: Str,
  matches: [Match],
  alphabet: Alphabet,
) -> LetterSet {
  proved require @letters_of.size == alphabet.size and every found in matches { found.is_in(text) }
  claim never panics
  claim terminates

  var first = text.size, last = 0, letters: LetterSet = 0
  for found in matches {
    invariant text.is_boundary(first) and last <= text.size

    (first, last) = (min(first, found.start), max(last, found.start))
  }

  var at = alphabet.start_of_word(text, first)
  loop {
    invariant text.is_boundary(at)
    decreases text.size - at

    (symbol, after) = alphabet.next(text, at)
    if symbol == other and at >= last { return letters }
    letters |= @letters_of[symbol]
    at = after
  }
}

// Moves those of one word's matches that aren't excused to the front, and returns how many they
// are.
inline fn Exceptions.keep_unexcused(
  self,
  text: Str,
  nearby: LetterSet,
  banned: Locator,
  edit matches: [Match],
) -> Size {
  proved require @are_for(banned) and banned.are_valid(matches, text) and matches.size > 0
  proved require are_ordered(matches) and every found in matches { found.word == matches[0].word }
  claim result <= matches.size and @leave(matches[..result], old matches, text, banned.alphabet)
  claim never panics
  claim terminates

  word = matches[0].word
  var left = matches.size, excusers = @excusers[@starts[word]..@starts[word + 1]]
  while left > 0 and excusers.find_where(excuser => excuser.letters & ~nearby == 0) is some(index) {
    invariant left <= matches.size and @leave(matches[..left], old matches, text, banned.alphabet)
    invariant every excuser in excusers { excuser.last_bit / 64 < @words.lanes.size }
    decreases excusers.size

    // The others that are in its lane are run with it.
    number = excusers[index].last_bit / 64
    lane = @words.lanes[number]
    var word_bits = u64(0)
    excusers = excusers[index..]
    spec count = excusers.size
    while excusers.first() is some(excuser) and excuser.last_bit / 64 == number {
      invariant every other_one in excusers { other_one.last_bit / 64 < @words.lanes.size }
      invariant excusers.size < count
        or (excusers.size == count and excusers[0].last_bit / 64 == number)

      word_bits |= lane.word_bits(excuser.last_bit % 64)
      excusers = excusers[1..]
    }

    left = @keep_uncovered(number, word_bits, text, banned, edit matches[..left])
  }

  left
}

// Does the same for some of the words in one lane. It passes over the text about once, however many
// matches there are.
inline fn Exceptions.keep_uncovered(
  self,
  number: Size,
  word_bits: u64,
  text: Str,
  banned: Locator,
  edit matches: [Match],
) -> Size {
  proved require @are_for(banned) and number < @words.lanes.size
  proved require banned.are_valid(matches, text) and are_ordered(matches)
  proved require every found in matches { found.word == matches[0].word }
  claim result <= matches.size and @leave(matches[..result], old matches, text, banned.alphabet)
  claim never panics
  claim terminates

  (lane, alphabet) = (@words.lanes[number], banned.alphabet)
  var last_end = 0
  for index, found in matches {
    invariant every done in 0..index { matches[done].end <= last_end }

    last_end = max(last_end, found.end)
  }

  spec all = matches[..]
  spec run = run_of(@words, number, text, alphabet)
  proof @words.has_lanes(alphabet, banned.classes)
  proof alphabet.keeps_order(text, 0, 0)

  // `live` has the partial matches at `at`. `reach` is the furthest end of the words that start
  // before there.
  var kept = 0, at = 0, live = u64(0), reach = 0
  spec var latest = 0
  for index in 0..matches.size {
    invariant 0 <= kept <= index and text.is_boundary(at) and text.is_boundary(reach)
    invariant matches.size == all.size and matches[index..] == all[index..]
    invariant @leave(matches[..kept], all[..index], text, alphabet)
    invariant 0 <= latest <= text.size
      and every later in index..all.size { latest <= all[later].start }
    invariant alphabet.index(text, at) <= alphabet.index(text, latest) + 1
    invariant run.are_real(live, 0, alphabet.index(text, latest), alphabet.index(text, at) - 1)
    invariant reach == 0 or @span(latest, reach, text, alphabet)

    found = matches[index]
    spec first = alphabet.index(text, found.start)
    proof {
      alphabet.keeps_order(text, latest, found.start)
      run.fewer_are_real(
        live,
        live,
        0,
        alphabet.index(text, latest),
        first,
        alphabet.index(text, at) - 1,
      )
      @span_less(latest, reach, found.start, reach, text, alphabet)
    }

    spec latest = found.start

    // None of the words comes from before a symbol that none of them has.
    var from = found.start
    while from > at {
      invariant text.is_boundary(from) and text.is_boundary(at) and from <= found.start
      invariant alphabet.index(text, at) <= first + 1
        and run.are_real(live, 0, first, alphabet.index(text, at) - 1)
      decreases max(from - at, 0)

      (symbol, before) = alphabet.previous(text, from)
      proof alphabet.keeps_order(text, from, found.start)
      if lane.letters[symbol] & word_bits == 0 { (at, live) = (from, 0) } else { from = before }
    }

    // `known` has those that were followed to their ends for an earlier match.
    var known = live
    while at <= found.start {
      invariant text.is_boundary(at)
      invariant alphabet.index(text, at) <= first + 1
        and run.are_real(live, 0, first, alphabet.index(text, at) - 1)
      decreases text.size - at

      (symbol, after) = alphabet.next(text, at)
      proof alphabet.keeps_order(text, at, found.start)
      proof run.steps_plainly(live, first, alphabet.index(text, at), true)
      (at, live, known) = (after, lane.advance(live, symbol), lane.follow(known, symbol))
    }

    var fresh = live & word_bits & ~known, ahead = at
    proof run.fewer_are_real(live, fresh, 0, first, first, alphabet.index(text, at) - 1)
    while fresh != 0 {
      invariant text.is_boundary(ahead)
        and run.are_real(fresh, 0, first, alphabet.index(text, ahead) - 1)
      invariant text.is_boundary(reach)
        and (reach == 0 or @span(found.start, reach, text, alphabet))
      decreases text.size - ahead + Int(fresh != 0)

      if fresh & lane.last_bits != 0 {
        proof run.ends_plainly(fresh, first, alphabet.index(text, ahead) - 1)
        reach = max(reach, ahead)
      }

      if reach >= last_end {
        prove every later in index..all.size { @cover(all[later], text, alphabet) } by {
          @span_less(found.start, reach, all[later].start, all[later].end, text, alphabet)
        }

        return kept
      }

      (symbol, after) = alphabet.next(text, ahead)
      spec place = alphabet.index(text, ahead)
      spec followed = lane.follow(fresh, symbol)
      proof run.steps_plainly(fresh, first, place, false)
      (ahead, known) = (after, lane.follow(known, symbol))
      fresh = lane.follow(fresh, symbol) & ~known
      proof run.fewer_are_real(followed, fresh, 0, first, first, place)
    }

    proof if found.end <= reach {
      @span_less(found.start, reach, found.start, found.end, text, alphabet)
    }

    spec earlier = matches[..kept]
    matches[kept] = found
    kept += Int(found.end > reach)
    proof @leave_both(
      earlier,
      if found.end > reach { [found] } else { [] },
      all,
      index,
      index + 1,
      text,
      alphabet,
    )
    prove matches[..kept] == earlier + if found.end > reach { [found] } else { [] }
  }

  kept
}
