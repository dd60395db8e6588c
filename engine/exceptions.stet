// The allowed words, and which banned words each one excuses.

import ./alphabet { Alphabet, other }
import ./classes { members }
import ./covering { reaches_past }
import ./lanes { Lane, Word }
import ./lexicon { Lexicon }
import ./locate { Locator, Match, are_ordered }
import ./matching { is_inside }
import ./running { Run, run_of }
import ./verbatim { Verbatim }

part proofs/exceptions

// A bit for each letter. Past the 32nd, letters share them.
type LetterSet = u32

// An allowed word. `last_bit` is that of its last letter, counting through all the lanes.
data Excuser { letters: LetterSet, last_bit: u32 }

pub type Exceptions {
  pub readonly words: Lexicon,

  // The words that excuse banned word n are `excusers[starts[n]..starts[n + 1]]`, in order.
  excusers: List<Excuser>,
  starts: List<u32>,

  // For each symbol, the letters that it stands for.
  letters_of: List<LetterSet>,
}
  claim every excuser in @excusers { excuser.last_bit / 64 < @words.lanes.size }
  claim every n in 1..@starts.size { @starts[n - 1] <= @starts[n] <= @excusers.size }

pub spec fn Exceptions.are_for(self, banned: Locator) -> Bool {
  @starts.size == banned.words.word_count + 1
    and @letters_of.size == banned.alphabet.size
    and @words.is_for(banned.alphabet)
    and @words.is_complete(banned.alphabet, banned.classes)
    and @words.max_separators == 0
}

// Whether a match is wholly inside one of the words.
pub spec fn Exceptions.cover(self, found: Match, text: Str, alphabet: Alphabet) -> Bool {
  @span(found.start, found.end, text, alphabet)
}

pub spec fn Exceptions.span(self, start: Int, end: Int, text: Str, alphabet: Alphabet) -> Bool {
  (first, last) = (alphabet.index(text, start), alphabet.index(text, end) - 1)
  is_inside(@words.words, alphabet.symbols(text), first, last, alphabet)
}

// Whether `kept` is some of `all`, in order, and the words cover the rest.
pub spec fn Exceptions.leave(
  self,
  kept: [Match],
  all: [Match],
  text: Str,
  alphabet: Alphabet,
) -> Bool {
  are_ordered(kept)
    and (every found in kept { all.has(found) })
    and every found in all { kept.has(found) or @cover(found, text, alphabet) }
}

// An allowed word, and the banned words that it excuses.
pub data Excuse { word: Word, banned: List<Size> }

// An allowed word only excuses the banned words that are found in its own spelling. Otherwise
// "bob", when stretched, would excuse "boob". One that has none is left out, and the rest are
// sorted.
pub fn find_excuses(spellings: [Text], words: [Word], banned: Locator) -> List<Excuse> {
  claim every excuse in result { words.has(excuse.word) }

  no_words = Verbatim.new([], [], banned.alphabet)
  var excuses = List<Excuse>()
  for index in words.sorted_indexes((a, b) => a < b) {
    invariant every excuse in excuses { words.has(excuse.word) }

    var inside = banned.shortest_matches(spellings[index], no_words).map(found => found.word)
    inside.dedup()
    if not inside.is_empty() { excuses.push(Excuse { word: words[index], banned: inside }) }
  }

  excuses
}

pub fn Exceptions.new(excuses: [Excuse], banned: Locator) -> Exceptions {
  claim result.are_for(banned) and result.words.words == excuses.map(excuse => excuse.word)

  // Separators never come between an allowed word's letters, or "bass" would excuse "dumb-ass".
  words = Lexicon.new(excuses.map(excuse => excuse.word), 0, banned.alphabet, banned.classes)
  var groups = List.filled(banned.words.word_count, List<Excuser>())
  for lane in 0..words.lanes.size {
    invariant groups.size == banned.words.word_count and are_in_lanes(groups, words.lanes.size)

    for bit in members(words.lanes[lane].last_bits) {
      invariant _rest.are_in(words.lanes[lane].last_bits)
      invariant groups.size == banned.words.word_count and are_in_lanes(groups, words.lanes.size)

      excuse = excuses[words.lanes[lane].word_at(bit)]
      var excuser = Excuser { letters: 0, last_bit: u32(64 * lane + bit) }
      for letter in excuse.word { excuser.letters |= letter_bit(letter) }
      for word in excuse.banned {
        invariant groups.size == banned.words.word_count and are_in_lanes(groups, words.lanes.size)

        groups[word].push(excuser)
      }
    }
  }

  var excusers = List<Excuser>(), starts = List.filled(groups.size + 1, u32(0))
  for word, group in groups {
    invariant starts.size == groups.size + 1 and starts[word] == excusers.size
    invariant every n in 1..word + 1 { starts[n - 1] <= starts[n] <= excusers.size }
    invariant every excuser in excusers { excuser.last_bit / 64 < words.lanes.size }

    excusers.extend(group)
    starts[word + 1] = u32(excusers.size)
  }

  var letters_of = List.filled(banned.alphabet.size, u32(0))
  for letter, symbols in banned.alphabet.stand_ins {
    for symbol in symbols { letters_of[symbol] |= letter_bit(letter) }
  }

  excusers.shrink_to_fit()
  Exceptions { words, excusers, starts, letters_of }
}

spec fn are_in_lanes(groups: [List<Excuser>], lane_count: Int) -> Bool {
  every group in groups {
    every excuser in group { excuser.last_bit / 64 < lane_count }
  }
}

fn letter_bit(letter: Size) -> LetterSet { u32(1) << (letter % 32) }

// Removes each match that's wholly inside one allowed word. The matches have to be ordered by word,
// and then by start.
pub fn Exceptions.remove_excused(self, text: Str, banned: Locator, edit matches: List<Match>) {
  proved require @are_for(banned) and banned.are_valid(matches, text)
  proved require banned.are_shortest(matches, text) and are_ordered(matches)
  claim @leave(matches, old matches, text, banned.alphabet)
  claim never panics
  claim terminates

  nearby = @letters_near(text, matches, banned.alphabet)
  var kept = 0, from = 0
  while from < matches.size {
    invariant 0 <= kept <= from <= matches.size and matches.size == old matches.size
    invariant matches[from..] == (old matches)[from..]
    invariant @leave(matches[..kept], (old matches)[..from], text, banned.alphabet)

    var to = from + 1
    while to < matches.size and matches[to].word == matches[from].word {
      invariant every index in from..to { matches[index].word == matches[from].word }

      to += 1
    }

    spec earlier = matches[..kept]
    prove matches[from..to] == (old matches)[from..to]
    count = @keep_unexcused(text, nearby, banned, edit matches[from..to])
    spec group = matches[from..from + count]
    for index in 0..count {
      invariant matches.size == old matches.size and matches[to..] == (old matches)[to..]
      invariant matches[..kept + index] == earlier + group[..index]
      invariant every later in index..count { matches[from + later] == group[later] }

      matches[kept + index] = matches[from + index]
    }

    proof @leave_both(earlier, group, old matches, from, to, text, banned.alphabet)
    kept += count

    from = to
  }

  matches.truncate(kept)
}

// The letters that an allowed word could be made of, if it's to cover any of the matches.
inline fn Exceptions.letters_near(
  self,
  text: Str,
  matches: [Match],
  alphabet: Alphabet,
) -> LetterSet {
  proved require @letters_of.size == alphabet.size and every found in matches { found.is_in(text) }
  claim never panics
  claim terminates

  var first = text.size, last = 0, letters: LetterSet = 0
  for found in matches {
    invariant text.is_boundary(first) and last <= text.size

    (first, last) = (min(first, found.start), max(last, found.start))
  }

  var at = alphabet.start_of_word(text, first)
  loop {
    invariant text.is_boundary(at)
    decreases text.size - at

    (symbol, after) = alphabet.next(text, at)
    if symbol == other and at >= last { return letters }
    letters |= @letters_of[symbol]
    at = after
  }
}

// Moves those of one word's matches that aren't excused to the front, and returns how many they
// are.
inline fn Exceptions.keep_unexcused(
  self,
  text: Str,
  nearby: LetterSet,
  banned: Locator,
  edit matches: [Match],
) -> Size {
  proved require @are_for(banned) and banned.are_valid(matches, text) and matches.size > 0
  proved require banned.are_shortest(matches, text)
  proved require are_ordered(matches) and every found in matches { found.word == matches[0].word }
  claim result <= matches.size and @leave(matches[..result], old matches, text, banned.alphabet)
  claim never panics
  claim terminates

  word = matches[0].word
  var left = matches.size, excusers = @excusers[@starts[word]..@starts[word + 1]]
  while left > 0 and excusers.find_where(excuser => excuser.letters & ~nearby == 0) is some(index) {
    invariant left <= matches.size and @leave(matches[..left], old matches, text, banned.alphabet)
    invariant every excuser in excusers { excuser.last_bit / 64 < @words.lanes.size }
    decreases excusers.size

    // The others that are in its lane are run with it.
    number = excusers[index].last_bit / 64
    lane = @words.lanes[number]
    var word_bits = u64(0)
    excusers = excusers[index..]
    spec count = excusers.size
    while excusers.first() is some(excuser) and excuser.last_bit / 64 == number {
      invariant every other_one in excusers { other_one.last_bit / 64 < @words.lanes.size }
      invariant excusers.size < count
        or (excusers.size == count and excusers[0].last_bit / 64 == number)

      word_bits |= lane.word_bits(excuser.last_bit % 64)
      excusers = excusers[1..]
    }

    left = @keep_uncovered(number, word_bits, text, banned, edit matches[..left])
  }

  left
}

// Does the same for some of the words in one lane. It passes over the text about once, however many
// matches there are.
inline fn Exceptions.keep_uncovered(
  self,
  number: Size,
  word_bits: u64,
  text: Str,
  banned: Locator,
  edit matches: [Match],
) -> Size {
  spec run = run_of(@words, number, text, banned.alphabet)

  proved require @are_for(banned) and number < @words.lanes.size
  proved require banned.are_valid(matches, text) and banned.are_shortest(matches, text)
  proved require are_ordered(matches) and every found in matches { found.word == matches[0].word }
  claim result <= matches.size and @leave(matches[..result], old matches, text, banned.alphabet)
  claim every found in matches[..result] { is_uncovered(found, run, word_bits, text) }
  claim never panics
  claim terminates

  var last_end: Size = 0
  for index, found in matches {
    invariant every done in 0..index { matches[done].end <= last_end }

    last_end = max(last_end, found.end)
  }

  spec all = matches[..]
  spec var latest = 0
  var kept = 0, sweep = Sweep {}
  proof @words.has_lanes(banned.alphabet, banned.classes)
  proof sweep.begins(run, word_bits, text)
  for index in 0..matches.size {
    invariant 0 <= kept <= index and matches.size == all.size and matches[index..] == all[index..]
    invariant @leave(matches[..kept], all[..index], text, banned.alphabet)
    invariant every found in matches[..kept] { is_uncovered(found, run, word_bits, text) }
    invariant 0 <= latest <= text.size
      and every later in index..all.size { latest <= all[later].start }
    invariant sweep.is_at(latest, run, word_bits, text) and sweep.has_reach(run, word_bits, text)
    invariant sweep.reach == 0 or @span(latest, sweep.reach, text, banned.alphabet)

    found = matches[index]
    proof sweep.moves_on(latest, found.start, run, word_bits, text)
    proof @span_less(latest, sweep.reach, found.start, sweep.reach, text, banned.alphabet)
    spec latest = found.start
    known = @pass(number, word_bits, text, found.start, banned.alphabet, edit sweep)
    @follow_fresh(
      number,
      word_bits,
      known,
      text,
      found.start,
      last_end,
      banned.alphabet,
      edit sweep,
    )
    if sweep.reach >= last_end {
      prove every later in index..all.size { @cover(all[later], text, banned.alphabet) } by {
        @span_less(
          found.start,
          sweep.reach,
          all[later].start,
          all[later].end,
          text,
          banned.alphabet,
        )
      }

      return kept
    }

    spec earlier = matches[..kept]
    spec added = if found.end > sweep.reach { [found] } else { [] }
    matches[kept] = found
    kept += Int(found.end > sweep.reach)
    proof {
      if found.end > sweep.reach {
        sweep.stops_short_of(found, run, word_bits, text)
      } else {
        @span_less(found.start, sweep.reach, found.start, found.end, text, banned.alphabet)
      }

      @leave_both(earlier, added, all, index, index + 1, text, banned.alphabet)
      prove matches[..kept] == earlier + added
    }
  }

  kept
}

// `live` has the partial matches at `at`. `reach` is the furthest end of the words that start
// before there.
data Sweep { at: Size = 0, live: u64 = 0, reach: Size = 0 }

// Moves a sweep past the symbol at `start`. Returns those of its partial matches that were followed
// to their ends for an earlier start.
inline fn Exceptions.pass(
  self,
  number: Size,
  word_bits: u64,
  text: Str,
  start: Size,
  alphabet: Alphabet,
  edit sweep: Sweep,
) -> u64 {
  spec run = run_of(@words, number, text, alphabet)
  spec first = alphabet.index(text, start)
  spec limit = alphabet.index(text, old sweep.reach)

  proved require number < @words.lanes.size
    and covering.is_plain(run)
    and alphabet.has_symbol_at(text, start)
  proved require sweep.is_at(start, run, word_bits, text) and sweep.has_reach(run, word_bits, text)
  claim sweep.is_at(start, run, word_bits, text) and alphabet.index(text, sweep.at) == first + 1
  claim sweep.reach == old sweep.reach and not reaches_past(run, word_bits, result, first, limit)
  claim never panics
  claim terminates

  lane = @words.lanes[number]

  // None of the words comes from before a symbol that none of them has.
  var from = start
  while from > sweep.at {
    invariant text.is_boundary(from) and from <= start and sweep.reach == old sweep.reach
    invariant sweep.is_at(start, run, word_bits, text) and sweep.has_reach(run, word_bits, text)
    decreases max(from - sweep.at, 0)

    (symbol, before) = alphabet.previous(text, from)
    if lane.letters[symbol] & word_bits == 0 {
      proof alphabet.keeps_order(text, from, start)
      proof covering.reaches_none(run, word_bits, alphabet.index(text, from) - 1)
      (sweep.at, sweep.live) = (from, 0)
    } else {
      from = before
    }
  }

  var known = sweep.live
  while sweep.at <= start {
    invariant sweep.is_at(start, run, word_bits, text) and sweep.reach == old sweep.reach
    invariant not reaches_past(run, word_bits, known, alphabet.index(text, sweep.at) - 1, limit)
    decreases text.size - sweep.at

    (symbol, after) = alphabet.next(text, sweep.at)
    proof {
      place = alphabet.index(text, sweep.at)
      alphabet.compares(text, sweep.at, start)
      alphabet.compares(text, start, text.size)
      run.steps_plainly(sweep.live, first, place, true)
      covering.advances(run, word_bits, sweep.live, place)
      covering.follows(run, word_bits, known, place, limit)
    }

    (sweep.at, sweep.live) = (after, lane.advance(sweep.live, symbol))
    known = lane.follow(known, symbol)
  }

  proof alphabet.compares(text, start, sweep.at)
  known
}

// Follows the other partial matches to their ends, or until one reaches `enough`.
inline fn Exceptions.follow_fresh(
  self,
  number: Size,
  word_bits: u64,
  first_known: u64,
  text: Str,
  start: Size,
  enough: Size,
  alphabet: Alphabet,
  edit sweep: Sweep,
) {
  spec run = run_of(@words, number, text, alphabet)
  spec first = alphabet.index(text, start)

  proved require number < @words.lanes.size and covering.is_plain(run)
  proved require sweep.is_at(start, run, word_bits, text)
    and alphabet.index(text, sweep.at) == first + 1
  proved require not reaches_past(
    run,
    word_bits,
    first_known,
    first,
    alphabet.index(text, sweep.reach),
  )
  proved require sweep.reach == 0 or @span(start, sweep.reach, text, alphabet)
  claim sweep.at == old sweep.at and sweep.live == old sweep.live and text.is_boundary(sweep.reach)
  claim sweep.reach == 0 or @span(start, sweep.reach, text, alphabet)
  claim sweep.reach >= enough or sweep.has_reach(run, word_bits, text)
  claim never panics
  claim terminates

  lane = @words.lanes[number]
  var known = first_known, fresh = sweep.live & word_bits & ~known, ahead = sweep.at
  spec var place = first
  proof run.fewer_are_real(sweep.live, fresh, 0, first, first, first)
  proof starts_fresh(run, word_bits, sweep.live, known, first, alphabet.index(text, sweep.reach))
  while fresh != 0 {
    invariant text.is_boundary(ahead) and (fresh == 0 or alphabet.index(text, ahead) == place + 1)
    invariant text.is_boundary(sweep.reach)
      and (sweep.reach == 0 or @span(start, sweep.reach, text, alphabet))
    invariant run.are_real(fresh, 0, first, place)
    invariant not reaches_past(run, word_bits, known, place, alphabet.index(text, sweep.reach))
    invariant loses_none(
      run,
      word_bits,
      sweep.live,
      first,
      fresh,
      place,
      alphabet.index(text, sweep.reach),
    )
    decreases text.size - ahead + Int(fresh != 0)

    spec limit_before = alphabet.index(text, sweep.reach)
    if fresh & lane.last_bits != 0 {
      proof run.ends_plainly(fresh, first, place)
      proof alphabet.compares(text, sweep.reach, ahead)
      proof alphabet.compares(text, ahead, sweep.reach)
      sweep.reach = max(sweep.reach, ahead)
    }

    if sweep.reach >= enough { return }
    (symbol, after) = alphabet.next(text, ahead)
    spec place += 1
    proof {
      limit = alphabet.index(text, sweep.reach)
      covering.raises_limit(run, word_bits, known, place - 1, limit_before, limit)
      covering.follows(run, word_bits, known, place, limit)
      stays_fresh(
        run,
        word_bits,
        sweep.live,
        first,
        fresh,
        lane.follow(known, symbol),
        place,
        limit,
      )
      run.steps_plainly(fresh, first, place, false)
      followed = lane.follow(fresh, symbol)
      run.fewer_are_real(followed, followed & ~lane.follow(known, symbol), 0, first, first, place)
    }

    (ahead, known) = (after, lane.follow(known, symbol))
    fresh = lane.follow(fresh, symbol) & ~known
  }

  proof alphabet.compares(text, sweep.reach, sweep.reach)
}
