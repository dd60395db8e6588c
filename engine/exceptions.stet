// Drops the matches that are inside an allowed word, whatever that word's ties.
//
// This is what most filters use, so it runs a whole lane of allowed words at once, and it's proved
// to drop just what it should. Both rely on there being no edges to keep to, in the allowed words
// or in the matches. Where there are, sparing.stet does the job.

import ./allowances { Allowance }
import ./alphabet { Alphabet, Letter, Symbol, nth, other }
import ./classes { members }
import ./covering { reaches_past }
import ./lanes { Lane, Word }
import ./lexicon { Lexicon }
import ./locate { Locator, Match, are_ordered }
import ./matching { is_inside }
import ./running { Run, run_of }

part proofs/exceptions

// A bit for each letter. Past the 32nd, letters share them.
type LetterSet = u32

// Where an allowance is in the lanes. `last_bit` is that of its last letter, counting through all
// of them.
data Excuser { letters: LetterSet, last_bit: u32 }

pub type Exceptions {
  // The allowances' words, and then any others that a text mustn't be cut inside.
  pub readonly words: Lexicon,
  pub readonly allowances: ProofOnly<List<Allowance>>,

  // The words that excuse banned word n are `excusers[starts[n]..starts[n + 1]]`, in order.
  excusers: List<Excuser>,
  starts: List<u32>,

  // For each symbol, the letters that it stands for.
  letters_of: List<LetterSet>,
}
  claim every excuser in @excusers { excuser.is_in(@words) }
  claim @allowances.size <= @words.words.size
    and every word, allowance in @allowances { @words.words[word] == allowance.word }
  claim lists_excusers(@excusers, @starts, @allowances, @words)
  claim every n in 1..@starts.size { @starts[n - 1] <= @starts[n] <= @excusers.size }

pub spec fn Exceptions.are_for(self, banned: Locator) -> Bool {
  @starts.size == banned.words.word_count + 1
    and @letters_of.size == banned.alphabet.size
    and @words.is_for(banned.alphabet)
    and @words.is_complete(banned.alphabet, banned.classes)
    and @words.kind == :allowed
    and @words.max_separators == 0
    and has_all_letters(@letters_of, banned.alphabet, banned.alphabet.stand_ins.size)
}

// Whether a match is wholly inside one of the words.
pub spec fn Exceptions.cover(self, found: Match, text: Str, alphabet: Alphabet) -> Bool {
  @span(found.start, found.end, text, alphabet)
}

pub spec fn Exceptions.span(self, start: Int, end: Int, text: Str, alphabet: Alphabet) -> Bool {
  (first, last) = (alphabet.index(text, start), alphabet.index(text, end) - 1)
  is_inside(@words.words, alphabet.symbols(text), first, last, alphabet)
}

// Whether it's wholly inside one that excuses its word.
pub spec fn Exceptions.excuse(self, found: Match, text: Str, alphabet: Alphabet) -> Bool {
  (first, last) = (alphabet.index(text, found.start), alphabet.index(text, found.end) - 1)
  any word, allowance in @allowances {
    allowance.banned.has(found.word)
      and @words.search(word, alphabet.symbols(text), alphabet).has_match_around(first, last)
  }
}

// Whether `kept` is some of `all`, in order, and the words cover the rest.
pub spec fn Exceptions.leave(
  self,
  kept: [Match],
  all: [Match],
  text: Str,
  alphabet: Alphabet,
) -> Bool {
  are_ordered(kept)
    and (every found in kept { all.has(found) })
    and every found in all { kept.has(found) or @cover(found, text, alphabet) }
}

// The cutter shares the lexicon, so that also gets the `uncut` words, which spare only spaced
// matches.
pub fn Exceptions.new(allowances: [Allowance], banned: Locator, uncut: [Word] = []) -> Exceptions {
  claim result.are_for(banned) and result.allowances == allowances
  claim result.words.words == allowances.map(allowance => allowance.word) + uncut

  var listed = allowances.map(allowance => allowance.word)
  listed.extend(uncut)

  // Separators never come between an allowed word's letters, or "bass" would excuse "dumb-ass".
  words = Lexicon.new(listed, :allowed, 0, banned.alphabet, banned.classes)
  groups = group_by_banned(allowances, excusers_of(listed, words), banned.words.word_count)

  var excusers = List<Excuser>(), starts = List.filled(groups.size + 1, u32(0))
  for word, group in groups {
    invariant starts.size == groups.size + 1 and starts[word] == excusers.size
    invariant every n in 0..word {
      starts[n] <= starts[n + 1] <= excusers.size
        and excusers[starts[n]..starts[n + 1]] == groups[n]
    }

    invariant every excuser in excusers { excuser.is_in(words) }

    excusers.extend(group)
    starts[word + 1] = u32(excusers.size)
  }

  excusers.shrink_to_fit()
  Exceptions {
    words,
    allowances: proof_only(allowances),
    excusers,
    starts,
    letters_of: letters_of(banned.alphabet),
  }
}

// The excuser of each of the lexicon's words.
fn excusers_of(listed: [Word], words: Lexicon) -> List<Excuser> {
  proved require words.words == listed
  proved require every word in 0..listed.size {
    any lane in words.lanes { lane.has_number(word) }
  }

  claim result.size == listed.size
    and every word in 0..listed.size { result[word].is_for(word, words) }

  var excusers = List.filled(listed.size, Excuser { letters: 0, last_bit: 0 })
  for number, lane in words.lanes {
    invariant excusers.size == listed.size and every word in 0..listed.size {
      every done in 0..number {
        if words.lanes[done].has_number(word) { excusers[word].is_for(word, words) }
      }
    }

    spec before = excusers
    for bit in members(lane.last_bits) {
      invariant _rest.are_in(lane.last_bits) and excusers.size == listed.size
      invariant every word in 0..listed.size {
        is_done = any done in 0..64 {
          has_bit(lane.last_bits, done)
            and not has_bit(_rest.rest, done)
            and lane.word_number(done) == word
        }

        if is_done or before[word].is_for(word, words) { excusers[word].is_for(word, words) }
      }

      word = lane.word_at(bit)
      excusers[word] = Excuser {
        letters: letters_in(listed[word]),
        last_bit: u32(64 * number + bit),
      }
    }
  }

  excusers
}

// For each banned word, the excusers of the words that excuse it.
fn group_by_banned(
  allowances: [Allowance],
  excusers: [Excuser],
  banned_count: Size,
) -> List<List<Excuser>> {
  proved require excusers.size >= allowances.size
  claim result.size == banned_count and are_grouped(result, allowances, excusers, allowances.size)

  var groups = List.filled(banned_count, List<Excuser>())
  for index, allowance in allowances {
    for word in allowance.banned { groups[word].push(excusers[index]) }
  }

  groups
}

fn letters_in(word: Word) -> LetterSet {
  claim has_only_letters(result, word)

  var letters: LetterSet = 0
  for letter in word { letters |= letter_bit(letter) }

  letters
}

fn letters_of(alphabet: Alphabet) -> List<LetterSet> {
  claim result.size == alphabet.size and has_all_letters(result, alphabet, alphabet.stand_ins.size)

  var sets = List.filled(alphabet.size, u32(0))
  for letter, symbols in alphabet.stand_ins {
    for index, symbol in symbols {
      invariant every done in symbols[..index] { has_bit(sets[done], letter % 32) }

      sets[symbol] |= letter_bit(letter)
    }
  }

  sets
}

fn letter_bit(letter: Size) -> LetterSet {
  claim every bit in 0..32 { has_bit(result, bit) == (bit == letter % 32) }

  u32(1) << (letter % 32)
}

// Removes each match that's wholly inside one allowed word. The matches have to be ordered by word,
// and then by start.
pub fn Exceptions.remove_excused(self, text: Str, banned: Locator, edit matches: List<Match>) {
  proved require @are_for(banned) and banned.are_valid(matches, text)
  proved require banned.are_shortest(matches, text) and are_ordered(matches)
  claim @leave(matches, old matches, text, banned.alphabet)
  claim every found in matches { not @excuse(found, text, banned.alphabet) }
  claim never panics
  claim terminates

  nearby = @letters_near(text, matches, banned.alphabet)
  var kept = 0, from = 0
  while from < matches.size {
    invariant 0 <= kept <= from <= matches.size and matches.size == old matches.size
    invariant matches[from..] == (old matches)[from..]

    var to = from + 1
    while to < matches.size and matches[to].word == matches[from].word { to += 1 }

    spec earlier = matches[..kept]
    count = @keep_unexcused(text, nearby, banned, edit matches[from..to])
    spec group = matches[from..from + count]
    for index in 0..count {
      invariant matches[..kept + index] == earlier + group[..index]

      matches[kept + index] = matches[from + index]
    }

    proof @leave_both(earlier, group, old matches, from, to, text, banned.alphabet)
    kept += count

    from = to
  }

  matches.truncate(kept)
}

// The letters that an allowed word could be made of, if it's to cover any of the matches.
inline fn Exceptions.letters_near(
  self,
  text: Str,
  matches: [Match],
  alphabet: Alphabet,
) -> LetterSet {
  spec symbols = alphabet.symbols(text)

  proved require @letters_of.size == alphabet.size and every found in matches { found.is_in(text) }
  claim every found in matches {
    @are_near(result, symbols, alphabet.index(text, found.start))
  }

  claim never panics
  claim terminates

  var first = text.size, last = 0, letters: LetterSet = 0
  for index, found in matches {
    invariant text.is_boundary(first) and 0 <= last <= text.size
    invariant every done in 0..index { first <= matches[done].start <= last }

    (first, last) = (min(first, found.start), max(last, found.start))
  }

  var at = alphabet.start_of_word(text, first)
  spec word_start = at
  loop {
    invariant @are_among(
      letters,
      symbols,
      alphabet.index(text, word_start),
      alphabet.index(text, at),
    )
    decreases text.size - at

    (symbol, after) = alphabet.next(text, at)
    if symbol == other and at >= last {
      prove every found in matches {
        alphabet.index(text, word_start)
          <= alphabet.index(text, found.start)
          <= alphabet.index(text, at)
      } by {
        alphabet.keeps_order(text, word_start, found.start)
        alphabet.keeps_order(text, found.start, at)
      }

      proof alphabet.keeps_order(text, at, at)
      return letters
    }

    letters |= @letters_of[symbol]
    at = after
  }
}

// Moves those of one word's matches that aren't excused to the front, and returns how many they
// are.
inline fn Exceptions.keep_unexcused(
  self,
  text: Str,
  nearby: LetterSet,
  banned: Locator,
  edit matches: [Match],
) -> Size {
  spec alphabet = banned.alphabet

  proved require @are_for(banned) and matches.size > 0
  proved require banned.are_valid(matches, text) and banned.are_shortest(matches, text)
  proved require are_ordered(matches) and every found in matches { found.word == matches[0].word }
  proved require every found in matches {
    @are_near(nearby, alphabet.symbols(text), alphabet.index(text, found.start))
  }

  claim result <= matches.size and @leave(matches[..result], old matches, text, alphabet)
  claim every found in matches[..result] { not @excuse(found, text, alphabet) }
  claim never panics
  claim terminates

  word = matches[0].word
  excusers = @excusers[@starts[word]..@starts[word + 1]]
  var left = matches.size, next = 0
  while left > 0 and next < excusers.size {
    invariant 0 <= next <= excusers.size and left <= matches.size
    invariant @leave(matches[..left], old matches, text, alphabet)
    invariant every found in matches[..left] {
      every done in 0..next { not @is_around(excusers[done], found, text, alphabet) }
    }

    decreases excusers.size - next

    if excusers[next].letters & ~nearby != 0 {
      prove every found in matches[..left] {
        not @is_around(excusers[next], found, text, alphabet)
      } by {
        @needs_letters(excusers[next], nearby, found, text, banned)
      }

      next += 1
      continue
    }

    // The others that are in its lane are run with it.
    number = excusers[next].last_bit / 64
    spec run = run_of(@words, number, text, alphabet)
    spec from = next
    var word_bits = u64(0)
    while next < excusers.size and excusers[next].last_bit / 64 == number {
      invariant from <= next <= excusers.size and every done in from..next {
        excusers[done].last_bit / 64 == number
          and covering.is_selected(run, word_bits, excusers[done].last_bit % 64)
      }

      proof @selects(excusers[next], text, banned)
      word_bits |= @words.lanes[number].word_bits(excusers[next].last_bit % 64)
      next += 1
    }

    left = @keep_uncovered(number, word_bits, text, banned, edit matches[..left])
  }

  proof unfold lists_excusers(@excusers, @starts, @allowances, @words)
  left
}

// Does the same for some of the words in one lane. It passes over the text about once, however many
// matches there are.
inline fn Exceptions.keep_uncovered(
  self,
  number: Size,
  word_bits: u64,
  text: Str,
  banned: Locator,
  edit matches: [Match],
) -> Size {
  spec run = run_of(@words, number, text, banned.alphabet)

  proved require @are_for(banned) and number < @words.lanes.size
  proved require banned.are_valid(matches, text) and banned.are_shortest(matches, text)
  proved require are_ordered(matches) and every found in matches { found.word == matches[0].word }
  claim result <= matches.size and @leave(matches[..result], old matches, text, banned.alphabet)
  claim every found in matches[..result] { is_uncovered(found, run, word_bits, text) }
  claim never panics
  claim terminates

  var last_end: Size = 0
  for index, found in matches {
    invariant every done in 0..index { matches[done].end <= last_end }

    last_end = max(last_end, found.end)
  }

  spec all = matches[..]
  spec var latest = 0
  var kept = 0, sweep = Sweep {}
  proof sweep.begins(run, word_bits, text)
  for index in 0..matches.size {
    invariant 0 <= kept <= index and matches.size == all.size and matches[index..] == all[index..]
    invariant @leave(matches[..kept], all[..index], text, banned.alphabet)
    invariant sweep.reach == 0 or @span(latest, sweep.reach, text, banned.alphabet)

    found = matches[index]
    proof sweep.moves_on(latest, found.start, run, word_bits, text)
    proof @span_less(latest, sweep.reach, found.start, sweep.reach, text, banned.alphabet)
    spec latest = found.start
    known = @pass(number, word_bits, text, found.start, banned.alphabet, edit sweep)
    @follow_fresh(
      number,
      word_bits,
      known,
      text,
      found.start,
      last_end,
      banned.alphabet,
      edit sweep,
    )
    if sweep.reach >= last_end {
      prove every later in index..all.size { @cover(all[later], text, banned.alphabet) } by {
        @span_less(
          found.start,
          sweep.reach,
          all[later].start,
          all[later].end,
          text,
          banned.alphabet,
        )
      }

      return kept
    }

    spec earlier = matches[..kept]
    spec added = if found.end > sweep.reach { [found] } else { [] }
    matches[kept] = found
    kept += Int(found.end > sweep.reach)
    proof {
      if found.end > sweep.reach {
        sweep.stops_short_of(found, run, word_bits, text)
      } else {
        @span_less(found.start, sweep.reach, found.start, found.end, text, banned.alphabet)
      }

      @leave_both(earlier, added, all, index, index + 1, text, banned.alphabet)
    }
  }

  kept
}

// `live` has the partial matches at `at`. `reach` is the furthest end of the words that start
// before there.
data Sweep { at: Size = 0, live: u64 = 0, reach: Size = 0 }

// Moves a sweep past the symbol at `start`. Returns those of its partial matches that were followed
// to their ends for an earlier start.
inline fn Exceptions.pass(
  self,
  number: Size,
  word_bits: u64,
  text: Str,
  start: Size,
  alphabet: Alphabet,
  edit sweep: Sweep,
) -> u64 {
  spec run = run_of(@words, number, text, alphabet)
  spec first = alphabet.index(text, start)
  spec limit = alphabet.index(text, old sweep.reach)

  proved require number < @words.lanes.size
    and covering.is_plain(run)
    and alphabet.has_symbol_at(text, start)
  proved require sweep.is_at(start, run, word_bits, text) and sweep.has_reach(run, word_bits, text)
  claim sweep.is_at(start, run, word_bits, text) and alphabet.index(text, sweep.at) == first + 1
  claim sweep.reach == old sweep.reach and not reaches_past(run, word_bits, result, first, limit)
  claim never panics
  claim terminates

  lane = @words.lanes[number]

  // None of the words comes from before a symbol that none of them has.
  var from = start
  while from > sweep.at {
    decreases max(from - sweep.at, 0)

    (symbol, before) = alphabet.previous(text, from)
    if lane.letters[symbol] & word_bits == 0 {
      proof alphabet.keeps_order(text, from, start)
      proof covering.reaches_none(run, word_bits, alphabet.index(text, from) - 1)
      (sweep.at, sweep.live) = (from, 0)
    } else {
      from = before
    }
  }

  var known = sweep.live
  while sweep.at <= start {
    invariant sweep.is_at(start, run, word_bits, text) and sweep.reach == old sweep.reach
    invariant not reaches_past(run, word_bits, known, alphabet.index(text, sweep.at) - 1, limit)
    decreases text.size - sweep.at

    (symbol, after) = alphabet.next(text, sweep.at)
    proof {
      place = alphabet.index(text, sweep.at)
      alphabet.compares(text, sweep.at, start)
      alphabet.compares(text, start, text.size)
      run.steps_plainly(sweep.live, first, place, true)
      covering.advances(run, word_bits, sweep.live, place)
      covering.follows(run, word_bits, known, place, limit)
    }

    (sweep.at, sweep.live) = (after, lane.advance(sweep.live, symbol))
    known = lane.follow(known, symbol)
  }

  proof alphabet.compares(text, start, sweep.at)
  known
}

// Follows the other partial matches to their ends, or until one reaches `enough`.
inline fn Exceptions.follow_fresh(
  self,
  number: Size,
  word_bits: u64,
  first_known: u64,
  text: Str,
  start: Size,
  enough: Size,
  alphabet: Alphabet,
  edit sweep: Sweep,
) {
  spec run = run_of(@words, number, text, alphabet)
  spec first = alphabet.index(text, start)

  proved require number < @words.lanes.size and covering.is_plain(run) and @words.kind == :allowed
  proved require sweep.is_at(start, run, word_bits, text)
    and alphabet.index(text, sweep.at) == first + 1
  proved require not reaches_past(
    run,
    word_bits,
    first_known,
    first,
    alphabet.index(text, sweep.reach),
  )
  proved require sweep.reach == 0 or @span(start, sweep.reach, text, alphabet)
  claim sweep.at == old sweep.at and sweep.live == old sweep.live and text.is_boundary(sweep.reach)
  claim sweep.reach == 0 or @span(start, sweep.reach, text, alphabet)
  claim sweep.reach >= enough or sweep.has_reach(run, word_bits, text)
  claim never panics
  claim terminates

  lane = @words.lanes[number]
  var known = first_known, fresh = sweep.live & word_bits & ~known, ahead = sweep.at
  spec var place = first
  proof run.fewer_are_real(sweep.live, fresh, 0, first, first, first)
  proof starts_fresh(run, word_bits, sweep.live, known, first, alphabet.index(text, sweep.reach))
  while fresh != 0 {
    invariant text.is_boundary(ahead) and (fresh == 0 or alphabet.index(text, ahead) == place + 1)
    invariant run.are_real(fresh, 0, first, place)
    decreases text.size - ahead + Int(fresh != 0)

    spec limit_before = alphabet.index(text, sweep.reach)
    if fresh & lane.last_bits != 0 {
      proof run.ends_plainly(fresh, first, place)
      proof alphabet.compares(text, sweep.reach, ahead)
      sweep.reach = max(sweep.reach, ahead)
    }

    if sweep.reach >= enough { return }
    (symbol, after) = alphabet.next(text, ahead)
    spec place += 1
    proof {
      limit = alphabet.index(text, sweep.reach)
      covering.raises_limit(run, word_bits, known, place - 1, limit_before, limit)
      covering.follows(run, word_bits, known, place, limit)
      stays_fresh(
        run,
        word_bits,
        sweep.live,
        first,
        fresh,
        lane.follow(known, symbol),
        place,
        limit,
      )
      run.steps_plainly(fresh, first, place, false)
    }

    (ahead, known) = (after, lane.follow(known, symbol))
    fresh = lane.follow(fresh, symbol) & ~known
  }

  proof alphabet.compares(text, sweep.reach, sweep.reach)
}
