// Finds where a text can be cut so that its two sides can be masked separately.
//
// It walks back from the end, and moves the cut to the start of each match that crosses it. Tables
// settle most places, and elsewhere the lanes that could match are probed. One that a probe can't
// settle is woken, and runs backward for the rest of the walk.

import ./alphabet { Alphabet, LetterCount, Symbol, nth, other }
import ./backward { BackwardScan }
import ./beginnings { Beginnings }
import ./blocks { last_block }
import ./characters { Characters }
import ./classes { Class, has, members }
import ./lanes { Word }
import ./lexicon { Lexicon, Opening }
import ./locate { Locator }
import ./matching { Search }
import ./probe { Finding, probe }
import ./running { run_of }
import ./spans { Spans }
import ./utf8

part proofs/cutting

pub type Cutter {
  beginnings: Beginnings,

  // The class of each ASCII character.
  of_byte: [Class; 256],
}

// Whether no match from before a byte reaches over it, or is still going on where the text ends.
pub spec fn is_safe_cut(words: Lexicon, text: Str, cut: Int, alphabet: Alphabet) -> Bool {
  index = alphabet.index(text, cut)
  every first in 0..index {
    not words.is_crossed(alphabet.symbols(text), first, index, alphabet)
  }
}

// `locator` is the one for the banned words.
pub fn Cutter.new(banned: [Word], allowed: [Word], locator: Locator) -> Cutter {
  claim result.has_classes(locator)
    and result.has_words(banned, locator.words.max_separators, locator)
  claim result.has_words(allowed, 0, locator)

  (classes, max_separators) = (locator.classes, locator.words.max_separators)
  var cutter = Cutter { beginnings: Beginnings.new(), of_byte: [0; 256] }
  for byte in 0..128 {
    cutter.of_byte[byte] = classes.of_symbol[locator.alphabet.of_ascii(u8(byte))]
  }

  for index, word in banned {
    invariant cutter.has_words(banned[..index], max_separators, locator)

    cutter.beginnings.add(classes.spell(word), :banned, max_separators, classes)
  }

  for index, word in allowed {
    invariant cutter.has_words(banned, max_separators, locator)
      and cutter.has_words(allowed[..index], 0, locator)

    cutter.beginnings.add(classes.spell(word), :allowed, 0, classes)
  }

  cutter
}

// Returns the last place between two characters that no banned or allowed match crosses, whatever
// comes after the text.
pub inline fn Cutter.last_safe_cut(self, text: Str, banned: Locator, allowed: Lexicon) -> Size {
  proved require @is_for(banned, allowed)
  claim text.is_boundary(result) and is_safe_cut(banned.words, text, result, banned.alphabet)
  claim is_safe_cut(allowed, text, result, banned.alphabet)
  claim never panics
  claim terminates

  if text.is_empty() { return 0 }
  @cut_in_last_block(text, banned, allowed)
    else @cut_by_walking(text, text, Spans.new(), banned, allowed)
}

// Returns the cut if the last word is ordinary ASCII, and starts in the last eight bytes. It looks
// at all eight, since that's quicker than a branch that depends on the word's length.
fn Cutter.cut_in_last_block(self, text: Str, banned: Locator, allowed: Lexicon) -> Size? {
  require text.size > 0
  proved require @is_for(banned, allowed)
  claim if result is some(cut) {
    text.is_boundary(cut) and is_clear_from(0, cut, text, banned, allowed)
  }

  claim never panics
  claim terminates

  (opening, maybe, surely) = @look_up_last_block(text)
  proof @splits_block(opening, text)
  word_size = min(blocks.size_after_zero(opening.classes), text.size)
  if word_size == 8 { return none }

  // Other characters look like `other` here, so the word and the character before it have to be
  // ordinary. If there's no word, that's the last two.
  if not blocks.ends_in_ordinary(text, max(word_size, 1) + 1) { return none }

  proof @reads_last_word(text, word_size, opening, banned, allowed)
  in_word = (u32(1) << word_size) - 1
  held = ((surely & in_word) | 1).bit_width()
  doubtful = (maybe & in_word) >> held <<% held
  prove 1 <= held <= max(word_size, 1)
  prove every back in 0..64 {
    has_bit(doubtful, back) == (held <= back < word_size and has_bit(maybe, back))
  }

  var cut = text.size - held
  if doubtful != 0 {
    cut = try probe_in_last_block(text, cut, doubtful, opening, banned, allowed)
  }

  proof clears_last_word(text, word_size, cut, banned, allowed)

  // CR LF is one character.
  if text[cut] == '\n' { none } else { cut }
}

// Returns the opening of the last eight bytes, and where a match may start and surely does. In
// those, bit n is about the matches that start n bytes before the last.
inline fn Cutter.look_up_last_block(self, text: Str) -> (Opening, u32, u32) {
  require text.size > 0
  claim every place in 0..8 { result.0.byte(place) == @class_back(text, 7 - place) }

  claim every back in 0..8 { has_bit(result.1, back) == @may_begin_back(text, back) }
  claim never panics

  tail = last_block(text)
  var opening = Opening {}, maybe = u32(0), surely = u32(0)
  var second: Class = 0, third: Class = 0
  for back in 0..8 {
    invariant every place in 0..8 { opening.byte(place) == @class_back(text, back - 1 - place) }

    invariant second == @class_back(text, back - 1) and third == @class_back(text, back - 2)
    invariant every done in 0..back { has_bit(maybe, done) == @may_begin_back(text, done) }
    invariant maybe >> back == 0

    first = @of_byte[u8.wrap(tail >> (56 - 8 * back))]
    prove first == @class_back(text, back)
    (next, class) = @beginnings.look_up(back + 1, first, second, third)
    maybe |= u32(has(next.maybe, class)) << back
    if back < 3 { surely |= u32(has(next.surely, class)) << back }
    (opening, second, third) = (opening.after(first), first, second)
  }

  (opening, maybe, surely)
}

// Moves the cut to the start of each match that crosses it. Bit n of `doubtful` says that one may
// start n bytes before the last, and `opening` is that of the whole block. Returns none if a
// probe gives up, though a few ASCII letters shouldn't make it.
fn probe_in_last_block(
  text: Str,
  first_cut: Size,
  doubtful: u32,
  opening: Opening,
  banned: Locator,
  allowed: Lexicon,
) -> Size? {
  proved require is_ready(allowed, banned) and first_cut < text.size and text.is_boundary(first_cut)
  proved require every back in 0..64 {
    if has_bit(doubtful, back) {
      back < 8
        and text.size - 1 - back < first_cut
        and opens_at(text.size - 1 - back, opening.last(back + 1), text, banned)
    }
  }

  claim if result is some(cut) {
    (cut == first_cut or (cut < first_cut and has_bit(doubtful, text.size - 1 - cut)))
      and every back in 0..8 {
        start = text.size - 1 - back
        if has_bit(doubtful, back) and start < cut { is_clear(start, cut, text, banned, allowed) }
      }
  }

  claim never panics
  claim terminates

  var cut = first_cut
  for back in members(doubtful) {
    invariant _rest.are_in(doubtful)
    invariant every each in 0..8 {
      at = text.size - 1 - each
      if has_bit(_rest.rest, each) {
        at < cut
          and every later in each..8 { has_bit(_rest.rest, later) == has_bit(doubtful, later) }
      } else if has_bit(doubtful, each) and at < cut {
        is_clear(at, cut, text, banned, allowed)
      }
    }

    (start, rest) = (text.size - 1 - back, opening.last(back + 1))
    var finding = probe_all(banned.words, rest, text, start, cut, banned)
    if finding is :stops_short { finding = probe_all(allowed, rest, text, start, cut, banned) }
    match finding {
      :crosses => cut = start
      :stops_short => {}
      :undecided => return none
    }
  }

  cut
}

// Probes the lanes that could match from one place, until one doesn't stop short.
inline fn probe_all(
  words: Lexicon,
  opening: Opening,
  text: Str,
  start: Size,
  cut: Size,
  banned: Locator,
) -> Finding {
  spec first = banned.alphabet.index(text, start)
  spec cut_index = banned.alphabet.index(text, cut)

  proved require is_ready(words, banned)
    and opens_at(start, opening, text, banned)
    and start < cut <= text.size
  claim if result is :stops_short {
    not words.is_crossed(banned.alphabet.symbols(text), first, cut_index, banned.alphabet)
  }

  claim never panics
  claim terminates

  var candidates = words.candidates(opening)
  while candidates.next() is some(number) {
    invariant every each in 0..words.lanes.size {
      if words.is_candidate(each, opening) and not candidates.has(each) {
        not run_of(words, each, text, banned.alphabet).is_crossed(first, cut_index)
      }
    }

    decreases candidates.work_left()

    finding = probe(words, number, text, start, cut, banned.alphabet)
    if finding is not :stops_short { return finding }
  }

  proof needs_only_candidates(words, opening, text, first, cut_index, banned)
  :stops_short
}

// Does the same for any text. The characters are those of `typed`, of which `reading` may be a
// labeled copy that lacks an unfinished flag. The cut is never inside one of the `unbroken` spans.
pub fn Cutter.cut_by_walking(
  self,
  reading: Str,
  typed: Str,
  unbroken: Spans,
  banned: Locator,
  allowed: Lexicon,
) -> Size {
  spec symbols = banned.alphabet.symbols(reading)

  require not typed.is_empty() and reading.size <= typed.size
  proved require @is_for(banned, allowed)
    and utf8.lines_up(reading, typed)
    and unbroken.are_in(typed)
  claim reading.is_boundary(result) and is_clear_from(0, result, reading, banned, allowed)
  claim never panics
  claim terminates

  alphabet = banned.alphabet
  longest = max(banned.words.longest, allowed.longest)

  // The last character may yet gain an accent.
  var characters = Characters.new(typed)
  var cut = unbroken.round_down(min(characters.last_start(), reading.size))
  var passed = Passed {}, woken = Woken {}, at = reading.size, is_start = false
  spec var counted_end = symbols.size
  loop {
    spec index = alphabet.index(reading, at)

    invariant at == reading.size or alphabet.has_symbol_at(reading, at)
    invariant is_clear_from(index, cut, reading, banned, allowed)
      and passed.is_at(symbols, index, banned)
    invariant woken.are_running(index, cut, reading, banned, allowed)
    invariant counted_end == index or index < counted_end <= alphabet.index(reading, cut)
    invariant (Int(passed.letters.at_least), passed.letters.last_plain)
      == count_letters(symbols, index, counted_end, alphabet)
    decreases at

    spec first = alphabet.index(reading, at) - 1
    spec cut_index = alphabet.index(reading, cut)
    proof alphabet.compares(reading, at, cut)
    is_at_cut = at >= cut
    (symbol, start) = alphabet.previous(reading, at)
    at = start
    proof alphabet.compares(reading, at, cut)
    if symbol == other and at <= cut {
      proof stops_at_other(reading, first, cut_index, banned, allowed)
      return cut
    }

    // If a match starts at a symbol, so does one with another of that symbol in front.
    is_start = is_start and symbol == passed.symbol
    passed.add(symbol, proof_only(symbols), proof_only(first), banned)
    if passed.letters.at_least > longest {
      proof is_too_short(banned.words, symbols, first, counted_end, cut_index, alphabet)
      proof is_too_short(allowed, symbols, first, counted_end, cut_index, alphabet)
      return cut
    }

    if not woken.scans.is_empty() {
      is_start |= woken.step(symbol, reading, at, is_at_cut, proof_only(cut_index), alphabet)
    }

    (next, class) = @beginnings.look_up(
      passed.count,
      passed.latest.class(0),
      passed.latest.class(1),
      passed.latest.class(2),
    )
    is_start |= passed.count <= 3 and has(next.surely, class)
    proof if at < cut and not has_bit(next.maybe, class) {
      @rules_out(reading, first, cut_index, banned, allowed)
    }

    if at < cut and has(next.maybe, class) and not is_start {
      is_start = woken.try_both(passed.opening, reading, at, cut, banned, allowed)
    }

    prove woken.are_running(first, cut, reading, banned, allowed)
    if is_start and at < cut { cut = unbroken.round_down(characters.round_down(at)) }
    proof alphabet.compares(reading, at, cut)
    if at < cut { continue }
    passed.letters = LetterCount {}

    // Each repeat of a key that's held down starts a match too, so most of them needn't be read.
    if is_start and passed.count > 3 and alphabet.is_plain(symbol) and woken.scans.is_empty() {
      at = passed.pass_held_key(reading, at, banned)
      cut = min(cut, at)
      proof alphabet.compares(reading, at, cut)
    }

    spec counted_end = alphabet.index(reading, at)
  }
}

// What's remembered of the symbols that have been passed.
data Passed {
  count: Size = 0,
  symbol: Symbol = other,
  latest: Opening = Opening {},

  // The same, with each run of a plain symbol given once, so that a long run wakes few lanes.
  opening: Opening = Opening {},

  // This only counts those that are before the cut.
  letters: LetterCount = LetterCount {},
}

inline fn Passed.add(
  edit self,
  symbol: Symbol,
  symbols: ProofOnly<List<Symbol>>,
  index: ProofOnly<Int>,
  banned: Locator,
) {
  proved require @is_at(symbols, index + 1, banned)
    and 0 <= index < symbols.size <= Size.max_items()
  proved require symbol == symbols[index]
    and symbol < banned.alphabet.size
    and @letters.at_least <= Size.max_items()
  claim @is_at(symbols, index, banned)
  claim @letters.at_least
    == old @letters.at_least
      + Int(banned.alphabet.is_plain(symbol) and symbol != old @letters.last_plain)
  claim @letters.last_plain
    == if banned.alphabet.is_plain(symbol) { symbol } else { old @letters.last_plain }
  claim never panics

  proof @opening.stays_packed(symbols, index, banned.alphabet, banned.classes)
  class = banned.classes.of_symbol[symbol]
  if symbol != @symbol or not banned.alphabet.is_plain(symbol) { @opening = @opening.after(class) }
  @latest = @latest.after(class)
  @count += 1
  @symbol = symbol
  @letters.add(symbol, banned.alphabet)
}

// Goes back over most of the repeats of the last symbol, which is plain and starts at `end`.
inline fn Passed.pass_held_key(edit self, text: Str, end: Size, banned: Locator) -> Size {
  spec symbols = banned.alphabet.symbols(text)

  proved require banned.alphabet.has_symbol_at(text, end)
    and @is_at(symbols, banned.alphabet.index(text, end), banned)
  proved require @count >= 3 and banned.alphabet.is_plain(@symbol)
  claim result <= end and banned.alphabet.has_symbol_at(text, result)
  claim @is_at(symbols, banned.alphabet.index(text, result), banned) and @letters == old @letters
  claim never panics
  claim terminates

  var at = end
  while blocks.is_run(text, at - 7) {
    invariant @is_at(symbols, banned.alphabet.index(text, at), banned)

    proof {
      index = banned.alphabet.index(text, at)
      banned.alphabet.reads_all_ascii(text, at - 4, at + 1)
      prove every each in index - 4..index + 1 { nth(symbols, each) == @symbol }
      @opening.stays_packed(symbols, index - 1, banned.alphabet, banned.classes)
      @opening.stays_packed(symbols, index - 2, banned.alphabet, banned.classes)
      @opening.stays_packed(symbols, index - 3, banned.alphabet, banned.classes)
      @opening.stays_packed(symbols, index - 4, banned.alphabet, banned.classes)
    }

    at -= 4
    @latest = @latest.after(@latest.class(0)).after(@latest.class(0))
  }

  at
}

// The lanes that are running. In `lanes`, the allowed words' are numbered after the banned words'.
data Woken { scans: List<BackwardScan> = [], lanes: Set<Size> = Set() }

// Steps each lane, and returns whether a match that crosses the cut starts at this symbol.
fn Woken.step(
  edit self,
  symbol: Symbol,
  text: Str,
  at: Size,
  is_at_cut: Bool,
  cut_index: ProofOnly<Int>,
  alphabet: Alphabet,
) -> Bool {
  spec index = alphabet.index(text, at)

  proved require @have_passed(index + 1, cut_index, text, alphabet)
  proved require alphabet.has_symbol_at(text, at) and symbol == nth(alphabet.symbols(text), index)
  proved require is_at_cut or index + 1 != cut_index
  claim @have_passed(index, cut_index, text, alphabet)
  claim identical(@lanes, old @lanes) and @scans.size == old @scans.size
  claim every n in 0..@scans.size { identical(@scans[n].run, (old @scans)[n].run) }
  claim result or index >= cut_index or @are_clear(index, cut_index)
  claim never panics
  claim terminates

  var is_start = false
  for n in 0..@scans.size {
    invariant is_start
      or index >= cut_index
      or every done in 0..n { not @scans[done].run.is_crossed(index, cut_index) }

    @scans[n].step(symbol, text, at, is_at_cut, cut_index, alphabet)
    is_start |= @scans[n].has_started()
  }

  is_start
}

// Returns whether a lane that isn't running has a match from `start` that crosses the cut. It wakes
// those that a probe can't settle.
fn Woken.try_both(
  edit self,
  opening: Opening,
  text: Str,
  start: Size,
  cut: Size,
  banned: Locator,
  allowed: Lexicon,
) -> Bool {
  spec first = banned.alphabet.index(text, start)

  from allowed, banned
  proved require is_ready(allowed, banned)
    and opens_at(start, opening, text, banned)
    and start < cut <= text.size
  proved require @are_running(first, cut, text, banned, allowed)
    and @are_clear(first, banned.alphabet.index(text, cut))
  claim @are_running(first, cut, text, banned, allowed)
    and (result or is_clear(start, cut, text, banned, allowed))
  claim never panics
  claim terminates

  @try_others(banned.words, 0, opening, text, start, cut, banned)
    or @try_others(allowed, banned.words.lanes.size, opening, text, start, cut, banned)
}

// Does that for one lexicon, whose lanes are numbered from `first_lane` on.
inline fn Woken.try_others(
  edit self,
  words: Lexicon,
  first_lane: Size,
  opening: Opening,
  text: Str,
  start: Size,
  cut: Size,
  banned: Locator,
) -> Bool {
  spec first = banned.alphabet.index(text, start)
  spec cut_index = banned.alphabet.index(text, cut)

  from words
  proved require is_ready(words, banned) and first_lane <= Size.max_items()
  proved require opens_at(start, opening, text, banned) and start < cut <= text.size
  proved require @have_passed(first, cut_index, text, banned.alphabet)
    and @are_clear(first, cut_index)
  proved require @are_of(words, first_lane, text, banned.alphabet)
  claim @have_passed(first, cut_index, text, banned.alphabet)
    and @are_of(words, first_lane, text, banned.alphabet)
  claim @are_more_than(old self, first_lane, words.lanes.size)
  claim result
    or (@are_clear(first, cut_index)
      and not words.is_crossed(banned.alphabet.symbols(text), first, cut_index, banned.alphabet))
  claim never panics
  claim terminates

  var candidates = words.candidates(opening)
  while candidates.next() is some(number) {
    invariant candidates.lane_count() == words.lanes.size
    invariant @have_passed(first, cut_index, text, banned.alphabet) and @are_clear(first, cut_index)
    invariant @are_of(words, first_lane, text, banned.alphabet)
      and @are_more_than(old self, first_lane, words.lanes.size)
    invariant every each in 0..words.lanes.size {
      if words.is_candidate(each, opening) and not candidates.has(each) {
        not run_of(words, each, text, banned.alphabet).is_crossed(first, cut_index)
      }
    }

    decreases candidates.work_left()

    if @lanes.has(first_lane + number) { continue }
    match probe(words, number, text, start, cut, banned.alphabet) {
      :crosses => return true
      :stops_short => {}
      :undecided => {
        scan = BackwardScan.new(words, number, text, start, cut, banned.alphabet)
        is_start = scan.has_started()
        @scans.push(scan)
        @lanes.add(first_lane + number)
        if is_start { return true }
      }
    }
  }

  proof needs_only_candidates(words, opening, text, first, cut_index, banned)
  false
}
