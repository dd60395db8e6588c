// The first pass over a text: a shift-and automaton that finds where a banned word may start.
//
// All the words share its 16 bits. It reads a trigram at each step, which is the classes of three
// symbols in a row, and a bit stands for one of a match's first four trigrams. Matches of up to 3,
// of 4, of 5 and of more symbols each have their own bits, so that short words don't let everything
// through. Every way to stretch or separate a word's letters is in the table, and so each step is
// the same few instructions, with no branch.
//
// It runs from the end of the text, so that a match is reported where it starts. Its bits are
// stored inverted, since then a shift brings in the bits that start new matches.

import ./alphabet { Alphabet, Symbol, nth, other }
import ./blocks
import ./classes { Class, ClassSet, Classes, class_count, every_class, members }
import ./matching { Search }

part proofs/sieve

const trigram_count = class_count * class_count * class_count

// The first symbol's class is in the top five bits.
type Trigram = u32 where it < trigram_count

// A match is followed for this many symbols.
const longest_followed = 6

// Each group of four bits has one for each length. The lowest group is for a match's fourth
// trigram, which is read first, and the highest is for its first. This has the bits that are used.
const nothing_fits: u16 = 0b1111_1110_1100_1000

// What the state has at this bit and above is the verdicts on the latest positions.
const first_verdict = 12

pub type Sieve {
  misfits: Box<[u16; trigram_count]>,

  // The class of each ASCII character, as the first of a trigram.
  of_byte: [Trigram; 256],
}
  claim every misfit in @misfits[..] { misfit & ~nothing_fits == 0 }

// A sieve for no words.
pub fn Sieve.new(alphabet: Alphabet, classes: Classes) -> Sieve {
  claim result.is_for(alphabet, classes)

  var of_byte: [Trigram; 256] = [0; 256]
  for byte in 0..128 {
    of_byte[byte] = as_first(classes.of_symbol[alphabet.of_ascii(u8(byte))])
  }

  Sieve { misfits: Box.of([nothing_fits; trigram_count]), of_byte }
}

inline fn as_first(class: Class) -> Trigram { u32(class) << 10 }

// Adds the matches of a word that have no other inside them. `gap` has the classes that may come
// between its letters.
pub fn Sieve.add(edit self, word: [ClassSet], gap: ClassSet) {
  proved require 1 <= word.size <= 64
  claim @is_looser_than(old self) and @has_word(word, gap)

  for offset in 0..longest_followed - 2 {
    invariant every done in 0..offset {
      every a in 0..min(done + 1, word.size) { @has_trigrams(word, gap, done, a) }
    }

    spec before = self
    for a in 0..min(offset + 1, word.size) {
      invariant @is_looser_than(before)
      invariant every done in 0..a { @has_trigrams(word, gap, offset, done) }

      @add_trigrams(word, gap, offset, a)
    }
  }
}

// Adds the trigrams that are this far into a match. `a`, `b` and `c` are the letters that it has
// got to at their three symbols.
fn Sieve.add_trigrams(edit self, word: [ClassSet], gap: ClassSet, offset: Int, a: Int) {
  proved require 0 <= a <= offset < longest_followed - 2 and a < word.size <= 64
  claim @is_looser_than(old self) and @has_trigrams(word, gap, offset, a)

  firsts = if a == offset { word[a] } else { between(word, gap, a, a) }
  for b in a..min(a + 2, word.size) {
    spec before = self
    for c in b..min(b + 2, word.size) {
      invariant @is_looser_than(before)
      invariant every done in b..c { @has_steps(word, gap, offset, a, b, done) }

      fits = bits_that_fit(offset, word.size - 1 - b, word.size - 1 - c)
      if fits == 0 { continue }
      @allow(firsts, between(word, gap, a, b), between(word, gap, b, c), fits)
    }
  }
}

// The classes that take a match from one letter to the next, or that leave it where it is.
fn between(word: [ClassSet], gap: ClassSet, from: Int, to: Int) -> ClassSet {
  require 0 <= from <= to < word.size

  if to > from { return word[to] }
  if from == word.size - 1 { return every_class }

  // A match that repeats its first letter has a shorter one inside it.
  if from == 0 { gap } else { word[from] | gap }
}

// Returns a trigram's bit for each length that its match can have, given how many letters that
// still needs after the trigram's second and third symbols.
fn bits_that_fit(offset: Int, after_second: Int, after_third: Int) -> u16 {
  require 0 <= offset < longest_followed - 2
  claim every length in offset + 3..longest_followed + 1 {
    if can_have_length(length, offset, after_second, after_third) {
      has_bit(result, bit_for(length, offset))
    }
  }

  var bits: u16 = 0
  for length in offset + 3..longest_followed + 1 {
    room = length - offset - 3
    ends_early = length > 3 and (after_second == 0 or (after_third == 0 and room > 0))
    ends_late = length < longest_followed and after_third > room
    if not ends_early and not ends_late {
      bits |= u16(1) << (first_verdict - 4 * offset + length - 3)
    }
  }

  bits
}

fn Sieve.allow(edit self, firsts: ClassSet, seconds: ClassSet, thirds: ClassSet, fits: u16) {
  claim @is_looser_than(old self)
  claim every bit in 0..16 {
    if has_bit(fits, bit) { @allows(firsts, seconds, thirds, bit) }
  }

  for first in members(firsts) {
    invariant _rest.are_in(firsts) and @is_looser_than(old self)
    invariant every done in 0..class_count {
      if has_bit(firsts, done) and not has_bit(_rest.rest, done) {
        every second in 0..class_count {
          if has_bit(seconds, second) { @allows_after(done, second, thirds, fits) }
        }
      }
    }

    spec before = self
    for second in members(seconds) {
      invariant _rest.are_in(seconds) and @is_looser_than(before)
      invariant every done in 0..class_count {
        if has_bit(seconds, done) and not has_bit(_rest.rest, done) {
          @allows_after(first, done, thirds, fits)
        }
      }

      @allow_after(first, second, thirds, fits)
    }
  }
}

inline fn Sieve.allow_after(edit self, first: Int, second: Int, thirds: ClassSet, fits: u16) {
  proved require 0 <= first < class_count and 0 <= second < class_count
  claim @is_looser_than(old self) and @allows_after(first, second, thirds, fits)

  for third in members(thirds) {
    invariant every misfit in @misfits[..] { misfit & ~nothing_fits == 0 }
    invariant every done in 0..class_count {
      if has_bit(thirds, done) and not has_bit(_rest.rest, done) {
        every bit in 0..16 {
          if has_bit(fits, bit) { @fits(first, second, done, bit) }
        }
      }
    }

    @misfits[1024 * first + 32 * second + third] &= ~fits
  }
}

// The automaton's state, after it has passed the text from `at` on.
pub type Scan {
  pub readonly at: Size,
  pub readonly end: ProofOnly<Size>,
  trigram: Trigram = 0,
  state: u64 = 0,
}

// A scan that takes the text to stop at `end`.
pub inline fn Scan.new(end: Size) -> Scan { Scan { at: end, end: proof_only(end) } }

// Passes the text from `at` on without reading it. No match may reach over there.
pub inline fn Scan.skip_to(edit self, at: Size) {
  claim identical(self, if at < old @at { Scan.new(at) } else { old self })

  if at < @at { self = Scan.new(at) }
}

// Some places where a shortest match may start. `bits` has four for each byte from `first` on.
pub type Starts { pub readonly first: Size, pub readonly bits: u32 }
  claim @first <= Size.max_items()

pub spec fn Starts.has(self, at: Int) -> Bool { has_start(@bits, at - @first) }

spec fn has_start(bits: u32, byte: Int) -> Bool { 0 <= byte < 8 and (bits >> (4 * byte)) & 15 != 0 }

// Whether each of them is where a symbol starts.
pub spec fn Starts.are_in(self, text: Str, alphabet: Alphabet) -> Bool {
  every byte in 0..8 {
    if has_start(@bits, byte) { alphabet.has_symbol_at(text, @first + byte) }
  }
}

pub inline fn Starts.is_empty(self) -> Bool { @bits == 0 }

// Takes them from the last to the first.
pub Starts is Iterator {
  fn next(edit self) -> Size? {
    claim (result is none) == (old @bits == 0) and (result is none or @bits < old @bits)
    claim @first == old @first
    claim if result is some(start) {
      (old self).has(start) and every byte in 0..8 {
        if has_start(@bits, byte) { @first + byte < start }
      }
    }

    claim every byte in 0..8 {
      has_start(@bits, byte) == (has_start(old @bits, byte) and result != @first + byte)
    }

    if @bits == 0 { return none }
    byte = (@bits.bit_width() - 1) >> 2
    @bits &= (u32(1) << (4 * byte)) - 1
    @first + byte
  }
}

// Goes back until it finds some starts, and returns them. It only returns none when it has passed
// the whole text.
pub inline fn Sieve.find_starts(
  self,
  text: Str,
  edit scan: Scan,
  alphabet: Alphabet,
  classes: Classes,
) -> Starts {
  spec plain = @sifting(text, old scan.end, alphabet, classes)

  proved require classes.are_of(alphabet) and text.is_boundary(scan.at)
  proved require @is_for(alphabet, classes) and scan.follows(plain, text, alphabet)
  claim scan.end == old scan.end and scan.follows(plain, text, alphabet)

  // It returns each start that a plain run reports, in the text that it passes.
  claim every at in scan.at..old scan.at {
    if plain.reports_at(text, at, alphabet) { result.has(at) }
  }

  claim result.are_in(text, alphabet) and text.is_boundary(scan.at) and result.first == scan.at
  claim if result.is_empty() { scan.at == 0 } else { scan.at < old scan.at }
  claim never panics
  claim terminates

  loop {
    invariant scan.at <= old scan.at and text.is_boundary(scan.at)
    invariant every at in scan.at..old scan.at { not plain.reports_at(text, at, alphabet) }
    decreases scan.at

    var bits = @pass_ascii(text, edit scan, alphabet, classes)

    if bits == 0 and scan.at > 0 { bits = @pass_characters(text, edit scan, alphabet, classes) }
    if bits != 0 or scan.at == 0 { return Starts { first: scan.at, bits } }
  }
}

// Passes eight bytes at a time, until it finds some starts or a block that isn't ordinary ASCII.
inline fn Sieve.pass_ascii(
  self,
  text: Str,
  edit scan: Scan,
  alphabet: Alphabet,
  classes: Classes,
) -> u32 {
  spec plain = @sifting(text, old scan.end, alphabet, classes)

  require scan.at <= text.size
  proved require text.is_boundary(scan.at)
  proved require @is_for(alphabet, classes) and scan.follows(plain, text, alphabet)
  claim scan.end == old scan.end and scan.follows(plain, text, alphabet)
  claim every at in scan.at..old scan.at {
    if plain.reports_at(text, at, alphabet) { has_start(result, at - scan.at) }
  }

  claim scan.at <= old scan.at and text.is_boundary(scan.at)
  claim every byte in 0..8 {
    if has_start(result, byte) {
      scan.at + byte < old scan.at and blocks.is_ordinary(text[scan.at + byte])
    }
  }

  claim result == 0 or scan.at < old scan.at

  while scan.at >= 8 {
    invariant scan.at <= old scan.at and text.is_boundary(scan.at)
    invariant scan.end == old scan.end and scan.follows(plain, text, alphabet)
    invariant every at in scan.at..old scan.at { not plain.reports_at(text, at, alphabet) }

    block = text.bytes[scan.at - 8..scan.at]
    if not blocks.are_ordinary(block.load_le64(0)) { return 0 }
    spec start = scan.at - 8
    for k in reverse 0..8 {
      invariant scan.has_passed(plain, text, start + k, start + 8, alphabet)

      proof plain.steps_ascii(text, start + k, alphabet)
      @step(edit scan, @of_byte[block[k]])
    }

    scan.at -= 8
    if scan.verdicts() != 0 { return scan.verdicts() }
  }

  // The first few bytes are padded in front, and the verdicts on the padding are dropped.
  if scan.at == 0 { return 0 }
  padding = 8 - scan.at
  block = text.load_le64_padded() <<% (8 * padding)
  prove every k in padding..8 { u8.wrap(block >> (8 * k)) == text[k - padding] }
  if not blocks.are_ordinary(block, scan.at) { return 0 }
  prove every k in padding..8 { blocks.is_ordinary(text[k - padding]) }
  for k in reverse 0..8 {
    invariant k < padding or scan.has_passed(plain, text, k - padding, scan.at, alphabet)
    invariant every at in max(k - padding, 0)..scan.at {
      if plain.reports_at(text, at, alphabet) { has_start(scan.verdicts(), at + padding - k) }
    }

    proof if k >= padding { plain.steps_ascii(text, k - padding, alphabet) }
    @step(edit scan, @of_byte[u8.wrap(block >> (8 * k))])
  }

  scan.at = 0
  scan.verdicts() >> (4 * padding)
}

// Passes at least eight bytes a character at a time, or stops at a start.
fn Sieve.pass_characters(
  self,
  text: Str,
  edit scan: Scan,
  alphabet: Alphabet,
  classes: Classes,
) -> u32 {
  spec plain = @sifting(text, old scan.end, alphabet, classes)

  proved require classes.are_of(alphabet) and scan.at > 0 and text.is_boundary(scan.at)
  proved require scan.follows(plain, text, alphabet)
  claim scan.end == old scan.end and scan.follows(plain, text, alphabet)
  claim every at in scan.at..old scan.at {
    if plain.reports_at(text, at, alphabet) { at == scan.at and result == 1 }
  }

  claim result == 0 or (result == 1 and alphabet.has_symbol_at(text, scan.at))
  claim scan.at < old scan.at and text.is_boundary(scan.at)
  claim never panics
  claim terminates

  stop = max(scan.at - 8, 0)
  while scan.at > stop {
    invariant scan.end == old scan.end and scan.follows(plain, text, alphabet)
    invariant every at in scan.at..old scan.at { not plain.reports_at(text, at, alphabet) }

    (symbol, start) = alphabet.previous(text, scan.at)
    proof plain.steps(alphabet.index(text, scan.at) - 1)
    prove every at in start + 1..scan.at { not alphabet.has_symbol_at(text, at) } by {
      alphabet.keeps_order(text, start, at)
      alphabet.keeps_order(text, at, scan.at)
    }

    proof alphabet.keeps_order(text, start, scan.at)
    @step(edit scan, as_first(classes.of_symbol[symbol]))
    scan.at = start
    if scan.verdicts() & 15 != 0 and symbol != other { return 1 }
  }

  0
}

inline fn Sieve.step(self, edit scan: Scan, class: Trigram) {
  claim scan.at == old scan.at and scan.end == old scan.end
  claim scan.trigram == (old scan.trigram >> 5) | class
  claim scan.state == (old scan.state <<% 4) | u64(@misfits[scan.trigram])
  claim every byte in 0..7 {
    has_start(scan.verdicts(), byte + 1) == has_start((old scan).verdicts(), byte)
  }

  scan.trigram = (scan.trigram >> 5) | class
  scan.state = (scan.state <<% 4) | u64(@misfits[scan.trigram])
}

// Four bits for each of the last eight steps, the latest lowest. One is set if a match may start.
inline fn Scan.verdicts(self) -> u32 { u32.wrap(~@state >> first_verdict) }
