// The first pass over a text: a shift-and automaton that finds where a banned word may start.
//
// All the words share its 16 bits. It reads a trigram at each step, which is the classes of three
// symbols in a row, and a bit stands for one of a match's first four trigrams. Matches of up to 3,
// of 4, of 5 and of more symbols each have their own bits, so that short words don't let everything
// through. Every way to stretch or separate a word's letters is in the table, and so each step is
// the same few instructions, with no branch.
//
// It runs from the end of the text, so that a match is reported where it starts. Its bits are
// stored inverted, since then a shift brings in the bits that start new matches.

import ./alphabet { Alphabet, other }
import ./classes { Class, ClassSet, Classes, class_count, every_class, members }

const trigram_count = class_count * class_count * class_count

// The first symbol's class is in the top five bits.
type Trigram = u16 where it < trigram_count

// A match is followed for this many symbols.
const longest_followed = 6

// Each group of four bits has one for each length. The lowest group is for a match's fourth
// trigram, which is read first, and the highest is for its first. This has the bits that are used.
const nothing_fits: u16 = 0b1111_1110_1100_1000

// What the state has at this bit and above is the verdicts on the latest positions.
const first_verdict = 12

pub type Sieve {
  misfits: Box<[u16; trigram_count]>,

  // The class of each ASCII character, as the first of a trigram.
  of_byte: [Trigram; 256],
}

// A sieve for no words.
pub fn Sieve.new(alphabet: Alphabet, classes: Classes) -> Sieve {
  var of_byte: [Trigram; 256] = [0; 256]
  for byte in 0..128 {
    of_byte[byte] = as_first(classes.of_symbol[alphabet.of_ascii(u8(byte))])
  }

  Sieve { misfits: Box.of([nothing_fits; trigram_count]), of_byte }
}

inline fn as_first(class: Class) -> Trigram { u16(class) << 10 }

// Adds the matches of a word that have no other inside them. `gap` has the classes that may come
// between its letters.
pub fn Sieve.add(edit self, word: [ClassSet], gap: ClassSet) {
  last = word.size - 1
  for offset in 0..longest_followed - 2 {
    // These are the letters that a match has got to at the trigram's three symbols.
    for a in 0..=min(offset, last) {
      firsts = if a == offset { word[a] } else { between(word, gap, a, a) }
      for b in a..=min(a + 1, last) {
        for c in b..=min(b + 1, last) {
          fits = lengths_that_fit(offset, last - b, last - c) << (first_verdict - 4 * offset)
          if fits == 0 { continue }
          @allow(firsts, between(word, gap, a, b), between(word, gap, b, c), fits)
        }
      }
    }
  }
}

// The classes that take a match from one letter to the next, or that leave it where it is.
fn between(word: [ClassSet], gap: ClassSet, from: Int, to: Int) -> ClassSet {
  if to > from { return word[to] }
  if from == word.size - 1 { return every_class }

  // A match that repeats its first letter has a shorter one inside it.
  if from == 0 { gap } else { word[from] | gap }
}

// Returns a bit for each length that a match can have, given how many letters it still needs after
// the second and the third symbol of one of its trigrams.
fn lengths_that_fit(offset: Int, after_second: Int, after_third: Int) -> u16 {
  var lengths: u16 = 0
  for length in offset + 3..=longest_followed {
    room = length - offset - 3
    ends_early = length > 3 and (after_second == 0 or (after_third == 0 and room > 0))
    ends_late = length < longest_followed and after_third > room
    if not ends_early and not ends_late { lengths |= u16(1) << (length - 3) }
  }

  lengths
}

fn Sieve.allow(edit self, firsts: ClassSet, seconds: ClassSet, thirds: ClassSet, fits: u16) {
  for first in members(firsts) {
    for second in members(seconds) {
      for third in members(thirds) { @misfits[(first << 10) | (second << 5) | third] &= ~fits }
    }
  }
}

type Scan { trigram: Trigram = 0, state: u64 = 0 }

inline fn Sieve.step(self, edit scan: Scan, class: Trigram) {
  scan.trigram = (scan.trigram >> 5) | class
  scan.state = (scan.state <<% 4) | u64(@misfits[scan.trigram])
}

// Four bits for each of the last eight steps, the latest lowest. One is set if a match may start.
inline fn Scan.verdicts(self) -> u32 { u32.wrap(~@state >> first_verdict) }

// Visits each place where a shortest match may start, from the last to the first. It never misses
// one.
pub inline fn Sieve.each_start(
  self,
  text: [u8],
  alphabet: Alphabet,
  classes: Classes,
  visit: fn(Size),
) {
  var scan = Scan {}, at: Size = text.size
  while at > 0 {
    // ASCII is read eight bytes at a time. The first few are padded in front.
    size = min(at, 8)
    block = if at >= 8 { text.load_le64(at - 8) } else { text.load_le64_padded() <<% (64 - 8 * at) }
    if block & 0x8080_8080_8080_8080 == 0 {
      for k in reverse 0..8 { @step(edit scan, @of_byte[u8.wrap(block >> (8 * k))]) }
      at -= size
      var found = scan.verdicts() >> (32 - 4 * size)
      while found != 0 {
        position = (found.bit_width() - 1) / 4
        visit(at + position)
        found &= ~(u32(15) <<% (4 * position))
      }
    } else {
      stop = at - size
      while at > stop {
        (symbol, start) = alphabet.previous(text, at)
        @step(edit scan, as_first(classes.of_symbol[symbol]))
        at = start
        if scan.verdicts() & 15 != 0 and symbol != other { visit(at) }
      }
    }
  }
}
