// A list of words as shift-and automata, packed side by side into 64-bit lanes.
//
// Each letter of each word has a bit, which is set while the text so far ends in that word's
// letters up to there. A few word operations advance all of a lane's partial matches.

import ./alphabet { Alphabet, Letter, Symbol }

// A word has to fit in one lane.
pub const max_letters = 64

pub type Word = List<Letter> where 1 <= it.size <= max_letters

type Bit = u8 where it < max_letters

// Where a word's letters are.
pub data Slot { lane: u32, first: Bit, last: Bit }

// The first and the last letters of a lane's words, and the number of the first of those.
data Ends { first_bits: u64 = 0, last_bits: u64 = 0, first_word: Size }

pub type Lanes {
  symbol_count: Size,
  pub readonly slots: List<Slot>,
  ends: List<Ends>,

  // For each lane, and then each symbol, the letters that the symbol can stand for.
  letter_bits: List<u64>,
}

// Gives each word the next free bits, in order, and starts a new lane when it doesn't fit.
pub fn Lanes.new(words: [Word], alphabet: Alphabet) -> Lanes {
  var slots = List<Slot>(), ends = List<Ends>(), used = max_letters
  for index, word in words {
    if used + word.size > max_letters {
      ends.push(Ends { first_word: index })
      used = 0
    }

    slots.push(Slot { lane: u32(ends.size - 1), first: u8(used), last: u8(used + word.size - 1) })
    used += word.size
  }

  var letter_bits = List.filled(ends.size * alphabet.size, u64(0))
  for index, slot in slots {
    ends[slot.lane].first_bits |= u64(1) << Int(slot.first)
    ends[slot.lane].last_bits |= u64(1) << Int(slot.last)
    for offset, letter in words[index] {
      for symbol in alphabet.stand_ins[letter] {
        letter_bits[Int(slot.lane) * alphabet.size + symbol] |= u64(1) << (slot.first + offset)
      }
    }
  }

  slots.shrink_to_fit()
  ends.shrink_to_fit()
  Lanes { symbol_count: alphabet.size, slots, ends, letter_bits }
}

pub fn Lanes.size(self) -> Size { @ends.size }

// One lane's automaton. `letters` is indexed by symbol.
pub data Lane { letters: [u64], first_bits: u64, last_bits: u64 }

pub inline fn Lanes.lane(self, number: Size) -> Lane {
  start = number * @symbol_count
  ends = @ends[number]
  Lane {
    letters: @letter_bits[start..start + @symbol_count],
    first_bits: ends.first_bits,
    last_bits: ends.last_bits,
  }
}

// The number of the word that has this bit of a lane.
pub inline fn Lanes.word_at(self, lane: Size, bit: Int) -> Size {
  @ends[lane].first_word + (@ends[lane].last_bits & ((u64(1) << bit) - 1)).count_ones()
}

// Reads one symbol as a letter. Each partial match moves on, or repeats its letter.
pub inline fn Lane.follow(self, live: u64, symbol: Symbol) -> u64 {
  (((live <<% 1) & ~@first_bits) | live) & @letters[symbol]
}

// Does the same, and each word may start too. A word's last bit spills into the next word's first,
// which is harmless, as that's set.
pub inline fn Lane.advance(self, live: u64, symbol: Symbol) -> u64 {
  ((live <<% 1) | live | @first_bits) & @letters[symbol]
}
