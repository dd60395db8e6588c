// A list of words as shift-and automata, packed side by side into 64-bit lanes.
//
// Each letter of each word has a bit, which is set while the text so far ends in that word's
// letters up to there. A few word operations advance all of a lane's partial matches.

import ./alphabet { Alphabet, Letter, Symbol }

// A word has to fit in one lane.
pub const max_letters = 64

pub type Word = List<Letter> where 1 <= it.size <= max_letters

// The first and the last letters of a lane's words, and the number of the first of those.
data Ends { first_bits: u64 = 0, last_bits: u64 = 0, first_word: Size }

pub type Lanes {
  symbol_count: Size,
  ends: List<Ends>,

  // For each lane, and then each symbol, the letters that the symbol can stand for.
  letter_bits: List<u64>,
}

// Gives each word the next free bits, in order, and starts a new lane when it doesn't fit.
pub fn Lanes.new(words: [Word], alphabet: Alphabet) -> Lanes {
  var lanes = Lanes { symbol_count: alphabet.size, ends: [], letter_bits: [] }, used = max_letters
  for index, word in words {
    if used + word.size > max_letters {
      lanes.ends.push(Ends { first_word: index })
      lanes.letter_bits.grow_by(alphabet.size, 0)
      used = 0
    }

    lanes.put_in_last(word, used, alphabet)
    used += word.size
  }

  lanes.ends.shrink_to_fit()
  lanes.letter_bits.shrink_to_fit()
  lanes
}

fn Lanes.put_in_last(edit self, word: Word, first_bit: Int, alphabet: Alphabet) {
  last = @ends.size - 1
  @ends[last].first_bits |= u64(1) << first_bit
  @ends[last].last_bits |= u64(1) << (first_bit + word.size - 1)
  for offset, letter in word {
    for symbol in alphabet.stand_ins[letter] {
      @letter_bits[last * @symbol_count + symbol] |= u64(1) << (first_bit + offset)
    }
  }
}

pub fn Lanes.size(self) -> Size { @ends.size }

// One lane's automaton. `letters` is indexed by symbol.
pub data Lane { letters: [u64], first_bits: u64, last_bits: u64 }

pub inline fn Lanes.lane(self, number: Size) -> Lane {
  start = number * @symbol_count
  ends = @ends[number]
  Lane {
    letters: @letter_bits[start..start + @symbol_count],
    first_bits: ends.first_bits,
    last_bits: ends.last_bits,
  }
}

// The number of the word that has this bit of a lane.
pub inline fn Lanes.word_at(self, lane: Size, bit: Int) -> Size {
  @ends[lane].first_word + (@ends[lane].last_bits & ((u64(1) << bit) - 1)).count_ones()
}

// The first letter of the word whose last letter is this bit.
pub inline fn Lane.first_letter(self, last_bit: Int) -> Int {
  (@first_bits & (u64.max_value() >> (63 - last_bit))).bit_width() - 1
}

// All the letters of that word.
pub inline fn Lane.word_bits(self, last_bit: Int) -> u64 {
  (u64.max_value() <<% @first_letter(last_bit)) & (u64.max_value() >> (63 - last_bit))
}

// Reads one symbol as a letter. Each partial match moves on, or repeats its letter.
pub inline fn Lane.follow(self, live: u64, symbol: Symbol) -> u64 {
  (((live <<% 1) & ~@first_bits) | live) & @letters[symbol]
}

// Does the same, and each word may start too. A word's last bit spills into the next word's first,
// which is harmless, as that's set.
pub inline fn Lane.advance(self, live: u64, symbol: Symbol) -> u64 {
  ((live <<% 1) | live | @first_bits) & @letters[symbol]
}

// The letters that the last `count` symbols before `end` stand for. In a run of separators that's
// too long to skip, a partial match only survives if one of the latest was its letter.
pub fn Lane.letters_before(self, text: Str, end: Size, count: Size, alphabet: Alphabet) -> u64 {
  var letters = u64(0), at = end
  for _ in 0..count {
    (symbol, start) = alphabet.previous(text, at)
    letters |= @letters[symbol]
    at = start
  }

  letters
}
