// A list of words as shift-and automata, packed side by side into 64-bit lanes.
//
// Each letter of each word has a bit, which is set while the text so far ends in that word's
// letters up to there. A few word operations advance all of a lane's partial matches.

import ./alphabet { Alphabet, Letter, Symbol, other }

// A word has to fit in one lane.
pub const max_letters = 64

pub type Word = List<Letter> where 1 <= it.size <= max_letters

// A letter's place in its lane.
pub type Bit = Int where 0 <= it < max_letters

// One lane's automaton.
pub type Lane {
  // For each symbol, the letters that it can stand for.
  pub readonly letters: List<u64>,

  // The first and the last letters of its words, and the number of the first of those.
  pub readonly first_bits: u64,
  pub readonly last_bits: u64,
  first_word: Size,
}
  // `other` ends every match.
  claim @letters.size > 0 and @letters[other] == 0
  claim @first_bits & 1 == 1 and @first_word <= Size.max_items()

pub spec fn Lane.is_for(self, alphabet: Alphabet) -> Bool { @letters.size == alphabet.size }

// Whether all of its words are among the first `count`.
pub spec fn Lane.is_within(self, count: Int) -> Bool {
  @first_word + @last_bits.count_ones() <= count
}

// Gives each word the next free bits, in order, and starts a new lane when it doesn't fit.
pub fn pack(words: [Word], alphabet: Alphabet) -> List<Lane> {
  claim every lane in result { lane.is_for(alphabet) and lane.is_within(words.size) }

  var lanes = List<Lane>(), used = max_letters
  for index, word in words {
    invariant every lane in lanes { lane.is_for(alphabet) and lane.is_within(index) }

    if used + word.size > max_letters {
      letters = List.filled(alphabet.size, u64(0))
      lanes.push(Lane { letters, first_bits: 1, last_bits: 0, first_word: index })
      used = 0
    }

    lanes[lanes.size - 1].put(word, used, alphabet)
    used += word.size
  }

  lanes.shrink_to_fit()
  lanes
}

fn Lane.put(edit self, word: Word, first_bit: Bit, alphabet: Alphabet) {
  claim @letters.size == old @letters.size and @first_word == old @first_word
  claim @last_bits.count_ones() <= (old @last_bits).count_ones() + 1

  @first_bits |= u64(1) << first_bit
  @last_bits |= u64(1) << (first_bit + word.size - 1)
  for offset, letter in word {
    for symbol in alphabet.stand_ins[letter] { @letters[symbol] |= u64(1) << (first_bit + offset) }
  }
}

// The number of the word whose last letter is this bit.
pub inline fn Lane.word_at(self, last_bit: Bit) -> Size {
  proved require has_bit(@last_bits, last_bit)
  claim every count: Int {
    if @is_within(count) { result < count }
  }

  @first_word + (@last_bits & ((u64(1) << last_bit) - 1)).count_ones()
}

// The first letter of that word.
pub inline fn Lane.first_letter(self, last_bit: Bit) -> Bit {
  claim never panics

  (@first_bits & (u64.max_value() >> (63 - last_bit))).bit_width() - 1
}

// All of its letters.
pub inline fn Lane.word_bits(self, last_bit: Bit) -> u64 {
  (u64.max_value() <<% @first_letter(last_bit)) & (u64.max_value() >> (63 - last_bit))
}

// Reads one symbol as a letter. Each partial match moves on, or repeats its letter.
pub inline fn Lane.follow(self, live: u64, symbol: Symbol) -> u64 {
  (((live <<% 1) & ~@first_bits) | live) & @letters[symbol]
}

// Does the same, and each word may start too. A word's last bit spills into the next word's first,
// which is harmless, as that's set.
pub inline fn Lane.advance(self, live: u64, symbol: Symbol) -> u64 {
  ((live <<% 1) | live | @first_bits) & @letters[symbol]
}

// The letters that the last `count` symbols before `end` stand for. In a run of separators that's
// too long to skip, a partial match only survives if one of the latest was its letter.
pub fn Lane.letters_before(self, text: Str, end: Size, count: Size, alphabet: Alphabet) -> u64 {
  proved require @is_for(alphabet) and text.is_boundary(end)
  claim never panics
  claim terminates

  var letters = u64(0), at = end
  for _ in 0..count {
    invariant text.is_boundary(at)

    (symbol, start) = alphabet.previous(text, at)
    letters |= @letters[symbol]
    at = start
  }

  letters
}
