// A list of words as shift-and automata, packed side by side into 64-bit lanes.
//
// Each letter of each word has a bit, which is set while the text so far ends in that word's
// letters up to there. A few word operations advance all of a lane's partial matches.

import ./alphabet { Alphabet, Kind, Letter, Symbol, nth, other }

part proofs/packing

// A word has to fit in one lane.
pub const max_letters = 64

pub type Word = List<Letter> where 1 <= it.size <= max_letters

// A letter's place in its lane.
pub type Bit = Int where 0 <= it < max_letters

// One lane's automaton.
pub type Lane {
  pub readonly kind: ProofOnly<Kind>,

  // For each symbol, the letters that it can stand for.
  pub readonly letters: List<u64>,

  // The first and the last letters of its words, and the number of the first of those.
  pub readonly first_bits: u64,
  pub readonly last_bits: u64,
  first_word: Size,
}
  // `other` ends every match.
  claim @letters.size > 0 and @letters[other] == 0
  claim @first_bits & 1 == 1 and @first_word <= Size.max_items()

pub spec fn Lane.is_for(self, alphabet: Alphabet) -> Bool { @letters.size == alphabet.size }

// Whether all of its words are among the first `count`.
pub spec fn Lane.is_within(self, count: Int) -> Bool {
  @first_word + @last_bits.count_ones() <= count
}

// Whether the bits up to `last_bit` are this word's automaton.
pub spec fn Lane.has_word(self, word: [Letter], last_bit: Int, alphabet: Alphabet) -> Bool {
  first_bit = last_bit + 1 - word.size
  0 <= first_bit <= last_bit < max_letters and every bit in first_bit..last_bit + 1 {
    has_bit(@first_bits, bit) == (bit == first_bit)
      and has_bit(@last_bits, bit) == (bit == last_bit)
      and every symbol in 0..@letters.size {
        has_bit(@letters[symbol], bit)
          == is_stand_in(symbol, word[bit - first_bit], @kind, alphabet)
      }
  }
}

spec fn is_stand_in(symbol: Int, letter: Letter, kind: Kind, alphabet: Alphabet) -> Bool {
  u32.of(symbol) is some(known) and alphabet.reads_as(known, letter, kind)
}

// The number of the word whose last letter is this bit.
pub spec fn Lane.word_number(self, last_bit: Int) -> Int {
  opaque

  if not 0 <= last_bit < max_letters { return -1 }
  @first_word + (@last_bits & ((u64(1) << last_bit) - 1)).count_ones()
}

// Whether each of its last letters ends the word that it numbers.
pub spec fn Lane.is_made_of(self, words: [Word], alphabet: Alphabet) -> Bool {
  every bit in 0..max_letters {
    if has_bit(@last_bits, bit) {
      0 <= @word_number(bit) < words.size and @has_word(words[@word_number(bit)], bit, alphabet)
    }
  }
}

pub spec fn Lane.has_number(self, word: Int) -> Bool {
  any bit in 0..max_letters { has_bit(@last_bits, bit) and @word_number(bit) == word }
}

// Gives each word the next free bits, in order, and starts a new lane when it doesn't fit.
pub fn pack(words: [Word], kind: Kind, alphabet: Alphabet) -> List<Lane> {
  claim every lane in result {
    lane.is_for(alphabet) and lane.is_within(words.size) and lane.is_made_of(words, alphabet)
  }

  claim every lane in result { lane.kind == kind }
  claim every word in 0..words.size {
    any lane in result { lane.has_number(word) }
  }

  var lanes = List<Lane>(), packed = 0
  while packed < words.size {
    (lane, end) = fill_lane(words, kind, packed, alphabet)
    lanes.push(lane)
    packed = end
  }

  lanes.shrink_to_fit()
  lanes
}

// Returns a lane of the words from `start` on, and the number of the first that didn't fit.
fn fill_lane(words: [Word], kind: Kind, start: Size, alphabet: Alphabet) -> (Lane, Size) {
  proved require start < words.size
  claim result.0.is_for(alphabet) and result.0.is_within(words.size)
  claim result.0.is_made_of(words, alphabet) and result.0.kind == kind
  claim every word in start..result.1 { result.0.has_number(word) }

  letters = List.filled(alphabet.size, u64(0))
  var lane = Lane {
    kind: proof_only(kind),
    letters,
    first_bits: 1,
    last_bits: 0,
    first_word: start,
  }

  var used = 0, end = start
  while end < words.size and used + words[end].size <= max_letters {
    spec before = lane
    lane.put(words[end], kind, used, alphabet)
    proof adds_word(before, lane, words, end, used, alphabet)
    used += words[end].size
    end += 1
  }

  (lane, end)
}

fn Lane.put(edit self, word: Word, kind: Kind, first_bit: Bit, alphabet: Alphabet) {
  proved require @is_for(alphabet) and @kind == kind and first_bit + word.size <= max_letters
  claim is_with_word(old self, self, word, first_bit, alphabet)

  @first_bits |= u64(1) << first_bit
  @last_bits |= u64(1) << (first_bit + word.size - 1)
  for offset, letter in word {
    spec before = @letters
    stand_ins = alphabet.stand_ins[letter]
    for index, symbol in stand_ins {
      invariant every each in 0..before.size {
        is_added = is_stand_in(each, letter, kind, alphabet)
          and any done in 0..index { stand_ins[done] == each }
        every bit in 0..max_letters {
          has_bit(@letters[each], bit)
            == (has_bit(before[each], bit) or (is_added and bit == first_bit + offset))
        }
      }

      if not alphabet.counts_in(kind, symbol, letter) { continue }
      @letters[symbol] |= u64(1) << (first_bit + offset)
    }
  }
}

// Works out `word_number`.
pub inline fn Lane.word_at(self, last_bit: Bit) -> Size {
  proved require has_bit(@last_bits, last_bit)
  claim result == @word_number(last_bit)
  claim every count: Int {
    if @is_within(count) { result < count }
  }

  @first_word + (@last_bits & ((u64(1) << last_bit) - 1)).count_ones()
}

// The first letter of the word whose last letter is this bit.
pub inline fn Lane.first_letter(self, last_bit: Bit) -> Bit {
  claim result <= last_bit and has_bit(@first_bits, result)
  claim never panics

  (@first_bits & (u64.max_value() >> (63 - last_bit))).bit_width() - 1
}

// All of its letters.
pub inline fn Lane.word_bits(self, last_bit: Bit) -> u64 {
  claim every bit in @first_letter(last_bit)..last_bit + 1 { has_bit(result, bit) }
  claim never panics

  (u64.max_value() <<% @first_letter(last_bit)) & (u64.max_value() >> (63 - last_bit))
}

// Reads one symbol as a letter. Each partial match moves on, or repeats its letter.
pub inline fn Lane.follow(self, live: u64, symbol: Symbol) -> u64 {
  require symbol < @letters.size
  claim never panics

  (((live <<% 1) & ~@first_bits) | live) & @letters[symbol]
}

// Does the same, and each word may start too. A word's last bit spills into the next word's first,
// which is harmless, as that's set.
pub inline fn Lane.advance(self, live: u64, symbol: Symbol) -> u64 {
  require symbol < @letters.size
  claim never panics

  ((live <<% 1) | live | @first_bits) & @letters[symbol]
}

// The letters that can come just before these: the same ones, or the previous ones of their words.
pub inline fn Lane.retreat(self, live: u64) -> u64 { ((live & ~@first_bits) >> 1) | live }

// Whether one of the symbols `start..end` stands for a letter.
pub spec fn Lane.has_letter_in(self, symbols: [Symbol], start: Int, end: Int, bit: Int) -> Bool {
  any at in start..end { has_bit(@letters.get(nth(symbols, at)) else 0, bit) }
}

// The letters that the first `count` symbols from `start` on stand for.
pub fn Lane.letters_after(self, text: Str, start: Size, count: Size, alphabet: Alphabet) -> u64 {
  spec symbols = alphabet.symbols(text)
  spec index = alphabet.index(text, start)

  proved require @is_for(alphabet) and text.is_boundary(start)
  claim every bit in 0..max_letters {
    has_bit(result, bit) == @has_letter_in(symbols, index, index + count, bit)
  }

  claim never panics
  claim terminates

  proof alphabet.keeps_order(text, start, start)
  var letters = u64(0), at = start
  for done in 0..count {
    invariant text.is_boundary(at) and alphabet.index(text, at) == min(index + done, symbols.size)
    invariant every bit in 0..max_letters {
      has_bit(letters, bit) == @has_letter_in(symbols, index, index + done, bit)
    }

    (symbol, end) = alphabet.next(text, at)
    letters |= @letters[symbol]
    at = end
  }

  letters
}

// The letters that the last `count` symbols before `end` stand for. In a run of separators that's
// too long to skip, a partial match only survives if one of the latest was its letter.
pub fn Lane.letters_before(self, text: Str, end: Size, count: Size, alphabet: Alphabet) -> u64 {
  spec symbols = alphabet.symbols(text)
  spec index = alphabet.index(text, end)

  proved require @is_for(alphabet) and text.is_boundary(end)
  claim every bit in 0..max_letters {
    has_bit(result, bit) == @has_letter_in(symbols, index - count, index, bit)
  }

  claim never panics
  claim terminates

  var letters = u64(0), at = end
  for done in 0..count {
    invariant text.is_boundary(at) and alphabet.index(text, at) == max(index - done, 0)
    invariant every bit in 0..max_letters {
      has_bit(letters, bit) == @has_letter_in(symbols, index - done, index, bit)
    }

    (symbol, start) = alphabet.previous(text, at)
    letters |= @letters[symbol]
    at = start
  }

  letters
}
