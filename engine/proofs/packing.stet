part of lanes

// Whether no word has a bit from `used` on.
spec fn Lane.is_free_from(self, used: Int) -> Bool {
  every bit in used..max_letters {
    has_bit(@first_bits, bit) == (bit == 0)
      and not has_bit(@last_bits, bit)
      and every letters in @letters { not has_bit(letters, bit) }
  }
}

// Whether `after` is `before` with a word's letters added from a bit on.
spec fn has_letters(
  before: [u64],
  after: [u64],
  word: [Letter],
  kind: Kind,
  first_bit: Int,
  alphabet: Alphabet,
) -> Bool {
  after.size == before.size and every symbol in 0..before.size {
    every bit in 0..max_letters {
      is_added = first_bit <= bit < first_bit + word.size
        and is_stand_in(symbol, word[bit - first_bit], kind, alphabet)
      has_bit(after[symbol], bit) == (has_bit(before[symbol], bit) or is_added)
    }
  }
}

spec fn is_with_word(
  before: Lane,
  after: Lane,
  word: [Letter],
  first_bit: Int,
  alphabet: Alphabet,
) -> Bool {
  0 <= first_bit < first_bit + word.size <= max_letters
    and after.kind == before.kind
    and after.first_word == before.first_word
    and after.first_bits == before.first_bits | (u64(1) << first_bit)
    and after.last_bits == before.last_bits | (u64(1) << (first_bit + word.size - 1))
    and has_letters(before.letters, after.letters, word, before.kind, first_bit, alphabet)
}

proof fn counts_new_top_bit(bits: u64, used: Bit, top: Bit) {
  require used <= top and every bit in used..max_letters { not has_bit(bits, bit) }
  claim (bits | (u64(1) << top)).count_ones() == bits.count_ones() + 1
  claim (bits | (u64(1) << top)) & ((u64(1) << top) - 1) == bits
  claim every bit in 0..used {
    (bits | (u64(1) << top)) & ((u64(1) << bit) - 1) == bits & ((u64(1) << bit) - 1)
  }

  prove bits >> used == 0 by bits
}

// Putting the next word in a lane's free bits leaves its other words as they were.
proof fn adds_word(
  before: Lane,
  after: Lane,
  words: [Word],
  number: Int,
  used: Int,
  alphabet: Alphabet,
) {
  require 0 <= number < words.size and before.first_word + before.last_bits.count_ones() == number
  require is_with_word(before, after, words[number], used, alphabet)
  require before.is_free_from(used) and before.is_made_of(words, alphabet)
  claim after.is_free_from(used + words[number].size) and after.is_made_of(words, alphabet)
  claim after.first_word + after.last_bits.count_ones() == number + 1 and after.has_number(number)
  claim every word in 0..number {
    if before.has_number(word) { after.has_number(word) }
  }

  top = used + words[number].size - 1
  counts_new_top_bit(before.last_bits, used, top)
  prove every bit in 0..max_letters {
    has_bit(after.first_bits, bit) == (has_bit(before.first_bits, bit) or bit == used)
      and has_bit(after.last_bits, bit) == (has_bit(before.last_bits, bit) or bit == top)
  }

  prove after.word_number(top) == number
  prove after.has_word(words[number], top, alphabet)
  prove every bit in 0..used { after.word_number(bit) == before.word_number(bit) }

  prove every bit in 0..used {
    if has_bit(before.last_bits, bit) {
      after.has_word(words[before.word_number(bit)], bit, alphabet)
    }
  }
}
