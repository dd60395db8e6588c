part of verbatim

spec fn is_spelling_at(spellings: [u8], place: Int, word: [Letter], alphabet: Alphabet) -> Bool {
  0 <= place < spellings.size - word.size
    and spellings[place + word.size] == other
    and every index, letter in word {
      alphabet.reads_as(spellings[place + index], letter, :allowed)
    }
}

// Whether each slot that's filled leads to the spelling of one of the words.
pub spec fn Verbatim.is_for(self, alphabet: Alphabet) -> Bool {
  every filling in @slots {
    filling == free or any word in @words {
      is_spelling_at(@spellings, filling >> fingerprint_bits, word, alphabet)
    }
  }
}

pub spec fn words_of(table: read Verbatim?) -> [Word] {
  if table is some(known) { known.words } else { [] }
}

// Whether the symbols from `first` on are those of a spelling, up to and including its first
// `other`.
spec fn agrees(spelling: [u8], symbols: [Symbol], first: Int) -> Bool {
  every index in 0..spelling.size {
    nth(symbols, first + index) == spelling[index]
      or any earlier in 0..index { spelling[earlier] == other }
  }
}

// Whether the symbols from `first` on are one for each letter, and then `other`.
pub spec fn is_typed_at(symbols: [Symbol], first: Int, word: [Letter], alphabet: Alphabet) -> Bool {
  nth(symbols, first + word.size) == other and every index, letter in word {
    alphabet.reads_as(nth(symbols, first + index), letter, :allowed)
  }
}

// A match that starts in a word which the table has is wholly inside that word.
pub proof fn spares_rightly(
  words: [Word],
  word: Word,
  start: Int,
  search: Search,
  first: Int,
  last: Int,
) {
  require words.has(word) and is_typed_at(search.symbols, start, word, search.alphabet)
  require start <= first and every at in start..first { nth(search.symbols, at) != other }
  require search.is_match(first, last)
  claim is_inside(words, search.symbols, first, last, search.alphabet)

  allowed = Search {
    word,
    kind: :allowed,
    max_separators: 0,
    symbols: search.symbols,
    alphabet: search.alphabet,
  }

  search.has_no_other(first, last, search.word.size - 1)
  allowed.reaches_in_turn(start, word.size - 1)
}
