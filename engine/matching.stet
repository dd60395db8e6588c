// What it means for some symbols to match a word. This is only for claims, and is never run.

import ./alphabet { Alphabet, Kind, Letter, Symbol, nth, other }
import ./lanes { Word }

part proofs/matching

// One word, and the symbols that it's looked for in. Places are indexes of `symbols`, and letters
// are indexes of `word`.
pub spec data Search {
  word: List<Letter>,
  kind: Kind,
  max_separators: Int,
  symbols: List<Symbol>,
  alphabet: Alphabet,
}

// Whether the symbol at a place stands for one of the word's letters.
pub spec fn Search.has_letter(self, at: Int, letter: Int) -> Bool {
  0 <= at < @symbols.size
    and 0 <= letter < @word.size
    and @alphabet.reads_as(@symbols[at], @word[letter], @kind)
}

// Whether the symbol at a place takes a match from one letter to another. It may be the next
// letter, the same one again, or one of a few separators after it.
pub spec fn Search.is_step(self, at: Int, from: Int, to: Int) -> Bool {
  if @has_letter(at, to) { return to == from + 1 or to == from }
  to == from
    and @alphabet.is_separator(nth(@symbols, at))
    and any earlier in at - @max_separators..at { @has_letter(earlier, to) }
}

// Whether the symbols `first..=last` read as the word, up to and including one letter.
pub spec fn Search.reaches(self, first: Int, last: Int, letter: Int) -> Bool {
  opaque

  decreases max(last - first, 0)
  claim if result {
    0 <= first <= last < @symbols.size and 0 <= letter < @word.size and letter <= last - first
  }

  if last <= first {
    return last == first and letter == 0 and @has_letter(first, 0)
  }

  (@reaches(first, last - 1, letter) and @is_step(last, letter, letter))
    or (@reaches(first, last - 1, letter - 1) and @is_step(last, letter - 1, letter))
}

// Whether they're the whole word, from its first letter to its last.
pub spec fn Search.is_match(self, first: Int, last: Int) -> Bool {
  @reaches(first, last, @word.size - 1) and @has_letter(last, @word.size - 1)
}

pub spec fn Search.has_match(self) -> Bool { @has_match_in(0, @symbols.size) }

// Whether there's a match among the symbols `start..end`.
pub spec fn Search.has_match_in(self, start: Int, end: Int) -> Bool {
  any first in start..end {
    any last in first..end { @is_match(first, last) }
  }
}

// Whether a match has all of the symbols `first..=last` in it.
pub spec fn Search.has_match_around(self, first: Int, last: Int) -> Bool {
  any start in 0..first + 1 {
    any end in last..@symbols.size { @is_match(start, end) }
  }
}

// Whether those are wholly inside one of these allowed words, with no separators put in.
pub spec fn is_inside(
  words: [Word],
  symbols: [Symbol],
  first: Int,
  last: Int,
  alphabet: Alphabet,
) -> Bool {
  any word in words {
    Search { word, kind: :allowed, max_separators: 0, symbols, alphabet }.has_match_around(
      first, last,
    )
  }
}

// Whether the symbols `first..=last` are a match that has no other inside it.
pub spec fn Search.is_shortest(self, first: Int, last: Int) -> Bool {
  opaque

  claim if result { @is_match(first, last) }

  @is_match(first, last) and every start in first..last + 1 {
    every end in start..last + 1 {
      if @is_match(start, end) { start == first and end == last }
    }
  }
}

// Whether a match from `first` reaches the symbol `cut`, or is still going on where the text ends.
pub spec fn Search.crosses(self, first: Int, cut: Int) -> Bool {
  (any last in cut..@symbols.size { @is_match(first, last) })
    or any letter in 0..@word.size { @reaches(first, @symbols.size - 1, letter) }
}
