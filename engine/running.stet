// What the bits of a running lane say about the matches of its words. This is only for proofs.

import ./alphabet { Alphabet, Symbol, nth }
import ./lanes { Lane, max_letters }
import ./lexicon { Lexicon }
import ./matching { Search, is_inside }

// One of a lexicon's lanes, on one text's symbols. Here a word goes by the bit of its last letter.
pub spec data Run { lane: Lane, lexicon: Lexicon, symbols: List<Symbol>, alphabet: Alphabet }

pub spec fn run_of(lexicon: Lexicon, number: Int, text: Str, alphabet: Alphabet) -> Run {
  require 0 <= number < lexicon.lanes.size

  Run { lane: lexicon.lanes[number], lexicon, symbols: alphabet.symbols(text), alphabet }
}

pub spec fn Run.is_valid(self) -> Bool {
  @lane.is_for(@alphabet)
    and @lane.kind == @lexicon.kind
    and @lane.is_made_of(@lexicon.words, @alphabet)
    and every symbol in @symbols { symbol < @alphabet.size }
}

pub spec fn Run.has_word(self, word: Int) -> Bool { has_bit(@lane.last_bits, word) }

pub spec fn Run.search(self, word: Int) -> Search {
  @lexicon.search(@lane.word_number(word), @symbols, @alphabet)
}

pub spec fn Run.bit(self, word: Int, letter: Int) -> Int {
  word + 1 - @search(word).word.size + letter
}

pub spec fn Run.symbol(self, at: Int) -> Symbol { nth(@symbols, at) }

// Whether one of the symbols `start..end` stood for each letter that's live.
pub spec fn Run.is_recent(self, live: u64, start: Int, end: Int) -> Bool {
  every bit in 0..max_letters {
    if has_bit(live, bit) { @lane.has_letter_in(@symbols, start, end, bit) }
  }
}

// Whether `after` is what the symbol at a place leaves of `before`. New matches start if `is_open`.
pub spec fn Run.is_step(self, before: u64, after: u64, at: Int, is_open: Bool) -> Bool {
  symbol = @symbol(at)
  if symbol >= @lane.letters.size { return false }
  moved = if is_open { @lane.advance(before, symbol) } else { @lane.follow(before, symbol) }
  every bit in 0..max_letters {
    is_kept = @alphabet.is_separator(symbol)
      and has_bit(before, bit)
      and @lane.has_letter_in(@symbols, at - @lexicon.max_separators, at + 1, bit)
    has_bit(after, bit) == (has_bit(moved, bit) or is_kept)
  }
}

// A lane's step is the step of each of its words.
pub proof fn Run.steps_letter(
  self,
  before: u64,
  after: u64,
  at: Int,
  is_open: Bool,
  word: Int,
  letter: Int,
) {
  spec search = @search(word)
  spec bit = @bit(word, letter)

  require @is_valid() and @is_step(before, after, at, is_open)
  require @has_word(word) and 0 <= letter < search.word.size

  claim has_bit(after, bit)
    == ((has_bit(before, bit) and search.is_step(at, letter, letter))
      or (letter > 0 and has_bit(before, bit - 1) and search.is_step(at, letter - 1, letter))
      or (letter == 0 and is_open and search.has_letter(at, 0)))

  prove @lane.has_word(search.word, word, @alphabet) and 0 <= bit < max_letters
  prove every place in at - @lexicon.max_separators..at + 1 {
    has_bit(@lane.letters[@symbol(place)], bit) == search.has_letter(place, letter)
  }

  prove has_bit(@lane.first_bits, bit) == (letter == 0)
  letters = @lane.letters[@symbol(at)]
  prove has_bit(letters, bit) == search.has_letter(at, letter)
  moves_bit(before, @lane.first_bits, letters, bit)
}

proof fn moves_bit(live: u64, first_bits: u64, letters: u64, bit: Int) {
  require 0 <= bit < max_letters
  claim has_bit((((live <<% 1) & ~first_bits) | live) & letters, bit)
    == (has_bit(letters, bit)
      and (has_bit(live, bit) or (has_bit(live, bit - 1) and not has_bit(first_bits, bit))))
  claim has_bit(((live <<% 1) | live | first_bits) & letters, bit)
    == (has_bit(letters, bit)
      and (has_bit(live, bit) or has_bit(live, bit - 1) or has_bit(first_bits, bit)))
}

// Whether each live letter is reached at `at`, by a match that starts in `low..=high`.
pub spec fn Run.are_real(self, live: u64, low: Int, high: Int, at: Int) -> Bool {
  opaque

  claim live != 0 or result

  every word in 0..max_letters {
    every letter in 0..@search(word).word.size {
      if @has_word(word) and has_bit(live, @bit(word, letter)) {
        any first in low..high + 1 { @search(word).reaches(first, at, letter) }
      }
    }
  }
}

pub proof fn Run.stay_real(
  self,
  before: u64,
  after: u64,
  low: Int,
  high: Int,
  at: Int,
  is_open: Bool,
) {
  require @is_valid() and @is_step(before, after, at, is_open)
  require @are_real(before, low, high, at - 1) and (not is_open or low <= at <= high)
  claim @are_real(after, low, high, at)

  prove every word in 0..max_letters {
    every letter in 0..@search(word).word.size {
      if @has_word(word) and has_bit(after, @bit(word, letter)) {
        any first in low..high + 1 { @search(word).reaches(first, at, letter) }
      }
    }
  } by {
    search = @search(word)
    @steps_letter(before, after, at, is_open, word, letter)
    prove every first in low..high + 1 {
      if (search.reaches(first, at - 1, letter) and search.is_step(at, letter, letter))
          or (search.reaches(first, at - 1, letter - 1)
            and search.is_step(at, letter - 1, letter)) {
        search.reaches(first, at, letter)
      }
    }

    unfold search.reaches(at, at, 0)
  }
}

// Fewer bits are real too, and so are the same ones for a wider range of starts.
pub proof fn Run.fewer_are_real(
  self,
  live: u64,
  fewer: u64,
  low: Int,
  high: Int,
  higher: Int,
  at: Int,
) {
  require @are_real(live, low, high, at) and fewer & ~live == 0 and high <= higher
  claim @are_real(fewer, low, higher, at)
}

// A word whose last letter is live has a match.
pub proof fn Run.ends_word(self, live: u64, low: Int, high: Int, at: Int, word: Int) {
  require @is_valid() and @are_real(live, low, high, at) and @has_word(word) and has_bit(live, word)
  claim any first in low..high + 1 {
    @search(word).reaches(first, at, @search(word).word.size - 1)
  }

  prove @bit(word, @search(word).word.size - 1) == word
}

// Whether each shortest match from `first` that hasn't ended before `at` is live, and is `unseen`.
pub spec fn Run.has_shortest(self, live: u64, unseen: u64, first: Int, at: Int) -> Bool {
  opaque

  every word in 0..max_letters {
    every last in at..@symbols.size {
      if @has_word(word) and @search(word).is_shortest(first, last) {
        has_bit(unseen, word)
          and has_bit(live, @bit(word, @search(word).letter_at(first, last, at)))
      }
    }
  }
}

pub proof fn Run.starts(self, own: u64, first: Int) {
  require @is_valid() and own == @lane.advance(0, @symbol(first))
  claim @are_real(own, first, first, first) and @has_shortest(own, @lane.last_bits, first, first)
  claim @is_recent(own, first, first + 1)

  @stay_real(0, own, first, first, first, true)
  prove every word in 0..max_letters {
    every last in first..@symbols.size {
      if @has_word(word) and @search(word).is_shortest(first, last) {
        has_bit(own, @bit(word, @search(word).letter_at(first, last, first)))
      }
    }
  } by {
    @search(word).follows_shortest(first, last, first)
    @steps_letter(0, own, first, true, word, 0)
  }
}

// A shortest match that ends here has its last letter live. One that goes on has another.
proof fn Run.sorts_one(self, own: u64, unseen: u64, first: Int, at: Int, word: Int, last: Int) {
  spec bit = @bit(word, @search(word).letter_at(first, last, at))

  require @is_valid() and @has_shortest(own, unseen, first, at) and @are_real(own, first, first, at)
  require @has_word(word) and @search(word).is_shortest(first, last) and first <= at <= last

  claim has_bit(unseen, word) and has_bit(own, word) == (at == last)
  claim at == last or has_bit(own & ~@lane.last_bits, bit)

  unfold @has_shortest(own, unseen, first, at)
  @search(word).follows_shortest(first, last, at)
  prove @lane.has_word(@search(word).word, word, @alphabet)
  if has_bit(own, word) { @ends_word(own, first, first, at, word) }
}

// The same, for all of them.
pub proof fn Run.sorts_shortest(self, own: u64, unseen: u64, first: Int, at: Int) {
  require @is_valid() and @has_shortest(own, unseen, first, at) and @are_real(own, first, first, at)
  require first <= at
  claim every word in 0..max_letters {
    every last in at..@symbols.size {
      if @has_word(word) and @search(word).is_shortest(first, last) {
        if at == last { has_bit(own & unseen, word) } else { own & ~@lane.last_bits != 0 }
      }
    }
  } by {
    @sorts_one(own, unseen, first, at, word, last)
  }
}

// Dropping the matches that have ended, and those that a later start has caught up with, loses no
// shortest match.
pub proof fn Run.keeps_shortest(
  self,
  own: u64,
  unseen: u64,
  moved: u64,
  later: u64,
  first: Int,
  at: Int,
) {
  require @is_valid() and @has_shortest(own, unseen, first, at - 1) and first < at
  require @are_real(own, first, first, at - 1) and @are_real(later, first + 1, at, at)
  require @is_step(own & ~@lane.last_bits, moved, at, false)
  claim @has_shortest(moved & ~later, unseen & ~own, first, at)
  claim @are_real(moved & ~later, first, first, at)

  @fewer_are_real(own, own & ~@lane.last_bits, first, first, first, at - 1)
  @stay_real(own & ~@lane.last_bits, moved, first, first, at, false)
  prove every word in 0..max_letters {
    every last in at..@symbols.size {
      if @has_word(word) and @search(word).is_shortest(first, last) {
        has_bit(unseen & ~own, word)
          and has_bit(moved & ~later, @bit(word, @search(word).letter_at(first, last, at)))
      }
    }
  } by {
    letter = @search(word).letter_at(first, last, at)
    @sorts_one(own, unseen, first, at - 1, word, last)
    @search(word).follows_shortest(first, last, at)
    @steps_letter(own & ~@lane.last_bits, moved, at, false, word, letter)
    unfold @are_real(later, first + 1, at, at)
    prove not has_bit(later, @bit(word, letter))
  }
}

// Where no separators are allowed, a step is just `advance` or `follow`.
pub proof fn Run.steps_plainly(self, live: u64, high: Int, at: Int, is_open: Bool) {
  require @is_valid() and @lexicon.max_separators == 0
  require @are_real(live, 0, high, at - 1) and (not is_open or 0 <= at <= high)
  require @symbol(at) < @lane.letters.size

  spec after = if is_open {
    @lane.advance(live, @symbol(at))
  } else {
    @lane.follow(live, @symbol(at))
  }

  claim @are_real(after, 0, high, at)

  @stay_real(live, after, 0, high, at, is_open)
}

// Then a live last letter ends a match.
pub proof fn Run.ends_plainly(self, live: u64, high: Int, at: Int) {
  require @is_valid() and @lexicon.kind == :allowed and @lexicon.max_separators == 0
  require @are_real(live, 0, high, at) and live & @lane.last_bits != 0
  claim is_inside(@lexicon.words, @symbols, high, at, @alphabet)

  word = (live & @lane.last_bits).trailing_zeros()
  @ends_word(live, 0, high, at, word)
  search = @search(word)
  prove every first in 0..high + 1 {
    if search.reaches(first, at, search.word.size - 1) { search.is_match(first, at) }
  }
}

pub spec fn Run.is_crossed(self, first: Int, cut: Int) -> Bool {
  any word in 0..max_letters { @has_word(word) and @search(word).crosses(first, cut) }
}

// Whether each letter that a match from `first` reaches at `at` is live.
pub spec fn Run.has_all(self, live: u64, first: Int, at: Int) -> Bool {
  opaque

  every word in 0..max_letters {
    every letter in 0..@search(word).word.size {
      if @has_word(word) and @search(word).reaches(first, at, letter) {
        has_bit(live, @bit(word, letter))
      }
    }
  }
}

pub proof fn Run.keeps_all(self, before: u64, after: u64, first: Int, at: Int) {
  require @is_valid() and first <= at and @is_step(before, after, at, at == first)
  require at == first or @has_all(before, first, at - 1)
  claim @has_all(after, first, at)

  prove every word in 0..max_letters {
    every letter in 0..@search(word).word.size {
      if @has_word(word) and @search(word).reaches(first, at, letter) {
        has_bit(after, @bit(word, letter))
      }
    }
  } by {
    @steps_letter(before, after, at, at == first, word, letter)
  }
}

// No match goes on once nothing is live.
pub proof fn Run.has_died(self, first: Int, at: Int, cut: Int) {
  require @has_all(0, first, at) and first <= at <= cut and at < @symbols.size
  claim not @is_crossed(first, cut)

  prove every word in 0..max_letters {
    not (@has_word(word) and @search(word).crosses(first, cut))
  } by {
    @search(word).passes(first, cut, at)
  }
}

// No match ends at a symbol that's read as no live word's last letter.
pub proof fn Run.ends_none(self, live: u64, first: Int, at: Int) {
  require @is_valid() and first < at and @has_all(live, first, at - 1)
  require @symbol(at) < @lane.letters.size
    and @lane.follow(live, @symbol(at)) & @lane.last_bits == 0
  claim if @is_crossed(first, at) { @is_crossed(first, at + 1) }

  unfold @has_all(live, first, at - 1)
  prove every word in 0..max_letters {
    not (@has_word(word) and @search(word).is_match(first, at))
  } by {
    search = @search(word)
    unfold search.reaches(first, at, search.word.size - 1)
    prove @lane.has_word(search.word, word, @alphabet)
    prove has_bit(live, word) or (has_bit(live, word - 1) and not has_bit(@lane.first_bits, word))
  }
}

// Repeats of a symbol that changes nothing can be passed over, if one more follows them.
pub proof fn Run.passes_repeats(self, live: u64, first: Int, at: Int, later: Int, cut: Int) {
  require @is_valid() and @has_all(live, first, at) and first <= at <= later < @symbols.size - 1
  require every each in at..later + 2 { @symbol(each) == @symbol(at) }
  require not @alphabet.is_separator(@symbol(at))
  require @symbol(at) < @lane.letters.size and @lane.follow(live, @symbol(at)) == live
  decreases later - at
  claim @has_all(live, first, later)
  claim if @is_crossed(first, max(cut, at + 1)) { @is_crossed(first, max(cut, later + 1)) }

  if at < later {
    @passes_repeats(live, first, at, later - 1, cut)
    @keeps_all(live, live, first, later)
    prove every word in 0..max_letters {
      if @search(word).is_match(first, later) { @search(word).is_match(first, later + 1) }
    }
  }
}

// Whether `later` has all that's reached at `at` from after `first`, and those matches are all
// behind each one in `own`, and none of its word has ended.
pub spec fn Run.is_ahead(self, own: u64, later: u64, first: Int, at: Int) -> Bool {
  opaque

  every word in 0..max_letters {
    every letter in 0..@search(word).word.size {
      not @has_word(word)
        or ((has_bit(later, @bit(word, letter)) or not @is_reached_after(word, letter, first, at))
          and (not has_bit(own, @bit(word, letter)) or @leads(word, letter, first, at)))
    }
  }
}

spec fn Run.is_reached_after(self, word: Int, letter: Int, first: Int, at: Int) -> Bool {
  any start in first + 1..at + 1 { @search(word).reaches(start, at, letter) }
}

spec fn Run.leads(self, word: Int, letter: Int, first: Int, at: Int) -> Bool {
  not @search(word).has_match_in(first + 1, at + 1)
    and every further in letter..@search(word).word.size {
      not @is_reached_after(word, further, first, at)
    }
}

proof fn Run.steps_later(self, word: Int, letter: Int, first: Int, at: Int) {
  spec search = @search(word)

  require @is_reached_after(word, letter, first, at)

  claim (letter == 0 and search.has_letter(at, 0))
    or (@is_reached_after(word, letter, first, at - 1) and search.is_step(at, letter, letter))
    or (@is_reached_after(word, letter - 1, first, at - 1)
      and search.is_step(at, letter - 1, letter))
}

// Whether each shortest match from `first` that ends before `at` has been seen.
pub spec fn Run.has_seen(self, unseen: u64, first: Int, at: Int) -> Bool {
  every word in 0..max_letters {
    every last in first..at {
      not (@has_word(word) and has_bit(unseen, word) and @search(word).is_shortest(first, last))
    }
  }
}

pub proof fn Run.starts_ahead(self, own: u64, first: Int) { claim @is_ahead(own, 0, first, first) }

pub proof fn Run.stays_ahead(
  self,
  own: u64,
  later: u64,
  moved: u64,
  moved_later: u64,
  first: Int,
  at: Int,
) {
  require @is_valid() and first < at and @is_ahead(own, later, first, at - 1)
  require @is_step(own & ~@lane.last_bits, moved, at, false)
    and @is_step(later, moved_later, at, true)
  claim @is_ahead(moved & ~moved_later, moved_later, first, at)

  unfold @is_ahead(own, later, first, at - 1)
  prove every word in 0..max_letters {
    every letter in 0..@search(word).word.size {
      if @has_word(word) and @is_reached_after(word, letter, first, at) {
        has_bit(moved_later, @bit(word, letter))
      }
    }
  } by {
    @steps_later(word, letter, first, at)
    @steps_letter(later, moved_later, at, true, word, letter)
  }

  prove every word in 0..max_letters {
    every letter in 0..@search(word).word.size {
      if @has_word(word) and has_bit(moved & ~moved_later, @bit(word, letter)) {
        @leads(word, letter, first, at)
      }
    }
  } by {
    prove @leads(word, letter, first, at - 1)
    prove every further in letter..@search(word).word.size {
      not @is_reached_after(word, further, first, at)
    } by {
      @steps_later(word, further, first, at)
    }
  }
}

// So the first time that a word's last letter is in `own`, it ends a shortest match.
pub proof fn Run.ends_shortest(self, own: u64, later: u64, unseen: u64, first: Int, at: Int) {
  require @is_valid() and @is_ahead(own, later, first, at) and @has_seen(unseen, first, at)
  require @are_real(own, first, first, at)
  claim every word in 0..max_letters {
    if @has_word(word) and has_bit(own & unseen, word) { @search(word).is_shortest(first, at) }
  } by {
    search = @search(word)
    @ends_word(own, first, first, at, word)
    search.was_read(first, at, search.word.size - 1)
    prove every last in first..at + 1 {
      if search.is_match(first, last) { search.is_shortest(first, at) }
    } by {
      search.has_shortest_inside(first, last)
    }
  }
}
