part of backward

// Whether a match that has got to the letter `from` before the symbol `at` can go on to cross the
// cut, with `to` as the next letter that it reads.
spec fn reads_next(search: Search, at: Int, from: Int, to: Int, cut: Int) -> Bool {
  opaque

  decreases max(search.symbols.size - at, 0)
  claim if result { 0 <= to < search.word.size }

  if at >= search.symbols.size { return to == from and 0 <= to < search.word.size }
  if search.has_letter(at, to)
      and ((to == search.word.size - 1 and at >= cut)
        or reads_next(search, at + 1, to, to, cut)
        or reads_next(search, at + 1, to, to + 1, cut)) {
    return true
  }

  not search.has_letter(at, from)
    and search.is_step(at, from, from)
    and reads_next(search, at + 1, from, to, cut)
}

// Whether each of those next letters is live.
spec fn has_next(run: Run, live: u64, at: Int, cut: Int) -> Bool {
  every word in 0..max_letters {
    every from in 0..max_letters {
      every to in from..from + 2 {
        if run.has_word(word) and reads_next(run.search(word), at, from, to, cut) {
          has_bit(live, run.bit(word, to))
        }
      }
    }
  }
}

pub spec fn BackwardScan.is_on(self, text: Str, alphabet: Alphabet) -> Bool {
  @run.is_valid()
    and identical(@run.lane, @lane)
    and @run.lexicon.max_separators == @max_separators
    and @run.symbols == alphabet.symbols(text)
    and identical(@run.alphabet, alphabet)
}

// Whether it has passed the symbols from `at` on.
pub spec fn BackwardScan.has_passed(self, at: Int, cut: Int) -> Bool {
  @separator_run <= @run.symbols.size - at
    and has_next(@run, @all, at, 0)
    and (at >= cut or has_next(@run, @crossing, at, cut))
}

// Once the cut has been passed, every match that ends reaches it.
proof fn ignores_cut(search: Search, at: Int, from: Int, to: Int, cut: Int) {
  require at >= 0 and reads_next(search, at, from, to, cut)
  decreases max(search.symbols.size - at, 0)
  claim reads_next(search, at, from, to, 0)

  if at < search.symbols.size {
    if reads_next(search, at + 1, to, to, cut) { ignores_cut(search, at + 1, to, to, cut) }
    if reads_next(search, at + 1, to, to + 1, cut) { ignores_cut(search, at + 1, to, to + 1, cut) }
    if reads_next(search, at + 1, from, to, cut) { ignores_cut(search, at + 1, from, to, cut) }
  }
}

proof fn BackwardScan.has_all_crossing(self, at: Int, cut: Int) {
  require at >= 0 and has_next(@run, @all, at, 0)
  claim has_next(@run, @all, at, cut)

  prove every word in 0..max_letters {
    every from in 0..max_letters {
      every to in from..from + 2 {
        if reads_next(@run.search(word), at, from, to, cut) {
          reads_next(@run.search(word), at, from, to, 0)
        }
      }
    }
  } by {
    ignores_cut(@run.search(word), at, from, to, cut)
  }
}

// The next letter comes within a few separators.
proof fn reads_soon(search: Search, start: Int, at: Int, from: Int, to: Int, cut: Int) {
  require reads_next(search, at, from, to, cut)
  require start <= at <= start + search.max_separators < search.symbols.size
  require every passed in start..at { not search.has_letter(passed, from) }
  decreases start + search.max_separators - at
  claim any later in at..start + search.max_separators + 1 { search.has_letter(later, to) }

  if not search.has_letter(at, to) { reads_soon(search, start, at + 1, from, to, cut) }
}

// Whether `after` has all that the symbol at a place leaves of `before`. Words may end if
// `is_open`.
spec fn is_step_back(run: Run, before: u64, after: u64, at: Int, is_open: Bool) -> Bool {
  window_end = at + run.lexicon.max_separators + 1
  every bit in 0..max_letters {
    is_read = has_bit(run.lane.letters.get(run.symbol(at)) else 0, bit)
      and (has_bit(before, bit)
        or (has_bit(before, bit + 1) and not has_bit(run.lane.first_bits, bit + 1))
        or (is_open and has_bit(run.lane.last_bits, bit)))
    is_kept = run.alphabet.is_separator(run.symbol(at))
      and has_bit(before, bit)
      and (window_end > run.symbols.size
        or run.lane.has_letter_in(run.symbols, at, window_end, bit))
    if is_read or is_kept { has_bit(after, bit) }
  }
}

proof fn steps_back(run: Run, before: u64, after: u64, at: Int, cut: Int) {
  require run.is_valid() and 0 <= at < run.symbols.size and has_next(run, before, at + 1, cut)
  require is_step_back(run, before, after, at, at >= cut)
  claim has_next(run, after, at, cut)

  prove every word in 0..max_letters {
    every from in 0..max_letters {
      every to in from..from + 2 {
        if run.has_word(word) and reads_next(run.search(word), at, from, to, cut) {
          has_bit(after, run.bit(word, to))
        }
      }
    }
  } by {
    (search, bit) = (run.search(word), run.bit(word, to))
    prove run.lane.has_word(search.word, word, run.alphabet) and 0 <= bit < max_letters
    prove every place in at..at + search.max_separators + 1 {
      has_bit(run.lane.letters[run.symbol(place)], bit) == search.has_letter(place, to)
    }

    prove to + 1 == search.word.size or not has_bit(run.lane.first_bits, bit + 1)
    prove if reads_next(search, at + 1, to, to + 1, cut) { has_bit(before, run.bit(word, to + 1)) }
    if at + search.max_separators < search.symbols.size {
      reads_soon(search, at, at, from, to, cut)
    }
  }
}

// From each place on the way of a match that crosses the cut, some letter is read next.
proof fn goes_on(search: Search, first: Int, last: Int, letter: Int, at: Int, cut: Int) {
  spec here = search.letter_on_way(first, last, letter, at)

  require search.reaches(first, last, letter) and first <= at <= last
  require last == search.symbols.size - 1
    or (at < last
      and last >= cut
      and letter == search.word.size - 1
      and search.has_letter(last, letter))
  decreases last - at

  claim reads_next(search, at + 1, here, here, cut)
    or reads_next(search, at + 1, here, here + 1, cut)

  if at < last {
    search.follows_way(first, last, letter, at + 1)
    if at + 1 < last or last == search.symbols.size - 1 {
      goes_on(search, first, last, letter, at + 1, cut)
    }
  }
}

// A word's first letter is read wherever one of its matches starts that crosses the cut.
proof fn finds_start(run: Run, before: u64, at: Int, cut: Int) {
  require run.is_valid() and 0 <= at < cut and has_next(run, before, at + 1, cut)
  claim if run.is_crossed(at, cut) {
    (((before & ~run.lane.first_bits) >> 1) | before)
        & run.lane.letters[run.symbol(at)]
        & run.lane.first_bits
      != 0
  }

  started = (((before & ~run.lane.first_bits) >> 1) | before)
    & run.lane.letters[run.symbol(at)]
    & run.lane.first_bits
  prove every word in 0..max_letters {
    if run.has_word(word) and run.search(word).crosses(at, cut) {
      has_bit(started, run.bit(word, 0))
    }
  } by {
    (search, bit) = (run.search(word), run.bit(word, 0))
    is_begun = search.has_letter(at, 0)
      and (reads_next(search, at + 1, 0, 0, cut) or reads_next(search, at + 1, 0, 1, cut))
    prove every last in at..search.symbols.size {
      every letter in 0..search.word.size {
        is_over = last >= cut and letter == search.word.size - 1 and search.has_letter(last, letter)
        if search.reaches(at, last, letter) and (last == search.symbols.size - 1 or is_over) {
          is_begun
        }
      }
    } by {
      search.follows_way(at, last, letter, at)
      goes_on(search, at, last, letter, at, cut)
    }
  }
}
