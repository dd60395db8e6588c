// What the bits of a lane of allowed words say about how far their matches go. This is only for
// proofs.

import ./lanes { max_letters }
import ./matching { Search }
import ./running { Run }

// Whether a word has all of its letters in `bits`.
pub spec fn is_selected(run: Run, bits: u64, word: Int) -> Bool {
  run.has_word(word)
    and every letter in 0..run.search(word).word.size { has_bit(bits, run.bit(word, letter)) }
}

// Whether a match that has reached a letter at `at` goes on, with no separators, to end at or after
// the symbol `limit`.
spec fn ends_late(search: Search, at: Int, letter: Int, limit: Int) -> Bool {
  opaque

  decreases max(search.symbols.size - at, 0)

  (letter == search.word.size - 1 and at >= limit)
    or (search.has_letter(at + 1, letter) and ends_late(search, at + 1, letter, limit))
    or (search.has_letter(at + 1, letter + 1) and ends_late(search, at + 1, letter + 1, limit))
}

// Whether one of the selected words has a live letter that does.
pub spec fn reaches_past(run: Run, selected: u64, live: u64, at: Int, limit: Int) -> Bool {
  opaque

  claim live != 0 or not result

  any word in 0..max_letters {
    any letter in 0..run.search(word).word.size {
      is_selected(run, selected, word)
        and has_bit(live, run.bit(word, letter))
        and ends_late(run.search(word), at, letter, limit)
    }
  }
}

// Whether each letter of the selected words that's reached at `at` is live.
pub spec fn has_all_reached(run: Run, selected: u64, live: u64, at: Int) -> Bool {
  opaque

  every word in 0..max_letters {
    every letter in 0..run.search(word).word.size {
      every first in 0..at + 1 {
        if is_selected(run, selected, word) and run.search(word).reaches(first, at, letter) {
          has_bit(live, run.bit(word, letter))
        }
      }
    }
  }
}

pub spec fn is_plain(run: Run) -> Bool { run.is_valid() and run.lexicon.max_separators == 0 }

pub proof fn advances(run: Run, selected: u64, live: u64, at: Int) {
  require is_plain(run) and run.symbol(at) < run.lane.letters.size
  require has_all_reached(run, selected, live, at - 1)

  spec after = run.lane.advance(live, run.symbol(at))

  claim has_all_reached(run, selected, after, at)

  prove every word in 0..max_letters {
    every letter in 0..run.search(word).word.size {
      every first in 0..at + 1 {
        if is_selected(run, selected, word) and run.search(word).reaches(first, at, letter) {
          has_bit(after, run.bit(word, letter))
        }
      }
    }
  } by {
    run.steps_letter(live, after, at, true, word, letter)
  }
}

// Nothing is reached at a symbol that none of the words has.
pub proof fn reaches_none(run: Run, selected: u64, at: Int) {
  require is_plain(run) and (run.lane.letters.get(run.symbol(at)) else 0) & selected == 0
  claim has_all_reached(run, selected, 0, at)

  prove every word in 0..max_letters {
    every letter in 0..run.search(word).word.size {
      every first in 0..at + 1 {
        not (is_selected(run, selected, word) and run.search(word).reaches(first, at, letter))
      }
    }
  } by {
    unfold run.search(word).reaches(first, at, letter)
    prove run.lane.has_word(run.search(word).word, word, run.alphabet)
    prove has_bit(run.lane.letters[run.symbol(at)], run.bit(word, letter))
  }
}

proof fn ends_less_late(search: Search, at: Int, letter: Int, limit: Int, higher: Int) {
  require limit <= higher and ends_late(search, at, letter, higher)
  decreases max(search.symbols.size - at, 0)
  claim ends_late(search, at, letter, limit)

  if search.has_letter(at + 1, letter) and ends_late(search, at + 1, letter, higher) {
    ends_less_late(search, at + 1, letter, limit, higher)
  }

  if search.has_letter(at + 1, letter + 1) and ends_late(search, at + 1, letter + 1, higher) {
    ends_less_late(search, at + 1, letter + 1, limit, higher)
  }
}

pub proof fn raises_limit(run: Run, selected: u64, live: u64, at: Int, limit: Int, higher: Int) {
  require limit <= higher and not reaches_past(run, selected, live, at, limit)
  claim not reaches_past(run, selected, live, at, higher)

  prove every word in 0..max_letters {
    every letter in 0..run.search(word).word.size {
      if ends_late(run.search(word), at, letter, higher) {
        ends_late(run.search(word), at, letter, limit)
      }
    }
  } by {
    ends_less_late(run.search(word), at, letter, limit, higher)
  }
}

// Following the live letters by one symbol only loses the matches that end before it.
pub proof fn follows(run: Run, selected: u64, live: u64, at: Int, limit: Int) {
  require is_plain(run) and run.symbol(at) < run.lane.letters.size

  spec after = run.lane.follow(live, run.symbol(at))
  spec is_late = reaches_past(run, selected, live, at - 1, limit)
  spec stays_late = reaches_past(run, selected, after, at, limit)

  claim if stays_late { is_late }
  claim if is_late and (at <= limit or live & run.lane.last_bits == 0) { stays_late }

  prove every word in 0..max_letters {
    every letter in 0..run.search(word).word.size {
      if is_selected(run, selected, word)
          and has_bit(after, run.bit(word, letter))
          and ends_late(run.search(word), at, letter, limit) {
        is_late
      }
    }
  } by {
    run.steps_letter(live, after, at, false, word, letter)
    unfold ends_late(run.search(word), at - 1, letter, limit)
    unfold ends_late(run.search(word), at - 1, letter - 1, limit)
  }

  prove every word in 0..max_letters {
    every letter in 0..run.search(word).word.size {
      if is_selected(run, selected, word)
          and has_bit(live, run.bit(word, letter))
          and ends_late(run.search(word), at - 1, letter, limit)
          and (at <= limit or not has_bit(live & run.lane.last_bits, word)) {
        stays_late
      }
    }
  } by {
    run.steps_letter(live, after, at, false, word, letter)
    if letter + 1 < run.search(word).word.size {
      run.steps_letter(live, after, at, false, word, letter + 1)
    }
  }
}

// If the known letters don't reach past a limit, only the others can.
pub proof fn drops_known(
  run: Run,
  selected: u64,
  live: u64,
  known: u64,
  fresh: u64,
  at: Int,
  limit: Int,
) {
  require not reaches_past(run, selected, known, at, limit)
    and live & selected & ~known & ~fresh == 0
  claim if reaches_past(run, selected, live, at, limit) {
    reaches_past(run, selected, fresh, at, limit)
  }
}

proof fn ends_late_on_way(search: Search, first: Int, last: Int, at: Int, limit: Int) {
  require search.max_separators == 0
    and search.is_match(first, last)
    and first <= at <= last
    and limit <= last
  decreases last - at
  claim ends_late(search, at, search.letter_at(first, last, at), limit)

  if at < last {
    ends_late_on_way(search, first, last, at + 1, limit)
    search.follows_way(first, last, search.word.size - 1, at + 1)
  }
}

// If nothing that's live at `first` goes as far as `last`, no selected word is around those.
pub proof fn covers_none(run: Run, selected: u64, live: u64, first: Int, last: Int, limit: Int) {
  require is_plain(run)
    and has_all_reached(run, selected, live, first)
    and first <= last
    and limit <= last
  require not reaches_past(run, selected, live, first, limit)
  claim every word in 0..max_letters {
    not (is_selected(run, selected, word) and run.search(word).has_match_around(first, last))
  }

  unfold has_all_reached(run, selected, live, first)
  unfold reaches_past(run, selected, live, first, limit)
  prove every word in 0..max_letters {
    every start in 0..first + 1 {
      every end in last..run.symbols.size {
        not (is_selected(run, selected, word) and run.search(word).is_match(start, end))
      }
    }
  } by {
    search = run.search(word)
    search.follows_way(start, end, search.word.size - 1, first)
    ends_late_on_way(search, start, end, first, limit)
  }
}
