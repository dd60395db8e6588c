part of exceptions

proof fn Exceptions.leave_both(
  self,
  earlier: [Match],
  group: [Match],
  all: [Match],
  from: Int,
  to: Int,
  text: Str,
  alphabet: Alphabet,
) {
  require 0 <= from <= to <= all.size and are_ordered(all)
  require @leave(earlier, all[..from], text, alphabet)
    and @leave(group, all[from..to], text, alphabet)
  claim @leave(earlier + group, all[..to], text, alphabet)
}

proof fn Exceptions.span_less(
  self,
  start: Int,
  end: Int,
  later: Int,
  earlier: Int,
  text: Str,
  alphabet: Alphabet,
) {
  require 0 <= start <= later <= text.size and 0 <= earlier <= end <= text.size
  claim if @span(start, end, text, alphabet) { @span(later, earlier, text, alphabet) }
}

// Whether none of a lane's selected words is around a match.
spec fn is_uncovered(found: Match, run: Run, selected: u64, text: Str) -> Bool {
  (first, last) = (run.alphabet.index(text, found.start), run.alphabet.index(text, found.end) - 1)
  every word in 0..64 {
    not (covering.is_selected(run, selected, word)
      and run.search(word).has_match_around(first, last))
  }
}

// Whether it has just the partial matches at its place, and hasn't gone past the symbol at `start`.
spec fn Sweep.is_at(self, start: Int, run: Run, selected: u64, text: Str) -> Bool {
  (first, place) = (run.alphabet.index(text, start), run.alphabet.index(text, @at) - 1)
  text.is_boundary(@at)
    and text.is_boundary(@reach)
    and place <= first
    and run.are_real(@live, 0, first, place)
    and covering.has_all_reached(run, selected, @live, place)
}

spec fn Sweep.has_reach(self, run: Run, selected: u64, text: Str) -> Bool {
  not reaches_past(
    run,
    selected,
    @live,
    run.alphabet.index(text, @at) - 1,
    run.alphabet.index(text, @reach),
  )
}

proof fn Sweep.begins(self, run: Run, selected: u64, text: Str) {
  require covering.is_plain(run) and self == Sweep {}
  claim @is_at(0, run, selected, text) and @has_reach(run, selected, text)
}

proof fn Sweep.moves_on(self, start: Int, later: Int, run: Run, selected: u64, text: Str) {
  require @is_at(start, run, selected, text) and 0 <= start <= later <= text.size
  claim @is_at(later, run, selected, text)

  run.alphabet.keeps_order(text, start, later)
  (first, higher) = (run.alphabet.index(text, start), run.alphabet.index(text, later))
  run.fewer_are_real(@live, @live, 0, first, higher, run.alphabet.index(text, @at) - 1)
}

proof fn Sweep.stops_short_of(self, found: Match, run: Run, selected: u64, text: Str) {
  spec first = run.alphabet.index(text, found.start)
  spec last = run.alphabet.index(text, found.end) - 1

  require covering.is_plain(run)
    and @is_at(found.start, run, selected, text)
    and @has_reach(run, selected, text)
  require run.alphabet.index(text, @at) == first + 1 and first <= last
  require @reach < found.end and run.alphabet.ends_symbol(text, found.end)

  claim is_uncovered(found, run, selected, text)

  covering.covers_none(run, selected, @live, first, last, run.alphabet.index(text, @reach))
}

// Whether `fresh` reaches past each limit from `lowest` on that `live` did.
spec fn loses_none(
  run: Run,
  selected: u64,
  live: u64,
  first: Int,
  fresh: u64,
  at: Int,
  lowest: Int,
) -> Bool {
  every limit in lowest..run.symbols.size + 1 {
    if reaches_past(run, selected, live, first, limit) {
      reaches_past(run, selected, fresh, at, limit)
    }
  }
}

proof fn starts_fresh(run: Run, selected: u64, live: u64, known: u64, at: Int, lowest: Int) {
  require not reaches_past(run, selected, known, at, lowest)
  claim loses_none(run, selected, live, at, live & selected & ~known, at, lowest)

  prove every limit in lowest..run.symbols.size + 1 {
    if reaches_past(run, selected, live, at, limit) {
      reaches_past(run, selected, live & selected & ~known, at, limit)
    }
  } by {
    covering.raises_limit(run, selected, known, at, lowest, limit)
    covering.drops_known(run, selected, live, known, live & selected & ~known, at, limit)
  }
}

proof fn stays_fresh(
  run: Run,
  selected: u64,
  live: u64,
  first: Int,
  fresh: u64,
  known: u64,
  at: Int,
  lowest: Int,
) {
  require covering.is_plain(run) and run.symbol(at) < run.lane.letters.size
  require loses_none(run, selected, live, first, fresh, at - 1, lowest)
  require not reaches_past(run, selected, known, at, lowest)
    and (at <= lowest or fresh & run.lane.last_bits == 0)

  spec followed = run.lane.follow(fresh, run.symbol(at))

  claim loses_none(run, selected, live, first, followed & ~known, at, lowest)

  prove every limit in lowest..run.symbols.size + 1 {
    if reaches_past(run, selected, fresh, at - 1, limit) {
      reaches_past(run, selected, followed & ~known, at, limit)
    }
  } by {
    covering.follows(run, selected, fresh, at, limit)
    covering.raises_limit(run, selected, known, at, lowest, limit)
  }
}

spec fn has_only_letters(set: LetterSet, word: [Letter]) -> Bool {
  every bit in 0..32 {
    if has_bit(set, bit) {
      any letter in word { letter % 32 == bit }
    }
  }
}

spec fn has_all_letters(sets: [LetterSet], alphabet: Alphabet, count: Int) -> Bool {
  every letter in 0..min(count, alphabet.stand_ins.size) {
    every symbol in alphabet.stand_ins[letter] { has_bit(sets.get(symbol) else 0, letter % 32) }
  }
}

// The number of its word.
spec fn Excuser.word(self, words: Lexicon) -> Int {
  words.lanes.get(@last_bit / 64)?.word_number(@last_bit % 64) else -1
}

spec fn Excuser.is_in(self, words: Lexicon) -> Bool {
  @last_bit / 64 < words.lanes.size
    and has_bit(words.lanes[@last_bit / 64].last_bits, @last_bit % 64)
    and 0 <= @word(words) < words.words.size
    and has_only_letters(@letters, words.words[@word(words)])
}

spec fn Excuser.is_for(self, word: Int, words: Lexicon) -> Bool {
  @is_in(words) and @word(words) == word
}

// Whether the groups have only these excusers, and have those of the first `count` allowances.
spec fn are_grouped(
  groups: [List<Excuser>],
  allowances: [Allowance],
  excusers: [Excuser],
  count: Int,
) -> Bool {
  (every group in groups {
    every excuser in group { excusers.has(excuser) }
  })
    and count <= min(allowances.size, excusers.size)
    and every index in 0..count {
      every word in allowances[index].banned {
        word < groups.size and groups[word].has(excusers[index])
      }
    }
}

// Whether each banned word has the excuser of each word that excuses it.
spec fn lists_excusers(
  excusers: [Excuser],
  starts: [u32],
  allowances: [Allowance],
  words: Lexicon,
) -> Bool {
  opaque

  every index, allowance in allowances {
    every word in allowance.banned {
      word + 1 < starts.size
        and starts[word] <= starts[word + 1] <= excusers.size
        and any excuser in excusers[starts[word]..starts[word + 1]] { excuser.word(words) == index }
    }
  }
}

spec fn Exceptions.is_around(
  self,
  excuser: Excuser,
  found: Match,
  text: Str,
  alphabet: Alphabet,
) -> Bool {
  (first, last) = (alphabet.index(text, found.start), alphabet.index(text, found.end) - 1)
  @words.search(excuser.word(@words), alphabet.symbols(text), alphabet)
    .has_match_around(first, last)
}

// Whether a set has the letters of the symbols `start..end`.
spec fn Exceptions.are_among(
  self,
  letters: LetterSet,
  symbols: [Symbol],
  start: Int,
  end: Int,
) -> Bool {
  every at in start..end {
    every bit in 0..32 {
      if has_bit(@letters_of.get(nth(symbols, at)) else 0, bit) { has_bit(letters, bit) }
    }
  }
}

// Whether it has those of all the symbols around one, as far as an `other` on each side.
spec fn Exceptions.are_near(self, letters: LetterSet, symbols: [Symbol], at: Int) -> Bool {
  any start in 0..at + 1 {
    any end in at..symbols.size + 1 {
      nth(symbols, start - 1) == other
        and nth(symbols, end) == other
        and @are_among(letters, symbols, start, end)
    }
  }
}

// A word that has a letter which isn't nearby can't be around a match.
proof fn Exceptions.needs_letters(
  self,
  excuser: Excuser,
  nearby: LetterSet,
  found: Match,
  text: Str,
  banned: Locator,
) {
  spec symbols = banned.alphabet.symbols(text)
  spec first = banned.alphabet.index(text, found.start)

  require @are_for(banned) and excuser.is_in(@words) and excuser.letters & ~nearby != 0
  require @are_near(nearby, symbols, first) and first < banned.alphabet.index(text, found.end)

  claim not @is_around(excuser, found, text, banned.alphabet)

  search = @words.search(excuser.word(@words), symbols, banned.alphabet)
  bit = (excuser.letters & ~nearby).trailing_zeros()
  prove has_bit(excuser.letters, bit) and not has_bit(nearby, bit) and bit < 32
  if search.word.find_where(letter => letter % 32 == bit) is some(missing) {
    prove every start in 0..first + 1 {
      every end in first..symbols.size { not search.is_match(start, end) }
    } by {
      search.has_no_other(start, end, search.word.size - 1)
      search.has_read(start, end, search.word.size - 1, missing)
      prove @are_among(nearby, symbols, start, end + 1)
    }
  }
}

proof fn Exceptions.selects(self, excuser: Excuser, text: Str, banned: Locator) {
  require @are_for(banned) and excuser.is_in(@words)

  spec run = run_of(@words, excuser.last_bit / 64, text, banned.alphabet)
  spec word = Int(excuser.last_bit % 64)

  claim covering.is_selected(run, run.lane.word_bits(word), word)

  prove run.lane.has_word(run.search(word).word, word, banned.alphabet)
}
