part of locate

spec fn has_words(sieve: Sieve, words: [Word], max_separators: Size, classes: Classes) -> Bool {
  opaque

  every word in words {
    sieve.has_word(classes.spelling(word), classes.gap(max_separators))
  }
}

spec fn Locator.sifting(self, text: Str, end: Int) -> Sifting {
  @sieve.sifting(text, end, @alphabet, @classes)
}

// Whether they have each of a lane's shortest matches that starts at `first` and ends before `end`.
spec fn Locator.has_run(
  self,
  matches: [Match],
  text: Str,
  lane: Lane,
  first: Int,
  end: Int,
) -> Bool {
  every bit in 0..64 {
    every last in first..end {
      if has_bit(lane.last_bits, bit)
          and @search(lane.word_number(bit), text).is_shortest(first, last) {
        @has_found(matches, text, lane.word_number(bit), first, last)
      }
    }
  }
}

// Whether a scan follows the plain run, and no match reaches over the place where it began.
spec fn Locator.is_scanning(self, text: Str, scan: Scan) -> Bool {
  text.is_boundary(scan.at)
    and scan.at <= scan.end <= text.size
    and scan.follows(@sifting(text, scan.end), text, @alphabet)
    and (scan.end == text.size
      or nth(@alphabet.symbols(text), @alphabet.index(text, scan.end) - 1) == other)
}

spec fn Locator.is_searched(self, matches: [Match], text: Str, allowed: [Word], at: Int) -> Bool {
  opaque

  not @alphabet.has_symbol_at(text, at)
    or @has_all_at(matches, text, @alphabet.index(text, at), allowed)
}

// Whether the text from `start` on has been searched, apart from some starts.
spec fn Locator.has_all_but(
  self,
  matches: [Match],
  text: Str,
  allowed: [Word],
  start: Int,
  starts: Starts,
) -> Bool {
  every at in start..text.size { starts.has(at) or @is_searched(matches, text, allowed, at) }
}

spec fn Locator.can_skip_to(
  self,
  start: Int,
  matches: [Match],
  text: Str,
  allowed: [Word],
) -> Bool {
  nth(@alphabet.symbols(text), @alphabet.index(text, start) - 1) == other
    and every at in start..text.size { @is_searched(matches, text, allowed, at) }
}

proof fn Locator.keeps_all(self, before: [Match], after: [Match], text: Str, allowed: [Word]) {
  require every found in before { after.has(found) }
  claim every at in 0..text.size {
    if @is_searched(before, text, allowed, at)
        or @has_all_at(after, text, @alphabet.index(text, at), []) {
      @is_searched(after, text, allowed, at)
    }
  }

  claim if @has_all(before, text, allowed) { @has_all(after, text, allowed) }
}

// No shortest match starts where the sieve doesn't report one.
proof fn Locator.passes_rightly(self, text: Str, end: Int, at: Int, word: Int, last: Int) {
  require 0 <= at < end <= text.size and @alphabet.has_symbol_at(text, at)
  require end == text.size or nth(@alphabet.symbols(text), @alphabet.index(text, end) - 1) == other
  require 0 <= word < @words.word_count
    and @search(word, text).is_shortest(@alphabet.index(text, at), last)
  claim @sifting(text, end).reports_at(text, at, @alphabet)

  (search, first) = (@search(word, text), @alphabet.index(text, at))
  @alphabet.keeps_order(text, at, end)
  search.has_no_other(first, last, search.word.size - 1)
  @sifting(text, end).never_misses(search, first, last)
}

proof fn Locator.needs_only_starts(
  self,
  matches: [Match],
  text: Str,
  allowed: [Word],
  starts: Starts,
  scan: Scan,
  passed: Int,
) {
  require @is_scanning(text, scan) and passed <= scan.end
  require every at in passed..text.size { @is_searched(matches, text, allowed, at) }
  require every at in scan.at..passed {
    if @sifting(text, scan.end).reports_at(text, at, @alphabet) { starts.has(at) }
  }

  claim @has_all_but(matches, text, allowed, scan.at, starts)

  prove every at in scan.at..passed {
    starts.has(at) or @is_searched(matches, text, allowed, at)
  } by {
    prove every word in 0..@words.word_count {
      every last in 0..@alphabet.symbols(text).size {
        not @search(word, text).is_shortest(@alphabet.index(text, at), last)
      }
    } by {
      @passes_rightly(text, scan.end, at, word, last)
    }
  }
}

// A match that starts in a word of the verbatim table is inside that word.
proof fn Locator.skips_rightly(
  self,
  word_start: Int,
  start: Int,
  matches: [Match],
  text: Str,
  allowed: [Word],
) {
  spec symbols = @alphabet.symbols(text)
  spec first = @alphabet.index(text, word_start)

  require 0 <= word_start <= start < text.size and nth(symbols, first - 1) == other
  require every index in first..@alphabet.index(text, start) { nth(symbols, index) != other }
  require any word in allowed { verbatim.is_typed_at(symbols, first, word, @alphabet) }
  require every at in start + 1..text.size { @is_searched(matches, text, allowed, at) }

  claim @can_skip_to(word_start, matches, text, allowed)

  if allowed.first_where(word => verbatim.is_typed_at(symbols, first, word, @alphabet))
      is some(typed) {
    prove every at in word_start..start + 1 { @is_searched(matches, text, allowed, at) } by {
      @alphabet.keeps_order(text, word_start, at)
      @alphabet.keeps_order(text, at, start)
      index = @alphabet.index(text, at)
      prove every word in 0..@words.word_count {
        every last in index..symbols.size {
          if @search(word, text).is_shortest(index, last) {
            is_inside(allowed, symbols, index, last, @alphabet)
          }
        }
      } by {
        verbatim.spares_rightly(allowed, typed, first, @search(word, text), index, last)
      }
    }
  }
}

// No shortest match is in a lane that the index leaves out.
proof fn Locator.needs_only_candidates(
  self,
  matches: [Match],
  text: Str,
  first: Int,
  opening: Opening,
) {
  spec end = @alphabet.symbols(text).size

  require opening.is_at(@alphabet.symbols(text), first, @classes)
  require every number, lane in @words.lanes {
    if @words.is_candidate(number, opening) { @has_run(matches, text, lane, first, end) }
  }

  claim @has_all_at(matches, text, first, [])

  @words.has_lanes(@alphabet, @classes)
  prove every number in 0..@words.lanes.size {
    every bit in 0..64 {
      every last in first..end {
        lane = @words.lanes[number]
        if has_bit(lane.last_bits, bit)
            and @search(lane.word_number(bit), text).is_shortest(first, last) {
          @words.is_candidate(number, opening)
        }
      }
    }
  } by {
    letter = @search(@words.lanes[number].word_number(bit), text).word.size - 1
    @words.never_misses(number, bit, text, first, last, letter, opening, @alphabet, @classes)
  }
}

proof fn Locator.is_done(self, matches: [Match], text: Str, allowed: [Word], starts: Starts) {
  require starts.is_empty() and @has_all_but(matches, text, allowed, 0, starts)
  claim @has_all(matches, text, allowed)

  prove every first in 0..@alphabet.symbols(text).size {
    @has_all_at(matches, text, first, allowed)
  } by {
    @alphabet.has_byte_for(text, first, text.size)
  }
}
