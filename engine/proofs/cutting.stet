part of cutting

pub spec fn is_ready(words: Lexicon, banned: Locator) -> Bool {
  words.is_for(banned.alphabet) and words.is_complete(banned.alphabet, banned.classes)
}

spec fn Cutter.has_class(self, byte: u8, banned: Locator) -> Bool {
  banned.classes.of_symbol.get(banned.alphabet.of_ascii(byte)) == @of_byte[byte]
}

pub spec fn Cutter.has_classes(self, banned: Locator) -> Bool {
  every byte in 0..128 { @has_class(u8(byte), banned) }
}

pub spec fn Cutter.has_words(self, words: [Word], max_separators: Size, banned: Locator) -> Bool {
  every word in words {
    @beginnings.has_word(banned.classes.spelling(word), max_separators, banned.classes)
  }
}

pub spec fn Cutter.is_for(self, banned: Locator, allowed: Lexicon) -> Bool {
  is_ready(allowed, banned)
    and @has_classes(banned)
    and @has_words(banned.words.words, banned.words.max_separators, banned)
    and @has_words(allowed.words, allowed.max_separators, banned)
}

// Whether a banned or an allowed match crosses a cut from one place. Both are indexes of symbols.
spec fn is_crossed(first: Int, cut: Int, text: Str, banned: Locator, allowed: Lexicon) -> Bool {
  symbols = banned.alphabet.symbols(text)
  banned.words.is_crossed(symbols, first, cut, banned.alphabet)
    or allowed.is_crossed(symbols, first, cut, banned.alphabet)
}

// Whether none does from one byte.
spec fn is_clear(start: Int, cut: Int, text: Str, banned: Locator, allowed: Lexicon) -> Bool {
  not is_crossed(
    banned.alphabet.index(text, start),
    banned.alphabet.index(text, cut),
    text,
    banned,
    allowed,
  )
}

// Whether none does from the symbol `start` or any later one.
spec fn is_clear_from(start: Int, cut: Int, text: Str, banned: Locator, allowed: Lexicon) -> Bool {
  index = banned.alphabet.index(text, cut)
  every first in start..index { not is_crossed(first, index, text, banned, allowed) }
}

spec fn opens_at(start: Int, opening: Opening, text: Str, banned: Locator) -> Bool {
  banned.alphabet.has_symbol_at(text, start)
    and is_opening(
      opening,
      banned.alphabet.symbols(text),
      banned.alphabet.index(text, start),
      banned,
    )
}

spec fn is_opening(opening: Opening, symbols: [Symbol], first: Int, banned: Locator) -> Bool {
  opening.is_at(symbols, first, banned.classes)
    or opening.is_packed_at(symbols, first, banned.alphabet, banned.classes)
}

// No match is in a lane that the index leaves out.
proof fn needs_only_candidates(
  words: Lexicon,
  opening: Opening,
  text: Str,
  first: Int,
  cut: Int,
  banned: Locator,
) {
  spec symbols = banned.alphabet.symbols(text)

  require is_ready(words, banned) and is_opening(opening, symbols, first, banned)
  require every number in 0..words.lanes.size {
    if words.is_candidate(number, opening) {
      not run_of(words, number, text, banned.alphabet).is_crossed(first, cut)
    }
  }

  claim not words.is_crossed(symbols, first, cut, banned.alphabet)

  prove every number in 0..words.lanes.size {
    every bit in 0..64 {
      lane = words.lanes[number]
      not (has_bit(lane.last_bits, bit)
        and words.search(lane.word_number(bit), symbols, banned.alphabet).crosses(first, cut))
    }
  } by {
    search = words.search(words.lanes[number].word_number(bit), symbols, banned.alphabet)
    prove every last in first..symbols.size {
      every letter in 0..search.word.size {
        not (search.reaches(first, last, letter)
          and (letter == search.word.size - 1 or last == symbols.size - 1))
      }
    } by {
      words.never_misses(
        number, bit, text, first, last, letter, opening, banned.alphabet, banned.classes,
      )
    }
  }
}

// No match crosses a cut from where the tables rule one out.
proof fn Cutter.rules_out(
  self,
  text: Str,
  first: Int,
  cut: Int,
  banned: Locator,
  allowed: Lexicon,
) {
  spec symbols = banned.alphabet.symbols(text)

  require @is_for(banned, allowed) and first < cut
  require not @beginnings.allow(symbols, first, banned.classes)

  claim not is_crossed(first, cut, text, banned, allowed)

  prove every word in 0..banned.words.words.size {
    not banned.words.search(word, symbols, banned.alphabet).crosses(first, cut)
  } by {
    @beginnings.never_miss(
      banned.words.search(word, symbols, banned.alphabet),
      banned.classes,
      first,
      cut,
    )
  }

  prove every word in 0..allowed.words.size {
    not allowed.search(word, symbols, banned.alphabet).crosses(first, cut)
  } by {
    @beginnings.never_miss(
      allowed.search(word, symbols, banned.alphabet),
      banned.classes,
      first,
      cut,
    )
  }
}

// No match crosses a cut from before an `other` that's at or before the cut.
proof fn stops_at_other(text: Str, at: Int, cut: Int, banned: Locator, allowed: Lexicon) {
  spec symbols = banned.alphabet.symbols(text)

  require at <= cut and at < symbols.size and nth(symbols, at) == other

  claim every first in 0..at + 1 { not is_crossed(first, cut, text, banned, allowed) } by {
    prove every word in 0..banned.words.words.size {
      not banned.words.search(word, symbols, banned.alphabet).crosses(first, cut)
    } by {
      banned.words.search(word, symbols, banned.alphabet).crosses_no_other(first, cut, at)
    }

    prove every word in 0..allowed.words.size {
      not allowed.search(word, symbols, banned.alphabet).crosses(first, cut)
    } by {
      allowed.search(word, symbols, banned.alphabet).crosses_no_other(first, cut, at)
    }
  }
}

// The class that the last block has this many bytes before the last.
spec fn Cutter.class_back(self, text: Str, back: Int) -> Class {
  if back < 0 { 0 } else { @of_byte[text.bytes.get(text.size - 1 - back) else 0] }
}

spec fn Cutter.may_begin_back(self, text: Str, back: Int) -> Bool {
  @beginnings.may_begin(
    back + 1,
    @class_back(text, back),
    @class_back(text, back - 1),
    @class_back(text, back - 2),
  )
}

proof fn Cutter.splits_block(self, opening: Opening, text: Str) {
  require every place in 0..8 { opening.byte(place) == @class_back(text, 7 - place) }

  claim opening.classes & 0x8080_8080_8080_8080 == 0
  claim every back in 0..8 {
    u8.wrap(opening.classes >> (56 - 8 * back)) == @class_back(text, back)
  }

  claim every back in 0..8 {
    every place in 0..8 {
      opening.last(back + 1).class(place) == @class_back(text, back - place)
    }
  }
}

spec fn ends_with_word(text: Str, word_size: Int, alphabet: Alphabet) -> Bool {
  symbols = alphabet.symbols(text)
  0 <= word_size <= text.size
    and symbols.size >= max(word_size, 1)
    and nth(symbols, symbols.size - 1 - word_size) == other
    and every at in text.size - max(word_size, 1)..text.size {
      alphabet.has_symbol_at(text, at)
        and alphabet.index(text, at) == symbols.size - (text.size - at)
    }
}

// What the classes of an ASCII word at the end of a text say about its symbols.
proof fn Cutter.reads_last_word(
  self,
  text: Str,
  word_size: Int,
  opening: Opening,
  banned: Locator,
  allowed: Lexicon,
) {
  spec symbols = banned.alphabet.symbols(text)

  require @is_for(banned, allowed) and 0 <= word_size < 8 and max(word_size, 1) <= text.size
  require word_size == text.size or @class_back(text, word_size) == 0
  require every back in 0..min(max(word_size, 1) + 1, text.size) {
    blocks.is_ordinary(text[text.size - 1 - back])
  }

  require every back in 0..8 {
    every place in 0..8 {
      opening.last(back + 1).class(place) == @class_back(text, back - place)
    }
  }

  claim ends_with_word(text, word_size, banned.alphabet)
  claim every back in 0..word_size {
    opens_at(text.size - 1 - back, opening.last(back + 1), text, banned)
  }

  claim every back in 0..word_size {
    every cut in text.size - back..text.size {
      @may_begin_back(text, back) or is_clear(text.size - 1 - back, cut, text, banned, allowed)
    }
  }

  count = min(max(word_size, 1) + 1, text.size)

  banned.alphabet.reads_all_ascii(text, text.size - count, text.size)
  prove every back in -8..count {
    @class_back(text, back) == banned.classes.class_at(symbols, symbols.size - 1 - back)
  }

  prove every back in 0..word_size {
    every cut in text.size - back..text.size {
      @may_begin_back(text, back) or is_clear(text.size - 1 - back, cut, text, banned, allowed)
    }
  } by {
    @rules_out(text, symbols.size - 1 - back, banned.alphabet.index(text, cut), banned, allowed)
  }
}

proof fn clears_last_word(text: Str, word_size: Int, cut: Int, banned: Locator, allowed: Lexicon) {
  require ends_with_word(text, word_size, banned.alphabet)
    and text.size - max(word_size, 1) <= cut < text.size
  require every back in text.size - cut..word_size {
    is_clear(text.size - 1 - back, cut, text, banned, allowed)
  }

  claim is_clear_from(0, cut, text, banned, allowed)

  (size, index) = (banned.alphabet.symbols(text).size, banned.alphabet.index(text, cut))
  stops_at_other(text, size - 1 - word_size, index, banned, allowed)
  prove every first in size - word_size..index {
    not is_crossed(first, index, text, banned, allowed)
  } by {
    prove is_clear(text.size - 1 - (size - 1 - first), cut, text, banned, allowed)
  }
}

spec fn Woken.have_passed(self, at: Int, cut: Int, text: Str, alphabet: Alphabet) -> Bool {
  every scan in @scans { scan.is_on(text, alphabet) and scan.has_passed(at, cut) }
}

spec fn Woken.are_clear(self, first: Int, cut: Int) -> Bool {
  every scan in @scans { not scan.run.is_crossed(first, cut) }
}

// Whether each of a lexicon's lanes that's said to be running has a scan.
spec fn Woken.are_of(self, words: Lexicon, first_lane: Int, text: Str, alphabet: Alphabet) -> Bool {
  every number in 0..words.lanes.size {
    if Size.of(first_lane + number) is some(key) and @lanes.has(key) {
      any scan in @scans { identical(scan.run, run_of(words, number, text, alphabet)) }
    }
  }
}

// Whether the same lanes are running as before, and perhaps some of `count` from `first_lane` on.
spec fn Woken.are_more_than(self, before: Woken, first_lane: Int, count: Int) -> Bool {
  before.scans.size <= @scans.size
    and (every n, scan in before.scans { identical(scan.run, @scans[n].run) })
    and every key in @lanes {
      before.lanes.has(key) or first_lane <= key < first_lane + count
    }
}

// Whether it's what's remembered of the symbols from `at` on.
spec fn Passed.is_at(self, symbols: [Symbol], at: Int, banned: Locator) -> Bool {
  0 <= at
    and @count <= symbols.size - at
    and min(@count, 3) == min(symbols.size - at, 3)
    and @symbol == nth(symbols, at)
    and (every place in 0..3 {
      @latest.class(place) == banned.classes.class_at(symbols, at + place)
    })
    and @opening.is_packed_at(symbols, at, banned.alphabet, banned.classes)
}

// What a LetterCount has, once it has been given the symbols `start..end` from last to first.
spec fn count_letters(
  symbols: [Symbol],
  start: Int,
  end: Int,
  alphabet: Alphabet,
) -> (Int, Symbol) {
  opaque

  decreases max(end - start, 0)
  claim 0 <= result.0 <= max(end - start, 0) and (start < end or result.1 == other)

  if start >= end { return (0, other) }
  (at_least, last_plain) = count_letters(symbols, start + 1, end, alphabet)
  symbol = nth(symbols, start)
  if alphabet.is_plain(symbol) {
    (at_least + Int(symbol != last_plain), symbol)
  } else {
    (at_least, last_plain)
  }
}

// A match that goes over those symbols reads at least that many letters.
proof fn needs_letters(search: Search, first: Int, last: Int, letter: Int, start: Int, end: Int) {
  spec count = count_letters(search.symbols, start, end, search.alphabet)

  require search.reaches(first, last, letter) and first <= start <= end <= last + 1
  decreases end - start

  claim count.0 == 0
    or (search.alphabet.is_plain(count.1)
      and any read in max(search.letter_on_way(first, last, letter, start), 0)
          ..letter + 2 - count.0 {
            search.alphabet.stands_for(count.1, search.word[read])
          })

  if start == end { return }
  needs_letters(search, first, last, letter, start + 1, end)
  search.follows_way(first, last, letter, start)
  if start < last { search.follows_way(first, last, letter, start + 1) }
}

proof fn is_too_short(
  words: Lexicon,
  symbols: [Symbol],
  start: Int,
  end: Int,
  cut: Int,
  alphabet: Alphabet,
) {
  require count_letters(symbols, start, end, alphabet).0 > words.longest
  require end <= symbols.size and (end <= cut or end == start + 1)
  claim every first in 0..start + 1 { not words.is_crossed(symbols, first, cut, alphabet) }

  prove every word in 0..words.words.size {
    every first in 0..start + 1 {
      every last in min(cut, symbols.size - 1)..symbols.size {
        every letter in 0..64 {
          not words.search(word, symbols, alphabet).reaches(first, last, letter)
        }
      }
    }
  } by {
    needs_letters(words.search(word, symbols, alphabet), first, last, letter, start, end)
  }
}

spec fn Woken.are_running(
  self,
  at: Int,
  cut: Int,
  text: Str,
  banned: Locator,
  allowed: Lexicon,
) -> Bool {
  @have_passed(at, banned.alphabet.index(text, cut), text, banned.alphabet)
    and @are_of(banned.words, 0, text, banned.alphabet)
    and @are_of(allowed, banned.words.lanes.size, text, banned.alphabet)
}

// A cut that's safe in a part of a text is safe in all of it, if that part starts at a safe cut.
pub proof fn moves_cut(
  words: Lexicon,
  text: Str,
  start: Int,
  end: Int,
  cut: Int,
  alphabet: Alphabet,
) {
  require text.is_boundary(start) and text.is_boundary(end) and start <= cut <= end
  require is_safe_cut(words, text, start, alphabet)
    and is_safe_cut(words, text[start..end], cut - start, alphabet)
  claim is_safe_cut(words, text, cut, alphabet)

  (whole, part) = (alphabet.symbols(text), alphabet.symbols(text[start..end]))
  (low, high, index) =
    (alphabet.index(text, start), alphabet.index(text, end), alphabet.index(text, cut))
  alphabet.reads_part(text, start, end)
  alphabet.keeps_order(text, cut, end)
  prove every word in 0..words.words.size {
    every first in 0..index {
      not words.search(word, whole, alphabet).crosses(first, index)
    }
  } by {
    // One that starts before the part would cross the part's start too.
    if first >= low {
      words.search(word, whole, alphabet).crosses_in_part(low, high, first, index)
    }
  }
}
