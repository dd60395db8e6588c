part of sieve

spec fn has_ascii_classes(
  of_byte: [Trigram; 256],
  count: Int,
  alphabet: Alphabet,
  classes: Classes,
) -> Bool {
  every byte in 0..min(count, 128) {
    classes.of_symbol.get(alphabet.of_ascii(u8(byte))) is some(class)
      and of_byte[byte] == 1024 * Int(class)
  }
}

pub spec fn Sieve.is_for(self, alphabet: Alphabet, classes: Classes) -> Bool {
  has_ascii_classes(@of_byte, 128, alphabet, classes)
}

// Whether the table lets a trigram through for one bit.
spec fn Sieve.fits(self, first: Int, second: Int, third: Int, bit: Int) -> Bool {
  trigram = 1024 * first + 32 * second + third
  0 <= trigram < trigram_count and not has_bit(@misfits[trigram], bit)
}

pub spec fn Sieve.is_looser_than(self, before: Sieve) -> Bool {
  @of_byte == before.of_byte and every trigram in 0..trigram_count {
    every bit in 0..16 {
      if has_bit(@misfits[trigram], bit) { has_bit(before.misfits[trigram], bit) }
    }
  }
}

spec fn Sieve.allows_after(self, first: Int, second: Int, thirds: ClassSet, fits: u16) -> Bool {
  every third in 0..class_count {
    every bit in 0..16 {
      if has_bit(thirds, third) and has_bit(fits, bit) { @fits(first, second, third, bit) }
    }
  }
}

spec fn Sieve.allows(
  self,
  firsts: ClassSet,
  seconds: ClassSet,
  thirds: ClassSet,
  bit: Int,
) -> Bool {
  every first in 0..class_count {
    every second in 0..class_count {
      every third in 0..class_count {
        if has_bit(firsts, first) and has_bit(seconds, second) and has_bit(thirds, third) {
          @fits(first, second, third, bit)
        }
      }
    }
  }
}

spec fn bit_for(length: Int, offset: Int) -> Int { first_verdict - 4 * offset + length - 3 }

spec fn can_have_length(length: Int, offset: Int, after_second: Int, after_third: Int) -> Bool {
  room = length - offset - 3
  (length == 3 or (after_second > 0 and (after_third > 0 or room == 0)))
    and (length == longest_followed or after_third <= room)
}

spec fn Sieve.has_steps(
  self,
  word: [ClassSet],
  gap: ClassSet,
  offset: Int,
  a: Int,
  b: Int,
  c: Int,
) -> Bool {
  0 <= a <= b <= c < word.size <= 64 and every length in offset + 3..longest_followed + 1 {
    if can_have_length(length, offset, word.size - 1 - b, word.size - 1 - c) {
      firsts = if a == offset { word[a] } else { between(word, gap, a, a) }
      @allows(firsts, between(word, gap, a, b), between(word, gap, b, c), bit_for(length, offset))
    }
  }
}

spec fn Sieve.has_trigrams(self, word: [ClassSet], gap: ClassSet, offset: Int, a: Int) -> Bool {
  every b in a..min(a + 2, word.size) {
    every c in b..min(b + 2, word.size) { @has_steps(word, gap, offset, a, b, c) }
  }
}

// Whether the table has the trigrams of all of a word's shortest matches.
pub spec fn Sieve.has_word(self, word: [ClassSet], gap: ClassSet) -> Bool {
  every offset in 0..longest_followed - 2 {
    every a in 0..min(offset + 1, word.size) { @has_trigrams(word, gap, offset, a) }
  }
}

// A plain run of the automaton, over the symbols before `end`.
pub spec data Sifting { sieve: Sieve, classes: Classes, symbols: List<Symbol>, end: Int }

spec fn Sifting.class(self, at: Int) -> Int {
  if at < @end { Int(@classes.class_at(@symbols, at)) } else { 0 }
}

spec fn Sifting.trigram(self, at: Int) -> Int {
  claim 0 <= result < trigram_count

  1024 * @class(at) + 32 * @class(at + 1) + @class(at + 2)
}

spec fn Sifting.state(self, at: Int) -> u64 {
  opaque

  decreases max(@end - at, 0)

  if at >= @end { 0 } else { (@state(at + 1) <<% 4) | u64(@sieve.misfits[@trigram(at)]) }
}

// Whether it reports that a match may start here.
pub spec fn Sifting.reports(self, at: Int) -> Bool { (~@state(at) >> first_verdict) & 15 != 0 }

// Each symbol of a shortest match has one of the classes that `add` allows for it.
proof fn reads_class(search: Search, classes: Classes, first: Int, last: Int, at: Int) {
  require classes.cover(search.alphabet) and 0 <= search.max_separators <= 1 << 56
  require every symbol in search.symbols { symbol < search.alphabet.size }
  require search.is_shortest(first, last) and first <= at <= last and search.word.size <= 64

  spec (word, gap) = (classes.spelling(search.word), classes.gap(search.max_separators))
  spec (before, here) = (search.letter_at(first, last, at - 1), search.letter_at(first, last, at))
  spec class = classes.class_at(search.symbols, at)

  claim 0 <= here <= at - first and here < word.size and (here == word.size - 1) == (at == last)
  claim at == first
    or (0 <= before <= here <= before + 1 and has_bit(between(word, gap, before, here), class))
  claim has_bit(if here == at - first { word[here] } else { between(word, gap, here, here) }, class)

  search.follows_shortest(first, last, at)
  if at > first { search.follows_shortest(first, last, at - 1) }
  classes.cover_step(search, at, if at == first { 0 } else { before }, here)
}

proof fn Sifting.fits_trigram(self, search: Search, first: Int, last: Int, offset: Int) {
  spec length = min(max(last + 1 - first, 3), longest_followed)

  require @classes.cover(search.alphabet) and 0 <= search.max_separators <= 1 << 56
  require @symbols == search.symbols and every symbol in @symbols { symbol < search.alphabet.size }
  require search.is_shortest(first, last) and last < @end and search.word.size <= 64
  require @sieve.has_word(@classes.spelling(search.word), @classes.gap(search.max_separators))
  require 0 <= offset < longest_followed - 2

  claim not has_bit(@sieve.misfits[@trigram(first + offset)], bit_for(length, offset))

  (word, gap) = (@classes.spelling(search.word), @classes.gap(search.max_separators))
  at = first + offset
  if offset > length - 3 { return }

  reads_class(search, @classes, first, last, at)
  if at + 1 <= last { reads_class(search, @classes, first, last, at + 1) }
  if at + 2 <= last { reads_class(search, @classes, first, last, at + 2) }
  a = search.letter_at(first, last, at)
  b = search.letter_at(first, last, at + 1)
  c = search.letter_at(first, last, at + 2)
  prove @sieve.has_steps(word, gap, offset, a, b, c)
  prove can_have_length(length, offset, word.size - 1 - b, word.size - 1 - c)
  prove has_bit(between(word, gap, a, b), @class(at + 1))
  prove has_bit(between(word, gap, b, c), @class(at + 2))
  prove @sieve.fits(@class(at), @class(at + 1), @class(at + 2), bit_for(length, offset))
}

proof fn Sifting.shifts_bit(self, at: Int, bit: Int) {
  require 0 <= bit < 16
  claim if has_bit(@state(at), bit) {
    has_bit(@sieve.misfits[@trigram(at)], bit) or has_bit(@state(at + 1), bit - 4)
  }
}

// The start of every shortest match is reported.
pub proof fn Sifting.never_misses(self, search: Search, first: Int, last: Int) {
  require @classes.cover(search.alphabet) and 0 <= search.max_separators <= 1 << 56
  require @symbols == search.symbols and every symbol in @symbols { symbol < search.alphabet.size }
  require search.is_shortest(first, last) and last < @end and search.word.size <= 64
  require @sieve.has_word(@classes.spelling(search.word), @classes.gap(search.max_separators))
  claim @reports(first)

  length = min(max(last + 1 - first, 3), longest_followed)
  @fits_trigram(search, first, last, 0)
  @fits_trigram(search, first, last, 1)
  @fits_trigram(search, first, last, 2)
  @fits_trigram(search, first, last, 3)
  @shifts_bit(first + 3, bit_for(length, 3))
  @shifts_bit(first + 2, bit_for(length, 2))
  @shifts_bit(first + 1, bit_for(length, 1))
  @shifts_bit(first, bit_for(length, 0))
}

pub spec fn Sieve.sifting(
  self,
  text: Str,
  end: Int,
  alphabet: Alphabet,
  classes: Classes,
) -> Sifting {
  Sifting { sieve: self, classes, symbols: alphabet.symbols(text), end: alphabet.index(text, end) }
}

pub spec fn Sifting.reports_at(self, text: Str, at: Int, alphabet: Alphabet) -> Bool {
  index = alphabet.index(text, at)
  alphabet.has_symbol_at(text, at) and nth(@symbols, index) != other and @reports(index)
}

spec fn Scan.is_at(self, plain: Sifting, index: Int) -> Bool {
  index <= plain.end and @state == plain.state(index) and @trigram == plain.trigram(index)
}

// Whether a scan that isn't over is in the plain run's state.
pub spec fn Scan.follows(self, plain: Sifting, text: Str, alphabet: Alphabet) -> Bool {
  @at == 0 or @is_at(plain, alphabet.index(text, @at))
}

pub proof fn Sifting.starts_scan(self, text: Str, end: Size, alphabet: Alphabet) {
  require @end == alphabet.index(text, end)
  claim Scan.new(end).follows(self, text, alphabet)
}

// Whether it's in the state for `start`, and has the verdicts on the bytes from there to `end`.
spec fn Scan.has_passed(
  self,
  plain: Sifting,
  text: Str,
  start: Int,
  end: Int,
  alphabet: Alphabet,
) -> Bool {
  @is_at(plain, alphabet.index(text, start)) and every at in start..end {
    if plain.reports_at(text, at, alphabet) { has_start(@verdicts(), at - start) }
  }
}

proof fn Sifting.steps(self, at: Int) {
  require at < @end
  claim @trigram(at) == (u32(@trigram(at + 1)) >> 5) | u32(1024 * @class(at))
  claim @state(at) == (@state(at + 1) <<% 4) | u64(@sieve.misfits[@trigram(at)])
  claim @reports(at) == has_start(u32.wrap(~@state(at) >> first_verdict), 0)
}

proof fn Sifting.steps_ascii(self, text: Str, at: Int, alphabet: Alphabet) {
  require 0 <= at < text.size
    and blocks.is_ordinary(text[at])
    and alphabet.index(text, at + 1) <= @end
  require @symbols == alphabet.symbols(text) and @sieve.is_for(alphabet, @classes)

  spec index = alphabet.index(text, at)

  claim alphabet.index(text, at + 1) == index + 1
  claim @trigram(index) == (u32(@trigram(index + 1)) >> 5) | @sieve.of_byte[text[at]]
  claim @state(index) == (@state(index + 1) <<% 4) | u64(@sieve.misfits[@trigram(index)])
  claim @reports(index) == has_start(u32.wrap(~@state(index) >> first_verdict), 0)

  alphabet.reads_ascii(text, at)
}
