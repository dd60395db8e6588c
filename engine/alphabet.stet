// Turns text into symbols: small numbers that index the matcher's tables. Characters that the rules
// treat alike share a symbol, as `a`, `A` and `@` may, which keeps those tables small.

import unicode { Script }
import ./blocks { is_ordinary }
import ./flags
import ./roles { Role, find_roles }
import ./utf8

part proofs/alphabet

// Characters below this code are looked up in an array. That covers Latin, Greek, Cyrillic, Hebrew
// and Arabic.
const direct_limit = 0x800

// The symbol of every character that's neither a separator nor stands for a letter.
pub const other: Symbol = 0

// What's found for a character that's ignored. Unicode has too few characters to reach it.
const ignored: Symbol = 0xffff_ffff

pub type Symbol = u32

// One of the characters that entries are spelled with, whatever its case.
pub type Letter = u32

// How a word is read. A separator stands only for itself in an allowed word, and in a banned one
// that's read strictly.
pub type Kind = banned | strict | allowed

// After `other` come the separators, then the symbols that stand for several letters, and then the
// plain ones, which stand for just one. So a comparison tells them apart.
pub type Alphabet {
  pub readonly size: Size,
  last_separator: Symbol,
  first_plain: Symbol,

  // For each letter, the symbols that stand for it.
  pub readonly stand_ins: List<List<Symbol>>,

  // For each symbol that's a separator, the letters that its own character spells.
  own_letters: List<List<Letter>>,
  letters: Map<Char, Letter>,
  by_folded_char: Map<Char, Symbol>,

  // Whether an entry has a flag. If so, a text has to be labeled before it's read.
  pub readonly has_flags: Bool,

  // The scripts that the entries are written in.
  scripts: Set<Script>,
  direct: Box<[Symbol; direct_limit]>,
}
  claim 1 <= @size <= ignored and @own_letters.size == @size
  claim every _, symbol in @by_folded_char { symbol < @size }
  claim every code in 0..direct_limit {
    @direct[code] < @size
      or (@direct[code] == ignored and (code >= 0x80 or not is_ordinary(u8(code))))
  }
  claim every symbols in @stand_ins {
    every symbol in symbols { other < symbol < @size }
  }
  claim @last_separator < @first_plain and are_paired(@stand_ins, @first_plain)

// Whether a plain symbol stands for only one letter, and a letter has only one plain symbol.
spec fn are_paired(stand_ins: [List<Symbol>], first_plain: Symbol) -> Bool {
  opaque

  every a, firsts in stand_ins {
    every b, seconds in stand_ins {
      every first in firsts {
        every second in seconds {
          first < first_plain or second < first_plain or (a == b) == (first == second)
        }
      }
    }
  }
}

// `spelled` has the text of all the entries, with their flags labeled.
pub fn Alphabet.new(separators: Str, spelled: Str, lookalikes: [(Char, Text)]) -> Alphabet {
  letters = number_letters(spelled)
  roles = find_roles(separators, letters, lookalikes)
  var ordered = roles.values()
  ordered.sort_by(role => (not role.is_separator, role.is_plain()))

  var symbols = Map.of_pairs([(Role {}, other)])
  var stand_ins = List.filled(letters.size, List<Symbol>())
  for role in ordered {
    invariant symbols.size >= 1 and every _, symbol in symbols { symbol < symbols.size }
    invariant every list in stand_ins {
      every symbol in list { other < symbol < symbols.size }
    }

    if symbols.has(role) { continue }
    symbol = u32(symbols.size)
    symbols[role] = symbol
    for letter in role.letters { stand_ins[letter].push(symbol) }
  }

  var by_folded_char = Map<Char, Symbol>()
  for char, role in roles {
    by_folded_char[char] = symbols.get(role) else panic("every role was given a symbol")
  }

  scripts = Set.of(letters.keys().map(char => unicode.script(char)))
  var direct = Box.of([other; direct_limit])
  for code in 0..direct_limit {
    char = Char.of(u32(code)) else panic("the surrogates are above the direct limit")
    direct[code] = look_up(by_folded_char, scripts, char)
  }

  last_separator = u32(symbols.count((role, _) => role.is_separator))
  first_plain = u32(symbols.count((role, _) => not role.is_plain()))
  if last_separator >= first_plain or not check_pairs(stand_ins, first_plain, symbols.size) {
    panic("the plain symbols come last, and each has its own letter")
  }

  Alphabet {
    size: symbols.size,
    has_flags: letters.keys().any(flags.is_label),
    last_separator,
    first_plain,
    stand_ins,
    own_letters: symbols.keys().map(role => role.own_letters),
    letters,
    by_folded_char,
    scripts,
    direct,
  }
}

// Tests that the plain symbols and their letters are paired. That follows from how the symbols are
// numbered, but isn't proved.
fn check_pairs(stand_ins: [List<Symbol>], first_plain: Symbol, symbol_count: Size) -> Bool {
  claim if result { are_paired(stand_ins, first_plain) }

  var letter_of = List.filled(symbol_count, 0)
  for letter, symbols in stand_ins {
    for symbol in symbols { letter_of[symbol] = letter }
  }

  every letter, symbols in stand_ins {
    symbols.all(
      symbol => symbol < first_plain
        or (letter_of.get(symbol) == letter and symbols.last() == symbol)
    )
  }
}

// Numbers the letters, from the commonest to the rarest.
fn number_letters(spelled: Str) -> Map<Char, Letter> {
  var counts = Map<Char, Int>()
  for char in entry_chars(spelled) { counts.increment(char) }
  var letters = Map<Char, Letter>()
  for entry in counts.entry_list().sorted_by(entry => -entry.value) {
    letters[entry.key] = u32(letters.size)
  }

  letters
}

// The case-folded characters that an entry is spelled with, once its flags have been labeled.
fn entry_chars(entry: Str) -> List<Char> {
  entry.char_list()
    .filter(char => flags.is_label(char) or not is_ignored(char))
    .map(unicode.fold_char)
}

fn look_up(by_folded_char: Map<Char, Symbol>, scripts: Set<Script>, char: Char) -> Symbol {
  claim result == other
    or (result == ignored and (Int(char) >= 0x80 or not is_ordinary(u8(Int(char)))))
    or any _, symbol in by_folded_char { symbol == result }

  if is_read_as_it_is(char) { return by_folded_char.get(char) else other }
  if flags.is_label(char) { return by_folded_char.get(char) else ignored }
  if is_ignored(char) { return ignored }
  if by_folded_char.get(unicode.fold_char(char)) is some(symbol) { return symbol }

  // Marks such as Hindi's vowels spell words in their own script. In any other, they're a disguise.
  if is_mark(char) and not scripts.has(unicode.script(char)) { ignored } else { other }
}

// Chinese characters, Korean syllables and most emoji have no case and are never ignored, so they
// needn't be looked up in Unicode's tables.
inline fn is_read_as_it_is(char: Char) -> Bool {
  char is '\u{3400}'..='\u{9fff}' | '\u{ac00}'..='\u{d7a3}' | '\u{1f000}'..='\u{1faff}'
    and not is_skin_tone(char)
}

inline fn is_skin_tone(char: Char) -> Bool { char is '\u{1f3fb}'..='\u{1f3ff}' }

// This draws out the stroke between two Arabic letters.
const tatweel = '\u{640}'

// Whether matching looks straight past a character under any rules, because it's invisible or only
// decorates or stretches the one before it.
pub fn is_ignored(char: Char) -> Bool {
  if Int(char) < 0x80 { return not is_ordinary(u8(Int(char))) }

  // These are control characters too, and U+0085 is a line break.
  if Int(char) < 0xa0 { return char != '\u{85}' }
  if char == tatweel or is_skin_tone(char) { return true }
  unicode.is_default_ignorable(char) or match unicode.script(char) {
    :inherited => true
    :common | :cyrillic | :greek => is_mark(char)
    else => false
  }
}

fn is_mark(char: Char) -> Bool {
  Int(char) >= 0x80 and unicode.category(char) is :nonspacing_mark | :spacing_mark | :enclosing_mark
}

pub inline fn Alphabet.is_separator(self, symbol: Symbol) -> Bool {
  // `other` wraps around to the largest number.
  symbol -% 1 < @last_separator
}

// Whether a symbol can only be read as one letter.
pub inline fn Alphabet.is_plain(self, symbol: Symbol) -> Bool { symbol >= @first_plain }

// For each symbol, whether it's a separator that stands for something else, or stands for one.
pub fn Alphabet.loose_symbols(self) -> List<Bool> {
  claim result.size == @size

  var is_loose = List.filled(@size, false)
  for letter, symbols in @stand_ins {
    for symbol in symbols {
      if @counts_in(:strict, symbol, u32(letter)) { continue }
      is_loose[symbol] = true
      for stand_in in @own_letters[symbol].flat_map(own => @stand_ins[own]) {
        is_loose[stand_in] = true
      }
    }
  }

  is_loose
}

// The symbols that only flag letters and their labels have.
pub fn Alphabet.flag_symbols(self) -> Set<Symbol> {
  var symbols = Set.of(@by_folded_char.values())
  for char, symbol in @by_folded_char {
    if char is not '🇦'..='🇿' and not flags.is_label(char) { _ = symbols.swap_remove(symbol) }
  }

  symbols
}

// How many letters a word needs to match some symbols in a row. Two plain symbols that differ can't
// be the same letter, and the others aren't counted.
pub data LetterCount { at_least: Size = 0, last_plain: Symbol = other }

pub inline fn LetterCount.add(edit self, symbol: Symbol, alphabet: Alphabet) {
  claim @at_least == old @at_least + Int(alphabet.is_plain(symbol) and symbol != old @last_plain)
  claim @last_plain == if alphabet.is_plain(symbol) { symbol } else { old @last_plain }

  if not alphabet.is_plain(symbol) { return }
  @at_least += Int(symbol != @last_plain)
  @last_plain = symbol
}

// An entry's letters, or none if it has one that the alphabet wasn't made from.
pub fn Alphabet.spell(self, entry: Str) -> List<Letter>? {
  var word = List<Letter>()
  for char in entry_chars(entry) { word.push(try @letters.get(char)) }
  word
}

// The symbol of the code point that starts at a byte, or `ignored` if none does.
spec fn Alphabet.symbol_at(self, text: Str, at: Int) -> Symbol {
  opaque

  claim result < @size or result == ignored

  if not 0 <= at < text.size or not text.is_boundary(at) { return ignored }
  if text[at] < 0x80 { return @direct[text[at]] }
  if text.bytes.decode_char(at) is some((char, _)) { @symbol(char) } else { ignored }
}

pub spec fn Alphabet.has_symbol_at(self, text: Str, at: Int) -> Bool {
  claim if result { 0 <= at < text.size and text.is_boundary(at) } by {
    unfold @symbol_at(text, at)
  }

  @symbol_at(text, at) != ignored
}

// The symbols that start before a byte.
pub spec fn Alphabet.symbols_before(self, text: Str, end: Int) -> [Symbol] {
  opaque

  decreases max(end, 0)
  claim result.size <= max(end, 0) and every symbol in result { symbol < @size }

  if end <= 0 { return [] }
  before = @symbols_before(text, end - 1)
  if @has_symbol_at(text, end - 1) { before + [@symbol_at(text, end - 1)] } else { before }
}

// A text's symbols, and the index among those of the first one from a byte on.
pub spec fn Alphabet.symbols(self, text: Str) -> [Symbol] { @symbols_before(text, text.size) }
pub spec fn Alphabet.index(self, text: Str, at: Int) -> Int { @symbols_before(text, at).size }

// Whether a symbol ends just before a byte, with nothing that's ignored in between.
pub spec fn Alphabet.ends_symbol(self, text: Str, end: Int) -> Bool {
  opaque

  every at in 0..end {
    not text.is_boundary(at) or @index(text, at) < @index(text, end)
  }
}

// There's `other` on both sides of a text.
pub spec fn nth(symbols: [Symbol], index: Int) -> Symbol { symbols.get(index) else other }

pub spec fn Alphabet.stands_for(self, symbol: Symbol, letter: Letter) -> Bool {
  letter < @stand_ins.size and @stand_ins[letter].has(symbol)
}

// Whether it stands for the letter in a word of this kind.
pub spec fn Alphabet.reads_as(self, symbol: Symbol, letter: Letter, kind: Kind) -> Bool {
  if not @stands_for(symbol, letter) { return false }
  if kind is not :banned and @is_separator(symbol) {
    @own_letters[symbol].has(letter)
  } else {
    true
  }
}

// Whether one of a letter's stand-ins counts in a word of this kind.
pub fn Alphabet.counts_in(self, kind: Kind, symbol: Symbol, letter: Letter) -> Bool {
  proved require @stands_for(symbol, letter)
  claim result == @reads_as(symbol, letter, kind)

  kind is :banned or not @is_separator(symbol) or @own_letters[symbol].has(letter)
}

inline fn Alphabet.symbol(self, char: Char) -> Symbol {
  claim result < @size or result == ignored
  claim never panics
  claim terminates

  if Int(char) < direct_limit {
    @direct[Int(char)]
  } else {
    look_up(@by_folded_char, @scripts, char)
  }
}

// A character's symbol, or none if it's ignored.
pub inline fn Alphabet.symbol_of(self, char: Char) -> Symbol? {
  symbol = @symbol(char)
  if symbol == ignored { none } else { symbol }
}

// The symbol of the code point that starts at a byte, if one does and isn't ignored.
pub inline fn Alphabet.symbol_starting_at(self, text: Str, at: Size) -> Symbol? {
  proved require at < text.size
  claim (result is not none) == @has_symbol_at(text, at)
  claim @index(text, at + 1) == @index(text, at) + Int(result is not none)
  claim if result is some(symbol) { symbol == nth(@symbols(text), @index(text, at)) }
  claim never panics
  claim terminates

  proof @reads_at(text, at)
  if not text.is_boundary(at) { return none }
  (char, _) = text.bytes.decode_char(at) else never
  @symbol_of(char)
}

// This is for the tables that read ordinary bytes. A byte that's ignored is `other` in those.
pub inline fn Alphabet.of_ascii(self, byte: u8) -> Symbol {
  if is_ordinary(byte) { @direct[byte] } else { other }
}

// Returns the symbol of the first character from `at` on that isn't ignored, and where it ends. If
// there's none, the symbol is `other`, which ends every match.
pub inline fn Alphabet.next(self, text: Str, at: Size) -> (Symbol, Size) {
  proved require text.is_boundary(at)
  claim result.0 < @size and text.is_boundary(result.1)
  claim if at < text.size { result.1 > at } else { result == (other, at) }
  claim result.0 == nth(@symbols(text), @index(text, at))
  claim @index(text, result.1) == min(@index(text, at) + 1, @symbols(text).size)
  claim result.0 == other or @ends_symbol(text, result.1)
  claim never panics
  claim terminates

  proof @reads_at(text, at)
  if at >= text.size { return (other, at) }
  byte = text[at]
  if byte < 0x80 and @direct[byte] != ignored { return (@direct[byte], at + 1) }
  @decode_next(text, at)
}

fn Alphabet.decode_next(self, text: Str, start: Size) -> (Symbol, Size) {
  proved require start < text.size and text.is_boundary(start)
  claim result.0 < @size and text.is_boundary(result.1) and result.1 > start
  claim result.0 == nth(@symbols(text), @index(text, start))
  claim @index(text, result.1) == min(@index(text, start) + 1, @symbols(text).size)
  claim result.0 == other or @ends_symbol(text, result.1)

  var at = start
  while at < text.size {
    invariant at >= start and text.is_boundary(at) and @index(text, at) == @index(text, start)

    proof @reads_at(text, at)
    proof utf8.code_point_at(text, at)
    (char, size) = text.bytes.decode_char(at) else never
    at += size
    symbol = @symbol(char)
    if symbol != ignored { return (symbol, at) }
  }

  (other, at)
}

// Does the same for the last character before `at`, and returns where it starts.
pub inline fn Alphabet.previous(self, text: Str, at: Size) -> (Symbol, Size) {
  proved require text.is_boundary(at)
  claim result.0 < @size and text.is_boundary(result.1)
  claim if at > 0 { result.1 < at } else { result == (other, at) }
  claim result.0 == nth(@symbols(text), @index(text, at) - 1)
  claim @index(text, result.1) == max(@index(text, at) - 1, 0)
  claim if @index(text, at) > 0 { @has_symbol_at(text, result.1) } else { result.1 == 0 }
  claim never panics
  claim terminates

  if at == 0 { return (other, 0) }
  byte = text[at - 1]
  if byte < 0x80 and @direct[byte] != ignored { return (@direct[byte], at - 1) }
  @decode_previous(text, at)
}

// Goes back from `end` until `other` is next. No match can reach over that.
pub inline fn Alphabet.start_of_word(self, text: Str, end: Size) -> Size {
  proved require text.is_boundary(end)
  claim result <= end and text.is_boundary(result)
  claim nth(@symbols(text), @index(text, result) - 1) == other
  claim every index in @index(text, result)..@index(text, end) {
    nth(@symbols(text), index) != other
  }

  claim never panics
  claim terminates

  var at = end
  loop {
    (symbol, before) = @previous(text, at)
    if symbol == other { return at }
    at = before
  }
}

fn Alphabet.decode_previous(self, text: Str, end: Size) -> (Symbol, Size) {
  proved require 0 < end <= text.size
  claim result.0 < @size and text.is_boundary(result.1) and result.1 < end
  claim result.0 == nth(@symbols(text), @index(text, end) - 1)
  claim @index(text, result.1) == max(@index(text, end) - 1, 0)
  claim if @index(text, end) > 0 { @has_symbol_at(text, result.1) } else { result.1 == 0 }

  for at in reverse 0..end {
    invariant @index(text, at) == @index(text, end)

    proof @reads_at(text, at)
    if text[at] & 0xc0 == 0x80 { continue }
    (char, _) = text.bytes.decode_char(at) else never
    symbol = @symbol(char)
    if symbol != ignored { return (symbol, at) }
  }

  (other, 0)
}
