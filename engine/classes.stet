// Sorts the symbols into 32 classes, so that a set of them is one number, and three in a row index
// a small table. Symbols that share a class can't be told apart there, so those tables say what may
// be true, and the exact automata decide.

import ./alphabet { Alphabet, Letter, Symbol, nth, other }
import ./matching { Search }

pub const class_count = 32

pub type Class = u8 where it < class_count

// A bit for each class.
pub type ClassSet = u32

pub const every_class: ClassSet = 0xffff_ffff

pub inline fn has(set: ClassSet, class: Int) -> Bool {
  proved require 0 <= class < class_count
  claim result == has_bit(set, class)

  (set >> class) & 1 == 1
}

pub type Classes {
  pub readonly of_symbol: List<Class>,
  pub readonly separators: ClassSet,

  // The classes that have only one symbol.
  pub readonly exact: ClassSet,

  // For each letter, the classes of the symbols that stand for it.
  of_letter: List<ClassSet>,
}

pub spec fn Classes.are_of(self, alphabet: Alphabet) -> Bool { @of_symbol.size == alphabet.size }

pub spec fn Classes.class_at(self, symbols: [Symbol], at: Int) -> Class {
  @of_symbol.get(nth(symbols, at)) else 0
}

pub spec fn Classes.spelling(self, word: [Letter]) -> [ClassSet] {
  word.map(letter => @of_letter.get(letter) else 0)
}

// Whether no set leaves out the class of a symbol that belongs in it.
pub spec fn Classes.cover(self, alphabet: Alphabet) -> Bool {
  opaque

  claim if result {
    every symbol, class in @of_symbol { (class == 0) == (symbol == other) }
  }

  @of_symbol.size == alphabet.size
    and (every symbol, class in @of_symbol { (class == 0) == (symbol == other) })
    and @of_letter.size == alphabet.stand_ins.size
    and (every letter, symbols in alphabet.stand_ins {
      every symbol in symbols { has_bit(@of_letter[letter], @of_symbol[symbol]) }
    })
    and every symbol in 0..alphabet.size {
      if alphabet.is_separator(u32(symbol)) { has_bit(@separators, @of_symbol[symbol]) }
    }
}

// So each step of a match reads one of its letter's classes, or else one of the gap's.
pub proof fn Classes.cover_step(self, search: Search, at: Int, from: Int, to: Int) {
  spec class = @class_at(search.symbols, at)

  require @cover(search.alphabet) and search.is_step(at, from, to)
  require 0 <= search.max_separators <= 1 << 56
  require every symbol in search.symbols { symbol < search.alphabet.size }

  claim if search.has_letter(at, to) {
    has_bit(@spelling(search.word)[to], class)
  } else {
    from == to and has_bit(@gap(search.max_separators), class)
  }
}

pub fn Classes.new(alphabet: Alphabet) -> Classes {
  claim result.are_of(alphabet)
  claim result.cover(alphabet)

  symbols = List.filled_by(alphabet.size, symbol => u32(symbol))

  // The rarest letters come last, and share the last classes. The first ones are kept out of that,
  // since a separator or a symbol for several letters fits in too many places. `other` is always
  // alone. The symbols of flags may be hundreds, so they all share the very last class.
  of_flags = alphabet.flag_symbols()
  kept_apart = symbols.count(symbol => not alphabet.is_plain(symbol) and not of_flags.has(symbol))
  shareable = class_count - kept_apart.clamp(1, 16)
  var of_symbol: List<Class> = [0], rank = 1, used: ClassSet = 1, shared_classes: ClassSet = 0
  for symbol in 1..alphabet.size {
    invariant of_symbol.size == symbol
      and every done in 0..symbol { (of_symbol[done] == 0) == (done == other) }

    var class = class_count - 1
    if not of_flags.has(u32(symbol)) {
      class = if rank < class_count { rank } else { class - (rank - class_count) % shareable }
      rank += 1
    }

    of_symbol.push(u8(class))
    shared_classes |= used & (u32(1) << class)
    used |= u32(1) << class
  }

  Classes {
    separators: set_of(of_symbol, symbols.filter(symbol => alphabet.is_separator(symbol))),
    exact: ~shared_classes,
    of_letter: alphabet.stand_ins.map(stand_ins => set_of(of_symbol, stand_ins)),
    of_symbol,
  }
}

fn set_of(of_symbol: [Class], symbols: [Symbol]) -> ClassSet {
  claim every symbol in symbols {
    symbol < of_symbol.size and has_bit(result, of_symbol[symbol])
  }

  var set: ClassSet = 0
  for symbol in symbols { set |= u32(1) << Int(of_symbol[symbol]) }

  set
}

// The classes that may come between a word's letters.
pub fn Classes.gap(self, max_separators: Int) -> ClassSet {
  if max_separators > 0 { @separators } else { 0 }
}

// For each letter of a word, the classes that can stand for it.
pub fn Classes.spell(self, word: [Letter]) -> List<ClassSet> {
  claim result == @spelling(word)

  word.map(letter => @of_letter[letter])
}

// The positions of a number's set bits, from the lowest.
pub type Members { pub readonly rest: u64 }

pub inline fn members(set: u64) -> Members { Members { rest: set } }

pub spec fn Members.are_in(self, set: u64) -> Bool {
  every bit in 0..64 {
    if has_bit(@rest, bit) { has_bit(set, bit) }
  }
}

pub Members is Iterator {
  fn next(edit self) -> Int? {
    claim (result is none) == (old @rest == 0) and (result is none or @rest < old @rest)
    claim if result is some(member) {
      has_bit(old @rest, member) and every bit in 0..member { not has_bit(old @rest, bit) }
    }

    claim every bit in 0..64 {
      has_bit(@rest, bit) == (has_bit(old @rest, bit) and result != bit)
    }

    if @rest == 0 { return none }
    member = @rest.trailing_zeros()
    @rest &= @rest - 1
    member
  }
}
