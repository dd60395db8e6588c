// Sorts the symbols into 32 classes, so that a set of them is one number, and three in a row index
// a small table. Symbols that share a class can't be told apart there, so those tables say what may
// be true, and the exact automata decide.

import ./alphabet { Alphabet, Letter, Symbol }

pub const class_count = 32

pub type Class = u8 where it < class_count

// A bit for each class.
pub type ClassSet = u32

pub const every_class: ClassSet = 0xffff_ffff

pub inline fn has(set: ClassSet, class: Int) -> Bool { (set >> class) & 1 == 1 }

pub type Classes {
  pub readonly of_symbol: List<Class>,
  separators: ClassSet,

  // The classes that have only one symbol.
  pub readonly exact: ClassSet,

  // For each letter, the classes of the symbols that stand for it.
  of_letter: List<ClassSet>,
}

pub spec fn Classes.are_of(self, alphabet: Alphabet) -> Bool { @of_symbol.size == alphabet.size }

pub fn Classes.new(alphabet: Alphabet) -> Classes {
  claim result.are_of(alphabet)

  symbols = List.filled_by(alphabet.size, symbol => u32(symbol))

  // The rarest letters come last, and share the last classes. The first ones are kept out of that,
  // since a separator or a symbol for several letters fits in too many places.
  shareable = class_count - min(symbols.count(symbol => not alphabet.is_plain(symbol)), 16)
  var of_symbol = List<Class>()
  for symbol in 0..alphabet.size {
    overflow = symbol - class_count
    of_symbol.push(u8(if overflow < 0 { symbol } else { class_count - 1 - overflow % shareable }))
  }

  Classes {
    separators: set_of(of_symbol, symbols.filter(symbol => alphabet.is_separator(symbol))),
    exact: ~set_of(of_symbol, symbols[min(symbols.size, class_count)..]),
    of_letter: alphabet.stand_ins.map(stand_ins => set_of(of_symbol, stand_ins)),
    of_symbol,
  }
}

fn set_of(of_symbol: [Class], symbols: [Symbol]) -> ClassSet {
  var set: ClassSet = 0
  for symbol in symbols { set |= u32(1) << Int(of_symbol[symbol]) }
  set
}

// The classes that may come between a word's letters.
pub fn Classes.gap(self, max_separators: Int) -> ClassSet {
  if max_separators > 0 { @separators } else { 0 }
}

// For each letter of a word, the classes that can stand for it.
pub fn Classes.spell(self, word: [Letter]) -> List<ClassSet> {
  claim result.size == word.size

  word.map(letter => @of_letter[letter])
}

// The positions of a number's set bits, from the lowest.
pub type Members { pub readonly rest: u64 }

pub inline fn members(set: u64) -> Members { Members { rest: set } }

pub spec fn Members.are_in(self, set: u64) -> Bool {
  every bit in 0..64 {
    if has_bit(@rest, bit) { has_bit(set, bit) }
  }
}

pub Members is Iterator {
  fn next(edit self) -> Int? {
    claim (result is none) == (old @rest == 0) and (result is none or @rest < old @rest)
    claim if result is some(member) { has_bit(old @rest, member) }
    claim every bit in 0..64 {
      has_bit(@rest, bit) == (has_bit(old @rest, bit) and result != bit)
    }

    if @rest == 0 { return none }
    member = @rest.trailing_zeros()
    @rest &= @rest - 1
    member
  }
}
