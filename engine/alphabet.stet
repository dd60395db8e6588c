// Turns text into symbols: small numbers that index the matcher's tables. Each character that the
// rules mention has a symbol, which its other cases share, and one more stands for all the rest.

import unicode

// Characters below this code are looked up in an array. That covers Latin, Greek, Cyrillic, Hebrew
// and Arabic.
const direct_limit = 0x800

// What that array has for a character that's skipped. Unicode has too few characters to reach it.
const skipped: Symbol = 0xffff_ffff

pub type Symbol = u32

// The separators have the lowest symbols, so one comparison tells them from the others.
pub type Alphabet {
  pub readonly separator_count: Size,
  by_folded_char: Map<Char, Symbol>,
  direct: List<Symbol>,
}

pub fn Alphabet.new(separators: Str, letters: Str) -> Alphabet {
  var by_folded_char = Map<Char, Symbol>()
  add_symbols(edit by_folded_char, separators)
  separator_count = by_folded_char.size
  add_symbols(edit by_folded_char, letters)

  direct = List.filled_by(direct_limit, code => {
    char = Char.of(u32(code)) else panic("the surrogates are above the direct limit")
    look_up(by_folded_char, char) else skipped
  })

  Alphabet { separator_count, by_folded_char, direct }
}

fn add_symbols(edit by_folded_char: Map<Char, Symbol>, text: Str) {
  for char in text.chars {
    if is_skipped(char) { continue }
    folded = unicode.fold_char(char)
    if not by_folded_char.has(folded) { by_folded_char[folded] = u32(by_folded_char.size) }
  }
}

fn look_up(by_folded_char: Map<Char, Symbol>, char: Char) -> Symbol? {
  if is_skipped(char) { return none }
  by_folded_char.get(unicode.fold_char(char)) else u32(by_folded_char.size)
}

// Whether matching looks straight past a character, because it's invisible or only decorates the
// one before it. The marks of one script, such as Hindi's vowels, spell words, so they aren't.
pub fn is_skipped(char: Char) -> Bool {
  unicode.is_default_ignorable(char) or unicode.script(char) == :inherited
}

// The number of symbols, including the one for characters that the rules don't mention.
pub fn Alphabet.size(self) -> Size { @by_folded_char.size + 1 }

// Returns none for a character that's skipped.
pub inline fn Alphabet.symbol(self, char: Char) -> Symbol? {
  if Int(char) >= direct_limit { return look_up(@by_folded_char, char) }
  symbol = @direct[Int(char)]
  if symbol == skipped { none } else { symbol }
}

// Returns a symbol for each character that isn't skipped.
pub fn Alphabet.read(self, text: Str) -> List<Symbol> {
  if text.is_ascii() {
    ascii = @direct[..256]
    return text.bytes.map(byte => ascii[byte])
  }

  var symbols = List<Symbol>()
  symbols.reserve(text.size)
  for char in text.chars {
    if @symbol(char) is some(symbol) { symbols.push(symbol) }
  }

  symbols
}
