// A chat filter that hides banned words, even when they're disguised by lookalike symbols,
// stretched letters or inserted separators, and spares the allowed words that contain them.

pub module

import unicode
import ./engine/alphabet { Alphabet, Symbol }
import ./engine/bank { Bank, Lookalike, Word }
import ./engine/exceptions { Exceptions }
import ./engine/layout { Layout }
import ./engine/locate

// What a filter looks for. Case is ignored in all of it.
pub data Rules {
  banned: List<Text>,

  // Innocent words. A banned word that's wholly inside one of these is left alone.
  allowed: List<Text> = [],

  // Each pair is a symbol and the letters that it may stand for, as in ('1', "il").
  lookalikes: List<(Char, Text)> = [],

  // The characters that may come between a banned word's letters, and how many in a row.
  separators: Text = ".-_*~",
  max_separators: Size = 3,

  // What's shown in place of each hidden character.
  mask: Char = '*',
}

// Why some rules were refused. An entry that's ignored would let its word through unnoticed.
pub type BadRule = no_letters(Text) | too_long(Text) | invisible_lookalike(Char)

BadRule is Shown {
  fn text(self) -> Text {
    match self {
      :no_letters(entry) => "the entry \"{entry}\" has no letters"
      :too_long(entry) => "the entry \"{entry}\" has more than {bank.max_letters} letters"
      :invisible_lookalike(symbol) => {
        "U+{Int(symbol).hex(4)} can't be a lookalike, since it's invisible or only an accent"
      }
    }
  }
}

// Why part of a message was hidden: its bytes `start..end` matched `banned[entry]`, which is
// `word`. The offsets count from the start of the original message.
pub data Reason { entry: Size, word: Text, start: Size, end: Size }

// Text that's fit to show, with the reasons for its masks in order of start, end and entry.
pub data Masked { text: Text = "", reasons: List<Reason> = [] }

// Rules that are ready to use. A filter never changes, so one serves any number of messages.
pub type Filter {
  entries: List<Text>,
  max_separators: Size,
  mask_char: Char,
  symbols: Alphabet,
  banned: Bank,
  allowed: Exceptions,
}

pub fn Filter.new(rules: Rules) -> Filter fails BadRule {
  var letters = rules.banned.join("") + rules.allowed.join("")
  for (symbol, stands_for) in rules.lookalikes { letters.add("{symbol}{stands_for}") }
  symbols = Alphabet.new(rules.separators, letters)
  lookalikes = read_lookalikes(symbols, rules.lookalikes)
  banned = Bank.new(read_words(symbols, rules.banned), symbols, lookalikes)
  allowed_words = read_words(symbols, rules.allowed)
  allowed = Exceptions.new(allowed_words, banned, rules.max_separators, symbols, lookalikes)

  Filter {
    entries: rules.banned,
    max_separators: rules.max_separators,
    mask_char: rules.mask,
    symbols,
    banned,
    allowed,
  }
}

fn read_words(symbols: Alphabet, entries: [Text]) -> List<Word> fails BadRule {
  var words = List<Word>()
  for entry in entries {
    word = symbols.read(entry)
    if word.is_empty() { fail :no_letters(entry) }
    if word.size > bank.max_letters { fail :too_long(entry) }
    words.push(word)
  }

  words
}

fn read_lookalikes(symbols: Alphabet, pairs: [(Char, Text)]) -> List<Lookalike> fails BadRule {
  var lookalikes = List<Lookalike>()
  for (char, stands_for) in pairs {
    symbol = symbols.symbol(char) else fail :invisible_lookalike(char)
    for letter in symbols.read(stands_for) { lookalikes.push(Lookalike { symbol, letter }) }
  }

  lookalikes
}

// Masks a whole message.
pub fn Filter.mask(self, message: Str) -> Masked {
  var masked = Masked { reasons: @find_reasons(message, @symbols.read(message)) }
  add_masked(edit masked.text, message, masked.reasons, @mask_char)
  masked
}

// Returns the matches to hide, in order. `symbols` is what `text` reads as.
fn Filter.find_reasons(self, text: Str, symbols: [Symbol]) -> List<Reason> {
  var reasons = List<Reason>()
  candidates = @banned.candidates(symbols, 0, @banned.size())
  if candidates.is_empty() { return reasons }

  characters = Layout.of(text)
  for entry in candidates {
    pattern = @banned.pattern(entry)
    matches = locate.shortest_matches(pattern, symbols, @max_separators)
    for span in locate.stretch(pattern, symbols, @allowed.unexcused(entry, symbols, matches)) {
      bytes = characters.bytes(span)
      reasons.push(Reason { entry, word: @entries[entry], start: bytes.start, end: bytes.end })
    }
  }

  reasons.sort_by(reason => (reason.start, reason.end, reason.entry))
  reasons
}

// Adds the text to `out`, with a mask in place of each character that some reason covers.
fn add_masked(edit out: Text, text: Str, reasons: [Reason], mask: Char) {
  var done = 0
  for reason in reasons {
    if reason.end <= done { continue }
    start = max(reason.start, done)
    out.add(text[done..start])
    for _ in 0..unicode.grapheme_count(text[start..reason.end]) { out.push_char(mask) }
    done = reason.end
  }

  out.add(text[done..])
}
