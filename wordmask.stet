// A chat filter that hides banned words, even when they're disguised by lookalike symbols,
// stretched letters or inserted separators, and spares the allowed words that contain them.

pub module

import unicode
import ./engine/alphabet { Alphabet, Symbol }
import ./engine/bank { Bank, Word }
import ./engine/classes { Classes }
import ./engine/cutting
import ./engine/exceptions { Exceptions }
import ./engine/layout { Layout }
import ./engine/locate
import ./engine/sieve { Sieve }

// A long text is masked about this many bytes at a time, so that a word that's found in it is only
// located in a small part.
const piece_size = 1024

// What a filter looks for. Case is ignored in all of it.
pub data Rules {
  banned: List<Text>,

  // Innocent words. A banned word that's wholly inside one of these is left alone.
  allowed: List<Text> = [],

  // Each pair is a symbol and the letters that it may stand for, as in ('1', "il").
  lookalikes: List<(Char, Text)> = [],

  // The characters that may come between a banned word's letters, and how many in a row.
  separators: Text = ".-_*~",
  max_separators: Size = 3,

  // What's shown in place of each hidden character.
  mask: Char = '*',
}

// Why some rules were refused. An entry that's ignored would let its word through unnoticed.
pub type BadRule = no_letters(Text) | too_long(Text) | invisible_lookalike(Char)

BadRule is Shown {
  fn text(self) -> Text {
    match self {
      :no_letters(entry) => "the entry \"{entry}\" has no letters"
      :too_long(entry) => "the entry \"{entry}\" has more than {bank.max_letters} letters"
      :invisible_lookalike(symbol) => {
        "U+{Int(symbol).hex(4)} can't be a lookalike, since it's invisible or only an accent"
      }
    }
  }
}

// Why part of a message was hidden: its bytes `start..end` matched `banned[entry]`, which is
// `word`. The offsets count from the start of the original message.
pub data Reason { entry: Size, word: Text, start: Size, end: Size }

// Text that's fit to show, with the reasons for its masks in order of start, end and entry.
pub data Masked { text: Text = "", reasons: List<Reason> = [] }

// Rules that are ready to use. A filter never changes, so one serves any number of messages.
pub type Filter {
  entries: List<Text>,
  max_separators: Size,
  mask_char: Char,
  symbols: Alphabet,
  classes: Classes,
  sieve: Sieve,
  banned: Bank,
  allowed: Exceptions,
}

pub fn Filter.new(rules: Rules) -> Filter fails BadRule {
  for (symbol, _) in rules.lookalikes {
    if alphabet.is_skipped(symbol) { fail :invisible_lookalike(symbol) }
  }

  spelled = rules.banned.join("") + rules.allowed.join("")
  symbols = Alphabet.new(rules.separators, spelled, rules.lookalikes)
  words = read_words(symbols, rules.banned)
  classes = Classes.new(symbols)
  var sieve = Sieve.new(symbols, classes)
  gap = if rules.max_separators > 0 { classes.separators } else { 0 }
  for word in words { sieve.add(classes.spell(word), gap) }
  banned = Bank.new(words, symbols)
  _ = read_words(symbols, rules.allowed)
  allowed = Exceptions.new(rules.allowed, banned, rules.max_separators, symbols)

  Filter {
    entries: rules.banned,
    max_separators: rules.max_separators,
    mask_char: rules.mask,
    symbols,
    classes,
    sieve,
    banned,
    allowed,
  }
}

fn read_words(symbols: Alphabet, entries: [Text]) -> List<Word> fails BadRule {
  var words = List<Word>()
  for entry in entries {
    word = symbols.spell(entry)
    if word.is_empty() { fail :no_letters(entry) }
    if word.size > bank.max_letters { fail :too_long(entry) }
    words.push(word)
  }

  words
}

// Masks a whole message.
pub fn Filter.mask(self, message: Str) -> Masked {
  var masked = Masked {}
  settled = if message.size > piece_size { @mask_settled(message, 0, edit masked) } else { 0 }
  @mask_last_piece(message[settled..], settled, edit masked)
  masked
}

// Why a stream refused its input.
pub type StreamError = not_utf8 | too_much_undecided(max_held: Size)

StreamError is Shown {
  fn text(self) -> Text {
    match self {
      :not_utf8 => "the message isn't valid UTF-8"
      :too_much_undecided(max_held) => {
        "more than max_held ({max_held} bytes) of the message might still be part of a match"
      }
    }
  }
}

// The state of one message that arrives in chunks: the end of it that can't be shown yet, because
// it may turn out to be part of a banned or an allowed word.
pub type Stream { pub readonly max_held: Size, held: List<u8> = [], released: Size = 0 }
  claim @held.size <= @max_held

pub fn Stream.new(max_held: Size = 1024) -> Stream {
  claim result.max_held == max_held

  Stream { max_held }
}

// Takes the message's next bytes, which may end in the middle of a character. Returns the text that
// no later bytes could change. If it fails, drop the message.
pub fn Stream.push(edit self, filter: Filter, chunk: [u8]) -> Masked fails StreamError {
  claim @max_held == old @max_held
  claim if fails { identical(self, old self) }

  // What's held is just the end of the message, and the offset of its first byte is known.
  claim if succeeds {
    @released >= old @released and @held == (old @held + chunk)[@released - old @released..]
  }

  bytes = concat([@held, chunk])
  text = bytes.trim_partial_char().utf8() else fail :not_utf8
  var masked = Masked {}
  settled = filter.mask_settled(text, @released, edit masked)
  rest = bytes[settled..]
  if rest.size > @max_held { fail :too_much_undecided(@max_held) }

  @held = copy rest
  @released += settled
  masked
}

// Ends the message, and returns the rest of it.
pub fn Stream.finish(take self, filter: Filter) -> Masked fails StreamError {
  text = @held.utf8() else fail :not_utf8
  var masked = Masked {}
  filter.mask_last_piece(text, @released, edit masked)
  masked
}

// Masks as much of the text as no later text could change, and returns how many bytes that is.
// `offset` is where the text starts in its message.
fn Filter.mask_settled(self, text: Str, offset: Size, edit out: Masked) -> Size {
  var done = 0, size = piece_size
  loop {
    piece = text[done..].first_bytes(size)
    symbols = @symbols.read(piece)
    characters = Layout.of(piece)
    cut = cutting.last_safe_cut(piece, symbols, characters, @banned, @allowed, @max_separators)
    @mask_piece(piece[..cut.bytes], symbols[..cut.symbols], offset + done, edit out)
    if done + piece.size == text.size { return done + cut.bytes }

    // At least half of each piece is new, so even an endless match takes linear time.
    done += cut.bytes
    size = max(piece_size, 2 * (piece.size - cut.bytes))
  }
}

fn Filter.mask_last_piece(self, text: Str, offset: Size, edit out: Masked) {
  var is_suspect = false
  @sieve.each_start(text, @symbols, @classes, _ => { is_suspect = true })
  if is_suspect {
    @mask_piece(text, @symbols.read(text), offset, edit out)
  } else {
    out.text.add(text)
  }
}

// Masks a part of a message that no match reaches out of. `symbols` is what `text` reads as.
fn Filter.mask_piece(self, text: Str, symbols: [Symbol], offset: Size, edit out: Masked) {
  reasons = @find_reasons(text, symbols)
  add_masked(edit out.text, text, reasons, @mask_char)
  for reason in take reasons {
    out.reasons.push(Reason { ..reason, start: offset + reason.start, end: offset + reason.end })
  }
}

// Returns the matches to hide, in order.
fn Filter.find_reasons(self, text: Str, symbols: [Symbol]) -> List<Reason> {
  var reasons = List<Reason>()
  candidates = @banned.candidates(symbols, 0, @banned.size())
  if candidates.is_empty() { return reasons }

  characters = Layout.of(text)
  for entry in candidates {
    pattern = @banned.pattern(entry)
    matches = locate.shortest_matches(pattern, symbols, @max_separators)
    for span in locate.stretch(pattern, symbols, @allowed.unexcused(entry, symbols, matches)) {
      bytes = characters.bytes(span)
      reasons.push(Reason { entry, word: @entries[entry], start: bytes.start, end: bytes.end })
    }
  }

  reasons.sort_by(reason => (reason.start, reason.end, reason.entry))
  reasons
}

// Adds the text to `out`, with a mask in place of each character that some reason covers.
fn add_masked(edit out: Text, text: Str, reasons: [Reason], mask: Char) {
  var done = 0
  for reason in reasons {
    if reason.end <= done { continue }
    start = max(reason.start, done)
    out.add(text[done..start])
    for _ in 0..unicode.grapheme_count(text[start..reason.end]) { out.push_char(mask) }
    done = reason.end
  }

  out.add(text[done..])
}
