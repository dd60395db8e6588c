// Finds where a text can be cut so that its two sides can be masked separately.
//
// It walks back from the end, and moves the cut to the start of each match that crosses it. Tables
// settle most places. Where they can't, the lanes that could match there are woken, and those run
// backward for the rest of the walk.

import ./alphabet { Alphabet, Symbol, other }
import ./backward { BackwardScan }
import ./beginnings { Beginnings }
import ./characters { Characters }
import ./classes { Class, has }
import ./exceptions { allowed_separators }
import ./lanes { Word }
import ./lexicon { Lexicon, Opening, opening_size, unknown }
import ./locate { Locator }

pub type Cutter { allowed: Lexicon, beginnings: Beginnings, longest_word: Size }

// `locator` is the one for the banned words.
pub fn Cutter.new(banned: [Word], allowed: [Word], locator: Locator) -> Cutter {
  classes = locator.classes
  var beginnings = Beginnings.new(), longest_word = 0
  for (words, max_separators) in [
    (banned, locator.words.max_separators),
    (allowed, allowed_separators),
  ] {
    for word in words {
      beginnings.add(classes.spell(word), max_separators, classes)
      longest_word = max(longest_word, word.size)
    }
  }

  Cutter {
    allowed: Lexicon.new(allowed, allowed_separators, locator.alphabet, classes),
    beginnings,
    longest_word,
  }
}

// Returns the last place between two characters that no banned or allowed match crosses, whatever
// comes after the text.
pub fn Cutter.last_safe_cut(self, text: Str, banned: Locator) -> Size {
  if text.is_empty() { return 0 }

  // The last character may yet gain an accent.
  var characters = Characters.new(text), cut = characters.last_start()
  var passed = Passed {}, woken = Woken {}, at = text.size, is_start = false
  loop {
    is_at_cut = at >= cut
    (symbol, start) = banned.alphabet.previous(text, at)
    at = start
    if symbol == other and at <= cut { return cut }

    // If a match starts at a symbol, so does one with another of that symbol in front.
    is_start = is_start and symbol == passed.symbol
    passed.add(symbol, banned)
    if passed.plain_letters > @longest_word { return cut }

    (may_start, surely_starts) = passed.verdict(@beginnings)
    is_start =
      woken.step(symbol, text.bytes[at..], is_at_cut, banned.alphabet) or is_start or surely_starts
    if at < cut and may_start and not is_start {
      is_start = woken.wake(passed.opening, text, at, cut, @allowed, banned)
    }

    if is_start and at < cut { cut = characters.round_down(at) }
    if at >= cut { passed.plain_letters = 0 }
  }
}

// What's remembered of the symbols that have been passed.
data Passed {
  count: Size = 0,
  symbol: Symbol = other,
  trigram: [Class; 3] = [0; 3],
  opening: Opening = [unknown; opening_size],

  // Between here and the cut, a match would need at least this many different letters in a row.
  plain_letters: Size = 0,
  last_plain: Symbol = other,
}

inline fn Passed.add(edit self, symbol: Symbol, banned: Locator) {
  class = banned.classes.of_symbol[symbol]
  is_plain = banned.alphabet.is_plain(symbol)
  if not (is_plain and symbol == @symbol) {
    @opening = [class, @opening[0], @opening[1], @opening[2]]
  }

  @trigram = [class, @trigram[0], @trigram[1]]
  @count += 1
  @symbol = symbol
  if is_plain {
    @plain_letters += Int(symbol != @last_plain)
    @last_plain = symbol
  }
}

// Whether a match of more than one symbol may start here, and whether one surely does that's still
// partial at the end of the text.
inline fn Passed.verdict(self, beginnings: Beginnings) -> (Bool, Bool) {
  [first, second, third] = @trigram
  (next, class) = match @count {
    1 => (beginnings.first, first)
    2 => (beginnings.after_one(first), second)
    else => (beginnings.after_two(first, second), third)
  }

  (has(next.maybe, class), @count <= 3 and has(next.surely, class))
}

// The lanes that are running. `bits` has one for each banned lane, and then for each allowed one.
data Woken { scans: List<BackwardScan> = [], bits: List<u64> = [] }

// Steps each lane, and returns whether a match that crosses the cut starts at this symbol.
inline fn Woken.step(
  edit self,
  symbol: Symbol,
  rest: [u8],
  is_at_cut: Bool,
  alphabet: Alphabet,
) -> Bool {
  var is_start = false
  for edit scan in @scans {
    scan.step(symbol, rest, is_at_cut, alphabet)
    is_start |= scan.has_started()
  }

  is_start
}

// Wakes the lanes that could match from `start`, until it finds that one has a match from there
// that crosses the cut. Returns whether it did.
fn Woken.wake(
  edit self,
  opening: Opening,
  text: [u8],
  start: Size,
  cut: Size,
  allowed: Lexicon,
  banned: Locator,
) -> Bool {
  from allowed, banned, text

  var is_start = false, first_bit = 0
  lane_count = banned.words.lanes.size() + allowed.lanes.size()
  for is_banned in [true, false] {
    words = if is_banned { banned.words } else { allowed }
    words.each_lane(opening, number => {
      if is_start { return }
      (index, bit) = ((first_bit + number) / 64, u64(1) << ((first_bit + number) % 64))
      @bits.grow_to(lane_count.ceil_div(64), 0)
      if @bits[index] & bit != 0 { return }
      @bits[index] |= bit
      lane = words.lanes.lane(number)
      scan = BackwardScan.new(lane, words.max_separators, text, start, cut, banned.alphabet)
      is_start = scan.has_started()
      @scans.push(scan)
    })

    first_bit += words.lanes.size()
  }

  is_start
}
