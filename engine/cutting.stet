// Finds where a text can be cut so that its two sides can be masked separately.
//
// It walks back from the end, and moves the cut to the start of each match that crosses it. Tables
// settle most places. Where they can't, the lanes that could match there are woken, and those run
// backward for the rest of the walk.

import ./alphabet { Alphabet, LetterCount, Symbol, other }
import ./backward { BackwardScan }
import ./beginnings { Beginnings }
import ./characters { Characters }
import ./classes { Class, has }
import ./lanes { LaneSet, Word }
import ./lexicon { Lexicon, Opening, opening_size, unknown }
import ./locate { Locator }

pub type Cutter { beginnings: Beginnings }

// `locator` is the one for the banned words.
pub fn Cutter.new(banned: [Word], allowed: [Word], locator: Locator) -> Cutter {
  (classes, max_separators) = (locator.classes, locator.words.max_separators)
  var beginnings = Beginnings.new()
  for word in banned { beginnings.add(classes.spell(word), max_separators, classes) }
  for word in allowed { beginnings.add(classes.spell(word), 0, classes) }
  Cutter { beginnings }
}

// Returns the last place between two characters that no banned or allowed match crosses, whatever
// comes after the text.
pub fn Cutter.last_safe_cut(self, text: Str, banned: Locator, allowed: Lexicon) -> Size {
  if text.is_empty() { return 0 }

  // The last character may yet gain an accent.
  var characters = Characters.new(text), cut = characters.last_start()
  var passed = Passed {}, woken = Woken {}, at = text.size, is_start = false
  loop {
    is_at_cut = at >= cut
    (symbol, start) = banned.alphabet.previous(text, at)
    at = start
    if symbol == other and at <= cut { return cut }

    // If a match starts at a symbol, so does one with another of that symbol in front.
    is_start = is_start and symbol == passed.symbol
    passed.add(symbol, banned)
    if passed.letters.at_least > max(banned.words.longest, allowed.longest) { return cut }

    (may_start, surely_starts) = passed.verdict(@beginnings)
    is_start =
      woken.step(symbol, text.bytes[at..], is_at_cut, banned.alphabet) or is_start or surely_starts
    if at < cut and may_start and not is_start {
      is_start = woken.wake(passed.opening, text, at, cut, allowed, banned)
    }

    if is_start and at < cut { cut = characters.round_down(at) }
    if at >= cut { passed.letters = LetterCount {} }
  }
}

// What's remembered of the symbols that have been passed.
data Passed {
  count: Size = 0,
  symbol: Symbol = other,
  trigram: [Class; 3] = [0; 3],
  opening: Opening = [unknown; opening_size],

  // This only counts those that are before the cut.
  letters: LetterCount = LetterCount {},
}

inline fn Passed.add(edit self, symbol: Symbol, banned: Locator) {
  class = banned.classes.of_symbol[symbol]
  is_plain = banned.alphabet.is_plain(symbol)
  if not (is_plain and symbol == @symbol) {
    @opening = [class, @opening[0], @opening[1], @opening[2]]
  }

  @trigram = [class, @trigram[0], @trigram[1]]
  @count += 1
  @symbol = symbol
  @letters.add(symbol, banned.alphabet)
}

// Whether a match of more than one symbol may start here, and whether one surely does that's still
// partial at the end of the text.
inline fn Passed.verdict(self, beginnings: Beginnings) -> (Bool, Bool) {
  [first, second, third] = @trigram
  (next, class) = match @count {
    1 => (beginnings.first, first)
    2 => (beginnings.after_one(first), second)
    else => (beginnings.after_two(first, second), third)
  }

  (has(next.maybe, class), @count <= 3 and has(next.surely, class))
}

// The lanes that are running. In `lanes`, the allowed words' are numbered after the banned words'.
data Woken { scans: List<BackwardScan> = [], lanes: LaneSet = LaneSet {} }

// Steps each lane, and returns whether a match that crosses the cut starts at this symbol.
inline fn Woken.step(
  edit self,
  symbol: Symbol,
  rest: [u8],
  is_at_cut: Bool,
  alphabet: Alphabet,
) -> Bool {
  var is_start = false
  for edit scan in @scans {
    scan.step(symbol, rest, is_at_cut, alphabet)
    is_start |= scan.has_started()
  }

  is_start
}

// Wakes the lanes that could match from `start`, until it finds that one has a match from there
// that crosses the cut. Returns whether it did.
fn Woken.wake(
  edit self,
  opening: Opening,
  text: [u8],
  start: Size,
  cut: Size,
  allowed: Lexicon,
  banned: Locator,
) -> Bool {
  from allowed, banned, text

  var is_start = false, first_lane = 0
  for is_banned in [true, false] {
    words = if is_banned { banned.words } else { allowed }
    words.each_lane(opening, number => {
      if is_start or not @lanes.add(first_lane + number) { return }
      lane = words.lanes.lane(number)
      scan = BackwardScan.new(lane, words.max_separators, text, start, cut, banned.alphabet)
      is_start = scan.has_started()
      @scans.push(scan)
    })

    first_lane += words.lanes.size()
  }

  is_start
}
