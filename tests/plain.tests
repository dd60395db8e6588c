// A slow, plain version of the filter, written from the spec and NOTES.md. It shares only the
// public record types with the real one.

import unicode
import wordmask { Masked, Reason, Rules, Tie }

// A character that takes part in matching, the bytes of the whole character that it's in, and the
// flag that it's half of. For a nation's flag, it's the black flag.
data Unit { char: Char, typed: Char, start: Size, end: Size, flag: Text? }

// The units `first..=last`.
data Match { first: Int, last: Int }

fn is_ignored(rules: Rules, char: Char) -> Bool {
  if unicode.category(char) is :control { return char is not '\t'..='\r' | '\u{85}' }
  if "🏻🏼🏽🏾🏿\u{640}".contains("{char}") { return true }
  script = unicode.script(char)
  if unicode.is_default_ignorable(char) or script == :inherited { return true }
  if not unicode.category(char).label.starts_with("M") { return false }
  if script is :common | :cyrillic | :greek { return true }

  is_listed = rules.separators.chars.any(each => each == char)
    or rules.lookalikes.any(((symbol, _)) => symbol == char)
  is_in_use = (rules.banned + rules.allowed).any(
    entry => entry.chars.any(each => unicode.script(each) == script)
  )
  not is_listed and not is_in_use
}

fn is_flag_letter(char: Char) -> Bool { char is '🇦'..='🇿' }

pub const england = "🏴\u{e0067}\u{e0062}\u{e0065}\u{e006e}\u{e0067}\u{e007f}"
pub const scotland = "🏴\u{e0067}\u{e0062}\u{e0073}\u{e0063}\u{e0074}\u{e007f}"
pub const wales = "🏴\u{e0067}\u{e0062}\u{e0077}\u{e006c}\u{e0073}\u{e007f}"
const nations: List<Text> = [england, scotland, wales]

// Whether an entry is refused for the tags after a black flag.
pub fn has_unknown_flag(entry: Str) -> Bool {
  unicode.char_indices(entry).any(((at, char)) => {
    if char != '🏴' { return false }
    flag = nations.first_where(nation => entry[at..].starts_with(nation)) else "🏴"
    entry[at + flag.size..].chars.first() is some('\u{e0020}'..='\u{e007f}')
  })
}

// The flag of the code point at one byte of a character.
fn flag_at(whole: Str, at: Int, char: Char) -> Text? {
  if is_flag_letter(char) and whole.char_list().filter(is_flag_letter) is [first, second] {
    return "{first}{second}"
  }

  nations.first_where(flag => whole[at..].starts_with(flag))
}

fn units_of(rules: Rules, text: Str) -> List<Unit> {
  var units = List<Unit>(), start = 0
  for whole in unicode.graphemes(text) {
    for (at, char) in unicode.char_indices(whole) {
      if is_ignored(rules, char) { continue }
      flag = flag_at(whole, at, char)
      units.push(Unit {
        char: unicode.fold_char(char),
        typed: char,
        start,
        end: start + whole.size,
        flag,
      })
    }

    start += whole.size
  }

  units
}

fn has_char(rules: Rules, text: Str, char: Char) -> Bool {
  units_of(rules, text).any(unit => unit.char == char)
}

// The same rules, with separators standing only for themselves.
fn strict(rules: Rules) -> Rules {
  lookalikes = rules.lookalikes.filter(((symbol, _)) => {
    not has_char(rules, rules.separators, unicode.fold_char(symbol))
  })

  Rules { ..rules, lookalikes }
}

fn stands_for(rules: Rules, unit: Unit, letter: Unit) -> Bool {
  if unit.flag is some(sent) and letter.flag is some(listed) and sent != listed { return false }
  if unit.char == '🏴' and unit.flag is none and letter.flag is not none { return false }
  unit.char == letter.char or rules.lookalikes.any(((symbol, letters)) => {
    if unicode.fold_char(symbol) != unit.char { return false }
    if letter.char == '🏴' and letter.flag is some(nation) { return letters.contains(nation) }
    has_char(rules, letters, letter.char)
  })
}

const anywhere = Match { first: 0, last: Int.max_value() }

// Every way in which part of the text reads as the word, with separators only among `separable`.
fn all_matches(
  rules: Rules,
  word: [Unit],
  text: [Unit],
  max_separators: Int,
  separable: Match = anywhere,
) -> List<Match> {
  var matches = List<Match>()
  for first, unit in text {
    if not stands_for(rules, unit, word[0]) { continue }

    // Each reading is a position in the text, and the letter that's read there.
    var readings: List<(Int, Int)> = [(first, 0)], done = 0
    while readings.get(done) is some((at, letter)) {
      done += 1
      if letter == word.size - 1 { matches.push(Match { first, last: at }) }
      for next in at + 1..min(at + 2 + max_separators, text.size) {
        for next_letter in letter..min(letter + 2, word.size) {
          if stands_for(rules, text[next], word[next_letter]) {
            readings.push_unique((next, next_letter))
          }
        }

        if not separable.first <= next <= separable.last { break }
        if not has_char(rules, rules.separators, text[next].char) { break }
      }
    }
  }

  matches
}

fn is_inside(inner: Match, outer: Match) -> Bool {
  outer.first <= inner.first and inner.last <= outer.last
}

fn contains(rules: Rules, allowed: [Unit], banned: [Unit]) -> Bool {
  not all_matches(rules, banned, allowed, rules.max_separators).is_empty()
}

// Whether two different entries each read as the other.
pub fn are_confused(rules: Rules, banned: Str, allowed: Str) -> Bool {
  (word, other) = (units_of(rules, banned), units_of(rules, allowed))
  word.size == other.size
    and word.map(unit => (unit.char, unit.flag)) != other.map(unit => (unit.char, unit.flag))
    and contains(rules, other, word)
    and not all_matches(strict(rules), other, word, 0).is_empty()
}

fn is_word_at(rules: Rules, text: [Unit], at: Int) -> Bool {
  unit = text.get(at) else return false
  "LNM".contains(unicode.category(unit.typed).label[..1])
    and not has_char(rules, rules.separators, unit.char)
}

fn keeps_tie(rules: Rules, tie: Tie, text: [Unit], found: Match) -> Bool {
  if tie is :start | :whole_word and is_word_at(rules, text, found.first - 1) { return false }
  not (tie is :end | :whole_word and is_word_at(rules, text, found.last + 1))
}

fn is_digit_at(rules: Rules, text: [Unit], at: Int) -> Bool {
  is_word_at(rules, text, at) and text[at].typed is '0'..='9'
}

// A text's plain numbers, if the switch is on.
fn plain_numbers(rules: Rules, text: [Unit]) -> List<Match> {
  if not rules.plain_numbers { return [] }
  var numbers = List<Match>()
  for first in 0..text.size {
    if not is_digit_at(rules, text, first) or is_word_at(rules, text, first - 1) { continue }
    var last = first
    while is_digit_at(rules, text, last + 1) { last += 1 }
    if is_word_at(rules, text, last + 1) { continue }

    before = text.get(first - 1)?.typed
    if numbers.last()?.last == first - 2 and before is some('.' | ',' | ':' | '-' | '/' | ' ') {
      numbers[numbers.size - 1].last = last
    } else {
      numbers.push(Match { first: if before is some('+' | '$') { first - 1 } else { first }, last })
    }
  }

  numbers
}

// Whether lookalikes spell one of a word's matches, wholly inside a plain number.
fn is_mistaken_number(
  rules: Rules,
  word: [Unit],
  text: [Unit],
  found: Match,
  matches: [Match],
) -> Bool {
  plain_numbers(rules, text).any(number => is_inside(found, number))
    and not all_matches(Rules { ..rules, lookalikes: [] }, word, text, rules.max_separators)
      .any(literal => is_inside(found, literal) and matches.has(literal))
}

// A word's matches of one kind, and the shortest of them that nothing would spare.
data Judged { matches: List<Match> = [], unspared: List<Match> = [] }

// Those, and the shortest that are within one that's unspared by the strict rules.
fn to_hide(loosely: Judged, strictly: Judged) -> List<Match> {
  shortest_unspared(loosely.matches, []).filter(found => {
    loosely.unspared.has(found) or strictly.unspared.any(outer => is_inside(found, outer))
  })
}

fn judge(rules: Rules, word: [Unit], tie: Tie, text: [Unit]) -> Judged {
  matches = all_matches(rules, word, text, rules.max_separators)
    .filter(found => keeps_tie(rules, tie, text, found))
  if matches.is_empty() { return Judged {} }

  covers = allowed_matches(rules, text, allowed => contains(rules, allowed, word))
  unspared = shortest_unspared(matches, covers)
    .filter(found => not is_mistaken_number(rules, word, text, found, matches))
  Judged { matches, unspared }
}

fn hidden_matches(rules: Rules, word: [Unit], tie: Tie, text: [Unit]) -> List<Match> {
  loosely = judge(rules, word, tie, text)
  if loosely.matches.is_empty() { return [] }
  to_hide(loosely, judge(strict(rules), word, tie, text))
    .map(found => widened(rules, word, text, found, loosely.matches))
}

fn shortest_unspared(matches: [Match], covers: [Match]) -> List<Match> {
  matches
    .filter(found => not matches.any(other => other != found and is_inside(other, found)))
    .filter(found => not covers.any(cover => is_inside(found, cover)))
}

fn is_space(unit: Unit) -> Bool {
  unit.char == '\t' or unicode.category(unit.char).label == "Zs"
}

// Whether an entry is refused for what it starts or ends with.
pub fn is_padded(entry: Text) -> Bool {
  units = units_of(Rules { banned: [entry] }, entry)
  (units.first_items(1) + units.last_items(1)).any(unit => {
    is_space(unit) or unit.char is '\n'..='\r' | '\u{85}' | '\u{2028}' | '\u{2029}'
  })
}

// The rules by which a text's spaced matches are read.
fn for_spaced(rules: Rules, text: [Unit]) -> Rules {
  spaces = Set.of(text.filter(is_space).map(unit => unit.char))
  Rules { ..rules, separators: rules.separators + Text.from_chars(spaces.keys()) }
}

// A word's spaced matches, whatever their edges. In a strict one, a space too is only itself.
fn spaced_matches(rules: Rules, word: [Unit], text: [Unit], is_strict: Bool) -> List<Match> {
  if not rules.spaced_words { return [] }
  with_spaces = if is_strict { strict(for_spaced(rules, text)) } else { for_spaced(rules, text) }
  all_matches(with_spaces, word.filter(unit => not is_space(unit)), text, rules.max_separators)
}

fn contains_either_way(
  rules: Rules,
  allowed: [Unit],
  banned: [Unit],
  is_strict: Bool = false,
) -> Bool {
  contains(if is_strict { strict(rules) } else { rules }, allowed, banned)
    or not spaced_matches(rules, banned, allowed, is_strict).is_empty()
}

fn may_start_spaced(rules: Rules, text: [Unit], first: Int) -> Bool {
  is_after_apostrophe = first > 0 and text[first - 1].char is '\'' | '’'
  not is_word_at(rules, text, if is_after_apostrophe { first - 2 } else { first - 1 })
}

fn judge_spaced(rules: Rules, word: [Unit], text: [Unit], is_strict: Bool = false) -> Judged {
  matches = spaced_matches(rules, word, text, is_strict).filter(found => {
    may_start_spaced(rules, text, found.first) and keeps_tie(rules, :whole_word, text, found)
  })

  if matches.is_empty() { return Judged {} }

  covers =
    allowed_matches(rules, text, allowed => contains_either_way(rules, allowed, word, is_strict))
  (with_spaces, letters) = (for_spaced(rules, text), word.filter(unit => not is_space(unit)))
  unspared = shortest_unspared(matches, covers)
    .filter(found => not is_mistaken_number(with_spaces, letters, text, found, matches))
  Judged { matches, unspared }
}

fn hidden_spaced_matches(rules: Rules, word: [Unit], text: [Unit]) -> List<Match> {
  loosely = judge_spaced(rules, word, text)
  if loosely.matches.is_empty() { return [] }
  (with_spaces, letters) = (for_spaced(rules, text), word.filter(unit => not is_space(unit)))
  to_hide(loosely, judge_spaced(rules, word, text, is_strict: true)).map(found => {
    with_no_more_spaces =
      loosely.matches.filter(other => count_spaces(text, other) == count_spaces(text, found))
    widened(with_spaces, letters, text, found, with_no_more_spaces)
  })
}

fn count_spaces(text: [Unit], found: Match) -> Int {
  text[found.first..found.last + 1].count(is_space)
}

// Joins the matches that share a character.
fn joined(matches: [Match], text: [Unit]) -> List<Match> {
  var hidden = List<Match>()
  for found in matches.sorted_by(each => each.first) {
    if hidden.last() is some(previous) and text[previous.last].end > text[found.first].start {
      hidden[hidden.size - 1] = spanning([previous, found])
    } else {
      hidden.push(found)
    }
  }

  hidden
}

// The matches that keep their ties, of the allowed entries that are wanted.
fn allowed_matches(rules: Rules, text: [Unit], is_wanted: fn([Unit]) -> Bool) -> List<Match> {
  var covers = List<Match>()
  for index, entry in rules.allowed {
    (allowed, tie) = (units_of(rules, entry), rules.allowed_ties.get(index) else Tie.untied)
    if not is_wanted(allowed) { continue }
    matches = all_matches(strict(rules), allowed, text, 0)
    covers.append(matches.filter(found => keeps_tie(rules, tie, text, found)))
  }

  covers
}

fn spanning(matches: [Match]) -> Match {
  var span = matches[0]
  for found in matches {
    span = Match { first: min(span.first, found.first), last: max(span.last, found.last) }
  }

  span
}

// All that's in those of the matches around a shortest one which need no separators outside it.
fn widened(rules: Rules, word: [Unit], text: [Unit], shortest: Match, matches: [Match]) -> Match {
  // Only this much of the text is searched, to save time.
  Match { first, last } = spanning(matches.filter(found => is_inside(shortest, found)))
  inner = Match { first: shortest.first - first, last: shortest.last - first }
  around = all_matches(rules, word, text[first..last + 1], rules.max_separators, inner)
    .map(found => Match { first: first + found.first, last: first + found.last })
  counted = Set.of(matches)
  spanning(around.filter(found => is_inside(shortest, found) and counted.has(found)))
}

pub fn mask(rules: Rules, message: Str) -> Masked {
  text = units_of(rules, message)
  var masked = Masked {}
  for entry, word in rules.banned {
    tie = rules.banned_ties.get(entry) else Tie.untied
    letters = units_of(rules, word)
    hidden = hidden_matches(rules, letters, tie, text) + hidden_spaced_matches(rules, letters, text)
    for found in joined(hidden, text) {
      (start, end) = (text[found.first].start, text[found.last].end)
      masked.reasons.push(Reason { entry, word, start, end })
    }
  }

  masked.reasons.sort_by(reason => (reason.start, reason.end, reason.entry))

  var at = 0
  for whole in unicode.graphemes(message) {
    is_hidden = masked.reasons.any(reason => reason.start <= at < reason.end)
    if is_hidden { masked.text.push_char(rules.mask) } else { masked.text.add(whole) }
    at += whole.size
  }

  masked
}

// The bytes of each match of a word, and of each that later text could complete or lengthen. Those
// are given an end that's past the text.
fn claimed_bytes(
  rules: Rules,
  word: [Unit],
  text: [Unit],
  max_separators: Int,
  is_spaced: Bool = false,
) -> List<(Int, Int)> {
  var ranges = List<(Int, Int)>()
  for size in 1..=word.size {
    for found in all_matches(rules, word[..size], text, max_separators) {
      if is_spaced and not may_start_spaced(rules, text, found.first) { continue }
      after = text[found.last + 1..]
      if after.size <= max_separators
          and after.all(unit => has_char(rules, rules.separators, unit.char)) {
        ranges.push((text[found.first].start, Int.max_value()))
      } else if size == word.size and (not is_spaced or keeps_tie(rules, :end, text, found)) {
        ranges.push((text[found.first].start, text[found.last].end))
      }
    }
  }

  ranges
}

// The same for the shortest matches that are in a plain number, unless a letter comes next.
fn bytes_in_open_number(rules: Rules, word: [Unit], text: [Unit]) -> List<(Int, Int)> {
  (now, later) = (plain_numbers(rules, text), plain_numbers(rules, text + units_of(rules, "q")))
  if now == later { return [] }
  shortest_unspared(all_matches(rules, word, text, rules.max_separators), later)
    .filter(found => now.any(number => is_inside(found, number)))
    .map(found => (Int(text[found.first].start), Int.max_value()))
}

// Whether more bytes could make a text's last unit into a flag.
fn is_unfinished_flag(last: Unit, text: Str) -> Bool {
  if last.flag is not none { return false }
  if is_flag_letter(last.char) { return text.ends_with("{last.char}") }
  nations.any(flag => any count in 1..7 { text.ends_with(flag.first_chars(count)) })
}

// How many bytes a stream has released, once it has been given this much of a message.
pub fn released(rules: Rules, beginning: Str) -> Int {
  var text = units_of(rules, beginning)

  // Where flags matter, one isn't read while the rest of it may be next.
  has_flags = (rules.banned + rules.allowed).any(
    entry => units_of(rules, entry).any(unit => unit.flag is not none)
  )
  if has_flags and text.last() is some(last) and is_unfinished_flag(last, beginning) {
    _ = text.pop()
  }

  banned = rules.banned.map(entry => units_of(rules, entry))
  var ranges = banned.flat_map(word => claimed_bytes(rules, word, text, rules.max_separators))
  for either in [rules, strict(rules)] {
    ranges.append(banned.flat_map(word => bytes_in_open_number(either, word, text)))
  }

  if rules.spaced_words {
    for letters in banned.map(word => word.filter(unit => not is_space(unit))) {
      ranges.append(
        claimed_bytes(for_spaced(rules, text), letters, text, rules.max_separators, is_spaced: true)
      )
    }
  }

  for allowed in rules.allowed.map(entry => units_of(rules, entry)) {
    if banned.any(word => contains_either_way(rules, allowed, word)) {
      ranges.append(claimed_bytes(strict(rules), allowed, text, 0))
    }
  }

  var cut = 0, at = 0
  for whole in unicode.graphemes(beginning) {
    if not ranges.any(((start, end)) => start < at < end) { cut = at }
    at += whole.size
  }

  cut
}
