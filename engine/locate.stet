// Finds exactly where one word is. The bank's scan only says that it may be somewhere, so this runs
// the word's own bits again, counting separators and noting where each partial match began.

import ./alphabet { Symbol }
import ./bank { Pattern, max_letters }

// The positions `start..end`.
pub data Span { start: Size, end: Size }

// Which start to report when several matches end at the same place.
type Start = earliest | latest

// Returns, in order, the matches that have no other match inside them. `ass.s` is a match too, but
// judging it as one would mask the end of `class.so`.
pub fn shortest_matches(pattern: Pattern, text: [Symbol], max_separators: Size) -> List<Span> {
  var shortest = List<Span>()
  for span in matches_by_end(pattern, text, max_separators, :latest) {
    if shortest.last() is some(previous) and previous.start >= span.start { continue }
    shortest.push(span)
  }

  shortest
}

// Returns the longest match that ends at each position.
pub fn longest_matches(pattern: Pattern, text: [Symbol], max_separators: Size) -> List<Span> {
  matches_by_end(pattern, text, max_separators, :earliest)
}

// Returns a match for each position where one ends.
fn matches_by_end(
  pattern: Pattern,
  text: [Symbol],
  max_separators: Size,
  keep: Start,
) -> List<Span> {
  last = pattern.last_letter()
  var spans = List<Span>(), starts = [0; max_letters], live = u64(0), separator_run = 0
  for at, symbol in text {
    letters = pattern.letters(symbol)
    if (live | (letters & 1)) == 0 { continue }

    advanced = bank.advance(live, 1, letters)
    update_starts(edit starts, live, advanced, at, keep)
    if (advanced >> last) & 1 == 1 { spans.push(Span { start: starts[last], end: at + 1 }) }

    if not pattern.is_separator(symbol) {
      (live, separator_run) = (advanced, 0)
      continue
    }

    // A separator may be a lookalike too, so both readings go on. In a run that's too long to skip,
    // a partial match only survives if one of the latest symbols was its letter.
    separator_run = if live == 0 { 1 } else { separator_run + 1 }
    live |= advanced
    if separator_run > max_separators {
      var recent = u64(0)
      for earlier in text[at - max_separators..=at] { recent |= pattern.letters(earlier) }
      live &= recent
    }
  }

  spans
}

// Gives each letter that has just matched the start of the partial match that it continues. It goes
// from the last letter down, so that each reads its neighbor's start before that changes.
inline fn update_starts(
  edit starts: [Int; max_letters],
  live: u64,
  advanced: u64,
  at: Int,
  keep: Start,
) {
  var left = advanced
  while left != 0 {
    letter = left.bit_width() - 1
    left ^= u64(1) << letter
    is_repeat = (live >> letter) & 1 == 1
    if letter > 0 and (live >> (letter - 1)) & 1 == 0 { continue }

    arriving = if letter == 0 { at } else { starts[letter - 1] }
    starts[letter] = match keep {
      _ if not is_repeat => arriving
      :earliest => min(starts[letter], arriving)
      :latest => max(starts[letter], arriving)
    }
  }
}

// Extends ordered matches over the repeats of their first and last letters, and joins those that
// then overlap. Each symbol is passed about once, however many matches share a long run.
pub fn stretch(pattern: Pattern, text: [Symbol], matches: [Span]) -> List<Span> {
  last = pattern.last_letter()
  var stretched = List<Span>()
  for span in matches {
    previous_end = stretched.last()?.end else 0
    var start = span.start, end = max(span.end, previous_end)
    while start > 0 and start >= previous_end and pattern.letters(text[start - 1]) & 1 == 1 {
      start -= 1
    }

    while end < text.size and (pattern.letters(text[end]) >> last) & 1 == 1 { end += 1 }

    if start < previous_end {
      stretched[stretched.size - 1].end = end
    } else {
      stretched.push(Span { start, end })
    }
  }

  stretched
}
