// The allowed words, grouped by the banned word that each one contains, so that a match is only
// checked against the words that could excuse it.

import ./alphabet { Alphabet, Symbol }
import ./bank { Bank, Word }
import ./locate { Span }

// Separators never come between an allowed word's letters, or "bass" would excuse "dumb-ass".
pub const allowed_separators = 0

// Banned word n is in the words `group_starts[n]..group_starts[n + 1]`.
pub type Exceptions { pub readonly words: Bank, group_starts: List<Size> }

// An allowed word only excuses the banned words that are found in its own spelling. Otherwise
// "bob", when stretched, would excuse "boob".
pub fn Exceptions.new(
  allowed: [Text],
  banned: Bank,
  max_separators: Size,
  symbols: Alphabet,
) -> Exceptions {
  var groups = List.filled(banned.size(), List<Word>())
  for spelling in allowed {
    word = symbols.read(spelling)
    for entry in banned.candidates(word, 0, banned.size()) {
      matches = locate.shortest_matches(banned.pattern(entry), word, max_separators)
      if not matches.is_empty() { groups[entry].push(symbols.spell(spelling)) }
    }
  }

  var words = List<Word>(), group_starts: List<Size> = [0]
  for group in take groups {
    words.append(group)
    group_starts.push(words.size)
  }

  Exceptions { words: Bank.new(words, symbols), group_starts }
}

// Returns those of a banned word's ordered matches that aren't wholly inside one allowed word.
pub fn Exceptions.unexcused(
  self,
  entry: Size,
  text: [Symbol],
  take matches: List<Span>,
) -> List<Span> {
  if matches.is_empty() { return matches }

  var covers = List<Span>()
  for word in @words.candidates(text, @group_starts[entry], @group_starts[entry + 1]) {
    covers.append(locate.longest_matches(@words.pattern(word), text, allowed_separators))
  }

  covers.sort_by_int(cover => cover.start)

  // `reach` is the furthest end of the covers that start at or before the current match.
  var left = List<Span>(), next_cover = 0, reach = 0
  for span in matches {
    while covers.get(next_cover) is some(cover) and cover.start <= span.start {
      reach = max(reach, cover.end)
      next_cover += 1
    }

    if span.end > reach { left.push(span) }
  }

  left
}
