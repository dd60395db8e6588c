// Finds where a text can be cut so that its two sides can be masked separately.

import unicode
import ./alphabet { Symbol }
import ./bank { BackwardScan, Bank }
import ./exceptions { allowed_separators }
import ./layout { Layout }

// How much comes before a cut.
pub data Cut { bytes: Size, symbols: Size }

// Returns the last place between two characters that no banned or allowed match crosses, whatever
// comes after the text. `symbols` and `characters` describe `text`.
pub fn last_safe_cut(
  text: Str,
  symbols: [Symbol],
  characters: Layout,
  banned: Bank,
  allowed: Bank,
  max_separators: Size,
) -> Cut {
  if text.is_empty() { return Cut { bytes: 0, symbols: 0 } }

  // The last character may yet gain an accent.
  var cut = Cut { bytes: unicode.grapheme_start(text, text.size - 1), symbols: symbols.size }
  var banned_scan = BackwardScan.new(banned, max_separators)
  var allowed_scan = BackwardScan.new(allowed, allowed_separators)
  for at in reverse 0..symbols.size {
    is_at_cut = cut.symbols == at + 1
    in_banned = banned_scan.step(symbols[at..], is_at_cut)
    in_allowed = allowed_scan.step(symbols[at..], is_at_cut)
    start = characters.character(at).start
    if in_banned == :starts_here or in_allowed == :starts_here or start >= cut.bytes {
      cut = Cut { bytes: min(cut.bytes, start), symbols: at }
    } else if in_banned == :no_more and in_allowed == :no_more {
      break
    }
  }

  cut
}
