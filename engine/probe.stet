// Asks whether a match from one place crosses a cut, by running a lane forward from there.
//
// That's quick for a word of ordinary length. But from every place in a long one it would take
// quadratic time, so a probe gives up after a few steps, and the caller runs the lane backward.

import ./alphabet { Alphabet, other }
import ./blocks
import ./lanes { Lane }

const max_steps = 48

pub type Finding = crosses | stops_short | undecided

// A match that's partial at the end of the text crosses any cut.
pub inline fn probe(
  lane: Lane,
  max_separators: Size,
  text: Str,
  start: Size,
  cut: Size,
  alphabet: Alphabet,
) -> Finding {
  proved require lane.is_for(alphabet) and text.is_boundary(start)
  claim never panics
  claim terminates

  (first, after_first) = alphabet.next(text, start)
  var live = lane.advance(0, first), at = after_first, separator_run = 0
  for steps in 0..max_steps {
    invariant text.is_boundary(at) and 0 <= separator_run <= steps

    if live == 0 { return :stops_short }
    if at == text.size { return :crosses }

    // This is also what's read if only invisible characters are left.
    (symbol, end) = alphabet.next(text, at)
    if symbol == other { return :undecided }

    at = end
    followed = lane.follow(live, symbol)
    if (followed & lane.last_bits != 0) & (at > cut) { return :crosses }
    if alphabet.is_separator(symbol) {
      live |= followed
      separator_run += 1
      if separator_run > max_separators {
        live &= lane.letters_before(text, at, max_separators + 1, alphabet)
      }
    } else {
      // A key that's held down changes nothing more. Its last repeat is still read.
      if followed == live and blocks.is_run(text, at - 1) { at += 6 }
      (live, separator_run) = (followed, 0)
    }
  }

  :undecided
}
