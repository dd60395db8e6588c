// Asks whether a match from one place crosses a cut, by running a lane forward from there.
//
// That's quick for a word of ordinary length. But from every place in a long one it would take
// quadratic time, so a probe gives up after a few steps, and the caller runs the lane backward.

import ./alphabet { Alphabet, other }
import ./blocks
import ./lexicon { Lexicon }
import ./running { run_of }

const max_steps = 48

pub type Finding = crosses | stops_short | undecided

// A match that's partial at the end of the text crosses any cut.
pub inline fn probe(
  words: Lexicon,
  number: Size,
  text: Str,
  start: Size,
  cut: Size,
  alphabet: Alphabet,
) -> Finding {
  spec first = alphabet.index(text, start)
  spec cut_index = alphabet.index(text, cut)

  proved require number < words.lanes.size and run_of(words, number, text, alphabet).is_valid()
  proved require alphabet.has_symbol_at(text, start) and start < cut <= text.size
  claim if result is :stops_short {
    not run_of(words, number, text, alphabet).is_crossed(first, cut_index)
  }

  claim never panics
  claim terminates

  spec run = run_of(words, number, text, alphabet)
  proof alphabet.keeps_order(text, start, cut)
  (lane, max_separators) = (words.lanes[number], words.max_separators)
  (first_symbol, after_first) = alphabet.next(text, start)
  var live = lane.advance(0, first_symbol), at = after_first, separator_run = 0
  proof run.keeps_all(0, live, first, first)
  for steps in 0..max_steps {
    spec place = alphabet.index(text, at) - 1

    invariant text.is_boundary(at)
      and 0 <= separator_run <= steps
      and first <= place < run.symbols.size
    invariant run.has_all(live, first, place)
      and run.is_recent(live, place - separator_run, place + 1)
    invariant if run.is_crossed(first, cut_index) {
      run.is_crossed(first, max(cut_index, place + 1))
    }

    proof if live == 0 { run.has_died(first, place, max(cut_index, place + 1)) }
    if live == 0 { return :stops_short }
    if at == text.size { return :crosses }

    // This is also what's read if only invisible characters are left.
    (symbol, end) = alphabet.next(text, at)
    if symbol == other { return :undecided }

    spec next = alphabet.index(text, at)
    spec before = live
    at = end
    followed = lane.follow(live, symbol)
    if (followed & lane.last_bits != 0) & (at > cut) { return :crosses }
    proof if at <= cut {
      alphabet.keeps_order(text, at, cut)
    } else {
      run.ends_none(live, first, next)
    }

    if alphabet.is_separator(symbol) {
      live |= followed
      separator_run += 1
      if separator_run > max_separators {
        live &= lane.letters_before(text, at, max_separators + 1, alphabet)
      }

      proof run.keeps_all(before, live, first, next)
    } else {
      proof run.keeps_all(live, followed, first, next)

      // A key that's held down changes nothing more. Its last repeat is still read.
      if followed == live and blocks.is_run(text, at - 1) {
        proof alphabet.reads_all_ascii(text, at - 1, at + 7)
        prove every each in next..next + 8 { run.symbol(each) == symbol }
        proof run.passes_repeats(live, first, next, next + 6, cut_index)
        at += 6
      }

      (live, separator_run) = (followed, 0)
    }
  }

  :undecided
}
