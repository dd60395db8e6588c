// Runs one lane from the end of a text toward its start, to learn which matches cross a cut.

import ./alphabet { Alphabet, Symbol }
import ./lanes { Lane }

// A bit of `all` is set if the text that has been passed reads as a word from that letter on. The
// word may be unfinished, since more text may come. `crossing` has those that reach past the cut.
pub type BackwardScan {
  lane: read Lane,
  max_separators: Size,
  separator_run: Size = 0,

  // The text that's still to come could be any letter of any word.
  all: u64 = u64.max_value(),
  crossing: u64 = u64.max_value(),
  started: u64 = 0,
}

// A scan that has passed the text from `start` on.
pub inline fn BackwardScan.new(
  lane: Lane,
  max_separators: Size,
  text: Str,
  start: Size,
  cut: Size,
  alphabet: Alphabet,
) -> BackwardScan {
  var scan = BackwardScan { lane, max_separators }, at = text.size
  while at > start {
    is_at_cut = at >= cut
    (symbol, before) = alphabet.previous(text, at)
    at = before
    scan.step(symbol, text[at..], is_at_cut, alphabet)
  }

  scan
}

// Passes `symbol`, which is the first of `rest`. The others have been passed already. `is_at_cut`
// says that they're all after the cut.
pub inline fn BackwardScan.step(
  edit self,
  symbol: Symbol,
  rest: Str,
  is_at_cut: Bool,
  alphabet: Alphabet,
) {
  letters = @lane.letters[symbol]
  if is_at_cut { @crossing |= @all }
  all = (@retreat(@all) | @lane.last_bits) & letters
  crossing = @retreat(@crossing) & letters
  @started = crossing & @lane.first_bits
  if not alphabet.is_separator(symbol) {
    (@all, @crossing, @separator_run) = (all, crossing, 0)
    return
  }

  // A separator may be a lookalike too, so both readings go on. In a run that's too long to skip, a
  // partial match only survives if one of the latest symbols was its letter.
  @separator_run += 1
  kept = if @separator_run > @max_separators {
    first_letters(@lane, rest, @max_separators + 1, alphabet)
  } else {
    u64.max_value()
  }

  (@all, @crossing) = ((@all | all) & kept, (@crossing | crossing) & kept)
}

// Whether a match that crosses the cut starts at the last symbol that was passed.
pub inline fn BackwardScan.has_started(self) -> Bool { @started != 0 }

// The letters that can come just before these: the same ones, or the previous ones of their words.
inline fn BackwardScan.retreat(self, live: u64) -> u64 { ((live & ~@lane.first_bits) >> 1) | live }

// The letters that a text's first few symbols stand for.
fn first_letters(lane: Lane, text: Str, count: Size, alphabet: Alphabet) -> u64 {
  var letters = u64(0), at = 0
  for _ in 0..count {
    (symbol, end) = alphabet.next(text, at)
    letters |= lane.letters[symbol]
    at = end
  }

  letters
}
