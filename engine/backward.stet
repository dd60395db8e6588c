// Runs one lane from the end of a text toward its start, to learn which matches cross a cut.

import ./alphabet { Alphabet, Symbol }
import ./lanes { Lane }

// A bit of `all` is set if the text that has been passed reads as a word from that letter on. The
// word may be unfinished, since more text may come. `crossing` has those that reach past the cut.
pub type BackwardScan {
  pub readonly lane: read Lane,
  max_separators: Size,
  pub readonly separator_run: Size = 0,

  // The text that's still to come could be any letter of any word.
  all: u64 = u64.max_value(),
  crossing: u64 = u64.max_value(),
  started: u64 = 0,
}

// A scan that has passed the text from `start` on.
pub inline fn BackwardScan.new(
  lane: Lane,
  max_separators: Size,
  text: Str,
  start: Size,
  cut: Size,
  alphabet: Alphabet,
) -> BackwardScan {
  proved require lane.is_for(alphabet)
  claim result.lane.is_for(alphabet) and result.separator_run <= text.size
  claim never panics
  claim terminates

  var scan = BackwardScan { lane, max_separators }, at = text.size
  while at > start {
    invariant text.is_boundary(at) and scan.lane.is_for(alphabet)
    invariant scan.separator_run <= text.size - at
    decreases at

    is_at_cut = at >= cut
    (symbol, before) = alphabet.previous(text, at)
    at = before
    scan.step(symbol, text[at..], is_at_cut, alphabet)
  }

  scan
}

// Passes `symbol`, which is the first of `rest`. The others have been passed already. `is_at_cut`
// says that they're all after the cut.
pub inline fn BackwardScan.step(
  edit self,
  symbol: Symbol,
  rest: Str,
  is_at_cut: Bool,
  alphabet: Alphabet,
) {
  proved require @lane.is_for(alphabet) and symbol < alphabet.size
  proved require @separator_run <= 2 * Size.max_items()
  claim @lane.is_for(alphabet) and @separator_run <= old @separator_run + 1
  claim never panics
  claim terminates

  letters = @lane.letters[symbol]
  if is_at_cut { @crossing |= @all }
  all = (@retreat(@all) | @lane.last_bits) & letters
  crossing = @retreat(@crossing) & letters
  @started = crossing & @lane.first_bits
  if not alphabet.is_separator(symbol) {
    (@all, @crossing, @separator_run) = (all, crossing, 0)
    return
  }

  // A separator may be a lookalike too, so both readings go on. In a run that's too long to skip, a
  // partial match only survives if one of the latest symbols was its letter.
  @separator_run += 1
  kept = if @separator_run > @max_separators {
    first_letters(@lane, rest, @max_separators + 1, alphabet)
  } else {
    u64.max_value()
  }

  (@all, @crossing) = ((@all | all) & kept, (@crossing | crossing) & kept)
}

// Whether a match that crosses the cut starts at the last symbol that was passed.
pub inline fn BackwardScan.has_started(self) -> Bool { @started != 0 }

// The letters that can come just before these: the same ones, or the previous ones of their words.
inline fn BackwardScan.retreat(self, live: u64) -> u64 { ((live & ~@lane.first_bits) >> 1) | live }

// The letters that a text's first few symbols stand for.
fn first_letters(lane: Lane, text: Str, count: Size, alphabet: Alphabet) -> u64 {
  proved require lane.is_for(alphabet)
  claim never panics
  claim terminates

  var letters = u64(0), at = 0
  for _ in 0..count {
    invariant text.is_boundary(at)

    (symbol, end) = alphabet.next(text, at)
    letters |= lane.letters[symbol]
    at = end
  }

  letters
}
