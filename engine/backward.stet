// Runs one lane from the end of a text toward its start, to learn which matches cross a cut.

import ./alphabet { Alphabet, Symbol, nth }
import ./lanes { Lane, max_letters }
import ./lexicon { Lexicon }
import ./matching { Search }
import ./running { Run, run_of }

part proofs/backward

// A bit of `all` is set if the text that has been passed reads as a word from that letter on. The
// word may be unfinished, since more text may come. `crossing` has those that reach past the cut.
pub type BackwardScan {
  pub readonly run: ProofOnly<Run>,
  lane: read Lane,
  max_separators: Size,
  separator_run: Size = 0,

  // The text that's still to come could be any letter of any word.
  all: u64 = u64.max_value(),
  crossing: u64 = u64.max_value(),
  started: u64 = 0,
}

// A scan of one of a lexicon's lanes, that has passed the text from `start` on.
pub inline fn BackwardScan.new(
  words: Lexicon,
  number: Size,
  text: Str,
  start: Size,
  cut: Size,
  alphabet: Alphabet,
) -> BackwardScan {
  spec first = alphabet.index(text, start)
  spec cut_index = alphabet.index(text, cut)

  from words
  proved require number < words.lanes.size and run_of(words, number, text, alphabet).is_valid()
  proved require alphabet.has_symbol_at(text, start) and start < cut <= text.size
  claim identical(result.run, run_of(words, number, text, alphabet))
  claim result.is_on(text, alphabet) and result.has_passed(first, cut_index)
  claim result.has_started() or not result.run.is_crossed(first, cut_index)
  claim never panics
  claim terminates

  var at = text.size
  var scan = BackwardScan {
    run: proof_only(run_of(words, number, text, alphabet)),
    lane: words.lanes[number],
    max_separators: words.max_separators,
  }

  proof alphabet.keeps_order(text, start, cut)
  while at > start {
    invariant start <= at and (at == text.size or alphabet.has_symbol_at(text, at))
    invariant scan.has_passed(alphabet.index(text, at), cut_index)
    invariant at > start or scan.has_started() or not scan.run.is_crossed(first, cut_index)
    decreases at

    proof alphabet.keeps_order(text, start, at)
    proof if at < cut { alphabet.keeps_order(text, at, cut) }
    is_at_cut = at >= cut
    (symbol, before) = alphabet.previous(text, at)
    proof if before < start { alphabet.keeps_order(text, before, start) }
    at = before
    scan.step(symbol, text, at, is_at_cut, proof_only(cut_index), alphabet)
  }

  scan
}

// Passes `symbol`, which starts at `at`. Those after it have been passed already. `is_at_cut` says
// that they're all after the cut.
pub inline fn BackwardScan.step(
  edit self,
  symbol: Symbol,
  text: Str,
  at: Size,
  is_at_cut: Bool,
  cut_index: ProofOnly<Int>,
  alphabet: Alphabet,
) {
  spec index = alphabet.index(text, at)

  proved require @is_on(text, alphabet) and @has_passed(index + 1, cut_index)
  proved require alphabet.has_symbol_at(text, at) and symbol == nth(alphabet.symbols(text), index)
  proved require is_at_cut or index + 1 != cut_index
  claim identical(@run, old @run) and @is_on(text, alphabet) and @has_passed(index, cut_index)
  claim index >= cut_index or @has_started() or not @run.is_crossed(index, cut_index)
  claim never panics
  claim terminates

  proof @has_all_crossing(index + 1, cut_index)
  letters = @lane.letters[symbol]
  if is_at_cut { @crossing |= @all }
  spec (all_before, crossing_before) = (@all, @crossing)
  all = (@lane.retreat(@all) | @lane.last_bits) & letters
  crossing = @lane.retreat(@crossing) & letters
  @started = crossing & @lane.first_bits
  if alphabet.is_separator(symbol) {
    // A separator may be a lookalike too, so both readings go on. In a run that's too long to skip,
    // a partial match only survives if one of the latest symbols was its letter.
    @separator_run += 1
    kept = if @separator_run > @max_separators {
      @lane.letters_after(text, at, @max_separators + 1, alphabet)
    } else {
      u64.max_value()
    }

    (@all, @crossing) = ((@all | all) & kept, (@crossing | crossing) & kept)
  } else {
    (@all, @crossing, @separator_run) = (all, crossing, 0)
  }

  proof {
    prove is_step_back(@run, crossing_before, @crossing, index, false)
    steps_back(@run, all_before, @all, index, 0)
    if index < cut_index {
      steps_back(@run, crossing_before, @crossing, index, cut_index)
      finds_start(@run, crossing_before, index, cut_index)
    }
  }
}

// Whether a match that crosses the cut starts at the last symbol that was passed.
pub inline fn BackwardScan.has_started(self) -> Bool { @started != 0 }
