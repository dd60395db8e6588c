// Runs a bank from the end of a text toward its start, to learn which matches cross a position.

part of bank

// A bit is set if the text that has been passed reads as a word from that letter on. The word may
// be unfinished, since more text may come.
pub type BackwardScan {
  bank: read Bank,
  max_separators: Size,
  separator_run: Size = 0,
  all: List<Block>,

  // Those of `all` that reach past the position where `move_cut` was last called.
  crossing: List<Block>,
}

pub fn BackwardScan.new(bank: Bank, max_separators: Size) -> BackwardScan {
  // The text that's still to come could be any letter of any word.
  all = List.filled(bank.first_bits.size, [u64.max_value(); block_lanes])
  BackwardScan { bank, max_separators, all, crossing: all }
}

// Passes the first symbol of `rest`, whose others have been passed already. Returns true if a match
// that crosses the cut starts there.
pub fn BackwardScan.step(edit self, rest: [Symbol]) -> Bool {
  symbol = rest[0]
  _ = step_back(@bank, symbol, edit @all, may_end_here: true)
  starts_here = step_back(@bank, symbol, edit @crossing, may_end_here: false)

  @separator_run = if symbol < @bank.separator_count { @separator_run + 1 } else { 0 }
  if @separator_run > @max_separators { @keep_only(rest[..=@max_separators]) }
  starts_here
}

// In a run of separators that's too long to skip, a partial match only survives if one of the
// latest symbols was its letter.
fn BackwardScan.keep_only(edit self, latest: [Symbol]) {
  for block in 0..@all.size {
    rows = @bank.rows(block)
    var letters: Block = [0; block_lanes]
    for symbol in latest {
      for k in 0..block_lanes { letters[k] |= rows[symbol][k] }
    }

    for k in 0..block_lanes {
      @all[block][k] &= letters[k]
      @crossing[block][k] &= letters[k]
    }
  }
}

// Puts the cut just before the last symbol that was passed.
pub fn BackwardScan.move_cut(edit self) { @crossing.copy_from(@all) }

// Whether no match that starts any earlier can cross the cut.
pub fn BackwardScan.is_clear(self) -> Bool { @crossing.all(block => block == [0; block_lanes]) }

// The mirror image of `scan_block`, for one symbol. Returns true if it's some word's first letter.
simd fn step_back(bank: Bank, symbol: Symbol, edit live: [Block], may_end_here: Bool) -> Bool {
  kept = if symbol < bank.separator_count { u64.max_value() } else { 0 }
  ends = if may_end_here { u64.max_value() } else { 0 }
  var started = u64(0)
  for index, edit block in live {
    row = bank.letter_bits[index * bank.symbol_count + symbol]
    (first_bits, last_bits) = (bank.first_bits[index], bank.last_bits[index])
    for k in 0..block_lanes {
      moved = (((block[k] & ~first_bits[k]) >> 1) | block[k] | (last_bits[k] & ends)) & row[k]
      started |= moved & first_bits[k]
      block[k] = moved | (block[k] & kept)
    }
  }

  started != 0
}
