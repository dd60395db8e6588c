// Runs a bank from the end of a text toward its start, to learn which matches cross a cut.

part of bank

// A bit is set if the text that has been passed reads as a word from that letter on. The word may
// be unfinished, since more text may come. `crossing` has those of `all` that reach past the cut.
type BackwardBlock { all: Block, crossing: Block }

pub type BackwardScan {
  bank: read Bank,
  max_separators: Size,
  separator_run: Size = 0,
  blocks: List<BackwardBlock>,
}

// What a step learns of the matches that cross the cut: that one starts at its symbol, that one may
// start earlier, or that there are no more.
pub type Crossing = starts_here | maybe_earlier | no_more

pub fn BackwardScan.new(bank: Bank, max_separators: Size) -> BackwardScan {
  // The text that's still to come could be any letter of any word.
  any_letter: Block = [u64.max_value(); block_lanes]
  start = BackwardBlock { all: any_letter, crossing: any_letter }
  BackwardScan { bank, max_separators, blocks: List.filled(bank.first_bits.size, start) }
}

// Passes the first symbol of `rest`, whose others have been passed already. `is_at_cut` says that
// the cut has been moved to just after this symbol.
pub fn BackwardScan.step(edit self, rest: [Symbol], is_at_cut: Bool) -> Crossing {
  symbol = rest[0]
  crossing = step_back(@bank, symbol, is_at_cut, edit @blocks)
  @separator_run = if 0 < symbol <= @bank.last_separator { @separator_run + 1 } else { 0 }
  if @separator_run > @max_separators { @keep_only(rest[..=@max_separators]) }
  crossing
}

// In a run of separators that's too long to skip, a partial match only survives if one of the
// latest symbols was its letter.
fn BackwardScan.keep_only(edit self, latest: [Symbol]) {
  for index, edit block in @blocks {
    rows = @bank.rows(index)
    var letters: Block = [0; block_lanes]
    for symbol in latest {
      for k in 0..block_lanes { letters[k] |= rows[symbol][k] }
    }

    for k in 0..block_lanes {
      block.all[k] &= letters[k]
      block.crossing[k] &= letters[k]
    }
  }
}

// Steps both sets in one pass, since the time goes into reading the tables.
simd fn step_back(
  bank: Bank,
  symbol: Symbol,
  is_at_cut: Bool,
  edit blocks: [BackwardBlock],
) -> Crossing {
  kept = if 0 < symbol <= bank.last_separator { u64.max_value() } else { 0 }
  joining = if is_at_cut { u64.max_value() } else { 0 }
  var started: Block = [0; block_lanes], alive: Block = [0; block_lanes]
  for index, edit block in blocks {
    row = bank.letter_bits[index * bank.symbol_count + symbol]
    (first_bits, last_bits) = (bank.first_bits[index], bank.last_bits[index])
    for k in 0..block_lanes {
      all = block.all[k]
      crossing = block.crossing[k] | (all & joining)
      moved = retreat(crossing, first_bits[k]) & row[k]
      block.all[k] = ((retreat(all, first_bits[k]) | last_bits[k]) & row[k]) | (all & kept)
      block.crossing[k] = moved | (crossing & kept)
      started[k] |= moved & first_bits[k]
      alive[k] |= moved | (crossing & kept)
    }
  }

  if has_bits(started) { :starts_here } else if has_bits(alive) { :maybe_earlier } else { :no_more }
}

// The letters that can come just before these: the same ones, or the previous ones of their words.
inline fn retreat(live: u64, first_bits: u64) -> u64 { ((live & ~first_bits) >> 1) | live }

inline fn has_bits(block: Block) -> Bool {
  var bits = u64(0)
  for k in 0..block_lanes { bits |= block[k] }
  bits != 0
}
