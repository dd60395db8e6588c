// A list of words as one shift-and automaton.
//
// Each letter of each word has a bit, which is set while the text so far ends in that word's
// letters up to there. Words are packed side by side into 64-bit lanes, so one shift, two ORs and
// an AND advance all of a lane's partial matches, and a block of lanes fills a few vector
// registers.

part backward

import ./alphabet { Alphabet, Letter, Symbol }

// A word has to fit in one lane.
pub const max_letters = 64

// This many lanes, with their first bits and what they've seen, fill 12 of AVX2's 16 registers.
const block_lanes = 16

pub type Word = List<Letter> where 1 <= it.size <= max_letters

type Block = [u64; block_lanes]
type Bit = Int where 0 <= it < max_letters

// Where a word's letters are. `lane` counts through all of the blocks.
type Slot { lane: Size, first: Bit, last: Bit }

pub type Bank {
  symbol_count: Size,
  last_separator: Symbol,
  slots: List<Slot>,
  first_word_in_lane: List<Size>,
  first_bits: List<Block>,
  last_bits: List<Block>,

  // For each block, and then each symbol, the letters that the symbol can stand for.
  letter_bits: List<Block>,
}

pub fn Bank.new(words: [Word], alphabet: Alphabet) -> Bank {
  slots = pack(words)
  lane_count = if slots.last() is some(slot) { slot.lane + 1 } else { 0 }
  block_count = lane_count.ceil_div(block_lanes)
  empty: Block = [0; block_lanes]
  var bank = Bank {
    symbol_count: alphabet.size,
    last_separator: alphabet.last_separator,
    slots,
    first_word_in_lane: List.filled_by(
      lane_count,
      lane => slots.partition_point(s => s.lane < lane),
    ),
    first_bits: List.filled(block_count, empty),
    last_bits: List.filled(block_count, empty),
    letter_bits: List.filled(block_count * alphabet.size, empty),
  }

  for index, word in words { bank.set_bits(word, slots[index], alphabet.stand_ins) }
  bank
}

// Gives each word the next free bits, in order, and starts a new lane when it doesn't fit.
fn pack(words: [Word]) -> List<Slot> {
  var slots = List<Slot>(), lane = 0, used = 0
  for word in words {
    if used + word.size > max_letters { (lane, used) = (lane + 1, 0) }
    slots.push(Slot { lane, first: used, last: used + word.size - 1 })
    used += word.size
  }

  slots
}

fn Bank.set_bits(edit self, word: [Letter], slot: Slot, stand_ins: [List<Symbol>]) {
  (block, lane) = (slot.lane / block_lanes, slot.lane % block_lanes)
  @first_bits[block][lane] |= u64(1) << slot.first
  @last_bits[block][lane] |= u64(1) << slot.last
  for offset, letter in word {
    for symbol in stand_ins[letter] {
      @letter_bits[block * @symbol_count + symbol][lane] |= u64(1) << (slot.first + offset)
    }
  }
}

pub fn Bank.size(self) -> Size { @slots.size }

// A block's letter bits, indexed by symbol.
fn Bank.rows(self, block: Int) -> [Block] {
  @letter_bits[block * @symbol_count..(block + 1) * @symbol_count]
}

// Returns, in order, those of the words `from..to` that may be in the text. It never misses one,
// but it doesn't count separators, which keeps the state to a single bit for each letter.
pub fn Bank.candidates(self, text: [Symbol], from: Size, to: Size) -> List<Size> {
  var words = List<Size>()
  if from >= to { return words }

  for block in @slots[from].lane / block_lanes..=@slots[to - 1].lane / block_lanes {
    seen = scan_block(text, @rows(block), @first_bits[block], @last_separator)
    for lane, last_bits in @last_bits[block] {
      var ended = seen[lane] & last_bits
      while ended != 0 {
        below = (ended - 1) & ~ended
        word = @first_word_in_lane[block * block_lanes + lane] + (last_bits & below).count_ones()
        if from <= word < to { words.push(word) }
        ended &= ended - 1
      }
    }
  }

  words
}

// Runs one block over the whole text, so that its state stays in registers. Returns every bit that
// was ever set.
simd fn scan_block(
  text: [Symbol],
  rows: [Block],
  first_bits: Block,
  last_separator: Symbol,
) -> Block {
  var live: Block = [0; block_lanes], seen: Block = [0; block_lanes]
  for symbol in text {
    row = rows[symbol]
    if 0 < symbol <= last_separator {
      for k in 0..block_lanes { live[k] |= advance(live[k], first_bits[k], row[k]) }
    } else {
      for k in 0..block_lanes { live[k] = advance(live[k], first_bits[k], row[k]) }
    }

    for k in 0..block_lanes { seen[k] |= live[k] }
  }

  seen
}

// Reads one symbol as a letter. Each partial match moves on or repeats its letter, and each word
// may start. A word's last bit spills into the next word's first, which is harmless, as that's set.
pub inline fn advance(live: u64, first_bits: u64, letter_bits: u64) -> u64 {
  ((live <<% 1) | live | first_bits) & letter_bits
}

// One word of a bank, with its letters moved down to bit 0.
pub type Pattern { rows: [Block], lane: Size, first: Bit, last: Bit, last_separator: Symbol }

pub fn Bank.pattern(self, word: Size) -> Pattern {
  slot = @slots[word]
  Pattern {
    rows: @rows(slot.lane / block_lanes),
    lane: slot.lane % block_lanes,
    first: slot.first,
    last: slot.last,
    last_separator: @last_separator,
  }
}

// The position of the word's last letter.
pub fn Pattern.last_letter(self) -> Bit { @last - @first }

// The word's letters that a symbol can stand for.
pub inline fn Pattern.letters(self, symbol: Symbol) -> u64 {
  (@rows[symbol][@lane] <<% (63 - @last)) >> (63 - @last + @first)
}

pub fn Pattern.is_separator(self, symbol: Symbol) -> Bool { 0 < symbol <= @last_separator }
