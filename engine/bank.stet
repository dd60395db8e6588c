// A list of words as one shift-and automaton.
//
// Each letter of each word has a bit, which is set while the text so far ends in that word's
// letters up to there. Words are packed side by side into 64-bit lanes, so one shift, two ORs and
// an AND advance all of a lane's partial matches, and a block of lanes fills a few vector
// registers.

part backward

import ./alphabet { Alphabet, Letter, Symbol }
import ./lanes { Word, max_letters }

// This many lanes, with their first bits and what they've seen, fill 12 of AVX2's 16 registers.
const block_lanes = 16

type Block = [u64; block_lanes]
type Bit = Int where 0 <= it < max_letters

// Where a word's letters are. `lane` counts through all of the blocks.
type Slot { lane: Size, first: Bit, last: Bit }

pub type Bank {
  symbol_count: Size,
  last_separator: Symbol,
  first_bits: List<Block>,
  last_bits: List<Block>,

  // For each block, and then each symbol, the letters that the symbol can stand for.
  letter_bits: List<Block>,
}

pub fn Bank.new(words: [Word], alphabet: Alphabet) -> Bank {
  slots = pack(words)
  lane_count = if slots.last() is some(slot) { slot.lane + 1 } else { 0 }
  block_count = lane_count.ceil_div(block_lanes)
  empty: Block = [0; block_lanes]
  var bank = Bank {
    symbol_count: alphabet.size,
    last_separator: alphabet.last_separator,
    first_bits: List.filled(block_count, empty),
    last_bits: List.filled(block_count, empty),
    letter_bits: List.filled(block_count * alphabet.size, empty),
  }

  for index, word in words { bank.set_bits(word, slots[index], alphabet.stand_ins) }
  bank
}

// Gives each word the next free bits, in order, and starts a new lane when it doesn't fit.
fn pack(words: [Word]) -> List<Slot> {
  var slots = List<Slot>(), lane = 0, used = 0
  for word in words {
    if used + word.size > max_letters { (lane, used) = (lane + 1, 0) }
    slots.push(Slot { lane, first: used, last: used + word.size - 1 })
    used += word.size
  }

  slots
}

fn Bank.set_bits(edit self, word: [Letter], slot: Slot, stand_ins: [List<Symbol>]) {
  (block, lane) = (slot.lane / block_lanes, slot.lane % block_lanes)
  @first_bits[block][lane] |= u64(1) << slot.first
  @last_bits[block][lane] |= u64(1) << slot.last
  for offset, letter in word {
    for symbol in stand_ins[letter] {
      @letter_bits[block * @symbol_count + symbol][lane] |= u64(1) << (slot.first + offset)
    }
  }
}

// A block's letter bits, indexed by symbol.
fn Bank.rows(self, block: Int) -> [Block] {
  @letter_bits[block * @symbol_count..(block + 1) * @symbol_count]
}
