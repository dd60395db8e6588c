// Eight bytes of text as one number, with the first byte lowest.

const high_bits: u64 = 0x8080_8080_8080_8080
const low_bits: u64 = 0x0101_0101_0101_0101

// Whether a byte is printable ASCII, a tab or a line break. Each of those is always one symbol.
pub inline fn is_ordinary(byte: u8) -> Bool { byte is '\t'..='\r' | ' '..='~' }

// A text's last eight bytes. If it has fewer, zeros come before them.
pub inline fn last_block(text: [u8]) -> u64 {
  require text.size > 0
  claim every back in 0..8 {
    u8.wrap(result >> (56 - 8 * back)) == (text.get(text.size - 1 - back) else 0)
  }

  if text.size >= 8 { return text.load_le64(text.size - 8) }
  text.load_le64_padded() <<% (64 - 8 * text.size)
}

// Whether a block's last few bytes are ordinary.
pub inline fn are_ordinary(block: u64, count: Int = 8) -> Bool {
  require 1 <= count <= 8
  claim result == every k in 0..8 { k < 8 - count or is_ordinary(u8.wrap(block >> (8 * k))) }

  // An ordinary byte has reached an odd number of these edges.
  ascii = block & ~high_bits
  odd = at_least(ascii, '\t')
    ^ at_least(ascii, '\r' + 1)
    ^ at_least(ascii, ' ')
    ^ at_least(ascii, '~' + 1)
  ((block | ~odd) & high_bits) >> (64 - 8 * count) == 0
}

// Sets the high bit of each of an ASCII block's bytes that has reached the edge.
inline fn at_least(block: u64, edge: u8) -> u64 { block +% (high_bits -% low_bits *% u64(edge)) }

// Whether a text's last few bytes are ordinary, or as many of those as it has.
pub inline fn ends_in_ordinary(text: [u8], count: Int) -> Bool {
  require text.size > 0 and 1 <= count <= 8
  claim if result {
    every back in 0..min(count, text.size) { is_ordinary(text[text.size - 1 - back]) }
  }

  are_ordinary(last_block(text), min(count, text.size))
}

// How many of an ASCII block's bytes come after its last zero.
pub inline fn size_after_zero(block: u64) -> Int {
  claim 0 <= result <= 8
  claim if block & high_bits == 0 {
    (every back in 0..8 { back >= result or u8.wrap(block >> (56 - 8 * back)) != 0 })
      and (result == 8 or u8.wrap(block >> (56 - 8 * result)) == 0)
  }

  (~(block +% ~high_bits) & high_bits).leading_zeros() / 8
}

// Whether the text has eight of one ordinary byte from `start` on.
pub inline fn is_run(text: [u8], start: Int) -> Bool {
  claim if result {
    0 <= start <= text.size - 8
      and is_ordinary(text[start])
      and every at in start..start + 8 { text[at] == text[start] }
  }

  block = text.le64(start) else return false
  prove if block == block.rotate_left(8) {
    every k in 0..8 { u8.wrap(block >> (8 * k)) == u8.wrap(block) }
  } by bits

  block == block.rotate_left(8) and is_ordinary(u8.wrap(block))
}
