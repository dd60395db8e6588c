// Eight bytes of text as one number, with the first byte lowest.

const high_bits: u64 = 0x8080_8080_8080_8080

// A text's last eight bytes. If it has fewer, zeros come before them.
pub inline fn last_block(text: [u8]) -> u64 {
  require text.size > 0

  if text.size >= 8 { return text.load_le64(text.size - 8) }
  text.load_le64_padded() <<% (64 - 8 * text.size)
}

pub inline fn is_ascii(block: u64) -> Bool { block & high_bits == 0 }

// How many of an ASCII block's bytes come after its last zero.
pub inline fn size_after_zero(block: u64) -> Int {
  (~(block +% ~high_bits) & high_bits).leading_zeros() / 8
}

// Whether the text has eight of one ASCII character from `start` on.
pub inline fn is_run(text: [u8], start: Int) -> Bool {
  text.le64(start) is some(block) and block == block.rotate_left(8) and is_ascii(block)
}
