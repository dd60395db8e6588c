// Finds the flags of England, Scotland and Wales.
//
// Each is a black flag and then six of Unicode's tag characters, which are invisible.

import unicode

part proofs/nations

pub const black_flag = '🏴'

pub table Nation | flag: Str {
  england        | "🏴\u{e0067}\u{e0062}\u{e0065}\u{e006e}\u{e0067}\u{e007f}"
  scotland       | "🏴\u{e0067}\u{e0062}\u{e0073}\u{e0063}\u{e0074}\u{e007f}"
  wales          | "🏴\u{e0067}\u{e0062}\u{e0077}\u{e006c}\u{e0073}\u{e007f}"
}

// In bytes.
const flag_size = 28

pub inline fn is_black_flag_at(text: [u8], at: Int) -> Bool {
  0 <= at <= text.size - 4
    and text[at] == 0xf0
    and text[at + 1] == 0x9f
    and text[at + 2] == 0x8f
    and text[at + 3] == 0xb4
}

// Whether a nation's flag starts at a byte, or still may if the text goes on.
fn Nation.may_be_at(self, text: Str, at: Int) -> Bool {
  claim result == @agrees_at(text, at)
  claim never panics
  claim terminates

  is_black_flag_at(text, at) and @flag.bytes.starts_with(text.bytes[at..].first_items(flag_size))
}

// The nation whose flag starts at a byte.
pub fn nation_at(text: Str, at: Int) -> Nation? {
  claim every nation: Nation {
    (result == nation) == (at + flag_size <= text.size and nation.agrees_at(text, at))
  }

  claim if result is not none { is_black_flag_at(text, at) }
  claim never panics
  claim terminates

  if at > text.size - flag_size { return none }
  Nation.all.first_where(nation => nation.may_be_at(text, at))
}

// Whether a byte is in the middle of such a flag, or of one that the text may yet finish.
pub spec fn is_inside(text: Str, at: Int) -> Bool {
  any start in at - flag_size + 1..at { may_start_at(text, start) }
}

// Where that flag starts.
pub fn flag_around(text: Str, at: Size) -> Size? {
  claim (result is not none) == is_inside(text, at)
  claim if result is some(start) {
    at - flag_size < start < at and may_start_at(text, start) and not is_inside(text, start)
  }

  claim never panics
  claim terminates

  for start in max(at - flag_size + 1, 0)..at {
    if Nation.all.any(nation => nation.may_be_at(text, start)) { return start }
  }

  none
}

// Whether a black flag is followed by a run of tag characters that isn't just a nation's.
pub fn has_unknown_flag(entry: Str) -> Bool {
  for index, after in entry.split_text("{black_flag}") {
    (tags, _) = unicode.split_prefix_where(after, char => char is '\u{e0020}'..='\u{e007f}')
    if index == 0 or tags.is_empty() { continue }
    if not Nation.all.any(nation => nation.flag == "{black_flag}{tags}") { return true }
  }

  false
}
