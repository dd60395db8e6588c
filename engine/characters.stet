// Finds where characters start and end. A "character" here is what a person sees as one, such as a
// letter with its accents or an emoji with its skin tone.

import unicode
import ./utf8

// One search may pass over the whole text, as in a row of flags. So after this many, all the
// characters are listed once, and looked up from then on.
const searches_before_listing = 8

pub type Characters { pub readonly text: Str, searches: Size = 0, boundaries: List<Size> = [] }
  claim every boundary in @boundaries { @text.is_boundary(boundary) }
  claim @boundaries.is_empty() or (@boundaries.first() == 0 and @boundaries.last() == @text.size)

pub inline fn Characters.new(text: Str) -> Characters { Characters { text } }

// Where the character starts that has the code point at `at`.
pub inline fn Characters.round_down(edit self, at: Size) -> Size {
  proved require @text.is_boundary(at)
  claim @text == old @text
  claim result <= at and @text.is_boundary(result)
  claim never panics
  claim terminates

  if is_clear_boundary(@text, at) { at } else { @around(at).0 }
}

// Where the last character starts, in a text that isn't empty.
pub inline fn Characters.last_start(edit self) -> Size {
  proved require not @text.is_empty()
  claim @text == old @text
  claim result < @text.size and @text.is_boundary(result)
  claim never panics
  claim terminates

  var at = @text.size - 1
  while @text[at] & 0xc0 == 0x80 { at -= 1 }
  @round_down(at)
}

// Where the character ends that has the code point before `at`.
pub inline fn Characters.round_up(edit self, at: Size) -> Size {
  proved require @text.is_boundary(at)
  claim @text == old @text
  claim result >= at and @text.is_boundary(result)
  claim never panics
  claim terminates

  if is_clear_boundary(@text, at) { at } else { @around(at - 1).1 }
}

// The start and end of the character that has this byte.
fn Characters.around(edit self, at: Size) -> (Size, Size) {
  proved require at < @text.size
  claim @text == old @text
  claim result.0 <= at < result.1 and @text.is_boundary(result.0) and @text.is_boundary(result.1)
  claim never panics
  claim terminates

  if @searches < searches_before_listing {
    @searches += 1
    start = unicode.grapheme_start(@text, at)
    end = start + unicode.first_graphemes(@text[start..], 1).size

    // That's always so, but `unicode` doesn't claim it, and the list is right either way.
    if end > at { return (start, end) }
  }

  if @boundaries.is_empty() { @boundaries = list_boundaries(@text) }
  after = @boundaries.partition_point(boundary => boundary <= at)
  (@boundaries[after - 1], @boundaries[after])
}

fn list_boundaries(text: Str) -> List<Size> {
  claim result.first() == 0 and result.last() == text.size
  claim every boundary in result { text.is_boundary(boundary) }
  claim never panics
  claim terminates

  var boundaries: List<Size> = [0], end = 0
  while end < text.size {
    end += unicode.first_graphemes(text[end..], 1).size
    boundaries.push(end)
  }

  boundaries
}

// Whether it's plain from the nearest bytes that a character starts or ends at `at`.
inline fn is_clear_boundary(text: Str, at: Size) -> Bool {
  proved require text.is_boundary(at)
  claim never panics

  if at == 0 or at == text.size { return true }
  (before, after) = (text[at - 1], text[at])
  if before | after < 0x80 { return before != '\r' }
  proof utf8.code_point_at(text, 0)
  never_joins(after) and (before < 0x80 or never_joins(text[at - 2]) and text[at - 2] >= 0xc0)
}

// Whether a byte starts ASCII, a Latin letter or one of the usual Cyrillic ones. Of those, only CR
// and LF make one character together.
inline fn never_joins(byte: u8) -> Bool { byte < 0x80 or byte is 0xc2..=0xcb | 0xd0 | 0xd1 }

// How many characters a text has.
pub inline fn count(text: Str) -> Size {
  claim min(text.size, 1) <= result <= text.size
  claim never panics
  claim terminates

  if text.bytes.all(byte => byte < 0x80 and byte != '\r') {
    text.size
  } else {
    unicode.grapheme_count(text)
  }
}
