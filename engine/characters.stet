// Finds where characters start and end. A "character" here is what a person sees as one, such as a
// letter with its accents or an emoji with its skin tone.

import unicode

// One search may pass over the whole text, as in a row of flags. So after this many, all the
// characters are listed once, and looked up from then on.
const searches_before_listing = 8

pub type Characters { text: Str, searches: Size = 0, boundaries: List<Size> = [] }

pub inline fn Characters.new(text: Str) -> Characters { Characters { text } }

// Where the character starts that has the code point at `at`.
pub inline fn Characters.round_down(edit self, at: Size) -> Size {
  if is_clear_boundary(@text, at) { at } else { @around(at).0 }
}

// Where the last character starts, in a text that isn't empty.
pub inline fn Characters.last_start(edit self) -> Size {
  var at = @text.size - 1
  while @text[at] & 0xc0 == 0x80 { at -= 1 }
  @round_down(at)
}

// Where the character ends that has the code point before `at`.
pub inline fn Characters.round_up(edit self, at: Size) -> Size {
  if is_clear_boundary(@text, at) { at } else { @around(at - 1).1 }
}

// The start and end of the character that has this byte.
fn Characters.around(edit self, at: Size) -> (Size, Size) {
  if @searches < searches_before_listing {
    @searches += 1
    start = unicode.grapheme_start(@text, at)
    return (start, start + unicode.first_graphemes(@text[start..], 1).size)
  }

  if @boundaries.is_empty() {
    var end = 0
    @boundaries.push(0)
    for character in unicode.graphemes(@text) {
      end += character.size
      @boundaries.push(end)
    }
  }

  after = @boundaries.partition_point(boundary => boundary <= at)
  (@boundaries[after - 1], @boundaries[after])
}

// Whether it's plain from the nearest bytes that a character starts or ends at `at`.
inline fn is_clear_boundary(text: [u8], at: Size) -> Bool {
  if at == 0 or at == text.size { return true }
  (before, after) = (text[at - 1], text[at])
  if before | after < 0x80 { return before != '\r' }
  never_joins(after) and (before < 0x80 or never_joins(text[at - 2]) and text[at - 2] >= 0xc0)
}

// Whether a byte starts ASCII, a Latin letter or one of the usual Cyrillic ones. Of those, only CR
// and LF make one character together.
inline fn never_joins(byte: u8) -> Bool { byte < 0x80 or byte is 0xc2..=0xcb | 0xd0 | 0xd1 }

// How many characters a text has.
pub inline fn count(text: Str) -> Size {
  if text.bytes.all(byte => byte < 0x80 and byte != '\r') {
    text.size
  } else {
    unicode.grapheme_count(text)
  }
}
