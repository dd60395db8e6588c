// Tells one flag from another.
//
// Most flags are two flag letters. They pair up from the start of their row, which may be any
// distance back, while the matcher reads a code point at a time, in both directions. So it's given
// a copy of the text in which each half is replaced by a label: a code point of the same size,
// which names both the letter and its flag. The black flag that starts England's, Scotland's or
// Wales's gets a label too. Labels are private to this package, and a caller never sees one.
//
// Code that has both forms of a text calls them `typed` and `reading`. The reading is the labeled
// copy, or the typed text itself if that needs no labels.

import ./nations { Nation, is_black_flag_at, nation_at }
import ./utf8

part proofs/flags

// A flag letter's bytes are F0 9F 87, and then one of these.
const letter_a: u8 = 0xa6
const letter_count = 26

// A label's are F3 A0, a byte from here on that names the other half, and the letter's last byte.
// Those code points are unassigned and invisible.
const first_partner: u8 = 0x88

// A nation's label is the same, but its third byte names the nation.
const first_nation: u8 = first_partner + 2 * letter_count

inline fn is_letter_at(text: [u8], at: Int) -> Bool {
  0 <= at <= text.size - 4
    and text[at] == 0xf0
    and text[at + 1] == 0x9f
    and text[at + 2] == 0x87
    and letter_a <= text[at + 3] < letter_a + letter_count
}

// Whether a code point that was typed here could be taken for a label.
inline fn is_forged_at(text: [u8], at: Int) -> Bool {
  0 <= at <= text.size - 4
    and text[at] == 0xf3
    and text[at + 1] == 0xa0
    and text[at + 2] >= first_partner
}

// A label's third byte. A flag with one letter twice has just one label, like any doubled letter.
fn partner_byte(own: u8, partner: u8, is_second: Bool) -> u8 {
  require letter_a <= partner < letter_a + letter_count

  first_partner + (partner - letter_a) + if is_second and partner != own { letter_count } else { 0 }
}

fn nation_byte(nation: Nation) -> u8 { first_nation + u8(Int(nation)) }

// Whether a flag letter at this byte would be a second half.
pub spec fn is_open(text: Str, at: Int) -> Bool {
  opaque

  decreases max(at, 0)
  claim if result { 4 <= at <= text.size and is_letter_at(text, at - 4) }

  4 <= at <= text.size and is_letter_at(text, at - 4) and not is_open(text, at - 4)
}

// Works out `is_open`.
fn follows_odd_row(text: Str, at: Size) -> Bool {
  claim result == is_open(text, at)
  claim never panics
  claim terminates

  var start = at, is_odd = false
  while is_letter_at(text, start - 4) {
    invariant is_open(text, at) == (is_odd != is_open(text, start))

    (start, is_odd) = (start - 4, not is_odd)
  }

  is_odd
}

// Whether a byte is between the halves of a flag.
spec fn splits_pair(text: Str, at: Int) -> Bool { is_open(text, at) and is_letter_at(text, at) }

// Whether it's inside a flag of either kind.
pub spec fn splits(text: Str, at: Int) -> Bool {
  splits_pair(text, at) or (at < text.size and nations.is_inside(text, at))
}

// Works that out.
pub fn is_split(text: Str, at: Size) -> Bool {
  claim result == splits(text, at)

  (is_letter_at(text, at) and follows_odd_row(text, at))
    or (at < text.size and nations.flag_around(text, at) is not none)
}

// How much of a text gets the same labels whatever follows: all but a flag that isn't finished.
pub fn known_size(text: Str) -> Size {
  claim text.is_boundary(result) and not splits(text, result)
  claim every at in result + 1..text.size { splits(text, at) or not text.is_boundary(at) }
  claim (result < text.size) == (is_open(text, text.size) or nations.is_inside(text, text.size))
  claim never panics
  claim terminates

  if follows_odd_row(text, text.size) { return text.size - 4 }
  nations.flag_around(text, text.size) else text.size
}

// Whether `labeled` could change a text.
pub inline fn may_change(text: Str) -> Bool {
  claim result != has_nothing_to_label(text)
  claim never panics
  claim terminates

  if text.is_ascii() or not (text.bytes.has(0xf0) or text.bytes.has(0xf3)) { return false }
  for at in 0..text.size {
    if is_letter_at(text, at) or is_forged_at(text, at) or is_black_flag_at(text, at) {
      return true
    }
  }

  false
}

// The text with its flags labeled. A forged label becomes another invisible character.
pub fn labeled(text: Str) -> Text {
  claim result.size == text.size
    and every at in 0..text.size { result[at] == labeled_byte(text, at) }
  claim utf8.lines_up(result, text)
  claim never panics
  claim terminates

  var bytes = copy text.bytes, at = 0
  while at < text.size {
    invariant 0 <= at <= text.size and every near in at - 3..at + 4 { not splits_pair(text, near) }
    invariant nation_at(text, at - 1) is none and nation_at(text, at - 2) is none
    invariant is_labeled_up_to(bytes, text, at)

    if is_letter_at(text, at) and is_letter_at(text, at + 4) {
      (first, second) = (text[at + 3], text[at + 7])
      (bytes[at], bytes[at + 1], bytes[at + 2]) = (0xf3, 0xa0, partner_byte(first, second, false))
      (bytes[at + 4], bytes[at + 5], bytes[at + 6]) =
        (0xf3, 0xa0, partner_byte(second, first, true))
      at += 8
    } else if is_black_flag_at(text, at) and nation_at(text, at) is some(nation) {
      (bytes[at], bytes[at + 1], bytes[at + 2]) = (0xf3, 0xa0, nation_byte(nation))
      at += 4
    } else {
      if is_forged_at(text, at) { bytes[at + 2] = 0x80 }
      at += 1
    }
  }

  proof stays_utf8(bytes, text, 0)
  bytes.into_text() else never
}

// One letter of one flag.
pub data Half { letter: Char, flag: (Char, Char) }

// What each half's label names.
pub fn halves() -> Map<Char, Half> {
  letters = List.filled_by(letter_count, n => Char(u32(Int('🇦') + n)))
  var by_label = Map<Char, Half>()
  for first in letters {
    for second in letters {
      labels = labeled("{first}{second}").char_list()
      by_label[labels[0]] = Half { letter: first, flag: (first, second) }
      by_label[labels[1]] = Half { letter: second, flag: (first, second) }
    }
  }

  by_label
}

pub fn nation_labels() -> List<Char> {
  Nation.all.map(nation => labeled(nation.flag).char_list()[0])
}

pub inline fn is_label(char: Char) -> Bool { char is '\u{e0200}'..='\u{e0fff}' }
