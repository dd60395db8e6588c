part of flags

pub spec fn has_nothing_to_label(text: Str) -> Bool {
  every at in 0..text.size {
    not is_letter_at(text, at) and not is_forged_at(text, at) and not is_black_flag_at(text, at)
  }
}

spec fn is_half_at(text: Str, at: Int) -> Bool {
  splits_pair(text, at) or splits_pair(text, at + 4)
}

// What `labeled` makes of one byte.
spec fn labeled_byte(text: Str, at: Int) -> u8 {
  require 0 <= at < text.size

  if is_half_at(text, at) { return 0xf3 }
  if is_half_at(text, at - 1) { return 0xa0 }
  if splits_pair(text, at + 2) { return partner_byte(text[at + 1], text[at + 5], false) }
  if splits_pair(text, at - 2) { return partner_byte(text[at + 1], text[at - 3], true) }
  if nation_at(text, at) is not none { return 0xf3 }
  if nation_at(text, at - 1) is not none { return 0xa0 }
  if nation_at(text, at - 2) is some(nation) { return nation_byte(nation) }
  if is_forged_at(text, at - 2) { 0x80 } else { text[at] }
}

// Whether just the code points that start before `end` have been labeled.
spec fn is_labeled_up_to(bytes: [u8], text: Str, end: Int) -> Bool {
  bytes.size == text.size and every at in 0..text.size {
    is_done = at < end or (at - 2 < end and is_forged_at(text, at - 2))
    bytes[at] == if is_done { labeled_byte(text, at) } else { text[at] }
  }
}

proof fn stays_utf8(bytes: [u8], text: Str, start: Int) {
  require is_labeled_up_to(bytes, text, text.size) and text.is_boundary(start)
  decreases text.size - start
  claim is_utf8(bytes[start..])

  if start == text.size { return }
  utf8.code_point_at(text, start)
  end = start + utf8_width(text[start])
  stays_utf8(bytes, text, end)
  prove utf8_width(bytes[start]) == end - start
  prove utf8_whole(bytes[start..], 0)
}

// A part that doesn't start inside a flag pairs its letters as the whole text does.
proof fn opens_in_part(text: Str, start: Int, end: Int, at: Int) {
  require text.is_boundary(start) and text.is_boundary(end) and start <= at <= end
  require not splits_pair(text, start)
  decreases at - start
  claim is_open(text[start..end], at - start) == (at > start and is_open(text, at))

  if at - 4 >= start { opens_in_part(text, start, end, at - 4) }
}

// If it doesn't end inside one either, it gets the same labels.
pub proof fn labels_part(text: Str, start: Int, end: Int) {
  require text.is_boundary(start) and text.is_boundary(end) and start <= end
  require not splits(text, start) and not splits(text, end)
  claim labeled(text[start..end]) == labeled(text)[start..end]

  part = text[start..end]
  prove every at in 0..part.size + 1 { splits_pair(part, at) == splits_pair(text, start + at) }

  prove every at in -2..part.size {
    start == end or nation_at(part, at) == nation_at(text, start + at)
  }

  prove every at in -2..part.size { is_forged_at(part, at) == is_forged_at(text, start + at) } by {
    if is_forged_at(text, start + at) { utf8.code_point_at(text, start + at) }
  }
}

// What's known of such a part is known of the whole text.
pub proof fn knows_part(text: Str, start: Int, end: Int) {
  spec known = start + known_size(text[start..end])

  require text.is_boundary(start) and text.is_boundary(end) and start <= end
  require not splits(text, start) and start <= known_size(text)

  claim known <= known_size(text) and not splits(text, known)

  opens_in_part(text, start, end, known)
  nations.is_inside_part(text, start, end, known)
}

// So a cut there that splits no flag of the part splits none of the text.
pub proof fn cuts_part(text: Str, start: Int, end: Int, cut: Int) {
  require text.is_boundary(start) and text.is_boundary(end) and start <= cut <= end
  require not splits(text, start) and not splits(text[start..end], cut - start)
  require cut - start <= known_size(text[start..end])
  claim not splits(text, cut)

  opens_in_part(text, start, end, cut)
  nations.is_inside_part(text, start, end, cut)
}
