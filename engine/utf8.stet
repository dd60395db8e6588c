// What the proofs need to know about UTF-8.

// A whole code point starts at each boundary, and the next boundary is at its end.
pub proof fn code_point_at(text: Str, at: Int) {
  require text.is_boundary(at), at < text.size
  claim utf8_whole(text, at) and text.is_boundary(at + utf8_width(text[at]))
  claim every inside in at + 1..at + utf8_width(text[at]) { not text.is_boundary(inside) }

  utf8_chars_cut(text, at)
  utf8_rest(text[at..])
}

// Valid text that starts at a boundary ends at one.
pub proof fn ends_at_boundary(text: Str, start: Int, end: Int) {
  require text.is_boundary(start) and start <= end <= text.size
  require is_utf8(text.bytes[start..end])
  decreases end - start
  claim text.is_boundary(end)

  if start < end { ends_at_boundary(text, start + utf8_width(text[start]), end) }
}

// Whether a reading's code points start just where those at the beginning of the typed text do.
pub spec fn lines_up(reading: Str, typed: Str) -> Bool {
  reading.size <= typed.size
    and every at in 0..reading.size + 1 { reading.is_boundary(at) == typed.is_boundary(at) }
}
