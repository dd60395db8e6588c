part of masking

proof fn keeps_bytes(
  shown: [u8],
  text: [u8],
  start: Int,
  end: Int,
  offset: Int,
  reasons: [Reason],
  mask: [u8],
) {
  require 0 <= start <= end <= text.size
  require is_masked(shown, text[..start], offset, reasons, mask)
  require every at in offset + start..offset + end { not is_covered(reasons, at) }
  decreases end - start
  claim is_masked(shown + text[start..end], text[..end], offset, reasons, mask)

  if start < end {
    keeps_bytes(shown, text, start, end - 1, offset, reasons, mask)
  }
}

proof fn shares_a_mask(
  shown: [u8],
  text: [u8],
  start: Int,
  end: Int,
  offset: Int,
  reasons: [Reason],
  mask: [u8],
) {
  require 0 < start <= end <= text.size
  require is_masked(shown, text[..start], offset, reasons, mask)
  require every at in offset + start - 1..offset + end { is_covered(reasons, at) }
  decreases end - start
  claim is_masked(shown, text[..end], offset, reasons, mask)

  if start < end {
    shares_a_mask(shown, text, start, end - 1, offset, reasons, mask)
  }
}

// With no reasons, the text is shown just as it is.
pub proof fn is_unchanged_without_reasons(shown: [u8], text: [u8], offset: Int, mask: [u8]) {
  decreases text.size
  claim is_masked(shown, text, offset, [], mask) == (shown == text)

  if text.size > 0 and shown.size > 0 {
    is_unchanged_without_reasons(shown[..shown.size - 1], text[..text.size - 1], offset, mask)
  }
}

// Only the reasons that cover a text's own bytes matter to it.
proof fn ignores_other_reasons(
  shown: [u8],
  text: [u8],
  offset: Int,
  reasons: [Reason],
  others: [Reason],
  mask: [u8],
) {
  require is_masked(shown, text, offset, reasons, mask)
  require every at in offset..offset + text.size {
    is_covered(reasons, at) == is_covered(others, at)
  }

  decreases text.size
  claim is_masked(shown, text, offset, others, mask)

  if text.size > 0 {
    before = text[..text.size - 1]
    size = shown.size - if is_covered(reasons, offset + before.size) { mask.size } else { 1 }
    if size >= 0 and is_masked(shown[..size], before, offset, reasons, mask) {
      ignores_other_reasons(shown[..size], before, offset, reasons, others, mask)
    }

    if is_masked(shown, before, offset, reasons, mask) {
      ignores_other_reasons(shown, before, offset, reasons, others, mask)
    }
  }
}

proof fn joins_texts(
  first_shown: [u8],
  first: [u8],
  shown: [u8],
  text: [u8],
  offset: Int,
  reasons: [Reason],
  mask: [u8],
) {
  require is_masked(first_shown, first, offset, reasons, mask)
  require is_masked(shown, text, offset + first.size, reasons, mask)
  decreases text.size
  claim is_masked(first_shown + shown, first + text, offset, reasons, mask)

  if text.size > 0 {
    before = text[..text.size - 1]
    size = shown.size
      - if is_covered(reasons, offset + first.size + before.size) { mask.size } else { 1 }
    if size >= 0 and is_masked(shown[..size], before, offset + first.size, reasons, mask) {
      joins_texts(first_shown, first, shown[..size], before, offset, reasons, mask)
    }

    if is_masked(shown, before, offset + first.size, reasons, mask) {
      joins_texts(first_shown, first, shown, before, offset, reasons, mask)
    }
  }
}

// Two parts of a text that are masked separately make a masking of both.
pub proof fn joins_parts(
  first: Masked,
  second: Masked,
  text: [u8],
  cut: Int,
  offset: Int,
  mask: [u8],
) {
  require text.is_boundary(cut)
  require are_in(first.reasons, text[..cut], offset)
  require is_masked(first.text, text[..cut], offset, first.reasons, mask)
  require are_in(second.reasons, text[cut..], offset + cut)
  require is_masked(second.text, text[cut..], offset + cut, second.reasons, mask)
  claim are_in(first.reasons + second.reasons, text, offset)
  claim is_masked(
    first.text.bytes + second.text.bytes,
    text,
    offset,
    first.reasons + second.reasons,
    mask,
  )

  all = first.reasons + second.reasons

  ignores_other_reasons(second.text, text[cut..], offset + cut, second.reasons, all, mask)
  joins_texts(first.text, text[..cut], second.text, text[cut..], offset, all, mask)
}
