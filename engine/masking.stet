// What a filter returns, and how its text is drawn from its reasons.

import ./characters

part proofs/masking

// Why part of a message was hidden: its bytes `start..end` matched `banned[entry]`, which is
// `word`. The offsets count from the start of the original message.
pub data Reason { entry: Size, word: Text, start: Size, end: Size }

// Text that's fit to show, with the reasons for its masks in order of start, end and entry.
pub data Masked { text: Text = "", reasons: List<Reason> = [] }

// Whether each reason is for some whole code points of a text that starts at `offset`.
pub spec fn are_in(reasons: [Reason], text: [u8], offset: Int) -> Bool {
  every reason in reasons {
    reason.start < reason.end
      and text.is_boundary(reason.start - offset)
      and text.is_boundary(reason.end - offset)
  }
}

pub spec fn are_ordered(reasons: [Reason]) -> Bool {
  every j in 0..reasons.size {
    every i in 0..j { reasons[i].start <= reasons[j].start }
  }
}

pub spec fn is_covered(reasons: [Reason], at: Int) -> Bool {
  any reason in reasons { reason.start <= at < reason.end }
}

// Whether `shown` is the text, changed only where the reasons say. A byte that no reason covers is
// kept. One that's covered becomes a mask, or else shares the mask of the covered byte before it.
pub spec fn is_masked(shown: [u8], text: [u8], offset: Int, reasons: [Reason], mask: [u8]) -> Bool {
  opaque

  decreases text.size

  if text.is_empty() { return shown.is_empty() }
  last = text.size - 1
  is_hidden = is_covered(reasons, offset + last)
  drawn = if is_hidden { mask } else { text[last..] }
  if shown.size >= drawn.size
      and shown[shown.size - drawn.size..] == drawn
      and is_masked(shown[..shown.size - drawn.size], text[..last], offset, reasons, mask) {
    return true
  }

  is_hidden
    and last > 0
    and is_covered(reasons, offset + last - 1)
    and is_masked(shown, text[..last], offset, reasons, mask)
}

// The text, with a mask in place of each character that some reason covers.
pub fn with_masks(text: Str, offset: Size, reasons: [Reason], mask: Char) -> Text {
  proved require are_in(reasons, text, offset)
  proved require are_ordered(reasons)
  claim is_masked(result, text, offset, reasons, "{mask}")
  claim never panics
  claim terminates

  var shown = "", done = 0
  shown.reserve(text.size)
  for index, reason in reasons {
    invariant every i in 0..index { reasons[i].end <= offset + done }
    invariant is_masked(shown, text.bytes[..done], offset, reasons, "{mask}")

    (start, end) = (max(reason.start - offset, done), reason.end - offset)
    if end <= done { continue }
    proof keeps_bytes(shown, text, done, start, offset, reasons, "{mask}")
    shown.add(text[done..start])

    count = characters.count(text[start..end])
    for drawn in 0..count {
      invariant is_masked(shown, text.bytes[..start + drawn], offset, reasons, "{mask}")

      shown.push_char(mask)
    }

    proof shares_a_mask(shown, text, start + count, end, offset, reasons, "{mask}")
    done = end
  }

  proof keeps_bytes(shown, text, done, text.size, offset, reasons, "{mask}")
  shown.add(text[done..])
  shown
}

pub fn append(edit whole: Masked, take part: Masked) {
  claim whole.text.bytes == (old whole).text.bytes + (old part).text.bytes
  claim whole.reasons == old whole.reasons + old part.reasons

  whole.text.add(part.text)
  whole.reasons.append(take part.reasons)
}

pub spec fn Reason.is_within(self, outer: Reason) -> Bool {
  @entry == outer.entry and outer.start <= @start and @end <= outer.end
}

// Whether each of the first is within one of the second, which is one of them with another's end.
pub spec fn are_joined(apart: [Reason], joined: [Reason]) -> Bool {
  (every inner in apart {
    any outer in joined { inner.is_within(outer) }
  })
    and every outer in joined {
      (any inner in apart {
        inner.is_within(outer) and inner.start == outer.start and inner.word == outer.word
      }) and any inner in apart { inner.end == outer.end }
    }
}

// Makes one reason of those of an entry that overlap, and puts them all in order.
pub fn join_overlaps(take reasons: List<Reason>) -> List<Reason> {
  claim are_joined(old reasons, result)
  claim are_ordered(result)
  claim never panics
  claim terminates

  reasons.sort_by(reason => (reason.entry, reason.start))
  var joined = List<Reason>()
  for index, reason in reasons {
    invariant are_joined(reasons[..index], joined)

    last = joined.size - 1
    if last >= 0 and joined[last].entry == reason.entry and reason.start < joined[last].end {
      joined[last].end = max(joined[last].end, reason.end)
    } else {
      joined.push(reason)
    }
  }

  joined.sort_by(reason => (reason.start, reason.end, reason.entry))
  joined
}
