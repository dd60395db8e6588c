// Sends messages through a stream.

import wordmask { Filter, Masked, Rules, Stream }

pub fn add(edit total: Masked, part: Masked) {
  total.text.add(part.text)
  total.reasons.extend(part.reasons)
}

pub fn streamed(filter: Filter, message: [u8], chunk_size: Int, max_held: Size = 1024) -> Masked {
  var stream = Stream.new(max_held), total = Masked {}
  for chunk in message.chunks(chunk_size) { add(edit total, stream.push(filter, chunk)) }
  add(edit total, stream.finish(filter))
  total
}

// Checks what's shown with # as the mask, and the reasons' bytes, whole and in chunks of each size.
pub fn expect_masked(rules: Rules, message: Str, shown: Str, ranges: [(Int, Int)]) {
  filter = Filter.new(Rules { ..rules, mask: '#' })
  masked = filter.mask(message)
  expect masked.text == shown
  expect masked.reasons.map(reason => (Int(reason.start), Int(reason.end))) == ranges
  for size in 1..=message.size { expect streamed(filter, message, size) == masked }
}

pub fn expect_unchanged(rules: Rules, message: Str) { expect_masked(rules, message, message, []) }
