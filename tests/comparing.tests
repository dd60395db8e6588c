// Compares the filter with the plain version.

import wordmask { Filter, Rules, Stream }
import ./chunks { streamed }
import ./plain

// Checks that both mask a message alike, whole and in chunks of each of these sizes.
pub fn expect_agreement(rules: Rules, filter: Filter, message: Str, chunk_sizes: [Int]) {
  expected = plain.mask(rules, message)
  expect filter.mask(message) == expected
  for size in chunk_sizes { expect streamed(filter, message, size) == expected }
}

// Checks that a stream needs room for just the bytes that the plain version holds back.
pub fn expect_same_held(rules: Rules, filter: Filter, beginning: Str) {
  held = beginning.size - plain.released(rules, beginning)
  var roomy = Stream.new(max_held: held), tight = Stream.new(max_held: held - 1)
  expect roomy.push(filter, beginning) succeeds
  expect tight.push(filter, beginning) fails :too_much_undecided(_)
}
