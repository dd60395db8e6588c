// Claims about several calls of the package.

import ./engine/edges { Surroundings }
import ./engine/masking
import ./engine/utf8
import ./wordmask { Filter, Masked, Stream, StreamError }

// What std's `trim_partial_char` is documented to do for any text, but doesn't claim.
pub spec fn is_trimmed_rightly(text: Str) -> Bool {
  every end in 0..text.size + 1 {
    every start in 0..end + 1 {
      if text.is_boundary(start) { is_utf8(text.bytes[start..end].trim_partial_char()) }
    }
  }
}

// Gives a stream a message in chunks of these sizes, and joins all that it returns.
pub fn streamed(filter: Filter, message: Str, sizes: [Size], max_held: Size) -> Masked
    fails StreamError {
  proved require sizes.sum() == message.size

  // However it's cut, no byte is lost, repeated or changed without a reason.
  claim if succeeds { filter.rules.explain(result, message, 0) }

  // And each banned word in it is hidden, unless it's inside an allowed word or a plain number.
  claim if succeeds { filter.are_right(result.reasons, message, 0, message.size) }

  // A valid message is never called invalid, and one that fits in `max_held` is never refused.
  claim if is_trimmed_rightly(message) {
    not fails :not_utf8 and (message.size > max_held or succeeds)
  }

  spec mask = "{filter.rules.mask}".bytes
  var stream = Stream.new(max_held), total = Masked {}, at = 0
  for index, size in sizes {
    invariant at == sizes[..index].sum() and stream.max_held == max_held
    invariant stream.pending() == message.bytes[stream.offset()..at]
    invariant filter.rules.explain(total, message[..stream.offset()], 0)
    invariant filter.are_settled(total.reasons, message, 0, stream.offset(), :gap, stream.edge())

    spec (start, before) = (stream.offset(), stream.edge())
    part = stream.push(filter, message.bytes[at..at + size])
    spec end = stream.offset()
    proof masking.joins_parts(total, part, message[..end], start, 0, mask)
    prove filter.are_settled(
      part.reasons,
      message[start..message.size],
      start,
      end - start,
      before,
      stream.edge(),
    )
    proof filter.moves_cut(message, start, message.size, end)
    proof filter.moves_edge(message, start, end, before, stream.edge())
    proof filter.appends(
      total.reasons,
      part.reasons,
      message,
      0,
      start,
      end,
      message.size,
      :gap,
      Surroundings { before },
    )
    masking.append(edit total, part)
    at += size
  }

  spec (last_start, last_edge) = (stream.offset(), stream.edge())
  rest = stream.finish(filter)
  proof masking.joins_parts(total, rest, message, last_start, 0, mask)
  proof filter.appends(
    total.reasons,
    rest.reasons,
    message,
    0,
    last_start,
    message.size,
    message.size,
    :gap,
    Surroundings { before: last_edge },
  )
  masking.append(edit total, rest)
  total
}
