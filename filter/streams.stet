// Masks a message that arrives in chunks.

part of wordmask

// Why a stream refused its input.
pub type StreamError = not_utf8 | too_much_undecided(max_held: Size)

StreamError is Shown {
  fn text(self) -> Text {
    match self {
      :not_utf8 => "the message isn't valid UTF-8"
      :too_much_undecided(max_held) => {
        "more than max_held ({max_held} bytes) of the message might still be part of a match"
      }
    }
  }
}

// The state of one message that arrives in chunks: the end of it that can't be shown yet, because
// it may turn out to be part of a banned or an allowed word. It's unique so that `finish` uses it
// up, and that end can't be shown again in the next message.
pub unique type Stream {
  pub readonly max_held: Size,
  held: List<u8> = [],
  released: Size = 0,

  // How the released text ends, if the filter has ties, spaced words or plain numbers.
  before: Before = :gap,
}
  claim @held.size <= @max_held
  claim @released + @held.size <= max_message_size

// The bytes that it has been given and hasn't released, and how many came before those.
pub spec fn Stream.pending(self) -> [u8] { @held }
pub spec fn Stream.offset(self) -> Int { @released }

// How those that came before end.
pub spec fn Stream.edge(self) -> Before { @before }

pub fn Stream.new(max_held: Size = 1024) -> Stream {
  claim result.max_held == max_held and result.pending().is_empty() and result.offset() == 0
  claim result.edge() == :gap

  Stream { max_held }
}

// Takes the message's next bytes, which may end in the middle of a character. Returns the text that
// no later bytes could change. If it fails, drop the message.
pub fn Stream.push(edit self, filter: Filter, chunk: [u8]) -> Masked fails StreamError {
  spec given = (old self).pending() + chunk
  spec offset_before = (old self).offset()

  claim @max_held == old @max_held
  claim if fails { identical(self, old self) }

  // What's returned is the first bytes, masked rightly whatever follows. What's held is the rest.
  claim if succeeds {
    count = @offset() - offset_before
    0 <= count <= given.size
      and is_utf8(given[..count])
      and filter.rules.explain(result, given[..count], offset_before)
      and filter.are_final(result.reasons, given, offset_before, count, (old self).edge(), @edge())
      and @pending() == given[count..]
  }

  // It doesn't fail if the bytes are valid so far, and all fit in `max_held`.
  claim if fails :not_utf8 { not is_utf8(given.trim_partial_char()) }
  claim if fails :too_much_undecided(_) { given.size > @max_held }

  claim never panics except [message_is_too_long]
  claim terminates

  if @released + @held.size + chunk.size > max_message_size { message_is_too_long() }

  // The rest is only a shortcut for `push_in_pieces`. Most chunks are short, end with a whole
  // character, need no labels and have nothing to hide. Then the text that's joined here is the
  // only copy that's made, and is returned as it is.
  if @held.size + chunk.size > piece_size or filter.needs_surroundings() {
    return @push_in_pieces(filter, chunk)
  }

  var typed = concat([@held, chunk]).into_text() else return @push_in_pieces(filter, chunk)
  if filter.needs_labels(typed) { return @push_in_pieces(filter, chunk) }
  (offset, around) = (@released, Surroundings { before: @before })
  settled = filter.cutter.last_safe_cut(typed, filter.banned, filter.exceptions().words)
  @hold(typed.bytes, settled)
  spec whole = typed
  typed.truncate(settled)
  masked = filter.mask_reading(typed, typed, offset, around) else Masked { text: typed }
  proof filter.starts_settled(whole, offset, @before)
  proof filter.stays_settled(
    [],
    masked.reasons,
    whole,
    offset,
    0,
    settled,
    whole.size,
    @before,
    @before,
    around,
  )
  masked
}

fn message_is_too_long() -> never { panic("a stream was given more than 2^56 bytes") }

fn Stream.push_in_pieces(edit self, filter: Filter, chunk: [u8]) -> Masked fails StreamError {
  spec given = old @held + chunk

  proved require @released + @held.size + chunk.size <= max_message_size
  claim @max_held == old @max_held
  claim if fails { identical(self, old self) }
  claim if succeeds {
    count = @released - old @released
    0 <= count <= given.size
      and is_utf8(given[..count])
      and filter.rules.explain(result, given[..count], old @released)
      and filter.are_final(result.reasons, given, old @released, count, old @before, @before)
      and @held == given[count..]
  }

  claim if fails :not_utf8 { not is_utf8(given.trim_partial_char()) }
  claim if fails :too_much_undecided(_) { given.size > @max_held }
  claim never panics
  claim terminates

  bytes = concat([@held, chunk])
  typed = bytes.trim_partial_char().utf8() else fail :not_utf8
  var masked = Masked {}
  (settled, before) = filter.mask_settled(typed, @released, @before, edit masked)
  @hold(bytes, settled)
  @before = before
  masked
}

// Releases the first `settled` bytes, and holds the rest.
inline fn Stream.hold(edit self, bytes: [u8], settled: Size) fails StreamError {
  proved require settled <= bytes.size and @released + bytes.size <= max_message_size

  rest = bytes[settled..]
  if rest.size > @max_held { fail :too_much_undecided(@max_held) }
  @held = copy rest
  @released += settled
}

// Ends the message, and returns the rest of it.
pub fn Stream.finish(take self, filter: Filter) -> Masked fails StreamError {
  spec rest = (old self).pending()

  claim if is_utf8(rest) {
    succeeds
      and filter.rules.explain(result, rest, (old self).offset())
      and filter.are_right_after(
        result.reasons,
        rest,
        (old self).offset(),
        rest.size,
        (old self).edge(),
      )
  } else {
    fails :not_utf8
  }

  claim never panics
  claim terminates

  typed = (take @held).into_text() else fail :not_utf8
  filter.mask_part(typed, @released, Surroundings { before: @before }) else Masked { text: typed }
}
