// Cuts a long or unfinished text into parts that can be masked separately.

part of wordmask

fn Filter.mask_long(self, message: Str) -> Masked {
  claim @rules.explain(result, message, 0) and @are_right(result.reasons, message, 0, message.size)

  var masked = Masked {}
  masked.text.reserve(message.size)
  (settled, before) = @mask_settled(message, 0, :gap, edit masked)
  rest = @mask_part(message[settled..], settled, Surroundings { before })
    else Masked { text: message[settled..] }
  proof masking.joins_parts(masked, rest, message, settled, 0, "{@rules.mask}")
  proof @appends(
    masked.reasons,
    rest.reasons,
    message,
    0,
    settled,
    message.size,
    message.size,
    :gap,
    Surroundings { before },
  )
  masking.append(edit masked, rest)
  masked
}

// Masks as much of the text as no later text could change, and returns how many bytes that is
// and how they end. `offset` is where the text starts in its message, just after `first_before`.
fn Filter.mask_settled(
  self,
  typed: Str,
  offset: Size,
  first_before: Before,
  edit out: Masked,
) -> (Size, Before) {
  proved require offset + typed.size <= max_message_size
  proved require out == Masked {}
  claim typed.is_boundary(result.0) and @rules.explain(out, typed[..result.0], offset)
  claim @are_final(out.reasons, typed, offset, result.0, first_before, result.1)
  claim never panics
  claim terminates

  var done = 0, size = piece_size, before = first_before
  proof @starts_settled(typed, offset, first_before)
  loop {
    invariant typed.is_boundary(done)
      and @are_final(out.reasons, typed, offset, done, first_before, before)
    decreases (typed.size - done, max(typed.size - size, 0))

    piece = typed[done..].first_bytes(size)
    (cut, at_cut) = @last_cut(piece, before)
    part = @mask_part(piece[..cut], offset + done, Surroundings { ..at_cut, before })
      else Masked { text: piece[..cut] }
    proof masking.joins_parts(out, part, typed[..done + cut], done, offset, "{@rules.mask}")
    proof @stays_settled(
      out.reasons,
      part.reasons,
      typed,
      offset,
      done,
      done + cut,
      done + piece.size,
      first_before,
      before,
      at_cut,
    )
    before = at_cut.before
    masking.append(edit out, part)
    if done + piece.size == typed.size { return (done + cut, before) }

    // At least half of each piece is new, so even an endless match takes linear time.
    done += cut
    size = max(piece_size, 2 * (piece.size - cut))
  }
}

// The last place where a text can be cut whatever follows it, and what's on each side of that.
inline fn Filter.last_cut(self, typed: Str, before: Before) -> (Size, Surroundings) {
  claim typed.is_boundary(result.0) and @is_safe_cut(typed, result.0)
  claim @are_sides(result.1, @reading(typed)[..@known_size(typed)], result.0, before)

  if @needs_labels(typed) { return @last_cut_among_flags(typed, before) }
  cut = if (@spaced is none and @judge.numbers is none) or typed.is_empty() {
    @cutter.last_safe_cut(typed, @banned, @exceptions().words)
  } else {
    @cut_by_walking(typed, typed, before)
  }

  (cut, @sides_of(cut, typed, before))
}

// A flag that isn't finished is left unread, since what follows may change its labels.
fn Filter.last_cut_among_flags(self, typed: Str, before: Before) -> (Size, Surroundings) {
  proved require @banned.alphabet.has_flags and not typed.is_empty()
  claim typed.is_boundary(result.0) and @is_safe_cut(typed, result.0)
  claim @are_sides(result.1, @reading(typed)[..@known_size(typed)], result.0, before)
  claim never panics
  claim terminates

  known = flags.known_size(typed)
  proof @reads_part(typed, 0, known)
  reading = flags.labeled(typed[..known])
  var cut = @cut_by_walking(reading, typed, before)

  // A flag is one character, so this never happens. But `unicode` doesn't claim that.
  if flags.is_split(typed, cut) { cut = 0 }
  (cut, @sides_of(cut, reading, before))
}

// This is the slower way, which also keeps out of spaced matches, and stays before any match that
// may or may not turn out to be in a plain number.
fn Filter.cut_by_walking(self, reading: Str, typed: Str, before: Before) -> Size {
  proved require not typed.is_empty() and utf8.lines_up(reading, typed)
  claim reading.is_boundary(result) and @is_safe_as_read(reading, result)
  claim never panics
  claim terminates

  around = Surroundings { before }
  var unbroken = if @spaced is some(spaced) {
    spaced.spans(reading, typed, around)
  } else {
    Spans.new()
  }

  @judge.add_undecided(reading, typed, around, @banned, edit unbroken)
  @cutter.cut_by_walking(reading, typed, unbroken, @banned, @exceptions().words)
}

// What's on each side of a safe cut. It supposes that a letter follows the text. That changes no
// answer, since a match that depended on what follows would have been held back.
inline fn Filter.sides_of(self, cut: Size, reading: Str, before: Before) -> Surroundings {
  proved require reading.is_boundary(cut)
  claim @are_sides(result, reading, cut, before)

  if not @needs_surroundings() { return Surroundings { before } }
  around = Surroundings { before, after: :word }
  if @judge.numbers is none { return around.of_byte(reading, cut, @banned.alphabet) }
  numbers.surroundings_of(reading, cut, around, @banned.alphabet)
}

// Only ties, spaced words and plain numbers depend on what's on each side of a part.
inline fn Filter.needs_surroundings(self) -> Bool {
  @tied is not none or @spaced is not none or @judge.numbers is not none
}
