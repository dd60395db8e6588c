// Cuts a long or unfinished text into parts that can be masked separately.

part of wordmask

fn Filter.mask_long(self, message: Str) -> Masked {
  claim @rules.explain(result, message, 0) and @are_right(result.reasons, message, 0, message.size)

  var masked = Masked {}
  masked.text.reserve(message.size)
  (settled, before) = @mask_settled(message, 0, :gap, edit masked)
  rest = @mask_part(message[settled..], settled, Surroundings { before })
  proof masking.joins_parts(masked, rest, message, settled, 0, "{@rules.mask}")
  proof @appends(
    masked.reasons,
    rest.reasons,
    message,
    0,
    settled,
    message.size,
    message.size,
    :gap,
    Surroundings { before },
  )
  masking.append(edit masked, rest)
  masked
}

// Masks as much of the text as no later text could change, and returns how many bytes that is
// and how they end. `offset` is where the text starts in its message, just after `first_before`.
fn Filter.mask_settled(
  self,
  text: Str,
  offset: Size,
  first_before: Before,
  edit out: Masked,
) -> (Size, Before) {
  proved require offset + text.size <= max_message_size
  proved require out == Masked {}
  claim text.is_boundary(result.0) and @rules.explain(out, text[..result.0], offset)
  claim @are_final(out.reasons, text, offset, result.0, first_before, result.1)
  claim never panics
  claim terminates

  var done = 0, size = piece_size, before = first_before
  proof @starts_settled(text, offset, first_before)
  loop {
    invariant text.is_boundary(done)
      and @are_final(out.reasons, text, offset, done, first_before, before)
    decreases (text.size - done, max(text.size - size, 0))

    piece = text[done..].first_bytes(size)
    cut = @last_cut(piece, before)
    at_cut = @surroundings_of(cut, piece, before)
    part = @mask_part(piece[..cut], offset + done, Surroundings { ..at_cut, before })
    proof masking.joins_parts(out, part, text[..done + cut], done, offset, "{@rules.mask}")
    proof @stays_settled(
      out.reasons,
      part.reasons,
      text,
      offset,
      done,
      done + cut,
      done + piece.size,
      first_before,
      before,
      at_cut,
    )
    before = at_cut.before
    masking.append(edit out, part)
    if done + piece.size == text.size { return (done + cut, before) }

    // At least half of each piece is new, so even an endless match takes linear time.
    done += cut
    size = max(piece_size, 2 * (piece.size - cut))
  }
}

// The last safe cut in any text, which no spaced match crosses either. It's before any match
// that may or may not turn out to be in a plain number.
inline fn Filter.last_cut(self, text: Str, before: Before) -> Size {
  claim text.is_boundary(result) and @is_safe_cut(text, result)

  if @needs_labels(text) { return @last_cut_among_flags(text, before) }
  if (@spaced is none and @judge.numbers is none) or text.is_empty() { return @last_safe_cut(text) }
  @cut_by_walking(text, text, before)
}

inline fn Filter.last_safe_cut(self, text: Str) -> Size {
  proved require @is_read_as_typed(text)
  claim text.is_boundary(result)
  claim @is_safe_cut(text, result)

  @cutter.last_safe_cut(text, @banned, @allowed.words)
}

fn Filter.last_cut_among_flags(self, text: Str, before: Before) -> Size {
  proved require @banned.alphabet.has_flags and not text.is_empty()
  claim text.is_boundary(result) and @is_safe_cut(text, result)
  claim never panics
  claim terminates

  known = flags.known_size(text)
  proof @reads_part(text, 0, known)
  cut = @cut_by_walking(flags.labeled(text[..known]), text, before)

  // A flag is one character, so this never happens. But `unicode` doesn't claim that.
  if flags.is_split(text, cut) { 0 } else { cut }
}

fn Filter.cut_by_walking(self, reading: Str, text: Str, before: Before) -> Size {
  proved require not text.is_empty() and utf8.lines_up(reading, text)
  claim reading.is_boundary(result) and @is_safe_as_read(reading, result)
  claim never panics
  claim terminates

  var unbroken = if @spaced is some(spaced) {
    spaced.spans(reading, text, Surroundings { before })
  } else {
    Spans.new()
  }

  @judge.add_undecided(reading, text, Surroundings { before }, @banned, edit unbroken)
  @cutter.cut_by_walking(reading, text, unbroken, @banned, @allowed.words)
}

// What's on each side of a safe cut. It supposes that a letter follows the text. That changes no
// answer, since a match that depended on what follows would have been held back.
inline fn Filter.surroundings_of(self, cut: Size, text: Str, before: Before) -> Surroundings {
  proved require text.is_boundary(cut) and cut <= @known_size(text)
  claim @are_sides(result, @reading(text)[..@known_size(text)], cut, before)

  if not @minds_edges() { return Surroundings { before } }
  if not @needs_labels(text) { return @surroundings_as_read(cut, text, before) }
  known = flags.known_size(text)
  proof @reads_part(text, 0, known)
  @surroundings_as_read(cut, flags.labeled(text[..known]), before)
}

inline fn Filter.surroundings_as_read(
  self,
  cut: Size,
  reading: Str,
  before: Before,
) -> Surroundings {
  proved require reading.is_boundary(cut)
  claim @are_sides(result, reading, cut, before)

  around = Surroundings { before, after: :word }
  if @judge.numbers is none { return around.of_byte(reading, cut, @banned.alphabet) }
  numbers.surroundings_of(reading, cut, around, @banned.alphabet)
}
