// Masks one part of a message, which no match reaches out of. Every message comes through here,
// whole or a part at a time. The steps are to `find` its matches, make their reasons, and `draw`
// the masks.
//
// `typed` is a text as the player typed it, and `reading` is the same text as the matcher reads it.
// `offset` is where a part starts in its message. `around` is what the message has on each side of
// it, which decides whether a match at either end is at a word's edge, or in a plain number.

part of wordmask

// The two forms only differ if the lists have a flag, and the text may have one too.
inline fn Filter.needs_labels(self, typed: Str) -> Bool {
  claim result != @is_read_as_typed(typed)

  @banned.alphabet.has_flags and flags.may_change(typed)
}

// Returns none if there's nothing to hide, so that a caller that owns the text needn't copy it.
inline fn Filter.mask_part(self, typed: Str, offset: Size, around: Surroundings) -> Masked? {
  proved require offset + typed.size <= max_message_size
  claim @is_masked_rightly(result, typed, offset, around)

  if @needs_labels(typed) {
    return @mask_reading(flags.labeled(typed), typed, offset, around)
  }

  @mask_reading(typed, typed, offset, around)
}

// Does that for a text whose reading is known.
inline fn Filter.mask_reading(
  self,
  reading: Str,
  typed: Str,
  offset: Size,
  around: Surroundings,
) -> Masked? {
  proved require reading == @reading(typed) and offset + typed.size <= max_message_size
  claim @is_masked_rightly(result, typed, offset, around)

  proof masking.is_unchanged_without_reasons(typed, typed, offset, "{@rules.mask}")
  matches = @find(reading, around)
  proof if matches.is_empty() { @explains_matches([], [], reading, offset, around) }
  if @tied is not none or @spaced is not none {
    return @hide_with_tied_and_spaced(matches, reading, typed, offset, around)
  }

  if matches.is_empty() { return none }
  @draw(typed, offset, @reasons_for(matches, reading, typed, offset, proof_only(around)))
}

// Returns the shortest matches that are to be hidden if ties are disregarded. Those are the ones
// that no allowed word or plain number spares, and the ones that are put back since it took a
// separator's lookalike to spare them.
fn Filter.find(self, reading: Str, around: Surroundings) -> List<Match> {
  claim @are_found(result, reading, around)
  claim never panics
  claim terminates

  hidden = @judge.to_hide(
    :located(@verbatim),
    @allowed,
    reading,
    Edges { around },
    @banned,
    @banned.alphabet,
  )
  proof @spares_rightly(hidden, @banned.shortest_matches(reading, @verbatim), reading, around)
  hidden
}

// Grows the matches to their words' ends, and gives their reasons.
fn Filter.reasons_for(
  self,
  take matches: List<Match>,
  reading: Str,
  typed: Str,
  offset: Size,
  around: ProofOnly<Surroundings>,
) -> List<Reason> {
  proved require reading == @reading(typed) and offset + typed.size <= max_message_size
  proved require @are_found(matches, reading, around)
  claim @are_reasons_for(result, typed, offset, around)
  claim never panics
  claim terminates

  @banned.stretch(reading, typed, edit matches)
  var reasons = List<Reason>()
  for index, found in matches {
    invariant reasons.size == index
      and every done in 0..index { @is_reason_for(reasons[done], matches[done], offset) }
    invariant masking.are_in(reasons, typed, offset)
    invariant @rules.are_named_by(reasons)

    reasons.push(@reason_for(found, offset))
  }

  if reasons.size > 1 {
    reasons.sort_by(reason => (reason.start, reason.end, reason.entry))
  }

  prove every found in matches {
    any reason in reasons { @is_reason_for(reason, found, offset) }
  }

  prove every reason in reasons {
    any found in matches { @is_reason_for(reason, found, offset) }
  }

  proof @explains_matches(reasons, old matches, reading, offset, around)
  reasons
}

// Hides those of `find`'s matches whose entries have no tie, and adds the tied and spaced matches.
// So neither feature ever takes a mask from an untied entry.
fn Filter.hide_with_tied_and_spaced(
  self,
  take matches: List<Match>,
  reading: Str,
  typed: Str,
  offset: Size,
  around: Surroundings,
) -> Masked? {
  proved require reading == @reading(typed) and offset + typed.size <= max_message_size
  proved require @are_found(matches, reading, around)
  claim @is_masked_rightly(result, typed, offset, around)
  claim never panics
  claim terminates

  proof masking.is_unchanged_without_reasons(typed, typed, offset, "{@rules.mask}")
  added = @tied_and_spaced_reasons(reading, typed, offset, around)
  proof if matches.is_empty() { @explains_matches([], [], reading, offset, around) }
  if matches.is_empty() and added.is_empty() { return none }
  untied = @reasons_for(matches, reading, typed, offset, proof_only(around))
  all = untied.filter(reason => tie_at(@banned_ties, reason.entry) == :untied) + added
  spec apart = all
  reasons = masking.join_overlaps(all)
  proof @joins_rightly(untied, apart, reasons, reading, offset, around)
  @draw(typed, offset, reasons)
}

// The reasons for the matches that a tie bears on, and for the spaced ones.
fn Filter.tied_and_spaced_reasons(
  self,
  reading: Str,
  typed: Str,
  offset: Size,
  around: Surroundings,
) -> List<Reason> {
  proved require reading == @reading(typed) and offset + typed.size <= max_message_size
  claim masking.are_in(result, typed, offset) and @rules.are_named_by(result)
  claim every reason in result {
    @rules.may_be_by_edges(reason) or @has_cause(reason, reading, offset)
  }

  claim never panics
  claim terminates

  var matches = List<Match>(), reasons = List<Reason>()
  if @tied is some(tied) { matches = tied.find(reading, typed, around, @banned, @judge) }
  if @spaced is some(spaced) { matches.append(spaced.find(reading, typed, around, @banned)) }
  for found in matches {
    reason = @reason_for(found, offset)
    proof if not @rules.may_be_by_edges(reason) { @explains_untied(reason, found, reading, offset) }
    reasons.push(reason)
  }

  reasons
}

inline fn Filter.reason_for(self, found: Match, offset: Size) -> Reason {
  proved require found.word < @entries.size
  proved require found.start < found.end and offset + found.end <= max_message_size

  word = @spellings[@bounds[found.word]..@bounds[found.word + 1]]
  Reason { entry: @entries[found.word], word, start: offset + found.start, end: offset + found.end }
}

// The text that's shown is made from the reasons alone, so every mask has one.
inline fn Filter.draw(self, typed: Str, offset: Size, take reasons: List<Reason>) -> Masked {
  proved require masking.are_in(reasons, typed, offset) and masking.are_ordered(reasons)

  Masked { text: masking.with_masks(typed, offset, reasons, @mask_char), reasons }
}
