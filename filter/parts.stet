// Masks one part of a message, which no match reaches out of.

part of wordmask

// Masks a part of a message that no match reaches out of.
inline fn Filter.mask_part(self, text: Str, offset: Size, around: Surroundings) -> Masked {
  proved require offset + text.size <= max_message_size
  claim @rules.explain(result, text, offset)
  claim @are_right_in(result.reasons, text, offset, text.size, around)

  if @minds_edges() {
    @mask_by_edges(text, offset, around)
  } else {
    @mask_untied(text, offset, around)
  }
}

inline fn Filter.minds_edges(self) -> Bool {
  @tied is not none or @spaced is not none or @judge.numbers is not none
}

inline fn Filter.needs_labels(self, text: Str) -> Bool {
  claim result != @is_read_as_typed(text)

  @banned.alphabet.has_flags and flags.may_change(text)
}

// Does that for a filter that minds edges. Ties and spaced words never take a mask from an entry
// that has no tie.
fn Filter.mask_by_edges(self, text: Str, offset: Size, around: Surroundings) -> Masked {
  proved require offset + text.size <= max_message_size
  claim @rules.explain(result, text, offset)
  claim @are_right_in(result.reasons, text, offset, text.size, around)
  claim never panics
  claim terminates

  untied = @mask_untied(text, offset, around)
  added = if @needs_labels(text) {
    @reasons_by_edges(flags.labeled(text), text, offset, around)
  } else {
    @reasons_by_edges(text, text, offset, around)
  }

  if untied.reasons.is_empty() and added.is_empty() { return untied }
  all = untied.reasons.filter(reason => tie_at(@banned_ties, reason.entry) == :untied) + added
  spec apart = all
  reasons = masking.join_overlaps(all)
  proof @joins_rightly(untied.reasons, apart, reasons, @reading(text), offset, around)
  Masked { text: masking.with_masks(text, offset, reasons, @mask_char), reasons }
}

// The reasons for the matches that a tie bears on, and for the spaced ones.
fn Filter.reasons_by_edges(
  self,
  reading: Str,
  text: Str,
  offset: Size,
  around: Surroundings,
) -> List<Reason> {
  proved require reading == @reading(text) and offset + text.size <= max_message_size
  claim masking.are_in(result, text, offset) and @rules.are_named_by(result)
  claim every reason in result {
    @rules.may_be_by_edges(reason) or @has_cause(reason, reading, offset)
  }

  claim never panics
  claim terminates

  var matches = List<Match>(), reasons = List<Reason>()
  if @tied is some(tied) { matches = tied.find(reading, text, around, @banned) }

  if @spaced is some(spaced) { matches.append(spaced.find(reading, text, around, @banned)) }
  for found in matches {
    reason = @reason_for(found, offset)
    proof if not @rules.may_be_by_edges(reason) { @explains_untied(reason, found, reading, offset) }
    reasons.push(reason)
  }

  reasons
}

// Masks such a part as if no entry had a tie.
inline fn Filter.mask_untied(self, text: Str, offset: Size, around: Surroundings) -> Masked {
  proved require offset + text.size <= max_message_size
  claim @rules.explain(result, text, offset)
  claim @are_right_in(result.reasons, text, offset, text.size, around)

  if @needs_labels(text) { return @mask_among_flags(text, offset, around) }
  proof masking.is_unchanged_without_reasons(text, text, offset, "{@rules.mask}")
  matches = @find(text, around)
  proof if matches.is_empty() { @explains_matches([], [], text, offset, around) }
  if matches.is_empty() {
    Masked { text }
  } else {
    @hide(text, text, matches, offset, proof_only(around))
  }
}

// Does the same for a text that needs no labels, and returns it if there's nothing to hide.
inline fn Filter.mask_owned(self, take text: Text, offset: Size, around: Surroundings) -> Masked {
  proved require offset + text.size <= max_message_size and @is_read_as_typed(text)
  claim @rules.explain(result, old text, offset)
  claim @are_right_in(result.reasons, old text, offset, old text.size, around)

  proof masking.is_unchanged_without_reasons(text, text, offset, "{@rules.mask}")
  matches = @find(text, around)
  proof if matches.is_empty() { @explains_matches([], [], text, offset, around) }
  if matches.is_empty() {
    Masked { text }
  } else {
    @hide(text, text, matches, offset, proof_only(around))
  }
}

fn Filter.mask_among_flags(self, text: Str, offset: Size, around: Surroundings) -> Masked {
  proved require offset + text.size <= max_message_size and @banned.alphabet.has_flags
  claim @rules.explain(result, text, offset)
  claim @are_right_in(result.reasons, text, offset, text.size, around)

  labeled = flags.labeled(text)
  @hide(text, labeled, @find(labeled, around), offset, proof_only(around))
}

// Returns the shortest matches that are to be hidden if ties are disregarded. Those are the ones
// that no allowed word or plain number spares, and the ones that are put back since it took a
// separator's lookalike to spare them.
fn Filter.find(self, text: Str, around: Surroundings) -> List<Match> {
  claim @banned.are_valid(result, text)
    and @banned.are_shortest(result, text)
    and are_ordered(result)
  claim @has_all(result, text, around)
  claim every found in result { @is_blamed(found, text) }
  claim never panics
  claim terminates

  shortest = @banned.shortest_matches(text, @verbatim)
  if shortest.is_empty() { return shortest }
  spec all = shortest
  hidden = @judge.to_hide(shortest, text, Edges { around }, @banned, @banned.alphabet)
  proof @spares_rightly(hidden, all, text, around)
  hidden
}

// Masks the matches that were found in the reading of a text, and gives their reasons.
fn Filter.hide(
  self,
  text: Str,
  reading: Str,
  take matches: List<Match>,
  offset: Size,
  around: ProofOnly<Surroundings>,
) -> Masked {
  proved require reading == @reading(text)
  proved require @banned.are_valid(matches, reading) and offset + text.size <= max_message_size
  proved require are_ordered(matches) and @banned.are_shortest(matches, reading)
  proved require @has_all(matches, reading, around)
  proved require every found in matches { @is_blamed(found, reading) }
  claim @rules.explain(result, text, offset)
  claim @are_right_in(result.reasons, text, offset, text.size, around)
  claim never panics
  claim terminates

  @banned.stretch(reading, text, edit matches)
  var reasons = List<Reason>()
  for index, found in matches {
    invariant reasons.size == index
      and every done in 0..index { @is_reason_for(reasons[done], matches[done], offset) }
    invariant masking.are_in(reasons, text, offset)
    invariant @rules.are_named_by(reasons)

    reasons.push(@reason_for(found, offset))
  }

  if reasons.size > 1 {
    reasons.sort_by(reason => (reason.start, reason.end, reason.entry))
  }

  prove every found in matches {
    any reason in reasons { @is_reason_for(reason, found, offset) }
  }

  prove every reason in reasons {
    any found in matches { @is_reason_for(reason, found, offset) }
  }

  proof @explains_matches(reasons, old matches, reading, offset, around)

  Masked { text: masking.with_masks(text, offset, reasons, @mask_char), reasons }
}

inline fn Filter.reason_for(self, found: Match, offset: Size) -> Reason {
  proved require found.word < @entries.size
  proved require found.start < found.end and offset + found.end <= max_message_size

  word = @spellings[@bounds[found.word]..@bounds[found.word + 1]]
  Reason { entry: @entries[found.word], word, start: offset + found.start, end: offset + found.end }
}
