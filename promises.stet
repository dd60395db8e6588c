// The terms in which `mask`, `push` and `finish` make their claims. None of this is ever run.
//
// A `text` is as it was typed, and a `reading` is as the matcher reads it. `offset` is where a text
// starts in its message, and `around` is what the message has on each side of it. `first` and
// `last` are indexes of the reading's symbols, and engine/matching.stet says when those match a
// word.

part of wordmask

// What a part of a message comes just after. Callers only need this for proofs.
pub type Before = edges.Before

// Whether the text is changed just where the reasons say, and each reason's word is the banned
// entry that it numbers.
pub spec fn Rules.explain(self, masked: Masked, text: [u8], offset: Int) -> Bool {
  masking.are_in(masked.reasons, text, offset)
    and masking.is_masked(masked.text, text, offset, masked.reasons, "{@mask}")
    and @are_named_by(masked.reasons)
}

spec fn Rules.are_named_by(self, reasons: [Reason]) -> Bool {
  every reason in reasons {
    reason.entry < @banned.size and reason.word == @banned[reason.entry]
  }
}

// What the matcher reads of a text. Each code point is where it was, so offsets are the same.
spec fn Filter.reading(self, text: Str) -> Text {
  claim result.size == text.size and utf8.lines_up(result, text)

  if @banned.alphabet.has_flags { flags.labeled(text) } else { text }
}

// Whether each shortest match of an untied entry that starts before the byte `end` is hidden, is
// spared or may pass as a number, and each reason has a cause, unless it may be for a tied or a
// spaced match.
pub spec fn Filter.are_right(self, reasons: [Reason], text: Str, offset: Int, end: Int) -> Bool {
  @are_right_after(reasons, text, offset, end, :gap)
}

// The same for the end of a message, and for any part of one.
pub spec fn Filter.are_right_after(
  self,
  reasons: [Reason],
  text: Str,
  offset: Int,
  end: Int,
  before: Before,
) -> Bool {
  @are_right_in(reasons, text, offset, end, Surroundings { before })
}

spec fn Filter.are_right_in(
  self,
  reasons: [Reason],
  text: Str,
  offset: Int,
  end: Int,
  around: Surroundings,
) -> Bool {
  @are_right_as_read(reasons, @reading(text), offset, end, around)
}

spec fn Filter.are_right_as_read(
  self,
  reasons: [Reason],
  reading: Str,
  offset: Int,
  end: Int,
  around: Surroundings,
) -> Bool {
  opaque

  (every entry in 0..@rules.banned.size {
    every first in 0..@banned.alphabet.index(reading, end) {
      every last in first..@banned.alphabet.symbols(reading).size {
        if is_untied(@rules.banned_ties, entry)
            and @search(entry, reading).is_shortest(first, last) {
          @is_hidden(reasons, reading, offset, entry, first, last)
            or @is_spared(reading, first, last)
            or @may_pass_as_number(entry, reading, first, last, around)
        }
      }
    }
  })
    and every reason in reasons {
      @rules.may_be_by_edges(reason) or @has_cause(reason, reading, offset)
    }
}

spec fn is_untied(ties: [Tie], entry: Int) -> Bool {
  not 0 <= entry < ties.size or ties[entry] == :untied
}

spec fn Rules.may_be_by_edges(self, reason: Reason) -> Bool {
  @spaced_words or not is_untied(@banned_ties, reason.entry)
}

// Whether a reason that names this entry covers the symbols `first..=last`.
spec fn Filter.is_hidden(
  self,
  reasons: [Reason],
  reading: Str,
  offset: Int,
  entry: Int,
  first: Int,
  last: Int,
) -> Bool {
  any reason in reasons {
    (start, end) = @span(reason, reading, offset)
    reason.entry == entry and start <= first and last < end
  }
}

// Whether they're wholly inside an allowed word, whatever its ties.
spec fn Filter.is_spared(self, reading: Str, first: Int, last: Int) -> Bool {
  is_inside(@verbatim.words, @banned.alphabet.symbols(reading), first, last, @banned.alphabet)
}

// Whether plain numbers are on, and lookalikes spell them wholly inside one.
spec fn Filter.may_pass_as_number(
  self,
  entry: Int,
  reading: Str,
  first: Int,
  last: Int,
  around: Surroundings,
) -> Bool {
  @rules.plain_numbers
    and @is_in_number(reading, first, last, around)
    and not @needs_no_lookalike(entry, reading, first, last)
}

spec fn Filter.is_in_number(
  self,
  reading: Str,
  first: Int,
  last: Int,
  around: Surroundings,
) -> Bool {
  opaque

  any start in 0..reading.size {
    any end in start..reading.size + 1 {
      @banned.alphabet.index(reading, start) == first
        and @banned.alphabet.index(reading, end) == last + 1
        and numbers.is_in_plain_number(reading, start, end, around, @banned.alphabet)
    }
  }
}

// Whether they lie within a match of the entry that's still one without the lookalikes.
spec fn Filter.needs_no_lookalike(self, entry: Int, reading: Str, first: Int, last: Int) -> Bool {
  opaque

  any start in 0..reading.size {
    any end in start..reading.size + 1 {
      @banned.alphabet.index(reading, start) <= first
        and last < @banned.alphabet.index(reading, end)
        and @is_literal_match(entry, reading, start, end)
    }
  }
}

// Whether the bytes `start..end` are just such a match.
spec fn Filter.is_literal_match(self, entry: Int, reading: Str, start: Int, end: Int) -> Bool {
  (reader, search) = (@banned.alphabet, @search(entry, reading))
  reader.has_symbol_at(reading, start)
    and start <= end
    and reading.is_boundary(end)
    and reader.ends_symbol(reading, end)
    and search.is_match(reader.index(reading, start), reader.index(reading, end) - 1)
    and @judge.numbers is some(sparer)
    and sparer.is_literal(search.word, reading[start..end])
}

// Whether they're wholly inside an untied allowed word that has this entry in its own spelling.
spec fn Filter.is_excused(
  self,
  entry: Int,
  reading: Str,
  first: Int,
  last: Int,
  kind: Kind,
) -> Bool {
  any index, word in @verbatim.words {
    is_untied(@rules.allowed_ties, index)
      and @search_as(entry, @allowed_list.spellings[index], kind).has_match()
      and Search {
        word,
        kind: :allowed,
        max_separators: 0,
        symbols: @banned.alphabet.symbols(reading),
        alphabet: @banned.alphabet,
      }.has_match_around(first, last)
  }
}

// Whether they're a shortest match of the entry, which isn't excused.
spec fn Filter.is_unexcused(
  self,
  entry: Int,
  reading: Str,
  first: Int,
  last: Int,
  kind: Kind,
) -> Bool {
  @search_as(entry, reading, kind).is_shortest(first, last)
    and not @is_excused(entry, reading, first, last, kind)
}

// Whether they're within such a match, when separators stand only for themselves.
spec fn Filter.is_exposed(self, entry: Int, reading: Str, first: Int, last: Int) -> Bool {
  any start in 0..first + 1 {
    any end in last..@banned.alphabet.symbols(reading).size {
      @is_unexcused(entry, reading, start, end, :strict)
    }
  }
}

// Whether they're a shortest match that isn't excused, or is exposed.
spec fn Filter.is_cause(self, entry: Int, reading: Str, first: Int, last: Int) -> Bool {
  opaque

  @search(entry, reading).is_shortest(first, last)
    and (not @is_excused(entry, reading, first, last, :banned)
      or @is_exposed(entry, reading, first, last))
}

// Whether a reason covers one of those, of the entry that it names.
spec fn Filter.has_cause(self, reason: Reason, reading: Str, offset: Int) -> Bool {
  (start, end) = @span(reason, reading, offset)
  any first in start..end {
    any last in first..end { @is_cause(reason.entry, reading, first, last) }
  }
}

// Whether the reasons are settled up to a cut in every text that begins with these bytes. The bytes
// come after `before`, and the cut comes after `at_cut`.
pub spec fn Filter.are_final(
  self,
  reasons: [Reason],
  given: [u8],
  offset: Int,
  cut: Int,
  before: Before,
  at_cut: Before,
) -> Bool {
  every text: Text {
    if given.is_prefix_of(text.bytes) { @are_settled(reasons, text, offset, cut, before, at_cut) }
  }
}

pub spec fn Filter.are_settled(
  self,
  reasons: [Reason],
  text: Str,
  offset: Int,
  cut: Int,
  before: Before,
  at_cut: Before,
) -> Bool {
  text.is_boundary(cut)
    and @are_right_after(reasons, text, offset, cut, before)
    and @is_safe_cut(text, cut)
    and @comes_after(text, cut, before, at_cut)
}

// Whether `at_cut` says what a cut comes after, as far as plain numbers need to know.
pub spec fn Filter.comes_after(self, text: Str, cut: Int, before: Before, at_cut: Before) -> Bool {
  not @rules.plain_numbers
    or numbers.without_apostrophe(at_cut)
      == numbers.word_before(@reading(text), cut, before, @banned.alphabet)
}

// Whether no match crosses a cut, or yet could, of a banned word or of one that excuses one.
pub spec fn Filter.is_safe_cut(self, text: Str, cut: Int) -> Bool {
  known = @known_size(text)
  cut <= known and not @splits_flag(text, cut) and @is_safe_as_read(@reading(text)[..known], cut)
}

// How much of a text is read the same whatever follows: all but a flag that isn't finished.
spec fn Filter.known_size(self, text: Str) -> Int {
  claim text.is_boundary(result)

  if @banned.alphabet.has_flags { flags.known_size(text) } else { text.size }
}

spec fn Filter.splits_flag(self, text: Str, at: Int) -> Bool {
  @banned.alphabet.has_flags and flags.splits(text, at)
}

spec fn Filter.is_safe_as_read(self, reading: Str, cut: Int) -> Bool {
  opaque

  cutting.is_safe_cut(@banned.words, reading, cut, @banned.alphabet)
    and cutting.is_safe_cut(@exceptions().words, reading, cut, @banned.alphabet)
}

// Looking for one banned entry in a text.
spec fn Filter.search(self, entry: Int, reading: Str) -> Search {
  @search_as(entry, reading, :banned)
}

spec fn Filter.search_as(self, entry: Int, reading: Str, kind: Kind) -> Search {
  Search {
    word: if 0 <= entry < @listed.size { @listed[entry][..] } else { [] },
    kind,
    max_separators: @rules.max_separators,
    symbols: @banned.alphabet.symbols(reading),
    alphabet: @banned.alphabet,
  }
}

// The symbols `start..end` that a reason covers.
spec fn Filter.span(self, reason: Reason, reading: Str, offset: Int) -> (Int, Int) {
  (
    @banned.alphabet.index(reading, reason.start - offset),
    @banned.alphabet.index(reading, reason.end - offset),
  )
}
