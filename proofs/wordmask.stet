part of wordmask

spec fn has_at(text: Str, start: Int, end: Int, part: Str) -> Bool {
  start <= end and text.is_boundary(start) and text.is_boundary(end) and text[start..end] == part
}

spec fn are_spelled(words: [Word], entries: [Text], symbols: Alphabet) -> Bool {
  words.size == entries.size
    and every index, word in words { symbols.spell(flags.labeled(entries[index])) == some(word) }
}

spec fn Lists.are_of(self, rules: Rules) -> Bool {
  are_spelled(@banned, rules.banned, @alphabet)
    and are_spelled(@allowed.words, rules.allowed, @alphabet)
    and @allowed.ties == rules.allowed_ties
    and @allowed.spellings.size == rules.allowed.size
    and every index, entry in rules.allowed { @allowed.spellings[index] == flags.labeled(entry) }
}

// Whether word n is `listed[entries[n]]`, and no entry is left out.
spec fn are_numbered(words: [Word], entries: [u32], listed: [Word]) -> Bool {
  words.size == entries.size
    and (every n, entry in entries { entry < listed.size and words[n] == listed[entry] })
    and every entry in 0..listed.size {
      any n in 0..entries.size { entries[n] == entry }
    }
}

// Whether they have each shortest match, unless it's spared or may pass as a number.
spec fn Filter.has_all(self, matches: [Match], reading: Str, around: Surroundings) -> Bool {
  every word in 0..@entries.size {
    every first in 0..@banned.alphabet.symbols(reading).size {
      every last in first..@banned.alphabet.symbols(reading).size {
        if @banned.search(word, reading).is_shortest(first, last) {
          @banned.has_found(matches, reading, word, first, last)
            or @is_spared(reading, first, last)
            or @may_pass_as_number(@entries[word], reading, first, last, around)
        }
      }
    }
  }
}

proof fn Filter.spares_rightly(
  self,
  kept: [Match],
  all: [Match],
  reading: Str,
  around: Surroundings,
) {
  require @banned.are_valid(all, reading) and @banned.are_shortest(all, reading)
  require @banned.has_all(all, reading, @verbatim.words)
  require every found in all {
    kept.has(found)
      or @allowed.cover(found, reading, @banned.alphabet)
      or @judge.is_mistaken_number(found, reading, around, @banned.alphabet)
  }

  claim @has_all(kept, reading, around)

  reader = @banned.alphabet
  prove every found in all {
    (first, last) = (reader.index(reading, found.start), reader.index(reading, found.end) - 1)
    kept.has(found)
      or @is_spared(reading, first, last)
      or @may_pass_as_number(@entries[found.word], reading, first, last, around)
  } by {
    if @judge.is_mistaken_number(found, reading, around, @banned.alphabet) {
      @passes_as_number(found, reading, around)
    }
  }
}

proof fn Filter.passes_as_number(self, found: Match, reading: Str, around: Surroundings) {
  spec reader = @banned.alphabet
  spec (first, last) = (reader.index(reading, found.start), reader.index(reading, found.end) - 1)

  require found.is_in(reading)
    and found.word < @entries.size
    and @judge.is_mistaken_number(found, reading, around, @banned.alphabet)
  require reader.has_symbol_at(reading, found.start) and reader.ends_symbol(reading, found.end)

  claim @may_pass_as_number(@entries[found.word], reading, first, last, around)

  prove every start in 0..reading.size {
    every end in start..reading.size + 1 {
      if reader.index(reading, start) <= first and last < reader.index(reading, end) {
        not @is_literal_match(@entries[found.word], reading, start, end)
      }
    }
  } by {
    reader.compares(reading, found.start, start)
  }
}

spec fn Filter.is_blamed(self, found: Match, reading: Str) -> Bool {
  @judge.blames(@allowed, found, reading, @banned.alphabet)
}

// Whether they're shortest matches, in order, and are all and only those that should be hidden.
spec fn Filter.are_found(self, matches: [Match], reading: Str, around: Surroundings) -> Bool {
  @banned.are_valid(matches, reading)
    and @banned.are_shortest(matches, reading)
    and are_ordered(matches)
    and @has_all(matches, reading, around)
    and every found in matches { @is_blamed(found, reading) }
}

spec fn Filter.is_reason_for(self, reason: Reason, found: Match, offset: Int) -> Bool {
  @entries.get(found.word) is some(entry)
    and reason.entry == entry
    and reason.start <= offset + found.start
    and offset + found.end <= reason.end
}

// What's true of the matches is true of the reasons that cover them.
proof fn Filter.explains_matches(
  self,
  reasons: [Reason],
  matches: [Match],
  reading: Str,
  offset: Int,
  around: Surroundings,
) {
  require @banned.are_valid(matches, reading) and @banned.are_shortest(matches, reading)
  require @has_all(matches, reading, around) and masking.are_in(reasons, reading, offset)
  require every found in matches {
    any reason in reasons { @is_reason_for(reason, found, offset) }
  }

  require every reason in reasons {
    any found in matches { @is_reason_for(reason, found, offset) }
  }

  require every found in matches { @is_blamed(found, reading) }
  claim @are_right_as_read(reasons, reading, offset, reading.size, around)

  symbols = @banned.alphabet
  prove every found in matches {
    every reason in reasons {
      if @is_reason_for(reason, found, offset) {
        (start, end) = @span(reason, reading, offset)
        start <= symbols.index(reading, found.start) and symbols.index(reading, found.end) <= end
      }
    }
  } by {
    symbols.keeps_order(reading, reason.start - offset, found.start)
    symbols.keeps_order(reading, found.end, reason.end - offset)
  }

  prove every n in 0..@entries.size {
    identical(@search(@entries[n], reading), @banned.search(n, reading))
  }

  prove every n in 0..@entries.size {
    every first in 0..symbols.symbols(reading).size {
      every last in first..symbols.symbols(reading).size {
        if @search(@entries[n], reading).is_shortest(first, last) {
          @is_hidden(reasons, reading, offset, @entries[n], first, last)
            or @is_spared(reading, first, last)
            or @may_pass_as_number(@entries[n], reading, first, last, around)
        }
      }
    }
  } by {
    prove @banned.has_found(matches, reading, n, first, last)
      or @is_spared(reading, first, last)
      or @may_pass_as_number(@entries[n], reading, first, last, around)
  }

  prove every found in matches {
    (first, last) = (symbols.index(reading, found.start), symbols.index(reading, found.end) - 1)
    @is_cause(@entries[found.word], reading, first, last)
  } by {
    (first, last) = (symbols.index(reading, found.start), symbols.index(reading, found.end) - 1)
    if @allowed.excuse(found, reading, symbols) {
      @explains_exposed(found, reading)
    } else if @is_excused(@entries[found.word], reading, first, last, :banned) {
      @lists_excuse(found.word, reading, first, last)
    }
  }
}

// What the untied allowed words don't excuse isn't excused, by either form of the locator.
proof fn Filter.explains_unexcused(
  self,
  found: Match,
  reading: Str,
  untied: Allowed,
  banned: Locator,
) {
  spec (first, end) =
    (@banned.alphabet.index(reading, found.start), @banned.alphabet.index(reading, found.end))

  require identical(banned, @banned) or banned.is_strict_form_of(@banned)
  require untied.is_for(banned, @banned.alphabet) and found.word < @entries.size
  require untied.has_untied(@allowed_list, banned)
  require not untied.excuse(found, reading, @banned.alphabet)

  claim not @is_excused(@entries[found.word], reading, first, end - 1, banned.words.kind)

  quick = untied.exceptions else return
  unfold @allowed_list.has_untied(quick.allowances, banned)
  prove every index in 0..@allowed_list.spellings.size {
    identical(
      @search_as(@entries[found.word], @allowed_list.spellings[index], banned.words.kind),
      banned.search(found.word, @allowed_list.spellings[index]),
    )
  }
}

proof fn Filter.explains_exposed(self, found: Match, reading: Str) {
  spec reader = @banned.alphabet
  spec (first, last) = (reader.index(reading, found.start), reader.index(reading, found.end) - 1)

  require found.is_in(reading) and found.word < @entries.size
  require @judge.strictly is some(strictly) and strictly.exposes(found, reading)

  claim @is_exposed(@entries[found.word], reading, first, last)

  second = @judge.strictly else return
  entry = @entries[found.word]
  prove identical(@search_as(entry, reading, :strict), second.banned.search(found.word, reading))
  prove every outer: Match {
    if found.is_within(outer) and second.is_unexcused(outer, reading) {
      @is_exposed(entry, reading, first, last)
    }
  } by {
    reader.keeps_order(reading, outer.start, found.start)
    reader.keeps_order(reading, found.end, outer.end)
    @explains_unexcused(outer, reading, second.allowed, second.banned)
  }
}

// A reason for an untied entry has a cause, even if a tied one might have spared it.
proof fn Filter.explains_untied(self, reason: Reason, found: Match, reading: Str, offset: Int) {
  require @tied is some(tied) and tied.has_cause(found, reading, @banned, @judge)
  require @is_reason_for(reason, found, offset) and masking.are_in([reason], reading, offset)
  claim @has_cause(reason, reading, offset)

  finder = @tied else return
  reader = @banned.alphabet
  prove identical(@search(reason.entry, reading), @banned.search(found.word, reading))
  prove every inner: Match {
    if finder.is_cause(inner, found, reading, @banned, @judge) {
      @has_cause(reason, reading, offset)
    }
  } by {
    (first, last) = (reader.index(reading, inner.start), reader.index(reading, inner.end) - 1)
    reader.keeps_order(reading, reason.start - offset, inner.start)
    reader.keeps_order(reading, inner.end, reason.end - offset)
    if finder.allowed.excuse(inner, reading, reader) {
      @explains_exposed(inner, reading)
    } else {
      @explains_unexcused(inner, reading, finder.allowed, @banned)
    }

    prove @is_cause(reason.entry, reading, first, last)
  }
}

// Reasons stay right when those of tied entries are dropped, others with causes are added, and
// they're all joined.
proof fn Filter.joins_rightly(
  self,
  untied: [Reason],
  all: [Reason],
  joined: [Reason],
  reading: Str,
  offset: Int,
  around: Surroundings,
) {
  require @are_right_as_read(untied, reading, offset, reading.size, around)
  require masking.are_in(all, reading, offset) and masking.are_in(joined, reading, offset)
  require masking.are_joined(all, joined)
  require every reason in untied {
    if is_untied(@rules.banned_ties, reason.entry) { all.has(reason) }
  }

  require every reason in all {
    untied.has(reason) or @rules.may_be_by_edges(reason) or @has_cause(reason, reading, offset)
  }

  claim @are_right_as_read(joined, reading, offset, reading.size, around)

  unfold @are_right_as_read(untied, reading, offset, reading.size, around)
  prove every inner in all {
    every outer in joined {
      if inner.is_within(outer) {
        (from, to) = @span(inner, reading, offset)
        (start, end) = @span(outer, reading, offset)
        start <= from and to <= end
      }
    }
  } by {
    @banned.alphabet.keeps_order(reading, outer.start - offset, inner.start - offset)
    @banned.alphabet.keeps_order(reading, inner.end - offset, outer.end - offset)
  }
}

// A cut that's safe in a part of a text is safe in all of it, if that part starts at a safe cut.
proof fn Filter.moves_cut_as_read(self, reading: Str, start: Int, end: Int, cut: Int) {
  require reading.is_boundary(start) and reading.is_boundary(end) and start <= cut <= end
  require @is_safe_as_read(reading, start) and @is_safe_as_read(reading[start..end], cut - start)
  claim @is_safe_as_read(reading, cut)

  cutting.moves_cut(@banned.words, reading, start, end, cut, @banned.alphabet)
  cutting.moves_cut(@exceptions().words, reading, start, end, cut, @banned.alphabet)
}

// The lexicon of allowed words has each that excuses an entry.
proof fn Filter.lists_excuse(self, n: Int, reading: Str, first: Int, last: Int) {
  require 0 <= n < @entries.size and @is_excused(@entries[n], reading, first, last, :banned)
  claim any word, allowance in @exceptions().allowances {
    allowance.banned.has(Size(n))
      and @exceptions().words
        .search(word, @banned.alphabet.symbols(reading), @banned.alphabet)
        .has_match_around(first, last)
  }

  prove every index in 0..@allowed_list.spellings.size {
    identical(
      @search(@entries[n], @allowed_list.spellings[index]),
      @banned.search(n, @allowed_list.spellings[index]),
    ) and @allowed_list.has_allowance(@exceptions().allowances, index, @banned)
  }
}

proof fn Filter.lists_word(self, entry: Int, index: Int, kind: Kind) {
  require 0 <= entry < @rules.banned.size and 0 <= index < @allowed_list.spellings.size
  require @search_as(entry, @allowed_list.spellings[index], kind).has_match()
  claim @exceptions().words.words.has(@verbatim.words[index])

  @search_as(entry, @allowed_list.spellings[index], kind).loosens()
  prove @search(entry, @allowed_list.spellings[index]).has_match()
  prove @allowed_list.has_allowance(@exceptions().allowances, index, @banned)

  if @entries.find_where(each => each == entry) is some(n) {
    prove any allowance in @exceptions().allowances { allowance.word == @verbatim.words[index] }
  }
}

// What's excused between two safe cuts is excused in any part that has both.
proof fn Filter.excuses_in_part(
  self,
  entry: Int,
  reading: Str,
  start: Int,
  cut: Int,
  end: Int,
  first: Int,
  last: Int,
  kind: Kind,
) {
  spec low = @banned.alphabet.index(reading, start)

  require reading.is_boundary(start) and reading.is_boundary(end) and start <= cut <= end
  require @is_safe_as_read(reading, start)
    and (cut == reading.size or @is_safe_as_read(reading, cut))
  require low <= first <= last < @banned.alphabet.index(reading, cut)
  require 0 <= entry < @rules.banned.size and @is_excused(entry, reading, first, last, kind)

  claim @is_excused(entry, reading[start..end], first - low, last - low, kind)

  reader = @banned.alphabet
  (symbols, index, high) =
    (reader.symbols(reading), reader.index(reading, cut), reader.index(reading, end))
  reader.reads_part(reading, start, end)
  reader.keeps_order(reading, cut, end)
  unfold @is_safe_as_read(reading, start)
  prove every each, word in @verbatim.words {
    whole = Search { word, kind: :allowed, max_separators: 0, symbols, alphabet: reader }
    if @search_as(entry, @allowed_list.spellings[each], kind).has_match()
        and whole.has_match_around(first, last) {
      whole.part(low, high).has_match_around(first - low, last - low)
    }
  } by {
    search = Search { word, kind: :allowed, max_separators: 0, symbols, alphabet: reader }
    @lists_word(entry, each, kind)

    search.matches_in_part(low, high)
    prove every from in 0..first + 1 {
      every to in last..symbols.size {
        if search.is_match(from, to) {
          low <= from and to < index and search.part(low, high).is_match(from - low, to - low)
        }
      }
    } by {
      prove cut == reading.size or not @exceptions().words.is_crossed(symbols, from, index, reader)
    }
  }
}

// What's spared in a part of a text is spared in all of it.
proof fn Filter.spares_in_whole(self, reading: Str, start: Int, end: Int, first: Int, last: Int) {
  spec low = @banned.alphabet.index(reading, start)

  require reading.is_boundary(start) and reading.is_boundary(end) and start <= end
  require @is_spared(reading[start..end], first - low, last - low)

  claim @is_spared(reading, first, last)

  reader = @banned.alphabet
  reader.reads_part(reading, start, end)
  prove every word in @verbatim.words {
    whole = Search {
      word,
      kind: :allowed,
      max_separators: 0,
      symbols: reader.symbols(reading),
      alphabet: reader,
    }

    if whole.part(low, reader.index(reading, end)).has_match_around(first - low, last - low) {
      whole.has_match_around(first, last)
    }
  } by {
    Search {
      word,
      kind: :allowed,
      max_separators: 0,
      symbols: reader.symbols(reading),
      alphabet: reader,
    }.matches_in_part(low, reader.index(reading, end))
  }
}

// No match that starts before a safe cut ends after it.
proof fn Filter.ends_before_cut(self, reading: Str, cut: Int, entry: Int, first: Int, last: Int) {
  require @is_safe_as_read(reading, cut) and 0 <= entry < @rules.banned.size
  require @search(entry, reading).is_match(first, last)
    and first < @banned.alphabet.index(reading, cut)
  claim last < @banned.alphabet.index(reading, cut)

  unfold @is_safe_as_read(reading, cut)

  prove last < @banned.alphabet.index(reading, cut)
    or @search(entry, reading).crosses(first, @banned.alphabet.index(reading, cut))
  prove any n in 0..@entries.size { @entries[n] == entry }
}

// A cause between two safe cuts, in a part that has both, is one in the whole text.
proof fn Filter.causes_in_whole(
  self,
  entry: Int,
  reading: Str,
  start: Int,
  cut: Int,
  end: Int,
  first: Int,
  last: Int,
) {
  spec low = @banned.alphabet.index(reading, start)

  require reading.is_boundary(start) and reading.is_boundary(end) and start <= cut <= end
  require @is_safe_as_read(reading, start)
    and (cut == reading.size or @is_safe_as_read(reading, cut))
  require 0 <= first <= last and last + low < @banned.alphabet.index(reading, cut)
  require 0 <= entry < @rules.banned.size and @is_cause(entry, reading[start..end], first, last)

  claim @is_cause(entry, reading, first + low, last + low)

  (reader, part) = (@banned.alphabet, reading[start..end])
  high = reader.index(reading, end)
  reader.reads_part(reading, start, end)
  unfold @is_cause(entry, part, first, last)
  prove @search(entry, reading).is_shortest(first + low, last + low) by {
    @search(entry, reading).matches_in_part(low, high)
  }

  if not @is_excused(entry, reading, first + low, last + low, :banned) { return }
  @excuses_in_part(entry, reading, start, cut, end, first + low, last + low, :banned)
  prove every from in 0..first + 1 {
    every to in last..reader.symbols(part).size {
      if @is_unexcused(entry, part, from, to, :strict) {
        @is_unexcused(entry, reading, from + low, to + low, :strict)
      }
    }
  } by {
    prove @search_as(entry, reading, :strict).is_shortest(from + low, to + low) by {
      @search_as(entry, reading, :strict).matches_in_part(low, high)
    }

    @search_as(entry, reading, :strict).loosens()
    if cut < reading.size { @ends_before_cut(reading, cut, entry, from + low, to + low) }
    if @is_excused(entry, reading, from + low, to + low, :strict) {
      @excuses_in_part(entry, reading, start, cut, end, from + low, to + low, :strict)
    }
  }

  prove @is_exposed(entry, reading, first + low, last + low)
}

internal spec fn Filter.surround_part(
  self,
  inner: Surroundings,
  reading: Str,
  start: Int,
  end: Int,
  outer: Surroundings,
) -> Bool {
  not @rules.plain_numbers
    or numbers.surround_part(inner, reading, start, end, outer, @banned.alphabet)
}

// What's in a plain number in a part of a text is in one in all of it.
proof fn Filter.stays_in_number(
  self,
  reading: Str,
  start: Int,
  end: Int,
  first: Int,
  last: Int,
  inner: Surroundings,
  outer: Surroundings,
) {
  spec reader = @banned.alphabet
  spec low = reader.index(reading, start)

  require reading.is_boundary(start) and reading.is_boundary(end) and start <= end
  require numbers.surround_part(inner, reading, start, end, outer, reader)
  require @is_in_number(reading[start..end], first - low, last - low, inner)

  claim @is_in_number(reading, first, last, outer)

  part = reading[start..end]
  reader.reads_part(reading, start, end)
  prove every from in 0..part.size {
    every to in from..part.size + 1 {
      if numbers.is_in_plain_number(part, from, to, inner, reader) {
        numbers.is_in_plain_number(reading, start + from, start + to, outer, reader)
          and reader.index(reading, start + from) == reader.index(part, from) + low
          and reader.index(reading, start + to) == reader.index(part, to) + low
      }
    }
  } by {
    numbers.stays_in_number(reading, start, end, from, to, inner, outer, reader)
  }
}

// What needs no lookalike between two safe cuts needs none in any part that has both.
proof fn Filter.stays_literal(
  self,
  entry: Int,
  reading: Str,
  start: Int,
  cut: Int,
  end: Int,
  first: Int,
  last: Int,
) {
  spec reader = @banned.alphabet
  spec low = reader.index(reading, start)

  require reading.is_boundary(start) and reading.is_boundary(end) and start <= cut <= end
  require @is_safe_as_read(reading, start)
    and (cut == reading.size or @is_safe_as_read(reading, cut))
  require low <= first <= last < reader.index(reading, cut) and 0 <= entry < @rules.banned.size

  claim if @needs_no_lookalike(entry, reading, first, last) {
    @needs_no_lookalike(entry, reading[start..end], first - low, last - low)
  }

  (part, high) = (reading[start..end], reader.index(reading, end))
  reader.reads_part(reading, start, end)
  reader.keeps_order(reading, cut, end)
  prove every from in 0..reading.size {
    every to in from..reading.size + 1 {
      if reader.index(reading, from) <= first
          and last < reader.index(reading, to)
          and @is_literal_match(entry, reading, from, to) {
        @needs_no_lookalike(entry, part, first - low, last - low)
      }
    }
  } by {
    (outer_first, outer_last) = (reader.index(reading, from), reader.index(reading, to) - 1)
    if outer_first < low {
      @ends_before_cut(reading, start, entry, outer_first, outer_last)
    }

    if cut < reading.size {
      @ends_before_cut(reading, cut, entry, outer_first, outer_last)
    }

    reader.keeps_edges(reading, start, end, from, to)
    prove identical(@search(entry, reading).part(low, high), @search(entry, part))
    prove @search(entry, part).is_match(outer_first - low, outer_last - low) by {
      @search(entry, reading).matches_in_part(low, high)
    }

    prove @is_literal_match(entry, part, from - start, to - start)
  }
}

// Reasons that are right for the part `start..end`, up to a cut, can follow those for the text
// before that part.
proof fn Filter.appends_as_read(
  self,
  earlier: [Reason],
  added: [Reason],
  reading: Str,
  offset: Int,
  start: Int,
  cut: Int,
  end: Int,
  outer: Surroundings,
  inner: Surroundings,
) {
  require reading.is_boundary(start) and reading.is_boundary(end) and start <= cut <= end
  require @is_safe_as_read(reading, start)
    and (cut == reading.size or @is_safe_as_read(reading, cut))
  require @surround_part(inner, reading, start, end, outer)
  require @are_right_as_read(earlier, reading, offset, start, outer)
  require @are_right_as_read(added, reading[start..end], offset + start, cut - start, inner)
  require every reason in added { start <= reason.start - offset <= reason.end - offset <= cut }

  claim @are_right_as_read(earlier + added, reading, offset, cut, outer)

  (reader, part) = (@banned.alphabet, reading[start..end])
  (low, high) = (reader.index(reading, start), reader.index(reading, end))
  reader.reads_part(reading, start, end)
  reader.keeps_order(reading, cut, end)
  prove reader.index(part, cut - start) == reader.index(reading, cut) - low
  prove every reason in added {
    (from, to) = @span(reason, part, offset + start)
    @span(reason, reading, offset) == (from + low, to + low)
  }

  prove every reason in added {
    if not @rules.may_be_by_edges(reason) { @has_cause(reason, reading, offset) }
  } by {
    reader.keeps_order(reading, reason.end - offset, cut)
    (from, to) = @span(reason, part, offset + start)
    prove every first in from..to {
      every last in first..to {
        if @is_cause(reason.entry, part, first, last) {
          @is_cause(reason.entry, reading, first + low, last + low)
        }
      }
    } by {
      @causes_in_whole(reason.entry, reading, start, cut, end, first, last)
    }
  }

  prove every entry in 0..@rules.banned.size {
    every first in low..reader.index(reading, cut) {
      every last in first..reader.symbols(reading).size {
        if is_untied(@rules.banned_ties, entry)
            and @search(entry, reading).is_shortest(first, last) {
          @is_hidden(added, reading, offset, entry, first, last)
            or @is_spared(reading, first, last)
            or @may_pass_as_number(entry, reading, first, last, outer)
        }
      }
    }
  } by {
    if cut < reading.size { @ends_before_cut(reading, cut, entry, first, last) }
    prove identical(@search(entry, reading).part(low, high), @search(entry, part))
    @search(entry, reading).matches_in_part(low, high)
    if @is_spared(part, first - low, last - low) {
      @spares_in_whole(reading, start, end, first, last)
    } else if @may_pass_as_number(entry, part, first - low, last - low, inner) {
      @stays_in_number(reading, start, end, first, last, inner, outer)
      @stays_literal(entry, reading, start, cut, end, first, last)
    } else {
      prove @is_hidden(added, part, offset + start, entry, first - low, last - low)
    }
  }
}

// The lemmas above are about a text as it's read, and these are about one as it's typed.

// Whether they're right for a part of a message, and in order, so that its masks can be drawn.
spec fn Filter.are_reasons_for(
  self,
  reasons: [Reason],
  typed: Str,
  offset: Int,
  around: Surroundings,
) -> Bool {
  masking.are_in(reasons, typed, offset)
    and @rules.are_named_by(reasons)
    and @are_right_in(reasons, typed, offset, typed.size, around)
    and masking.are_ordered(reasons)
}

// Whether a part of a message is masked rightly. None means that it's shown as it was typed.
spec fn Filter.is_masked_rightly(
  self,
  masked: Masked?,
  typed: Str,
  offset: Int,
  around: Surroundings,
) -> Bool {
  shown = masked else Masked { text: typed }
  @rules.explain(shown, typed, offset)
    and @are_right_in(shown.reasons, typed, offset, typed.size, around)
}

spec fn Filter.is_read_as_typed(self, text: Str) -> Bool {
  claim if result { @reading(text) == text and @known_size(text) == text.size }

  not @banned.alphabet.has_flags or flags.has_nothing_to_label(text)
}

proof fn Filter.reads_part(self, text: Str, start: Int, end: Int) {
  require text.is_boundary(start) and text.is_boundary(end) and start <= end
  require not @splits_flag(text, start) and not @splits_flag(text, end)
  claim @reading(text[start..end]) == @reading(text)[start..end]

  if @banned.alphabet.has_flags { flags.labels_part(text, start, end) }
}

internal proof fn Filter.settles_none(self, text: Str, offset: Int, before: Before) {
  claim @are_settled([], text, offset, 0, before, before)
}

// What's known of a part that starts at a safe cut is read as it is in the whole text.
proof fn Filter.reads_known(self, text: Str, start: Int, end: Int) {
  spec known = start + @known_size(text[start..end])

  require text.is_boundary(start) and text.is_boundary(end) and start <= end
  require @is_safe_cut(text, start)

  claim known <= @known_size(text) and text.is_boundary(known)
  claim @reading(text)[start..known] == @reading(text[start..end])[..known - start]

  part = text[start..end]
  if @banned.alphabet.has_flags { flags.knows_part(text, start, end) }
  @reads_part(text, start, known)
  @reads_part(part, 0, known - start)
}

internal proof fn Filter.moves_cut(self, text: Str, start: Int, end: Int, cut: Int) {
  require text.is_boundary(start) and text.is_boundary(end) and start <= cut <= end
  require @is_safe_cut(text, start) and @is_safe_cut(text[start..end], cut - start)
  claim @is_safe_cut(text, cut)

  part = text[start..end]
  known = start + @known_size(part)
  if @banned.alphabet.has_flags { flags.cuts_part(text, start, end, cut) }
  @reads_known(text, start, end)
  whole = @reading(text)[..@known_size(text)]
  @moves_cut_as_read(whole, start, known, cut)
}

// What a cut comes after in the rest of a text is what it comes after in all of it.
internal proof fn Filter.moves_edge(
  self,
  text: Str,
  start: Int,
  cut: Int,
  at_start: Before,
  at_cut: Before,
) {
  require text.is_boundary(start) and start <= cut <= text.size and @is_safe_cut(text, start)
  require @comes_after(text, start, :gap, at_start)
  require @comes_after(text[start..text.size], cut - start, at_start, at_cut)
  claim @comes_after(text, cut, :gap, at_cut)

  if not @rules.plain_numbers { return }
  @reads_part(text, start, text.size)
  numbers.keeps_word_before(@reading(text), start, text.size, cut, at_start, :gap, @banned.alphabet)
}

internal proof fn Filter.appends(
  self,
  earlier: [Reason],
  added: [Reason],
  text: Str,
  offset: Int,
  start: Int,
  cut: Int,
  end: Int,
  before: Before,
  inner: Surroundings,
) {
  spec outer = Surroundings { before }

  require text.is_boundary(start) and text.is_boundary(end) and start <= cut <= end
  require @is_safe_cut(text, start) and (cut == text.size or @is_safe_cut(text, cut))
  require @surround_part(inner, @reading(text), start, end, outer)
  require not @splits_flag(text, end) and @are_right_in(earlier, text, offset, start, outer)
  require @are_right_in(added, text[start..end], offset + start, cut - start, inner)
  require every reason in added { start <= reason.start - offset <= reason.end - offset <= cut }

  claim @are_right_in(earlier + added, text, offset, cut, outer)

  reading = @reading(text)
  @reads_part(text, start, end)

  // Both cuts stay safe when a last, unfinished flag is read too.
  @moves_cut_as_read(reading, 0, @known_size(text), start)
  if cut < text.size { @moves_cut_as_read(reading, 0, @known_size(text), cut) }
  @appends_as_read(earlier, added, reading, offset, start, cut, end, outer, inner)
}

// Whether these are a cut's sides, as far as plain numbers need to know, if a letter follows the
// text.
spec fn Filter.are_sides(
  self,
  sides: Surroundings,
  reading: Str,
  cut: Int,
  before: Before,
) -> Bool {
  not @rules.plain_numbers
    or (numbers.without_apostrophe(sides.before)
        == numbers.word_before(reading, cut, before, @banned.alphabet)
      and sides.after == numbers.word_after(reading, cut, :word, @banned.alphabet))
}

// Those that are found in the part `start..end` serve for the whole text.
proof fn Filter.moves_sides(
  self,
  text: Str,
  start: Int,
  cut: Int,
  end: Int,
  before: Before,
  at_start: Before,
  sides: Surroundings,
) {
  spec known = @known_size(text[start..end])

  require text.is_boundary(start) and text.is_boundary(end) and start <= cut <= end
  require @is_safe_cut(text, start) and @comes_after(text, start, before, at_start)
  require cut - start <= known
    and @are_sides(sides, @reading(text[start..end])[..known], cut - start, at_start)

  claim @surround_part(sides, @reading(text), cut, cut, Surroundings { before })

  if not @rules.plain_numbers { return }
  @reads_known(text, start, end)
  numbers.keeps_word_before(
    @reading(text),
    start,
    start + known,
    cut,
    at_start,
    before,
    @banned.alphabet,
  )
  numbers.keeps_word_after(@reading(text), start, start + known, cut, :word, :gap, @banned.alphabet)
}

// If that cut is safe in the part `start..end`, the reasons stay right whatever follows.
proof fn Filter.stays_settled(
  self,
  earlier: [Reason],
  added: [Reason],
  text: Str,
  offset: Int,
  start: Int,
  cut: Int,
  end: Int,
  before: Before,
  at_start: Before,
  sides: Surroundings,
) {
  spec part = text[start..end]
  spec inner = Surroundings { ..sides, before: at_start }

  require text.is_boundary(start) and text.is_boundary(cut) and text.is_boundary(end)
  require start <= cut <= end and @is_safe_cut(part, cut - start)
  require @are_sides(sides, @reading(part)[..@known_size(part)], cut - start, at_start)
  require @are_final(earlier, text, offset, start, before, at_start)
  require @are_right_in(added, text[start..cut], offset + start, cut - start, inner)
  require masking.are_in(added, text[start..cut], offset + start)

  claim @are_final(earlier + added, text, offset, cut, before, sides.before)

  prove every longer: Text {
    if text.bytes.is_prefix_of(longer.bytes) {
      @are_settled(earlier + added, longer, offset, cut, before, sides.before)
    }
  } by {
    utf8.ends_at_boundary(longer, 0, text.size)
    @moves_cut(longer, start, end, cut)
    @moves_sides(longer, start, cut, end, before, at_start, sides)
    @appends(earlier, added, longer, offset, start, cut, cut, before, inner)
  }
}

proof fn Filter.starts_settled(self, text: Str, offset: Int, before: Before) {
  claim @are_final([], text, offset, 0, before, before)
}
