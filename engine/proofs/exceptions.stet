part of exceptions

proof fn Exceptions.leave_both(
  self,
  earlier: [Match],
  group: [Match],
  all: [Match],
  from: Int,
  to: Int,
  text: Str,
  alphabet: Alphabet,
) {
  require 0 <= from <= to <= all.size and are_ordered(all)
  require @leave(earlier, all[..from], text, alphabet)
    and @leave(group, all[from..to], text, alphabet)
  claim @leave(earlier + group, all[..to], text, alphabet)

  prove every a in earlier {
    every b in group { (a.word, a.start) <= (b.word, b.start) }
  }

  prove every found in all[..to] { all[..from].has(found) or all[from..to].has(found) }
}

proof fn Exceptions.span_less(
  self,
  start: Int,
  end: Int,
  later: Int,
  earlier: Int,
  text: Str,
  alphabet: Alphabet,
) {
  require 0 <= start <= later <= text.size and 0 <= earlier <= end <= text.size
  claim if @span(start, end, text, alphabet) { @span(later, earlier, text, alphabet) }

  alphabet.keeps_order(text, start, later)
  alphabet.keeps_order(text, earlier, end)
}

// Whether none of a lane's selected words is around a match.
spec fn is_uncovered(found: Match, run: Run, selected: u64, text: Str) -> Bool {
  (first, last) = (run.alphabet.index(text, found.start), run.alphabet.index(text, found.end) - 1)
  every word in 0..64 {
    not (covering.is_selected(run, selected, word)
      and run.search(word).has_match_around(first, last))
  }
}

// Whether it has just the partial matches at its place, and hasn't gone past the symbol at `start`.
spec fn Sweep.is_at(self, start: Int, run: Run, selected: u64, text: Str) -> Bool {
  (first, place) = (run.alphabet.index(text, start), run.alphabet.index(text, @at) - 1)
  text.is_boundary(@at)
    and text.is_boundary(@reach)
    and place <= first
    and run.are_real(@live, 0, first, place)
    and covering.has_all_reached(run, selected, @live, place)
}

spec fn Sweep.has_reach(self, run: Run, selected: u64, text: Str) -> Bool {
  not reaches_past(
    run,
    selected,
    @live,
    run.alphabet.index(text, @at) - 1,
    run.alphabet.index(text, @reach),
  )
}

proof fn Sweep.begins(self, run: Run, selected: u64, text: Str) {
  require covering.is_plain(run) and self == Sweep {}
  claim @is_at(0, run, selected, text) and @has_reach(run, selected, text)

  run.alphabet.keeps_order(text, 0, 0)
  covering.reaches_none(run, selected, -1)
}

proof fn Sweep.moves_on(self, start: Int, later: Int, run: Run, selected: u64, text: Str) {
  require @is_at(start, run, selected, text) and 0 <= start <= later <= text.size
  claim @is_at(later, run, selected, text)

  run.alphabet.keeps_order(text, start, later)
  (first, higher) = (run.alphabet.index(text, start), run.alphabet.index(text, later))
  run.fewer_are_real(@live, @live, 0, first, higher, run.alphabet.index(text, @at) - 1)
}

proof fn Sweep.stops_short_of(self, found: Match, run: Run, selected: u64, text: Str) {
  spec first = run.alphabet.index(text, found.start)
  spec last = run.alphabet.index(text, found.end) - 1

  require covering.is_plain(run)
    and @is_at(found.start, run, selected, text)
    and @has_reach(run, selected, text)
  require run.alphabet.index(text, @at) == first + 1 and first <= last
  require @reach < found.end and run.alphabet.ends_symbol(text, found.end)

  claim is_uncovered(found, run, selected, text)

  unfold run.alphabet.ends_symbol(text, found.end)
  covering.covers_none(run, selected, @live, first, last, run.alphabet.index(text, @reach))
}

// Whether `fresh` reaches past each limit from `lowest` on that `live` did.
spec fn loses_none(
  run: Run,
  selected: u64,
  live: u64,
  first: Int,
  fresh: u64,
  at: Int,
  lowest: Int,
) -> Bool {
  every limit in lowest..run.symbols.size + 1 {
    if reaches_past(run, selected, live, first, limit) {
      reaches_past(run, selected, fresh, at, limit)
    }
  }
}

proof fn starts_fresh(run: Run, selected: u64, live: u64, known: u64, at: Int, lowest: Int) {
  require not reaches_past(run, selected, known, at, lowest)
  claim loses_none(run, selected, live, at, live & selected & ~known, at, lowest)

  prove every limit in lowest..run.symbols.size + 1 {
    if reaches_past(run, selected, live, at, limit) {
      reaches_past(run, selected, live & selected & ~known, at, limit)
    }
  } by {
    covering.raises_limit(run, selected, known, at, lowest, limit)
    covering.drops_known(run, selected, live, known, live & selected & ~known, at, limit)
  }
}

proof fn stays_fresh(
  run: Run,
  selected: u64,
  live: u64,
  first: Int,
  fresh: u64,
  known: u64,
  at: Int,
  lowest: Int,
) {
  require covering.is_plain(run) and run.symbol(at) < run.lane.letters.size
  require loses_none(run, selected, live, first, fresh, at - 1, lowest)
  require not reaches_past(run, selected, known, at, lowest)
    and (at <= lowest or fresh & run.lane.last_bits == 0)

  spec followed = run.lane.follow(fresh, run.symbol(at))

  claim loses_none(run, selected, live, first, followed & ~known, at, lowest)

  prove every limit in lowest..run.symbols.size + 1 {
    if reaches_past(run, selected, fresh, at - 1, limit) {
      reaches_past(run, selected, followed & ~known, at, limit)
    }
  } by {
    covering.follows(run, selected, fresh, at, limit)
    covering.raises_limit(run, selected, known, at, lowest, limit)
    covering.drops_known(run, selected, followed, known, followed & ~known, at, limit)
  }
}
