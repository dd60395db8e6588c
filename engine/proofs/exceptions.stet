part of exceptions

proof fn Exceptions.leave_both(
  self,
  earlier: [Match],
  group: [Match],
  all: [Match],
  from: Int,
  to: Int,
  text: Str,
  alphabet: Alphabet,
) {
  require 0 <= from <= to <= all.size and are_ordered(all)
  require @leave(earlier, all[..from], text, alphabet)
    and @leave(group, all[from..to], text, alphabet)
  claim @leave(earlier + group, all[..to], text, alphabet)

  prove every a in earlier {
    every b in group { (a.word, a.start) <= (b.word, b.start) }
  }

  prove every found in all[..to] { all[..from].has(found) or all[from..to].has(found) }
}

proof fn Exceptions.span_less(
  self,
  start: Int,
  end: Int,
  later: Int,
  earlier: Int,
  text: Str,
  alphabet: Alphabet,
) {
  require 0 <= start <= later <= text.size and 0 <= earlier <= end <= text.size
  claim if @span(start, end, text, alphabet) { @span(later, earlier, text, alphabet) }

  alphabet.keeps_order(text, start, later)
  alphabet.keeps_order(text, earlier, end)
}
