// Keeps a separator from excusing a banned word by standing for something else.
//
// If `*` stands for `a`, the shortest match in `a*ss` is `*ss`, which may be spared where `a*ss`
// wouldn't be. So when a match is spared, the text is judged again strictly, with each separator
// standing only for itself. Nothing is spared within a match that would then be hidden.

import ./allowances { Allowance }
import ./alphabet { Alphabet }
import ./edges { Edges }
import ./exceptions { Exceptions }
import ./locate { Locator, Match, are_ordered }
import ./number_sparing { NumberSparer }
import ./sparing { Sparers }
import ./tracing

pub type Strict {
  pub readonly banned: Locator,
  pub readonly untied_allowed: Exceptions,
  sparers: Sparers,
  is_loose: List<Bool>,
}
  claim @is_loose.size == @banned.alphabet.size
  claim @untied_allowed.are_for(@banned)

// Whether it can judge the matches of a locator, and read allowed words in the usual alphabet.
pub spec fn Strict.is_for(self, loose: Locator, usual: Alphabet) -> Bool {
  @banned.is_strict_form_of(loose) and @reads_allowed_in(usual)
}

pub spec fn Strict.reads_allowed_in(self, usual: Alphabet) -> Bool { @sparers.are_for(usual) }

// The allowances are those that the strict locator finds. Untied matches are checked against the
// `untied` ones first.
pub fn Strict.new(
  take banned: Locator,
  allowances: [Allowance],
  untied: [Allowance],
  usual: Alphabet,
) -> Strict {
  claim identical(result.banned, old banned) and result.reads_allowed_in(usual)
  claim result.untied_allowed.allowances == untied

  Strict {
    untied_allowed: Exceptions.new(untied, banned),
    sparers: Sparers.new(allowances, usual),
    is_loose: banned.alphabet.loose_symbols(),
    banned,
  }
}

// A text is judged the same strictly, unless such a separator is in it or in an allowed entry that
// it matches.
pub fn Strict.may_differ(self, text: Str) -> Bool {
  claim never panics
  claim terminates

  var at = 0
  while at < text.size {
    (symbol, after) = @banned.alphabet.next(text, at)
    if @is_loose[symbol] { return true }
    at = after
  }

  false
}

// Whether these allowed words don't excuse a match, or are overruled.
pub spec fn is_blamed(
  found: Match,
  text: Str,
  allowed: Exceptions,
  alphabet: Alphabet,
  strictly: Strict?,
) -> Bool {
  not allowed.excuse(found, text, alphabet)
    or (strictly is some(judge) and judge.exposes(found, text))
}

// Whether a match is within a shortest strict one, which no untied allowed word excuses.
pub spec fn Strict.exposes(self, found: Match, text: Str) -> Bool {
  any outer: Match { found.is_within(outer) and @is_unexcused(outer, text) }
}

pub spec fn Strict.is_unexcused(self, found: Match, text: Str) -> Bool {
  reader = @banned.alphabet
  found.is_in(text)
    and @banned.search(found.word, text)
      .is_shortest(reader.index(text, found.start), reader.index(text, found.end) - 1)
    and not @untied_allowed.excuse(found, text, reader)
}

// Puts back the matches that mustn't be spared. `all` has the shortest that keep to the edges, and
// `kept` has those of them that weren't spared. Both are ordered by word, and then by start.
pub fn Strict.restore(
  self,
  all: [Match],
  text: Str,
  edges: Edges,
  usual: Alphabet,
  numbers: NumberSparer?,
  edit kept: List<Match>,
) {
  proved require @reads_allowed_in(usual) and @banned.are_valid(all, text) and are_ordered(kept)
  proved require if numbers is some(sparer) { sparer.is_for(@banned) }
  claim are_ordered(kept) and every found in old kept { kept.has(found) }
  claim every found in kept {
    (old kept).has(found) or (all.has(found) and (edges.tie != :untied or @exposes(found, text)))
  }

  claim never panics
  claim terminates

  if kept.size == all.size or not @may_differ(text) { return }
  shortest = if edges.tie == :untied { @unexcused(text) } else { @traced(all, text, edges) }
  var hidden = @sparers.unspared(shortest, text, edges.around, usual)
  if numbers is some(sparer) {
    hidden = sparer.unspared(hidden, text, edges, @banned.alphabet)
  }

  kept.append(all.filter(found => is_within_one(found, hidden)))
  kept.sort_by(found => (found.word, found.start))
  kept.dedup()
}

// The shortest strict matches that no untied allowed word excuses.
fn Strict.unexcused(self, text: Str) -> List<Match> {
  claim @banned.are_valid(result, text) and are_ordered(result)
  claim every found in result { @is_unexcused(found, text) }
  claim never panics
  claim terminates

  var matches = @banned.shortest_matches(text)
  if not matches.is_empty() { @untied_allowed.remove_excused(text, @banned, edit matches) }
  matches
}

// The shortest strict matches of the samples' words that keep to the edges.
fn Strict.traced(self, samples: [Match], text: Str, edges: Edges) -> List<Match> {
  proved require @banned.are_valid(samples, text)
  claim @banned.are_valid(result, text) and are_ordered(result)
  claim never panics
  claim terminates

  var matches = List<Match>()
  for index, sample in samples {
    if index > 0 and samples[index - 1].word == sample.word { continue }
    matches.append(tracing.shortest_like(sample, edges, text, @banned))
  }

  matches.sort_by(found => (found.word, found.start))
  matches
}

// Of one word's shortest matches, the last to start is also the last to end.
fn is_within_one(found: Match, shortest: [Match]) -> Bool {
  claim if result {
    any outer in shortest { found.is_within(outer) }
  }

  claim never panics
  claim terminates

  after = shortest.partition_point(each => (each.word, each.start) <= (found.word, found.start))
  outer = shortest.get(after - 1) else return false
  outer.word == found.word and outer.start <= found.start and found.end <= outer.end
}
