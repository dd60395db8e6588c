// Keeps a separator from excusing a banned word by standing for something else.
//
// If `*` stands for `a`, the shortest match in `a*ss` is `*ss`, which may be spared where `a*ss`
// wouldn't be. So when a match is spared, the text is judged again strictly, with each separator
// standing only for itself. Nothing is spared within a match that would then be hidden.

import ./allowed { Allowed }
import ./alphabet { Alphabet }
import ./edges { Edges }
import ./locate { Locator, Match, are_ordered }
import ./tracing

// The strict form of a locator, and the allowed words for the matches that it finds.
pub type Strict {
  pub readonly banned: Locator,
  pub readonly allowed: Allowed,
  is_loose: List<Bool>,
}
  claim @is_loose.size == @banned.alphabet.size

// Whether it can judge the matches of a locator, and read allowed words in the usual alphabet.
pub spec fn Strict.is_for(self, loose: Locator, usual: Alphabet) -> Bool {
  @banned.is_strict_form_of(loose) and @allowed.is_for(@banned, usual)
}

pub fn Strict.new(take banned: Locator, take words: Allowed) -> Strict {
  claim identical(result.banned, old banned) and identical(result.allowed, old words)

  Strict { is_loose: banned.alphabet.loose_symbols(), banned, allowed: words }
}

// A text is judged the same strictly, unless such a separator is in it or in an allowed entry that
// it matches.
pub fn Strict.may_differ(self, text: Str) -> Bool {
  claim never panics
  claim terminates

  var at = 0
  while at < text.size {
    (symbol, after) = @banned.alphabet.next(text, at)
    if @is_loose[symbol] { return true }
    at = after
  }

  false
}

// Whether a match is within a shortest strict one, which no untied allowed word excuses.
pub spec fn Strict.exposes(self, found: Match, text: Str) -> Bool {
  any outer: Match { found.is_within(outer) and @is_unexcused(outer, text) }
}

pub spec fn Strict.is_unexcused(self, found: Match, text: Str) -> Bool {
  reader = @banned.alphabet
  found.is_in(text)
    and @banned.search(found.word, text)
      .is_shortest(reader.index(text, found.start), reader.index(text, found.end) - 1)
    and not @allowed.excuse(found, text, reader)
}

// The shortest strict matches that keep to the edges. If those have a tie, only the words of the
// `loose` matches are looked for, which have to be ordered by word.
pub fn Strict.shortest(self, loose: [Match], text: Str, edges: Edges) -> List<Match> {
  proved require @banned.are_valid(loose, text)
  claim @banned.are_candidates(result, text, edges)
  claim never panics
  claim terminates

  if edges.tie == :untied { return @banned.shortest_matches(text) }
  var matches = List<Match>()
  for index, sample in loose {
    if index > 0 and loose[index - 1].word == sample.word { continue }
    matches.append(tracing.shortest_like(sample, edges, text, @banned))
  }

  matches.sort_by(found => (found.word, found.start))
  matches
}

// Adds to `hidden` those of `all` that lie within an `exposed` match. Each list is ordered by word,
// and then by start.
pub fn put_back(all: [Match], exposed: [Match], edit hidden: List<Match>) {
  claim are_ordered(hidden) and every found in old hidden { hidden.has(found) }
  claim every found in hidden {
    (old hidden).has(found) or (all.has(found) and any outer in exposed { found.is_within(outer) })
  }

  claim never panics
  claim terminates

  hidden.append(all.filter(found => is_within_one(found, exposed)))
  hidden.sort_by(found => (found.word, found.start))
  hidden.dedup()
}

// Of one word's shortest matches, the last to start is also the last to end.
fn is_within_one(found: Match, shortest: [Match]) -> Bool {
  claim if result {
    any outer in shortest { found.is_within(outer) }
  }

  claim never panics
  claim terminates

  after = shortest.partition_point(each => (each.word, each.start) <= (found.word, found.start))
  outer = shortest.get(after - 1) else return false
  outer.word == found.word and outer.start <= found.start and found.end <= outer.end
}
