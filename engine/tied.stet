// Finds the banned words that a tie bears on, which is their own or that of a word that spares
// them.
//
// A match that keeps its ties is also a match without them. So the locator says which words a text
// has, and only those are traced.

import ./allowances { Allowance }
import ./edges { Edges, Surroundings, Tie }
import ./exceptions { Exceptions }
import ./locate { Locator, Match }
import ./number_sparing { NumberSparer }
import ./sparing { Sparers }
import ./strict { Strict }
import ./tracing
import ./utf8

pub type Tied {
  // Each banned word's own tie.
  pub readonly ties: List<Tie>,

  // The words that have none, but are in an allowed word that does.
  spared_by_tied: Set<Size>,
  pub readonly untied_allowed: Exceptions,
  sparers: Sparers,
}

pub spec fn Tied.is_for(self, banned: Locator) -> Bool {
  @ties.size == banned.words.word_count
    and @untied_allowed.are_for(banned)
    and @sparers.are_for(banned.alphabet)
}

pub fn Tied.new(ties: [Tie], allowances: [Allowance], banned: Locator) -> Tied {
  proved require ties.size == banned.words.word_count
  claim result.is_for(banned) and result.ties == ties
  claim result.untied_allowed.allowances == allowances.filter(each => each.tie == :untied)

  in_tied = allowances.filter(each => each.tie != :untied).flat_map(each => each.banned)
  Tied {
    ties,
    spared_by_tied: Set.of(in_tied.filter(word => ties[word] == :untied)),
    untied_allowed: Exceptions.new(allowances.filter(each => each.tie == :untied), banned),
    sparers: Sparers.new(allowances, banned.alphabet),
  }
}

// Whether a match has a shortest one inside it, which no untied allowed word gets to excuse.
pub spec fn Tied.has_cause(
  self,
  found: Match,
  text: Str,
  banned: Locator,
  strictly: Strict?,
) -> Bool {
  any inner: Match { @is_cause(inner, found, text, banned, strictly) }
}

pub spec fn Tied.is_cause(
  self,
  inner: Match,
  found: Match,
  text: Str,
  banned: Locator,
  strictly: Strict?,
) -> Bool {
  (first, end) = (banned.alphabet.index(text, inner.start), banned.alphabet.index(text, inner.end))
  inner.is_within(found)
    and inner.is_in(text)
    and banned.search(inner.word, text).is_shortest(first, end - 1)
    and strict.is_blamed(inner, text, @untied_allowed, banned.alphabet, strictly)
}

// Returns what's to be hidden of those words, grown to whole characters of the text as it was
// typed.
pub fn Tied.find(
  self,
  text: Str,
  typed: Str,
  around: Surroundings,
  banned: Locator,
  numbers: NumberSparer?,
  strictly: Strict?,
) -> List<Match> {
  proved require @is_for(banned) and text.size == typed.size and utf8.lines_up(text, typed)
  proved require if numbers is some(sparer) { sparer.is_for(banned) }
  proved require if strictly is some(judge) { judge.is_for(banned, banned.alphabet) }
  claim banned.are_valid(result, text)
  claim every found in result {
    @ties[found.word] != :untied or @has_cause(found, text, banned, strictly)
  }

  claim never panics
  claim terminates

  all = banned.shortest_matches(text)
  if all.is_empty() { return [] }
  var hidden = @find_untied(all, text, typed, around, banned, numbers, strictly)
  for index, sample in all {
    edges = Edges { tie: @ties[sample.word], around }
    if edges.tie == :untied or (index > 0 and all[index - 1].word == sample.word) { continue }
    shortest = tracing.shortest_like(sample, edges, text, banned)
    var matches = @sparers.unspared(shortest, text, around, banned.alphabet)
    if numbers is some(sparer) {
      matches = sparer.unspared(matches, text, edges, banned.alphabet)
    }

    if strictly is some(judge) {
      judge.restore(shortest, text, edges, banned.alphabet, numbers, edit matches)
    }

    banned.stretch(text, typed, edit matches, edges)
    hidden.append(matches.map(found => Match { ..sample, start: found.start, end: found.end }))
  }

  hidden
}

// Does that for the words with no tie of their own, whose shortest matches are among `all`.
fn Tied.find_untied(
  self,
  all: [Match],
  text: Str,
  typed: Str,
  around: Surroundings,
  banned: Locator,
  numbers: NumberSparer?,
  strictly: Strict?,
) -> List<Match> {
  proved require @is_for(banned) and text.size == typed.size and utf8.lines_up(text, typed)
  proved require if numbers is some(sparer) { sparer.is_for(banned) }
  proved require if strictly is some(judge) { judge.is_for(banned, banned.alphabet) }
  proved require banned.are_valid(all, text)
    and banned.are_shortest(all, text)
    and locate.are_ordered(all)
  claim banned.are_valid(result, text)
    and every found in result { @has_cause(found, text, banned, strictly) }
  claim never panics
  claim terminates

  shortest = all.filter(found => @spared_by_tied.has(found.word))
  if shortest.is_empty() { return [] }
  var unexcused = copy shortest
  @untied_allowed.remove_excused(text, banned, edit unexcused)
  var matches = @sparers.unspared(unexcused, text, around, banned.alphabet)
  if numbers is some(sparer) {
    matches = sparer.unspared(matches, text, Edges { around }, banned.alphabet)
  }

  if strictly is some(judge) {
    judge.restore(shortest, text, Edges { around }, banned.alphabet, numbers, edit matches)
  }

  banned.stretch(text, typed, edit matches)
  matches
}
