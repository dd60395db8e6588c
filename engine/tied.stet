// Finds the banned words that a tie bears on, which is their own or that of a word that spares
// them.
//
// A match that keeps its ties is also a match without them. So the locator says which words a text
// has, and only those are traced.

import ./edges { Edges, Surroundings, Tie }
import ./locate { Locator, Match }
import ./sparing { Allowance, Sparers }
import ./tracing
import ./utf8
import ./verbatim { Verbatim }

pub type Tied {
  // Each of those words, with its own tie.
  pub readonly ties: Map<Size, Tie>,
  sparers: Sparers,
  no_words: Verbatim,
}

pub spec fn Tied.is_for(self, banned: Locator) -> Bool {
  @sparers.are_for(banned.alphabet) and @no_words.is_for(banned.alphabet)
}

// `own_ties` has the tie of each of the locator's words. Returns none if no tie bears on any.
pub fn Tied.of(own_ties: [Tie], allowances: [Allowance], banned: Locator) -> Tied? {
  claim if result is some(tied) {
    tied.is_for(banned) and every word, _ in tied.ties {
      word < own_ties.size and (own_ties[word] != :untied or has_tied_sparer(word, allowances))
    }
  }

  spared_by_tied = Set.of(
    allowances.filter(allowance => allowance.tie != :untied).flat_map(allowance => allowance.banned)
  )

  var ties = Map<Size, Tie>()
  for word, tie in own_ties {
    if tie != :untied or spared_by_tied.has(word) { ties[word] = tie }
  }

  if ties.is_empty() { return none }
  Tied {
    ties,
    sparers: Sparers.new(allowances, banned.alphabet),
    no_words: Verbatim.new([], [], banned.alphabet),
  }
}

pub spec fn has_tied_sparer(word: Size, allowances: [Allowance]) -> Bool {
  any allowance in allowances { allowance.tie != :untied and allowance.banned.has(word) }
}

// Returns what's to be hidden of those words, grown to whole characters of the text as it was
// typed.
pub fn Tied.find(
  self,
  text: Str,
  typed: Str,
  around: Surroundings,
  banned: Locator,
) -> List<Match> {
  proved require @is_for(banned) and text.size == typed.size and utf8.lines_up(text, typed)
  claim banned.are_valid(result, text) and every found in result { @ties.has(found.word) }
  claim never panics
  claim terminates

  untied = banned.shortest_matches(text, @no_words)
  var hidden = List<Match>()
  for index, sample in untied {
    invariant banned.are_valid(hidden, text) and every found in hidden { @ties.has(found.word) }

    if index > 0 and untied[index - 1].word == sample.word { continue }
    tie = @ties.get(sample.word) else continue
    edges = Edges { tie, around }
    var matches =
      @sparers.unspared(shortest_like(sample, edges, text, banned), text, around, banned.alphabet)
    banned.stretch(text, typed, edit matches, edges)
    hidden.append(matches)
  }

  hidden
}

// The shortest matches of a sample's word that keep to the edges, in order.
fn shortest_like(sample: Match, edges: Edges, text: Str, banned: Locator) -> List<Match> {
  proved require sample.lane < banned.words.lanes.size
  claim banned.are_valid(result, text) and locate.are_ordered(result)
  claim every found in result { found.word == sample.word }
  claim never panics
  claim terminates

  lane = banned.words.lanes[sample.lane]
  first_bit = u64(1) << lane.first_letter(sample.last_bit)
  var matches = List<Match>(), at = text.size
  while at > 0 {
    invariant text.is_boundary(at) and banned.are_valid(matches, text)

    (symbol, start) = banned.alphabet.previous(text, at)
    at = start
    if lane.letters[symbol] & first_bit != 0 and edges.may_start(text, start, banned.alphabet) {
      tracing.add_shortest(banned, sample.lane, first_bit, edges, text, start, edit matches)
    }
  }

  matches.sort_by(found => (found.word, found.start))
  matches
}
