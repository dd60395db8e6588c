// The allowed words, ready to spare one kind of match.

import ./allowances { Allowance, AllowedList }
import ./alphabet { Alphabet }
import ./edges { Edges }
import ./exceptions { Exceptions }
import ./locate { Locator, Match, are_ordered }
import ./sparing { Sparers }

// The `exceptions` are quick and proved, but disregard ties, and can only be given untied matches.
// The `sparers` are slower and only tested, but keep to ties, and can be given any match.
pub data Allowed { exceptions: Exceptions? = none, sparers: Sparers? = none }

// The sparers alone would give the same answers. The untied words are exceptions too, so that it's
// proved that they spare, and the sparers are left with fewer matches.
pub fn Allowed.keeping_ties(allowances: [Allowance], banned: Locator) -> Allowed {
  claim result.is_for(banned, banned.alphabet)
  claim result.has_just_untied(allowances)

  Allowed {
    exceptions: Exceptions.new(allowances.filter(each => each.tie == :untied), banned),
    sparers: Sparers.new(allowances, banned.alphabet),
  }
}

// Whether it can spare a locator's matches. The sparers read a text in the `usual` alphabet, even
// for spaced matches, since an allowed word takes no inserted spaces.
pub spec fn Allowed.is_for(self, banned: Locator, usual: Alphabet) -> Bool {
  (if @exceptions is some(quick) { quick.are_for(banned) } else { true })
    and if @sparers is some(sparers) { sparers.are_for(usual) } else { true }
}

// Whether the exceptions are made from the untied ones of these allowances.
pub spec fn Allowed.has_just_untied(self, allowances: [Allowance]) -> Bool {
  @exceptions is some(quick) and quick.allowances == allowances.filter(each => each.tie == :untied)
}

// Whether the exceptions have each untied entry of a list, with all the words that it spares.
pub spec fn Allowed.has_untied(self, list: AllowedList, banned: Locator) -> Bool {
  @exceptions is some(quick) and list.has_untied(quick.allowances, banned)
}

// Whether the exceptions have a word around a match, and whether that's one that excuses it.
pub spec fn Allowed.cover(self, found: Match, text: Str, alphabet: Alphabet) -> Bool {
  @exceptions is some(quick) and quick.cover(found, text, alphabet)
}

pub spec fn Allowed.excuse(self, found: Match, text: Str, alphabet: Alphabet) -> Bool {
  @exceptions is some(quick) and quick.excuse(found, text, alphabet)
}

// Removes each match that's wholly inside an allowed word that spares it.
pub inline fn Allowed.remove_spared(
  self,
  text: Str,
  edges: Edges,
  banned: Locator,
  usual: Alphabet,
  edit matches: List<Match>,
) {
  proved require @is_for(banned, usual) and banned.are_candidates(matches, text, edges)
  claim are_ordered(matches) and every found in matches { (old matches).has(found) }
  claim if edges.tie == :untied {
    every found in matches { not @excuse(found, text, banned.alphabet) }
  }

  claim if @sparers is none {
    every found in old matches { matches.has(found) or @cover(found, text, banned.alphabet) }
  }

  claim never panics
  claim terminates

  if matches.is_empty() { return }
  if edges.tie == :untied and @exceptions is some(quick) {
    quick.remove_excused(text, banned, edit matches)
  }

  if @sparers is some(sparers) {
    sparers.remove_spared(text, edges.around, usual, edit matches)
  }
}
