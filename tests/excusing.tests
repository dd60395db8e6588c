// A separator never excuses a banned word by standing for something else.

import random
import wordmask { Filter, Rules }
import ./chunks { expect_masked, expect_unchanged }
import ./comparing { expect_agreement }
import ./plain { england, scotland }
import ./worlds

fn starred() -> Rules {
  Rules { banned: ["ass"], allowed: ["*ss"], lookalikes: [('*', "aeiou")] }
}

fn dashed() -> Rules {
  Rules { banned: ["ass"], lookalikes: [('4', "a"), ('5', "s"), ('-', "s")], plain_numbers: true }
}

test "an allowed word doesn't spare a shorter match that a separator makes" {
  expect_masked(starred(), "a*ss", "####", [(0, 4)])
  expect_masked(starred(), "dumba*sshole", "dumb####hole", [(4, 8)])
  expect_masked(starred(), "a.*ss", "a.###", [(2, 5)])
  expect_unchanged(starred(), each("*ss", "kiss my *ss"))
}

test "nor does a plain number" {
  expect_masked(Rules { ..dashed(), plain_numbers: each(false, true) }, "4-5.s", "###.s", [(0, 3)])
  expect_unchanged(dashed(), each("won 4-5", "4-5.5"))
}

test "that goes for tied and spaced matches" {
  expect_masked(Rules { ..starred(), banned_ties: [:whole_word] }, "a.*ss", "a.###", [(2, 5)])
  expect_masked(Rules { ..starred(), allowed_ties: [:whole_word] }, "a.*ss", "a.###", [(2, 5)])
  expect_masked(Rules { ..starred(), spaced_words: true }, "a *ss", "a ###", [(2, 5)])
}

test "a separator in an allowed entry doesn't excuse one either" {
  rules = Rules { banned: ["ass"], allowed: ["a*s"], lookalikes: [('*', "s"), ('x', "s*")] }
  expect_masked(rules, "a*s a*ss", "a*s ####", [(4, 8)])
  expect_masked(rules, "axs", "###", [(0, 3)])
}

test "all separators stand for themselves at once" {
  rules = Rules { banned: ["ass"], allowed: ["-ss"], lookalikes: [('*', "a"), ('-', "a")] }
  expect_masked(rules, "a-ss", "####", [(0, 4)])
  expect_unchanged(rules, each("-ss", "*-ss"))
}

test "ties, spaced words, plain numbers and flags all work beside that rule" {
  rules = Rules {
    banned: ["ass", england, "fuck"],
    banned_ties: [:whole_word],
    allowed: ["*ss"],
    lookalikes: [('*', "aeiou"), ('4', "a"), ('5', "s")],
    spaced_words: true,
    plain_numbers: true,
  }

  message = "455 a55 *ss a.*ss f u c k {scotland}{england}"
  shown = "455 ### *ss a.### ####### {scotland}#"
  expect_masked(rules, message, shown, [(4, 7), (14, 17), (18, 25), (54, 82)])
  expect Filter.new(rules).mask(message).reasons.map(reason => reason.entry) == [0, 0, 2, 1]
}

test "a stream waits to see whether the longer match is in the number too" {
  expect_unchanged(dashed(), "4-5.52222")
  expect_masked(dashed(), "4-5.52222x", "###.52222x", [(0, 3)])
}

test "any word that's hidden is still masked once separators stand for letters" (seed: u64) {
  var rng = random.new(seed)
  rules = worlds.censored_rules(edit rng)
  lookalikes = rules.lookalikes.filter(((symbol, _)) => not rules.separators.chars.has(symbol))
  (filter, without) = (Filter.new(rules), Filter.new(Rules { ..rules, lookalikes }))
  for _ in 0..40 {
    message = worlds.censored_message(edit rng)
    reasons = filter.mask(message).reasons
    for was in without.mask(message).reasons {
      expect reasons.any(
        now => now.entry == was.entry and now.start < was.end and was.start < now.end
      )
    }
  }
}

test "under such rules, the filter agrees with the plain version, whole and in chunks" (seed: u64) {
  var rng = random.new(seed)
  var rules = worlds.censored_rules(edit rng)
  if rng.below(3) == 0 { rules.lookalikes.push((' ', "b")) }
  filter = Filter.new(rules)
  for _ in 0..20 {
    message = worlds.censored_message(edit rng)
    expect_agreement(rules, filter, message, [1, 2 + rng.below(6)])
  }
}

// Each of these would run out of time if a text were judged again for each match that's spared.
test "long runs of spared matches take linear time" {
  n = 50_000
  rules = Rules { ..starred(), banned_ties: [each(:untied, :start)], spaced_words: true }
  filter = Filter.new(Rules { ..rules, mask: '#' })
  expect filter.mask("*ss.".repeat(n)).reasons.is_empty()
  expect filter.mask("a.*ss*".repeat(n)).text == "a.###*".repeat(n)
  expect Filter.new(dashed()).mask("4-5-".repeat(n) + "s").reasons.size == 1
}
