import random
import wordmask { Filter, Rules }
import /bench/chat
import ./chunks { expect_masked, expect_unchanged, streamed }
import ./comparing { expect_agreement }
import ./plain
import ./worlds

fn spaced(banned: List<Text>) -> Rules { Rules { banned, spaced_words: true } }

test "a space counts as a separator in a whole word" {
  rules = spaced(["fuck"])
  expect_masked(rules, "oh f u c k off", "oh ####### off", [(3, 10)])
  expect_masked(rules, "f. u. c. k.", "##########.", [(0, 10)])
  expect_masked(rules, "fu\u{a0}ck", "#####", [(0, 6)])
  expect_masked(rules, "fuck fucker", "#### ####er", [(0, 4), (5, 9)])
  expect_unchanged(rules, each("fu cking", "fu\nck", "fu    ck"))
  expect_unchanged(Rules { banned: ["fuck"] }, "f u c k")
}

test "a spaced match doesn't start inside a word, or just after its apostrophe" {
  rules = spaced(["shit", "tit"])
  expect_unchanged(rules, each("this hit", "get it", "he's hit", "isn’t it"))
  expect_masked(rules, "'s h i t'", "'#######'", [(1, 8)])
  expect_masked(rules, "s sh it t", "s ##### t", [(2, 7)])
}

test "it may start after any other punctuation, even a mark that looks like an apostrophe" {
  rules = spaced(["shit"])
  expect_masked(rules, "it\u{b4}s hit", "it\u{b4}#####", [(4, 9)])
  expect_masked(rules, "U.S. hit", "U.######", [(2, 8)])
  expect_masked(rules, "s.s.h.i.t.t", "s.#######.t", [(2, 9)])
}

test "a phrase may be run together or dotted" {
  rules = spaced(["kill yourself"])
  expect_masked(rules, "killyourself", "############", [(0, 12)])
  expect_masked(rules, "kill.yourself", "#############", [(0, 13)])
  for message in ["killyourself", "kill.yourself"] {
    expect Filter.new(rules).mask(message).reasons[0].word == "kill yourself"
  }

  expect_unchanged(rules, "upskill.yourself")
  expect_masked(rules, "upskill yourself", "ups#############", [(3, 16)])
  expect_unchanged(Rules { ..rules, banned_ties: [:start] }, "upskill yourself")
}

test "an allowed entry spares a spaced match in its spelling, but takes no inserted spaces" {
  rules = Rules {
    ..spaced(["penis", "hell"]),
    banned_ties: [:whole_word, :whole_word],
    allowed: ["pen is", "hello"],
  }

  expect_unchanged(rules, "my pen is red")
  expect_masked(rules, "pe nis", "######", [(0, 6)])
  expect_masked(rules, "h e l l o", "####### o", [(0, 7)])
}

test "a stream waits for the rest of such an entry" {
  expect_unchanged(Rules { ..spaced(["penis"]), allowed: ["my pen is red"] }, "my pen is red")
}

test "one that has a word only as a spaced match doesn't spare its other matches" {
  rules = Rules { banned: ["ass"], allowed: ["as soon"], spaced_words: each(false, true) }
  expect_masked(
    Rules { ..rules, banned_ties: [each(:untied, :whole_word)] },
    "ass soon",
    "### soon",
    [(0, 3)],
  )
}

test "an innocent price can read as a spaced word" {
  rules = Rules { ..spaced(["ass"]), lookalikes: [('$', "s"), ('5', "s")] }
  expect_masked(rules, "a $5 skin", "#### skin", [(0, 4)])
}

test "a spaced match and another that share a character make one reason" {
  expect_masked(spaced(["tit"]), "pet.i.t i t", "pe#########", [(2, 11)])
}

test "a long message of spaced words needs little room" {
  filter = Filter.new(spaced(["tit", "fuck", "k z"]))
  message = each("it ", "f u c k ", "f u c ", " ", "isn't it ").repeat(500)
  expect streamed(filter, message, 7, max_held: 12) == filter.mask(message)
}

test "a spaced word is found wherever a piece of a long message ends in it" {
  before = "z".repeat(1000 + each(0..30))
  expect Filter.new(spaced(["shit"])).mask("{before}'s hit, s h i t z").text
    == "{before}'s hit, ******* z"
}

test "with spaced words, the filter agrees with the plain version, whole and in chunks" (
  seed: u64,
) {
  var rng = random.new(seed)
  rules = worlds.spaced_rules(edit rng)
  filter = Filter.new(rules)
  for parts in 1..=4 {
    message = worlds.message_in_words(edit rng, rules, parts)
    expect_agreement(rules, filter, message, [1, 2 + rng.below(12)])
  }
}

test "they agree on lists that fill many lanes" {
  var rng = random.new(each(1, 2, 3))
  untied = Rules { ..worlds.rules(edit rng, 100, min_size: 5), spaced_words: true }
  rules = worlds.with_ties(edit rng, untied)
  message = worlds.message_in_words(edit rng, rules, 12)
  (filter, expected) = (Filter.new(rules), plain.mask(rules, message))
  expect not expected.reasons.is_empty() and filter.mask(message) == expected
  expect streamed(filter, message, 1) == expected
}

test "they agree on a message of several pieces" {
  var rng = random.new(each(0..4))
  rules = worlds.spaced_rules(edit rng)
  message = worlds.message_in_words(edit rng, rules, 400).first_bytes(2100)
  expect message.size > 2048 and Filter.new(rules).mask(message) == plain.mask(rules, message)
}

test "they agree on the benchmark's chat" {
  var rng = random.new(1)
  untied = Rules { ..chat.rules(edit rng, 20), spaced_words: true }
  rules = worlds.with_ties(edit rng, untied)
  filter = Filter.new(rules)
  for message in chat.messages(edit rng, rules, 60) {
    expect filter.mask(message) == plain.mask(rules, message)
  }
}

// The rest don't depend on the plain version being right.

test "turning on spaced words never shows anything that was hidden" (seed: u64) {
  var rng = random.new(seed)
  rules = worlds.spaced_rules(edit rng)
  message = worlds.message_in_words(edit rng, rules, 20)
  reasons = Filter.new(rules).mask(message).reasons
  for hidden in Filter.new(Rules { ..rules, spaced_words: false }).mask(message).reasons {
    expect reasons.any(reason => {
      reason.entry == hidden.entry and reason.start <= hidden.start and hidden.end <= reason.end
    })
  }
}

// Each of these would run out of time if a run were read again from each word in it.
test "long runs of spaced letters take linear time" {
  n = 50_000
  filter = Filter.new(Rules { ..spaced(["fuck", "aa", "bb"]), allowed: ["b b"] })
  expect filter.mask("f ".repeat(n) + "uck").text == "f ".repeat(n - 1) + "*****"
  expect filter.mask("f " + "u ".repeat(n) + "ck").text == "*".repeat(2 * n + 4)
  expect filter.mask("fuc" + " k".repeat(n)).text == "*****" + " k".repeat(n - 1)
  expect filter.mask("a ".repeat(n)).reasons.size == 1
  expect filter.mask("b ".repeat(n)).reasons.is_empty()
}
