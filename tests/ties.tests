import random
import wordmask { Filter, Reason, Rules, Stream, Tie }
import ./chunks { expect_masked, expect_unchanged, streamed }
import ./comparing { expect_agreement }
import ./plain
import ./worlds

fn whole_words(banned: List<Text>) -> Rules {
  Rules { banned, banned_ties: List.filled(banned.size, Tie.whole_word) }
}

test "a whole word is hidden where it stands as a word, however it's disguised" {
  rules = whole_words(["hell"])
  expect_masked(rules, "hell", "####", [(0, 4)])
  expect_masked(rules, "Michelle, go to hell's gate", "Michelle, go to ####'s gate", [(16, 20)])
  expect_masked(rules, "x_hhe.lll_x", "x_#######_x", [(2, 9)])
}

test "it's never hidden inside a longer word" {
  message = each("hello", "shell", "hellllo", "hell2", "éhell", "hell\u{200b}o", "s\u{200b}hell")
  expect_unchanged(whole_words(["hell"]), message)
}

test "an edge is judged as it's typed, whatever it may stand for" {
  rules = Rules {
    ..whole_words(["hell", "kill", "ass"]),
    allowed: ["shell"],
    lookalikes: [('!', "i"), ('1', "il"), ('$', "s")],
  }

  expect_masked(rules, "hell!", "####!", [(0, 4)])
  expect_masked(rules, "k111ill", "#######", [(0, 7)])
  expect_masked(rules, "a$$$", "####", [(0, 4)])
  expect_masked(rules, "ass$et", "###$et", [(0, 3)])
  expect_unchanged(rules, each("$hell", "a$$et", "k111ills"))
}

test "an entry may be tied to just one edge" {
  rules = Rules { banned: ["cum", "ass"], banned_ties: [:start, :end] }
  expect_masked(rules, "cumming cucumber", "####ing cucumber", [(0, 4)])
  expect_masked(rules, "dumbass assassin", "dumb### assassin", [(4, 7)])
  expect Filter.new(rules).mask("dumbass assassin").reasons
    == [Reason { entry: 1, word: "ass", start: 4, end: 7 }]
}

test "a tied allowed entry spares only where it keeps its ties" {
  rules = Rules { banned: ["ass"], allowed: ["bass", "pass"], allowed_ties: [:start, :whole_word] }
  expect_unchanged(rules, each("bassist", "pass!"))
  expect_masked(rules, "dumbass", "dumb###", [(4, 7)])
  expect_masked(rules, "passhole", "p###hole", [(1, 4)])
}

test "ties don't suit a language that's written without spaces" {
  expect_masked(whole_words(["笨蛋"]), "笨蛋！", "##！", [(0, 6)])
  expect_unchanged(whole_words(["笨蛋"]), "你是笨蛋吗")
}

test "an ignored character makes no edge, and one that reverses the text isn't obeyed" {
  rules = Rules { banned: ["hell", "fuck"], banned_ties: [:whole_word] }
  expect_unchanged(rules, each("go to\u{3164}hell", "\u{202e}kcuf"))
  expect_masked(rules, "go to \u{3164}hell", "go to \u{3164}####", [(9, 13)])
}

test "a short entry needs a tie, or punctuation joins innocent words into it" {
  expect_masked(Rules { banned: ["ass"] }, "it was...so good", "it w######o good", [(4, 10)])
  expect_unchanged(whole_words(["ass"]), "it was...so good")
}

test "an entry past the last tie has none, and a tie past the last entry ties nothing" {
  rules = Rules { banned: ["hell", "ass"], banned_ties: [:whole_word], allowed_ties: [:end] }
  expect_masked(rules, "shell class", "shell cl###", [(8, 11)])
}

test "an entry may be listed twice, with different ties" {
  rules = Rules { banned: ["ass", "ass"], banned_ties: [:start, :end] }
  expect_masked(rules, "asset basses bass", "###et basses b###", [(0, 3), (14, 17)])
}

test "a code point that could be taken for half of a flag is looked past like any invisible one" {
  rules = whole_words(["hell", "🇦🇦"])
  expect_unchanged(rules, each("s\u{e0226}hell", "hell\u{e0226}o"))
}

test "an edge is the same wherever a piece of a long message ends" {
  before = "z".repeat(1000 + each(0..30))
  expect Filter.new(whole_words(["hell"])).mask("{before}hell hello hell z").text
    == "{before}hell hello **** z"
}

test "a stream remembers an edge without holding what came before" {
  filter = Filter.new(whole_words(["hell"]))
  message = each("s", " ") + "\u{200b}".repeat(500) + "hell"
  expect streamed(filter, message, 1, max_held: 8) == filter.mask(message)
}

test "a push that fails leaves the edge as it was" {
  filter = Filter.new(whole_words(["hell"]))
  var stream = Stream.new(max_held: 4)
  expect stream.push(filter, "she").text == "s"
  expect stream.push(filter, " heeee") fails :too_much_undecided(4)
  expect stream.push(filter, "ll ").text == "hell"
}

test "with ties, the filter agrees with the plain version, whole and in chunks" (seed: u64) {
  var rng = random.new(seed)
  untied = worlds.any_rules(edit rng)
  rules = worlds.with_ties(edit rng, untied)
  filter = Filter.new(rules)
  for parts in 1..=4 {
    message = worlds.message_in_words(edit rng, rules, parts)
    expect_agreement(rules, filter, message, [1, 2 + rng.below(12)])
  }
}

// The rest don't depend on the plain version being right.

test "any whole word is hidden between any edges, and never beside a letter" (seed: u64) {
  var rng = random.new(seed)
  made = worlds.rules(edit rng, 1, alphabet: ["a", "b", "c"])
  rules = Rules { ..whole_words(made.banned), lookalikes: made.lookalikes }
  filter = Filter.new(rules)
  typed = worlds.stretched(edit rng, rules, rules.banned[0])
  for edge in ["", " ", "_", "\n", "🖕", "\u{200b},"] {
    expect filter.mask("{edge}{typed}{edge}").text == "{edge}{"*".repeat(typed.size)}{edge}"
  }

  in_letters = typed.replace(".", "").replace("!", "")
  for longer in [
    "z{in_letters}",
    "{in_letters}9",
    "я\u{200b}{in_letters}",
    "{in_letters}\u{301}z",
  ] {
    expect filter.mask(longer).text == longer
  }
}

// Each of these would run out of time if a run were read again from each edge in it.
test "long runs of edges take linear time" {
  n = 50_000
  filter = Filter.new(Rules {
    ..whole_words(["ass", "sob"]),
    allowed: ["sass"],
    allowed_ties: [:whole_word],
    lookalikes: [('$', "s"), ('@', "as")],
  })

  for (repeated, last) in [("$", "obx"), ("s.", "obx"), ("@", ""), ("\u{200b}", "sass")] {
    expect filter.mask(repeated.repeat(n) + last).reasons.is_empty()
  }

  expect filter.mask("$".repeat(n) + "ob").text == "*".repeat(n + 2)
  expect filter.mask("a" + "$".repeat(n) + "x").text == "*".repeat(n) + "$x"
  expect filter.mask("@.".repeat(n)).reasons.size == 1
}
