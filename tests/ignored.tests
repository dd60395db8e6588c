import random
import unicode
import wordmask { Filter, Rules }
import ./chunks { expect_masked, expect_unchanged, streamed }
import ./worlds

test "a control character is masked inside a word, and stays outside it" {
  rules = Rules { banned: ["fuck"] }
  expect_masked(rules, "fu\u{1}ck", "#####", [(0, 5)])
  expect_masked(rules, "\u{1}f\u{0}\u{1b}\u{7f}\u{9f}uck\u{1}", "\u{1}########\u{1}", [(1, 10)])
}

test "a tab or a line break still parts a word" {
  expect_unchanged(
    Rules { banned: ["fuck"] },
    "fu{each('\t', '\n', '\u{b}', '\u{c}', '\r', '\u{85}')}ck",
  )
}

test "an allowed word may have a control character in it, but not a line break" {
  rules = Rules { banned: ["hell"], allowed: ["hello"] }
  expect_unchanged(rules, "hell\u{1}o")
  expect_masked(rules, "hell\no", "####\no", [(0, 4)])
}

test "a word is found under skin tones" {
  rules = Rules { banned: ["👉👌", "fuck"] }
  expect_masked(rules, "👉🏽👌🏿 👍🏽", "## 👍🏽", [(0, 16)])
  expect_masked(rules, "fu🏽ck", "####", [(0, 8)])
}

test "an entry with a skin tone matches any tone or none" {
  rules = Rules { banned: ["🖕🏿"] }
  expect_masked(rules, "🖕 🖕🏻", "# #", [(0, 4), (5, 13)])
  expect Filter.new(rules).mask("🖕 🖕🏻").reasons.all(reason => reason.word == "🖕🏿")
}

// Unicode's control characters, apart from those that are white space.
fn controls() -> List<Text> {
  List
    .filled_by(0x100, code => Char(u8(code)))
    .filter(char => unicode.category(char) is :control)
    .map(char => "{char}")
    .filter(text => not unicode.trim(text).is_empty())
}

fn entries_found(rules: Rules, message: Str) -> Set<Size> {
  filter = Filter.new(rules)
  masked = filter.mask(message)
  for size in [1, 5, 16] {
    expect streamed(filter, message, size, message.size) == masked
  }

  Set.of(masked.reasons.map(reason => reason.entry))
}

fn expect_ignored(ignored: [Text], seed: u64) {
  var rng = random.new(seed)
  rules = worlds.rules(edit rng, 4, min_size: 2, alphabet: ["a", "b", "c", "d", ".", "🖕"])
  in_entries = Rules {
    ..rules,
    banned: rules.banned.map(entry => worlds.sprinkled(edit rng, entry, ignored)),
    allowed: rules.allowed.map(entry => worlds.sprinkled(edit rng, entry, ignored)),
  }

  message = worlds.message(edit rng, rules, 3)
  expected = entries_found(rules, message)
  expect entries_found(rules, worlds.sprinkled(edit rng, message, ignored)) == expected
  expect entries_found(in_entries, message) == expected
}

test "control characters never change which words are found" (seed: u64) {
  expect_ignored(controls(), seed)
}

test "skin tones never change which words are found" (seed: u64) {
  expect_ignored(["🏻", "🏼", "🏽", "🏾", "🏿"], seed)
}

test "tatweels never change which words are found" (seed: u64) { expect_ignored(["\u{640}"], seed) }

test "stretching a banned Arabic word with tatweels never gets it through" (seed: u64) {
  var rng = random.new(seed)
  arabic = List.filled_by(26, n => "{Char(u32(0x621 + n))}")
  drawn = worlds.rules(edit rng, 3, min_size: 2, alphabet: arabic)
  rules = Rules {
    ..worlds.with_ties(edit rng, drawn),
    allowed: [],
    spaced_words: rng.below(2) == 0,
    plain_numbers: rng.below(2) == 0,
  }

  for entry, word in rules.banned {
    typed = worlds.sprinkled(edit rng, word, ["\u{640}", "\u{640}\u{64e}", "\u{640}".repeat(9)])
    expect entries_found(rules, typed).has(entry)
  }
}

test "each control character is seen through, wherever it falls in a block of eight bytes" {
  (control, indent) = (each(controls()), " ".repeat(each(0..8)))
  filter = Filter.new(Rules { banned: ["fuck"] })
  for after in ["", " and so on"] {
    expect filter.mask("{indent}fu{control}ck{after}").text == "{indent}*****{after}"
    expect filter.mask("{after}fu{control}ck{indent}").text == "{after}*****{indent}"
  }
}

test "an Arabic word is found however it's stretched" {
  rules = Rules { banned: ["\u{643}\u{644}\u{628}"] }
  expect_masked(rules, "\u{643}\u{640}\u{644}\u{628}", "####", [(0, 8)])
  long = "\u{643}\u{640}\u{640}\u{640}\u{640}\u{644}\u{628}\u{640}"
  expect_masked(rules, long, "#######\u{640}", [(0, 14)])
  with_allowed = Rules { ..rules, allowed: ["\u{643}\u{644}\u{628}\u{634}\u{629}"] }
  expect_unchanged(with_allowed, "\u{643}\u{644}\u{628}\u{640}\u{634}\u{629}")
}
