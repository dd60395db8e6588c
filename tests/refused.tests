// Which rules `Filter.new` refuses, and what it says of them.

import random
import unicode
import wordmask { BadRule, Filter, Rules }
import ./chunks { expect_masked }
import ./plain { england, wales }
import ./worlds

fn on_each_list(entry: Text) -> List<Rules> {
  [Rules { banned: ["fuck", entry] }, Rules { banned: ["fuck"], allowed: ["hello", entry] }]
}

test "rules that couldn't work are refused" {
  expect Filter.new(Rules { banned: ["ok", ""] }) fails :no_letters("")
  expect Filter.new(Rules { banned: ["\u{200b}"] }) fails :no_letters("\u{200b}")
  expect Filter.new(Rules { banned: ["я".repeat(64)] }) succeeds
  expect Filter.new(Rules { banned: ["я".repeat(65)] }) fails :too_long(_)
  expect Filter.new(Rules { banned: [], lookalikes: [('\u{ad}', "a")] }) fails :invisible_lookalike(
    '\u{ad}'
  )
}

test "allowed entries are checked like banned ones" {
  expect Filter.new(Rules { banned: ["a"], allowed: [""] }) fails :no_letters("")
  expect Filter.new(Rules { banned: ["a"], allowed: ["a".repeat(65)] }) fails :too_long(_)
}

test "a control character, a skin tone or a tatweel is no letter, and no lookalike" {
  char = each('\u{1}', '🏽', '\u{640}')
  expect Filter.new(Rules { banned: ["{char}"] }) fails BadRule.no_letters("{char}")
  rules = Rules { banned: ["a"], lookalikes: [(char, "a")] }
  expect Filter.new(rules) fails BadRule.invisible_lookalike(char)
}

test "an entry with any other tags after a black flag is refused" {
  texas = "🏴\u{e0075}\u{e0073}\u{e0074}\u{e0078}\u{e007f}"
  entry: Text = each(texas, england[..24], "{england}\u{e007f}", "{wales}a🏴\u{e0020}a")
  rules = each(Rules { banned: [entry] }, Rules { banned: ["a"], allowed: [entry] })
  expect Filter.new(rules) fails BadRule.unknown_flag(entry)
}

test "an entry with a stray space or line break at one end is refused" {
  entry = each("hell\r", "ass ", "\u{a0}ass", "ass\t\u{200b}", " ")
  for rules in on_each_list(entry) { expect Filter.new(rules) fails BadRule.padded(entry) }
}

test "an entry of spaces alone is refused, even with spaced words" {
  expect Filter.new(Rules { banned: ["  "], spaced_words: true }) fails :padded("  ")
}

test "one with a space inside it, or an invisible character at one end, is accepted" {
  rules = Rules { banned: ["kill yourself", "\u{feff}hell"] }
  expect_masked(rules, "go to hell", "go to ####", [(6, 10)])
}

// The characters that don't show in a list: Unicode's spaces, line breaks and controls.
fn unseen_chars() -> List<Char> {
  List
    .filled_by(0x11_0000, code => Char.of(u32(code)))
    .filter_map(char => char)
    .filter(char => unicode.category(char).label is "Zs" | "Zl" | "Zp" | "Cc")
}

test "nothing unseen around an entry is accepted if that would lose its word" {
  for char in unseen_chars() {
    is_ignored = Filter.new(Rules { banned: ["hell"] }).mask("he{char}ll").reasons.size == 1
    for more in ["", "\u{feff}", "\u{301}\u{1}"] {
      for entry in ["{more}{char}{more}hell", "hell{more}{char}{more}"] {
        if is_ignored {
          expect Filter.new(Rules { banned: [entry] }).mask("hell").text == "****"
        } else {
          for rules in on_each_list(entry) { expect Filter.new(rules) fails BadRule.padded(entry) }
        }
      }
    }
  }
}

// Since case is ignored, these make i and l stand for each other.
test "rules are refused if a banned word would always pass for an allowed one" {
  rules = Rules { banned: ["heil"], allowed: ["hell"], lookalikes: [('I', "l"), ('l', "i")] }
  expect Filter.new(rules) fails :reads_as_allowed("heil")
  expect Filter.new(Rules { ..rules, allowed: ["hell", "HEIL"] }).mask("heil").text == "heil"
  expect Filter.new(Rules { ..rules, lookalikes: [('l', "i")] }).mask("heil hell").text
    == "**** hell"
}

test "the filter and the plain version agree on which lists can't be told apart" (seed: u64) {
  var rng = random.new(seed)
  rules = worlds.confusable_rules(edit rng)
  confused = rules.banned.first_where(word => {
    not rules.allowed.has(word)
      and rules.allowed.any(entry => plain.are_confused(rules, word, entry))
  })

  if confused is some(word) {
    expect Filter.new(rules) fails BadRule.reads_as_allowed(word)
  } else {
    expect Filter.new(rules) succeeds
  }
}

fn refusal(rules: Rules) -> BadRule? {
  _ = Filter.new(rules) catch bad_rule { return bad_rule }
  none
}

test "neither ties nor spaced words change which rules are refused" (seed: u64) {
  var rng = random.new(seed)
  rules = worlds.confusable_rules(edit rng)
  expect refusal(worlds.with_ties(edit rng, rules)) == refusal(rules)
  expect refusal(Rules { ..rules, spaced_words: true }) == refusal(rules)
}

test "nor do plain numbers, even if the entries are numbers" (seed: u64) {
  var rng = random.new(seed)
  rules = worlds.confusable_rules(edit rng, ['1', '2', each('3', '.', 'a')])
  expect refusal(Rules { ..rules, plain_numbers: true }) == refusal(rules)
  tied = worlds.with_ties(edit rng, rules)
  expect refusal(Rules { ..tied, plain_numbers: true, spaced_words: true }) == refusal(rules)
}

test "a refusal says what to mend" {
  expect "{BadRule.no_letters("")}" == `the entry "" has no letters`
  expect "{BadRule.too_long("x")}" == `the entry "x" has more than 64 letters`
  expect "{BadRule.padded("x ")}"
    == `an entry starts or ends with a space, a tab or a line break: "x "`
  expect "{BadRule.unknown_flag("x")}".starts_with(`the entry "x" has a flag whose tags`)
  expect "{BadRule.invisible_lookalike('\u{ad}')}".starts_with("U+00ad can't be a lookalike")
  expect "{BadRule.reads_as_allowed("x")}".starts_with(`the entry "x" wouldn't be hidden`)
}
