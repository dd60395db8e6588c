import wordmask { Filter, Rules }
import ./chunks { expect_masked, expect_unchanged }

test "a control character is masked inside a word, and stays outside it" {
  rules = Rules { banned: ["fuck"] }
  expect_masked(rules, "fu\u{1}ck", "#####", [(0, 5)])
  expect_masked(rules, "\u{1}f\u{0}\u{1b}\u{7f}\u{9f}uck\u{1}", "\u{1}########\u{1}", [(1, 10)])
}

test "a tab or a line break still parts a word" {
  expect_unchanged(
    Rules { banned: ["fuck"] },
    "fu{each('\t', '\n', '\u{b}', '\u{c}', '\r', '\u{85}')}ck",
  )
}

test "an allowed word may have a control character in it, but not a line break" {
  rules = Rules { banned: ["hell"], allowed: ["hello"] }
  expect_unchanged(rules, "hell\u{1}o")
  expect_masked(rules, "hell\no", "####\no", [(0, 4)])
}

test "a control character is no letter, and no lookalike" {
  expect Filter.new(Rules { banned: ["\u{1}"] }) fails :no_letters("\u{1}")
  rules = Rules { banned: ["a"], lookalikes: [('\u{1}', "a")] }
  expect Filter.new(rules) fails :invisible_lookalike('\u{1}')
}
