import wordmask { Filter, Rules }
import ./chunks { expect_masked }

fn on_each_list(entry: Text) -> List<Rules> {
  [Rules { banned: ["fuck", entry] }, Rules { banned: ["fuck"], allowed: ["hello", entry] }]
}

test "an entry with a stray space or line break at one end is refused" {
  entry = each("hell\r", "ass ", "\u{a0}ass", "ass\t\u{200b}", " ")
  for rules in on_each_list(entry) { expect Filter.new(rules) fails _ }
}

test "one with a space inside it, or an invisible character at one end, is accepted" {
  rules = Rules { banned: ["kill yourself", "\u{feff}hell"] }
  expect_masked(rules, "go to hell", "go to ####", [(6, 10)])
}
