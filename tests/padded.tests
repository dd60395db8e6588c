import unicode
import wordmask { BadRule, Filter, Rules }
import ./chunks { expect_masked }

fn on_each_list(entry: Text) -> List<Rules> {
  [Rules { banned: ["fuck", entry] }, Rules { banned: ["fuck"], allowed: ["hello", entry] }]
}

test "an entry with a stray space or line break at one end is refused" {
  entry = each("hell\r", "ass ", "\u{a0}ass", "ass\t\u{200b}", " ")
  for rules in on_each_list(entry) { expect Filter.new(rules) fails BadRule.padded(entry) }
}

test "one with a space inside it, or an invisible character at one end, is accepted" {
  rules = Rules { banned: ["kill yourself", "\u{feff}hell"] }
  expect_masked(rules, "go to hell", "go to ####", [(6, 10)])
}

// The characters that don't show in a list: Unicode's spaces, line breaks and controls.
fn unseen_chars() -> List<Char> {
  List
    .filled_by(0x11_0000, code => Char.of(u32(code)))
    .filter_map(char => char)
    .filter(char => unicode.category(char).label is "Zs" | "Zl" | "Zp" | "Cc")
}

test "nothing unseen around an entry is accepted if that would lose its word" {
  for char in unseen_chars() {
    is_ignored = Filter.new(Rules { banned: ["hell"] }).mask("he{char}ll").reasons.size == 1
    for more in ["", "\u{feff}", "\u{301}\u{1}"] {
      for entry in ["{more}{char}{more}hell", "hell{more}{char}{more}"] {
        if is_ignored {
          expect Filter.new(Rules { banned: [entry] }).mask("hell").text == "****"
        } else {
          for rules in on_each_list(entry) { expect Filter.new(rules) fails BadRule.padded(entry) }
        }
      }
    }
  }
}
