import wordmask { Rules }
import ./chunks { expect_masked, expect_unchanged }

test "a flag isn't found in the halves of two others" {
  rules = Rules { banned: ["🇷🇺"] }
  expect_unchanged(rules, each("🇫🇷🇺🇸", "🇬🇷🇺🇦", "🇫🇷-🇺🇸", "🇫🇷\u{200b}🇺🇸", "🇫🇷🇺"))
  expect_masked(rules, "🇫🇷🇷🇺🇺🇸", "🇫🇷#🇺🇸", [(8, 16)])
}

test "two other flags aren't a stretched one" {
  expect_unchanged(Rules { banned: ["🇪🇸"] }, each("🇪🇪🇸🇸", "🇸🇪🇸🇪"))
}

test "an allowed flag isn't found in the halves of two others either" {
  rules = Rules { banned: ["🇺"], allowed: ["🇷🇺"] }
  expect_masked(rules, "🇷🇺 🇫🇷🇺🇸", "🇷🇺 🇫🇷#", [(17, 25)])
}

test "flag letters that are lookalikes count however they pair up" {
  rules = Rules { banned: ["ass", each("hell", "🇦🇸")], lookalikes: [('🇦', "a"), ('🇸', "s")] }
  expect_masked(rules, "🇺🇦🇸🇸", "##", [(0, 16)])
}

test "a flag is found when its letters are typed apart, or as lookalikes" {
  rules = Rules { banned: ["🇷🇺"], lookalikes: [('®', "🇷")] }
  expect_masked(rules, each("🇷.🇺", "🇷\u{1}🇺"), "###", [(0, 9)])
  expect_masked(rules, "®🇺", "##", [(0, 6)])
  expect_masked(rules, "🇫\u{1}🇷🇺", "🇫\u{1}#", [(5, 13)])
}

test "a flag letter that's alone in its entry is found in any flag" {
  expect_masked(Rules { banned: ["🇫", "🇸", "🇷🇺"] }, "🇫🇷🇺🇸", "##", [(0, 8), (8, 16)])
}
