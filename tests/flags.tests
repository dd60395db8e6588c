import random { Rng }
import wordmask { Filter, Masked, Rules }
import ./chunks { expect_masked, expect_unchanged, streamed }
import ./plain { england, scotland, wales }

test "a flag isn't found in the halves of two others" {
  rules = Rules { banned: ["🇷🇺"] }
  expect_unchanged(rules, each("🇫🇷🇺🇸", "🇬🇷🇺🇦", "🇫🇷-🇺🇸", "🇫🇷\u{200b}🇺🇸", "🇫🇷🇺"))
  expect_masked(rules, "🇫🇷🇷🇺🇺🇸", "🇫🇷#🇺🇸", [(8, 16)])
}

test "two other flags aren't a stretched one" {
  expect_unchanged(Rules { banned: ["🇪🇸"] }, each("🇪🇪🇸🇸", "🇸🇪🇸🇪"))
}

test "an allowed flag isn't found in the halves of two others either" {
  rules = Rules { banned: ["🇺"], allowed: ["🇷🇺"] }
  expect_masked(rules, "🇷🇺 🇫🇷🇺🇸", "🇷🇺 🇫🇷#", [(17, 25)])
}

test "flag letters that are lookalikes count however they pair up" {
  rules = Rules { banned: ["ass", each("hell", "🇦🇸")], lookalikes: [('🇦', "a"), ('🇸', "s")] }
  expect_masked(rules, "🇺🇦🇸🇸", "##", [(0, 16)])
}

test "a flag is found when its letters are typed apart, or as lookalikes" {
  rules = Rules { banned: ["🇷🇺"], lookalikes: [('®', "🇷")] }
  expect_masked(rules, each("🇷.🇺", "🇷\u{1}🇺"), "###", [(0, 9)])
  expect_masked(rules, "®🇺", "##", [(0, 6)])
  expect_masked(rules, "🇫\u{1}🇷🇺", "🇫\u{1}#", [(5, 13)])
}

test "a flag letter that's alone in its entry is found in any flag" {
  expect_masked(Rules { banned: ["🇫", "🇸", "🇷🇺"] }, "🇫🇷🇺🇸", "##", [(0, 8), (8, 16)])
}

test "no invisible character is taken for half of a flag" {
  filter = Filter.new(Rules { banned: ["hell", "🇦", each("ass", "🇦🇧")] })
  for code in 0xe0000..0xe1000 {
    masked = filter.mask("he{Char(u32(code))}ll")
    expect masked.reasons.map(reason => reason.entry) == [0]
  }
}

const texas = "🏴\u{e0075}\u{e0073}\u{e0074}\u{e0078}\u{e007f}"
const pirate = "🏴\u{200d}☠\u{fe0f}"

test "banning England's flag hides no other that's built on the black flag" {
  rules = Rules { banned: [england, "fuck"] }
  expect_unchanged(rules, each(scotland, wales, "🏴", pirate))
  expect_masked(rules, "{scotland}{england}{wales}", "{scotland}#{wales}", [(28, 56)])
  expect_masked(rules, "fu\u{e0067}ck", "####", [(0, 8)])
}

test "allowing Scotland's flag doesn't lift a ban on England's" {
  rules = Rules { banned: [each(england, "🏴")], allowed: [scotland] }
  expect_masked(rules, england, "#", [(0, 28)])
  expect_unchanged(rules, scotland)
}

test "a plain black flag in an entry matches every emoji that's built on it" {
  flag = each("🏴", wales, texas, pirate)
  expect_masked(Rules { banned: ["🏴"], allowed: [scotland] }, flag, "#", [(0, flag.size)])
}

test "a nation's flag is just its seven code points, whatever follows them" {
  rules = Rules { banned: [england] }
  expect_masked(rules, "{england}\u{e0067}{england}", "##", [(0, 60)])
  expect_unchanged(rules, each(england[..24], "🏴\u{fe0f}{england[4..]}"))
}

test "a lookalike may stand for one nation's flag" {
  rules = Rules { banned: [england], lookalikes: [('e', england), ('s', scotland), ('b', "🏴")] }
  expect_masked(rules, "s e b", "s # b", [(2, 3)])
}

test "a nation's flag still stands for what the black flag does" {
  rules = Rules { banned: ["ass", each("hell", wales)], lookalikes: [('🏴', "a")] }
  expect_masked(rules, "{england}ss", "###", [(0, 30)])
}

const letters: List<Char> = ['🇦', '🇧', '🇿']

fn draw_flags(edit rng: Rng, count: Int) -> List<Text> {
  List.filled_by(count, _ => {
    if rng.below(3) == 0 { return [england, scotland, wales][rng.below(3)] }
    "{letters[rng.below(3)]}{letters[rng.below(3)]}"
  })
}

test "in any row of flags, just the banned ones are hidden, and under their own names" (seed: u64) {
  var rng = random.new(seed)
  (banned, sent) = (draw_flags(edit rng, 2), draw_flags(edit rng, 300))
  filter = Filter.new(Rules { banned })
  indent = " ".repeat(rng.below(8))
  message = indent + sent.join("")
  masked = filter.mask(message)
  expect masked.text
    == indent + sent.map(flag => if banned.has(flag) { "*" } else { flag }).join("")
  for reason in masked.reasons {
    expect message[reason.start..reason.end].replace(reason.word, "") == ""
  }

  expect streamed(filter, message, 1 + rng.below(20)) == masked
}

test "other flags are never hidden or held up, whatever their letters stand for" (seed: u64) {
  var rng = random.new(seed)
  banned = draw_flags(edit rng, 3)
  lookalikes = (letters + ['🏴']).map(letter => {
    (letter, draw_flags(edit rng, 1)[0].first_chars([0, 1, 7][rng.below(3)]) + "a")
  })

  filter = Filter.new(Rules { banned, lookalikes })
  others = draw_flags(edit rng, 40).filter(flag => not banned.has(flag))
  message = others.join("") + pirate + pirate + texas
  expect filter.mask(message) == Masked { text: message }
  expect streamed(filter, message, 1 + rng.below(20), max_held: 32) == Masked { text: message }
  pairs = others.filter(flag => flag.size == 8).join("")
  expect streamed(filter, pairs, 1 + rng.below(20), max_held: 16) == Masked { text: pairs }
}

test "allowing other flags never lifts the ban on one" (seed: u64) {
  var rng = random.new(seed)
  banned = draw_flags(edit rng, 2)
  allowed = draw_flags(edit rng, 6).filter(flag => not banned.has(flag))
  filter = Filter.new(Rules { banned, allowed })
  for flag in banned { expect filter.mask(flag).text == "*" }
}

// This would run out of time if each letter were paired by counting back through its row.
test "one match over a long row of flags takes linear time" {
  n = 100_000
  expect Filter.new(Rules { banned: ["🇸🇸"] }).mask("🇸🇸".repeat(n)).text == "*".repeat(n)
}
