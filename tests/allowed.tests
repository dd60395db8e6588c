import random
import wordmask { Filter, Rules }
import ./chunks { expect_masked, expect_unchanged }
import ./worlds

fn shown(message: Str) -> Text {
  rules = Rules {
    banned: ["hell", "ass", "shit", "boob", "asshat", "tit"],
    allowed: [
      "hello", "he'll", "hell gate", "class", "bass", "assassin", "shiitake", "bob", "as", "sat",
      "petite", "tittle",
    ],
    lookalikes: [('1', "il"), ('3', "e"), ('@', "a"), ('0', "o")],
    separators: ".-'",
  }

  Filter.new(rules).mask(message).text
}

test "a banned word inside an allowed word is left alone" {
  message = each("Hello", "subclasses", "assassins", "shiitake", "he'll", "hell gate", "tittle")
  expect shown(message) == message
}

test "an allowed word may have lookalikes and stretched letters" {
  message = each("h3110", "heeelllooo", "cl@aassss")
  expect shown(message) == message
}

test "an allowed word stays whole when a separator and its last letter come next" {
  message = each("class.so", "a-assassin", "bass-solo")
  expect shown(message) == message
}

test shown {
  "hell, hello, hell" => "****, hello, ****"
  "classass"          => "class***"
  "classhat"          => "cl******"
  "assassi"           => "******i"
  "hell gat"          => "**** gat"
}

test "an allowed word isn't pieced together across separators" {
  expect shown("dumb-ass hell.o") == "dumb-*** ****.o"
}

test "an allowed word doesn't excuse a banned word that's only its stretched form" {
  expect shown("bob boob as ass") == "bob **** as ***"
}

test "two allowed words don't add up to one" {
  rules = Rules { banned: ["abc"], allowed: ["abcab", "cabc", "xab", "bcx"] }
  expect Filter.new(rules).mask("xabcx").text == "x***x"
}

test "stars around a word don't excuse it" {
  rules = Rules {
    banned: ["hell"],
    allowed: ["hello", "hell-bent"],
    lookalikes: [('*', "aeiou"), ('3', "e"), ('0', "o")],
  }

  expect_masked(rules, "what the *hell*", "what the *####*", [(10, 14)])
  expect_masked(rules, "h*ll", "####", [(0, 4)])
  expect_masked(rules, "h*llo", "####o", [(0, 4)])
  expect_unchanged(rules, each("*hello*", "h3lll0", "hell-bent"))
}

test "one separator doesn't stand for another in an allowed word, though other lookalikes do" {
  rules = Rules { banned: ["hell"], allowed: ["hell-bent"], lookalikes: [('_', "-"), ('=', "-")] }
  expect_masked(rules, "hell_bent", "####_bent", [(0, 4)])
  expect_unchanged(rules, each("hell-bent", "hell--bent", "hell=bent"))
}

test "letting separators stand for letters never shows a word that was hidden" (seed: u64) {
  var rng = random.new(seed)
  drawn = worlds.rules(edit rng, 4, min_size: 2, alphabet: ["a", "b", "c"])
  rules = Rules { ..drawn, separators: ".!", lookalikes: [] }
  without = Filter.new(rules)
  wild = Filter.new(Rules { ..rules, lookalikes: [('!', "abc"), ('.', "a")] })
  for entry, word in rules.banned {
    for message in ["!!{word}!!", "{word}.", ".!{word}"] {
      if without.mask(message).reasons.any(reason => reason.entry == entry) {
        expect wild.mask(message).reasons.any(reason => reason.entry == entry)
      }
    }
  }
}
