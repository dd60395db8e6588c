import random
import wordmask { Filter, Masked, Rules, Stream, Tie }
import ./chunks { expect_masked, expect_unchanged, streamed }
import ./comparing { expect_agreement, expect_same_held }
import ./plain
import ./worlds

fn game(tie: Tie = :untied) -> Rules {
  Rules {
    banned: ["ass", "boob", "tit"],
    banned_ties: List.filled(3, tie),
    lookalikes: [
      ('0', "o"),
      ('1', "il"),
      ('4', "a"),
      ('@', "a"),
      ('5', "s"),
      ('$', "s"),
      ('7', "t"),
      ('+', "t"),
      ('8', "b"),
    ],
    plain_numbers: true,
  }
}

test "a plain number passes, but only with the switch on" {
  expect_unchanged(game(), each("455", "I have 455 gold", "room 8008!", "(717)", "join 945512"))
  off = Rules { banned: game().banned, lookalikes: game().lookalikes }
  expect_masked(off, "I have 455 gold", "I have ### gold", [(7, 10)])
}

test "numbers with just one joiner between them count as one" {
  expect_unchanged(game(), each("it's $4.55", "won 7-1-7", "add me 1234-5580-0812"))
  expect_masked(game(), "4..55", "#####", [(0, 5)])
  expect_masked(game(), "4_55", "####", [(0, 4)])
}

test "a sign is part of a number only before its first digit" {
  expect_unchanged(game(), "+17 armor")
  expect_masked(game(), each("a55", "@55", "4$$", "45$"), "###", [(0, 3)])
  expect_masked(game(), "$4-$5", "$####", [(1, 5)])
}

test "digits in a word with letters are no number" {
  expect_masked(game(), "455hole", "###hole", [(0, 3)])
  expect_masked(game(), "dumb455", "dumb###", [(4, 7)])
  expect_masked(game(), "wait 45s", "wait ###", [(5, 8)])
}

test "a match in a number gives no reason" {
  expect_masked(game(), "455 you a55", "455 you ###", [(8, 11)])
}

test "a match is judged before it grows" {
  expect_unchanged(game(), "@455")
  expect_masked(game(), "a455", "####", [(0, 4)])
}

test "tied and spaced matches are spared too" {
  rules = Rules { ..game(:whole_word), spaced_words: true }
  expect_unchanged(rules, each("lvl 717", "scores 7 1 7"))
  expect_masked(rules, "a 55 inch", "#### inch", [(0, 4)])
}

test "the README's example holds" {
  rules = Rules {
    banned: ["ass"],
    lookalikes: [('4', "a"), ('5', "s"), ('$', "s")],
    plain_numbers: true,
  }

  expect_unchanged(rules, each("I have 455 gold", "it's $4.55"))
  expect_masked(rules, "a55, dumb455", "###, dumb###", [(0, 3), (9, 12)])
}

test "a number spares a match that a tied allowed word might have spared" {
  rules = Rules { ..game(), allowed: ["bass"], allowed_ties: [:start] }
  expect_masked(rules, "18455 x8455", "18455 x8###", [(8, 11)])
}

test "an entry that's a number is accepted, and still hidden" {
  rules = Rules { ..game(each(Tie.all)), banned: ["1488", "ass"], spaced_words: true }
  expect_masked(rules, "1488, 455", "####, 455", [(0, 4)])
  expect_masked(rules, each("14.88", "14 88", "14488"), "#####", [(0, 5)])
}

test "a short one is hidden inside a longer number too, unless it's tied" {
  rules = Rules { banned: ["88"], plain_numbers: true }
  expect_masked(rules, "1234-5880-0812", "1234-5##0-0812", [(6, 8)])
  tied = Rules { ..rules, banned_ties: [:whole_word] }
  expect_unchanged(tied, "1234-5880-0812")
  expect_masked(tied, "$14.88", "$14.##", [(4, 6)])
}

test "a separator doesn't excuse such an entry by standing for a digit" {
  rules = Rules { banned: ["1488"], lookalikes: [('/', "1")], separators: "/", plain_numbers: true }
  expect_masked(rules, "1/488", "#####", [(0, 5)])
}

test "a word that needs no lookalike is hidden, even if its shortest match is a number" {
  rules = Rules { banned: ["45s"], lookalikes: [('5', "s")], plain_numbers: true }
  expect_masked(rules, "455.s", "###.s", [(0, 3)])
  expect_unchanged(rules, each("455", "455 s"))
}

test "so is one whose letter comes first" {
  rules = Rules { banned: ["a45"], lookalikes: [('4', "a")], plain_numbers: true }
  expect_masked(rules, "a.445", "a.###", [(2, 5)])
  expect_unchanged(rules, "445")
}

test "a letter undoes a number however far it is from the match" {
  rules = game(each(:untied, :start))
  expect_masked(rules, "455222222x", "###222222x", [(0, 3)])
  expect_masked(game(), "x222224.55", "x22222####", [(6, 10)])
  expect_unchanged(rules, each("455222222.x", "x22.455.22x"))
}

test "that holds wherever a piece of a long message ends" {
  (filter, digits) = (Filter.new(game()), "2".repeat(each(1015..1030)))
  expect filter.mask("{digits}455{digits}").reasons.is_empty()
  expect filter.mask("x{digits}455{digits}").text == "x{digits}***{digits}"
  expect filter.mask("{digits}455{digits}x").text == "{digits}***{digits}x"
}

test "a stream holds a match until its word of digits is over" {
  filter = Filter.new(game())
  var stream = Stream.new()
  expect stream.push(filter, "id 9945599") == Masked { text: "id 99" }
  expect stream.push(filter, "99") == Masked {}
  (next, shown) = each((" ", "4559999"), ("x", "***9999"))
  expect stream.push(filter, next).text == shown
}

test "it fails rather than guess, if that takes too long" {
  var stream = Stream.new(max_held: 8)
  expect stream.push(Filter.new(game()), "455222222") fails :too_much_undecided(8)
}

test "a long chain of overlapping matches fails a stream, though nothing is hidden" {
  rules = Rules { banned: ["tit"], lookalikes: [('7', "t"), ('1', "i")], plain_numbers: true }
  (filter, message) = (Filter.new(rules), "7-1-".repeat(300))
  expect filter.mask(message) == Masked { text: message }
  expect streamed(filter, message, 16) fails :too_much_undecided(1024)
  expect streamed(filter, message, 16, max_held: 1200) == Masked { text: message }
}

test "any other long number needs little room" {
  (filter, digits) = (Filter.new(game()), "2".repeat(2000))
  message = each("{digits}455", "x{digits}455{digits}", "455-{digits}", "4552 ".repeat(400))
  expect streamed(filter, message, 7, max_held: 8) == filter.mask(message)
}

test "with plain numbers, the filter agrees with the plain version, whole and in chunks" (
  seed: u64,
) {
  var rng = random.new(seed)
  rules = worlds.number_rules(edit rng)
  filter = Filter.new(rules)
  for parts in 1..=4 {
    message = worlds.message_with_numbers(edit rng, rules, parts)
    expect_agreement(rules, filter, message, [1, 2 + rng.below(12)])
  }
}

test "they agree on how much a stream holds back" (seed: u64) {
  var rng = random.new(seed)
  rules = worlds.number_rules(edit rng)
  filter = Filter.new(rules)
  message = worlds.message_with_numbers(edit rng, rules, 3)
  for _ in 0..4 {
    beginning = message.first_chars(1 + rng.below(message.char_count()))
    expect_same_held(rules, filter, beginning)
  }
}

// The rest don't depend on the plain version being right.

test "a message that's just a plain number is never masked for the letters that it looks like" (
  seed: u64,
) {
  var rng = random.new(seed)
  made = worlds.rules(edit rng, 3, alphabet: ["a", "b"])
  rules = Rules {
    ..worlds.with_ties(edit rng, made),
    allowed: [],
    lookalikes: "0123456789.,:-/ +$".char_list().map(symbol => (symbol, "ab")),
    spaced_words: rng.below(2) == 0,
    plain_numbers: true,
  }

  filter = Filter.new(rules)
  for _ in 0..10 {
    number = worlds.number(edit rng, List.filled_by(10, digit => "{digit}"))
    expect filter.mask(number) == Masked { text: number }
    expect streamed(filter, number, 1) == Masked { text: number }
  }
}

test "turning on plain numbers never hides anything that was shown" (seed: u64) {
  var rng = random.new(seed)
  rules = worlds.number_rules(edit rng)
  message = worlds.message_with_numbers(edit rng, rules, 20)
  hidden = Filter.new(Rules { ..rules, plain_numbers: false }).mask(message).reasons
  for reason in Filter.new(rules).mask(message).reasons {
    expect hidden.any(was => {
      was.entry == reason.entry and was.start <= reason.start and reason.end <= was.end
    })
  }
}

test "a word that's typed with just repeats and separators is masked as with the switch off" (
  seed: u64,
) {
  var rng = random.new(seed)
  drawn = worlds.rules(edit rng, 1, min_size: 2, alphabet: ["4", "5", "a", "я"])
  rules = Rules {
    banned: drawn.banned,
    banned_ties: worlds.with_ties(edit rng, drawn).banned_ties,
    lookalikes: [('4', "a5"), ('5', "aя"), ('-', "я")],
    spaced_words: rng.below(2) == 0,
  }

  (off, on) = (Filter.new(rules), Filter.new(Rules { ..rules, plain_numbers: true }))
  for _ in 0..10 {
    var typed = ""
    for char in worlds.stretched(edit rng, Rules { banned: [] }, rules.banned[0]).chars {
      if not typed.is_empty() { typed.add(["", "", ".", "-"][rng.below(4)]) }
      typed.push_char(char)
    }

    expect on.mask(typed) == off.mask(typed) and on.mask(typed).text != typed
  }
}

test "it changes nothing where each run of digits ends in a letter" (seed: u64) {
  var rng = random.new(seed)
  rules = worlds.number_rules(edit rng)
  var message = "", is_after_digit = false
  for char in (worlds.message_with_numbers(edit rng, rules, 10) + " ").chars {
    is_digit = char.is_digit() and not rules.separators.chars.has(char)
    if is_after_digit and not is_digit { message.push('q') }
    message.push_char(char)
    is_after_digit = is_digit
  }

  expect Filter.new(rules).mask(message)
    == Filter.new(Rules { ..rules, plain_numbers: false }).mask(message)
}

// Each of these would run out of time if a number were read again for each match in it.
test "long numbers take linear time" {
  n = 50_000
  filter =
    Filter.new(Rules { ..game(each(:untied, :start)), banned: ["ass", "69"], spaced_words: true })
  for repeated in ["455", "4.5.5.", "4 5 5 ", "455\u{200b}"] {
    expect filter.mask(repeated.repeat(n)).reasons.is_empty()
  }

  expect filter.mask("455".repeat(n) + "x").text.starts_with("***")
  expect filter.mask("69.".repeat(n)).reasons.size == n
  expect filter.mask("6.".repeat(n) + "9").reasons.size == 1
  mixed = Filter.new(Rules { ..game(), banned: ["45s"] })
  expect mixed.mask("455.s-455-".repeat(n)).reasons.size == n
}
