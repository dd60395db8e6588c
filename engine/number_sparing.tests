import ./literal { literal_alphabet }

fn sample(entry: Str) -> (NumberSparer, Locator) {
  lookalikes: List<(Char, Text)> = [('4', "a"), ('5', "s"), ('9', "6"), ('/', "1"), ('$', "s")]
  alphabet = Alphabet.new("./", entry, lookalikes)
  word: Word = alphabet.spell(entry) else panic("the alphabet was made from it")
  banned = Locator.new([word], 3, alphabet)
  (NumberSparer.new(banned, [word], literal_alphabet("./", entry, lookalikes)), banned)
}

// An entry's shortest matches that aren't spared.
fn unspared(entry: Str, text: Str) -> List<Text> {
  (sparer, banned) = sample(entry)
  sparer.unspared(banned.shortest_matches(text), text, Edges {}, banned.alphabet)
    .map(found => text[found.start..found.end])
}

fn first_undecided(entry: Str, text: Str) -> Size? {
  (sparer, banned) = sample(entry)
  sparer.first_undecided(text, Surroundings {}, banned)
}

test "just the matches that are inside a plain number are spared" {
  expect unspared("ass", "455 a55 4.55 4..55 455x 1455") == ["a55", "4..55", "455"]
}

test "one lookalike is enough to spell a match" {
  expect unspared("a55", "455").is_empty() and unspared("69", "99").is_empty()
}

test "a match that needs none isn't spared, even with repeats and separators" {
  expect unspared("1488", "1488, 14.88, 2144882") == ["1488", "14.88", "14488"]
  expect unspared("69", "99 69 99 169") == ["69", "69"]
}

test "nor is a shorter one that lookalikes make inside it" {
  expect unspared("1488", "1/488, 2/488") == ["/488"]
  expect unspared("45s", "455.s, 455 s, 455....s") == ["455"]
}

test "a match is undecided while the word of digits that it ends in may go on" {
  expect first_undecided("ass", each("455 4552455", "455 4.5522", "455 4552\u{200b}")) == 4
  expect first_undecided("ass", each("", "222", "4552.", "4552.2", "a4552", "4..552")) is none
}

test "so is one that ends in that word's sign" { expect first_undecided("s", "a $22") == 2 }
