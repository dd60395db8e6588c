import ./locate { Locator }
import ./verbatim { Verbatim }

// An entry's shortest matches that aren't spared.
fn unspared(entry: Str, text: Str) -> List<Text> {
  lookalikes: List<(Char, Text)> = [('4', "a"), ('5', "s"), ('9', "6"), ('/', "1")]
  alphabet = Alphabet.new("./", entry, lookalikes)
  word: Word = alphabet.spell(entry) else panic("the alphabet was made from it")
  matches = Locator.new([word], 3, alphabet).shortest_matches(text, Verbatim.new([], [], alphabet))
  NumberSparer.new([word], 3, "./", entry, lookalikes)
    .unspared(matches, text, Edges {}, alphabet)
    .map(found => text[found.start..found.end])
}

test "just the matches that are inside a plain number are spared" {
  expect unspared("ass", "455 a55 4.55 4..55 455x 1455") == ["a55", "4..55", "455"]
}

test "one lookalike is enough to spell a match" {
  expect unspared("a55", "455").is_empty() and unspared("69", "99").is_empty()
}

test "a match that needs none isn't spared, even with repeats and separators" {
  expect unspared("1488", "1488, 14.88, 2144882") == ["1488", "14.88", "14488"]
  expect unspared("69", "99 69 99 169") == ["69", "69"]
}

test "nor is a shorter one that lookalikes make inside it" {
  expect unspared("1488", "1/488, 2/488") == ["/488"]
}
