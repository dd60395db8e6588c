import ./samples { sample_alphabet, sample_words }

// What comes after the last safe cut, with at most two separators in a row.
fn unsettled(text: Str) -> Text {
  banned = sample_words(["hell", "low", "ell", "bit"])
  locator = Locator.new(banned, 2, sample_alphabet())
  allowed = sample_words(["shells"])
  cutter = Cutter.new(banned, allowed, locator)
  text[
    cutter.last_safe_cut(
      text,
      locator,
      Lexicon.new(allowed, :allowed, 0, locator.alphabet, locator.classes),
    )..
  ]
}

test unsettled {
  ""                => ""
  "go on"           => "n"
  "go to hell "     => " "
  "go to he"        => "he"
  "go to hhh..ee.." => "hhh..ee.."
  "go to he..."     => "."
  "a b..!.."        => "b..!.."
  "a b..!..."       => "."
  "go she"          => "she"
  "go s.he"         => "he"
  "go h\u{200b}"    => "h\u{200b}"
  "go x\u{301}"     => "x\u{301}"
}

test "a finished match is kept with an unfinished one that overlaps it" {
  expect unsettled("a hello") == "hello"
}

test "a partial match that has died isn't kept" { expect unsettled("a helo") == "lo" }

test "a cut is moved out of a span, and then out of each match and span that it's in" {
  (text, words) = ("a hell hell he", sample_words(["hell"]))
  locator = Locator.new(words, 2, sample_alphabet())
  allowed = Lexicon.new([], :allowed, 0, locator.alphabet, locator.classes)
  var unbroken = Spans.new(), characters = Characters.new(text)
  for start in [5, 10] { unbroken.add(start, start + 3, edit characters) }
  expect Cutter.new(words, [], locator).cut_by_walking(text, text, unbroken, locator, allowed) == 2
}
