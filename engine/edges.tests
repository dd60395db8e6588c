import ./samples { sample_alphabet }

// Whether a whole word may start, and whether one may end, at the bar.
fn edges_at(marked: Str, around: Surroundings = Surroundings {}) -> (Bool, Bool) {
  (text, at) = (marked.replace("|", ""), marked.find_or_end('|'))
  edges = Edges { tie: :whole_word, around }
  (edges.may_start(text, at, sample_alphabet()), edges.may_end(text, at, sample_alphabet()))
}

test "letters and numbers make words, as they're typed" {
  char = each("a", "Z", "0", "1", "é", "я", "中", "²", "Ⅷ")
  expect edges_at("{char}| ") == (false, true) and edges_at(" |{char}") == (true, false)
}

test "other characters don't, whatever they stand for" {
  char = each("", "!", ".", "_", "'", "\n", "\u{a0}", "🖕", "🇦")
  expect edges_at("{char}|{char}") == (true, true)
}

test "a mark that's read is a word character, and a letter that's a separator isn't" {
  alphabet = Alphabet.new("x", "कम", [])
  expect Surroundings {}.has_word_at("\u{93e}", 0, alphabet)
  expect not Surroundings {}.has_word_at(each("x", "X"), 0, alphabet)
}

test "ignored characters are looked past, into the rest of the message" {
  ignored = each("", "\u{200b}", "\u{301}\u{1}", "\u{93e}", "🏽")
  marked = "{ignored}|{ignored}"
  expect edges_at(marked) == (true, true) and edges_at("a{marked}a") == (false, false)
  expect edges_at(marked, Surroundings { before: :word, after: :word }) == (false, false)
}

test "an apostrophe is remembered only just after a word" {
  (before, text, expected): (Before, Text, Before) = each(
    (:gap, "he'", :word_and_apostrophe),
    (:word, "\u{200b}’\u{200b}", :word_and_apostrophe),
    (:word_and_apostrophe, "\u{200b}", :word_and_apostrophe),
    (:word_and_apostrophe, "'", :gap),
    (:word, "''", :gap),
    (:word, " '", :gap),
  )
  expect Surroundings { before }.before_byte(text, text.size, sample_alphabet()) == expected
}

test "the spaces are the tab and all of Zs" {
  for code in 0..0x11_0000 {
    char = Char.of(u32(code)) else continue
    expect spaces.chars.has(char) == (char == '\t' or unicode.category(char).label == "Zs")
  }
}
