import ./samples { sample_alphabet }

// Whether what's in the brackets is wholly inside a plain number.
fn is_inside(
  marked: Str,
  around: Surroundings = Surroundings {},
  alphabet: Alphabet = sample_alphabet(),
) -> Bool {
  text = marked.replace("[", "").replace("]", "")
  var reader = NumberReader {}
  reader.is_in_number(text, marked.find_or_end('['), marked.find_or_end(']') - 1, around, alphabet)
}

test "a plain number is a whole word of the digits 0 to 9" {
  expect is_inside(each("[455]", "a [455]!", "90[455]12", "a_[455]'s", "a.[455].b"))
  expect not is_inside(each("a[455]", "[455]a", "é90[455]", "[455]12²", "[4a5]", "[4٥5]", "[４]"))
}

test "one joiner between two such words makes them one number" {
  joiner = each(".", ",", ":", "-", "/", " ")
  for marked in ["[4|55]", "1[4|5|5]1", "4[|5]", "[4|]5", "4[|]5"] {
    expect is_inside(marked.replace("|", joiner))
  }

  for marked in ["[4||5]", "[4|.5]", "[4_5]", "[4\u{a0}5]", "[|5]", "[4|]", "a4[|5]", "[4|]5a"] {
    expect not is_inside(marked.replace("|", joiner))
  }
}

test "one sign before the first digit is part of it" {
  expect is_inside(each("[+17]", "[$4.5]", "[$]5", "a[$5]", "4[$5]", "+[$5]"))
  expect not is_inside(each("[$]", "[$$5]", "[$]$5", "[$.5]", "[45$]", "[4$5]", "[4-$5]", "[$]5a"))
}

test "a digit that's a separator is in no number, and a letter that's one ends a word" {
  alphabet = Alphabet.new("1x", "a", [])
  expect is_inside(each("a1[455]", "x[455]x"), alphabet: alphabet)
  expect not is_inside(each("[415]", "[1]", "[$]1"), alphabet: alphabet)
}

test "ignored characters are looked past" {
  ignored = each("\u{200b}", "\u{301}\u{1}", "🏽")
  expect is_inside("|[$|4|.|5]|5|".replace("|", ignored))
  expect not is_inside(each("a|[455]", "[455]|2|a", "[4.|.5]").replace("|", ignored))
}

test "a word may go on in the rest of the message" {
  expect is_inside(each("[455]", "[.5.]"), Surroundings { before: :digits, after: :digits })
  expect not is_inside(
    "2[455]2",
    each(Surroundings { before: :word }, Surroundings { after: :word }),
  )
  expect is_inside(" [455] ", Surroundings { before: :word, after: :word })
}

test "a place's side is digits only if its word has nothing else on that side" {
  (marked, before, after): (Text, Before, After) = each(
    ("1|2", :digits, :digits),
    ("1|.2", :digits, :gap),
    ("a'|2", :word_and_apostrophe, :digits),
    ("a1|2", :word, :digits),
    ("1|2a", :digits, :word),
  )
  (text, at) = (marked.replace("|", ""), marked.find_or_end('|'))
  expect surroundings_of(text, at, Surroundings {}, sample_alphabet())
    == Surroundings { before, after }
}
