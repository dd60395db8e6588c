import ./samples { letters, sample }

fn found(words: [Text], text: Str) -> List<Size> {
  (bank, alphabet) = sample(words)
  bank.candidates(alphabet.read(text), 0, bank.size())
}

test "a word is found through lookalikes, repeats and separators" {
  text = each("a hill.", "h111", "hhiiillll", "h.i.l..l", "h!l!l")
  expect found(["hell", "hill", "ill"], text) == [1, 2]
}

test "a word with a letter missing, or another among them, isn't found" {
  expect found(["hill"], each("", "hil", "hi ll", "hixll", "h.ll")) == []
}

test "neighbors in a lane don't run together" { expect found(["ab", "cd"], "abd") == [0] }

test "an empty bank finds nothing" { expect found([], "hill") == [] }

test "a word may fill its lane" {
  long = "ab".repeat(32)
  expect found(["c", long, "d"], long) == [1]
  expect found(["c", long, "d"], long[1..] + "d") == [2]
}

test "each word of a bank with several blocks is found under its own number" {
  words =
    List.filled_by(300, n => "w{letters[n / 20..n / 20 + 1]}x{letters[n % 20..n % 20 + 1]}yz0")
  (bank, alphabet) = sample(words)
  expect bank.first_bits.size == 3
  for index, word in words {
    expect bank.candidates(alphabet.read(word), 0, 300) == [index]
  }

  all = alphabet.read(words.join(" "))
  expect bank.candidates(all, 143, 146) == [143, 144, 145]
  expect bank.candidates(all, 300, 300) == []
}
