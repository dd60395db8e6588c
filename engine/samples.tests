import ./alphabet { Alphabet }
import ./bank { Bank, Lookalike, Word }

pub const letters = "abcdefghijklmnopqrstuvwxyz0123456789"

// A bank in which "." and "!" are separators, "!" is also an i, and "1" is an i or an l.
pub fn sample(words: [Text]) -> (Bank, Alphabet) {
  alphabet = Alphabet.new(".!", letters)
  lookalikes = ["!i", "1i", "1l"].map(pair => {
    symbols = alphabet.read(pair)
    Lookalike { symbol: symbols[0], letter: symbols[1] }
  })

  var spelled = List<Word>()
  for word in words { spelled.push(alphabet.read(word)) }
  (Bank.new(spelled, alphabet, lookalikes), alphabet)
}
