import ./alphabet { Alphabet }
import ./bank { Bank, Word }

pub const letters = "abcdefghijklmnopqrstuvwxyz0123456789"

// "." and "!" are separators, "!" is also an i, and "1" is an i or an l.
pub fn sample_alphabet() -> Alphabet { Alphabet.new(".!", letters, [('!', "i"), ('1', "il")]) }

pub fn sample(words: [Text]) -> (Bank, Alphabet) {
  alphabet = sample_alphabet()
  var spelled = List<Word>()
  for word in words { spelled.push(alphabet.spell(word)) }
  (Bank.new(spelled, alphabet), alphabet)
}
