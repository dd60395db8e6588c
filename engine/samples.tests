import ./alphabet { Alphabet }
import ./lanes { Word }

pub const letters = "abcdefghijklmnopqrstuvwxyz0123456789"

// "." and "!" are separators, "!" is also an i, and "1" is an i or an l.
pub fn sample_alphabet() -> Alphabet { Alphabet.new(".!", letters, [('!', "i"), ('1', "il")]) }

pub fn sample_words(spellings: [Text]) -> List<Word> {
  alphabet = sample_alphabet()
  var words = List<Word>()
  for spelling in spellings {
    words.push(alphabet.spell(spelling) else panic("it's in the alphabet"))
  }

  words
}
