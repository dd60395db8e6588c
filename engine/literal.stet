// Says which stretches of a text lie within a match that needs no lookalike.
//
// A letter may share its symbol with its lookalikes, so the text is read again, in an alphabet that
// has none. Few messages need that, so a word is followed a letter at a time, and has no lane.

import ./alphabet { Alphabet, Symbol }
import ./edges { Edges, char_at }
import ./lanes { Word }

// Makes an alphabet in which each character stands only for itself.
pub fn literal_alphabet(separators: Str, spelled: Str, lookalikes: [(Char, Text)]) -> Alphabet {
  // The symbols stay listed, since a mark that isn't may be ignored.
  Alphabet.new(separators, spelled, lookalikes.map(((symbol, _)) => (symbol, "")))
}

// One of a text's symbols, and whether a match may start and end with it.
data Place { symbol: Symbol, may_start: Bool, may_end: Bool }

// A text's places, and for each byte how many of them start before it.
pub type Transcript { places: List<Place>, pub readonly indexes: List<Size> }

pub fn Transcript.new(text: Str, edges: Edges, alphabet: Alphabet) -> Transcript {
  var places = List<Place>(), indexes: List<Size> = [0]
  places.reserve(text.size)
  indexes.reserve(text.size)
  for at in 0..text.size {
    if alphabet.symbol_starting_at(text, at) is some(symbol) {
      places.push(Place {
        symbol,
        may_start: edges.may_start(text, at, alphabet),
        may_end: edges.may_end(text, char_at(text, at).1, alphabet),
      })
    }

    indexes.push(places.size)
  }

  Transcript { places, indexes }
}

// The earliest start of the partial matches that have got to a letter, and where it was last read.
// A start that's past the last place means that there's none.
data Progress { start: Size, read_at: Size }

// For each place, the earliest start of the word's matches that end there or later.
pub fn Transcript.earliest_starts(
  self,
  word: Word,
  max_separators: Size,
  alphabet: Alphabet,
) -> List<Size> {
  nowhere = @places.size
  var letters = List.filled(word.size, Progress { start: nowhere, read_at: 0 })
  var starts = List.filled(@places.size, Size(nowhere))
  for at, place in @places {
    for letter in reverse 0..word.size {
      if alphabet.stand_ins.get(word[letter]) is some(stand_ins) and stand_ins.has(place.symbol) {
        entering = if letter > 0 {
          letters[letter - 1].start
        } else if place.may_start {
          at
        } else {
          nowhere
        }

        letters[letter] = Progress { start: min(letters[letter].start, entering), read_at: at }
      } else if not alphabet.is_separator(place.symbol)
          or at - letters[letter].read_at > max_separators {
        letters[letter].start = nowhere
      }
    }

    last = letters[word.size - 1]
    if last.read_at == at and place.may_end { starts[at] = last.start }
  }

  for at in reverse 1..starts.size { starts[at - 1] = min(starts[at - 1], starts[at]) }
  starts
}
