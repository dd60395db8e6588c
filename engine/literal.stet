// Says which stretches of a text lie within a match that needs no lookalike.
//
// A letter may share its symbol with its lookalikes, so the text is read again, in an alphabet that
// has none. Few messages need that, so a word is followed a letter at a time, and has no lane.

import ./alphabet { Alphabet, Letter, Symbol, nth }
import ./edges { Edges, char_at }
import ./lanes { Word }
import ./matching { Search }

part proofs/literal

// Whether all of a text is one match of a word.
pub spec fn is_whole_match(
  word: [Letter],
  max_separators: Int,
  text: Str,
  alphabet: Alphabet,
) -> Bool {
  opaque

  symbols = alphabet.symbols(text)
  Search { word, kind: :banned, max_separators, symbols, alphabet }.is_match(0, symbols.size - 1)
}

// Makes an alphabet in which each character stands only for itself.
pub fn literal_alphabet(separators: Str, spelled: Str, lookalikes: [(Char, Text)]) -> Alphabet {
  // The symbols stay listed, since a mark that isn't may be ignored.
  Alphabet.new(separators, spelled, lookalikes.map(((symbol, _)) => (symbol, "")))
}

// Whether the character at a byte is neither a separator nor one of a word's letters.
pub fn is_foreign(word: Word, text: Str, at: Size, alphabet: Alphabet) -> Bool {
  proved require at < text.size
  claim if result { has_foreign_symbol(word, text, at, alphabet) }
  claim never panics
  claim terminates

  symbol = alphabet.symbol_starting_at(text, at) else return false
  not alphabet.is_separator(symbol) and not word.any(letter => spells(symbol, letter, alphabet))
}

inline fn spells(symbol: Symbol, letter: Letter, alphabet: Alphabet) -> Bool {
  alphabet.stand_ins.get(letter) is some(stand_ins) and stand_ins.has(symbol)
}

// One of a text's symbols, and whether a match may start and end with it.
data Place { symbol: Symbol, may_start: Bool, may_end: Bool }

// A text's places, and for each byte how many of them start before it.
pub type Transcript { places: List<Place>, pub readonly indexes: List<Size> }

pub fn Transcript.new(text: Str, edges: Edges, alphabet: Alphabet) -> Transcript {
  claim result.is_of(text, alphabet) and (edges.tie != :untied or result.is_untied())
  claim never panics
  claim terminates

  var places = List<Place>(), indexes: List<Size> = [0]
  places.reserve(text.size)
  indexes.reserve(text.size)
  for at in 0..text.size {
    invariant indexes.size == at + 1 and places.size == alphabet.index(text, at)
    invariant every done in 0..at + 1 { indexes[done] == alphabet.index(text, done) }
    invariant every index, place in places { place.symbol == nth(alphabet.symbols(text), index) }

    if alphabet.symbol_starting_at(text, at) is some(symbol) {
      places.push(Place {
        symbol,
        may_start: edges.may_start(text, at, alphabet),
        may_end: edges.may_end(text, char_at(text, at).1, alphabet),
      })
    }

    indexes.push(places.size)
  }

  Transcript { places, indexes }
}

// The earliest start of the partial matches that have got to a letter, and where it was last read.
// A start that's past the last place means that there's none.
data Progress { start: Size, read_at: Size }

// For each place, the earliest start of the word's matches that end there or later.
pub fn Transcript.earliest_starts(
  self,
  word: Word,
  max_separators: Size,
  alphabet: Alphabet,
) -> List<Size> {
  spec search = @search(word, max_separators, alphabet)

  claim if @is_untied() { are_earliest(result, search) }
  claim never panics
  claim terminates

  nowhere = @places.size
  var letters = List.filled(word.size, Progress { start: nowhere, read_at: 0 })
  var starts = List.filled(@places.size, Size(nowhere))
  for at, place in @places {
    invariant if @is_untied() {
      have_read(letters, at, search) and cover_ends(starts, at, search)
    }

    @read(at, word, max_separators, alphabet, edit letters)
    last = letters[word.size - 1]
    if last.read_at == at and place.may_end { starts[at] = last.start }
  }

  spec by_end = starts
  var earliest = nowhere
  for at in reverse 0..@places.size {
    invariant earliest >= 0 and every later in at..starts.size {
      earliest <= by_end[later] and every each in at..later + 1 { starts[each] <= by_end[later] }
    }

    earliest = min(earliest, starts[at])
    starts[at] = earliest
  }

  starts
}

// Moves each of a word's letters on by the symbol at one place.
inline fn Transcript.read(
  self,
  at: Size,
  word: Word,
  max_separators: Size,
  alphabet: Alphabet,
  edit letters: [Progress],
) {
  spec search = @search(word, max_separators, alphabet)
  spec was_right = @is_untied() and have_read(old letters, at, search)

  proved require at < @places.size and letters.size == word.size
  claim if was_right { have_read(letters, at + 1, search) }
  claim never panics
  claim terminates

  (place, nowhere) = (@places[at], @places.size)
  for letter in reverse 0..word.size {
    invariant if was_right {
      every done in letter..word.size { letters[done].has_read(done, at + 1, search) }
    }

    var start = letters[letter].start
    if spells(place.symbol, word[letter], alphabet) {
      if letter > 0 { start = min(start, letters[letter - 1].start) }
      if letter == 0 and place.may_start { start = min(start, at) }
      letters[letter] = Progress { start, read_at: at }
    } else if not alphabet.is_separator(place.symbol)
        or at - letters[letter].read_at > max_separators {
      letters[letter].start = nowhere
    }
  }
}
