part of literal

pub spec fn Transcript.is_of(self, text: Str, alphabet: Alphabet) -> Bool {
  @places.map(place => place.symbol) == alphabet.symbols(text)
    and @indexes.size == text.size + 1
    and every at in 0..text.size + 1 { @indexes[at] == alphabet.index(text, at) }
}

pub spec fn Transcript.is_untied(self) -> Bool {
  every place in @places { place.may_start and place.may_end }
}

pub spec fn Transcript.search(
  self,
  word: [Letter],
  max_separators: Int,
  alphabet: Alphabet,
) -> Search {
  Search {
    word,
    kind: :banned,
    max_separators,
    symbols: @places.map(place => place.symbol),
    alphabet,
  }
}

// Whether it accounts for all that has got to its letter before the place `end`.
spec fn Progress.has_read(self, letter: Int, end: Int, search: Search) -> Bool {
  (every first in 0..end {
    if search.reaches(first, end - 1, letter) { @start <= first }
  })
    and @read_at <= max(end - 1, 0)
    and every at in 0..end {
      if search.has_letter(at, letter) { at <= @read_at }
    }
}

spec fn have_read(letters: [Progress], end: Int, search: Search) -> Bool {
  every letter in 0..letters.size { letters[letter].has_read(letter, end, search) }
}

// Whether no match that ends before the place `end` starts before what's noted at its last place.
spec fn cover_ends(starts: [Size], end: Int, search: Search) -> Bool {
  every last in 0..min(end, starts.size) {
    every first in 0..last + 1 {
      if search.is_match(first, last) { starts[last] <= first }
    }
  }
}

// Whether none starts before what's noted at any place up to its last.
pub spec fn are_earliest(starts: [Size], search: Search) -> Bool {
  starts.size == search.symbols.size and every last in 0..starts.size {
    every first in 0..last + 1 {
      if search.is_match(first, last) {
        every at in 0..last + 1 { starts[at] <= first }
      }
    }
  }
}

// What's a match by itself is one in the text around it.
proof fn matches_in_place(search: Search, text: Str, start: Int, end: Int) {
  spec alphabet = search.alphabet

  require search.kind == :banned and search.symbols == alphabet.symbols(text)
  require text.is_boundary(start) and text.is_boundary(end) and start <= end
  require is_whole_match(search.word, search.max_separators, text[start..end], alphabet)

  claim search.is_match(alphabet.index(text, start), alphabet.index(text, end) - 1)

  alphabet.reads_part(text, start, end)
  search.matches_in_part(alphabet.index(text, start), alphabet.index(text, end))
}

// So if the earliest start is too late for the bytes `start..end`, nothing around them is a match.
pub proof fn starts_no_sooner(starts: [Size], search: Search, text: Str, start: Int, end: Int) {
  spec alphabet = search.alphabet

  require search.kind == :banned and search.symbols == alphabet.symbols(text)
  require are_earliest(starts, search) and 0 <= start <= end <= text.size
  require starts.get(alphabet.index(text, end) - 1) is some(earliest)
    and earliest > alphabet.index(text, start)

  claim every from in 0..start + 1 {
    every to in end..text.size + 1 {
      if text.is_boundary(from) and text.is_boundary(to) {
        not is_whole_match(search.word, search.max_separators, text[from..to], alphabet)
      }
    }
  } by {
    alphabet.keeps_order(text, from, start)
    alphabet.keeps_order(text, end, to)
    if is_whole_match(search.word, search.max_separators, text[from..to], alphabet) {
      matches_in_place(search, text, from, to)
    }
  }
}

pub spec fn has_foreign_symbol(word: [Letter], text: Str, at: Int, alphabet: Alphabet) -> Bool {
  symbol = nth(alphabet.symbols(text), alphabet.index(text, at))
  alphabet.has_symbol_at(text, at)
    and not alphabet.is_separator(symbol)
    and every letter in word { not alphabet.stands_for(symbol, letter) }
}

// Nothing around such a symbol is a match.
pub proof fn stops_at_foreign(
  word: [Letter],
  max_separators: Int,
  text: Str,
  at: Int,
  alphabet: Alphabet,
) {
  require has_foreign_symbol(word, text, at, alphabet)
  claim every from in 0..at + 1 {
    every to in at + 1..text.size + 1 {
      if text.is_boundary(from) and text.is_boundary(to) {
        not is_whole_match(word, max_separators, text[from..to], alphabet)
      }
    }
  } by {
    search = Search {
      word,
      kind: :banned,
      max_separators,
      symbols: alphabet.symbols(text),
      alphabet,
    }

    (first, last) = (alphabet.index(text, from), alphabet.index(text, to) - 1)
    alphabet.keeps_order(text, from, at)
    alphabet.keeps_order(text, at, to)
    if is_whole_match(word, max_separators, text[from..to], alphabet) {
      matches_in_place(search, text, from, to)
      search.follows_way(first, last, word.size - 1, alphabet.index(text, at))
    }
  }
}
