part of lexicon

spec fn has_only_lanes_below(shelves: [Shelf], count: Int) -> Bool {
  every index in 0..shelves.size {
    every class in 0..class_count {
      every bit in 0..64 {
        if has_bit(shelves[index][0][class], bit) { 64 * index + bit < count }
      }
    }
  }
}

spec fn has_lane(shelves: [Shelf], lane: Int, place: Int, class: Int) -> Bool {
  0 <= lane < 64 * shelves.size
    and 0 <= place < opening_size
    and 0 <= class < class_count
    and has_bit(shelves[lane / 64][place][class], lane % 64)
}

// Whether each shelf that has a first class is in that class's range.
spec fn are_listed(shelves: [Shelf], by_first_class: [Shelves; class_count]) -> Bool {
  every index in 0..shelves.size {
    every class in 0..class_count {
      shelves[index][0][class] == 0
        or by_first_class[class].start <= index < by_first_class[class].end
    }
  }
}

spec fn is_within(before: [Shelf], after: [Shelf]) -> Bool {
  before.size == after.size and every lane in 0..64 * before.size {
    every place in 0..opening_size {
      every class in 0..class_count {
        if has_lane(before, lane, place, class) { has_lane(after, lane, place, class) }
      }
    }
  }
}

spec fn is_on_shelf(shelves: [Shelf], lane: Int, allowed: [ClassSet; opening_size]) -> Bool {
  every place in 0..opening_size {
    every class in 0..class_count {
      if has_bit(allowed[place], class) { has_lane(shelves, lane, place, class) }
    }
  }
}

// The furthest letter that a match can have got to, some places after it was at this one. One place
// may be a run, and so several letters if they're the same.
spec fn furthest(word: [Letter], letter: Int, places: Int) -> Int {
  opaque

  decreases max(word.size - letter, 0)
  claim result >= letter and (places > 0 or result == letter)
  claim letter < 0 or result >= min(letter + places, word.size)

  if places <= 0 or not 0 <= letter < word.size { return letter }
  furthest(word, letter + 1, if word.get(letter + 1) == word[letter] { places } else { places - 1 })
}

proof fn goes_further(word: [Letter], letter: Int) {
  require 0 <= letter < word.size
  claim every places in 1..opening_size + 1 {
    left = if word.get(letter + 1) == word[letter] { places } else { places - 1 }
    furthest(word, letter, places) == furthest(word, letter + 1, left)
  }
}

// Whether a class can be at this place in the opening of a word's match.
spec fn may_open(word: [Letter], classes: Classes, gap: ClassSet, place: Int, class: Int) -> Bool {
  may_read(classes.spelling(word), gap, furthest(word, 0, place), class)
    or (place > 0 and class == unknown)
}

// Whether it can be where a match has got no further than this letter, and may be over.
spec fn may_read(spelled: [ClassSet], gap: ClassSet, limit: Int, class: Int) -> Bool {
  (any letter in 0..min(limit + 1, spelled.size) { has_bit(spelled[letter], class) })
    or limit >= spelled.size
    or (limit > 0 and has_bit(gap, class))
}

spec fn allows_word(
  allowed: [ClassSet; opening_size],
  word: [Letter],
  classes: Classes,
  gap: ClassSet,
) -> Bool {
  every place in 0..opening_size {
    every class in 0..class_count {
      if may_open(word, classes, gap, place, class) { has_bit(allowed[place], class) }
    }
  }
}

// The class at a place of an opening that gives each run of a plain symbol once.
spec fn packed_class(
  symbols: [Symbol],
  at: Int,
  place: Int,
  alphabet: Alphabet,
  classes: Classes,
) -> Class {
  opaque

  decreases max(symbols.size - at, 0)
  claim at < symbols.size or result == unknown

  if at >= symbols.size { return unknown }
  if place <= 0 { return classes.class_at(symbols, at) }
  packed_class(
    symbols,
    at + 1,
    if is_repeated(symbols, at, alphabet) { place } else { place - 1 },
    alphabet,
    classes,
  )
}

pub spec fn is_repeated(symbols: [Symbol], at: Int, alphabet: Alphabet) -> Bool {
  alphabet.is_plain(nth(symbols, at)) and nth(symbols, at + 1) == nth(symbols, at)
}

// How such an opening goes back by one symbol.
pub proof fn Opening.stays_packed(
  self,
  symbols: [Symbol],
  at: Int,
  alphabet: Alphabet,
  classes: Classes,
) {
  require @is_packed_at(symbols, at + 1, alphabet, classes) and 0 <= at < symbols.size

  spec before = if is_repeated(symbols, at, alphabet) {
    self
  } else {
    @after(classes.class_at(symbols, at))
  }

  claim before.is_packed_at(symbols, at, alphabet, classes)
}

spec fn has_letters_up_to(set: ClassSet, spelled: [ClassSet], last: Int) -> Bool {
  every letter in 0..min(last + 1, spelled.size) {
    every class in 0..class_count {
      if has_bit(spelled[letter], class) { has_bit(set, class) }
    }
  }
}

spec fn Lexicon.has_openings(self, number: Int, classes: Classes) -> Bool {
  @lanes.get(number) is some(lane) and every bit in 0..64 {
    if has_bit(lane.last_bits, bit) {
      @words.get(lane.word_number(bit)) is some(word) and every place in 0..opening_size {
        every class in 0..class_count {
          if may_open(word, classes, classes.gap(@max_separators), place, class) {
            has_lane(@shelves, number, place, class)
          }
        }
      }
    }
  }
}

// Whether the index has a lane under each of an opening's classes.
pub spec fn Lexicon.is_candidate(self, lane: Int, opening: Opening) -> Bool {
  every place in 0..opening_size { has_lane(@shelves, lane, place, opening.class(place)) }
}

proof fn opens_with(
  search: Search,
  classes: Classes,
  first: Int,
  last: Int,
  letter: Int,
  place: Int,
) {
  require classes.cover(search.alphabet) and 0 <= search.max_separators <= 1 << 56
  require every symbol in search.symbols { symbol < search.alphabet.size }
  require search.reaches(first, last, letter) and place >= 0
  require letter == search.word.size - 1 or last == search.symbols.size - 1
  claim may_open(
    search.word,
    classes,
    classes.gap(search.max_separators),
    place,
    classes.class_at(search.symbols, first + place),
  )

  at = first + place
  if at <= last { search.follows_way(first, last, letter, at) }
}

proof fn opens_packed(
  search: Search,
  classes: Classes,
  first: Int,
  last: Int,
  letter: Int,
  at: Int,
  limit: Int,
  place: Int,
) {
  spec here = search.letter_on_way(first, last, letter, at)
  spec class = packed_class(search.symbols, at, place, search.alphabet, classes)

  require classes.cover(search.alphabet) and 0 <= search.max_separators <= 1 << 56
  require every symbol in search.symbols { symbol < search.alphabet.size }
  require search.reaches(first, last, letter) and first <= at <= last and place >= 0
  require letter == search.word.size - 1 or last == search.symbols.size - 1
  require here <= limit and (at == first or place > 0 or limit > 0)
  decreases (last - at, max(search.word.size - limit, 0))

  claim (place > 0 and class == unknown)
    or may_read(
      classes.spelling(search.word),
      classes.gap(search.max_separators),
      furthest(search.word, limit, place),
      class,
    )

  search.follows_way(first, last, letter, at)
  if place == 0 { return }

  if at == last or limit >= search.word.size { return }
  search.follows_way(first, last, letter, at + 1)
  if search.word.get(limit + 1) == search.word[limit] {
    opens_packed(search, classes, first, last, letter, at, limit + 1, place)
  } else if is_repeated(search.symbols, at, search.alphabet) {
    search.reads_plain(first, last, letter, at + 1)
    opens_packed(search, classes, first, last, letter, at + 1, limit, place)
  } else {
    opens_packed(search, classes, first, last, letter, at + 1, limit + 1, place - 1)
  }
}

// The index never leaves out the lane of a match, or of a partial one that reaches the text's end.
pub proof fn Lexicon.never_misses(
  self,
  number: Int,
  bit: Int,
  text: Str,
  first: Int,
  last: Int,
  letter: Int,
  opening: Opening,
  alphabet: Alphabet,
  classes: Classes,
) {
  require @is_complete(alphabet, classes) and classes.cover(alphabet)
  require 0 <= number < @lanes.size and has_bit(@lanes[number].last_bits, bit)
  require opening.is_at(alphabet.symbols(text), first, classes)
    or opening.is_packed_at(alphabet.symbols(text), first, alphabet, classes)

  spec search = @search(@lanes[number].word_number(bit), alphabet.symbols(text), alphabet)

  require search.reaches(first, last, letter)
  require letter == search.word.size - 1 or last == search.symbols.size - 1

  claim @is_candidate(number, opening)

  unfold @is_complete(alphabet, classes)
  prove every place in 0..opening_size {
    may_open(search.word, classes, classes.gap(@max_separators), place, opening.class(place))
  } by {
    opens_with(search, classes, first, last, letter, place)
    search.follows_way(first, last, letter, first)
    opens_packed(search, classes, first, last, letter, first, 0, place)
  }
}

pub proof fn Lexicon.has_lanes(self, alphabet: Alphabet, classes: Classes) {
  require @is_complete(alphabet, classes)
  claim every word in 0..@words.size {
    any lane in @lanes { lane.has_number(word) }
  }

  claim every lane in @lanes { lane.is_made_of(@words, alphabet) }
}
