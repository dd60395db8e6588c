part of lexicon

spec fn has_only_lanes_below(shelves: [Shelf], count: Int) -> Bool {
  every index in 0..shelves.size {
    every class in 0..class_count {
      every bit in 0..64 {
        if has_bit(shelves[index][0][class], bit) { 64 * index + bit < count }
      }
    }
  }
}

spec fn has_lane(shelves: [Shelf], lane: Int, place: Int, class: Int) -> Bool {
  0 <= lane < 64 * shelves.size
    and 0 <= place < opening_size
    and 0 <= class < class_count
    and has_bit(shelves[lane / 64][place][class], lane % 64)
}

// Whether each shelf that has a first class is in that class's range.
spec fn are_listed(shelves: [Shelf], by_first_class: [Shelves; class_count]) -> Bool {
  every index in 0..shelves.size {
    every class in 0..class_count {
      shelves[index][0][class] == 0
        or by_first_class[class].start <= index < by_first_class[class].end
    }
  }
}

spec fn is_within(before: [Shelf], after: [Shelf]) -> Bool {
  before.size == after.size and every lane in 0..64 * before.size {
    every place in 0..opening_size {
      every class in 0..class_count {
        if has_lane(before, lane, place, class) { has_lane(after, lane, place, class) }
      }
    }
  }
}

spec fn is_on_shelf(shelves: [Shelf], lane: Int, allowed: [ClassSet; opening_size]) -> Bool {
  every place in 0..opening_size {
    every class in 0..class_count {
      if has_bit(allowed[place], class) { has_lane(shelves, lane, place, class) }
    }
  }
}

// Whether a class can be at this place in the opening of a word's match.
spec fn may_open(spelled: [ClassSet], gap: ClassSet, place: Int, class: Int) -> Bool {
  (any letter in 0..min(place + 1, spelled.size) { has_bit(spelled[letter], class) })
    or (place > 0 and (class == unknown or place >= spelled.size or has_bit(gap, class)))
}

spec fn allows_word(allowed: [ClassSet; opening_size], spelled: [ClassSet], gap: ClassSet) -> Bool {
  every place in 0..opening_size {
    every class in 0..class_count {
      if may_open(spelled, gap, place, class) { has_bit(allowed[place], class) }
    }
  }
}

spec fn has_letters_up_to(set: ClassSet, spelled: [ClassSet], last: Int) -> Bool {
  every letter in 0..min(last + 1, spelled.size) {
    every class in 0..class_count {
      if has_bit(spelled[letter], class) { has_bit(set, class) }
    }
  }
}

spec fn Lexicon.has_openings(self, number: Int, classes: Classes) -> Bool {
  @lanes.get(number) is some(lane) and every bit in 0..64 {
    if has_bit(lane.last_bits, bit) {
      @words.get(lane.word_number(bit)) is some(word) and every place in 0..opening_size {
        every class in 0..class_count {
          if may_open(classes.spelling(word), classes.gap(@max_separators), place, class) {
            has_lane(@shelves, number, place, class)
          }
        }
      }
    }
  }
}

// Whether the index has a lane under each of an opening's classes.
pub spec fn Lexicon.is_candidate(self, lane: Int, opening: Opening) -> Bool {
  every place in 0..opening_size { has_lane(@shelves, lane, place, opening.class(place)) }
}

proof fn opens_with(
  search: Search,
  classes: Classes,
  first: Int,
  last: Int,
  letter: Int,
  place: Int,
) {
  require classes.cover(search.alphabet) and 0 <= search.max_separators <= 1 << 56
  require every symbol in search.symbols { symbol < search.alphabet.size }
  require search.reaches(first, last, letter) and place >= 0
  require letter == search.word.size - 1 or last == search.symbols.size - 1
  claim may_open(
    classes.spelling(search.word),
    classes.gap(search.max_separators),
    place,
    classes.class_at(search.symbols, first + place),
  )

  at = first + place
  if at <= last {
    search.follows_way(first, last, letter, at)
    here = search.letter_on_way(first, last, letter, at)
    before = if place == 0 { 0 } else { search.letter_on_way(first, last, letter, at - 1) }
    classes.cover_step(search, at, before, here)
  }
}

// The index never leaves out the lane of a match, or of a partial one that reaches the text's end.
pub proof fn Lexicon.never_misses(
  self,
  number: Int,
  bit: Int,
  text: Str,
  first: Int,
  last: Int,
  letter: Int,
  opening: Opening,
  alphabet: Alphabet,
  classes: Classes,
) {
  require @is_complete(alphabet, classes) and classes.cover(alphabet)
  require 0 <= number < @lanes.size and has_bit(@lanes[number].last_bits, bit)
  require opening.is_at(alphabet.symbols(text), first, classes)

  spec search = @search(@lanes[number].word_number(bit), alphabet.symbols(text), alphabet)

  require search.reaches(first, last, letter)
  require letter == search.word.size - 1 or last == search.symbols.size - 1

  claim @is_candidate(number, opening)

  unfold @is_complete(alphabet, classes)
  prove @has_openings(number, classes)
  prove every place in 0..opening_size {
    may_open(
      classes.spelling(search.word),
      classes.gap(@max_separators),
      place,
      opening.class(place),
    )
  } by {
    opens_with(search, classes, first, last, letter, place)
  }
}

pub proof fn Lexicon.has_lanes(self, alphabet: Alphabet, classes: Classes) {
  require @is_complete(alphabet, classes)
  claim every word in 0..@words.size {
    any lane in @lanes { lane.has_number(word) }
  }

  claim every lane in @lanes { lane.is_made_of(@words, alphabet) }

  unfold @is_complete(alphabet, classes)
}
