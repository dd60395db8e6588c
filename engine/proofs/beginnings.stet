part of beginnings

spec fn Next.has_all(self, set: ClassSet) -> Bool {
  every class in 0..class_count {
    if has_bit(set, class) { has_bit(@maybe, class) }
  }
}

pub spec fn Beginnings.is_looser_than(self, before: Beginnings) -> Bool {
  @first.has_all(before.first.maybe) and every first in 0..class_count {
    @second[first].has_all(before.second[first].maybe) and every second in 0..class_count {
      @third[first][second].has_all(before.third[first][second].maybe)
    }
  }
}

spec fn Beginnings.has_seconds(self, firsts: ClassSet, seconds: ClassSet) -> Bool {
  every first in 0..class_count {
    if has_bit(firsts, first) { @second[first].has_all(seconds) }
  }
}

spec fn Beginnings.has_thirds(self, firsts: ClassSet, seconds: ClassSet, thirds: ClassSet) -> Bool {
  every first in 0..class_count {
    every second in 0..class_count {
      if has_bit(firsts, first) and has_bit(seconds, second) {
        @third[first][second].has_all(thirds)
      }
    }
  }
}

// Whether the tables have all that `add` gives them for a word.
pub spec fn Beginnings.has_word(
  self,
  word: [ClassSet],
  max_separators: Size,
  classes: Classes,
) -> Bool {
  gap = classes.gap(max_separators)
  1 <= word.size <= 64
    and @first.has_all(word[0])
    and @has_seconds(word[0], letters_after(word, 0) | gap)
    and @has_thirds(word[0], gap, letters_after(word, 0) | classes.gap(max_separators - 1))
    and @has_thirds(word[0], word[0], letters_after(word, 0) | gap)
    and (word.size == 1 or @has_thirds(word[0], word[1], letters_after(word, 1) | gap))
    and (word.size > 2 or @has_thirds(word[0], word[word.size - 1], every_class))
}

pub spec fn Beginnings.may_begin(
  self,
  count: Int,
  first: Class,
  second: Class,
  third: Class,
) -> Bool {
  match count {
    1 => has_bit(@first.maybe, first)
    2 => has_bit(@second[first].maybe, second)
    else => has_bit(@third[first][second].maybe, third)
  }
}

// Whether they allow what's left of some symbols, from one place on.
pub spec fn Beginnings.allow(self, symbols: [u32], first: Int, classes: Classes) -> Bool {
  @may_begin(
    symbols.size - first,
    classes.class_at(symbols, first),
    classes.class_at(symbols, first + 1),
    classes.class_at(symbols, first + 2),
  )
}

proof fn Beginnings.allow_way(
  self,
  search: Search,
  classes: Classes,
  first: Int,
  last: Int,
  letter: Int,
) {
  require classes.cover(search.alphabet) and 0 <= search.max_separators <= 1 << 56
  require every symbol in search.symbols { symbol < search.alphabet.size }
  require @has_word(classes.spelling(search.word), search.max_separators, classes)
  require search.reaches(first, last, letter)
  require last == search.symbols.size - 1
    or (last > first and letter == search.word.size - 1 and search.has_letter(last, letter))
  claim @allow(search.symbols, first, classes)

  word = classes.spelling(search.word)
  second = search.letter_on_way(first, last, letter, first + 1)
  third = search.letter_on_way(first, last, letter, first + 2)
  search.follows_way(first, last, letter, first)
  classes.cover_step(search, first, 0, 0)
  if last > first {
    search.follows_way(first, last, letter, first + 1)
    classes.cover_step(search, first + 1, 0, second)
  }

  if last > first + 1 {
    search.follows_way(first, last, letter, first + 2)
    classes.cover_step(search, first + 2, second, third)
    class = classes.class_at(search.symbols, first + 2)
    if search.has_letter(first + 1, second) {
      prove has_bit(letters_after(word, second) | classes.gap(search.max_separators), class)
    } else {
      prove has_bit(letters_after(word, 0) | classes.gap(search.max_separators - 1), class)
    }
  }
}

// The tables never rule out a match that crosses a cut.
pub proof fn Beginnings.never_miss(self, search: Search, classes: Classes, first: Int, cut: Int) {
  require classes.cover(search.alphabet) and 0 <= search.max_separators <= 1 << 56
  require every symbol in search.symbols { symbol < search.alphabet.size }
  require @has_word(classes.spelling(search.word), search.max_separators, classes)
  require search.crosses(first, cut) and first < cut
  claim @allow(search.symbols, first, classes)

  prove every last in cut..search.symbols.size {
    if search.is_match(first, last) { @allow(search.symbols, first, classes) }
  } by {
    @allow_way(search, classes, first, last, search.word.size - 1)
  }

  prove every letter in 0..search.word.size {
    if search.reaches(first, search.symbols.size - 1, letter) {
      @allow(search.symbols, first, classes)
    }
  } by {
    @allow_way(search, classes, first, search.symbols.size - 1, letter)
  }
}
