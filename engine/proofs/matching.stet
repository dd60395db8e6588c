part of matching

// The letter at a place, on one of the ways from `first` that reach `letter` at `last`.
pub spec fn Search.letter_on_way(self, first: Int, last: Int, letter: Int, at: Int) -> Int {
  opaque

  decreases max(last - at, 0)
  claim letter - max(last - at, 0) <= result <= letter

  if at >= last { return letter }
  stays = @reaches(first, last - 1, letter) and @is_step(last, letter, letter)
  @letter_on_way(first, last - 1, if stays { letter } else { letter - 1 }, at)
}

// Each place on the way is reached, and is a step from the one before. Any other start that
// reaches it goes on to the end too.
pub proof fn Search.follows_way(self, first: Int, last: Int, letter: Int, at: Int) {
  spec here = @letter_on_way(first, last, letter, at)

  require @reaches(first, last, letter) and first <= at <= last
  decreases last - at

  claim @reaches(first, at, here) and (at < last or here == letter)
  claim if at == first {
    here == 0 and @has_letter(at, 0)
  } else {
    @is_step(at, @letter_on_way(first, last, letter, at - 1), here)
  }

  claim every start in 0..at + 1 {
    if @reaches(start, at, here) { @reaches(start, last, letter) }
  }

  stays = @reaches(first, last - 1, letter) and @is_step(last, letter, letter)
  before = if stays { letter } else { letter - 1 }
  if at < last { @follows_way(first, last - 1, before, at) }
}

// A letter that has been reached was read somewhere.
pub proof fn Search.was_read(self, first: Int, last: Int, letter: Int) {
  require @reaches(first, last, letter)
  decreases last - first
  claim any at in first..last + 1 { @reaches(first, at, letter) and @has_letter(at, letter) }

  if not @has_letter(last, letter) { @was_read(first, last - 1, letter) }
}

pub spec fn Search.letter_at(self, first: Int, last: Int, at: Int) -> Int {
  @letter_on_way(first, last, @word.size - 1, at)
}

// A shortest match reads its first letter only at its start, and its last only at its end. No
// later start catches up with it.
pub proof fn Search.follows_shortest(self, first: Int, last: Int, at: Int) {
  spec here = @letter_at(first, last, at)

  require @is_shortest(first, last) and first <= at <= last

  claim @reaches(first, at, here) and (here == @word.size - 1) == (at == last)
  claim at == last or not @reaches(first, at, @word.size - 1)
  claim if at == first {
    here == 0 and @has_letter(at, 0)
  } else {
    @is_step(at, @letter_at(first, last, at - 1), here) and (here > 0 or not @has_letter(at, 0))
  }

  claim every start in first + 1..at + 1 { not @reaches(start, at, here) }

  @follows_way(first, last, @word.size - 1, at)
}

// So hiding the shortest matches hides some of every match.
pub proof fn Search.has_shortest_inside(self, first: Int, last: Int) {
  require @is_match(first, last)
  decreases last - first
  claim any start in first..last + 1 {
    any end in start..last + 1 { @is_shortest(start, end) }
  }

  prove every start in first..last + 1 {
    every end in start..last + 1 {
      if @is_match(start, end) and end - start < last - first {
        any inner in first..last + 1 {
          any to in inner..last + 1 { @is_shortest(inner, to) }
        }
      }
    }
  } by {
    @has_shortest_inside(start, end)
  }
}

// No match reaches over `other`.
pub proof fn Search.has_no_other(self, first: Int, last: Int, letter: Int) {
  require @reaches(first, last, letter)
  claim every at in first..last + 1 { nth(@symbols, at) != other }
}

// A symbol for each letter in turn is a match.
pub proof fn Search.reaches_in_turn(self, first: Int, letter: Int) {
  require letter >= 0 and every each in 0..letter + 1 { @has_letter(first + each, each) }
  decreases letter
  claim @reaches(first, first + letter, letter)

  if letter > 0 { @reaches_in_turn(first, letter - 1) }
}

// A match goes on over repeats of its last symbol.
pub proof fn Search.repeats_last(self, first: Int, last: Int, later: Int) {
  require @is_match(first, last) and last <= later < @symbols.size
  require every at in last..later + 1 { @symbols[at] == @symbols[last] }
  decreases later - last
  claim @is_match(first, later)

  if last < later { @repeats_last(first, last, later - 1) }
}

// A match that crosses a cut has got somewhere at each symbol before it.
pub proof fn Search.passes(self, first: Int, cut: Int, at: Int) {
  require @crosses(first, cut) and first <= at <= cut and at < @symbols.size
  claim any letter in 0..@word.size { @reaches(first, at, letter) }

  prove every last in at..@symbols.size {
    every letter in 0..@word.size {
      if @reaches(first, last, letter) {
        @reaches(first, at, @letter_on_way(first, last, letter, at))
      }
    }
  }
}

pub proof fn Search.crosses_no_other(self, first: Int, cut: Int, at: Int) {
  require @crosses(first, cut) and first <= at <= cut and at < @symbols.size
  claim nth(@symbols, at) != other

  @passes(first, cut, at)
}

// A plain symbol on the way is always read as a letter.
pub proof fn Search.reads_plain(self, first: Int, last: Int, letter: Int, at: Int) {
  require @reaches(first, last, letter) and first <= at <= last and @alphabet.is_plain(@symbols[at])
  claim @has_letter(at, @letter_on_way(first, last, letter, at))
}

pub spec fn Search.part(self, start: Int, end: Int) -> Search {
  require 0 <= start <= end <= @symbols.size

  Search { ..self, symbols: @symbols[start..end] }
}

// What's around a match makes no difference to it.
pub proof fn Search.matches_in_part(self, start: Int, end: Int) {
  require 0 <= start <= end <= @symbols.size

  spec part = @part(start, end)

  claim every first in start..end {
    every last in first..end {
      every letter in 0..@word.size {
        part.reaches(first - start, last - start, letter) == @reaches(first, last, letter)
      }
    }
  }

  claim every first in 0..end - start {
    every last in first..end - start {
      part.is_match(first, last) == @is_match(first + start, last + start)
    }
  }

  claim every first in start..end {
    every last in first..end {
      @is_shortest(first, last) == part.is_shortest(first - start, last - start)
    }
  }
}

// A match that crosses a cut does so in any part that has its start and the cut.
pub proof fn Search.crosses_in_part(self, start: Int, end: Int, first: Int, cut: Int) {
  require 0 <= start <= first < cut <= end <= @symbols.size and @crosses(first, cut)
  claim @part(start, end).crosses(first - start, cut - start)

  @matches_in_part(start, end)
  prove every last in end - 1..@symbols.size {
    every letter in 0..@word.size {
      if @reaches(first, last, letter) {
        @reaches(first, end - 1, @letter_on_way(first, last, letter, end - 1))
      }
    }
  }
}

// Each letter up to the one that's reached was read.
pub proof fn Search.has_read(self, first: Int, last: Int, letter: Int, earlier: Int) {
  require @reaches(first, last, letter) and 0 <= earlier <= letter
  decreases last - first
  claim any at in first..last + 1 { @has_letter(at, earlier) }

  if earlier == letter { return }
  if @reaches(first, last - 1, letter) {
    @has_read(first, last - 1, letter, earlier)
  } else {
    @has_read(first, last - 1, letter - 1, earlier)
  }
}

// A match of any kind is still one when separators may stand for their letters.
pub proof fn Search.loosens(self) {
  spec loose = Search { ..self, kind: :banned }

  claim every first in 0..@symbols.size {
    every last in first..@symbols.size {
      if @is_match(first, last) { loose.is_match(first, last) }
    }
  } by {
    @reaches_loosely(first, last, @word.size - 1)
  }
}

proof fn Search.reaches_loosely(self, first: Int, last: Int, letter: Int) {
  decreases max(last - first, 0)
  claim if @reaches(first, last, letter) {
    Search { ..self, kind: :banned }.reaches(first, last, letter)
  }

  if first < last {
    @reaches_loosely(first, last - 1, letter)
    @reaches_loosely(first, last - 1, letter - 1)
  }
}
