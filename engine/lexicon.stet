// A list of words, sorted so that those that begin alike share a lane, with an index of which lanes
// can match from a given place. Usually that's one lane or none, and no others have to be run.

import ./alphabet { Alphabet }
import ./classes { Class, ClassSet, Classes, class_count, every_class, members }
import ./lanes { Lane, Word, pack }

const opening_size = 8

// The classes of the first few symbols from some place in a text, a byte each from the lowest. A
// run of one plain symbol may be given just once.
pub data Opening { classes: u64 = 0 }

// In an opening, this stands for a symbol that hasn't been read, and so could be anything. It's the
// class of `other` too, after which no more symbols matter.
const unknown: Class = 0

// Four symbols are nearly always enough to choose among the banned words.
pub inline fn Opening.at(text: Str, start: Size, alphabet: Alphabet, classes: Classes) -> Opening {
  proved require classes.are_of(alphabet) and text.is_boundary(start)
  claim never panics
  claim terminates

  var opening = Opening {}, at = start
  for place in 0..4 {
    invariant text.is_boundary(at)

    (symbol, end) = alphabet.next(text, at)
    opening.classes |= u64(classes.of_symbol[symbol]) << (8 * place)
    at = end
  }

  opening
}

// The opening from one symbol earlier.
pub inline fn Opening.after(self, class: Class) -> Opening {
  Opening { classes: (@classes <<% 8) | u64(class) }
}

pub inline fn Opening.class(self, place: Int) -> Class { u8((@classes >> (8 * place)) & 31) }

// For each place in an opening and each class, which of 64 lanes have a word that allows it there.
type Shelf = [[u64; class_count]; opening_size]

// The shelves `start..end`.
data Shelves { start: u32 = 0, end: u32 = 0 }

pub type Lexicon {
  pub readonly lanes: List<Lane>,
  pub readonly word_count: Size,
  pub readonly max_separators: Size,
  pub readonly longest: Size,
  shelves: List<Shelf>,
  by_first_class: [Shelves; class_count],
}
  claim every lane in @lanes { lane.is_within(@word_count) }
  claim every range in @by_first_class { range.end <= @shelves.size }
  claim @lanes.size <= 64 * @shelves.size and has_only_lanes_below(@shelves, @lanes.size)

spec fn has_only_lanes_below(shelves: [Shelf], count: Int) -> Bool {
  every index in 0..shelves.size {
    every class in 0..class_count {
      every bit in 0..64 {
        if has_bit(shelves[index][0][class], bit) { 64 * index + bit < count }
      }
    }
  }
}

pub spec fn Lexicon.is_for(self, alphabet: Alphabet) -> Bool {
  every lane in @lanes { lane.is_for(alphabet) }
}

// The index works for words in any order, but only narrows things down if they're sorted.
pub fn Lexicon.new(
  words: [Word],
  max_separators: Size,
  alphabet: Alphabet,
  classes: Classes,
) -> Lexicon {
  claim result.is_for(alphabet) and result.word_count == words.size

  packed = pack(words, alphabet)
  empty: Shelf = [[0; class_count]; opening_size]
  var lexicon = Lexicon {
    max_separators,
    longest: words.map(word => word.size).max() else 0,
    shelves: List.filled(packed.size.ceil_div(64), empty),
    by_first_class: [Shelves {}; class_count],
    lanes: packed,
    word_count: words.size,
  }

  for lane in 0..lexicon.lanes.size {
    var allowed: [ClassSet; opening_size] = [0; opening_size]
    for bit in members(lexicon.lanes[lane].last_bits) {
      invariant _rest.are_in(lexicon.lanes[lane].last_bits)

      word = words[lexicon.lanes[lane].word_at(bit)]
      for place, set in allowed_in_opening(word, classes, classes.gap(max_separators)) {
        allowed[place] |= set
      }
    }

    lexicon.shelve(lane, allowed)
  }

  lexicon
}

// The classes that can be at each place in the opening of a word's match.
fn allowed_in_opening(word: Word, classes: Classes, gap: ClassSet) -> [ClassSet; opening_size] {
  spelled = classes.spell(word)
  var allowed = [every_class; opening_size], reached = 0, so_far = spelled[0]
  allowed[0] = so_far
  for place in 1..opening_size {
    // One place may have been a run, and so several letters if they're the same.
    while reached + 1 < word.size and word[reached + 1] == word[reached] { reached += 1 }
    reached += 1
    if reached == word.size { break }
    so_far |= spelled[reached]
    allowed[place] = so_far | gap | (u32(1) << Int(unknown))
  }

  allowed
}

fn Lexicon.shelve(edit self, lane: Size, allowed: [ClassSet; opening_size]) {
  proved require lane < @lanes.size
  claim identical(@lanes, old @lanes) and @word_count == old @word_count

  shelf = lane / 64
  for place, set in allowed {
    invariant @shelves.size == old @shelves.size and has_only_lanes_below(@shelves, @lanes.size)

    for class in members(set) {
      invariant @shelves.size == old @shelves.size and has_only_lanes_below(@shelves, @lanes.size)

      @shelves[shelf][place][class] |= u64(1) << (lane % 64)
    }
  }

  for class in members(allowed[0]) {
    invariant every range in @by_first_class { range.end <= @shelves.size }

    edit range = @by_first_class[class]
    if range.end == 0 { range.start = u32(shelf) }
    range.end = u32(shelf + 1)
  }
}

// The lanes that may have a match with this opening.
pub inline fn Lexicon.candidates(self, opening: Opening) -> Candidates {
  claim result.lane_count() == @lanes.size

  range = @by_first_class[opening.class(0)]
  Candidates { lexicon: self, opening, next_shelf: range.start, end_shelf: range.end }
}

// Which of one shelf's lanes those are.
inline fn Lexicon.on_shelf(self, index: Size, opening: Opening) -> u64 {
  proved require index < @shelves.size
  claim every bit in 0..64 {
    if has_bit(result, bit) { 64 * index + bit < @lanes.size }
  }

  shelf = @shelves[index]
  var found = shelf[0][opening.class(0)]
  for place in 1..4 { found &= shelf[place][opening.class(place)] }
  if found == 0 { return 0 }
  for place in 4..opening_size { found &= shelf[place][opening.class(place)] }
  found
}

// `found` has what's left of the shelf before `next_shelf`.
pub type Candidates {
  lexicon: read Lexicon,
  opening: Opening,
  next_shelf: Size,
  end_shelf: Size,
  found: u64 = 0,
}
  claim @end_shelf <= @lexicon.shelves.size
  claim every bit in 0..64 {
    if has_bit(@found, bit) { 0 <= 64 * (@next_shelf - 1) + bit < @lexicon.lanes.size }
  }

pub spec fn Candidates.lane_count(self) -> Int { @lexicon.lanes.size }

// This gets smaller with each lane that's taken.
pub spec fn Candidates.work_left(self) -> Int { (max(@end_shelf - @next_shelf, 0) << 64) + @found }

pub inline fn Candidates.next(edit self) -> Size? {
  claim @lane_count() == (old self).lane_count()
  claim if result is some(number) {
    number < @lane_count() and @work_left() < (old self).work_left()
  }

  claim never panics
  claim terminates

  while @found == 0 {
    invariant @work_left() <= (old self).work_left()

    if @next_shelf >= @end_shelf { return none }
    @found = @lexicon.on_shelf(@next_shelf, @opening)
    @next_shelf += 1
  }

  bit = @found.trailing_zeros()
  prove has_bit(@found, bit)
  @found &= @found - 1
  64 * (@next_shelf - 1) + bit
}
