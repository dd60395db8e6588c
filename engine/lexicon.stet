// A list of words, sorted so that those that begin alike share a lane, with an index of which lanes
// can match from a given place. Usually that's one lane or none, and no others have to be run.

import ./alphabet { Alphabet, Kind, Letter, Symbol, nth }
import ./classes { Class, ClassSet, Classes, class_count, every_class, members }
import ./lanes { Lane, Word, pack }
import ./matching { Search }

part proofs/lexicon

const opening_size = 8

// The classes of the first few symbols from some place in a text, a byte each from the lowest. A
// run of one plain symbol may be given just once.
pub data Opening { classes: u64 = 0 }

// In an opening, this stands for a symbol that hasn't been read, and so could be anything. It's the
// class of `other` too, after which no more symbols matter.
const unknown: Class = 0

// Whether it's the opening from one place in some symbols, as far as it has been read.
pub spec fn Opening.is_at(self, symbols: [Symbol], first: Int, classes: Classes) -> Bool {
  every place in 0..opening_size {
    @class(place) == classes.class_at(symbols, first + place)
      or (place > 0 and @class(place) == unknown)
  }
}

// The same, with each run of a plain symbol given once.
pub spec fn Opening.is_packed_at(
  self,
  symbols: [Symbol],
  first: Int,
  alphabet: Alphabet,
  classes: Classes,
) -> Bool {
  every place in 0..opening_size {
    @class(place) == packed_class(symbols, first, place, alphabet, classes)
  }
}

// Four symbols are nearly always enough to choose among the banned words.
pub inline fn Opening.at(text: Str, start: Size, alphabet: Alphabet, classes: Classes) -> Opening {
  proved require classes.are_of(alphabet) and text.is_boundary(start)
  claim result.is_at(alphabet.symbols(text), alphabet.index(text, start), classes)
  claim never panics
  claim terminates

  spec (symbols, first) = (alphabet.symbols(text), alphabet.index(text, start))
  proof alphabet.keeps_order(text, start, start)
  var opening = Opening {}, at = start
  for place in 0..4 {
    invariant text.is_boundary(at) and alphabet.index(text, at) == min(first + place, symbols.size)
    invariant every each in 0..opening_size {
      opening.class(each)
        == if each < place { classes.class_at(symbols, first + each) } else { unknown }
    }

    (symbol, end) = alphabet.next(text, at)
    opening.classes |= u64(classes.of_symbol[symbol]) << (8 * place)
    at = end
  }

  opening
}

// The opening from one symbol earlier.
pub inline fn Opening.after(self, class: Class) -> Opening {
  claim result.byte(0) == class and result.class(0) == class
  claim every place in 1..opening_size {
    result.byte(place) == @byte(place - 1) and result.class(place) == @class(place - 1)
  }

  Opening { classes: (@classes <<% 8) | u64(class) }
}

// The opening from the last few of its places.
pub inline fn Opening.last(self, count: Int) -> Opening {
  require 1 <= count <= opening_size

  Opening { classes: @classes >> (8 * (opening_size - count)) }
}

pub spec fn Opening.byte(self, place: Int) -> u8 {
  if 0 <= place < opening_size { u8.wrap(@classes >> (8 * place)) } else { 0 }
}

pub inline fn Opening.class(self, place: Int) -> Class {
  require 0 <= place < opening_size
  claim never panics

  u8((@classes >> (8 * place)) & 31)
}

// For each place in an opening and each class, which of 64 lanes have a word that allows it there.
type Shelf = [[u64; class_count]; opening_size]

// The shelves `start..end`.
data Shelves { start: u32 = 0, end: u32 = 0 }

pub type Lexicon {
  pub readonly lanes: List<Lane>,
  pub readonly words: ProofOnly<List<Word>>,
  pub readonly kind: ProofOnly<Kind>,
  pub readonly word_count: Size,
  pub readonly max_separators: Size,
  pub readonly longest: Size,
  shelves: List<Shelf>,
  by_first_class: [Shelves; class_count],
}
  claim @word_count == @words.size and every lane in @lanes { lane.is_within(@word_count) }
  claim every lane in @lanes { lane.kind == @kind }
  claim every range in @by_first_class { range.end <= @shelves.size }
  claim @lanes.size <= 64 * @shelves.size and has_only_lanes_below(@shelves, @lanes.size)
  claim are_listed(@shelves, @by_first_class)
  claim every word in @words { word.size <= @longest }

pub spec fn Lexicon.is_for(self, alphabet: Alphabet) -> Bool {
  every lane in @lanes { lane.is_for(alphabet) }
}

// Whether each word has its automaton in a lane, and the index has all of that lane's openings.
pub spec fn Lexicon.is_complete(self, alphabet: Alphabet, classes: Classes) -> Bool {
  opaque

  (every word in 0..@words.size {
    any lane in @lanes { lane.has_number(word) }
  })
    and (every lane in @lanes { lane.is_made_of(@words, alphabet) })
    and every number in 0..@lanes.size { @has_openings(number, classes) }
}

// Looking for one of the words in a text's symbols.
pub spec fn Lexicon.search(self, word: Int, symbols: [Symbol], alphabet: Alphabet) -> Search {
  Search {
    word: if 0 <= word < @words.size { @words[word][..] } else { [] },
    kind: @kind,
    max_separators: @max_separators,
    symbols,
    alphabet,
  }
}

// Whether a match of any of the words crosses a cut from one place.
pub spec fn Lexicon.is_crossed(
  self,
  symbols: [Symbol],
  first: Int,
  cut: Int,
  alphabet: Alphabet,
) -> Bool {
  any word in 0..@words.size { @search(word, symbols, alphabet).crosses(first, cut) }
}

// The index works for words in any order, but only narrows things down if they're sorted.
pub fn Lexicon.new(
  words: [Word],
  kind: Kind,
  max_separators: Size,
  alphabet: Alphabet,
  classes: Classes,
) -> Lexicon {
  claim result.is_for(alphabet) and result.words == words
  claim result.kind == kind and result.max_separators == max_separators
  claim result.is_complete(alphabet, classes)

  packed = pack(words, kind, alphabet)
  empty: Shelf = [[0; class_count]; opening_size]
  var lexicon = Lexicon {
    max_separators,
    longest: words.map(word => word.size).max() else 0,
    shelves: List.filled(packed.size.ceil_div(64), empty),
    by_first_class: [Shelves {}; class_count],
    lanes: packed,
    words: proof_only(words),
    kind: proof_only(kind),
    word_count: words.size,
  }

  for lane in 0..lexicon.lanes.size {
    invariant every number in 0..lane { lexicon.has_openings(number, classes) }

    allowed = allowed_in_lane(lexicon.lanes[lane], words, classes, classes.gap(max_separators))
    lexicon.shelve(lane, allowed)
  }

  lexicon
}

// The classes that can be at each place in the opening of any match in a lane.
fn allowed_in_lane(
  lane: Lane,
  words: [Word],
  classes: Classes,
  gap: ClassSet,
) -> [ClassSet; opening_size] {
  claim every bit in 0..64 {
    if has_bit(lane.last_bits, bit) {
      words.get(lane.word_number(bit)) is some(word) and allows_word(result, word, classes, gap)
    }
  }

  var allowed: [ClassSet; opening_size] = [0; opening_size]
  for bit in members(lane.last_bits) {
    invariant _rest.are_in(lane.last_bits)
    invariant every done in 0..64 {
      if has_bit(lane.last_bits, done) and not has_bit(_rest.rest, done) {
        words.get(lane.word_number(done)) is some(word) and allows_word(allowed, word, classes, gap)
      }
    }

    allowed = united(allowed, allowed_in_opening(words[lane.word_at(bit)], classes, gap))
  }

  allowed
}

fn united(a: [ClassSet; opening_size], b: [ClassSet; opening_size]) -> [ClassSet; opening_size] {
  claim every place in 0..opening_size {
    every class in 0..class_count {
      has_bit(result[place], class) == (has_bit(a[place], class) or has_bit(b[place], class))
    }
  }

  var both = a
  for place, set in b { both[place] |= set }
  both
}

// The same, for one word.
fn allowed_in_opening(word: Word, classes: Classes, gap: ClassSet) -> [ClassSet; opening_size] {
  claim allows_word(result, word, classes, gap)

  spelled = classes.spell(word)
  var allowed = [every_class; opening_size], reached = 0, so_far = spelled[0]
  allowed[0] = so_far
  for place in 1..opening_size {
    invariant 0 <= reached < word.size and has_letters_up_to(so_far, spelled, reached)

    // One place may have been a run, and so several letters if they're the same.
    while reached + 1 < word.size and word[reached + 1] == word[reached] {
      invariant 0 <= reached < word.size and has_letters_up_to(so_far, spelled, reached)
      invariant every later in place..opening_size {
        furthest(word, 0, later) == furthest(word, reached, later + 1 - place)
      }

      proof goes_further(word, reached)
      reached += 1
    }

    proof goes_further(word, reached)
    reached += 1
    if reached == word.size { break }
    so_far |= spelled[reached]
    allowed[place] = so_far | gap | (u32(1) << Int(unknown))
  }

  allowed
}

fn Lexicon.shelve(edit self, lane: Size, allowed: [ClassSet; opening_size]) {
  proved require lane < @lanes.size
  claim identical(@lanes, old @lanes) and @words == old @words
  claim @max_separators == old @max_separators
  claim is_within(old @shelves, @shelves) and is_on_shelf(@shelves, lane, allowed)

  for place, set in allowed {
    spec before = @shelves
    for class in members(set) {
      invariant _rest.are_in(set) and is_within(before, @shelves)
      invariant every done in 0..class_count {
        if has_bit(set, done) and not has_bit(_rest.rest, done) {
          has_lane(@shelves, lane, place, done)
        }
      }

      @allow(lane, place, class)
    }
  }
}

inline fn Lexicon.allow(edit self, lane: Size, place: Int, class: Int) {
  proved require lane < @lanes.size and 0 <= place < opening_size and 0 <= class < class_count
  claim identical(@lanes, old @lanes) and @words == old @words
  claim @max_separators == old @max_separators
  claim is_within(old @shelves, @shelves) and has_lane(@shelves, lane, place, class)

  shelf = lane / 64
  @shelves[shelf][place][class] |= u64(1) << (lane % 64)
  if place > 0 { return }
  edit range = @by_first_class[class]
  range.start = if range.end == 0 { u32(shelf) } else { min(range.start, u32(shelf)) }
  range.end = max(range.end, u32(shelf + 1))
}

// The lanes that may have a match with this opening.
pub inline fn Lexicon.candidates(self, opening: Opening) -> Candidates {
  claim result.lane_count() == @lanes.size
  claim every lane in 0..@lanes.size {
    if @is_candidate(lane, opening) { result.has(lane) }
  }

  range = @by_first_class[opening.class(0)]
  Candidates { lexicon: self, opening, next_shelf: range.start, end_shelf: range.end }
}

// Which of one shelf's lanes those are.
inline fn Lexicon.on_shelf(self, index: Size, opening: Opening) -> u64 {
  proved require index < @shelves.size
  claim every bit in 0..64 {
    if has_bit(result, bit) { 64 * index + bit < @lanes.size }
  }

  claim every lane in 64 * index..64 * index + 64 {
    if @is_candidate(lane, opening) { has_bit(result, lane - 64 * index) }
  }

  shelf = @shelves[index]
  var found = shelf[0][opening.class(0)]
  for place in 1..4 { found &= shelf[place][opening.class(place)] }
  if found == 0 { return 0 }
  for place in 4..opening_size { found &= shelf[place][opening.class(place)] }
  found
}

// `found` has what's left of the shelf before `next_shelf`.
pub type Candidates {
  lexicon: read Lexicon,
  opening: Opening,
  next_shelf: Size,
  end_shelf: Size,
  found: u64 = 0,
}
  claim @end_shelf <= @lexicon.shelves.size
  claim every bit in 0..64 {
    if has_bit(@found, bit) { 0 <= 64 * (@next_shelf - 1) + bit < @lexicon.lanes.size }
  }

pub spec fn Candidates.lane_count(self) -> Int { @lexicon.lanes.size }

// Whether a lane is still to come.
pub spec fn Candidates.has(self, lane: Int) -> Bool {
  has_bit(@found, lane - 64 * (@next_shelf - 1))
    or (64 * @next_shelf <= lane < 64 * @end_shelf and @lexicon.is_candidate(lane, @opening))
}

// This gets smaller with each lane that's taken.
pub spec fn Candidates.work_left(self) -> Int { (max(@end_shelf - @next_shelf, 0) << 64) + @found }

pub inline fn Candidates.next(edit self) -> Size? {
  claim @lane_count() == (old self).lane_count()
  claim if result is some(number) {
    number < @lane_count() and @work_left() < (old self).work_left()
  }

  claim every lane in 0..@lane_count() {
    if (old self).has(lane) { result is some(number) and (number == lane or @has(lane)) }
  }

  claim never panics
  claim terminates

  while @found == 0 {
    invariant every lane in 0..@lane_count() {
      if (old self).has(lane) { @has(lane) }
    }

    if @next_shelf >= @end_shelf { return none }
    @found = @lexicon.on_shelf(@next_shelf, @opening)
    @next_shelf += 1
  }

  bit = @found.trailing_zeros()
  @found &= @found - 1
  64 * (@next_shelf - 1) + bit
}
