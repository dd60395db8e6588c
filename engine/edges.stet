// Says where words start and end, and so where a match that's tied to those edges may.

import unicode
import ./alphabet { Alphabet, is_ignored }
import ./utf8

// Which edges of a word an entry's matches have to be at.
pub table Tie | needs_start: Bool | needs_end: Bool {
  untied      | false             | false
  start       | true              | false
  end         | false             | true
  whole_word  | true              | true
}

// An entry has no tie by default.
pub fn tie_at(ties: [Tie], entry: Int) -> Tie { ties.get(entry) else :untied }

// The tab, and Unicode's category Zs.
pub const spaces = "\t \u{a0}\u{1680}\u{2000}\u{2001}\u{2002}\u{2003}\u{2004}\u{2005}\u{2006}"
  + "\u{2007}\u{2008}\u{2009}\u{200a}\u{202f}\u{205f}\u{3000}"

const line_breaks = "\n\u{b}\u{c}\r\u{85}\u{2028}\u{2029}"

// Whether an entry starts or ends with a space or a line break, looking past ignored characters.
pub fn is_padded(entry: Str) -> Bool {
  letters = unicode.trim_where(entry, is_ignored)
  unicode.trim_where(letters, char => spaces.chars.has(char) or line_breaks.chars.has(char))
    != letters
}

// What a code point is to the words around it.
pub type Part = ignored | word | apostrophe | gap

pub inline fn part_of(char: Char, alphabet: Alphabet) -> Part {
  symbol = alphabet.symbol_of(char) else return :ignored
  if is_letter_number_or_mark(char) and not alphabet.is_separator(symbol) { return :word }
  if char is '\'' | '’' { :apostrophe } else { :gap }
}

// The same for the code point that starts at a byte. Its other bytes are ignored.
pub inline fn part_at(text: Str, at: Size, alphabet: Alphabet) -> Part {
  require at < text.size
  claim never panics
  claim terminates

  if text.is_boundary(at) { part_of(char_at(text, at).0, alphabet) } else { :ignored }
}

inline fn is_letter_number_or_mark(char: Char) -> Bool {
  if Int(char) < 0x80 { return char is 'a'..='z' | 'A'..='Z' | '0'..='9' }
  unicode.category(char).label.get(0) is some('L' | 'N' | 'M')
}

// What a place comes just after: a word character, an apostrophe that follows one, or neither.
// `digits` is a word of digits alone, which only numbers.stet tells from any other.
pub type Before = gap | word | digits | word_and_apostrophe

// What a place comes just before.
pub type After = gap | word | digits

inline fn Before.then(self, part: Part) -> Before {
  match part {
    :ignored => self
    :word => :word
    :apostrophe => if self is :word | :digits { :word_and_apostrophe } else { :gap }
    :gap => :gap
  }
}

// All that a part of a message has to know about the rest. The defaults are a message's two ends.
pub data Surroundings { before: Before = :gap, after: After = :gap }

// What's on each side of a place in that part.
pub fn Surroundings.of_byte(self, text: Str, at: Size, alphabet: Alphabet) -> Surroundings {
  proved require text.is_boundary(at)

  Surroundings {
    before: @before_byte(text, at, alphabet),
    after: if @has_word_at(text, at, alphabet) { :word } else { :gap },
  }
}

pub fn Surroundings.before_byte(self, text: Str, at: Size, alphabet: Alphabet) -> Before {
  require text.is_boundary(at)
  claim never panics
  claim terminates

  (last, start) = last_part(text, at, alphabet)
  if last is not :apostrophe { return @before.then(last) }
  @before.then(last_part(text, start, alphabet).0).then(last)
}

// The last code point before `end` that isn't ignored, if there's one, and where it starts.
inline fn last_part(text: Str, end: Size, alphabet: Alphabet) -> (Part, Size) {
  proved require text.is_boundary(end)
  claim text.is_boundary(result.1)

  if end == 0 { return (:ignored, 0) }
  (_, start) = alphabet.previous(text, end)
  (part_of(char_at(text, start).0, alphabet), start)
}

// Whether a word character is next from a byte on.
fn Surroundings.has_word_at(self, text: Str, start: Size, alphabet: Alphabet) -> Bool {
  require text.is_boundary(start)
  claim never panics
  claim terminates

  var at = start
  while at < text.size {
    (char, end) = char_at(text, at)
    part = part_of(char, alphabet)
    if part is not :ignored { return part is :word }
    at = end
  }

  @after is not :gap
}

// The code points at which a spaced match may start, in order.
pub fn Surroundings.spaced_starts(self, text: Str, alphabet: Alphabet) -> List<Size> {
  claim every start in result { start < text.size and text.is_boundary(start) }
  claim never panics
  claim terminates

  var starts = List<Size>(), before = @before, at = 0
  while at < text.size {
    (char, end) = char_at(text, at)
    part = part_of(char, alphabet)
    if before is :gap and part is not :ignored { starts.push(at) }
    (before, at) = (before.then(part), end)
  }

  starts
}

// The code point that starts at a byte, and where it ends.
pub inline fn char_at(text: Str, at: Size) -> (Char, Size) {
  proved require text.is_boundary(at) and at < text.size
  claim result.1 > at and text.is_boundary(result.1)
  claim never panics

  proof utf8.code_point_at(text, at)
  (char, size) = text.bytes.decode_char(at) else never
  (char, at + size)
}

// Where an entry's matches may start and end in one part of a message. By default that's anywhere.
pub data Edges {
  tie: Tie = :untied,
  is_spaced: Bool = false,
  around: Surroundings = Surroundings {},
}

pub fn Edges.spaced(around: Surroundings) -> Edges {
  Edges { tie: :whole_word, is_spaced: true, around }
}

pub inline fn Edges.may_start(self, text: Str, at: Size, alphabet: Alphabet) -> Bool {
  require text.is_boundary(at)

  not @tie.needs_start or match @around.before_byte(text, at, alphabet) {
    :gap => true
    :word | :digits => false
    :word_and_apostrophe => not @is_spaced
  }
}

pub inline fn Edges.may_end(self, text: Str, at: Size, alphabet: Alphabet) -> Bool {
  require text.is_boundary(at)

  not @tie.needs_end or not @around.has_word_at(text, at, alphabet)
}

// Whether a mask can't grow from one place to another, since it's spaced and there's a space
// between.
pub inline fn Edges.stop_growth(self, text: Str, from: Size, to: Size) -> Bool {
  proved require text.is_boundary(from) and text.is_boundary(to)

  @is_spaced and has_space(text[min(from, to)..max(from, to)])
}

fn has_space(text: Str) -> Bool {
  claim never panics
  claim terminates

  text.chars.any(char => spaces.chars.any(space => space == char))
}
