// Says whether a stretch of text is wholly inside a plain number.
//
// It is if its own characters are those of one, in the right order, and the words at its two ends
// have only digits. So no more of a number is read than those two words.

import ./alphabet { Alphabet }
import ./edges { After, Before, Surroundings, part_at, part_of }

part proofs/numbers

inline fn is_sign(byte: u8) -> Bool { byte is '+' | '$' }
inline fn is_joiner(byte: u8) -> Bool { byte is '.' | ',' | ':' | '-' | '/' | ' ' }

// What a byte is to the numbers around it. A `letter` is any word character but the digits 0 to 9.
spec type Role = ignored | digit | letter | joiner | sign | gap

spec fn role_at(text: Str, at: Int, alphabet: Alphabet) -> Role {
  opaque

  if not 0 <= at < text.size or not text.is_boundary(at) { return :ignored }
  (char, _) = text.bytes.decode_char(at) else return :ignored
  match part_of(char, alphabet) {
    :ignored => :ignored
    :word => if text[at] is '0'..='9' { :digit } else { :letter }
    _ if text[at] is '.' | ',' | ':' | '-' | '/' | ' ' => :joiner
    _ if text[at] is '+' | '$' => :sign
    else => :gap
  }
}

// Whether the word characters that run up to a byte are none, all digits, or any other word.
pub spec fn word_before(text: Str, at: Int, outside: Before, alphabet: Alphabet) -> Before {
  opaque

  decreases max(at, 0)
  claim result is not :word_and_apostrophe

  if at <= 0 { return without_apostrophe(outside) }
  earlier = word_before(text, at - 1, outside, alphabet)
  match role_at(text, at - 1, alphabet) {
    :ignored => earlier
    :digit => if earlier is :word { :word } else { :digits }
    :letter => :word
    else => :gap
  }
}

pub spec fn without_apostrophe(before: Before) -> Before {
  if before is :word_and_apostrophe { :gap } else { before }
}

// The same for those that run on from it.
pub spec fn word_after(text: Str, at: Int, outside: After, alphabet: Alphabet) -> After {
  opaque

  decreases max(text.size - at, 0)

  if at >= text.size { return outside }
  later = word_after(text, at + 1, outside, alphabet)
  match role_at(text, at, alphabet) {
    :ignored => later
    :digit => if later is :word { :word } else { :digits }
    :letter => :word
    else => :gap
  }
}

// Whether the bytes `start..end` are wholly inside one plain number. Each digit is in a whole word
// of digits, each joiner is between two of those, and a sign comes first and is just before one.
pub spec fn is_in_plain_number(
  text: Str,
  start: Int,
  end: Int,
  around: Surroundings,
  alphabet: Alphabet,
) -> Bool {
  opaque

  every at in start..end { is_of_number(text, start, at, around, alphabet) }
}

spec fn is_of_number(
  text: Str,
  start: Int,
  at: Int,
  around: Surroundings,
  alphabet: Alphabet,
) -> Bool {
  before = word_before(text, at, around.before, alphabet)
  after = word_after(text, at + 1, around.after, alphabet)
  match role_at(text, at, alphabet) {
    :ignored => true
    :digit => before is not :word and after is not :word
    :joiner => before is :digits and after is :digits
    :sign => at == start and after is :digits
    :letter | :gap => false
  }
}

// Whether the bytes `start..end` could be part of a plain number, given the right text on each
// side.
fn fits_in_number(text: Str, start: Size, end: Size, alphabet: Alphabet) -> Bool {
  proved require end <= text.size
  claim if result { is_number_shaped(text, start, end, alphabet) }
  claim never panics
  claim terminates

  var may_join = true
  for at in start..end {
    invariant is_number_shaped(text, start, at, alphabet)
    invariant may_join == is_first_or_after_digit(text, start, at, alphabet)

    part = part_at(text, at, alphabet)
    if part is :ignored { continue }
    fits = if part is :word {
      text[at].is_digit()
    } else {
      (may_join and is_joiner(text[at])) or (at == start and is_sign(text[at]))
    }

    if not fits { return false }
    may_join = part is :word
  }

  true
}

// All the digits and ignored bytes on both sides of a place, and whether they're a whole word.
pub data Digits { start: Size, end: Size, is_word: Bool }

pub fn Digits.at(text: Str, at: Size, around: Surroundings, alphabet: Alphabet) -> Digits {
  require text.is_boundary(at)
  claim result.start <= at <= result.end and result.are_right(text, around, alphabet)
  claim never panics
  claim terminates

  (start, before) = start_of_digits(text, at, around.before, alphabet)
  (end, after) = end_of_digits(text, at, around.after, alphabet)
  proof share_a_word(text, start, end, around, alphabet)
  has_digit = before is :digits or after is :digits
  Digits { start, end, is_word: has_digit and before is not :word and after is not :word }
}

// Goes back over the digits before a place, and says what that place comes after.
fn start_of_digits(text: Str, end: Size, outside: Before, alphabet: Alphabet) -> (Size, Before) {
  require end <= text.size
  claim result.0 <= end and has_only_digits(text, result.0, end, alphabet)
  claim result.1 == word_before(text, end, outside, alphabet)
  claim never panics
  claim terminates

  var passed = Before.gap
  for at in reverse 0..end {
    spec earlier = word_before(text, at, outside, alphabet)

    invariant has_only_digits(text, at, end, alphabet) and passed is :gap | :digits
    invariant word_before(text, end, outside, alphabet)
      == if earlier is :gap { passed } else { earlier }

    match part_at(text, at, alphabet) {
      :ignored => {}
      :word if text[at].is_digit() => passed = :digits
      :word => return (at + 1, :word)
      else => return (at + 1, passed)
    }
  }

  (0, if outside is :word | :digits { outside } else { passed })
}

// Does the same going forward.
fn end_of_digits(text: Str, start: Size, outside: After, alphabet: Alphabet) -> (Size, After) {
  require start <= text.size
  claim start <= result.0 <= text.size and has_only_digits(text, start, result.0, alphabet)
  claim result.1 == word_after(text, start, outside, alphabet)
  claim never panics
  claim terminates

  var passed = After.gap
  for at in start..text.size {
    spec later = word_after(text, at, outside, alphabet)

    invariant has_only_digits(text, start, at, alphabet) and passed is :gap | :digits
    invariant word_after(text, start, outside, alphabet)
      == if later is :gap { passed } else { later }

    match part_at(text, at, alphabet) {
      :ignored => {}
      :word if text[at].is_digit() => passed = :digits
      :word => return (at, :word)
      else => return (at, passed)
    }
  }

  (text.size, if outside is :word | :digits { outside } else { passed })
}

// What's on each side of a place, with a word of digits told from any other.
pub fn surroundings_of(
  text: Str,
  at: Size,
  around: Surroundings,
  alphabet: Alphabet,
) -> Surroundings {
  require text.is_boundary(at)
  claim without_apostrophe(result.before) == word_before(text, at, around.before, alphabet)
  claim result.after == word_after(text, at, around.after, alphabet)
  claim never panics
  claim terminates

  var before = start_of_digits(text, at, around.before, alphabet).1
  if before is :gap and around.before_byte(text, at, alphabet) is :word_and_apostrophe {
    before = :word_and_apostrophe
  }

  Surroundings { before, after: end_of_digits(text, at, around.after, alphabet).1 }
}

// Remembers the digits at each end of the last stretch that it was asked about. If the stretches
// come in order, a long word is then read just twice, however many are in it.
pub data NumberReader { at_start: Digits? = none, at_end: Digits? = none }

// Whether the bytes `start..end` are wholly inside a plain number. The first isn't an ignored one.
pub fn NumberReader.is_in_number(
  edit self,
  text: Str,
  start: Size,
  end: Size,
  around: Surroundings,
  alphabet: Alphabet,
) -> Bool {
  require start < end and text.is_boundary(start) and text.is_boundary(end)
  proved require @is_reading(text, around, alphabet)
  claim @is_reading(text, around, alphabet)
  claim if result { is_in_plain_number(text, start, end, around, alphabet) }
  claim never panics
  claim terminates

  proof needs_only_ends(text, start, end, around, alphabet)
  fits_in_number(text, start, end, alphabet)
    and (is_sign(text[start]) or touches_digit_word(edit @at_start, text, start, around, alphabet))
    and touches_digit_word(edit @at_end, text, end, around, alphabet)
}

fn touches_digit_word(
  edit last: Digits?,
  text: Str,
  at: Size,
  around: Surroundings,
  alphabet: Alphabet,
) -> Bool {
  require text.is_boundary(at)
  proved require if last is some(known) { known.are_right(text, around, alphabet) }
  claim if last is some(known) { known.are_right(text, around, alphabet) }
  claim if result { is_at_digit_word(text, at, around, alphabet) }

  if last is some(known) and known.start <= at <= known.end { return known.is_word }
  digits = Digits.at(text, at, around, alphabet)
  last = digits
  digits.is_word
}
