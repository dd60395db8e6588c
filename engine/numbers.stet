// Says whether a stretch of text is wholly inside a plain number.
//
// It is if its own characters are those of one, in the right order, and the words at its two ends
// have only digits. So no more of a number is read than those two words.

import ./alphabet { Alphabet }
import ./edges { After, Before, Surroundings, char_at, part_of }

inline fn is_sign(byte: u8) -> Bool { byte is '+' | '$' }
inline fn is_joiner(byte: u8) -> Bool { byte is '.' | ',' | ':' | '-' | '/' | ' ' }

// Whether the symbols `first..=last` are typed as part of a plain number is. The claims let off no
// other match, but don't say what has to be around it.
pub spec fn may_be_in_number(text: Str, first: Int, last: Int, alphabet: Alphabet) -> Bool {
  opaque

  any start in 0..text.size {
    any end in start..text.size + 1 {
      text.is_boundary(start)
        and text.is_boundary(end)
        and alphabet.index(text, start) == first
        and alphabet.index(text, end) == last + 1
        and is_number_shaped(text[start..end], alphabet)
    }
  }
}

// Whether all that's read of a text is digits and joiners, or a sign at its start, with a digit
// between any two of the others.
pub spec fn is_number_shaped(text: Str, alphabet: Alphabet) -> Bool {
  opaque

  every at in 0..text.size { is_in_shape(text, at, alphabet) }
}

spec fn is_in_shape(text: Str, at: Int, alphabet: Alphabet) -> Bool {
  if not alphabet.has_symbol_at(text, at) or text[at] is '0'..='9' { return true }
  if text[at] is '+' | '$' { return at == 0 }
  text[at] is '.' | ',' | ':' | '-' | '/' | ' ' and is_first_or_after_digit(text, at, alphabet)
}

spec fn is_first_or_after_digit(text: Str, at: Int, alphabet: Alphabet) -> Bool {
  every earlier in 0..at {
    if alphabet.has_symbol_at(text, earlier) {
      any digit in earlier..at { text.get(digit) is some('0'..='9') }
    }
  }
}

// What may be in a number in a part of a text may be in all of it.
pub proof fn fits_in_whole(
  text: Str,
  start: Int,
  end: Int,
  first: Int,
  last: Int,
  alphabet: Alphabet,
) {
  spec low = alphabet.index(text, start)

  require text.is_boundary(start) and text.is_boundary(end) and start <= end
  require may_be_in_number(text[start..end], first - low, last - low, alphabet)

  claim may_be_in_number(text, first, last, alphabet)

  part = text[start..end]
  alphabet.reads_part(text, start, end)
  prove every from in 0..part.size {
    every to in from..part.size + 1 {
      if part.is_boundary(from) and part.is_boundary(to) {
        text.is_boundary(start + from)
          and text.is_boundary(start + to)
          and part[from..to] == text[start + from..start + to]
      }
    }
  }
}

// Whether a text could be part of a plain number, given the right text on each side.
fn fits_in_number(text: Str, alphabet: Alphabet) -> Bool {
  claim if result { is_number_shaped(text, alphabet) }
  claim never panics
  claim terminates

  var at = 0, may_join = true
  while at < text.size {
    invariant text.is_boundary(at) and every done in 0..at { is_in_shape(text, done, alphabet) }
    invariant if may_join { is_first_or_after_digit(text, at, alphabet) }

    (char, end) = char_at(text, at)
    part = part_of(char, alphabet)
    if part is not :ignored {
      is_digit = part is :word and text[at].is_digit()
      fits = is_digit or (may_join and is_joiner(text[at])) or (at == 0 and is_sign(text[at]))
      if not fits { return false }
      may_join = is_digit
    }

    at = end
  }

  true
}

// All the digits and ignored characters on both sides of a place, and whether they're a whole word.
pub data Digits { start: Size, end: Size, is_word: Bool }

pub fn Digits.at(text: Str, at: Size, around: Surroundings, alphabet: Alphabet) -> Digits {
  require text.is_boundary(at)
  claim never panics
  claim terminates

  (start, before) = start_of_digits(text, at, around.before, alphabet)
  (end, after) = end_of_digits(text, at, around.after, alphabet)
  has_digit = before is :digits or after is :digits
  Digits { start, end, is_word: has_digit and before is not :word and after is not :word }
}

// Goes back over the digits before a place, and says what that place comes after.
fn start_of_digits(text: Str, end: Size, outside: Before, alphabet: Alphabet) -> (Size, Before) {
  require text.is_boundary(end)
  claim never panics
  claim terminates

  var at = end, passed = Before.gap
  while at > 0 {
    (_, start) = alphabet.previous(text, at)
    (char, char_end) = char_at(text, start)
    match part_of(char, alphabet) {
      :ignored => {}
      :word if text[start].is_digit() => passed = :digits
      :word => return (char_end, :word)
      else => return (char_end, passed)
    }

    at = start
  }

  (0, if outside is :word | :digits { outside } else { passed })
}

// Does the same going forward.
fn end_of_digits(text: Str, start: Size, outside: After, alphabet: Alphabet) -> (Size, After) {
  require text.is_boundary(start)
  claim never panics
  claim terminates

  var at = start, passed = After.gap
  while at < text.size {
    (char, end) = char_at(text, at)
    match part_of(char, alphabet) {
      :ignored => {}
      :word if text[at].is_digit() => passed = :digits
      :word => return (at, :word)
      else => return (at, passed)
    }

    at = end
  }

  (at, if outside is :word | :digits { outside } else { passed })
}

// What's on each side of a place, with a word of digits told from any other.
pub fn surroundings_of(
  text: Str,
  at: Size,
  around: Surroundings,
  alphabet: Alphabet,
) -> Surroundings {
  require text.is_boundary(at)
  claim never panics
  claim terminates

  var sides = around.of_byte(text, at, alphabet)
  if Digits.at(text, at, around, alphabet).is_word {
    if sides.before is :word { sides.before = :digits }
    if sides.after is :word { sides.after = :digits }
  }

  sides
}

// Remembers the digits at each end of the last stretch that it was asked about. If the stretches
// come in order, a long word is then read just twice, however many are in it.
pub data NumberReader { at_start: Digits? = none, at_end: Digits? = none }

// Whether the bytes `start..end` are wholly inside a plain number. The first isn't an ignored one.
pub fn NumberReader.is_in_number(
  edit self,
  text: Str,
  start: Size,
  end: Size,
  around: Surroundings,
  alphabet: Alphabet,
) -> Bool {
  require start < end and text.is_boundary(start) and text.is_boundary(end)
  claim if result { is_number_shaped(text[start..end], alphabet) }
  claim never panics
  claim terminates

  fits_in_number(text[start..end], alphabet)
    and (is_sign(text[start]) or touches_digit_word(edit @at_start, text, start, around, alphabet))
    and touches_digit_word(edit @at_end, text, end, around, alphabet)
}

fn touches_digit_word(
  edit last: Digits?,
  text: Str,
  at: Size,
  around: Surroundings,
  alphabet: Alphabet,
) -> Bool {
  require text.is_boundary(at)

  if last is some(known) and known.start <= at <= known.end { return known.is_word }
  digits = Digits.at(text, at, around, alphabet)
  last = digits
  digits.is_word
}
