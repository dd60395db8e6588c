part of numbers

// Whether all that's read of a stretch is digits and joiners, or a sign at its start, with a digit
// between any two of the others.
spec fn is_number_shaped(text: Str, start: Int, end: Int, alphabet: Alphabet) -> Bool {
  every at in start..end {
    match role_at(text, at, alphabet) {
      :ignored | :digit => true
      :joiner => is_first_or_after_digit(text, start, at, alphabet)
      :sign => at == start
      :letter | :gap => false
    }
  }
}

spec fn is_first_or_after_digit(text: Str, start: Int, at: Int, alphabet: Alphabet) -> Bool {
  decreases max(at - start, 0)

  at <= start or match role_at(text, at - 1, alphabet) {
    :ignored => is_first_or_after_digit(text, start, at - 1, alphabet)
    :digit => true
    else => false
  }
}

spec fn has_only_digits(text: Str, start: Int, end: Int, alphabet: Alphabet) -> Bool {
  every at in start..end { role_at(text, at, alphabet) is :ignored | :digit }
}

// Whether a place is in a whole word of digits, or at one's edge.
spec fn is_at_digit_word(text: Str, at: Int, around: Surroundings, alphabet: Alphabet) -> Bool {
  before = word_before(text, at, around.before, alphabet)
  after = word_after(text, at, around.after, alphabet)
  (before is :digits or after is :digits) and before is not :word and after is not :word
}

pub spec fn Digits.are_right(self, text: Str, around: Surroundings, alphabet: Alphabet) -> Bool {
  not @is_word or every at in @start..@end + 1 { is_at_digit_word(text, at, around, alphabet) }
}

// Whether what it remembers is true of this text.
pub spec fn NumberReader.is_reading(
  self,
  text: Str,
  around: Surroundings,
  alphabet: Alphabet,
) -> Bool {
  (if @at_start is some(known) { known.are_right(text, around, alphabet) } else { true })
    and if @at_end is some(known) { known.are_right(text, around, alphabet) } else { true }
}

// Places that have only digits between them are all at a word of digits, or none is.
proof fn share_a_word(text: Str, start: Int, end: Int, around: Surroundings, alphabet: Alphabet) {
  require 0 <= start <= end <= text.size and has_only_digits(text, start, end, alphabet)
  decreases end - start
  claim every at in start..end + 1 {
    is_at_digit_word(text, at, around, alphabet) == is_at_digit_word(text, start, around, alphabet)
  }

  if start == end { return }
  share_a_word(text, start, end - 1, around, alphabet)
}

// If such a stretch starts as a number does, there's no letter before any place in it.
proof fn starts_well(text: Str, start: Int, at: Int, around: Surroundings, alphabet: Alphabet) {
  require 0 <= start <= at <= text.size and is_number_shaped(text, start, at, alphabet)
  require (at > start and role_at(text, start, alphabet) is :sign)
    or is_at_digit_word(text, start, around, alphabet)
  decreases at - start
  claim if is_first_or_after_digit(text, start, at, alphabet) {
    word_before(text, at, around.before, alphabet) is :digits
      or is_at_digit_word(text, at, around, alphabet)
  } else {
    word_before(text, at, around.before, alphabet) is :gap
  }

  if at > start and role_at(text, at - 1, alphabet) is not :sign {
    starts_well(text, start, at - 1, around, alphabet)
  }
}

// If it ends as one does, there's none after any.
proof fn ends_well(
  text: Str,
  start: Int,
  at: Int,
  end: Int,
  around: Surroundings,
  alphabet: Alphabet,
) {
  spec after = word_after(text, at, around.after, alphabet)

  require 0 <= start <= at <= end <= text.size and is_number_shaped(text, start, end, alphabet)
  require is_at_digit_word(text, end, around, alphabet)
  require is_first_or_after_digit(text, start, at, alphabet)
    or word_before(text, at, around.before, alphabet) is :gap
  decreases end - at

  claim after is :digits or (after is :gap and is_first_or_after_digit(text, start, at, alphabet))

  if at < end { ends_well(text, start, at + 1, end, around, alphabet) }
}

// So only the words at its two ends have to be read.
proof fn needs_only_ends(
  text: Str,
  start: Int,
  end: Int,
  around: Surroundings,
  alphabet: Alphabet,
) {
  spec is_accepted = is_number_shaped(text, start, end, alphabet)
    and (role_at(text, start, alphabet) is :sign or is_at_digit_word(text, start, around, alphabet))
    and is_at_digit_word(text, end, around, alphabet)

  require 0 <= start <= end <= text.size

  claim if is_accepted { is_in_plain_number(text, start, end, around, alphabet) }

  if not is_accepted { return }
  prove every at in start..end { is_of_number(text, start, at, around, alphabet) } by {
    if role_at(text, at, alphabet) is not :sign { starts_well(text, start, at, around, alphabet) }

    // That settles what's before this byte, and these settle what's after it.
    starts_well(text, start, at + 1, around, alphabet)
    ends_well(text, start, at + 1, end, around, alphabet)
  }
}

// Whether `inner` is what's around the part `start..end` of a text, or else supposes a letter after
// it.
pub spec fn surround_part(
  inner: Surroundings,
  text: Str,
  start: Int,
  end: Int,
  outer: Surroundings,
  alphabet: Alphabet,
) -> Bool {
  without_apostrophe(inner.before) == word_before(text, start, outer.before, alphabet)
    and (inner.after is :word or inner.after == word_after(text, end, outer.after, alphabet))
}

proof fn keeps_role(text: Str, start: Int, end: Int, at: Int, alphabet: Alphabet) {
  require text.is_boundary(start) and text.is_boundary(end) and start <= at < end
  claim role_at(text[start..end], at - start, alphabet) == role_at(text, at, alphabet)
}

// Then the same is true of each place in that part.
pub proof fn keeps_word_before(
  text: Str,
  start: Int,
  end: Int,
  at: Int,
  inner: Before,
  outer: Before,
  alphabet: Alphabet,
) {
  require text.is_boundary(start) and text.is_boundary(end) and start <= at <= end
  require without_apostrophe(inner) == word_before(text, start, outer, alphabet)
  decreases at - start
  claim word_before(text[start..end], at - start, inner, alphabet)
    == word_before(text, at, outer, alphabet)

  if at == start { return }
  keeps_word_before(text, start, end, at - 1, inner, outer, alphabet)
  keeps_role(text, start, end, at - 1, alphabet)
}

pub proof fn keeps_word_after(
  text: Str,
  start: Int,
  end: Int,
  at: Int,
  inner: After,
  outer: After,
  alphabet: Alphabet,
) {
  require text.is_boundary(start) and text.is_boundary(end) and start <= at <= end
  require inner is :word or inner == word_after(text, end, outer, alphabet)
  decreases end - at

  spec in_part = word_after(text[start..end], at - start, inner, alphabet)

  claim in_part is :word or in_part == word_after(text, at, outer, alphabet)

  if at == end { return }
  keeps_word_after(text, start, end, at + 1, inner, outer, alphabet)
}

// So what's in a plain number in the part is in one in the whole text.
pub proof fn stays_in_number(
  text: Str,
  start: Int,
  end: Int,
  from: Int,
  to: Int,
  inner: Surroundings,
  outer: Surroundings,
  alphabet: Alphabet,
) {
  require text.is_boundary(start) and text.is_boundary(end) and 0 <= from <= to <= end - start
  require surround_part(inner, text, start, end, outer, alphabet)
  require is_in_plain_number(text[start..end], from, to, inner, alphabet)
  claim is_in_plain_number(text, start + from, start + to, outer, alphabet)

  unfold is_in_plain_number(text[start..end], from, to, inner, alphabet)
  prove every at in start + from..start + to {
    is_of_number(text, start + from, at, outer, alphabet)
  } by {
    keeps_word_before(text, start, end, at, inner.before, outer.before, alphabet)
    keeps_word_after(text, start, end, at + 1, inner.after, outer.after, alphabet)
  }
}
