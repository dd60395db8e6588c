// Tables of how matches begin. They say whether one, two or three symbols are a partial match of
// any word, which at the end of most chunks is enough to know how much has to be held back.

import ./alphabet { Kind }
import ./classes { Class, ClassSet, Classes, class_count, every_class, has, members }
import ./matching { Search }

part proofs/beginnings

// The classes that may come next in a match, and those that surely continue one. They differ in the
// classes that several symbols share, in the separators that an allowed word may not take for its
// letters, and after a word that may be over already.
pub data Next { maybe: ClassSet = 0, surely: ClassSet = 0 }

pub type Beginnings {
  first: Next,
  second: [Next; class_count],
  third: Box<[[Next; class_count]; class_count]>,
}

// The tables for no words.
pub fn Beginnings.new() -> Beginnings {
  Beginnings {
    first: Next {},
    second: [Next {}; class_count],
    third: Box.of([[Next {}; class_count]; class_count]),
  }
}

// Looks up the first `count` of three classes. Returns the last of those, and what's allowed there.
pub inline fn Beginnings.look_up(
  self,
  count: Size,
  first: Class,
  second: Class,
  third: Class,
) -> (Next, Class) {
  claim has_bit(result.0.maybe, result.1) == @may_begin(count, first, second, third)

  match count {
    1 => (@first, first)
    2 => (@second[first], second)
    else => (@third[first][second], third)
  }
}

pub fn Beginnings.add(
  edit self,
  word: [ClassSet],
  kind: Kind,
  max_separators: Size,
  classes: Classes,
) {
  proved require 1 <= word.size <= 64
  claim @is_looser_than(old self) and @has_word(word, max_separators, classes)

  gap = classes.gap(max_separators)
  exact = if kind is :allowed { classes.exact & ~classes.separators } else { classes.exact }
  @first.add(word[0], exact)
  @add_second(word[0], letters_after(word, 0) | gap, exact)

  // The second symbol is a separator, the first letter again, or the second letter.
  @add_third(word[0], gap, letters_after(word, 0) | classes.gap(max_separators - 1), exact)
  @add_third(word[0], word[0], letters_after(word, 0) | gap, exact)
  if word.size > 1 {
    @add_third(word[0], word[1], letters_after(word, 1) | gap, exact)
  }

  // Anything may follow a match of two symbols, but then it's no longer partial.
  if word.size <= 2 { @add_third(word[0], word[word.size - 1], every_class, 0) }
}

// The classes that repeat a letter, or stand for the next one.
fn letters_after(word: [ClassSet], letter: Size) -> ClassSet {
  require letter < word.size

  word[letter] | (word.get(letter + 1) else 0)
}

fn Beginnings.add_second(edit self, firsts: ClassSet, seconds: ClassSet, exact: ClassSet) {
  claim @is_looser_than(old self) and @has_seconds(firsts, seconds)

  for first in members(firsts) {
    invariant every done in 0..class_count {
      if has_bit(firsts, done) and not has_bit(_rest.rest, done) { @second[done].has_all(seconds) }
    }

    @second[first].add(seconds, if has(exact, first) { exact } else { 0 })
  }
}

fn Beginnings.add_third(
  edit self,
  firsts: ClassSet,
  seconds: ClassSet,
  thirds: ClassSet,
  exact: ClassSet,
) {
  claim @is_looser_than(old self) and @has_thirds(firsts, seconds, thirds)

  for first in members(firsts) {
    invariant every done in 0..class_count {
      every second in 0..class_count {
        if has_bit(firsts, done) and not has_bit(_rest.rest, done) and has_bit(seconds, second) {
          @third[done][second].has_all(thirds)
        }
      }
    }

    spec before = self
    for second in members(seconds) {
      invariant _rest.are_in(seconds) and @is_looser_than(before)
      invariant every done in 0..class_count {
        if has_bit(seconds, done) and not has_bit(_rest.rest, done) {
          @third[first][done].has_all(thirds)
        }
      }

      @third[first][second].add(
        thirds,
        if has(exact, first) and has(exact, second) { exact } else { 0 },
      )
    }
  }
}

fn Next.add(edit self, added: ClassSet, exact: ClassSet) {
  claim @has_all(old @maybe) and @has_all(added)

  @maybe |= added
  @surely |= added & exact
}
