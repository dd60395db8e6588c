// Tables of how matches begin. They say whether one, two or three symbols are a partial match of
// any word, which at the end of most chunks is enough to know how much has to be held back.

import ./classes { Class, ClassSet, Classes, class_count, every_class, has, members }

// The classes that may come next in a match, and those that surely continue one. They differ in the
// classes that several symbols share, and after a word that may be over already.
pub data Next { maybe: ClassSet = 0, surely: ClassSet = 0 }

pub type Beginnings {
  first: Next,
  second: [Next; class_count],
  third: Box<[[Next; class_count]; class_count]>,
}

// The tables for no words.
pub fn Beginnings.new() -> Beginnings {
  Beginnings {
    first: Next {},
    second: [Next {}; class_count],
    third: Box.of([[Next {}; class_count]; class_count]),
  }
}

// Looks up the first `count` of three classes. Returns the last of those, and what's allowed there.
pub inline fn Beginnings.look_up(
  self,
  count: Size,
  first: Class,
  second: Class,
  third: Class,
) -> (Next, Class) {
  match count {
    1 => (@first, first)
    2 => (@second[first], second)
    else => (@third[first][second], third)
  }
}

pub fn Beginnings.add(edit self, word: [ClassSet], max_separators: Size, classes: Classes) {
  (gap, exact) = (classes.gap(max_separators), classes.exact)
  @first.add(word[0], exact)
  for first in members(word[0]) {
    invariant _rest.are_in(word[0])

    @second[first].add(letters_after(word, 0) | gap, if has(exact, first) { exact } else { 0 })
  }

  // The second symbol is a separator, the first letter again, or the second letter.
  @add_third(word[0], gap, letters_after(word, 0) | classes.gap(max_separators - 1), exact)
  for letter in 0..min(word.size, 2) {
    @add_third(word[0], word[letter], letters_after(word, letter) | gap, exact)
  }

  // Anything may follow a match of two symbols, but then it's no longer partial.
  if word.size <= 2 { @add_third(word[0], word[word.size - 1], every_class, 0) }
}

// The classes that repeat a letter, or stand for the next one.
fn letters_after(word: [ClassSet], letter: Size) -> ClassSet {
  word[letter] | (word.get(letter + 1) else 0)
}

fn Beginnings.add_third(
  edit self,
  firsts: ClassSet,
  seconds: ClassSet,
  thirds: ClassSet,
  exact: ClassSet,
) {
  for first in members(firsts) {
    invariant _rest.are_in(firsts)

    for second in members(seconds) {
      invariant _rest.are_in(seconds)

      @third[first][second].add(
        thirds,
        if has(exact, first) and has(exact, second) { exact } else { 0 },
      )
    }
  }
}

fn Next.add(edit self, added: ClassSet, exact: ClassSet) {
  @maybe |= added
  @surely |= added & exact
}
