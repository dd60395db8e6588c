// The allowed words, in a hash table by their symbols.
//
// If one is typed just as it's listed, with no letter or separator touching it, then it excuses all
// the matches in it. Most matches in real chat are of that kind, and never have to be located.

import ./alphabet { Alphabet, other }

// A slot has a byte of a word's hash, and above that where the word starts in `spellings`. So
// only the word that's wanted is usually compared.
const tag_bits = 8

// No word starts at 0.
const free: u32 = 0

pub type Verbatim {
  // A word is in the first free slot from the one that its hash chooses.
  slots: List<u32>,

  // Each word's symbols, and then `other`.
  spellings: List<u8>,
}
  claim every filling in @slots { filling >> tag_bits <= @spellings.size }

  // So every search ends.
  claim free_count(@slots) > 0

spec fn free_count(slots: [u32]) -> Int { slots.count(filling => filling == free) }

pub fn Verbatim.new(words: [Text], alphabet: Alphabet) -> Verbatim {
  var verbatim = Verbatim { slots: List.filled(words.size * 2 + 1, free), spellings: [0] }
  for index, word in words {
    invariant free_count(verbatim.slots) > words.size - index

    verbatim.add(word, alphabet)
  }

  verbatim.spellings.shrink_to_fit()
  verbatim
}

// A word whose symbols or place are too large for the table is left out. That changes no answer,
// since it's then checked like any other text.
fn Verbatim.add(edit self, word: Str, alphabet: Alphabet) {
  proved require free_count(@slots) > 1
  claim free_count(@slots) >= free_count(old @slots) - 1

  var spelling = List<u8>(), at = 0
  loop {
    invariant word.is_boundary(at)

    (symbol, after) = alphabet.next(word, at)
    spelling.push(u8.of(symbol) else return)
    if symbol == other { break }
    at = after
  }

  slot = @find(word, 0, alphabet)
  if @slots[slot] != free { return }
  place = u32.of(@spellings.size << tag_bits) else return
  @slots[slot] = place | u32(tag_of(hash(word, 0, alphabet)))
  @spellings.append(spelling)
}

// Whether the text from `start` to the next `other` is one of the words.
pub inline fn Verbatim.has(self, text: Str, start: Size, alphabet: Alphabet) -> Bool {
  proved require text.is_boundary(start)
  claim never panics
  claim terminates

  @slots[@find(text, start, alphabet)] != free
}

// Returns that word's slot, or else the free one where it would go.
inline fn Verbatim.find(self, text: Str, start: Size, alphabet: Alphabet) -> Size {
  proved require text.is_boundary(start)
  claim result < @slots.size
  claim never panics
  claim terminates

  hashed = hash(text, start, alphabet)
  var slot = Int(hashed.mul_high(u64(@slots.size)))
  spec some_free = @slots.find_where(filling => filling == free) else 0
  loop {
    invariant 0 <= slot < @slots.size
    decreases if slot <= some_free { some_free - slot } else { some_free + @slots.size - slot }

    filling = @slots[slot]
    if filling == free { return slot }
    if u8.wrap(filling) == tag_of(hashed)
        and is_spelled(@spellings[filling >> tag_bits..], text, start, alphabet) {
      return slot
    }

    slot = if slot + 1 < @slots.size { slot + 1 } else { 0 }
  }
}

// The highest bits choose the slot, and the lowest are poorly mixed.
inline fn tag_of(hashed: u64) -> u8 { u8.wrap(hashed >> 32) }

inline fn hash(text: Str, start: Size, alphabet: Alphabet) -> u64 {
  proved require text.is_boundary(start)
  claim never panics
  claim terminates

  var mixed = u64(0), at = start
  loop {
    invariant text.is_boundary(at)
    decreases text.size - at

    (symbol, after) = alphabet.next(text, at)
    if symbol == other { return mixed *% 0x9e37_79b9_7f4a_7c15 }
    (mixed, at) = (mixed.rotate_left(5) ^ u64(symbol), after)
  }
}

inline fn is_spelled(spelling: [u8], text: Str, start: Size, alphabet: Alphabet) -> Bool {
  proved require text.is_boundary(start)

  var at = start
  for expected in spelling {
    invariant text.is_boundary(at)

    (symbol, after) = alphabet.next(text, at)
    if symbol != expected { return false }
    if symbol == other { break }
    at = after
  }

  true
}
