// The allowed words, in a hash table by their symbols.
//
// If one is typed just as it's listed, with no letter or separator touching it, then it excuses all
// the matches in it. Most matches in real chat are of that kind, and never have to be located.

import ./alphabet { Alphabet, other }

// Marks a free slot. The spellings start after it.
const free: u32 = 0

pub type Verbatim {
  // Where each word starts in `spellings`. A word is in the first free slot from its hash on.
  slots: List<u32>,

  // Each word's symbols, and then `other`.
  spellings: List<u8>,
}

pub fn Verbatim.new(words: [Text], alphabet: Alphabet) -> Verbatim {
  var verbatim = Verbatim { slots: List.filled(words.size * 3 / 2 + 1, free), spellings: [0] }
  for word in words { verbatim.add(word, alphabet) }
  verbatim.spellings.shrink_to_fit()
  verbatim
}

// A word with a symbol that doesn't fit in a byte is left out, and gets checked like any other
// text.
fn Verbatim.add(edit self, word: Str, alphabet: Alphabet) {
  var spelling = List<u8>(), at = 0
  loop {
    (symbol, after) = alphabet.next(word, at)
    spelling.push(u8.of(symbol) else return)
    if symbol == other { break }
    at = after
  }

  slot = @find(word, 0, alphabet)
  if @slots[slot] != free { return }
  @slots[slot] = u32(@spellings.size)
  @spellings.append(spelling)
}

// Whether the text from `start` to the next `other` is one of the words.
pub inline fn Verbatim.has(self, text: [u8], start: Size, alphabet: Alphabet) -> Bool {
  @slots[@find(text, start, alphabet)] != free
}

// Returns that word's slot, or else the free one where it would go.
inline fn Verbatim.find(self, text: [u8], start: Size, alphabet: Alphabet) -> Size {
  var slot = Int(hash(text, start, alphabet).mul_high(u64(@slots.size)))
  while @slots[slot] != free and not is_spelled(@spellings[@slots[slot]..], text, start, alphabet) {
    slot = if slot + 1 < @slots.size { slot + 1 } else { 0 }
  }

  slot
}

inline fn hash(text: [u8], start: Size, alphabet: Alphabet) -> u64 {
  var mixed = u64(0), at = start
  loop {
    (symbol, after) = alphabet.next(text, at)
    if symbol == other { return mixed *% 0x9e37_79b9_7f4a_7c15 }
    (mixed, at) = (mixed.rotate_left(5) ^ u64(symbol), after)
  }
}

inline fn is_spelled(spelling: [u8], text: [u8], start: Size, alphabet: Alphabet) -> Bool {
  var at = start
  for expected in spelling {
    (symbol, after) = alphabet.next(text, at)
    if symbol != expected { return false }
    if symbol == other { break }
    at = after
  }

  true
}
