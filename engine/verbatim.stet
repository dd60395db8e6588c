// The allowed words, in a hash table by their symbols.
//
// If one is typed just as it's listed, with no letter or separator touching it, then it excuses all
// the matches in it. Most matches in real chat are of that kind, and never have to be located.

import ./alphabet { Alphabet, Letter, Symbol, nth, other }
import ./lanes { Word }
import ./matching { Search, is_inside }

part proofs/verbatim

// A slot has a fingerprint, which is a byte of a word's hash, and above that where the word starts
// in `spellings`. So only the word that's wanted is usually compared.
const fingerprint_bits = 8

// No word starts at 0.
const free: u32 = 0

pub type Verbatim {
  pub readonly words: ProofOnly<List<Word>>,

  // A word is in the first free slot from the one that its hash chooses.
  slots: List<u32>,

  // Each word's symbols, and then `other`.
  spellings: List<u8>,
}
  claim every filling in @slots { filling >> fingerprint_bits <= @spellings.size }

  // So every search ends.
  claim free_count(@slots) > 0

spec fn free_count(slots: [u32]) -> Int { slots.count(filling => filling == free) }

// `words` has the letters of each entry.
pub fn Verbatim.new(entries: [Text], words: [Word], alphabet: Alphabet) -> Verbatim {
  claim result.words == words and result.is_for(alphabet)

  slots = List.filled(words.size * 2 + 1, free)
  var verbatim = Verbatim { words: proof_only(words), slots, spellings: [0] }
  for index, word in words { verbatim.add(entries[index], word, alphabet) }

  verbatim.spellings.shrink_to_fit()
  verbatim
}

// A word whose symbols or place are too large for the table is left out. That changes no answer,
// since it's then checked like any other text.
fn Verbatim.add(edit self, entry: Str, word: Word, alphabet: Alphabet) {
  proved require free_count(@slots) > 1 and @words.has(word) and @is_for(alphabet)
  claim free_count(@slots) >= free_count(old @slots) - 1
  claim @words == old @words and @is_for(alphabet)

  spelling = spelling_of(entry, word, alphabet) else return
  slot = @find(entry, 0, alphabet)
  if @slots[slot] != free { return }
  place = u32.of(@spellings.size << fingerprint_bits) else return
  filling = place | u32(fingerprint_of(hash(entry, 0, alphabet)))
  @slots[slot] = filling
  @spellings.append(spelling)
}

// An entry's symbols, and then `other`. Each always stands for its letter, but that isn't proved,
// and a wrong one would let banned words through. So it's tested here.
fn spelling_of(entry: Str, word: Word, alphabet: Alphabet) -> List<u8>? {
  claim if result is some(spelling) { is_spelling_at(spelling, 0, word, alphabet) }

  var spelling = List<u8>(), at = 0
  for letter in word {
    (symbol, after) = alphabet.next(entry, at)
    if not alphabet.stand_ins[letter].has(symbol) { return none }
    if not alphabet.counts_in(:allowed, symbol, letter) { return none }
    spelling.push(try u8.of(symbol))
    at = after
  }

  spelling.push(u8(other))
  spelling
}

// Whether the text from `start` to the next `other` is one of the words.
pub inline fn Verbatim.has(self, text: Str, start: Size, alphabet: Alphabet) -> Bool {
  proved require text.is_boundary(start)
  claim if result and @is_for(alphabet) {
    any word in @words {
      is_typed_at(alphabet.symbols(text), alphabet.index(text, start), word, alphabet)
    }
  }

  claim never panics
  claim terminates

  filling = @slots[@find(text, start, alphabet)]

  filling != free
}

// Returns that word's slot, or else the free one where it would go.
inline fn Verbatim.find(self, text: Str, start: Size, alphabet: Alphabet) -> Size {
  proved require text.is_boundary(start)
  claim result < @slots.size
  claim @slots[result] == free
    or agrees(
      @spellings[@slots[result] >> fingerprint_bits..],
      alphabet.symbols(text),
      alphabet.index(text, start),
    )
  claim never panics
  claim terminates

  hashed = hash(text, start, alphabet)
  var slot = Int(hashed.mul_high(u64(@slots.size)))
  spec some_free = @slots.find_where(filling => filling == free) else 0
  loop {
    decreases if slot <= some_free { some_free - slot } else { some_free + @slots.size - slot }

    filling = @slots[slot]
    if filling == free { return slot }
    if u8.wrap(filling) == fingerprint_of(hashed)
        and is_spelled(@spellings[filling >> fingerprint_bits..], text, start, alphabet) {
      return slot
    }

    slot = if slot + 1 < @slots.size { slot + 1 } else { 0 }
  }
}

// The highest bits choose the slot, and the lowest are poorly mixed.
inline fn fingerprint_of(hashed: u64) -> u8 { u8.wrap(hashed >> 32) }

inline fn hash(text: Str, start: Size, alphabet: Alphabet) -> u64 {
  proved require text.is_boundary(start)
  claim never panics
  claim terminates

  var mixed = u64(0), at = start
  loop {
    decreases text.size - at

    (symbol, after) = alphabet.next(text, at)
    if symbol == other { return mixed *% 0x9e37_79b9_7f4a_7c15 }
    (mixed, at) = (mixed.rotate_left(5) ^ u64(symbol), after)
  }
}

inline fn is_spelled(spelling: [u8], text: Str, start: Size, alphabet: Alphabet) -> Bool {
  spec symbols = alphabet.symbols(text)
  spec first = alphabet.index(text, start)

  proved require text.is_boundary(start)
  claim if result { agrees(spelling, symbols, first) }

  var at = start
  for index, expected in spelling {
    invariant text.is_boundary(at) and alphabet.index(text, at) == first + index
    invariant every done in 0..index { nth(symbols, first + done) == spelling[done] }

    (symbol, after) = alphabet.next(text, at)
    if symbol != expected { return false }
    if symbol == other { break }
    at = after
  }

  true
}
