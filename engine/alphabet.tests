// Returns a symbol for each character that isn't ignored, and checks that both directions agree.
fn Alphabet.read(self, text: Str) -> List<Symbol> {
  count = text.char_list().count(char => @symbol(char) != ignored)
  var forward = List<Symbol>(), backward = List<Symbol>(), start = 0, end = text.size
  for _ in 0..count {
    (first, after) = @next(text, start)
    (last, before) = @previous(text, end)
    forward.push(first)
    backward.push(last)
    (start, end) = (after, before)
  }

  expect @next(text, start) == (other, text.size) and @previous(text, end) == (other, 0)
  expect forward == backward.reversed()
  forward
}

test "separators come before the symbols for several letters, and plain ones come last" {
  alphabet = Alphabet.new(".-.", "ab-b", [('1', "ab")])
  expect alphabet.read("?-.1ba") == [other, 1, 2, 3, 4, 5] and alphabet.size == 6
  expect alphabet.read("?-.1ba").map(symbol => alphabet.is_separator(symbol))
    == [false, true, true, false, false, false]
  expect alphabet.read("?-.1ba").map(symbol => alphabet.is_plain(symbol))
    == [false, false, false, false, true, true]
}

test "characters that the rules treat alike share a symbol" {
  alphabet =
    Alphabet.new(".-", "ab", [('@', "az"), ('1', "ab"), ('!', "b"), ('!', "a"), ('2', "z")])
  expect alphabet.read(".-1!a@2") == [1, 1, 2, 2, 3, 3, other]
  expect alphabet.spell("Ab")?.map(letter => alphabet.stand_ins[letter]) == some([[2, 3], [2, 4]])
  expect alphabet.spell("az") is none
}

test "every case of a letter has the same symbol" {
  alphabet = Alphabet.new("", "KяＡ", [])
  expect alphabet.read("kK\u{212a}Яяａ") == [1, 1, 1, 2, 2, 3]
}

test "invisible characters and accents are ignored, but not the vowel marks of an entry's script" {
  alphabet = Alphabet.new("", "a", [])
  expect alphabet.read("a\u{ad}\u{200b}\u{301}\u{fe0f}a") == [1, 1]
  expect alphabet.read("का") == [other]
  expect Alphabet.new("", "म", []).read("का") == [other, other]
}

test "the arrays agree with a plain lookup" (separators: Text, letters: Text, text: Text) {
  alphabet = Alphabet.new(separators, letters, [])
  message = text + letters + separators
  looked_up =
    message.char_list().map(char => look_up(alphabet.by_folded_char, alphabet.scripts, char))
  expect alphabet.read(message) == looked_up.filter(symbol => symbol != ignored)
}

test "a character that's read as it is has no case, and isn't ignored" {
  for code in 0..0x11_0000 {
    char = Char.of(u32(code)) else continue
    if is_read_as_it_is(char) {
      expect unicode.fold_char(char) == char and not is_ignored(char) and not is_mark(char)
    }
  }
}

type Short = Text where it.size <= 24
type Lookalikes = List<(Char, Short)> where it.size <= 6

// The proofs about matching start from symbols, so this is all that ties those to the rules.
test "a symbol stands for just what the rules say of its character" (
  spelled: Short,
  separators: Short,
  lookalikes: Lookalikes,
  others: Short,
) {
  // Generated texts seldom share characters, so each lookalike also stands for one of the letters.
  letters = (spelled + "aЯ中").char_list().filter(char => not is_ignored(char))
  var pairs = List<(Char, Text)>()
  for index, (char, stands_for) in lookalikes {
    if not is_ignored(char) {
      pairs.push((char, "{stands_for}{letters[index % letters.size]}"))
    }
  }

  alphabet = Alphabet.new(separators, Text.from_chars(letters), pairs)
  typed = Text.from_chars(letters + pairs.map(pair => pair.0)) + separators + others
  for char in (typed + unicode.upper(typed)).chars {
    if is_ignored(char) { continue }
    symbol = alphabet.next("{char}", 0).0
    expect alphabet.is_separator(symbol) == has_any_case(separators, char)
    for letter in letters {
      is_lookalike =
        pairs.any(pair => has_any_case("{pair.0}", char) and has_any_case(pair.1, letter))
      some([number]) = alphabet.spell("{letter}") else panic("a letter is spelled as one")
      expect alphabet.stand_ins[number].has(symbol)
        == (has_any_case("{letter}", char) or is_lookalike)
    }
  }
}

fn has_any_case(text: Str, char: Char) -> Bool {
  text.chars.any(
    each => not is_ignored(each) and unicode.fold_char(each) == unicode.fold_char(char)
  )
}
