import random
import unicode
import wordmask { Filter, Reason, Rules }
import /bench/chat
import ./plain
import ./worlds

test "the filter agrees with the plain version" (seed: u64) {
  var rng = random.new(seed)
  rules = worlds.rules(edit rng, 3)
  filter = Filter.new(rules)
  for parts in 1..=6 {
    message = worlds.message(edit rng, rules, parts)
    expect filter.mask(message) == plain.mask(rules, message)
  }
}

test "they agree on alphabets and words of many sizes" (seed: u64) {
  var rng = random.new(seed)
  rules = worlds.varied_rules(edit rng)
  filter = Filter.new(rules)
  for parts in 1..=3 {
    message = worlds.message(edit rng, rules, parts)
    expect filter.mask(message) == plain.mask(rules, message)
  }
}

test "they agree on flags, however their letters pair up" (seed: u64) {
  var rng = random.new(seed)
  rules = worlds.flag_rules(edit rng)
  filter = Filter.new(rules)
  for parts in 1..=4 {
    message = worlds.message(edit rng, rules, parts)
    expect filter.mask(message) == plain.mask(rules, message)
  }
}

test "they agree on lists that fill many lanes" {
  var rng = random.new(each(1, 2, 3))
  rules = worlds.rules(edit rng, 250, min_size: 8)
  message = worlds.message(edit rng, rules, 12)
  masked = Filter.new(rules).mask(message)
  expect not masked.reasons.is_empty() and masked == plain.mask(rules, message)
}

test "they agree on the benchmark's chat" {
  var rng = random.new(1)
  rules = chat.rules(edit rng, 20)
  filter = Filter.new(rules)
  messages = chat.messages(edit rng, rules, 120)
  for message in messages { expect filter.mask(message) == plain.mask(rules, message) }
  expect messages.any(message => filter.mask(message).text != message)
}

test "they agree on every short message over four characters" {
  rules = Rules {
    banned: ["ab", "aba", "bb"],
    allowed: ["abba", "bab"],
    lookalikes: [('!', "b")],
    separators: ".!",
    max_separators: 1,
  }

  filter = Filter.new(rules)
  for code in 0..1 << 12 {
    message = Text.from_chars(List.filled_by(6, i => ['a', 'b', '.', '!'][(code >> (2 * i)) & 3]))
    expect filter.mask(message) == plain.mask(rules, message)
  }
}

// The rest are about harm, and don't depend on the plain version being right.

test "an allowed word, typed as it's listed, is never masked" (seed: u64) {
  var rng = random.new(seed)
  rules = worlds.rules(edit rng, 5)
  filter = Filter.new(rules)
  for word in rules.allowed { expect filter.mask(word).text == word }
}

test "a banned word, typed as it's listed, is hidden by any rules that are accepted" (seed: u64) {
  var rng = random.new(seed)
  rules = worlds.confusable_rules(edit rng)
  filter = Filter.new(rules) catch :reads_as_allowed(_) { return }
  for word in rules.banned {
    expect rules.allowed.has(word) or filter.mask(word).text == "*".repeat(word.size)
  }
}

// Whether a text has a word, unless its first flag begins in the middle of a different one.
fn is_readable(word: Str, text: Str) -> Bool {
  flag = word.first_chars(2)
  is_flag = flag.char_list().count(char => char is '🇦'..='🇿') == 2
  for (at, _) in unicode.char_indices(text) {
    if not text[at..].starts_with(word) { continue }
    before = text[unicode.grapheme_start(text, at)..at]
    if not is_flag or before.is_empty() or before + word.first_chars(1) == flag { return true }
  }

  false
}

test "with nothing allowed, no banned word is left to read" (seed: u64) {
  var rng = random.new(seed)
  rules = Rules { ..worlds.rules(edit rng, 3), allowed: [] }
  shown = Filter.new(rules).mask(worlds.message(edit rng, rules, 8)).text
  for word in rules.banned {
    expect not is_readable(unicode.fold_simple(word), unicode.fold_simple(shown))
  }
}

test "any text keeps its characters, apart from the masked ones" (before: Text, after: Text) {
  filter = Filter.new(Rules { banned: ["\u{e000}\u{e001}"] })
  masked = filter.mask("{before}\n\u{e000}.\u{e001}\n{after}")
  expect masked.text == "{filter.mask(before).text}\n***\n{filter.mask(after).text}"
  if filter.mask(before).reasons.is_empty() { expect masked.text.starts_with(before) }
}

test "no combining mark in Unicode hides a Latin, Greek or Cyrillic word" {
  filter = Filter.new(Rules { banned: ["no 1", "όχι", "нет"] })
  for code in 0..0x11_0000 {
    mark = Char.of(u32(code)) else continue
    if not unicode.category(mark).label.starts_with("M") { continue }
    expect filter.mask("n{mark}o 1, ό{mark}χι, н{mark}ет").reasons.size == 3
  }
}

type Small = Int where 0 <= it <= 3

// How one letter is typed: how many separators come first, and which of its forms follows.
data Stroke { separators: Small, form: Small }

test "any mix of disguises is hidden from end to end" (strokes: [List<Stroke>; 4]) {
  filter = Filter.new(Rules {
    banned: ["shit"],
    allowed: ["shiitake"],
    lookalikes: [('$', "s"), ('#', "h"), ('*', "ia"), ('7', "lt")],
  })

  forms = [
    ["s", "S", "$", "ſ"],
    ["h", "H", "#", "h\u{301}"],
    ["i", "I", "*", "i"],
    ["t", "T", "7", "t"],
  ]
  var typed = "s"
  for letter, repeats in strokes {
    for stroke in repeats {
      // Repeats of the first and last letters are only masked where they touch the word.
      if letter is 1 | 2 { typed.add(".-_"[..stroke.separators]) }
      typed.add(forms[letter][stroke.form])
    }

    typed.add(forms[letter][0])
  }

  masked = filter.mask("oh {typed} no")
  expect masked.text == "oh {"*".repeat(unicode.grapheme_count(typed))} no"
  expect masked.reasons == [Reason { entry: 0, word: "shit", start: 3, end: 3 + typed.size }]
}

test "any word is hidden from end to end, whichever letters share its lookalikes" (seed: u64) {
  var rng = random.new(seed)
  rules = Rules { ..worlds.rules(edit rng, 3, alphabet: ["a", "b", "c"]), allowed: [] }
  filter = Filter.new(rules)
  for entry, word in rules.banned {
    typed = worlds.stretched(edit rng, rules, word)
    masked = filter.mask("z{typed}z")
    expect masked.text == "z{"*".repeat(typed.size)}z"
    expect masked.reasons.filter(reason => reason.entry == entry)
      == [Reason { entry, word, start: 1, end: 1 + typed.size }]
  }
}

test "reasons come in order of start, end and entry, and none is given twice" (seed: u64) {
  var rng = random.new(seed)
  rules = worlds.rules(edit rng, 6, min_size: 2, alphabet: ["a", "b", "c"])
  reasons = Filter.new(rules).mask(worlds.message(edit rng, rules, 300)).reasons
  keys = reasons.map(reason => (reason.start, reason.end, reason.entry))
  expect every index in 1..keys.size { keys[index - 1] < keys[index] }
}

test "no byte is in two reasons for one entry, however its characters are joined" (seed: u64) {
  var rng = random.new(seed)
  joining: List<Text> = ["🇦", "🇧", "क", "क\u{94d}", "🖕", "🖕\u{200d}", "\r", "\n"]
  rules = worlds.rules(edit rng, 4, alphabet: joining)
  reasons = Filter.new(rules).mask(worlds.message(edit rng, rules, 40)).reasons
  for _, own in reasons.group_by(reason => reason.entry) {
    expect every index in 1..own.size { own[index - 1].end <= own[index].start }
  }
}

test "a mask never starts or ends inside a character" (seed: u64) {
  var rng = random.new(seed)
  rules = worlds.rules(edit rng, 4)
  message = worlds.message(edit rng, rules, 40)
  var boundaries = Set.of([0]), end = 0
  for character in unicode.graphemes(message) {
    end += character.size
    boundaries.add(end)
  }

  for reason in Filter.new(rules).mask(message).reasons {
    expect boundaries.has(reason.start) and boundaries.has(reason.end)
  }
}
