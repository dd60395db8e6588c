// Random rules and messages. They use few characters, so that words overlap, repeat, hide in each
// other and share lookalikes far more often than in real chat.

import random { Rng }
import wordmask { Rules, Tie }
import ./plain

const letters: List<Text> = ["a", "a", "b", "b", "c", "C", "я", "🖕", "🇦", "ा", " ", "."]

const noise: List<Text> = [
  ".",
  ".",
  "!",
  "!",
  "1",
  "Я",
  " ",
  "z",
  "\u{0}",
  "\u{7f}",
  "\u{9f}",
  "\u{301}",
  "\u{489}",
  "\u{640}",
  "\u{941}",
  "\u{200b}",
  "\u{200d}",
  "🏽",
  "🇧",
  "🏴",
  "\r",
  "\n",
]

fn pick(edit rng: Rng, choices: [Text]) -> Text { choices[rng.below(choices.size)] }

fn word(edit rng: Rng, alphabet: [Text], size: Int) -> Text {
  var text = ""
  for _ in 0..size { text.add(pick(edit rng, alphabet)) }
  text
}

// Rules with this many banned words, each of at least `min_size` letters.
pub fn rules(edit rng: Rng, count: Int, min_size: Int = 1, alphabet: [Text] = letters) -> Rules {
  var made = Rules { banned: [], separators: pick(edit rng, [".!", ".!", ".! ", ""]) }
  made.max_separators = rng.below(4)
  for _ in 0..count {
    size = min_size + rng.below(4)
    banned = unpadded(word(edit rng, alphabet, size))
    made.banned.push(banned)
    for _ in 0..rng.below(3) {
      (before, after) = (rng.below(3), rng.below(3))
      made.allowed.push(word(edit rng, alphabet, before) + banned + word(edit rng, alphabet, after))
    }
  }

  for symbol in ['1', '!', '.', 'b'] {
    size = rng.below(3)
    made.lookalikes.push((symbol, word(edit rng, alphabet, size)))
  }

  without_confusions(made)
}

// Puts an entry between two letters, if it would be refused for a space at one end.
fn unpadded(entry: Text) -> Text {
  if plain.is_padded(entry) { "a{entry}b" } else { entry }
}

// Mends or drops the allowed words for which the rules could be refused.
fn without_confusions(rules: Rules) -> Rules {
  allowed = rules.allowed.map(unpadded).filter(entry => {
    not plain.has_unknown_flag(entry)
      and not rules.banned.any(banned => plain.are_confused(rules, banned, entry))
  })

  Rules { ..rules, allowed }
}

// Rules over an alphabet of any kind, from two ASCII letters to some that a filter has to share its
// tables among. An allowed word may hold its banned one in disguise.
pub fn varied_rules(edit rng: Rng) -> Rules {
  alphabets = [
    "ab", "abc1.!", "abcdefgh", "aabcя🖕🇦🇧 \r", "abcdefghijklmnopqrstuvwxyzабвгдежзиклмн",
  ]
  alphabet = alphabets[rng.below(alphabets.size)].char_list().map(char => "{char}")
  (count, min_size) = (1 + rng.below(min(alphabet.size, 16)), 1 + rng.below(5))
  var made = rules(edit rng, count, min_size, alphabet)
  made.allowed.push(message(edit rng, made, 1).first_chars(20) + "a")
  made.lookalikes.push(('я', word(edit rng, alphabet, 1)))
  made.allowed.push(alphabet.join(""))
  without_confusions(made)
}

// Rules that mix the nations' flags with others, and with a black flag in any role.
fn nation_rules(edit rng: Rng) -> Rules {
  alphabet: List<Text> = [plain.england, plain.england, plain.wales, "🏴", "🇦🇧", "🇦", "a"]
  var made = rules(edit rng, 3, alphabet: alphabet)
  for symbol in ['🏴', '🇧'] { made.lookalikes.push((symbol, word(edit rng, alphabet, 1))) }
  made.separators.add(pick(edit rng, ["", "", "🏴"]))
  without_confusions(made)
}

// Those, or rules that mix flags with lone flag letters, which may be lookalikes and separators
// too.
pub fn flag_rules(edit rng: Rng) -> Rules {
  if rng.below(2) == 0 { return nation_rules(edit rng) }
  alphabet: List<Text> = ["🇦", "🇦", "🇧", "🇿", "🇦🇧", "a"]
  var made = rules(edit rng, 3, alphabet: alphabet)
  made.lookalikes.push(('🇧', word(edit rng, alphabet, 1)))
  made.separators.add(pick(edit rng, ["", "", "🇧", "🇿"]))
  without_confusions(made)
}

// Rules of any of those kinds, or over letters of which just some are word characters.
pub fn any_rules(edit rng: Rng) -> Rules {
  match rng.below(4) {
    0 => rules(edit rng, 3)
    1 => varied_rules(edit rng)
    2 => flag_rules(edit rng)
    else => {
      alphabet: List<Text> = ["a", "a", "b", "$", "'", " "]
      var made = rules(edit rng, 3, alphabet: alphabet)
      for symbol in ['$', ' '] { made.lookalikes.push((symbol, word(edit rng, alphabet, 1))) }
      made.separators.add(pick(edit rng, ["", "", "B", "'"]))
      without_confusions(made)
    }
  }
}

// The same rules, with a tie of any kind for each entry.
pub fn with_ties(edit rng: Rng, rules: Rules) -> Rules {
  banned_ties = List.filled_by(rules.banned.size, _ => Tie.all[rng.below(4)])
  allowed_ties = List.filled_by(rules.allowed.size, _ => Tie.all[rng.below(4)])
  Rules { ..rules, banned_ties, allowed_ties }
}

// Rules with spaced words, and perhaps ties. Some allowed entries have spaces put in or left out.
pub fn spaced_rules(edit rng: Rng) -> Rules {
  var made = Rules { ..any_rules(edit rng), spaced_words: true }
  for edit entry in made.allowed {
    if rng.below(2) == 0 or entry.is_blank() or entry.char_count() > 12 { continue }
    entry = sprinkled(edit rng, entry.replace(" ", ""), ["", " "]) + pick(edit rng, ["a", " "])
  }

  if rng.below(2) == 0 { return without_confusions(made) }
  with_ties(edit rng, without_confusions(made))
}

// Rules that spare plain numbers, and perhaps have ties, spaced words and a flag. Any of a number's
// characters may be a letter, a lookalike or a separator.
pub fn number_rules(edit rng: Rng) -> Rules {
  spellings = pick(edit rng, ["ab", "ab", "aab14", "1145", "14.$ ", "aab🇦"])
  alphabet = spellings.char_list().map(char => "{char}")
  var made = Rules { ..rules(edit rng, 3, alphabet: alphabet), plain_numbers: true }
  for symbol in ['4', '5', '4', '5', '$', '+', ' ', '\u{941}'] {
    size = rng.below(2)
    made.lookalikes.push((symbol, word(edit rng, alphabet, size)))
  }

  made.separators.add(pick(edit rng, ["", "-", "-", ",:/", "$", "5", "z"]))
  made.spaced_words = rng.below(2) == 0
  if rng.below(2) == 0 { return without_confusions(made) }
  with_ties(edit rng, without_confusions(made))
}

// Rules in which separators stand for letters and are in the allowed entries, and perhaps with
// ties, spaced words and plain numbers.
pub fn censored_rules(edit rng: Rng) -> Rules {
  var made = Rules { banned: [], separators: ".-", max_separators: 1 + rng.below(3) }
  for symbol in ['.', '-', '4', '5'] {
    made.lookalikes.push((symbol, pick(edit rng, ["a", "b", "ab", "-"])))
  }

  for size in [2, 3] {
    banned = word(edit rng, ["a", "b"], size)
    made.banned.push(banned)
    at = rng.below(size)
    censored = banned[..at] + pick(edit rng, [".", "-"]) + banned[at + 1..]
    made.allowed.push(pick(edit rng, ["", "", "a"]) + censored + pick(edit rng, ["", "", "b"]))
  }

  (made.spaced_words, made.plain_numbers) = (rng.below(2) == 0, rng.below(2) == 0)
  if rng.below(2) == 0 { return without_confusions(made) }
  with_ties(edit rng, without_confusions(made))
}

// A message of the characters that those rules have, which may be mostly digits.
pub fn censored_message(edit rng: Rng) -> Text {
  chars = pick(edit rng, ["aabb.- ", "4455.- a", "ab45.- z2"]).char_list().map(char => "{char}")
  size = 3 + rng.below(10)
  word(edit rng, chars, size)
}

// A plain number of a few words, each made of these digits.
pub fn number(edit rng: Rng, digits: [Text] = ["1", "4", "4", "5", "5", "9"]) -> Text {
  var text = pick(edit rng, ["", "", "+", "$"])
  loop {
    size = 1 + rng.below(5)
    text.add(word(edit rng, digits, size))
    if rng.below(2) == 0 { return text }
    text.add(pick(edit rng, [".", ".", " ", " ", ",", ":", "-", "/"]))
  }
}

// A message of numbers and entries, with all that may join them, part them or undo a number.
pub fn message_with_numbers(edit rng: Rng, rules: Rules, parts: Int) -> Text {
  var text = ""
  for _ in 0..parts {
    part = if rng.below(4) == 0 { message(edit rng, rules, 1) } else { number(edit rng) }
    text.add(if rng.below(4) == 0 { sprinkled(edit rng, part, noise) } else { part })
    text.add(pick(edit rng, ["", "", " ", " ", ".", "..", "$", "'", "z", "²", "\u{200b}"]))
  }

  text
}

// Short entries whose letters often stand for each other.
pub fn confusable_rules(edit rng: Rng, symbols: [Char] = ['a', 'b', 'c']) -> Rules {
  alphabet = symbols.map(symbol => "{symbol}")
  var made = Rules { banned: [] }
  for _ in 0..3 {
    (banned_size, allowed_size) = (1 + rng.below(3), 1 + rng.below(3))
    made.banned.push(word(edit rng, alphabet, banned_size))
    made.allowed.push(word(edit rng, alphabet, allowed_size))
  }

  for symbol in symbols { made.lookalikes.push((symbol, pick(edit rng, alphabet))) }
  made
}

// A message of this many parts, each of which is noise or an entry, perhaps disguised or damaged.
pub fn message(edit rng: Rng, rules: Rules, parts: Int) -> Text {
  var text = ""
  for _ in 0..parts {
    entries = if rng.below(2) == 0 and not rules.allowed.is_empty() {
      rules.allowed[..]
    } else {
      rules.banned[..]
    }

    if rng.below(4) == 0 { text.add(pick(edit rng, noise)) }
    entry = pick(edit rng, entries)
    for char in entry.chars {
      match rng.below(12) {
        // Otherwise few of the nations' flags would be left whole.
        _ if char is '🏴' | '\u{e0020}'..='\u{e007e}' and rng.below(8) > 0 => text.push_char(char)
        0 => text.add(pick(edit rng, noise))
        1 => text.add("{char}{char}")
        2 => text.add("{char}{pick(edit rng, noise)}")
        3 => {
          text.push_char(char)
          for _ in 0..rng.below(6) { text.add(pick(edit rng, [".", "!"])) }
        }
        4 => {
          (symbol, stands_for) = rules.lookalikes[rng.below(rules.lookalikes.size)]
          text.push_char(if stands_for.contains("{char}") { symbol } else { char })
        }
        5 if rng.below(4) == 0 => text.add("{char}".repeat(3 + rng.below(10)))
        else => text.push_char(char)
      }
    }
  }

  text
}

// Such a message, with all kinds of edges between its parts and inside some of them.
pub fn message_in_words(edit rng: Rng, rules: Rules, parts: Int) -> Text {
  edges: List<Text> = ["", " ", " ", " ", "\t", "\u{a0}", "\n", "$", "'", "z'", "z’\u{200b}", "z"]
  var text = ""
  for _ in 0..parts {
    part = message(edit rng, rules, 1)
    text.add(if rng.below(2) == 0 { sprinkled(edit rng, part, edges) } else { part })
    text.add(pick(edit rng, edges))
  }

  text
}

// A word with each letter typed a few times, as itself or as any of its lookalikes.
pub fn stretched(edit rng: Rng, rules: Rules, entry: Str) -> Text {
  var typed = ""
  for char in entry.chars {
    lookalikes = rules.lookalikes.filter(((_, stands_for)) => stands_for.contains("{char}"))
    forms = lookalikes.map(((symbol, _)) => "{symbol}") + ["{char}"]
    for _ in 0..1 + rng.below(5) { typed.add(pick(edit rng, forms)) }
  }

  typed
}

// Repeats one or two of a text's characters many times, perhaps with something between the repeats.
pub fn with_held_keys(edit rng: Rng, text: Str) -> Text {
  chars = text.char_list()
  held = [rng.below(chars.size), rng.below(2 * chars.size)]
  var typed = ""
  for index, char in chars {
    typed.push_char(char)
    if not held.has(index) { continue }
    again = pick(edit rng, ["", "", "", ".", "1", "\u{200b}", "\u{1}"]) + "{char}"
    typed.add(again.repeat(8 + rng.below(24)))
  }

  typed
}

// Puts a few of the extras before, between and after a text's code points.
pub fn sprinkled(edit rng: Rng, text: Str, extras: [Text]) -> Text {
  var typed = pick(edit rng, extras)
  for char in text.chars {
    typed.push_char(char)
    while rng.below(3) == 0 { typed.add(pick(edit rng, extras)) }
  }

  typed
}
