// Makes up the rules and the messages of a busy game's chat.

import random { Rng }
import wordmask { Filter, Rules }

// The commoner words come first, and are picked more often.
const english = """
  the i you to a is it and that we in of me my on for this go no what so are do not can be have get
  just with need was all lol gg ok he they up now your good one at if but out how why yes here there
  come help who like time team game play want know will about more from when back some see got too
  really think going nice please thanks again wait let us them then still only very much any well
  where right left top mid push attack defend heal tank boss raid guild quest level gold trade buy
  sell item sword shield armor potion magic dragon castle tower bridge river forest north south east
  west group party join leave ready start stop run fight win lose lost won kill dead spawn base flag
  map lag server update patch skill build damage health mana speed power strong weak easy hard best
  better worse great awesome cool funny sorry hello everyone anyone someone something nothing always
  never maybe today tomorrow tonight later soon minutes hours friend friends people player players
  enemy behind inside outside around before after because should would could doing playing looking
  coming getting trying waiting follow cover watch careful together another first last next round
  match ranked season reward chest key door dungeon mission weapon character account message online
  morning night school work dinner little enough actually probably already almost finally seriously
  don't can't i'm it's that's let's didn't you're 1 2 3 5 10 20 100 1v1 2v2
  """

const onsets = "b c d f g h j k l m n p r s t v w z b d f p s t bl br ch cr dr fl gr sh sk sl st tw"
const vowels = "a e i o u a e i o u a i u oo ee ou y"
const codas = "b ck d f g k l ll m n nk nt p r rd s ss st t tch x z"
const prefixes = "un re de pre sub over anti co a s c in out mis"
const suffixes = "s ed er ing ly ion ic al ist ment able ness on y et"
const foreign = "café naïve señor über déjà cafe\u{301} привет спасибо да нет хорошо пошли игра"
const emoji = "😀 😂 👍 🔥 ❤️ 👍🏽 🎉 💀 🇧🇷"

// Each of the 60 is a symbol, and then the letters that it may stand for.
const lookalikes = """
  @a 4a 8b (c <c 3e 6bg 9gq #h 1il !il |il 0o $s 5s 7t +t 2z %x *aeiou €e £l ¢c ¥y µu ßbs áa àa äa
  âa ée èe ëe êe íi ïi óo öo ôo úu üu ñn çc аa вb еe кk мm нh оo рp сc тt уy хx іi ѕs αa οo νv
  """

fn pick(edit rng: Rng, choices: [Str]) -> Text { choices[rng.below(choices.size)] }

fn made_up_word(edit rng: Rng, size: Int) -> Text {
  var word = ""
  while word.size < size {
    if not word.is_empty() or rng.below(6) > 0 { word.add(pick(edit rng, onsets.words().list())) }
    word.add(pick(edit rng, vowels.words().list()))
    if rng.below(2) == 0 { word.add(pick(edit rng, codas.words().list())) }
  }

  word[..size]
}

// Banned words of 3 to 12 letters, and three allowed words around each.
pub fn rules(edit rng: Rng, banned_count: Int) -> Rules {
  var made = Rules { banned: [] }
  for pair in lookalikes.words() {
    symbol = pair.char_list()[0]
    made.lookalikes.push((symbol, pair[symbol.utf8_size()..]))
  }

  // A word that's found in plain English would put banned words in far too many messages.
  while made.banned.size < banned_count {
    size = 3 + made.banned.size % 10
    word = made_up_word(edit rng, size)
    is_english = Filter.new(Rules { banned: [word] }).mask(english).text != english
    if not is_english { made.banned.push_unique(word) }
  }

  (before, after) = (prefixes.words().list(), suffixes.words().list())
  for word in made.banned {
    made.allowed.push(pick(edit rng, before) + word)
    made.allowed.push(word + pick(edit rng, after))
    made.allowed.push(pick(edit rng, before) + word + pick(edit rng, after))
  }

  made
}

fn disguised(edit rng: Rng, word: Str, rules: Rules) -> Text {
  var text = ""
  way = rng.below(3)
  for index, letter in word.char_list() {
    stand_ins = rules.lookalikes.filter(((_, letters)) => letters.contains("{letter}"))
    match way {
      _ if rng.below(2) == 0 => text.push_char(letter)
      0 if not stand_ins.is_empty() => text.push_char(stand_ins[rng.below(stand_ins.size)].0)
      1 => text.add("{letter}".repeat(2 + rng.below(4)))
      2 if index > 0 => text.add("{pick(edit rng, [".", "-", "_", ".."])}{letter}")
      else => text.push_char(letter)
    }
  }

  text
}

// The parts of a message that aren't plain English.
fn specials(edit rng: Rng, rules: Rules) -> List<Text> {
  var parts = List<Text>()
  if rng.below(10) == 0 {
    choices = if rng.below(3) == 0 { emoji.words().list() } else { foreign.words().list() }
    for _ in 0..1 + rng.below(3) { parts.push(pick(edit rng, choices)) }
  }

  if rng.below(10) == 0 { parts.push(rules.allowed[rng.below(rules.allowed.size)]) }
  if rng.below(20) == 0 {
    word = rules.banned[rng.below(rules.banned.size)]
    parts.push(if rng.below(2) == 0 { word } else { disguised(edit rng, word, rules) })
  }

  if rng.below(100) == 0 {
    key = Char(u8(97 + rng.below(26)))
    parts.push(pick(edit rng, ["", "n", "wh", "lo"]) + "{key}".repeat(20 + rng.below(131)))
  }

  parts
}

// Messages of 2 to 200 bytes, and about 40 on average.
pub fn messages(edit rng: Rng, rules: Rules, count: Int) -> List<Text> {
  words = english.words().list()
  List.filled_by(count, _ => {
    size = 2 + if rng.below(10) == 0 { rng.below(190) } else { rng.below(56) }
    var parts = specials(edit rng, rules)
    var used = parts.sum(part => part.size + 1)
    while used <= size {
      common = 1 + rng.below(words.size)
      word = words[rng.below(common)]
      parts.push(if rng.below(20) == 0 { "{word}," } else { word })
      used += word.size + 1
    }

    rng.shuffle(edit parts)
    var message = parts.join(" ") + pick(edit rng, ["", "", "", "", "", ".", "!", "?", "...", "!!"])
    if rng.below(30) == 0 { message = message.upper_ascii() }
    message.first_bytes(200)
  })
}
