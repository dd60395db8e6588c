// Times the filter on made-up chat with lists of several sizes, and on messages made to be slow.

import random { Rng }
import wordmask { Filter, Rules, Stream, Tie }

// Letters in roughly English proportions.
const english = "eeeeeetttttaaaaooooiiiinnnnsssshhhrrrddllccuummwfgypbvk"
const message_count = 100_000

fn word(edit rng: Rng, min_size: Int) -> Text {
  var text = ""
  for _ in 0..min_size + rng.below(6) { text.push_char(Char(english[rng.below(english.size)])) }
  text
}

// Each banned word is inside four allowed ones.
fn rules(edit rng: Rng, banned_count: Int) -> Rules {
  var made = Rules {
    banned: [],
    lookalikes: [('1', "il"), ('!', "i"), ('3', "e"), ('0', "o"), ('@', "a"), ('$', "s")],
  }

  for _ in 0..banned_count {
    banned = word(edit rng, 4)
    made.banned.push(banned)
    for _ in 0..4 { made.allowed.push(banned + word(edit rng, 1)) }
  }

  made
}

// A message has about 50 bytes, and one word in 100 is taken from the banned list.
fn chat(edit rng: Rng, banned: [Text]) -> List<Text> {
  List.filled_by(message_count, _ => {
    var message = ""
    for _ in 0..10 {
      is_banned = rng.below(100) == 0
      message.add(if is_banned { banned[rng.below(banned.size)] } else { word(edit rng, 1) })
      message.add(if rng.below(10) == 0 { ". " } else { " " })
    }

    message
  })
}

// `count_reasons` masks one message.
fn time<E>(name: Str, messages: [Text], count_reasons: fn(Str) -> Int fails E) fails E {
  start = Clock.monotonic()
  var reasons = 0
  for message in messages { reasons += count_reasons(message) }
  seconds = (Clock.monotonic() - start).float_seconds()
  rate = (F64(messages.sum(message => message.size)) / seconds / 1e6).to_fixed(1)
  each_us = (seconds * 1e6 / F64(messages.size)).to_fixed(2)
  Console.print(
    "  {name.pad_end(24)}{rate.pad_start(7)} MB/s {each_us.pad_start(12)} us each, {reasons} masks"
  )
}

fn stream_reasons(filter: Filter, message: Str, chunk_size: Int) -> Int {
  var stream = Stream.new(), reasons = 0
  for chunk in message.bytes.chunks(chunk_size) {
    reasons += stream.push(filter, chunk).reasons.size
  }

  reasons + stream.finish(filter).reasons.size
}

fn time_chat(banned_count: Int) {
  var rng = random.new(1)
  lists = rules(edit rng, banned_count)
  start = Clock.monotonic()
  filter = Filter.new(lists)
  Console.print("{banned_count} banned words, ready in {Clock.monotonic() - start}")

  messages = chat(edit rng, lists.banned)
  accented = messages.map(message => message.replace("w", "ü"))
  time("whole messages", messages, text => filter.mask(text).reasons.size)
  time("with accents", accented, text => filter.mask(text).reasons.size)
  time("16-byte chunks", messages, text => stream_reasons(filter, text, 16))
  time("as one message", [messages.join("")], text => filter.mask(text).reasons.size)
  tiny = messages.map(message => "{message[..2]}")
  time("two letters", tiny, text => filter.mask(text).reasons.size)
  time("1-byte chunks", messages[..10_000], text => stream_reasons(filter, text, 1))
}

// Rules and messages that are unlike English chat.
fn time_unusual() {
  var rng = random.new(1)
  lists = rules(edit rng, 500)
  messages = chat(edit rng, lists.banned)[..20_000].list()
  time_both("spaces as separators", Rules { ..lists, separators: ". " }, messages)

  wild = Rules { ..lists, lookalikes: [('*', "abcdefghijklmnopqrstuvwxyz")] }
  time_both("a wildcard for each e", wild, messages.map(message => message.replace("e", "*")))

  chinese = Rules { banned: lists.banned.map(to_chinese), allowed: lists.allowed.map(to_chinese) }
  time_both("Chinese", chinese, messages.map(to_chinese))
}

// Gives each pair of bytes in a row a character of its own, which makes several hundred.
fn to_chinese(text: Text) -> Text {
  codes = List.filled_by(text.size, i => 0x4e00 + 128 * Int(text.get(i - 1) else ' ') + text[i])
  Text.from_chars(codes.filter_map(code => Char.of(u32(code))))
}

fn time_both(name: Str, lists: Rules, messages: [Text]) {
  Console.print(name)
  filter = Filter.new(lists)
  time("whole messages", messages, text => filter.mask(text).reasons.size)
  time("16-byte chunks", messages, text => stream_reasons(filter, text, 16))
}

fn time_attacks(tie: Tie, spaced_words: Bool) {
  filter = Filter.new(Rules {
    banned: ["hell", "aa", "🇦🇧", "🖕"],
    allowed: ["hello"],
    lookalikes: [('.', "l")],
    banned_ties: List.filled(4, tie),
    allowed_ties: [tie],
    spaced_words,
  })

  Console.print(
    "messages with a million repeats, {tie.name}{if spaced_words { ", spaced" } else { "" }}"
  )
  attacks: List<(Text, Text, Text)> = [
    ("h", "eE", "ll"),
    ("he", "l", ""),
    ("he", "l", "o"),
    ("he", ".", ""),
    ("", "a", ""),
    ("", "hell", ""),
    ("", "🇦🇧", ""),
    ("", "🖕\u{200d}", ""),
    ("hell", "\u{301}", ""),
    ("he", "\u{1}", "ll"),
    ("he", "🏽", "ll"),
    ("", "🇧🇦", ""),
    ("", "h.", "ell"),
    ("h", " e", "ll"),
    ("", "a ", ""),
    ("", "hello ", ""),
  ]

  for (before, repeated, after) in attacks {
    message = before + repeated.repeat(1_000_000) + after
    time("{before}({repeated}){after}", [message], text => filter.mask(text).reasons.size)
  }
}

fn main() {
  for banned_count in [100, 500, 5000] { time_chat(banned_count) }
  time_unusual()
  time_attacks(:untied, false)
  time_attacks(:whole_word, true)
}
