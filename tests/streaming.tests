import random
import wordmask { Filter, Masked, Reason, Rules, Stream, StreamError }
import ./chunks { add, streamed }
import ./comparing { expect_agreement, expect_same_held }
import ./plain
import ./worlds

fn chat_filter() -> Filter {
  Filter.new(Rules { banned: ["hell", "дурак"], allowed: ["hello"] })
}

test "text comes out as soon as it's decided, with its reasons" {
  filter = chat_filter()
  var stream = Stream.new()
  expect stream.push(filter, "oh he") == Masked { text: "oh " }
  expect stream.push(filter, "ll") == Masked {}
  expect stream.push(filter, "o, go to h.e") == Masked { text: "hello, go to " }
  expect stream.push(filter, "lll!?")
    == Masked { text: "******!", reasons: [Reason { entry: 0, word: "hell", start: 16, end: 22 }] }
  expect stream.finish(filter) == Masked { text: "?" }
}

test "a chunk may end inside a character" {
  expect streamed(chat_filter(), "ты дурак\u{301}!", each(1..6)).text == "ты *****!"
}

test "chunks never change the result" (seed: u64) {
  var rng = random.new(seed)
  rules = worlds.rules(edit rng, 3)
  filter = Filter.new(rules)
  message = worlds.message(edit rng, rules, 8)
  expect_agreement(rules, filter, message, [1, 2, 3, 7, 1000])
}

// Checks that a stream releases exactly the text that the plain version says is decided.
fn expect_released(rules: Rules, filter: Filter, beginning: Str) {
  decided = beginning[..plain.released(rules, beginning)]
  var stream = Stream.new(max_held: beginning.size)
  expect stream.push(filter, beginning) == filter.mask(decided)
}

test "a stream holds back just what the plain version does" (seed: u64) {
  var rng = random.new(seed)
  rules = worlds.varied_rules(edit rng)
  filter = Filter.new(rules)
  message = worlds.message(edit rng, rules, 3)
  for _ in 0..4 {
    expect_released(rules, filter, message.first_bytes(rng.below(message.size + 1)))
  }
}

test "it does so among flags, where chunks don't change the result either" (seed: u64) {
  var rng = random.new(seed)
  rules = worlds.flag_rules(edit rng)
  filter = Filter.new(rules)
  message = worlds.message(edit rng, rules, 3)
  for _ in 0..4 {
    expect_released(rules, filter, message.first_bytes(rng.below(message.size + 1)))
    expect streamed(filter, message, 1 + rng.below(12)) == filter.mask(message)
  }
}

test "it does so with ties and spaced words" (seed: u64) {
  var rng = random.new(seed)
  rules = worlds.spaced_rules(edit rng)
  filter = Filter.new(rules)
  message = worlds.message_in_words(edit rng, rules, 3)
  for _ in 0..4 {
    beginning = message.first_chars(1 + rng.below(message.char_count()))
    expect_same_held(rules, filter, beginning)
  }
}

test "it does so for lists that fill several shelves of the index" {
  var rng = random.new(each(1, 2))
  rules = worlds.rules(edit rng, 140, min_size: 32)
  filter = Filter.new(rules)
  word = rules.allowed.max() else panic("there are allowed words")
  expect_released(rules, filter, "z" + word.first_chars(each(5, 12)))
  expect filter.mask(word).text == word and filter.mask("{word}.").text == "{word}."
}

test "it does so for every short message over four characters" {
  rules = Rules {
    banned: ["ab", "bba"],
    allowed: ["aab!", "bbab"],
    lookalikes: [('!', "b")],
    separators: ".!",
    max_separators: each(0, 1, 3),
  }

  filter = Filter.new(rules)
  for code in 0..1 << 10 {
    message = Text.from_chars(List.filled_by(5, i => ['a', 'b', '.', '!'][(code >> (2 * i)) & 3]))
    expect_released(rules, filter, message)
  }
}

test "chunks never change the result for lists that fill many lanes" {
  var rng = random.new(each(1, 2, 3))
  rules = worlds.rules(edit rng, 250, min_size: 8)
  filter = Filter.new(rules)
  message = worlds.message(edit rng, rules, 20)
  expect streamed(filter, message, 1) == plain.mask(rules, message)
}

test "a message of several pieces is masked as if it were one" {
  var rng = random.new(each(0..8))
  rules = worlds.rules(edit rng, 3, min_size: 3)
  filter = Filter.new(rules)
  message = worlds.message(edit rng, rules, 400)
  expected = plain.mask(rules, message)
  expect message.size > 2500 and filter.mask(message) == expected
  expect streamed(filter, message, 1500) == expected
}

test "a word is found wherever a piece ends in it" {
  before = "é".repeat(500) + " ".repeat(each(0..30))
  expect chat_filter().mask("{before}hello h..e..l..ll.").text == "{before}hello ***********."
}

test "a whole message may be stretched without limit" {
  message = "h{"eE".repeat(5000)}ll"
  expect chat_filter().mask(message).text == "*".repeat(message.size)
  expect chat_filter().mask("{message}o").text == "{message}o"
}

test "a long message needs little room, unless it stays undecided" {
  filter = chat_filter()
  message = each("hello hell ", "z", "h....", ".").repeat(500)
  expect streamed(filter, message, 7, max_held: 8) == filter.mask(message)
}

test "a stream that would hold too much fails, and shows none of it" {
  filter = chat_filter()
  var stream = Stream.new(max_held: 8)
  expect stream.push(filter, "a heeeeeee").text == "a "
  expect stream.push(filter, "e") fails :too_much_undecided(8)
  expect stream.push(filter, "ll ").text == "**********"
}

test "bytes that aren't UTF-8 are refused" {
  filter = chat_filter()
  var stream = Stream.new()
  expect stream.push(filter, ['h', 0xff, 'e']) fails :not_utf8
  expect stream.push(filter, ['h', 0xd1]) succeeds
  expect stream.push(filter, "e") fails :not_utf8
  expect stream.finish(filter) fails :not_utf8
}

test "a failure says what went wrong" {
  expect "{StreamError.not_utf8}" == "the message isn't valid UTF-8"
  expect "{StreamError.too_much_undecided(8)}".starts_with("more than max_held (8 bytes)")
}

test "messages that share a filter don't mix" {
  filter = chat_filter()
  var ann = Stream.new(), bo = Stream.new()
  expect ann.push(filter, "he").text == "" and bo.push(filter, "ll").text == "l"
  expect ann.push(filter, "ll").text == "" and bo.push(filter, "o").text == "l"
  expect ann.finish(filter).text == "****" and bo.finish(filter).text == "o"
}

test "a stream holds back the same when keys are held down" (seed: u64) {
  var rng = random.new(seed)
  rules = worlds.varied_rules(edit rng)
  filter = Filter.new(rules)
  message = worlds.with_held_keys(edit rng, worlds.message(edit rng, rules, 1).first_chars(8))
  expect_released(rules, filter, message)
  expect_released(rules, filter, message.first_bytes(rng.below(message.size + 1)))
}

fn released(filter: Filter, beginning: Str) -> Text {
  var stream = Stream.new()
  stream.push(filter, beginning).text
}

test "a partial match is held back however long it has gone on" {
  rules = Rules {
    banned: ["hell", "yililililk"],
    allowed: ["shell"],
    lookalikes: [('1', "il"), ('ё', "e")],
  }

  filter = Filter.new(rules)
  stretched = each("e.", "eё", "eeeeeeee", "e\u{301}").repeat(each(3, 30, 70))
  expect released(filter, "a sh{stretched}") == if stretched.has('.') { "a s" } else { "a " }
  expect released(filter, "a sh{stretched}ly") == "a sh{stretched}l"
  expect released(filter, "a y{"1".repeat(each(8, 40))}k") == "a "
}

// proved.stet takes this for granted.
test "std trims a valid text to a valid one, wherever it's cut" (text: Text) {
  message = text.last_bytes(12) + "aя€🖕"
  for end in 0..=message.size {
    for start in 0..=end {
      if message.is_boundary(start) {
        expect message.bytes[start..end].trim_partial_char().utf8() is not none
      }
    }
  }
}

test "chunks of mixed sizes never change the result" (seed: u64) {
  var rng = random.new(seed)
  rules = worlds.varied_rules(edit rng)
  filter = Filter.new(rules)
  message = worlds.with_held_keys(edit rng, worlds.message(edit rng, rules, 6))
  var stream = Stream.new(max_held: message.size), total = Masked {}, rest = message.bytes
  while not rest.is_empty() {
    chunk = rest.first_items(rng.below(1 << rng.below(7)) + rng.below(2))
    add(edit total, stream.push(filter, chunk))
    rest = rest[chunk.size..]
  }

  add(edit total, stream.finish(filter))
  expect total == filter.mask(message)
}

test "a stream fails just when the plain version would hold too much" (seed: u64) {
  var rng = random.new(seed)
  rules = worlds.varied_rules(edit rng)
  expect_same_held(rules, Filter.new(rules), worlds.message(edit rng, rules, 2))
}

test "too many separators end a match, however long what follows them is" {
  filter = Filter.new(Rules { banned: ["hell", "elk"] })
  stretched = "e.".repeat(each(3, 40))
  expect released(filter, "a h...{stretched}") == "a "
  expect released(filter, "a h....{stretched}") == "a h...."
}

// This would run out of time if each piece were only a little longer than the last.
test "a match of thousands of pieces takes linear time" {
  message = "h{"eE".repeat(3_000_000)}ll"
  expect chat_filter().mask(message).reasons
    == [Reason { entry: 0, word: "hell", start: 0, end: message.size }]
}
