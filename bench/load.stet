// Times the filter on a million messages of a busy game's chat, each masked whole and as a stream.
// The first argument says how many rounds to run. After it, `tied` makes each banned entry a whole
// word, and `spaced` and `numbers` turn on spaced words and plain numbers. The checksum covers all
// that each call returns.

import random
import wordmask { Filter, Masked, Stream, Tie }
import ./chat

const message_count = 1_000_000

fn mix(sum: u64, n: Int) -> u64 { (sum ^ u64.wrap(n)) *% 0x100_0000_01b3 }

fn read_all(sum: u64, masked: Masked) -> u64 {
  var total = masked.text.size
  for byte in masked.text.bytes { total += byte }
  var mixed = mix(sum, total)
  for reason in masked.reasons {
    mixed = mix(mix(mix(mixed, reason.entry + reason.word.size), reason.start), reason.end)
  }

  mixed
}

fn mask_whole(filter: Filter, messages: [Text]) -> u64 {
  var sum = u64(0)
  for message in messages { sum = read_all(sum, filter.mask(message)) }
  sum
}

fn mask_streams(filter: Filter, messages: [Text], chunk_sizes: [u8]) -> u64 {
  var sum = u64(0), pushes = 0
  for message in messages {
    var stream = Stream.new(), rest = message.bytes
    while not rest.is_empty() {
      size = min(Int(chunk_sizes[pushes & 0xffff]), rest.size)
      sum = read_all(sum, stream.push(filter, rest[..size]))
      rest = rest[size..]
      pushes += 1
    }

    sum = read_all(sum, stream.finish(filter))
  }

  sum
}

fn ns_each(time: Duration) -> Int { time.micros() * 1000 / message_count }

fn main() {
  rounds = Env.args().first()?.to_int() else 10
  var rng = random.new(1)
  var rules = chat.rules(edit rng, 1000)
  if Env.args().any(arg => arg == "tied") { rules.banned_ties = List.filled(1000, Tie.whole_word) }
  rules.spaced_words = Env.args().any(arg => arg == "spaced")
  rules.plain_numbers = Env.args().any(arg => arg == "numbers")
  messages = chat.messages(edit rng, rules, message_count)
  chunk_sizes = List.filled_by(1 << 16, _ => u8(1 + rng.below(64)))

  before = Clock.monotonic()
  filter = Filter.new(rules)
  Log.line("the filter was ready in {Clock.monotonic() - before}")
  masked_count = messages.count(message => not filter.mask(message).reasons.is_empty())
  Console.print("{messages.sum(message => message.size)} bytes, {masked_count} messages masked")

  var sum = u64(0), best_whole = 1h, best_streams = 1h
  for _ in 0..rounds {
    start = Clock.monotonic()
    sum +%= mask_whole(filter, messages)
    middle = Clock.monotonic()
    sum +%= mask_streams(filter, messages, chunk_sizes)
    best_whole = min(best_whole, middle - start)
    best_streams = min(best_streams, Clock.monotonic() - middle)
  }

  Console.print("checksum {sum.hex(16)}")
  Log.line("a message takes {ns_each(best_whole)} ns whole, {ns_each(best_streams)} ns streamed")
}
