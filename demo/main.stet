// Masks a few chat messages, first whole and then as they might arrive from a network.

import wordmask { Filter, Masked, Rules, Stream }

fn print_reasons(masked: Masked) {
  for reason in masked.reasons {
    Console.print("  bytes {reason.start}..{reason.end} matched \"{reason.word}\"")
  }
}

fn main() {
  // Make the filter once, and use it for every message.
  filter = Filter.new(Rules {
    banned: ["hell", "ass", "idiot"],
    allowed: ["hello", "class", "assassin"],
    lookalikes: [('1', "il"), ('!', "i"), ('3', "e"), ('0', "o"), ('@', "a"), ('$', "s")],
  })

  for message in ["hello, nice assassin class", "what the h311", "you 1.d.!.0000.t, kiss my @$$"] {
    masked = filter.mask(message)
    Console.print("{message} -> {masked.text}")
    print_reasons(masked)
  }

  // Each message gets a stream of its own. If a call fails, drop that message.
  var stream = Stream.new()
  for chunk in ["oh he", "ll", "o, go to he", "eell"] {
    masked = stream.push(filter, chunk)
    Console.print("push \"{chunk}\" -> \"{masked.text}\"")
    print_reasons(masked)
  }

  rest = stream.finish(filter)
  Console.print("finish -> \"{rest.text}\"")
  print_reasons(rest)
}
