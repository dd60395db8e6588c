# wordmask
A chat filter that hides banned words behind their disguises (`h311`, `heeelll`, `h.e.l.l`), and
spares the innocent words that contain them (`hello`). It's a Stet package, and does no input or
output of its own.

Add it with `stet add PATH/TO/THIS/FOLDER chat/wordmask`, and then:

```stet
import chat/wordmask { Filter, Rules, Stream }

fn main() {
  // Make the filter once, and use it for every message.
  filter = Filter.new(Rules {
    banned: ["hell", "ass"],
    allowed: ["hello", "class"],
    lookalikes: [('1', "il"), ('3', "e"), ('@', "a"), ('$', "s")],
  })

  masked = filter.mask("hello class, what the h.3.111")
  Console.print(masked.text)  // hello class, what the *******
  for reason in masked.reasons {
    Console.print("{reason.word} at {reason.start}..{reason.end}")  // hell at 22..29
  }

  // A message that arrives in chunks gets a stream. If a call fails, drop the message.
  var stream = Stream.new()
  Console.print(stream.push(filter, "you @$").text)  // "you "
  Console.print(stream.push(filter, "$, go").text)   // "***, g"
  Console.print(stream.finish(filter).text)          // "o"
}
```

demo/main.stet is a longer example. Build it with `stet build demo/main.stet -o tmp/demo`.

## Rules
| Field | Default | What it is |
|-|-|-|
| `banned` | | Words or phrases to hide, wherever they are in a message |
| `allowed` | none | Words or phrases that spare a banned word that's wholly inside them |
| `lookalikes` | none | Each symbol, with the letters that it may stand for |
| `separators` | `.-_*~` | What may come between a banned word's letters. A separator may be a lookalike too |
| `max_separators` | 3 | How many may come in a row |
| `mask` | `*` | What's shown for each hidden character |

Case is ignored, and so are invisible characters and combining accents. Any letter may be repeated.
`Filter.new` fails on an entry that has no letters, or more than the 64 that fit in a machine word.
NOTES.md has the finer points.

Each reason has the entry's index in `banned`, its word, and the byte range that it matched in the
original message.

## Streams
`push` takes bytes, which may stop in the middle of a character, and returns the text and reasons
that no later bytes could change. Together with what `finish` returns, they equal what `mask` gives
for the whole message.

A stream's state is an offset and the undecided end of the message, which is usually a few bytes,
whatever the size of the lists. It never keeps more than `max_held` bytes, which is 1,024 unless you
write `Stream.new(max_held: n)`. If a possible match drags on for longer than that, `push` fails with
`:too_much_undecided` rather than guess. Set it to your longest message, and that can't happen.
Bytes that aren't UTF-8 fail with `:not_utf8`.

## How it works
Every banned letter is one bit of a shift-and automaton, and a few vector instructions advance 1,024
of them (engine/bank.stet). A word that the scan reports is located exactly (locate.stet), and
checked against the allowed words that contain it (exceptions.stet). To see how much of a stream can
be released, the automata run backward from its end (cutting.stet).

These times are from bench/main.stet, for a message of about 46 bytes on one Xeon core with AVX-512.
They grow in step with the lists and the message.

| Banned words | Allowed words | Whole | In 16-byte chunks |
|-:|-:|-:|-:|
| 100 | 400 | 0.4 µs | 1.4 µs |
| 500 | 2,000 | 0.8 µs | 4.5 µs |
| 5,000 | 20,000 | 4.3 µs | 39 µs |

## What's proved, and what's tested
**Proved:** between calls, a stream never holds more than `max_held` bytes, and what it holds is the
end of what it was given. A `push` that fails leaves the stream as it was.

**Only tested:** everything about matching. That's which words are hidden and spared, where masks
start and end, their reasons, when a stream has to fail, and that chunks don't change the result.
The tests compare the filter with a slow, plain version (tests/plain.tests) on generated rules and
messages. They also check directly that disguised words are hidden and allowed words aren't.

**Checked at run time:** the indexes and arithmetic that the compiler couldn't prove safe.
