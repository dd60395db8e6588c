# wordmask
This Stet package hides banned words in a game's chat. It finds a word behind the disguises that
players use, such as lookalike symbols (`h311`), stretched letters (`heeelll`) and inserted dots
(`h.e.l.l`). It leaves alone the innocent words that contain it (`hello`). You give it the lists, and
it returns each message with its masks and the reason for each one. It does no input or output of
its own.

## Masking a message
Add the package to your program with `stet add PATH/TO/THIS/FOLDER chat/wordmask`. Make a filter
once, and then call `mask` for each message. If a message arrives in chunks, give it a stream, which
returns its text as soon as that's safe to show.

```stet
import chat/wordmask { Filter, Rules, Stream }

fn main() {
  filter = Filter.new(Rules {
    banned: ["hell", "ass"],
    allowed: ["hello", "class"],
    lookalikes: [('1', "il"), ('3', "e"), ('@', "a"), ('$', "s")],
  })

  masked = filter.mask("hello class, what the h.3.111")
  Console.print(masked.text)
  for reason in masked.reasons {
    Console.print("{reason.word} at {reason.start}..{reason.end}")
  }

  // Each message gets a stream of its own. If a call fails, drop the message.
  var stream = Stream.new()
  Console.print("[{stream.push(filter, "you @$").text}]")
  Console.print("[{stream.push(filter, "$, go").text}]")
  Console.print("[{stream.finish(filter).text}]")
}
```

That program prints this.

```text
hello class, what the *******
hell at 22..29
[you ]
[***, g]
[o]
```

Each reason has the entry's index in `banned`, its word, and the byte range that it matched in the
original message. demo/main.stet is a longer example, which `stet run demo/main.stet` runs.

Three more features are off until you ask for them. A [tie](#ties) makes an entry count only at a
word's start or end, or as a whole word. [Spaced words](#spaced-words) catch `h e l l`.
[Plain numbers](#plain-numbers) let `455` through, though it looks like `ass`. Read the
[limits](#limits) before you rely on the filter.

## What's proved, and what's only tested
Stet's prover has checked these for every filter and every message, whole or in chunks.
- A banned word that has no tie is hidden behind any mix of lookalikes, repeats and a few separators,
  unless it's inside an allowed word, or inside a plain number when those are let through.
- With spaced words off, such an entry never causes a mask where it has no match.
- Every mask has a reason that names a banned entry, and the rest of the message is unchanged.
- A stream never shows part of such a word early, and never keeps more than the limit that you set.
- Masking never panics or runs forever, unless memory runs out or a stream passes 2^56 bytes.

The rest is only tested, mostly against a slow, plain version of the filter. That includes ties,
spaced words, that plain numbers pass, which characters count as which letters, just where a mask
starts and ends, and that a stream gives exactly what `mask` does. Making a filter isn't proved
never to panic. [The proofs in detail](#the-proofs-in-detail) has the exact terms.

## Rules
A filter is made from these fields of `Rules`.

| Field | Default | What it is |
|-|-|-|
| `banned` | | Words or phrases to hide, wherever they are in a message unless they're tied |
| `allowed` | none | Words or phrases that spare a banned word that's wholly inside them |
| `lookalikes` | none | Each symbol, with the letters that it may stand for |
| `separators` | `.-_*~` | What may come between a banned word's letters. A separator may be a lookalike too |
| `max_separators` | 3 | How many may come in a row |
| `mask` | `*` | What's shown for each hidden character |
| `banned_ties`, `allowed_ties` | none | Each entry's [tie](#ties) to a word's edges, in the order of its list |
| `spaced_words` | `false` | Whether to hide [spaced words](#spaced-words), such as `h e l l` |
| `plain_numbers` | `false` | Whether to let [plain numbers](#plain-numbers) through, such as `455` |

Case is ignored, and so are combining accents, skin tones, Arabic's tatweel, the invisible
characters that Unicode calls ignorable, and all control characters but the tab and the line breaks.
Any letter may be repeated. NOTES.md has the finer points.

An allowed word may have lookalikes and stretched letters too, but a separator in it stands only for
itself. So if `*` stands for the vowels, `*hell*` doesn't pass as `hello`. Nor is anything spared
within a match that would be hidden if separators stood only for themselves. So you can allow the
self-censored `*ss`, and `dumba*sshole` is still masked.

A flag in an entry is never matched by half of a different flag, so banning `🇷🇺` leaves `🇫🇷🇺🇸`
alone. Apart from that, flag letters that are lookalikes count however they pair up. The flags of
England, Scotland and Wales are each one letter, which no other flag matches.

`Filter.new` fails on an entry that has no letters, or more than the 64 that fit in a machine word.
It fails on one that starts or ends with a space, a tab or a line break, such as a Windows file's
CR, and on one in which `🏴` is followed by any tag characters but those three flags'. It also fails
if the lookalikes make a banned entry read as a different, allowed one, as `heil` reads as `hell`
when `i` and `l` stand for each other.

### Ties
Any entry can be tied to a word's `:start`, to its `:end`, or to both as a `:whole_word`. Give the
ties in the order of the entries, with `:untied` for one that has none. Entries past the last tie are
untied too.

```stet
filter = Filter.new(Rules {
  banned: ["hell", "cum", "ass"],
  banned_ties: [:whole_word, :start, :untied],
  allowed: ["bass"],
  allowed_ties: [:start],
})

filter.mask("Michelle, go to hhelll").text  // Michelle, go to ******
filter.mask("cumming cucumber").text        // ****ing cucumber
filter.mask("bassist dumbass").text         // bassist dumb***
```

A word is made of Unicode's letters, numbers and marks, apart from any that are separators. They're
judged as typed, so `hell!` has the whole word even if `!` stands for `i`, and `hell2` doesn't.
Ignored characters are looked past.

### Spaced words
With `spaced_words`, every banned entry is also hidden where it's a whole word with spaces put in or
left out. Spaces and tabs then count toward `max_separators`, and a line break ends a match. Such a
match doesn't start just after a word's apostrophe. Turning this on never shows anything that was
hidden.

```stet
filter = Filter.new(Rules { banned: ["shit", "kill yourself"], spaced_words: true })

filter.mask("oh s h i t").text          // oh *******
filter.mask("killyourself").text        // ************
filter.mask("this hit, he's hit").text  // this hit, he's hit
```

### Plain numbers
With `plain_numbers`, a match that lookalikes spell wholly inside a plain number gives no mask and no
reason, whether it's untied, tied or spaced. Turning this on never hides anything that was shown.

```stet
filter = Filter.new(Rules {
  banned: ["ass"],
  lookalikes: [('4', "a"), ('5', "s"), ('$', "s")],
  plain_numbers: true,
})

filter.mask("I have 455 gold").text  // I have 455 gold
filter.mask("it's $4.55").text       // it's $4.55
filter.mask("a55, dumb455").text     // ***, dumb***
```

A plain number is a whole word of the digits 0 to 9, with words judged as they are for ties. Several
count as one if just one `.`, `,`, `:`, `-`, `/` or space lies between each and the next, and one
`+` or `$` may come before the first digit. An entry that's itself a number, such as `1488`, needs
no lookalikes, so it's still hidden. So is a match that lies within one that needs none, as `455`
does in `455.s` under a ban on `45s`.

## Streams
`push` takes bytes, which may stop in the middle of a character, and returns the text and reasons
that no later bytes could change. Together with what `finish` returns, they equal what `mask` gives
for the whole message. `finish` uses the stream up, so each message needs a new one.

A stream's state is an offset, whether that's at a word's edge, and the undecided end of the message,
which is usually a few bytes, whatever the size of the lists. It never keeps more than `max_held`
bytes, which is 1,024 unless you write `Stream.new(max_held: n)`. If a possible match drags on for
longer than that, `push` fails with `:too_much_undecided` rather than guess. Bytes that aren't UTF-8
fail with `:not_utf8`.

A stream waits on a possible match even if a tie would rule it out, so it holds the `hel` of `Michel`
though `hell` is a whole word. With plain numbers, a match in one stays undecided until its word of
digits ends.

## Limits
### Banned words that get through
- **An ignored character in place of a space gets a whole-word entry through.** `go to`, U+3164 and
  `hell` read as `go tohell`, though many fonts draw that character as a blank.
- **U+202E gets any word through that's typed backward.** It's ignored, so U+202E and `kcuf` pass a
  ban on `fuck`, and a screen that obeys it shows the word forward.
- **A word that's only found through one separator's lookalike can be spared through another's.** If
  `*` and `-` both stand for `a`, and `-ss` is allowed, then `*-ss` passes a ban on `ass`, though
  `a-ss` is masked.
- **Spaced words are only found as whole words,** so `fu cking` passes a ban on `fuck`.
- **With plain numbers, a player who means `455` rudely gets it through,** and `@455` too, since a
  match is judged before it grows.
- **Text isn't normalized, and case doesn't depend on the language.** `SHİT` passes a ban on `shit`
  unless the lookalikes have `('İ', "i")`. `cabro`, a combining accent and `n` pass a ban on `cabrón`
  unless they have `('o', "ó")`, which catches `cabron` too.
- **Once any entry is in a script such as Thai or Hindi, that script's marks count as letters, and
  can hide a Latin word.** With `कम` on either list, `hell` passes with U+0941 on its `e`. Listing
  the marks in `separators` helps only so far. It catches up to `max_separators` of them in a row,
  and one more still gets the word through. It also masks some innocent text: an allowed word that
  has such a mark put in is no longer spared, and a ban on `कम` then hides `काम`.
- **Ties don't suit languages that are written without spaces,** such as Chinese, Japanese and Thai.
  A whole sentence is one word there, so leave those entries untied.

### Innocent text that's masked
- **Short entries want ties.** Without one, `88` masks part of the friend code `1234-5880-0812`, even
  with plain numbers on, and `ass` masks part of `was...so`.
- **A separator stands only for itself in an allowed word,** so if `*` stands for the vowels, an
  innocent `h*llo` becomes `****o`.
- **A plain `🏴` in an entry matches every emoji that's built on it,** such as England's flag and the
  pirate flag.
- **With spaced words, innocent words can spell a banned one.** `pen is` can be masked, and so can
  `a $5` if `$` and `5` stand for `s`. You can allow such a phrase.
- **With spaced words, only `'` and `’` count as apostrophes.** A ban on `shit` leaves `it's hit`
  alone, but masks part of `it´s hit` and of `U.S. hit`.
- **An allowed word takes no inserted spaces,** so with spaced words, `h e l l o` can become
  `******* o`.
- **A match that sticks out of a plain number still counts,** so `45s` can be masked, and so can
  `a 55 inch` with spaced words.

### Streams and long messages
- **A stream has to keep one filter to the end of its message.** Nothing checks that, and a change
  of filter can show a word that both would hide. When you reload the lists, use the new filter for
  new messages only.
- **A long chain of overlapping matches can fail a stream, though nothing is hidden.** If `tit` is
  banned, `7` and `1` stand for its letters and plain numbers are on, `7-1-` repeated 300 times fails
  at the default `max_held`. Set `max_held` to your longest message, and that failure can't happen.
- **`mask` has no limit on a message's length, so set one yourself.** A run of a symbol that stands
  for every letter matches every entry at every place. With 1,000 banned words, each byte of it takes
  about 0.1 ms and 80 KB, so 10 KB takes a second and 800 MB. With ties and spaced words, or if its
  matches are spared, it can take three or four times as long.
- **An undecided stretch in tiny chunks takes time that grows with the square of its length,** since
  each `push` reads what's held again. Sent a byte at a time, 1 KB takes 5 to 90 ms. With `max_held`
  raised, 20 KB takes 2 s or more. With spaced words, 1 KB takes 50 to 200 ms, or 0.8 s if it's all
  a symbol that stands for every letter.

## Speed
bench/load.stet is a busy game's chat, with 1,000 banned words, 3,000 allowed ones, 60 lookalikes
and messages of about 40 bytes. On one Xeon core, a message takes 0.2 µs whole, and 0.6 µs as a
stream in chunks of 1 to 64 bytes. The filter takes 6 ms to make, and about 0.4 MB. Some 80 KB of
that is tables of a fixed size, which even the smallest filter has. A separator that's a lookalike,
as `*` is there, adds about 3 ms and 0.15 MB to that.

These times are from bench/main.stet, for a message of about 46 bytes.

| Banned words | Allowed words | Whole | In 16-byte chunks |
|-:|-:|-:|-:|
| 100 | 400 | 0.11 µs | 0.34 µs |
| 500 | 2,000 | 0.13 µs | 0.38 µs |
| 5,000 | 20,000 | 0.43 µs | 0.86 µs |

A message takes about eight times as long if the space is a separator, since then a match can run on
into the next word, and about ten times as long if it and the lists are in Chinese. A flag in the
lists adds up to a tenth.

Ties, spaced words and plain numbers cost only the filters that use them, and a whole message still
takes time that's linear in its length. These times are from bench/load.stet on a faster core.

| Rules | Arguments | Whole | As a stream | Making the filter |
|-|-|-:|-:|-:|
| None of them | `5` | 0.13 µs | 0.33 µs | 7 ms |
| Each banned entry is a whole word | `5 tied` | 0.29 µs | 0.58 µs | 11 ms |
| Spaced words | `5 spaced` | 0.74 µs | 2.0 µs | 12 ms |
| Whole words and spaced words | `5 tied spaced` | 0.90 µs | 2.2 µs | 16 ms |
| Plain numbers | `5 numbers` | 0.17 µs | 0.54 µs | 7 ms |

## How it works
wordmask.stet has the types that callers use, and `mask`. Its parts in filter/ make a filter
(making.stet), run streams (streams.stet), cut a long or unfinished text into parts (cuts.stet) and
mask one part (parts.stet). The other files that are named here are in engine/.

Matching is shift-and, in two passes over a text's symbols (alphabet.stet, roles.stet).

1. **All of the text** goes through one 16-bit automaton that the banned words share. It reads three
   symbols at a step, and reports where a word may start (sieve.stet). Most messages end here.
2. **Each of those places** is matched exactly. Every letter of a word is one bit of a 64-bit lane
   (lanes.stet), and an index names the few lanes that could match there (lexicon.stet, locate.stet).

If the lists have a flag, a text with flags is matched through a copy in which each half of one, and
the `🏴` of England's, Scotland's or Wales's, names that flag (flags.stet, nations.stet).

An allowed word that's typed just as it's listed is passed over at once (verbatim.stet). A tied word
that's found is traced again from each place where it may start (tied.stet, edges.stet,
tracing.stet). Spaced words have lanes of their own, which are traced from each word's start
(spaced.stet).

Every kind of match is then judged by the same three steps (judge.stet).

1. **Allowed words** spare the matches that they contain (allowances.stet, allowed.stet). There's a
   quick way that disregards ties (exceptions.stet), and one that keeps to them (sparing.stet).
2. **Plain numbers** spare those that are inside one (numbers.stet) and need a lookalike
   (literal.stet, number_sparing.stet).
3. **A strict second look** puts back what only a separator's lookalike got spared. It uses a second
   set of lanes, in which separators stand only for themselves (strict.stet).

The matches that are left grow to their words' ends (stretching.stet), and the text that's shown is
drawn from the reasons (masking.stet). To see how much of a stream can be released, tables and lanes
find the matches that cross its end (cutting.stet, spans.stet).

## The proofs in detail
The claims are on `mask`, `push` and `finish`. promises.stet has their terms, engine/matching.stet
says what a match is, and proved.stet joins a stream's calls over a whole message.

### Proved
These hold for every filter and every message, whole or in chunks of any sizes. A match here is
never a spaced one. A shortest match has no other match of its entry inside it, like the `hell` in
`hhelll` or the `k111` in `k111ill`.
- **Each shortest match of an untied banned word is hidden,** with any lookalikes and repeats, and
  up to `max_separators` separators in a row. The proof leaves out two kinds of match.
  - One that's wholly inside an allowed word, tied or not. There a separator stands only for itself.
  - With plain numbers on, one that lookalikes spell wholly inside a plain number, as judged on the
    whole message. So hiding `dumb455`, `455hole` and a banned `1488` is proved, and so is hiding
    any match that lies within one that needs no lookalike.
- **Every reason names a banned entry,** and has that entry's word.
- **With spaced words off, an untied entry is never blamed without a match.** Each of its reasons
  covers a shortest match of it. That match isn't inside an untied allowed word that has the entry
  in its own spelling. Or else it lies within a match that meets all of that when separators stand
  only for themselves, as the `*ss` in `a*ss` does.
- **The text changes just where the reasons say.** Each stretch that they cover becomes one or more
  masks, and every other byte arrives as it was, once and in order.
- **Nothing is shown early.** What `push` releases meets all of that whatever bytes follow, and no
  banned match can reach from it into later text.
- **A stream stays small.** Between calls it holds at most `max_held` bytes, which are the end of
  what it was given. A `push` that fails leaves it as it was.
- **A stream accepts valid text that fits.** `push` succeeds if what's held and the chunk fit in
  `max_held` together, and are UTF-8 but for a last character that's cut off. `finish` fails just
  when what's held isn't UTF-8.
- **No message makes `mask`, `push` or `finish` panic or run forever.** The exception is a stream of
  more than 2^56 bytes, which panics since its offsets wouldn't fit. Running out of memory isn't
  covered.

The proofs cover the shortcuts that make matching fast, such as the first pass and the index.

### Where the proofs stop
All of this is only tested.
- **Ties.** That covers where a word's edges are, in a stream too, that a tied banned word is hidden
  where it keeps its ties and nowhere else, and where a tied allowed word spares.
- **Spaced words.** That covers that spaced matches are hidden and never shown early, and that the
  switch never shows anything that was hidden. With the switch on, leaving innocent text and allowed
  words alone is only tested too, even for untied entries.
- **That plain numbers pass.** That covers that `455` is shown, in a stream too, and that the switch
  never hides anything that was shown.
- **That a separator never excuses a word** by making a shorter match that's spared, as in `a*ss`.
- **Which characters are which letters.** The proofs start from the filter's symbols, with and
  without its lookalikes. Turning characters into those isn't proved, which covers case, the
  lookalikes, the separators and which letter each of them is itself, and what's ignored, such as
  control characters and the tatweel. Nor is which characters are a word's.
- **That one flag, or half of one, never matches another.** The rules above are proved with flags
  read as in the whole message, whatever the chunks. What each then stands for isn't.
- **Just where a mask starts and ends.** It's proved to cover whole code points. It isn't proved to
  take in the rest of a stretched word, to leave the innocent text around it alone, to be whole
  characters as a person sees them, or to have one mask for each of those.
- **That an allowed word spares only what's in its own spelling.** The proofs would let a stretched
  `bob` spare `boob`.
- **The order of the reasons,** and that an entry's matches make just one if they share a character.
- **That a stream's result equals `mask`'s.** Both are proved to keep the rules above, but those
  leave ties, spaced words, some of what's spared and the last three points open.
- **How soon text is released,** and so just when a stream that's given more than `max_held` bytes
  fails. That a valid message is never called invalid also counts on std's `trim_partial_char`.
- **Which rules `Filter.new` refuses,** and that `mask` takes time that's linear in the message's
  length.

The tests compare the filter with a slow, plain version (tests/plain.tests) on generated rules and
messages, and on the benchmark's chat. They also check most of these points directly.

### Checked at run time
`Filter.new` isn't proved to end, or never to panic. It keeps the guards on its indexes and 32-bit
numbers, and six assumptions that panic if they're wrong. The proof about cuts relies on one of
those, that each plain symbol has a letter of its own, which is checked whenever a filter is made.
So is the rule that each banned entry, typed as it's listed, is hidden unless it's on both lists.

That a text is never cut inside a flag is checked at each cut, if the lists have a flag. If that
check failed, the text would be held back.

`stet add` counts more guards and loops than that, since it doesn't use the claims that rule them
out.
