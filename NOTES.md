# Notes

## Rules that must always hold
1. A banned word is hidden, whatever mix of lookalikes, stretched letters and a few separators
   disguises it, unless rule 2 or 10 leaves it alone. A tied entry is hidden just where it keeps its
   ties, so a whole word is never hidden inside a longer one.
2. A banned word that lies wholly inside an allowed word is left alone, if that word keeps its own
   ties. One that sticks out isn't.
3. A mask covers whole characters, from the word's first letter to its last, and the rest of my
   message arrives as I wrote it.
4. Every mask names the list entry that caused it.
5. How a message is cut into chunks never changes what's shown or where a word's edges are, and no
   part of a banned word is shown early.
6. However long a message is, the filter keeps only a small, fixed amount of it.
7. A separator never excuses a banned word by standing for something else. If a shortest match would
   be hidden with separators standing only for themselves, then no allowed word or plain number
   spares that entry's matches within it. This comes before rule 2, and before rule 10 where the
   banned word sticks out of the number.
   - All separators stand for themselves at once, in an allowed entry's own spelling too. So if `*`
     and `-` both stand for `a`, and `-ss` is allowed, `*-ss` passes a ban on `ass`.
   - Spaced matches are judged apart from the others, with a space as one of the separators. A
     hidden match of one kind doesn't keep a match of the other kind from being spared.
8. Banning a country's flag, England's, Scotland's and Wales's included, never hides a message made
   only of other flags.
9. Putting ignored control characters, skin tones or tatweels between a banned word's letters never
   gets it through, unless that makes one of its flag letters half of a different flag.
10. With plain numbers on, a match that lookalikes spell wholly inside one is left alone. So a
    message that's just a plain number is never masked for the letters that it looks like.
11. Turning on spaced words never shows anything that was hidden, and turning on plain numbers never
    hides anything that was shown.

## Other rules
These are the ones that neither SPEC.md nor README.md gives.

### Matches and masks
- A symbol is a choice of letters: `1` is an `i` or an `l`. It never fills two places, as `æ` would
  for `ae`. Nor do lookalikes chain: if `1` stands for `l`, and `l` for `i`, `1` isn't an `i` unless
  it's listed.
- A doubled letter in an entry has to be typed at least twice, so `as` doesn't match `ass`.
- Outside a spaced match, a space is no separator unless the caller says so.
- What's spared is judged on a word's shortest match, whether it's untied, tied or spaced. A mask
  then grows from that as far as the text still reads as the word, even into a plain number, but not
  over a separator. So all of `k111ill` is hidden, and `shit-talk` becomes `****-talk`, but
  `s.s.h.i.t.t` shows as `s.*******.t`.
- A character is what a person sees as one, such as an emoji with its skin tone. Each gets one mask
  character, and so does each separator or free-standing invisible character inside a match. Apart
  from the rules on flags, a match may start or end inside a character, so `👨` catches a joined
  emoji that has it.
- Matches of one entry that share a character make one reason, whether they're spaced or not. Those
  of different entries each have their own.

### Allowed words
- An allowed word counts wherever it appears, so `class` also covers `subclasses`, and `bass` covers
  `dumbass` unless that's banned as well.
- It takes no inserted separators, or `bass` would excuse `dumb-ass`. So a word that's on both lists
  is allowed wherever the allowed one keeps its ties, unless it's typed with separators.
- It only spares the banned words that are found in its own spelling, or a stretched `bob` would
  excuse `boob`. Edges are disregarded in judging that, so `shell` spares a whole-word `hell` in
  `$hell`.
- It spares the spaced matches of each banned entry that's in its spelling, spaced or not. If it has
  that entry only as a spaced match, it spares no others, so allowing `as soon` never shows
  `ass soon`.

### Characters
- The spaces are the tab and Unicode's Zs. The line breaks are U+000A to U+000D, U+0085, U+2028 and
  U+2029. The control characters are U+0000 to U+001F and U+007F to U+009F.
- What's ignored in a message is ignored in an entry too, so an entry with a skin tone matches any
  tone or none, and an entry of nothing else has no letters. Ignored characters are also looked past
  at an entry's ends, around an apostrophe and everywhere in a plain number.
- A character that's ignored under any rules is refused as a lookalike, since it's never read.
- A mark that belongs to one script is ignored until an entry is written in that script, and may be
  a lookalike or a separator. That doesn't go for Latin, Greek or Cyrillic, whose marks are all
  accents, and are always ignored.
- A precomposed `é` or a full-width `ｅ` is an `e` only if the lookalikes say so, and `SCHEISSE`
  isn't `scheiße`.

### Flags
- Most flags are two flag letters, paired from the start of their row. An ignored character changes
  how they pair up, as it does in Unicode. So a ban on `🇷🇺` hides `🇷`, U+0001, `🇺`, but not `🇷`,
  U+0001, `🇺🇸`, which ends in a different flag.
- Flag letters that aren't paired still spell a flag, so `🇷.🇺` matches `🇷🇺`. One that's unpaired in
  an entry matches half of any flag.
- England's, Scotland's or Wales's flag is typed as just its seven code points. With anything put
  among them it's a plain `🏴`. Tag characters (U+E0020 to U+E007F) after them are ignored in a
  message, and refused in an entry.
- A flag in an entry, banned or allowed, is never matched by any of a different flag or by a plain
  `🏴`, and its mask never grows into one. Lookalikes don't change that. If `🇫` stands for `🇷`, a
  ban on `🇷🇺` hides `🇫.🇺`, but not the flag `🇫🇺`. A lookalike of a plain `🏴` doesn't stand for a
  country's flag either.
- Otherwise, what `🏴` does as a lookalike or a separator, every emoji that's built on it does too.

### Ties and spaced words
- A tie past the last entry of its list ties nothing.
- A match that's tied to the start doesn't come just after a word character, and one that's tied to
  the end doesn't come just before one. A message's ends are edges.
- Only the matches that keep their entry's ties count, on either list. The shortest of those are
  taken, and a mask grows only to another of them.
- Each banned entry has its spaced matches on top of its others, whatever its ties. An entry's own
  spaces aren't letters there.
- The shortest spaced matches are taken, spared and grown by themselves. They never grow over a
  space, even one that's a lookalike.

### Plain numbers
- The only space that joins two numbers is U+0020, and a digit that's a separator is in no number.
- A sign counts whatever is before it, but only before a number's first digit. So `$4-$5` is two
  plain numbers, and its `4-$5` can be masked as `ass`.
- Lookalikes spell a match unless it lies within one of the same entry that needs none, and that
  keeps the same ties. Repeats and separators aren't lookalikes. So if `/` is a separator and stands
  for `1` too, a ban on `1488` still masks `1/488`.

### Streams
- A stream always holds back the last character, since an accent may follow, and whatever may still
  become a spaced match. If an entry has a flag, one that's unfinished at the end isn't read until
  what follows it has come.
- It also holds back a shortest match that's in a plain number so far, while a letter could still
  join its digits and undo that. It does so whatever the ties, the allowed words or the entry's
  spelling, and for one that's shortest with separators standing only for themselves. Digits that
  have no match aren't held.
- `max_held` applies at the end of each chunk, so a long stretch that's settled within one chunk
  passes. Chunks can decide whether a stream fails, but never what it shows.
