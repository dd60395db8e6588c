# Notes

## Open questions about the spec
1. **When separators stand only for themselves, does a hidden spaced match keep an entry's other
   matches from being spared, or the reverse?** It's taken that it doesn't, since spaced matches are
   spared by themselves.
2. **Should rule 7 also cover a word that's only found through another separator's lookalike?** It's
   taken that it doesn't, since the rule below has all separators stand for themselves at once. If
   `*` and `-` both stand for `a`, and `-ss` is allowed, `*-ss` passes a ban on `ass`.

## Rules that must always hold
1. A banned word is hidden, whatever mix of lookalikes, stretched letters and a few separators
   disguises it, wherever it keeps its ties, apart from what rules 2 and 13 leave alone.
2. A banned word that lies wholly inside an allowed word is left alone, if that word keeps its own
   ties. One that sticks out isn't.
3. A mask covers whole characters, from the word's first letter to its last, and the rest of my
   message arrives as I wrote it.
4. Every mask names the list entry that caused it.
5. How a message is cut into chunks never changes what's shown, and no part of a banned word is
   shown early.
6. However long a message is, the filter keeps only a small, fixed amount of it.
7. A separator never excuses a banned word by standing for something else. This comes before rule
   2, and before rule 13 where the banned word sticks out of the number.
8. Banning a country's flag, England's, Scotland's and Wales's included, never hides a message made
   only of other flags.
9. Putting ignored control characters or skin tones between a banned word's letters never gets it
   through, unless that makes one of its flag letters half of a different flag.
10. A whole-word entry is hidden wherever it stands as a word and isn't left alone by rule 2 or 13,
    and never inside a longer word.
11. Turning on spaced words never shows anything that was hidden.
12. Where a message is cut into chunks never makes or removes a word's edge.
13. With plain numbers on, a match that lookalikes spell wholly inside one is left alone. So a
    message that's just a plain number is never masked for the letters that it looks like.
14. Turning on plain numbers never hides anything that was shown.
15. Stretching a banned Arabic word with tatweels never gets it through.

## Other rules
- A stream fails at its limit rather than guess. A message that's masked in one call has no limit,
  and it's the caller who limits a message's length.
- A symbol is a choice of letters: `1` is an `i` or an `l`. It never fills two places, as `æ` would
  for `ae`.
- Outside a spaced match, a space is no separator unless the caller says so.
- An allowed word takes no inserted separators, or `bass` would excuse `dumb-ass`. It only spares the
  banned words that are found in its own spelling, or a stretched `bob` would excuse `boob`. Edges
  are disregarded in judging that, so `shell` spares a whole-word `hell` in `$hell`.
- Rules are refused if an entry on either list starts or ends with a space (Zs), a tab or a line
  break (U+000A to U+000D, U+0085, U+2028 or U+2029), looking past ignored characters.
- Rules under which a banned entry passes as a different, allowed one are refused.
- Apart from the rule on flags, a match may start or end inside a character, so `👨` catches a joined
  emoji that has it.
- A doubled letter in an entry has to be typed at least twice, so `as` doesn't match `ass`.
- A mask grows from a word's shortest match as far as the text still reads as that word, but not
  over a separator. So all of `k111ill` is hidden, and `shit-talk` becomes `****-talk`, but
  `s.s.h.i.t.t` shows as `s.*******.t`. Whether a match is inside an allowed word is judged before
  it grows.
- An allowed word counts wherever it appears, so `class` also covers `subclasses`, and `bass` covers
  `dumbass` unless that's banned as well.
- In an allowed word, a separator stands only for itself. In a banned one it stands for its
  lookalike letters too.
- If a shortest match would be hidden with separators standing only for themselves, then no allowed
  word or plain number spares that entry's matches within it. In judging that, they stand only for
  themselves in an allowed entry's own spelling too.
- A word that's on both lists is allowed wherever the allowed one keeps its ties, unless it's typed
  with separators.
- A character is what a person sees as one, such as an emoji with its skin tone. Each gets one mask
  character, and so does each separator or free-standing invisible character inside a match.
- A flag in an entry, banned or allowed, is never matched by half of a different flag, and its mask
  never grows into one. Most flags are two flag letters, paired from the start of their row.
- The flags of England, Scotland and Wales are each one letter, typed as just its seven code points.
  In an entry, one isn't matched by another flag or a plain `🏴`, and its mask never grows into one.
  With anything put among those code points it's a plain `🏴`. Tags after them are ignored.
- An entry is refused if `🏴` is directly followed in it by any other run of tag characters (U+E0020
  to U+E007F).
- What `🏴` does as an entry's letter, a lookalike or a separator, every emoji that's built on it
  does too. But `🏴` never stands for a country's flag, and nor does a lookalike of a plain `🏴`.
- Flag letters that aren't paired still spell a flag, so `🇷.🇺` matches `🇷🇺`. One that's unpaired in
  an entry matches half of any flag, and one that's a lookalike counts however it pairs up.
- A lookalike never turns one flag into another. If `🇫` stands for `🇷`, a ban on `🇷🇺` hides `🇫.🇺`,
  but not the flag `🇫🇺`.
- An ignored character changes how flag letters pair up, as it does in Unicode. So a ban on `🇷🇺`
  hides `🇷`, U+0001, `🇺`, but not `🇷`, U+0001, `🇺🇸`, which ends in a different flag.
- Matches of one entry that share a character make one reason, whether they're spaced or not. Those
  of different entries each have their own.
- Lookalikes don't chain: if `1` stands for `l`, and `l` for `i`, `1` isn't an `i` unless it's listed.
- Text isn't normalized. A precomposed `é` or a full-width `ｅ` is an `e` only if the lookalikes say
  so.
- Case doesn't depend on the language, so `İ` isn't an `i`, and `SCHEISSE` isn't `scheiße`.
- Combining marks are ignored. But those that belong to one script, as Hindi's and Thai's vowels do,
  count as letters once any entry is written in that script, and may be lookalikes or separators.
  That doesn't go for Latin, Greek or Cyrillic, whose marks are all accents.
- U+0000 to U+001F and U+007F to U+009F count as invisible, in messages and in entries, apart from
  the tab and the line breaks (U+0009 to U+000D, and U+0085). So does the tatweel, U+0640.
- The five skin tones count as combining accents, so an entry with a tone matches any tone or none.
- An invisible character or a combining accent is refused as a lookalike, since it's never read. An
  entry of nothing else has no letters.
- A stream always holds back the last character, since an accent may follow. If an entry has a flag,
  one that's unfinished at the end isn't read until what follows it has come.
- `max_held` applies at the end of each chunk, so a long stretch that's settled within one chunk
  passes. Chunks can decide whether a stream fails, but never what it shows.

### Ties
- An entry's tie is the one at its index in `banned_ties` or `allowed_ties`. An entry past the end
  of that list has none, and a tie past the last entry ties nothing.
- A word character is a letter, a number or a mark (L, N or M) that isn't a separator. It's judged
  as typed, so `0` is one and `!` isn't, whatever they stand for.
- A match that's tied to the start doesn't come just after a word character, and one that's tied to
  the end doesn't come just before one. Ignored characters are looked past, and a message's ends
  are edges.
- Only the matches that keep their entry's ties count, on either list. The shortest of those are
  taken, and a mask grows only to another of them.
- Neither ties nor spaced words change which rules are refused.
- Ties don't change what a stream holds back: it waits on `Michel` even if `hell` is a whole word.

### Spaced words
- With the switch on, each banned entry has spaced matches on top of its others, whatever its ties.
  In those a space (Zs, or a tab) is a separator, toward the same limit. A line break isn't.
- An entry's own spaces aren't letters there.
- A spaced match is a whole word, and doesn't start just after a `'` or `’` that follows a word
  character. Ignored characters are looked past there too.
- The shortest spaced matches are taken, spared and grown by themselves. They never grow over a
  space, even one that's a lookalike. When separators stand only for themselves, so does a space.
- An allowed entry takes no inserted spaces. It spares the spaced matches of each banned entry
  that's in its own spelling, spaced or not.
- An allowed entry that has a banned one only as a spaced match spares only its spaced matches. So
  allowing `as soon` never shows `ass soon`.
- A stream also holds back whatever may still become a spaced match.

### Plain numbers
- A plain number is one or more whole words of the digits 0 to 9, with just one `.`, `,`, `:`, `-`,
  `/` or U+0020 between each and the next, and perhaps one `+` or `$` just before the first.
- A sign goes only before a number's first digit. So `$4-$5` is two plain numbers, and its `4-$5`
  can be masked as `ass`.
- Words are judged as for ties, so a digit that's a separator is in no number. Ignored characters
  are looked past everywhere in one. A sign counts whatever is before it.
- Whether a match is inside one is judged on the shortest match, untied, tied or spaced, before it
  grows. The mask of a match that sticks out may still grow over the number.
- Lookalikes spell a match unless it lies within one of the same entry that needs none, and that
  keeps the same ties. That goes for every entry. Repeats and separators aren't lookalikes.
- So an entry that's a number, such as `1488`, stays hidden. If `/` is a separator and stands for
  `1` too, `1/488` is still masked.
- The switch doesn't change which rules are refused.
- A stream also holds back a shortest match that's in a plain number so far, while a letter could
  still join its digits and undo that. It does so whatever the ties, the allowed words or the
  entry's spelling, and for one that's shortest with separators standing only for themselves. Digits
  that have no match aren't held.
