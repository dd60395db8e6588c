# Reviews

## 2027-01-07, at f3b497f
Two bugs, both on uncommon entries. Rules that aren't given are the defaults, with `#` as the mask.

### What was tried
- About 400,000 generated messages, with ties, spaced words and plain numbers. Those without flags
  were compared with a new model, written from the tickets and NOTES.md. Only bug 2 differed.
- The same messages in chunks of one byte and of mixed sizes, across the 1,024-byte pieces of a long
  message, and with each switch off. Streams always equaled `mask`, rules 11 and 14 held, and no
  switch changed which rules were refused.
- Prices, times, phone numbers, 100,000 friend codes, emoji, flags, several scripts, empty lists and
  messages, and entries of 64 and 65 letters.
- 5,000 banned and 20,000 allowed entries, in Latin and in Chinese. Every planted word was found.
- About 1,800 kinds of hostile run at 8 and 48 KB, and `max_separators` up to 2^56. Time stayed
  linear, and nothing panicked.

### Bugs
**1. Banning England's flag hides Scotland's and Wales's.**
- **Input:** ban England's flag (U+1F3F4 E0067 E0062 E0065 E006E E0067 E007F). Send Scotland's
  (U+1F3F4 E0067 E0062 E0073 E0063 E0074 E007F).
- **Right answer:** unchanged, with no reason. NOTES.md's rule 8, which is the owner's, says "Banning
  a flag never hides a message made only of other flags." A later line of NOTES.md takes a flag to be
  two flag letters, but neither the owner's ticket nor README.md limits it so.
- **What it did:** `#`, with a reason at 0..28 that names England's flag, whole and streamed. It hid
  Wales's flag and the pirate flag too. With Scotland's flag allowed, the rules were accepted and
  England's passed as well, so the ban was lifted without warning.

**2. With plain numbers on, a banned word that's typed with no lookalike can get through.**
- **Input:** ban `45s`, let `5` stand for `s`, and turn plain numbers on. Send `455.s` or `455-s`.
- **Right answer:** `###.s` or `###-s`, at 0..3, as with the switch off. NOTES.md says "Lookalikes
  spell a match unless it lies within one of the same entry that needs none", and `455.s` needs just
  a repeat and a separator. The ticket's "judged on the shortest match" could be read to let it pass,
  so it may be that line that should change.
- **What it did:** unchanged, with no reason, whole and streamed. Without the lookalike, `455.s`
  gives `#####`.

### For the owner to decide
These follow README.md or NOTES.md, but could hurt a player. Each was seen. The lookalikes are
TICKET.md's.
1. **A banned number still makes holes in friend codes** (NOTES.md, question 2). With plain numbers
   on, an untied `88` or `69` masked about one random 12-digit code in ten, and `1488` one in a
   thousand. `$14.88` gives `$#####`. That question's `1/488` is masked only if `/` is a separator
   too, which it doesn't say. With the default separators it passes.
2. **Some everyday numbers are still masked** as `ass`: `$4-$5` (question 1), `455k` and `4*55`.
3. **A separator or a symbol makes a disguise a plain number.** `@455`, `a.455` and `455.ss` pass.
4. **An ignored character in place of a space gets a whole word through.** `go to`, U+3164, `hell`
   passes a whole-word `hell`, though many fonts draw that Hangul filler as a blank.
5. **One entry in another script lets its marks disguise any Latin word,** even if it's an allowed
   entry. Besides Hindi and Thai, that goes for Hebrew (U+05B4), Arabic (U+0610), Korean (U+302E)
   and Chinese (U+16FF0).
6. **Punctuation joins innocent words.** `it was...so good` gives `it w######o good`.
7. **A stream can fail on a message that has nothing to hide.** With `tit` banned and plain numbers
   on, `7-1-` 300 times fails at the default `max_held`, though each of its matches is five bytes.
8. **A symbol that stands for every letter is costly.** 10 KB of it took 3 s and 780 MB with 1,000
   banned words.

## 2027-01-08, at a2d4d0e
One new bug, on uncommon rules. The two above are still there. Rules that aren't given are the
defaults, with `#` as the mask.

### What was tried
The package was added to a new program with `stet add`, and called from there.
- 1.5 million short messages and 15,000 long ones, whole and streamed, against a new model that has
  flags and takes its Unicode data from elsewhere. They mixed flags, joined emoji, Indic conjuncts,
  Thai, Hangul jamo and CR LF with ties and both switches. The model was changed twice to agree: to
  have bug 2 above, and to let a growing mask reread a shortest match's first or last letter as a
  separator. Then nothing differed.
- Every assigned code point but the private ones, inside a word, at its edges, beside a number and
  as an entry. Every mark as a lookalike, and every pair of cases.
- 1.2 million messages with and without a separator's lookalikes, which found the bug below.
- 600,000 streams, with broken UTF-8 and `max_held` from 0 up. Also empty chunks, 5,000 tasks that
  share a filter, and the README's examples.
- 22,000 hostile messages of 120 KB, with long runs of marks, joiners and flags. The slowest took
  0.2 s. With 300,000 allowed whole words, 100 KB of `assass…` took 4 s. Nothing panicked.

### Bugs
**1. A separator can excuse a banned word by standing for a letter.**
- **Input:** ban `ass`, let `*` stand for `aeiou`, and allow the self-censored `*ss`. Send `a*ss` or
  `dumba*sshole`.
- **Right answer:** `####` at 0..4, and `dumb####hole` at 4..8, as it gives without the lookalike.
  Every letter of `ass` is typed, and its `a` sticks out of the allowed word. NOTES.md's rule 7,
  which is the owner's, says "A separator never excuses a banned word by standing for something
  else." Judging just the shortest match could be read to let these pass, but rule 7 has no such
  exception.
- **What it did:** unchanged, with no reason, whole and streamed.
- **With plain numbers it needs no allowed word.** Ban `ass`, and let `4` stand for `a` and `5` for
  `s`. `4-5.s` gives `#####`, but passes once `-` stands for `s` too.

### For the owner to decide
No document rules these out, but they could hurt a player. Each was seen.
1. **A list that's read carelessly loses its bans without warning.** The entries `hell` with a CR
   after it, as from a Windows file, and `ass` with a space after it are accepted, and `go to hell`
   and `you ass` pass. An entry `coño` with a combining tilde misses `coño`, and hides `cono`.
2. **A word can be typed backward and shown forward.** U+202E and then `kcuf` passes a ban on
   `fuck`. The override is passed on, so a screen that obeys it would show the word.
3. **Arabic's way of stretching a word gets it through.** One tatweel (U+0640) between the letters
   of `كلب` passes a ban on it. If the tatweel is a separator, four in a row still do.
4. **Changing filters in the middle of a stream can show a word that both hide.** Both ban `ass`, and
   the second allows `bass`, tied to the start. `dumb` pushed with the first and `ass` with the
   second give `dumbass`. Nothing says that a stream must keep its filter when the lists are reloaded.
5. **With spaced words, other apostrophes don't protect innocent text.** `it´s hit` gives
   `it´#####` under a ban on `shit`, and so it goes with `‘` and the backtick. `U.S. hit` gives
   `U.######`.
6. **Plain numbers can take a lot of memory.** With 20,000 Chinese entries and 10,000 phone numbers
   banned, the caller's peak was 130 MB. It was 520 MB with plain numbers on, and 1 GB with spaced
   words too.
