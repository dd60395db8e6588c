# Notes

## Open questions about the spec
1. **What gives way when a stretch never ends?** Any amount of stretching, an exact mask and a fixed
   state can't all be had, since `fuUuU…` has to be kept until its last letter shows what it is.
   A stream therefore holds at most `max_held` bytes (1,024 unless the caller says otherwise), and
   fails if it would need more. It never guesses. A message that's masked in one call has no limit.
2. **Does "one symbol may stand for several letters" mean a choice or a sequence?** It's taken as a
   choice: `1` is an `i` or an `l`. One symbol never fills two places, as `æ` would for `ae`.
3. **Is a space a separator?** Not unless the caller says so. It would catch `s h i t`, but also
   `this hit`. "A few" is taken as up to three in a row, which the caller can change too.
4. **May an allowed word be disguised?** It may have lookalikes and stretched letters (`h3lllo`), but
   no inserted separators, or `bass` would excuse `dumb-ass`. It only spares the banned words that
   are found in its own spelling, or a stretched `bob` would excuse `boob`.

## Rules that must always hold
1. A banned word is hidden, whatever mix of lookalikes, stretched letters and a few separators
   disguises it.
2. A banned word that lies wholly inside an allowed word is left alone. One that sticks out isn't.
3. A mask covers whole characters, from the word's first letter to its last, and the rest of my
   message arrives as I wrote it.
4. Every mask names the list entry that caused it.
5. How a message is cut into chunks never changes what's shown, and no part of a banned word is
   shown early.
6. However long a message is, the filter keeps only a small, fixed amount of it.
