# Notes

## Open questions
- What should happen when a change reaches a published root that would be refused today, and leaves
  it a root of zero, as `MEASURE dx = 0 +- 2 [mm]` does for `r = sqrt(dx^2 + dy^2)`? The ticket says
  that such a constant keeps its value and that its edition can be revised, but also that the refusal
  goes for definitions. For now that change gets `ERR dependent`, as it would for a new constant,
  until `r` is redefined or removed. Changes that don't reach `r` leave it as it was published.

## Rules that must always hold
1. Quantities with different dimensions are never added or subtracted.
2. No constant depends on itself, directly or through others.
3. A quantity minus itself is exactly zero, with no uncertainty, also when two formulas for it
   differ by no more than the rounding that README.md describes. A real difference between unrounded
   quantities is never called zero.
4. My session's edition never changes when someone else publishes.
5. A published edition is never changed or lost, and gives its constants just as before, even those
   that would be refused today.
6. Nothing is published until its curator has been shown every value that moves.
7. Publishing never undoes another curator's edition unseen.
8. Only the holder of a curator's token can publish, and only in that curator's name.
9. Nobody else sees a draft until it's published, and no reply gives a token away.
10. A request that's refused on a connection that stays open leaves my draft, and its preview, as
    they were. That goes for `PUBLISH`'s warning too.
11. What `CHECK` and `HISTORY` say of an edition is what I'd find by using it myself, and they skip
    none.
12. `COMPARE` leaves out no constant that moved.
13. Asking about editions never changes my edition, units, draft or preview, and never shows anyone
    else's draft.
14. `PREVIEW OVER n` never leaves out a move whose sigma figure is over n.
15. Every line that `PREVIEW OVER` lists is just as plain `PREVIEW` gives it.
16. A draft during which a line was refused is never published until `PUBLISH` has warned me of it.

## Other rules
- Whoever holds a token is a curator, and anyone who can reach the port may read.
- Measurements are independent of each other. A curator enters a shared effect as a measurement of
  its own, and derives the others from it.
- Uncertainty is first order, so the square of 0 +- 1 is 0 +- 0, and isn't refused. Its root is, but
  a root that has no dimension, such as `sqrt(dx^3)` for a length, gets `ERR dimension` first.
- Of two curators, the first to publish wins. The other is refused, and starts again from the new
  edition.
- A preview has been shown once it's sent, so a script may send `PREVIEW` and `PUBLISH` together.
- `PREVIEW OVER` counts as the draft's preview only if it leaves no line out. Otherwise it neither
  gives nor takes one, so `PUBLISH` gets `ERR state` unless the draft has had a whole preview.
- A line whose first word is `PUBLISH` doesn't count toward the warning, even if it has no title. But
  a line that's too long always counts, since none of it is read. An `ERR` in `HISTORY`'s lines isn't
  a refusal.
- The warning comes before `ERR stale`, and before any refusal to save.
- `OVER`'s number is taken exactly, however many digits it has. A fault in how the line is written
  is reported first, so `PREVIEW OVER 1e5000 [m]` is `ERR syntax`.
- Edition 1 is src/first_edition.txt, and stays as it is.
- A constant keeps its dimension, so a slip in the units is refused. To change it, remove the
  constant and add it again.
- A change is refused if any constant that depends on it could no longer be worked out.
- A draft that changes nothing can't be published.
- A draft is lost when its connection ends. `USE` is refused while there's a draft.
- A new edition inherits an old constant's rounding. One that was published as -2e-60 stays so until
  it or something that it depends on is entered again.
- Commands and systems may be in either case, but the names of constants and units are exact. A name
  is an ASCII letter and up to 63 more letters, digits or underscores, and isn't `pi`, `sqrt` or `in`.
- `+-` in a formula is refused, and so is `2 [m]^2`, since each is easy to misread.
- CGS only changes the units of mass and length. It keeps the ampere, and isn't the Gaussian system.
- There are no units with an offset, such as degrees Celsius. `yr` is the Julian year, and `cal` is
  the thermochemical calorie.
- `rad` and `sr` are plain numbers, as in the SI, so 1 `[rad/s]` is 1 `[Hz]`, with no factor of 2 pi.
- `LIST`, `PREVIEW` and `COMPARE` give a value in SI if it's out of range in the session's units.
- A quantity stays rounded even if the rounded part drops out, as in `0 * sqrt(2)` or `sqrt(2)^0`.
- `PREVIEW` lists a constant that moves only by rounding, which is about 1e-60 of itself. It doesn't
  list one that keeps its figures and only starts or stops counting as rounded.
- `CHECK`, `HISTORY` and `COMPARE` see the editions that had been published when the request began.
- `CHECK` reads its whole line before it works anything out, so a fault in how the line is written
  is the one that's reported, ahead of any number or power that's out of range and any unknown unit.
  Otherwise a number that a formula couldn't hold, such as 1e5000, is `ERR math`. Reading stops where
  a formula is nested too deeply, which is `ERR limit`.
- `COMPARE` reads an edition's number as `USE` does, so one with a sign, or of 2^63 or more, is
  `ERR syntax`.
- A blank line gets no reply, and a last line with no newline isn't run. A line that isn't UTF-8, or
  has control characters, is refused.
- The connection is closed after a wrong token when there's no draft, a line of over 65,536 bytes, a
  line that takes over 30 s to arrive, or an hour of silence. Until a `USE` has succeeded, it's also
  closed after an unknown command or a line of over 4,096 bytes.
- An edition may have 2,000 constants. Powers run from -99 to 99, and numbers other than zero from
  about 1e-1000 to 1e1000 in size. A formula may nest 63 pairs of parentheses.
- An edition may take 64 MiB when it's saved. `PUBLISH` refuses a larger draft with `ERR limit`, and
  keeps it. Hundreds of constants that each depend on hundreds of measurements can reach that.
- Reading a request, looking something up and adding a constant may each take 10 s of processor time
  and 256 MB. Replacing or removing a constant, and `PREVIEW` with or without `OVER`, take as long
  as they need, so that a published measurement can always be revised. Only the process's memory
  limits them.
- `CHECK`, `HISTORY` and `COMPARE` each have a lookup's 10 s and 256 MB for all of their editions
  together. Past that the whole request gets `ERR limit`, and never a shorter answer. So `COMPARE`
  can be refused for a revision that `PREVIEW` showed.
