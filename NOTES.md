# Notes

## Rules that must always hold
1. Quantities with different dimensions are never added or subtracted.
2. No constant depends on itself, directly or through others.
3. A quantity minus itself is exactly zero, with no uncertainty, also when two formulas for it
   differ by no more than the rounding that README.md describes. A real difference between unrounded
   quantities is never called zero.
4. My edition, units, draft and preview never change when someone else publishes, when I ask about
   editions, when `PUBLISH` warns me, or when a request is refused on a connection that stays open.
5. A published edition is never changed or lost, and gives its constants just as before, even those
   that would be refused today.
6. Nothing is published until its curator has been shown every value that moves.
7. Publishing never undoes another curator's edition unseen.
8. Only the holder of a curator's token can publish, and only in that curator's name.
9. Nobody else sees a draft until it's published, whatever they ask, and no reply gives a token
   away.
10. What `CHECK` and `HISTORY` say of an edition is what I'd find by using it myself, and they skip
    none.
11. `COMPARE` leaves out no constant that moved.
12. `PREVIEW OVER n` never leaves out a move whose sigma figure is over n, and every line that it
    lists is just as plain `PREVIEW` gives it.
13. A draft during which a line was refused is never published until `PUBLISH` has warned me of it.

## Other rules

### Constants and formulas
- Edition 1 is src/first_edition.txt.
- Measurements are independent of each other. A curator enters a shared effect as a measurement of
  its own, and derives the others from it.
- A root that has no dimension gets `ERR dimension`, even if it's also the root of an uncertain
  zero, as `sqrt(dx^3)` is for a length.
- A quantity stays rounded even if the rounded part drops out, as in `0 * sqrt(2)` or `sqrt(2)^0`.
- `+-` in a formula is refused, and so is `2 [m]^2`, since each is easy to misread.
- CGS only changes the units of mass and length. It keeps the ampere, and isn't the Gaussian system.
- There are no units with an offset, such as degrees Celsius. `yr` is the Julian year, and `cal` is
  the thermochemical calorie.
- `rad` and `sr` are plain numbers, as in the SI, so 1 `[rad/s]` is 1 `[Hz]`, with no factor of 2
  pi.
- `LIST`, `PREVIEW` and `COMPARE` give a value in SI if it's out of range in the session's units.
- `CHECK`, `HISTORY` and `COMPARE` see the editions that had been published when the request began.

### Revising
- Whoever holds a token is a curator, and anyone who can reach the port may read.
- `USE` is refused while there's a draft.
- A constant keeps its dimension, so a slip in the units is refused. To change it, remove the
  constant and add it again.
- A change gets `ERR dependent` if any constant that depends on it could no longer be worked out.
  That includes a published root that the change reaches, and leaves as one that would be refused
  today, as `MEASURE dx = 0 +- 2 [mm]` does to `r = sqrt(dx^2 + dy^2)`. Redefine or remove `r`
  first.
- `PREVIEW` doesn't list a constant that keeps its figures and only starts or stops counting as
  rounded.
- A preview has been shown once it's sent, so a script may send `PREVIEW` and `PUBLISH` together.
- A line whose first word is `PUBLISH` doesn't count toward the warning, even if it has no title.
  But a line that's too long always counts, since none of it is read. An `ERR` in `HISTORY`'s lines
  isn't a refusal.
- The warning comes before `ERR stale`, and before any refusal to save.
- Of two curators, the first to publish wins. The other gets `ERR stale`, and starts again from the
  new edition.

### Reading a line
- Commands and systems may be in either case, but the names of constants and units are exact. A name
  is an ASCII letter and up to 63 more letters, digits or underscores. It isn't `pi` or `sqrt`, or
  `in` in either case.
- A fault in how a line is written gets `ERR syntax`, ahead of any number or power that's out of
  range and any unknown unit, as in `PREVIEW OVER 1e5000 [m]`. Otherwise the first of those in a
  formula is reported, ahead of any unknown constant, and a number such as 1e5000 is `ERR math`.
  Reading stops where a formula is nested too deeply, which is `ERR limit`.
- `OVER`'s number is taken exactly, however many digits it has.
- An edition's number with a sign, or of 2^63 or more, is `ERR syntax`.
- A blank line gets no reply. A line that isn't UTF-8, or has control characters, is refused.
- A wrong token closes the connection if there's no draft. Until a `USE` has succeeded, so does an
  unknown command, or a line of over 4,096 bytes.

### Limits
- An edition may have 2,000 constants. Powers run from -99 to 99, and numbers other than zero from
  about 1e-1000 to 1e1000 in size. A formula may nest 63 pairs of parentheses.
- An edition may take 64 MiB when it's saved. `PUBLISH` refuses a larger draft with `ERR limit`, and
  keeps it. Hundreds of constants that each depend on hundreds of measurements can reach that.
- Reading a request, looking something up and adding a constant may each take 10 s of processor time
  and 256 MB. Replacing or removing a constant, and `PREVIEW` with or without `OVER`, take as long
  as they need, so that a published measurement can always be revised. Only the process's memory
  limits them.
