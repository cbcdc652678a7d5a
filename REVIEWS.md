# Reviews

## 2027-01-09, at 7a2fc4a

I found one small bug, in which error `CHECK` reports, and no wrong value or lost edition.

### What I tried, on the built server
- 9,000 random formulas and 150 random revisions against a separate 150-digit model. It disagreed
  three times, each over a term that the 1e-50 rule drops. `COMPARE` gave `PREVIEW`'s lines each time.
- 1,083 `PREVIEW OVER`s against filtering `PREVIEW` by hand, with n at and just under a line's figure.
- Odd numbers, units, names and text, lines at each length limit with LF and CRLF, and a file of
  commands that took 95 s, piped in and then half closed.
- Three curators publishing at once and twice over, wrong tokens, and a lookup and a `PUBLISH` beside
  24 slow callers.
- Restarts, a second server on the same data, and data that's linked, cut short, removed or replaced.
- Drafts of nearly 2,000 constants with up to 1,000 measurements behind each, also short of memory.

### Bug
1. **`CHECK` can report a number's size ahead of a fault in how the line is written.** After
   `USE 1 SI`, send `CHECK c = 1e10000 x` or `CHECK 1e5000 = x`. Each should get `ERR syntax`, since
   NOTES.md says that `CHECK` reads its whole line first, and reports a fault in how it's written.
   Each gets `ERR math a number other than zero has to stay between…`, though `CHECK c = 1e5000 x`
   does get `ERR syntax`. The line is refused either way, so little harm is done.

### Gaps for the owner to decide, worst first
1. **A script can publish half of a revision.** Send `MEASURE G = 6.6755e-11 +- 1e-15 [m^3/kg s^2]`
   (refused for its units), `MEASURE Ar_n = 1.0086649165 +- 3e-10`, `PREVIEW` and
   `PUBLISH New G and neutron`, without acting on the replies. Edition 2 is published for good under
   that title, with the old `G`. NOTES.md allows it, and README.md advises keeping commands in a file.
2. **A published edition can be too large to take any new constant.** Enter
   `MEASURE y0 = 2 +- 0.1 [kg]` up to `y799`, `DEFINE mean = y0`, `DEFINE xN = N * mean * 1` for N from
   1 to 1,165, and `DEFINE mean = (y0+…+y799) / 800`, and publish. That's 1,995 constants, and it's
   saved. In the next draft `DEFINE two = 2` gets `ERR limit`, also after a restart, with
   over 20 GB free. It's NOTES.md's 256 MB for adding a constant, but nothing warns of it at `PUBLISH`.
3. **`PUBLISH` can lose the draft when memory is short,** as README.md warns. With 1,000 constants of
   800 measurements each and `STET_MEMORY` at 400M, 500M or 600M, the change and `PREVIEW` worked, and
   `PUBLISH` then reset the connection. Nothing was saved.
4. **Pausing in a very long reply loses the draft.** I stopped reading a 7 MB `PREVIEW` for 80 s, as a
   pager would, and the connection was closed. One of 0.3 MB survived. It's the library's 60 s limit on
   a write, which the lists of what closes a connection in README.md and NOTES.md leave out.
5. **`PREVIEW OVER` lists mere rounding as a large move.** Publish `DEFINE k = l_P*m_P`, from which `G`
   cancels, and revise `G` to 6.6744e-11. `PREVIEW OVER 5` leaves out `l_P`, but lists `moved k` with
   the same old and new value, and `(down, 3.28e-109 relative)`. It has no sigma figure, so the ticket
   asks for that.
6. **`COMPARE` can be refused for good.** With 1,340 constants of 625 measurements each, revising one
   measurement gave a `PREVIEW` in 22 s, and `COMPARE` of those two editions gets `ERR limit`.
7. **An edition's number can be used again after the data is tampered with.** If a copy of a running
   server's folder has its log cut short, the server starts without the last editions, and only its
   own log says so. After a clean stop it refuses to start. And a `PUBLISH` just after the folder is
   moved aside and replaced gets `OK`, but goes into the old folder. Three seconds later it's refused.

## 2027-01-09, a second review, at 5636507

I looked where the review above didn't. I found one bug, which loses a draft at the memory limit, and
no wrong value or lost edition. The `CHECK` bug above is still there.

### What I tried, on the built server
- Drafts at the memory limit beside another curator's revision, and beside up to 1,000 strangers who
  don't read their replies. The strangers cost no draft.
- 25 kills and SIGTERMs in the middle of publishing, which lost none of about 71,800 editions, and
  then `HISTORY` and `CHECK` over them all. A `PUBLISH` whose write fails, and then works again.
- Data written by a build from before the rule on rounding (5afc8da), opened, revised and reopened.
- Extreme numbers, names, notes and titles, compared in all four systems after a kill and a clean stop.
- The server's own output sent back in: `SHOW` as a change, and `LIST` as a `CHECK` and a `MEASURE`.
- Odd `CURATORS`, blank lines before long pauses, a wrong token in a long file, changes that are undone
  again, units that look like constants, and drafts of about 500 MB, which `PUBLISH` refuses and keeps.

### Bug
1. **A large `PREVIEW` at the memory limit can close the connection and lose the draft,** even when
   it's another curator who is using the memory. Start with `STET_MEMORY=300M` and two curators.
   - Ann enters `MEASURE yN = 2 +- 0.1 # xxx…`, with a note of 2,000 bytes, for N from 0 to 1,899.
   - Bob enters `MEASURE yN = 2 +- 0.1` for N from 0 to 799, `DEFINE t = y0`, and `DEFINE xN = N * t`
     for N from 1 to 1,100.
   - Bob sends `DEFINE t = (y0+…+y799) * 1e900`. Until he's answered, Ann repeats `PREVIEW`.

   Each `PREVIEW` should get its lines, `ERR limit` or `ERR busy`, with the draft kept. README.md's
   "Memory" promises that, and there and in NOTES.md only `PUBLISH` can close the connection, though
   "What's proved" warns that no proof covers it. Bob gets `ERR limit`, and Ann's connection is reset
   with no reply, so her draft is gone. That happened in 5 runs of 5, and in 2 of 2 at `1G`. The
   preview is 4 MB. One of 2 MB was lost in 2 runs of 2, and I never lost one of about 1 MB or less.

### Gaps for the owner to decide, worst first
1. **`[hbar]` is a hectobar.** `DEFINE spin = 0.5 [hbar]` is accepted, and `GET spin` gives
   `5000000 +- 0 [kg m^-1 s^-2]`, a pressure. It follows from the prefixes, and `PREVIEW` shows the
   units. But `hbar` is one of the first edition's constants, and README.md warns only of `[h]`.
2. **The length of an uncertain zero comes out as exact.** With `MEASURE dx = 0 +- 1 [mm]` and the same
   for `dy`, `GET sqrt(dx^2 + dy^2)` gives `0 +- 0 [m]`, and so does `GET sqrt(dx^2)`. That follows from
   NOTES.md's square of 0 +- 1, but here what's dropped is about 1 mm, as large as the uncertainty
   itself. The root of a plain 0 +- 1 is refused.
3. **`CHECK` says `matches` of a one-digit number that's far off.** `CHECK c = 2e8` matches, a third too
   low, and so does `CHECK G = 1e-10`, half too high. Both follow README.md's rules, and the reply gives
   the distance, but a script that reads only the verdict would pass them.
4. **Revising many measurements takes minutes.** I published 100 measurements, their harmonic mean `hm`
   and root mean square `rms`, and 300 constants like `1.5 * hm^2 * m_p / rms`. Entering new figures for
   the 100 took 237 s, or 2.4 s each, since every change is checked against all of its dependents.
5. **Old editions slow the later starts too.** With 29 editions from before the rule on rounding, each
   with 300 constants of 200 measurements, the old build started in 12 s. This one took over 80 s on each
   of three starts, with a `PUBLISH` and a clean stop in between. README.md's "a few seconds" is for
   each such edition.
6. **A file whose last line has no newline silently doesn't publish.** Piped in, its changes get `OK`,
   its `PREVIEW` is listed, and its closing `PUBLISH` gets no reply at all. NOTES.md says so, but
   README.md, which advises keeping commands in a file, doesn't.
