# Reviews

## 2027-01-09, at 7a2fc4a

I found one small bug, in which error `CHECK` reports, and no wrong value or lost edition.

### What I tried, on the built server
- 9,000 random formulas and 150 random revisions against a separate 150-digit model. It disagreed
  three times, each over a term that the 1e-50 rule drops. `COMPARE` gave `PREVIEW`'s lines each time.
- 1,083 `PREVIEW OVER`s against filtering `PREVIEW` by hand, with n at and just under a line's figure.
- Odd numbers, units, names and text, lines at each length limit with LF and CRLF, and a file of
  commands that took 95 s, piped in and then half closed.
- Three curators publishing at once and twice over, wrong tokens, and a lookup and a `PUBLISH` beside
  24 slow callers.
- Restarts, a second server on the same data, and data that's linked, cut short, removed or replaced.
- Drafts of nearly 2,000 constants with up to 1,000 measurements behind each, also short of memory.

### Bug
1. **`CHECK` can report a number's size ahead of a fault in how the line is written.** After
   `USE 1 SI`, send `CHECK c = 1e10000 x` or `CHECK 1e5000 = x`. Each should get `ERR syntax`, since
   NOTES.md says that `CHECK` reads its whole line first, and reports a fault in how it's written.
   Each gets `ERR math a number other than zero has to stay between…`, though `CHECK c = 1e5000 x`
   does get `ERR syntax`. The line is refused either way, so little harm is done.

### Gaps for the owner to decide, worst first
1. **A script can publish half of a revision.** Send `MEASURE G = 6.6755e-11 +- 1e-15 [m^3/kg s^2]`
   (refused for its units), `MEASURE Ar_n = 1.0086649165 +- 3e-10`, `PREVIEW` and
   `PUBLISH New G and neutron`, without acting on the replies. Edition 2 is published for good under
   that title, with the old `G`. NOTES.md allows it, and README.md advises keeping commands in a file.
2. **A published edition can be too large to take any new constant.** Enter
   `MEASURE y0 = 2 +- 0.1 [kg]` up to `y799`, `DEFINE mean = y0`, `DEFINE xN = N * mean * 1` for N from
   1 to 1,165, and `DEFINE mean = (y0+…+y799) / 800`, and publish. That's 1,995 constants, and it's
   saved. In the next draft `DEFINE two = 2` gets `ERR limit`, also after a restart, with
   over 20 GB free. It's NOTES.md's 256 MB for adding a constant, but nothing warns of it at `PUBLISH`.
3. **`PUBLISH` can lose the draft when memory is short,** as README.md warns. With 1,000 constants of
   800 measurements each and `STET_MEMORY` at 400M, 500M or 600M, the change and `PREVIEW` worked, and
   `PUBLISH` then reset the connection. Nothing was saved.
4. **Pausing in a very long reply loses the draft.** I stopped reading a 7 MB `PREVIEW` for 80 s, as a
   pager would, and the connection was closed. One of 0.3 MB survived. It's the library's 60 s limit on
   a write, which the lists of what closes a connection in README.md and NOTES.md leave out.
5. **`PREVIEW OVER` lists mere rounding as a large move.** Publish `DEFINE k = l_P*m_P`, from which `G`
   cancels, and revise `G` to 6.6744e-11. `PREVIEW OVER 5` leaves out `l_P`, but lists `moved k` with
   the same old and new value, and `(down, 3.28e-109 relative)`. It has no sigma figure, so the ticket
   asks for that.
6. **`COMPARE` can be refused for good.** With 1,340 constants of 625 measurements each, revising one
   measurement gave a `PREVIEW` in 22 s, and `COMPARE` of those two editions gets `ERR limit`.
7. **An edition's number can be used again after the data is tampered with.** If a copy of a running
   server's folder has its log cut short, the server starts without the last editions, and only its
   own log says so. After a clean stop it refuses to start. And a `PUBLISH` just after the folder is
   moved aside and replaced gets `OK`, but goes into the old folder. Three seconds later it's refused.
