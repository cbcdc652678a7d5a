# Shared constants with units

This server keeps a collaboration's physical constants in one place, so that all of its programs can
use the same values. You connect over TCP and choose an *edition*, which is a numbered set of
constants that never changes. Then you look constants up, or combine them in formulas. The server
converts units, and follows each uncertainty back to the original measurements. A *curator* can
draft a revision, see every value that it would move, and publish it as the next edition.

A new server starts with 29 constants from the SI and CODATA 2022. **Their figures haven't been
checked against the CODATA tables.** They leave out CODATA's correlations, so a derived uncertainty
can differ from theirs, by about a tenth for `m_p / m_e`.

## Getting started

Build the server, and start it with one curator, named ann. It keeps its editions in the folder
`data`. The token here is only for trying it out (see "Running a server").

    stet build
    CURATORS=ann:3f9c1e7a5b2d4c6e8a0b71d4e96f20c8 tmp/main --listen 127.0.0.1:9000 --data data

In another terminal, connect with any client that sends lines, such as netcat.

    nc 127.0.0.1 9000

Choose an edition and a system of units, and then look things up. The lines that you type are marked
`>` here, but don't type that mark. The examples on this page make up one session on a new server.

    > USE latest SI
    OK edition 1 SI
    > GET G
    OK 6.6743e-11 +- 1.5e-15 [kg^-1 m^3 s^-2]
    > GET m_e * c^2 IN [MeV]
    OK 0.51099895069727148782 +- 1.54057e-10 [MeV]
    > GET e^2 / (4 * pi * epsilon_0 * hbar * c) - alpha
    OK 0 +- 0 [1]
    > GET c + 1 [kg]
    ERR dimension [m s^-1] and [kg] are different dimensions
    > SOURCES m_e
    LINES 2
    alpha -2.74629e-40 [kg] 100%
    R_inf 9.9613e-43 [kg] 0.00132%

To revise a constant, start a draft with ann's token, and enter the change. `PREVIEW` shows every
value that moves, and `PUBLISH` saves the draft as the next edition.

    > REVISE 3f9c1e7a5b2d4c6e8a0b71d4e96f20c8
    OK revising edition 1 as ann
    > MEASURE Ar_n = 1.0086649165 +- 3e-10 # our new result
    OK drafted
    > PREVIEW
    LINES 2
    edited Ar_n 1.00866491606 +- 4e-10 [1] -> 1.0086649165 +- 3e-10 [1] (up, 4.36e-10 relative, 1.1 sigma); MEASURE Ar_n = 1.0086649165 +- 3e-10 # our new result
    moved m_n 1.6749275005803862568e-27 +- 8.34891e-37 [kg] -> 1.6749275013110234471e-27 +- 7.09948e-37 [kg] (up, 4.36e-10 relative, 0.875 sigma)
    > PUBLISH A new neutron mass
    OK published edition 2

## Commands

| Command | What it does |
|-|-|
| `USE number system`, `USE latest system` | Chooses an edition, and SI, CGS, FPS or ASTRO units. It has to come before any lookup. |
| `GET formula [IN formula]` | Gives a value and its standard uncertainty, in the session's units or as a multiple of the second formula, as in `GET m_p IN m_e`. |
| `SOURCES formula [IN formula]` | Lists the measurements behind the uncertainty, each with its signed effect and its share of the variance. |
| `LIST`, `SHOW name` | Give every constant's value, or one's definition. |
| `CHECK formula = number [units]` | Says whether the number `matches` or `differs`, how far it is from the value, and the editions in which it matches, or `none`. Without units, it's in the session's. |
| `HISTORY formula [IN formula]` | Lists the reply that `GET` gives in each edition, even if that's a refusal. Neighboring editions with the same reply share a line. |
| `COMPARE from to` | Lists what `PREVIEW` would if edition `to` were a draft of edition `from`. Each is a number or `latest`, in either order. It doesn't count as a `PREVIEW`. |
| `EDITIONS`, `UNITS`, `HELP`, `QUIT` | These need no edition. |
| `REVISE token` | Starts a draft of the session's edition, which has to be the latest. That session's lookups then read the draft. |
| `MEASURE name = value +- uncertainty [units] # note` | Adds or replaces an independent measurement. The units and the note are optional. |
| `DEFINE name = formula # note` | Adds or replaces an exact or derived constant. |
| `REMOVE name` | Removes a constant that no other depends on. |
| `PREVIEW` | Lists each constant that's `added`, `removed`, `edited` or `moved`, and how far it went, relative to its old value and its old uncertainty. |
| `PREVIEW OVER n` | Does the same, but leaves out each `moved` line that's of n sigma or less, or says `same value`. |
| `PUBLISH title` | Saves the draft as the next edition, and moves this session to it. It needs a `PREVIEW` that left nothing out, since the last change, and warns first if a line was refused. |
| `DISCARD` | Drops the draft. |

A reply is `OK …`, or `LINES n` and then n lines, or `ERR code message`. The codes are `command`,
`syntax`, `unknown`, `dimension`, `math`, `cycle`, `dependent`, `state`, `stale`, `denied`, `limit`,
`busy`, `unsaved` and `unconfirmed`. A refused request changes nothing, except that it counts toward
`PUBLISH`'s warning, and that after `unconfirmed` an edition may have been saved. Sending `PUBLISH`
again never saves it twice.

A line may have 4,096 bytes. After `USE`, one of up to 65,536 gets `ERR limit`, none of it is run,
and the session goes on. `REVISE` gets `ERR state` while there's a draft, whatever its token.

## Formulas

A formula has numbers, constants, `+ - * /`, parentheses, whole powers such as `x^-2`, `sqrt(…)` and
`pi`. Units go in square brackets, so `h` is Planck's constant and `[h]` is an hour. They belong to
the number before them, so `1/2 [s]` is half a hertz. Write `[J/(kg K)]`, since `[J/kg K]` is
refused as ambiguous. `[hbar]` gets `ERR unknown`, and isn't a hectobar, so write `0.5 * hbar`. A
constant that was published with `[hbar]` keeps its definition, in which it's still a hectobar.

A reply rounds a value to 20 digits and an uncertainty to 6. Uncertainty is carried to first order,
which suits one that's small beside its value: the square of 0 +- 1 comes out as 0 +- 0.

An *uncertain zero* has a value of zero and an uncertainty that isn't. A square root gets `ERR math`
if what's under it is one, or if that comes to zero and anywhere multiplies two of them, or raises
one to a power of 2 or more. So with `dx` and `dy` each 0 +- 1 mm, `sqrt(dx^2 + dy^2)` is refused,
in a definition as in a lookup. **That goes only by what's written under the root,** so these are
still given as 0 +- 0, though they aren't exact:
- The root of a constant that's defined as `dx^2`.
- A square that's written another way, such as `sqrt(x^2 - 6 * x + 9)` where `x` is 3 +- 1.
- A constant that was published with such a root before it was refused.

## Tracing a number

Say that one of your programs has 1.67262193e-27 for the proton's mass and 1.67492750058e-27 for the
neutron's, and that edition 2 above has been published. First ask whether they're right.

    > USE latest SI
    OK edition 2 SI
    > CHECK m_p = 1.67262193e-27 [kg]
    OK matches (up, 2.41e-9 relative, 7.97 sigma); editions 1-2
    > CHECK m_n = 1.67492750058e-27 [kg]
    OK differs (down, 4.36e-10 relative, 1.03 sigma); editions 1

The proton's is correctly rounded, though that alone puts it 8 sigma away. The neutron's came from
edition 1. So see what its value has been, and what else has moved since, and check the mended
number.

    > HISTORY m_n
    LINES 2
    1 OK 1.6749275005803862568e-27 +- 8.34891e-37 [kg]
    2 OK 1.6749275013110234471e-27 +- 7.09948e-37 [kg]
    > COMPARE 1 latest
    LINES 2
    edited Ar_n 1.00866491606 +- 4e-10 [1] -> 1.0086649165 +- 3e-10 [1] (up, 4.36e-10 relative, 1.1 sigma); MEASURE Ar_n = 1.0086649165 +- 3e-10 # our new result
    moved m_n 1.6749275005803862568e-27 +- 8.34891e-37 [kg] -> 1.6749275013110234471e-27 +- 7.09948e-37 [kg] (up, 4.36e-10 relative, 0.875 sigma)
    > CHECK m_n = 1.67492750131e-27
    OK matches (down, 6.11e-13 relative, 0.00144 sigma); editions 2

`CHECK` takes the value to 20 digits, as `GET` gives it in the number's units. The number matches if
any of these is so:
- It's that value rounded at the number's last written digit, where a tie may go either way.
  Trailing zeros count, so `3e8` matches `c` and `300000000` doesn't.
- It's that value cut off there, toward zero.
- It differs from that value by at most 1e-15 of the value, as a double may.

**A number of one digit can match from far off, so read the distance too.** This one is a third too
low, and matches because it's `c` cut off after its first digit.

    > CHECK c = 2e8
    OK matches (down, 0.333 relative); editions 1-2

Zero matches only zero, and uncertainty plays no part. The parentheses give the move from the full
value to the number, and say `same value` if subtraction calls the difference zero. An edition isn't
listed if the formula can't be worked out there, or has another dimension.

The three commands need a `USE` but no token, and see every published edition, even those after the
session's. If you have a draft, `CHECK`'s verdict and move are for that, but it's never listed. Each
has one lookup's time and memory for all of its editions together, and past that it gets
`ERR limit`, never a shorter answer. That's enough for a constant in 1,000 editions of 30. It may
not be for a costly formula, or to `COMPARE` a very large revision that `PREVIEW` showed.

## More about revising

**Each change is checked against all of its dependents, so it can take seconds** if hundreds of
constants depend on it. A draft that changes nothing can't be published.

### Publishing after a refused line

The server can't know whether a refused line mattered. So if any line but a `PUBLISH` has been
refused since the draft began, or since the last such warning, `PUBLISH` saves nothing and warns
you. The draft and its preview are kept, so sending it again publishes. Here the new `G` is refused
for how its units are written, and the curator decides to go on without it.

    > REVISE 3f9c1e7a5b2d4c6e8a0b71d4e96f20c8
    OK revising edition 2 as ann
    > MEASURE G = 6.6755e-11 +- 1e-15 [m^3/kg s^2]
    ERR syntax expected ] at "s^2]"
    > DEFINE K_J = 2 * e / h
    OK drafted
    > PREVIEW
    LINES 1
    added K_J 4.8359784841698363245e14 +- 0 [kg^-1 m^-2 s^2 A]; DEFINE K_J = 2 * e / h
    > PUBLISH A new G, and the Josephson constant
    ERR state 1 line was refused, so send PUBLISH again if the draft is right
    > PUBLISH The Josephson constant
    OK published edition 3

The refusals for a missing preview and for a draft that changes nothing come first, and don't use up
the warning.

### Picking out the large moves

`PREVIEW OVER n` gives `PREVIEW`'s lines, but leaves out a `moved` line if its sigma figure, as that
line writes it, is n or less, or if it says `same value`. A move with no sigma figure, such as an
exact constant's, is still listed, and so is every `added`, `removed` and `edited` line. The number
is written as in a formula, with no sign or units, and may be zero. Here it leaves out `m_n`, which
moves by less than one sigma.

    > REVISE 3f9c1e7a5b2d4c6e8a0b71d4e96f20c8
    OK revising edition 3 as ann
    > MEASURE Ar_n = 1.0086649168 +- 3e-10
    OK drafted
    > PREVIEW OVER 1
    LINES 1
    edited Ar_n 1.0086649165 +- 3e-10 [1] -> 1.0086649168 +- 3e-10 [1] (up, 2.97e-10 relative, 1 sigma); MEASURE Ar_n = 1.0086649168 +- 3e-10
    > PUBLISH Another neutron mass
    ERR state PREVIEW the draft as it is now first
    > DISCARD
    OK discarded

Nothing is published until you've been shown every value that moves, so **`PREVIEW OVER` is enough
for `PUBLISH` only if it left no line out.** Otherwise send a plain `PREVIEW` too, before or after.

### Keeping your commands in a file

A draft is lost if its connection closes, so keep a large revision's commands in a file, and pipe
that to your client. These close a connection even if it has a draft:
- A line has over 65,536 bytes, or takes over 30 s to arrive.
- You send nothing for an hour.
- **You pause for 60 s in reading a reply of megabytes,** as a pager may do with a long preview.
- The server's memory is nearly full, which may close any connection (see "Memory").

**A file's last line isn't run without a newline.** Give the file just one `PUBLISH` for a draft,
since a second would go past the warning.

## Rounding

Arithmetic is on exact fractions, and `pi` is one of 60 digits. An irrational root keeps 60 digits,
and a fraction with over 600 digits above and below the line is shortened to 60. A quantity is
*rounded* if either of those went into it, directly or through constants. `pi` alone doesn't make it
so.

**If either of two quantities is rounded, and their sum or difference is smaller in size than 1e-50
of the larger, it's exactly zero.** That goes for the value, and separately for each measurement's
effect wherever two of its effects meet, in products and quotients too. It holds in definitions as
in lookups. So `t_P - sqrt(hbar * G / c^5)` is `0 +- 0`, and `SOURCES l_P^6 * m_P^6` lists nothing.

A real difference that small is lost: `sqrt(2) + 1e-50 - sqrt(2)` is 0. With nothing rounded it's
kept, so `1 + 1e-70 - 1` is 1e-70. But `1 + 1e-700` is a long fraction, and taking 1 from it gives
0.

Rounding can still show, and the reply doesn't say so:
- After a subtraction that cancels most of the digits. `sqrt(2) + 1e-45 - sqrt(8) / 2` has only 15
  of its 20 digits right, and taking 1e-45 from that leaves -5e-61, which isn't small beside 1e-45.
- After powers that multiply it by more than about 1e10, as six nested 99th powers do.
- In `PREVIEW` and `COMPARE`, which list a constant however little it moves.
- In a constant that was published before this rule. Lookups in such an edition follow the rule, but
  its constants keep their values and uncertainties, so one defined as `sqrt(2)^2 - 2` is still
  -2e-60. It's so in later editions too, until it or something that it depends on is entered again.

## Running a server

`CURATORS` is a comma-separated list of `name:token` pairs. Make each token from 16 random bytes.
Without that setting, the server can only be read. Nothing is encrypted, so use a trusted network or
a tunnel. The server exits with code 2 for a bad setting, 3 if another server is using the data
folder, 4 if the data is damaged, and 1 for any other failure.

Copy the data folder before you first start any newer server on it, since an older one may not be
able to read it afterwards.

**Editions from before the rule on rounding slow every start, and not just the first.** The server
works out which of their constants are rounded each time, which takes a few seconds for each very
large edition.

### Memory

A large revision can take gigabytes. To limit the server, start it with `STET_MEMORY` set, as in
`STET_MEMORY=4G`. Otherwise the limit is its container's, or all of the machine's memory. Every
edition stays in memory, and changing or publishing a draft takes a few times its size, so keep the
editions under half of the limit. The server logs what they take as it starts, and if they fill the
limit it answers nobody.

At the limit, the server carries on, and the draft and its preview are as they were:
- A request gets its whole reply, however long, or else
  `ERR limit that takes too much time or memory to work out`, or `ERR busy try again later` if most
  of the memory is held by editions and other work. A preview that's refused doesn't count as shown.
- `PUBLISH` may also get `ERR unsaved`, if three quarters of the memory is already taken, or
  `ERR unconfirmed`, if memory ran out after it began to write.

**A connection can still close with no reply, and lose its draft, once about seven eighths of the
memory is taken.** Large requests are refused before they get that far. It takes editions, drafts
and open connections that fill that much between them, as when hundreds of callers keep sending
requests and don't read the replies. The first to close are those that send many lines ahead of
their replies, and past fifteen sixteenths any may. If yours closes during a `PUBLISH`, look at
`EDITIONS` before you enter the draft again.

Raising the limit takes a restart, which ends every draft.

## What's proved, and what's only tested

A proof covers every input, and a test covers only those that it tries. `stet prove` checks the
proofs, and `stet test --scripts` runs the tests.

The numbered paragraphs say what's proved of the rules in NOTES.md, and have the same numbers. These
gaps apply to all of them:
- **The figures are only tested.** That covers the arithmetic on values and uncertainties, each
  named unit's size and dimension, and how far a value is said to have moved.
- Reading a line or a formula is only tested. So are passing a change on to the draft's constants,
  and writing out a number, its units or an `ERR` line.
- A server that refused every request would keep rules 4 to 13. It's the tests that show a valid
  request being carried out.
- The proofs are about requests that finish. A panic or a timeout can still close a connection, and
  lose its draft. That running out of memory ends only the request is only tested.
- The libraries for the store, the connection and large numbers are taken at their word.

1. **Dimensions.** No part of a formula adds or subtracts unlike dimensions, in a `GET`, a `SOURCES`
   or a definition. A result has the dimension that its products, quotients, powers and roots give,
   and a formula whose units work out is never refused as a mismatch. A conversion refuses unlike
   dimensions too, but that every reply goes through one is only tested.
2. **Cycles.** No edition or draft has a constant that depends on itself, however long the chain. A
   definition gets `ERR cycle` exactly when it would make one, and the chain that it's given is a
   real one. `REMOVE` takes out a constant exactly when no other names it. That a definition with
   nothing wrong is accepted is only tested.
3. **Zero.** If a formula has a value, then that formula minus itself is exactly zero, with no
   uncertainty, and any answer from `GET` says `0 +- 0`. A subtraction also gives exactly zero if
   either side is marked as rounded, and their values and all of their effects agree to 1 part in
   1e50. If neither is marked, that rule isn't applied to the value. These are only tested: which
   quantities are marked, that a real difference between unrounded ones is never lost, the 1e-50
   rule in sums, products and quotients, and that two formulas for one quantity come that close.
4. **Sessions.** `GET`, `SOURCES`, `LIST` and `SHOW` are answered from your own draft, or else your
   edition, in your own units. Your edition and units change only by your own `USE`, which gives you
   the edition that you asked for, or by your own `PUBLISH`. `CHECK`, `HISTORY`, `COMPARE`, a
   refused request and `PUBLISH`'s warning all leave your edition, units, draft and preview as they
   were.

   If you have a draft, no refusal closes the connection, except of a line that's too long to skip,
   and `REVISE` is refused in the same way whatever its token. Which long lines are skipped, and
   that none of such a line is run, is only tested.
5. **Editions.** No change to the store alters or removes a published edition, or skips a number.
   Both are also checked before each save. Marking an old edition's rounded constants changes no
   value or uncertainty. That editions survive a crash, and that old ones open, is only tested. One
   that's read from disk is checked for cycles, but its quantities are taken as they were saved.
6. **Previews.** A draft can be published only after the server has sent a whole preview of it,
   since its last change. A whole preview has a line for every *changed* constant, meaning one
   that's added, removed, or has a new value or uncertainty. The line gives its name and its old and
   new quantities. The server can't know that you received it, or read it. A `PREVIEW OVER` that
   lacks one of those lines leaves your session as it was. That one which has them all allows
   `PUBLISH` is only tested.

   A revision leaves no dependent behind: every constant is what its definition comes to. That's
   only tested if the server's editions go back to before the rule on rounding.
7. **Two curators.** A draft is saved only if the edition that it began from is still the latest. So
   it can't undo someone else's edition, and sending `PUBLISH` again can't save it twice.
8. **Tokens.** Apart from the first edition, nothing is saved except by a `PUBLISH` from a caller
   whose own `REVISE` had a curator's token, and the edition bears that curator's name. Reading
   `CURATORS` and comparing a token are the library's work, and are only tested here.
9. **Secrets.** No request but `PUBLISH` writes to the store. The code that answers callers can't
   read `CURATORS`, and has only the hashes of its tokens. The answers of `CHECK`, `HISTORY` and
   `COMPARE` come from published editions and, for `CHECK`, your own draft. That no reply gives away
   a token or someone else's draft is only tested.
10. **Tracing.** `HISTORY`'s lines take in every published edition once, in order, and each has the
    reply that `GET` gives in those editions. `CHECK` judges your draft or edition, and every
    published one, by the same rule and in the same units. An edition with another dimension never
    matches, and a written zero matches only zero. If `GET` refuses the formula, `CHECK` has the
    same refusal. The three rules for a match are proved for whole numbers. Scaling your number and
    the value to whole numbers is only tested, and so is how the editions' numbers are written out.
11. **Comparisons.** `COMPARE` has a line for every constant that changed between the two editions,
    with its name and its old and new quantities. That its lines are just those of a `PREVIEW` is
    only tested.
12. **Large moves.** `PREVIEW OVER n` leaves out a changed constant only if it keeps its definition
    and its dimension, and its value stays the same or moves by at most n sigma, to three digits.
    Each line that it picks is one that plain `PREVIEW` gives. These are only tested: that this is
    the sigma figure which the line writes, that small moves are in fact left out, that an `edited`
    constant is listed even if its quantity is the same, that the reply has only the lines that were
    picked, and their order.
13. **Warnings.** A draft counts each line but a `PUBLISH` that's refused, for whatever reason. Only
    the warning clears that count, and nothing is published until it's clear. Telling which lines
    are a `PUBLISH`, the number that the warning gives, and which refusal comes first are only
    tested.

A formula is proved to have no value if it takes the root of a zero in which uncertain zeros are
multiplied or raised to a power of 2 or more, and that rule refuses no other formula. Telling which
quantities are uncertain zeros, and that every command goes by the rule, are only tested.

It's also proved that replacing or removing a constant, and `PREVIEW` with or without `OVER`, don't
go through the code that limits a lookup's time and memory. That nothing else stops them on a large
edition is only tested.

Everything else is only tested, in these ways:
- The tests beside each module in src/ compare values and uncertainties with a floating-point model,
  and with CODATA's derived values as remembered. They compare units, matching and `PREVIEW OVER`
  with working them out by hand, and revisions with models that start afresh each time.
- The tests in src/scenes/ run the whole server in a simulation. They compare questions about
  editions with using each one, and two curators' sessions with a model. They also try callers who
  publish or ask at once, crashes, disk faults and a repeated `PUBLISH`.
- The scripts in test/ run the built server. They try the longest lines, a full edition, 1,000
  editions, 200 callers, a kill, slow and large revisions, the memory limit, and data that earlier
  servers wrote. One of them runs the examples on this page.
