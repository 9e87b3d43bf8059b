# Reviews
Each review describes the commit that it names. The three bugs below have since been fixed, and so
have the gaps about a station that hangs up and a point that's left out of TOKENS.

## 2027-01-07, at cc0f5b1
One bug, in the order that requests are decided. None in the lockout rules, or in `HANDOVER`.

### Bug: a panel's request overtakes a lock that arrived first, and is granted
**Input.** `press/air` is isolated, and has 56 locks whose ids and workers have 32 characters each.
Its station, already signed in, sends an `UNLOCK` for each and then `LOCK red ann`, all in one write
of 4,101 bytes. Once that write has returned, a panel sends `ENERGIZE press air`.

    locks = [f"{n:032} {n:032}" for n in range(56)]  # Each was placed by a LOCK, which got OK.
    station.sendall("".join([f"UNLOCK {lock}\n" for lock in locks] + ["LOCK red ann\n"]).encode())
    panel.sendall(b"ENERGIZE press air\n")

**Right answer.** 57 `OK`s, and `BLOCKED 1` / `LOCK air red ann`. NOTES.md says that requests are
decided in the order that they arrived, even if a station sends several without waiting. Neither of
its exceptions applies: far fewer than 256 reports are unanswered, and the station reads its replies.

**What it did.** The panel got `GRANTED press air`, and Ann's `LOCK` got `ERR released`. So a point
that her lock hangs on has permission, which can't be taken back. That happened in 95 of 100 runs on
an idle server. To rule out a race on the way in, I paused the server with SIGSTOP, saw all 4,101
bytes in its socket's receive queue, sent `ENERGIZE` 50 ms later, and resumed it: 10 of 10 runs.

- With 55 locks, or 4,028 bytes, the answer was right in all 110 runs.
- With 100 locks, the panel got `BLOCKED 44`, which listed locks whose removals had already arrived.
- A short write does it too, if it has many lines that don't parse. On a point with no locks, 40
  blank lines and then `LOCK red ann` (53 bytes) were overtaken in 10 of 10 paused runs, and 20 in
  none. Without the pause, 100 lines of `UNLOCK 1` and that `LOCK` were overtaken in 11 of 200.
- On a running server, the two writes have to be close. A gap of 1 ms hid it when the server was
  idle, but not always when it was saving a large machine.

### Gaps for the owner to decide
README.md or NOTES.md names the first five. I tried each.
1. **A journal that's cut short after a crash loses confirmed locks, and may log nothing.** After
   `ISOLATE`, `LOCK red ann` and `ENTER ann` on a machine of one point, I killed the server and cut
   the last two records off `state.1`. It started, even with `DATA_THERE=1`, and `ENERGIZE` got
   `GRANTED` with Ann inside. README.md said that this is logged, but a cut at the end of a record
   isn't. After a clean stop, it refused every cut that I tried.
2. **A station that sends and hangs up loses reports, with nothing logged.** One wrote `HELLO` and
   three `LOCK`s, and closed its socket without reading. In 50 of 50 runs, they weren't all recorded.
   One or two `LOCK`s always were, so such a station would pass a simple trial.
3. **A stale report is taken as new.** A `LEAVE` that's resent after the next `ENTER` let the
   worker's last lock come off, and the point was granted. An `ISOLATE` that's resent after
   `RESTORED` let a worker lock that point and get `OK` to `ENTER`. A `HANDOVER` that's resent once
   the lock has come back gave it away again.
4. **A lock doesn't hold back a later point.** With Ann's lock on power, and air isolated after it,
   air was granted. That follows SPEC.md, and only `ENTER` protects her from it.
5. **One token can take every connection.** With 256 file descriptors, a panel took all 96, and a
   station's `HELLO` got `ERR try-later`. Strangers who hadn't signed in couldn't do that.
6. **A backlog on one machine holds up every other.** A change to the largest machine takes about
   6 ms. While its 100 stations each sent 100 `HANDOVER`s, another machine's `ISOLATE` waited 63 s.
7. **Swapping the data folder for a copy under a running server goes unnoticed for a moment.** A
   `LOCK` and an `ENTER` straight afterwards got `OK`, but went to the old folder, so after a restart
   the point was granted. From 0.3 s on, the swap was logged and `LOCK` got `ERR try-later`.

### What else I tried, on the built server
- 60,000 random requests against a model of my own, with 60 kills and restarts. Every reply matched.
- 100 kills and shutdowns in the middle of a chain of handovers. The lock was always on, and no
  confirmed handover was lost.
- The largest machine among 300 small ones, with every lock handed over, 100 workers inside, a
  restart, and 50 panels that never read.
- Each data file deleted, emptied, cut or with a bit flipped. The folder deleted, or the journal
  replaced, while in use. A second server on the same data, directly and through a link. I couldn't
  get an `unconfirmed` change to appear after a restart, which README.md says it may.
- TOKENS with a machine renamed, a point gained and a token repeated. Bad tokens, HTTP, odd bytes
  and spacing, and lines that are too long, split or never end, with the 30 s and 60 s limits.

## 2027-01-07, a second review, at a1a2148
Two more bugs in the order that requests are decided. Neither needs a burst. None in the lockout
rules or in saving. The code hasn't changed, so the first review's bug and gaps are still open.

### Bug 1: a station's second line overtakes another station's, and a cleared worker is recorded as out
**Input.** The press has the points power and air. Both are isolated and have Ann's lock red, and
she's inside. Their stations are signed in. While the server is held up, as by SIGSTOP, these are
sent 100 ms apart:

    air    LOCK blue bob
    power  LEAVE ann
    air    ENTER ann

**Right answer.** Three `OK`s, with Ann inside, so that `UNLOCK red ann` gets `ERR still-inside`.
NOTES.md says that requests from all connections are decided in the order that they arrived, and its
rule 11 keeps her inside until she's reported to have left. No line here was stale or sent twice.

**What it did.** Three `OK`s, but `WORKER ann` had no `IN press`. So Ann was cleared to go in, and
recorded as out. Air's two `UNLOCK`s then got `OK`, and the panel got `GRANTED press air`. README.md's
warning, to wait for `OK`, doesn't help her. That happened in 10 of 10 runs.

- **It also records the wrong order of isolation.** With power released and air energized, power
  sent `RESTORED`, air sent `ISOLATE`, and power sent `ISOLATE`. All got `OK`, but `STATUS` put power
  before air. `ENERGIZE press air` was granted, where SPEC.md has power come back first (10 of 10).
- A stalled disk does it too. With another machine's write held for 2 s, and the lines 500 ms apart,
  both cases went wrong in 5 of 5 runs. With its sync held instead, both were always right. I used
  `strace -f -p PID -e inject=pwrite64:delay_enter=2s:when=1`.
- With no pause or fault, the lines have to be closer than a person could send them. At 1 ms apart,
  Ann was left out in 49 of 50 runs while 20 panels asked for the largest machine's `STATUS`, and in
  6 of 50 while one change to it was saved. At 5 ms, or on an idle server, she never was.

### Bug 2: when stations reconnect together, a panel overtakes a lock, and is granted
**Input.** `press/air` is isolated, with no locks, and a panel is signed in. A station of the largest
machine sends a `LOCK`. Straight away, 20 other stations connect and send `HELLO`, as they would when
the network comes back. Then air connects, and sends `HELLO` and `LOCK red ann` in one write, as
README.md's `say` does. Once that write has returned, the panel sends `ENERGIZE press air`.

**Right answer.** `OK` to the `LOCK`, and `BLOCKED 1` / `LOCK air red ann`. The lock arrived first,
and NOTES.md makes no exception for a new connection.

**What it did.** The panel got `GRANTED press air`, and the `LOCK` got `ERR released`, in 100 of 100
runs, with no pause or fault. So a point that Ann's lock hangs on has permission.

- Without the large save, it was 2 of 100. Without the 20 other stations, it was none of 100.
- With 100 stations reconnecting during a stalled write, a lock that had arrived a whole second
  earlier was overtaken in 5 of 5 runs. With 20, it wasn't.

### Gaps for the owner to decide
1. **A point that's left out of TOKENS is left out of `ENTER`, with nothing logged.** I ran the press
   with power and air, brought air back, and restarted without air's entry. `ENTER ann` got `OK` with
   a lock on power alone. A space in place of a comma does the same, since in
   `panel/bob:TOKEN station/press/air:TOKEN` the second entry becomes part of Bob's token. Once Ann
   was inside, the server wouldn't start with the corrected TOKENS.
2. **An `unconfirmed` change does appear after a restart,** as README.md warns. The first review
   couldn't try this. With the disk failing partway through a save, `LEAVE ann` got `ERR unconfirmed`,
   and `WORKER ann` still said `IN saw`. After a restart she was out, her lock came off, and the point
   was granted. Her `ENTER` in between got `ERR try-later`, so only the listing misled.

### What else I tried, on the built server
- 20,000 handovers while writes, syncs, reads and opens failed at random, with 480 kills and
  shutdowns. No confirmed one was lost, and none that got `try-later` took effect.
- 150 kills while the largest machine's journal was being written and compacted. Nothing was lost.
- Shutdowns and half-closed connections with up to 1,000 lines waiting, and split lines behind a 70 s
  stall. Every reply that came was true. With 1,000 waiting on a slow disk, a shutdown reset the
  connection without answering the rest, which README.md allows.
- 200,000 requests and 8,000 reset connections, with no growth in memory, files or descriptors.
  Memory limits down to 16 MB, with 100 panels that never read. Stations were still served.
- Going back to the build from before `ENTER`, which refused data with a worker inside. A second
  server taking over by `STET_TAKE_OVER`, which kept the first one's last changes.
- Odd tokens and `HELLO`s, and TOKENS as JSON or with two tokens for one name. A token of over 250
  bytes is accepted at startup, but can never sign in.
