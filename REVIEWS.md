# Reviews

## 2027-01-07, at cc0f5b1
One bug, in the order that requests are decided. None in the lockout rules, or in `HANDOVER`.

### Bug: a panel's request overtakes a lock that arrived first, and is granted
**Input.** `press/air` is isolated, and has 56 locks whose ids and workers have 32 characters each.
Its station, already signed in, sends an `UNLOCK` for each and then `LOCK red ann`, all in one write
of 4,101 bytes. Once that write has returned, a panel sends `ENERGIZE press air`.

    locks = [f"{n:032} {n:032}" for n in range(56)]  # Each was placed by a LOCK, which got OK.
    station.sendall("".join([f"UNLOCK {lock}\n" for lock in locks] + ["LOCK red ann\n"]).encode())
    panel.sendall(b"ENERGIZE press air\n")

**Right answer.** 57 `OK`s, and `BLOCKED 1` / `LOCK air red ann`. NOTES.md says that requests are
decided in the order that they arrived, even if a station sends several without waiting. Neither of
its exceptions applies: far fewer than 256 reports are unanswered, and the station reads its replies.

**What it did.** The panel got `GRANTED press air`, and Ann's `LOCK` got `ERR released`. So a point
that her lock hangs on has permission, which can't be taken back. That happened in 95 of 100 runs on
an idle server. To rule out a race on the way in, I paused the server with SIGSTOP, saw all 4,101
bytes in its socket's receive queue, sent `ENERGIZE` 50 ms later, and resumed it: 10 of 10 runs.

- With 55 locks, or 4,028 bytes, the answer was right in all 110 runs.
- With 100 locks, the panel got `BLOCKED 44`, which listed locks whose removals had already arrived.
- A short write does it too, if it has many lines that don't parse. On a point with no locks, 40
  blank lines and then `LOCK red ann` (53 bytes) were overtaken in 10 of 10 paused runs, and 20 in
  none. Without the pause, 100 lines of `UNLOCK 1` and that `LOCK` were overtaken in 11 of 200.
- On a running server, the two writes have to be close. A gap of 1 ms hid it when the server was
  idle, but not always when it was saving a large machine.

### Gaps for the owner to decide
README.md or NOTES.md names the first five. I tried each.
1. **A journal that's cut short after a crash loses confirmed locks, and may log nothing.** After
   `ISOLATE`, `LOCK red ann` and `ENTER ann` on a machine of one point, I killed the server and cut
   the last two records off `state.1`. It started, even with `DATA_THERE=1`, and `ENERGIZE` got
   `GRANTED` with Ann inside. README.md said that this is logged, but a cut at the end of a record
   isn't. After a clean stop, it refused every cut that I tried.
2. **A station that sends and hangs up loses reports, with nothing logged.** One wrote `HELLO` and
   three `LOCK`s, and closed its socket without reading. In 50 of 50 runs, they weren't all recorded.
   One or two `LOCK`s always were, so such a station would pass a simple trial.
3. **A stale report is taken as new.** A `LEAVE` that's resent after the next `ENTER` let the
   worker's last lock come off, and the point was granted. An `ISOLATE` that's resent after
   `RESTORED` let a worker lock that point and get `OK` to `ENTER`. A `HANDOVER` that's resent once
   the lock has come back gave it away again.
4. **A lock doesn't hold back a later point.** With Ann's lock on power, and air isolated after it,
   air was granted. That follows SPEC.md, and only `ENTER` protects her from it.
5. **One token can take every connection.** With 256 file descriptors, a panel took all 96, and a
   station's `HELLO` got `ERR try-later`. Strangers who hadn't signed in couldn't do that.
6. **A backlog on one machine holds up every other.** A change to the largest machine takes about
   6 ms. While its 100 stations each sent 100 `HANDOVER`s, another machine's `ISOLATE` waited 63 s.
7. **Swapping the data folder for a copy under a running server goes unnoticed for a moment.** A
   `LOCK` and an `ENTER` straight afterwards got `OK`, but went to the old folder, so after a restart
   the point was granted. From 0.3 s on, the swap was logged and `LOCK` got `ERR try-later`.

### What else I tried, on the built server
- 60,000 random requests against a model of my own, with 60 kills and restarts. Every reply matched.
- 100 kills and shutdowns in the middle of a chain of handovers. The lock was always on, and no
  confirmed handover was lost.
- The largest machine among 300 small ones, with every lock handed over, 100 workers inside, a
  restart, and 50 panels that never read.
- Each data file deleted, emptied, cut or with a bit flipped. The folder deleted, or the journal
  replaced, while in use. A second server on the same data, directly and through a link. I couldn't
  get an `unconfirmed` change to appear after a restart, which README.md says it may.
- TOKENS with a machine renamed, a point gained and a token repeated. Bad tokens, HTTP, odd bytes
  and spacing, and lines that are too long, split or never end, with the 30 s and 60 s limits.
