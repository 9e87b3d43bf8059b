# Notes

## Open questions
- **Does a lock on an earlier point hold back a later one?** The spec's summary says "once every
  lock holder has cleared", and its rule says "no lock remains on it". The server follows the rule:
  a point can come back while locks hang on points that were isolated before it. So a worker is
  protected only from the points that they have locked, and has to lock every one.
- **Is permission the same as re-energizing?** The spec has no report that power is back, so a point
  counts as re-energized from the moment that permission is given. If that
  reply is lost, the point is shown as energized and the one before it can be granted, though nobody
  was told to turn it on.
- **Should a repeated `ISOLATE` be told from a new one?** It can't be today. If a station misses its
  `OK`, a panel re-energizes the point, and the station then sends `ISOLATE` again, a live point is
  recorded as isolated and takes locks. Ruling that out needs a number on each report.
- **Should a panel hear `BLOCKED` while the disk is failing?** After a failed sync, every `ENERGIZE`
  gets `ERR try-later` until the store recovers. Nothing is granted, and `STATUS` still shows the
  locks. The server could answer from what it last saved, but that may lack an unconfirmed report.
- **What if a lock goes on a point that isn't isolated?** The report is refused and isn't recorded.
  Taking it as an isolation would tell the worker that a point is safe when it may be live.
- **What about the lock of a worker who has left?** The spec allows no override, so there's none.

## Rules that must always hold
1. A point is never re-energized while my lock is on it.
2. Points come back in reverse order: a point waits for every point that was isolated after it.
3. Nobody but me can take my lock off.
4. A point can't be isolated again until it has been re-energized.
5. The panel is told exactly what is blocking, and gets permission when nothing is.
6. A message that doesn't parse changes nothing, and gets an error line that names the fault.
7. Once the server has confirmed my lock, a crash or a power failure doesn't make it forget.

## Other rules
- Requests from all connections are decided in the order that they arrived, even if a station sends
  several without waiting. A line counts as arriving later only while its connection has 256 reports
  or one panel's request unanswered, or its client has stopped reading replies.
- Lines that are still waiting when their connection is reset may never be run.
- A lock's id only has to be unique on its point, and a worker may hang several locks on one point.
- A lock stays on when its station disconnects. Locks and isolations never expire.
- Any panel may see and re-energize any machine. A station may have several connections at once.
- Listings give a point's locks in the order that they were placed, and machines and energized
  points by name.
- A machine has at most 100 points, and a point at most 100 locks.
- The server exits with 2 at startup if TOKENS has a name that it can't read, has too many points
  for a machine, or has no station for a point that's isolated.
- Any error before sign-in closes the connection. After it, a line that doesn't parse leaves it open.
- A client may be silent for 60 seconds before it signs in, and for any time after that. A line that
  has begun has to end within 30 seconds, and one that never ends isn't run.
- A connection that begins as HTTP does is closed with no reply, so a web page can't send commands.
