# Notes

## Open questions
None.

## Rules that must always hold
1. A point gets permission only when no lock is on it, and the station of every point isolated after
   it has reported that point back.
2. A point can't be isolated again until its station has reported it back, and permission can't be
   taken back. So even if the work turns out not to be done, nobody can lock a released point until
   its station has sent `RESTORED` and then `ISOLATE`.
3. Nobody but me can take my lock off, or hand it over. There's no override for an absent worker. A
   lock that's being handed over is never off its point, and belongs to one of us or to the other.
   Once it's handed to me it's mine, just as if I had placed it.
4. I stay inside a machine until one of its stations reports that I've left. That never expires, and
   there's no override. Meanwhile every one of its points is isolated, has no permission, and
   carries a lock of mine.
5. The panel is told exactly what is blocking, and gets permission when nothing is. While the disk is
   failing or the server is shutting down, it may get `ERR try-later` instead.
6. If I'm told that it's unsafe, I'm told exactly which points lack my lock.
7. A crash or a power failure doesn't make the server forget a lock, a handover, a release, a
   `RESTORED` or an `ENTER` that it has confirmed. One that comes during a handover leaves the lock
   on, as one worker's or the other's.
8. The reply that I get is the reply to my line. A line that doesn't parse changes nothing, and its
   reply is an error that names the fault.
9. A point only stops counting for `ENTER` when the owner retires it by name.
10. A panel never gets permission ahead of a lock that reached the server first. And once my `ENTER`
    gets `OK`, no `LEAVE` that reached the server before it takes me out.
11. Once the server has read a whole line from a station with a good token, it runs it in its turn,
    even if the station has gone. Only a crash or a shutdown stops that.

## Other rules
### Locks and workers
- A lock holds back its own point, and so those isolated before it, but not a later one. Nor does it
  stop the return of an earlier point that was already released.
- A lock on a point that isn't isolated is refused, and isn't recorded.
- A lock's id only has to be unique on its point, and a worker may hang several locks on one point.
- A lock stays on when its station disconnects. Locks and isolations never expire.
- A machine has at most 100 points, and a point at most 100 locks. So a worker who is inside can't
  swap their only lock on a full point.
- `HANDOVER` only gets `ERR still-inside` if no other error applies.
- A repeated `LOCK` or `ENTER`, or a handover to the lock's own holder, gets `ERR try-later` while
  nothing can be saved.
- Listings give a point's locks in the order that they were placed, and machines and energized
  points by name. A repeated `ENTER` keeps the worker's place in the `INSIDE` lines, and one who
  leaves and goes in again is listed last.

### Whose turn it is
- A line that a panel sends while its last request is unanswered counts as arriving later.
- An `ENTER` or an `ENERGIZE` gets `ERR try-later` if a shutdown begins before the server has read
  all that came before it.
- An `ENTER` is a report too, so an `ENERGIZE` waits for it. Two `ENTER`s go in either order if the
  server can't tell which came first. If each would have to wait for a report that was sent behind
  the other, one gets `ERR try-later`, even if they're for different machines.

### Connections
- Any panel may see and re-energize any machine. A station may have several connections at once.
- Any error before sign-in closes the connection. After it, a line that doesn't parse leaves it open.
- A client may be silent for 60 seconds before it signs in, and for any time after that. A line that
  has begun has to end within 30 seconds, and one that never ends isn't run.
- A connection that begins as HTTP does is closed with no reply, so a web page can't send commands.

### Starting
- The server exits with 2 if TOKENS has a name that it can't read, has too many points for a machine,
  or has no station for a point that's isolated or released. Renaming a point of a machine that a
  worker is inside is reported as gaining one. A point that's in both RETIRED and TOKENS is refused
  even if it's new.
- It exits with 1 if it can't listen, or if its points have changed and it can't save them. A start
  that can't listen neither remembers a point nor retires one.
- In data from before `RESTORED`, a point that had been granted is energized. Data from before
  `ENTER` opens with nobody inside. Data from before points were remembered takes them from TOKENS
  at its next start.
