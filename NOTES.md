# Notes

## Open questions
None.

## Rules that must always hold
1. A point gets permission only when no lock is on it, and the station of every point isolated after
   it has reported that point back.
2. Once a point has permission, it takes no lock and no isolation until its station has reported it
   back.
3. Nobody but me can take my lock off, or hand it over. There's no override for an absent worker. A
   lock that's handed to me is mine, just as if I had placed it.
4. A point can't be isolated again until its station has reported it back.
5. The panel is told exactly what is blocking, and gets permission when nothing is. While the disk is
   failing or the server is shutting down, it may get `ERR try-later` instead.
6. A message that doesn't parse changes nothing, and gets an error line that names the fault.
7. Once the server has confirmed my lock, a handover, a release or a `RESTORED`, a crash or a power
   failure doesn't make it forget.
8. The reply that I get is the reply to my line.
9. Permission can't be taken back. If a point is released and the work turns out not to be done,
   nobody can lock it until its station has sent `RESTORED` and then `ISOLATE`.
10. While I'm inside a machine, every one of its points is isolated, has no permission, and carries a
    lock of mine.
11. I stay inside until a station of that machine reports that I've left, even through a crash.
    Being inside never expires, and there's no override.
12. If I'm told that it's unsafe, I'm told exactly which points lack my lock.
13. A lock that's being handed over is never off its point, even through a crash. It belongs to one
    of us or to the other.
14. A point only stops counting for `ENTER` when the owner retires it by name.
15. A panel never gets permission ahead of a lock that reached the server first.
16. Once my `ENTER` gets `OK`, no `LEAVE` that reached the server before it takes me out.
17. Once the server has read a whole line from a station with a good token, it runs it in its turn,
    even if the station has gone. Only a crash or a shutdown stops that.

## Other rules
- A lock holds back its own point, and so those isolated before it, but not a later one. Nor does it
  stop the return of an earlier point that was already released. So a worker is protected only from
  the points that they have locked, and `ENTER` checks that they have locked every one.
- A lock on a point that isn't isolated is refused, and isn't recorded.
- Data from before `ENTER` existed opens with nobody inside. In data from before `RESTORED`, a point
  that had been granted is energized.
- A line counts as arriving later only while its connection has 256 lines or one panel's request
  unanswered, or its client has left so many replies unread that the server can't send more.
- An `ENTER` or an `ENERGIZE` gets `ERR try-later` if a shutdown begins before the server has read
  all that came before it.
- An `ENTER` is a report too, so an `ENERGIZE` waits for it. Two `ENTER`s go in either order if the
  server can't tell which came first. If each would have to wait for a report that was sent behind
  the other, one gets `ERR try-later`, even if they're for different machines.
- A lock's id only has to be unique on its point, and a worker may hang several locks on one point.
- `HANDOVER` only gets `ERR still-inside` if no other error applies. A worker who is inside can hand
  over a spare lock, and can hand any of theirs to themselves. Like a repeated `LOCK`, a handover to
  the lock's own holder gets `ERR try-later` while nothing can be saved.
- A lock stays on when its station disconnects. Locks and isolations never expire.
- Any panel may see and re-energize any machine. A station may have several connections at once.
- Listings give a point's locks in the order that they were placed, and machines and energized
  points by name.
- A machine has at most 100 points, and a point at most 100 locks. That goes for a worker who is
  inside too, so they can't swap their only lock on a full point.
- A repeated `ENTER` keeps the worker's place in the `INSIDE` lines. One who leaves and goes in again
  is listed last. Like a repeated `LOCK`, it gets `ERR try-later` while nothing can be saved.
- The server exits with 2 at startup if TOKENS has a name that it can't read, has too many points
  for a machine, has no station for a point that's isolated or released, or has gained a point for a
  machine that a worker is inside. Renaming a point of such a machine is reported as gaining one.
- Data from before points were remembered takes them from TOKENS at its next start. A point that's in
  both RETIRED and TOKENS is refused even if it's new.
- The server exits with 1 if it can't listen, or if its points have changed and it can't save them.
  A start that can't listen neither remembers a point nor retires one.
- Any error before sign-in closes the connection. After it, a line that doesn't parse leaves it open.
- A client may be silent for 60 seconds before it signs in, and for any time after that. A line that
  has begun has to end within 30 seconds, and one that never ends isn't run.
- A connection that begins as HTTP does is closed with no reply, so a web page can't send commands.
