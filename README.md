# Lock Station Line Server

A TCP server for lockout stations and supervisors' panels. Stations report isolations and personal
locks. A panel gets permission to re-energize a point only when no lock remains on it, and every
point that was isolated after it is back. A point is back only when its station says so. A worker
is cleared to go into a machine only with a lock on every one of its points, and keeps one on each
until they're out. A lock can be handed to the next shift without coming off. Everything is saved to
disk before it's confirmed.

## Running it
Build it with `stet build`, and start it:

    export TOKENS=station/press/power:demo-power-token,station/press/air:demo-air-token-1,panel/sue:demo-panel-token
    tmp/main --listen 127.0.0.1:9000 --data data

TOKENS has a `station/MACHINE/POINT:token` for each point, and a `panel/NAME:token` for each panel.
A token with a colon in it means that a comma is missing, so the server exits with 2. For real use,
make each token with `openssl rand -hex 16`. After the first start, set `DATA_THERE=1`, so that the
server refuses to start if its data is missing, and doesn't start with no locks. There's no
encryption, so keep it on a network that you trust.

The server remembers every point that it has started with, and exits with 2 if TOKENS lacks one. To
remove or rename points on purpose, take them out of TOKENS and list them, as in
`RETIRED=press/air,saw/motor`. They're then forgotten. It exits with 2 if it can't read that list, or
if a listed point is isolated, released or still in TOKENS. It ignores one that it doesn't know. A
start that's refused changes nothing.

Then try a whole job from another bash shell. The replies are on the right, with a slash between
their lines:

    say() { exec 3<>/dev/tcp/127.0.0.1/9000; printf '%s\n' "$@" >&3; timeout 1 cat <&3 | tail -n +2; exec 3>&-; }
    power() { say 'HELLO demo-power-token' "$*"; }
    air() { say 'HELLO demo-air-token-1' "$*"; }
    panel() { say 'HELLO demo-panel-token' "$*"; }

    # Ann isolates the press, and forgets a lock.
    power ISOLATE               # OK
    power LOCK red-1 ann        # OK
    air ISOLATE                 # OK
    air ENTER ann               # UNSAFE 1 / NEEDS-LOCK air

    # She hangs it, and is cleared to go in.
    air LOCK red-2 ann          # OK
    air ENTER ann               # OK
    air UNLOCK red-2 ann        # ERR still-inside
    panel ENERGIZE press air    # BLOCKED 2 / LOCK air red-2 ann / INSIDE ann
    panel WORKER ann            # OK 3 / IN press / HOLDS press power red-1 / HOLDS press air red-2

    # Her shift ends. She comes out, and then hands her locks over to Cy.
    air HANDOVER red-2 ann cy   # ERR still-inside
    power LEAVE ann             # OK
    power HANDOVER red-1 ann cy # OK
    air HANDOVER red-2 ann cy   # OK
    air UNLOCK red-2 ann        # ERR not-your-lock cy
    panel ENERGIZE press air    # BLOCKED 1 / LOCK air red-2 cy

    # He goes in, finishes the job, comes out and takes the locks off.
    air ENTER cy                # OK
    air LEAVE cy                # OK
    power UNLOCK red-1 cy       # OK
    air UNLOCK red-2 cy         # OK

    # The points come back in reverse order.
    panel ENERGIZE press power  # BLOCKED 1 / ISOLATED air
    panel ENERGIZE press air    # GRANTED press air
    air RESTORED                # OK
    panel ENERGIZE press power  # GRANTED press power
    power RESTORED              # OK
    panel STATUS press          # OK 2 / ENERGIZED air / ENERGIZED power

Before you rely on it, know that:
- **A journal that's cut short after a crash, as by a bad copy, can lose locks and who is
  inside.** The server starts without them, and may not even log it.
- **One token can take every connection,** and so shut out the other stations and panels.
- **A backlog on one machine holds up the others,** since requests are decided one at a time.
- **Swapping the data folder under a running server goes unnoticed for a moment, and can lose
  confirmed locks.** Stop the server first.
- **A token of over 250 bytes is accepted, but can never sign in,** since its `HELLO` is too long.

## The protocol
A message is one line of words, which ends in LF or CR LF and has at most 256 bytes. A name is 1 to
32 of `a`-`z`, `0`-`9` and `-`. Each message gets one reply, in order.

| From | Message | Reply |
|-|-|-|
| either, first | `HELLO token` | `OK station machine point` or `OK panel name` |
| a station | `ISOLATE` | `OK` |
| a station | `LOCK lock worker` | `OK`, even if that worker has already reported it |
| a station | `UNLOCK lock worker` | `OK`, unless that worker is inside and it's their last lock on the point |
| a station | `HANDOVER lock worker successor` | `OK`, unless that worker is inside and it would leave them no lock on the point |
| a station | `RESTORED` | `OK`, if its point is released |
| a station | `ENTER worker` | `OK`, if they have a lock on every point of its machine, even if they're already inside. Or `UNSAFE n`, and n lines: in order of name, `ENERGIZED point`, `RELEASED point` or else `NEEDS-LOCK point` for each point that lacks their lock |
| a station | `LEAVE worker` | `OK`, if they're inside its machine. Their locks stay on |
| a panel | `MACHINES` | `OK n`, and n lines of `MACHINE name` |
| a panel | `STATUS machine` | `OK n`, and n lines: in order of isolation, each `ISOLATED point` followed by its `LOCK point lock worker` lines, then each `ENERGIZED point`, and then each `INSIDE worker`, in the order that they went in |
| a panel | `ENERGIZE machine point` | `GRANTED machine point`. Or `BLOCKED n`, and n lines: the point's own locks, then each point that was isolated after it, with its locks, and then each `INSIDE worker` |
| a panel | `WORKER worker` | `OK n`, and n lines: for each machine in order of name, `IN machine` if they're inside it, and then `HOLDS machine point lock` for each of their locks there, in the order of `STATUS` |

`GRANTED` makes a point *released*. It keeps its place in the order, and still blocks the points
before it. Listings show it as `RELEASED point` in place of `ISOLATED point`. It may be live, so
`LOCK` gets `ERR released`, `ISOLATE` gets `ERR already-isolated`, and `UNLOCK` and `HANDOVER` get
`ERR no-such-lock`. Another `ENERGIZE` is judged afresh, and the point stays released either way.

A station sends `RESTORED` when energy is back at its point. The point is then energized and leaves
the order, even if others have been isolated since. It gets `ERR no-permission` if the point is
isolated and not released, and `ERR not-isolated` if it's energized.

**Only `OK` to `ENTER` clears a worker to go in.** An `OK` to `LOCK` doesn't, and nor does a
listing. They're then *inside* until any station of that machine sends `LEAVE`. That never expires,
and there's no override. Meanwhile they can swap a lock, by hanging the new one before removing the
old, and the server won't start if TOKENS has gained a point for that machine. A worker may be
inside several machines, and each is judged by itself.

`HANDOVER` makes `worker`'s lock the successor's, just as if they had placed it. It keeps its id and
its place in the listings, and works on a full point. The successor may be anyone, and still needs
their own `OK` to `ENTER`. Handing a lock to its own holder changes nothing. A repeat of a handover
that took effect gets `ERR not-your-lock HOLDER`, which says who has the lock now.

**An `ENERGIZE` or an `ENTER` is decided after every report that reached the server before it,** on
any connection, even a new one. That leaves out a report that's behind 256 unanswered lines, or whose
station has stopped reading replies. Where the server can't tell which came first, the report goes
first, or the `ENTER` gets `ERR try-later` and can be sent again. Other lines keep their order of
arrival wherever the server can tell it, but it can't while it's held up. So two stations' unanswered
`ISOLATE`s may be recorded in either order. **Wait for `OK` before you isolate the next point.**

Once the server has read a whole line from a station with a good token, it runs it in its turn, even
if the station has gone. But **only `OK` says that a report was recorded.** These can still be lost:
- A line that's cut off, or that hadn't reached the server when the station hung up. Closing with
  replies unread resets a connection, and the station's own system then drops what it hasn't sent.
- Lines that the server hadn't read because the station had stopped reading its replies.
- The lines of a connection that's turned away, as by a full server.
- Lines that are still waiting at a crash, or when a shutdown runs out of time.
- A report that's refused or can't be saved, if nobody is there to be told.

Any message may get `ERR` and one of these instead. Only after `unconfirmed`, or no reply, may
anything have changed.

| Kind | Errors |
|-|-|
| It doesn't parse | `empty-line`, `bad-character`, `unknown-command`, `wrong-role`, `missing-field FIELD`, `bad-field FIELD`, `extra-field`, `line-too-long` |
| It's refused | `already-isolated`, `not-isolated`, `released`, `no-permission`, `no-such-lock`, `not-your-lock HOLDER`, `too-many-locks`, `still-inside`, `not-inside`, `no-such-machine`, `no-such-point` |
| The server is full, or can't save it or give it a turn | `try-later`, `unconfirmed` |
| The connection is closing | `hello-expected`, `bad-token`, `timed-out`, `unfinished-line` |

If you don't know whether a message took effect, a panel can send it again, and so can a station,
**as long as it's still true.** The server takes the station's word, so **a station mustn't resend
an `ISOLATE` from before its last `RESTORED`,** or a live point would take locks. Nor may it resend
a `RESTORED` from before its last `ISOLATE`. And **a station mustn't resend a `LEAVE` from before
that worker's last `ENTER`,** at any station of the machine, or their locks could come off while
they're inside. Nor may it resend a `HANDOVER` once the lock has come back to that worker, or they
would lose it again. While the disk is failing, `STATUS` and `WORKER` leave out an `unconfirmed`
change, which may yet appear after a restart.

## What's proved
`stet prove --list-claims` lists the claims. They assume that the store, which is the library that
saves the data, works as its authors say.

Requests wait in one queue, and one task, the *desk*, decides them in turn. The rules say what it
decides, given what's saved by then. A bad disk can still turn a valid request away. A shutdown or a
lost connection can cut off a reply, and a shutdown can drop a line before it's run.

**The rules** (src/machine.stet, src/state.stet)
- A point gets permission exactly when it has no locks and is the last in its machine's order. That
  releases it, and changes nothing else.
- A point stays released, with no locks, until its own station sends `RESTORED`. That's accepted
  exactly when the point is released, and is the only way out of the order. The other points keep
  their order and their locks.
- A point can be isolated exactly when it's neither isolated nor released, and then goes to the end
  of the order. `LOCK`, `UNLOCK`, `HANDOVER`, `ENTER` and `LEAVE` leave the order alone.
- A lock is accepted exactly when its point is isolated and not released, no other worker has a lock
  with that id there, and the point has room or already has that lock. It's recorded on its
  station's point, and no lock appears that wasn't reported.
- A lock stays its holder's until its point's station sends `UNLOCK` or `HANDOVER` in their name.
  That `UNLOCK` takes it off, unless they're inside and it's their last lock on that point.
- A handover is accepted exactly when its holder could remove the lock, or is handing it to
  themselves. The lock is then the successor's alone, and every other keeps its holder. No handover
  takes a lock off, adds one or moves one in the listings.
- `ENTER` is accepted exactly when the worker has a lock on every point that TOKENS gives the
  machine, and `LEAVE` exactly when they're inside it. Nothing else puts a worker in or takes them
  out, and those who are inside keep the order that they went in.
- If everyone who is inside a machine has a lock on every one of its points, that's still so after
  any request. Those points are then all isolated, and none has permission.
- A request leaves every other machine alone, and a refused one changes nothing.

**Every change to the store,** including any that's added later (src/changes.stet)
- No change reorders a machine's points, or drops one that isn't released.
- None releases a point that has a lock, or that has a point after it in the order. None locks a
  released point, or makes it isolated again without its leaving the order.
- None takes two workers' locks off a machine, or lets two workers out of it. One that hands a lock
  over does nothing else to that machine's points or locks.
- None leaves a worker who is inside without a lock on a point where they had one.
- Only a station's report or a panel's `ENERGIZE` changes a machine.

These don't check who asked for the change. That's proved only for today's messages, by the rules
above.

**Lines and replies** (src/talk.stet, src/protocol.stet, src/inbox.stet, src/desk.stet,
src/replies.stet)
- After sign-in, a line is accepted exactly when it fits the grammar in src/grammar.stet. Any other
  changes nothing, and gets an `ERR` line for its first fault. The words after `ERR` are only tested,
  and so are lines that are too long or never end.
- After sign-in, a connection's nth reply is the answer to its nth line, and is never sent twice. If
  a shutdown answers a line early, it says `try-later`, or `unconfirmed` if the desk had started on
  it. The connection, the queue and the desk are each proved to do their part. That they work
  together is only tested.
- What's saved is just what the line says, for the station that signed in. The desk answers a station
  with `OK`, and a panel with `GRANTED`, exactly when the store has confirmed that change.
- A `BLOCKED` reply has a line for each lock on the point, each later point, each lock on those and
  each worker who is inside, and no others. src/wording.stet spells them out.
- An `UNSAFE` reply has a line for each point that lacks the worker's lock, with its state, in order
  of name, and no others.
- The listings for `STATUS` and `WORKER` are exact too, given the machines and the worker. That a
  panel is sent the one that it asked for, and the order of the machines, are only tested.
- A client is only signed in once the server library has accepted its token. A wrong token, or a
  line that isn't `HELLO`, gets only a fixed error.

**Whose turn it is** (src/inbox.stet, src/arrival.stet, src/roll.stet)

As the server reads an `ENERGIZE` or an `ENTER`, it makes a *roll call*. Each connection answers once
it has queued all that has reached it, and so does the listening socket, once nobody is waiting there.
- Every `ENERGIZE` and `ENTER` makes a call. It isn't decided until all who are on the roll have
  answered or been excused, and every report that another connection queued before it answered has
  been decided. The exception is that one `ENTER` only waits for another that's known to be earlier.
- A connection's requests are decided in the order that they were read. The oldest request in the
  queue goes first, unless it's an `ENERGIZE` or an `ENTER`.
- Only those two are ever turned away by the queue, and they're then told `try-later` and not run.
  The queue only holds requests back while a call is unanswered.

**That a connection only answers when it has really read everything is only tested,** and so is that
every connection is on the roll, that the right ones are excused, that a call always finishes, and
that a request is only turned away for good reason. So it's tested, and not proved, that nobody
overtakes a report that's still unread. test/order.py pauses the built server to try that.

**At startup** (src/main.stet, src/state.stet)
- One check finds any point in TOKENS that lacks the lock of a worker who is inside its machine. The
  server doesn't serve unless that finds none.
- Another finds any isolated or released point that has no station in TOKENS. That the server then
  stops is only tested.
- A third finds any remembered point that's in neither TOKENS nor RETIRED. The server doesn't serve
  unless that finds none.
- None of them raises a false alarm. That they're given the saved data, and the exit code and
  messages, are only tested. So is remembering the points, though it's proved that no request changes
  which are remembered.

## What's only tested
Besides the jobs named above:
- Reading RETIRED and TOKENS, and so which station a token stands for and which points a machine has. That no
  token is logged or saved.
- Which error a refused report gets, and the holder that it names.
- The `MACHINES` listing, the reply to `HELLO`, and the limit of 100 locks. That `LOCK` and `UNLOCK`
  keep a point's locks in the order that they were placed.
- That requests join the queue as soon as they arrive, and that replies are sent promptly. That a
  station's lines are still run once it has gone.
- That a line that's too long is skipped to its end and no further, and the error that a closing
  connection is sent.
- That what was confirmed survives a crash, a power failure or a shutdown, and that older data opens.
  That a crash during a handover leaves the lock on, as one worker's or the other's.

The tests compare the server with a plain model of two machines, also with lines piling up. Eight
short races, of one station against a panel or another station, are checked at every step under
every single fault that the simulator has for the network and the disk. A longer shift, of four
stations and two panels, is checked at every step too, but only under about a hundred of its ten
thousand single faults. Nobody goes in or hands a lock over during that shift.
`stet test src/service.tests --for 10m` tries more. slow/largest.sh tries the largest machine allowed.

Which worker is at a station is up to that station, as by reading a badge. The server can't check it.
