# Lock Station Line Server

This TCP server keeps a machine from being re-energized while someone is working on it. Before
maintenance, a crew isolates each *point* where energy enters the machine, and every worker hangs a
personal lock on it. A *station* at each point reports those steps to the server. Afterward, a
supervisor's *panel* asks the server for permission to re-energize each point.

The server gives permission only when no lock remains on the point, and every point that was
isolated after it is back. A point is back only when its station says so. A worker is cleared to go
into a machine only with a lock on every one of its points, and keeps one on each until they're out.
A lock can be handed to the next shift without coming off. Everything is saved to disk before it's
confirmed.

## Running a job
Build the server, and start it for a press that has two points and one panel:

    stet build
    export TOKENS=station/press/power:demo-power-token,station/press/air:demo-air-token-1,panel/sue:demo-panel-token
    tmp/main --listen 127.0.0.1:9000 --data data

Then paste this whole job into another bash shell. The replies are on the right, with a slash
between their lines:

    say() { exec 3<>/dev/tcp/127.0.0.1/9000; printf '%s\n' "$@" >&3; timeout 1 cat <&3 | tail -n +2; exec 3>&-; }
    power() { say 'HELLO demo-power-token' "$*"; }
    air() { say 'HELLO demo-air-token-1' "$*"; }
    panel() { say 'HELLO demo-panel-token' "$*"; }

    # Ann isolates the press, and forgets a lock.
    power ISOLATE               # OK
    power LOCK red-1 ann        # OK
    air ISOLATE                 # OK
    air ENTER ann               # UNSAFE 1 / NEEDS-LOCK air

    # She hangs it, and is cleared to go in.
    air LOCK red-2 ann          # OK
    air ENTER ann               # OK
    air UNLOCK red-2 ann        # ERR still-inside
    panel ENERGIZE press air    # BLOCKED 2 / LOCK air red-2 ann / INSIDE ann
    panel WORKER ann            # OK 3 / IN press / HOLDS press power red-1 / HOLDS press air red-2

    # Her shift ends. She comes out, and then hands her locks over to Cy.
    air HANDOVER red-2 ann cy   # ERR still-inside
    power LEAVE ann             # OK
    power HANDOVER red-1 ann cy # OK
    air HANDOVER red-2 ann cy   # OK
    air UNLOCK red-2 ann        # ERR not-your-lock cy
    panel ENERGIZE press air    # BLOCKED 1 / LOCK air red-2 cy

    # He goes in, finishes the job, comes out and takes the locks off.
    air ENTER cy                # OK
    air LEAVE cy                # OK
    power UNLOCK red-1 cy       # OK
    air UNLOCK red-2 cy         # OK

    # The points come back in reverse order.
    panel ENERGIZE press power  # BLOCKED 1 / ISOLATED air
    panel ENERGIZE press air    # GRANTED press air
    air RESTORED                # OK
    panel ENERGIZE press power  # GRANTED press power
    power RESTORED              # OK
    panel STATUS press          # OK 2 / ENERGIZED air / ENERGIZED power

## Settings
TOKENS has a `station/MACHINE/POINT:token` for each point, and a `panel/NAME:token` for each panel.
A token with a colon in it means that a comma is missing, so the server exits with 2. For real use,
make each token with `openssl rand -hex 16`. After the first start, set `DATA_THERE=1`, so that the
server refuses to start if its data is missing, and doesn't start with no locks.

The server remembers every point that it has started with, and exits with 2 if TOKENS lacks one. To
remove or rename points on purpose, take them out of TOKENS and list them, as in
`RETIRED=press/air,saw/motor`. They're then forgotten. It exits with 2 if it can't read that list, or
if a listed point is isolated, released or still in TOKENS. It ignores one that it doesn't know. A
start that's refused changes nothing.

## Before you rely on it
- **There's no encryption,** so keep the server on a network that you trust.
- **The server can't check which worker is at a station.** That's up to the station, as by reading a
  badge.
- **A worker is protected only from the points that they have locked.** Only `ENTER` checks that
  they have locked every one.
- **A journal that's cut short after a crash, as by a bad copy, can lose locks and who is
  inside.** The server starts without them, and may not even log it.
- **One token can take every connection,** and so shut out the other stations and panels.
- **A backlog on one machine holds up the others,** since requests are decided one at a time.
- **Swapping the data folder under a running server goes unnoticed for a moment, and can lose
  confirmed locks.** Stop the server first.
- **A token of over 250 bytes is accepted, but can never sign in,** since its `HELLO` is too long.

## The protocol
A message is one line of words, which ends in LF or CR LF and has at most 256 bytes. A name is 1 to
32 of `a`-`z`, `0`-`9` and `-`. Each message gets one reply, in order.

| From | Message | Reply |
|-|-|-|
| either, first | `HELLO token` | `OK station machine point` or `OK panel name` |
| a station | `ISOLATE` | `OK` |
| a station | `LOCK lock worker` | `OK`, even if that worker has already reported it |
| a station | `UNLOCK lock worker` | `OK`, unless that worker is inside and it's their last lock on the point |
| a station | `HANDOVER lock worker successor` | `OK`, unless that worker is inside and it would leave them no lock on the point |
| a station | `RESTORED` | `OK`, if its point is released |
| a station | `ENTER worker` | `OK`, if they have a lock on every point of its machine, even if they're already inside. Or `UNSAFE n`, and n lines: in order of name, `ENERGIZED point`, `RELEASED point` or else `NEEDS-LOCK point` for each point that lacks their lock |
| a station | `LEAVE worker` | `OK`, if they're inside its machine. Their locks stay on |
| a panel | `MACHINES` | `OK n`, and n lines of `MACHINE name` |
| a panel | `STATUS machine` | `OK n`, and n lines: in order of isolation, each `ISOLATED point` followed by its `LOCK point lock worker` lines, then each `ENERGIZED point`, and then each `INSIDE worker`, in the order that they went in |
| a panel | `ENERGIZE machine point` | `GRANTED machine point`. Or `BLOCKED n`, and n lines: the point's own locks, then each point that was isolated after it, with its locks, and then each `INSIDE worker` |
| a panel | `WORKER worker` | `OK n`, and n lines: for each machine in order of name, `IN machine` if they're inside it, and then `HOLDS machine point lock` for each of their locks there, in the order of `STATUS` |

`GRANTED` makes a point *released*. It keeps its place in the order, and still blocks the points
before it. Listings show it as `RELEASED point` in place of `ISOLATED point`. It may be live, so
`LOCK` gets `ERR released`, `ISOLATE` gets `ERR already-isolated`, and `UNLOCK` and `HANDOVER` get
`ERR no-such-lock`. Another `ENERGIZE` is judged afresh, and the point stays released either way.

A station sends `RESTORED` when energy is back at its point. The point is then energized and leaves
the order, even if others have been isolated since. It gets `ERR no-permission` if the point is
isolated and not released, and `ERR not-isolated` if it's energized.

**Only `OK` to `ENTER` clears a worker to go in.** An `OK` to `LOCK` doesn't, and nor does a
listing. They're then *inside* until any station of that machine sends `LEAVE`. That never expires,
and there's no override. Meanwhile they can swap a lock, by hanging the new one before removing the
old, and the server won't start if TOKENS has gained a point for that machine. A worker may be
inside several machines, and each is judged by itself.

`HANDOVER` makes `worker`'s lock the successor's, just as if they had placed it. It keeps its id and
its place in the listings, and works on a full point. The successor may be anyone, and still needs
their own `OK` to `ENTER`. Handing a lock to its own holder changes nothing. A repeat of a handover
that took effect gets `ERR not-your-lock HOLDER`, which says who has the lock now.

**An `ENERGIZE` or an `ENTER` is decided after every report that reached the server before it,** on
any connection, even a new one. That leaves out a report that's behind 256 unanswered lines, or whose
station has stopped reading replies. Where the server can't tell which came first, the report goes
first, or the `ENTER` gets `ERR try-later` and can be sent again. Other lines keep their order of
arrival wherever the server can tell it, but it can't while it's held up. So two stations' unanswered
`ISOLATE`s may be recorded in either order. **Wait for `OK` before you isolate the next point.**

Once the server has read a whole line from a station with a good token, it runs it in its turn, even
if the station has gone. But **only `OK` says that a report was recorded.** These can still be lost:
- A line that's cut off, or that hadn't reached the server when the station hung up. Closing with
  replies unread resets a connection, and the station's own system then drops what it hasn't sent.
- Lines that the server hadn't read because the station had stopped reading its replies.
- The lines of a connection that's turned away, as by a full server.
- Lines that are still waiting at a crash, or when a shutdown runs out of time.
- A report that's refused or can't be saved, if nobody is there to be told.

Any message may get `ERR` and one of these instead. Only after `unconfirmed`, or no reply, may
anything have changed.

| Kind | Errors |
|-|-|
| It doesn't parse | `empty-line`, `bad-character`, `unknown-command`, `wrong-role`, `missing-field FIELD`, `bad-field FIELD`, `extra-field`, `line-too-long` |
| It's refused | `already-isolated`, `not-isolated`, `released`, `no-permission`, `no-such-lock`, `not-your-lock HOLDER`, `too-many-locks`, `still-inside`, `not-inside`, `no-such-machine`, `no-such-point` |
| The server is full, or can't save it or give it a turn | `try-later`, `unconfirmed` |
| The connection is closing | `hello-expected`, `bad-token`, `timed-out`, `unfinished-line` |

If you don't know whether a message took effect, a panel can send it again, and so can a station,
**as long as it's still true.** The server takes the station's word, so **a station mustn't resend
an `ISOLATE` from before its last `RESTORED`,** or a live point would take locks. Nor may it resend
a `RESTORED` from before its last `ISOLATE`. And **a station mustn't resend a `LEAVE` from before
that worker's last `ENTER`,** at any station of the machine, or their locks could come off while
they're inside. Nor may it resend a `HANDOVER` once the lock has come back to that worker, or they
would lose it again. While the disk is failing, `STATUS` and `WORKER` leave out an `unconfirmed`
change, which may yet appear after a restart.

## What's proved
`stet prove` proves these for every input, assuming that the library which saves the data works as
its authors say. `stet prove --list-claims` lists the exact claims. The first five are about how a
request is decided, given what's saved by then. A bad disk or a shutdown can still turn one away.
- A point gets permission exactly when it has no locks and is the last in its machine's order.
- A point can't be isolated again until its station has reported it back, and it takes no lock while
  it's released.
- A lock stays on, and stays its holder's, until its point's station removes it or hands it over in
  their name. A handover never takes it off.
- A worker is cleared to go in exactly when they have a lock on every point that TOKENS gives the
  machine. No request takes their last lock off a point until they're reported out.
- A refused request changes nothing, and no request changes another machine.
- After sign-in, a line that isn't in the protocol's grammar changes nothing, and gets an `ERR`.
- The server only makes the reply `OK` to a report, or `GRANTED`, once that change is saved.
- `BLOCKED` lists exactly what's blocking, and `UNSAFE` exactly the points that lack the lock.

## What's only tested
- A reply reaches the line that it's for. Each step on the way is proved, but not the whole trip.
- No `ENERGIZE` or `ENTER` overtakes a report that came first, and neither waits forever. The choice
  among the requests that have been read is proved, but not that every earlier one has been read.
- What was confirmed survives a crash, a power failure or a shutdown, and older data opens.
- TOKENS and RETIRED are read correctly, points are remembered, and a bad start is refused. The
  searches for a point that was dropped or wrongly added are proved, but not the data they're given.
- A token signs in the right client, and is never logged or saved.
- Each error has the right words, and a panel gets the listing that it asked for, in the right order.
- The limits and timeouts hold, lines that are too long or cut off aren't run, and a station's whole
  lines are run even after it has gone.

`stet test --thorough --scripts` runs the tests. They compare the server with a plain model of two
machines, and pause the built server while lines arrive. Eight short races are checked under every
single fault that the simulator has for the network and the disk. A longer shift, in which nobody
goes in or hands a lock over, gets only about a hundred of its ten thousand faults.
`stet test src/service.tests --for 10m` tries more, and slow/largest.sh tries the largest machine.
