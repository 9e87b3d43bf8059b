# Lock Station Line Server

A TCP server for lockout stations and supervisors' panels. Stations report isolations and personal
locks. A panel gets permission to re-energize a point only when no lock remains on it, and every
point that was isolated after it is back. Everything is saved to disk before it's confirmed.

## Running it
Build it with `stet build`, and start it:

    export TOKENS=station/press/power:demo-power-token,station/press/air:demo-air-token-1,panel/sue:demo-panel-token
    tmp/main --listen 127.0.0.1:9000 --data data

TOKENS has a `station/MACHINE/POINT:token` for each point, and a `panel/NAME:token` for each panel.
For real use, make each token with `openssl rand -hex 16`. After the first start, set `DATA_THERE=1`,
so that the server refuses to start if its data is missing, and doesn't start with no locks. There's
no encryption, so keep it on a network that you trust.

Then try it from another bash shell:

    say() { exec 3<>/dev/tcp/127.0.0.1/9000; printf '%s\n' "$@" >&3; timeout 1 cat <&3; exec 3>&-; }
    say 'HELLO demo-power-token' 'ISOLATE' 'LOCK red-1 ann'
    say 'HELLO demo-air-token-1' 'ISOLATE'
    say 'HELLO demo-panel-token' 'ENERGIZE press power' 'ENERGIZE press air'

The last of those prints:

    OK panel sue
    BLOCKED 2
    LOCK power red-1 ann
    ISOLATED air
    GRANTED press air

## The protocol
A message is one line of words, which ends in LF or CR LF and has at most 256 bytes. A name is 1 to
32 of `a`-`z`, `0`-`9` and `-`. Each message gets one reply, in order.

| From | Message | Reply |
|-|-|-|
| either, first | `HELLO token` | `OK station machine point` or `OK panel name` |
| a station | `ISOLATE` | `OK` |
| a station | `LOCK lock worker` | `OK`, even if that worker has already reported it |
| a station | `UNLOCK lock worker` | `OK` |
| a panel | `MACHINES` | `OK n`, and n lines of `MACHINE name` |
| a panel | `STATUS machine` | `OK n`, and n lines: in order of isolation, each `ISOLATED point` followed by its `LOCK point lock worker` lines, and then each `ENERGIZED point` |
| a panel | `ENERGIZE machine point` | `GRANTED machine point`. Or `BLOCKED n`, and n lines: the point's own locks, and then each point that was isolated after it, with its locks |

**A worker is protected only once their `LOCK` has got `OK`.** Any message may get `ERR` and one of
these instead. Only after `unconfirmed`, or no reply, may anything have changed.

| Kind | Errors |
|-|-|
| It doesn't parse | `empty-line`, `bad-character`, `unknown-command`, `wrong-role`, `missing-field FIELD`, `bad-field FIELD`, `extra-field`, `line-too-long` |
| It's refused | `already-isolated`, `not-isolated`, `no-such-lock`, `not-your-lock HOLDER`, `too-many-locks`, `no-such-machine`, `no-such-point` |
| The server is full, or can't save it | `try-later`, `unconfirmed` |
| The connection is closing | `hello-expected`, `bad-token`, `timed-out`, `unfinished-line` |

If you don't know whether a message took effect, a station can send it again, **as long as it's still
true of the point**, and a panel can ask for the `STATUS`. While the disk is failing, `STATUS` leaves
out an `unconfirmed` change, which may yet appear after a restart.

## What's proved
`stet prove --list-claims` lists the claims. They assume that the store works as its authors say.

**The rules** (src/machine.stet, src/state.stet)
- A point is re-energized exactly when it has no locks and is the last of its machine's isolated
  points.
- A point can be isolated exactly when it isn't isolated already, and then goes to the end of the
  order. `LOCK` and `UNLOCK` leave the order alone.
- A lock is accepted exactly when its point is isolated, its id isn't another worker's there, and the
  point has room or already has that lock. It's recorded on its station's point, and no lock appears
  that wasn't reported.
- A lock stays until that station reports its removal with the name of the worker who placed it. Such
  a removal is always allowed, and takes the lock off.
- A request leaves every other machine alone, and a refused one changes nothing.

**Every change to the store,** including any that's added later (src/changes.stet)
- No change reorders a machine's points, drops one from under a later one, drops a point or a machine
  that has a lock, hands a lock over, or takes two workers' locks off a machine. The store isn't told
  who is asking, so that it's the right worker is proved only of `UNLOCK`. No code but a report or an
  `ENERGIZE` may make a change.

**Lines and replies** (src/talk.stet, src/protocol.stet, src/desk.stet, src/replies.stet)
- After sign-in, a line is accepted exactly when it fits the grammar in src/grammar.stet. Any other
  changes nothing, and gets an `ERR` line for its first fault. The words after `ERR` are only tested,
  and so are lines that are too long or never end.
- What's saved is just what the line says, for the station that signed in. The desk answers a station
  with `OK`, and a panel with `GRANTED`, exactly when the store has confirmed that change. A bad disk
  can still turn a valid request away, and a shutdown or a lost connection can cut off the answer.
- When an isolated point is refused, the refusal holds its locks and all the later points with theirs,
  and the `BLOCKED` reply has exactly a line for each, as src/wording.stet spells out.
- The lines of a `STATUS` are exact too, for the machine that it read. That it reads the right one is
  only tested.
- A client is only signed in once the library has accepted its token. A wrong token, or a line that
  isn't `HELLO`, gets only a fixed error.
- The check at startup finds an isolated point that has no station exactly when there is one. That the
  server then exits is only tested.

## What's only tested
Besides the jobs named above:
- Reading TOKENS, and so which station a token stands for. That no token is logged or saved.
- The `MACHINES` listing, the reply to `HELLO`, and the limit of 100 locks.
- That a request joins the desk's queue (src/inbox.stet) as soon as it arrives and comes out
  unchanged, and that each connection gets its own replies, in order. It's proved that the oldest
  request in the queue goes first.
- That what was confirmed survives a crash, a power failure or a shutdown.

The tests compare the server with a plain model of two machines, also with lines piling up. Four
short races, of one station against one panel, are checked at every step under every single fault
that the simulator has for the network and the disk. A longer shift, of four stations and two
panels, is checked at every step too, but only under a small sample of its faults.
`stet test src/talk.tests --for 10m` tries more. slow/largest.sh tries the largest machine allowed.

Which worker is at a station is up to that station, as by reading a badge. The server can't check it.
