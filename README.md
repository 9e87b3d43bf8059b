# Lock Station Line Server

A TCP server for lockout stations and supervisors' panels. Stations report isolations and personal
locks. A panel gets permission to re-energize a point only when no lock remains on it, and every
point that was isolated after it is back. Everything is saved to disk before it's confirmed.

## Running it
Build it with `stet build`, and start it:

    export TOKENS=station/press/power:demo-power-token,station/press/air:demo-air-token-1,panel/sue:demo-panel-token
    tmp/main --listen 127.0.0.1:9000 --data data

TOKENS has a `station/MACHINE/POINT:token` for each point, and a `panel/NAME:token` for each panel.
For real use, make each token with `openssl rand -hex 16`. After the first start, set `DATA_THERE=1`,
so that the server refuses to start if its data is missing, and doesn't start with no locks. There's
no encryption, so keep it on a network that you trust.

Then try it from another bash shell:

    say() { exec 3<>/dev/tcp/127.0.0.1/9000; printf '%s\n' "$@" >&3; timeout 1 cat <&3; exec 3>&-; }
    say 'HELLO demo-power-token' 'ISOLATE' 'LOCK red-1 ann'
    say 'HELLO demo-air-token-1' 'ISOLATE'
    say 'HELLO demo-panel-token' 'ENERGIZE press power' 'ENERGIZE press air'

The last of those prints:

    OK panel sue
    BLOCKED 2
    LOCK power red-1 ann
    ISOLATED air
    GRANTED press air

## The protocol
A message is one line of words, which ends in LF or CR LF and has at most 256 bytes. A name is 1 to
32 of `a`-`z`, `0`-`9` and `-`. Each message gets one reply, in order.

| From | Message | Reply |
|-|-|-|
| either, first | `HELLO token` | `OK station machine point` or `OK panel name` |
| a station | `ISOLATE` | `OK` |
| a station | `LOCK lock worker` | `OK`, even if that worker has already reported it |
| a station | `UNLOCK lock worker` | `OK` |
| a panel | `MACHINES` | `OK n`, and n lines of `MACHINE name` |
| a panel | `STATUS machine` | `OK n`, and n lines: in order of isolation, each `ISOLATED point` followed by its `LOCK point lock worker` lines, and then each `ENERGIZED point` |
| a panel | `ENERGIZE machine point` | `GRANTED machine point`. Or `BLOCKED n`, and n lines: the point's own locks, and then each point that was isolated after it, with its locks |

**A worker is protected only once their `LOCK` has got `OK`.** Any message may get `ERR` and one of
these instead. Only after `unconfirmed`, or no reply, may anything have changed.

| Kind | Errors |
|-|-|
| It doesn't parse | `empty-line`, `bad-character`, `unknown-command`, `wrong-role`, `missing-field FIELD`, `bad-field FIELD`, `extra-field`, `line-too-long` |
| It's refused | `already-isolated`, `not-isolated`, `no-such-lock`, `not-your-lock HOLDER`, `too-many-locks`, `no-such-machine`, `no-such-point` |
| The server is full, or can't save it | `try-later`, `unconfirmed` |
| The connection is closing | `hello-expected`, `bad-token`, `timed-out`, `unfinished-line` |

If you don't know whether a message took effect, a station can send it again, and a panel can ask for
the `STATUS`.

## What's proved
These are about the rules in src/machine.stet and the saved state in src/state.stet.
- A point is re-energized exactly when it has no locks and is the last of its machine's isolated
  points. Points join and leave that order only at its end.
- When an isolated point is refused, the refusal holds its locks and all the later points.
- A lock that's accepted is recorded on its station's point. It stays there until that station
  reports its removal with the name of the worker who placed it, and such a removal is always allowed.
- A point can be isolated exactly when it isn't isolated already.
- A refused request leaves its machine as it was.

The rest is only tested. That includes sign-in, parsing and its errors, that each message reaches the
right rule, the text of replies, the order of requests, and that what was confirmed survives a crash.
The tests compare the server with a plain model, and check the order at every step while scripted
stations and panels talk at once. slow/largest.sh tries the largest machine allowed.

Which worker is at a station is up to that station, as by reading a badge. The server can't check it.
