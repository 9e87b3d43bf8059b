// Whose turn it is, when lines from several connections are waiting.
import sim
import server/scenarios { set_disk_fault, wait }
import ./helpers { hear, report, send, send_ahead, send_together, sign_in, with_server }

with scenarios

// ## Lines that wait for the disk

test "a request for permission doesn't overtake a lock that's waiting for a slow disk" {
  with_server(() => {
    sign_in(["air", "motor", "sue"])
    report([("air", "ISOLATE")])
    set_disk_fault(:slow(2s))
    lines = [("motor", "ISOLATE"), ("air", "LOCK 1 ann"), ("sue", "ENERGIZE press air")]
    replies = simulate(only: [], () => send_together(lines, gap: 500ms))
    expect replies == ["OK", "OK", "BLOCKED 1 / LOCK air 1 ann"]
  })
}

test "a request for permission doesn't overtake a lock that came behind another report" {
  with_server(() => {
    sign_in(["air", "sue"])
    report([("air", "ISOLATE"), ("air", "LOCK red ann")])
    set_disk_fault(:slow(1s))
    send_ahead("air", ["UNLOCK red ann", "LOCK blue bob"])
    expect send("sue", "ENERGIZE press air") == "BLOCKED 1 / LOCK air blue bob"
    expect hear("air", 2) == "OK / OK"
  })
}

test "an old connection's removal doesn't take off a lock that was reported after it" {
  with_server(() => {
    sign_in(["air", "sue"])
    expect send("spare", "HELLO air-secret-token") == "OK station press air"
    report([("air", "ISOLATE"), ("air", "LOCK red ann"), ("air", "LOCK blue bob")])
    set_disk_fault(:slow(1s))
    send_ahead("air", ["UNLOCK blue bob", "UNLOCK red ann"])
    expect send("spare", "LOCK red ann") == "OK"
    expect hear("air", 2) == "OK / OK"
    expect send("sue", "ENERGIZE press air") == "BLOCKED 1 / LOCK air red ann"
  })
}

test "a request for permission doesn't get between reports that arrived together" {
  with_server(() => {
    sign_in(["air", "sue"])
    report([("air", "ISOLATE"), ("air", "LOCK red ann")])
    swap = "UNLOCK red ann\n{"UNLOCK red bob\n".repeat(20)}LOCK blue bob"
    lines = [("air", swap[..]), ("sue", "ENERGIZE press air")]
    reply = simulate(only: [], () => send_together(lines))[1]
    expect reply == "BLOCKED 1 / LOCK air red ann" or reply == "BLOCKED 1 / LOCK air blue bob"
  })
}

test "256 unanswered reports keep their place, and any more are run once there's room" {
  with_server(() => {
    sign_in(["air", "sue"])
    set_disk_fault(:slow(1s))
    ahead = ["ISOLATE"] + List.filled(254, Text("UNLOCK 1 ann")) + ["LOCK 1 ann"]
    send_ahead("air", ahead + ["LOCK 2 bob"])
    expect send("sue", "ENERGIZE press air") == "BLOCKED 1 / LOCK air 1 ann"
    expect hear("air", 257) == "OK / {"ERR no-such-lock / ".repeat(254)}OK / OK"
  })
}

// ## Lines that arrive while the server is held up
// test/order.py does the same to the built server.

// What a station's report comes behind, in the same write.
table Filler  | line: Str        | count: Size {
  nothing     | ""               | 0
  blank_lines | ""               | 200
  reports     | "UNLOCK none cy" | 3
  entry       | "ENTER dee"      | 1
}

data Burst { is_on_new_connection: Bool, filler: Filler }
type Bursts = List<Burst> where 1 <= it.size <= 3

// Pauses the server, and sends each burst on a connection of its own, with `last_line` at its end.
// Then `client` sends its line. Returns the reply to that.
fn ask_behind(bursts: [Burst], last_line: fn(Int) -> Text, client: Str, line: Str) -> Text {
  hello = "HELLO motor-secret-token"
  for n, burst in bursts {
    if not burst.is_on_new_connection { expect send("motor-{n}", hello).starts_with("OK ") }
  }

  // Or a simulated accept could start late, and time out without having looked. A real one looks.
  sim.set_max_delay(0ms)
  simulate(only: [], () => {
    scenarios.main_host().pause(1s)
    for n, burst in bursts {
      lines = List.filled(burst.filler.count, Text(burst.filler.line)) + [last_line(n)]
      send_ahead(
        "motor-{n}",
        if burst.is_on_new_connection { [Text(hello)] + lines } else { lines },
      )
    }

    send(client, line)
  })
}

test "a panel is told of every lock that came before its request" (bursts: Bursts) {
  with_server(() => {
    sign_in(["motor", "sue"])
    report([("motor", "ISOLATE")])
    reply = ask_behind(bursts, n => "LOCK {n} ann", "sue", "ENERGIZE saw motor")
    expect reply.split_text(" / ").map(it => Text(it)).sorted()
      == ["BLOCKED {bursts.size}"] + List.filled_by(bursts.size, n => "LOCK motor {n} ann")
  })
}

test "no LEAVE that came before a worker's ENTER takes them out" (bursts: Bursts) {
  with_server(() => {
    sign_in(["motor"])
    report([("motor", "ISOLATE"), ("motor", "LOCK 1 ann"), ("motor", "ENTER ann")])
    expect ask_behind(bursts, _ => "LEAVE ann", "motor", "ENTER ann") == "OK"
    wait(5s)
    expect send("motor", "UNLOCK 1 ann") == "ERR still-inside"
  })
}

// Each is read before the server can tell whether the other station's LEAVE came first.
test "of two ENTERs that each have a LEAVE behind them, one is turned away and changes nothing" {
  with_server(() => {
    sign_in(["motor", "sue"])
    expect send("spare", "HELLO motor-secret-token") == "OK station saw motor"
    report([("motor", "ISOLATE"), ("motor", "LOCK 1 ann"), ("motor", "LOCK 2 bob")])
    replies = simulate(only: [], () => {
      scenarios.main_host().pause(1s)
      send_ahead("motor", ["ENTER ann", "LEAVE bob"])
      send_ahead("spare", ["ENTER bob", "LEAVE ann"])
      [hear("motor", 2), hear("spare", 2)]
    })

    (cleared, turned_away) = ("OK / ERR not-inside", "ERR try-later / ERR not-inside")
    expect replies == [cleared, turned_away] or replies == [turned_away, cleared]
    inside = if replies[0] == cleared { "ann" } else { "bob" }
    expect send("sue", "STATUS saw")
      == "OK 4 / ISOLATED motor / LOCK motor 1 ann / LOCK motor 2 bob / INSIDE {inside}"
  })
}

test "a LEAVE that a station sent behind its own ENTER still comes after it" {
  with_server(() => {
    sign_in(["motor", "sue"])
    report([("motor", "ISOLATE"), ("motor", "LOCK 1 ann")])
    scenarios.main_host().pause(1s)
    send_ahead("motor", ["ENTER ann", "LEAVE ann", "UNLOCK 1 ann"])
    expect send("sue", "ENERGIZE saw motor") == "GRANTED saw motor"
    expect hear("motor", 3) == "OK / OK / OK"
  })
}

// The simulated network holds 64 KB of replies.
test "a station that has stopped reading doesn't hold up a panel" {
  with_server(() => {
    sign_in(["air", "motor", "sue"])
    report([("air", "ISOLATE")])
    scenarios.main_host().pause(1s)
    send_ahead("motor", List.filled(10_000, Text("")))
    wait(5s)
    expect send("sue", "ENERGIZE press air") == "GRANTED press air"
    expect hear("motor", 10_000) == List.filled(10_000, Text("ERR empty-line")).join(" / ")
  })
}

// The server runs out of room for its replies when it has read the LOCK, but hasn't got to it.
test "a line that was read is run, though its station stops reading and then goes or times out" {
  hangs_up = each(true, false)
  with_server(() => {
    sign_in(["air", "sue"])
    report([("air", "ISOLATE")])
    scenarios.main_host().pause(1s)
    send_ahead("air", List.filled(5000, Text("")) + ["x".repeat(300), "LOCK red ann"])
    wait(2s)
    expect send("sue", "WORKER ann") == "OK 0"

    if hangs_up { scenarios.close("air") }
    wait(if hangs_up { 1s } else { 2m })
    expect send("sue", "ENERGIZE press air") == "BLOCKED 1 / LOCK air red ann"
  })
}
