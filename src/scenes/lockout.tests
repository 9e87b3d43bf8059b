// Points are isolated and locked, and come back in reverse order.
import server/scenarios { kill, power_loss }
import ./helpers {
  check_dialog, reconnect, report, restart_after, send, send_together, sign_in, with_server,
}

with scenarios

// ## Isolating and locking

test "a point can't be isolated twice, even across a power failure" {
  with_server(() => {
    sign_in(["air", "oil"])
    expect send("air", "ISOLATE") == "OK"
    expect send("air", "ISOLATE") == "ERR already-isolated"

    restart_after(power_loss, ["air", "oil"])
    expect send("air", "ISOLATE") == "ERR already-isolated"
    expect send("oil", "ISOLATE") == "OK"
  })
}

test "a lock outlasts its station's connection, and only its holder can remove it" {
  with_server(() => {
    sign_in(["air"])
    expect send("air", "LOCK red-1 ann") == "ERR not-isolated"
    expect send("air", "ISOLATE") == "OK"
    expect send("air", "LOCK red-1 ann") == "OK"

    reconnect(["air"])
    expect send("air", "UNLOCK red-1 bob") == "ERR not-your-lock ann"
    expect send("air", "UNLOCK red-1 ann now") == "ERR extra-field"
    expect send("air", "UNLOCK red-1 ann") == "OK"
    expect send("air", "UNLOCK red-1 ann") == "ERR no-such-lock"
  })
}

test "a panel sees each machine's isolation order, and whose locks remain" {
  with_server(() => {
    sign_in(["power", "air"])
    expect send("sue", "HELLO sue-secret-token") == "OK panel sue"
    report([
      ("power", "ISOLATE"),
      ("air", "ISOLATE"),
      ("power", "LOCK red-1 ann"),
      ("power", "LOCK green-1 cy"),
      ("power", "LOCK blue-1 bob"),
      ("power", "UNLOCK red-1 ann"),
    ])

    expect send("sue", "MACHINES") == "OK 2 / MACHINE press / MACHINE saw"
    expect send("sue", "STATUS press")
      == "OK 5 / ISOLATED power / LOCK power green-1 cy / LOCK power blue-1 bob / ISOLATED air"
        + " / ENERGIZED oil"
    expect send("sue", "STATUS saw") == "OK 1 / ENERGIZED motor"
    expect send("sue", "STATUS drill") == "ERR no-such-machine"
  })
}

// ## Permission

test "points come back in reverse order, and the panel is told what's blocking each" {
  with_server(() => {
    sign_in(["power", "air", "oil", "motor", "sue"])
    report([
      ("power", "ISOLATE"),
      ("air", "ISOLATE"),
      ("oil", "ISOLATE"),
      ("motor", "ISOLATE"),
      ("motor", "LOCK red-3 ann"),
      ("power", "LOCK red-1 ann"),
      ("oil", "LOCK red-2 ann"),
      ("oil", "LOCK blue-1 bob"),
    ])

    expect send("sue", "ENERGIZE press power")
      == "BLOCKED 5 / LOCK power red-1 ann / ISOLATED air / ISOLATED oil / LOCK oil red-2 ann"
        + " / LOCK oil blue-1 bob"

    report([("oil", "UNLOCK red-2 ann")])
    expect send("sue", "ENERGIZE press oil") == "BLOCKED 1 / LOCK oil blue-1 bob"
    report([("oil", "UNLOCK blue-1 bob")])
    expect send("sue", "ENERGIZE press air") == "BLOCKED 1 / ISOLATED oil"
    expect send("sue", "ENERGIZE press oil") == "GRANTED press oil"
    expect send("sue", "ENERGIZE press air") == "BLOCKED 1 / RELEASED oil"
    report([("oil", "RESTORED")])
    expect send("sue", "ENERGIZE press air") == "GRANTED press air"
    report([("air", "RESTORED")])
    expect send("sue", "ENERGIZE press power") == "BLOCKED 1 / LOCK power red-1 ann"
    report([("power", "UNLOCK red-1 ann")])
    expect send("sue", "ENERGIZE press power") == "GRANTED press power"
    expect send("sue", "STATUS saw") == "OK 2 / ISOLATED motor / LOCK motor red-3 ann"
  })
}

test "there's no permission for a point that's unknown or isn't isolated" {
  with_server(() => {
    sign_in(["sue"])
    expect send("sue", "ENERGIZE drill air") == "ERR no-such-machine"
    expect send("sue", "ENERGIZE press motor") == "ERR no-such-point"
    expect send("sue", "ENERGIZE press air") == "ERR not-isolated"
  })
}

test "an isolation that's sent again after permission doesn't let a lock onto a live point" {
  with_server(() => {
    sign_in(["power", "air", "sue"])
    report([("power", "ISOLATE"), ("air", "ISOLATE")])
    expect send("sue", "ENERGIZE press air") == "GRANTED press air"
    expect send("air", "ISOLATE\nLOCK red ann") == "ERR already-isolated / ERR released"
  })
}

test "a permission that was lost is given again, and the point before it goes on waiting" {
  with_server(() => {
    sign_in(["power", "air", "sue"])
    report([("power", "ISOLATE"), ("air", "ISOLATE")])
    _ = send("sue", "ENERGIZE press air")

    reconnect(["sue"])
    replies = [send("sue", "ENERGIZE press air"), send("sue", "ENERGIZE press power")]
    expect replies == ["GRANTED press air", "BLOCKED 1 / RELEASED air"]
  })
}

test "a point is back only when its station says so, even across a crash" {
  with_server(() => {
    clients: List<Text> = ["power", "air", "oil", "sue"]
    sign_in(clients)
    check_dialog([
      ("power", "ISOLATE", "OK"),
      ("air", "ISOLATE", "OK"),
      ("sue", "ENERGIZE press air", "GRANTED press air"),
      ("air", "ISOLATE", "ERR already-isolated"),
      ("air", "LOCK red ann", "ERR released"),
      ("air", "UNLOCK red ann", "ERR no-such-lock"),
      ("sue", "ENERGIZE press power", "BLOCKED 1 / RELEASED air"),
      ("sue", "ENERGIZE press air", "GRANTED press air"),
    ])

    restart_after(kill, clients)
    check_dialog([
      ("sue", "STATUS press", "OK 3 / ISOLATED power / RELEASED air / ENERGIZED oil"),
      ("power", "RESTORED", "ERR no-permission"),
      ("oil", "RESTORED", "ERR not-isolated"),
      ("air", "RESTORED now", "ERR extra-field"),
      ("sue", "RESTORED", "ERR wrong-role"),
      ("sue", "STATUS press", "OK 3 / ISOLATED power / RELEASED air / ENERGIZED oil"),
      ("oil", "ISOLATE", "OK"),
      ("oil", "LOCK blue bob", "OK"),
      ("sue", "ENERGIZE press air", "BLOCKED 2 / ISOLATED oil / LOCK oil blue bob"),
      (
        "sue",
        "ENERGIZE press power",
        "BLOCKED 3 / RELEASED air / ISOLATED oil / LOCK oil blue bob",
      ),
      ("air", "RESTORED", "OK"),
      ("air", "RESTORED", "ERR not-isolated"),
    ])

    restart_after(kill, clients)
    check_dialog([
      (
        "sue",
        "STATUS press",
        "OK 4 / ISOLATED power / ISOLATED oil / LOCK oil blue bob / ENERGIZED air",
      ),
      ("sue", "ENERGIZE press air", "ERR not-isolated"),
      ("oil", "UNLOCK blue bob", "OK"),
      ("sue", "ENERGIZE press oil", "GRANTED press oil"),
      ("sue", "ENERGIZE press power", "BLOCKED 1 / RELEASED oil"),
      ("oil", "RESTORED", "OK"),
      ("sue", "ENERGIZE press power", "GRANTED press power"),
      (
        "power",
        "LOCK red ann\nRESTORED\nISOLATE\nLOCK red ann\nLOCK red bob",
        "ERR released / OK / OK / OK / ERR not-your-lock ann",
      ),
      (
        "sue",
        "STATUS press",
        "OK 4 / ISOLATED power / LOCK power red ann / ENERGIZED air / ENERGIZED oil",
      ),
    ])
  })
}

test "two points can be released at once, and each waits for its own station" {
  with_server(() => {
    sign_in(["power", "air", "oil", "sue"])
    report([("power", "ISOLATE"), ("air", "ISOLATE")])
    check_dialog([
      ("sue", "ENERGIZE press air", "GRANTED press air"),
      ("oil", "ISOLATE", "OK"),
      ("sue", "ENERGIZE press oil", "GRANTED press oil"),
      ("sue", "ENERGIZE press air", "BLOCKED 1 / RELEASED oil"),
      ("sue", "ENERGIZE press power", "BLOCKED 2 / RELEASED air / RELEASED oil"),
      ("oil", "RESTORED", "OK"),
      ("sue", "ENERGIZE press power", "BLOCKED 1 / RELEASED air"),
      ("sue", "ENERGIZE press air", "GRANTED press air"),
    ])
  })
}

test "a point that's isolated again goes to the end of the order" {
  with_server(() => {
    sign_in(["air", "oil", "power", "sue"])
    report([("power", "ISOLATE"), ("air", "ISOLATE")])
    expect send("sue", "ENERGIZE press air") == "GRANTED press air"
    report([("air", "RESTORED"), ("oil", "ISOLATE"), ("air", "ISOLATE")])
    expect send("sue", "ENERGIZE press power") == "BLOCKED 2 / ISOLATED oil / ISOLATED air"
  })
}

// ## Races

test "when two workers report the same lock at once, it belongs to just one" {
  with_server(() => {
    sign_in(["air"])
    expect send("spare", "HELLO air-secret-token") == "OK station press air"
    expect send("air", "ISOLATE") == "OK"

    replies =
      simulate(only: [], () => send_together([("air", "LOCK 1 ann"), ("spare", "LOCK 1 bob")]))
    expect replies == ["OK", "ERR not-your-lock ann"] or replies == ["ERR not-your-lock bob", "OK"]
  })
}

test "when a lock and a request for permission race, only one of them succeeds" {
  with_server(() => {
    sign_in(["air", "sue"])
    report([("air", "ISOLATE")])
    replies = simulate(only: [], () => send_together([
      ("air", "LOCK 1 ann"),
      ("sue", "ENERGIZE press air"),
    ]))
    expect replies == ["OK", "BLOCKED 1 / LOCK air 1 ann"]
      or replies == ["ERR released", "GRANTED press air"]
  })
}
