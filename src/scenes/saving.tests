// What's confirmed and what's kept, when the disk fails or the server stops.
import tasks
import server/scenarios { send_sigterm, set_disk_fault, start, wait }
import ./helpers {
  check_kept_once_confirmed, hear, report, restart_with, send, send_ahead, send_together, sign_in,
  tokens, with_server,
}

with scenarios

// ## A bad disk

test "a report that can't be saved isn't confirmed, and can be sent again" {
  with_server(() => {
    sign_in(["air"])
    expect send("air", "ISOLATE") == "OK"
    set_disk_fault(:full)
    expect send("air", "LOCK red-1 ann") == "ERR try-later"

    set_disk_fault(:ok)
    expect send("air", "UNLOCK red-1 ann") == "ERR no-such-lock"
    expect send("air", "LOCK red-1 ann") == "OK"
  })
}

test "a refusal writes nothing, so a panel is told what's blocking even on a full disk" {
  with_server(() => {
    sign_in(["air", "sue"])
    report([("air", "ISOLATE"), ("air", "LOCK red-1 ann")])
    set_disk_fault(:full, optional: true)
    expect send("sue", "ENERGIZE press air") == "BLOCKED 1 / LOCK air red-1 ann"
  })
}

test "a report whose sync fails is told that it may not have been saved" {
  with_server(() => {
    sign_in(["air"])
    set_disk_fault(:error)
    expect send("air", "ISOLATE") == "ERR unconfirmed"
  })
}

test "while syncs fail, nothing is granted, and a panel can still see the locks" {
  with_server(() => {
    sign_in(["motor", "sue"])
    report([("motor", "ISOLATE"), ("motor", "LOCK 1 ann")])
    set_disk_fault(:error)
    expect send("motor", "UNLOCK 1 ann") == "ERR unconfirmed"
    expect send("sue", "ENERGIZE saw motor") == "ERR try-later"
    expect send("sue", "STATUS saw") == "OK 2 / ISOLATED motor / LOCK motor 1 ann"
  })
}

// ## Shutting down

test "a shutdown waits for a report that's being saved" {
  with_server(() => {
    sign_in(["air"])
    set_disk_fault(:slow(1s))
    (reply, _) = tasks.all(
      () => send("air", "ISOLATE"),
      () => {
        wait(100ms)
        send_sigterm()
      },
    )
    expect reply == "OK"
  })
}

test "a shutdown that can't wait for the disk confirms nothing, and says what may be saved" {
  with_server(() => {
    sign_in(["air", "oil"])
    set_disk_fault(:slow(8s))
    (replies, _) = tasks.all(
      () => send_together([("air", "ISOLATE"), ("oil", "ISOLATE")], gap: 50ms),
      () => {
        wait(200ms)
        send_sigterm()
      },
    )
    expect replies == ["ERR unconfirmed", "ERR try-later"]

    set_disk_fault(:ok)
    restart_with(tokens, ["oil"])
    expect send("oil", "ISOLATE") == "OK"
  })
}

test "a shutdown gives each waiting line its own reply" {
  (delay, expected) = each(
    (300ms, "OK / OK / ERR no-such-lock"),
    (8s, "ERR unconfirmed / ERR try-later / ERR try-later"),
  )
  with_server(() => {
    sign_in(["air"])
    set_disk_fault(:slow(delay))
    send_ahead("air", ["ISOLATE", "LOCK 1 ann", "UNLOCK 2 ann"])
    send_sigterm()
    expect hear("air", 3) == expected
  })
}

test "a shutdown waits for the reports that came with a HELLO, even if their station has gone" {
  hangs_up = each(true, false)
  with_server(() => {
    set_disk_fault(:slow(1s))
    send_ahead("motor", ["HELLO motor-secret-token", "ISOLATE", "LOCK 1 ann"])
    if hangs_up { scenarios.close("motor") }
    send_sigterm()
    if not hangs_up { expect hear("motor", 2) == "OK / OK" }

    set_disk_fault(:ok)
    start([])
    sign_in(["sue"])
    expect send("sue", "ENERGIZE saw motor") == "BLOCKED 1 / LOCK motor 1 ann"
  })
}

// ## Any fault at any step

test "whatever fails, a lock that was confirmed goes on blocking" {
  with_server(() => {
    sign_in(["air"])
    report([("air", "ISOLATE")])
    check_kept_once_confirmed(
      ("air", "LOCK 1 ann", "OK"),
      "ENERGIZE press air",
      before: "GRANTED press air",
      after: "BLOCKED 1 / LOCK air 1 ann",
    )
  })
}

test "whatever fails, a point that was granted is shown as released" {
  with_server(() => {
    sign_in(["motor", "sue"])
    report([("motor", "ISOLATE")])
    check_kept_once_confirmed(
      ("sue", "ENERGIZE saw motor", "GRANTED saw motor"),
      "STATUS saw",
      before: "OK 1 / ISOLATED motor",
      after: "OK 1 / RELEASED motor",
    )
  })
}

test "whatever fails, a point whose return was confirmed is shown as energized" {
  with_server(() => {
    sign_in(["motor", "sue"])
    report([("motor", "ISOLATE")])
    expect send("sue", "ENERGIZE saw motor") == "GRANTED saw motor"
    check_kept_once_confirmed(
      ("motor", "RESTORED", "OK"),
      "STATUS saw",
      before: "OK 1 / RELEASED motor",
      after: "OK 1 / ENERGIZED motor",
    )
  })
}
