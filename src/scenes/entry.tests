// Workers go in and come out.
import server/scenarios { kill, power_loss, set_disk_fault, wait }
import ./helpers {
  check_dialog, check_kept_once_confirmed, refused_start, report, restart_after, restart_with, send,
  send_together, sign_in, tokens, with_server,
}

with scenarios

test "a worker who forgot a point isn't cleared, and one who is inside holds every point" {
  with_server(() => {
    sign_in(["power", "air", "oil"])
    report([("power", "ISOLATE"), ("air", "ISOLATE"), ("oil", "ISOLATE")])
    report([("power", "LOCK red ann"), ("oil", "LOCK red ann")])
    check_dialog([
      ("oil", "ENTER ann", "UNSAFE 1 / NEEDS-LOCK air"),
      ("air", "LOCK red ann", "OK"),
      ("oil", "ENTER ann", "OK"),
    ])

    wait(48h, jumps: 10)
    check_dialog([
      ("air", "UNLOCK red ann", "ERR still-inside"),
      ("power", "LEAVE ann", "OK"),
      ("air", "UNLOCK red ann", "OK"),
    ])
  })
}

test "a panel sees who is inside, in the order that they went in" {
  with_server(() => {
    sign_in(["motor", "sue"])
    report([("motor", "ISOLATE"), ("motor", "LOCK 1 ann"), ("motor", "LOCK 2 bob")])
    report([("motor", "ENTER bob"), ("motor", "ENTER ann")])
    lines = "LOCK motor 1 ann / LOCK motor 2 bob / INSIDE bob / INSIDE ann"
    check_dialog([
      ("sue", "STATUS saw", "OK 5 / ISOLATED motor / {lines}"),
      ("sue", "ENERGIZE saw motor", "BLOCKED 4 / {lines}"),
      ("sue", "STATUS press", "OK 3 / ENERGIZED air / ENERGIZED oil / ENERGIZED power"),
    ])
  })
}

test "a worker's locks are listed by machine, and then as STATUS gives them" {
  with_server(() => {
    sign_in(["power", "air", "motor", "sue"])
    report([("motor", "ISOLATE"), ("motor", "LOCK 1 ann"), ("motor", "ENTER ann")])
    report([("power", "ISOLATE"), ("air", "ISOLATE"), ("air", "LOCK 2 ann")])
    report([("power", "LOCK 5 ann"), ("power", "LOCK 4 anna"), ("power", "LOCK 3 ann")])

    expect send("sue", "WORKER ann")
      == "OK 5 / HOLDS press power 5 / HOLDS press power 3 / HOLDS press air 2 / IN saw"
        + " / HOLDS saw motor 1"
    expect send("sue", "WORKER an") == "OK 0"
  })
}

test "workers are cleared to go in, and stay covered through crashes until they're out" {
  with_server(() => {
    clients: List<Text> = ["power", "air", "oil", "motor", "sue"]
    sign_in(clients)
    report([("power", "ISOLATE"), ("power", "LOCK red ann")])
    report([("oil", "ISOLATE"), ("oil", "LOCK blue bob"), ("air", "ISOLATE")])
    check_dialog([
      ("sue", "ENERGIZE press air", "GRANTED press air"),
      ("power", "ENTER ann", "UNSAFE 2 / RELEASED air / NEEDS-LOCK oil"),
      ("air", "RESTORED", "OK"),
      ("air", "ENTER bob", "UNSAFE 2 / ENERGIZED air / NEEDS-LOCK power"),
      ("power", "LEAVE ann", "ERR not-inside"),
    ])

    report([("air", "ISOLATE"), ("air", "LOCK red ann"), ("air", "LOCK blue bob")])
    report([("oil", "LOCK red ann"), ("power", "LOCK blue bob")])
    report([("oil", "ENTER bob"), ("air", "ENTER ann"), ("power", "ENTER bob")])
    expect send("sue", "STATUS press")
      == "OK 11 / ISOLATED power / LOCK power red ann / LOCK power blue bob / ISOLATED oil"
        + " / LOCK oil blue bob / LOCK oil red ann / ISOLATED air / LOCK air red ann"
        + " / LOCK air blue bob / INSIDE bob / INSIDE ann"

    check_dialog([
      ("air", "UNLOCK red ann", "ERR still-inside"),
      ("air", "UNLOCK red bob", "ERR not-your-lock ann"),
      ("air", "LOCK green ann", "OK"),
      ("air", "UNLOCK red ann", "OK"),
      ("air", "UNLOCK green ann", "ERR still-inside"),
      (
        "sue",
        "ENERGIZE press air",
        "BLOCKED 4 / LOCK air blue bob / LOCK air green ann / INSIDE bob / INSIDE ann",
      ),
      ("motor", "ISOLATE", "OK"),
      ("motor", "LOCK gold ann", "OK"),
      ("motor", "LEAVE ann", "ERR not-inside"),
      ("motor", "ENTER ann", "OK"),
    ])

    restart_after(kill, clients)
    in_both = "OK 6 / IN press / HOLDS press power red / HOLDS press oil red"
      + " / HOLDS press air green / IN saw / HOLDS saw motor gold"
    check_dialog([("sue", "WORKER ann", in_both), ("sue", "WORKER cy", "OK 0")])

    expect refused_start("{tokens},station/press/ram:ram-secret-token")
      .contains(`"bob" is inside press, so TOKENS can't add the point ram`)

    restart_with(tokens, clients)
    check_dialog([
      ("sue", "WORKER ann", in_both),
      (
        "motor",
        "LEAVE ann\nUNLOCK gold ann\nENTER ann\nLEAVE ann",
        "OK / OK / UNSAFE 1 / NEEDS-LOCK motor / ERR not-inside",
      ),
      ("sue", "ENERGIZE saw motor", "GRANTED saw motor"),
      ("power", "LEAVE ann", "OK"),
    ])

    restart_after(kill, clients)
    check_dialog([
      ("air", "UNLOCK green ann", "OK"),
      ("air", "UNLOCK blue bob", "ERR still-inside"),
      ("sue", "ENERGIZE press air", "BLOCKED 2 / LOCK air blue bob / INSIDE bob"),
      ("air", "LEAVE bob", "OK"),
      ("air", "UNLOCK blue bob", "OK"),
      ("sue", "ENERGIZE press air", "GRANTED press air"),
      ("sue", "WORKER ann", "OK 2 / HOLDS press power red / HOLDS press oil red"),
      ("power", "ENTER", "ERR missing-field worker"),
      ("power", "LEAVE Ann", "ERR bad-field worker"),
      ("power", "ENTER ann now", "ERR extra-field"),
      ("power", "WORKER ann", "ERR wrong-role"),
      ("sue", "LEAVE ann", "ERR wrong-role"),
      ("sue", "WORKER", "ERR missing-field worker"),
    ])
  })
}

// ## Faults and races

// If it got OK, the first LEAVE could appear after a restart, with the worker in the machine.
test "after a LEAVE that may have been saved, a worker isn't cleared on the old record" {
  with_server(() => {
    sign_in(["motor"])
    report([("motor", "ISOLATE"), ("motor", "LOCK 1 ann"), ("motor", "ENTER ann")])
    set_disk_fault(:error)
    check_dialog([
      ("motor", "LEAVE ann", "ERR unconfirmed"),
      ("motor", "ENTER ann", "ERR try-later"),
    ])

    set_disk_fault(:ok)
    report([("motor", "ENTER ann")])
    restart_after(power_loss, ["motor"])
    expect send("motor", "UNLOCK 1 ann") == "ERR still-inside"
  })
}

test "on a full disk, a worker is told what's unsafe, and isn't cleared unless that's saved" {
  with_server(() => {
    sign_in(["motor"])
    report([("motor", "ISOLATE"), ("motor", "LOCK 1 ann")])
    set_disk_fault(:full)
    check_dialog([
      ("motor", "ENTER bob", "UNSAFE 1 / NEEDS-LOCK motor"),
      ("motor", "ENTER ann", "ERR try-later"),
    ])

    set_disk_fault(:ok)
    expect send("motor", "LEAVE ann") == "ERR not-inside"
  })
}

test "whatever fails, a worker who was cleared is inside, and one who was told OK to LEAVE is out" {
  (inside, outside) = ("OK 2 / IN saw / HOLDS saw motor 1", "OK 1 / HOLDS saw motor 1")
  (line, before, after) = each(("ENTER ann", outside, inside), ("LEAVE ann", inside, outside))
  with_server(() => {
    sign_in(["motor"])
    report([("motor", "ISOLATE"), ("motor", "LOCK 1 ann")])
    if before == inside { report([("motor", "ENTER ann")]) }
    check_kept_once_confirmed(("motor", line, "OK"), "WORKER ann", before, after)
  })
}

test "when a worker's entry, their lock's removal and a panel race, it's never cleared and granted" {
  with_server(() => {
    sign_in(["motor", "sue"])
    expect send("spare", "HELLO motor-secret-token") == "OK station saw motor"
    report([("motor", "ISOLATE"), ("motor", "LOCK 1 ann")])
    lines = [("motor", "ENTER ann"), ("spare", "UNLOCK 1 ann"), ("sue", "ENERGIZE saw motor")]
    replies = simulate(only: [], () => send_together(lines))
    outcomes: List<Text> = [
      "OK, ERR still-inside, BLOCKED 2 / LOCK motor 1 ann / INSIDE ann",
      "OK, ERR still-inside, BLOCKED 1 / LOCK motor 1 ann",
      "UNSAFE 1 / NEEDS-LOCK motor, OK, BLOCKED 1 / LOCK motor 1 ann",
      "UNSAFE 1 / NEEDS-LOCK motor, OK, GRANTED saw motor",
      "UNSAFE 1 / RELEASED motor, OK, GRANTED saw motor",
    ]
    expect outcomes.has(replies.join(", "))
  })
}
