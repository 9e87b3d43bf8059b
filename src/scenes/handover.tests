// A lock passes from one worker to another.
import server/scenarios { kill, power_loss, set_disk_fault }
import ./helpers {
  check_dialog, check_kept_once_confirmed, report, restart_after, send, send_together, sign_in,
  with_server,
}

with scenarios

test "a lock passes to the next shift without coming off, even across a crash" {
  with_server(() => {
    clients: List<Text> = ["power", "air", "oil", "motor", "sue"]
    sign_in(clients)
    report([("power", "ISOLATE"), ("power", "LOCK red ann"), ("power", "LOCK blue bob")])
    report([("oil", "ISOLATE"), ("oil", "LOCK blue bob"), ("oil", "LOCK red ann")])
    report([("air", "ISOLATE"), ("motor", "ISOLATE")])
    status = "OK 7 / ISOLATED power / LOCK power red cy / LOCK power blue bob / ISOLATED oil"
      + " / LOCK oil blue bob / LOCK oil red ann / RELEASED air"
    check_dialog([
      ("sue", "ENERGIZE press air", "GRANTED press air"),
      ("sue", "ENERGIZE saw motor", "GRANTED saw motor"),
      ("power", "HANDOVER red ann cy", "OK"),
      ("sue", "STATUS press", status),
      ("sue", "WORKER ann", "OK 1 / HOLDS press oil red"),
      ("sue", "WORKER cy", "OK 1 / HOLDS press power red"),
      ("power", "HANDOVER red ann cy", "ERR not-your-lock cy"),
      ("power", "UNLOCK red ann", "ERR not-your-lock cy"),
      ("power", "LOCK red ann", "ERR not-your-lock cy"),
      ("power", "HANDOVER blue cy cy", "ERR not-your-lock bob"),
      ("power", "HANDOVER green ann cy", "ERR no-such-lock"),
      ("power", "HANDOVER red cy cy", "OK"),
      ("sue", "STATUS press", status),
      ("air", "HANDOVER red ann cy", "ERR no-such-lock"),
      ("air", "RESTORED", "OK"),
      ("air", "HANDOVER red ann cy", "ERR not-isolated"),
      ("oil", "HANDOVER red ann bob", "OK"),
    ])

    restart_after(kill, clients)
    check_dialog([
      ("sue", "ENERGIZE press oil", "BLOCKED 2 / LOCK oil blue bob / LOCK oil red bob"),
      ("sue", "WORKER ann", "OK 0"),
      ("oil", "UNLOCK red bob", "OK"),
      ("oil", "UNLOCK blue bob", "OK"),
      ("sue", "ENERGIZE press oil", "GRANTED press oil"),
      (
        "motor",
        "RESTORED\nISOLATE\nLOCK gold ann\nHANDOVER gold ann bob\nHANDOVER gold bob cy",
        "OK / OK / OK / OK / OK",
      ),
      ("sue", "ENERGIZE saw motor", "BLOCKED 1 / LOCK motor gold cy"),
    ])

    for n in 1..=99 { expect send("motor", "LOCK n{n} dee") == "OK" }
    check_dialog([
      ("motor", "LOCK n100 dee", "ERR too-many-locks"),
      ("motor", "HANDOVER gold cy ann", "OK"),
      ("sue", "WORKER ann", "OK 1 / HOLDS saw motor gold"),
      ("power", "HANDOVER", "ERR missing-field lock"),
      ("power", "HANDOVER red cy", "ERR missing-field successor"),
      ("power", "HANDOVER red Cy", "ERR bad-field worker"),
      ("power", "HANDOVER red cy Ann", "ERR bad-field successor"),
      ("power", "HANDOVER red cy ann now", "ERR extra-field"),
      ("sue", "HANDOVER red cy ann", "ERR wrong-role"),
      ("sue", "WORKER cy", "OK 1 / HOLDS press power red"),
    ])
  })
}

test "a worker has to come out before handing over, and the successor has to be cleared afresh" {
  with_server(() => {
    sign_in(["motor", "sue"])
    report([("motor", "ISOLATE"), ("motor", "LOCK 1 ann"), ("motor", "ENTER ann")])
    check_dialog([
      ("motor", "HANDOVER 1 ann cy", "ERR still-inside"),
      ("motor", "UNLOCK 1 cy", "ERR not-your-lock ann"),
      ("motor", "HANDOVER 1 ann ann", "OK"),
      ("sue", "ENERGIZE saw motor", "BLOCKED 2 / LOCK motor 1 ann / INSIDE ann"),
      ("motor", "LEAVE ann", "OK"),
      ("motor", "HANDOVER 1 ann cy", "OK"),
      ("sue", "ENERGIZE saw motor", "BLOCKED 1 / LOCK motor 1 cy"),
      ("motor", "ENTER ann", "UNSAFE 1 / NEEDS-LOCK motor"),
      ("motor", "ENTER cy", "OK"),
      ("motor", "UNLOCK 1 cy", "ERR still-inside"),
    ])
  })
}

// ## Faults and races

test "whatever fails, a lock that's being handed over stays on, as one worker's or the other's" {
  with_server(() => {
    sign_in(["motor"])
    report([("motor", "ISOLATE"), ("motor", "LOCK 1 ann")])
    check_kept_once_confirmed(
      ("motor", "HANDOVER 1 ann cy", "OK"),
      "ENERGIZE saw motor",
      before: "BLOCKED 1 / LOCK motor 1 ann",
      after: "BLOCKED 1 / LOCK motor 1 cy",
    )
  })
}

// If they got OK, the first handover could appear after a restart, and the lock wouldn't be Ann's.
test "after a handover that may have been saved, the old holder isn't told OK on the old record" {
  line = each("ENTER ann", "HANDOVER 1 ann ann")
  with_server(() => {
    sign_in(["motor"])
    report([("motor", "ISOLATE"), ("motor", "LOCK 1 ann")])
    set_disk_fault(:error)
    check_dialog([
      ("motor", "HANDOVER 1 ann cy", "ERR unconfirmed"),
      ("motor", line, "ERR try-later"),
    ])

    set_disk_fault(:ok)
    report([("motor", line)])
    restart_after(power_loss, ["motor"])
    expect send("motor", "UNLOCK 1 cy") == "ERR not-your-lock ann"
  })
}

test "when a lock is handed to two successors at once, just one gets it, and a panel is blocked" {
  with_server(() => {
    sign_in(["motor", "sue"])
    expect send("spare", "HELLO motor-secret-token") == "OK station saw motor"
    report([("motor", "ISOLATE"), ("motor", "LOCK 1 ann")])
    replies = simulate(only: [], () => send_together([
      ("motor", "HANDOVER 1 ann bob"),
      ("spare", "HANDOVER 1 ann cy"),
      ("sue", "ENERGIZE saw motor"),
    ]))

    winner = if replies[0] == "OK" { "bob" } else { "cy" }
    expect replies[..2].sorted() == ["ERR not-your-lock {winner}", "OK"]
    expect replies[2] == "BLOCKED 1 / LOCK motor 1 ann"
      or replies[2] == "BLOCKED 1 / LOCK motor 1 {winner}"
    expect send("sue", "WORKER {winner}") == "OK 1 / HOLDS saw motor 1"
  })
}
