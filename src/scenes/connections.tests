// Signing in, how lines are read and answered, and when a connection times out.
import server/scenarios { checkpoint, send_sigterm, set_disk_fault, wait, write_bytes }
import ./helpers { hear, hear_bytes, report, send, send_ahead, sign_in, with_server, with_slashes }

with scenarios

// ## Signing in

test "a station is told which point it speaks for" {
  with_server(() => {
    expect send("air", "HELLO air-secret-token") == "OK station press air"
  })
}

test "without a good token, the connection closes and its later lines aren't run" {
  with_server(() => {
    for (first_line, error) in [("HELLO guess", "bad-token"), ("ISOLATE", "hello-expected")] {
      reply = write_bytes(error, "{first_line}\nHELLO air-secret-token\nISOLATE\n", 1s)
      expect reply.bytes() == "ERR {error}\n"
      expect reply.is_closed()
    }

    sign_in(["air"])
    expect send("air", "ISOLATE") == "OK"
  })
}

test "a token is never sent back, logged or saved, even if it's mistyped or out of place" {
  with_server(() => {
    since = checkpoint()
    expect send("typo", "HELLO air-secret-token2") == "ERR bad-token"
    expect send("no-hello", "air-secret-token") == "ERR hello-expected"
    sign_in(["air"])
    expect send("air", "HELLO air-secret-token") == "ERR unknown-command"
    expect send("air", "ISOLATE") == "OK"

    expect since.places_reached("secret-token").is_empty()
    expect scenarios.count_writes_containing("secret-token") == 0
  })
}

// ## Lines

test "lines that arrive together are answered in order, and a bad one changes nothing" {
  with_server(() => {
    sign_in(["air", "sue"])
    expect send("air", "ISOLATE\r\nLOCK 1 ann\nUNLOCK 1\n\nLOCK 2 Bob\nLOCK 3 cy")
      == "OK / OK / ERR missing-field worker / ERR empty-line / ERR bad-field worker / OK"
    expect send("sue", "ENERGIZE press air") == "BLOCKED 2 / LOCK air 1 ann / LOCK air 3 cy"
  })
}

// Any other order would change a reply.
test "however its tasks are scheduled, a connection's lines are run and answered in order" {
  with_server(() => {
    sign_in(["air"])
    lines: List<Text> = [
      "ISOLATE",
      "LOCK 1 ann",
      "UNLOCK 1",
      "LOCK 1 bob",
      "x".repeat(300),
      "UNLOCK 1 ann",
    ]
    expect simulate(only: [], () => send("air", lines.join("\n")))
      == "OK / OK / ERR missing-field worker / ERR not-your-lock ann / ERR line-too-long / OK"
  })
}

test "a reply doesn't wait for the next line to be saved" {
  with_server(() => {
    sign_in(["air"])
    set_disk_fault(:slow(2s))
    expect send("air", "UNLOCK 1\nISOLATE") == "ERR missing-field worker"
    expect write_bytes("air", "", 10s).bytes() == "OK\n"
  })
}

test "a line over 256 bytes gets one error, and no part of it runs" {
  with_server(() => {
    sign_in(["air", "oil"])
    expect send("air", "ISOLATE".pad_start(257)) == "ERR line-too-long"
    expect send("air", "ISOLATE".pad_start(20_000)) == "ERR line-too-long"
    expect send("air", "ISOLATE".pad_start(256)) == "OK"
    expect send("oil", "{"ISOLATE".pad_start(256)}\r") == "OK"

    reply = write_bytes("stranger", "HELLO {"x".repeat(300)}\n", 1s)
    expect reply.bytes() == "ERR line-too-long\n" and reply.is_closed()
  })
}

test "a line that comes behind another has the same limit and endings" {
  (line, reply) = each(
    ("LOCK 1 ann".pad_start(256), "OK"),
    ("{"LOCK 1 ann".pad_start(256)}\r", "OK"),
    ("LOCK 1 ann".pad_start(257), "ERR line-too-long"),
    (Text("LOCK 1 ann\r\r"), "ERR bad-character"),
  )
  with_server(() => {
    sign_in(["air"])
    expect send("air", "ISOLATE\n{line}\nISOLATE") == "OK / {reply} / ERR already-isolated"
  })
}

test "a line that's too long holds up neither the reply before it nor the report after it" {
  with_server(() => {
    sign_in(["air", "sue"])
    too_long = "x".repeat(300)
    expect write_bytes("air", "ISOLATE\n{too_long}", 1s).bytes() == "OK\nERR line-too-long\n"

    set_disk_fault(:slow(1s))
    _ = write_bytes("air", "x\nLOCK 1 ann\n{too_long}", 10ms)
    send_ahead("air", ["x", "LOCK 2 bob"])
    expect send("sue", "ENERGIZE press air") == "BLOCKED 2 / LOCK air 1 ann / LOCK air 2 bob"
    expect hear("air", 3) == "OK / ERR line-too-long / OK"
  })
}

test "a line that never ends doesn't run" {
  with_server(() => {
    sign_in(["air", "oil", "sue"])
    report([("air", "ISOLATE"), ("air", "LOCK 1 ann"), ("oil", "ISOLATE"), ("oil", "LOCK 2 ann")])

    // Both lines would have gone on to say "anna".
    reply = write_bytes("air", "UNLOCK 1 ann", 40s)
    expect reply.bytes() == "ERR timed-out\n" and reply.is_closed()
    _ = write_bytes("oil", "UNLOCK 2 ann", 1s)
    scenarios.close("oil")

    expect send("sue", "ENERGIZE press air")
      == "BLOCKED 3 / LOCK air 1 ann / ISOLATED oil / LOCK oil 2 ann"
  })
}

// ## Silent and slow clients

test "a silent station stays connected, and doesn't delay a shutdown" {
  with_server(() => {
    sign_in(["air"])
    wait(48h, jumps: 10)
    expect send("air", "ISOLATE") == "OK"

    since = checkpoint()
    send_sigterm()
    expect since.exit_codes() == [0]
    expect checkpoint().at - since.at < 1000
  })
}

test "a station that's waiting for a very slow disk isn't timed out" {
  with_server(() => {
    sign_in(["air"])
    set_disk_fault(:slow(40s))
    send_ahead("air", ["ISOLATE", "LOCK 1 ann"])
    expect hear("air", 2) == "OK / OK"
    set_disk_fault(:ok)
    expect send("air", "UNLOCK 1 ann") == "OK"
  })
}

test "a station that always has a line under way and a reply to come isn't timed out" {
  with_server(() => {
    sign_in(["air"])
    report([("air", "ISOLATE")])
    set_disk_fault(:slow(3s))
    var heard = List<u8>()
    for n in 0..20 {
      heard.extend(write_bytes("air", "LOCK {n} ann\n ", 1ms).bytes())
      wait(2s)
    }

    heard.extend(write_bytes("air", "ISOLATE\n", 1ms).bytes())
    heard.extend(hear_bytes("air", 21 - heard.count(c => c == '\n')))
    expect with_slashes(heard) == "{"OK / ".repeat(20)}ERR already-isolated"
  })
}

test "a line that has begun holds up no panel, and times out however often the panel asks" {
  hello = "HELLO air-secret-token\n"
  begun = each(Text("HEL"), "{hello}ISOL", "{hello}{"x".repeat(300)}")
  with_server(() => {
    sign_in(["sue"])
    _ = write_bytes("air", begun, 10ms)
    for second in 1..=32 {
      wait(900ms)
      expect send("sue", "ENERGIZE press air") == "ERR not-isolated"
      if second == 25 { expect write_bytes("air", "x", 1ms).bytes().is_empty() }
    }

    reply = write_bytes("air", "", 1ms)
    expect reply.bytes() == "ERR timed-out\n" and reply.is_closed()
  })
}

test "a client that never signs in holds up no panel, and times out however often the panel asks" {
  with_server(() => {
    sign_in(["sue"])
    _ = write_bytes("stranger", "", 10ms)
    for _ in 0..13 {
      expect not write_bytes("stranger", "", 1ms).is_closed()
      expect send("sue", "ENERGIZE press air") == "ERR not-isolated"
      wait(4600ms)
    }

    expect write_bytes("stranger", "", 1ms).bytes() == "ERR timed-out\n"
  })
}
