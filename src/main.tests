// These tests run the real main on a simulated network, disk and clock.
import tasks
import server/scenarios {
  set_disk_fault, checkpoint, power_loss, send_sigterm, start, wait, write_bytes,
}

with scenarios

// A test names each connection after its client, whose token is that name and then "-secret-token".
const tokens = [
  "station/press/power:power-secret-token",
  "station/press/air:air-secret-token",
  "station/press/oil:oil-secret-token",
  "station/saw/motor:motor-secret-token",
  "panel/sue:sue-secret-token",
].join(",")

fn with_server(scenario: fn()) {
  scenarios.run(main, settings: ["--listen", "127.0.0.1:8090", "TOKENS={tokens}"], scenario)
}

// Sends a line on the named connection, which stays open. Returns the reply, which is empty if
// there wasn't one.
fn send(connection: Str, line: Str) -> Text {
  write_bytes(connection, "{line}\n", 10s).bytes().utf8_lossy().trim_end()
}

fn sign_in(clients: [Str]) {
  for client in clients {
    expect send(client, "HELLO {client}-secret-token").starts_with("OK ")
  }
}

fn reconnect(clients: [Str]) {
  for client in clients { scenarios.close(client) }
  sign_in(clients)
}

test "a station is told which point it speaks for" {
  with_server(() => {
    expect send("air", "HELLO air-secret-token") == "OK station press air"
  })
}

test "without a good token, the connection closes and its later lines aren't run" {
  with_server(() => {
    for (first_line, error) in [("HELLO guess", "bad-token"), ("ISOLATE", "hello-expected")] {
      reply = write_bytes(error, "{first_line}\nHELLO air-secret-token\nISOLATE\n", 1s)
      expect reply.bytes() == "ERR {error}\n"
      expect reply.is_closed()
    }

    sign_in(["air"])
    expect send("air", "ISOLATE") == "OK"
  })
}

test "a point can't be isolated twice, even across a power failure" {
  with_server(() => {
    sign_in(["air", "oil"])
    expect send("air", "ISOLATE") == "OK"
    expect send("air", "ISOLATE") == "ERR already-isolated"

    power_loss()
    start([])
    reconnect(["air", "oil"])
    expect send("air", "ISOLATE") == "ERR already-isolated"
    expect send("oil", "ISOLATE") == "OK"
  })
}

test "a silent station stays connected, and doesn't delay a shutdown" {
  with_server(() => {
    sign_in(["air"])
    wait(48h, jumps: 10)
    expect send("air", "ISOLATE") == "OK"

    since = checkpoint()
    send_sigterm()
    expect since.exit_codes() == [0]
    expect checkpoint().at - since.at < 1000
  })
}

test "a lock outlasts its station's connection, and only its worker can remove it" {
  with_server(() => {
    sign_in(["air"])
    expect send("air", "LOCK red-1 ann") == "ERR not-isolated"
    expect send("air", "ISOLATE") == "OK"
    expect send("air", "LOCK red-1 ann") == "OK"

    reconnect(["air"])
    expect send("air", "UNLOCK red-1 bob") == "ERR not-your-lock ann"
    expect send("air", "UNLOCK red-1 ann now") == "ERR extra-field"
    expect send("air", "UNLOCK red-1 ann") == "OK"
    expect send("air", "UNLOCK red-1 ann") == "ERR no-such-lock"
  })
}

// Sends each client's line at about the same time, and returns the replies in the same order.
fn send_together(lines: [(Str, Str)], gap: Duration = 0s) -> List<Text> {
  tasks.map_index(lines.size, i => {
    if gap > 0s { wait(gap * i) }
    send(lines[i].0, lines[i].1)
  })
}

test "when two workers report the same lock at once, it belongs to just one" {
  with_server(() => {
    sign_in(["air"])
    expect send("spare", "HELLO air-secret-token") == "OK station press air"
    expect send("air", "ISOLATE") == "OK"

    replies =
      simulate(only: [], () => send_together([("air", "LOCK 1 ann"), ("spare", "LOCK 1 bob")]))
    expect replies == ["OK", "ERR not-your-lock ann"] or replies == ["ERR not-your-lock bob", "OK"]
  })
}

test "a report that can't be saved isn't confirmed, and can be sent again" {
  with_server(() => {
    sign_in(["air"])
    expect send("air", "ISOLATE") == "OK"
    set_disk_fault(:full)
    expect send("air", "LOCK red-1 ann") == "ERR try-later"

    set_disk_fault(:ok)
    expect send("air", "UNLOCK red-1 ann") == "ERR no-such-lock"
    expect send("air", "LOCK red-1 ann") == "OK"
  })
}

test "a report whose sync fails is told that it may not have been saved" {
  with_server(() => {
    sign_in(["air"])
    set_disk_fault(:error)
    expect send("air", "ISOLATE") == "ERR unconfirmed"
  })
}

test "a shutdown waits for a report that's being saved" {
  with_server(() => {
    sign_in(["air"])
    set_disk_fault(:slow(1s))
    (reply, _) = tasks.all(
      () => send("air", "ISOLATE"),
      () => {
        wait(100ms)
        send_sigterm()
      },
    )
    expect reply == "OK"
  })
}

fn report(lines: [(Str, Str)]) {
  for (station, line) in lines { expect send(station, line) == "OK" }
}

test "a panel sees each machine's isolation order, and whose locks remain" {
  with_server(() => {
    sign_in(["power", "air"])
    expect send("sue", "HELLO sue-secret-token") == "OK panel sue"
    report([
      ("power", "ISOLATE"),
      ("air", "ISOLATE"),
      ("power", "LOCK red-1 ann"),
      ("power", "LOCK green-1 cy"),
      ("power", "LOCK blue-1 bob"),
      ("power", "UNLOCK red-1 ann"),
    ])

    expect send("sue", "MACHINES") == "OK 2\nMACHINE press\nMACHINE saw"
    expect send("sue", "STATUS press").lines() == [
      "OK 5",
      "ISOLATED power",
      "LOCK power green-1 cy",
      "LOCK power blue-1 bob",
      "ISOLATED air",
      "ENERGIZED oil",
    ]
    expect send("sue", "STATUS saw") == "OK 1\nENERGIZED motor"
    expect send("sue", "STATUS drill") == "ERR no-such-machine"
  })
}

test "the server doesn't start with a name in TOKENS that it can't read" {
  name = each("sue", "station/press", "station/Press/air", "panel/sue/2")
  scenarios.run(main, autostart: false, settings: ["TOKENS={name}:a-very-secret-token"], () => {
    result = scenarios.run_command("--listen 127.0.0.1:8090")
    expect result.exit_code == 2 and result.stderr.contains("a name in TOKENS isn't")
  })
}

test "the server doesn't start with over 200 points on a machine" {
  stations = List.filled_by(201, i => "station/press/{i}:a-very-secret-token-{i}").join(",")
  scenarios.run(main, autostart: false, settings: ["TOKENS={stations}"], () => {
    result = scenarios.run_command("--listen 127.0.0.1:8090")
    expect result.exit_code == 2 and result.stderr.contains("has over 200 points")
  })
}
