// These tests run the real main on a simulated network, disk and clock.
import server/scenarios { checkpoint, power_loss, send_sigterm, start, wait, write_bytes }

with scenarios

// A test names each connection after its client, whose token is that name and then "-secret-token".
const tokens = [
  "station/press/power:power-secret-token",
  "station/press/air:air-secret-token",
  "station/press/oil:oil-secret-token",
  "station/saw/motor:motor-secret-token",
].join(",")

fn with_server(scenario: fn()) {
  scenarios.run(main, settings: ["--listen", "127.0.0.1:8090", "TOKENS={tokens}"], scenario)
}

// Sends a line on the named connection, which stays open. Returns the reply, which is empty if
// there wasn't one.
fn send(connection: Str, line: Str) -> Text {
  write_bytes(connection, "{line}\n", 10s).bytes().utf8_lossy().trim_end()
}

fn sign_in(clients: [Str]) {
  for client in clients {
    expect send(client, "HELLO {client}-secret-token").starts_with("OK ")
  }
}

fn reconnect(clients: [Str]) {
  for client in clients { scenarios.close(client) }
  sign_in(clients)
}

test "a station is told which point it speaks for" {
  with_server(() => {
    expect send("air", "HELLO air-secret-token") == "OK station press air"
  })
}

test "without a good token, the connection closes and its later lines aren't run" {
  with_server(() => {
    for (first_line, error) in [("HELLO guess", "bad-token"), ("ISOLATE", "hello-expected")] {
      reply = write_bytes(error, "{first_line}\nHELLO air-secret-token\nISOLATE\n", 1s)
      expect reply.bytes() == "ERR {error}\n"
      expect reply.is_closed()
    }

    sign_in(["air"])
    expect send("air", "ISOLATE") == "OK"
  })
}

test "a point can't be isolated twice, even across a power failure" {
  with_server(() => {
    sign_in(["air", "oil"])
    expect send("air", "ISOLATE") == "OK"
    expect send("air", "ISOLATE") == "ERR already-isolated"

    power_loss()
    start([])
    reconnect(["air", "oil"])
    expect send("air", "ISOLATE") == "ERR already-isolated"
    expect send("oil", "ISOLATE") == "OK"
  })
}

test "a silent station stays connected, and doesn't delay a shutdown" {
  with_server(() => {
    sign_in(["air"])
    wait(48h, jumps: 10)
    expect send("air", "ISOLATE") == "OK"

    since = checkpoint()
    send_sigterm()
    expect since.exit_codes() == [0]
    expect checkpoint().at - since.at < 1000
  })
}

test "a lock outlasts its station's connection, and only its worker can remove it" {
  with_server(() => {
    sign_in(["air"])
    expect send("air", "LOCK red-1 ann") == "ERR not-isolated"
    expect send("air", "ISOLATE") == "OK"
    expect send("air", "LOCK red-1 ann") == "OK"

    reconnect(["air"])
    expect send("air", "UNLOCK red-1 bob") == "ERR not-your-lock ann"
    expect send("air", "UNLOCK red-1 ann now") == "ERR extra-field"
    expect send("air", "UNLOCK red-1 ann") == "OK"
    expect send("air", "UNLOCK red-1 ann") == "ERR no-such-lock"
  })
}
