// The tests in this folder are scenes, which run the real main on a simulated network, disk and
// clock. These are the steps that they share.
import tasks
import server/scenarios { checkpoint, send_sigterm, start, wait, write_bytes, write_bytes_until }
import ../main

// ## Starting the server

// A test names each connection after its client, whose token is that name and then "-secret-token".
pub const tokens = [
  "station/press/power:power-secret-token",
  "station/press/air:air-secret-token",
  "station/press/oil:oil-secret-token",
  "station/saw/motor:motor-secret-token",
  "panel/sue:sue-secret-token",
].join(",")

pub fn with_server(scenario: fn()) {
  scenarios.run(main.main, settings: ["--listen", "127.0.0.1:8090", "TOKENS={tokens}"], scenario)
}

// The disk is empty, and the scenario starts the server itself.
pub fn before_first_start(scenario: fn()) {
  scenarios.run(main.main, autostart: false, settings: ["--listen", "127.0.0.1:8090"], scenario)
}

// Ends the server by `crash`, which is `kill` or `power_loss`, starts it and reconnects the
// clients.
pub fn restart_after(crash: fn(), clients: [Text]) {
  crash()
  start([])
  reconnect(clients)
}

// Stops the server if it's running, starts it with these settings and reconnects the clients.
pub fn restart_with(entries: Str, clients: [Text], retired: Str = "") {
  start(["TOKENS={entries}", "RETIRED={retired}"])
  reconnect(clients)
}

// Stops the server if it's running, and returns what a start with these settings logs as it exits.
pub fn refused_start(entries: Str, retired: Str = "") -> Text {
  if scenarios.program_is_running() { send_sigterm() }
  since = checkpoint()
  start(["TOKENS={entries}", "RETIRED={retired}"])
  expect since.exit_codes() == [2]
  since.log_lines().join("\n")
}

// ## Talking to it
// What a client hears is written on one line, with a slash between its lines, as in README.md.

pub fn sign_in(clients: [Text]) {
  for client in clients {
    expect send(client, "HELLO {client}-secret-token").starts_with("OK ")
  }
}

pub fn reconnect(clients: [Text]) {
  for client in clients { scenarios.close(client) }
  sign_in(clients)
}

// Sends a line on the named connection, which stays open. Returns the reply, which is empty if
// there wasn't one.
pub fn send(connection: Str, line: Str) -> Text {
  with_slashes(write_bytes(connection, "{line}\n", 10s).bytes())
}

pub fn report(lines: [(Str, Str)]) {
  for (station, line) in lines { expect send(station, line) == "OK" }
}

// Each row has a client, what it sends, and the reply.
pub fn check_dialog(rows: [(Str, Str, Str)]) {
  for (client, line, reply) in rows { expect send(client, line) == reply }
}

// Sends each client's line at about the same time, and returns the replies in the same order.
pub fn send_together(lines: [(Str, Str)], gap: Duration = 0s) -> List<Text> {
  tasks.map_index(lines.size, i => {
    if gap > 0s { wait(gap * i) }
    send(lines[i].0, lines[i].1)
  })
}

// Sends the lines in one write, and doesn't wait for their replies.
pub fn send_ahead(connection: Str, lines: [Text]) {
  _ = write_bytes(connection, "{lines.join("\n")}\n", 10ms)
}

// Returns the next `count` lines that the connection is sent.
pub fn hear(connection: Str, count: Int) -> Text { with_slashes(hear_bytes(connection, count)) }

pub fn hear_bytes(connection: Str, count: Int) -> List<u8> {
  reply = write_bytes_until(connection, "", 5m, it => it.bytes().count(c => c == '\n') >= count)
  copy reply.bytes()
}

pub fn with_slashes(heard: [u8]) -> Text {
  expect not heard.has('/')  // Or it could pass for the end of a line.
  heard.utf8_lossy().trim_suffix("\n").replace("\n", " / ")
}

// ## Faults

// This runs many times, with a crash, a power loss or a bad disk at each step of `change` in turn.
// That's a row as in check_dialog. A panel then asks `question`, and has to be told `after`. It may
// only be told `before` if the change didn't get its reply.
pub fn check_kept_once_confirmed(change: (Str, Str, Str), question: Str, before: Str, after: Str) {
  (client, line, confirmation) = change
  reply = simulate(() => send(client, line))

  expect send("later", "HELLO sue-secret-token") == "OK panel sue"
  answer = send("later", question)
  was_dropped = answer == before and reply != confirmation
  expect answer == after or was_dropped
}
