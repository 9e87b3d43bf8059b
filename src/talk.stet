// Handles one connection: it signs the client in, and then answers each line.
import net
import server/auth_throttle
import server/listener
import ./desk
import ./protocol
import ./replies
import ./roster { Client, Roster }

const max_line_size = 256

pub const options: listener.Options = listener.Options {
  request_read_timeout: 30s,
  shutdown_timeout: 4s,
}

pub fn handle_connection(edit connection: listener.Connection, roster: Roster) {
  client = sign_in(edit connection, roster) else return
  connection.send("{replies.for_sign_in(client)}\n")

  // A client can be silent for days. TCP keepalive drops one that's dead.
  connection.idle_timeout = forever
  loop {
    connection.mark_idle()  // A shutdown doesn't wait for a connection that is between requests.
    line = connection.read_line(max_line_size)
    connection.send("{respond(client, line)}\n")
  }
}

// Returns none once it has told the client why not. The connection then has to close, since the
// client may be guessing tokens or speaking some other protocol.
fn sign_in(edit connection: listener.Connection, roster: Roster) -> Client? {
  connection.mark_idle()
  line = connection.read_line(max_line_size).utf8_lossy()
  token = line.strip_prefix("HELLO ") else {
    connection.send("ERR hello-expected\n")
    return none
  }

  match auth_throttle.verify_token_text(connection.socket, token, roster.tokens) {
    :valid(name) => return roster.client(name)
    :invalid => connection.send("ERR bad-token\n")
    :try_later => connection.send("ERR try-later\n")
  }

  none
}

fn respond(client: Client, line: [u8]) -> Text {
  request = parse_request(client, line) catch fault { return replies.for_fault(fault) }
  desk.ask(request)
}

fn parse_request(client: Client, line: [u8]) -> desk.Request {
  match client {
    :station(station) => :from_station(station, protocol.parse_station_message(line))
    :panel(_) => :from_panel(protocol.parse_panel_message(line))
  }
}

pub fn send_goodbye(socket: net.Conn, reason: listener.EndReason) {
  match reason {
    :full => _ = Net.write(socket, "ERR try-later\n")
    :draining | :idle | :too_long | :stopped(_) | :closed | :aborted => {}
  }
}
