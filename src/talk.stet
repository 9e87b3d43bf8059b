// Listens for clients. On each connection, it signs the client in and then answers each line.
import net
import tasks
import server/auth_throttle
import server/listener
import server/mailbox
import server/saved_state
import ./desk { Desk }
import ./grammar
import ./protocol
import ./replies
import ./roster { Client, Roster }

const max_line_size = 256

const options: listener.Options = listener.Options {
  request_read_timeout: 30s,
  shutdown_timeout: 4s,
}

// Serves until the process is told to stop.
pub fn serve(address: net.Address, roster: Roster) {
  // Apart from these two changes, serving only reads the store.
  claim never uses saved_state.Store except [
    desk.save_report,
    desk.save_grant,
    saved_state.Database.state,
  ]

  with Desk = mailbox.new() {
    has_listened = listener.serve(
      address.host,
      address.port,
      options,
      port => Console.line("listening on {address.line_with_port(port)}"),
      connection => handle_connection(edit connection, roster),
      send_goodbye,
      background: () => desk.serve(roster),
    )
    if not has_listened { tasks.quit(1) }
  }
}

fn handle_connection(edit connection: listener.Connection, roster: Roster) {
  converse(edit connection, roster) catch reason {
    // A line that was cut off mustn't run, since the start of one name can be another name.
    if reason is not :closed or connection.buffered_size() == 0 { fail reason }
    connection.send("ERR unfinished-line\n")
  }
}

fn converse(edit connection: listener.Connection, roster: Roster) {
  claim never uses Desk except [answer_next_line]

  // Lines are only run for the client who signed in.
  claim before answer_next_line(_, client) {
    last sign_in returned signed_in and signed_in == some(client)
  }

  client = sign_in(edit connection, roster) else return
  connection.send("{replies.for_sign_in(client)}\n")

  // A client can be silent for days. TCP keepalive drops one that's dead.
  connection.idle_timeout = forever
  loop {
    connection.flush()      // Or a reply would wait while the next line is being saved.
    connection.mark_idle()  // A shutdown doesn't wait for a connection that is between requests.
    answer_next_line(edit connection, client)
  }
}

fn answer_next_line(edit connection: listener.Connection, client: Client) {
  claim never uses Desk except [respond]

  // It reads one line. If that's whole, it's run once, as it was read, and nothing else is run.
  claim listener.Connection.read_line.calls.size == 1
  claim respond.calls.size == if listener.Connection.read_line returned _ { 1 } else { 0 }
  claim before respond(sender, line) {
    sender == client and last listener.Connection.read_line returned whole and whole == line
  }

  // Its reply is sent as it is, unless the connection fails.
  claim after respond returned reply {
    listener.Connection.send failed _
      or any listener.Connection.send(_, bytes) returned _ { bytes == "{reply}\n" }
  }

  line = connection.read_line(max_line_size) catch :too_long {
    connection.send("ERR line-too-long\n")
    return connection.skip_line()
  }

  connection.send("{respond(client, line)}\n")
}

// Returns none once it has told the client why not. The connection then has to close, since the
// client may be guessing tokens or speaking some other protocol.
fn sign_in(edit connection: listener.Connection, roster: Roster) -> Client? {
  claim never uses saved_state.Store

  // Only a valid token signs a client in, and only as that token's holder.
  claim if succeeds and result is some(client) {
    last auth_throttle.verify_token_text returned :valid(name) and client == roster.client(name)
  }

  // A stranger only hears fixed words, which can't give away a token or a lock.
  claim before listener.Connection.send(_, bytes) {
    bytes == "ERR hello-expected\n" or bytes == "ERR bad-token\n" or bytes == "ERR try-later\n"
  }

  connection.mark_idle()
  line = connection.read_line(max_line_size).utf8_lossy()
  token = line.strip_prefix("HELLO ") else {
    connection.send("ERR hello-expected\n")
    return none
  }

  match auth_throttle.verify_token_text(connection.socket, token, roster.tokens) {
    :valid(name) => return roster.client(name)
    :invalid => connection.send("ERR bad-token\n")
    :try_later => connection.send("ERR try-later\n")
  }

  none
}

fn respond(client: Client, line: [u8]) -> Text {
  claim never uses Desk except [desk.ask]

  // A line that doesn't parse never reaches the desk, and gets the error for its fault. Any other
  // gets the desk's answer.
  claim if fault_in(client, line) is some(fault) {
    desk.ask never called and result == replies.for_fault(fault)
  } else {
    desk.ask.calls.size == 1 and last desk.ask returned result
  }

  // The desk is asked just what the line says, and a station only speaks for its own point.
  claim before desk.ask(request) {
    match request {
      :from_station(station, message) =>
        client == :station(station) and line.word_list() == grammar.station_words(message)
      :from_panel(message) =>
        client is :panel(_) and line.word_list() == grammar.panel_words(message)
    }
  }

  request = parse_request(client, line) catch fault { return replies.for_fault(fault) }
  desk.ask(request)
}

spec fn fault_in(client: Client, line: [u8]) -> protocol.Fault? {
  match client {
    :station(_) => grammar.station_fault(line)
    :panel(_) => grammar.panel_fault(line)
  }
}

fn parse_request(client: Client, line: [u8]) -> desk.Request {
  match client {
    :station(station) => :from_station(station, protocol.parse_station_message(line))
    :panel(_) => :from_panel(protocol.parse_panel_message(line))
  }
}

// The listener calls this when a connection ends, unless handle_connection returned normally.
fn send_goodbye(socket: net.Conn, reason: listener.EndReason) {
  match reason {
    :full => _ = Net.write(socket, "ERR try-later\n")
    :idle => _ = Net.write(socket, "ERR timed-out\n")
    :too_long => _ = Net.write(socket, "ERR line-too-long\n")
    :draining | :stopped(_) | :closed | :aborted => {}
  }
}
