// Listens for clients, and runs a task for each one beside the desk's.
import net { LocalPort }
import serving
import server/listener
import server/saved_state
import ./desk
import ./door
import ./inbox { Inbox }
import ./input
import ./replies
import ./roll { Roll }
import ./roster { Roster }
import ./talk

const options: listener.Options = listener.Options {
  request_read_timeout: input.line_timeout,
  shutdown_timeout: 4s,
}

// Serves until the process is told to stop. Returns false if it can't listen.
pub fn serve(address: net.Address, roster: Roster) -> Bool {
  // Apart from what the desk saves, serving only reads the store.
  claim never uses saved_state.Store except [desk.save, saved_state.Database.state]
  claim never uses Inbox.answer except [desk.answer_requests]

  _serving = serving.begin()
  socket = net.listen(address.host, address.port) catch e {
    Log.line("{e}")
    return false
  }

  port = LocalPort.of_conn(socket) else panic("it's listening on a TCP port")
  Console.line("listening on {address.line_with_port(port)}")
  with Inbox = inbox.new(), Roll = roll.new() {
    listener.serve_on(
      socket,
      options,
      () => door.accept(socket),
      connection => talk.handle_connection(edit connection, roster),
      send_goodbye,
      background: () => desk.answer_requests(roster),
    )
  }

  true
}

// The listener calls this when a connection ends, unless talk.handle_connection returned normally.
fn send_goodbye(socket: net.Conn, reason: listener.EndReason) {
  Roll.cancel_reservation(socket.id())
  match reason {
    :full => _ = Net.write(socket, "{replies.try_later}\n")
    :idle => _ = Net.write(socket, "{replies.timed_out}\n")
    :too_long => _ = Net.write(socket, "{replies.line_too_long}\n")
    :draining | :stopped(_) | :closed | :aborted => {}
  }
}
