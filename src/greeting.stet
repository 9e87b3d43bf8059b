// Signs a client in, by the HELLO on its first line.
import server/auth_throttle
import server/listener
import server/saved_state
import ./attendance { Seat }
import ./input
import ./replies
import ./roster { Client, Roster }

// Returns none once it has told the client why not. The connection then has to close, since the
// client may be guessing tokens or speaking some other protocol.
pub fn sign_in(edit connection: listener.Connection, seat: Seat, roster: Roster) -> Client? {
  claim never uses saved_state.Store

  // Only a valid token signs a client in, and only as that token's holder.
  claim if succeeds and result is some(client) {
    last auth_throttle.verify_token_text returned :valid(name) and client == roster.client(name)
  }

  // A stranger only hears fixed words, which can't give away a token or a lock.
  claim never uses Net.write_some except [listener.Connection.send]
  claim before listener.Connection.send(_, bytes) {
    bytes == "ERR hello-expected\n" or bytes == "ERR bad-token\n" or bytes == "ERR try-later\n"
  }

  line = first_line(edit connection, seat).utf8_lossy()
  token = line.strip_prefix("HELLO ") else {
    connection.send("{replies.hello_expected}\n")
    return none
  }

  match auth_throttle.verify_token_text(connection.socket, token, roster.tokens) {
    :valid(name) => return roster.client(name)
    :invalid => connection.send("{replies.bad_token}\n")
    :try_later => connection.send("{replies.try_later}\n")
  }

  none
}

fn first_line(edit connection: listener.Connection, seat: Seat) -> List<u8> {
  loop {
    if input.wait_for_line(edit connection, seat, Deque()) is some(line) { return line }
  }
}
