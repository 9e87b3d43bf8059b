// Sends a connection's replies, in the order of its lines. `owed` has a ticket for each line that
// hasn't had its reply, with the oldest first.
import tasks
import server/listener
import ./attendance { Seat }
import ./inbox { Ticket }

pub spec fn lines_of(owed: Deque<Ticket>) -> [Int] { owed.map(ticket => ticket.line) }

// The tickets in `was` come first, and then this call's own. `now` is all of those, in order, apart
// from the oldest few that it has redeemed.
pub spec fn is_still_owed(was: Deque<Ticket>, now: Deque<Ticket>) -> Bool {
  lines = lines_of(was) + inbox.lines_added()
  Ticket.redeem.calls.size <= lines.size and lines_of(now) == lines[Ticket.redeem.calls.size..]
}

// Whether `ticket` is the oldest of those that hasn't been redeemed.
pub spec fn is_next(was: Deque<Ticket>, ticket: Ticket) -> Bool {
  (lines_of(was) + inbox.lines_added()).get(Ticket.redeem.calls.size) == ticket.line
}

// Sends the replies that are ready, and waits for more until at most `max_owed` are owed.
pub fn send_replies(
  edit connection: listener.Connection,
  seat: Seat,
  edit owed: Deque<Ticket>,
  max_owed: Int,
) {
  claim is_still_owed(old owed, owed)
  claim before Ticket.redeem(ticket) { is_next(old owed, ticket) }

  loop {
    invariant is_still_owed(old owed, owed)

    send_ready_replies(edit connection, seat, edit owed)
    if owed.size <= max_owed { return }
    seat.wait_for_desk(owed[0])
  }
}

// When a shutdown runs out of time, there's only one more write, so every line is answered in it.
pub fn send_ready_replies(
  edit connection: listener.Connection,
  seat: Seat,
  edit owed: Deque<Ticket>,
) {
  // It sends every reply that it redeems, as it is, once and in order.
  claim before send(_, _, bytes) { bytes == replies_redeemed() }
  claim before Ticket.redeem(_) { send never called }
  claim send.calls.size == if Ticket.redeem called { 1 } else { 0 }

  claim is_still_owed(old owed, owed)
  claim before Ticket.redeem(ticket) { is_next(old owed, ticket) }

  var text = ""
  while owed.first() is some(oldest) and (oldest.is_answered() or tasks.is_canceled()) {
    invariant is_still_owed(old owed, owed)

    ticket = owed.pop_front() else panic("it has a first ticket")
    text.add("{ticket.redeem()}\n")
  }

  if not text.is_empty() { send(edit connection, seat, text) }
}

// If the client has gone, the bytes are dropped. Its lines are still run, until a read fails.
pub fn send(edit connection: listener.Connection, seat: Seat, bytes: [u8]) {
  // It sends the bytes as they are, and once.
  claim Net.write_some called
  claim before Net.write_some(_, written) { written == bytes }
  claim before listener.Connection.send(_, rest) {
    last Net.write_some returned :sent(size) and rest == bytes[size..]
  }

  claim listener.Connection.send.calls.size <= 1

  :sent(size) = Net.write_some(connection.socket, bytes) else return
  if size == bytes.size { return }
  seat.send_when_there_is_room(edit connection, bytes[size..]) catch _ {
    Net.shutdown(connection.socket)  // Or a later reply could pass for the one that was lost.
  }
}

spec fn replies_redeemed() -> [u8] {
  Ticket.redeem.calls.flat_map(call => (call.result else "") + "\n")
}
