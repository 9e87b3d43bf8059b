// Splits what a client sends into lines.
import server/listener
import ./attendance { Seat }
import ./inbox { Ticket }
import ./outbox

const max_line_size = 256
pub const line_timeout = 30s

// Returns none if there's a reply to send first, or a roll call to see to.
pub fn wait_for_line(
  edit connection: listener.Connection,
  seat: Seat,
  owed: Deque<Ticket>,
) -> List<u8>? {
  // Whatever line it reads, it returns, and it makes none up.
  claim every listener.Connection.read_line_or returned line { succeeds and result == line }
  claim every take_buffered_line returned line { line is none or (succeeds and result == line) }
  claim if succeeds and result is not none {
    listener.Connection.read_line_or returned _ or take_buffered_line returned some(_)
  }

  // A shutdown doesn't wait for a connection that is between requests.
  if owed.is_empty() { connection.mark_idle() }

  // A line with no ending yet may still have its CR.
  if connection.buffered().has('\n') or connection.buffered_size() > max_line_size + 1 {
    return take_buffered_line(edit connection) else fail listener.EndReason.too_long
  }

  seat.read_line(edit connection, max_line_size, owed)
}

// The listener's reads fail once one of its writes has, even for a line that it has buffered. They
// may also let another connection's request get between lines that arrived together.
fn take_buffered_line(edit connection: listener.Connection) -> List<u8>? {
  // It takes one whole line, or nothing.
  claim if result is some(line) {
    through_line = old connection.consumed + line
    line.size <= max_line_size
      and not line.has('\n')
      and (connection.consumed == through_line + "\n"
        or connection.consumed == through_line + "\r\n")
  } else {
    connection.consumed == old connection.consumed
  }

  end = try connection.buffered().find('\n')
  before_end = connection.buffered()[..end]
  line = copy (before_end.strip_suffix("\r") else before_end)
  if line.size > max_line_size { return none }
  connection.skip(end + 1)
  line
}

// The line may never end, so replies are sent and roll calls are answered in the meantime.
pub fn skip_long_line(edit connection: listener.Connection, seat: Seat, edit owed: Deque<Ticket>) {
  claim outbox.is_still_owed(old owed, owed)
  claim before Ticket.redeem(ticket) { outbox.is_next(old owed, ticket) }

  deadline = Clock.monotonic() + line_timeout
  while not connection.buffered().has('\n') {
    invariant outbox.is_still_owed(old owed, owed)

    connection.skip(connection.buffered_size())
    if seat.may_send_replies() { outbox.send_ready_replies(edit connection, seat, edit owed) }
    seat.wait_for_input(edit connection, deadline, owed)
  }

  connection.skip(connection.buffered().find_or_end('\n') + 1)
}
