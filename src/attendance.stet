// One connection's part in roll calls (see roll.stet). All of it is here. A connection:
// - answers when its socket has nothing more to read, or it reaches its limit of reads or of lines
// - is excused while it waits for the desk, or for its client to make room for a reply
// - leaves once it can have no more reports to give
//
// A call waits for every seat, so a connection mustn't wait for long anywhere else.
must only panic explicitly

import net
import server/listener
import ./inbox { Ticket }
import ./roll { Roll, SeatId }
import ./roster { Client }

// A connection's place on the roll. Calls wait for it until it leaves or is dropped.
pub unique type Seat { pub readonly id: SeatId } cleanup Roll.leave(id)

pub fn take_seat(socket: net.ConnId) -> Seat {
  Seat { id: Roll.take_reserved(socket) else panic("every connection comes in by the door") }
}

// ## Answering
// Before any of these answers, every whole line that has been read has to be in the inbox.

// Returns none if there's a roll call or a reply to see to first.
pub fn Seat.read_line(
  self,
  edit connection: listener.Connection,
  max_size: Int,
  owed: Deque<Ticket>,
) -> List<u8>? {
  if @attend_call(edit connection) { return none }
  connection.read_line_or(max_size, roll.news_for(@id), () => @has_news(owed))
}

// Returns when there's more input, or a roll call or a reply to see to.
pub fn Seat.wait_for_input(
  self,
  edit connection: listener.Connection,
  deadline: MonotonicTime,
  owed: Deque<Ticket>,
) {
  if @attend_call(edit connection) { return }
  time_left = max(deadline - Clock.monotonic(), 1ms)
  outcome = connection.wait_for_input_or(roll.news_for(@id), time_left, () => @has_news(owed))
  if outcome is :timed_out { fail listener.EndReason.idle }
}

// Lines beyond the limit count as arriving later.
pub fn Seat.answer_if_full(self, owed: Deque<Ticket>, max_unanswered: Int) {
  if owed.size >= max_unanswered { @answer() }
}

// Replies are held back during a call, so that a client who never stops sending reaches that limit.
pub fn Seat.may_send_replies(self) -> Bool { not Roll.is_called(@id) }

// Reads more if the socket has more, and otherwise answers. Returns false if there's no call.
fn Seat.attend_call(self, edit connection: listener.Connection) -> Bool {
  if not Roll.is_called(@id) { return false }
  if Net.peek(connection.socket) is :quiet {
    @answer()
  } else {
    Roll.count_read(@id)
    if Roll.overdue_call(@id) is some(overdue) { Roll.answer(@id, overdue) }
    connection.fill_buffer()
  }

  true
}

fn Seat.answer(self) { Roll.answer(@id, Roll.latest_call()) }

fn Seat.has_news(self, owed: Deque<Ticket>) -> Bool {
  Roll.is_called(@id) or (owed.first() is some(oldest) and oldest.is_answered())
}

// ## Being excused

// The desk may itself be waiting for a call to finish.
pub fn Seat.wait_for_desk(self, ticket: Ticket) {
  _excuse = @excuse()
  _ = roll.news_for(@id).wait_until(() => ticket.is_answered())
}

// For bytes that the client has left no room for. It may never read them.
pub fn Seat.send_when_there_is_room(self, edit connection: listener.Connection, bytes: [u8]) {
  _excuse = @excuse()
  connection.send(bytes)
  connection.flush()
}

// Until this is dropped, calls don't wait for the connection, whose lines count as arriving later.
unique type Excuse { id: SeatId } cleanup Roll.set_excused(id, false)

fn Seat.excuse(self) -> Excuse {
  Roll.set_excused(@id, true)
  Excuse { id: @id }
}

// ## Leaving

// A call only looks for reports, and a panel never sends any.
pub fn Seat.leave_if_panel(self, client: Client) {
  if client is :panel(_) { Roll.leave(@id) }
}

// Nothing more will be read, though the connection may stay to send the replies that it owes.
pub fn Seat.leave_after_last_line(self) { Roll.leave(@id) }
