// On each connection, signs the client in and then answers each line.
import server/auth_throttle
import server/listener
import server/saved_state
import ./inbox { Inbox, Ticket }
import ./intake
import ./outbox
import ./replies
import ./roll { Seat }
import ./roster { Client, Roster }

const max_line_size = 256
pub const line_timeout = 30s

// Enough to swap every lock on a full point without waiting for a reply.
const max_unanswered_reports = 256

pub fn handle_connection(edit connection: listener.Connection, roster: Roster) {
  converse(edit connection, roster) catch reason {
    // A line that was cut off mustn't run, since the start of one name can be another name.
    if reason is not :closed or connection.buffered_size() == 0 { fail reason }
    connection.send("{replies.unfinished_line}\n")
  }
}

fn converse(edit connection: listener.Connection, roster: Roster) {
  claim never uses Inbox.add except [read_next_line]

  // Lines are only run for the client who signed in.
  claim before read_next_line(_, _, client, _) {
    last sign_in returned signed_in and signed_in == some(client)
  }

  seat = roll.take_seat(connection.socket)
  client = sign_in(edit connection, seat, roster) else return
  if client is :panel(_) { seat.leave() }
  outbox.send(edit connection, seat, "{replies.for_sign_in(client)}\n")

  // A client can be silent for days. TCP keepalive drops one that's dead.
  connection.idle_timeout = forever
  answer_lines(edit connection, seat, client)
}

fn answer_lines(edit connection: listener.Connection, seat: Seat, client: Client) {
  // The nth reply is the one that the inbox holds for the nth line, and nothing else is sent.
  claim before Ticket.redeem(ticket) {
    inbox.lines_added().get(Ticket.redeem.calls.size) == ticket.line
  }

  claim never uses Ticket.redeem except [outbox.send_ready_replies]
  claim never uses outbox.send except [outbox.send_ready_replies]
  claim never uses listener.Connection.send except [outbox.send]
  claim never uses Net.write_some except [outbox.send]

  // A panel's replies can be large, and no lock is missed if its requests have to wait.
  max_unanswered = if client is :station(_) { max_unanswered_reports } else { 1 }
  var owed = Deque<Ticket>()
  loop {
    invariant outbox.lines_of(owed) == inbox.lines_added()[Ticket.redeem.calls.size..]

    // Replies are held back during a roll call, so that it waits for this many lines at most.
    if owed.size >= max_unanswered { seat.answer() }
    if not seat.is_called() {
      outbox.send_replies(edit connection, seat, edit owed, max_owed: max_unanswered - 1)
    }

    read_next_line(edit connection, seat, client, edit owed) catch reason {
      seat.leave()
      outbox.send_replies(edit connection, seat, edit owed, max_owed: 0)
      connection.mark_idle()  // Or the listener would reset the connection, and lose those replies.
      fail reason
    }
  }
}

// It goes on reading while the desk works, so that each line joins the inbox as it arrives. It
// returns without a line if there's a reply to send first, or a roll call to see to.
fn read_next_line(
  edit connection: listener.Connection,
  seat: Seat,
  client: Client,
  edit owed: Deque<Ticket>,
) {
  claim never uses Inbox.add except [intake.submit, inbox.refuse]

  // It reads at most one line. If that's whole, it's submitted once, as it was read.
  claim wait_for_line.calls.size == 1
  claim intake.submit.calls.size == if wait_for_line returned some(_) { 1 } else { 0 }
  claim before intake.submit(sender, _, line) {
    sender == client and last wait_for_line returned some(whole) and whole == line
  }

  // A line that's whole or too long gets one ticket, which goes behind those that were owed.
  claim Inbox.add.calls.size
    == if wait_for_line returned some(_) or wait_for_line failed :too_long { 1 } else { 0 }
  claim outbox.is_still_owed(old owed, owed)
  claim before Ticket.redeem(ticket) { outbox.is_next(old owed, ticket) }

  line = wait_for_line(edit connection, seat, owed) catch :too_long {
    owed.push_back(inbox.refuse(replies.line_too_long))
    return skip_long_line(edit connection, seat, edit owed)
  }

  if line is some(whole) { owed.push_back(intake.submit(client, seat, whole)) }
}

fn wait_for_line(
  edit connection: listener.Connection,
  seat: Seat,
  owed: Deque<Ticket>,
) -> List<u8>? {
  // Whatever line it reads, it returns, and it makes none up.
  claim every listener.Connection.read_line_or returned line { succeeds and result == line }
  claim every take_buffered_line returned line { line is none or (succeeds and result == line) }
  claim if succeeds and result is not none {
    listener.Connection.read_line_or returned _ or take_buffered_line returned some(_)
  }

  // A shutdown doesn't wait for a connection that is between requests.
  if owed.is_empty() { connection.mark_idle() }

  // A line with no ending yet may still have its CR.
  if connection.buffered().has('\n') or connection.buffered_size() > max_line_size + 1 {
    return take_buffered_line(edit connection) else fail listener.EndReason.too_long
  }

  if seat.is_called() {
    seat.read_or_answer(edit connection)
    return none
  }

  connection.read_line_or(max_line_size, seat.news(), () => has_news(seat, owed))
}

fn has_news(seat: Seat, owed: Deque<Ticket>) -> Bool {
  seat.is_called() or (owed.first() is some(oldest) and oldest.is_answered())
}

// The listener's reads fail once one of its writes has, even for a line that it has buffered. They
// may also let another connection's request get between lines that arrived together.
fn take_buffered_line(edit connection: listener.Connection) -> List<u8>? {
  // It takes one whole line, or nothing.
  claim if result is some(line) {
    through_line = old connection.consumed + line
    line.size <= max_line_size
      and not line.has('\n')
      and (connection.consumed == through_line + "\n"
        or connection.consumed == through_line + "\r\n")
  } else {
    connection.consumed == old connection.consumed
  }

  end = try connection.buffered().find('\n')
  before_end = connection.buffered()[..end]
  line = copy (before_end.strip_suffix("\r") else before_end)
  if line.size > max_line_size { return none }
  connection.skip(end + 1)
  line
}

// The line may never end, so replies are sent and roll calls are answered in the meantime.
fn skip_long_line(edit connection: listener.Connection, seat: Seat, edit owed: Deque<Ticket>) {
  claim outbox.is_still_owed(old owed, owed)
  claim before Ticket.redeem(ticket) { outbox.is_next(old owed, ticket) }

  deadline = Clock.monotonic() + line_timeout
  while not connection.buffered().has('\n') {
    invariant outbox.is_still_owed(old owed, owed)

    connection.skip(connection.buffered_size())
    if seat.is_called() {
      seat.read_or_answer(edit connection)
      continue
    }

    outbox.send_ready_replies(edit connection, seat, edit owed)
    time_left = max(deadline - Clock.monotonic(), 1ms)
    if connection.wait_for_input_or(seat.news(), time_left, () => has_news(seat, owed))
        is :timed_out {
      fail listener.EndReason.idle
    }
  }

  connection.skip(connection.buffered().find_or_end('\n') + 1)
}

// Returns none once it has told the client why not. The connection then has to close, since the
// client may be guessing tokens or speaking some other protocol.
fn sign_in(edit connection: listener.Connection, seat: Seat, roster: Roster) -> Client? {
  claim never uses saved_state.Store

  // Only a valid token signs a client in, and only as that token's holder.
  claim if succeeds and result is some(client) {
    last auth_throttle.verify_token_text returned :valid(name) and client == roster.client(name)
  }

  // A stranger only hears fixed words, which can't give away a token or a lock.
  claim never uses Net.write_some except [listener.Connection.send]
  claim before listener.Connection.send(_, bytes) {
    bytes == "ERR hello-expected\n" or bytes == "ERR bad-token\n" or bytes == "ERR try-later\n"
  }

  line = first_line(edit connection, seat).utf8_lossy()
  token = line.strip_prefix("HELLO ") else {
    connection.send("{replies.hello_expected}\n")
    return none
  }

  match auth_throttle.verify_token_text(connection.socket, token, roster.tokens) {
    :valid(name) => return roster.client(name)
    :invalid => connection.send("{replies.bad_token}\n")
    :try_later => connection.send("{replies.try_later}\n")
  }

  none
}

fn first_line(edit connection: listener.Connection, seat: Seat) -> List<u8> {
  loop {
    if wait_for_line(edit connection, seat, Deque()) is some(line) { return line }
  }
}
