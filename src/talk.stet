// On each connection, signs the client in and then answers each line.
import tasks
import server/auth_throttle
import server/listener
import server/saved_state
import ./desk
import ./grammar
import ./inbox { Inbox, Ticket }
import ./protocol
import ./replies
import ./roll { Seat }
import ./roster { Client, Roster }

const max_line_size = 256
pub const line_timeout = 30s

// Enough to swap every lock on a full point without waiting for a reply.
const max_unanswered_reports = 256

pub fn handle_connection(edit connection: listener.Connection, roster: Roster) {
  converse(edit connection, roster) catch reason {
    // A line that was cut off mustn't run, since the start of one name can be another name.
    if reason is not :closed or connection.buffered_size() == 0 { fail reason }
    connection.send("{replies.unfinished_line}\n")
  }
}

fn converse(edit connection: listener.Connection, roster: Roster) {
  claim never uses Inbox.add except [read_next_line]

  // Lines are only run for the client who signed in.
  claim before read_next_line(_, _, client, _) {
    last sign_in returned signed_in and signed_in == some(client)
  }

  seat = roll.take_seat(connection.socket)
  client = sign_in(edit connection, seat, roster) else return
  if client is :panel(_) { seat.leave() }
  send(edit connection, seat, "{replies.for_sign_in(client)}\n")

  // A client can be silent for days. TCP keepalive drops one that's dead.
  connection.idle_timeout = forever
  answer_lines(edit connection, seat, client)
}

fn answer_lines(edit connection: listener.Connection, seat: Seat, client: Client) {
  // The nth reply is the one that the inbox holds for the nth line, and nothing else is sent.
  claim before Ticket.redeem(ticket) {
    numbers_given().get(Ticket.redeem.calls.size) == ticket.line
  }

  claim never uses Ticket.redeem except [send_ready_replies]
  claim never uses send except [send_ready_replies]
  claim never uses listener.Connection.send except [send]
  claim never uses Net.write_some except [send]

  // A panel's replies can be large, and no lock is missed if its requests have to wait.
  max_unanswered = if client is :station(_) { max_unanswered_reports } else { 1 }
  var owed = Deque<Ticket>()
  loop {
    invariant numbers_in(owed) == numbers_given()[Ticket.redeem.calls.size..]

    // Replies are held back during a roll call, so that it waits for this many lines at most.
    if owed.size >= max_unanswered { seat.answer() }
    if not seat.is_called() {
      send_replies(edit connection, seat, edit owed, leave: max_unanswered - 1)
    }

    read_next_line(edit connection, seat, client, edit owed) catch reason {
      seat.leave()
      send_replies(edit connection, seat, edit owed, leave: 0)
      connection.mark_idle()  // Or the listener would reset the connection, and lose those replies.
      fail reason
    }
  }
}

// The inbox's number for each line that this call has read, in order. Adding one can't fail.
spec fn numbers_given() -> [Int] { Inbox.add.calls.map(call => call.result else 0) }

spec fn numbers_in(owed: Deque<Ticket>) -> [Int] { owed.map(ticket => ticket.line) }

// The tickets in `was` come first, and then this call's own. `now` is all of those, in order, apart
// from the oldest few that it has redeemed.
spec fn is_still_owed(was: Deque<Ticket>, now: Deque<Ticket>) -> Bool {
  lines = numbers_in(was) + numbers_given()
  Ticket.redeem.calls.size <= lines.size and numbers_in(now) == lines[Ticket.redeem.calls.size..]
}

// Whether `ticket` is the oldest of those that hasn't been redeemed.
spec fn is_next(was: Deque<Ticket>, ticket: Ticket) -> Bool {
  (numbers_in(was) + numbers_given()).get(Ticket.redeem.calls.size) == ticket.line
}

// It goes on reading while the desk works, so that each line joins the inbox as it arrives. It
// returns without a line if there's a reply to send first, or a roll call to see to.
fn read_next_line(
  edit connection: listener.Connection,
  seat: Seat,
  client: Client,
  edit owed: Deque<Ticket>,
) {
  claim never uses Inbox.add except [submit, inbox.refuse]

  // It reads at most one line. If that's whole, it's submitted once, as it was read.
  claim wait_for_line.calls.size == 1
  claim submit.calls.size == if wait_for_line returned some(_) { 1 } else { 0 }
  claim before submit(sender, _, line) {
    sender == client and last wait_for_line returned some(whole) and whole == line
  }

  // A line that's whole or too long gets one ticket, which goes behind those that were owed.
  claim Inbox.add.calls.size
    == if wait_for_line returned some(_) or wait_for_line failed :too_long { 1 } else { 0 }
  claim is_still_owed(old owed, owed)
  claim before Ticket.redeem(ticket) { is_next(old owed, ticket) }

  line = wait_for_line(edit connection, seat, owed) catch :too_long {
    owed.push_back(inbox.refuse(replies.line_too_long))
    return skip_long_line(edit connection, seat, edit owed)
  }

  if line is some(whole) { owed.push_back(submit(client, seat, whole)) }
}

fn wait_for_line(
  edit connection: listener.Connection,
  seat: Seat,
  owed: Deque<Ticket>,
) -> List<u8>? {
  // Whatever line it reads, it returns, and it makes none up.
  claim every listener.Connection.read_line_or returned line { succeeds and result == line }
  claim every take_buffered_line returned line { line is none or (succeeds and result == line) }
  claim if succeeds and result is not none {
    listener.Connection.read_line_or returned _ or take_buffered_line returned some(_)
  }

  // A shutdown doesn't wait for a connection that is between requests.
  if owed.is_empty() { connection.mark_idle() }

  // A line with no ending yet may still have its CR.
  if connection.buffered().has('\n') or connection.buffered_size() > max_line_size + 1 {
    return take_buffered_line(edit connection) else fail listener.EndReason.too_long
  }

  if seat.is_called() {
    seat.read_or_answer(edit connection)
    return none
  }

  connection.read_line_or(max_line_size, seat.news(), () => has_news(seat, owed))
}

fn has_news(seat: Seat, owed: Deque<Ticket>) -> Bool {
  seat.is_called() or (owed.first() is some(oldest) and oldest.is_answered())
}

// The listener's reads fail once one of its writes has, even for a line that it has buffered. They
// may also let another connection's request get between lines that arrived together.
fn take_buffered_line(edit connection: listener.Connection) -> List<u8>? {
  // It takes one whole line, or nothing.
  claim if result is some(line) {
    through_line = old connection.consumed + line
    line.size <= max_line_size
      and not line.has('\n')
      and (connection.consumed == through_line + "\n"
        or connection.consumed == through_line + "\r\n")
  } else {
    connection.consumed == old connection.consumed
  }

  end = try connection.buffered().find('\n')
  before_end = connection.buffered()[..end]
  line = copy (before_end.strip_suffix("\r") else before_end)
  if line.size > max_line_size { return none }
  connection.skip(end + 1)
  line
}

// The line may never end, so replies are sent and roll calls are answered in the meantime.
fn skip_long_line(edit connection: listener.Connection, seat: Seat, edit owed: Deque<Ticket>) {
  claim is_still_owed(old owed, owed)
  claim before Ticket.redeem(ticket) { is_next(old owed, ticket) }

  deadline = Clock.monotonic() + line_timeout
  while not connection.buffered().has('\n') {
    invariant is_still_owed(old owed, owed)

    connection.skip(connection.buffered_size())
    if seat.is_called() {
      seat.read_or_answer(edit connection)
      continue
    }

    send_ready_replies(edit connection, seat, edit owed)
    time_left = max(deadline - Clock.monotonic(), 1ms)
    if connection.wait_for_input_or(seat.news(), time_left, () => has_news(seat, owed))
        is :timed_out {
      fail listener.EndReason.idle
    }
  }

  connection.skip(connection.buffered().find_or_end('\n') + 1)
}

// Sends the replies that are ready, and waits for more until at most `leave` are owed.
fn send_replies(
  edit connection: listener.Connection,
  seat: Seat,
  edit owed: Deque<Ticket>,
  leave: Int,
) {
  claim is_still_owed(old owed, owed)
  claim before Ticket.redeem(ticket) { is_next(old owed, ticket) }

  loop {
    invariant is_still_owed(old owed, owed)

    send_ready_replies(edit connection, seat, edit owed)
    if owed.size <= leave { return }
    _excuse = seat.excuse()
    _ = seat.news().wait_until(() => owed[0].is_answered())
  }
}

// When a shutdown runs out of time, there's only one more write, so every line is answered in it.
fn send_ready_replies(edit connection: listener.Connection, seat: Seat, edit owed: Deque<Ticket>) {
  // It sends every reply that it redeems, as it is, once and in order.
  claim before send(_, _, bytes) { bytes == lines_redeemed() }
  claim before Ticket.redeem(_) { send never called }
  claim send.calls.size == if Ticket.redeem called { 1 } else { 0 }

  claim is_still_owed(old owed, owed)
  claim before Ticket.redeem(ticket) { is_next(old owed, ticket) }

  var text = ""
  while owed.first() is some(oldest) and (oldest.is_answered() or tasks.is_canceled()) {
    invariant is_still_owed(old owed, owed)

    ticket = owed.pop_front() else panic("it has a first ticket")
    text.add("{ticket.redeem()}\n")
  }

  if not text.is_empty() { send(edit connection, seat, text) }
}

// If the client has gone, the bytes are dropped. Its lines are still run, until a read fails.
fn send(edit connection: listener.Connection, seat: Seat, bytes: [u8]) {
  // It sends the bytes as they are, and once.
  claim Net.write_some called
  claim before Net.write_some(_, written) { written == bytes }
  claim before listener.Connection.send(_, rest) {
    last Net.write_some returned :sent(size) and rest == bytes[size..]
  }

  claim listener.Connection.send.calls.size <= 1

  :sent(size) = Net.write_some(connection.socket, bytes) else return
  if size == bytes.size { return }

  // The client has left no room for more, and only then do roll calls stop waiting for it.
  _excuse = seat.excuse()
  {
    connection.send(bytes[size..])
    connection.flush()
  } catch _ {
    Net.shutdown(connection.socket)  // Or a later reply could pass for the one that was lost.
  }
}

spec fn lines_redeemed() -> [u8] {
  Ticket.redeem.calls.flat_map(call => (call.result else "") + "\n")
}

// Returns none once it has told the client why not. The connection then has to close, since the
// client may be guessing tokens or speaking some other protocol.
fn sign_in(edit connection: listener.Connection, seat: Seat, roster: Roster) -> Client? {
  claim never uses saved_state.Store

  // Only a valid token signs a client in, and only as that token's holder.
  claim if succeeds and result is some(client) {
    last auth_throttle.verify_token_text returned :valid(name) and client == roster.client(name)
  }

  // A stranger only hears fixed words, which can't give away a token or a lock.
  claim never uses Net.write_some except [listener.Connection.send]
  claim before listener.Connection.send(_, bytes) {
    bytes == "ERR hello-expected\n" or bytes == "ERR bad-token\n" or bytes == "ERR try-later\n"
  }

  line = first_line(edit connection, seat).utf8_lossy()
  token = line.strip_prefix("HELLO ") else {
    connection.send("{replies.hello_expected}\n")
    return none
  }

  match auth_throttle.verify_token_text(connection.socket, token, roster.tokens) {
    :valid(name) => return roster.client(name)
    :invalid => connection.send("{replies.bad_token}\n")
    :try_later => connection.send("{replies.try_later}\n")
  }

  none
}

fn first_line(edit connection: listener.Connection, seat: Seat) -> List<u8> {
  loop {
    if wait_for_line(edit connection, seat, Deque()) is some(line) { return line }
  }
}

fn submit(client: Client, seat: Seat, line: [u8]) -> Ticket {
  claim never uses Inbox.add except [inbox.ask, inbox.refuse]

  // A line that doesn't parse never reaches the desk, and gets the error for its fault. Any other
  // gets the desk's answer.
  claim if fault_in(client, line) is some(fault) {
    inbox.ask never called
      and inbox.refuse.calls.size == 1
      and inbox.refuse(replies.for_fault(fault)) called
  } else {
    inbox.ask.calls.size == 1 and inbox.refuse never called
  }

  // Its ticket is for the one place that it takes in the inbox.
  claim numbers_given() == [result.line]

  // The desk is asked just what the line says, and a station only speaks for its own point.
  claim before inbox.ask(request, _) {
    match request {
      :from_station(station, message) =>
        client == :station(station) and line.word_list() == grammar.station_words(message)
      :from_panel(message) =>
        client is :panel(_) and line.word_list() == grammar.panel_words(message)
    }
  }

  request = parse_request(client, line) catch fault {
    return inbox.refuse(replies.for_fault(fault))
  }

  inbox.ask(request, seat)
}

spec fn fault_in(client: Client, line: [u8]) -> protocol.Fault? {
  match client {
    :station(_) => grammar.station_fault(line)
    :panel(_) => grammar.panel_fault(line)
  }
}

fn parse_request(client: Client, line: [u8]) -> desk.Request {
  match client {
    :station(station) => :from_station(station, protocol.parse_station_message(line))
    :panel(_) => :from_panel(protocol.parse_panel_message(line))
  }
}
