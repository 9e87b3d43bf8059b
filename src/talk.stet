// On each connection, signs the client in and then answers each line.
import server/listener
import ./attendance { Seat }
import ./greeting
import ./inbox { Inbox, Ticket }
import ./input { skip_long_line, wait_for_line }
import ./intake
import ./outbox
import ./replies
import ./roster { Client, Roster }

// Enough to swap every lock on a full point without waiting for a reply.
const max_unanswered_reports = 256

pub fn handle_connection(edit connection: listener.Connection, roster: Roster) {
  converse(edit connection, roster) catch reason {
    // A line that was cut off mustn't run, since the start of one name can be another name.
    if reason is not :closed or connection.buffered_size() == 0 { fail reason }
    connection.send("{replies.unfinished_line}\n")
  }
}

fn converse(edit connection: listener.Connection, roster: Roster) {
  claim never uses Inbox.add except [read_next_line]

  // Lines are only run for the client who signed in.
  claim before read_next_line(_, _, client, _) {
    last greeting.sign_in returned signed_in and signed_in == some(client)
  }

  seat = attendance.take_seat(connection.socket)
  client = greeting.sign_in(edit connection, seat, roster) else return
  seat.leave_if_panel(client)
  outbox.send(edit connection, seat, "{replies.for_sign_in(client)}\n")

  // A client can be silent for days. TCP keepalive drops one that's dead.
  connection.idle_timeout = forever
  answer_lines(edit connection, seat, client)
}

fn answer_lines(edit connection: listener.Connection, seat: Seat, client: Client) {
  // The nth reply is the one that the inbox holds for the nth line, and nothing else is sent.
  claim before Ticket.redeem(ticket) {
    inbox.lines_added().get(Ticket.redeem.calls.size) == ticket.line
  }

  claim never uses Ticket.redeem except [outbox.send_ready_replies]
  claim never uses outbox.send except [outbox.send_ready_replies]
  claim never uses listener.Connection.send except [outbox.send]
  claim never uses Net.write_some except [outbox.send]

  // A panel's replies can be large, and no lock is missed if its requests have to wait.
  max_unanswered = if client is :station(_) { max_unanswered_reports } else { 1 }
  var owed = Deque<Ticket>()
  loop {
    invariant outbox.lines_of(owed) == inbox.lines_added()[Ticket.redeem.calls.size..]

    seat.answer_if_full(owed, max_unanswered)
    if seat.may_send_replies() {
      outbox.send_replies(edit connection, seat, edit owed, max_owed: max_unanswered - 1)
    }

    read_next_line(edit connection, seat, client, edit owed) catch reason {
      seat.leave_after_last_line()
      outbox.send_replies(edit connection, seat, edit owed, max_owed: 0)
      connection.mark_idle()  // Or the listener would reset the connection, and lose those replies.
      fail reason
    }
  }
}

// It goes on reading while the desk works, so that each line joins the inbox as it arrives. It
// returns without a line if there's a reply to send first, or a roll call to see to.
fn read_next_line(
  edit connection: listener.Connection,
  seat: Seat,
  client: Client,
  edit owed: Deque<Ticket>,
) {
  claim never uses Inbox.add except [intake.submit, inbox.refuse]

  // It reads at most one line. If that's whole, it's submitted once, as it was read.
  claim wait_for_line.calls.size == 1
  claim intake.submit.calls.size == if wait_for_line returned some(_) { 1 } else { 0 }
  claim before intake.submit(sender, _, line) {
    sender == client and last wait_for_line returned some(whole) and whole == line
  }

  // A line that's whole or too long gets one ticket, which goes behind those that were owed.
  claim Inbox.add.calls.size
    == if wait_for_line returned some(_) or wait_for_line failed :too_long { 1 } else { 0 }
  claim outbox.is_still_owed(old owed, owed)
  claim before Ticket.redeem(ticket) { outbox.is_next(old owed, ticket) }

  line = wait_for_line(edit connection, seat, owed) catch :too_long {
    owed.push_back(inbox.refuse(replies.line_too_long))
    return skip_long_line(edit connection, seat, edit owed)
  }

  if line is some(whole) { owed.push_back(intake.submit(client, seat, whole)) }
}
