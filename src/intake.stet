// Parses a signed-in client's line, and gives it a place in the inbox.
import ./attendance { Seat }
import ./desk
import ./grammar
import ./inbox { Inbox, Ticket }
import ./protocol
import ./replies
import ./roster { Client }

pub fn submit(client: Client, seat: Seat, line: [u8]) -> Ticket {
  claim never uses Inbox.add except [inbox.ask, inbox.refuse]

  // A line that doesn't parse never reaches the desk, and gets the error for its fault. Any other
  // gets the desk's answer.
  claim if fault_in(client, line) is some(fault) {
    inbox.ask never called
      and inbox.refuse.calls.size == 1
      and inbox.refuse(replies.for_fault(fault)) called
  } else {
    inbox.ask.calls.size == 1 and inbox.refuse never called
  }

  // Its ticket is for the one place that it takes in the inbox.
  claim inbox.lines_added() == [result.line]

  // The desk is asked just what the line says, and a station only speaks for its own point.
  claim before inbox.ask(request, _) {
    match request {
      :from_station(station, message) =>
        client == :station(station) and line.word_list() == grammar.station_words(message)
      :from_panel(message) =>
        client is :panel(_) and line.word_list() == grammar.panel_words(message)
    }
  }

  request = parse_request(client, line) catch fault {
    return inbox.refuse(replies.for_fault(fault))
  }

  inbox.ask(request, seat)
}

spec fn fault_in(client: Client, line: [u8]) -> protocol.Fault? {
  match client {
    :station(_) => grammar.station_fault(line)
    :panel(_) => grammar.panel_fault(line)
  }
}

fn parse_request(client: Client, line: [u8]) -> desk.Request {
  match client {
    :station(station) => :from_station(station, protocol.parse_station_message(line))
    :panel(_) => :from_panel(protocol.parse_panel_message(line))
  }
}
