// The one task that reads and changes the saved state. The store may save overlapping changes in
// either order, but the desk takes requests as they arrived. So a request to re-energize can't
// overtake the report of a lock that's still waiting for the disk.
import error
import server/mailbox
import server/rules
import ./machine { Refusal }
import ./names { Name }
import ./protocol { PanelMessage, StationMessage }
import ./replies
import ./roster { Roster, Station }
import ./state { database }

pub type Request = from_station(Station, StationMessage) | from_panel(PanelMessage)

pub shared port Desk = mailbox.Mailbox<Request, Text>

// Returns the reply. One that confirms a change comes only once the change is on disk.
pub fn ask(request: Request) -> Text {
  mailbox.call(Desk, request) catch failure { replies.for_failure(failure) }
}

// Answers requests until it's canceled.
pub fn serve(roster: Roster) {
  mailbox.serve(Desk, request => {
    answer(roster, request) catch e {
      match e {
        Refusal(refusal) => replies.for_refusal(refusal)
        error.Error(failure) => {
          Log.line("can't save a change: {failure}")
          replies.for_failure(failure)
        }
      }
    }
  })
}

fn answer(roster: Roster, request: Request) -> Text {
  match request {
    :from_station(station, message) => {
      database.change(rules.no_caller(), (state, _) => state.record(station, message))
      "OK"
    }
    :from_panel(:machines) => replies.for_machines(roster.machines())
    :from_panel(:status(name)) =>
      replies.for_status(database.state().machine(name), points_of(roster, name))
    :from_panel(:energize(name, point)) => {
      if not points_of(roster, name).has(point) { fail Refusal.no_such_point }
      database.change(rules.no_caller(), (state, _) => state.re_energize(name, point))
      "GRANTED {name} {point}"
    }
  }
}

fn points_of(roster: Roster, name: Name) -> List<Name> {
  roster.points_of(name) else fail Refusal.no_such_machine
}
