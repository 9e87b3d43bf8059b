// The one task that reads and changes the saved state. The store may save overlapping changes in
// either order, but the desk takes requests as they arrived. So a request to re-energize can't
// overtake the report of a lock that's still waiting for the disk.
import error
import server/mailbox
import server/rules
import ./machine { Refusal }
import ./protocol { StationMessage }
import ./replies
import ./roster { Station }
import ./state { database }

pub type Request = from_station(Station, StationMessage)

pub shared port Desk = mailbox.Mailbox<Request, Text>

// Returns the reply. One that confirms a change comes only once the change is on disk.
pub fn ask(request: Request) -> Text {
  mailbox.call(Desk, request) catch failure { replies.for_failure(failure) }
}

// Answers requests until it's canceled.
pub fn serve() {
  mailbox.serve(Desk, request => {
    answer(request) catch e {
      match e {
        Refusal(refusal) => replies.for_refusal(refusal)
        error.Error(failure) => {
          Log.line("can't save a change: {failure}")
          replies.for_failure(failure)
        }
      }
    }
  })
}

fn answer(request: Request) -> Text {
  match request {
    :from_station(station, message) => {
      database.change(rules.no_caller(), (state, _) => state.record(station, message))
      "OK"
    }
  }
}
