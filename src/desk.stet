// The one task that reads and changes the saved state while clients are being served. The store may
// save overlapping changes in either order, but the desk takes requests in their turn. So a request
// to re-energize can't overtake the report of a lock that's still waiting for the disk.
import error
import server/rules
import server/saved_state
import ./inbox { Inbox }
import ./machine { Refusal }
import ./names { Name }
import ./protocol { PanelMessage, StationMessage }
import ./replies
import ./roster { Roster, Station }
import ./state { State, database }
import ./wording

pub type Request = from_station(Station, StationMessage) | from_panel(PanelMessage)

// What a request can ask to have saved.
type Change = report(Station, StationMessage) | grant(machine: Name, point: Name)

// Answers requests until it's canceled. A reply that confirms a change comes only once the change
// is on disk.
pub fn answer_requests(roster: Roster) {
  // Each request gets the reply that was worked out for it.
  claim before Inbox.answer(line, reply) {
    last inbox.next_request returned some(turn)
      and turn.line == line
      and if turn.may_run {
        last reply_to(_, turn.arrival.request) returned answer and answer == reply
      } else {
        reply == "ERR try-later"
      }
  }

  while inbox.next_request() is some(turn) {
    reply = if turn.may_run { reply_to(roster, turn.arrival.request) } else { replies.try_later }
    Inbox.answer(turn.line, reply)
  }
}

fn reply_to(roster: Roster, request: Request) -> Text {
  // A station hears OK exactly when the store has confirmed its report.
  claim if request is :from_station(station, message) {
    (result == "OK") == (save(:report(station, message), roster) returned _)
  }

  // A panel gets permission exactly when the store has confirmed that the point is released.
  claim if request is :from_panel(:energize(name, point)) {
    if save(:grant(name, point), roster) returned _ {
      result == "GRANTED {name} {point}"
    } else {
      not result.starts_with("GRANTED")
    }
  }

  // If the point is blocked, the panel is sent every line of what's blocking.
  claim every save failed failure {
    if failure is Refusal.blocked(point, later, inside) {
      result == wording.blocked(point, later, inside)
    }
  }

  // If it's unsafe to go in, the station is sent a line for every point that lacks the lock.
  claim every save failed failure {
    if failure is Refusal.unsafe(gaps) { result == wording.unsafe(gaps) }
  }

  // Nothing is saved but what was asked for, and only once.
  claim save.calls.size <= 1
  claim before save(change, used) {
    identical(used, roster) and match change {
      :report(station, message) => request == :from_station(station, message)
      :grant(name, point) => request == :from_panel(:energize(name, point))
    }
  }

  // The rules get to decide every report, and every request for a point that exists.
  claim if request is :from_station(_, _) { save called }
  claim if request is :from_panel(:energize(name, point))
      and roster.has(Station { machine: name, point }) {
    save called
  }

  answer(roster, request) catch e {
    match e {
      Refusal(refusal) => replies.for_refusal(refusal)
      error.Error(failure) => {
        Log.line("can't save a change: {failure}")
        replies.for_failure(failure)
      }
    }
  }
}

fn answer(roster: Roster, request: Request) -> Text {
  match request {
    :from_station(station, message) => {
      save(:report(station, message), roster)
      replies.ok
    }
    :from_panel(:machines) => replies.for_machines(roster.machines())
    :from_panel(:status(name)) =>
      replies.for_status(database.state().machine(name), points_of(roster, name))
    :from_panel(:worker(worker)) => replies.for_worker(worker, database.state(), roster.machines())
    :from_panel(:energize(name, point)) => {
      if not points_of(roster, name).has(point) { fail Refusal.no_such_point }
      save(:grant(name, point), roster)
      replies.for_grant(name, point)
    }
  }
}

fn save(change: Change, roster: Roster) {
  // The rules are asked about this change, and no other.
  claim before State.record(_, station, message, used) {
    change == :report(station, message) and identical(used, roster)
  }

  claim before State.release(_, name, point) { change == :grant(name, point) }
  claim if succeeds {
    match change {
      :report(station, message) => State.record(_, station, message, _) returned _
      :grant(name, point) => State.release(_, name, point) returned _
    }
  }

  // It makes one change, and only the rules or the store can turn that away.
  claim saved_state.Database.change.calls.size == 1
  claim if succeeds { saved_state.Database.change returned _ }
  claim if fails error.Error(_) { saved_state.Database.change failed _ }
  claim if fails Refusal(passed_on) {
    (any State.record failed original { identical(original, passed_on) })
      or (any State.release failed original { identical(original, passed_on) })
  }

  // A refusal edits nothing. It comes back as the change's result, since the store's claims say
  // nothing about what becomes of a failure.
  refusal: Refusal? = database.change(rules.no_caller(), (state, _) => {
    // The rules decide it once, on the store's own state and not on a copy.
    claim State.record.calls.size + State.release.calls.size == 1
    claim succeeds and (result is none) == (State.record returned _ or State.release returned _)
    claim if succeeds and result is none {
      (any State.record(changed, _, _, _) returned _ { identical(changed, state) })
        or (any State.release(changed, _, _) returned _ { identical(changed, state) })
    }

    apply(edit state, change, roster) catch reason { return some(reason) }
    none
  })

  if refusal is some(reason) { fail reason }
}

fn apply(edit state: State, change: Change, roster: Roster) {
  match change {
    :report(station, message) => state.record(station, message, roster)
    :grant(name, point) => state.release(name, point)
  }
}

fn points_of(roster: Roster, name: Name) -> List<Name> {
  roster.points_of(name) else fail Refusal.no_such_machine
}
