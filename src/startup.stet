// Checks TOKENS and RETIRED against the saved data, before anything is changed.
import server/config
import ./roster { Roster, Station }
import ./state { State, database }

// The owner is only told of the first check that fails, and one mistake can fail several, as a
// renamed point does. So those about workers and locks come first, and the one that suggests
// RETIRED comes last, since retiring a point wouldn't get it past the others.
pub fn check_settings(clients: Roster, retired: [Station]) {
  check_no_worker_is_exposed(clients)
  check_no_lockout_is_stranded(clients)
  check_no_retired_point_is_kept(clients, retired)
  check_no_point_is_dropped(clients, retired)
}

// A point that's new in TOKENS is energized, so it would put the workers in its machine at risk.
fn check_no_worker_is_exposed(clients: Roster) {
  claim if succeeds {
    any State.exposed_worker(_, roster) returned none { identical(roster, clients) }
  }

  if database.state().exposed_worker(clients) is some((worker, station)) {
    fail config.exit_error(
      2,
      "{worker} is inside {station.machine}, so TOKENS can't add the point {station.point}",
    )
  }
}

// If an isolated point were renamed in TOKENS, its locks would stay under the old name, and the new
// name could be re-energized without them.
fn check_no_lockout_is_stranded(clients: Roster) {
  if database.state().stranded_lockout(clients) is some(station) {
    fail config.exit_error(
      2,
      "{station.machine} has {station.point} isolated, so TOKENS must keep its station",
    )
  }
}

fn check_no_retired_point_is_kept(clients: Roster, retired: [Station]) {
  if clients.stations().first_where(station => retired.has(station)) is some(station) {
    fail config.exit_error(2, "RETIRED has {station.machine}/{station.point}, but so does TOKENS")
  }
}

// ENTER only looks at the points in TOKENS, so one that was left out by mistake could be live.
fn check_no_point_is_dropped(clients: Roster, retired: [Station]) {
  claim if succeeds {
    any State.dropped_points(_, roster, listed) returned dropped {
      identical(roster, clients) and listed == retired and dropped.is_empty()
    }
  }

  dropped = database.state().dropped_points(clients, retired)
  if not dropped.is_empty() {
    names = dropped.map(station => "{station.machine}/{station.point}").join(",")
    fail config.exit_error(2, "TOKENS lacks {names}. Only a point in RETIRED can be left out")
  }
}
