// lock-station --listen HOST:PORT [--data DIR]
//
// A server for lockout stations and supervisors' panels. README.md describes its protocol.
import cli
import net
import system
import tasks
import server/config
import server/rules
import server/saved_state
import ./desk
import ./roster { Roster, Station }
import ./service
import ./state { State, database }

// The machines only change by a station's report or a panel's request, whose rules are proved. The
// known points only change at startup.
claim never uses saved_state.Database.change except [desk.save, save_points]
claim never uses State.set_known_points except [save_points]
claim never uses service.serve except [save_points_and_serve]
claim never uses desk.save except [desk.reply_to]

data Options is cli.Cli {
  listen: net.Address,  // where stations and panels connect
  data: cli.File?,      // the folder that holds the isolations and locks (data by default)
}

// A point that's new in TOKENS is energized, so it would put the workers in its machine at risk.
fn check_workers(clients: Roster) {
  claim if succeeds {
    any State.unlocked_station(_, roster) returned none { identical(roster, clients) }
  }

  if database.state().unlocked_station(clients) is some((station, worker)) {
    fail config.exit_error(
      2,
      "{worker} is inside {station.machine}, so TOKENS can't add the point {station.point}",
    )
  }
}

// If an isolated point were renamed in TOKENS, its locks would stay under the old name, and the new
// name could be re-energized without them.
fn check_stations(clients: Roster) {
  if database.state().missing_station(clients) is some(station) {
    fail config.exit_error(
      2,
      "{station.machine} has {station.point} isolated, so TOKENS must keep its station",
    )
  }
}

// ENTER only looks at the points in TOKENS, so one that was left out by mistake could be live.
fn check_points(clients: Roster, retired: [Station]) {
  claim if succeeds {
    any State.dropped_points(_, roster, listed) returned dropped {
      identical(roster, clients) and listed == retired and dropped.is_empty()
    }
  }

  if clients.stations().first_where(station => retired.has(station)) is some(station) {
    fail config.exit_error(2, "RETIRED has {station.machine}/{station.point}, but so does TOKENS")
  }

  dropped = database.state().dropped_points(clients, retired)
  if not dropped.is_empty() {
    names = dropped.map(station => "{station.machine}/{station.point}").join(",")
    fail config.exit_error(2, "TOKENS lacks {names}. Only a point in RETIRED can be left out")
  }
}

// It writes nothing if they're saved already, so that the server can restart on a full disk.
fn save_points(points: [Station]) {
  claim never uses State.record
  claim never uses State.release

  if Set.of(points) == Set.of(database.state().known_points) { return }
  database.change(rules.no_caller(), (state, _) => state.set_known_points(points))
}

// The points are saved before any client can connect, and put back if none ever could.
fn save_points_and_serve(address: net.Address, clients: Roster) {
  claim before service.serve(_, served) {
    identical(served, clients)
      and last save_points(points) returned _
      and every station: Station { points.has(station) == clients.has(station) }
  }

  known = database.state().known_points
  save_points(clients.stations())
  if not service.serve(address, clients) {
    save_points(known)
    tasks.quit(1)
  }
}

pub fn main() {
  // It only serves the stations that it has checked for.
  claim before save_points_and_serve(_, served) {
    any check_workers(checked) returned _ { identical(checked, served) }
  }

  claim before save_points_and_serve(_, served) {
    any check_points(checked, _) returned _ { identical(checked, served) }
  }

  system.private_file_modes()  // so that this machine's other users can't read what it saves
  options = cli.read<Options>("lock-station")
  clients = roster.from_env()
  retired = roster.retired_from_env()
  data: Path = options.data?.path() else "data"
  with saved_state.Store = database.open_in(data) {
    check_workers(clients)
    check_stations(clients)
    check_points(clients, retired)
    database.upkeep().run(() => save_points_and_serve(options.listen, clients))
  }
}
