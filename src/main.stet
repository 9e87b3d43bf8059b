// lock-station --listen HOST:PORT [--data DIR]
//
// A server for lockout stations and supervisors' panels. README.md describes its protocol.
import cli
import net
import system
import server/config
import server/saved_state
import ./desk
import ./roster { Roster }
import ./state { State, database }
import ./talk

// The saved state only changes by a station's report or a panel's request, whose rules are proved.
claim never uses saved_state.Database.change except [desk.save_report, desk.save_grant]
claim never uses desk.save_report except [desk.reply_to]
claim never uses desk.save_grant except [desk.reply_to]

data Options is cli.Cli {
  listen: net.Address,  // where stations and panels connect
  data: cli.File?,      // the folder that holds the isolations and locks (data by default)
}

// A point that's new in TOKENS is energized, so it would put the workers in its machine at risk.
fn check_workers(clients: Roster) {
  claim if succeeds {
    any State.unlocked_station(_, roster) returned none { identical(roster, clients) }
  }

  if database.state().unlocked_station(clients) is some((station, worker)) {
    fail config.exit_error(
      2,
      "{worker} is inside {station.machine}, so TOKENS can't add the point {station.point}",
    )
  }
}

// If an isolated point were renamed in TOKENS, its locks would stay under the old name, and the new
// name could be re-energized without them.
fn check_stations(clients: Roster) {
  if database.state().missing_station(clients) is some(station) {
    fail config.exit_error(
      2,
      "{station.machine} has {station.point} isolated, so TOKENS must keep its station",
    )
  }
}

fn main() {
  // It only serves the stations that it has checked for.
  claim before talk.serve(_, served) {
    any check_workers(checked) returned _ { identical(checked, served) }
  }

  system.private_file_modes()  // so that this machine's other users can't read what it saves
  options = cli.read<Options>("lock-station")
  clients = roster.from_env()
  data: Path = options.data?.path() else "data"
  with saved_state.Store = database.open_in(data) {
    check_workers(clients)
    check_stations(clients)
    database.upkeep().run(() => talk.serve(options.listen, clients))
  }
}
