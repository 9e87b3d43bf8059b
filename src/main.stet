// lock-station --listen HOST:PORT [--data DIR]
//
// A server for lockout stations and supervisors' panels. README.md describes its protocol.
import cli
import net
import system
import tasks
import server/rules
import server/saved_state
import ./desk
import ./roster { Roster, Station }
import ./service
import ./startup
import ./state { State, database }

// The machines only change by a station's report or a panel's request, whose rules are proved. The
// known points only change at startup.
claim never uses saved_state.Database.change except [desk.save, save_points]
claim never uses State.set_known_points except [save_points]
claim never uses service.serve except [save_points_and_serve]
claim never uses desk.save except [desk.reply_to]

data Options is cli.Cli {
  listen: net.Address,  // where stations and panels connect
  data: cli.File?,      // the folder that holds the isolations and locks (data by default)
}

// It writes nothing if they're saved already, so that the server can restart on a full disk.
fn save_points(points: [Station]) {
  claim never uses State.record
  claim never uses State.release

  if Set.of(points) == Set.of(database.state().known_points) { return }
  database.change(rules.no_caller(), (state, _) => state.set_known_points(points))
}

// The points are saved before any client can connect, and put back if none ever could.
fn save_points_and_serve(address: net.Address, clients: Roster) {
  claim before service.serve(_, served) {
    identical(served, clients)
      and last save_points(points) returned _
      and every station: Station { points.has(station) == clients.has(station) }
  }

  known = database.state().known_points
  save_points(clients.stations())
  if not service.serve(address, clients) {
    save_points(known)
    tasks.quit(1)
  }
}

pub fn main() {
  // It only serves the points that it has checked for.
  claim before save_points_and_serve(_, served) {
    any startup.check_no_worker_is_exposed(checked) returned _ { identical(checked, served) }
  }

  claim before save_points_and_serve(_, served) {
    any startup.check_no_point_is_dropped(checked, _) returned _ { identical(checked, served) }
  }

  system.private_file_modes()  // so that this machine's other users can't read what it saves
  options = cli.read<Options>("lock-station")
  clients = roster.from_env()
  retired = roster.retired_from_env()
  data: Path = options.data?.path() else "data"
  with saved_state.Store = database.open_in(data) {
    startup.check_settings(clients, retired)
    database.upkeep().run(() => save_points_and_serve(options.listen, clients))
  }
}
