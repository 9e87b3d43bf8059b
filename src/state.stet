// The saved data: a row for each machine that has ever had a point isolated.
import server/saved_state
import server/store
import ./machine { Machine }
import ./names { Name }
import ./protocol { StationMessage }
import ./roster { Roster, Station }

pub type State { machines: store.Table<Name, Machine> = store.Table() }

pub State is store.Tables

pub State is saved_state.Stored {
  // Each rule is about one machine, so Machine's own methods keep them.
  fn rules(_before: State, _after: State, edit _tx: saved_state.Tx) {}
}

pub const database = saved_state.Database<State>.new()

pub fn State.machine(self, name: Name) -> Machine { @machines.get(name) else Machine.new() }

pub fn State.record(edit self, station: Station, message: StationMessage) {
  var changed = @machine(station.machine)
  match message {
    :isolate => changed.isolate(station.point)
    :lock(lock) => changed.place_lock(station.point, lock)
    :unlock(lock) => changed.remove_lock(station.point, lock)
  }

  @machines.put(station.machine, changed)
}

pub fn State.re_energize(edit self, name: Name, point: Name) {
  var changed = @machine(name)
  changed.re_energize(point)
  @machines.put(name, changed)
}

// Returns an isolated point that has no station in the roster, if there is one.
pub fn State.missing_station(self, roster: Roster) -> Station? {
  for row in @machines.all() {
    points = roster.points_of(row.key()) else []
    for point in row.value().isolated {
      if not points.has(point.name) { return Station { machine: row.key(), point: point.name } }
    }
  }

  none
}
