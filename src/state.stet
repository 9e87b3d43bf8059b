// The saved data: a row for each machine that has ever had a point isolated.
import server/saved_state
import server/store
import ./machine { Lock, Machine }
import ./names { Name }
import ./protocol { StationMessage }
import ./roster { Roster, Station }

pub type State { machines: store.Table<Name, Machine> = store.Table() }

pub State is store.Tables

pub State is saved_state.Stored {
  // Each rule is about one machine, so Machine's own methods keep them.
  fn rules(_before: State, _after: State, edit _tx: saved_state.Tx) {}
}

pub const database = saved_state.Database<State>.new()

pub fn State.machine(self, name: Name) -> Machine { @machines.get(name) else Machine.new() }

pub fn State.record(edit self, station: Station, message: StationMessage) {
  spec was = (old self).machine(station.machine)
  claim if message is :isolate { fails == was.is_isolated(station.point) }
  claim if message is :unlock(lock) { succeeds == was.has_lock(station.point, lock) }
  claim if fails { identical(self, old self) }

  // A lock that's confirmed is recorded on that station's point.
  claim if succeeds and message is :lock(lock) {
    @machine(station.machine).has_lock(station.point, lock)
  }

  // Whatever a station reports, my lock stays unless I take it off at its own point.
  claim every name: Name, point: Name, lock: Lock {
    if (old self).machine(name).has_lock(point, lock) {
      @machine(name).has_lock(point, lock)
        or (station == Station { machine: name, point } and message == :unlock(lock))
    }
  }

  var changed = @machine(station.machine)
  match message {
    :isolate => changed.isolate(station.point)
    :lock(lock) => changed.place_lock(station.point, lock)
    :unlock(lock) => changed.remove_lock(station.point, lock)
  }

  @machines.put(station.machine, changed)
}

pub fn State.re_energize(edit self, name: Name, point: Name) {
  spec order = (old self).machine(name).isolated
  claim succeeds == (order.last() is some(last) and last.name == point and last.holders.is_empty())
  claim if succeeds { identical(@machine(name).isolated, order[..order.size - 1]) }
  claim if fails { identical(self, old self) }

  // Power never comes back at a point that has anyone's lock on it.
  claim every lock: Lock {
    if (old self).machine(name).has_lock(point, lock) { fails }
  }

  // No lock on any machine is forgotten.
  claim every other: Name, at: Name, lock: Lock {
    @machine(other).has_lock(at, lock) == (old self).machine(other).has_lock(at, lock)
  }

  var changed = @machine(name)
  changed.re_energize(point)
  @machines.put(name, changed)
}

// Returns an isolated point that has no station in the roster, if there is one.
pub fn State.missing_station(self, roster: Roster) -> Station? {
  for row in @machines.all() {
    points = roster.points_of(row.key()) else []
    for point in row.value().isolated {
      if not points.has(point.name) { return Station { machine: row.key(), point: point.name } }
    }
  }

  none
}
