// The saved data: a row for each machine that has ever had a point isolated, and the points that
// the server last started with.
import server/saved_state
import server/store
import ./changes
import ./machine { is_last_released, Lock, Machine, Refusal }
import ./names { Name }
import ./protocol { StationMessage }
import ./roster { Roster, Station }

pub type State {
  machines: store.Table<Name, Machine> = store.Table(),
  pub readonly known_points: List<Station> = [],
}

pub State is store.Tables

pub State is saved_state.Stored {
  // This is proved for every change, including any that's added later. It isn't also checked at run
  // time, since all_changes copies each row, which slowed the largest machine by a quarter.
  fn rules(before: State, after: State, edit _tx: saved_state.Tx) {
    proved require every name: Name {
      changes.is_safe(before.machine(name).isolated, after.machine(name).isolated)
    }

    proved require every name: Name {
      changes.is_safe_for_workers(before.machine(name), after.machine(name))
    }
  }
}

pub const database = saved_state.Database<State>.new()

pub fn State.machine(self, name: Name) -> Machine {
  // The code and its claims both call this, so only this claim would notice a mistake in it.
  claim if @machines.row(name) is some(row) {
    identical(result, row)
  } else {
    result.isolated.is_empty() and result.inside.is_empty()
  }

  @machines.get(name) else Machine.new()
}

// Whether the worker has a lock on every point that the roster gives the machine.
spec fn is_covered(machine: Machine, name: Name, worker: Name, roster: Roster) -> Bool {
  every point: Name {
    if roster.has(Station { machine: name, point }) { machine.is_locked_by(point, worker) }
  }
}

// Everyone who is inside a machine has a lock on every one of its points.
pub spec fn State.protects_workers(self, roster: Roster) -> Bool {
  every name: Name, worker: Name {
    if @machine(name).inside.has(worker) { is_covered(@machine(name), name, worker, roster) }
  }
}

// What that means for a worker who is inside: every point is isolated, and none has permission.
pub proof fn nothing_can_be_live(state: State, roster: Roster, station: Station, worker: Name) {
  require state.protects_workers(roster) and roster.has(station)
  require state.machine(station.machine).inside.has(worker)
  claim state.machine(station.machine).order().has(station.point)
  claim not state.machine(station.machine).is_released(station.point)
}

// Whether the message says that this lock is now its worker's.
spec fn gives(message: StationMessage, lock: Lock) -> Bool {
  message == :lock(lock)
    or (message is :handover(handed, successor) and lock == Lock { ..handed, worker: successor })
}

// Whether the message says that this lock's own worker is parting with it.
spec fn gives_up(message: StationMessage, lock: Lock) -> Bool {
  message == :unlock(lock) or (message is :handover(handed, _) and handed == lock)
}

pub fn State.record(edit self, station: Station, message: StationMessage, roster: Roster) {
  spec was = (old self).machine(station.machine)
  claim succeeds == match message {
    :isolate => not was.order().has(station.point)
    :lock(lock) => was.can_take(station.point, lock)
    :unlock(lock) => was.can_remove(station.point, lock)
    :handover(lock, successor) => was.can_hand_over(station.point, lock, successor)
    :restored => was.is_released(station.point)
    :enter(worker) =>
      roster.has_machine(station.machine) and is_covered(was, station.machine, worker, roster)
    :leave(worker) => was.inside.has(worker)
  }

  claim if fails { identical(self, old self) }
  claim @known_points == old @known_points

  // An isolation puts its point at the end of the order, and a point that's back leaves it.
  claim if succeeds {
    @machine(station.machine).order() == match message {
      :isolate => was.order() + [station.point]
      :lock(_) | :unlock(_) | :handover(_, _) | :enter(_) | :leave(_) => was.order()
      :restored => was.order().filter(point => point != station.point)
    }
  }

  // No report gives permission, and a point stays released until its own station reports it back.
  claim every point: Name {
    @machine(station.machine).is_released(point)
      == (was.is_released(point) and not (point == station.point and message is :restored))
  }

  // A lock that's confirmed is recorded on that station's point, and a removal takes it off.
  claim if succeeds and message is :lock(lock) {
    @machine(station.machine).has_lock(station.point, lock)
  }

  claim if succeeds and message is :unlock(lock) {
    not @machine(station.machine).has_lock(station.point, lock)
  }

  // A handover that's confirmed makes the lock the successor's alone.
  claim if succeeds and message is :handover(lock, successor) {
    every worker: Name {
      @machine(station.machine).has_lock(station.point, Lock { id: lock.id, worker })
        == (worker == successor)
    }
  }

  // Whatever becomes of a handover, no lock comes off, goes on or moves in the listings.
  claim if message is :handover(_, _) { @machine(station.machine).lock_ids() == was.lock_ids() }

  // Every other machine keeps its order and its locks.
  claim every other: Name {
    other == station.machine or identical(@machine(other), (old self).machine(other))
  }

  // No lock becomes mine unless the station at its point says that I placed it or was handed it.
  claim every name: Name, point: Name, lock: Lock {
    if @machine(name).has_lock(point, lock) {
      (old self).machine(name).has_lock(point, lock)
        or (station == Station { machine: name, point } and gives(message, lock))
    }
  }

  // Whatever a station reports, my lock stays mine unless I take it off or hand it over, at its own
  // point.
  claim every name: Name, point: Name, lock: Lock {
    if (old self).machine(name).has_lock(point, lock) {
      @machine(name).has_lock(point, lock)
        or (station == Station { machine: name, point } and gives_up(message, lock))
    }
  }

  // I go in and come out only when a station of that machine says so, and then I do.
  claim every name: Name, worker: Name {
    @machine(name).inside.has(worker)
      == if succeeds and name == station.machine {
        message == :enter(worker) or (was.inside.has(worker) and message != :leave(worker))
      } else {
        (old self).machine(name).inside.has(worker)
      }
  }

  // Those who are inside stay in the order that they went in.
  claim if succeeds {
    @machine(station.machine).inside == match message {
      :enter(worker) if not was.inside.has(worker) => was.inside + [worker]
      :leave(worker) => was.inside.filter(other => other != worker)
      else => was.inside
    }
  }

  // Whatever a station reports, nobody who is inside is left exposed.
  claim if (old self).protects_workers(roster) { @protects_workers(roster) }

  // If I'm not cleared to go in, I'm told just which of the machine's points lack my lock.
  claim if fails
      and message is :enter(worker)
      and roster.points_of(station.machine) is some(points) {
    fails Refusal.unsafe(gaps) and gaps == was.gaps(worker, points)
  }

  var changed = @machine(station.machine)
  match message {
    :isolate => changed.isolate(station.point)
    :lock(lock) => changed.place_lock(station.point, lock)
    :unlock(lock) => changed.remove_lock(station.point, lock)
    :handover(lock, successor) => changed.hand_over(station.point, lock, successor)
    :restored => changed.restore(station.point)
    :enter(worker) => {
      points = roster.points_of(station.machine) else fail Refusal.no_such_machine
      changed.enter(worker, points)
    }
    :leave(worker) => changed.leave(worker)
  }

  @machines.put(station.machine, changed)
}

pub fn State.release(edit self, name: Name, point: Name) {
  spec order = (old self).machine(name).isolated
  claim succeeds == (order.last() is some(last) and last.name == point and last.holders.is_empty())
  claim if succeeds { is_last_released(order, @machine(name).isolated) }
  claim if fails { identical(self, old self) }
  claim @known_points == old @known_points

  // A refusal of an isolated point has its saved locks, all the points after it and everyone
  // inside.
  claim every i in 0..order.size {
    if fails and order[i].name == point {
      fails Refusal.blocked(held, later, inside)
        and identical(held, order[i])
        and identical(later, order[i + 1..])
        and inside == (old self).machine(name).inside
    }
  }

  // Every other machine keeps its order and its locks.
  claim every other: Name {
    other == name or identical(@machine(other), (old self).machine(other))
  }

  // There's never permission for a point that has anyone's lock on it.
  claim every lock: Lock {
    if (old self).machine(name).has_lock(point, lock) { fails }
  }

  // Permission isn't power, since the reply may be lost. Every point goes on blocking as it did.
  claim @machine(name).order() == (old self).machine(name).order()

  // A point that has permission may be live, so it can take neither an isolation nor a lock.
  claim if succeeds {
    @machine(name).order().has(point)
      and every lock: Lock { not @machine(name).can_take(point, lock) }
  }

  // No lock on any machine is forgotten.
  claim every other: Name, at: Name, lock: Lock {
    @machine(other).has_lock(at, lock) == (old self).machine(other).has_lock(at, lock)
  }

  // Everyone who is inside stays inside, and stays covered.
  claim every other: Name { @machine(other).inside == (old self).machine(other).inside }
  claim every roster: Roster {
    if (old self).protects_workers(roster) { @protects_workers(roster) }
  }

  var changed = @machine(name)
  changed.release(point)
  @machines.put(name, changed)
}

// Returns an isolated or released point that has no station in the roster, if there is one.
pub fn State.stranded_lockout(self, roster: Roster) -> Station? {
  claim if result is some(station) {
    @machine(station.machine).is_isolated_or_released(station.point) and not roster.has(station)
  } else {
    every name: Name, point: Name {
      if @machine(name).is_isolated_or_released(point) {
        roster.has(Station { machine: name, point })
      }
    }
  }

  for row in @machines.all() {
    points = roster.points_of(row.key()) else []
    for point in row.value().isolated {
      if not points.has(point.name) { return Station { machine: row.key(), point: point.name } }
    }
  }

  none
}

// Returns a worker who is inside a machine, and a point that the roster gives it which lacks their
// lock, if there are any.
pub fn State.exposed_worker(self, roster: Roster) -> (Name, Station)? {
  claim (result is none) == @protects_workers(roster)
  claim if result is some((worker, station)) {
    roster.has(station)
      and @machine(station.machine).inside.has(worker)
      and not @machine(station.machine).is_locked_by(station.point, worker)
  }

  for row in @machines.all() {
    machine = row.value()
    points = roster.points_of(row.key()) else []
    for worker in machine.inside {
      if points.first_where(point => machine.gap_at(point, worker) is not none) is some(point) {
        return (worker, Station { machine: row.key(), point })
      }
    }
  }

  none
}

// The points that would stop counting for ENTER under this roster, though they aren't retired.
pub fn State.dropped_points(self, roster: Roster, retired: [Station]) -> List<Station> {
  claim every station: Station {
    result.has(station)
      == (@known_points.has(station) and not roster.has(station) and not retired.has(station))
  }

  listed = roster.stations()
  @known_points.filter(station => not listed.has(station) and not retired.has(station))
}

pub fn State.set_known_points(edit self, points: [Station]) {
  claim identical(self, State { ..old self, known_points: @known_points })
  claim @known_points == points

  @known_points = copy points
}
