// What any change to a machine's saved row has to respect, whichever code makes it. Each function
// takes the machine's isolated points as they were and as they are now. None of them calls a method
// of Machine, since a mistake in that would then be in the rule too.
import ./machine { Point }
import ./names { Name }

pub fn is_safe(was: [Point], now: [Point]) -> Bool {
  keeps_order(was, now) and keeps_locked_points(was, now) and takes_one_workers_locks(was, now)
}

// Points only join or leave at the end, so one order has to start with the other.
fn keeps_order(was: [Point], now: [Point]) -> Bool {
  every i in 0..min(was.size, now.size) { was[i].name == now[i].name }
}

fn keeps_locked_points(was: [Point], now: [Point]) -> Bool {
  every i, point in was {
    point.holders.is_empty() or (i < now.size and now[i].name == point.name)
  }
}

// The store isn't told which worker a change is for, but it can't be for two of them. Nor can a
// lock change hands.
fn takes_one_workers_locks(was: [Point], now: [Point]) -> Bool {
  every i, point in was {
    every id, worker in point.holders {
      holder(now, i, id) == worker or takes_only_locks_of(worker, was, now)
    }
  }
}

fn takes_only_locks_of(remover: Name, was: [Point], now: [Point]) -> Bool {
  every i, point in was {
    every id, worker in point.holders {
      holder(now, i, id) == worker or (worker == remover and holder(now, i, id) is none)
    }
  }
}

fn holder(points: [Point], position: Int, id: Name) -> read Name? {
  (try points.get(position)).holders.get(id)
}
