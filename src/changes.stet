// What any change to a machine's saved row has to respect, whichever code makes it. Each function
// takes the machine or its points as they were and as they are now. None of them calls a method
// of Machine, since a mistake in that would then be in the rule too.
import ./machine { Machine, Point }
import ./names { Name }

pub fn is_safe(was: [Point], now: [Point]) -> Bool {
  only_drops_a_released_point(was, now)
    or only_hands_over_one_lock(was, now)
    or (keeps_order(was, now) and releases_safely(was, now) and takes_one_workers_locks(was, now))
}

// This is the only way for a point to leave the order.
fn only_drops_a_released_point(was: [Point], now: [Point]) -> Bool {
  any i, point in was {
    point.is_released and point.holders.is_empty() and now == was[..i] + was[i + 1..]
  }
}

// This is the only way for a lock to change hands.
fn only_hands_over_one_lock(was: [Point], now: [Point]) -> Bool {
  any i, point in was {
    any id, _ in point.holders { only_changes_holder_of(i, id, was, now) }
  }
}

// Every point and every lock stays in its place, and all but this lock keep their holders.
fn only_changes_holder_of(position: Int, handed: Name, was: [Point], now: [Point]) -> Bool {
  was.size == now.size and every i, point in was {
    now[i].name == point.name
      and now[i].is_released == point.is_released
      and now[i].holders.keys() == point.holders.keys()
      and every id, worker in point.holders {
        holder(now, i, id) == worker or (i == position and id == handed)
      }
  }
}

// Every point keeps its place, and others only join at the end.
fn keeps_order(was: [Point], now: [Point]) -> Bool {
  was.size <= now.size and every i in 0..was.size { was[i].name == now[i].name }
}

// Only the last point is released, and only if it had no locks. It then stays so, and takes none.
fn releases_safely(was: [Point], now: [Point]) -> Bool {
  every i, point in now {
    if was.get(i) is some(before) and before.is_released {
      point.is_released and point.holders.is_empty()
    } else {
      not point.is_released
        or (i == was.size - 1 and was[i].holders.is_empty() and point.holders.is_empty())
    }
  }
}

// The store isn't told which worker a change is for, but it can't be for two of them. The locks
// that stay on keep their holders.
fn takes_one_workers_locks(was: [Point], now: [Point]) -> Bool {
  every i, point in was {
    every id, worker in point.holders {
      holder(now, i, id) == worker or takes_only_locks_of(worker, was, now)
    }
  }
}

fn takes_only_locks_of(remover: Name, was: [Point], now: [Point]) -> Bool {
  every i, point in was {
    every id, worker in point.holders {
      holder(now, i, id) == worker or (worker == remover and holder(now, i, id) is none)
    }
  }
}

fn holder(points: [Point], position: Int, id: Name) -> read Name? {
  (try points.get(position)).holders.get(id)
}

pub fn is_safe_for_workers(was: Machine, now: Machine) -> Bool {
  keeps_workers_locks(was.inside, was.isolated, now.isolated)
    and lets_one_worker_out(was.inside, now.inside)
}

// A worker who was inside still has a lock on each point that had one, though it may be another.
fn keeps_workers_locks(inside: [Name], was: [Point], now: [Point]) -> Bool {
  every _, point in was {
    every _, worker in point.holders {
      not inside.has(worker) or has_lock_of(worker, point.name, now)
    }
  }
}

fn has_lock_of(worker: Name, name: Name, points: [Point]) -> Bool {
  any _, point in points {
    point.name == name and any _, holder in point.holders { holder == worker }
  }
}

// As with locks, a change can't be for two workers.
fn lets_one_worker_out(was: [Name], now: [Name]) -> Bool {
  every i in 0..was.size {
    every j in 0..i { was[i] == was[j] or now.has(was[i]) or now.has(was[j]) }
  }
}
