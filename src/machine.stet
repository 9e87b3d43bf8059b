// One machine's lockout, and the rules for changing it. Other modules can't write its fields.
must not panic

import server/store
import ./changes
import ./names { Name }

// Each change saves the whole machine. This and the roster's limit on points keep that under 1 MB.
const max_locks_per_point = 100

// A personal lock, and the worker who is placing it, removing it or handing it over.
pub data Lock { id: Name, worker: Name }

// An energy-isolating point that is isolated or released. `holders` has the worker who holds each
// lock, by the lock's id, in the order that they were placed. A point is released once a panel has
// been given permission for it, and from then on it may be live.
pub data Point { name: Name, holders: Map<Name, Name> = Map(), is_released: Bool = false }

// `isolated` is in the order of isolation, and includes the released points. Any point that isn't
// in it is energized. `inside` has the workers who are in the machine, in the order that they went
// in.
pub type Machine { pub readonly isolated: List<Point> = [], pub readonly inside: List<Name> = [] }
  // No point is isolated twice.
  // allow(slow-guard): the roster gives a machine 100 points at most.
  claim every i in 0..@isolated.size {
    every j in 0..i { @isolated[i].name != @isolated[j].name }
  }

  // No lock is ever on a point that may be live.
  claim every point in @isolated { not point.is_released or point.holders.is_empty() }

  // Points join the order only at its end, and none leaves it until its station reports it back.
  claim every method except [restore] {
    @isolated.size >= (old @isolated).size
      and every i, point in old @isolated { @isolated[i].name == point.name }
  }

  // Nobody goes in or comes out as a side effect of something else.
  claim every method except [enter, leave] { @inside == old @inside }

  // The store's rules are proved from these, which is quicker than from a whole change.
  claim every method { changes.is_safe(old @isolated, @isolated) }
  claim every method { changes.is_safe_for_workers(old self, self) }

pub Machine is store.Row

pub fn Machine.new() -> Machine { Machine {} }

// A point that lacks the lock of a worker who wants to go in, and the state that it's in.
pub type Gap = energized(point: Name) | released(point: Name) | needs_lock(point: Name)

// Why a request was refused. A refused request changes nothing.
pub type Refusal =
  | no_such_machine
  | no_such_point
  | already_isolated
  | not_isolated
  | released
  | no_permission
  | no_such_lock
  | not_your_lock(holder: Name)
  | too_many_locks
  | still_inside
  | not_inside
  | unsafe(List<Gap>)
  // `later` is the points isolated after `point`, and `inside` is the workers in its machine.
  | blocked(point: Point, later: List<Point>, inside: List<Name>)

pub fn Machine.is_isolated_or_released(self, name: Name) -> Bool {
  claim result == @order().has(name)

  @isolated.any(point => point.name == name)
}

// The names of the isolated and released points, from the first that was isolated to the last.
pub spec fn Machine.order(self) -> [Name] { @isolated.map(point => point.name) }

// For each of those points, the ids of its locks in the order that they're listed.
pub spec fn Machine.lock_ids(self) -> [[Name]] { @isolated.map(point => point.holders.keys()) }

pub spec fn Machine.is_released(self, name: Name) -> Bool {
  any point in @isolated { point.name == name and point.is_released }
}

pub spec fn Machine.has_lock(self, name: Name, lock: Lock) -> Bool {
  any point in @isolated {
    point.name == name and point.holders.get(lock.id) == lock.worker
  }
}

pub spec fn Machine.is_locked_by(self, name: Name, worker: Name) -> Bool {
  any id: Name { @has_lock(name, Lock { id, worker }) }
}

// A lock can come off unless it's the last that a worker who is inside has on that point.
pub spec fn Machine.can_remove(self, name: Name, lock: Lock) -> Bool {
  has_another = any id: Name {
    id != lock.id and @has_lock(name, Lock { id, worker: lock.worker })
  }

  @has_lock(name, lock) and (has_another or not @inside.has(lock.worker))
}

// A lock can go to a successor whenever it could come off, and can always stay with its holder.
pub spec fn Machine.can_hand_over(self, name: Name, lock: Lock, successor: Name) -> Bool {
  if successor == lock.worker { @has_lock(name, lock) } else { @can_remove(name, lock) }
}

// Those of the points that lack the worker's lock, each with the state that it's in.
pub spec fn Machine.gaps(self, worker: Name, points: [Name]) -> [Gap] {
  points.filter(point => not @is_locked_by(point, worker)).map(point => @state_of(point))
}

spec fn Machine.state_of(self, point: Name) -> Gap {
  if not @order().has(point) { return :energized(point) }
  if @is_released(point) { :released(point) } else { :needs_lock(point) }
}

// A point takes a lock if it's isolated and not released, the lock isn't someone else's, and it has
// room.
pub spec fn Machine.can_take(self, name: Name, lock: Lock) -> Bool {
  any point in @isolated {
    point.name == name and not point.is_released and match point.holders.get(lock.id) {
      some(holder) => holder == lock.worker
      none => point.holders.size < max_locks_per_point
    }
  }
}

fn Machine.position(self, name: Name) -> Size {
  @isolated.find_where(point => point.name == name) else fail Refusal.not_isolated
}

pub fn Machine.isolate(edit self, name: Name) {
  claim fails == (any point in old @isolated { point.name == name })
  claim if fails { identical(self, old self) }
  claim if succeeds { identical(@isolated, old @isolated + [Point { name }]) }

  if @is_isolated_or_released(name) { fail Refusal.already_isolated }
  @isolated.push(Point { name })
}

// Placing a lock again is harmless, so a station that got no reply can repeat its report.
pub fn Machine.place_lock(edit self, name: Name, lock: Lock) {
  claim succeeds == (old self).can_take(name, lock)
  claim if fails { identical(self, old self) }
  claim @order() == (old self).order()

  // It adds this lock, and leaves every other alone.
  claim if succeeds {
    every at: Name, other: Lock {
      @has_lock(at, other) == ((old self).has_lock(at, other) or (at == name and other == lock))
    }
  }

  at = @position(name)
  if @isolated[at].is_released { fail Refusal.released }
  edit holders = @isolated[at].holders
  if holders.get(lock.id) is some(holder) {
    if holder != lock.worker { fail Refusal.not_your_lock(holder) }
    return
  }

  if holders.size >= max_locks_per_point { fail Refusal.too_many_locks }
  holders[lock.id] = lock.worker
}

pub fn Machine.remove_lock(edit self, name: Name, lock: Lock) {
  // Only the worker who holds a lock can remove it, and they can unless they're relying on it.
  claim succeeds == (old self).can_remove(name, lock)
  claim if fails { identical(self, old self) }
  claim @order() == (old self).order()

  // It removes this lock, and leaves every other alone.
  claim every at: Name, other: Lock {
    @has_lock(at, other)
      == ((old self).has_lock(at, other) and not (succeeds and at == name and other == lock))
  }

  edit point = @isolated[@position(name)]
  point.check_holder(lock)
  point.check_not_relied_on(lock, @inside)
  point.holders.retain((id, _) => id != lock.id)
}

// The lock stays where it hangs, and only its holder changes.
pub fn Machine.hand_over(edit self, name: Name, lock: Lock, successor: Name) {
  claim succeeds == (old self).can_hand_over(name, lock, successor)
  claim if fails or successor == lock.worker { identical(self, old self) }
  claim @order() == (old self).order()

  // Every lock keeps its point and its place.
  claim @lock_ids() == (old self).lock_ids()

  // This lock is then the successor's, and every other keeps its holder.
  claim every at: Name, other: Lock {
    @has_lock(at, other)
      == if succeeds and at == name and other.id == lock.id {
        other.worker == successor
      } else {
        (old self).has_lock(at, other)
      }
  }

  edit point = @isolated[@position(name)]
  point.check_holder(lock)
  if successor == lock.worker { return }
  point.check_not_relied_on(lock, @inside)
  point.holders[lock.id] = successor
}

fn Point.check_holder(self, lock: Lock) {
  holder = @holders.get(lock.id) else fail Refusal.no_such_lock
  if holder != lock.worker { fail Refusal.not_your_lock(holder) }
}

// A worker who is inside has to keep a lock of their own on every point.
fn Point.check_not_relied_on(self, lock: Lock, inside: [Name]) {
  has_another = @holders.any((id, worker) => id != lock.id and worker == lock.worker)
  if inside.has(lock.worker) and not has_another { fail Refusal.still_inside }
}

// Only the last point in the order gets permission, and only once its locks are off. It gets it as
// often as it's asked for, since a reply may be lost.
pub fn Machine.release(edit self, name: Name) {
  spec order = old @isolated
  claim succeeds == (order.last() is some(last) and last.name == name and last.holders.is_empty())
  claim if succeeds { is_last_released(order, @isolated) }
  claim if fails { identical(self, old self) }

  // A refusal of an isolated point has its locks, all of the points after it and everyone inside.
  claim every i in 0..order.size {
    if fails and order[i].name == name {
      fails Refusal.blocked(point, later, inside)
        and identical(point, order[i])
        and identical(later, order[i + 1..])
        and inside == old @inside
    }
  }

  at = @position(name)
  if at < @isolated.size - 1 or not @isolated[at].holders.is_empty() {
    fail Refusal.blocked(@isolated[at], @isolated[at + 1..], @inside)
  }

  @isolated[at].is_released = true
}

// `now` is `was` with its last point released, and no other change.
pub spec fn is_last_released(was: [Point], now: [Point]) -> Bool {
  was.last() is some(last)
    and identical(now, was[..was.size - 1] + [Point { ..last, is_released: true }])
}

// The point's station says that its energy is back. That's so even if later points are isolated.
pub fn Machine.restore(edit self, name: Name) {
  spec order = old @isolated
  claim succeeds == (old self).is_released(name)
  claim if fails { identical(self, old self) }

  // That point leaves the order, and the others keep their order and their locks.
  claim every i in 0..order.size {
    if succeeds and order[i].name == name { identical(@isolated, order[..i] + order[i + 1..]) }
  }

  at = @position(name)
  if not @isolated[at].is_released { fail Refusal.no_permission }
  @isolated.remove(at)
}

// `points` is all of the machine's points, whether or not they're isolated.
pub fn Machine.enter(edit self, worker: Name, points: [Name]) {
  claim succeeds == every point in points { (old self).is_locked_by(point, worker) }
  claim if fails { identical(self, old self) }
  claim identical(@isolated, old @isolated)

  // They go behind those who are inside, unless they're already among them.
  claim if succeeds {
    @inside == if (old @inside).has(worker) { old @inside } else { old @inside + [worker] }
  }

  // A refusal names just the points that lack their lock.
  claim if fails {
    fails Refusal.unsafe(named) and named == (old self).gaps(worker, points)
  }

  gaps = points.filter_map(point => @gap_at(point, worker))
  if not gaps.is_empty() { fail Refusal.unsafe(gaps) }
  @inside.push_unique(worker)
}

// Returns none if the worker has a lock on that point.
pub fn Machine.gap_at(self, name: Name, worker: Name) -> Gap? {
  claim result == if @is_locked_by(name, worker) { none } else { some(@state_of(name)) }

  point = @isolated.first_where(point => point.name == name) else return :energized(name)
  if point.is_released { return :released(name) }
  if point.holders.any((_, holder) => holder == worker) { none } else { :needs_lock(name) }
}

pub fn Machine.leave(edit self, worker: Name) {
  claim succeeds == (old @inside).has(worker)
  claim if fails { identical(self, old self) }

  // Everyone else keeps their place, and every lock stays on.
  claim if succeeds { @inside == (old @inside).filter(other => other != worker) }
  claim identical(@isolated, old @isolated)

  if not @inside.has(worker) { fail Refusal.not_inside }
  @inside.retain(other => other != worker)
}
