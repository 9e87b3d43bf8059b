// One machine's lockout, and the rules for changing it. Other modules can't write its fields.
import server/store
import ./names { Name }

pub const max_locks_per_point = 200

// A personal lock, and the worker who is placing or removing it.
pub data Lock { id: Name, worker: Name }

// An energy-isolating point that is isolated. `holders` has the worker who placed each lock, by
// the lock's id, in the order that they were placed.
pub data Point { name: Name, holders: Map<Name, Name> = Map() }

// `isolated` is in the order of isolation. Any point that isn't in it is energized.
pub type Machine { pub readonly isolated: List<Point> = [] }

pub Machine is store.Row

pub fn Machine.new() -> Machine { Machine {} }

// Why a request was refused. A refused request changes nothing.
pub type Refusal =
  | no_such_machine
  | no_such_point
  | already_isolated
  | not_isolated
  | no_such_lock
  | not_your_lock(holder: Name)
  | too_many_locks
  | blocked(point: Point, later: List<Point>)  // `later` is the points isolated after `point`.

pub fn Machine.is_isolated(self, name: Name) -> Bool { @isolated.any(point => point.name == name) }

fn Machine.position(self, name: Name) -> Size {
  @isolated.find_where(point => point.name == name) else fail Refusal.not_isolated
}

pub fn Machine.isolate(edit self, name: Name) {
  if @is_isolated(name) { fail Refusal.already_isolated }
  @isolated.push(Point { name })
}

// Placing a lock again is harmless, so a station that got no reply can repeat its report.
pub fn Machine.place_lock(edit self, name: Name, lock: Lock) {
  edit holders = @isolated[@position(name)].holders
  if holders.get(lock.id) is some(holder) {
    if holder != lock.worker { fail Refusal.not_your_lock(holder) }
    return
  }

  if holders.size >= max_locks_per_point { fail Refusal.too_many_locks }
  holders[lock.id] = lock.worker
}

pub fn Machine.remove_lock(edit self, name: Name, lock: Lock) {
  edit holders = @isolated[@position(name)].holders
  holder = holders.get(lock.id) else fail Refusal.no_such_lock
  if holder != lock.worker { fail Refusal.not_your_lock(holder) }
  holders.retain((id, _) => id != lock.id)
}

// Only the point that was isolated last can be re-energized, and only once its locks are off.
pub fn Machine.re_energize(edit self, name: Name) {
  at = @position(name)
  if at < @isolated.size - 1 or not @isolated[at].holders.is_empty() {
    fail Refusal.blocked(@isolated[at], @isolated[at + 1..])
  }

  @isolated.truncate(at)
}
