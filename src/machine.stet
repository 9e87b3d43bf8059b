// One machine's lockout, and the rules for changing it. Other modules can't write its fields.
import server/store
import ./names { Name }

// An energy-isolating point that is isolated.
pub data Point { name: Name }

// `isolated` is in the order of isolation. Any point that isn't in it is energized.
pub type Machine { pub readonly isolated: List<Point> = [] }

pub Machine is store.Row

pub fn Machine.new() -> Machine { Machine {} }

// Why a request was refused. A refused request changes nothing.
pub type Refusal = already_isolated

pub fn Machine.is_isolated(self, name: Name) -> Bool { @isolated.any(point => point.name == name) }

pub fn Machine.isolate(edit self, name: Name) {
  if @is_isolated(name) { fail Refusal.already_isolated }
  @isolated.push(Point { name })
}
