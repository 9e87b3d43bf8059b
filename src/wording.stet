// What a client has to be told, byte for byte. It's only for claims, and shares no code with the
// replies, so that one slip can't change both.
import ./machine { Gap, Machine, Point }
import ./names { Name }
import ./state { State }

// The point's own locks, each point that was isolated after it with its locks, and who is inside.
pub spec fn blocked(point: Point, later: [Point], inside: [Name]) -> [u8] {
  listing("BLOCKED", lock_lines(point) + isolation_lines(later) + inside_lines(inside))
}

// Each isolated or released point with its locks, the rest of the machine's points, and who is
// inside.
pub spec fn status(machine: Machine, points: [Name]) -> [u8] {
  energized = points.filter(point => not machine.order().has(point))
  point_lines = isolation_lines(machine.isolated) + energized.map(point => "ENERGIZED " + point)
  listing("OK", point_lines + inside_lines(machine.inside))
}

// For each of the machines in turn, whether the worker is inside it, and then their locks there.
pub spec fn worker(worker: Name, state: State, names: [Name]) -> [u8] {
  listing("OK", names.flat_map(name => worker_lines(worker, name, state.machine(name))))
}

pub spec fn worker_lines(worker: Name, name: Name, machine: Machine) -> [[u8]] {
  locks = machine.isolated.flat_map(point => holds_lines(worker, name, point))
  if machine.inside.has(worker) { ["IN " + name] + locks } else { locks }
}

pub spec fn holds_lines(worker: Name, machine: Name, point: Point) -> [[u8]] {
  locks = point.holders.entry_list().filter(lock => lock.value == worker)
  locks.map(lock => "HOLDS " + machine + " " + point.name + " " + lock.key)
}

pub spec fn unsafe(gaps: [Gap]) -> [u8] { listing("UNSAFE", gaps.map(gap => gap_line(gap))) }

spec fn gap_line(gap: Gap) -> [u8] {
  match gap {
    :energized(point) => "ENERGIZED " + point
    :released(point) => "RELEASED " + point
    :needs_lock(point) => "NEEDS-LOCK " + point
  }
}

pub spec fn listing(heading: [u8], lines: [[u8]]) -> [u8] {
  heading + " " + signed_decimal(lines.size) + lines.flat_map(line => "\n" + line)
}

pub spec fn isolation_lines(points: [Point]) -> [[u8]] {
  points.flat_map(point => [point_line(point)] + lock_lines(point))
}

spec fn point_line(point: Point) -> [u8] {
  if point.is_released { "RELEASED " + point.name } else { "ISOLATED " + point.name }
}

pub spec fn lock_lines(point: Point) -> [[u8]] {
  point.holders.entry_list().map(lock => "LOCK " + point.name + " " + lock.key + " " + lock.value)
}

pub spec fn inside_lines(workers: [Name]) -> [[u8]] { workers.map(worker => "INSIDE " + worker) }
