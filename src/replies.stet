// The text of each reply, without its last newline. README.md lists them.
import error
import ./machine { Gap, Machine, Point, Refusal }
import ./names { Name }
import ./protocol { Fault }
import ./roster { Client }
import ./state { State }
import ./wording

pub const ok = "OK"

// The line had no effect, and can be sent again.
pub const try_later = "ERR try-later"

// The line may or may not have been saved.
pub const unconfirmed = "ERR unconfirmed"

pub const hello_expected = "ERR hello-expected"
pub const bad_token = "ERR bad-token"
pub const line_too_long = "ERR line-too-long"
pub const unfinished_line = "ERR unfinished-line"
pub const timed_out = "ERR timed-out"

pub fn for_grant(machine: Name, point: Name) -> Text { "GRANTED {machine} {point}" }

pub fn for_sign_in(client: Client) -> Text {
  match client {
    :station(station) => "OK station {station.machine} {station.point}"
    :panel(name) => "OK panel {name}"
  }
}

pub fn for_fault(fault: Fault) -> Text {
  claim result.starts_with("ERR ")

  match fault {
    :empty_line => "ERR empty-line"
    :bad_character => "ERR bad-character"
    :unknown_command => "ERR unknown-command"
    :wrong_role => "ERR wrong-role"
    :missing(field) => "ERR missing-field {field}"
    :bad(field) => "ERR bad-field {field}"
    :extra_field => "ERR extra-field"
  }
}

pub fn for_refusal(refusal: Refusal) -> Text {
  claim match refusal {
    :blocked(point, later, inside) => result == wording.blocked(point, later, inside)
    :unsafe(gaps) => result == wording.unsafe(gaps)
    else => result.starts_with("ERR ")
  }

  match refusal {
    :no_such_machine => "ERR no-such-machine"
    :no_such_point => "ERR no-such-point"
    :already_isolated => "ERR already-isolated"
    :not_isolated => "ERR not-isolated"
    :released => "ERR released"
    :no_permission => "ERR no-permission"
    :no_such_lock => "ERR no-such-lock"
    :not_your_lock(holder) => "ERR not-your-lock {holder}"
    :too_many_locks => "ERR too-many-locks"
    :still_inside => "ERR still-inside"
    :not_inside => "ERR not-inside"
    :unsafe(gaps) => listing("UNSAFE", gaps.map(gap => gap_line(gap)))
    :blocked(point, later, inside) =>
      listing("BLOCKED", lock_lines(point) + isolation_lines(later) + inside_lines(inside))
  }
}

// For a failure of the server's own, such as a bad disk.
pub fn for_failure(failure: error.Error) -> Text {
  claim result.starts_with("ERR ")

  if failure.had_no_effect() { try_later } else { unconfirmed }
}

// ## Listings

pub fn for_machines(names: [Name]) -> Text { listing("OK", names.map(name => "MACHINE {name}")) }

// `points` is all of the machine's points, whether or not they're isolated.
pub fn for_status(machine: Machine, points: [Name]) -> Text {
  claim result == wording.status(machine, points)

  energized = points.filter(point => not machine.is_isolated_or_released(point))
  point_lines = isolation_lines(machine.isolated) + energized.map(point => "ENERGIZED {point}")
  listing("OK", point_lines + inside_lines(machine.inside))
}

// `names` is all of the machines, in the order that they're to be listed.
pub fn for_worker(worker: Name, state: State, names: [Name]) -> Text {
  claim result == wording.worker(worker, state, names)

  listing("OK", names.flat_map(name => worker_lines(worker, name, state.machine(name))))
}

fn worker_lines(worker: Name, name: Name, machine: Machine) -> List<Text> {
  claim result == wording.worker_lines(worker, name, machine)

  var lines = List<Text>()
  if machine.inside.has(worker) { lines.push("IN {name}") }
  for point in machine.isolated { lines.append(holds_lines(worker, name, point)) }
  lines
}

fn holds_lines(worker: Name, machine: Name, point: Point) -> List<Text> {
  claim result == wording.holds_lines(worker, machine, point)

  var lines = List<Text>()
  for id, holder in point.holders {
    if holder == worker { lines.push("HOLDS {machine} {point.name} {id}") }
  }

  lines
}

fn isolation_lines(points: [Point]) -> List<Text> {
  claim result == wording.isolation_lines(points)

  var lines = List<Text>()
  for point in points {
    lines.push(if point.is_released { "RELEASED {point.name}" } else { "ISOLATED {point.name}" })
    lines.append(lock_lines(point))
  }

  lines
}

fn lock_lines(point: Point) -> List<Text> {
  claim result == wording.lock_lines(point)

  point.holders.map((id, worker) => "LOCK {point.name} {id} {worker}")
}

fn inside_lines(workers: [Name]) -> List<Text> {
  claim result == wording.inside_lines(workers)

  workers.map(worker => "INSIDE {worker}")
}

fn gap_line(gap: Gap) -> Text {
  match gap {
    :energized(point) => "ENERGIZED {point}"
    :released(point) => "RELEASED {point}"
    :needs_lock(point) => "NEEDS-LOCK {point}"
  }
}

fn listing(heading: Str, lines: [Text]) -> Text {
  claim result == wording.listing(heading, lines.map(line => line.bytes))

  var reply = "{heading} {lines.size}"
  for line in lines { reply.add("\n{line}") }
  reply
}
