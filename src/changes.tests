// These tests break each of the store's rules on purpose. No request does, so nothing else would
// notice if one were weakened.
import ./machine { Lock }

// Builds a machine's points from words such as `air` for an isolated point, `air!` for a released
// one, and `red:ann` for a lock on the last one.
fn points_of(description: Str) -> List<Point> {
  var points = List<Point>()
  for word in description.words() {
    match word.cut(':') {
      (point, none) =>
        points.push(Point { name: Name(point.trim_suffix("!")), is_released: point.ends_with("!") })
      (id, some(worker)) => points[points.size - 1].holders[Name(id)] = Name(worker)
    }
  }

  points
}

// A machine whose row is dropped has no isolated points, so it's described by "".
fn is_allowed(was: Str, now: Str) -> Bool { is_safe(points_of(was), points_of(now)) }

test "the store refuses to reorder points, or to drop one from under a later one" {
  expect not is_allowed("air oil", each("oil air", "oil", "air power", "power air oil"))
}

test "the store refuses to drop a point or a row that has a lock" {
  expect not is_allowed("air oil red:ann", each("air", ""))
  expect not is_allowed(each("air red:ann", "air red:ann oil"), "")
}

test "the store refuses to clear several workers' locks" {
  expect not is_allowed("air red:ann blue:bob", "air")
  expect not is_allowed("air red:ann oil red:bob", "air oil")
}

test "the store allows one lock to change hands, but nothing else to change with it" {
  was = "air red:ann blue:ann oil red:ann power"
  expect is_allowed(was, "air red:bob blue:ann oil red:ann power")
  for now in [
    "air red:bob blue:bob oil red:ann power",
    "air red:bob blue:ann oil red:bob power",
    "air red:bob oil red:ann power",
    "air red:bob blue:ann green:cy oil red:ann power",
    "air blue:ann red:bob oil red:ann power",
    "air red:bob blue:ann oil red:ann power!",
    "air red:bob blue:ann oil red:ann steam",
    "air red:bob blue:ann oil red:ann",
    "air red:bob blue:ann oil red:ann power steam",
  ] {
    expect not is_allowed(was, now)
  }
}

test "the store refuses to drop a point that isn't released, or to change another with it" {
  expect not is_allowed("air oil", each("air", ""))
  expect not is_allowed("air oil!", each("", "oil!", "air!"))
  expect not is_allowed("air! oil red:ann power", each("oil power", "power oil red:ann"))
}

test "the store refuses to release a point that has a lock, or is ahead of a later one" {
  expect not is_allowed("air red:ann", each("air! red:ann", "air!"))
  expect not is_allowed("air oil", "air! oil")
  expect not is_allowed("air oil!", "air! oil!")
  expect not is_allowed("", "air!")
}

test "the store refuses to lock a released point, or to isolate it again" {
  expect not is_allowed("air!", each("air! red:ann", "air", "air red:ann"))
  expect not is_allowed("air", "air! red:ann")
}

test "the store allows fair changes, even several at once" {
  for (was, now) in [
    ("", "air red:ann oil"),
    ("air red:ann", "air red:ann blue:bob"),
    ("air red:ann blue:bob oil red:ann", "air blue:bob oil"),
    ("air red:ann oil", "air red:ann oil!"),
    ("air!", "air!"),
    ("air!", "air! oil red:ann"),
    ("air red:ann oil! power blue:bob", "air red:ann power blue:bob"),
    ("air!", ""),
  ] {
    expect is_allowed(was, now)
  }
}

// The workers are put inside without any check, so that the rule can be shown a bad machine.
fn machine_of(description: Str, inside: [Name]) -> Machine {
  var machine = Machine.new()
  for point in points_of(description) {
    machine.isolate(point.name)
    for id, worker in point.holders { machine.place_lock(point.name, Lock { id, worker }) }
  }

  for worker in inside { machine.enter(worker, []) }
  machine
}

test "the store refuses to take a worker's last lock off a point, even as they come out" {
  was = machine_of("air red:ann blue:bob oil red:ann", ["ann"])
  points = each("air blue:bob oil red:ann", "air red:ann blue:bob oil", "air red:ann blue:bob", "")
  expect not is_safe_for_workers(was, machine_of(points, ["ann"]))
  expect not is_safe_for_workers(was, machine_of(points, []))
}

test "the store refuses to hand over the last lock on a point of a worker who is inside" {
  was = machine_of("air red:ann oil red:ann", ["ann"])
  expect not is_safe_for_workers(was, machine_of("air red:cy oil red:ann", ["ann"]))
}

test "the store refuses to let two workers out at once" {
  points = "air red:ann blue:bob"
  expect not is_safe_for_workers(machine_of(points, ["ann", "bob"]), machine_of(points, []))
}

test "the store allows a swap, anyone else's removal, and a worker going in or out" {
  was = machine_of("air red:ann blue:bob", ["ann"])
  for now in [
    machine_of("air green:ann blue:bob", ["ann"]),
    machine_of("air red:ann", ["ann"]),
    machine_of("air red:ann blue:bob", ["ann", "bob"]),
    machine_of("air red:ann blue:bob", []),
  ] {
    expect is_safe_for_workers(was, now)
  }
}
