// These tests break each of the store's rules on purpose. No request does, so nothing else would
// notice if one were weakened.
import ./machine { Lock, Machine }

// Builds a machine from words such as `air` to isolate a point, and `red:ann` to lock the last one.
fn machine_of(description: Str) -> Machine {
  var machine = Machine.new()
  for word in description.words() {
    match word.cut(':') {
      (point, none) => machine.isolate(Name(point))
      (id, some(worker)) => {
        point = machine.isolated[machine.isolated.size - 1].name
        machine.place_lock(point, Lock { id: Name(id), worker: Name(worker) })
      }
    }
  }

  machine
}

// A machine whose row is dropped has no isolated points, so it's described by "".
fn is_allowed(was: Str, now: Str) -> Bool {
  is_safe(machine_of(was).isolated, machine_of(now).isolated)
}

test "the store refuses to reorder points, or to drop one from under a later one" {
  expect not is_allowed("air oil", each("oil air", "oil", "air power", "power air oil"))
}

test "the store refuses to drop a point or a row that has a lock" {
  expect not is_allowed("air oil red:ann", each("air", ""))
  expect not is_allowed(each("air red:ann", "air red:ann oil"), "")
}

test "the store refuses to clear several workers' locks, or to hand a lock over" {
  expect not is_allowed("air red:ann blue:bob", "air")
  expect not is_allowed("air red:ann oil red:bob", "air oil")
  expect not is_allowed("air red:ann", "air red:bob")
}

test "the store allows fair changes, even several at once" {
  for (was, now) in [
    ("", "air red:ann oil"),
    ("air red:ann oil power", "air red:ann"),
    ("air red:ann", "air red:ann blue:bob"),
    ("air red:ann blue:bob oil red:ann", "air blue:bob oil"),
  ] {
    expect is_allowed(was, now)
  }

  expect is_allowed("air oil", "")
}
