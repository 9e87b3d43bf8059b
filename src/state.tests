// These tests break each of the store's rules on purpose. No request does, so nothing else would
// notice if one were weakened.

// Builds a machine from words such as `air` to isolate a point, and `red:ann` to lock the last one.
fn machine_of(description: Str) -> Machine {
  var machine = Machine.new()
  for word in description.words() {
    match word.cut(':') {
      (point, none) => machine.isolate(Name(point))
      (id, some(worker)) => {
        point = machine.isolated[machine.isolated.size - 1].name
        machine.place_lock(point, Lock { id: Name(id), worker: Name(worker) })
      }
    }
  }

  machine
}

// Whether the press's row may be replaced like this. If `now` is none, the row is dropped.
fn is_allowed(was: Str, now: Str?) -> Bool {
  var before = State {}
  before.machines.put("press", machine_of(was))
  var after = copy before, tx = saved_state.fake_tx("", Moment.epoch())
  match now {
    some(description) => after.machines.put("press", machine_of(description))
    none => _ = after.machines.remove("press")
  }

  saved_state.run_rules(before, after, edit tx)
  tx.broken_rule is none
}

test "the store refuses to reorder points, or to drop one from under a later one" {
  expect not is_allowed("air oil", each("oil air", "oil", "air power", "power air oil"))
}

test "the store refuses to drop a point or a row that has a lock" {
  expect not is_allowed("air oil red:ann", each("air", ""))
  expect not is_allowed(each("air red:ann", "air red:ann oil"), none)
}

test "the store refuses to clear several workers' locks, or to hand a lock over" {
  expect not is_allowed("air red:ann blue:bob", "air")
  expect not is_allowed("air red:ann oil red:bob", "air oil")
  expect not is_allowed("air red:ann", "air red:bob")
}

test "the store allows fair changes, even several at once" {
  for (was, now) in [
    ("", "air red:ann oil"),
    ("air red:ann oil power", "air red:ann"),
    ("air red:ann", "air red:ann blue:bob"),
    ("air red:ann blue:bob oil red:ann", "air blue:bob oil"),
  ] {
    expect is_allowed(was, now)
  }

  expect is_allowed("air oil", none)
}
