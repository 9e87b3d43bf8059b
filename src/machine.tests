const anns_lock = Lock { id: "red-1", worker: "ann" }

fn machine_with(points: [Name]) -> Machine {
  var machine = Machine.new()
  for point in points { machine.isolate(point) }
  machine
}

test "only a lock's holder can remove it" {
  var machine = machine_with(["air"])
  machine.place_lock("air", anns_lock)
  machine.place_lock("air", Lock { id: "blue-1", worker: "bob" })

  expect machine.remove_lock("air", Lock { id: "red-1", worker: "bob" }) fails :not_your_lock("ann")
  machine.remove_lock("air", anns_lock)
  expect machine.remove_lock("air", anns_lock) fails :no_such_lock
  expect machine.isolated[0].holders.keys() == ["blue-1"]
}

test "a lock can't be taken over by reporting it again" {
  var machine = machine_with(["air"])
  machine.place_lock("air", anns_lock)
  machine.place_lock("air", anns_lock)
  expect machine.place_lock("air", Lock { id: "red-1", worker: "bob" }) fails :not_your_lock("ann")
  expect machine.isolated[0].holders.values() == ["ann"]
}

test "a lock belongs to one point, which has to be isolated" {
  var machine = machine_with(["air", "oil"])
  machine.place_lock("air", anns_lock)
  expect machine.remove_lock("oil", anns_lock) fails :no_such_lock
  expect machine.place_lock("power", anns_lock) fails :not_isolated
  expect machine.remove_lock("power", anns_lock) fails :not_isolated
}

test "a point takes 100 locks, and a repeated report still works when it's full" {
  var machine = machine_with(["air"])
  machine.place_lock("air", anns_lock)
  for n in 1..100 {
    machine.place_lock("air", Lock { id: Name("{n}"), worker: "bob" })
  }

  expect machine.place_lock("air", Lock { id: "100", worker: "bob" }) fails :too_many_locks
  machine.place_lock("air", anns_lock)
}

test "a worker is told of each point that lacks their own lock" {
  var machine = machine_with(["oil", "power", "steam"])
  machine.place_lock("oil", Lock { id: "ann", worker: "bob" })
  machine.place_lock("power", anns_lock)
  machine.release("steam")

  expect machine.enter("ann", ["air", "oil", "power", "steam"]) fails :unsafe(gaps)
    and gaps == [:energized("air"), :needs_lock("oil"), :released("steam")]
  expect machine.inside.is_empty()
}

test "a worker who is inside can swap a lock, but can't take off their last on a point" {
  var machine = machine_with(["air", "oil"])
  machine.place_lock("air", anns_lock)
  machine.place_lock("oil", anns_lock)
  machine.place_lock("air", Lock { id: "blue-1", worker: "bob" })
  machine.enter("ann", ["air", "oil"])
  expect machine.remove_lock("air", anns_lock) fails :still_inside

  spare = Lock { id: "red-2", worker: "ann" }
  machine.place_lock("air", spare)
  machine.remove_lock("air", anns_lock)
  machine.remove_lock("air", Lock { id: "blue-1", worker: "bob" })
  expect machine.remove_lock("air", spare) fails :still_inside

  machine.leave("ann")
  machine.remove_lock("air", spare)
}

test "workers keep the order that they went in, and a repeat doesn't change it" {
  var machine = machine_with(["air"])
  workers: List<Name> = ["cy", "ann", "bob"]
  for worker in workers {
    machine.place_lock("air", Lock { id: worker, worker })
    machine.enter(worker, ["air"])
  }

  machine.enter("cy", ["air"])
  expect machine.inside == workers

  machine.leave("cy")
  expect machine.leave("cy") fails :not_inside
  machine.enter("cy", ["air"])
  expect machine.inside == ["ann", "bob", "cy"]
}

test "a lock that's handed over keeps its place, and is then the successor's alone" {
  var machine = machine_with(["air", "oil"])
  machine.place_lock("air", anns_lock)
  machine.place_lock("air", Lock { id: "blue-1", worker: "bob" })
  machine.place_lock("oil", anns_lock)

  machine.hand_over("air", anns_lock, "cy")
  expect machine.isolated[0].holders.keys() == ["red-1", "blue-1"]
  expect machine.isolated[0].holders.values() == ["cy", "bob"]
  expect machine.isolated[1].holders.values() == ["ann"]

  expect machine.remove_lock("air", anns_lock) fails :not_your_lock("cy")
  machine.remove_lock("air", Lock { id: "red-1", worker: "cy" })
}

test "only its holder can hand a lock over, and only on its own point" {
  var machine = machine_with(["air", "oil"])
  machine.place_lock("air", anns_lock)

  successor = each<Name>("ann", "bob", "cy")
  not_bobs = Lock { id: "red-1", worker: "bob" }
  expect machine.hand_over("air", not_bobs, successor) fails :not_your_lock("ann")
  expect machine.hand_over("oil", anns_lock, successor) fails :no_such_lock
  expect machine.hand_over("power", anns_lock, successor) fails :not_isolated
}

test "a worker who is inside can hand over a spare lock, but not their last on a point" {
  var machine = machine_with(["air"])
  spare = Lock { id: "red-2", worker: "ann" }
  machine.place_lock("air", anns_lock)
  machine.place_lock("air", spare)
  machine.enter("ann", ["air"])

  machine.hand_over("air", spare, "cy")
  expect machine.hand_over("air", anns_lock, "cy") fails :still_inside
  machine.hand_over("air", anns_lock, "ann")

  machine.leave("ann")
  machine.hand_over("air", anns_lock, "cy")
  expect machine.isolated[0].holders.values() == ["cy", "cy"]
}
