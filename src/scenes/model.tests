// The server is compared with a plain model, on generated actions.
import server/scenarios { power_loss, set_disk_fault, write_bytes }
import ../main
import ./helpers { hear_bytes, restart_after, send, sign_in, with_slashes }

with scenarios

// ## The model
// It's written from the spec, and keeps the time of each isolation where the server keeps a list.
// Each machine has a model of its own. They use the same names for their points, locks and workers,
// so that a request which reached the wrong machine would have something to change there.

type MachineName = press | saw
type PointName = power | air | oil
type Tag = red | blue | green
type Worker = ann | bob
data Padlock { point: PointName, tag: Tag, worker: Worker }

type Action =
  | isolate(PointName)
  | lock(Padlock)
  | unlock(Padlock)
  | hand_over(Padlock, successor: Worker)
  | energize(PointName)
  | restore(PointName)
  | enter(PointName, Worker)
  | leave(PointName, Worker)
  | garble(Padlock)
  | lose_power

type Actions = List<(MachineName, Action)> where it.size <= 80

type Model {
  machine: MachineName,
  isolated_at: Map<PointName, Int> = Map(),
  released: Set<PointName> = Set(),
  padlocks: List<Padlock> = [],
  entered_at: Map<Worker, Int> = Map(),
  now: Int = 0,
}

fn Model.isolate(edit self, point: PointName) -> Text {
  if @isolated_at.has(point) { return "ERR already-isolated" }
  @now += 1
  @isolated_at[point] = @now
  "OK"
}

// Returns the error for a report about this padlock, unless it's the worker's own or is new.
fn Model.objection(self, padlock: Padlock) -> Text? {
  if not @isolated_at.has(padlock.point) { return "ERR not-isolated" }
  hung = try @padlocks.first_where(it => it.point == padlock.point and it.tag == padlock.tag)
  if hung.worker == padlock.worker { none } else { "ERR not-your-lock {hung.worker.name}" }
}

fn Model.lock(edit self, padlock: Padlock) -> Text {
  if @released.has(padlock.point) { return "ERR released" }
  if @objection(padlock) is some(error) { return error }
  @padlocks.push_unique(padlock)
  "OK"
}

fn Model.unlock(edit self, padlock: Padlock) -> Text {
  if @objection(padlock) is some(error) { return error }
  if not @padlocks.has(padlock) { return "ERR no-such-lock" }
  own = @padlocks.count(it => it.point == padlock.point and it.worker == padlock.worker)
  if own == 1 and @entered_at.has(padlock.worker) { return "ERR still-inside" }
  @padlocks.retain(it => it != padlock)
  "OK"
}

// It makes the change on a copy, and keeps it only if it leaves nobody inside without a lock there.
fn Model.hand_over(edit self, padlock: Padlock, successor: Worker) -> Text {
  if @objection(padlock) is some(error) { return error }
  if not @padlocks.has(padlock) { return "ERR no-such-lock" }
  handed = @padlocks.map(it => if it == padlock { Padlock { ..it, worker: successor } } else { it })
  for worker in @entered_at.keys() {
    if not handed.any(it => it.point == padlock.point and it.worker == worker) {
      return "ERR still-inside"
    }
  }

  @padlocks = handed
  "OK"
}

fn Model.locks_on(self, point: PointName) -> List<Text> {
  @padlocks
    .filter(it => it.point == point)
    .map(it => "LOCK {point.name} {it.tag.name} {it.worker.name}")
}

fn Model.isolated_after(self, time: Int) -> List<Text> {
  later = @isolated_at.entry_list().filter(it => it.value > time).sorted_by(it => it.value)
  var lines = List<Text>()
  for entry in later {
    word = if @released.has(entry.key) { "RELEASED" } else { "ISOLATED" }
    lines.push("{word} {entry.key.name}")
    lines += @locks_on(entry.key)
  }

  lines
}

fn Model.inside_lines(self) -> List<Text> {
  @entered_at.entry_list().sorted_by(it => it.value).map(it => "INSIDE {it.key.name}")
}

fn Model.energize(edit self, point: PointName) -> Text {
  time = @isolated_at.get(point) else return "ERR not-isolated"
  blockers = @locks_on(point) + @isolated_after(time) + @inside_lines()
  if not blockers.is_empty() { return "BLOCKED {blockers.size} / {blockers.join(" / ")}" }
  @released.add(point)
  "GRANTED {@machine.name} {point.name}"
}

fn Model.restore(edit self, point: PointName) -> Text {
  if not @isolated_at.has(point) { return "ERR not-isolated" }
  if not @released.has(point) { return "ERR no-permission" }
  @released.swap_remove(point)
  @isolated_at.swap_remove(point)
  "OK"
}

fn Model.enter(edit self, worker: Worker) -> Text {
  var lines = List<Text>()
  for point in PointName.all.sorted_by(point => point.name) {
    if @padlocks.any(it => it.point == point and it.worker == worker) { continue }
    word = if not @isolated_at.has(point) {
      "ENERGIZED"
    } else if @released.has(point) {
      "RELEASED"
    } else {
      "NEEDS-LOCK"
    }

    lines.push("{word} {point.name}")
  }

  if not lines.is_empty() { return "UNSAFE {lines.size} / {lines.join(" / ")}" }
  @now += 1
  if not @entered_at.has(worker) { @entered_at[worker] = @now }
  "OK"
}

fn Model.leave(edit self, worker: Worker) -> Text {
  if @entered_at.swap_remove(worker) is none { "ERR not-inside" } else { "OK" }
}

fn Model.status(self) -> Text {
  live = PointName.all.filter(point => not @isolated_at.has(point))
  lines =
    @isolated_after(0) + live.map(point => "ENERGIZED {point.name}").sorted() + @inside_lines()
  "OK {lines.size} / {lines.join(" / ")}"
}

fn Model.worker_lines(self, worker: Worker) -> List<Text> {
  locks = @padlocks
    .filter(it => it.worker == worker)
    .sorted_by(it => @isolated_at[it.point])
    .map(it => "HOLDS {@machine.name} {it.point.name} {it.tag.name}")
  if @entered_at.has(worker) { ["IN {@machine.name}"] + locks } else { locks }
}

fn station_at(machine: MachineName, point: PointName) -> Text { "{machine.name}-{point.name}" }

// A client's line, and the reply that it should get.
data Exchange { client: Text, line: Text, reply: Text }

// Returns none for a power failure, which changes nothing in the model.
fn Model.act(edit self, action: Action) -> Exchange? {
  (client, line, reply) = match action {
    :isolate(point) => (station_at(@machine, point), "ISOLATE", @isolate(point))
    :lock(it) => (station_at(@machine, it.point), "LOCK {words_for(it)}", @lock(it))
    :unlock(it) => (station_at(@machine, it.point), "UNLOCK {words_for(it)}", @unlock(it))
    :hand_over(it, successor) => (
      station_at(@machine, it.point),
      "HANDOVER {words_for(it)} {successor.name}",
      @hand_over(it, successor),
    )
    :energize(point) => ("sue", "ENERGIZE {@machine.name} {point.name}", @energize(point))
    :restore(point) => (station_at(@machine, point), "RESTORED", @restore(point))
    :enter(point, worker) => (station_at(@machine, point), "ENTER {worker.name}", @enter(worker))
    :leave(point, worker) => (station_at(@machine, point), "LEAVE {worker.name}", @leave(worker))
    :garble(it) => (station_at(@machine, it.point), "UNLOCK x {words_for(it)}", "ERR extra-field")
    :lose_power => return none
  }

  Exchange { client, line, reply }
}

fn words_for(padlock: Padlock) -> Text { "{padlock.tag.name} {padlock.worker.name}" }

// ## Comparing them

// Runs a server that has both machines. The scenario is given its clients, which have signed in.
fn with_two_machines(scenario: fn([Text])) {
  var clients: List<Text> = ["sue"], entries: List<Text> = ["panel/sue:sue-secret-token"]
  for machine in MachineName.all {
    for point in PointName.all {
      station = station_at(machine, point)
      clients.push(station)
      entries.push("station/{machine.name}/{point.name}:{station}-secret-token")
    }
  }

  settings = ["--listen", "127.0.0.1:8090", "TOKENS={entries.join(",")}"]
  scenarios.run(main.main, settings: settings, () => {
    sign_in(clients)
    scenario(clients)
  })
}

fn check_listings(models: [Model]) {
  for model in models {
    expect send("sue", "STATUS {model.machine.name}") == model.status()
  }

  for worker in Worker.all {
    lines = models.flat_map(model => model.worker_lines(worker))
    expect send("sue", "WORKER {worker.name}") == (["OK {lines.size}"] + lines).join(" / ")
  }
}

// Returns the models as the actions left them.
fn check_against_models(actions: [(MachineName, Action)]) -> List<Model> {
  var models = MachineName.all.map(machine => Model { machine })
  with_two_machines(clients => {
    for (machine, action) in actions {
      if models[Int(machine)].act(action) is some(exchange) {
        expect send(exchange.client, exchange.line) == exchange.reply
      } else {
        restart_after(power_loss, clients)
      }

      check_listings(models)
    }
  })

  models
}

test "the server agrees with a plain model of two machines" (actions: Actions) {
  _ = check_against_models(actions)
}

// No station waits for a reply, and the disk is slow, so the lines pile up. A panel does wait, so
// each of its requests has a connection of its own.
fn check_piled_up(actions: [(MachineName, Action)]) {
  var models = MachineName.all.map(machine => Model { machine })
  var owed = Map<Text, List<Text>>()  // The replies that each connection should be sent.
  with_two_machines(_ => {
    set_disk_fault(:slow(1s), optional: true)
    var heard = Map<Text, List<u8>>()
    for i, (machine, action) in actions {
      exchange = models[Int(machine)].act(action) else continue
      connection = if exchange.client == "sue" { "sue-{i}" } else { exchange.client }
      if exchange.client == "sue" {
        expect send(connection, "HELLO sue-secret-token") == "OK panel sue"
      }

      owed.get_or_insert(connection, []).push(exchange.reply)
      early = write_bytes(connection, "{exchange.line}\n", 10ms)
      heard.get_or_insert(connection, []).extend(early.bytes())
    }

    for connection, replies in owed {
      expected = replies.join(" / ")
      early = heard[connection]
      still_owed = expected.count(" / ") + 1 - early.count(c => c == '\n')
      late = if still_owed > 0 { hear_bytes(connection, still_owed) } else { [] }
      expect with_slashes(early + late) == expected
    }

    check_listings(models)
  })
}

test "lines that pile up are decided in the order that they arrived" (actions: Actions) {
  check_piled_up(actions)
}

// Generated actions seldom get a worker in. After these, both workers have locked every point of
// both machines, and each is inside one of them.
fn start_of_job() -> List<(MachineName, Action)> {
  var actions = List<(MachineName, Action)>()
  for machine in MachineName.all {
    for point in PointName.all {
      actions.push((machine, :isolate(point)))
      actions.push((machine, :lock(Padlock { point, tag: :red, worker: :ann })))
      actions.push((machine, :lock(Padlock { point, tag: :blue, worker: :bob })))
    }
  }

  actions + [(:press, :enter(:air, :bob)), (:saw, :enter(:oil, :ann))]
}

test "the server agrees with the model when workers are inside" (actions: Actions) {
  _ = check_against_models(start_of_job() + actions)
}

test "going in and coming out take their turn among lines that pile up" (actions: Actions) {
  check_piled_up(start_of_job() + actions)
}

// Generated actions seldom hand one lock over twice. Bob is inside the press, and Ann isn't.
test "the server agrees with the model on any two handovers at a point" {
  var actions = start_of_job()
  for _ in 0..2 {
    padlock = Padlock { point: :air, tag: each<Tag>(:red, :blue), worker: each(Worker.all) }
    actions.push((:press, :hand_over(padlock, each(Worker.all))))
  }

  _ = check_against_models(actions + [(:press, :lose_power), (:press, :enter(:oil, :ann))])
}

// Generated actions seldom get a whole machine locked out and then back.
test "two machines are locked out in opposite orders, and each comes back in its own" {
  var actions = List<(MachineName, Action)>()
  for (machine, order) in [
    (MachineName.press, PointName.all.list()),
    (MachineName.saw, PointName.all.reversed()),
  ] {
    for point in order {
      actions.push((machine, :isolate(point)))
      actions.push((machine, :lock(Padlock { point, tag: :red, worker: :ann })))
    }
  }

  for freed in PointName.all {
    for machine in MachineName.all {
      actions.push((machine, :unlock(Padlock { point: freed, tag: :red, worker: :ann })))
      for point in PointName.all.reversed() {
        actions.push((machine, :energize(point)))
        actions.push((machine, :restore(point)))
      }
    }
  }

  expect check_against_models(actions).all(model => model.isolated_at.is_empty())
}
