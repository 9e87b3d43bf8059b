// Scripted stations and panels talk to the real listener, desk and store, all at once. The rules
// are checked at every step of the simulation, and not just at its end.
import fake_net
import settings
import sim
import system { FakeDisk, FakeEnv }
import test_peers { with_peers, PeerEvent, Step }
import server/rules
import server/saved_state
import ./machine { Lock }
import ./names { Name }
import ./protocol
import ./roster { Station }
import ./state { database }

const isolation_order: List<Name> = ["power", "air", "oil"]  // These are locked out at the start.
const late_point: Name = "steam"  // Its station isolates it while the others are coming back.
const all_points: List<Name> = isolation_order + [late_point]
const panels: List<Text> = ["sue", "tom"]

// What the people on the floor believe, going by the replies that they've had.
shared port Floor = Beliefs {
  hang,
  take_off,
  grant,
  report_back,
  hanging,
  granted,
  is_back,
  note_late_order,
  late_order,
}

type Beliefs {
  locks: Set<(Text, Text)> = Set(),  // The point and the worker, for each confirmed lock.
  grants: Set<Text> = Set(),
  reported_back: Set<Text> = Set(),  // The points whose stations have sent RESTORED.
  // The points that had no permission when the late point's isolation was confirmed.
  order_with_late: List<Text>? = none,
}

fn Beliefs.hang(edit self, point: Str, worker: Str) { @locks.add((point, worker)) }
fn Beliefs.take_off(edit self, point: Str, worker: Str) { @locks.swap_remove((point, worker)) }
fn Beliefs.grant(edit self, point: Str) { @grants.add(point) }
fn Beliefs.report_back(edit self, point: Str) { @reported_back.add(point) }
fn Beliefs.hanging(self) -> List<(Text, Text)> { @locks.keys() }
fn Beliefs.granted(self) -> List<Text> { @grants.keys() }
fn Beliefs.is_back(self, point: Str) -> Bool { @reported_back.has(point) }
fn Beliefs.note_late_order(edit self, order: [Text]) { @order_with_late = copy order }
fn Beliefs.late_order(self) -> List<Text>? { @order_with_late }

fn environment() -> FakeEnv {
  stations = all_points.map(point => "station/press/{point}:{point}-secret-token")
  tokens = stations + panels.map(panel => "panel/{panel}:{panel}-very-secret-token")
  FakeEnv { vars: Map.of_pairs([("LISTEN", "127.0.0.1:9000"), ("TOKENS", tokens.join(","))]) }
}

with fake_net, Env = environment(), Floor = Beliefs {}
with Fs, Disk, FileInfo, FileControl = FakeDisk.new()

fn points_in_order() -> List<Text> {
  database.state().machine("press").isolated.map(point => point.name)
}

// The isolated points that haven't been released.
fn held_points() -> List<Text> {
  points = database.state().machine("press").isolated
  points.filter(point => not point.is_released).map(point => point.name)
}

fn is_safe() -> Bool {
  (isolated, held) = (points_in_order(), held_points())
  is_late_isolated = isolated.last() == some(Text(late_point))
  early = isolated[..if is_late_isolated { isolated.size - 1 } else { isolated.size }]
  early_held = held.filter(point => point != late_point)
  is_in_reverse_order = isolation_order.map(point => Text(point)).starts_with(early)
    and early.starts_with(early_held)
    and early.size <= early_held.size + 1
  waits_for_late = not is_late_isolated or (Floor.late_order() else early_held) == early_held
  confirmed = if Floor.late_order() is none { isolation_order } else { all_points }
  waits_for_stations = confirmed.all(point => isolated.has(point) or Floor.is_back(point))
  grants_are_saved = Floor.granted().all(point => not held.has(point))
  workers_are_protected = Floor.hanging().all(((point, _)) => held.has(point))
  is_in_reverse_order
    and waits_for_late
    and waits_for_stations
    and grants_are_saved
    and workers_are_protected
}

// Ann isolates each point and locks it.
fn lock_out() {
  roster = roster.from_env()
  for point in isolation_order {
    database.change(rules.no_caller(), (state, _) => {
      station = Station { machine: "press", point }
      state.record(station, :isolate, roster)
      state.record(station, :lock(Lock { id: "red", worker: "ann" }), roster)
    })

    Floor.hang(point, "ann")
  }
}

// What each station sends, a line for each reply. Bob's lock races with the panels, since it only
// goes on after Ann's has come off.
const station_script: List<Text> = [
  "UNLOCK red bob", "UNLOCK red ann", "LOCK blue bob", "UNLOCK blue ann", "UNLOCK blue bob",
]

const late_script: List<Text> = ["ISOLATE", "LOCK blue bob", "UNLOCK blue ann", "UNLOCK blue bob"]

fn send_soon(line: Str) -> List<Step> { [test_peers.send(Sim.below(20), "{line}\n")] }

// `sent` is how many lines the station has sent.
fn station_hears(point: Str, reply: Str, sent: Size, late_ms: Int) -> List<Step> {
  script = if point == late_point { late_script } else { station_script }
  if 0 < sent <= script.size and reply == "OK" {
    if script[sent - 1] == "LOCK blue bob" { Floor.hang(point, "bob") }
    if script[sent - 1] == "ISOLATE" {
      Floor.note_late_order(held_points().filter(held => held != late_point))
    }
  }

  line = script.get(sent) else return wait_for_energy(point, sent)
  if line == "ISOLATE" { return [test_peers.send(late_ms, "ISOLATE\n")] }
  if line == "UNLOCK red ann" { Floor.take_off(point, "ann") }
  if line == "UNLOCK blue bob" { Floor.take_off(point, "bob") }
  send_soon(line)
}

// Until a panel has heard GRANTED, the station goes on sending ISOLATE, as if it had missed its OK.
fn wait_for_energy(point: Str, sent: Size) -> List<Step> {
  if Floor.is_back(point) or sent == 40 { return [] }
  if not Floor.granted().has(point) { return [test_peers.send(Sim.below(200), "ISOLATE\n")] }
  Floor.report_back(point)
  send_soon("RESTORED")
}

// A panel asks for each point in turn, whatever blocks it, until they've all been granted. It gives
// up in the end, since a station that a fault cuts off leaves its locks on.
fn panel_hears(reply: Str, sent: Size) -> List<Step> {
  if reply.strip_prefix("GRANTED press ") is some(point) { Floor.grant(point) }
  if Floor.granted().size == all_points.size or sent == 80 { return [] }
  send_soon("ENERGIZE press {all_points[sent % all_points.size]}")
}

fn hears(
  edit sent: Map<Text, Size>,
  event: PeerEvent,
  edit received: List<u8>,
  late_ms: Int,
) -> List<Step> {
  var steps = List<Step>()
  while test_peers.read_line(edit received) is some(line) {
    reply = line.utf8_lossy()
    if reply.cut(' ').0 is "LOCK" | "ISOLATED" | "RELEASED" { continue }  // A blocker.

    edit count = sent.get_or_insert(event.peer, 0)
    steps += if panels.has(event.peer) {
      panel_hears(reply, count)
    } else {
      station_hears(event.peer, reply, count, late_ms)
    }

    count += 1
  }

  steps
}

fn peer(name: Str) -> test_peers.Client {
  token = if panels.has(name) { "{name}-very-secret-token" } else { "{name}-secret-token" }
  dial = Step { after_ms: 1000, action: :dial(9000) }
  test_peers.Client { name, steps: [dial, test_peers.send(0, "HELLO {token}\n")] }
}

// Runs the server with all the stations and panels, and returns the steps that weren't taken. The
// late point is isolated `late_ms` after its station has signed in.
fn run_shift(late_ms: Int) -> List<Step> {
  roster = roster.from_env()
  address = settings.address("LISTEN") else panic("the test sets LISTEN")
  peers = all_points.map(point => peer(point)) + panels.map(panel => peer(panel))
  var sent = Map<Text, Size>()
  with_peers(
    30s,
    [],
    peers,
    (event, received) => hears(edit sent, event, edit received, late_ms),
    () => serve(address, roster),
  ).unfinished_steps
}

// A simulation gets a fixed number of steps, so a longer shift gets fewer runs. The tests below
// make up for that by splitting their cases among several simulations.
test "however messages interleave, points come back in reverse order, and never under a lock" {
  earliest_ms = 10 * each(0..10)
  with saved_state.Store = database.open_in("data") {
    lock_out()
    unfinished =
      always(is_safe, () => simulate(only: [], () => run_shift(earliest_ms + Sim.below(10))))
    expect unfinished.is_empty()
    expect Floor.granted().sorted() == ["air", "oil", "power", "steam"]
    expect points_in_order().is_empty()
  }
}

test "the same rules hold when the network and the disk fail" {
  with saved_state.Store = database.open_in("data") {
    lock_out()
    _ = always(is_safe, () => simulate(() => run_shift(Sim.below(100))))
  }
}

test "the same rules hold under each kind of fault by itself" {
  faults = each<List<sim.FaultKind>>(
    [:slow],
    [:lost_request],
    [:lost_reply],
    [:late_request, :outage],
    [:error, :cut_short],
    [:cancel, :task_panic],
    [:clock_jump],
  )
  with saved_state.Store = database.open_in("data") {
    lock_out()
    _ = always(is_safe, () => simulate(only: faults, () => run_shift(Sim.below(100))))
  }
}

// ## A client that stops sending

// Sends `text` and closes the sending side, which a scene's client can't do. Returns all the
// replies.
fn replies_to(text: Str) -> Text {
  roster = roster.from_env()
  address = settings.address("LISTEN") else panic("the test sets LISTEN")
  steps = [
    Step { after_ms: 1000, action: :dial(9000) },
    test_peers.send(0, text),
    Step { action: :shutdown },
  ]
  var heard = ""
  _ = with_peers(
    5s,
    [],
    [test_peers.Client { name: "client", steps }],
    (_, received) => {
      heard = received.utf8_lossy()
      []
    },
    () => serve(address, roster),
  )

  heard
}

test "a line that's cut off gets an error and doesn't run, before or after sign-in" {
  signed_in = "OK station press air\n"
  (text, expected) = each(
    ("HELLO abc", "ERR unfinished-line\n"),
    ("HELLO air-secret-token", "ERR unfinished-line\n"),
    ("HELLO air-secret-token\r", "ERR unfinished-line\n"),
    ("HELLO air-secret-token\nISOLATE", "{signed_in}ERR unfinished-line\n"),
    ("HELLO air-secret-token\n{"x".repeat(300)}", "{signed_in}ERR line-too-long\n"),
  )
  with saved_state.Store = database.open_in("data") {
    expect replies_to(text) == expected
    expect points_in_order().is_empty()
  }
}

test "a client that stops sending still gets every reply, and then the error for a cut-off line" {
  with saved_state.Store = database.open_in("data") {
    expect replies_to("HELLO air-secret-token\nISOLATE\nLOCK 1 ann\nISOLATE\nUNLOCK 1 ann").lines()
      == ["OK station press air", "OK", "OK", "ERR already-isolated", "ERR unfinished-line"]
    expect saved_points() == "air 1:ann"
  }
}

// A reply that was skipped would make the next one pass for it.
test "whatever fails, lines that were sent together each get their own reply" {
  set_time_limit(120s)
  faults = each(fault_groups)
  with saved_state.Store = database.open_in("data") {
    text = "HELLO air-secret-token\nISOLATE\nUNLOCK 1\nLOCK 1 ann\n"
    heard = simulate(only: faults, () => replies_to(text))
    lines = heard.cut_last('\n').0.lines()
    if lines.get(1) == "OK" { expect points_in_order() == ["air"] }
    if lines.get(3) == "OK" { expect saved_points() == "air 1:ann" }
    expect lines.get(1) != "ERR missing-field worker" and lines.get(2) != "OK"
    if faults.is_empty() {
      expect lines[1..] == ["OK", "ERR missing-field worker", "OK"]
    }
  }
}

test "a client that closes between lines gets no error" {
  with saved_state.Store = database.open_in("data") {
    (text, expected) = each(("", ""), ("HELLO air-secret-token\n", "OK station press air\n"))
    expect replies_to(text) == expected
  }
}

test "a browser's request isn't answered, and its body doesn't run" {
  with saved_state.Store = database.open_in("data") {
    expect replies_to("POST / HTTP/1.1\r\nHost: a\r\n\r\nHELLO air-secret-token\nISOLATE\n") == ""
    expect points_in_order().is_empty()
  }
}

// ## Short races
// The shift above is too long to try every fault in. In each of these, one station's line races
// with a rival's, who is a panel or another station. Every way that it may rightly end is written
// out.

// What the station and its rival are each told, and what's then saved. A
// reply is empty if that line hasn't been run.
data Ending { station: Text = "", rival: Text = "", saved: Text }

shared port Heard = Replies { add, of }

type Replies { by_peer: Map<Text, Text> = Map() }

fn Replies.add(edit self, peer: Str, line: Str) { @by_peer.get_or_insert(peer, "").add("{line}\n") }
fn Replies.of(self, peer: Str) -> Text { @by_peer.get(peer) else "" }

with Heard = Replies {}

// A released point has a `!` after its name, and a worker who is inside has `in:` before theirs.
fn saved_points() -> Text {
  press = database.state().machine("press")
  words = press.isolated.flat_map(point => {
    name = if point.is_released { "{point.name}!" } else { "{point.name}" }
    [name] + point.holders.map((id, worker) => "{id}:{worker}")
  })

  (words + press.inside.map(worker => "in:{worker}")).join(" ")
}

// A client may have had only the start of its reply, or none, or been told that the server failed.
fn could_have_heard(peer: Str, reply: Str) -> Bool {
  match Heard.of(peer)[..] {
    "ERR unconfirmed\n" => true
    "ERR try-later\n" | "ERR unfinished-line\n" | "ERR timed-out\n" => reply.is_empty()
    heard => reply.starts_with(heard)
  }
}

fn fits(ending: Ending, rival: Str) -> Bool {
  saved_points() == ending.saved
    and could_have_heard("air", ending.station)
    and could_have_heard(rival, ending.rival)
}

// Both sign in, and then the one that's named `first` sends its line a millisecond before the
// other.
fn run_race(lines: Map<Text, Text>, first: Str) {
  roster = roster.from_env()
  address = settings.address("LISTEN") else panic("the test sets LISTEN")
  _ = with_peers(
    3s,
    [],
    lines.keys().map(name => peer(name)),
    (event, received) => {
      var steps = List<Step>()
      while test_peers.read_line(edit received) is some(line) {
        if line.starts_with("OK station ") or line.starts_with("OK panel ") {
          steps.push(
            test_peers.send(if event.peer == first { 10 } else { 11 }, "{lines[event.peer]}\n")
          )
        } else {
          Heard.add(event.peer, line.utf8_lossy())
        }
      }

      steps
    },
    () => serve(address, roster),
  )
}

// One simulation tries about a hundred single faults, so each group has fewer than that. The server
// doesn't use the date, so jumps of the clock are left to the shift above.
const fault_groups: List<List<sim.FaultKind>> = [
  [],
  [:slow],
  [:lost_request, :lost_reply, :late_request, :outage],
  [:error, :cut_short, :cancel, :task_panic],
]

// `set_up` is what has been reported at the start, and by which points. `released` is a point that
// has then been given permission.
fn check_race(
  set_up: [(Name, protocol.StationMessage)],
  station_line: Str,
  rival_line: Str,
  endings: [Ending],
  released: Name? = none,
  rival: Str = "sue",
) {
  (faults, first) = (each(fault_groups), each("air", rival))
  roster = roster.from_env()
  lines = Map<Text, Text>.of_pairs([("air", station_line), (rival, rival_line)])
  with saved_state.Store = database.open_in("data") {
    for (point, message) in set_up {
      station = Station { machine: "press", point }
      database.change(rules.no_caller(), (state, _) => state.record(station, message, roster))
    }

    if released is some(point) {
      database.change(rules.no_caller(), (state, _) => state.release("press", point))
    }

    always(
      () => endings.any(ending => fits(ending, rival)),
      () => simulate(only: faults, () => run_race(lines, first)),
    )
    if faults.is_empty() {
      ending = Ending { station: Heard.of("air"), rival: Heard.of(rival), saved: saved_points() }
      expect endings.has(ending) and not ending.station.is_empty() and not ending.rival.is_empty()
    }
  }
}

test "whatever fails, an isolation holds back the point before it, unless that was granted first" {
  set_time_limit(120s)
  check_race([("power", :isolate)], "ISOLATE", "ENERGIZE press power", [
    Ending { saved: "power" },
    Ending { station: "OK\n", saved: "power air" },
    Ending { station: "OK\n", rival: "BLOCKED 1\nISOLATED air\n", saved: "power air" },
    Ending { rival: "GRANTED press power\n", saved: "power!" },
    Ending { station: "OK\n", rival: "GRANTED press power\n", saved: "power! air" },
  ])
}

test "whatever fails, permission doesn't let a point be isolated again" {
  set_time_limit(120s)
  check_race([("air", :isolate)], "ISOLATE", "ENERGIZE press air", [
    Ending { saved: "air" },
    Ending { station: "ERR already-isolated\n", saved: "air" },
    Ending { station: "ERR already-isolated\n", rival: "GRANTED press air\n", saved: "air!" },
    Ending { rival: "GRANTED press air\n", saved: "air!" },
  ])
}

test "whatever fails, a lock is only confirmed if it blocks its point" {
  set_time_limit(120s)
  check_race([("air", :isolate)], "LOCK red ann", "ENERGIZE press air", [
    Ending { saved: "air" },
    Ending { station: "OK\n", saved: "air red:ann" },
    Ending { station: "OK\n", rival: "BLOCKED 1\nLOCK air red ann\n", saved: "air red:ann" },
    Ending { rival: "GRANTED press air\n", saved: "air!" },
    Ending { station: "ERR released\n", rival: "GRANTED press air\n", saved: "air!" },
  ])
}

test "whatever fails, a point is only granted once its lock's removal has been saved" {
  set_time_limit(120s)
  locked: List<(Name, protocol.StationMessage)> = [
    ("air", :isolate),
    ("air", :lock(Lock { id: "red", worker: "ann" })),
  ]
  check_race(locked, "UNLOCK red ann", "ENERGIZE press air", [
    Ending { saved: "air red:ann" },
    Ending { station: "OK\n", saved: "air" },
    Ending { station: "OK\n", rival: "GRANTED press air\n", saved: "air!" },
    Ending { rival: "BLOCKED 1\nLOCK air red ann\n", saved: "air red:ann" },
    Ending { station: "OK\n", rival: "BLOCKED 1\nLOCK air red ann\n", saved: "air" },
  ])
}

test "whatever fails, a point is only granted once the return of the next has been saved" {
  set_time_limit(120s)
  endings = [
    Ending { saved: "power air!" },
    Ending { station: "OK\n", saved: "power" },
    Ending { station: "OK\n", rival: "GRANTED press power\n", saved: "power!" },
    Ending { rival: "BLOCKED 1\nRELEASED air\n", saved: "power air!" },
    Ending { station: "OK\n", rival: "BLOCKED 1\nRELEASED air\n", saved: "power" },
  ]
  isolated: List<(Name, protocol.StationMessage)> = [("power", :isolate), ("air", :isolate)]
  check_race(isolated, "RESTORED", "ENERGIZE press power", endings, released: "air")
}

fn anns_lockout() -> List<(Name, protocol.StationMessage)> {
  var locked = List<(Name, protocol.StationMessage)>()
  for point in all_points {
    locked.push((point, :isolate))
    locked.push((point, :lock(Lock { id: "red", worker: "ann" })))
  }

  locked
}

test "whatever fails, a worker is only cleared to go in if their lock then stays on" {
  set_time_limit(120s)
  all_on = "power red:ann air red:ann oil red:ann steam red:ann"
  one_off = "power red:ann air red:ann oil steam red:ann"
  endings = [
    Ending { saved: all_on },
    Ending { station: "OK\n", saved: "{all_on} in:ann" },
    Ending { station: "OK\n", rival: "ERR still-inside\n", saved: "{all_on} in:ann" },
    Ending { rival: "OK\n", saved: one_off },
    Ending { station: "UNSAFE 1\nNEEDS-LOCK oil\n", rival: "OK\n", saved: one_off },
  ]
  check_race(anns_lockout(), "ENTER ann", "UNLOCK red ann", endings, rival: "oil")
}

test "whatever fails, a worker is only cleared to go in if their lock then stays theirs" {
  set_time_limit(120s)
  all_anns = "power red:ann air red:ann oil red:ann steam red:ann"
  one_handed = "power red:ann air red:ann oil red:cy steam red:ann"
  endings = [
    Ending { saved: all_anns },
    Ending { station: "OK\n", saved: "{all_anns} in:ann" },
    Ending { station: "OK\n", rival: "ERR still-inside\n", saved: "{all_anns} in:ann" },
    Ending { rival: "OK\n", saved: one_handed },
    Ending { station: "UNSAFE 1\nNEEDS-LOCK oil\n", rival: "OK\n", saved: one_handed },
  ]
  check_race(anns_lockout(), "ENTER ann", "HANDOVER red ann cy", endings, rival: "oil")
}

test "whatever fails, a lock blocks its point all through a handover" {
  set_time_limit(120s)
  locked: List<(Name, protocol.StationMessage)> = [
    ("air", :isolate),
    ("air", :lock(Lock { id: "red", worker: "ann" })),
  ]
  check_race(locked, "HANDOVER red ann cy", "ENERGIZE press air", [
    Ending { saved: "air red:ann" },
    Ending { station: "OK\n", saved: "air red:cy" },
    Ending { station: "OK\n", rival: "BLOCKED 1\nLOCK air red cy\n", saved: "air red:cy" },
    Ending { rival: "BLOCKED 1\nLOCK air red ann\n", saved: "air red:ann" },
    Ending { station: "OK\n", rival: "BLOCKED 1\nLOCK air red ann\n", saved: "air red:cy" },
  ])
}
