// Which settings the server starts with, and which points it remembers.
import server/scenarios { checkpoint, kill, power_loss, send_sigterm, set_disk_fault, start }
import ./helpers {
  before_first_start, refused_start, report, restart_with, send, sign_in, tokens, with_server,
}

with scenarios

fn tokens_without(points: [Text]) -> Text {
  tokens.split(',').filter(entry => not points.any(point => entry.contains("/{point}:"))).join(",")
}

// ## Settings that can't be read

test "the server doesn't start with a name in TOKENS that it can't read" {
  name = each("sue", "station/press", "station/Press/air", "panel/sue/2")
  before_first_start(() => {
    expect refused_start("{name}:a-very-secret-token").contains("a name in TOKENS isn't")
  })
}

test "the server doesn't start with over 100 points on a machine" {
  stations = List.filled_by(101, i => "station/press/{i}:a-very-secret-token-{i}").join(",")
  before_first_start(() => {
    expect refused_start(stations).contains("has over 100 points")
  })
}

test "the server doesn't start with a RETIRED that it can't read" {
  retired = each("press/", "/air", "press/air/1", "Press/air", "press/air,", "press/air saw/motor")
  with_server(() => {
    expect refused_start(tokens_without(["air"]), retired).contains("RETIRED")
  })
}

test "the server doesn't start with a space in place of a comma in TOKENS, and prints no token" {
  with_server(() => {
    log = refused_start("{tokens} station/saw/blade:demo-blade-token")
    expect log.contains("comma") and not log.contains("-token")
  })
}

test "a token in the JSON form of TOKENS may have a colon" {
  with_server(() => {
    send_sigterm()
    entries = `TOKENS= {"a:very:secret:token": "panel/sue", "b:very:secret:token": "panel/tom"}`
    start([entries, "RETIRED=press/power,press/air,press/oil,saw/motor"])
    expect send("sue", "HELLO a:very:secret:token") == "OK panel sue"
  })
}

test "whatever joins the entries of a new TOKENS, the server has them all or doesn't start" {
  joints: List<Text> = [",", " ", "", ";", "\t", "\n", ":", "."]
  (first, second) = (each(joints), each(joints))
  entries = "panel/sue:sue-secret-token{first}station/saw/blade:blade-secret-token"
    + "{second}station/saw/motor:motor-secret-token"
  before_first_start(() => {
    if first == "," and second == "," {
      start(["TOKENS={entries}"])
      sign_in(["sue"])
      expect send("sue", "STATUS saw") == "OK 2 / ENERGIZED blade / ENERGIZED motor"
    } else {
      expect not refused_start(entries).contains("secret-token")
    }
  })
}

// ## Points that are in use

test "a machine can't be renamed while it has a point isolated" {
  with_server(() => {
    sign_in(["motor"])
    report([("motor", "ISOLATE"), ("motor", "LOCK 1 ann")])
    expect refused_start(tokens.replace("saw/", "drill/")).contains("TOKENS must keep its station")
  })
}

test "a point can't be renamed until it has been re-energized" {
  with_server(() => {
    renamed = tokens.replace("press/air", "press/valve")
    sign_in(["air", "sue"])
    report([("air", "ISOLATE")])
    expect refused_start(renamed).contains("TOKENS must keep its station")

    restart_with(tokens, ["sue"])
    expect send("sue", "ENERGIZE press air") == "GRANTED press air"
    expect refused_start(renamed).contains("TOKENS must keep its station")

    restart_with(tokens, ["air"])
    report([("air", "RESTORED")])
    start(["TOKENS={renamed}", "RETIRED=press/air"])
    scenarios.close("air")
    expect send("air", "HELLO air-secret-token") == "OK station press valve"
  })
}

test "an isolated point can't be retired" {
  with_server(() => {
    sign_in(["motor"])
    report([("motor", "ISOLATE")])
    expect refused_start(tokens_without(["motor"]), "saw/motor").contains("has motor isolated")
  })
}

test "a machine can't gain a point while a worker is inside it, even by renaming one" {
  changed =
    each("{tokens},station/saw/blade:blade-secret-token", tokens.replace("saw/motor", "saw/blade"))
  with_server(() => {
    sign_in(["motor"])
    report([("motor", "ISOLATE"), ("motor", "LOCK 1 ann"), ("motor", "ENTER ann")])
    expect refused_start(changed)
      .contains(`"ann" is inside saw, so TOKENS can't add the point blade`)

    restart_with(tokens, ["motor"])
    expect send("motor", "UNLOCK 1 ann") == "ERR still-inside"
  })
}

test "a machine that nobody is inside can gain a point, which a worker then has to lock" {
  with_server(() => {
    sign_in(["motor"])
    report([("motor", "ISOLATE"), ("motor", "LOCK 1 ann"), ("motor", "ENTER ann")])

    restart_with("{tokens},station/press/ram:ram-secret-token", ["motor"])
    report([("motor", "LEAVE ann")])

    restart_with("{tokens},station/saw/blade:blade-secret-token", ["motor"], retired: "press/ram")
    expect send("motor", "ENTER ann") == "UNSAFE 1 / ENERGIZED blade"
  })
}

test "of several faults in its settings, the server names the one that matters most" {
  with_server(() => {
    sign_in(["motor", "air"])
    report([("motor", "ISOLATE"), ("motor", "LOCK 1 ann"), ("motor", "ENTER ann")])
    report([("air", "ISOLATE")])

    (without_both, without_oil) = (tokens_without(["air", "oil"]), tokens_without(["oil"]))
    with_blade = "{without_both},station/saw/blade:blade-secret-token"
    expect refused_start(with_blade, "press/power").contains("can't add the point blade")
    expect refused_start(without_both, "press/power").contains("TOKENS must keep its station")
    expect refused_start(without_oil, "press/power").contains("but so does TOKENS")
    expect refused_start(without_oil).contains("TOKENS lacks press/oil")
  })
}

// ## The points that count

test "the server doesn't start without a point that it has started with, even an energized one" {
  with_server(() => {
    expect refused_start(tokens_without(["air"])).contains("press/air")
  })
}

// Power has Cy's lock and Bob's, oil is released and air is energized. Motor has Ann's lock, and 99
// of Dee's.
fn leave_job_half_done() {
  sign_in(["power", "oil", "motor", "sue"])
  report([("power", "ISOLATE"), ("power", "LOCK red cy"), ("power", "LOCK blue bob")])
  report([("oil", "ISOLATE"), ("motor", "ISOLATE"), ("motor", "LOCK gold ann")])
  for n in 1..=99 { expect send("motor", "LOCK n{n} dee") == "OK" }
  expect send("sue", "ENERGIZE press oil") == "GRANTED press oil"
}

test "a point is forgotten when it's retired, and is remembered as soon as it's back" {
  with_server(() => {
    leave_job_half_done()
    without_air = tokens_without(["air"])
    expect refused_start(without_air).contains("press/air")
    expect refused_start(tokens, "press/air").contains("press/air, but so does TOKENS")
    expect refused_start(tokens, "press").contains("isn't MACHINE/POINT")
    expect refused_start(tokens_without(["air", "oil"]), "press/air,press/oil").contains("oil")
    expect refused_start(without_air).contains("press/air")

    for retired in ["press/air", "press/air", ""] {
      restart_with(without_air, ["sue"], retired)
      expect send("sue", "STATUS press")
        == "OK 4 / ISOLATED power / LOCK power red cy / LOCK power blue bob / RELEASED oil"
    }

    start(["TOKENS={tokens}"])
    kill()
    expect refused_start(without_air).contains("press/air")
    restart_with(tokens, ["sue"])
  })
}

test "every point that's missing is named, even if its whole machine is" {
  with_server(() => {
    expect refused_start(tokens_without(["air", "oil", "motor"]), "press/oil")
      .contains("TOKENS lacks \"press/air,saw/motor\"")
  })
}

test "a start that can't listen neither forgets a point nor remembers one" {
  with_server(() => {
    send_sigterm()
    scenarios.listen_at("squatter", 7000)
    since = checkpoint()
    entries = "{tokens_without(["air"])},station/press/ram:ram-secret-token"
    start(["--listen", "127.0.0.1:7000", "TOKENS={entries}", "RETIRED=press/air"])
    expect since.exit_codes() == [1]

    expect refused_start(tokens_without(["air"])).contains("TOKENS lacks press/air.")
  })
}

test "on a full disk, the server only starts with the points that it has already saved" {
  with_server(() => {
    send_sigterm()
    set_disk_fault(:full)
    since = checkpoint()
    start(["TOKENS={tokens},station/press/ram:ram-secret-token"])
    expect since.exit_codes() == [1]

    start(["TOKENS={tokens}"])
    sign_in(["sue"])
    expect send("sue", "STATUS saw") == "OK 1 / ENERGIZED motor"
  })
}

// What one start's settings say about a point of the press.
data Mention { is_in_tokens: Bool, is_retired: Bool }
data Start { power: Mention, air: Mention, oil: Mention, loses_power: Bool }
type Starts = List<Start> where it.size <= 8

// The press also has a ram, which is always in TOKENS, so that there's a station to ask.
test "whatever the settings, a point counts for ENTER until it's retired by name" (starts: Starts) {
  with_server(() => {
    var counted: List<Text> = ["air", "oil", "power"]
    for it in starts {
      mentions = [(Text("air"), it.air), (Text("oil"), it.oil), (Text("power"), it.power)]
      left_out = mentions.filter(((_, said)) => not said.is_in_tokens).map(((point, _)) => point)
      retired = mentions.filter(((_, said)) => said.is_retired).map(((point, _)) => point)
      entries = "{tokens_without(left_out)},station/press/ram:ram-secret-token"
      retired_list = retired.map(point => "press/{point}").join(",")

      lost = counted.filter(point => left_out.has(point) and not retired.has(point))
      if not lost.is_empty() or not retired.all(point => left_out.has(point)) {
        _ = refused_start(entries, retired_list)
        continue
      }

      start(["TOKENS={entries}", "RETIRED={retired_list}"])
      counted = mentions.map(((point, _)) => point).filter(point => not left_out.has(point))
      sign_in(["ram"])
      live = (counted + ["ram"]).map(point => "ENERGIZED {point}")
      expect send("ram", "ENTER ann") == "UNSAFE {live.size} / {live.join(" / ")}"
      scenarios.close("ram")
      if it.loses_power { power_loss() }
    }
  })
}
