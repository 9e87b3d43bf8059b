// Who may sign in, and which points each machine has. A token's name says what its holder is, as in
// `station/press-1/air` or `panel/sue`, so a station can only speak for its own point.
import bytes { Bytes }
import settings
import server/config
import ./names { Name }

const max_points_per_machine = 100

// A point of a machine. Each has one station, so this also says who a report is from.
pub data Station { machine: Name, point: Name }
pub Station is Bytes

pub type Client = station(Station) | panel(name: Name)

pub type Roster {
  pub readonly tokens: config.Tokens,
  clients: Map<Text, Client>,     // By the token's name.
  points: Map<Name, List<Name>>,  // By machine.
}

pub fn from_env() -> Roster {
  tokens = config.tokens_from_env("TOKENS")
  if settings.secret("TOKENS") is some(entries) and lacks_a_comma(entries.expose()) {
    fail config.exit_error(2, "a token in TOKENS has a colon in it, so a comma is missing")
  }

  var clients = Map<Text, Client>(), points = Map<Name, List<Name>>()
  for name in tokens.names() {
    client = parse_client(name)
      else fail config.exit_error(2, "a name in TOKENS isn't station/MACHINE/POINT or panel/NAME")
    clients[name] = client
    if client is :station(station) {
      points.get_or_insert(station.machine, []).push_unique(station.point)
    }
  }

  for machine, names in points {
    if names.size > max_points_per_machine {
      fail config.exit_error(2, "{machine} has over {max_points_per_machine} points in TOKENS")
    }
  }

  Roster { tokens, clients, points }
}

// The library would take two entries that have run together for one with a long token.
fn lacks_a_comma(entries: Str) -> Bool {
  is_json = entries.trim_start().starts_with("\{")
  not is_json and entries.split(',').any(entry => entry.count(":") > 1)
}

fn parse_client(text: Str) -> Client? {
  match text.split('/').list() {
    ["station", machine, point] => :station(try station_of(machine, point))
    ["panel", name] => :panel(try Name.of(name))
    else => none
  }
}

fn station_of(machine: Str, point: Str) -> Station? {
  Station { machine: try Name.of(machine), point: try Name.of(point) }
}

// The points that the owner is removing on purpose, as in `RETIRED=press/air,saw/motor`.
pub fn retired_from_env() -> List<Station> {
  config.list("RETIRED").map(entry => {
    (machine, point) = entry.cut('/')
    station_of(machine, point else "")
      else fail config.exit_error(2, "an entry in RETIRED isn't MACHINE/POINT")
  })
}

// `name` has to be the name of one of the roster's tokens.
pub fn Roster.client(self, name: Str) -> Client {
  @clients.get(name) else panic("every token's name was parsed at startup")
}

pub spec fn Roster.has(self, station: Station) -> Bool {
  @points.get(station.machine) is some(points) and points.has(station.point)
}

pub spec fn Roster.has_machine(self, machine: Name) -> Bool { @points.has(machine) }

pub fn Roster.machines(self) -> List<Name> { @points.keys().sorted() }

pub fn Roster.stations(self) -> List<Station> {
  claim every station: Station { result.has(station) == @has(station) }

  var stations = List<Station>()
  for machine, points in @points {
    invariant every station: Station {
      stations.has(station) == (@has(station) and not _rest.has(station.machine))
    }

    stations.append(points.map(point => Station { machine, point }))
  }

  stations
}

// Returns none if the machine has no stations.
pub fn Roster.points_of(self, machine: Name) -> List<Name>? {
  claim (result is not none) == @has_machine(machine)
  claim if result is some(points) {
    points.is_sorted()
      and every point: Name { points.has(point) == @has(Station { machine, point }) }
  }

  (try @points.get(machine)).sorted()
}
