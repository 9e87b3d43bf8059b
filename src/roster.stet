// Who may sign in. A token's name says what its holder is, as in `station/press-1/air`, so a
// station can only speak for its own point.
import server/config
import ./names { Name }

pub data Station { machine: Name, point: Name }

pub type Roster { pub readonly tokens: config.Tokens, stations: Map<Text, Station> }

pub fn from_env() -> Roster {
  tokens = config.tokens_from_env("TOKENS")
  var stations = Map<Text, Station>()
  for name in tokens.names() {
    stations[name] = parse_station(name)
      else fail config.exit_error(2, "each name in TOKENS must be station/MACHINE/POINT")
  }

  Roster { tokens, stations }
}

fn parse_station(name: Str) -> Station? {
  match name.split('/').list() {
    ["station", machine, point] => Station {
      machine: try Name.of(machine),
      point: try Name.of(point),
    }
    else => none
  }
}

// `name` has to be the name of one of the roster's tokens.
pub fn Roster.station(self, name: Str) -> Station {
  @stations.get(name) else panic("every token's name was parsed at startup")
}
