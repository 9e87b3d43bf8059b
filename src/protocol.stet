// Parses the lines that a client sends once it has signed in. README.md lists the messages.
import ./grammar
import ./machine { Lock }
import ./names { Name }

pub type StationMessage =
  | isolate
  | lock(Lock)
  | unlock(Lock)
  | handover(lock: Lock, successor: Name)
  | restored
  | enter(worker: Name)
  | leave(worker: Name)

pub type PanelMessage =
  | machines
  | status(machine: Name)
  | energize(machine: Name, point: Name)
  | worker(Name)

// What's wrong with a line that doesn't parse.
pub type Fault =
  | empty_line
  | bad_character
  | unknown_command
  | wrong_role  // A station sent a panel's command, or a panel sent a station's.
  | missing(field: Text)
  | bad(field: Text)
  | extra_field

pub fn parse_station_message(line: [u8]) -> StationMessage {
  // It accepts just the lines in the grammar, and names the first fault in any other.
  claim if grammar.station_fault(line) is some(fault) {
    fails Fault(named) and named == fault
  } else {
    succeeds
  }

  // The message is what the line says.
  claim if succeeds { line.word_list() == grammar.station_words(result) }

  var words = split_words(line)
  message: StationMessage = match words.command() {
    "ISOLATE" => :isolate
    "LOCK" => :lock(words.lock())
    "UNLOCK" => :unlock(words.lock())
    "HANDOVER" => :handover(words.lock(), words.name("successor"))
    "RESTORED" => :restored
    "ENTER" => :enter(words.name("worker"))
    "LEAVE" => :leave(words.name("worker"))
    "MACHINES" | "STATUS" | "ENERGIZE" | "WORKER" => fail Fault.wrong_role
    else => fail Fault.unknown_command
  }

  words.expect_end()
  message
}

pub fn parse_panel_message(line: [u8]) -> PanelMessage {
  claim if grammar.panel_fault(line) is some(fault) {
    fails Fault(named) and named == fault
  } else {
    succeeds
  }

  claim if succeeds { line.word_list() == grammar.panel_words(result) }

  var words = split_words(line)
  message: PanelMessage = match words.command() {
    "MACHINES" => :machines
    "STATUS" => :status(words.name("machine"))
    "ENERGIZE" => :energize(words.name("machine"), words.name("point"))
    "WORKER" => :worker(words.name("worker"))
    "ISOLATE" | "LOCK" | "UNLOCK" | "HANDOVER" | "RESTORED" | "ENTER" | "LEAVE" =>
      fail Fault.wrong_role
    else => fail Fault.unknown_command
  }

  words.expect_end()
  message
}

// The words of a line that haven't been read yet.
type Words { rest: Deque<Text> }

fn split_words(line: [u8]) -> Words {
  claim if any byte in line { byte < ' ' or byte > '~' } {
    fails Fault.bad_character
  } else {
    succeeds
  }

  claim if succeeds { result.rest.map(word => word.bytes) == line.word_list() }

  if not line.all(byte => byte is ' '..='~') { fail Fault.bad_character }
  var rest = Deque<Text>()
  for word in line.utf8_lossy().words() { rest.push_back(word) }
  Words { rest }
}

fn Words.command(edit self) -> Text { @rest.pop_front() else fail Fault.empty_line }

fn Words.name(edit self, field: Str) -> Name {
  word = @rest.pop_front() else fail Fault.missing(field)
  Name.of(word) else fail Fault.bad(field)
}

fn Words.lock(edit self) -> Lock {
  id = @name("lock")
  worker = @name("worker")
  Lock { id, worker }
}

fn Words.expect_end(self) {
  if not @rest.is_empty() { fail Fault.extra_field }
}
