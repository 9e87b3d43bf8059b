// The protocol's grammar, which the parser is proved to follow. It's only for claims, and shares no
// code with the parser or with Name, so that one slip can't change both.
import ./protocol { Fault, PanelMessage, StationMessage }

// The first thing that's wrong with a station's line, or none if it's a message.
pub spec fn station_fault(line: [u8]) -> Fault? {
  if any byte in line { byte < ' ' or byte > '~' } { return :bad_character }
  words = line.word_list()
  if words.size == 0 { return :empty_line }
  command = words[0]
  if command == "ISOLATE" or command == "RESTORED" { return end_fault(words, 1) }
  if command == "LOCK" or command == "UNLOCK" {
    return field_fault(words, 1, "lock")
      else field_fault(words, 2, "worker")
      else end_fault(words, 3)
  }

  if command == "HANDOVER" {
    return field_fault(words, 1, "lock")
      else field_fault(words, 2, "worker")
      else field_fault(words, 3, "successor")
      else end_fault(words, 4)
  }

  if command == "ENTER" or command == "LEAVE" {
    return field_fault(words, 1, "worker") else end_fault(words, 2)
  }

  if command == "MACHINES" or command == "STATUS" or command == "ENERGIZE" or command == "WORKER" {
    :wrong_role
  } else {
    :unknown_command
  }
}

pub spec fn panel_fault(line: [u8]) -> Fault? {
  if any byte in line { byte < ' ' or byte > '~' } { return :bad_character }
  words = line.word_list()
  if words.size == 0 { return :empty_line }
  command = words[0]
  if command == "MACHINES" { return end_fault(words, 1) }
  if command == "STATUS" {
    return field_fault(words, 1, "machine") else end_fault(words, 2)
  }

  if command == "WORKER" {
    return field_fault(words, 1, "worker") else end_fault(words, 2)
  }

  if command == "ENERGIZE" {
    return field_fault(words, 1, "machine")
      else field_fault(words, 2, "point")
      else end_fault(words, 3)
  }

  if command == "ISOLATE"
      or command == "LOCK"
      or command == "UNLOCK"
      or command == "HANDOVER"
      or command == "RESTORED"
      or command == "ENTER"
      or command == "LEAVE" {
    :wrong_role
  } else {
    :unknown_command
  }
}

spec fn field_fault(words: [[u8]], at: Size, field: Str) -> Fault? {
  word = words.get(at) else return :missing(field)
  is_name = 1 <= word.size <= 32
    and every c in word { 'a' <= c <= 'z' or '0' <= c <= '9' or c == '-' }
  if is_name { none } else { :bad(field) }
}

spec fn end_fault(words: [[u8]], size: Int) -> Fault? {
  if words.size > size { :extra_field } else { none }
}

// The words that a message is written in.
pub spec fn station_words(message: StationMessage) -> [[u8]] {
  match message {
    :isolate => ["ISOLATE"]
    :lock(lock) => ["LOCK", lock.id, lock.worker]
    :unlock(lock) => ["UNLOCK", lock.id, lock.worker]
    :handover(lock, successor) => ["HANDOVER", lock.id, lock.worker, successor]
    :restored => ["RESTORED"]
    :enter(worker) => ["ENTER", worker]
    :leave(worker) => ["LEAVE", worker]
  }
}

pub spec fn panel_words(message: PanelMessage) -> [[u8]] {
  match message {
    :machines => ["MACHINES"]
    :status(machine) => ["STATUS", machine]
    :energize(machine, point) => ["ENERGIZE", machine, point]
    :worker(worker) => ["WORKER", worker]
  }
}
