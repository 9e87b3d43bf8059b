import ./replies

expect parse_station_message("ISOLATE") == :isolate
expect parse_station_message("RESTORED") == :restored
expect parse_station_message(" LOCK  red-1 ann ") == :lock(Lock { id: "red-1", worker: "ann" })
expect parse_station_message("UNLOCK red-1 ann") == :unlock(Lock { id: "red-1", worker: "ann" })
expect parse_station_message("ENTER ann") == :enter("ann")
expect parse_station_message("LEAVE ann") == :leave("ann")

fn station_error(line: [u8]) -> Text? {
  _ = parse_station_message(line) catch fault { return replies.for_fault(fault) }
  none
}

test "a station's line that doesn't parse is told its fault" {
  for (line, error) in [
    ("", "empty-line"),
    ("  ", "empty-line"),
    ("LOCK\tred-1 ann", "bad-character"),
    ("LOCK red-1 zoë", "bad-character"),
    ("lock red-1 ann", "unknown-command"),
    ("STATUS press", "wrong-role"),
    ("ENERGIZE press air", "wrong-role"),
    ("WORKER ann", "wrong-role"),
    ("LOCK", "missing-field lock"),
    ("UNLOCK red-1", "missing-field worker"),
    ("LOCK red/1 ann", "bad-field lock"),
    ("UNLOCK red-1 Ann", "bad-field worker"),
    ("LOCK red-1 ann bob", "extra-field"),
    ("HANDOVER", "missing-field lock"),
    ("HANDOVER red-1", "missing-field worker"),
    ("HANDOVER red-1 ann", "missing-field successor"),
    ("HANDOVER red/1 Ann Cy", "bad-field lock"),
    ("HANDOVER red-1 Ann", "bad-field worker"),
    ("HANDOVER red-1 ann Cy now", "bad-field successor"),
    ("HANDOVER red-1 ann cy now", "extra-field"),
    ("ISOLATE air", "extra-field"),
    ("RESTORED now", "extra-field"),
    ("ENTER", "missing-field worker"),
    ("LEAVE", "missing-field worker"),
    ("ENTER Ann", "bad-field worker"),
    ("LEAVE ann now", "extra-field"),
  ] {
    expect station_error(line) == "ERR {error}"
  }
}

test "a panel's line that doesn't parse is told its fault" {
  expect parse_panel_message("STATUS") fails :missing("machine")
  expect parse_panel_message("STATUS Press") fails :bad("machine")
  expect parse_panel_message("ENERGIZE press") fails :missing("point")
  expect parse_panel_message("WORKER") fails :missing("worker")
  expect parse_panel_message("WORKER Ann") fails :bad("worker")
  expect parse_panel_message("WORKER ann bob") fails :extra_field
  expect parse_panel_message("MACHINES all") fails :extra_field
  expect parse_panel_message("UNLOCK red-1 ann") fails :wrong_role
  expect parse_panel_message("HANDOVER red-1 ann cy") fails :wrong_role
  expect parse_panel_message("RESTORED") fails :wrong_role
  expect parse_panel_message(each("ENTER ann", "LEAVE ann")) fails :wrong_role
  expect parse_panel_message("HELLO again") fails :unknown_command
}

test "a name has at most 32 characters" {
  expect station_error("LOCK 1 {"a".repeat(32)}") is none
  expect station_error("LOCK 1 {"a".repeat(33)}") == "ERR bad-field worker"
}

test "any lock's report reads back" (lock: Lock) {
  expect parse_station_message("LOCK {lock.id} {lock.worker}") == :lock(lock)
  expect parse_station_message("UNLOCK {lock.id} {lock.worker}") == :unlock(lock)
}

test "any handover reads back" (lock: Lock, successor: Name) {
  line = "HANDOVER {lock.id} {lock.worker} {successor}"
  expect parse_station_message(line) == :handover(lock, successor)
}

test "whatever a station sends, an error is one printable line" (line: List<u8>) {
  error = station_error(line) else return
  expect error.starts_with("ERR ") and error.bytes.all(byte => byte is ' '..='~')
}
