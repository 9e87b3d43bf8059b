// Accepts connections, and answers roll calls for those that are still waiting to be accepted.
import net
import tasks
import server/listener
import ./roll { door_seat, Roll }

// Waits for the next connection, and reserves a seat for it.
pub fn accept(door: net.Conn) -> Net.accept {
  loop {
    is_called = Roll.is_called(door_seat) and not listener.is_draining()
    attempt = if is_called { accept_or_answer(door) } else { accept_until_called(door) }
    outcome = take attempt else continue
    if outcome is :ok(socket) {
      cancel_closed_reservations()
      Roll.reserve(socket.id())
    }

    return outcome
  }
}

// Returns none if a roll call comes before a client does.
fn accept_until_called(door: net.Conn) -> Net.accept? {
  outcome = tasks.cancel_on_wake(roll.news_for(door_seat), () => Net.accept(door))
  if outcome is :canceled and not tasks.is_canceled() { none } else { outcome }
}

// If nobody is there, it answers the call and returns none.
fn accept_or_answer(door: net.Conn) -> Net.accept? {
  call = Roll.latest_call()
  is_first_try = Roll.is_first_read(door_seat)
  Roll.count_read(door_seat)
  if Roll.overdue_call(door_seat) is some(overdue) { Roll.answer(door_seat, overdue) }

  outcome = accept_if_anyone_is_there(door, is_first_try)
  if outcome is none { Roll.answer(door_seat, call) }
  outcome
}

// A listening socket can't be peeked at, so the only way to see that nobody is there is to try to
// accept them. This relies on two things that Net.accept was observed to do, under strace, and that
// aren't documented. A new version of Stet could change either, and the scenes wouldn't notice, so
// each has a test in test/order.py.
// - An accept asks the system for a client as it times out, so the first try has a time limit. See
//   test_a_new_connection_is_noticed_behind_many_busy_ones.
// - It asks at once if the last accept found somebody. So later tries needn't wait, and mustn't,
//   since a stream of clients may never leave them a gap. See
//   test_a_panel_does_not_overtake_a_station_that_has_just_connected.
fn accept_if_anyone_is_there(door: net.Conn, is_first_try: Bool) -> Net.accept? {
  outcome = if is_first_try {
    tasks.limit_waits(1ms, () => Net.accept(door))
  } else {
    tasks.race(() => Net.accept(door), () => tasks.sleep(1us)).0
  }

  if outcome is :ok(_) | :closed | :malformed or tasks.is_canceled() { outcome } else { none }
}

// When it's flooded, the listener closes some connections without a word.
pub fn cancel_closed_reservations() {
  for seat, socket in Roll.reservations() {
    if not Net.is_open(socket) { Roll.leave(seat) }
  }
}
