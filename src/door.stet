// Accepts connections, and answers roll calls for those that are still waiting to be accepted.
import net
import tasks
import server/listener
import ./roll { door_seat, Roll }

// Waits for the next connection, and puts it on the roll.
pub fn accept(door: net.Conn) -> Net.accept {
  loop {
    outcome = if Roll.is_called(door_seat) and not listener.is_draining() {
      accept_or_answer(door)
    } else {
      tasks.cancel_on_wake(roll.news_for(door_seat), () => Net.accept(door))
    }

    if outcome is :ok(socket) {
      cancel_closed_reservations()
      Roll.reserve(socket.id())
    }

    if outcome is not :canceled or tasks.is_canceled() { return outcome }
  }
}

// A listening socket can't be peeked at, so the only way to see that nobody is there is to try to
// accept them. An accept only asks the system as it times out, or if the last one found somebody.
// In that case it needn't wait, and mustn't, since a stream of clients may never leave it a gap.
fn accept_or_answer(door: net.Conn) -> Net.accept {
  call = Roll.latest_call()
  outcome = if Roll.count_read(door_seat) == 1 {
    tasks.limit_waits(1ms, () => Net.accept(door))
  } else {
    tasks.race(() => Net.accept(door), () => tasks.sleep(1us)).0
  }

  if outcome is :ok(_) | :closed | :malformed or tasks.is_canceled() { return outcome }
  Roll.answer(door_seat, call)
  :canceled
}

// When it's flooded, the listener closes some connections without a word.
pub fn cancel_closed_reservations() {
  for seat, socket in Roll.reservations() {
    if not Net.is_open(socket) { Roll.leave(seat) }
  }
}
