// Accepts connections, and answers roll calls for those that are still waiting to be accepted.
import net
import tasks
import server/listener
import ./roll { door_number, Roll }

// Waits for the next connection, and puts it on the roll.
pub fn accept(door: net.Conn) -> Net.accept {
  loop {
    outcome = if Roll.is_called(door_number) and not listener.is_draining() {
      accept_or_answer(door)
    } else {
      tasks.cancel_on_wake(roll.news_for(door_number), () => Net.accept(door))
    }

    if outcome is :ok(socket) {
      strike_off_closed()
      Roll.admit(socket.id())
    }

    if outcome is not :canceled or tasks.is_canceled() { return outcome }
  }
}

// A listening socket can't be peeked at, so the only way to see that nobody is there is to try to
// accept them. An accept only asks the system as it times out, or if the last one found somebody.
// In that case it needn't wait, and mustn't, since a stream of clients may never leave it a gap.
fn accept_or_answer(door: net.Conn) -> Net.accept {
  call = Roll.latest_call()
  outcome = if Roll.count_read(door_number) == 1 {
    tasks.limit_waits(1ms, () => Net.accept(door))
  } else {
    tasks.race(() => Net.accept(door), () => tasks.sleep(1us)).0
  }

  if outcome is :ok(_) | :closed | :malformed or tasks.is_canceled() { return outcome }
  Roll.answer(door_number, call)
  :canceled
}

// For a connection that the listener has ended, perhaps without ever giving it a task.
pub fn strike_off(socket: net.ConnId) {
  if Roll.seat(socket) is some(number) { Roll.leave(number) }
}

// When it's flooded, the listener closes some without a word.
pub fn strike_off_closed() {
  for number, socket in Roll.list_unseated() {
    if not Net.is_open(socket) { Roll.leave(number) }
  }
}
