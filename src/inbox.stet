// The requests that are waiting for the desk, and its replies to them. They go in the order that
// they were read, except that an ENTER or an ENERGIZE lets the reports that it waits for go first.
// Unlike with server/mailbox, a connection can add a request while its last one is still waiting,
// so each takes its place as soon as it's read.
must only panic explicitly

import tasks
import server/listener
import ./arrival as arrivals { Arrival }
import ./attendance { Seat }
import ./desk { Request }
import ./door
import ./replies
import ./roll { Call, Roll, SeatId }

pub shared port Inbox = Requests { add, start_next, answer, is_answered, remove }

pub type Stage = waiting(Arrival) | started(seat: SeatId) | answered(Text)

// Lines are numbered as they're read, whichever connection they come from.
pub type LineNumber = Size

pub type Requests {
  stages: Map<LineNumber, Stage> = Map(),
  oldest: LineNumber = 0,
  count: Size = 0,
}
  claim @oldest <= @count
  claim every n: LineNumber {
    if @stages.has(n) { n < @count }
  }
  claim every n: LineNumber {
    if @stages.get(n) is some(:waiting(_)) { n >= @oldest }
  }

  // With add's claim, no number is used twice, so a late answer can't reach some other line.
  claim every method { @count >= old @count }

pub fn new() -> Requests { Requests {} }

pub fn Requests.add(edit self, take stage: Stage) -> LineNumber {
  // It goes behind every other line, and leaves them alone.
  claim result == old @count and @count > result
  claim @stages.get(result) == stage
  claim every n: LineNumber {
    if (old @stages).has(n) { n < result }
  }

  claim every n: LineNumber { n == result or @stages.get(n) == (old @stages).get(n) }

  line = @count
  @stages[line] = stage
  @count += 1
  roll.progress.wake_all()
  line
}

// A request whose turn has come. It's turned away unless it may run.
pub data Turn { line: LineNumber, arrival: Arrival, may_run: Bool = true }

// Starts the request whose turn it is. An ENTER or an ENERGIZE has its turn after the reports that
// it waits for, once its roll call has finished.
pub fn Requests.start_next(edit self, finished: Call, is_closing: Bool) -> Turn? {
  spec was = old self

  // It starts one request that was waiting, as it was added, and won't start it again.
  claim if result is some(turn) {
    was.waiting(turn.line) == turn.arrival
      and @stages.get(turn.line) == some(:started(turn.arrival.seat))
  }

  claim every n: LineNumber { result?.line == n or @stages.get(n) == was.stages.get(n) }

  // Only a request for permission is ever turned away.
  claim if result is some(turn) { turn.may_run or turn.arrival.call is not none }

  // A connection's requests keep their order.
  claim if result is some(turn) { was.is_first_from_its_seat(turn.line) }

  // Nobody gets permission while a report that may have come first is unread, or is still waiting.
  claim if result is some(turn) and turn.may_run {
    was.is_behind_earlier_reports(turn.line, finished)
  }

  // Unless it asks for permission, the oldest request goes first.
  claim every n: LineNumber {
    if was.is_oldest(n) and was.waiting(n) is some(arrival) and arrival.call is none {
      result == Turn { line: n, arrival, may_run: true }
    }
  }

  // Requests are only left waiting for the sake of a roll call.
  claim if result is none and (any n: LineNumber { was.waiting(n) is not none }) {
    any n: LineNumber { was.waiting(n)?.call is some(call) and call > finished }
  }

  while @oldest < @count and @stages.get(@oldest) is not some(:waiting(_)) { @oldest += 1 }
  turn = try @choose(finished, is_closing)
  @stages[turn.line] = :started(turn.arrival.seat)
  turn
}

spec fn Requests.waiting(self, line: LineNumber) -> Arrival? {
  if @stages.get(line) is some(:waiting(arrival)) { arrival } else { none }
}

spec fn Requests.is_oldest(self, line: LineNumber) -> Bool {
  every n: LineNumber { n >= line or @waiting(n) is none }
}

spec fn Requests.is_first_from_its_seat(self, line: LineNumber) -> Bool {
  every n: LineNumber { n >= line or @waiting(n)?.seat != @waiting(line)?.seat }
}

spec fn Requests.is_behind_earlier_reports(self, line: LineNumber, finished: Call) -> Bool {
  arrival = @waiting(line) else return false
  call = arrival.call else return true
  call <= finished and every n: LineNumber {
    if @waiting(n) is some(other) and other.seat != arrival.seat {
      match (arrival.request, other.request) {
        (_, :from_panel(_)) => true
        (:from_station(_, _), _) if other.call is some(its_call) => its_call > arrival.after
        else => other.after >= call
      }
    }
  }
}

// It begins at the oldest request, and follows what each is waiting for.
fn Requests.choose(self, finished: Call, is_closing: Bool) -> Turn? {
  claim if result is some(turn) and turn.may_run { @is_behind_earlier_reports(turn.line, finished) }

  var turn = try @first_waiting(_ => true)
  var held_seats = Set<SeatId>()
  loop {
    invariant @waiting(turn.line) == turn.arrival and turn.may_run
    invariant @is_first_from_its_seat(turn.line)
    invariant every n: LineNumber {
      if @is_oldest(n) and @waiting(n) is some(oldest) and oldest.call is none { turn.line == n }
    }

    call = turn.arrival.call else return turn

    // A shutdown may drop a connection unread, so a call can't finish once one has begun.
    if call > finished {
      return if is_closing { Turn { ..turn, may_run: false } } else { none }
    }

    report = @first_waiting(other => turn.arrival.waits_for(other)) else return turn
    seat = report.arrival.seat

    // Two ENTERs may each have to wait for a report that was sent behind the other.
    if held_seats.has(seat) { return Turn { ..turn, may_run: false } }
    held_seats.add(turn.arrival.seat)
    turn = @first_waiting(other => other.seat == seat) else panic("the report is waiting")
  }
}

fn Requests.first_waiting(self, fits: pure fn(Arrival) -> Bool) -> Turn? {
  claim if result is some(turn) {
    @waiting(turn.line) == turn.arrival and fits(turn.arrival) and turn.may_run
  }

  claim every n: LineNumber {
    if @waiting(n) is some(arrival) and fits(arrival) { result is some(turn) and turn.line <= n }
  }

  for line in @oldest..@count {
    if @stages.get(line) is some(:waiting(arrival)) and fits(arrival) {
      return Turn { line, arrival }
    }
  }

  none
}

pub fn Requests.answer(edit self, line: LineNumber, reply: Str) {
  // The reply goes to that line, if it's still there, and to no other.
  claim every n: LineNumber {
    if n == line and (old @stages).has(n) {
      @stages.get(n) is some(:answered(kept)) and kept == reply
    } else {
      @stages.get(n) == (old @stages).get(n)
    }
  }

  if @stages.get(line) is some(:started(seat)) { roll.news_for(seat).wake_all() }
  if @stages.has(line) { @stages[line] = :answered(reply) }
}

pub fn Requests.is_answered(self, line: LineNumber) -> Bool {
  @stages.get(line) is some(:answered(_))
}

pub fn Requests.remove(edit self, line: LineNumber) -> Stage? {
  claim result == (old @stages).get(line) and not @stages.has(line)
  claim every n: LineNumber { n == line or @stages.get(n) == (old @stages).get(n) }

  @stages.swap_remove(line)
}

// A line's place in the inbox. If it's dropped before the desk has started on it, it's never run.
pub unique type Ticket { pub readonly line: LineNumber } cleanup Inbox.remove(line)

// The inbox's number for each line that the calling function has added, in order. Adding one can't
// fail.
pub spec fn lines_added() -> [Int] { Inbox.add.calls.map(call => call.result else 0) }

pub fn ask(request: Request, seat: Seat) -> Ticket {
  claim Inbox.add.calls.size == 1
  claim any Inbox.add(stage) returned line {
    line == result.line and stage is :waiting(arrival) and arrival.request == request
  }

  // It's queued with what the roll says of it.
  claim before Inbox.add(stage) {
    last arrivals.of(_, seat) returned arrival and stage == :waiting(arrival)
  }

  Ticket { line: Inbox.add(:waiting(arrivals.of(request, seat))) }
}

// For a line that isn't to be run, whose reply still has to be sent in its turn.
pub fn refuse(reply: Str) -> Ticket {
  proved require reply.starts_with("ERR ")
  claim Inbox.add.calls.size == 1
  claim any Inbox.add(stage) returned line {
    line == result.line and stage is :answered(kept) and kept == reply
  }

  Ticket { line: Inbox.add(:answered(reply)) }
}

pub fn Ticket.is_answered(self) -> Bool { Inbox.is_answered(@line) }

// Returns the reply. If there isn't one yet, it withdraws the request and says if it may be saved.
pub fn Ticket.redeem(take self) -> Text {
  claim any Inbox.remove(line) returned some(stage) {
    line == @line and match stage {
      :waiting(_) => result == "ERR try-later"
      :started(_) => result == "ERR unconfirmed"
      :answered(reply) => result == reply
    }
  }

  match Inbox.remove(@line) else panic("only a ticket removes its line") {
    :waiting(_) => replies.try_later
    :started(_) => replies.unconfirmed
    :answered(reply) => reply
  }
}

// Waits for what start_next returns, or returns none once this task is canceled.
pub fn next_request() -> Turn? {
  claim result is none or (last Inbox.start_next returned started and started == result)
  claim before Inbox.start_next(given, _) {
    last Roll.last_finished returned call and call == given
  }

  while tasks.may_wait() {
    finished = Roll.last_finished()
    if Inbox.start_next(finished, listener.is_draining()) is some(started) { return started }
    if finished == Roll.latest_call() {
      _ = roll.progress.wait()
    } else {
      // Nothing is woken when the listener closes a connection, or its own socket.
      _ = roll.progress.wait(10ms)
      door.cancel_closed_reservations()
    }
  }

  none
}
