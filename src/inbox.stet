// The requests that are waiting for the desk, in order of arrival, and its replies to them. Unlike
// with server/mailbox, a connection can add a request while its last one is still waiting, so a
// request that arrived later can't get ahead of it.
must only panic explicitly

import tasks
import ./desk { Request }

const request_added = tasks.Notify.new()
const reply_added = tasks.Notify.new()

pub shared port Inbox = Requests { add, start_oldest, answer, is_answered, remove }

pub type Stage = waiting(Request) | started | answered(Text)

// Lines are numbered as they arrive, and `count` is the next number.
pub type Requests { stages: Map<Size, Stage> = Map(), oldest: Size = 0, count: Size = 0 }
  claim @oldest <= @count
  claim every n: Size {
    if @stages.has(n) { n < @count }
  }
  claim every n: Size {
    if @stages.get(n) is some(:waiting(_)) { n >= @oldest }
  }

pub fn new() -> Requests { Requests {} }

pub fn Requests.add(edit self, take stage: Stage) -> Size {
  // It goes behind every other line, and leaves them alone.
  claim @stages.get(result) == stage
  claim every n: Size {
    if (old @stages).has(n) { n < result and @stages.get(n) == (old @stages).get(n) }
  }

  number = @count
  @stages[number] = stage
  @count += 1
  request_added.wake_all()
  number
}

pub fn Requests.start_oldest(edit self) -> (Size, Request)? {
  // It starts the oldest request that's waiting, as it was added, and won't start it again.
  claim if result is some((first, request)) {
    (old @stages).get(first) == some(:waiting(request)) and @stages.get(first) == some(:started)
  }

  claim every n: Size {
    if (old @stages).get(n) is some(:waiting(_)) { result is some((first, _)) and first <= n }
  }

  while @oldest < @count {
    number = @oldest
    @oldest += 1
    if @stages.get(number) is some(:waiting(request)) {
      started = (number, request)
      @stages[number] = :started
      return started
    }
  }

  none
}

pub fn Requests.answer(edit self, number: Size, reply: Str) {
  if @stages.has(number) { @stages[number] = :answered(reply) }
  reply_added.derive(number).wake_all()
}

pub fn Requests.is_answered(self, number: Size) -> Bool {
  @stages.get(number) is some(:answered(_))
}

pub fn Requests.remove(edit self, number: Size) -> Stage? { @stages.swap_remove(number) }

// A line's place in the inbox. If it's dropped before the desk has started on it, it's never run.
pub unique type Ticket { pub readonly number: Size } cleanup Inbox.remove(number)

pub fn ask(request: Request) -> Ticket { Ticket { number: Inbox.add(:waiting(request)) } }

// For a line that isn't to be run, whose reply still has to be sent in its turn.
pub fn refuse(reply: Str) -> Ticket {
  proved require reply.starts_with("ERR ")

  Ticket { number: Inbox.add(:answered(reply)) }
}

pub fn Ticket.is_answered(self) -> Bool { Inbox.is_answered(@number) }

// It's woken when the desk answers.
pub fn Ticket.notify(self) -> tasks.Notify { reply_added.derive(@number) }

// Returns the reply. If there isn't one yet, it withdraws the request and says if it may be saved.
pub fn Ticket.redeem(take self) -> Text {
  claim result.starts_with("ERR ")
    or any Inbox.remove(number) returned some(:answered(reply)) {
      number == @number and reply == result
    }

  match Inbox.remove(@number) else panic("only a ticket removes its line") {
    :waiting(_) => "ERR try-later"
    :started => "ERR unconfirmed"
    :answered(reply) => reply
  }
}

// Returns the oldest request that's waiting, with its number, or none once this task is canceled.
pub fn next_request() -> (Size, Request)? {
  :ok(next) = request_added.wait_for_item(() => Inbox.start_oldest()) else return none
  next
}
