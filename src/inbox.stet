// The requests that are waiting for the desk, in order of arrival, and its replies to them. Unlike
// with server/mailbox, a connection can add a request while its last one is still waiting, so a
// request that arrived later can't get ahead of it.
must only panic explicitly

import tasks
import ./desk { Request }

const request_added = tasks.Notify.new()
const reply_added = tasks.Notify.new()

pub shared port Inbox = Requests { add, start_oldest, answer, is_answered, remove }

pub type Stage = waiting(Request) | started | answered(Text)

// Lines are numbered as they arrive, and `count` is the next number.
pub type Requests { stages: Map<Size, Stage> = Map(), oldest: Size = 0, count: Size = 0 }
  claim @oldest <= @count
  claim every n: Size {
    if @stages.has(n) { n < @count }
  }
  claim every n: Size {
    if @stages.get(n) is some(:waiting(_)) { n >= @oldest }
  }

  // With add's claim, no number is used twice, so a late answer can't reach some other line.
  claim every method { @count >= old @count }

pub fn new() -> Requests { Requests {} }

pub fn Requests.add(edit self, take stage: Stage) -> Size {
  // It goes behind every other line, and leaves them alone.
  claim result == old @count and @count > result
  claim @stages.get(result) == stage
  claim every n: Size {
    if (old @stages).has(n) { n < result }
  }

  claim every n: Size { n == result or @stages.get(n) == (old @stages).get(n) }

  number = @count
  @stages[number] = stage
  @count += 1
  request_added.wake_all()
  number
}

pub fn Requests.start_oldest(edit self) -> (Size, Request)? {
  // It starts the oldest request that's waiting, as it was added, and won't start it again.
  claim if result is some((first, request)) {
    (old @stages).get(first) == some(:waiting(request)) and @stages.get(first) == some(:started)
  }

  claim every n: Size {
    if (old @stages).get(n) is some(:waiting(_)) { result is some((first, _)) and first <= n }
  }

  claim every n: Size {
    (result is some((first, _)) and n == first) or @stages.get(n) == (old @stages).get(n)
  }

  while @oldest < @count {
    number = @oldest
    @oldest += 1
    if @stages.get(number) is some(:waiting(request)) {
      started = (number, request)
      @stages[number] = :started
      return started
    }
  }

  none
}

pub fn Requests.answer(edit self, number: Size, reply: Str) {
  // The reply goes to that line, if it's still there, and to no other.
  claim every n: Size {
    if n == number and (old @stages).has(n) {
      @stages.get(n) is some(:answered(kept)) and kept == reply
    } else {
      @stages.get(n) == (old @stages).get(n)
    }
  }

  if @stages.has(number) { @stages[number] = :answered(reply) }
  reply_added.derive(number).wake_all()
}

pub fn Requests.is_answered(self, number: Size) -> Bool {
  @stages.get(number) is some(:answered(_))
}

pub fn Requests.remove(edit self, number: Size) -> Stage? {
  claim result == (old @stages).get(number) and not @stages.has(number)
  claim every n: Size { n == number or @stages.get(n) == (old @stages).get(n) }

  @stages.swap_remove(number)
}

// A line's place in the inbox. If it's dropped before the desk has started on it, it's never run.
pub unique type Ticket { pub readonly number: Size } cleanup Inbox.remove(number)

pub fn ask(request: Request) -> Ticket {
  claim Inbox.add.calls.size == 1 and Inbox.add(:waiting(request)) returned result.number

  Ticket { number: Inbox.add(:waiting(request)) }
}

// For a line that isn't to be run, whose reply still has to be sent in its turn.
pub fn refuse(reply: Str) -> Ticket {
  proved require reply.starts_with("ERR ")
  claim Inbox.add.calls.size == 1
  claim any Inbox.add(stage) returned number {
    number == result.number and stage is :answered(kept) and kept == reply
  }

  Ticket { number: Inbox.add(:answered(reply)) }
}

pub fn Ticket.is_answered(self) -> Bool { Inbox.is_answered(@number) }

// It's woken when the desk answers.
pub fn Ticket.notify(self) -> tasks.Notify { reply_added.derive(@number) }

// Returns the reply. If there isn't one yet, it withdraws the request and says if it may be saved.
pub fn Ticket.redeem(take self) -> Text {
  claim any Inbox.remove(number) returned some(stage) {
    number == @number and match stage {
      :waiting(_) => result == "ERR try-later"
      :started => result == "ERR unconfirmed"
      :answered(reply) => result == reply
    }
  }

  match Inbox.remove(@number) else panic("only a ticket removes its line") {
    :waiting(_) => "ERR try-later"
    :started => "ERR unconfirmed"
    :answered(reply) => reply
  }
}

// Returns the oldest request that's waiting, with its number, or none once this task is canceled.
pub fn next_request() -> (Size, Request)? {
  claim result is none or (last Inbox.start_oldest returned oldest and oldest == result)

  :ok(next) = request_added.wait_for_item(() => Inbox.start_oldest()) else return none
  next
}
