// Lines aren't always read in the order that they arrived, so an ENTER or an ENERGIZE makes a roll
// call as it's read. A connection answers once it has put all of its lines so far in the inbox.
// When every one has, the call is finished, and no report that arrived before it is still unread.
//
// The listening socket, or door, is on the roll too. It answers once nobody is waiting to be
// accepted.
must only panic explicitly

import net
import tasks

// Input that never pauses mustn't hold up a call. This many reads take more than a socket can hold,
// and this many accepts more than the door can.
const max_reads_per_call = 65_536

pub const door_number = 0

const news = tasks.Notify.new()

// It's woken when a call may have finished.
pub const progress = tasks.Notify.new()

// Calls are numbered from 1, and an answer to one is an answer to all that were made before it.
pub type Call = Size

pub shared port Roll = Members {
  admit,
  seat,
  list_unseated,
  leave,
  call,
  latest_call,
  last_answered,
  is_called,
  answer,
  count_read,
  set_excused,
  last_finished,
}

pub type Member {
  answered: Call,
  is_excused: Bool = false,
  reading_for: Call = 0,
  reads: Size = 0,  // How many it has made since that call.
}

pub type Members {
  members: Map<Size, Member>,
  unseated: Map<Size, net.ConnId> = Map(),  // Those that are accepted, but have no task yet.
  count: Size = 0,
  latest: Call = 0,
  finished: Call = 0,
}
  claim @finished <= @latest
  claim every n: Size {
    if @members.get(n) is some(member) { @finished <= member.answered }
  }

pub fn new() -> Members {
  Members { members: Map.of_pairs([(door_number, Member { answered: 0 })]) }
}

// What the connection with this seat number waits on. It's woken by a call, or by a reply.
pub fn news_for(number: Size) -> tasks.Notify { news.derive(number) }

// A new connection may have been waiting during any call that the door hasn't answered.
pub fn Members.admit(edit self, socket: net.ConnId) {
  answered = @last_answered(door_number)
  @count += 1
  @members[@count] = Member { answered }
  @unseated[@count] = socket
}

// Returns the connection's number, unless it has been given a seat already.
pub fn Members.seat(edit self, socket: net.ConnId) -> Size? {
  number = try @unseated.keys().first_where(number => @unseated[number] == socket)
  @unseated.swap_remove(number)
  number
}

pub fn Members.list_unseated(self) -> Map<Size, net.ConnId> { @unseated }

pub fn Members.leave(edit self, number: Size) {
  @members.swap_remove(number)
  @unseated.swap_remove(number)
  progress.wake_all()
}

pub fn Members.call(edit self) -> Call {
  claim result == old @latest + 1 and @latest == result

  @latest += 1
  for number, edit member in @members {
    if member.is_excused {
      member.answered = @latest
    } else if member.answered == @latest - 1 {
      news_for(number).wake_all()
    }
  }

  @latest
}

pub fn Members.latest_call(self) -> Call { @latest }

pub fn Members.last_answered(self, number: Size) -> Call {
  claim if @members.get(number) is some(member) { result == member.answered }

  @members.get(number)?.answered else @latest
}

pub fn Members.is_called(self, number: Size) -> Bool { @last_answered(number) < @latest }

pub fn Members.answer(edit self, number: Size, call: Call) {
  edit member = @members.get(number) else return
  member.answered = max(member.answered, call)
  progress.wake_all()
}

// Returns how many it has counted since the member began on this call.
pub fn Members.count_read(edit self, number: Size) -> Size {
  edit member = @members.get(number) else return 0
  if member.reading_for <= member.answered {
    member.reading_for = @latest
    member.reads = 0
  }

  if member.reads < max_reads_per_call {
    member.reads += 1
  } else {
    member.answered = member.reading_for
    progress.wake_all()
  }

  member.reads
}

pub fn Members.set_excused(edit self, number: Size, is_excused: Bool) {
  @answer(number, @latest)
  if edit @members.get(number) is some(member) { member.is_excused = is_excused }
}

pub fn Members.last_finished(edit self) -> Call {
  // Everyone on the roll has answered it, and someone hasn't answered the next, if there is one.
  claim every n: Size {
    if @members.get(n) is some(member) { result <= member.answered }
  }

  claim result == @latest or any n: Size { @members.get(n)?.answered == result }

  if @finished == @latest { return @finished }
  var finished = @latest
  for _, member in @members { finished = min(finished, member.answered) }

  @finished = finished
  finished
}

// A connection's place on the roll. Calls wait for it until it leaves or is dropped.
pub unique type Seat { pub readonly number: Size } cleanup Roll.leave(number)

pub fn take_seat(socket: net.ConnId) -> Seat {
  Seat { number: Roll.seat(socket) else panic("every connection comes in by the door") }
}

// For a connection that has no more reports to give.
pub fn Seat.leave(self) { Roll.leave(@number) }

pub fn Seat.news(self) -> tasks.Notify { news_for(@number) }

pub fn Seat.is_called(self) -> Bool { Roll.is_called(@number) }

pub fn Seat.answer(self) { Roll.answer(@number, Roll.latest_call()) }

// Answers if the socket has nothing to read, and otherwise returns true, and the caller has to read
// it. Every whole line that the caller has already read has to be in the inbox.
pub fn Seat.must_read(self, socket: net.Conn) -> Bool {
  if Net.peek(socket) is :quiet {
    @answer()
    return false
  }

  _ = Roll.count_read(@number)
  true
}

// Until this is dropped, calls don't wait for the connection, whose lines count as arriving later.
pub unique type Excuse { number: Size } cleanup Roll.set_excused(number, false)

pub fn Seat.excuse(self) -> Excuse {
  Roll.set_excused(@number, true)
  Excuse { number: @number }
}
