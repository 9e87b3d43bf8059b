// Lines aren't always read in the order that they arrived, so an ENTER or an ENERGIZE makes a roll
// call as it's read. A connection answers once it has put all of its lines so far in the inbox.
// When every one has, the call is finished, and no report that arrived before it is still unread.
//
// Each connection has a seat on the roll, and so does the listening socket, or door, which answers
// once nobody is waiting to be accepted. attendance.stet has a connection's part, and door.stet the
// door's.
must only panic explicitly

import net
import tasks

// Input that never pauses mustn't hold up a call. This many reads take more than a socket can hold,
// and this many accepts more than the door can.
const max_reads_per_call = 65_536

pub type SeatId = Size

pub const door_seat: SeatId = 0

const news = tasks.Notify.new()

// It's woken when a call may have finished.
pub const progress = tasks.Notify.new()

// Calls are numbered from 1, and an answer to one is an answer to all that were made before it.
pub type Call = Size

pub shared port Roll = Seats {
  reserve,
  take_reserved,
  cancel_reservation,
  reservations,
  leave,
  call,
  latest_call,
  last_answered,
  is_called,
  answer,
  is_first_read,
  count_read,
  overdue_call,
  set_excused,
  last_finished,
}

pub type SeatState {
  answered: Call,
  is_excused: Bool = false,
  reading_for: Call = 0,
  reads: Size = 0,  // How many it has made since that call.
}

pub type Seats {
  seats: Map<SeatId, SeatState>,
  reserved: Map<SeatId, net.ConnId> = Map(),  // For those that are accepted, but have no task yet.
  last_id: SeatId = door_seat,
  latest: Call = 0,
  finished: Call = 0,
}
  claim @finished <= @latest
  claim every id: SeatId {
    if @seats.get(id) is some(seat) { @finished <= seat.answered }
  }

pub fn new() -> Seats {
  Seats { seats: Map.of_pairs([(door_seat, SeatState { answered: 0 })]) }
}

// What the connection in this seat waits on. It's woken by a call, or by a reply.
pub fn news_for(id: SeatId) -> tasks.Notify { news.derive(id) }

// ## Joining and leaving

// A new connection may have been waiting during any call that the door hasn't answered.
pub fn Seats.reserve(edit self, socket: net.ConnId) {
  answered = @last_answered(door_seat)
  @last_id += 1
  @seats[@last_id] = SeatState { answered }
  @reserved[@last_id] = socket
}

// Returns none if the connection has no reservation.
pub fn Seats.take_reserved(edit self, socket: net.ConnId) -> SeatId? {
  id = try @reserved_for(socket)
  @reserved.swap_remove(id)
  id
}

// Takes the connection off the roll, if it never took its seat.
pub fn Seats.cancel_reservation(edit self, socket: net.ConnId) {
  if @reserved_for(socket) is some(id) { @leave(id) }
}

fn Seats.reserved_for(self, socket: net.ConnId) -> SeatId? {
  @reserved.keys().first_where(id => @reserved[id] == socket)
}

pub fn Seats.reservations(self) -> Map<SeatId, net.ConnId> { @reserved }

pub fn Seats.leave(edit self, id: SeatId) {
  @seats.swap_remove(id)
  @reserved.swap_remove(id)
  progress.wake_all()
}

// ## Calls

pub fn Seats.call(edit self) -> Call {
  claim result == old @latest + 1 and @latest == result

  @latest += 1
  for id, edit seat in @seats {
    if seat.is_excused {
      seat.answered = @latest
    } else if seat.answered == @latest - 1 {
      news_for(id).wake_all()
    }
  }

  @latest
}

pub fn Seats.latest_call(self) -> Call { @latest }

pub fn Seats.last_answered(self, id: SeatId) -> Call {
  claim if @seats.get(id) is some(seat) { result == seat.answered }

  @seats.get(id)?.answered else @latest
}

pub fn Seats.is_called(self, id: SeatId) -> Bool { @last_answered(id) < @latest }

pub fn Seats.answer(edit self, id: SeatId, call: Call) {
  edit seat = @seats.get(id) else return
  seat.answered = max(seat.answered, call)
  progress.wake_all()
}

// An excused seat answers each call as it's made.
pub fn Seats.set_excused(edit self, id: SeatId, is_excused: Bool) {
  @answer(id, @latest)
  if edit @seats.get(id) is some(seat) { seat.is_excused = is_excused }
}

pub fn Seats.last_finished(edit self) -> Call {
  // Everyone on the roll has answered it, and someone hasn't answered the next, if there is one.
  claim every id: SeatId {
    if @seats.get(id) is some(seat) { result <= seat.answered }
  }

  claim result == @latest or any id: SeatId { @seats.get(id)?.answered == result }

  if @finished == @latest { return @finished }
  var finished = @latest
  for _, seat in @seats { finished = min(finished, seat.answered) }

  @finished = finished
  finished
}

// ## The limit on reads
// These are for a seat that's called. The door's reads are its accepts.

// Whether its next read is the first for a call.
pub fn Seats.is_first_read(self, id: SeatId) -> Bool {
  @seats.get(id) is some(seat) and seat.reading_for <= seat.answered
}

pub fn Seats.count_read(edit self, id: SeatId) {
  is_first = @is_first_read(id)
  edit seat = @seats.get(id) else return
  if is_first {
    seat.reading_for = @latest
    seat.reads = 0
  }

  seat.reads += 1
}

// The call that it has made too many reads for, and so has to answer though there's more to read.
pub fn Seats.overdue_call(self, id: SeatId) -> Call? {
  seat = try @seats.get(id)
  if seat.reads > max_reads_per_call { seat.reading_for } else { none }
}
