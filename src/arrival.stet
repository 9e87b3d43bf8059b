// What the server can tell about when a request arrived, and so which requests have to go before
// it.
import ./attendance { Seat }
import ./desk { Request }
import ./roll { Call, Roll, SeatId }

pub data Arrival {
  request: Request,
  seat: SeatId,  // Its connection's seat on the roll.
  after: Call,   // It arrived after this call was made, and perhaps before any later one.
  call: Call?,   // An ENTER or an ENERGIZE arrived before this call was made.
}

// For a request that has just been read.
pub fn of(request: Request, seat: Seat) -> Arrival {
  claim result.request == request and result.seat == seat.id
  claim any Roll.last_answered(id) returned call { id == seat.id and result.after == call }

  // Every ENTER and ENERGIZE has a new call of its own, and nothing else has one.
  claim match request {
    :from_station(_, :enter(_)) | :from_panel(:energize(_, _)) =>
      last Roll.call returned call and result.call == call
    else => result.call is none
  }

  after = Roll.last_answered(seat.id)
  asks_permission = request is :from_panel(:energize(_, _)) | :from_station(_, :enter(_))
  call: Call? = if asks_permission { Roll.call() } else { none }
  Arrival { request, seat: seat.id, after, call }
}

// Whether it's an ENTER or an ENERGIZE that has to wait for this line of another connection. Any
// report goes first unless it's known to be later, but of two ENTERs, one has to be known to be
// earlier, or each would wait for the other.
pub fn Arrival.waits_for(self, other: Arrival) -> Bool {
  call = @call else return false
  if other.seat == @seat or other.request is :from_panel(_) { return false }
  if @request is :from_station(_, _) and other.call is some(its_call) { return its_call <= @after }
  other.after < call
}
