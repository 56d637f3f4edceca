// Helicopter flights.
import time { TimeOfDay }
import ./calendar { Day, date_of }

pub type Seats = Int where 1 <= it <= 200

// Who a flight takes to the platform, and who it brings home.
pub data Load { outbound: List<Text> = [], homebound: List<Text> = [] }

// A round trip, with the same number of seats each way. One that was grounded when its time passed
// stays so, whatever becomes of the grounding.
pub data Flight { time: TimeOfDay, seats: Seats, load: Load = Load {}, is_grounded: Bool = false }
  where load.outbound.size <= seats and load.homebound.size <= seats

// The flight at another time or size. The last to be listed give up any seats that it loses.
pub fn Flight.changed(self, time: TimeOfDay, seats: Seats) -> Flight {
  claim result.time == time and result.seats == seats
  claim if seats >= @seats { result.load == @load }

  load = Load {
    outbound: @load.outbound.first_items(seats),
    homebound: @load.homebound.first_items(seats),
  }

  Flight { ..self, time, seats, load }
}

pub fn Flight.has_left(self, day: Day, now: Moment) -> Bool { date_of(day).at(@time) <= now }
