// Shares out one day's helicopter seats. `seat` does that in three steps:
//
// 1. It puts the passengers in order. Those who have seats already go before those who don't, but a
//    duty's relief who has no seat yet goes first of all.
// 2. It fills the flights in that order, earliest first (seat_filling.stet). If that leaves a duty
//    unfilled between two of them, handover.stet suggests holders to bring forward or hold back.
// 3. That has settled how many go on each flight. But filling in order passes one freed or lost
//    seat down through all of the day's flights, where one move would do. So it swaps people back
//    to the flights that they were booked on, as far as the duties allow (seat_keeping.stet).
//
// seat_rules.stet has the terms of their claims.
part seat_filling, seat_keeping, seat_rules

import ./calendar { Day }
import ./duty { Duty }
import ./flight { Load }
import ./handover { Gap, Pins, Search }
import ./trouble { Trouble }

// Who is aboard before the flights, and who has to fly, in the order that they're to be seated.
// `capacity` is how many the beds and the lifeboats can take. `booked` is the flights' loads so
// far.
pub data Travel {
  day: Day,
  aboard: Set<Text>,
  arriving: List<Text>,
  leaving: List<Text>,
  duties: List<Duty>,
  capacity: Int,
  booked: List<Load> = [],
}

// Returns those of `wanted` who aren't `present`, and so have to fly. Those who have seats come
// first, so that a new booking doesn't push them onto a later flight.
pub fn in_turn(wanted: Set<Text>, present: Set<Text>, seated: [Text]) -> List<Text> {
  claim every worker: Text {
    result.has(worker) == (wanted.has(worker) and not present.has(worker))
  }

  claim result.all_distinct(worker => worker)

  passengers = wanted.difference(present)
  var ordered = Set.of(seated.filter(worker => passengers.has(worker)))
  by_badge = passengers.keys().sorted()
  prove every worker in by_badge { passengers.has(worker) }
  ordered.extend(by_badge)
  prove every worker: Text { ordered.has(worker) == passengers.has(worker) }
  ordered.keys()
}

// Returns a load for each flight, given their seats in order of time. The earliest flights are
// filled first, both ways, as far as the duties allow. Passengers otherwise keep their flights.
pub fn seat(travel: Travel, seats: [Size]) -> List<Load> {
  // Each passenger flies once, nobody else flies, and no flight is over its seats.
  claim if succeeds {
    carries_just_the_passengers(travel, result) and are_within(result, seats)
  }

  // The harm: no flight leaves anyone on a platform with a duty unfilled, or overfills it.
  claim if succeeds { keeps_duties_filled(travel, result) }
  claim if succeeds { keeps_within_capacity(travel, result) }

  // With enough seats and room, only a duty that changes hands can get a day refused.
  claim if has_space(travel, seats) and (every duty in travel.duties { has_stayer(travel, duty) }) {
    succeeds
  }

  require_seats(travel, seats.sum())

  // Only the duties that change hands matter, since the others have a holder who isn't flying.
  staying = travel.aboard.difference(Set.of(travel.leaving))
  at_risk = travel.duties.filter(duty => not duty.is_filled_by(staying))

  reliefs = unseated_reliefs(travel, at_risk)
  arriving = travel.arriving.sorted_by(worker => not reliefs.has(worker))
  ordered = Travel { ..travel, arriving, duties: at_risk }
  filled = fill_flights(ordered, seats, can_empty: staying.is_empty())
    else fail Trouble { day: travel.day, cause: :no_handover }
  loads = keep_flights(ordered, seats, filled, reliefs)

  prove every load in loads {
    every worker in load.homebound { travel.leaving.has(worker) }
  }

  prove every n in 0..loads.size {
    every worker in staying { is_aboard(travel.aboard, loads[..n + 1], worker) }
  } by {
    stays_aboard(travel.aboard, loads[..n + 1], worker)
  }

  loads
}

fn require_seats(travel: Travel, seats: Int) {
  if travel.arriving.size > seats {
    fail Trouble { day: travel.day, cause: :no_seats_out(travel.arriving, seats) }
  }

  if travel.leaving.size > seats {
    fail Trouble { day: travel.day, cause: :no_seats_home(travel.leaving, seats) }
  }
}

// The first holder of each of these duties among those arriving, unless they have a seat already.
fn unseated_reliefs(travel: Travel, duties: [Duty]) -> Set<Text> {
  var reliefs = Set<Text>()
  for duty in duties {
    if duty.is_filled_by(reliefs) { continue }
    holders = Set.of(duty.holders)
    if travel.arriving.first_where(worker => holders.has(worker)) is some(relief) {
      reliefs.add(relief)
    }
  }

  reliefs.difference(Set.of(travel.booked.flat_map(load => load.outbound)))
}
