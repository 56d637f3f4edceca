// Shares out one day's helicopter seats.
import ./calendar { Day }
import ./duty { Duty }
import ./flight { Load }
import ./trouble { Trouble }

// Who is aboard before the flights, and who has to fly, in the order that they're to be seated.
// `capacity` is how many the beds and the lifeboats can take.
pub data Travel {
  day: Day,
  aboard: Set<Text>,
  arriving: List<Text>,
  leaving: List<Text>,
  duties: List<Duty>,
  capacity: Int,
}

// Returns a load for each flight, given their seats in order of time. The earliest flights are
// filled first, both ways, so that the number aboard moves steadily from last night's to tonight's.
pub fn seat(travel: Travel, seats: [Size]) -> List<Load> {
  claim if succeeds { are_within(result, seats) }
  claim if succeeds {
    every worker in travel.arriving {
      any load in result { load.outbound.has(worker) }
    }
  }

  claim if succeeds {
    every worker in travel.leaving {
      any load in result { load.homebound.has(worker) }
    }
  }

  day = travel.day
  total = seats.sum()
  if travel.arriving.size > total {
    fail Trouble { day, cause: :no_seats_out(travel.arriving, total) }
  }

  if travel.leaving.size > total {
    fail Trouble { day, cause: :no_seats_home(travel.leaving, total) }
  }

  // The other duties have a holder who isn't flying.
  staying = travel.aboard.difference(Set.of(travel.leaving))
  at_risk = travel.duties.filter(duty => not duty.is_filled_by(staying))

  var arriving = reliefs_first(travel.arriving, at_risk)
  var leaving = travel.leaving
  var aboard = copy travel.aboard
  var loads = List<Load>()
  for count in seats {
    invariant every worker in travel.arriving {
      arriving.has(worker) or any load in loads { load.outbound.has(worker) }
    }

    invariant every worker in travel.leaving {
      leaving.has(worker) or any load in loads { load.homebound.has(worker) }
    }

    limit = max(aboard.size, travel.capacity)
    outbound: List<Text> = arriving.first_items(count)
    aboard.extend(outbound)
    homebound = board_for_home(edit aboard, leaving, count, at_risk)
    is_filled = aboard.is_empty() or at_risk.all(duty => duty.is_filled_by(aboard))
    if aboard.size > limit or not is_filled { fail Trouble { day, cause: :no_handover } }

    arriving = arriving.split_off(outbound.size)
    gone = Set.of(homebound)
    leaving.retain(worker => not gone.has(worker))
    loads.push(Load { outbound, homebound })
  }

  if not arriving.is_empty() or not leaving.is_empty() { fail Trouble { day, cause: :no_handover } }
  loads
}

spec fn are_within(loads: [Load], seats: [Size]) -> Bool {
  loads.size == seats.size and every at, load in loads {
    load.outbound.size <= seats[at] and load.homebound.size <= seats[at]
  }
}

// Puts one holder of each of these duties at the front of those arriving.
fn reliefs_first(arriving: [Text], duties: [Duty]) -> List<Text> {
  claim every worker in arriving { result.has(worker) }

  var reliefs = Set<Text>()
  for duty in duties {
    if duty.is_filled_by(reliefs) { continue }
    holders = Set.of(duty.holders)
    if arriving.first_where(worker => holders.has(worker)) is some(relief) { reliefs.add(relief) }
  }

  reliefs.keys() + arriving.filter(worker => not reliefs.has(worker))
}

// Takes as many of `leaving` off the platform as may go on one flight. A duty's last holder waits
// for a later one, unless this takes everybody.
fn board_for_home(
  edit aboard: Set<Text>,
  leaving: [Text],
  seats: Size,
  duties: [Duty],
) -> List<Text> {
  claim result.size <= seats
  claim every worker: Text {
    aboard.has(worker) == ((old aboard).has(worker) and not result.has(worker))
  }

  claim aboard.is_empty() or every duty in duties {
    if duty.is_filled_by(old aboard) { duty.is_filled_by(aboard) }
  }

  if leaving.size <= seats and aboard.all(worker => leaving.has(worker)) {
    aboard.clear()
    return leaving
  }

  var passengers = List<Text>()
  for worker in leaving {
    if passengers.size == seats { break }
    if duties.any(duty => duty.rests_on(worker, aboard)) { continue }
    _ = aboard.swap_remove(worker)
    passengers.push(worker)
  }

  passengers
}
