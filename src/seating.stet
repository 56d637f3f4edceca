// Shares out one day's helicopter seats.
import ./calendar { Day }
import ./flight { Load }
import ./trouble { Trouble }

// Who still has to fly on a day, in the order that they're to be seated.
pub data Travel { day: Day, arriving: List<Text>, leaving: List<Text> }

// Returns a load for each flight, given their seats in order of time. The earliest flights are
// filled first, both ways, so that the number aboard moves steadily from last night's to tonight's.
pub fn seat(travel: Travel, seats: [Size]) -> List<Load> {
  tested claim if succeeds {
    result.size == seats.size
      and (every at, load in result {
        load.outbound.size <= seats[at] and load.homebound.size <= seats[at]
      })
      and result.flat_map(load => load.outbound) == travel.arriving
      and every worker in travel.leaving {
        any load in result { load.homebound.has(worker) }
      }
  }

  total = seats.sum()
  if travel.arriving.size > total {
    fail Trouble { day: travel.day, cause: :no_seats_out(travel.arriving, total) }
  }

  if travel.leaving.size > total {
    fail Trouble { day: travel.day, cause: :no_seats_home(travel.leaving, total) }
  }

  var loads = List<Load>(), arriving = travel.arriving[..], leaving = travel.leaving[..]
  for count in seats {
    load = Load { outbound: arriving.first_items(count), homebound: leaving.first_items(count) }
    arriving = arriving[load.outbound.size..]
    leaving = leaving[load.homebound.size..]
    loads.push(load)
  }

  loads
}
