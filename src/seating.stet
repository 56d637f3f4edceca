// Shares out one day's helicopter seats.
import ./calendar { Day }
import ./duty { Duty }
import ./flight { Load }
import ./handover { Gap, Pins, Search }
import ./trouble { Trouble }

// Who is aboard before the flights, and who has to fly, in the order that they're to be seated.
// `capacity` is how many the beds and the lifeboats can take.
pub data Travel {
  day: Day,
  aboard: Set<Text>,
  arriving: List<Text>,
  leaving: List<Text>,
  duties: List<Duty>,
  capacity: Int,
}

// Returns a load for each flight, given their seats in order of time. The earliest flights are
// filled first, both ways, so that the number aboard moves steadily from last night's to tonight's.
pub fn seat(travel: Travel, seats: [Size]) -> List<Load> {
  claim if succeeds { are_within(result, seats) }
  claim if succeeds {
    every worker in travel.arriving {
      any load in result { load.outbound.has(worker) }
    }
  }

  claim if succeeds {
    every worker in travel.leaving {
      any load in result { load.homebound.has(worker) }
    }
  }

  day = travel.day
  total = seats.sum()
  if travel.arriving.size > total {
    fail Trouble { day, cause: :no_seats_out(travel.arriving, total) }
  }

  if travel.leaving.size > total {
    fail Trouble { day, cause: :no_seats_home(travel.leaving, total) }
  }

  // The other duties have a holder who isn't flying.
  staying = travel.aboard.difference(Set.of(travel.leaving))
  at_risk = travel.duties.filter(duty => not duty.is_filled_by(staying))

  ordered = Travel { ..travel, arriving: reliefs_first(travel.arriving, at_risk), duties: at_risk }

  var attempt = board(ordered, seats, Pins {})
  if attempt is :seated(loads) { return loads }
  var search =
    Search.new(at_risk, ordered.arriving, ordered.leaving, staying.is_empty(), seats.size)
  while attempt is :left(gaps) and search.next(gaps) is some(pins) {
    attempt = board(ordered, seats, pins)
    if attempt is :seated(loads) { return loads }
  }

  fail Trouble { day, cause: :no_handover }
}

spec fn are_within(loads: [Load], seats: [Size]) -> Bool {
  loads.size == seats.size and every at, load in loads {
    load.outbound.size <= seats[at] and load.homebound.size <= seats[at]
  }
}

// Puts one holder of each of these duties at the front of those arriving.
fn reliefs_first(arriving: [Text], duties: [Duty]) -> List<Text> {
  claim is_permutation(result, arriving)

  var reliefs = Set<Text>()
  for duty in duties {
    if duty.is_filled_by(reliefs) { continue }
    holders = Set.of(duty.holders)
    if arriving.first_where(worker => holders.has(worker)) is some(relief) { reliefs.add(relief) }
  }

  arriving.sorted_by(worker => not reliefs.has(worker))
}

// No gaps are `left` if the flights couldn't be loaded at all.
type Attempt = seated(List<Load>) | left(List<Gap>)

fn board(travel: Travel, seats: [Size], pins: Pins) -> Attempt {
  loads = fill(travel, seats, pins) else return :left([])
  gaps = find_gaps(travel, loads)
  if gaps.is_empty() { :seated(loads) } else { :left(gaps) }
}

// Flies everyone as early as the seats, the pins and the platform's room allow, starting with those
// whose pins are tightest. If that can't keep to the pins, nothing can.
fn fill(travel: Travel, seats: [Size], pins: Pins) -> List<Load>? {
  arriving = travel.arriving.sorted_by(worker => pins.latest_out.get(worker) else seats.size)
  leaving = travel.leaving.sorted_by(worker => pins.earliest_home.get(worker) else 0)
  var loads = List<Load>(), landed = 0, gone = 0
  for at, count in seats {
    home = leaving[gone..].first_items(count).count(worker => pins.may_leave(worker, at))
    aboard = travel.aboard.size + landed - gone
    room = if pins.may_land(at) { max(travel.capacity - aboard, 0) + home } else { 0 }
    out = min(arriving.size - landed, min(count, room))
    loads.push(Load {
      outbound: arriving[landed..landed + out],
      homebound: leaving[gone..gone + home],
    })

    landed += out
    gone += home
    if pins.are_missed(at, arriving[landed..], leaving[gone..]) { return none }
  }

  if landed == arriving.size and gone == leaving.size { loads } else { none }
}

fn find_gaps(travel: Travel, loads: [Load]) -> List<Gap> {
  var gaps = List<Gap>()
  if travel.duties.is_empty() { return gaps }
  var aboard = copy travel.aboard
  for flight, load in loads {
    aboard.extend(load.outbound)
    for worker in load.homebound { _ = aboard.swap_remove(worker) }
    if aboard.is_empty() { continue }
    for at, duty in travel.duties {
      if not duty.is_filled_by(aboard) { gaps.push(Gap { flight, duty: at, aboard: aboard.size }) }
    }
  }

  gaps
}
