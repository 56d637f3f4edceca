// Shares out one day's helicopter seats.
import ./calendar { Day }
import ./duty { Duty }
import ./flight { Load }
import ./handover { Gap, Pins, Search }
import ./reseating { Seating }
import ./trouble { Trouble }

// Who is aboard before the flights, and who has to fly, in the order that they're to be seated.
// `capacity` is how many the beds and the lifeboats can take. `booked` is the flights' loads so
// far.
pub data Travel {
  day: Day,
  aboard: Set<Text>,
  arriving: List<Text>,
  leaving: List<Text>,
  duties: List<Duty>,
  capacity: Int,
  booked: List<Load> = [],
}

// Returns those of `wanted` who aren't `present`, and so have to fly. Those who have seats come
// first, so that a new booking doesn't push them onto a later flight.
pub fn in_turn(wanted: Set<Text>, present: Set<Text>, seated: [Text]) -> List<Text> {
  claim every worker: Text {
    result.has(worker) == (wanted.has(worker) and not present.has(worker))
  }

  claim result.all_distinct(worker => worker)

  passengers = wanted.difference(present)
  var ordered = Set.of(seated.filter(worker => passengers.has(worker)))
  by_badge = passengers.keys().sorted()
  prove every worker in by_badge { passengers.has(worker) }
  ordered.extend(by_badge)
  prove every worker: Text { ordered.has(worker) == passengers.has(worker) }
  ordered.keys()
}

// Returns a load for each flight, given their seats in order of time. The earliest flights are
// filled first, both ways, as far as the duties allow. Passengers otherwise keep their flights.
pub fn seat(travel: Travel, seats: [Size]) -> List<Load> {
  // Each passenger flies once, nobody else flies, and no flight is over its seats.
  claim if succeeds {
    carries_just_the_passengers(travel, result) and are_within(result, seats)
  }

  // The harm: no flight leaves anyone on a platform with a duty unfilled, or overfills it.
  claim if succeeds { keeps_duties_filled(travel, result) }
  claim if succeeds { keeps_within_capacity(travel, result) }

  // With enough seats and room, only a duty that changes hands can get a day refused.
  claim if has_space(travel, seats) and (every duty in travel.duties { has_stayer(travel, duty) }) {
    succeeds
  }

  day = travel.day
  total = seats.sum()
  if travel.arriving.size > total {
    fail Trouble { day, cause: :no_seats_out(travel.arriving, total) }
  }

  if travel.leaving.size > total {
    fail Trouble { day, cause: :no_seats_home(travel.leaving, total) }
  }

  // The other duties have a holder who isn't flying. A relief who has no seat yet goes first.
  staying = travel.aboard.difference(Set.of(travel.leaving))
  at_risk = travel.duties.filter(duty => not duty.is_filled_by(staying))
  seated = Set.of(travel.booked.flat_map(load => load.outbound))
  reliefs = choose_reliefs(travel.arriving, at_risk).difference(seated)
  arriving = travel.arriving.sorted_by(worker => not reliefs.has(worker))
  ordered = Travel { ..travel, arriving, duties: at_risk }
  found = find_seating(ordered, seats, can_empty: staying.is_empty())
    else fail Trouble { day, cause: :no_handover }
  loads = keep_flights(ordered, seats, found, reliefs)

  prove every load in loads {
    every worker in load.homebound { travel.leaving.has(worker) }
  }

  prove every n in 0..loads.size {
    every worker in staying { is_aboard(travel.aboard, loads[..n + 1], worker) }
  } by {
    stays_aboard(travel.aboard, loads[..n + 1], worker)
  }

  loads
}

spec fn is_sound(travel: Travel, seats: [Size], loads: [Load]) -> Bool {
  are_within(loads, seats)
    and carries_just_the_passengers(travel, loads)
    and keeps_within_capacity(travel, loads)
}

fn find_seating(travel: Travel, seats: [Size], can_empty: Bool) -> List<Load>? {
  claim if result is some(loads) {
    is_sound(travel, seats, loads) and keeps_duties_filled(travel, loads)
  }

  claim if has_space(travel, seats) and travel.duties.is_empty() { result is not none }

  var attempt = board(travel, seats, Pins {})
  if attempt is :seated(loads) { return loads }
  var search = Search.new(travel.duties, travel.arriving, travel.leaving, can_empty, seats.size)
  while attempt is :left(gaps) and search.next(gaps) is some(pins) {
    attempt = board(travel, seats, pins)
    if attempt is :seated(loads) { return loads }
  }

  none
}

// Undoes the moves that weren't called for. The reliefs keep the flights that `loads` gives them.
fn keep_flights(travel: Travel, seats: [Size], loads: [Load], reliefs: Set<Text>) -> List<Load> {
  proved require is_sound(travel, seats, loads) and keeps_duties_filled(travel, loads)
  claim is_sound(travel, seats, result) and keeps_duties_filled(travel, result)

  if still_works(travel, seats) and waiting(travel.booked) <= waiting(loads) {
    return travel.booked
  }

  holders = Set.of(travel.duties.flat_map(duty => duty.holders))
  seating = reseating.swap_back(loads, travel.booked, reliefs, holders, trial => {
    find_gaps(travel, reload(loads, trial)).is_empty()
  })

  kept = reload(loads, seating)
  if kept == loads { return loads }
  if not find_gaps(travel, kept).is_empty() { panic("only a holder's swap can leave a gap") }
  kept
}

// Whether the flights could be flown just as they're booked.
fn still_works(travel: Travel, seats: [Size]) -> Bool {
  claim if result {
    is_sound(travel, seats, travel.booked) and keeps_duties_filled(travel, travel.booked)
  }

  loads = travel.booked
  if loads.size != seats.size
      or loads.flat_map(load => load.outbound) != travel.arriving
      or loads.flat_map(load => load.homebound) != travel.leaving {
    return false
  }

  var aboard = travel.aboard.size
  for at, load in loads {
    invariant aboard == head_count(travel, loads[..at])
    invariant are_within(loads[..at], seats[..at]) and keeps_within_capacity(travel, loads[..at])

    (out, home) = (load.outbound.size, load.homebound.size)
    aboard += out - home
    if max(out, home) > seats[at] or (out > home and aboard > travel.capacity) { return false }
  }

  find_gaps(travel, loads).is_empty()
}

// How many flights leave before their own, added up over the passengers.
fn waiting(loads: [Load]) -> Int {
  var total = 0
  for at, load in loads { total += at * (load.outbound.size + load.homebound.size) }
  total
}

// The same passengers, in the same numbers on each flight, but in the order of that seating.
fn reload(loads: [Load], seating: Seating) -> List<Load> {
  claim result.size == loads.size and every at, load in result {
    load.outbound.size == loads[at].outbound.size
      and load.homebound.size == loads[at].homebound.size
  }

  claim is_permutation(
    result.flat_map(load => load.outbound),
    loads.flat_map(load => load.outbound),
  )
  claim is_permutation(
    result.flat_map(load => load.homebound),
    loads.flat_map(load => load.homebound),
  )

  arriving = loads.flat_map(load => load.outbound).sorted_by(worker => seating[worker])
  leaving = loads.flat_map(load => load.homebound).sorted_by(worker => seating[worker])
  var reloaded = List<Load>(), landed = 0, gone = 0
  for done, load in loads {
    invariant landed == loads[..done].flat_map(it => it.outbound).size
    invariant gone == loads[..done].flat_map(it => it.homebound).size
    invariant reloaded.flat_map(it => it.outbound) == arriving[..landed]
    invariant reloaded.flat_map(it => it.homebound) == leaving[..gone]

    (out, home) = (load.outbound.size, load.homebound.size)
    reloaded.push(Load {
      outbound: arriving[landed..landed + out],
      homebound: leaving[gone..gone + home],
    })

    landed += out
    gone += home
  }

  reloaded
}

spec fn are_within(loads: [Load], seats: [Size]) -> Bool {
  loads.size == seats.size and every at, load in loads {
    load.outbound.size <= seats[at] and load.homebound.size <= seats[at]
  }
}

spec fn carries_just_the_passengers(travel: Travel, loads: [Load]) -> Bool {
  is_permutation(loads.flat_map(load => load.outbound), travel.arriving)
    and is_permutation(loads.flat_map(load => load.homebound), travel.leaving)
}

// Whether the worker is aboard after these flights, if `first` were aboard before them.
spec fn is_aboard(first: Set<Text>, flown: [Load], worker: Str) -> Bool {
  last = flown.last() else return first.has(worker)
  not last.homebound.has(worker)
    and (last.outbound.has(worker) or is_aboard(first, flown[..flown.size - 1], worker))
}

spec fn is_filled_after(first: Set<Text>, flown: [Load], duty: Duty) -> Bool {
  (any holder in duty.holders { is_aboard(first, flown, holder) })
    or every worker: Text { not is_aboard(first, flown, worker) }
}

spec fn keeps_duties_filled(travel: Travel, loads: [Load]) -> Bool {
  every n in 0..loads.size {
    every duty in travel.duties { is_filled_after(travel.aboard, loads[..n + 1], duty) }
  }
}

spec fn head_count(travel: Travel, flown: [Load]) -> Int {
  travel.aboard.size + flown.sum(load => load.outbound.size - load.homebound.size)
}

// A platform may begin the day over its capacity, when an outage starts. Then nobody is added.
spec fn keeps_within_capacity(travel: Travel, loads: [Load]) -> Bool {
  every n in 0..loads.size {
    head_count(travel, loads[..n + 1]) <= max(travel.capacity, head_count(travel, loads[..n]))
  }
}

spec fn has_space(travel: Travel, seats: [Size]) -> Bool {
  travel.arriving.size <= seats.sum()
    and travel.leaving.size <= seats.sum()
    and travel.aboard.size + travel.arriving.size - travel.leaving.size <= travel.capacity
}

spec fn has_stayer(travel: Travel, duty: Duty) -> Bool {
  any holder in duty.holders { travel.aboard.has(holder) and not travel.leaving.has(holder) }
}

proof fn stays_aboard(first: Set<Text>, flown: [Load], worker: Str) {
  require first.has(worker), every load in flown { not load.homebound.has(worker) }
  claim is_aboard(first, flown, worker)
}

// The first holder of each of these duties among those arriving.
fn choose_reliefs(arriving: [Text], duties: [Duty]) -> Set<Text> {
  var reliefs = Set<Text>()
  for duty in duties {
    if duty.is_filled_by(reliefs) { continue }
    holders = Set.of(duty.holders)
    if arriving.first_where(worker => holders.has(worker)) is some(relief) { reliefs.add(relief) }
  }

  reliefs
}

// No gaps are `left` if the flights couldn't be loaded at all.
type Attempt = seated(List<Load>) | left(List<Gap>)

fn board(travel: Travel, seats: [Size], pins: Pins) -> Attempt {
  claim if result is :seated(loads) {
    is_sound(travel, seats, loads) and keeps_duties_filled(travel, loads)
  }

  claim if has_space(travel, seats) and travel.duties.is_empty() and pins.are_none() {
    result is :seated(_)
  }

  loads = fill(travel, seats, pins) else return :left([])
  gaps = find_gaps(travel, loads)
  if gaps.is_empty() { :seated(loads) } else { :left(gaps) }
}

// Flies everyone as early as the seats, the pins and the platform's room allow, starting with those
// whose pins are tightest. If that can't keep to the pins, nothing can.
fn fill(travel: Travel, seats: [Size], pins: Pins) -> List<Load>? {
  claim if result is some(loads) { is_sound(travel, seats, loads) }
  claim if has_space(travel, seats) and pins.are_none() { result is not none }

  arriving = travel.arriving.sorted_by(worker => pins.latest_out.get(worker) else seats.size)
  leaving = travel.leaving.sorted_by(worker => pins.earliest_home.get(worker) else 0)
  var loads = List<Load>(), landed = 0, gone = 0
  for at, count in seats {
    invariant 0 <= landed <= arriving.size and 0 <= gone <= leaving.size
    invariant are_within(loads, seats[..at])
    invariant loads.flat_map(load => load.outbound) == arriving[..landed]
    invariant loads.flat_map(load => load.homebound) == leaving[..gone]
    invariant head_count(travel, loads) == travel.aboard.size + landed - gone
    invariant keeps_within_capacity(travel, loads)
    invariant if has_space(travel, seats) and pins.are_none() {
      landed == min(arriving.size, seats[..at].sum())
        and gone == min(leaving.size, seats[..at].sum())
    }

    home = leaving[gone..].first_items(count).count(worker => pins.may_leave(worker, at))
    aboard = travel.aboard.size + landed - gone
    room = if pins.may_land(at) { max(travel.capacity - aboard, 0) + home } else { 0 }
    out = min(arriving.size - landed, min(count, room))
    loads.push(Load {
      outbound: arriving[landed..landed + out],
      homebound: leaving[gone..gone + home],
    })

    landed += out
    gone += home
    if pins.are_missed(at, arriving[landed..], leaving[gone..]) { return none }
  }

  if landed == arriving.size and gone == leaving.size { loads } else { none }
}

fn find_gaps(travel: Travel, loads: [Load]) -> List<Gap> {
  claim result.is_empty() == keeps_duties_filled(travel, loads)

  var gaps = List<Gap>()
  if travel.duties.is_empty() { return gaps }
  var aboard = copy travel.aboard
  for flight, load in loads {
    invariant every worker: Text {
      aboard.has(worker) == is_aboard(travel.aboard, loads[..flight], worker)
    }

    invariant gaps.is_empty() == keeps_duties_filled(travel, loads[..flight])

    aboard.extend(load.outbound)
    for worker in load.homebound { _ = aboard.swap_remove(worker) }
    if aboard.is_empty() { continue }
    spec had_none = gaps.is_empty()
    for at, duty in travel.duties {
      invariant gaps.is_empty()
        == (had_none and every seen in travel.duties[..at] { seen.is_filled_by(aboard) })

      if not duty.is_filled_by(aboard) { gaps.push(Gap { flight, duty: at, aboard: aboard.size }) }
    }
  }

  gaps
}
