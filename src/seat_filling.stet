// The second step of seating: fills the flights in turn, with every duty filled between them.
part of seating

// `can_empty` is whether everyone aboard is leaving, so that the platform may be empty in between.
fn fill_flights(travel: Travel, seats: [Size], can_empty: Bool) -> List<Load>? {
  claim if result is some(loads) {
    is_sound(travel, seats, loads) and keeps_duties_filled(travel, loads)
  }

  claim if has_space(travel, seats) and travel.duties.is_empty() { result is not none }

  var attempt = board(travel, seats, Pins {})
  if attempt is :seated(loads) { return loads }
  var search = Search.new(travel.duties, travel.arriving, travel.leaving, can_empty, seats.size)
  while attempt is :left(gaps) and search.next(gaps) is some(pins) {
    attempt = board(travel, seats, pins)
    if attempt is :seated(loads) { return loads }
  }

  none
}

// No gaps are `left` if the flights couldn't be loaded at all.
type Attempt = seated(List<Load>) | left(List<Gap>)

fn board(travel: Travel, seats: [Size], pins: Pins) -> Attempt {
  claim if result is :seated(loads) {
    is_sound(travel, seats, loads) and keeps_duties_filled(travel, loads)
  }

  claim if has_space(travel, seats) and travel.duties.is_empty() and pins.are_none() {
    result is :seated(_)
  }

  loads = fill(travel, seats, pins) else return :left([])
  gaps = find_gaps(travel, loads)
  if gaps.is_empty() { :seated(loads) } else { :left(gaps) }
}

// Flies everyone as early as the seats, the pins and the platform's room allow, starting with those
// whose pins are tightest. If that can't keep to the pins, nothing can.
fn fill(travel: Travel, seats: [Size], pins: Pins) -> List<Load>? {
  claim if result is some(loads) { is_sound(travel, seats, loads) }
  claim if has_space(travel, seats) and pins.are_none() { result is not none }

  arriving = travel.arriving.sorted_by(worker => pins.latest_out.get(worker) else seats.size)
  leaving = travel.leaving.sorted_by(worker => pins.earliest_home.get(worker) else 0)
  var loads = List<Load>(), landed = 0, gone = 0
  for at, count in seats {
    invariant 0 <= landed <= arriving.size and 0 <= gone <= leaving.size
    invariant are_within(loads, seats[..at])
    invariant loads.flat_map(load => load.outbound) == arriving[..landed]
    invariant loads.flat_map(load => load.homebound) == leaving[..gone]
    invariant head_count(travel, loads) == travel.aboard.size + landed - gone
    invariant keeps_within_capacity(travel, loads)
    invariant if has_space(travel, seats) and pins.are_none() {
      landed == min(arriving.size, seats[..at].sum())
        and gone == min(leaving.size, seats[..at].sum())
    }

    home = leaving[gone..].first_items(count).count(worker => pins.may_leave(worker, at))
    aboard = travel.aboard.size + landed - gone
    room = if pins.may_land(at) { max(travel.capacity - aboard, 0) + home } else { 0 }
    out = min(arriving.size - landed, min(count, room))
    loads.push(Load {
      outbound: arriving[landed..landed + out],
      homebound: leaving[gone..gone + home],
    })

    landed += out
    gone += home
    if pins.are_missed(at, arriving[landed..], leaving[gone..]) { return none }
  }

  if landed == arriving.size and gone == leaving.size { loads } else { none }
}

fn find_gaps(travel: Travel, loads: [Load]) -> List<Gap> {
  claim result.is_empty() == keeps_duties_filled(travel, loads)

  var gaps = List<Gap>()
  if travel.duties.is_empty() { return gaps }
  var aboard = copy travel.aboard
  for flight, load in loads {
    invariant every worker: Text {
      aboard.has(worker) == is_aboard(travel.aboard, loads[..flight], worker)
    }

    invariant gaps.is_empty() == keeps_duties_filled(travel, loads[..flight])

    aboard.extend(load.outbound)
    for worker in load.homebound { _ = aboard.swap_remove(worker) }
    if aboard.is_empty() { continue }
    spec had_none = gaps.is_empty()
    for at, duty in travel.duties {
      invariant gaps.is_empty()
        == (had_none and every seen in travel.duties[..at] { seen.is_filled_by(aboard) })

      if not duty.is_filled_by(aboard) { gaps.push(Gap { flight, duty: at, aboard: aboard.size }) }
    }
  }

  gaps
}
