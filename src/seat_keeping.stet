// The last step of seating: gives passengers back the flights that they were booked on.
part of seating

// Undoes the moves that weren't called for. The reliefs keep the flights that `loads` gives them.
fn keep_flights(travel: Travel, seats: [Size], loads: [Load], reliefs: Set<Text>) -> List<Load> {
  proved require is_sound(travel, seats, loads) and keeps_duties_filled(travel, loads)
  claim is_sound(travel, seats, result) and keeps_duties_filled(travel, result)

  if still_works(travel, seats) and waiting(travel.booked) <= waiting(loads) {
    return travel.booked
  }

  holders = Set.of(travel.duties.flat_map(duty => duty.holders))
  seating = swap_back(loads, travel.booked, reliefs, holders, trial => {
    find_gaps(travel, reload(loads, trial)).is_empty()
  })

  kept = reload(loads, seating)
  if kept == loads { return loads }
  if not find_gaps(travel, kept).is_empty() { panic("only a holder's swap can leave a gap") }
  kept
}

// Whether the flights could be flown just as they're booked.
fn still_works(travel: Travel, seats: [Size]) -> Bool {
  claim if result {
    is_sound(travel, seats, travel.booked) and keeps_duties_filled(travel, travel.booked)
  }

  loads = travel.booked
  if loads.size != seats.size
      or loads.flat_map(load => load.outbound) != travel.arriving
      or loads.flat_map(load => load.homebound) != travel.leaving {
    return false
  }

  var aboard = travel.aboard.size
  for at, load in loads {
    invariant aboard == head_count(travel, loads[..at])
    invariant are_within(loads[..at], seats[..at]) and keeps_within_capacity(travel, loads[..at])

    (out, home) = (load.outbound.size, load.homebound.size)
    aboard += out - home
    if max(out, home) > seats[at] or (out > home and aboard > travel.capacity) { return false }
  }

  find_gaps(travel, loads).is_empty()
}

// How many flights leave before their own, added up over the passengers.
fn waiting(loads: [Load]) -> Int {
  var total = 0
  for at, load in loads { total += at * (load.outbound.size + load.homebound.size) }
  total
}

// The same passengers, in the same numbers on each flight, but in the order of that seating.
fn reload(loads: [Load], seating: Seating) -> List<Load> {
  claim result.size == loads.size and every at, load in result {
    load.outbound.size == loads[at].outbound.size
      and load.homebound.size == loads[at].homebound.size
  }

  claim is_permutation(
    result.flat_map(load => load.outbound),
    loads.flat_map(load => load.outbound),
  )
  claim is_permutation(
    result.flat_map(load => load.homebound),
    loads.flat_map(load => load.homebound),
  )

  arriving = loads.flat_map(load => load.outbound).sorted_by(worker => seating[worker])
  leaving = loads.flat_map(load => load.homebound).sorted_by(worker => seating[worker])
  var reloaded = List<Load>(), landed = 0, gone = 0
  for done, load in loads {
    invariant landed == loads[..done].flat_map(it => it.outbound).size
    invariant gone == loads[..done].flat_map(it => it.homebound).size
    invariant reloaded.flat_map(it => it.outbound) == arriving[..landed]
    invariant reloaded.flat_map(it => it.homebound) == leaving[..gone]

    (out, home) = (load.outbound.size, load.homebound.size)
    reloaded.push(Load {
      outbound: arriving[landed..landed + out],
      homebound: leaving[gone..gone + home],
    })

    landed += out
    gone += home
  }

  reloaded
}

// Each passenger's flight, by its position in the day.
type Seating = Map<Text, Size>

// Swaps those who have been moved with others who go the same way, until no more of them can get
// their own flight back. Those who are `fixed` stay as they are in `loads`. A swap with one of the
// `holders` is made only if `is_safe` accepts it.
fn swap_back(
  loads: [Load],
  booked: [Load],
  fixed: Set<Text>,
  holders: Set<Text>,
  is_safe: fn(Seating) -> Bool,
) -> Seating {
  own = seating_of(booked)
  var seating = seating_of(loads), has_swapped = true
  while has_swapped {
    has_swapped = false
    for way in [loads.flat_map(load => load.outbound), loads.flat_map(load => load.homebound)] {
      movable = way.filter(worker => own.get(worker) != seating[worker] and not fixed.has(worker))
      for worker in movable {
        (given, wanted) = (seating[worker], own.get(worker) else continue)
        if given == wanted { continue }
        for other in movable {
          if seating[other] != wanted or own.get(other) == wanted { continue }
          (seating[worker], seating[other]) = (wanted, given)
          if not holders.has(worker) and not holders.has(other) or is_safe(seating) {
            has_swapped = true
            break
          }

          (seating[worker], seating[other]) = (given, wanted)
        }
      }
    }
  }

  seating
}

fn seating_of(loads: [Load]) -> Seating {
  var seating: Seating = Map()
  for at, load in loads {
    for worker in load.outbound + load.homebound { seating[worker] = at }
  }

  seating
}
