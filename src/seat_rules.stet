// What a day's seating has to keep to, for the claims. None of this runs.
part of seating

spec fn is_sound(travel: Travel, seats: [Size], loads: [Load]) -> Bool {
  are_within(loads, seats)
    and carries_just_the_passengers(travel, loads)
    and keeps_within_capacity(travel, loads)
}

spec fn are_within(loads: [Load], seats: [Size]) -> Bool {
  loads.size == seats.size and every at, load in loads {
    load.outbound.size <= seats[at] and load.homebound.size <= seats[at]
  }
}

spec fn carries_just_the_passengers(travel: Travel, loads: [Load]) -> Bool {
  is_permutation(loads.flat_map(load => load.outbound), travel.arriving)
    and is_permutation(loads.flat_map(load => load.homebound), travel.leaving)
}

// Whether the worker is aboard after these flights, if `first` were aboard before them.
spec fn is_aboard(first: Set<Text>, flown: [Load], worker: Str) -> Bool {
  last = flown.last() else return first.has(worker)
  not last.homebound.has(worker)
    and (last.outbound.has(worker) or is_aboard(first, flown[..flown.size - 1], worker))
}

spec fn is_filled_after(first: Set<Text>, flown: [Load], duty: Duty) -> Bool {
  (any holder in duty.holders { is_aboard(first, flown, holder) })
    or every worker: Text { not is_aboard(first, flown, worker) }
}

spec fn keeps_duties_filled(travel: Travel, loads: [Load]) -> Bool {
  every n in 0..loads.size {
    every duty in travel.duties { is_filled_after(travel.aboard, loads[..n + 1], duty) }
  }
}

spec fn head_count(travel: Travel, flown: [Load]) -> Int {
  travel.aboard.size + flown.sum(load => load.outbound.size - load.homebound.size)
}

// A platform may begin the day over its capacity, when an outage starts. Then nobody is added.
spec fn keeps_within_capacity(travel: Travel, loads: [Load]) -> Bool {
  every n in 0..loads.size {
    head_count(travel, loads[..n + 1]) <= max(travel.capacity, head_count(travel, loads[..n]))
  }
}

spec fn has_space(travel: Travel, seats: [Size]) -> Bool {
  travel.arriving.size <= seats.sum()
    and travel.leaving.size <= seats.sum()
    and travel.aboard.size + travel.arriving.size - travel.leaving.size <= travel.capacity
}

spec fn has_stayer(travel: Travel, duty: Duty) -> Bool {
  any holder in duty.holders { travel.aboard.has(holder) and not travel.leaving.has(holder) }
}

proof fn stays_aboard(first: Set<Text>, flown: [Load], worker: Str) {
  require first.has(worker), every load in flown { not load.homebound.has(worker) }
  claim is_aboard(first, flown, worker)
}
