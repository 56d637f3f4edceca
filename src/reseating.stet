// Gives passengers back the flights that they were booked on. Taking everyone in turn passes one
// freed or lost seat down through all of a day's flights, where one move would do. This only
// suggests who should fly when. seating.stet loads the flights, and decides whether that worked.
import ./flight { Load }

// Each passenger's flight, by its position in the day.
pub type Seating = Map<Text, Size>

// Swaps those who have been moved with others who go the same way, until no more of them can get
// their own flight back. Those who are `fixed` stay as they are in `loads`. A swap with one of the
// `holders` is made only if `is_safe` accepts it.
pub fn swap_back(
  loads: [Load],
  booked: [Load],
  fixed: Set<Text>,
  holders: Set<Text>,
  is_safe: fn(Seating) -> Bool,
) -> Seating {
  own = seating_of(booked)
  var seating = seating_of(loads), has_swapped = true
  while has_swapped {
    has_swapped = false
    for way in [loads.flat_map(load => load.outbound), loads.flat_map(load => load.homebound)] {
      movable = way.filter(worker => own.get(worker) != seating[worker] and not fixed.has(worker))
      for worker in movable {
        (given, wanted) = (seating[worker], own.get(worker) else continue)
        if given == wanted { continue }
        for other in movable {
          if seating[other] != wanted or own.get(other) == wanted { continue }
          (seating[worker], seating[other]) = (wanted, given)
          if not holders.has(worker) and not holders.has(other) or is_safe(seating) {
            has_swapped = true
            break
          }

          (seating[worker], seating[other]) = (given, wanted)
        }
      }
    }
  }

  seating
}

fn seating_of(loads: [Load]) -> Seating {
  var seating: Seating = Map()
  for at, load in loads {
    for worker in load.outbound + load.homebound { seating[worker] = at }
  }

  seating
}
