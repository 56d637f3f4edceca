// Finds a night's people their berths, and carries their cabins on to the nights that follow.
import ./cabin_wishes
import ./cabins { Bunk, Quarters, Shift }
import ./calendar { Day }
import ./housing { shortage }
import ./night { Berth, Night }
import ./outlook { Outlook }
import ./state {
  Berths, State, at_station, cabins_are_ignored, has_room, in_cabin, keeps_shifts_apart,
}
import ./trouble { Trouble }

// `crew` has the shift of everyone who is to be aboard.
pub fn assign(outlook: Outlook, state: State, day: Day, crew: Map<Text, Shift>) -> Berths {
  claim if succeeds {
    every worker: Text { result.get(worker)?.sleeps == crew.get(worker) }
  }

  claim if succeeds { keeps_shifts_apart(result) }
  claim if succeeds and outlook.housing.describes(state, day) {
    has_room(state.cabins, state.stations, state.outages, day, result)
  }

  if crew.is_empty() { return Map() }
  quarters = outlook.housing.usable(day)
  bunks = cabins.assign(quarters, cabin_wishes.sleepers(outlook, state, day, crew))
    else fail Trouble { day, cause: shortage(crew.size, quarters.beds(), quarters.capacity()) }

  berths = by_name(quarters, bunks)
  prove keeps_shifts_apart(berths)
  berths
}

spec fn is_named(berth: Berth, bunk: Bunk, quarters: Quarters) -> Bool {
  berth.sleeps == bunk.sleeps
    and quarters.cabins.get(bunk.cabin)?.name == some(berth.cabin)
    and quarters.stations.get(bunk.station)?.name == some(berth.station)
}

spec fn are_counted(berths: Berths, bunks: [Bunk], quarters: Quarters) -> Bool {
  (every at, cabin in quarters.cabins {
    in_cabin(berths, cabin.name) <= bunks.count(bunk => bunk.cabin == at)
  })
    and every at, station in quarters.stations {
      at_station(berths, station.name) <= bunks.count(bunk => bunk.station == at)
    }
}

// Gives each bunk's cabin and station by name, in place of by position.
fn by_name(quarters: Quarters, bunks: [Bunk]) -> Berths {
  proved require quarters.cabins.all_distinct(cabin => cabin.name)
  proved require quarters.stations.all_distinct(station => station.name)
  claim every bunk in bunks { result.has(bunk.worker) }
  claim every worker, berth in result {
    any bunk in bunks { bunk.worker == worker and is_named(berth, bunk, quarters) }
  }

  claim are_counted(result, bunks, quarters)

  var berths: Berths = Map()
  for done, bunk in bunks {
    invariant are_counted(berths, bunks[..done], quarters)

    berths[bunk.worker] = Berth {
      sleeps: bunk.sleeps,
      cabin: quarters.cabins[bunk.cabin].name,
      station: quarters.stations[bunk.station].name,
    }
  }

  berths
}

// The nights after the outlook's have the same people as before, but one who now arrives earlier,
// or has moved, should keep that cabin.
pub fn carry_forward(outlook: Outlook, edit state: State) {
  proved require outlook.describes(state)
  claim if succeeds { has_only_moved_people(state, old state, outlook.first) }

  var day = max(outlook.first, outlook.end)
  while state.nights.get(day) is some(night) {
    invariant day >= outlook.first and has_only_moved_people(state, old state, outlook.first)

    if not state.set_night(day, rehoused(outlook, state, day, night)) { return }
    day += 1
  }
}

// Every night has the same people and is as safe as it was, and those before `first` are untouched.
pub spec fn has_only_moved_people(state: State, was: State, first: Day) -> Bool {
  state.has_same_plan(was)
    and (every day: Day {
      if day < first {
        state.has_same_night(was, day)
      } else {
        if was.is_safe(day) { state.is_safe(day) }
      }
    })
    and every day: Day {
      every worker: Text {
        state.berths_on(day).has(worker) == was.berths_on(day).has(worker)
      }
    }
}

fn rehoused(outlook: Outlook, state: State, day: Day, night: Night) -> Night {
  proved require outlook.describes(state) and day >= outlook.today
  claim if succeeds and state.allows(day, night.berths) { state.allows(day, result.berths) }
  claim if succeeds {
    every worker: Text { result.berths.has(worker) == night.berths.has(worker) }
  }

  berths = assign(outlook, state, day, night.shifts())
  proof cabins_are_ignored(state, day, night.berths, berths)
  Night { ..night, berths }
}
