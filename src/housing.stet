// Finds a night's people their berths, among the cabins and stations that are usable then.
import ./cabins { Quarters, Shift, Sleeper, UsableCabin, UsableStation }
import ./calendar { Day }
import ./night { Berth, Night }
import ./site { Outage }
import ./state { State }
import ./trouble { Cause, Trouble }

// The platform's cabins and stations, with each cabin's position among them, and the outages to
// come.
pub type Housing {
  today: Day,
  quarters: Quarters,
  positions: Map<Text, Size>,
  outages: List<Outage>,
}

pub fn Housing.new(state: State, today: Day) -> Housing {
  stations =
    state.stations.all().map(row => UsableStation { name: row.key(), places: row.value().places })
  var all_cabins = List<UsableCabin>(), positions = Map<Text, Size>()
  for (name, cabin) in state.cabins.all().to_list() {
    station =
      stations.find_where(it => it.name == cabin.station) else panic("every cabin has a station")
    positions[name] = all_cabins.size
    all_cabins.push(UsableCabin { name, beds: cabin.beds, station })
  }

  Housing {
    today,
    quarters: Quarters { cabins: all_cabins, stations },
    positions,
    outages: state.outages_from(today).map(((_, outage)) => outage),
  }
}

fn Housing.usable(self, day: Day) -> Quarters {
  var usable_cabins = copy @quarters.cabins, stations = copy @quarters.stations
  for outage in @outages {
    if not outage.nights.has(day) { continue }
    match outage.kind {
      :cabin => if @positions.get(outage.name) is some(at) {
        usable_cabins[at].beds = min(usable_cabins[at].beds, outage.usable)
      }
      :station => for edit station in stations {
        if station.name == outage.name { station.places = min(station.places, outage.usable) }
      }
    }
  }

  Quarters { cabins: usable_cabins, stations }
}

// How many the platform can take on a night to come.
pub fn Housing.capacity(self, day: Day) -> Int { @usable(day).capacity() }

pub fn Housing.berths(self, state: State, day: Day, crew: Map<Text, Shift>) -> Map<Text, Berth> {
  claim if succeeds {
    every worker: Text { result.get(worker)?.sleeps == crew.get(worker) }
  }

  if crew.is_empty() { return Map() }
  quarters = @usable(day)
  bunks = cabins.assign(quarters, @sleepers(state, day, crew))
    else fail Trouble { day, cause: shortage(quarters, crew.size) }

  Map.of(
    bunks,
    bunk => (
      copy bunk.worker,
      Berth {
        sleeps: bunk.sleeps,
        cabin: quarters.cabins[bunk.cabin].name,
        station: quarters.stations[bunk.station].name,
      },
    ),
  )
}

// Last night's cabin comes before the one that was planned, so that nobody moves during a stay.
// Tonight it's the other way round, since people have been told where they sleep.
fn Housing.sleepers(self, state: State, day: Day, crew: Map<Text, Shift>) -> List<Sleeper> {
  claim every sleeper in result { crew.get(sleeper.worker) == some(sleeper.sleeps) }
  claim every worker, _ in crew {
    any sleeper in result { sleeper.worker == worker }
  }

  (first, second) = if day == @today { (day, day - 1) } else { (day - 1, day) }
  (first_choice, second_choice) = (state.night(first), state.night(second))
  var settled = List<Sleeper>(), others = List<Sleeper>()
  for worker, sleeps in crew {
    if @cabin_of(first_choice, worker, sleeps) is some(cabin) {
      settled.push(Sleeper { worker, sleeps, wish: cabin })
    } else {
      others.push(Sleeper { worker, sleeps, wish: @cabin_of(second_choice, worker, sleeps) })
    }
  }

  settled + others
}

// Someone who changes shift gives up their cabin, so that they don't turn a cabin mate out.
fn Housing.cabin_of(self, night: Night, worker: Str, sleeps: Shift) -> Size? {
  berth = try night.berths.get(worker)
  if berth.sleeps == sleeps { @positions.get(berth.cabin) } else { none }
}

fn shortage(quarters: Quarters, people: Int) -> Cause {
  (beds, places) = (quarters.beds(), quarters.capacity())
  if people > beds {
    :no_beds(people, beds)
  } else if people > places {
    :no_lifeboat_places(people, places)
  } else {
    :no_cabins_for_shifts
  }
}
