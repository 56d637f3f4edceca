// Finds a night's people their berths, among the cabins and stations that are usable then.
import server/store
import ./cabins { Bunk, Quarters, Shift, Sleeper, Standing, UsableCabin, UsableStation }
import ./calendar { Day }
import ./night { Berth, Night }
import ./reshuffle { Share }
import ./site { Cabin, Facility, Outage, Station }
import ./state { Berths, State, applies, at_station, has_room, in_cabin, keeps_shifts_apart }
import ./trouble { Cause, Trouble }
import ./weather { Weather }

// The platform's cabins and stations, with each cabin's position among them, and the outages to
// come.
pub type Housing {
  today: Day,
  quarters: Quarters,
  positions: Map<Text, Size>,
  outages: List<Outage>,
}
  claim @quarters.cabins.all_distinct(cabin => cabin.name)
  claim @quarters.stations.all_distinct(station => station.name)
  claim every at, cabin in @quarters.cabins { @positions.get(cabin.name) == some(at) }
  claim every name, at in @positions {
    at < @quarters.cabins.size and @quarters.cabins[at].name == name
  }

// It has just the stored cabins and stations, and every stored outage that isn't over.
pub spec fn Housing.describes(self, state: State, today: Day) -> Bool {
  lists_stations(@quarters.stations, state.stations)
    and (every cabin in @quarters.cabins { is_stored(cabin, @quarters.stations, state.cabins) })
    and (every name: Text { state.cabins.row(name) is none or @positions.has(name) })
    and (every outage in @outages {
      any id: Text { state.outages.row(id) == some(outage) }
    })
    and every id: Text {
      if state.outages.row(id) is some(outage) and outage.nights.end > today {
        @outages.has(outage)
      }
    }
}

spec fn lists_stations(stations: [UsableStation], stored: store.Table<Text, Station>) -> Bool {
  (every station in stations {
    stored.row(station.name) is some(row) and row.places == station.places
  })
    and every name: Text {
      stored.row(name) is none or any station in stations { station.name == name }
    }
}

spec fn is_stored(
  cabin: UsableCabin,
  stations: [UsableStation],
  stored: store.Table<Text, Cabin>,
) -> Bool {
  stored.row(cabin.name) is some(row)
    and row.beds == cabin.beds
    and cabin.station < stations.size
    and stations[cabin.station].name == row.station
}

pub fn Housing.new(state: State, today: Day) -> Housing {
  claim result.describes(state, today)

  stations = state.stations.all()
    .to_list()
    .map(((name, station)) => UsableStation { name, places: station.places })
  prove lists_stations(stations, state.stations) and stations.all_distinct(it => it.name)
  var all_cabins = List<UsableCabin>(), positions = Map<Text, Size>()
  rows = state.cabins.all().to_list()
  for done, (name, cabin) in rows {
    invariant all_cabins.size == done and every at, listed in all_cabins {
      listed.name == rows[at].0
        and positions.get(listed.name) == some(at)
        and is_stored(listed, stations, state.cabins)
    }

    station =
      stations.find_where(it => it.name == cabin.station) else panic("every cabin has a station")
    positions[name] = all_cabins.size
    all_cabins.push(UsableCabin { name, beds: cabin.beds, station })
  }

  Housing {
    today,
    quarters: Quarters { cabins: all_cabins, stations },
    positions,
    outages: state.outages_from(today).map(((_, outage)) => outage),
  }
}

// Whether `left` is what was `built`, or what that night's worst outage leaves if that's less.
spec fn is_left(
  left: Int,
  built: Int,
  outages: [Outage],
  day: Day,
  kind: Facility,
  name: Str,
) -> Bool {
  left <= built
    and (every outage in outages {
      if applies(outage, day, kind, name) { left <= outage.usable }
    })
    and (left == built
      or any outage in outages { applies(outage, day, kind, name) and left == outage.usable })
}

spec fn are_cabins_left(
  left: [UsableCabin],
  built: [UsableCabin],
  outages: [Outage],
  day: Day,
) -> Bool {
  left.size == built.size and every at, cabin in left {
    cabin.name == built[at].name
      and cabin.station == built[at].station
      and is_left(cabin.beds, built[at].beds, outages, day, :cabin, cabin.name)
  }
}

spec fn are_stations_left(
  left: [UsableStation],
  built: [UsableStation],
  outages: [Outage],
  day: Day,
) -> Bool {
  left.size == built.size and every at, station in left {
    station.name == built[at].name
      and is_left(station.places, built[at].places, outages, day, :station, station.name)
  }
}

fn Housing.usable(self, day: Day) -> Quarters {
  // Each cabin and station keeps just what that night's outages leave it.
  claim are_cabins_left(result.cabins, @quarters.cabins, @outages, day)
  claim are_stations_left(result.stations, @quarters.stations, @outages, day)

  var usable_cabins = copy @quarters.cabins, stations = copy @quarters.stations
  for outage in @outages {
    if not outage.nights.has(day) { continue }
    match outage.kind {
      :cabin => if @positions.get(outage.name) is some(at) {
        usable_cabins[at].beds = min(usable_cabins[at].beds, outage.usable)
      }
      :station => if @quarters.stations.find_where(it => it.name == outage.name) is some(at) {
        stations[at].places = min(stations[at].places, outage.usable)
      }
    }
  }

  Quarters { cabins: usable_cabins, stations }
}

// How many the platform can take on a night to come.
pub fn Housing.capacity(self, day: Day) -> Int { @usable(day).capacity() }

// `landed` is everyone who is aboard right now.
pub fn Housing.berths(
  self,
  state: State,
  day: Day,
  crew: Map<Text, Shift>,
  landed: Set<Text>,
) -> Map<Text, Berth> {
  claim if succeeds {
    every worker: Text { result.get(worker)?.sleeps == crew.get(worker) }
  }

  claim if succeeds { keeps_shifts_apart(result) }
  claim if succeeds and @describes(state, day) {
    has_room(state.cabins, state.stations, state.outages, day, result)
  }

  if crew.is_empty() { return Map() }
  quarters = @usable(day)
  bunks = cabins.assign(quarters, @sleepers(state, day, crew, landed))
    else fail Trouble { day, cause: shortage(crew.size, quarters.beds(), quarters.capacity()) }

  berths = by_name(quarters, bunks)
  prove keeps_shifts_apart(berths)
  berths
}

spec fn is_named(berth: Berth, bunk: Bunk, quarters: Quarters) -> Bool {
  berth.sleeps == bunk.sleeps
    and quarters.cabins.get(bunk.cabin)?.name == some(berth.cabin)
    and quarters.stations.get(bunk.station)?.name == some(berth.station)
}

spec fn are_counted(berths: Berths, bunks: [Bunk], quarters: Quarters) -> Bool {
  (every at, cabin in quarters.cabins {
    in_cabin(berths, cabin.name) <= bunks.count(bunk => bunk.cabin == at)
  })
    and every at, station in quarters.stations {
      at_station(berths, station.name) <= bunks.count(bunk => bunk.station == at)
    }
}

// Gives each bunk's cabin and station by name, in place of by position.
fn by_name(quarters: Quarters, bunks: [Bunk]) -> Berths {
  proved require quarters.cabins.all_distinct(cabin => cabin.name)
  proved require quarters.stations.all_distinct(station => station.name)
  claim every bunk in bunks { result.has(bunk.worker) }
  claim every worker, berth in result {
    any bunk in bunks { bunk.worker == worker and is_named(berth, bunk, quarters) }
  }

  claim are_counted(result, bunks, quarters)

  var berths: Berths = Map()
  for done, bunk in bunks {
    invariant are_counted(berths, bunks[..done], quarters)

    berths[bunk.worker] = Berth {
      sleeps: bunk.sleeps,
      cabin: quarters.cabins[bunk.cabin].name,
      station: quarters.stations[bunk.station].name,
    }
  }

  berths
}

// Last night's cabin comes before the one that was planned, so that nobody moves during a stay.
// Tonight it's the other way round, since people have been told where they sleep, unless that list
// counted on the beds of some who have just been stranded.
fn Housing.sleepers(
  self,
  state: State,
  day: Day,
  crew: Map<Text, Shift>,
  landed: Set<Text>,
) -> List<Sleeper> {
  claim every sleeper in result { crew.get(sleeper.worker) == some(sleeper.sleeps) }
  claim every worker, _ in crew {
    any sleeper in result { sleeper.worker == worker }
  }

  is_told = day == @today and not is_newly_stranded(state, day, crew)
  (last_night, planned) = (state.night(day - 1), state.night(day))
  var preferred = List<Sleeper>(), others = List<Sleeper>()
  for worker, sleeps in crew {
    (was, is_to_be) = (@cabin_of(last_night, worker, sleeps), @cabin_of(planned, worker, sleeps))
    (first, second) = if is_told { (is_to_be, was) } else { (was, is_to_be) }
    standing: Standing = if day != @today {
      if was is none { :due } else if landed.has(worker) { :landed } else { :staying }
    } else if not landed.has(worker) {
      :due
    } else if is_told or planned.berths.has(worker) {
      :landed
    } else {
      :stranded
    }

    if first is none {
      others.push(Sleeper { worker, sleeps, wish: second, standing })
    } else {
      next_wish = if second == first { none } else { second }
      preferred.push(Sleeper { worker, sleeps, wish: first, next_wish, standing })
    }
  }

  preferred + others
}

fn is_newly_stranded(state: State, day: Day, crew: Map<Text, Shift>) -> Bool {
  listed = state.night(day)
  crew.any((worker, _) => not listed.berths.has(worker))
    and Weather.new(state, day).is_grounded(day)
}

// Someone who changes shift gives up their cabin, so that they don't turn a cabin mate out.
fn Housing.cabin_of(self, night: Night, worker: Str, sleeps: Shift) -> Size? {
  berth = try night.berths.get(worker)
  if berth.sleeps == sleeps { @positions.get(berth.cabin) } else { none }
}

// How many one night can take. It tells who would fit, without finding them berths.
pub type Space { beds: Int, capacity: Int, day_shares: List<Bool> }

// By night.
pub fn Housing.spaces(self, first: Day, end: Day) -> Map<Day, Space> {
  var spaces = Map<Day, Space>(), last_night: Quarters? = none
  for day in first..end {
    quarters = @usable(day)
    spaces[day] = if last_night == quarters {
      copy spaces[day - 1]
    } else {
      Space {
        beds: quarters.beds(),
        capacity: quarters.capacity(),
        day_shares: reshuffle.day_shares(quarters),
      }
    }

    last_night = quarters
  }

  spaces
}

pub fn Space.fits(self, people: Share) -> Bool {
  people.day + people.night <= @capacity
    and @day_shares[people.day..=@capacity - people.night].has(true)
}

// It fails just as `Housing.berths` would.
pub fn Space.require_berths(self, day: Day, crew: Map<Text, Shift>) {
  by_day = crew.count((_, sleeps) => sleeps is :day)
  if not @fits(Share { day: by_day, night: crew.size - by_day }) {
    fail Trouble { day, cause: shortage(crew.size, @beds, @capacity) }
  }
}

fn shortage(people: Int, beds: Int, places: Int) -> Cause {
  if people > beds {
    :no_beds(people, beds)
  } else if people > places {
    :no_lifeboat_places(people, places)
  } else {
    :no_cabins_for_shifts
  }
}
