// Works out which beds and lifeboat places are usable on each night.
import server/store
import ./cabin_division
import ./cabins { Quarters, Shift, UsableCabin, UsableStation }
import ./calendar { Day }
import ./site { Cabin, Facility, Outage, Station }
import ./state { State, applies }
import ./trouble { Cause, Trouble }

// The platform's cabins and stations, with each cabin's position among them, and the outages to
// come.
pub type Housing { quarters: Quarters, positions: Map<Text, Size>, outages: List<Outage> }
  claim @quarters.cabins.all_distinct(cabin => cabin.name)
  claim @quarters.stations.all_distinct(station => station.name)
  claim every at, cabin in @quarters.cabins { @positions.get(cabin.name) == some(at) }
  claim every name, at in @positions {
    at < @quarters.cabins.size and @quarters.cabins[at].name == name
  }

// It has just the stored cabins and stations, and every stored outage that isn't over.
pub spec fn Housing.describes(self, state: State, today: Day) -> Bool {
  lists_stations(@quarters.stations, state.stations)
    and (every cabin in @quarters.cabins { is_stored(cabin, @quarters.stations, state.cabins) })
    and (every name: Text { state.cabins.row(name) is none or @positions.has(name) })
    and (every outage in @outages {
      any id: Text { state.outages.row(id) == some(outage) }
    })
    and every id: Text {
      if state.outages.row(id) is some(outage) and outage.nights.end > today {
        @outages.has(outage)
      }
    }
}

spec fn lists_stations(stations: [UsableStation], stored: store.Table<Text, Station>) -> Bool {
  (every station in stations {
    stored.row(station.name) is some(row) and row.places == station.places
  })
    and every name: Text {
      stored.row(name) is none or any station in stations { station.name == name }
    }
}

spec fn is_stored(
  cabin: UsableCabin,
  stations: [UsableStation],
  stored: store.Table<Text, Cabin>,
) -> Bool {
  stored.row(cabin.name) is some(row)
    and row.beds == cabin.beds
    and cabin.station < stations.size
    and stations[cabin.station].name == row.station
}

pub fn Housing.new(state: State, today: Day) -> Housing {
  claim result.describes(state, today)

  stations = state.stations.all()
    .to_list()
    .map(((name, station)) => UsableStation { name, places: station.places })
  prove lists_stations(stations, state.stations) and stations.all_distinct(it => it.name)
  var all_cabins = List<UsableCabin>(), positions = Map<Text, Size>()
  rows = state.cabins.all().to_list()
  for done, (name, cabin) in rows {
    invariant all_cabins.size == done and every at, listed in all_cabins {
      listed.name == rows[at].0
        and positions.get(listed.name) == some(at)
        and is_stored(listed, stations, state.cabins)
    }

    station =
      stations.find_where(it => it.name == cabin.station) else panic("every cabin has a station")
    positions[name] = all_cabins.size
    all_cabins.push(UsableCabin { name, beds: cabin.beds, station })
  }

  Housing {
    quarters: Quarters { cabins: all_cabins, stations },
    positions,
    outages: state.outages_from(today).map(((_, outage)) => outage),
  }
}

// Whether `left` is what was `built`, or what that night's worst outage leaves if that's less.
spec fn is_left(
  left: Int,
  built: Int,
  outages: [Outage],
  day: Day,
  kind: Facility,
  name: Str,
) -> Bool {
  left <= built
    and (every outage in outages {
      if applies(outage, day, kind, name) { left <= outage.usable }
    })
    and (left == built
      or any outage in outages { applies(outage, day, kind, name) and left == outage.usable })
}

spec fn are_cabins_left(
  left: [UsableCabin],
  built: [UsableCabin],
  outages: [Outage],
  day: Day,
) -> Bool {
  left.size == built.size and every at, cabin in left {
    cabin.name == built[at].name
      and cabin.station == built[at].station
      and is_left(cabin.beds, built[at].beds, outages, day, :cabin, cabin.name)
  }
}

spec fn are_stations_left(
  left: [UsableStation],
  built: [UsableStation],
  outages: [Outage],
  day: Day,
) -> Bool {
  left.size == built.size and every at, station in left {
    station.name == built[at].name
      and is_left(station.places, built[at].places, outages, day, :station, station.name)
  }
}

pub fn Housing.usable(self, day: Day) -> Quarters {
  // Each cabin and station keeps just what that night's outages leave it.
  claim are_cabins_left(result.cabins, @quarters.cabins, @outages, day)
  claim are_stations_left(result.stations, @quarters.stations, @outages, day)

  var usable_cabins = copy @quarters.cabins, stations = copy @quarters.stations
  for outage in @outages {
    if not outage.nights.has(day) { continue }
    match outage.kind {
      :cabin => if @positions.get(outage.name) is some(at) {
        usable_cabins[at].beds = min(usable_cabins[at].beds, outage.usable)
      }
      :station => if @quarters.stations.find_where(it => it.name == outage.name) is some(at) {
        stations[at].places = min(stations[at].places, outage.usable)
      }
    }
  }

  Quarters { cabins: usable_cabins, stations }
}

// A cabin's position in the Quarters of any night.
pub fn Housing.position_of(self, cabin: Str) -> Size? { @positions.get(cabin) }

// How many the platform can take on a night to come.
pub fn Housing.capacity(self, day: Day) -> Int { @usable(day).capacity() }

// How many people sleep by day, and how many at night.
pub data Headcount { day: Size = 0, night: Size = 0 }

// How many one night can take. It tells who would fit, without finding them berths.
pub type Space { beds: Int, capacity: Int, day_shares: List<Bool> }

// By night.
pub fn Housing.spaces(self, first: Day, end: Day) -> Map<Day, Space> {
  var spaces = Map<Day, Space>(), last_night: Quarters? = none
  for day in first..end {
    quarters = @usable(day)
    spaces[day] = if last_night == quarters {
      copy spaces[day - 1]
    } else {
      Space {
        beds: quarters.beds(),
        capacity: quarters.capacity(),
        day_shares: cabin_division.day_shares(quarters),
      }
    }

    last_night = quarters
  }

  spaces
}

pub fn Space.fits(self, people: Headcount) -> Bool {
  people.day + people.night <= @capacity
    and @day_shares[people.day..=@capacity - people.night].has(true)
}

// It fails just as `berthing.assign` would.
pub fn Space.require_berths(self, day: Day, crew: Map<Text, Shift>) {
  by_day = crew.count((_, sleeps) => sleeps is :day)
  if not @fits(Headcount { day: by_day, night: crew.size - by_day }) {
    fail Trouble { day, cause: shortage(crew.size, @beds, @capacity) }
  }
}

// Why that many people don't fit.
pub fn shortage(people: Int, beds: Int, places: Int) -> Cause {
  if people > beds {
    :no_beds(people, beds)
  } else if people > places {
    :no_lifeboat_places(people, places)
  } else {
    :no_cabins_for_shifts
  }
}
