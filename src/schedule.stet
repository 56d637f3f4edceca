// Keeps the nightly lists and the passenger lists in step with the jobs and the platform. A route
// edits those, and then calls `replan` in the same change, which is refused as a whole if the plan
// wouldn't work.
import ./cabins { Quarters, Shift, Sleeper, UsableCabin, UsableStation }
import ./calendar { Day, Span }
import ./duty { Duties }
import ./flight { Flight }
import ./job { Job }
import ./night { Berth, Night }
import ./roster
import ./seating { Travel }
import ./site { Outage }
import ./state { State }
import ./trouble { Cause, Trouble }

// `nights` are those on which the people or the room for them may have changed.
pub fn replan(edit state: State, now: Moment, nights: Span) {
  housing = Housing.new(state, calendar.day_of(now))
  settle(edit state, housing, now, nights) catch trouble { fail trouble.error() }
  carry_cabins_forward(edit state, housing, nights.end) catch _ {
    panic("those who fitted still fit")
  }
}

// For a change to the platform itself.
pub fn replan_all(edit state: State, now: Moment) {
  replan(edit state, now, calendar.nights_ahead(calendar.day_of(now)))
}

// Replans a copy of the State just far enough to tell whether the plan would work.
pub fn try_out(edit trial: State, now: Moment, nights: Span) -> Trouble? {
  settle(edit trial, Housing.new(trial, calendar.day_of(now)), now, nights) catch trouble {
    return trouble
  }

  none
}

fn settle(edit state: State, housing: Housing, now: Moment, nights: Span) {
  jobs = state.jobs_during(nights).map(((_, job)) => job)
  duties = state.duties.all().to_map()
  for day in max(nights.first, housing.today)..nights.end {
    _ = state.set_night(day, plan_night(state, housing, jobs, duties, day))
    seat_passengers(edit state, housing, now, day)
  }

  seat_passengers(edit state, housing, now, nights.end)
}

fn plan_night(state: State, housing: Housing, jobs: [Job], duties: Duties, day: Day) -> Night {
  var crew = roster.needed_for_jobs(jobs, day)

  // Of two idle holders, the one to keep is whoever is there already.
  (last_night, booked) = (state.night(day - 1), state.night(day))
  idle = booked.berths.keys()
    .filter(worker => not crew.has(worker) and not state.is_away(worker, Span.only(day)))
    .sorted_by(worker => (last_night.berths.has(worker), worker[..]))
  aboard = roster.with_last_holders(Set.of(crew.keys()), idle, duties)
  kept_for_duty = idle.filter(worker => aboard.has(worker)).sorted()
  for worker in kept_for_duty { crew[worker] = booked.berths[worker].sleeps }

  on_duty = roster.fill_duties(duties, aboard, day)
  Night { berths: housing.berths(state, day, crew), on_duty, kept_for_duty }
}

// The flights that have left stay as they are. The rest take everyone from where those have put
// them to where they're to be tonight.
fn seat_passengers(edit state: State, housing: Housing, now: Moment, day: Day) {
  var aboard = Set.of(state.night(day - 1).berths.keys()), to_come = List<(Text, Flight)>()
  for (name, flight) in state.flights_on(day) {
    if flight.has_left(day, now) {
      aboard.extend(flight.load.outbound)
      for worker in flight.load.homebound { _ = aboard.swap_remove(worker) }
    } else {
      to_come.push((name, flight))
    }
  }

  tonight = Set.of(state.night(day).berths.keys())
  travel = Travel {
    day,
    arriving: in_turn(
      tonight.difference(aboard),
      to_come.flat_map(((_, flight)) => flight.load.outbound),
    ),
    leaving: in_turn(
      aboard.difference(tonight),
      to_come.flat_map(((_, flight)) => flight.load.homebound),
    ),
    aboard,
    duties: state.duties.all().values(),
    capacity: housing.usable(day).capacity(),
  }

  for at, load in seating.seat(travel, to_come.map<Size>(((_, flight)) => flight.seats)) {
    (name, flight) = to_come[at]
    if load != flight.load { state.flights.put((day, name), Flight { ..flight, load }) }
  }
}

// Those who have seats come first, so that a new booking doesn't push them onto a later flight.
fn in_turn(passengers: Set<Text>, seated: [Text]) -> List<Text> {
  var ordered = Set.of(seated.filter(worker => passengers.has(worker)))
  ordered.extend(passengers.keys().sorted())
  ordered.keys()
}

// The later nights have the same people as before, but one who now arrives earlier, or has moved,
// should keep that cabin.
fn carry_cabins_forward(edit state: State, housing: Housing, from: Day) {
  var day = from
  while state.nights.get(day) is some(night) {
    crew = Map.of_pairs(night.berths.map((worker, berth) => (copy worker, berth.sleeps)))
    if not state.set_night(day, Night { ..night, berths: housing.berths(state, day, crew) }) {
      return
    }

    day += 1
  }
}

// The platform's cabins and stations, with each cabin's position among them, and the outages to
// come.
type Housing { today: Day, quarters: Quarters, positions: Map<Text, Size>, outages: List<Outage> }

fn Housing.new(state: State, today: Day) -> Housing {
  stations =
    state.stations.all().map(row => UsableStation { name: row.key(), places: row.value().places })
  var all_cabins = List<UsableCabin>(), positions = Map<Text, Size>()
  for (name, cabin) in state.cabins.all().to_list() {
    station =
      stations.find_where(it => it.name == cabin.station) else panic("every cabin has a station")
    positions[name] = all_cabins.size
    all_cabins.push(UsableCabin { name, beds: cabin.beds, station })
  }

  Housing {
    today,
    quarters: Quarters { cabins: all_cabins, stations },
    positions,
    outages: state.outages_from(today).map(((_, outage)) => outage),
  }
}

fn Housing.usable(self, day: Day) -> Quarters {
  var usable_cabins = copy @quarters.cabins, stations = copy @quarters.stations
  for outage in @outages {
    if not outage.nights.has(day) { continue }
    match outage.kind {
      :cabin => if @positions.get(outage.name) is some(at) {
        usable_cabins[at].beds = min(usable_cabins[at].beds, outage.usable)
      }
      :station => for edit station in stations {
        if station.name == outage.name { station.places = min(station.places, outage.usable) }
      }
    }
  }

  Quarters { cabins: usable_cabins, stations }
}

// How many the platform can take on a night to come.
pub fn capacity(state: State, day: Day) -> Int { Housing.new(state, day).usable(day).capacity() }

fn Housing.berths(self, state: State, day: Day, crew: Map<Text, Shift>) -> Map<Text, Berth> {
  if crew.is_empty() { return Map() }
  quarters = @usable(day)
  bunks = cabins.assign(quarters, @sleepers(state, day, crew))
    else fail Trouble { day, cause: shortage(quarters, crew.size) }

  Map.of(
    bunks,
    bunk => (
      copy bunk.worker,
      Berth {
        sleeps: bunk.sleeps,
        cabin: quarters.cabins[bunk.cabin].name,
        station: quarters.stations[bunk.station].name,
      },
    ),
  )
}

// Last night's cabin comes before the one that was planned, so that nobody moves during a stay.
// Tonight it's the other way round, since people have been told where they sleep.
fn Housing.sleepers(self, state: State, day: Day, crew: Map<Text, Shift>) -> List<Sleeper> {
  (first, second) = if day == @today { (day, day - 1) } else { (day - 1, day) }
  (first_choice, second_choice) = (state.night(first), state.night(second))
  var settled = List<Sleeper>(), others = List<Sleeper>()
  for worker, sleeps in crew {
    if @cabin_of(first_choice, worker, sleeps) is some(cabin) {
      settled.push(Sleeper { worker, sleeps, wish: cabin })
    } else {
      others.push(Sleeper { worker, sleeps, wish: @cabin_of(second_choice, worker, sleeps) })
    }
  }

  settled + others
}

// Someone who changes shift gives up their cabin, so that they don't turn a cabin mate out.
fn Housing.cabin_of(self, night: Night, worker: Str, sleeps: Shift) -> Size? {
  berth = try night.berths.get(worker)
  if berth.sleeps == sleeps { @positions.get(berth.cabin) } else { none }
}

fn shortage(quarters: Quarters, people: Int) -> Cause {
  (beds, places) = (quarters.beds(), quarters.capacity())
  if people > beds {
    :no_beds(people, beds)
  } else if people > places {
    :no_lifeboat_places(people, places)
  } else {
    :no_cabins_for_shifts
  }
}
