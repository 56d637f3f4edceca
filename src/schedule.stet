// Keeps the nightly lists and the passenger lists in step with the jobs and the platform. A route
// edits those, and then calls `replan` in the same change, which is refused as a whole if the plan
// wouldn't work.
import ./cabins { Shift }
import ./calendar { Day, Span }
import ./duty { Duties }
import ./flight { Flight }
import ./housing { Housing }
import ./job { Job }
import ./night { Night }
import ./roster
import ./seating { Travel }
import ./state { State }
import ./trouble { Trouble }

// `nights` are those on which the people or the room for them may have changed.
pub fn replan(edit state: State, now: Moment, nights: Span) {
  Planning.new(state, now, nights).settle(edit state) catch trouble { fail trouble.error() }
}

// For a change to the platform itself.
pub fn replan_all(edit state: State, now: Moment) {
  replan(edit state, now, state.booked_nights(calendar.day_of(now)))
}

// Returns the first trouble that replanning would meet on these nights, or on their flights. Who is
// aboard on one night doesn't depend on the others, so this can look at just part of a change.
pub fn trouble_in(state: State, now: Moment, nights: Span) -> Trouble? {
  Planning.new(state, now, nights).rehearse(state) catch trouble { return trouble }
  none
}

// What's needed to plan the nights from `first` to just before `end`, and those on either side.
type Planning {
  now: Moment,
  today: Day,
  first: Day,
  end: Day,
  housing: Housing,
  jobs: List<Job>,
  duties: Duties,
}

fn Planning.new(state: State, now: Moment, nights: Span) -> Planning {
  today = calendar.day_of(now)
  Planning {
    now,
    today,
    first: max(nights.first, today),
    end: nights.end,
    housing: Housing.new(state, today),
    jobs: state.jobs_during(Span { first: nights.first - 1, end: nights.end + 1 })
      .map(((_, job)) => job),
    duties: state.duties.all().to_map(),
  }
}

fn Planning.settle(self, edit state: State) {
  for day in @first..=@end {
    if day < @end {
      Crew { sleepers, on_duty, kept_for_duty, .. } = @crew(state, day)
      _ = state.set_night(day, Night {
        berths: @housing.berths(state, day, sleepers),
        on_duty,
        kept_for_duty,
      })
    }

    for (name, flight) in @flights(
      state,
      day,
      state.night(day - 1).people(),
      state.night(day).people(),
    ) {
      if state.flights.get((day, name)) != flight { state.flights.put((day, name), flight) }
    }
  }

  @carry_cabins_forward(edit state)
}

fn Planning.rehearse(self, state: State) {
  var last_night = if @first == @today {
    state.night(@first - 1).people()
  } else {
    @crew(state, @first - 1).people
  }

  for day in @first..=@end {
    crew = @crew(state, day)
    if day < @end { _ = @housing.berths(state, day, crew.sleepers) }
    _ = @flights(state, day, last_night, crew.people)
    last_night = crew.people
  }
}

// Who is to be aboard on one night. `sleepers` has the shift of each of the `people`.
data Crew {
  people: Set<Text>,
  sleepers: Map<Text, Shift>,
  on_duty: Map<Text, Text>,
  kept_for_duty: List<Text>,
}

fn Planning.crew(self, state: State, day: Day) -> Crew {
  var sleepers = roster.needed_for_jobs(@jobs, day)
  booked = state.night(day)
  idle = booked.berths
    .filter_map((worker, _) => {
      if sleepers.has(worker) or state.is_away(worker, Span.only(day)) {
        none
      } else {
        some(copy worker)
      }
    })
    .sorted()

  people = roster.with_last_holders(Set.of(sleepers.keys()), idle, @duties)
  kept_for_duty = idle.filter(worker => people.has(worker))
  for worker in kept_for_duty { sleepers[worker] = booked.berths[worker].sleeps }
  Crew { on_duty: roster.fill_duties(@duties, people, day), people, sleepers, kept_for_duty }
}

// Returns the day's flights that haven't left, loaded to take everyone from where the others have
// put them to where they're to be tonight.
fn Planning.flights(
  self,
  state: State,
  day: Day,
  take last_night: Set<Text>,
  tonight: Set<Text>,
) -> List<(Text, Flight)> {
  var aboard = last_night, to_come = List<(Text, Flight)>()
  for (name, flight) in state.flights_on(day) {
    if flight.has_left(day, @now) {
      aboard.extend(flight.load.outbound)
      for worker in flight.load.homebound { _ = aboard.swap_remove(worker) }
    } else {
      to_come.push((name, flight))
    }
  }

  seated = to_come.map(((_, flight)) => flight.load)
  arriving = seating.in_turn(tonight, aboard, seated.flat_map(load => load.outbound))
  leaving = seating.in_turn(aboard, tonight, seated.flat_map(load => load.homebound))
  if arriving.is_empty() and leaving.is_empty() {
    return to_come.map(
      ((name, flight)) => (copy name, Flight { time: flight.time, seats: flight.seats })
    )
  }

  travel = Travel {
    day,
    aboard,
    arriving,
    leaving,
    duties: @duties.values(),
    capacity: @housing.capacity(day),
  }

  for at, load in seating.seat(travel, to_come.map<Size>(((_, flight)) => flight.seats)) {
    to_come[at].1.load = load
  }

  to_come
}

// The later nights have the same people as before, but one who now arrives earlier, or has moved,
// should keep that cabin.
fn Planning.carry_cabins_forward(self, edit state: State) {
  var day = max(@first, @end)
  while state.nights.get(day) is some(night) {
    sleepers = Map.of_pairs(night.berths.map((worker, berth) => (copy worker, berth.sleeps)))
    if not state.set_night(day, Night { ..night, berths: @housing.berths(state, day, sleepers) }) {
      return
    }

    day += 1
  }
}
