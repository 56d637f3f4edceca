// Keeps the nightly lists and the passenger lists in step with the jobs and the platform. A route
// edits those, and then calls `replan` in the same change, which is refused as a whole if the plan
// wouldn't work.
part rehearsal

import ./cabins { Shift }
import ./calendar { Day, Span }
import ./duty { Duties }
import ./flight { Flight }
import ./housing { Housing, Space }
import ./job { Job, Place }
import ./night { Night }
import ./reshuffle { Share }
import ./roster
import ./seating { Travel }
import ./state {
  Jobs, State, cabins_are_ignored, has_right_people, fills_duties, is_absent, is_grounded,
  is_last_holder, is_wanted,
}
import ./trouble { Trouble }
import ./weather { Weather }

// `nights` are those on which the people or the room for them may have changed. Any grounded
// nights that follow on from them are replanned too.
pub fn replan(edit state: State, now: Moment, nights: Span) {
  claim if succeeds { state.has_same_plan(old state) }
  claim if succeeds {
    keeps_nights_safe(state, old state, calendar.day_of(now), nights)
  }

  claim if succeeds {
    every day: Day { day >= nights.first or state.has_same_night(old state, day) }
  }

  planning = Planning.new(state, now, nights)
  unsettled = copy state
  planning.settle(edit state) catch trouble {
    favored = planning.better_holders(unsettled, trouble.day) else fail trouble.error()
    state = unsettled
    second_try = Planning { ..planning, favored }
    second_try.settle(edit state) catch other { fail other.error() }
  }
}

// Those nights are safe, any other to come is as safe as it was, and the past is untouched. The
// same goes for nobody coming or going on a grounded day after today.
pub spec fn keeps_nights_safe(state: State, was: State, today: Day, nights: Span) -> Bool {
  every day: Day {
    if day < today {
      state.has_same_night(was, day)
    } else {
      (if nights.has(day) or was.is_safe(day) { state.is_safe(day) })
        and (if day > today and (nights.has(day) or was.keeps_still(day)) {
          state.keeps_still(day)
        })
    }
  }
}

// For a change to the platform itself.
pub fn replan_all(edit state: State, now: Moment) {
  replan(edit state, now, state.booked_nights(calendar.day_of(now)))
}

// What's needed to plan the nights from `first` to just before `end`, and those on either side.
// Flights aren't grounded on the day `end`.
type Planning {
  now: Moment,
  today: Day,
  first: Day,
  end: Day,
  weather: Weather,
  housing: Housing,
  landed: Set<Text>,  // who is aboard right now
  jobs: List<Job>,
  duties: Duties,
  favored: Set<Text> = Set(),  // If they're idle, they're kept for a duty ahead of other holders.
}

spec fn Planning.describes(self, state: State) -> Bool {
  @today <= @first
    and @weather.describes(state, @today)
    and not @weather.is_grounded(@end)
    and @housing.describes(state, @today)
    and (every name: Text { identical(@duties.get(name), state.duties.row(name)) })
    and every day in @first..@end { lists_jobs(@jobs, state.jobs, day) }
}

spec fn lists_jobs(jobs: [Job], stored: Jobs, day: Day) -> Bool {
  every worker: Text {
    every sleeps: Shift {
      roster.is_wanted(jobs, worker, sleeps, day) == is_wanted(stored, day, worker, sleeps)
    }
  }
}

fn Planning.new(state: State, now: Moment, nights: Span) -> Planning {
  claim result.describes(state) and result.today == calendar.day_of(now)
  claim result.first == max(nights.first, result.today) and result.end >= nights.end

  today = calendar.day_of(now)
  weather = Weather.new(state, today)
  end = weather.clear_day(nights.end)
  Planning {
    now,
    today,
    first: max(nights.first, today),
    end,
    weather,
    housing: Housing.new(state, today),
    landed: state.aboard_on(today, now),
    jobs: state.jobs_during(Span { first: nights.first - 1, end: end + 1 }).map(((_, job)) => job),
    duties: state.duties.all().to_map(),
  }
}

// The nights to come before `end` have been replanned.
spec fn Planning.has_settled(self, state: State, was: State, end: Day) -> Bool {
  state.has_same_plan(was) and every day: Day {
    if day < @first {
      state.has_same_night(was, day)
    } else {
      if @first <= day < min(end, @end) or was.is_safe(day) { state.is_safe(day) }
    }
  }
}

// Nobody comes or goes on the grounded days before `end`, and the later nights have the same people
// as they had.
spec fn Planning.has_stranded(self, state: State, was: State, end: Day) -> Bool {
  every day: Day {
    if @first <= day < min(end, @end) {
      day == @today or state.keeps_still(day)
    } else {
      every worker: Text {
        state.berths_on(day).has(worker) == was.berths_on(day).has(worker)
      }
    }
  }
}

fn Planning.settle(self, edit state: State) {
  proved require @describes(state)
  claim if succeeds {
    @has_settled(state, old state, @end) and @has_stranded(state, old state, @end)
  }

  for day in @first..@end + 1 {
    invariant @has_settled(state, old state, day)
    invariant @has_stranded(state, old state, day)

    if day < @end { _ = state.set_night(day, @night(state, day)) }
    @settle_flights(edit state, day)
  }

  @carry_cabins_forward(edit state)
}

fn Planning.night(self, state: State, day: Day) -> Night {
  proved require @describes(state) and @first <= day < @end
  claim if succeeds { state.allows(day, result.berths) }
  claim if succeeds and day > @today and is_grounded(state.groundings, day) {
    every worker: Text {
      result.berths.has(worker) == state.berths_on(day - 1).has(worker)
    }
  }

  working = roster.needed_for_jobs(@jobs, day)
  spec at_work = working
  crew = if @weather.is_grounded(day) {
    @grounded_crew(state, day, working, state.night(day - 1).shifts())
  } else {
    @crew(state, day, working)
  }

  Crew { sleepers, on_duty, kept_for_duty, stranded, kept_if_lifted, .. } = take crew
  berths = @housing.berths(state, day, sleepers, @landed)
  prove every worker: Text { berths.has(worker) == sleepers.has(worker) }
  prove every worker, sleeps in sleepers {
    berths.get(worker) is some(berth) and berth.sleeps == sleeps
  }

  prove every worker: Text {
    if @is_last_holder(worker, sleepers) { is_last_holder(state.duties, berths, worker) }
  }

  prove lists_jobs(@jobs, state.jobs, day)
  prove every worker, sleeps in at_work {
    is_wanted(state.jobs, day, worker, sleeps) and berths.get(worker)?.sleeps == some(sleeps)
  }

  prove at_work.is_empty()
    or any worker, berth in berths { is_wanted(state.jobs, day, worker, berth.sleeps) }
  prove has_right_people(state.jobs, state.absences, state.duties, state.groundings, day, berths)
  prove fills_duties(state.duties, state.absences, state.groundings, day, berths)
  visitors = @visitors(state, day, sleepers)
  Night { berths, on_duty, kept_for_duty, stranded, kept_if_lifted, visitors }
}

// Those who have landed today, but aren't among tonight's sleepers.
fn Planning.visitors(self, state: State, day: Day, sleepers: Map<Text, Shift>) -> Map<Text, Shift> {
  if day != @today { return Map() }
  (last_night, tonight) = (state.night(day - 1), state.night(day))
  visitors = @landed.filter(it => not last_night.berths.has(it) and not sleepers.has(it))
  Map.of(visitors.keys(), worker => (copy worker, tonight.shift_of_arrival(worker)))
}

fn Planning.settle_flights(self, edit state: State, day: Day) {
  claim identical(state, State { ..old state, flights: state.flights })

  (last_night, tonight) = (state.night(day - 1).people(), state.night(day).people())
  for (name, flight) in @flights(state, day, last_night, tonight) {
    if state.flights.get((day, name)) != flight { state.flights.put((day, name), flight) }
  }
}

// The first trouble on those of its nights, or on their flights.
fn Planning.trouble(self, state: State, nights: Span) -> Trouble? {
  @trouble_with(
    state,
    nights,
    day => roster.needed_for_jobs(@jobs, day),
    (day, sleepers) => { _ = @housing.berths(state, day, sleepers, @landed) },
  )
}

// `working` says who the jobs need on a night, and `house` fails unless a night's sleepers fit.
fn Planning.trouble_with(
  self,
  state: State,
  nights: Span,
  working: fn(Day) -> Map<Text, Shift> fails Trouble,
  house: fn(Day, Map<Text, Shift>) fails Trouble,
) -> Trouble? {
  whole = @weather.around(nights)
  (first, end) = (max(whole.first, @first), min(whole.end, @end))
  {
    var last_night = if first == @today or @weather.is_grounded(first - 1) {
      saved = state.night(first - 1)
      Crew { people: saved.people(), sleepers: saved.shifts(), on_duty: saved.on_duty }
    } else {
      @crew(state, first - 1, working(first - 1))
    }

    for day in first..=end {
      crew = if @weather.is_grounded(day) {
        @grounded_crew(state, day, working(day), last_night.sleepers)
      } else {
        @crew(state, day, working(day))
      }

      if day < end { house(day, crew.sleepers) }
      _ = @flights(state, day, take last_night.people, crew.people)
      last_night = crew
    }
  } catch found {
    return found
  }

  none
}

// It's enough for every choice among five holders.
const most_holder_choices = 32

// The holders who'd be kept first may have no cabin or no seat, where others would. Returns some to
// favor with whom there's no trouble, given the day of the trouble that's met with none.
fn Planning.better_holders(self, state: State, troubled: Day) -> Set<Text>? {
  var trial = copy self, choices: List<(Set<Text>, Day)> = [(Set(), troubled)]
  for at in 0..most_holder_choices {
    (favored, day) = try choices.get(at)
    trial.favored = favored
    found =
      trial.trouble(state, Span.only(day)) else trial.trouble(state, try Span.of(@first, @end))
    trouble = found else return favored
    for holder in trial.passed_over(state, @weather.deciding_night(trouble.day - 1))
        + trial.passed_over(state, @weather.deciding_night(trouble.day)) {
      var more = copy trial.favored
      more.add(holder)
      if choices.size < most_holder_choices and not choices.any(choice => choice.0 == more) {
        choices.push((more, trouble.day))
      }
    }
  }

  none
}

// The idle who are let go on that night, though they hold a duty that someone else is kept for.
fn Planning.passed_over(self, state: State, day: Day) -> List<Text> {
  if not @first <= day < @end { return [] }

  // No choice of holders mends that.
  crew = @crew(state, day, roster.needed_for_jobs(@jobs, day)) catch _ { return [] }
  working = crew.people.difference(Set.of(crew.kept_for_duty))
  at_risk = @duties.values().filter(duty => not duty.is_filled_by(working))
  if working.is_empty() or at_risk.is_empty() { return [] }
  @idle_workers(state.night(day), crew.sleepers).filter(
    worker => at_risk.any(duty => duty.holders.has(worker))
      and not state.is_away(worker, Span.only(day))
  )
}

// Who is to be aboard on one night. `sleepers` has the shift of each of the `people`.
data Crew {
  people: Set<Text>,
  sleepers: Map<Text, Shift>,
  on_duty: Map<Text, Text>,
  kept_for_duty: List<Text> = [],
  stranded: Set<Text> = Set(),
  kept_if_lifted: List<Text> = [],
}

// For a day on which flights can leave. `working` has the shifts of those whom the jobs need.
fn Planning.crew(self, state: State, day: Day, take working: Map<Text, Shift>) -> Crew {
  claim if succeeds {
    result.sleepers.is_empty() or every _, duty in @duties {
      any holder in duty.holders { result.sleepers.has(holder) }
    }
  }

  claim if succeeds {
    every worker, sleeps in working { result.sleepers.get(worker) == some(sleeps) }
  }

  claim if succeeds {
    every worker, _ in result.sleepers {
      working.has(worker)
        or (@is_last_holder(worker, result.sleepers)
          and not is_absent(state.absences, day, worker)
          and not working.is_empty())
    }
  }

  // A duty gets a night refused only if no holder is at work, or is booked for it and isn't away.
  claim if fails {
    any _, duty in @duties {
      every holder in duty.holders {
        not working.has(holder)
          and (not state.berths_on(day).has(holder) or is_absent(state.absences, day, holder))
      }
    }
  }

  spec at_work = working
  var sleepers = working
  booked = state.night(day)
  idle = @idle_workers(booked, sleepers)
  people = @with_available_holders(state, day, Set.of(sleepers.keys()), idle)
  kept_for_duty = idle.filter(worker => people.has(worker))
  for done, worker in kept_for_duty {
    invariant every anyone: Text {
      sleepers.get(anyone)
        == if kept_for_duty[..done].has(anyone) {
          booked.berths.get(anyone)?.sleeps
        } else {
          at_work.get(anyone)
        }
    }

    sleepers[worker] = booked.berths[worker].sleeps
  }

  prove every worker in kept_for_duty { booked.berths.has(worker) and not at_work.has(worker) }
  prove every worker in people { at_work.has(worker) or kept_for_duty.has(worker) }
  prove every worker: Text { sleepers.has(worker) == people.has(worker) }
  prove every worker in kept_for_duty {
    any _, duty in @duties { duty.rests_on(worker, people) }
  }

  prove every worker in kept_for_duty { @is_last_holder(worker, sleepers) }
  Crew { on_duty: roster.fill_duties(@duties, people, day), people, sleepers, kept_for_duty }
}

// For a grounded day. `last_night` has the shifts of those who were aboard the night before.
fn Planning.grounded_crew(
  self,
  state: State,
  day: Day,
  take working: Map<Text, Shift>,
  last_night: Map<Text, Shift>,
) -> Crew {
  claim if succeeds and day != @today {
    every worker: Text { result.sleepers.has(worker) == last_night.has(worker) }
  }

  claim if succeeds {
    result.sleepers.is_empty() or every _, duty in @duties {
      any holder in duty.holders {
        result.sleepers.has(holder) and not is_absent(state.absences, day, holder)
      }
    }
  }

  claim if succeeds {
    every worker, sleeps in working { result.sleepers.get(worker) == some(sleeps) }
  }

  people = if day == @today { state.aboard_on(day, @now) } else { Set.of(last_night.keys()) }
  spec at_work = working
  var sleepers = working
  for worker, _ in sleepers {
    if not people.has(worker) { fail Trouble { day, cause: :grounded(worker) } }
  }

  stranded = people.filter(worker => not sleepers.has(worker))
  tonight = state.night(day)
  idle = @idle_workers(tonight, sleepers).filter(worker => people.has(worker))
  needed = @with_available_holders(state, day, Set.of(sleepers.keys()), idle)
  kept_if_lifted = idle.filter(worker => needed.has(worker))
  for worker in stranded {
    invariant every anyone: Text {
      if stranded.has(anyone) {
        _rest.has(anyone) or sleepers.has(anyone)
      } else {
        sleepers.get(anyone) == at_work.get(anyone)
      }
    }

    sleepers[worker] = last_night.get(worker) else tonight.shift_of_arrival(worker)
  }

  prove every worker: Text { sleepers.has(worker) == people.has(worker) }
  prove sleepers.is_empty() or not people.is_empty()
  Crew {
    on_duty: @name_available_holders(state, day, people),
    people,
    sleepers,
    stranded,
    kept_if_lifted,
  }
}

// Names a holder who isn't away for each duty. It looks only at the absences of those who'd be
// named.
fn Planning.name_available_holders(
  self,
  state: State,
  day: Day,
  people: Set<Text>,
) -> Map<Text, Text> {
  claim if succeeds and not people.is_empty() {
    every name, duty in @duties {
      result.get(name) is some(holder)
        and duty.holders.has(holder)
        and people.has(holder)
        and not is_absent(state.absences, day, holder)
    }
  }

  // It refuses only a night on which a duty has no holder aboard, or all of those are away.
  claim if fails {
    any _, duty in @duties {
      every holder in duty.holders {
        not people.has(holder) or is_absent(state.absences, day, holder)
      }
    }
  }

  var away = Set<Text>(), available = Set<Text>()
  loop {
    invariant every worker in away { is_absent(state.absences, day, worker) }
    invariant every worker in available { not is_absent(state.absences, day, worker) }

    on_duty = roster.fill_duties(@duties, people, day, off_duty: away)
    if on_duty.all((_, holder) => available.has(holder)) { return on_duty }
    for _, holder in on_duty {
      if available.has(holder) or away.has(holder) { continue }
      if state.is_away(holder, Span.only(day)) { away.add(holder) } else { available.add(holder) }
    }
  }
}

spec fn Planning.is_last_holder(self, worker: Str, sleepers: Map<Text, Shift>) -> Bool {
  any _, duty in @duties {
    duty.holders.has(worker)
      and every holder in duty.holders { holder == worker or not sleepers.has(holder) }
  }
}

// Those who were booked for the night, but have no job on it now. The first to be let go is first.
fn Planning.idle_workers(self, booked: Night, working: Map<Text, Shift>) -> List<Text> {
  claim every worker: Text {
    result.has(worker) == (booked.berths.has(worker) and not working.has(worker))
  }

  idle = booked.berths.keys().filter(worker => not working.has(worker))
  idle.sorted().sorted_by(worker => (@favored.has(worker), not booked.is_due_home(worker)))
}

// Adds the last holders from among the idle who aren't away. It looks only at the absences of those
// who'd be kept, since a whole team may be idle, each with many.
fn Planning.with_available_holders(
  self,
  state: State,
  day: Day,
  working: Set<Text>,
  idle: [Text],
) -> Set<Text> {
  claim every worker in working { result.has(worker) }
  claim every worker in result {
    working.has(worker)
      or (idle.has(worker)
        and not is_absent(state.absences, day, worker)
        and any _, duty in @duties { duty.rests_on(worker, result) })
  }

  claim if working.is_empty() { result.is_empty() }
  claim working.is_empty() or every _, duty in @duties {
    if any worker in idle {
      duty.holders.has(worker) and not is_absent(state.absences, day, worker)
    } {
      duty.is_filled_by(result)
    }
  }

  var left: List<Text> = copy idle
  loop {
    invariant every worker in left { idle.has(worker) }
    invariant every worker in idle { left.has(worker) or is_absent(state.absences, day, worker) }

    people = roster.with_last_holders(working, left, @duties)
    away = left.find_where(worker => people.has(worker) and state.is_away(worker, Span.only(day)))
      else return people
    _ = left.remove(away)
  }
}

// Returns the day's flights that haven't left, loaded to take everyone from where the others have
// put them to where they're to be tonight.
fn Planning.flights(
  self,
  state: State,
  day: Day,
  take last_night: Set<Text>,
  tonight: Set<Text>,
) -> List<(Text, Flight)> {
  off_duty = @still_away(state, day, last_night, tonight)
  var aboard = last_night, to_come = List<(Text, Flight)>()
  for (name, flight) in state.flights_on(day) {
    if flight.has_left(day, @now) {
      aboard.extend(flight.load.outbound)
      for worker in flight.load.homebound { _ = aboard.swap_remove(worker) }
    } else {
      to_come.push((name, flight))
    }
  }

  seated = to_come.map(((_, flight)) => flight.load)
  arriving = seating.in_turn(tonight, aboard, seated.flat_map(load => load.outbound))
  leaving = seating.in_turn(aboard, tonight, seated.flat_map(load => load.homebound))
  if arriving.is_empty() and leaving.is_empty() {
    is_grounded = @weather.is_grounded(day)
    return to_come.map(
      ((name, flight)) => (
        copy name,
        Flight { time: flight.time, seats: flight.seats, is_grounded },
      )
    )
  }

  var duties = @duties.values()
  if not off_duty.is_empty() {
    // Seating looks at the flights to come, but not at this minute.
    _ = roster.fill_duties(@duties, aboard, day, off_duty)
    for edit duty in duties { duty.holders.retain(holder => not off_duty.has(holder)) }
  }

  capacity = @housing.capacity(day)
  travel = Travel { day, aboard, arriving, leaving, duties, capacity, booked: seated }

  for at, load in seating.seat(travel, to_come.map<Size>(((_, flight)) => flight.seats)) {
    to_come[at].1 = Flight { ..to_come[at].1, load, is_grounded: false }
  }

  to_come
}

// Those who go home on this day after being stranded while away, and who are still away. They fill
// no duty between its flights.
fn Planning.still_away(
  self,
  state: State,
  day: Day,
  last_night: Set<Text>,
  tonight: Set<Text>,
) -> Set<Text> {
  was_grounded = @weather.is_grounded(day - 1) or not state.night(day - 1).stranded.is_empty()
  if not was_grounded { return Set() }
  last_night.filter(
    worker => not tonight.has(worker)
      and state.is_away(worker, Span.only(day - 1))
      and state.is_away(worker, Span.only(day))
  )
}

// The later nights have the same people as before, but one who now arrives earlier, or has moved,
// should keep that cabin.
fn Planning.carry_cabins_forward(self, edit state: State) {
  proved require @describes(state)
  claim if succeeds {
    @has_settled(state, old state, @first) and @has_stranded(state, old state, @first)
  }

  var day = max(@first, @end)
  while state.nights.get(day) is some(night) {
    invariant day >= @first and @has_settled(state, old state, @first)
    invariant @has_stranded(state, old state, @first)

    if not state.set_night(day, @rehoused(state, day, night)) { return }
    day += 1
  }
}

fn Planning.rehoused(self, state: State, day: Day, night: Night) -> Night {
  proved require @describes(state) and day >= @today
  claim if succeeds and state.allows(day, night.berths) { state.allows(day, result.berths) }
  claim if succeeds {
    every worker: Text { result.berths.has(worker) == night.berths.has(worker) }
  }

  berths = @housing.berths(state, day, night.shifts(), @landed)
  proof cabins_are_ignored(state, day, night.berths, berths)
  Night { ..night, berths }
}
