// Works out who has to fly on a day, and what their seating has to allow for. seating.stet then
// gives them their seats.
import ./calendar { Day, Span }
import ./flight { Flight }
import ./outlook { Outlook }
import ./roster
import ./seating { Travel }
import ./state { State }

// Returns the day's flights that haven't left, loaded to take everyone from where the others have
// put them to where they're to be tonight.
pub fn flights(
  outlook: Outlook,
  state: State,
  day: Day,
  take last_night: Set<Text>,
  tonight: Set<Text>,
) -> List<(Text, Flight)> {
  off_duty = still_away(outlook, state, day, last_night, tonight)
  aboard = if day == outlook.today { copy outlook.landed } else { last_night }
  var to_come = state.flights_on(day)
  to_come.retain(((_, flight)) => not flight.has_left(day, outlook.now))

  seated = to_come.map(((_, flight)) => flight.load)
  arriving = seating.in_turn(tonight, aboard, seated.flat_map(load => load.outbound))
  leaving = seating.in_turn(aboard, tonight, seated.flat_map(load => load.homebound))
  if arriving.is_empty() and leaving.is_empty() {
    is_grounded = outlook.weather.is_grounded(day)
    return to_come.map(
      ((name, flight)) => (
        copy name,
        Flight { time: flight.time, seats: flight.seats, is_grounded },
      )
    )
  }

  var duties = outlook.duties.values()
  if not off_duty.is_empty() {
    // Seating looks at the flights to come, but not at this minute.
    _ = roster.fill_duties(outlook.duties, aboard, day, off_duty)
    for edit duty in duties { duty.holders.retain(holder => not off_duty.has(holder)) }
  }

  capacity = outlook.housing.capacity(day)
  travel = Travel { day, aboard, arriving, leaving, duties, capacity, booked: seated }

  for at, load in seating.seat(travel, to_come.map<Size>(((_, flight)) => flight.seats)) {
    to_come[at].1 = Flight { ..to_come[at].1, load, is_grounded: false }
  }

  to_come
}

// Those who go home on this day after being stranded while away, and who are still away. They fill
// no duty between its flights.
fn still_away(
  outlook: Outlook,
  state: State,
  day: Day,
  last_night: Set<Text>,
  tonight: Set<Text>,
) -> Set<Text> {
  was_grounded =
    outlook.weather.is_grounded(day - 1) or not state.night(day - 1).stranded.is_empty()
  if not was_grounded { return Set() }
  last_night.filter(
    worker => not tonight.has(worker)
      and state.is_away(worker, Span.only(day - 1))
      and state.is_away(worker, Span.only(day))
  )
}
