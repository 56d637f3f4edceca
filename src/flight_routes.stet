// The routes for the timetable and the passenger lists.
import error
import json { Json }
import time { Date, TimeOfDay }
import server/http { Request, Response, SignedIn, Staff }
import server/verbs { Verbs }
import ./calendar { Day, Span }
import ./flight { Flight, Seats }
import ./schedule
import ./site { Code }
import ./state { database, State }

pub fn add_routes(edit router: http.Router<Text>) {
  router.read("GET /flights/:date", list_flights)
  router.write("PUT /flights/:date/:name", put_flight)
  router.write("DELETE /flights/:date/:name", remove_flight)
}

data FlightView is Json {
  name: Text,
  time: TimeOfDay,
  seats: Int,
  grounded: Bool,
  outbound: List<Text>,
  homebound: List<Text>,
}

data FlightsView is Json { date: Date, flights: List<FlightView> }

fn flight_view(name: Str, flight: Flight) -> FlightView {
  FlightView {
    name,
    time: flight.time,
    seats: flight.seats,
    grounded: flight.is_grounded,
    outbound: flight.load.outbound,
    homebound: flight.load.homebound,
  }
}

fn list_flights(_: SignedIn<Text>, date: Date) -> FlightsView {
  flights = database.state().flights_on(date.day_number())
  FlightsView { date, flights: flights.map(((name, flight)) => flight_view(name, flight)) }
}

fn require_not_left(flight: Flight, day: Day, now: Moment) {
  if flight.has_left(day, now) {
    fail error.conflict("that flight's time has passed", code: "flight_left")
  }
}

// All that the plan depends on: the day's flights in order, with their seats.
fn timetable(state: State, day: Day) -> List<(Text, Int)> {
  state.flights_on(day).map(((name, flight)) => (copy name, Int(flight.seats)))
}

data NewFlight is Json { time: TimeOfDay, seats: Seats }

fn put_flight(
  manager: Staff<Text>,
  request: Request,
  date: Date,
  name: Code,
  new: NewFlight,
) -> Response {
  database.write(request, manager, (state, tx) => {
    day = calendar.day_ahead(date, calendar.day_of(tx.now))
    known = state.flights.get((day, name)) else Flight { time: new.time, seats: new.seats }
    flight = known.changed(new.time, new.seats)
    require_not_left(known, day, tx.now)
    require_not_left(flight, day, tx.now)

    before = timetable(state, day)
    state.flights.put((day, name), flight)
    if state.flights.count_under(day) > 50 { fail error.conflict("The limit is 50 flights a day.") }

    // Replanning might find another plan that works, and people have been told this one.
    if timetable(state, day) != before { schedule.replan(edit state, tx.now, Span.only(day)) }
    http.json_of(200, flight_view(name, error.found(state.flights.get((day, name)))))
  })
}

fn remove_flight(manager: Staff<Text>, request: Request, date: Date, name: Code) -> Response {
  database.write(request, manager, (state, tx) => {
    day: Day = date.day_number()
    require_not_left(error.found(state.flights.get((day, name))), day, tx.now)
    state.flights.remove((day, name))
    schedule.replan(edit state, tx.now, Span.only(day))
    http.empty(204)
  })
}
