// The routes for the nightly lists of everyone aboard.
import json { Json }
import time { Date }
import server/http { Request, SignedIn }
import server/verbs { Verbs }
import ./cabins { Shift }
import ./calendar { Span }
import ./housing { Housing }
import ./state { database }

pub fn add_routes(edit router: http.Router<Text>) { router.read("GET /nights/:date", show_night) }

data PersonView is Json {
  worker: Text,
  name: Text,
  sleeps: Shift,
  cabin: Text,
  station: Text,
  jobs: List<Text>,
  kept_for_duty: Bool,
  stranded: Bool,
}

data NightView is Json {
  date: Date,
  aboard: Int,
  capacity: Int?,  // left out for a past night, since the platform may have changed
  duties: Map<Text, Text>,
  people: List<PersonView>,
}

// People are listed by station and then by cabin, which is how they'd be mustered.
fn show_night(_: SignedIn<Text>, request: Request, date: Date) -> NightView {
  (day, today) = (date.day_number(), calendar.day_of(Clock.now()))
  database.read(request, state => {
    jobs = state.jobs_during(Span.only(day), latest_end: day + calendar.horizon)
      .sorted_by(((id, _)) => id[..])
    night = state.night(day)
    var people = night.berths.map((worker, berth) => PersonView {
      worker,
      name: state.worker(worker).name_on(day),
      sleeps: berth.sleeps,
      cabin: berth.cabin,
      station: berth.station,
      jobs: jobs.filter_map(((id, job)) => if job.needs(worker, day) {
        some(copy id)
      } else {
        none
      }),
      kept_for_duty: night.kept_for_duty.has(worker),
      stranded: night.stranded.has(worker),
    })

    people.sort_by(person => (person.station[..], person.cabin[..], person.worker[..]))
    capacity = if day >= today { some(Housing.new(state, today).capacity(day)) } else { none }
    NightView { date, aboard: people.size, capacity, duties: night.on_duty, people }
  })
}
