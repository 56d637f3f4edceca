// These tests break each rule on purpose. The routes never do, so nothing else would notice if a
// rule were weakened or removed.
import time
import ./flight { Flight }
import ./job { Place, Priority }
import ./night { Berth }
import ./people { Absence }
import ./scenes { subsets }
import ./schedule
import ./site { Cabin, Outage, Station }
import ./weather { Grounding }

// It's noon on day 10. Ann sleeps by night in cabin a, and Bo by day in b, for the nights 9 to 12.
// Ann is the medic.
const now = Moment.epoch() + 252h

fn flight_at(hour: Duration, load: Load = Load {}) -> Flight {
  Flight { time: time.time_of_day(Moment.epoch() + hour), seats: 4, load }
}

fn sound_state() -> State {
  var state = State {}
  state.stations.put("east", Station { places: 2 })
  state.stations.put("west", Station { places: 2 })
  for name in ["a", "b"] { state.cabins.put(name, Cabin { beds: 2, station: "east" }) }
  state.duties.put("medic", Duty { holders: ["ann", "cy"] })
  for day in [9, 10, 13] { state.flights.put((day, "am"), flight_at(8h)) }

  nights = Span { first: 9, end: 13 }
  team: List<Place> = [
    Place { worker: "ann", sleeps: :night, is_essential: true, nights },
    Place { worker: "bo", sleeps: :day, is_essential: true, nights },
  ]

  state.jobs.put("job", Job { title: "Work", department: "deck", priority: :low, nights, team })
  schedule.replan(edit state, now - 48h, nights)
  state
}

fn rule_broken_by(before: State, after: State, role: Int = access.manager_role) -> Text? {
  var tx = saved_state.fake_tx("someone", now, role)
  guard_plan(before, after, edit tx)
  tx.broken_rule.map(e => "{e}")
}

fn broken_rule(role: Int = access.manager_role, make_edit: fn(edit State)) -> Text? {
  before = sound_state()
  var after = copy before
  make_edit(edit after)
  rule_broken_by(before, after, role)
}

fn State.put_up(
  edit self,
  day: Day,
  worker: Str,
  sleeps: Shift,
  cabin: Str,
  station: Str = "east",
) {
  _ = @nights.update(day, row => row.edit_value(night => night.berths[worker] = Berth {
    sleeps,
    cabin,
    station,
  }))
}

test "a past night's list never changes" {
  expect broken_rule(state => state.nights.remove(9)) == "a past night's list never changes"
}

test "everyone has a usable bed and lifeboat place" {
  rule = "everyone has a usable bed and lifeboat place"
  expect broken_rule(state => state.cabins.put("a", Cabin { beds: 1, station: "east" })) is none
  expect broken_rule(state => state.cabins.remove("a")) == rule
  expect broken_rule(state => state.stations.put("east", Station { places: 1 })) == rule
  expect broken_rule(state => state.put_up(12, "ann", :night, "a", "west")) == rule
  expect broken_rule(state => {
    state.cabins.put("a", Cabin { beds: 1, station: "east" })
    state.put_up(12, "bo", :day, "a")
  }) == rule
}

test "a cabin has one sleeping shift" {
  expect broken_rule(state => state.put_up(10, "bo", :day, "a")) == "a cabin has one sleeping shift"
}

test "just those who are needed are aboard" {
  rule = "just those who are needed are aboard"
  expect broken_rule(state => state.nights.remove(12)) == rule
  expect broken_rule(state => state.jobs.remove("job")) == rule
  expect broken_rule(state => state.put_up(11, "bo", :night, "b")) == rule
}

test "a flight that has left never changes" {
  rule = "a flight that has left never changes"
  expect broken_rule(state => state.flights.put((10, "pm"), flight_at(13h))) is none
  expect broken_rule(state => state.flights.put((10, "pm"), flight_at(11h))) == rule
  expect broken_rule(state => state.flights.put((10, "am"), flight_at(13h))) == rule
}

test "everyone who comes or goes has a seat" {
  rule = "everyone who comes or goes has a seat"
  expect broken_rule(state => state.flights.remove((13, "am"))) == rule
  load = each(
    Load { outbound: ["ann"] },
    Load { outbound: ["cy"] },
    Load { homebound: ["bo"] },
    Load { homebound: ["cy"] },
  )
  expect broken_rule(state => state.flights.put((11, "am"), flight_at(8h, load))) == rule
}

test "every duty is filled" {
  expect broken_rule(state => state.duties.put("medic", Duty { holders: ["bo"] })) is none
  expect broken_rule(state => state.duties.put("medic", Duty { holders: ["cy"] }))
    == "every duty is filled"
}

test "a duty is filled by those who are aboard right now" {
  var before = sound_state()
  before.flights.put((10, "pm"), flight_at(13h, Load { outbound: ["cy"] }))
  before.flights.put((10, "late"), flight_at(18h, Load { homebound: ["cy"] }))
  expect fills_duties_all_day(before, [Duty { holders: ["ann"] }], 10, now)
  expect not fills_duties_all_day(before, [Duty { holders: ["cy"] }], 10, now)
  expect fills_duties_all_day(before, [Duty { holders: ["cy"] }], 10, now + 2h)
}

// One flight makes this trip, and a later one undoes it.
fn State.fly_there_and_back(edit self, load: Load) {
  @flights.put((11, "am"), flight_at(8h, load))
  @flights.put((11, "pm"), flight_at(15h, Load {
    outbound: load.homebound,
    homebound: load.outbound,
  }))
}

test "the rules hold between flights too" {
  expect broken_rule(state => state.fly_there_and_back(Load { homebound: ["bo"] })) is none
  expect broken_rule(state => state.fly_there_and_back(Load { homebound: ["ann"] }))
    == "every duty is filled between flights"
  expect broken_rule(state => state.fly_there_and_back(Load { outbound: ["x", "y", "z"] }))
    == "no flight overfills the platform"
}

test "the first to land on an empty platform fill every duty" {
  (first, second, is_safe) = each(("ann", "bo", true), ("bo", "ann", false))
  broken = broken_rule(state => {
    state.flights.put((11, "am"), flight_at(8h, Load { homebound: ["ann", "bo"] }))
    state.flights.put((11, "noon"), flight_at(12h, Load { outbound: [first] }))
    state.flights.put((11, "pm"), flight_at(15h, Load { outbound: [second] }))
  })

  expect broken == if is_safe { none } else { some("every duty is filled between flights") }
}

test "a gap in the duties is refused though it was there before, until the day is reseated" {
  var before = sound_state()
  before.duties.put("medic", Duty { holders: ["ann"] })
  before.fly_there_and_back(Load { homebound: ["ann"] })
  var after = copy before
  _ = after.jobs.update("job", job => job.title = "Renamed")
  expect rule_broken_by(before, after) == "every duty is filled between flights"

  schedule.replan_all(edit after, now)
  expect rule_broken_by(before, after) is none
}

test "whether a day's duties are filled doesn't depend on how it was seated before" {
  trips = subsets(["ann", "bo", "cy"]).map(flying => Load {
    outbound: flying.filter(worker => worker == "cy"),
    homebound: flying.filter(worker => worker != "cy"),
  })

  var before = sound_state()
  before.fly_there_and_back(each(trips))
  var after = copy before
  trip = each(trips)
  after.fly_there_and_back(trip)
  _ = after.jobs.update("job", job => job.title = "Renamed")

  // Ann and Cy are the medics, so only Bo can be left without one.
  is_bo_alone = trip.homebound == ["ann"] and trip.outbound.is_empty()
  expect rule_broken_by(before, after)
    == if is_bo_alone { some("every duty is filled between flights") } else { none }
}

test "a job never goes on without an essential worker" {
  away = Absence { nights: Span { first: 12, end: 20 } }
  expect broken_rule(state => state.absences.put(("cy", "1"), away)) is none
  expect broken_rule(state => state.absences.put(("bo", "1"), away))
    == "nobody is aboard while away"
  expect broken_rule(state => { _ = state.jobs.update("job", job => job.team.truncate(1)) })
    == "an essential worker is never just dropped"
  expect broken_rule(state => {
    _ = state.jobs.update("job", job => job.hand_over("bo", "ann", Span.only(12)))
  }) == "an essential worker is never just dropped"
}

test "an essential place is cut only if the job stops by then, and a job never resumes" {
  rule = "an essential worker is never just dropped"
  before = sound_state()
  var deferred = copy before
  _ = deferred.jobs.update("job", job => job.take_off("bo", 11, 10))
  deferred.flights.put((11, "am"), flight_at(8h))
  schedule.replan(edit deferred, now, Span { first: 11, end: 13 })
  expect rule_broken_by(before, deferred) is none

  var resumed = copy deferred
  stop = each(none, some(job.Stop { from: 12, reason: :lost_worker("bo") }))
  _ = resumed.jobs.update("job", job => job.stop = stop)
  expect rule_broken_by(before, resumed) == rule and rule_broken_by(deferred, resumed) == rule
}

// Adds a job for the same team, which bumps the first.
fn State.bump(edit self, priority: Priority, bumped_priority: Priority) {
  var job = @jobs.get("job") else panic("it's in the sound state")
  @jobs.put("other", Job { ..job, priority })
  job.halt(11, 10, :bumped_by("other"))
  @jobs.put("job", Job { ..job, priority: bumped_priority })
}

test "only the manager's urgent work bumps a job, of lower priority" {
  rule = "only the manager's urgent work bumps a job, of lower priority"
  expect broken_rule(state => state.bump(:urgent, :high)) is none
  expect broken_rule(role: 0, state => state.bump(:urgent, :high)) == rule
  expect broken_rule(state => state.bump(:urgent, :urgent)) == rule
  expect broken_rule(state => state.bump(:high, :low)) == rule
}

test "nobody has a bed or a place that's out of use" {
  (kind, name, needed) = each((Facility.cabin, "a", 1), (Facility.station, "east", 2))
  outage = Outage { kind, name, usable: needed - 1, nights: Span.only(12) }
  expect broken_rule(state => state.outages.put("1", outage))
    == "everyone has a usable bed and lifeboat place"
  expect broken_rule(state => state.outages.put("1", Outage { ..outage, usable: needed })) is none
  expect broken_rule(state => state.outages.put("1", Outage { ..outage, nights: Span.only(13) }))
    is none
}

test "long absences of those who are ashore don't slow the audit" {
  var state = sound_state()
  horizon = Span { first: 10, end: 740 }
  for n in 0..20_000 {
    state.absences.put(("w{n % 20}", "{n}"), Absence { nights: horizon })
  }

  for _ in 0..300 { expect keeps_absences(state, horizon) }
}

test "the audit finds any one night away, among the most absences that those aboard can have" {
  var state = sound_state()
  for n in 0..200 {
    for day in [10, 12] { state.put_up(day, "w{n}", :night, "a") }
    for id in 0..999 {
      state.absences.put(("w{n}", "{id}"), Absence { nights: Span { first: 13, end: 740 } })
    }
  }

  for first in 9..14 {
    for end in first + 1..15 {
      nights = Span { first, end }
      state.absences.put(("w99", "last"), Absence { nights })
      for days in [Span { first: 10, end: 740 }, Span { first: 11, end: 740 }] {
        is_aboard = [10, 12].any(day => nights.has(day) and days.has(day))
        expect keeps_absences(state, days) == not is_aboard
      }
    }
  }
}

// Grounds the day on which Ann and Bo were to go home, and adds a flight for the day after.
fn State.strand(edit self) {
  @flights.put((14, "am"), flight_at(8h))
  @groundings.put("fog", Grounding { days: Span.only(13) })
  schedule.replan(edit self, now, Span.only(13))
}

test "nobody flies while flights are grounded" {
  rule = "nobody flies while flights are grounded"
  expect broken_rule(state => state.strand()) is none
  expect broken_rule(state => state.groundings.put("fog", Grounding { days: Span.only(13) }))
    == rule
  expect broken_rule(state => {
    state.groundings.put("fog", Grounding { days: Span.only(13) })
    _ = state.flights.update((13, "am"), flight => flight.is_grounded = true)
  }) == rule

  expect broken_rule(state => state.flights.put((11, "am"), Flight {
    ..flight_at(8h),
    is_grounded: true,
  })) == rule
}

test "a grounded night lists those who were aboard when flights stopped" {
  expect broken_rule(state => {
    state.strand()
    state.nights.remove(13)
  }) == "everyone who comes or goes has a seat"
}

test "nobody is stranded unless flights are grounded" {
  var before = sound_state()
  before.strand()
  var after = copy before
  after.groundings.remove("fog")
  expect rule_broken_by(before, after) == "nobody is stranded unless flights are grounded"
}

test "a grounding changes no night before it begins" {
  expect broken_rule(state => {
    state.strand()
    state.put_up(12, "ann", :night, "c")
  }) == "a grounding changes no night before it begins"
}

test "someone who is away may be stranded, but fills no duty" {
  away = Absence { nights: Span { first: 13, end: 15 } }
  (worker, rule) = each(("bo", none), ("ann", some("every duty is filled")))
  expect broken_rule(state => {
    state.strand()
    state.absences.put((worker, "1"), away)
  }) == rule.map(name => copy name)
}

test "a stranded holder who is still away fills no duty between the clear day's flights" {
  var state = sound_state()
  state.strand()
  state.flights.put((14, "am"), flight_at(8h, Load { homebound: ["bo"] }))
  state.flights.put((14, "pm"), flight_at(15h, Load { homebound: ["ann"] }))
  end = each(14, 15)
  state.absences.put(("ann", "1"), Absence { nights: Span { first: 13, end } })
  expect fills_duties_all_day(state, [Duty { holders: ["ann", "bo"] }], 14, now) == (end == 14)
}

// Cy is booked for the nights 13 and 14, and Di for the first `di_nights` of those. Then the job is
// put off until day 14.
fn rule_broken_by_delay(di_nights: Int, is_grounded: Bool) -> Text? {
  var before = sound_state()
  for day in [14, 15] { before.flights.put((day, "am"), flight_at(8h)) }
  cy = Place {
    worker: "cy",
    sleeps: :night,
    is_essential: true,
    nights: Span { first: 13, end: 15 },
  }

  di = Place { ..cy, worker: "di", nights: Span { first: 13, end: 13 + di_nights } }
  booked = Job {
    title: "Work",
    department: "deck",
    priority: :low,
    nights: cy.nights,
    team: [cy, di],
  }

  before.jobs.put("new", booked)
  schedule.replan(edit before, now, booked.nights)

  var after = copy before
  nights = Span.only(14)
  team = booked.team.filter(it => it.nights.has(14)).map(it => Place { ..it, nights })
  after.jobs.put("new", Job { ..booked, nights, team })
  if is_grounded {
    after.groundings.put("fog", Grounding { days: Span.only(13) })
  }

  schedule.replan(edit after, now, booked.nights)
  rule_broken_by(before, after)
}

test "a job is delayed only past grounded days, and only with every essential worker" {
  rule = "an essential worker is never just dropped"
  expect rule_broken_by_delay(2, is_grounded: true) is none
  expect rule_broken_by_delay(2, is_grounded: false) == rule
  expect rule_broken_by_delay(1, is_grounded: true) == rule
}
