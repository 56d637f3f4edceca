// The stored data, and the rules that every change to it has to pass.
part safety

import error
import server/saved_state { Tx }
import server/store
import ./access
import ./audit
import ./cabins { Shift }
import ./calendar { Day, Span }
import ./duty { Duty }
import ./flight { Flight }
import ./job { Job }
import ./night { Berth, Night }
import ./people { Absence, Planner, Worker }
import ./refusal
import ./site { Cabin, Facility, Outage, Station, most_beds }
import ./weather { Grounding }

pub type State {
  pub planners: store.Table<Text, Planner> = store.Table(),        // by member id
  pub former_managers: store.Table<Text, Moment> = store.Table(),  // when each name was removed
  pub workers: store.Table<Text, Worker> = store.Table(),          // by badge
  // by badge and id
  pub absences: store.Table<(Text, Text), Absence, store.InMemory, AbsenceIndexes> = store.Table(),
  pub stations: store.Table<Text, Station> = store.Table(),  // by name
  pub cabins: store.Table<Text, Cabin> = store.Table(),  // by name
  pub outages: store.Table<Text, Outage, store.InMemory, OutageIndexes> = store.Table(),  // by id
  pub duties: store.Table<Text, Duty> = store.Table(),  // by name
  pub flights: store.Table<(Day, Text), Flight> = store.Table(),  // by day and name
  // by id
  pub groundings: store.Table<Text, Grounding, store.InMemory, GroundingIndexes> = store.Table(),
  pub jobs: store.Table<Text, Job, store.InMemory, JobIndexes> = store.Table(),  // by id
  pub nights: store.Table<Day, Frozen<Night>> = store.Table(),  // only those that list someone
}

pub State is store.Tables

pub data JobIndexes { end: store.Index<Day>, status: store.Index<Text> }

pub JobIndexes is store.Indexes<Text, Job> {
  fn add_keys(edit self, _id: Text, job: Job) {
    if job.nights.first < job.end() { @end.add(job.end()) }
    @status.add(job.status().name)
  }
}

pub data AbsenceIndexes { end: store.Index<Day> }

pub AbsenceIndexes is store.Indexes<(Text, Text), Absence> {
  fn add_keys(edit self, _key: (Text, Text), absence: Absence) { @end.add(absence.nights.end) }
}

pub data OutageIndexes { end: store.Index<Day> }

pub OutageIndexes is store.Indexes<Text, Outage> {
  fn add_keys(edit self, _id: Text, outage: Outage) { @end.add(outage.nights.end) }
}

pub data GroundingIndexes { end: store.Index<Day> }

pub GroundingIndexes is store.Indexes<Text, Grounding> {
  fn add_keys(edit self, _id: Text, grounding: Grounding) { @end.add(grounding.days.end) }
}

// The groundings that aren't over by that day, with their ids.
pub fn State.groundings_from(self, day: Day) -> List<(Text, Grounding)> {
  claim every (id, grounding) in result { @groundings.row(id) == some(grounding) }
  claim every id: Text {
    if @groundings.row(id) is some(grounding) and grounding.days.end > day {
      result.has((id, grounding))
    }
  }

  @groundings.all_by(it => it.end).after(day).to_list()
}

// The outages that aren't over by that night, with their ids.
pub fn State.outages_from(self, night: Day) -> List<(Text, Outage)> {
  claim every (id, outage) in result { @outages.row(id) == some(outage) }
  claim every id: Text {
    if @outages.row(id) is some(outage) and outage.nights.end > night { result.has((id, outage)) }
  }

  @outages.all_by(it => it.end).after(night).to_list()
}

pub fn State.worker(self, badge: Str) -> Worker {
  @workers.get(badge) else panic("workers are never removed")
}

pub fn State.require_worker(self, badge: Str) {
  if not @workers.has(badge) {
    fail refusal.explain(
      error.bad_request(code: "unknown_worker"),
      "{badge} isn't a registered worker",
    )
  }
}

pub fn State.is_away(self, badge: Str, nights: Span) -> Bool {
  claim result == any day: Day { nights.has(day) and is_absent(@absences, day, badge) }

  for row in @absences.all().under(badge) {
    if row.value().nights.overlap(nights) is some(both) {
      prove is_absent(@absences, both.first, badge)
      return true
    }
  }

  false
}

// Checks a worker that a caller wants aboard on these nights.
pub fn State.require_available(self, badge: Str, nights: Span) {
  claim every day: Day {
    if succeeds and nights.has(day) { not is_absent(@absences, day, badge) }
  }

  @require_worker(badge)
  if @is_away(badge, nights) {
    fail refusal.explain(
      error.conflict(code: "worker_away"),
      "{badge} is away on some of those nights",
    )
  }
}

// The jobs that run on any of these nights, with their ids. To look at a night long past, pass the
// latest day that they could end, which saves reading every job since.
pub fn State.jobs_during(
  self,
  nights: Span,
  latest_end: Day = Int.max_value(),
) -> List<(Text, Job)> {
  claim every (id, job) in result { @jobs.row(id) == some(job) }
  claim every id: Text {
    every day: Day {
      if @jobs.row(id) is some(job)
          and nights.has(day)
          and job.runs_on(day)
          and job.end() <= latest_end {
        result.has((id, job))
      }
    }
  }

  var found = List<(Text, Job)>()
  for row in @jobs.all_by(it => it.end).after(nights.first).through(latest_end) {
    invariant every id: Text {
      if @jobs.row(id) is some(job)
          and max(job.nights.first, nights.first) < min(job.end(), nights.end)
          and job.end() <= latest_end {
        found.has((id, job)) or _rest.rows_left().has(id)
      }
    }

    if row.value().nights.first < nights.end { found.push((row.key(), row.value())) }
  }

  found
}

// A day's flights and their names, earliest first.
pub fn State.flights_on(self, day: Day) -> List<(Text, Flight)> {
  flights = @flights.all().under(day).map(row => (copy row.key().1, row.value()))
  flights.sorted_by(((_, flight)) => flight.time)
}

// Who is aboard once the flights that have left by now have flown. For a day to come, that's those
// of the night before.
pub fn State.aboard_on(self, day: Day, now: Moment) -> Set<Text> {
  var aboard = @night(day - 1).people()
  for (_, flight) in @flights_on(day) {
    if not flight.has_left(day, now) { continue }
    aboard.extend(flight.load.outbound)
    for worker in flight.load.homebound { _ = aboard.swap_remove(worker) }
  }

  aboard
}

pub fn State.night(self, day: Day) -> Frozen<Night> { @nights.get(day) else Frozen.of(Night {}) }

// From tonight to the last night that has anyone aboard. It always has tonight, for today's
// flights.
pub fn State.booked_nights(self, today: Day) -> Span {
  claim every day: Day {
    if day >= today and @nights.row(day) is not none { result.has(day) }
  }

  last = @nights.all().from(today).reversed().limit(1).keys().first() else today
  Span { first: today, end: last + 1 }
}

// Returns false if the list was like that already.
pub fn State.set_night(edit self, day: Day, take night: Night) -> Bool {
  claim @has_same_plan(old self) and if (old self).allows(day, night.berths) { @is_safe(day) }
  claim every other: Day { other == day or @has_same_night(old self, other) }
  claim every worker: Text { @berths_on(day).has(worker) == night.berths.has(worker) }

  if night == @night(day).value {
    proof order_is_ignored(self, day, night.berths, @berths_on(day))
    return false
  }

  if night == Night {} { @nights.remove(day) } else { @nights.put(day, Frozen.of(night)) }
  true
}

// Writes just the flights that have changed.
pub fn State.set_flights(edit self, day: Day, take flights: List<(Text, Flight)>) {
  claim identical(self, State { ..old self, flights: @flights })

  for (name, flight) in take flights {
    if @flights.get((day, name)) != flight { @flights.put((day, name), flight) }
  }
}

pub const database = saved_state.Database<State>.new()

pub State is saved_state.Stored {
  keeps_members = true

  // This runs after every change, whichever route made it. If a rule is broken, nothing is saved.
  fn rules(before: State, after: State, edit tx: Tx) {
    // A new table won't compile until it's listed here. Give it a rule below.
    State {
      planners: _,
      former_managers: _,
      workers: _,
      absences: _,
      stations: _,
      cabins: _,
      outages: _,
      duties: _,
      flights: _,
      groundings: _,
      jobs: _,
      nights: _,
    } = after

    guard_access(before, after, edit tx)
    guard_urgent_work(before, after, edit tx)
    guard_teams(before, after, edit tx)
    guard_managers(edit tx)
    guard_links(after, edit tx)
    audit.guard_plan(before, after, edit tx)
    guard_quotas(after, edit tx)
    guard_workload(before, after, edit tx)

    // These never run. They're proved of every route, including any that's added later.
    if not tx.skips_proof {
      today = calendar.day_of(tx.now)
      proved require every day: Day { day >= today or after.has_same_night(before, day) }
      proved require every day: Day {
        if day >= today and before.is_safe(day) { after.is_safe(day) }
      }

      proved require every day: Day {
        if before.keeps_absences(day) { after.keeps_absences(day) }
      }

      proved require after.keeps_essentials(before)
      proved require every day: Day {
        if day > today and before.keeps_still(day) { after.keeps_still(day) }
      }
    }
  }
}

fn guard_access(before: State, after: State, edit tx: Tx) {
  same_setup = after.planners.all_changes(before.planners, (_, _, _) => false)
    and after.former_managers.all_changes(before.former_managers, (_, _, _) => false)
    and after.stations.all_changes(before.stations, (_, _, _) => false)
    and after.cabins.all_changes(before.cabins, (_, _, _) => false)
    and after.outages.all_changes(before.outages, (_, _, _) => false)
    and after.duties.all_changes(before.duties, (_, _, _) => false)
    and after.groundings.all_changes(before.groundings, (_, _, _) => false)
    and after.flights.all_changes(
      before.flights,
      (_, was, now) => was?.time == now?.time and was?.seats == now?.seats,
    )
  tx.guard_rule("only the manager sets up the platform", same_setup or access.is_manager(tx))

  own_workers = after.workers.all_old_rows(
    before.workers,
    worker => access.acts_for(before, tx, worker.department),
  )
    and after.workers.all_new_values(
      before.workers,
      worker => worker.department,
      department => access.acts_for(before, tx, department),
    )
  tx.guard_rule("a planner changes only their department's workers", own_workers)

  own_absences = after.absences.all_changes(
    before.absences,
    ((badge, _), _, _) => access.acts_for(before, tx, after.worker(badge).department),
  )
  tx.guard_rule("a planner reports only their department's absences", own_absences)

  may_request = after.jobs.all_changes(before.jobs, (_, was, now) => match (was, now) {
    (none, some(job)) => access.acts_for(before, tx, job.department)
      and (job.priority is not :urgent or access.is_manager(tx))
    else => true
  })

  tx.guard_rule("a planner requests only their department's routine jobs", may_request)

  may_cancel = after.jobs.all_changes(before.jobs, (_, was, now) => {
    job = was else return true
    now is some(edited)
      and (edited.status() is not :canceled
        or edited.stop == job.stop
        or access.acts_for(before, tx, job.department))
  })

  tx.guard_rule("jobs are kept, and a planner cancels only their department's", may_cancel)
}

// A planner can stop urgent work only by reporting an absence, which leaves it to be rebooked.
fn guard_urgent_work(before: State, after: State, edit tx: Tx) {
  is_left_alone = after.jobs.all_changes(before.jobs, (_, was, now) => {
    (some(job), some(edited)) = (was, now) else return true
    job.priority is not :urgent
      or (edited.priority is :urgent
        and (edited.stop == job.stop or edited.stop?.reason is some(:lost_worker(_)))
        and (edited.rebooked_as == job.rebooked_as or edited.rebooked_as is none))
  })

  tx.guard_rule(
    "only a manager cancels or rebooks urgent work",
    is_left_alone or access.is_manager(tx),
  )
}

// A worker's absence changes the team of any job that they're on, whoever is in charge of it.
fn guard_teams(before: State, after: State, edit tx: Tx) {
  if not after.absences.all_changes(before.absences, (_, _, now) => now is none) { return }
  is_in_charge = after.jobs.all_changes(before.jobs, (_, was, now) => {
    (some(job), some(edited)) = (was, now) else return true
    edited.team == job.team
      or (access.acts_for(before, tx, job.department)
        and (job.priority is not :urgent or access.is_manager(tx)))
  })

  tx.guard_rule("only those who may cancel a job take a worker off it", is_in_charge)
}

// Only a manager's change can remove an account, as main.stet claims.
fn guard_managers(edit tx: Tx) {
  remains = not access.is_manager(tx) or not access.managers(tx.members).is_empty()
  tx.guard_rule("a manager always remains", remains)
}

fn guard_links(state: State, edit tx: Tx) {
  linked = state.cabins.all().all(row => state.stations.has(row.value().station))
  tx.guard_rule("every cabin has a lifeboat station", linked)
}

// A request may break these. They have messages, so it then gets 409.
fn guard_quotas(state: State, edit tx: Tx) {
  tx.guard_rule(
    "workers",
    state.workers.size() <= 100_000,
    message: "The limit is 100,000 workers.",
  )
  tx.guard_rule("stations", state.stations.size() <= 20, message: "The limit is 20 stations.")
  tx.guard_rule("duties", state.duties.size() <= 50, message: "The limit is 50 duties.")
  beds = state.cabins.all().values().sum(cabin => Int(cabin.beds))
  tx.guard_rule("beds", beds <= most_beds, message: "The limit is 1,000 beds.")
}

// One person can be on any number of jobs, so the beds alone don't limit how long replanning takes.
// A manager isn't held to it, or routine work could shut out urgent work.
fn guard_workload(before: State, after: State, edit tx: Tx) {
  if access.is_manager(tx) or after.jobs.all_changes(before.jobs, (_, _, _) => false) { return }
  today = calendar.day_of(tx.now)
  (was, now) = (before.workload(today), after.workload(today))
  tx.guard_rule(
    "workload",
    now.places <= max(100_000, was.places) and now.nights <= max(3_000_000, was.nights),
    message: "The limit is 100,000 places in teams, and 3,000,000 nights' work, in jobs that aren't over.",
  )
}

data Workload { places: Int = 0, nights: Int = 0 }

fn State.workload(self, today: Day) -> Workload {
  var total = Workload {}
  for row in @jobs.all_by(it => it.end).after(today) {
    team = row.value().team
    total.places += team.size
    total.nights += team.sum(place => place.nights.end - place.nights.first)
  }

  total
}
