// Checks the plan on every change, before it's saved: the nightly lists, the flights, and what the
// jobs lose. That's only some of the rules in NOTES.md. state.stet checks who may make a change,
// and the rest are proved or tested. This works from the stored rows, and calls none of the
// scheduler's functions, so that a slip there can't also be a slip here.
import server/saved_state { Tx }
import ./access
import ./cabins { Shift }
import ./calendar { Day, Span }
import ./duty { Duty }
import ./flight { Load }
import ./job { Job }
import ./night { Night }
import ./site { Facility }
import ./state { State }

pub fn guard_plan(before: State, after: State, edit tx: Tx) {
  today = calendar.day_of(tx.now)
  past_is_kept = after.nights.all_changes(before.nights, (day, _, _) => day >= today)
  tx.guard_rule("a past night's list never changes", past_is_kept)

  flown_is_kept = after.flights.all_changes(before.flights, ((day, _), was, now) => {
    not (was is some(one) and one.has_left(day, tx.now))
      and not (now is some(other) and other.has_left(day, tx.now))
  })

  tx.guard_rule("a flight that has left never changes", flown_is_kept)

  essentials_are_kept = after.jobs.all_changes(before.jobs, (_, was, now) => {
    (some(job), some(edited)) = (was, now) else return true

    // The nights that the job has lost needn't keep their places, since it never gets them back.
    (first, end) = (max(job.nights.first, edited.nights.first), edited.end())
    end <= job.end()
      and essential_nights(job, first, end) == essential_nights(edited, first, end)
      and (edited.nights == job.nights or is_delay(after, job, edited))
      and (has_doubled_place(job) or not has_doubled_place(edited))
  })

  tx.guard_rule("an essential worker is never just dropped", essentials_are_kept)

  is_outranked = after.jobs.all_changes(before.jobs, (_, was, now) => {
    job = now else return true
    if job.stop == was?.stop { return true }
    some(:bumped_by(id)) = job.stop?.reason else return true
    access.is_manager(tx)
      and after.jobs.get(id)?.priority == :urgent
      and job.priority is not :urgent
  })

  tx.guard_rule("only the manager's urgent work bumps a job, of lower priority", is_outranked)

  starts_in_time = after.groundings.all_changes(before.groundings, (_, _, now) => {
    grounding = now else return true
    after.nights.all_changes(before.nights, (day, _, _) => day >= grounding.days.first)
  })

  tx.guard_rule("a grounding changes no night before it begins", starts_in_time)

  days = affected_days(before, after, today) else return
  tx.guard_rule("nobody is aboard while away", keeps_absences(after, days))
  jobs = after.jobs_during(days).map(((_, job)) => job)
  duties = after.duties.all().values()
  grounded = grounded_days(after, days.first)
  for day in days.first..days.end {
    night = after.night(day)
    tx.guard_rule(
      "everyone has a usable bed and lifeboat place",
      has_room(after, limits_on(after, day), night),
    )
    tx.guard_rule("a cabin has one sleeping shift", keeps_shifts_apart(night))
    tx.guard_rule("just those who are needed are aboard", has_whole_teams(jobs, duties, day, night))
    tx.guard_rule(
      "nobody is stranded unless flights are grounded",
      night.stranded.is_empty() or grounded.has(day),
    )
    tx.guard_rule("every duty is filled", has_duties_filled(after, duties, day, night))
  }

  for day in days.first..=days.end {
    tx.guard_rule(
      "nobody flies while flights are grounded",
      heeds_weather(after, day, grounded.has(day), tx.now),
    )
    guard_flights(after, day, edit tx)
    tx.guard_rule(
      "every duty is filled between flights",
      fills_duties_all_day(after, duties, day, tx.now),
    )
  }
}

fn grounded_days(state: State, from: Day) -> Set<Day> {
  var days = Set<Day>()
  for row in state.groundings.all_by(it => it.end).after(from) {
    for day in row.value().days.first..row.value().days.end { days.add(day) }
  }

  days
}

// Since everyone who comes or goes has a seat, this also keeps a grounded night's list to those who
// were aboard when flights stopped.
fn heeds_weather(state: State, day: Day, is_grounded: Bool, now: Moment) -> Bool {
  state.flights.all().under(day).all(row => {
    flight = row.value()
    flight.has_left(day, now)
      or (flight.is_grounded == is_grounded and (not is_grounded or flight.load == Load {}))
  })
}

// Looks at who is aboard before each flight that hasn't left, which includes those aboard right
// now.
fn fills_duties_all_day(state: State, duties: [Duty], day: Day, now: Moment) -> Bool {
  flights = state.flights_on(day)
  if flights.all(((_, flight)) => flight.load == Load {}) { return true }  // The nights cover it.

  last_night = state.night(day - 1)
  off_duty =
    last_night.stranded.filter(it => is_away(state, it, day - 1) and is_away(state, it, day))
  var aboard = Set.of(last_night.berths.keys())
  for (_, flight) in flights {
    is_filled = aboard.is_empty()
      or duties.all(duty => duty.holders.any(it => aboard.has(it) and not off_duty.has(it)))
    if not is_filled and not flight.has_left(day, now) { return false }
    aboard.extend(flight.load.outbound)
    aboard.remove_all(Set.of(flight.load.homebound))
  }

  true
}

// Flies the day's flights, starting with those who were aboard last night.
fn guard_flights(state: State, day: Day, edit tx: Tx) {
  var aboard = Set.of(state.night(day - 1).berths.keys()), is_seated = true
  for (_, flight) in state.flights_on(day) {
    count_before = aboard.size
    for worker in flight.load.outbound {
      if not aboard.add(worker) { is_seated = false }
    }

    for worker in flight.load.homebound {
      if not aboard.swap_remove(worker) { is_seated = false }
    }

    // One that has left was checked against the platform of its time.
    if flight.has_left(day, tx.now) { continue }
    tx.guard_rule(
      "no flight overfills the platform",
      aboard.size <= count_before or aboard.size <= most_aboard(state, day),
    )
  }

  is_seated = is_seated and aboard == Set.of(state.night(day).berths.keys())
  tx.guard_rule("everyone who comes or goes has a seat", is_seated)
}

// A span that has every day to come on which the change could have broken a rule.
fn affected_days(before: State, after: State, today: Day) -> Span? {
  var spans = List<Span>()
  same_platform = after.stations.all_changes(before.stations, (_, _, _) => false)
    and after.cabins.all_changes(before.cabins, (_, _, _) => false)
    and after.duties.all_changes(before.duties, (_, _, _) => false)
  if not same_platform { spans.push(after.booked_nights(today)) }

  _ = after.nights.all_changes(before.nights, (day, _, _) => {
    spans.push(Span.only(day))
    true
  })

  _ = after.outages.all_changes(before.outages, (_, _, now) => {
    if now is some(outage) { spans.push(outage.nights) }
    true
  })

  _ = after.groundings.all_changes(before.groundings, (_, was, now) => {
    if was is some(grounding) { spans.push(grounding.days) }
    if now is some(grounding) { spans.push(grounding.days) }
    true
  })

  _ = after.absences.all_changes(before.absences, (_, _, now) => {
    if now is some(absence) { spans.push(absence.nights) }
    true
  })

  _ = after.flights.all_changes(before.flights, ((day, _), _, _) => {
    spans.push(Span.only(day))
    true
  })

  _ = after.jobs.all_changes(before.jobs, (_, was, now) => {
    if was is some(job) { spans.push(job.nights) }
    if now is some(job) { spans.push(job.nights) }
    true
  })

  first = try spans.map(span => span.first).min()
  end = try spans.map(span => span.end).max()
  Span.of(max(first, today), end)
}

// The beds and places that are left, wherever there's an outage.
type Limits = Map<(Facility, Text), Int>

fn limits_on(state: State, day: Day) -> Limits {
  var limits: Limits = Map()
  for row in state.outages.all_by(it => it.end).after(day) {
    outage = row.value()
    if outage.nights.first > day { continue }
    edit limit = limits.get_or_insert((outage.kind, outage.name), outage.usable)
    limit = min(limit, outage.usable)
  }

  limits
}

fn usable(limits: Limits, kind: Facility, name: Str, built: Int) -> Int {
  min(built, limits.get((kind, name)) else built)
}

fn most_aboard(state: State, day: Day) -> Int {
  limits = limits_on(state, day)
  beds = state.cabins.all().map(row => usable(limits, :cabin, row.key(), row.value().beds))
  places = state.stations.all().map(row => usable(limits, :station, row.key(), row.value().places))
  min(beds.sum(), places.sum())
}

fn has_room(state: State, limits: Limits, night: Night) -> Bool {
  var in_cabin = Map<(Str, Str), Int>(), at_station = Map<Str, Int>()
  for _, berth in night.berths {
    in_cabin.increment((berth.cabin, berth.station))
    at_station.increment(berth.station)
  }

  has_beds = in_cabin.all(((name, station), people) => {
    cabin = state.cabins.get(name) else return false
    cabin.station == station and people <= usable(limits, :cabin, name, cabin.beds)
  })

  has_beds and at_station.all((name, people) => {
    station = state.stations.get(name) else return false
    people <= usable(limits, :station, name, station.places)
  })
}

fn keeps_shifts_apart(night: Night) -> Bool {
  var shifts = Map<Str, Shift>()
  for _, berth in night.berths {
    if shifts.get_or_insert(berth.cabin, berth.sleeps) != berth.sleeps { return false }
  }

  true
}

fn has_whole_teams(jobs: [Job], duties: [Duty], day: Day, night: Night) -> Bool {
  var working = Set<Str>()
  for job in jobs {
    if day < job.nights.first or day >= job.nights.end { continue }
    if job.stop is some(stop) and day >= stop.from { continue }
    for place in job.team {
      if day < place.nights.first or day >= place.nights.end { continue }
      if night.berths.get(place.worker)?.sleeps != place.sleeps { return false }
      working.add(place.worker)
    }
  }

  night.stranded.all(worker => night.berths.has(worker) and not working.has(worker))
    and night.berths.all(
      (worker, _) => working.has(worker)
        or night.stranded.has(worker)
        or (not working.is_empty() and is_last_holder(duties, night, worker))
    )
}

fn is_last_holder(duties: [Duty], night: Night, worker: Str) -> Bool {
  duties.any(duty => duty.holders.filter(holder => night.berths.has(holder)) == [worker])
}

fn has_duties_filled(state: State, duties: [Duty], day: Day, night: Night) -> Bool {
  night.berths.is_empty()
    or duties.all(
      duty => duty.holders.any(
        holder => night.berths.has(holder)
          and not (night.stranded.has(holder) and is_away(state, holder, day))
      )
    )
}

fn is_away(state: State, worker: Str, day: Day) -> Bool {
  state.absences.all().under(worker).any(row => row.value().nights.has(day))
}

fn essential_nights(job: Job, first: Day, end: Day) -> Int {
  job.team.sum(place => if place.is_essential {
    max(min(place.nights.end, end) - max(place.nights.first, first), 0)
  } else {
    0
  })
}

// Whether the job has only been put off past grounded days, and still needs each essential worker.
fn is_delay(state: State, job: Job, edited: Job) -> Bool {
  grounded = grounded_days(state, job.nights.first)
  edited.nights.first > job.nights.first
    and edited.nights.end == job.nights.end
    and (every day in job.nights.first..edited.nights.first { grounded.has(day) })
    and essential_workers(edited) == essential_workers(job)
}

fn essential_workers(job: Job) -> Set<Text> {
  running = job.team.filter(place => place.is_essential and place.nights.first < job.end())
  Set.of(running.map(place => place.worker))
}

// Whether one worker has two essential places on a night that the job runs.
fn has_doubled_place(job: Job) -> Bool {
  var held = Map<Str, List<Span>>()
  for place in job.team {
    if not place.is_essential { continue }
    edit earlier = held.get_or_insert(place.worker, [])
    end = min(place.nights.end, job.stop?.from else place.nights.end)
    if earlier.any(other => max(other.first, place.nights.first) < min(other.end, end)) {
      return true
    }

    earlier.push(place.nights)
  }

  false
}

// Only the stranded may be aboard while they're away. It doesn't go through each absence's nights,
// since any number of them may overlap.
fn keeps_absences(state: State, days: Span) -> Bool {
  var nights_aboard = Map<Text, List<Day>>()
  for day in days.first..days.end {
    night = state.night(day)
    for worker, _ in night.berths {
      if not night.stranded.has(worker) { nights_aboard.get_or_insert(worker, []).push(day) }
    }
  }

  nights_aboard.all((worker, nights) => state.absences.all().under(worker).all(row => {
    away = row.value().nights
    nights.partition_point(day => day < away.first) == nights.partition_point(day => day < away.end)
  }))
}
