// The rules about the saved nights and jobs, as they're proved of every route (see `State.rules`).
// None of this runs. It reads the stored rows, and calls none of the scheduler's functions.
part of state

// By worker.
pub type Berths = Map<Text, Berth>

pub spec fn State.berths_on(self, day: Day) -> Berths {
  if @nights.row(day) is some(night) { night.berths } else { Map() }
}

pub spec fn State.is_safe(self, day: Day) -> Bool { @allows(day, @berths_on(day)) }

// Whether these berths would keep the rules on that night.
pub spec fn State.allows(self, day: Day, berths: Berths) -> Bool {
  has_room(@cabins, @stations, @outages, day, berths)
    and keeps_shifts_apart(berths)
    and fills_duties(@duties, @absences, @groundings, day, berths)
    and has_right_people(@jobs, @absences, @duties, @groundings, day, berths)
}

pub proof fn new_state_is_safe(day: Day) {
  claim State {}.is_safe(day) and State {}.keeps_absences(day) and State {}.keeps_still(day)
}

// ## Beds and lifeboat places

pub type Outages = store.Table<Text, Outage, store.InMemory, OutageIndexes>

pub spec fn in_cabin(berths: Berths, name: Str) -> Int {
  berths.values().count(berth => berth.cabin == name)
}

pub spec fn at_station(berths: Berths, name: Str) -> Int {
  berths.values().count(berth => berth.station == name)
}

pub spec fn applies(outage: Outage, day: Day, kind: Facility, name: Str) -> Bool {
  outage.kind == kind and outage.name == name and outage.nights.first <= day < outage.nights.end
}

// Whether the outages on that night leave at least `needed` of the facility's beds or places.
pub spec fn leave_usable(
  outages: Outages,
  day: Day,
  kind: Facility,
  name: Str,
  needed: Int,
) -> Bool {
  every id: Text {
    if outages.row(id) is some(outage) and applies(outage, day, kind, name) {
      needed <= outage.usable
    }
  }
}

// Everyone is in a real cabin and at its station, and neither has more people than it can take.
pub spec fn has_room(
  cabins: store.Table<Text, Cabin>,
  stations: store.Table<Text, Station>,
  outages: Outages,
  day: Day,
  berths: Berths,
) -> Bool {
  every _, berth in berths {
    cabins.row(berth.cabin) is some(cabin)
      and stations.row(berth.station) is some(station)
      and cabin.station == berth.station
      and in_cabin(berths, berth.cabin) <= cabin.beds
      and at_station(berths, berth.station) <= station.places
      and leave_usable(outages, day, :cabin, berth.cabin, in_cabin(berths, berth.cabin))
      and leave_usable(outages, day, :station, berth.station, at_station(berths, berth.station))
  }
}

pub spec fn keeps_shifts_apart(berths: Berths) -> Bool {
  every _, one in berths {
    every _, other in berths {
      if one.cabin == other.cabin { one.sleeps == other.sleeps }
    }
  }
}

// The brief's own words: the number aboard never exceeds the usable beds or lifeboat places.
pub proof fn number_aboard_fits(state: State, day: Day) {
  require state.is_safe(day)
  claim state.berths_on(day).size <= usable_beds(state, day)
  claim state.berths_on(day).size <= usable_places(state, day)

  berths = state.berths_on(day)
  outages = state.outages.entries()
  prove every (name, cabin) in state.cabins.entries() {
    in_cabin(berths, name) <= usable(outages, day, :cabin, name, cabin.beds)
  }

  prove every (name, station) in state.stations.entries() {
    at_station(berths, name) <= usable(outages, day, :station, name, station.places)
  }

  groups_add_up(
    berths.values(),
    berth => berth.cabin,
    state.cabins.entries(),
    ((name, cabin)) => usable(outages, day, :cabin, name, cabin.beds),
  )
  groups_add_up(
    berths.values(),
    berth => berth.station,
    state.stations.entries(),
    ((name, station)) => usable(outages, day, :station, name, station.places),
  )
}

spec fn usable_beds(state: State, day: Day) -> Int {
  state.cabins.entries()
    .sum(((name, cabin)) => usable(state.outages.entries(), day, :cabin, name, cabin.beds))
}

spec fn usable_places(state: State, day: Day) -> Int {
  state.stations.entries()
    .sum(((name, station)) => usable(state.outages.entries(), day, :station, name, station.places))
}

// What was `built`, or the least that one of that night's outages leaves.
spec fn usable(outages: [(Text, Outage)], day: Day, kind: Facility, name: Str, built: Int) -> Int {
  claim result == built
    or any (_, outage) in outages { applies(outage, day, kind, name) and result == outage.usable }

  (_, last) = outages.last() else return built
  rest = usable(outages[..outages.size - 1], day, kind, name, built)
  if applies(last, day, kind, name) { min(rest, last.usable) } else { rest }
}

// If everyone is in one of the groups, and no group is over its limit, then nor is the whole.
proof fn groups_add_up<V: Exact>(
  people: [Berth],
  group_of: fn(Berth) -> Text,
  groups: [(Text, V)],
  limit: fn((Text, V)) -> Int,
) {
  require every one in people {
    any group in groups { group.0 == group_of(one) }
  }

  require every group in groups {
    people.count(one => group_of(one) == group.0) <= limit(group)
  }

  claim people.size <= groups.sum(limit)
  decreases groups.size

  if groups.last() is some(last) {
    others = people.filter(one => group_of(one) != last.0)
    groups_add_up(others, group_of, groups[..groups.size - 1], limit)
  }
}

proof fn order_is_ignored(state: State, day: Day, one: Berths, other: Berths) {
  require one == other
  claim if state.allows(day, one) { state.allows(day, other) }

  permutation_of_equal_maps(one, other)
  prove every name: Text { in_cabin(one, name) == in_cabin(other, name) }
  prove every name: Text { at_station(one, name) == at_station(other, name) }
}

// ## Duties

// Someone who is away can be aboard only on a grounded night, and then they don't count.
pub spec fn fills_duties(
  duties: store.Table<Text, Duty>,
  absences: Absences,
  groundings: Groundings,
  day: Day,
  berths: Berths,
) -> Bool {
  berths.is_empty() or every name: Text {
    if duties.row(name) is some(duty) {
      any holder in duty.holders {
        berths.has(holder)
          and not (is_grounded(groundings, day) and is_absent(absences, day, holder))
      }
    }
  }
}

// ## Teams

pub type Jobs = store.Table<Text, Job, store.InMemory, JobIndexes>
pub type Absences = store.Table<(Text, Text), Absence, store.InMemory, AbsenceIndexes>

pub spec fn is_wanted(jobs: Jobs, day: Day, worker: Str, sleeps: Shift) -> Bool {
  any id: Text { jobs.row(id) is some(job) and job.wants(worker, sleeps, day) }
}

pub spec fn is_absent(absences: Absences, day: Day, worker: Str) -> Bool {
  any key: (Text, Text) {
    key.0 == worker and absences.row(key) is some(absence) and absence.nights.has(day)
  }
}

pub spec fn is_last_holder(duties: store.Table<Text, Duty>, berths: Berths, worker: Str) -> Bool {
  any name: Text {
    duties.row(name) is some(duty)
      and duty.holders.has(worker)
      and every holder in duty.holders { holder == worker or not berths.has(holder) }
  }
}

// Every running job has its whole team, on their shifts. Anyone else is kept as a duty's last
// holder, so the team of a job that's stopped is gone, but for them and those on other jobs. On a
// grounded night, it's `keeps_still` that says who else is aboard.
pub spec fn has_right_people(
  jobs: Jobs,
  absences: Absences,
  duties: store.Table<Text, Duty>,
  groundings: Groundings,
  day: Day,
  berths: Berths,
) -> Bool {
  (every worker: Text {
    every sleeps: Shift {
      if is_wanted(jobs, day, worker, sleeps) { berths.get(worker)?.sleeps == some(sleeps) }
    }
  })
    and every worker, berth in berths {
      is_wanted(jobs, day, worker, berth.sleeps)
        or is_grounded(groundings, day)
        or (is_last_holder(duties, berths, worker)
          and not is_absent(absences, day, worker)
          and any other, theirs in berths { is_wanted(jobs, day, other, theirs.sleeps) })
    }
}

pub proof fn cabins_are_ignored(state: State, day: Day, one: Berths, other: Berths) {
  require every worker: Text { one.get(worker)?.sleeps == other.get(worker)?.sleeps }
  claim if fills_duties(state.duties, state.absences, state.groundings, day, one) {
    fills_duties(state.duties, state.absences, state.groundings, day, other)
  }

  claim if has_right_people(state.jobs, state.absences, state.duties, state.groundings, day, one) {
    has_right_people(state.jobs, state.absences, state.duties, state.groundings, day, other)
  }
}

// Whether each job wants the same people on that night as it did.
pub spec fn have_same_crews(jobs: Jobs, was: Jobs, day: Day) -> Bool {
  every id: Text {
    every worker: Text {
      every sleeps: Shift {
        (jobs.row(id) is some(job) and job.wants(worker, sleeps, day))
          == (was.row(id) is some(earlier) and earlier.wants(worker, sleeps, day))
      }
    }
  }
}

// A change to the jobs leaves a night as safe as it was, if no job's crew for it has changed.
pub proof fn other_nights_stay_safe(state: State, was: State, changed: Span) {
  require identical(state, State { ..was, jobs: state.jobs })
  require every day: Day {
    changed.has(day) or have_same_crews(state.jobs, was.jobs, day)
  }

  claim every day: Day {
    if not changed.has(day) and was.is_safe(day) { state.is_safe(day) }
  } by {
    prove every worker: Text {
      every sleeps: Shift {
        changed.has(day)
          or is_wanted(state.jobs, day, worker, sleeps) == is_wanted(was.jobs, day, worker, sleeps)
      }
    }
  }
}

// ## Absences

// No job runs with a place for someone who is away.
pub spec fn State.keeps_absences(self, day: Day) -> Bool {
  every id: Text {
    if @jobs.row(id) is some(job) { is_available(job, @absences, day) }
  }
}

pub spec fn is_available(job: Job, absences: Absences, day: Day) -> Bool {
  every place in job.team {
    if job.runs_on(day) and place.nights.has(day) { not is_absent(absences, day, place.worker) }
  }
}

// So a job that loses an essential worker has to stop, since it can't drop their place either. That
// only passes to someone else while they're away, and not to another who was essential already.
// Or the whole job is put off past grounded nights, or deferred for losing them. It never resumes.
pub spec fn State.keeps_essentials(self, was: State) -> Bool {
  every id: Text {
    if was.jobs.row(id) is some(earlier) {
      @jobs.row(id) is some(job)
        and job.end() <= earlier.end()
        and (has_essentials(job, earlier, @absences)
          or only_waits(job, earlier, @groundings)
          or stops_without(job, earlier))
    }
  }
}

pub spec fn has_essentials(job: Job, earlier: Job, absences: Absences) -> Bool {
  every worker: Text {
    every day: Day {
      if earlier.runs_on(day)
          and earlier.depends_on(worker, day)
          and not job.depends_on(worker, day) {
        is_absent(absences, day, worker) and any other: Text {
          job.depends_on(other, day) and not earlier.depends_on(other, day)
        }
      }
    }
  }
}

// An essential worker loses only nights by which the job has stopped, for want of that worker.
pub spec fn stops_without(job: Job, earlier: Job) -> Bool {
  every worker: Text {
    every day: Day {
      if earlier.runs_on(day)
          and earlier.depends_on(worker, day)
          and not job.depends_on(worker, day) {
        job.end() <= day
          and job.status() is :deferred
          and job.stop?.reason == some(:lost_worker(worker))
      }
    }
  }
}

// ## Weather

pub type Groundings = store.Table<Text, Grounding, store.InMemory, GroundingIndexes>

pub spec fn is_grounded(groundings: Groundings, day: Day) -> Bool {
  any id: Text {
    groundings.row(id) is some(grounding) and grounding.days.has(day)
  }
}

// A grounded night has exactly the people of the night before. That needn't hold tonight, since
// some of today's flights may have left before the rest were grounded.
pub spec fn State.keeps_still(self, day: Day) -> Bool {
  day == Int.min_value() or not is_grounded(@groundings, day) or every worker: Text {
    @berths_on(day).has(worker) == @berths_on(day - 1).has(worker)
  }
}

// A change to the groundings leaves the other days as they were.
pub proof fn other_days_keep_weather(state: State, was: State, changed: Span) {
  require identical(state, State { ..was, groundings: state.groundings })
  require every day: Day {
    changed.has(day) or is_grounded(state.groundings, day) == is_grounded(was.groundings, day)
  }

  claim every day: Day {
    if not changed.has(day) and was.is_safe(day) { state.is_safe(day) }
  }

  claim every day: Day {
    if not changed.has(day) and was.keeps_still(day) { state.keeps_still(day) }
  }
}

// An essential worker loses only grounded nights before the job now starts, and keeps a later one.
pub spec fn only_waits(job: Job, earlier: Job, groundings: Groundings) -> Bool {
  every worker: Text {
    every day: Day {
      if earlier.runs_on(day)
          and earlier.depends_on(worker, day)
          and not job.depends_on(worker, day) {
        day < job.nights.first and is_grounded(groundings, day) and job.relies_on(worker)
      }
    }
  }
}

// ## What replanning leaves alone

pub spec fn State.has_same_plan(self, was: State) -> Bool {
  identical(self, State { ..was, nights: @nights, flights: @flights })
}

// What every way of taking nights from a job may change: the jobs, and the lists that follow from
// them.
pub spec fn State.differs_only_in_work(self, was: State) -> Bool {
  identical(self, State { ..was, jobs: @jobs, nights: @nights, flights: @flights })
}

pub spec fn State.has_same_night(self, was: State, day: Day) -> Bool {
  identical(@nights.row(day), was.nights.row(day))
}
