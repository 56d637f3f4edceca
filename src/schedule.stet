// Keeps the nightly lists and the passenger lists in step with the jobs and the platform. A route
// edits those, and then calls `replan` in the same change, which is refused as a whole if the plan
// wouldn't work.
//
// It goes a night at a time. crew.stet says who is aboard, berthing.stet gives them their cabins,
// and loading.stet puts those who come or go on that day's flights. If that meets trouble,
// holder_search.stet looks for other holders to keep, and it starts again with those.
import ./berthing
import ./cabins { Shift }
import ./calendar { Day, Span }
import ./crew { Crew, is_only_holder }
import ./holder_search
import ./job { Job }
import ./loading
import ./night { Night }
import ./outlook { Outlook }
import ./roster
import ./state {
  Jobs, State, has_right_people, fills_duties, is_grounded, is_last_holder, is_wanted,
}

// `nights` are those on which the people or the room for them may have changed. Any grounded
// nights that follow on from them are replanned too.
pub fn replan(edit state: State, now: Moment, nights: Span) {
  claim if succeeds { state.has_same_plan(old state) }
  claim if succeeds {
    keeps_nights_safe(state, old state, calendar.day_of(now), nights)
  }

  claim if succeeds {
    every day: Day { day >= nights.first or state.has_same_night(old state, day) }
  }

  planning = Planning.new(state, now, nights)
  unsettled = copy state
  planning.settle(edit state) catch trouble {
    favored = holder_search.better_holders(planning.outlook, unsettled, planning.jobs, trouble.day)
      else fail trouble.error()
    state = unsettled
    second_try = Planning { ..planning, favored }
    second_try.settle(edit state) catch other { fail other.error() }
  }
}

// Those nights are safe, any other to come is as safe as it was, and the past is untouched. The
// same goes for nobody coming or going on a grounded day after today.
pub spec fn keeps_nights_safe(state: State, was: State, today: Day, nights: Span) -> Bool {
  every day: Day {
    if day < today {
      state.has_same_night(was, day)
    } else {
      (if nights.has(day) or was.is_safe(day) { state.is_safe(day) })
        and (if day > today and (nights.has(day) or was.keeps_still(day)) {
          state.keeps_still(day)
        })
    }
  }
}

// For a change to the platform itself.
pub fn replan_all(edit state: State, now: Moment) {
  replan(edit state, now, state.booked_nights(calendar.day_of(now)))
}

// `jobs` are those that run on the outlook's nights, or on the night to either side.
type Planning {
  outlook: Outlook,
  jobs: List<Job>,
  favored: Set<Text> = Set(),  // If they're idle, they're kept for a duty ahead of other holders.
}

spec fn Planning.describes(self, state: State) -> Bool {
  @outlook.describes(state)
    and every day in @outlook.first..@outlook.end { lists_jobs(@jobs, state.jobs, day) }
}

spec fn lists_jobs(jobs: [Job], stored: Jobs, day: Day) -> Bool {
  every worker: Text {
    every sleeps: Shift {
      roster.is_wanted(jobs, worker, sleeps, day) == is_wanted(stored, day, worker, sleeps)
    }
  }
}

fn Planning.new(state: State, now: Moment, nights: Span) -> Planning {
  claim result.describes(state) and result.outlook.today == calendar.day_of(now)
  claim result.outlook.first == max(nights.first, result.outlook.today)
  claim result.outlook.end >= nights.end

  outlook = Outlook.new(state, now, nights)
  rows = state.jobs_during(Span { first: nights.first - 1, end: outlook.end + 1 })
  Planning { outlook, jobs: rows.map(((_, job)) => job) }
}

// The nights to come before `end` have been replanned.
spec fn Planning.has_settled(self, state: State, was: State, end: Day) -> Bool {
  state.has_same_plan(was) and every day: Day {
    if day < @outlook.first {
      state.has_same_night(was, day)
    } else {
      if @outlook.first <= day < min(end, @outlook.end) or was.is_safe(day) { state.is_safe(day) }
    }
  }
}

// Nobody comes or goes on the grounded days before `end`, and the later nights have the same people
// as they had.
spec fn Planning.has_stranded(self, state: State, was: State, end: Day) -> Bool {
  every day: Day {
    if @outlook.first <= day < min(end, @outlook.end) {
      day == @outlook.today or state.keeps_still(day)
    } else {
      every worker: Text {
        state.berths_on(day).has(worker) == was.berths_on(day).has(worker)
      }
    }
  }
}

fn Planning.settle(self, edit state: State) {
  proved require @describes(state)
  claim if succeeds {
    @has_settled(state, old state, @outlook.end) and @has_stranded(state, old state, @outlook.end)
  }

  var last_night = state.night(@outlook.first - 1).people()
  for day in @outlook.first..@outlook.end + 1 {
    invariant @has_settled(state, old state, day)
    invariant @has_stranded(state, old state, day)

    if day < @outlook.end { _ = state.set_night(day, @night(state, day)) }
    tonight = state.night(day).people()
    state.set_flights(day, loading.flights(@outlook, state, day, last_night, tonight))
    last_night = tonight
  }

  berthing.carry_forward(@outlook, edit state)
}

fn Planning.night(self, state: State, day: Day) -> Night {
  proved require @describes(state) and @outlook.first <= day < @outlook.end
  claim if succeeds { state.allows(day, result.berths) }
  claim if succeeds and day > @outlook.today and is_grounded(state.groundings, day) {
    every worker: Text {
      result.berths.has(worker) == state.berths_on(day - 1).has(worker)
    }
  }

  working = roster.needed_for_jobs(@jobs, day)
  spec at_work = working
  crew = Crew.choose(@outlook, state, day, working, state.night(day - 1).shifts(), @favored)
  Crew { sleepers, on_duty, kept_for_duty, stranded, kept_if_lifted, .. } = take crew
  berths = berthing.assign(@outlook, state, day, sleepers)
  prove every worker: Text { berths.has(worker) == sleepers.has(worker) }
  prove every worker, sleeps in sleepers {
    berths.get(worker) is some(berth) and berth.sleeps == sleeps
  }

  prove every worker: Text {
    if is_only_holder(@outlook.duties, worker, sleepers) {
      is_last_holder(state.duties, berths, worker)
    }
  }

  prove lists_jobs(@jobs, state.jobs, day)
  prove every worker, sleeps in at_work {
    is_wanted(state.jobs, day, worker, sleeps) and berths.get(worker)?.sleeps == some(sleeps)
  }

  prove at_work.is_empty()
    or any worker, berth in berths { is_wanted(state.jobs, day, worker, berth.sleeps) }
  prove has_right_people(state.jobs, state.absences, state.duties, state.groundings, day, berths)
  prove fills_duties(state.duties, state.absences, state.groundings, day, berths)
  visitors = @visitors(state, day, sleepers)
  Night { berths, on_duty, kept_for_duty, stranded, kept_if_lifted, visitors }
}

// Those who have landed today, but aren't among tonight's sleepers.
fn Planning.visitors(self, state: State, day: Day, sleepers: Map<Text, Shift>) -> Map<Text, Shift> {
  if day != @outlook.today { return Map() }
  (last_night, tonight) = (state.night(day - 1), state.night(day))
  visitors = @outlook.landed.filter(it => not last_night.berths.has(it) and not sleepers.has(it))
  Map.of(visitors.keys(), worker => (copy worker, tonight.shift_of_arrival(worker)))
}
