// Defers whole jobs to make room for something that matters more.
import error
import ./calendar { Day, Span }
import ./job { Job, Priority, Reason }
import ./release { Release }
import ./schedule
import ./state { State, have_same_crews, other_nights_stay_safe }

// What room is needed for. It's in the State already, but the nights haven't been replanned.
pub type Need = work(id: Text, priority: Priority, nights: Span) | outage(id: Text, nights: Span)

pub fn Need.nights(self) -> Span {
  match self {
    :work(_, _, nights) | :outage(_, nights) => nights
  }
}

fn Need.reason(self) -> Reason {
  match self {
    :work(id, _, _) => :bumped_by(id)
    :outage(id, _) => :outage(id)
  }
}

pub fn Need.may_defer(self, job: Job) -> Bool {
  // Just the jobs that run on one of the nights that are needed, and for work, at a lower priority.
  claim result
    == ((any night: Day { job.runs_on(night) and @nights().has(night) })
      and if self is :work(_, priority, _) { Int(job.priority) < Int(priority) })

  // The harm: urgent work never gives way to other work.
  claim if result and self is :work(_, _, _) { job.priority is not :urgent }

  spec first_shared = max(job.nights.first, @nights().first)
  prove if first_shared < min(job.end(), @nights().end) {
    job.runs_on(first_shared) and @nights().has(first_shared)
  }

  is_in_the_way = Span.of(job.nights.first, job.end())?.overlap(@nights()) is not none
  match self {
    :work(_, priority, _) => is_in_the_way and job.priority.rank < priority.rank
    :outage(_, _) => is_in_the_way  // No job matters more than a bed or a lifeboat place.
  }
}

// The job as it would be once deferred. A team that's already at work goes home on the day that
// the room is needed.
pub fn Need.deferred(self, job: Job, today: Day) -> Job {
  claim every night: Day {
    result.runs_on(night)
      == (job.runs_on(night) and night < @nights().first and job.nights.first <= today)
  }

  claim result == Job { ..job, stop: result.stop, rebooked_as: result.rebooked_as }
  claim result.rebooked_as == if result.has_lost_nights(job) { none } else { job.rebooked_as }
  claim result.accounts_for_loss(job, @reason())

  var stopped = copy job
  stopped.halt(@nights().first, today, @reason())
  stopped
}

// Defers just these jobs, and replans. It fails if that doesn't make enough room.
pub fn make_room(edit state: State, now: Moment, need: Need, ids: [Text]) -> List<Release> {
  claim if succeeds { state.differs_only_in_work(old state) }

  claim if succeeds {
    schedule.keeps_nights_safe(state, old state, calendar.day_of(now), need.nights())
  }

  // The jobs that were named are deferred, they're ones that may be, and no other is touched.
  claim if succeeds {
    every id: Text {
      if ids.has(id) {
        (old state).jobs.row(id) is some(job)
          and need.may_defer(job)
          and state.jobs.row(id) == some(need.deferred(job, calendar.day_of(now)))
      } else {
        state.jobs.row(id) == (old state).jobs.row(id)
      }
    }
  }

  today = calendar.day_of(now)
  jobs = jobs_to_defer(state, need, ids)
  var affected = need.nights()
  for done, (id, job) in jobs {
    invariant every day: Day {
      if need.nights().has(day) { affected.has(day) }
    }

    // This is why the other nights needn't be replanned.
    invariant every day: Day {
      affected.has(day) or have_same_crews(state.jobs, (old state).jobs, day)
    }

    invariant every (seen, booked) in jobs[..done] {
      state.jobs.row(seen) == some(need.deferred(booked, today))
    }

    stopped = need.deferred(job, today)
    affected = affected.joined(Span { first: stopped.end(), end: job.end() })
    state.jobs.put(id, stopped)
  }

  proof other_nights_stay_safe(state, old state, affected)
  schedule.replan(edit state, now, affected)
  jobs.map(((id, job)) => release.describe(state, id, job))
}

// Checks the ids that a manager sent.
fn jobs_to_defer(state: State, need: Need, ids: [Text]) -> List<(Text, Job)> {
  claim if succeeds {
    (every (id, job) in result {
      ids.has(id) and state.jobs.row(id) == some(job) and need.may_defer(job)
    })
      and every id in ids {
        any found in result { found.0 == id }
      }
  }

  var jobs = List<(Text, Job)>()
  for id in Set.of(ids) {
    job = state.jobs.get(id)
      else fail error.bad_request("there is no such job to defer", code: "unknown_job")
    if not need.may_defer(job) {
      fail error.conflict(
        "a job to defer must run on those nights, at a lower priority",
        code: "cannot_defer",
      )
    }

    jobs.push((id, job))
  }

  jobs
}
