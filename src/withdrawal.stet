// Withdraws work at the request of whoever is in charge of one job: all of it, or one worker's
// part.
import error
import ./calendar { Day, Span }
import ./job { Job }
import ./release { Release }
import ./schedule
import ./state { State, other_nights_stay_safe, stops_without }

// `from` is the day on which a team that's already aboard goes home.
pub fn cancel(edit state: State, now: Moment, id: Str, from: Day) -> Release {
  booked = error.found(state.jobs.get(id))
  if booked.stop is none and from >= booked.nights.end {
    fail error.conflict("the job is over by then", code: "job_over")
  }

  var job = copy booked
  job.halt(from, calendar.day_of(now), :canceled)
  state.jobs.put(id, job)
  proof other_nights_stay_safe(state, old state, job.nights)
  schedule.replan(edit state, now, job.nights)
  release.describe(state, id, booked)
}

// `from` is the first night that the worker is off the job. Returns the job as it then is.
pub fn take_off(edit state: State, now: Moment, id: Str, badge: Str, from: Day) -> Job {
  // No other job changes, and no absence is recorded.
  claim every other: Text {
    other == id or state.jobs.row(other) == (old state).jobs.row(other)
  }

  claim if succeeds { state.differs_only_in_work(old state) }

  // Nor does the list of any night before `from`.
  claim if succeeds {
    every day: Day { day >= from or state.has_same_night(old state, day) }
  }

  claim if succeeds {
    state.jobs.row(id) == some(result)
      and every day: Day { day < from or not result.needs(badge, day) }
  }

  claim if succeeds { state.keeps_essentials(old state) }

  booked = error.found(state.jobs.get(id))
  var job = copy booked
  rest = Span.of(max(from, job.nights.first), job.end()) else fail not_on_job()
  if job.nights_of(badge, rest).is_empty() { fail not_on_job() }
  job.take_off(badge, from, calendar.day_of(now))
  prove stops_without(job, booked)
  state.jobs.put(id, job)
  proof other_nights_stay_safe(state, old state, rest)
  schedule.replan(edit state, now, rest)
  job
}

fn not_on_job() -> error.Error {
  error.conflict("the worker has no night left on that job by then", code: "not_on_job")
}
