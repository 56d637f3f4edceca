// Fits all of a worker's jobs to their absence. Each is handed over to a replacement, goes on
// without them, or is deferred.
import error
import ./calendar { Day, Span }
import ./job { Job }
import ./release { Release }
import ./schedule
import ./site { Code }
import ./state {
  Absences, State, has_essentials, have_same_crews, is_absent, other_nights_stay_safe,
}

// The absence is in the State already, but the nights haven't been replanned. Returns the jobs that
// it defers.
pub fn work_around(
  edit state: State,
  now: Moment,
  badge: Str,
  away: Span,
  replacement: Code?,
) -> List<Release> {
  proved require every day: Day {
    if away.has(day) { is_absent(state.absences, day, badge) }
  }

  claim if succeeds { state.differs_only_in_work(old state) }

  claim if succeeds {
    schedule.keeps_nights_safe(state, old state, calendar.day_of(now), away)
  }

  claim if succeeds { state.keeps_essentials(old state) }
  claim if succeeds {
    every id: Text {
      if state.jobs.row(id) is some(job) {
        (old state).jobs.row(id) is some(booked)
          and is_off(job, badge, away)
          and adds_nobody_absent(job, booked, state.absences)
      }
    }
  }

  var affected = away, deferred = List<(Text, Job)>()
  during = state.jobs_during(away)
  for done, (id, booked) in during {
    invariant every day: Day {
      if away.has(day) { affected.has(day) }
    }

    // This is why the other nights needn't be replanned.
    invariant every day: Day {
      affected.has(day) or have_same_crews(state.jobs, (old state).jobs, day)
    }

    invariant every any_id: Text {
      state.jobs.row(any_id) == (old state).jobs.row(any_id)
        or (state.jobs.row(any_id) is some(job)
          and (old state).jobs.row(any_id) is some(earlier)
          and is_off(job, badge, away)
          and adds_nobody_absent(job, earlier, state.absences)
          and job.end() <= earlier.end()
          and has_essentials(job, earlier, state.absences))
    }

    invariant every (seen, _) in during[..done] {
      state.jobs.row(seen) is some(job) and is_off(job, badge, away)
    }

    if booked.nights_of(badge, away).is_empty() { continue }
    job = without_worker(state, booked, badge, away, replacement, calendar.day_of(now))
    if job.stop != booked.stop {
      affected = affected.joined(job.nights)
      deferred.push((id, booked))
    }

    state.jobs.put(id, job)
  }

  proof other_nights_stay_safe(state, old state, affected)
  schedule.replan(edit state, now, affected)
  deferred.map(((id, booked)) => release.describe(state, id, booked))
}

// The job as it is once the worker has been replaced or lost.
fn without_worker(
  state: State,
  booked: Job,
  badge: Str,
  away: Span,
  replacement: Code?,
  today: Day,
) -> Job {
  proved require every day: Day {
    if away.has(day) { is_absent(state.absences, day, badge) }
  }

  claim if succeeds {
    is_off(result, badge, away) and adds_nobody_absent(result, booked, state.absences)
  }

  claim if succeeds {
    has_essentials(result, booked, state.absences) and result.nights == booked.nights
  }

  claim if succeeds { result.end() <= booked.end() }
  claim every day: Day {
    if succeeds and result.stop == booked.stop and not away.has(day) {
      result.has_same_crew(booked, day)
    }
  }

  var job = copy booked
  other = replacement else {
    job.lose(badge, away, today)
    return job
  }

  for nights in booked.nights_of(badge, away) { state.require_available(other, nights) }
  if job.depends_on_both(badge, other, away) {
    fail error.conflict(
      "the replacement is already essential to that job",
      code: "already_essential",
    )
  }

  job.hand_over(badge, other, away)
  job
}

spec fn is_off(job: Job, badge: Str, away: Span) -> Bool {
  every day: Day {
    if away.has(day) { not job.needs(badge, day) }
  }
}

spec fn adds_nobody_absent(job: Job, earlier: Job, absences: Absences) -> Bool {
  every place in job.team {
    every day: Day {
      if job.runs_on(day) and place.nights.has(day) and is_absent(absences, day, place.worker) {
        earlier.needs(place.worker, day)
      }
    }
  }
}
