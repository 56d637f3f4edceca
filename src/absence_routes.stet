// The routes for reporting that a worker can't be aboard, which is how a job loses someone.
import error
import json { Json }
import time { Date }
import server/http { Created, Reply, Request, Response, SignedIn }
import server/verbs { Verbs }
import ./access
import ./calendar { Day, Span, date_of }
import ./job { Job }
import ./people { Absence }
import ./release { Release }
import ./schedule
import ./site { Code }
import ./state {
  database, Absences, State, has_essentials, have_same_crews, is_absent, other_nights_stay_safe,
}

pub fn add_routes(edit router: http.Router<Text>) {
  router.read("GET /workers/:badge/absences", list_absences)
  router.write("POST /workers/:badge/absences", report_absence)
  router.write("DELETE /workers/:badge/absences/:id", remove_absence)
}

data AbsenceView is Json { id: Text, from: Date, until: Date }
data AbsencesView is Json { absences: List<AbsenceView> }

fn list_absences(_: SignedIn<Text>, request: Request, badge: Code) -> AbsencesView {
  database.read(request, state => {
    _ = error.found(state.workers.get(badge))
    absences = state.absences.all().under(badge).map(row => AbsenceView {
      id: row.key().1,
      from: date_of(row.value().nights.first),
      until: date_of(row.value().nights.end),
    })

    AbsencesView { absences }
  })
}

// The worker can be aboard again on the night of `until`.
data NewAbsence is Json { from: Date, until: Date, replacement: Code? = none }
data Reported is Json { id: Text, deferred: List<Release> }

fn report_absence(
  caller: SignedIn<Text>,
  request: Request,
  badge: Code,
  new: NewAbsence,
) -> Response {
  database.write(request, caller, (state, tx) => {
    access.require_department(state, tx, error.found(state.workers.get(badge)).department)
    if state.absences.count_under(badge) >= 1_000 {
      fail error.conflict("The limit is 1,000 absences a worker.")
    }

    if new.replacement is some(other) { state.require_worker(other) }
    away = calendar.span_ahead(new.from, new.until, calendar.day_of(tx.now))
    id = tx.new_id()
    state.absences.insert((badge, id), Absence { nights: away })
    deferred = take_off_jobs(edit state, tx.now, badge, away, new.replacement)
    Created(Reported { id, deferred }).respond()
  })
}

// Returns the jobs that it defers.
fn take_off_jobs(
  edit state: State,
  now: Moment,
  badge: Str,
  away: Span,
  replacement: Code?,
) -> List<Release> {
  proved require every day: Day {
    if away.has(day) { is_absent(state.absences, day, badge) }
  }

  claim if succeeds {
    identical(state, State {
      ..old state,
      jobs: state.jobs,
      nights: state.nights,
      flights: state.flights,
    })
  }

  claim if succeeds {
    schedule.keeps_nights_safe(state, old state, calendar.day_of(now), away)
  }

  claim if succeeds { state.keeps_essentials(old state) }
  claim if succeeds {
    every id: Text {
      if state.jobs.row(id) is some(job) {
        (old state).jobs.row(id) is some(booked)
          and is_off(job, badge, away)
          and adds_nobody_absent(job, booked, state.absences)
      }
    }
  }

  var affected = away, deferred = List<(Text, Job)>()
  during = state.jobs_during(away)
  for done, (id, booked) in during {
    invariant every day: Day {
      if away.has(day) { affected.has(day) }
    }

    // This is why the other nights needn't be replanned.
    invariant every day: Day {
      affected.has(day) or have_same_crews(state.jobs, (old state).jobs, day)
    }

    invariant every any_id: Text {
      state.jobs.row(any_id) == (old state).jobs.row(any_id)
        or (state.jobs.row(any_id) is some(job)
          and (old state).jobs.row(any_id) is some(earlier)
          and is_off(job, badge, away)
          and adds_nobody_absent(job, earlier, state.absences)
          and job.end() <= earlier.end()
          and has_essentials(job, earlier, state.absences))
    }

    invariant every (seen, _) in during[..done] {
      state.jobs.row(seen) is some(job) and is_off(job, badge, away)
    }

    if booked.nights_of(badge, away).is_empty() { continue }
    job = without_worker(state, booked, badge, away, replacement, calendar.day_of(now))
    if job.stop != booked.stop {
      affected = affected.joined(job.nights)
      deferred.push((id, booked))
    }

    state.jobs.put(id, job)
  }

  proof other_nights_stay_safe(state, old state, affected)
  schedule.replan(edit state, now, affected)
  deferred.map(((id, booked)) => release.describe(state, id, booked))
}

// The job as it is once the worker has been replaced or lost.
fn without_worker(
  state: State,
  booked: Job,
  badge: Str,
  away: Span,
  replacement: Code?,
  today: Day,
) -> Job {
  proved require every day: Day {
    if away.has(day) { is_absent(state.absences, day, badge) }
  }

  claim if succeeds {
    is_off(result, badge, away) and adds_nobody_absent(result, booked, state.absences)
  }

  claim if succeeds {
    has_essentials(result, booked, state.absences) and result.nights == booked.nights
  }

  claim if succeeds { result.end() <= booked.end() }
  claim every day: Day {
    if succeeds and result.stop == booked.stop and not away.has(day) {
      result.has_same_crew(booked, day)
    }
  }

  var job = copy booked
  other = replacement else {
    job.lose(badge, away, today)
    return job
  }

  for nights in booked.nights_of(badge, away) { state.require_available(other, nights) }
  if job.depends_on_both(badge, other, away) {
    fail error.conflict(
      "the replacement is already essential to that job",
      code: "already_essential",
    )
  }

  job.hand_over(badge, other, away)
  job
}

spec fn is_off(job: Job, badge: Str, away: Span) -> Bool {
  every day: Day {
    if away.has(day) { not job.needs(badge, day) }
  }
}

spec fn adds_nobody_absent(job: Job, earlier: Job, absences: Absences) -> Bool {
  every place in job.team {
    every day: Day {
      if job.runs_on(day) and place.nights.has(day) and is_absent(absences, day, place.worker) {
        earlier.needs(place.worker, day)
      }
    }
  }
}

// This lets the worker be booked again. It doesn't put them back on any job.
fn remove_absence(caller: SignedIn<Text>, request: Request, badge: Code, id: Str) -> Response {
  database.write(request, caller, (state, tx) => {
    access.require_department(state, tx, error.found(state.workers.get(badge)).department)
    away = error.found(state.absences.get((badge, id))).nights
    state.absences.remove((badge, id))

    // If they're stranded, they can be named for a duty again.
    for day in max(away.first, calendar.day_of(tx.now))..away.end {
      if not state.night(day).stranded.has(badge) { continue }
      schedule.replan(edit state, tx.now, Span { first: day, end: away.end })
      break
    }

    http.empty(204)
  })
}
