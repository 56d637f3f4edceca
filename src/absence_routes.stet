// The routes for reporting that a worker can't be aboard, which is how a job loses someone.
import error
import json { Json }
import time { Date }
import server/http { Created, Reply, Request, Response, SignedIn }
import server/verbs { Verbs }
import ./access
import ./calendar { Day, Span, date_of }
import ./job { Job }
import ./people { Absence }
import ./release { Release }
import ./schedule
import ./site { Code }
import ./state { database, State, have_same_crews, other_nights_stay_safe }

pub fn add_routes(edit router: http.Router<Text>) {
  router.read("GET /workers/:badge/absences", list_absences)
  router.write("POST /workers/:badge/absences", report_absence)
  router.write("DELETE /workers/:badge/absences/:id", remove_absence)
}

data AbsenceView is Json { id: Text, from: Date, until: Date }
data AbsencesView is Json { absences: List<AbsenceView> }

fn list_absences(_: SignedIn<Text>, request: Request, badge: Code) -> AbsencesView {
  database.read(request, state => {
    _ = error.found(state.workers.get(badge))
    absences = state.absences.all().under(badge).map(row => AbsenceView {
      id: row.key().1,
      from: date_of(row.value().nights.first),
      until: date_of(row.value().nights.end),
    })

    AbsencesView { absences }
  })
}

// The worker can be aboard again on the night of `until`.
data NewAbsence is Json { from: Date, until: Date, replacement: Code? = none }
data Reported is Json { id: Text, deferred: List<Release> }

fn report_absence(
  caller: SignedIn<Text>,
  request: Request,
  badge: Code,
  new: NewAbsence,
) -> Response {
  database.write(request, caller, (state, tx) => {
    access.require_department(state, tx, error.found(state.workers.get(badge)).department)
    if state.absences.count_under(badge) >= 1_000 {
      fail error.conflict("The limit is 1,000 absences a worker.")
    }

    if new.replacement is some(other) { state.require_worker(other) }
    away = calendar.span_ahead(new.from, new.until, calendar.day_of(tx.now))
    id = tx.new_id()
    state.absences.insert((badge, id), Absence { nights: away })
    deferred = take_off_jobs(edit state, tx.now, badge, away, new.replacement)
    Created(Reported { id, deferred }).respond()
  })
}

// Returns the jobs that it defers.
fn take_off_jobs(
  edit state: State,
  now: Moment,
  badge: Str,
  away: Span,
  replacement: Code?,
) -> List<Release> {
  claim if succeeds {
    identical(state, State {
      ..old state,
      jobs: state.jobs,
      nights: state.nights,
      flights: state.flights,
    })
  }

  claim if succeeds {
    schedule.keeps_nights_safe(state, old state, calendar.day_of(now), away)
  }

  var affected = away, deferred = List<(Text, Job)>()
  for (id, booked) in state.jobs_during(away) {
    invariant identical(state, State { ..old state, jobs: state.jobs })
    invariant every day: Day {
      if away.has(day) { affected.has(day) }
    }

    invariant every day: Day {
      affected.has(day) or have_same_crews(state.jobs, (old state).jobs, day)
    }

    missed = booked.nights_of(badge, away)
    if missed.is_empty() { continue }

    var job = copy booked
    if replacement is some(other) {
      for nights in missed { state.require_available(other, nights) }
      if job.depends_on_both(badge, other, away) {
        fail error.conflict(
          "the replacement is already essential to that job",
          code: "already_essential",
        )
      }

      job.hand_over(badge, other, away)
    } else {
      job.lose(badge, away, calendar.day_of(now))
    }

    if job.stop != booked.stop {
      affected = affected.joined(job.nights)
      deferred.push((id, booked))
    }

    state.jobs.put(id, job)
  }

  proof other_nights_stay_safe(state, old state, affected)
  schedule.replan(edit state, now, affected)
  deferred.map(((id, booked)) => release.describe(state, id, booked))
}

// This lets the worker be booked again. It doesn't put them back on any job.
fn remove_absence(caller: SignedIn<Text>, request: Request, badge: Code, id: Str) -> Response {
  database.write(request, caller, (state, tx) => {
    access.require_department(state, tx, error.found(state.workers.get(badge)).department)
    if not state.absences.has((badge, id)) { fail error.not_found() }
    state.absences.remove((badge, id))
    http.empty(204)
  })
}
