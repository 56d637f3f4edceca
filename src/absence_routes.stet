// The routes for reporting that a worker can't be aboard.
import error
import json { Json }
import time { Date }
import server/http { Created, Reply, Request, Response, SignedIn }
import server/verbs { Verbs }
import ./absence
import ./access
import ./calendar { Span, date_of }
import ./people { Absence }
import ./release { Release }
import ./schedule
import ./site { Code }
import ./state { database }

pub fn add_routes(edit router: http.Router<Text>) {
  router.read("GET /workers/:badge/absences", list_absences)
  router.write("POST /workers/:badge/absences", report_absence)
  router.write("DELETE /workers/:badge/absences/:id", remove_absence)
}

data AbsenceView is Json { id: Text, from: Date, until: Date }
data AbsencesView is Json { absences: List<AbsenceView> }

fn list_absences(_: SignedIn<Text>, request: Request, badge: Code) -> AbsencesView {
  database.read(request, state => {
    _ = error.found(state.workers.get(badge))
    absences = state.absences.all().under(badge).map(row => AbsenceView {
      id: row.key().1,
      from: date_of(row.value().nights.first),
      until: date_of(row.value().nights.end),
    })

    AbsencesView { absences }
  })
}

// The worker can be aboard again on the night of `until`.
data NewAbsence is Json { from: Date, until: Date, replacement: Code? = none }
data Reported is Json { id: Text, deferred: List<Release> }

fn report_absence(
  caller: SignedIn<Text>,
  request: Request,
  badge: Code,
  new: NewAbsence,
) -> Response {
  database.write(request, caller, (state, tx) => {
    access.require_department(state, tx, error.found(state.workers.get(badge)).department)
    if state.absences.count_under(badge) >= 1_000 {
      fail error.conflict("The limit is 1,000 absences a worker.")
    }

    if new.replacement is some(other) { state.require_worker(other) }
    away = calendar.span_ahead(new.from, new.until, calendar.day_of(tx.now))
    id = tx.new_id()
    state.absences.insert((badge, id), Absence { nights: away })
    deferred = absence.work_around(edit state, tx.now, badge, away, new.replacement)
    Created(Reported { id, deferred }).respond()
  })
}

// This lets the worker be booked again. It doesn't put them back on any job.
fn remove_absence(caller: SignedIn<Text>, request: Request, badge: Code, id: Str) -> Response {
  database.write(request, caller, (state, tx) => {
    access.require_department(state, tx, error.found(state.workers.get(badge)).department)
    away = error.found(state.absences.get((badge, id))).nights
    state.absences.remove((badge, id))

    // If they're stranded, they can be named for a duty again.
    for day in max(away.first, calendar.day_of(tx.now))..away.end {
      if not state.night(day).stranded.has(badge) { continue }
      schedule.replan(edit state, tx.now, Span { first: day, end: away.end })
      break
    }

    http.empty(204)
  })
}
