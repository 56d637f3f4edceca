// The routes for listing, requesting and canceling jobs, for proposing which to defer for urgent
// work, and for taking a worker off one.
import error
import json { Json }
import time { Date }
import url
import server/http { Created, Reply, Request, Response, SignedIn, Staff }
import server/saved_state { Tx }
import server/verbs { Verbs }
import ./access
import ./bumping
import ./cabins { Shift }
import ./calendar { Day, date_of }
import ./job { Job, Place, Priority, Status }
import ./paging { Page, PageSize }
import ./people { Name }
import ./proposal { Proposal }
import ./refusal
import ./release { Release }
import ./site { Code }
import ./state { database, State, is_available, other_nights_stay_safe }
import ./withdrawal

pub fn add_routes(edit router: http.Router<Text>) {
  router.read("GET /jobs", list_jobs)
  router.read("GET /jobs/:id", show_job)
  router.with(proposal.route_options, group => group.read("POST /jobs/proposal", propose_for_job))
  router.with(proposal.accept_options, group => group.write("POST /jobs", request_job))
  router.write("POST /jobs/:id/cancel", cancel_job)
  router.write("DELETE /jobs/:id/team/:badge", remove_from_team)
}

data PlaceView is Json { worker: Text, sleeps: Shift, essential: Bool, arrive: Date, depart: Date }

data JobView is Json {
  id: Text,
  title: Text,
  department: Text,
  priority: Priority,
  arrive: Date,
  depart: Date,
  team: List<PlaceView>,
  status: Status,
  stopped_from: Date?,
  lost_worker: Text?,
  bumped_by: Text?,
  outage: Text?,
  grounding: Text?,
  delayed_from: Date?,
  rebooked_as: Text?,
}

fn job_view(id: Str, job: Job) -> JobView {
  team = job.team.map(place => PlaceView {
    worker: place.worker,
    sleeps: place.sleeps,
    essential: place.is_essential,
    arrive: date_of(place.nights.first),
    depart: date_of(place.nights.end),
  })

  JobView {
    id,
    title: job.title,
    department: job.department,
    priority: job.priority,
    arrive: date_of(job.nights.first),
    depart: date_of(job.nights.end),
    team,
    status: job.status(),
    stopped_from: job.stop.map(stop => date_of(stop.from)),
    lost_worker: if job.stop?.reason is some(:lost_worker(badge)) { some(badge) } else { none },
    bumped_by: if job.stop?.reason is some(:bumped_by(other)) { some(other) } else { none },
    outage: if job.stop?.reason is some(:outage(cause)) { some(cause) } else { none },
    grounding: if job.stop?.reason is some(:grounding(fog)) { some(fog) } else { none },
    delayed_from: job.delayed_from.map(day => date_of(day)),
    rebooked_as: job.rebooked_as,
  }
}

data WantedJobs is http.Query {
  status: Status = :booked,
  department: Code? = none,
  cursor: Text = "",
  limit: PageSize = 50,
}

// Newest first.
fn list_jobs(_: SignedIn<Text>, request: Request, wanted: WantedJobs) -> Page<JobView> {
  database.read(request, state => {
    rows = state.jobs.all_with_key(it => it.status, wanted.status.name).reversed()
    page = rows.page(wanted.cursor, wanted.limit, (id, job) => {
      if wanted.department is some(department) and job.department != department { return none }
      job_view(id, job)
    })

    Page { items: page.items, next: page.next }
  })
}

fn show_job(_: SignedIn<Text>, id: Str) -> JobView {
  job_view(id, error.found(database.state().jobs.get(id)))
}

// Without dates of their own, a worker is there for the whole job.
data NewPlace is Json {
  worker: Code,
  sleeps: Shift,
  essential: Bool = true,
  arrive: Date? = none,
  depart: Date? = none,
}

type NewTeam = List<NewPlace> where 1 <= it.size <= 200, "must have 1 to 200 workers"

data NewJob is Json {
  title: Name,
  department: Code,
  priority: Priority = :normal,
  arrive: Date,
  depart: Date,
  team: NewTeam,
  replaces: Text? = none,  // a deferred job that this one rebooks
  defer: List<Text> = [],  // the jobs that are to make room for an urgent one
}

fn NewJob.checked(self, state: State, today: Day) -> Job {
  claim every day: Day {
    if succeeds { is_available(result, state.absences, day) }
  }

  error.check(
    @defer.is_empty() or @priority is :urgent,
    "only urgent work defers other jobs",
    code: "not_urgent",
  )
  nights = calendar.span_ahead(@arrive, @depart, today)
  var team = List<Place>()
  for new in @team {
    stay = calendar.span_ahead(new.arrive else @arrive, new.depart else @depart, today)
    error.check(
      nights.overlap(stay) == stay,
      "a worker's dates must be within the job's",
      code: "bad_dates",
    )
    is_repeat =
      team.any(place => place.worker == new.worker and place.nights.overlap(stay) is not none)
    error.check(not is_repeat, "a worker is in the team twice on one night", code: "bad_team")
    state.require_available(new.worker, stay)
    team.push(Place {
      worker: new.worker,
      sleeps: new.sleeps,
      is_essential: new.essential,
      nights: stay,
    })
  }

  error.check(
    team.any(place => place.is_essential),
    "a team needs an essential worker",
    code: "bad_team",
  )
  Job { title: @title, department: @department, priority: @priority, nights, team }
}

fn propose_for_job(_: Staff<Text>, request: Request, new: NewJob) -> Proposal {
  error.check(new.priority is :urgent, "only urgent work defers other jobs", code: "not_urgent")
  error.check(new.defer.is_empty(), "a proposal chooses the jobs to defer")
  now = Clock.now()
  database.read(request, state => {
    job = new.checked(state, calendar.day_of(now))
    if new.replaces is some(earlier) { _ = job_to_replace(state, earlier) }
    var wished = copy state

    // allow(lost-edit): a proposal is a dry run
    wished.jobs.insert("proposed", job)
    proposal.propose(wished, now, :work("proposed", job.priority, job.nights))
  })
}

data Booked is Json { id: Text, deferred: List<Release> }

fn request_job(caller: SignedIn<Text>, request: Request, new: NewJob) -> Response {
  database.write(request, caller, (state, tx) => {
    access.require_department(state, tx, new.department)
    if new.priority is :urgent or not new.defer.is_empty() { access.require_manager(tx) }

    // Naming urgent work is refused ahead of anything else that's wrong, such as its status.
    if new.replaces is some(earlier)
        and state.jobs.get(earlier) is some(named)
        and named.priority is :urgent {
      access.require_charge_of(state, tx, named)
    }

    job = new.checked(state, calendar.day_of(tx.now))
    id = tx.new_id()
    spec was = state
    state.jobs.insert(id, job)
    if new.replaces is some(earlier) { mark_rebooked(edit state, tx, earlier, id) }
    proof other_nights_stay_safe(state, was, job.nights)
    deferred = bumping.make_room(edit state, tx.now, :work(id, job.priority, job.nights), new.defer)
    Created(Booked { id, deferred }).respond()
  })
}

fn mark_rebooked(edit state: State, tx: Tx, earlier: Str, id: Str) {
  job = job_to_replace(state, earlier)
  access.require_department(state, tx, job.department)
  state.jobs.put(earlier, Job { ..job, rebooked_as: id })
}

fn job_to_replace(state: State, id: Str) -> Job {
  job = state.jobs.get(id)
    else fail error.bad_request("there is no such job to replace", code: "unknown_job")
  if job.status() is not :deferred {
    fail error.conflict("only a deferred job can be replaced", code: "not_deferred")
  }

  job
}

// The day from which a change applies.
data Start { from: Date? = none }
Start is http.Query { null_is_none = false }

fn Start.day(self, now: Moment) -> Day {
  today = calendar.day_of(now)
  if @from is some(date) { calendar.day_ahead(date, today) } else { today }
}

// Leaving `from` out means today, and what's lost by then can't be given back, so a date that's
// sent in any other way is refused.
fn refuse_stray_dates(request: Request, body: http.TextBody) {
  (_, query) = request.target().cut('?')
  for param in url.parse_query(query else "") {
    if param.name != "from" {
      fail refusal.explain(
        error.bad_request(code: "bad_request"),
        "the query has \"{param.name}\", but only `from` is allowed",
      )
    }
  }

  error.check(
    body.text.is_empty() or json.try_decode<Map<Text, json.RawJson>>(body.text)?.size == 0,
    "the body has to be empty or \{}, since `from` goes in the query",
  )
}

fn cancel_job(
  caller: SignedIn<Text>,
  request: Request,
  id: Str,
  start: Start,
  body: http.TextBody,
) -> Response {
  refuse_stray_dates(request, body)
  database.write(request, caller, (state, tx) => {
    access.require_charge_of(state, tx, error.found(state.jobs.get(id)))
    http.json_of(200, withdrawal.cancel(edit state, tx.now, id, start.day(tx.now)))
  })
}

fn remove_from_team(
  caller: SignedIn<Text>,
  request: Request,
  id: Str,
  badge: Str,
  start: Start,
  body: http.TextBody,
) -> Response {
  refuse_stray_dates(request, body)
  database.write(request, caller, (state, tx) => {
    access.require_charge_of(state, tx, error.found(state.jobs.get(id)))
    job = withdrawal.take_off(edit state, tx.now, id, badge, start.day(tx.now))
    http.json_of(200, job_view(id, job))
  })
}
