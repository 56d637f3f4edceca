// The routes for grounding the flights in bad weather.
import error
import format
import json { Json }
import time { Date }
import server/http { Created, Reply, Request, Response, SignedIn, Staff }
import server/verbs { Verbs }
import ./calendar { Day, Span, date_of }
import ./grounding { Effects }
import ./proposal
import ./schedule
import ./state { database, other_days_keep_weather }
import ./weather { most_days }

pub fn add_routes(edit router: http.Router<Text>) {
  router.read("GET /groundings", list_groundings)
  router.with(
    proposal.route_options,
    group => group.read("POST /groundings/proposal", propose_grounding),
  )
  router.write("POST /groundings", add_grounding)
  router.write("DELETE /groundings/:id", lift_grounding)
}

data GroundingView is Json { id: Text, from: Date, until: Date }
data GroundingsView is Json { groundings: List<GroundingView> }

// Earliest first. It leaves out those that are over.
fn list_groundings(_: SignedIn<Text>, request: Request) -> GroundingsView {
  today = calendar.day_of(Clock.now())
  database.read(request, state => {
    views = state.groundings_from(today).map(((id, it)) => GroundingView {
      id,
      from: date_of(it.days.first),
      until: date_of(it.days.end),
    })

    GroundingsView { groundings: views.sorted_by(view => view.from) }
  })
}

data NewGrounding is Json { from: Date, until: Date }

fn NewGrounding.checked(self, today: Day) -> Span {
  days = calendar.span_ahead(@from, @until, today)
  error.check(
    days.end - days.first <= most_days,
    "a grounding lasts at most {most_days} days",
    code: "bad_dates",
  )
  days
}

fn propose_grounding(_: Staff<Text>, request: Request, new: NewGrounding) -> Effects {
  now = Clock.now()
  days = new.checked(calendar.day_of(now))
  database.read(request, state => {
    var wished = copy state

    // allow(lost-edit): a proposal is a dry run
    grounding.ground(edit wished, now, "proposed", days)
  })
}

data Added is Json { id: Text, effects: format.Flat<Effects> }

fn add_grounding(manager: Staff<Text>, request: Request, new: NewGrounding) -> Response {
  database.write(request, manager, (state, tx) => {
    days = new.checked(calendar.day_of(tx.now))
    id = tx.new_id()
    effects = grounding.ground(edit state, tx.now, id, days)
    Created(Added { id, effects: format.Flat(effects) }).respond()
  })
}

// The jobs stay as they are, so nobody regains a night.
fn lift_grounding(manager: Staff<Text>, request: Request, id: Str) -> Response {
  database.write(request, manager, (state, tx) => {
    days = error.found(state.groundings.get(id)).days
    spec was = state
    state.groundings.remove(id)
    proof other_days_keep_weather(state, was, days)
    schedule.replan(edit state, tx.now, days)
    http.empty(204)
  })
}
