// The routes for taking beds or lifeboat places out of use for a while.
import error
import json { Json }
import time { Date }
import server/http { Created, Reply, Request, Response, SignedIn, Staff }
import server/verbs { Verbs }
import ./bumping
import ./calendar { Day, date_of }
import ./proposal { Proposal }
import ./release { Release }
import ./schedule
import ./site { Code, Facility, Outage, Usable }
import ./state { database, State }

pub fn add_routes(edit router: http.Router<Text>) {
  router.read("GET /outages", list_outages)
  router.with(
    proposal.route_options,
    group => group.read("POST /outages/proposal", propose_for_outage),
  )
  router.with(proposal.accept_options, group => group.write("POST /outages", add_outage))
  router.write("DELETE /outages/:id", remove_outage)
}

data OutageView is Json {
  id: Text,
  kind: Facility,
  name: Text,
  usable: Int,
  from: Date,
  until: Date,
}

data OutagesView is Json { outages: List<OutageView> }

// Leaves out those that are over.
fn list_outages(_: SignedIn<Text>, request: Request) -> OutagesView {
  today = calendar.day_of(Clock.now())
  database.read(request, state => OutagesView {
    outages: state.outages_from(today).map(((id, outage)) => OutageView {
      id,
      kind: outage.kind,
      name: outage.name,
      usable: outage.usable,
      from: date_of(outage.nights.first),
      until: date_of(outage.nights.end),
    }),
  })
}

data NewOutage is Json {
  kind: Facility,
  name: Code,
  usable: Usable = 0,
  from: Date,
  until: Date,
  defer: List<Text> = [],  // the jobs that are to make room
}

fn NewOutage.checked(self, state: State, today: Day) -> Outage {
  match @kind {
    :cabin => error.check(state.cabins.has(@name), "there is no such cabin", code: "unknown_cabin")
    :station =>
      error.check(state.stations.has(@name), "there is no such station", code: "unknown_station")
  }

  if state.outages_from(today).size >= 1_000 {
    fail error.conflict("The limit is 1,000 outages to come.")
  }

  Outage {
    kind: @kind,
    name: @name,
    usable: @usable,
    nights: calendar.span_ahead(@from, @until, today),
  }
}

fn propose_for_outage(_: Staff<Text>, request: Request, new: NewOutage) -> Proposal {
  error.check(new.defer.is_empty(), "a proposal chooses the jobs to defer")
  now = Clock.now()
  database.read(request, state => {
    outage = new.checked(state, calendar.day_of(now))
    var wished = copy state

    // allow(lost-edit): a proposal is a dry run
    wished.outages.insert("proposed", outage)
    proposal.propose(wished, now, :outage("proposed", outage.nights))
  })
}

data Added is Json { id: Text, deferred: List<Release> }

fn add_outage(manager: Staff<Text>, request: Request, new: NewOutage) -> Response {
  database.write(request, manager, (state, tx) => {
    outage = new.checked(state, calendar.day_of(tx.now))
    id = tx.new_id()
    state.outages.insert(id, outage)
    deferred = bumping.make_room(edit state, tx.now, :outage(id, outage.nights), new.defer)
    Created(Added { id, deferred }).respond()
  })
}

// It replans so that those who were to move for the outage keep their cabins.
fn remove_outage(manager: Staff<Text>, request: Request, id: Str) -> Response {
  database.write(request, manager, (state, tx) => {
    outage = error.found(state.outages.get(id))
    state.outages.remove(id)
    schedule.replan(edit state, tx.now, outage.nights)
    http.empty(204)
  })
}
