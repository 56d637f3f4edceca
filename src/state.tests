// These tests break the rules in `State.rules` on purpose. The routes never do, so nothing else
// would notice if a rule were weakened or removed.

import time
import server/members
import ./schedule

// Returns the name of the rule that refuses this edit by the deck department's planner.
fn broken_rule(make_edit: fn(edit State)) -> Text? {
  var before = State {}
  before.planners.put("dee", Planner { department: "deck" })
  before.workers.put("wes", Worker { name: "Wes", department: "wells" })
  before.jobs.put("well", Job {
    title: "Work",
    department: "wells",
    priority: :low,
    nights: Span.only(1),
    team: [],
  })

  before.jobs.put("shortened", Job {
    title: "Work",
    department: "wells",
    priority: :low,
    nights: Span { first: 0, end: 9 },
    team: [],
    stop: job.Stop { from: 5, reason: :canceled },
  })

  var after = copy before, tx = saved_state.fake_tx("dee", Moment.epoch())
  make_edit(edit after)
  saved_state.run_rules(before, after, edit tx)
  tx.broken_rule.map(e => "{e}")
}

test "only the manager sets up the platform" {
  rule = "only the manager sets up the platform"
  expect broken_rule(state => state.stations.put("east", Station { places: 9 })) == rule
  expect broken_rule(state => state.duties.put("medic", Duty { holders: ["wes"] })) == rule
  outage = Outage { kind: :cabin, name: "a", usable: 0, nights: Span.only(1) }
  expect broken_rule(state => state.outages.put("1", outage)) == rule
  expect broken_rule(state => state.groundings.put("1", Grounding { days: Span.only(1) })) == rule
  flight = Flight { time: time.time_of_day(Moment.epoch()), seats: 19 }
  expect broken_rule(state => state.flights.put((1, "am"), flight)) == rule
  expect broken_rule(state => state.planners.put("dee", Planner { department: "wells" })) == rule
  expect broken_rule(state => state.former_managers.put("max", Moment.epoch())) == rule
}

test "a planner changes only their department's workers" {
  rule = "a planner changes only their department's workers"
  (deckhand, driller) =
    (Worker { name: "A", department: "deck" }, Worker { name: "A", department: "wells" })
  expect broken_rule(state => state.workers.put("ann", deckhand)) is none
  expect broken_rule(state => state.workers.put("ann", driller)) == rule
  expect broken_rule(state => state.workers.put("wes", deckhand)) == rule
}

test "a planner reports only their department's absences" {
  absence = Absence { nights: Span.only(1) }
  expect broken_rule(state => state.absences.put(("wes", "1"), absence))
    == "a planner reports only their department's absences"
}

test "a planner requests only their department's routine jobs" {
  rule = "a planner requests only their department's routine jobs"
  job = Job {
    title: "Work",
    department: "deck",
    priority: :high,
    nights: Span { first: 1, end: 2 },
    team: [],
  }

  expect broken_rule(state => state.jobs.put("1", job)) is none
  expect broken_rule(state => state.jobs.put("1", Job { ..job, department: "wells" })) == rule
  expect broken_rule(state => state.jobs.put("1", Job { ..job, priority: :urgent })) == rule
}

test "jobs are kept, and a planner cancels only their department's" {
  rule = "jobs are kept, and a planner cancels only their department's"
  expect broken_rule(state => state.jobs.remove("well")) == rule
  id = each("well", "shortened")
  expect broken_rule(state => { _ = state.jobs.update(id, job => job.halt(1, 0, :canceled)) })
    == rule
}

test "only a manager cancels or rebooks urgent work" {
  urgent = Job {
    title: "Work",
    department: "deck",
    priority: :urgent,
    nights: Span { first: 0, end: 9 },
    team: [],
  }

  deferred = Job { ..urgent, stop: job.Stop { from: 5, reason: :lost_worker("wes") } }
  rebooked = Job { ..deferred, rebooked_as: "other" }
  canceled = Job { ..urgent, stop: job.Stop { from: 5, reason: :canceled } }
  cut_short = Job { ..urgent, stop: job.Stop { from: 2, reason: :lost_worker("wes") } }
  (was, now, is_for_managers) = each(
    (urgent, canceled, true),
    (deferred, canceled, true),
    (rebooked, Job { ..canceled, rebooked_as: "other" }, true),
    (canceled, Job { ..urgent, stop: job.Stop { from: 2, reason: :canceled } }, true),
    (deferred, rebooked, true),
    (rebooked, Job { ..deferred, rebooked_as: "a third" }, true),
    (urgent, Job { ..urgent, priority: :high }, true),
    (urgent, deferred, false),
    (rebooked, cut_short, false),
    (canceled, cut_short, false),
  )

  var before = State {}
  before.planners.put("dee", Planner { department: "deck" })
  before.jobs.put("leak", was)
  var after = copy before
  after.jobs.put("leak", now)

  role = each(0, access.manager_role)
  var tx = tx_with_role(role)
  saved_state.run_rules(before, after, edit tx)
  expect tx.broken_rule.map(e => "{e}")
    == if is_for_managers and role == 0 {
      some("only a manager cancels or rebooks urgent work")
    } else {
      none
    }
}

test "only those who may cancel a job take a worker off it, unless that's for an absence" {
  (department, priority, role) =
    (each("deck", "wells"), each(job.Priority.all), each(0, access.manager_role))
  nights = Span { first: -9, end: -1 }  // It's over, so there are no lists to keep in step.
  helper = job.Place { worker: "bo", sleeps: :day, is_essential: false, nights }
  var before = State {}
  before.planners.put("dee", Planner { department: "deck" })
  before.workers.put("bo", Worker { name: "Bo", department: "deck" })
  before.jobs.put("1", Job { title: "Work", department, priority, nights, team: [helper] })

  var after = copy before
  _ = after.jobs.update("1", it => it.team.clear())
  is_absence = each(true, false)
  if is_absence { after.absences.put(("bo", "1"), Absence { nights }) }

  var tx = tx_with_role(role)
  saved_state.run_rules(before, after, edit tx)
  expect tx.broken_rule.map(e => "{e}")
    == if role == 0 and not is_absence and (department == "wells" or priority is :urgent) {
      some("only those who may cancel a job take a worker off it")
    } else {
      none
    }
}

// A change by dee, on a server whose only manager is max.
fn tx_with_role(role: Int) -> Tx {
  var tx = saved_state.fake_tx("dee", Moment.epoch(), role)
  added = members.add_account(edit tx, "max", members.no_password(), database)
  members.set_role(edit tx, added.id, access.manager_role, members.allowed_by_app(), database)
  tx
}

test "a manager always remains" {
  var tx = tx_with_role(access.manager_role)
  saved_state.run_rules(State {}, State {}, edit tx)
  expect tx.broken_rule is none

  id = tx.members.by_name("max")?.id else panic("it was just added")
  if each(true, false) {
    members.remove_account(edit tx, id, members.allowed_by_app(), database)
  } else {
    members.set_role(edit tx, id, 0, members.allowed_by_app(), database)
  }

  saved_state.run_rules(State {}, State {}, edit tx)
  expect tx.broken_rule.map(e => "{e}") == "a manager always remains"
}

test "the plan is audited" {
  expect broken_rule(state => state.nights.put(-1, Frozen.of(Night {})))
    == "a past night's list never changes"
}

// A job with this many places of this many nights each.
fn with_work(places: Size, nights: Int) -> State {
  span = Span { first: 1, end: 1 + nights }
  place = job.Place { worker: "wes", sleeps: :day, is_essential: false, nights: span }
  var state = State {}
  state.planners.put("dee", Planner { department: "deck" })
  state.stations.put("east", Station { places: 1 })
  state.cabins.put("a", Cabin { beds: 1, station: "east" })
  for day in [span.first, span.end] {
    state.flights.put((day, "am"), Flight { time: time.time_of_day(Moment.epoch()), seats: 1 })
  }

  team = List.filled(places, place)
  state.jobs.put("1", Job { title: "Work", department: "deck", priority: :low, nights: span, team })
  schedule.replan(edit state, Moment.epoch(), span)
  state
}

test "the limit on booked work refuses just a planner's change that adds work and ends over it" {
  set_time_limit(120s)
  (most, nights) = each((100_000, 1), (5_000, 600))
  states = [most - 1, most, most + 1, most + 2].map(size => (size, with_work(size, nights)))
  for (was, before) in states {
    for (size, after) in states {
      for role in [0, access.manager_role] {
        var tx = tx_with_role(role)
        saved_state.run_rules(before, after, edit tx)
        expect (tx.broken_rule is not none) == (role == 0 and size > most and size > was)
      }
    }
  }
}
