// Makes random changes of every kind through the server's routes, and checks what must hold
// whatever has happened.
import json
import random { Rng }
import server/scenarios { Reply, TestClient, wait }
import ./bodies { grounding_json, march, outage_json }
import ./draws { accept_proposal, badges, pick, some_booking, some_dates }
import ./job
import ./scenes {
  flights, outcome, request_absence, set_cabin, set_duty, set_flight, take_off, with_platform,
}

fn any_outage(edit rng: Rng, manager: TestClient, from: Int, until: Int) -> Reply {
  (name, usable) = (pick(edit rng, ["a", "c", "east", "west"]), rng.below(3))
  kind = if name.size == 1 { "cabin" } else { "station" }
  accept_proposal(
    manager,
    "/outages",
    defer => outage_json(kind, name, from, until, usable, defer),
  ).1
}

// Whatever the answer, no other job changes, and nor does any day before `from`.
fn take_anyone_off(edit rng: Rng, manager: TestClient, from: Int) -> Reply {
  jobs = manager.get("/jobs")
  if jobs.int_at("items.size") == 0 { return jobs }
  job = "items.{rng.below(jobs.int_at("items.size"))}"
  badge = jobs.text_at("{job}.team.{rng.below(jobs.int_at("{job}.team.size"))}.worker")
  id = jobs.text_at("{job}.id")

  untouched = all_but(manager, id, from)
  reply = take_off(manager, id, badge, from)
  expect all_but(manager, id, from) == untouched
  reply
}

// All that's shown of the other jobs, and of the days before `from`.
fn all_but(manager: TestClient, id: Str, from: Int) -> List<Text> {
  var shown = List<Text>()
  for status in job.Status.all {
    page = manager.get("/jobs?status={status.name}&limit=100")
    for n in 0..page.int_at("items.size") {
      if page.text_at("items.{n}.id") != id { shown.push(page.json_at("items.{n}")) }
    }
  }

  for day in 1..from {
    for list in ["nights", "flights"] { shown.push(manager.get("/{list}/{march(day)}").body) }
  }

  shown
}

fn any_change(edit rng: Rng, manager: TestClient, today: Int) -> Reply {
  (from, until) = some_dates(edit rng, today)
  (badge, other) = (pick(edit rng, badges), pick(edit rng, badges))
  (flight, hour) =
    (pick(edit rng, ["noon", "early", "late"]), pick(edit rng, ["07:00", "12:00", "18:00"]))
  match rng.below(17) {
    0..=3 => {
      job = some_booking(edit rng, today, is_urgent: false)
      manager.post("/jobs", job.body())
    }
    4 | 5 => {
      job = some_booking(edit rng, today, is_urgent: true)
      accept_proposal(manager, "/jobs", defer => job.body(defer)).1
    }
    6 => any_outage(edit rng, manager, from, until)
    7 => request_absence(manager, badge, from, until)
    8 => request_absence(manager, badge, from, until, other)
    9 | 10 => set_flight(manager, from, flight, hour, 1 + rng.below(3))
    11 => {
      third = pick(edit rng, ["ann", "bo"])  // so that nobody need hold both duties
      set_duty(manager, pick(edit rng, ["medic", "coxswain"]), "{badge} {other} {third}")
    }
    12 => {
      (beds, station) = (1 + rng.below(3), pick(edit rng, ["east", "west"]))
      set_cabin(manager, pick(edit rng, ["a", "b", "c"]), beds, station)
    }
    13 => manager.put(
      "/workers/{badge}",
      json.object().put("name", other).put("department", "deck").finish(),
    )
    14 | 15 => take_anyone_off(edit rng, manager, from)
    else => {
      jobs = manager.get("/jobs")
      if jobs.int_at("items.size") == 0 { return jobs }
      id = jobs.text_at("items.{rng.below(jobs.int_at("items.size"))}.id")
      manager.post("/jobs/{id}/cancel?from={march(from)}", "")
    }
  }
}

// It's most often for today or soon after, when flights may have left.
fn any_weather(edit rng: Rng, manager: TestClient, today: Int) -> Reply {
  list = manager.get("/groundings")
  count = list.int_at("groundings.size")
  if rng.below(3) < count {
    return manager.delete("/groundings/{list.text_at("groundings.{rng.below(count)}.id")}")
  }

  from = today + rng.below(1 + rng.below(4))
  body = grounding_json(from, from + 1 + rng.below(2))
  (asked, sent) = (manager.post("/groundings/proposal", body), manager.post("/groundings", body))
  if sent.status() == 201 {
    expect sent.body == "\{\"id\":{sent.json_at("id")},{asked.body[1..]}"
  } else {
    expect sent.body == asked.body
  }

  sent
}

// A change that the audit has to stop gets a 500, so this fails if the scheduler ever breaks a
// rule.
fn make_any_changes(seed: u32, has_fog: Bool) {
  with_platform(manager => {
    _ = manager.put("/stations/west", `{"places":2}`)
    _ = set_cabin(manager, "c", 3, "west")
    var rng = random.new(seed), past = Map<Text, Text>()
    for step in 0..100 {
      today = 1 + (9 + step) / 24
      expect any_change(edit rng, manager, today).status() is 200 | 201 | 409
      if has_fog and rng.below(4) == 0 {
        expect any_weather(edit rng, manager, today).status() is 201 | 204 | 409
      }

      // All that's shown of a day stays the same once it has passed.
      for list in ["nights", "flights"] {
        path = "/{list}/{march(max(today - 1 - step % 2, 1))}"
        shown = manager.get(path).body
        expect today == 1 or past.get_or_insert(path, shown) == shown
      }

      wait(1h)
    }
  })
}

test "no mix of small flights, outages, duties and passing hours breaks a rule" (seed: u32)
    with scenarios {
  set_time_limit(5m)
  make_any_changes(seed, has_fog: false)
}

test "no mix of groundings and liftings with every other kind of change breaks a rule" (seed: u32)
    with scenarios {
  set_time_limit(5m)
  make_any_changes(seed, has_fog: true)
}

fn all_lists(manager: TestClient) -> List<Text> {
  List.filled_by(10, n => manager.get("/nights/{march(n + 1)}").body + flights(manager, n + 1))
}

test "whatever has happened, saving a flight again or a minute later changes no list" (seed: u32)
    with scenarios {
  set_time_limit(5m)
  with_platform(manager => {
    _ = manager.put("/stations/west", `{"places":2}`)
    _ = set_cabin(manager, "c", 3, "west")
    var rng = random.new(seed)
    for date in 1..=10 {
      _ = set_flight(manager, date, "noon", "12:00", 1 + rng.below(2))
      _ = set_flight(manager, date, "last", "20:00", 3)
    }

    for _ in 0..30 { _ = any_change(edit rng, manager, 1) }
    _ = any_weather(edit rng, manager, 1)
    wait(1h * rng.below(10))

    lists = all_lists(manager)
    for date in 1..=10 {
      for flight in json.parse(manager.get("/flights/{march(date)}").body).at("flights").items() {
        (name, hour) = (flight.at("name").text(), flight.at("time").text())
        reply = set_flight(manager, date, name, hour, flight.at("seats").int())
        expect reply.status() == 200 or (date == 1 and outcome(reply) == "409 flight_left")
      }

      expect set_flight(manager, date, "last", "20:01", 3).status() == 200
    }

    expect all_lists(manager) == lists
  })
}
