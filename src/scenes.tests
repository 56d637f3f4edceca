// Helpers for the tests that run the real server on a simulated network, disk and clock. Each scene
// starts on 2027-03-01, just after 09:00 UTC.
import json
import server/scenarios { Reply, TestClient, anonymous, as_user }
import ./bodies { absence_json, grounding_json, job_json, march }
import ./main

// Starts the server, and gives the scene a client that's logged in as its first manager.
pub fn with_server(scene: fn(TestClient)) {
  settings = ["MANAGER_NAME=manager", "MANAGER_PASSWORD=manager password"]
  scenarios.run(main.main, settings: settings, () => scene(log_in("manager")))
}

pub fn log_in(name: Str) -> TestClient {
  as_user(name)
    .with_login(anonymous().post("/login", "name={name}&password={name}+password", :form))
}

// Adds a planner who is named after their department, and logs them in.
pub fn new_planner(manager: TestClient, department: Str) -> TestClient {
  body = json.object()
    .put("name", department)
    .put("password", "{department} password")
    .put("department", department)
    .finish()
  expect manager.post("/planners", body).status() == 201
  log_in(department)
}

// Runs a scene on a platform with two double cabins, `a` and `b`, whose station `east` has four
// places. The deck department has the workers ann, bo, cy, di, ed and flo. A flight `noon` with
// four seats leaves on each of the first ten days of March.
pub fn with_platform(scene: fn(TestClient)) {
  with_server(manager => {
    expect manager.put("/stations/east", `{"places":4}`).status() == 200
    for cabin in ["a", "b"] { expect set_cabin(manager, cabin, 2, "east").status() == 200 }

    add_workers(manager, "ann bo cy di ed flo")
    for day in 1..=10 {
      expect set_flight(manager, day, "noon", "12:00", 4).status() == 200
    }

    scene(manager)
  })
}

// Runs a scene on a platform that's short of nothing but beds: it has one double cabin, 20 lifeboat
// places, and 19 seats on each of the first ten days of March. The deck department has the workers
// ann, bo and cy.
pub fn with_two_beds(scene: fn(TestClient)) {
  with_server(manager => {
    expect manager.put("/stations/east", `{"places":20}`).status() == 200
    expect set_cabin(manager, "a", 2, "east").status() == 200
    add_workers(manager, "ann bo cy")
    for day in 1..=10 {
      expect set_flight(manager, day, "noon", "12:00", 19).status() == 200
    }

    scene(manager)
  })
}

// Two double cabins, 20 lifeboat places, and 19 seats at noon on each of the first 12 days.
pub fn with_ample_seats(scene: fn(TestClient)) {
  with_platform(manager => {
    expect manager.put("/stations/east", `{"places":20}`).status() == 200
    for date in 1..=12 {
      expect set_flight(manager, date, "noon", "12:00", 19).status() == 200
    }

    scene(manager)
  })
}

// Registers workers in the deck department. Each one's name is their badge in capitals.
pub fn add_workers(client: TestClient, badges: Str) {
  for badge in badges.words() {
    worker = json.object().put("name", badge.upper_ascii()).put("department", "deck").finish()
    expect client.put("/workers/{badge}", worker).status() == 200
  }
}

pub fn set_cabin(manager: TestClient, name: Str, beds: Int, station: Str) -> Reply {
  manager.put("/cabins/{name}", json.object().put("beds", beds).put("station", station).finish())
}

pub fn set_flight(manager: TestClient, day: Int, name: Str, time: Str, seats: Int) -> Reply {
  manager.put(
    "/flights/{march(day)}/{name}",
    json.object().put("time", time).put("seats", seats).finish(),
  )
}

pub fn set_duty(manager: TestClient, name: Str, holders: Str) -> Reply {
  manager.put(
    "/duties/{name}",
    json.object().put("holders", holders.words().map<Text>(word => word)).finish(),
  )
}

// `job_json` says how a team is written.
pub fn request_job(
  client: TestClient,
  team: Str,
  arrive: Int,
  depart: Int,
  priority: Str = "normal",
  replaces: Text? = none,
  defer: List<Text>? = none,
) -> Reply {
  client.post("/jobs", job_json(team, arrive, depart, priority, replaces: replaces, defer: defer))
}

// Returns the job's id.
pub fn book(
  client: TestClient,
  team: Str,
  arrive: Int,
  depart: Int,
  priority: Str = "normal",
) -> Text {
  reply = request_job(client, team, arrive, depart, priority)
  expect reply.status() == 201
  reply.text_at("id")
}

pub fn request_absence(
  client: TestClient,
  badge: Str,
  from: Int,
  until: Int,
  replacement: Text? = none,
) -> Reply {
  client.post("/workers/{badge}/absences", absence_json(from, until, replacement))
}

// Like `request_absence`, but it has to be accepted.
pub fn report_away(client: TestClient, badge: Str, from: Int, until: Int) {
  expect request_absence(client, badge, from, until).status() == 201
}

pub fn ground(client: TestClient, from: Int, until: Int) -> Reply {
  client.post("/groundings", grounding_json(from, until))
}

// Takes a worker off a job from a day in March.
pub fn take_off(client: TestClient, id: Str, badge: Str, from: Int) -> Reply {
  client.delete("/jobs/{id}/team/{badge}?from={march(from)}")
}

// A refusal's status and code, as in "409 no_beds", or else just the status.
pub fn outcome(reply: Reply) -> Text {
  if reply.status() < 400 {
    "{reply.status()}"
  } else {
    "{reply.status()} {reply.text_at("error")}"
  }
}

// Who is aboard on a night in March, as in "ann bo".
pub fn aboard(client: TestClient, day: Int) -> Text {
  list = client.get("/nights/{march(day)}")
  List.filled_by(list.int_at("aboard"), n => list.text_at("people.{n}.worker")).sorted().join(" ")
}

pub fn subsets(items: [Text]) -> List<List<Text>> {
  var found: List<List<Text>> = [[]]
  for item in items { found.append(found.map(others => others + [item])) }
  found
}

// Some of a job's fields, as in "booked 03-07". One that's left out is "-".
pub fn job_fields(client: TestClient, id: Str, names: Str) -> Text {
  job = json.parse(client.get("/jobs/{id}").body)
  names.words().map(name => copy (job.at(name).opt_text() else "-").trim_prefix("2027-")).join(" ")
}

pub data Listed is json.Json {
  worker: Text,
  sleeps: Text,
  cabin: Text,
  jobs: List<Text>,
  kept_for_duty: Bool,
  stranded: Bool,
}

pub fn listed(client: TestClient, night: Int) -> List<Listed> {
  people = json.decode<List<Listed>>(client.get("/nights/{march(night)}").json_at("people"))
  people.sorted_by(person => person.worker[..])
}

// Who is in each cabin that's in use, as in "a: ann bo, c: cy".
pub fn cabins_on(client: TestClient, night: Int) -> Text {
  var inside = Map<Text, List<Text>>()
  for person in listed(client, night).sorted_by(it => it.cabin[..]) {
    inside.get_or_insert(person.cabin, []).push(person.worker)
  }

  inside.map((cabin, workers) => "{cabin}: {workers.join(" ")}").join(", ")
}

// A night's list, as in "ann (bo) [cy]", where Ann is at work, Bo is stranded and Cy is kept.
pub fn muster(client: TestClient, night: Int) -> Text {
  listed(client, night)
    .map(person => {
      expect [person.stranded, person.kept_for_duty, not person.jobs.is_empty()].count(it => it)
        == 1
      if person.stranded {
        "({person.worker})"
      } else if person.kept_for_duty {
        "[{person.worker}]"
      } else {
        copy person.worker
      }
    })
    .join(" ")
}

data Flown is json.Json { grounded: Bool, outbound: List<Text>, homebound: List<Text> }

// A day's flights, as in "grounded, +ann -bo", where the second takes Ann out and Bo home.
pub fn flights(client: TestClient, date: Int) -> Text {
  json.decode<List<Flown>>(client.get("/flights/{march(date)}").json_at("flights"))
    .map(flight => {
      marks: List<Text> = if flight.grounded { ["grounded"] } else { [] }
      (marks + flight.outbound.map(it => "+{it}") + flight.homebound.map(it => "-{it}")).join(" ")
    })
    .join(", ")
}
