// Tests of the whole server: races, failures and who may call what.
import json
import tasks
import server/access_test { Customer }
import server/request_search
import server/scenarios { Reply, TestClient, anonymous, kill, start }
import ./bodies { absence_json, grounding_json, job_json, outage_json }
import ./scenes {
  aboard, book, ground, log_in, muster, new_planner, request_absence, request_job, set_cabin,
  set_duty, set_flight, take_off, with_platform,
}

// With `only: []` there are no faults, and just the order of the server's tasks changes.
test "when three planners ask for the last bed at once, one gets it" with scenarios {
  with_platform(manager => {
    _ = book(manager, "ann bo cy", 2, 5)
    deck = new_planner(manager, "deck")
    teams = ["di", "ed", "flo"]
    statuses =
      simulate(only: [], () => tasks.map_index(3, n => request_job(deck, teams[n], 2, 5).status()))
    expect statuses.sorted() == [201, 409, 409]
    expect manager.get("/nights/2027-03-03").int_at("aboard") == 4
  })
}

test "when both medics are reported away at once, one stays" with scenarios {
  with_platform(manager => {
    _ = set_duty(manager, "medic", "ann bo")
    _ = book(manager, "ann? bo? cy", 2, 5)
    medics = ["ann", "bo"]
    statuses = simulate(
      only: [],
      () => tasks.map_index(2, n => request_absence(manager, medics[n], 2, 5).status()),
    )
    expect statuses.sorted() == [201, 409]
    expect aboard(manager, 3) == if statuses[0] == 201 { "bo cy" } else { "ann cy" }
  })
}

test "when both medics are taken off at once, and one of them twice, one is kept" with scenarios {
  with_platform(manager => {
    _ = set_duty(manager, "medic", "ann bo")
    id = book(manager, "ann? bo? cy", 2, 5)
    medics = ["ann", "bo", "bo"]
    statuses = simulate(
      only: [],
      () => tasks.map_index(3, n => take_off(manager, id, medics[n], 3).status()),
    )
    expect statuses is [200, 200, 409] | [200, 409, 200]
    expect muster(manager, 2) == "ann bo cy"
    expect ["[ann] cy", "[bo] cy"].has(muster(manager, 3))
  })
}

// This runs many times, with a crash, a power loss or a bad disk at each write in turn.
test "whatever fails, a bump is saved whole or not at all, and a retry doesn't repeat it"
    with scenarios {
  with_platform(manager => {
    painting = book(manager, "ann bo cy di", 2, 5, "low")
    urgent = job_json("ed", 3, 4, "urgent", defer: [painting])
    client = manager.with_header("idempotency-key", "bump")
    reply = simulate(() => client.post("/jobs", urgent))

    is_saved = manager.get("/jobs/{painting}").text_at("status") == "deferred"
    expect is_saved or reply.end is not :status(201)
    expect aboard(manager, 3) == if is_saved { "ed" } else { "ann bo cy di" }

    expect client.post("/jobs", urgent).status() == 201
    kill()
    start([])
    expect manager.get("/jobs").int_at("items.size") == 1 and aboard(manager, 3) == "ed"
  })
}

// It has a second manager, for the search to remove.
fn with_server(scene: fn()) {
  with_platform(_ => {
    start(["MANAGER_NAME=spare"])
    scene()
  })
}

// A department, which has used every route once so that the search can copy its requests.
fn set_up_department(name: Str) -> Customer {
  manager = log_in("manager")
  change =
    json.object().put("old_password", "{name} password").put("new_password", "a second password")
  planner = scenarios.as_user(name)
    .with_login(new_planner(manager, name).post("/password", change.finish()))
  badge = "{name}-hand"
  _ = planner.put(
    "/workers/{badge}",
    json.object().put("name", name).put("department", name).finish(),
  )
  _ = set_duty(manager, "medic", "ann bo")
  _ = book(manager, "ann", 1, 10)

  job = job_json(badge, 2, 4, department: name)
  _ = planner.post("/jobs/{planner.post("/jobs", job).text_at("id")}/cancel", "")
  _ = take_off(planner, planner.post("/jobs", job).text_at("id"), badge, 3)
  _ = planner.post("/jobs", job)
  _ = request_absence(planner, badge, 6, 8)
  _ = manager.post("/jobs/proposal", job_json("cy di", 3, 5, "urgent"))

  outage = outage_json("cabin", "b", 5, 7)
  _ = manager.post("/outages/proposal", outage)
  _ = manager.post("/outages", outage)
  _ = manager.post("/groundings/proposal", grounding_json(4, 5))
  _ = ground(manager, 4, 5)
  _ = manager.put("/stations/west", `{"places":2}`)
  _ = set_cabin(manager, "c", 1, "east")
  _ = set_flight(manager, 3, "late", "18:00", 2)
  _ = manager.get("/managers")
  Customer { people: [manager, planner] }
}

test "no sequence of requests breaks a rule, panics or gets a 500" (seed: request_search.Seed)
    with scenarios {
  set_time_limit(5m)

  // A replay doesn't know the password that's current. accounts.tests covers that route.
  request_search.run(with_server, seed, set_up_department, except: ["POST /password"])
}

test "a stranger can read nothing, and only the manager sets up the platform" with scenarios {
  with_platform(manager => {
    id = book(manager, "ann", 2, 4)
    reads = "/platform /workers /workers/ann/absences /duties /outages /groundings /flights/2027-03-02 /nights/2027-03-02 /jobs /jobs/{id}"
    planner = new_planner(manager, "wells")
    for path in reads.words() {
      expect anonymous().get(path).status() == 401 and planner.get(path).status() == 200
    }

    for path in "/stations/east /cabins/a /duties/medic /flights/2027-03-02/noon".words() {
      expect planner.put(path, `{}`).status() == 403 and planner.delete(path).status() == 403
    }

    for path in ["/outages", "/outages/proposal", "/groundings", "/groundings/proposal"] {
      expect planner.post(path, `{}`).status() == 403
    }

    for path in ["/outages/1", "/groundings/1"] { expect planner.delete(path).status() == 403 }
  })
}

test "the health check needs no token" with scenarios {
  with_server(() => expect anonymous().get("/healthz").status() == 200)
}

test "when a grounding races a booking and an absence, nobody flies in the fog" with scenarios {
  with_platform(manager => {
    _ = book(manager, "ann", 1, 9)  // It has begun, so her absence leaves it its earlier nights.
    requests: List<(Text, Text)> = [
      ("/groundings", grounding_json(4, 6)),
      ("/jobs", job_json("bo", 5, 8)),
      ("/workers/ann/absences", absence_json(5, 7)),
    ]

    statuses = simulate(
      only: [],
      () => tasks.map_index(3, n => manager.post(requests[n].0, requests[n].1).status()),
    )
    expect statuses is [201, 201 | 409, 201] and aboard(manager, 5) == "ann"
    expect aboard(manager, 6) == if statuses[1] == 201 { "bo" } else { "" }
  })
}
