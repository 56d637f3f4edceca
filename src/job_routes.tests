import random
import server/scenarios { TestClient, day, kill, start, wait }
import ./bodies { job_json, march }
import ./scenes {
  aboard, add_workers, book, flights, ground, job_fields, listed, muster, new_planner, outcome,
  report_away, request_absence, set_cabin, set_duty, set_flight, take_off, with_ample_seats,
  with_platform, with_two_beds,
}

test "a job is booked whole, or not at all" with scenarios {
  with_platform(manager => {
    id = book(manager, "ann bo cy", 2, 5)
    expect manager.get("/jobs/{id}").text_at("team.2.depart") == "2027-03-05"

    refused = scenes.request_job(manager, "di ed", 4, 8)
    expect refused.status() == 409 and refused.text_at("error") == "no_beds"
    expect refused.text_at("message") == "5 would be aboard on 2027-03-04, with usable beds for 4"
    expect aboard(manager, 4) == "ann bo cy" and aboard(manager, 5) == ""

    _ = book(manager, "di ed", 5, 8)          // A bed is free on the day that its sleeper leaves.
    _ = book(manager, "ann bo cy flo", 3, 5)  // Three of these have beds already.
  })
}

test "a refusal says what is short" with scenarios {
  with_platform(manager => {
    _ = book(manager, "ann bo cy", 2, 5)
    expect scenes.request_job(manager, "di*", 2, 5).text_at("error") == "no_cabins_for_shifts"
    expect scenes.request_job(manager, "ann*", 2, 5).text_at("error") == "two_shifts"
    expect manager.put("/stations/east", `{"places":3}`).status() == 200
    expect scenes.request_job(manager, "di", 2, 5).text_at("error") == "no_lifeboat_places"
  })
}

test "a worker can join for part of a job" with scenarios {
  with_platform(manager => {
    expect scenes.request_job(manager, "ann bo:-7", 2, 6).text_at("error") == "bad_dates"
    _ = book(manager, "ann bo:4-", 2, 6)
    expect aboard(manager, 3) == "ann" and aboard(manager, 4) == "ann bo"
  })
}

test "a team is registered workers, each named once, of whom one is essential" with scenarios {
  with_platform(manager => {
    for team in ["", "zed", "ann ann", "ann?"] {
      expect scenes.request_job(manager, team, 2, 5).status() == 400
    }
  })
}

test "a planner requests only their department's jobs, and no urgent ones" with scenarios {
  with_platform(manager => {
    (deck, wells) = (new_planner(manager, "deck"), new_planner(manager, "wells"))
    expect scenes.request_job(wells, "ann", 2, 5).text_at("error") == "other_department"
    expect scenes.request_job(deck, "ann", 2, 5, "urgent").text_at("error") == "manager_only"
    expect scenes.request_job(deck, "ann", 2, 5, "high").status() == 201
  })
}

test "a canceled job's team is released, except those on other jobs" with scenarios {
  with_platform(manager => {
    id = book(manager, "ann bo", 2, 6)
    _ = book(manager, "bo", 4, 8)
    expect new_planner(manager, "wells").post("/jobs/{id}/cancel", "").status() == 403

    reply = new_planner(manager, "deck").post("/jobs/{id}/cancel", "")
    expect reply.int_at("team.0.nights_released") == 4
    expect reply.int_at("team.1.nights_released") == 2
      and reply.int_at("team.1.nights_on_other_jobs") == 2
    expect aboard(manager, 3) == "" and aboard(manager, 4) == "bo"
    expect manager.get("/flights/2027-03-04").json_at("flights.0.outbound") == `["bo"]`
    expect manager.get("/jobs/{id}").text_at("status") == "canceled"
  })
}

test "a team that has landed needs a flight home" with scenarios {
  with_platform(manager => {
    id = book(manager, "ann", 1, 6)
    wait(4h)
    expect manager.post("/jobs/{id}/cancel", "").text_at("error") == "no_seats_home"
    expect manager.post("/jobs/{id}/cancel?from=2027-03-06", "").text_at("error") == "job_over"
    expect manager.post("/jobs/{id}/cancel?from=2027-03-03", "").status() == 200
    expect aboard(manager, 2) == "ann" and aboard(manager, 3) == ""

    expect set_flight(manager, 1, "late", "18:00", 4).status() == 200
    expect manager.post("/jobs/{id}/cancel", "").status() == 200
    flights = manager.get("/flights/2027-03-01")
    expect flights.json_at("flights.0.outbound") == `["ann"]`
      and flights.json_at("flights.1.homebound") == `["ann"]`
  })
}

test "the last medic stays when her job is canceled, until she's replaced or everyone leaves"
    with scenarios {
  with_platform(manager => {
    _ = set_duty(manager, "medic", "ann di")
    id = book(manager, "ann bo", 1, 9)
    _ = book(manager, "cy", 1, 7)
    wait(day)
    expect manager.post("/jobs/{id}/cancel", "").int_at("team.0.nights_kept_for_duty") == 5
    expect aboard(manager, 1) == "ann bo cy"
      and aboard(manager, 6) == "ann cy"
      and aboard(manager, 7) == ""
    expect manager.get("/nights/2027-03-02").json_at("people.0.kept_for_duty") == "true"

    _ = book(manager, "di", 4, 7)
    expect aboard(manager, 3) == "ann cy" and aboard(manager, 4) == "cy di"
    expect manager.get("/flights/2027-03-04").json_at("flights.0.homebound") == `["ann"]`
  })
}

test "a deferred job is listed until its planner rebooks it, which they can do once"
    with scenarios {
  with_platform(manager => {
    deck = new_planner(manager, "deck")
    id = book(deck, "ann bo", 2, 5)
    again = job_json("ann bo", 6, 9, replaces: id)
    expect deck.post("/jobs", again).text_at("error") == "not_deferred"

    _ = request_absence(deck, "ann", 2, 4)
    expect deck.get("/jobs?status=deferred&department=deck").text_at("items.0.id") == id
    expect deck.get("/jobs?status=deferred&department=wells").int_at("items.size") == 0

    rebooked = deck.post("/jobs", again).text_at("id")
    expect deck.get("/jobs?status=deferred").int_at("items.size") == 0
    expect deck.get("/jobs?status=rebooked").text_at("items.0.rebooked_as") == rebooked
    expect deck.get("/jobs").text_at("items.0.id") == rebooked
    expect deck.post("/jobs", again).text_at("error") == "not_deferred"
  })
}

test "a job that was to stop early is deferred like any other, if it loses a worker before then"
    with scenarios {
  with_platform(manager => {
    id = book(manager, "ann bo", 1, 9)
    if each(true, false) {
      expect manager.post("/jobs/{id}/cancel?from=2027-03-07", "").status() == 200
    } else {
      _ = request_absence(manager, "bo", 7, 8)
      rest = job_json("ann bo", 8, 10, replaces: id)
      expect manager.post("/jobs", rest).status() == 201
    }

    _ = request_absence(manager, "ann", 3, 4)
    expect manager.get("/jobs/{id}").text_at("status") == "deferred"
    expect manager.get("/jobs?status=deferred").text_at("items.0.lost_worker") == "ann"

    again = job_json("ann bo", 4, 7, replaces: id)
    expect manager.post("/jobs", again).status() == 201
  })
}

test "a rebooked job stays rebooked through a helper's day off" with scenarios {
  with_two_beds(manager => {
    pat = new_planner(manager, "deck")
    id = book(pat, "ann bo?", 1, 10)
    report_away(pat, "ann", 6, 7)
    again = job_json("ann", 7, 10, replaces: id)
    rebooked = pat.post("/jobs", again).text_at("id")

    report_away(pat, "bo", 3, 4)
    job = pat.get("/jobs/{id}")
    expect job.text_at("status") == "rebooked" and job.text_at("rebooked_as") == rebooked
    expect job.text_at("stopped_from") == "2027-03-06"
    expect outcome(pat.post("/jobs", again)) == "409 not_deferred"
  })
}

// Books 500 jobs of 200 places, back to back from the 2nd of March. The first has three nights.
fn fill_with_work(manager: TestClient, planner: TestClient) {
  team = List.filled_by(200, n => "w{n}").join(" ")
  _ = manager.put("/stations/east", `{"places":300}`)
  for n in 0..13 { _ = set_cabin(manager, "{n}", 16, "east") }

  add_workers(planner, team)
  _ = set_flight(manager, 2, "noon", "12:00", 200)
  var arrive = 2
  for n in 0..500 {
    depart = arrive + if n == 0 { 3 } else { 1 }
    _ = set_flight(manager, depart, "noon", "12:00", 200)
    _ = book(planner, team, arrive, depart)
    arrive = depart
  }
}

test "planners can't pass the limit on booked work, and it doesn't hold up urgent work"
    with scenarios {
  set_time_limit(120s)
  with_platform(manager => {
    deck = new_planner(manager, "deck")
    fill_with_work(manager, deck)
    replies = [
      scenes.request_job(deck, "bo", 3, 4),
      request_absence(deck, "w0", 3, 4, "ann"),  // It splits a place.
      scenes.request_job(manager, "bo", 3, 4, "urgent"),
    ]

    expect replies.map(reply => reply.status()) == [409, 409, 201]
  })
}

// ## Taking a worker off a job

// Gives the scene a manager, the deck's planner, and a job of Ann's that Bo and Cy help with.
fn with_job(priority: Str = "low", scene: fn(TestClient, TestClient, Str)) {
  with_ample_seats(manager => {
    scene(manager, new_planner(manager, "deck"), book(manager, "ann bo? cy?", 2, 10, priority))
  })
}

// A job's team and their days in March, as in "ann 2-10, bo 2-5".
fn stays(client: TestClient, id: Str) -> Text {
  team = json.decode<List<PlaceView>>(client.get("/jobs/{id}").json_at("team"))
  team.map(place => "{place.worker} {place.arrive.day}-{place.depart.day}").join(", ")
}

// The nights in March whose lists have that worker.
fn nights_aboard(client: TestClient, badge: Str) -> List<Int> {
  List.filled_by(12, n => n + 1).filter(night => aboard(client, night).words().has(badge))
}

fn expect_bo_gone_from_5th(client: TestClient, id: Str) {
  expect job_fields(client, id, "status") == "booked"
  expect stays(client, id) == "ann 2-10, bo 2-5, cy 2-10"
  for night in 2..10 {
    expect muster(client, night) == if night < 5 { "ann bo cy" } else { "ann cy" }
  }

  expect flights(client, 5) == "-bo" and flights(client, 10) == "-ann -cy"
  expect client.get("/workers/bo/absences").int_at("absences.size") == 0
}

test "a helper who is taken off a job keeps the earlier nights, and then flies home"
    with scenarios {
  with_job((_, pat, id) => {
    reply = take_off(pat, id, "bo", 5)
    expect reply.status() == 200 and reply.body == pat.get("/jobs/{id}").body
    expect_bo_gone_from_5th(pat, id)

    kill()
    start([])
    expect_bo_gone_from_5th(pat, id)
  })
}

test "taking a worker off frees their bed, and they can be booked again" with scenarios {
  with_job((_, pat, id) => {
    expect outcome(scenes.request_job(pat, "di ed", 5, 7)) == "409 no_beds"
    expect outcome(take_off(pat, id, "bo", 5)) == "200"
    expect outcome(scenes.request_job(pat, "di ed", 5, 7)) == "201"
    expect outcome(scenes.request_job(pat, "bo", 7, 9)) == "201"
  })
}

test "a worker who is taken off one job stays on their others" with scenarios {
  with_job((_, pat, id) => {
    other = book(pat, "bo", 7, 9)
    booked = pat.get("/jobs/{other}").body
    expect outcome(pat.delete("/jobs/{id}/team/bo")) == "200"
    expect stays(pat, id) == "ann 2-10, cy 2-10" and pat.get("/jobs/{other}").body == booked
    expect nights_aboard(pat, "bo") == [7, 8]
    for night in [7, 8] { expect listed(pat, night)[1].jobs == [other] }
    expect flights(pat, 7) == "+bo" and flights(pat, 9) == "-bo"
  })
}

test "a worker with two stays comes off both" with scenarios {
  with_job((_, pat, id) => {
    report_away(pat, "bo", 4, 6)
    expect stays(pat, id) == "ann 2-10, bo 2-4, bo 6-10, cy 2-10"
    expect outcome(take_off(pat, id, "bo", 3)) == "200"
    expect stays(pat, id) == "ann 2-10, bo 2-3, cy 2-10" and nights_aboard(pat, "bo") == [2]
  })
}

test "the only medic is kept aboard when he's taken off his job" with scenarios {
  with_job((manager, pat, id) => {
    expect outcome(set_duty(manager, "medic", "cy")) == "200"
    expect outcome(take_off(pat, id, "cy", 5)) == "200"
    for night in 5..10 { expect muster(pat, night) == "ann bo [cy]" }
    expect flights(pat, 10) == "-ann -bo -cy"
  })
}

test "a worker who is taken off needs a seat home, and is stranded if flights are grounded"
    with scenarios {
  with_job((manager, pat, id) => {
    expect outcome(manager.delete("/flights/{march(5)}/noon")) == "204"
    booked = pat.get("/jobs/{id}").body
    expect outcome(take_off(pat, id, "bo", 5)) == "409 no_seats_home"
    expect pat.get("/jobs/{id}").body == booked and muster(pat, 5) == "ann bo cy"

    expect outcome(ground(manager, 6, 8)) == "201"
    expect outcome(take_off(pat, id, "bo", 6)) == "200"
    for night in [6, 7] { expect muster(pat, night) == "ann (bo) cy" }
    expect flights(pat, 8) == "-bo"
  })
}

test "taking a worker off is refused for another department, a bad date, or no night to lose"
    with scenarios {
  with_job((manager, pat, id) => {
    expect outcome(take_off(new_planner(manager, "drill"), id, "bo", 5)) == "403 other_department"
    for date in ["2027-02-28", "2029-03-01"] {
      expect outcome(pat.delete("/jobs/{id}/team/bo?from={date}")) == "400 bad_dates"
    }

    expect take_off(pat, "unknown", "bo", 5).status() == 404
    for badge in ["di", "zed", "Not_A_Badge"] {
      expect outcome(take_off(pat, id, badge, 5)) == "409 not_on_job"
    }

    expect outcome(take_off(pat, id, "bo", 10)) == "409 not_on_job"
    expect outcome(pat.delete("/jobs/{id}/team/bo?from=2029-02-28")) == "409 not_on_job"
    expect outcome(take_off(pat, id, "bo", 5)) == "200"
    expect outcome(take_off(pat, id, "bo", 5)) == "409 not_on_job"
  })
}

test "only a manager takes a worker off urgent work" with scenarios {
  with_job("urgent", (manager, pat, id) => {
    expect outcome(take_off(pat, id, "bo", 5)) == "403 manager_only"
    expect outcome(take_off(manager, id, "bo", 5)) == "200"
    expect_bo_gone_from_5th(pat, id)
  })
}

test "taking off an essential worker defers the job from then, and its team with it"
    with scenarios {
  with_job((manager, pat, id) => {
    _ = set_duty(manager, "medic", "cy")
    _ = book(pat, "bo? cy? di", 6, 8)
    reply = take_off(pat, id, "ann", 5)
    expect reply.status() == 200 and reply.body == pat.get("/jobs/{id}").body
    expect job_fields(pat, id, "status stopped_from lost_worker") == "deferred 03-05 ann"
    expect stays(pat, id) == "ann 2-5, bo 2-10, cy 2-10"
    expect [4, 5, 6, 8].map(night => muster(pat, night)) == ["ann bo cy", "", "bo cy di", ""]

    // Nobody has a night left once it has stopped, but it can be rebooked.
    expect outcome(take_off(pat, id, "bo", 5)) == "409 not_on_job"
    expect outcome(pat.post("/jobs", job_json("ann cy", 5, 10, replaces: id))) == "201"
  })
}

test "a job is deferred altogether if its only worker is taken off before it starts"
    with scenarios {
  with_ample_seats(manager => {
    id = book(manager, "ann", 2, 10)
    expect outcome(manager.delete("/jobs/{id}/team/ann")) == "200"
    expect job_fields(manager, id, "status stopped_from") == "deferred 03-02"
    expect stays(manager, id) == "" and nights_aboard(manager, "ann") == []
    expect outcome(manager.post("/jobs/{id}/cancel", "")) == "200"
  })
}

test "a helper who has stepped up for some nights is essential on those" with scenarios {
  with_job((_, pat, id) => {
    expect outcome(request_absence(pat, "ann", 6, 8, "bo")) == "201"
    expect outcome(take_off(pat, id, "bo", 8)) == "200"
    expect job_fields(pat, id, "status") == "booked"
    expect outcome(take_off(pat, id, "bo", 4)) == "200"
    expect job_fields(pat, id, "status stopped_from lost_worker") == "deferred 03-06 bo"
    expect [3, 4, 5, 6].map(night => muster(pat, night)) == ["ann bo cy", "ann cy", "ann cy", ""]
  })
}

test "only a helper on the same shift can step up, and they're then in the team twice"
    with scenarios {
  with_ample_seats(manager => {
    id = book(manager, "ann bo?* cy?", 2, 10)
    expect outcome(request_absence(manager, "ann", 5, 7, "bo")) == "409 two_shifts"
    expect outcome(request_absence(manager, "ann", 5, 7, "cy")) == "201"
    expect job_fields(manager, id, "status") == "booked" and muster(manager, 5) == "bo cy"

    team = json.decode<List<PlaceView>>(manager.get("/jobs/{id}").json_at("team"))
    parts = team
      .filter(it => it.worker == "cy")
      .map(it => "{it.essential} {it.arrive.day}-{it.depart.day}")
    expect parts == ["true 5-7", "false 2-10"]
  })
}

test "a worker can't be taken off if they couldn't get back out for another job" with scenarios {
  with_job((manager, pat, id) => {
    other = book(pat, "bo", 7, 9)
    _ = ground(manager, 6, 8)
    expect outcome(take_off(pat, id, "bo", 5)) == "409 grounded"
    expect outcome(take_off(pat, id, "bo", 6)) == "200"
    expect job_fields(pat, other, "status arrive") == "booked 03-07"
    expect muster(pat, 6) == "ann (bo) cy" and muster(pat, 7) == "ann bo cy"
  })
}

test "a worker who has landed is taken off from tonight only if a flight is still to leave"
    with scenarios {
  with_job((manager, pat, id) => {
    wait(2 * day + 4h)
    expect outcome(pat.delete("/jobs/{id}/team/bo")) == "409 no_seats_home"
    _ = set_flight(manager, 3, "late", "18:00", 1)
    expect outcome(pat.delete("/jobs/{id}/team/bo")) == "200"
    expect stays(pat, id) == "ann 2-10, bo 2-3, cy 2-10" and nights_aboard(pat, "bo") == [2]
  })
}

// Ann and her helper Bo have landed, for a job until the 10th. The scene gets the job's path.
fn with_landed_pair(scene: fn(TestClient, Str)) {
  with_ample_seats(manager => {
    id = book(manager, "ann bo?", 1, 10)
    expect set_flight(manager, 1, "late", "20:00", 19).status() == 200
    wait(4h)
    scene(manager, "/jobs/{id}")
  })
}

// All that's shown of the job, the nights and the flights.
fn whole_plan(client: TestClient, job: Str) -> List<Text> {
  days = List.filled_by(10, n => client.get("/nights/{march(n + 1)}").body + flights(client, n + 1))
  days + [client.get(job).body]
}

test "a mistyped `from` is refused, and one that's left out means today" with scenarios {
  with_landed_pair((manager, job) => {
    plan = whole_plan(manager, job)
    for (query, body, hint) in [
      ("?form=2027-03-05", "", "form"),
      ("?From=2027-03-05", "", "From"),
      ("?from=", "", "from"),
      ("?from=2027-03-05&x=1", "", "x"),
      ("", `{"from":"2027-03-05"}`, "body"),
    ] {
      for (method, action) in [("DELETE", "team/bo"), ("POST", "cancel")] {
        reply = manager.call(method, "{job}/{action}{query}", body)
        expect outcome(reply) == "400 bad_request" and reply.text_at("message").contains(hint)
      }
    }

    expect whole_plan(manager, job) == plan
    expect manager.call("DELETE", "{job}/team/bo?from=2027-03-05", `{}`).status() == 200
    for night in 1..5 { expect aboard(manager, night) == "ann bo" }
    expect aboard(manager, 5) == "ann"

    expect manager.post("{job}/cancel", "").status() == 200
    expect aboard(manager, 1) == "" and flights(manager, 1) == "+ann +bo, -ann -bo"
  })
}

test "however a later date is sent, it's either used or refused, and never taken as today" (
  seed: u32,
) with scenarios {
  (method, action) = each(("DELETE", "team/bo"), ("POST", "cancel"))
  with_landed_pair((manager, job) => {
    var rng = random.new(seed), plan = whole_plan(manager, job)
    for _ in 0..30 {
      name = ["from", "from", "From", "form", "from%20", "from[]", "until", ""][rng.below(8)]
      pair = "{name}{["=", "=", "", ":", "=&", "%3D"][rng.below(6)]}2027-03-05"
      var target = "{job}/{action}", body = ""
      match rng.below(6) {
        0 => body = pair
        1 => {
          field = json.object().put(name, "2027-03-05").finish()
          body = [field[..], `["2027-03-05"]`, `{} 2027-03-05`][rng.below(3)]
        }
        2 => target += "?{pair}&{["from=", "from", "from=2027-03-01", "x"][rng.below(4)]}"
        3 => target += "?{["from=", "from", "from=2027-03-01", "x"][rng.below(4)]}&{pair}"
        else => target += "?{pair}"
      }

      format = scenarios.BodyType.all[rng.below(4)]
      reply = manager.call(method, target, body, format)
      if target.ends_with("?from=2027-03-05") {
        expect aboard(manager, 4) == "ann bo" and not aboard(manager, 5).contains("bo")
        plan = whole_plan(manager, job)
      } else {
        expect reply.status() == 400
      }
    }

    expect whole_plan(manager, job) == plan
  })
}
