import server/scenarios { TestClient, day, kill, start, wait }
import ./bodies { grounding_json, job_json, march, outage_json }
import ./release
import ./scenes {
  aboard, add_workers, book, cabins_on, flights, ground, job_fields, listed, log_in, muster,
  new_planner, outcome, report_away, request_absence, request_job, set_duty, set_flight,
  with_ample_seats,
}

// Returns the grounding's id.
fn grounded(client: TestClient, from: Int, until: Int) -> Text {
  reply = ground(client, from, until)
  expect reply.status() == 201
  reply.text_at("id")
}

// Who is stranded, who is held ashore, the jobs that are delayed, and those that are deferred.
fn effects(reply: scenarios.Reply) -> List<Text> {
  lists =
    ["stranded", "held_ashore", "delayed"].map(name => json.decode<List<Text>>(reply.json_at(name)))
  deferred = List.filled_by(reply.int_at("deferred.size"), n => reply.text_at("deferred.{n}.job"))
  (lists + [deferred]).map(list => list.join(" "))
}

test "those who are aboard stay until the clear day, on their shifts and in their cabins"
    with scenarios {
  with_ample_seats(manager => {
    _ = book(manager, "bo*", 2, 5)
    _ = book(manager, "ann", 2, 6)
    expect ground(manager, 5, 7).json_at("stranded") == `["ann","bo"]`
    expect muster(manager, 5) == "ann (bo)" and muster(manager, 6) == "(ann) (bo)"
    expect cabins_on(manager, 6) == "a: bo, b: ann" and listed(manager, 6)[1].sleeps == "day"
    expect flights(manager, 5) == "grounded" and flights(manager, 7) == "-ann -bo"

    expect set_flight(manager, 6, "late", "18:00", 4).json_at("grounded") == "true"
    expect manager.delete("/flights/{march(5)}/noon").status() == 204
    expect flights(manager, 6) == "grounded, grounded" and aboard(manager, 7) == ""
  })
}

test "a grounding is refused if the backlog has no seats, or the stranded no lifeboat"
    with scenarios {
  with_ample_seats(manager => {
    _ = book(manager, "ann bo", 2, 5)
    _ = set_flight(manager, 7, "noon", "12:00", 1)
    no_seats = ground(manager, 5, 7)
    expect outcome(no_seats) == "409 no_seats_home" and no_seats.contains(march(7))
    expect manager.get("/groundings").body == `{"groundings":[]}`

    _ = set_flight(manager, 7, "late", "18:00", 19)
    outage = outage_json("station", "east", 6, 7, usable: 1)
    outage_id = manager.post("/outages", outage).text_at("id")
    no_places = ground(manager, 5, 7)
    expect outcome(no_places) == "409 no_lifeboat_places" and no_places.contains(march(6))

    expect manager.delete("/outages/{outage_id}").status() == 204
    expect outcome(ground(manager, 5, 7)) == "201"

    for (from, until) in [(0, 2), (11, 11), (11, 26), (12, 11)] {
      expect outcome(ground(manager, from, until)) == "400 bad_dates"
    }

    expect outcome(ground(manager, 11, 25)) == "201"
  })
}

test "groundings are listed earliest first, until they're over" with scenarios {
  with_ample_seats(manager => {
    ids = [(3, 4), (2, 9), (1, 2)].map(((from, until)) => grounded(manager, from, until))
    list = manager.get("/groundings")
    expect [0, 1, 2].map(n => list.text_at("groundings.{n}.id")) == ids.reversed()

    wait(day)
    expect manager.get("/groundings").json_at("groundings.0")
      == json.object().put("id", ids[1]).put("from", march(2)).put("until", march(9)).finish()
  })
}

test "later bookings and cancellations meet the same weather" with scenarios {
  with_ample_seats(manager => {
    _ = grounded(manager, 5, 7)
    _ = grounded(manager, 7, 8)
    first = book(manager, "ann", 2, 5)
    expect muster(manager, 7) == "(ann)" and flights(manager, 8) == "-ann"
    for team in ["di", "ann di?"] {
      expect outcome(request_job(manager, team, 6, 9)) == "409 grounded"
    }

    // She couldn't get out for her second job without the first.
    second = book(manager, "ann*", 6, 7)
    expect muster(manager, 6) == "ann" and listed(manager, 7)[0].sleeps == "day"
    expect outcome(manager.post("/jobs/{first}/cancel", "")) == "409 grounded"
    expect manager.post("/jobs/{second}/cancel", "").int_at("team.0.nights_stranded") == 1
    expect outcome(manager.post("/jobs/{first}/cancel", "")) == "200" and aboard(manager, 7) == ""
  })
}

test "of two idle medics, the one who is needed during a grounding is kept" with scenarios {
  with_ample_seats(manager => {
    _ = set_duty(manager, "medic", "ann bo")
    id = book(manager, "ann bo", 2, 5)
    _ = book(manager, "ann", 6, 7)
    _ = book(manager, "cy", 2, 5)
    _ = grounded(manager, 5, 7)
    expect outcome(manager.post("/jobs/{id}/cancel", "")) == "200"
    expect muster(manager, 4) == "[ann] cy" and muster(manager, 5) == "(ann) (cy)"
  })
}

fn medic(client: TestClient, night: Int) -> Text {
  client.get("/nights/{march(night)}").text_at("duties.medic")
}

test "someone who is reported away is stranded too, but fills no duty" with scenarios {
  with_ample_seats(manager => {
    _ = set_duty(manager, "medic", "ann cy")
    id = book(manager, "ann bo cy", 1, 10, "low")
    expect effects(ground(manager, 5, 7)) == ["", "", "", ""]
    expect outcome(request_job(manager, "di", 6, 9)) == "409 grounded"
    outage = outage_json("cabin", "a", 6, 7)
    expect outcome(manager.post("/outages/proposal", outage)) == "409 no_beds"

    report_away(manager, "ann", 6, 8)
    job = manager.get("/jobs/{id}")
    expect job.text_at("status") == "deferred" and job.text_at("stopped_from") == march(6)
    expect muster(manager, 6) == "(ann) (bo) (cy)" and medic(manager, 6) == "cy"
    expect outcome(request_absence(manager, "cy", 6, 7)) == "409 duty_unfilled"

    _ = book(manager, "bo", 6, 7)
    expect muster(manager, 6) == "(ann) bo (cy)" and flights(manager, 7) == "-ann -bo -cy"
    expect outcome(request_job(manager, "ann", 6, 7)) == "409 worker_away"
  })
}

test "the only one aboard can't be away if the duties rest on them" with scenarios {
  with_ample_seats(manager => {
    _ = set_duty(manager, "medic", "ann")
    _ = book(manager, "ann", 2, 5)
    report_away(manager, "ann", 5, 6)
    expect outcome(ground(manager, 5, 7)) == "409 duty_unfilled"
  })
}

test "a stranded medic is named again once her absence is taken back" with scenarios {
  with_ample_seats(manager => {
    _ = set_duty(manager, "medic", "ann cy")
    _ = book(manager, "ann cy", 2, 5)
    _ = grounded(manager, 5, 7)
    id = request_absence(manager, "ann", 6, 9).text_at("id")
    expect medic(manager, 5) == "ann" and medic(manager, 6) == "cy"
    expect manager.delete("/workers/ann/absences/{id}").status() == 204
      and medic(manager, 6) == "ann"
  })
}

test "an absence or a replacement can't have someone fly out on a grounded day" with scenarios {
  with_ample_seats(manager => {
    _ = book(manager, "ann bo?", 2, 9)
    _ = book(manager, "cy", 2, 5)
    _ = grounded(manager, 5, 7)
    expect outcome(request_absence(manager, "bo", 3, 6)) == "409 grounded"
    report_away(manager, "bo", 3, 7)

    for (other, answer) in [("di", "409 grounded"), ("cy", "201")] {
      expect outcome(request_absence(manager, "ann", 6, 7, other)) == answer
    }

    expect muster(manager, 6) == "(ann) cy" and muster(manager, 7) == "ann bo"
  })
}

// Ann and Zoe are medics, and are stranded with Bo. They go home on the 7th, one at a time.
fn with_single_seats_home(scene: fn(TestClient)) {
  with_ample_seats(manager => {
    add_workers(manager, "zoe")
    _ = set_duty(manager, "medic", "ann zoe")
    _ = book(manager, "ann bo zoe", 2, 5)
    for (name, hour) in [("noon", "12:00"), ("pm", "15:00"), ("late", "18:00")] {
      _ = set_flight(manager, 7, name, hour, 1)
    }

    _ = grounded(manager, 5, 7)
    expect flights(manager, 7) == "-ann, -bo, -zoe"
    scene(manager)
  })
}

test "a stranded medic who is still away isn't the last to leave" with scenarios {
  with_single_seats_home(manager => {
    report_away(manager, "zoe", 6, 8)
    expect flights(manager, 7).ends_with("-ann")
  })
}

test "a stranded medic can't be reported still away once the other medic has left" with scenarios {
  with_single_seats_home(manager => {
    report_away(manager, "zoe", 6, 7)
    wait(6 * day + 4h)
    again = log_in("manager")
    expect outcome(request_absence(again, "zoe", 7, 8)) == "409 duty_unfilled"
  })
}

// Ann and Bo are to hand over to Cy and Di on the 5th. The scene gets the id of the second job.
fn with_crew_change(scene: fn(TestClient, Str)) {
  with_ample_seats(manager => {
    _ = set_duty(manager, "medic", "ann di")
    _ = book(manager, "ann bo", 2, 5)
    scene(manager, book(manager, "cy di", 5, 10))
  })
}

test "fog on the day of a crew change strands the old team and delays the new" with scenarios {
  with_crew_change((manager, new) => {
    proposed = manager.post("/groundings/proposal", grounding_json(5, 7))
    expect proposed.status() == 200 and not proposed.body.contains(`"id"`)
    expect effects(proposed) == ["ann bo", "cy di", new, ""] and aboard(manager, 5) == "cy di"
    expect ground(new_planner(manager, "deck"), 5, 7).status() == 403

    sent = ground(manager, 5, 7)
    expect sent.status() == 201 and effects(sent) == effects(proposed)
    for _ in 0..2 {
      for night in [5, 6] {
        expect muster(manager, night) == "(ann) (bo)" and medic(manager, night) == "ann"
        expect cabins_on(manager, night) == cabins_on(manager, 4)
        expect flights(manager, night) == "grounded"
      }

      expect flights(manager, 7) == "+di +cy -ann -bo"
      expect job_fields(manager, new, "status arrive depart delayed_from grounding")
        == "booked 03-07 03-10 03-05 -"
      expect manager.get("/jobs/{new}").text_at("team.1.arrive") == march(7)
      kill()
      start([])
    }
  })
}

test "as the fog goes on, a job is delayed again, and then deferred" with scenarios {
  with_crew_change((manager, new) => {
    _ = grounded(manager, 5, 7)
    expect effects(ground(manager, 7, 8)) == ["ann bo", "cy di", new, ""]
    expect job_fields(manager, new, "status arrive delayed_from") == "booked 03-08 03-05"

    third = grounded(manager, 8, 10)
    expect job_fields(manager, new, "status stopped_from grounding") == "deferred 03-08 {third}"
    for night in 5..10 {
      expect muster(manager, night) == "(ann) (bo)" and flights(manager, night) == "grounded"
    }

    expect flights(manager, 10) == "-ann -bo"
    planner = new_planner(manager, "deck")
    expect planner.get("/groundings").int_at("groundings.size") == 3
    expect outcome(planner.post("/jobs", job_json("cy di", 10, 12, replaces: new))) == "201"
  })
}

test "a job that starts earlier goes on without a helper, but not without an essential worker"
    with scenarios {
  with_ample_seats(manager => {
    a = book(manager, "ann bo?:5-10", 2, 10)
    b = book(manager, "cy di:6-10", 2, 10, "urgent")
    reply = ground(manager, 5, 7)
    expect effects(reply) == ["cy", "bo di", "", b] and reply.text_at("deferred.0.from") == march(6)
    expect reply.json_at("deferred.0.team") == json.encode([
      release.WorkerRelease { worker: "cy", nights_stranded: 1, nights_released: 3 },
      release.WorkerRelease { worker: "di", nights_released: 4 },
    ])

    for night in 2..=5 { expect muster(manager, night) == "ann cy" }
    expect muster(manager, 6) == "ann (cy)" and muster(manager, 7) == "ann bo"
    expect job_fields(manager, a, "status delayed_from") == "booked -"
    expect job_fields(manager, b, "status grounding") == "deferred {reply.text_at("id")}"
  })
}

test "a flight that left before the fog counts as flown" with scenarios {
  with_ample_seats(manager => {
    _ = set_duty(manager, "medic", "ann")
    for (name, hour) in [("noon", "12:00"), ("late", "18:00")] {
      _ = set_flight(manager, 1, name, hour, 1)
    }

    id = book(manager, "ann bo", 1, 4)
    wait(4h)
    expect effects(ground(manager, 1, 2)) == ["ann", "bo", id, ""]
    expect job_fields(manager, id, "arrive") == "03-02" and flights(manager, 1) == "+ann, grounded"
    expect muster(manager, 1) == "(ann)"
    expect flights(manager, 2) == "+bo" and muster(manager, 2) == "ann bo"
  })
}

test "a grounding that leads into another holds people until both are over" with scenarios {
  with_crew_change((manager, new) => {
    expect effects(ground(manager, 7, 9)) == ["", "", "", ""]
    expect effects(ground(manager, 5, each(7, 8))) == ["ann bo", "cy di", new, ""]
    expect job_fields(manager, new, "arrive") == "03-09" and muster(manager, 8) == "(ann) (bo)"
    expect effects(ground(manager, 6, 7)) == ["ann bo", "", "", ""]
  })
}

test "a delay that would take all of anyone's essential nights defers the job" with scenarios {
  with_ample_seats(manager => {
    _ = book(manager, "ann", 2, 5)
    (team, status) = each(("ann:5-7 cy", "deferred"), ("ann?:5-7 cy", "booked"))
    id = book(manager, team, 5, 10)
    _ = grounded(manager, 5, 7)
    expect job_fields(manager, id, "status") == status and muster(manager, 5) == "(ann)"
    expect aboard(manager, 7) == if status == "booked" { "cy" } else { "" }
  })
}

test "a delayed job keeps its status, and counts only the nights that it was to run"
    with scenarios {
  with_ample_seats(manager => {
    id = book(manager, "ann bo:8-10", 1, 10)
    _ = manager.post("/jobs/{id}/cancel?from={march(4)}", "")
    expect effects(ground(manager, 1, 3)) == ["", "ann", id, ""]
    expect job_fields(manager, id, "status arrive stopped_from") == "canceled 03-03 03-04"
    expect effects(ground(manager, 3, 4)) == ["", "ann", "", id]
    expect job_fields(manager, id, "status stopped_from") == "deferred 03-03"
  })
}

test "a proposal is refused just as its grounding is" with scenarios {
  with_crew_change((manager, _) => {
    for body in [grounding_json(5, 13), grounding_json(5, 20)] {
      refused = manager.post("/groundings", body)
      expect refused.status() >= 400
        and manager.post("/groundings/proposal", body).body == refused.body
    }
  })
}

fn lift(client: TestClient, id: Str) -> Text { outcome(client.delete("/groundings/{id}")) }

test "after a lifting, the stranded go home on the next flight, and the past stays as it was"
    with scenarios {
  with_crew_change((manager, new) => {
    id = grounded(manager, 5, 7)
    wait(5 * day)
    past = (manager.get("/nights/{march(5)}").body, manager.get("/flights/{march(5)}").body)
    expect lift(manager, id) == "204" and lift(manager, id).starts_with("404")
    expect flights(manager, 6) == "-ann -bo" and aboard(manager, 6) == ""
    expect job_fields(manager, new, "arrive") == "03-07" and flights(manager, 7) == "+di +cy"
    expect muster(manager, 5) == "(ann) (bo)" and flights(manager, 5) == "grounded"
    expect (manager.get("/nights/{march(5)}").body, manager.get("/flights/{march(5)}").body) == past
  })
}

test "a grounding can't be lifted once the day's last flight has been missed" with scenarios {
  with_crew_change((manager, _) => {
    id = grounded(manager, 5, 7)
    wait(5 * day + 4h)
    expect lift(manager, id) == "409 no_seats_home"
    expect manager.get("/groundings").text_at("groundings.0.id") == id

    expect set_flight(manager, 6, "late", "18:00", 2).status() == 200 and lift(manager, id) == "204"
    expect flights(manager, 6) == "grounded, -ann -bo"
  })
}

test "a lifting leaves the days that another grounding covers" with scenarios {
  with_crew_change((manager, _) => {
    (first, second) = (grounded(manager, 5, 8), grounded(manager, 5, 6))
    expect lift(manager, first) == "204"
    expect flights(manager, 5) == "grounded" and flights(manager, 6) == "-ann -bo"

    // Once Ann has gone home, she couldn't get back for this job.
    _ = grounded(manager, 6, 8)
    job = book(manager, "ann", 7, 8)
    expect lift(manager, second) == "409 grounded"
    _ = manager.post("/jobs/{job}/cancel", "")
    expect lift(manager, second) == "204" and flights(manager, 5) == "-ann -bo"
    expect aboard(manager, 7) == "" and flights(manager, 7) == "grounded"
  })
}

test "after a lifting, a stranded medic is kept until her relief comes" with scenarios {
  with_crew_change((manager, _) => {
    _ = book(manager, "ed", 2, 10)
    expect lift(manager, grounded(manager, 5, 7)) == "204"
    expect muster(manager, 5) == "[ann] ed" and muster(manager, 7) == "cy di ed"
  })
}

test "after a lifting, a medic who was due home goes, if another was to be kept" with scenarios {
  with_ample_seats(manager => {
    _ = set_duty(manager, "medic", "ann flo")
    id = book(manager, "ann", 1, 10)
    _ = book(manager, "bo", 1, 10)
    _ = book(manager, "flo", 1, 5)
    cancel = "/jobs/{id}/cancel?from={march(5)}"
    is_canceled_first = each(true, false)
    if is_canceled_first { _ = manager.post(cancel, "") }
    fog = grounded(manager, 5, 7)
    if not is_canceled_first { _ = manager.post(cancel, "") }
    _ = set_duty(manager, "medic", "ann flo")  // Replanning doesn't forget who was due home.

    expect muster(manager, 6) == "(ann) bo (flo)" and lift(manager, fog) == "204"
    expect flights(manager, 5) == "-flo" and muster(manager, 6) == "[ann] bo"
  })
}

test "someone who landed today and was to go straight home is stranded on their own shift"
    with scenarios {
  with_ample_seats(manager => {
    _ = set_flight(manager, 1, "late", "18:00", 4)
    id = book(manager, "ann* bo", 1, 4)
    wait(4h)
    _ = manager.post("/jobs/{id}/cancel", "")
    _ = set_flight(manager, 1, "late", "19:00", 4)
    expect aboard(manager, 1) == "" and flights(manager, 1) == "+ann +bo, -ann -bo"

    expect effects(ground(manager, 1, 3)) == ["ann bo", "", "", ""]
    for night in [1, 2] {
      expect listed(manager, night).map(it => it.sleeps) == ["day", "night"]
    }
  })
}

test "the stranded keep their cabin ahead of someone who landed today and was to have it"
    with scenarios {
  with_ample_seats(manager => {
    _ = book(manager, "ann bo", 1, 2)
    for (name, hour) in [("late", "18:00"), ("noon", "12:00")] {
      expect set_flight(manager, 2, name, hour, 1).status() == 200
    }

    _ = book(manager, "cy*", 2, 4)
    wait(day + 4h)
    expect cabins_on(manager, 1) == "a: ann bo" and cabins_on(manager, 2) == "a: cy"
    expect effects(ground(manager, 2, 3)) == ["bo", "", "", ""]
    expect cabins_on(manager, 2) == "a: bo, b: cy" and cabins_on(manager, 3) == "b: cy"
  })
}
