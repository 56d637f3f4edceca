// Day 0 of the ticket's cases is the 1st of March, so each date here is one more than theirs.
import server/scenarios { TestClient, day, wait }
import ./scenes {
  aboard, book, days_json, march, outcome, report_away, request_job, set_duty, set_flight,
  with_platform,
}

// Two double cabins, 20 lifeboat places, and 19 seats at noon on each of the first 12 days.
fn with_ample_seats(scene: fn(TestClient)) {
  with_platform(manager => {
    expect manager.put("/stations/east", `{"places":20}`).status() == 200
    for date in 1..=12 {
      expect set_flight(manager, date, "noon", "12:00", 19).status() == 200
    }

    scene(manager)
  })
}

fn ground(client: TestClient, from: Int, until: Int) -> scenarios.Reply {
  client.post("/groundings", days_json(from, until))
}

// Returns the grounding's id.
fn grounded(client: TestClient, from: Int, until: Int) -> Text {
  reply = ground(client, from, until)
  expect reply.status() == 201
  reply.text_at("id")
}

data Listed is Json {
  worker: Text,
  sleeps: Text,
  cabin: Text,
  jobs: List<Text>,
  kept_for_duty: Bool,
  stranded: Bool,
}

fn listed(client: TestClient, night: Int) -> List<Listed> {
  people = json.decode<List<Listed>>(client.get("/nights/{march(night)}").json_at("people"))
  people.sorted_by(person => person.worker[..])
}

// A night's list, as in "ann (bo) [cy]", where Ann is at work, Bo is stranded and Cy is kept.
fn muster(client: TestClient, night: Int) -> Text {
  listed(client, night)
    .map(person => {
      expect [person.stranded, person.kept_for_duty, not person.jobs.is_empty()].count(it => it)
        == 1
      if person.stranded {
        "({person.worker})"
      } else if person.kept_for_duty {
        "[{person.worker}]"
      } else {
        copy person.worker
      }
    })
    .join(" ")
}

fn cabins_on(client: TestClient, night: Int) -> Text {
  listed(client, night).map(person => "{person.worker}:{person.cabin}").join(" ")
}

data Flown is Json { grounded: Bool, outbound: List<Text>, homebound: List<Text> }

// A day's flights, as in "grounded, +ann -bo", where the second takes Ann out and Bo home.
fn flights(client: TestClient, date: Int) -> Text {
  json.decode<List<Flown>>(client.get("/flights/{march(date)}").json_at("flights"))
    .map(flight => {
      marks: List<Text> = if flight.grounded { ["grounded"] } else { [] }
      (marks + flight.outbound.map(it => "+{it}") + flight.homebound.map(it => "-{it}")).join(" ")
    })
    .join(", ")
}

test "those who are aboard stay until the clear day, on their shifts and in their cabins"
    with scenarios {
  with_ample_seats(manager => {
    _ = book(manager, "bo*", 2, 5)
    _ = book(manager, "ann", 2, 6)
    expect ground(manager, 5, 7).json_at("stranded") == `["ann","bo"]`
    expect muster(manager, 5) == "ann (bo)" and muster(manager, 6) == "(ann) (bo)"
    expect cabins_on(manager, 6) == "ann:b bo:a" and listed(manager, 6)[1].sleeps == "day"
    expect flights(manager, 5) == "grounded" and flights(manager, 7) == "-ann -bo"

    expect set_flight(manager, 6, "late", "18:00", 4).json_at("grounded") == "true"
    expect manager.delete("/flights/{march(5)}/noon").status() == 204
    expect flights(manager, 6) == "grounded, grounded" and aboard(manager, 7) == ""
  })
}

test "a grounding is refused if the backlog has no seats, or the stranded no lifeboat"
    with scenarios {
  with_ample_seats(manager => {
    _ = book(manager, "ann bo", 2, 5)
    _ = set_flight(manager, 7, "noon", "12:00", 1)
    no_seats = ground(manager, 5, 7)
    expect outcome(no_seats) == "409 no_seats_home" and no_seats.contains(march(7))
    expect manager.get("/groundings").body == `{"groundings":[]}`

    _ = set_flight(manager, 7, "late", "18:00", 19)
    outage = `{"kind":"station","name":"east","usable":1,"from":"2027-03-06","until":"2027-03-07"}`
    outage_id = manager.post("/outages", outage).text_at("id")
    no_places = ground(manager, 5, 7)
    expect outcome(no_places) == "409 no_lifeboat_places" and no_places.contains(march(6))

    expect manager.delete("/outages/{outage_id}").status() == 204
    expect outcome(ground(manager, 5, 7)) == "201"

    yesterday = `{"from":"2027-02-28","until":"2027-03-02"}`
    for body in [yesterday, days_json(11, 11), days_json(11, 26), days_json(12, 11)] {
      expect outcome(manager.post("/groundings", body)) == "400 bad_dates"
    }

    expect outcome(ground(manager, 11, 25)) == "201"
  })
}

test "groundings are listed earliest first, until they're over" with scenarios {
  with_ample_seats(manager => {
    ids = [(3, 4), (2, 9), (1, 2)].map(((from, until)) => grounded(manager, from, until))
    list = manager.get("/groundings")
    expect [0, 1, 2].map(n => list.text_at("groundings.{n}.id")) == ids.reversed()

    wait(day)
    expect manager.get("/groundings").json_at("groundings.0")
      == json.object().put("id", ids[1]).put("from", march(2)).put("until", march(9)).finish()
  })
}

test "later bookings and cancellations meet the same weather" with scenarios {
  with_ample_seats(manager => {
    _ = grounded(manager, 5, 7)
    _ = grounded(manager, 7, 8)
    first = book(manager, "ann", 2, 5)
    expect muster(manager, 7) == "(ann)" and flights(manager, 8) == "-ann"
    for team in ["di", "ann di?"] {
      expect outcome(request_job(manager, team, 6, 9)) == "409 grounded"
    }

    // She couldn't get out for her second job without the first.
    second = book(manager, "ann*", 6, 7)
    expect muster(manager, 6) == "ann" and listed(manager, 7)[0].sleeps == "day"
    expect outcome(manager.post("/jobs/{first}/cancel", "")) == "409 grounded"
    expect manager.post("/jobs/{second}/cancel", "").int_at("team.0.nights_stranded") == 1
    expect outcome(manager.post("/jobs/{first}/cancel", "")) == "200" and aboard(manager, 7) == ""
  })
}

test "of two idle medics, the one who is needed during a grounding is kept" with scenarios {
  with_ample_seats(manager => {
    _ = set_duty(manager, "medic", "ann bo")
    id = book(manager, "ann bo", 2, 5)
    _ = book(manager, "ann", 6, 7)
    _ = book(manager, "cy", 2, 5)
    _ = grounded(manager, 5, 7)
    expect outcome(manager.post("/jobs/{id}/cancel", "")) == "200"
    expect muster(manager, 4) == "[ann] cy" and muster(manager, 5) == "(ann) (cy)"
  })
}

fn medic(client: TestClient, night: Int) -> Text {
  client.get("/nights/{march(night)}").text_at("duties.medic")
}

test "someone who is reported away is stranded too, but fills no duty" with scenarios {
  with_ample_seats(manager => {
    _ = set_duty(manager, "medic", "ann cy")
    id = book(manager, "ann bo cy", 1, 10, "low")
    expect ground(manager, 5, 7).json_at("stranded") == "[]"
    expect outcome(request_job(manager, "di", 6, 9)) == "409 grounded"
    outage = `{"kind":"cabin","name":"a","from":"2027-03-06","until":"2027-03-07"}`
    expect outcome(manager.post("/outages/proposal", outage)) == "409 no_beds"

    report_away(manager, "ann", 6, 8)
    job = manager.get("/jobs/{id}")
    expect job.text_at("status") == "deferred" and job.text_at("stopped_from") == march(6)
    expect muster(manager, 6) == "(ann) (bo) (cy)" and medic(manager, 6) == "cy"
    expect outcome(manager.post("/workers/cy/absences", days_json(6, 7))) == "409 duty_unfilled"

    _ = book(manager, "bo", 6, 7)
    expect muster(manager, 6) == "(ann) bo (cy)" and flights(manager, 7) == "-ann -bo -cy"
    expect outcome(request_job(manager, "ann", 6, 7)) == "409 worker_away"
  })
}

test "the only one aboard can't be away if the duties rest on them" with scenarios {
  with_ample_seats(manager => {
    _ = set_duty(manager, "medic", "ann")
    _ = book(manager, "ann", 2, 5)
    report_away(manager, "ann", 5, 6)
    expect outcome(ground(manager, 5, 7)) == "409 duty_unfilled"
  })
}

test "a stranded medic is named again once her absence is taken back" with scenarios {
  with_ample_seats(manager => {
    _ = set_duty(manager, "medic", "ann cy")
    _ = book(manager, "ann cy", 2, 5)
    _ = grounded(manager, 5, 7)
    id = manager.post("/workers/ann/absences", days_json(6, 9)).text_at("id")
    expect medic(manager, 5) == "ann" and medic(manager, 6) == "cy"
    expect manager.delete("/workers/ann/absences/{id}").status() == 204
      and medic(manager, 6) == "ann"
  })
}

test "an absence or a replacement can't have someone fly out on a grounded day" with scenarios {
  with_ample_seats(manager => {
    _ = book(manager, "ann bo?", 2, 9)
    _ = book(manager, "cy", 2, 5)
    _ = grounded(manager, 5, 7)
    expect outcome(manager.post("/workers/bo/absences", days_json(3, 6))) == "409 grounded"
    report_away(manager, "bo", 3, 7)

    for (other, answer) in [("di", "409 grounded"), ("cy", "201")] {
      away = scenes.with_field(days_json(6, 7), "replacement", json.quote(other))
      expect outcome(manager.post("/workers/ann/absences", away)) == answer
    }

    expect muster(manager, 6) == "(ann) cy" and muster(manager, 7) == "ann bo"
  })
}

// Ann and Zoe are medics, and are stranded with Bo. They go home on the 7th, one at a time.
fn with_single_seats_home(scene: fn(TestClient)) {
  with_ample_seats(manager => {
    _ = manager.put("/workers/zoe", `{"name":"Zoe","department":"deck"}`)
    _ = set_duty(manager, "medic", "ann zoe")
    _ = book(manager, "ann bo zoe", 2, 5)
    for (name, hour) in [("noon", "12:00"), ("pm", "15:00"), ("late", "18:00")] {
      _ = set_flight(manager, 7, name, hour, 1)
    }

    _ = grounded(manager, 5, 7)
    expect flights(manager, 7) == "-ann, -bo, -zoe"
    scene(manager)
  })
}

test "a stranded medic who is still away isn't the last to leave" with scenarios {
  with_single_seats_home(manager => {
    report_away(manager, "zoe", 6, 8)
    expect flights(manager, 7).ends_with("-ann")
  })
}

test "she can't be reported still away once the other medic has left" with scenarios {
  with_single_seats_home(manager => {
    report_away(manager, "zoe", 6, 7)
    wait(6 * day + 4h)
    again = scenes.log_in("manager")
    expect outcome(again.post("/workers/zoe/absences", days_json(7, 8))) == "409 duty_unfilled"
  })
}
