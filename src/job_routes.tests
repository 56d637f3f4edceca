import server/scenarios { TestClient, day, wait }
import ./scenes {
  aboard, book, job_json, march, new_planner, outcome, replacing, report_away, set_duty, set_flight,
  with_platform, with_two_beds,
}

test "a job is booked whole, or not at all" with scenarios {
  with_platform(manager => {
    id = book(manager, "ann bo cy", 2, 5)
    expect manager.get("/jobs/{id}").text_at("team.2.depart") == "2027-03-05"

    refused = scenes.request_job(manager, "di ed", 4, 8)
    expect refused.status() == 409 and refused.text_at("error") == "no_beds"
    expect refused.text_at("message") == "5 would be aboard on 2027-03-04, with usable beds for 4"
    expect aboard(manager, 4) == "ann bo cy" and aboard(manager, 5) == ""

    _ = book(manager, "di ed", 5, 8)          // A bed is free on the day that its sleeper leaves.
    _ = book(manager, "ann bo cy flo", 3, 5)  // Three of these have beds already.
  })
}

test "a refusal says what is short" with scenarios {
  with_platform(manager => {
    _ = book(manager, "ann bo cy", 2, 5)
    expect scenes.request_job(manager, "di*", 2, 5).text_at("error") == "no_cabins_for_shifts"
    expect scenes.request_job(manager, "ann*", 2, 5).text_at("error") == "two_shifts"
    expect manager.put("/stations/east", `{"places":3}`).status() == 200
    expect scenes.request_job(manager, "di", 2, 5).text_at("error") == "no_lifeboat_places"
  })
}

test "a worker can join for part of a job" with scenarios {
  with_platform(manager => {
    whole = job_json("ann bo", 2, 6)
    expect manager.post("/jobs", whole.replace(`"bo",`, `"bo","depart":"2027-03-07",`))
        .text_at("error")
      == "bad_dates"
    expect manager.post("/jobs", whole.replace(`"bo",`, `"bo","arrive":"2027-03-04",`)).status()
      == 201
    expect aboard(manager, 3) == "ann" and aboard(manager, 4) == "ann bo"
  })
}

test "a team is registered workers, each named once, of whom one is essential" with scenarios {
  with_platform(manager => {
    for team in ["", "zed", "ann ann", "ann?"] {
      expect scenes.request_job(manager, team, 2, 5).status() == 400
    }
  })
}

test "a planner requests only their department's jobs, and no urgent ones" with scenarios {
  with_platform(manager => {
    (deck, wells) = (new_planner(manager, "deck"), new_planner(manager, "wells"))
    expect scenes.request_job(wells, "ann", 2, 5).text_at("error") == "other_department"
    expect scenes.request_job(deck, "ann", 2, 5, "urgent").text_at("error") == "manager_only"
    expect scenes.request_job(deck, "ann", 2, 5, "high").status() == 201
  })
}

test "a canceled job's team is released, except those on other jobs" with scenarios {
  with_platform(manager => {
    id = book(manager, "ann bo", 2, 6)
    _ = book(manager, "bo", 4, 8)
    expect new_planner(manager, "wells").post("/jobs/{id}/cancel", "").status() == 403

    reply = new_planner(manager, "deck").post("/jobs/{id}/cancel", "")
    expect reply.int_at("team.0.nights_released") == 4
    expect reply.int_at("team.1.nights_released") == 2
      and reply.int_at("team.1.nights_on_other_jobs") == 2
    expect aboard(manager, 3) == "" and aboard(manager, 4) == "bo"
    expect manager.get("/flights/2027-03-04").json_at("flights.0.outbound") == `["bo"]`
    expect manager.get("/jobs/{id}").text_at("status") == "canceled"
  })
}

test "a team that has landed needs a flight home" with scenarios {
  with_platform(manager => {
    id = book(manager, "ann", 1, 6)
    wait(4h)
    expect manager.post("/jobs/{id}/cancel", "").text_at("error") == "no_seats_home"
    expect manager.post("/jobs/{id}/cancel?from=2027-03-06", "").text_at("error") == "job_over"
    expect manager.post("/jobs/{id}/cancel?from=2027-03-03", "").status() == 200
    expect aboard(manager, 2) == "ann" and aboard(manager, 3) == ""

    expect set_flight(manager, 1, "late", "18:00", 4).status() == 200
    expect manager.post("/jobs/{id}/cancel", "").status() == 200
    flights = manager.get("/flights/2027-03-01")
    expect flights.json_at("flights.0.outbound") == `["ann"]`
      and flights.json_at("flights.1.homebound") == `["ann"]`
  })
}

test "the last medic stays when her job is canceled, until she's replaced or everyone leaves"
    with scenarios {
  with_platform(manager => {
    _ = set_duty(manager, "medic", "ann di")
    id = book(manager, "ann bo", 1, 9)
    _ = book(manager, "cy", 1, 7)
    wait(day)
    expect manager.post("/jobs/{id}/cancel", "").int_at("team.0.nights_kept_for_duty") == 5
    expect aboard(manager, 1) == "ann bo cy"
      and aboard(manager, 6) == "ann cy"
      and aboard(manager, 7) == ""
    expect manager.get("/nights/2027-03-02").json_at("people.0.kept_for_duty") == "true"

    _ = book(manager, "di", 4, 7)
    expect aboard(manager, 3) == "ann cy" and aboard(manager, 4) == "cy di"
    expect manager.get("/flights/2027-03-04").json_at("flights.0.homebound") == `["ann"]`
  })
}

test "a deferred job is listed until its planner rebooks it, which they can do once"
    with scenarios {
  with_platform(manager => {
    deck = new_planner(manager, "deck")
    id = book(deck, "ann bo", 2, 5)
    again = job_json("ann bo", 6, 9).replace(`"title"`, "\"replaces\":\"{id}\",\"title\"")
    expect deck.post("/jobs", again).text_at("error") == "not_deferred"

    _ = deck.post("/workers/ann/absences", `{"from":"2027-03-02","until":"2027-03-04"}`)
    expect deck.get("/jobs?status=deferred&department=deck").text_at("items.0.id") == id
    expect deck.get("/jobs?status=deferred&department=wells").int_at("items.size") == 0

    rebooked = deck.post("/jobs", again).text_at("id")
    expect deck.get("/jobs?status=deferred").int_at("items.size") == 0
    expect deck.get("/jobs?status=rebooked").text_at("items.0.rebooked_as") == rebooked
    expect deck.get("/jobs").text_at("items.0.id") == rebooked
    expect deck.post("/jobs", again).text_at("error") == "not_deferred"
  })
}

test "a job that was to stop early is deferred like any other, if it loses a worker before then"
    with scenarios {
  with_platform(manager => {
    id = book(manager, "ann bo", 1, 9)
    if each(true, false) {
      expect manager.post("/jobs/{id}/cancel?from=2027-03-07", "").status() == 200
    } else {
      _ = manager.post("/workers/bo/absences", `{"from":"2027-03-07","until":"2027-03-08"}`)
      rest = job_json("ann bo", 8, 10).replace(`"title"`, "\"replaces\":\"{id}\",\"title\"")
      expect manager.post("/jobs", rest).status() == 201
    }

    _ = manager.post("/workers/ann/absences", `{"from":"2027-03-03","until":"2027-03-04"}`)
    expect manager.get("/jobs/{id}").text_at("status") == "deferred"
    expect manager.get("/jobs?status=deferred").text_at("items.0.lost_worker") == "ann"

    again = job_json("ann bo", 4, 7).replace(`"title"`, "\"replaces\":\"{id}\",\"title\"")
    expect manager.post("/jobs", again).status() == 201
  })
}

test "a rebooked job stays rebooked through a helper's day off" with scenarios {
  with_two_beds(manager => {
    pat = new_planner(manager, "deck")
    id = book(pat, "ann bo?", 1, 10)
    report_away(pat, "ann", 6, 7)
    again = replacing(id, job_json("ann", 7, 10))
    rebooked = pat.post("/jobs", again).text_at("id")

    report_away(pat, "bo", 3, 4)
    job = pat.get("/jobs/{id}")
    expect job.text_at("status") == "rebooked" and job.text_at("rebooked_as") == rebooked
    expect job.text_at("stopped_from") == "2027-03-06"
    expect outcome(pat.post("/jobs", again)) == "409 not_deferred"
  })
}

// Books 500 jobs of 200 places, back to back from the 2nd of March. The first has three nights.
fn fill_with_work(manager: TestClient, planner: TestClient) {
  badges = List.filled_by(200, n => "w{n}")
  _ = manager.put("/stations/east", `{"places":300}`)
  for n in 0..13 {
    _ = manager.put("/cabins/{n}", `{"beds":16,"station":"east"}`)
  }

  for badge in badges {
    _ = planner.put("/workers/{badge}", `{"name":"A","department":"deck"}`)
  }

  _ = set_flight(manager, 2, "noon", "12:00", 200)
  body = job_json(badges.join(" "), 2, 1).replace(badges.join(" "), "Work")
  var arrive = calendar.day_of(Clock.now()) + 1
  for n in 0..500 {
    depart = arrive + if n == 0 { 3 } else { 1 }
    _ = manager.put("/flights/{date_of(depart)}/noon", `{"time":"12:00","seats":200}`)
    dated = body.replace(march(2), "{date_of(arrive)}").replace(march(1), "{date_of(depart)}")
    expect planner.post("/jobs", dated).status() == 201
    arrive = depart
  }
}

test "planners can't pass the limit on booked work, and it doesn't hold up urgent work"
    with scenarios {
  set_time_limit(120s)
  with_platform(manager => {
    deck = new_planner(manager, "deck")
    fill_with_work(manager, deck)
    splitting = `{"from":"2027-03-03","until":"2027-03-04","replacement":"ann"}`
    replies = [
      scenes.request_job(deck, "bo", 3, 4),
      deck.post("/workers/w0/absences", splitting),
      scenes.request_job(manager, "bo", 3, 4, "urgent"),
    ]

    expect replies.map(reply => reply.status()) == [409, 409, 201]
  })
}
