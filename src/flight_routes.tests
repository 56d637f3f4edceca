import random
import server/scenarios { TestClient, wait }
import ./bodies { march }
import ./scenes {
  aboard, book, flights, ground, request_job, set_cabin, set_duty, set_flight, with_ample_seats,
  with_platform, with_server,
}

test "a day's flights are listed by time, and can be changed until they leave" with scenarios {
  with_server(manager => {
    expect manager.put("/flights/2027-03-01/a", `{"time":"15:00","seats":19}`).status() == 200
    expect manager.put("/flights/2027-03-01/b", `{"time":"10:00","seats":12}`).status() == 200
    expect manager.put("/flights/2027-03-01/c", `{"time":"08:00","seats":12}`).text_at("error")
      == "flight_left"
    expect manager.get("/flights/2027-03-01").text_at("flights.0.name") == "b"

    wait(2h)
    expect manager.put("/flights/2027-03-01/b", `{"time":"16:00","seats":12}`).text_at("error")
      == "flight_left"
    expect manager.delete("/flights/2027-03-01/b").text_at("error") == "flight_left"
    expect manager.delete("/flights/2027-03-01/a").status() == 204
    expect manager.get("/flights/2027-03-01").int_at("flights.size") == 1
  })
}

test "a job needs seats both ways" with scenarios {
  with_platform(manager => {
    expect request_job(manager, "ann", 11, 12).text_at("error") == "no_seats_out"
    expect request_job(manager, "ann", 2, 11).text_at("message")
      == "1 would fly home on 2027-03-11, with seats for 0"

    _ = book(manager, "ann bo", 2, 4)
    expect manager.get("/flights/2027-03-02").json_at("flights.0.outbound") == `["ann","bo"]`
    expect manager.get("/flights/2027-03-04").json_at("flights.0.homebound") == `["ann","bo"]`
  })
}

test "someone who goes straight on to another job stays aboard, and frees their seat"
    with scenarios {
  with_platform(manager => {
    _ = book(manager, "ann bo", 2, 4)
    _ = book(manager, "ann", 4, 6)
    flights = manager.get("/flights/2027-03-04")
    expect flights.json_at("flights.0.homebound") == `["bo"]`
      and flights.json_at("flights.0.outbound") == "[]"
  })
}

test "a flight loses seats only if its passengers fit on another" with scenarios {
  with_platform(manager => {
    _ = book(manager, "bo cy", 2, 4)
    expect set_flight(manager, 2, "noon", "12:00", 1).text_at("error") == "no_seats_out"
    expect manager.delete("/flights/2027-03-04/noon").text_at("error") == "no_seats_home"

    expect set_flight(manager, 2, "late", "16:00", 4).status() == 200
    expect set_flight(manager, 2, "noon", "12:00", 1).json_at("outbound") == `["bo"]`
    _ = book(manager, "ann", 2, 4)
    expect manager.get("/flights/2027-03-02").json_at("flights.1.outbound") == `["cy","ann"]`
  })
}

test "nobody is booked on a flight that has left" with scenarios {
  with_platform(manager => {
    _ = book(manager, "ann", 1, 4)
    wait(4h)
    expect request_job(manager, "bo", 1, 4).text_at("error") == "no_seats_out"
    _ = book(manager, "ann", 1, 5)  // She's there already.
  })
}

test "the last two holders can't be flown home one at a time" with scenarios {
  with_platform(manager => {
    _ = set_duty(manager, "medic", "ann")
    _ = set_duty(manager, "coxswain", "bo")
    for (name, hour) in [("noon", "12:00"), ("late", "16:00")] {
      _ = set_flight(manager, 4, name, hour, 1)
    }

    expect request_job(manager, "ann bo", 2, 4).text_at("error") == "no_handover"
  })
}

test "the first two holders can't be flown out one at a time" with scenarios {
  with_platform(manager => {
    _ = set_duty(manager, "medic", "ann")
    _ = set_duty(manager, "coxswain", "bo")
    for (name, hour) in [("noon", "12:00"), ("late", "16:00")] {
      _ = set_flight(manager, 2, name, hour, 1)
    }

    expect request_job(manager, "ann bo", 2, 4).text_at("error") == "no_handover"
  })
}

test "nobody lands on an empty platform until a flight can bring a medic and a coxswain"
    with scenarios {
  with_platform(manager => {
    _ = set_duty(manager, "medic", "ann")
    _ = set_duty(manager, "coxswain", "bo")
    _ = set_flight(manager, 11, "early", "08:00", 1)
    _ = set_flight(manager, 11, "late", "17:00", 5)
    _ = set_flight(manager, 12, "noon", "12:00", 5)
    _ = book(manager, "ann bo cy", 11, 12)

    flights = manager.get("/flights/2027-03-11")
    expect flights.json_at("flights.0.outbound") == "[]"
      and flights.json_at("flights.1.outbound") == `["ann","bo","cy"]`
  })
}

test "the last flight home is kept for the one who holds both duties" with scenarios {
  with_platform(manager => {
    _ = set_duty(manager, "medic", "ann bo")
    _ = set_duty(manager, "coxswain", "ann cy")
    _ = set_flight(manager, 4, "noon", "12:00", 2)
    _ = set_flight(manager, 4, "late", "16:00", 1)
    _ = book(manager, "ann bo cy", 2, 4)
    expect manager.get("/flights/2027-03-04").json_at("flights.1.homebound") == `["ann"]`
  })
}

test "a day has at most 50 flights" with scenarios {
  with_server(manager => {
    for n in 0..50 {
      expect set_flight(manager, 2, "{n}", "12:00", 1).status() == 200
    }

    expect set_flight(manager, 2, "more", "12:00", 1).status() == 409
  })
}

// Ann and Bo, and then Cy and Di, are booked until the 10th. Both of their days have just the
// flights `am` and `pm`, of two seats each.
fn with_two_full_flights(arrive: Int, am: Str, scene: fn(TestClient)) {
  with_ample_seats(manager => {
    for date in [arrive, 10] {
      expect manager.delete("/flights/{march(date)}/noon").status() == 204
      for (name, hour) in [("am", am), ("pm", "16:00")] {
        expect set_flight(manager, date, name, hour, 2).status() == 200
      }
    }

    for team in ["ann bo", "cy di"] { _ = book(manager, team, arrive, 10) }
    scene(manager)
  })
}

test "a flight that's saved again, or put back ten minutes, keeps its passengers" with scenarios {
  with_two_full_flights(2, "08:30", manager => {
    for (date, lists) in [(2, "+ann +bo, +cy +di"), (10, "-ann -bo, -cy -di")] {
      for hour in ["08:30", "08:40"] {
        expect set_flight(manager, date, "am", hour, 2).status() == 200
        expect flights(manager, date) == lists
      }
    }

    expect set_flight(manager, 2, "am", "08:40", 3).status() == 200
    expect flights(manager, 2) == "+ann +bo +cy, +di"
    expect set_flight(manager, 2, "am", "08:40", 2).status() == 200
    expect flights(manager, 2) == "+ann +bo, +di +cy"
  })
}

test "those who were listed on a flight that's put back are the ones aboard in the fog"
    with scenarios {
  with_two_full_flights(1, "09:30", manager => {
    expect set_flight(manager, 1, "am", "09:40", 2).status() == 200
    wait(1h)
    fog = ground(manager, 1, 4)
    expect aboard(manager, 1) == "ann bo" and fog.json_at("held_ashore") == `["cy","di"]`
  })
}

// Who is on each of a day's flights, by its name and the way that they go.
fn passenger_lists(client: TestClient, date: Int) -> Map<(Text, Text), List<Text>> {
  var lists = Map<(Text, Text), List<Text>>()
  for view in json.decode<FlightsView>(client.get("/flights/{march(date)}").body).flights {
    lists[(view.name, "out")] = view.outbound
    lists[(view.name, "home")] = view.homebound
  }

  lists
}

test "a flight loses only the passengers that it has no place for, whatever the change" (seed: u32)
    with scenarios {
  set_time_limit(5m)
  with_ample_seats(manager => {
    var rng = random.new(seed), jobs = List<Text>()
    _ = set_cabin(manager, "a", 4, "east")
    _ = manager.delete("/flights/2027-03-03/noon")
    for _ in 0..40 {
      before = passenger_lists(manager, 3)
      name = ["a", "b", "c", "d"][rng.below(4)]
      match rng.below(8) {
        0..=2 => _ = set_flight(manager, 3, name, "1{rng.below(3)}:00", 1 + rng.below(3))
        3 => _ = manager.delete("/flights/2027-03-03/{name}")
        4 => if rng.choice(jobs) is some(id) { _ = manager.post("/jobs/{id}/cancel", "") }
        else => {
          arrive = 2 + rng.below(2)
          badge = ["ann", "bo", "cy", "di", "ed", "flo"][rng.below(6)]
          reply = request_job(manager, badge, arrive, arrive + 1)
          if reply.status() == 201 { jobs.push(reply.text_at("id")) }
        }
      }

      after = passenger_lists(manager, 3)
      for (flight, way), list in after {
        earlier = before.get((flight, way)) else continue
        flying = earlier.filter(it => after.any(((_, other), all) => other == way and all.has(it)))
        expect flying.count(it => list.has(it)) == min(flying.size, list.size)
      }
    }
  })
}
