import server/scenarios { day, wait }
import ./bodies { march, outage_json }
import ./scenes { aboard, book, request_job, set_duty, with_platform }

test "a cabin that's out of use is emptied, and takes no bookings until it's back" with scenarios {
  with_platform(manager => {
    _ = book(manager, "ann bo", 2, 8)
    expect manager.post("/outages", outage_json("cabin", "z", 4, 6, usable: 0)).text_at("error")
      == "unknown_cabin"
    id = manager.post("/outages", outage_json("cabin", "a", 4, 6, usable: 0)).text_at("id")
    expect manager.get("/nights/2027-03-03").text_at("people.0.cabin") == "a"
    for night in 4..8 {
      expect manager.get("/nights/{march(night)}").text_at("people.0.cabin") == "b"
    }

    expect manager.get("/nights/2027-03-05").int_at("capacity") == 2
    expect request_job(manager, "cy", 5, 8).text_at("error") == "no_beds"
    _ = book(manager, "cy", 6, 8)

    expect manager.get("/outages").text_at("outages.0.id") == id
    expect manager.delete("/outages/{id}").status() == 204
    _ = book(manager, "cy", 5, 8)
  })
}

test "of two outages, the worse counts, and neither adds room" with scenarios {
  with_platform(manager => {
    for (usable, from) in [(1, 4), (3, 3), (9, 2)] {
      expect manager.post("/outages", outage_json("station", "east", from, 6, usable)).status()
        == 201
    }

    capacities = [2, 3, 4, 6].map(night => manager.get("/nights/{march(night)}").int_at("capacity"))
    expect capacities == [4, 3, 1, 4]
  })
}

test "when a lifeboat is lost, jobs are sent home, lowest priority first, and the medic stays"
    with scenarios {
  with_platform(manager => {
    _ = set_duty(manager, "medic", "ann")
    (painting, repair) =
      (book(manager, "ann bo cy", 1, 8, "low"), book(manager, "di", 1, 8, "urgent"))
    wait(day)
    expect manager.post("/outages", outage_json("station", "east", 2, 6, usable: 2))
        .text_at("error")
      == "no_lifeboat_places"
    expect manager.post("/outages/proposal", outage_json("station", "east", 2, 6, usable: 2))
        .json_at("defer")
      == json.encode([painting])
    expect manager.post("/outages/proposal", outage_json("station", "east", 2, 6, usable: 0))
        .json_at("defer")
      == json.encode([painting, repair])

    added =
      manager.post("/outages", outage_json("station", "east", 2, 6, usable: 2, defer: [painting]))
    expect aboard(manager, 1) == "ann bo cy di" and aboard(manager, 2) == "ann di"
    expect manager.get("/jobs/{painting}").text_at("outage") == added.text_at("id")
  })
}

test "nobody changes cabin for an outage that was called off" with scenarios {
  with_platform(manager => {
    _ = book(manager, "ann bo", 2, 8)
    id = manager.post("/outages", outage_json("cabin", "a", 4, 6, usable: 0)).text_at("id")
    expect manager.delete("/outages/{id}").status() == 204
    for night in 2..8 {
      expect manager.get("/nights/{march(night)}").text_at("people.0.cabin") == "a"
    }
  })
}
