import server/scenarios { day, wait }
import ./bodies { job_json }
import ./scenes {
  aboard, book, new_planner, outcome, request_job, set_duty, with_ample_seats, with_platform,
}

test "urgent work bumps a whole job, except those who are needed for other jobs" with scenarios {
  with_platform(manager => {
    painting = book(manager, "ann bo cy", 2, 8, "low")
    _ = book(manager, "cy di", 2, 8)
    expect request_job(manager, "ed", 4, 6, "urgent", defer: []).text_at("error") == "no_beds"

    booked = request_job(manager, "ed", 4, 6, "urgent", defer: [painting])
    expect booked.int_at("deferred.0.team.2.nights_on_other_jobs") == 6
    expect aboard(manager, 2) == "cy di" and aboard(manager, 4) == "cy di ed"
    expect manager.get("/jobs/{painting}").text_at("bumped_by") == booked.text_at("id")
  })
}

test "a bumped team that's at work goes home on the flight that brings the urgent one"
    with scenarios {
  with_platform(manager => {
    painting = book(manager, "ann bo cy di", 1, 8, "low")
    wait(day)
    expect request_job(manager, "ed flo", 4, 6, "urgent", defer: [painting]).status() == 201
    expect aboard(manager, 3) == "ann bo cy di"
      and aboard(manager, 4) == "ed flo"
      and aboard(manager, 6) == ""
    expect manager.get("/flights/2027-03-04").int_at("flights.0.homebound.size") == 4
  })
}

test "nothing is deferred unless it's for the manager's urgent work, and makes enough room"
    with scenarios {
  with_platform(manager => {
    _ = set_duty(manager, "medic", "ann")
    (medic, repair) = (book(manager, "ann", 2, 9, "low"), book(manager, "bo cy", 2, 8, "urgent"))
    (painting, later) = (book(manager, "di", 2, 8, "low"), book(manager, "di", 8, 9, "low"))
    expect request_job(new_planner(manager, "deck"), "ed", 4, 6, "high", defer: [painting]).status()
      == 403
    expect request_job(manager, "ed", 4, 6, "high", defer: [painting]).text_at("error")
      == "not_urgent"
    expect request_job(manager, "ed", 4, 6, "urgent", defer: [repair]).text_at("error")
      == "cannot_defer"
    expect request_job(manager, "ed", 4, 6, "urgent", defer: [painting, later]).text_at("error")
      == "cannot_defer"
    expect request_job(manager, "ed flo", 4, 6, "urgent", defer: [painting]).text_at("error")
      == "no_beds"

    // She'd stay.
    expect request_job(manager, "ed", 4, 6, "urgent", defer: [medic]).text_at("error") == "no_beds"
    expect manager.get("/jobs").int_at("items.size") == 4 and aboard(manager, 4) == "ann bo cy di"
  })
}

test "a proposal can't name jobs to defer, and a request can't name an unknown one" with scenarios {
  with_ample_seats(manager => {
    id = book(manager, "ann", 2, 10)
    replies = [
      manager.post("/jobs/proposal", job_json("bo", 3, 5, "urgent", defer: [id])),
      request_job(manager, "bo", 3, 5, "urgent", defer: [id, "nothing"]),
      request_job(manager, "bo", 3, 5, "urgent", replaces: "nothing"),
    ]

    expect replies.map(reply => outcome(reply))
      == ["400 bad_request", "400 unknown_job", "400 unknown_job"]
    booked = manager.get("/jobs")
    expect booked.int_at("items.size") == 1 and booked.text_at("items.0.id") == id
    expect aboard(manager, 3) == "ann"
  })
}

test "one who holds both duties is kept, if there's no room for two others" with scenarios {
  with_platform(manager => {
    _ = set_duty(manager, "medic", "ann bo")
    _ = set_duty(manager, "coxswain", "ann cy")
    painting = book(manager, "ann bo cy", 2, 8, "low")
    expect request_job(manager, "di ed flo", 4, 6, "urgent", defer: [painting]).status() == 201
    expect aboard(manager, 4) == "ann di ed flo"
  })
}
