import server/scenarios { day, wait }
import ./scenes { aboard, book, new_planner, request_absence, request_job, set_duty, with_platform }

test "a job that loses an essential worker is deferred with its team, except those on other jobs"
    with scenarios {
  with_platform(manager => {
    id = book(manager, "ann bo cy?", 2, 8)
    _ = book(manager, "cy di", 3, 6)
    expect request_absence(manager, "ann", 7, 9).text_at("deferred.0.from") == "2027-03-02"
    expect aboard(manager, 2) == "" and aboard(manager, 3) == "cy di" and aboard(manager, 6) == ""

    job = manager.get("/jobs/{id}")
    expect job.text_at("status") == "deferred" and job.text_at("lost_worker") == "ann"
  })
}

test "a job that's under way goes on until the day that its essential worker leaves"
    with scenarios {
  with_platform(manager => {
    _ = book(manager, "ann bo", 1, 8)
    wait(day)
    expect request_absence(manager, "ann", 4, 5).status() == 201
    expect aboard(manager, 3) == "ann bo" and aboard(manager, 4) == "" and aboard(manager, 5) == ""
    expect manager.get("/flights/2027-03-04").json_at("flights.0.homebound") == `["ann","bo"]`
  })
}

test "a job goes on without someone who isn't essential, or who is away only after it"
    with scenarios {
  with_platform(manager => {
    _ = book(manager, "ann bo?", 2, 8)
    expect request_absence(manager, "ann", 8, 9).int_at("deferred.size") == 0
    expect request_absence(manager, "bo", 4, 6).int_at("deferred.size") == 0
    expect aboard(manager, 3) == "ann bo"
      and aboard(manager, 5) == "ann"
      and aboard(manager, 6) == "ann bo"
  })
}

test "the last medic can be away only if she's replaced, which needs no spare bed" with scenarios {
  with_platform(manager => {
    _ = set_duty(manager, "medic", "ann ed")
    id = book(manager, "ann", 2, 8)
    _ = book(manager, "bo cy di", 2, 8)
    expect request_absence(manager, "ann", 4, 6).text_at("error") == "duty_unfilled"
    expect request_absence(manager, "ann", 4, 6, "flo").text_at("error") == "duty_unfilled"
    expect request_absence(manager, "ann", 4, 6, "ann").text_at("error") == "worker_away"

    expect request_absence(manager, "ann", 4, 6, "ed").status() == 201
    expect aboard(manager, 4) == "bo cy di ed" and aboard(manager, 6) == "ann bo cy di"
    expect manager.get("/jobs/{id}").text_at("status") == "booked"
  })
}

test "the last medic stays when her job loses someone else" with scenarios {
  with_platform(manager => {
    _ = set_duty(manager, "medic", "ann")
    _ = book(manager, "ann bo cy", 2, 8)
    _ = book(manager, "di", 2, 5)
    expect request_absence(manager, "bo", 2, 8).int_at("deferred.0.team.0.nights_kept_for_duty")
      == 3
    expect aboard(manager, 4) == "ann di" and aboard(manager, 5) == ""
    expect request_absence(manager, "ann", 3, 4).text_at("error") == "duty_unfilled"
  })
}

test "someone who is away can't be booked until their department takes that back" with scenarios {
  with_platform(manager => {
    (deck, wells) = (new_planner(manager, "deck"), new_planner(manager, "wells"))
    expect request_absence(wells, "ann", 3, 4).status() == 403
    id = request_absence(deck, "ann", 3, 4).text_at("id")
    expect wells.get("/workers/ann/absences").text_at("absences.0.until") == "2027-03-04"
    expect request_job(deck, "bo ann?", 2, 5).text_at("error") == "worker_away"

    expect wells.delete("/workers/ann/absences/{id}").status() == 403
    expect deck.delete("/workers/ann/absences/{id}").status() == 204
    _ = book(deck, "bo ann?", 2, 5)
  })
}

test "one essential worker can't stand in for another on the same job" with scenarios {
  with_platform(manager => {
    _ = book(manager, "ann bo cy?", 2, 8)
    expect request_absence(manager, "ann", 4, 6, "bo").text_at("error") == "already_essential"
    expect aboard(manager, 4) == "ann bo cy"

    // Someone who isn't essential can step up, or be covered for.
    expect request_absence(manager, "ann", 4, 6, "cy").status() == 201
      and aboard(manager, 4) == "bo cy"
    expect request_absence(manager, "bo", 5, 7, "cy").text_at("error") == "already_essential"
    expect request_absence(manager, "bo", 6, 7, "cy").status() == 201
      and aboard(manager, 6) == "ann cy"
    expect request_absence(manager, "cy", 2, 3, "bo").status() == 201
      and aboard(manager, 2) == "ann bo"
  })
}

test "a job is deferred from the first night lost, if its worker has several places in it"
    with scenarios {
  with_platform(manager => {
    _ = book(manager, "ann bo", 1, 9)
    expect request_absence(manager, "ann", 4, 5, "zed").text_at("error") == "unknown_worker"
    expect request_absence(manager, "cy", 4, 5, "zed").text_at("error") == "unknown_worker"
    expect request_absence(manager, "ann", 4, 5, "ed").status() == 201
    expect request_absence(manager, "ann", 3, 7).text_at("deferred.0.from") == "2027-03-03"
    expect aboard(manager, 2) == "ann bo" and aboard(manager, 4) == ""
  })
}

test "the medic who is still aboard is kept, if the other would have no flight back out"
    with scenarios {
  with_platform(manager => {
    _ = set_duty(manager, "medic", "ann bo")
    _ = book(manager, "ann bo cy", 1, 8)
    _ = book(manager, "ann", 1, 4)
    _ = book(manager, "di", 1, 8)
    _ = manager.delete("/flights/2027-03-04/noon")
    expect request_absence(manager, "cy", 2, 8).status() == 201
    expect aboard(manager, 3) == "ann di" and aboard(manager, 4) == "ann di"
  })
}
