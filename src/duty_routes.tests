import server/scenarios { day, wait }
import ./scenes { book, request_job, set_duty, with_platform }

test "nobody is booked for a night on which a duty would be unfilled" with scenarios {
  with_platform(manager => {
    expect set_duty(manager, "medic", "ann bo").status() == 200
    _ = book(manager, "ann", 2, 5)
    refused = request_job(manager, "cy", 3, 6)
    expect refused.text_at("error") == "duty_unfilled"
    expect refused.text_at("message") == "nobody aboard would hold the duty medic on 2027-03-05"

    _ = book(manager, "bo", 5, 7)
    _ = book(manager, "cy", 3, 6)
    expect manager.get("/nights/2027-03-04").text_at("duties.medic") == "ann"
    expect manager.get("/nights/2027-03-05").text_at("duties.medic") == "bo"
  })
}

test "a duty can't be added or taken from someone if that leaves it unfilled" with scenarios {
  with_platform(manager => {
    _ = book(manager, "ann", 2, 5)
    expect set_duty(manager, "medic", "bo").text_at("error") == "duty_unfilled"
    expect set_duty(manager, "medic", "ann zed").text_at("error") == "unknown_worker"
    expect set_duty(manager, "medic", "ann bo").status() == 200
    expect set_duty(manager, "medic", "bo").text_at("error") == "duty_unfilled"
    expect manager.get("/duties").json_at("duties.0.holders") == `["ann","bo"]`

    expect manager.delete("/duties/medic").status() == 204
    expect manager.get("/nights/2027-03-02").json_at("duties") == `{}`
  })
}

test "a duty can't be given only to someone who is still on their way out" with scenarios {
  with_platform(manager => {
    _ = set_duty(manager, "medic", "ann bo")
    _ = book(manager, "ann", 1, 2)
    _ = book(manager, "bo", 2, 5)
    wait(day)  // Ann is aboard, and Bo relieves her at noon.
    expect set_duty(manager, "medic", "bo").text_at("error") == "duty_unfilled"
    expect set_duty(manager, "coxswain", "bo").text_at("error") == "duty_unfilled"

    wait(4h)
    expect set_duty(manager, "medic", "bo").status() == 200
  })
}
