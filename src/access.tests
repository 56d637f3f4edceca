// Who may cancel or rebook a job, or take a worker off it.
import server/scenarios { TestClient }
import ./bodies { job_json }
import ./job { Priority, Status }
import ./scenes {
  aboard, book, new_planner, outcome, report_away, request_absence, request_job, with_two_beds,
}

test "only a manager cancels urgent work" with scenarios {
  with_two_beds(manager => {
    (pat, quin) = (new_planner(manager, "deck"), new_planner(manager, "drill"))
    painting = book(pat, "ann bo", 3, 10, "low")
    leak = "/jobs/{request_job(manager, "cy", 3, 10, "urgent", defer: [painting]).text_at("id")}"

    expect outcome(pat.post("{leak}/cancel", "")) == "403 manager_only"
    expect outcome(pat.post("{leak}/cancel?from=2027-03-06", "")) == "403 manager_only"
    expect outcome(quin.post("{leak}/cancel", "")) == "403 other_department"
    expect manager.get(leak).text_at("status") == "booked" and aboard(manager, 3) == "cy"
    expect outcome(manager.post("{leak}/cancel", "")) == "200"
  })
}

test "a planner's absence may defer urgent work, but only a manager rebooks it" with scenarios {
  with_two_beds(manager => {
    pat = new_planner(manager, "deck")
    leak = book(manager, "cy", 3, 10, "urgent")
    report_away(pat, "cy", 3, 5)
    expect manager.get("/jobs/{leak}").text_at("status") == "deferred"

    instead = job_json("ann", 6, 7, "low", replaces: leak)
    expect outcome(pat.post("/jobs", instead)) == "403 manager_only"
    expect outcome(pat.post("/jobs/{leak}/cancel", "")) == "403 manager_only"
    expect aboard(manager, 6) == ""
    expect manager.get("/jobs?status=deferred").text_at("items.0.id") == leak

    expect outcome(manager.post("/jobs", instead)) == "201"
    expect manager.get("/jobs/{leak}").text_at("status") == "rebooked"
  })
}

test "a planner may name a replacement for their worker on urgent work" with scenarios {
  with_two_beds(manager => {
    leak = book(manager, "cy", 3, 10, "urgent")
    expect outcome(request_absence(new_planner(manager, "deck"), "cy", 3, 5, "bo")) == "201"
    expect manager.get("/jobs/{leak}").text_at("status") == "booked" and aboard(manager, 3) == "bo"
  })
}

test "a planner cancels their department's routine work, whoever booked it" with scenarios {
  with_two_beds(manager => {
    id = book(manager, "ann", 3, 10, "high")
    expect outcome(new_planner(manager, "deck").post("/jobs/{id}/cancel", "")) == "200"
  })
}

// Books a job that's under way from the 1st of March, and brings it to that status from the 5th.
fn job_with_status(manager: TestClient, priority: Priority, status: Status) -> Text {
  id = book(manager, "cy", 1, 10, priority.name)
  if status is :deferred | :rebooked { report_away(manager, "cy", 5, 6) }
  if status is :rebooked {
    _ = manager.post("/jobs", job_json("cy", 6, 10, replaces: id))
  }

  if status is :canceled { _ = manager.post("/jobs/{id}/cancel?from=2027-03-05", "") }
  expect manager.get("/jobs/{id}").text_at("status") == status.name
  id
}

// Each way to rebook or cancel the job, as a path and a body. Some would be refused anyway, for
// their dates or for the job's status.
fn attempts_on(id: Str, department: Str) -> List<(Text, Text)> {
  [
    ("/jobs", job_json("ann", 7, 6, department: department, replaces: id)),
    ("/jobs", job_json("ann", 6, 7, department: department, replaces: id)),
    ("/jobs/{id}/cancel?from=2027-02-01", ""),
    ("/jobs/{id}/cancel?from=2027-03-10", ""),
    ("/jobs/{id}/cancel?from=2027-03-03", ""),
    ("/jobs/{id}/cancel", ""),
  ]
}

test "a planner is refused for urgent work and no other, whatever its status and the dates"
    with scenarios {
  with_two_beds(manager => {
    (pat, quin) = (new_planner(manager, "deck"), new_planner(manager, "drill"))
    priority = each(Priority.all)
    id = job_with_status(manager, priority, each(Status.all))

    plan = (manager.get("/jobs/{id}").body, aboard(manager, 6))
    others = attempts_on(id, "drill")
    for n, (path, body) in attempts_on(id, "deck") {
      reply = pat.post(path, body)
      if priority is :urgent {
        expect outcome(reply) == "403 manager_only"
        expect outcome(quin.post(path, others[n].1)) == "403 other_department"
        expect (manager.get("/jobs/{id}").body, aboard(manager, 6)) == plan
      } else {
        expect reply.status() is 200 | 201 | 400 | 409
      }
    }
  })
}

test "taking a worker off gets the same 403 as canceling, whatever else is wrong" with scenarios {
  with_two_beds(manager => {
    priority = each(Priority.all)
    id = job_with_status(manager, priority, each(Status.all))
    for department in ["drill", "deck"] {
      planner = new_planner(manager, department)
      if department == "deck" and priority is not :urgent { continue }
      refusal = outcome(planner.post("/jobs/{id}/cancel", ""))
      expect refusal.starts_with("403")
      for rest in ["cy", "zed", "cy?from=2027-02-01", "cy?from=2027-03-10"] {
        expect outcome(planner.delete("/jobs/{id}/team/{rest}")) == refusal
      }
    }
  })
}
