// A job for the nights 1 to 8. Ann is essential throughout. Bo helps on the nights 2 and 3, and is
// essential on 6 and 7.
fn sample_job() -> Job {
  nights = Span { first: 1, end: 9 }
  ann = Place { worker: "ann", sleeps: :night, is_essential: true, nights }
  team: List<Place> = [
    ann,
    Place { ..ann, worker: "bo", is_essential: false, nights: Span { first: 2, end: 4 } },
    Place { ..ann, worker: "bo", nights: Span { first: 6, end: 8 } },
  ]

  Job { title: "Work", department: "deck", priority: :low, nights, team }
}

fn Job.stays(self) -> Text {
  @team.map(place => "{place.worker} {place.nights.first}-{place.nights.end}").join(", ")
}

test "taking off an essential worker defers the job, but never for a night before `from`" {
  (today, from, stopped_from, stays) = each(
    (0, 0, 1, "ann 1-9"),
    (0, 1, 1, "ann 1-9"),
    (1, 1, 6, "ann 1-9"),
    (0, 2, 6, "ann 1-9"),
    (0, 3, 6, "ann 1-9, bo 2-3"),
    (0, 7, 7, "ann 1-9, bo 2-4, bo 6-7"),
  )

  var job = sample_job()
  job.take_off("bo", from, today)
  expect job.stop == Stop { from: stopped_from, reason: :lost_worker("bo") }
  expect job.stays() == stays
}

test "a job that was to stop anyway is deferred afresh only if it loses more nights" {
  stop = Stop { from: each(6, 7), reason: :bumped_by("leak") }
  var job = Job { ..sample_job(), stop, rebooked_as: "again" }
  job.take_off("bo", 3, 0)
  expect job.stays() == "ann 1-9, bo 2-3" and job.end() == 6
  expect if stop.from == 6 {
    job.stop == stop and job.status() is :rebooked
  } else {
    job.status() is :deferred
  }
}
