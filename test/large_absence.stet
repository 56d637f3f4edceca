// One absence defers 5,000 jobs of 200, and its reply names everyone in them.
import json { Json }
import web
import ./support/rig { Days, Job, Place, Platform, long_name }

data Deferred is Json { job: Text }
data Reported is Json { deferred: List<Deferred> }

const days = 500

fn main() {
  platform = Platform.new()
  platform.set_up(stations: 1, workers: 200)
  for day in 1..=days + 1 { platform.add_flights(day, 1) }

  team = List.filled_by(200, n => Place { worker: long_name("w", n), sleeps: "night" })
  for day in 1..=days {
    job = Job {
      priority: "low",
      arrive: platform.date(day),
      depart: platform.date(day + 1),
      team: copy team,
    }

    for _ in 0..10 { _ = platform.book(job) }
  }

  absence = json.encode(Days { from: platform.date(1), until: platform.date(days + 1) })
  reply = platform.api.request("/workers/{long_name("w", 0)}/absences", web.Request {
    method: "POST",
    body: :json(absence),
    max_body: 1 << 30,
  })

  if json.decode<Reported>(reply.body).deferred.size != 10 * days or platform.aboard(days) != 0 {
    panic("every job should be deferred")
  }

  platform.stop()
}
