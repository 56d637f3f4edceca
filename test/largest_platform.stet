// Runs the built server on real sockets and files, with the largest platform that it allows: 1,000
// beds, 20 stations and 50 duties, full on every night for two years, with the longest names. Every
// route that can change all of those nights has to save its change.
import json { Json }
import web
import ./support/rig { Booked, Days, Job, Outage, Place, Platform, Proposal, horizon, long_name }

data Grounded is Json { id: Text, stranded: List<Text>, held_ashore: List<Text> }

// A job from tomorrow to the horizon, for the workers numbered from `first`.
fn long_job(platform: Platform, priority: Str, first: Int, size: Size, defer: [Text] = []) -> Job {
  team = List.filled_by(size, n => Place {
    worker: long_name("w", first + n),
    sleeps: if n < size / 2 { "day" } else { "night" },
  })

  Job { priority, arrive: platform.date(1), depart: platform.date(horizon), team, defer }
}

fn set_up(platform: Platform) {
  platform.set_up(stations: 20, workers: 1_200)
  for n in 0..50 { set_duty(platform, n, first: 0) }
  for day in [1, 15, 16, 30, horizon] { platform.add_flights(day, 6) }

  _ = platform.book(long_job(platform, "high", 0, 200))
  for n in 2..10 { _ = platform.book(long_job(platform, "low", 100 * n, 100)) }
}

// It's held by the workers from `first` up to 200.
fn set_duty(platform: Platform, number: Int, first: Int) {
  holders = List.filled_by(200 - first, n => long_name("w", first + n))
  platform.put("/duties/{long_name("d", number)}", json.object().put("holders", holders).finish())
}

fn expect_aboard(platform: Platform, count: Int) {
  if platform.aboard(horizon - 1) != count { panic("the list should have {count} people") }
}

// Grounds the flights for 14 days.
fn ground(platform: Platform, days_ahead: Int) -> Grounded {
  body =
    json.encode(Days { from: platform.date(days_ahead), until: platform.date(days_ahead + 14) })
  _ = platform.api.post("/groundings/proposal", :json(body))
  platform.api.post_json<Grounded>("/groundings", body)
}

// Fog delays everyone, and then strands a team in the last 48 beds, until it's lifted.
fn weather_fog(platform: Platform) {
  if ground(platform, 1).held_ashore.size != 952 { panic("everyone should be held ashore") }
  visit = Job {
    ..long_job(platform, "low", 1_152, 48),
    arrive: platform.date(15),
    depart: platform.date(16),
  }

  _ = platform.book(visit)
  fog = ground(platform, 16)
  if fog.stranded.size != 48 { panic("the team should be stranded") }
  platform.delete("/groundings/{fog.id}")
}

// Everyone in that job is essential, so losing one of them releases the whole team.
fn take_off(platform: Platform, id: Str) {
  from = "{platform.date(30)}"
  platform.delete("/jobs/{id}/team/{long_name("w", 1_000)}?from={from}")
}

// Each of the other routes that can rewrite the list of every night. The absence defers a
// team, which leaves room for the rest.
fn change_every_night(platform: Platform) {
  (from, until) = (platform.date(30), platform.date(horizon))
  absence = json.encode(Days { from, until })
  _ = platform.api.post("/workers/{long_name("w", 200)}/absences", :json(absence))

  set_duty(platform, 0, first: 1)
  platform.delete("/duties/{long_name("d", 0)}")
  platform.delete("/cabins/{long_name("c", 0)}")
  cabin = json.object().put("beds", 2).put("station", long_name("s", 2))
  platform.put("/cabins/{long_name("c", 1)}", cabin.finish())
  platform.put("/stations/{long_name("s", 3)}", `{"places":40}`)

  outage = json.encode(Outage { name: long_name("s", 4), from, until })
  platform.delete("/outages/{platform.api.post_json<Booked>("/outages", outage).id}")

  extra = platform.book(Job { ..long_job(platform, "low", 1_000, 100), arrive: from })
  _ = platform.api.request("/jobs/{extra.id}/cancel", web.Request { method: "POST" })
}

fn main() {
  var platform = Platform.new()
  set_up(platform)
  expect_aboard(platform, 1_000)

  // Room for 152 takes two whole teams of 100.
  defer = platform.api.post_json<Proposal>(
    "/jobs/proposal",
    json.encode(long_job(platform, "urgent", 1_000, 152)),
  ).defer
  urgent = platform.book(long_job(platform, "urgent", 1_000, 152, defer))
  weather_fog(platform)
  expect_aboard(platform, 952)
  take_off(platform, urgent.id)
  expect_aboard(platform, 800)
  change_every_night(platform)

  platform.restart()
  expect_aboard(platform, 700)
  platform.stop()
}
