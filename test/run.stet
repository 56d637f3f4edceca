// Runs the built server on real sockets and files, with the largest platform that it allows: 1,000
// beds, 20 stations and 50 duties, full on every night for two years.
import json { Json }
import web
import ./support/rig { Booked, Days, Job, Place, Platform, Proposal, horizon }

data Grounded is Json { id: Text, stranded: List<Text>, held_ashore: List<Text> }

// A job from tomorrow to the horizon, for the workers numbered from `first`.
fn long_job(platform: Platform, priority: Str, first: Int, size: Size, defer: [Text] = []) -> Job {
  team = List.filled_by(size, n => Place {
    worker: "w{first + n}",
    sleeps: if n < size / 2 { "day" } else { "night" },
  })

  Job { priority, arrive: platform.date(1), depart: platform.date(horizon), team, defer }
}

fn set_up(platform: Platform) {
  for n in 0..20 { platform.put("/stations/s{n}", `{"places":50}`) }
  for n in 0..500 {
    platform.put("/cabins/c{n}", json.object().put("beds", 2).put("station", "s{n % 20}").finish())
  }

  for n in 0..1_200 {
    platform.put("/workers/w{n}", `{"name":"A worker","department":"deck"}`)
  }

  holders = List.filled_by(200, n => "w{n}")
  for n in 0..50 {
    platform.put("/duties/d{n}", json.object().put("holders", holders).finish())
  }

  for day in [1, 15, 16, 30, horizon] {
    date = "{platform.date(day)}"
    for n in 0..6 {
      platform.put("/flights/{date}/f{n}", `{"time":"12:00","seats":200}`)
    }
  }

  _ = platform.api.post("/jobs", :json(json.encode(long_job(platform, "high", 0, 200))))
  for n in 2..10 {
    _ = platform.api.post("/jobs", :json(json.encode(long_job(platform, "low", 100 * n, 100))))
  }
}

fn expect_aboard(platform: Platform, count: Int) {
  if platform.aboard(horizon - 1) != count { panic("the list should have {count} people") }
}

// Grounds the flights for 14 days.
fn ground(platform: Platform, days_ahead: Int) -> Grounded {
  body =
    json.encode(Days { from: platform.date(days_ahead), until: platform.date(days_ahead + 14) })
  _ = platform.api.post("/groundings/proposal", :json(body))
  platform.api.post_json<Grounded>("/groundings", body)
}

// Fog delays everyone, and then strands a team in the last 48 beds, until it's lifted.
fn weather_fog(platform: Platform) {
  if ground(platform, 1).held_ashore.size != 952 { panic("everyone should be held ashore") }
  visit = Job {
    ..long_job(platform, "low", 1_152, 48),
    arrive: platform.date(15),
    depart: platform.date(16),
  }

  _ = platform.api.post("/jobs", :json(json.encode(visit)))
  fog = ground(platform, 16)
  if fog.stranded.size != 48 { panic("the team should be stranded") }
  _ = platform.api.request("/groundings/{fog.id}", web.Request { method: "DELETE" })
}

// Everyone in that job is essential, so losing one of them releases the whole team.
fn take_off(platform: Platform, id: Str) {
  from = "{platform.date(30)}"
  _ = platform.api.request("/jobs/{id}/team/w1000?from={from}", web.Request { method: "DELETE" })
}

fn main() {
  var platform = Platform.new()
  set_up(platform)
  expect_aboard(platform, 1_000)

  // Room for 152 takes two whole teams of 100.
  defer = platform.api.post_json<Proposal>(
    "/jobs/proposal",
    json.encode(long_job(platform, "urgent", 1_000, 152)),
  ).defer
  urgent = platform.api.post_json<Booked>(
    "/jobs",
    json.encode(long_job(platform, "urgent", 1_000, 152, defer)),
  )
  weather_fog(platform)
  expect_aboard(platform, 952)
  take_off(platform, urgent.id)

  platform.restart()
  expect_aboard(platform, 800)
  platform.stop()
}
