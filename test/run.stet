// Runs the built server on real sockets and files, with the largest platform that it allows: 1,000
// beds, 20 stations and 50 duties, full on every night for two years.
//
// This starts in an empty folder, with the program's path in PROGRAM, a free port in PORT, and its
// address in URL.
import exec
import json { Json }
import settings
import time
import web

data Session is Json { token: Text }
data Place is Json { worker: Text, sleeps: Text }

data Job is Json {
  title: Text,
  department: Text,
  priority: Text,
  arrive: time.Date,
  depart: time.Date,
  team: List<Place>,
  defer: List<Text>,
}

data Proposal is Json { defer: List<Text> }
data Days is Json { from: time.Date, until: time.Date }
data Grounded is Json { id: Text, stranded: List<Text>, held_ashore: List<Text> }
data Booked is Json { id: Text }
data Night is Json { aboard: Int }

const horizon = 730

// Starts the server, and waits until it says that it's ready.
fn start() -> exec.Child {
  program = settings.program("PROGRAM") else panic("PROGRAM isn't set")
  options = exec.Start {
    output: :pipe,
    error: :discard,
    overrides: exec.any_environment(),
    env: [
      exec.Variable { name: "MANAGER_NAME", value: "manager" },
      exec.Variable { name: "MANAGER_PASSWORD", value: "a long password" },
    ],
  }

  :started(server) = exec.start(program, options) else panic("the server didn't start")
  if Exec.stream(server, :output)?.next() is none { panic("the server didn't start") }
  server
}

type Platform { api: web.Client, today: time.Date }

fn Platform.date(self, days_ahead: Int) -> time.Date {
  @today.plus_days(days_ahead) else panic("that's a date")
}

fn Platform.put(self, path: Url, body: json.Whole) {
  _ = @api.request(path, web.Request { method: "PUT", body: :json(body) })
}

// A job from tomorrow to the horizon, for the workers numbered from `first`.
fn Platform.job(self, priority: Str, first: Int, size: Size, defer: [Text] = []) -> Job {
  team = List.filled_by(size, n => Place {
    worker: "w{first + n}",
    sleeps: if n < size / 2 { "day" } else { "night" },
  })

  Job {
    title: "Work",
    department: "deck",
    priority,
    arrive: @date(1),
    depart: @date(horizon),
    team,
    defer,
  }
}

fn Platform.set_up(self) {
  for n in 0..20 { @put("/stations/s{n}", `{"places":50}`) }
  for n in 0..500 {
    @put("/cabins/c{n}", json.object().put("beds", 2).put("station", "s{n % 20}").finish())
  }

  for n in 0..1_200 {
    @put("/workers/w{n}", `{"name":"A worker","department":"deck"}`)
  }

  holders = List.filled_by(200, n => "w{n}")
  for n in 0..50 {
    @put("/duties/d{n}", json.object().put("holders", holders).finish())
  }

  for date in ["{@date(1)}", "{@date(15)}", "{@date(16)}", "{@date(30)}", "{@date(horizon)}"] {
    for n in 0..6 { @put("/flights/{date}/f{n}", `{"time":"12:00","seats":200}`) }
  }

  _ = @api.post("/jobs", :json(json.encode(@job("high", 0, 200))))
  for n in 2..10 {
    _ = @api.post("/jobs", :json(json.encode(@job("low", 100 * n, 100))))
  }
}

fn Platform.expect_aboard(self, count: Int) {
  date = "{@date(horizon - 1)}"
  if @api.get_json<Night>("/nights/{date}").aboard != count {
    panic("the list should have {count} people")
  }
}

// Grounds the flights for 14 days.
fn Platform.ground(self, days_ahead: Int) -> Grounded {
  body = json.encode(Days { from: @date(days_ahead), until: @date(days_ahead + 14) })
  _ = @api.post("/groundings/proposal", :json(body))
  @api.post_json<Grounded>("/groundings", body)
}

// Fog delays everyone, and then strands a team in the last 48 beds, until it's lifted.
fn Platform.weather_fog(self) {
  if @ground(1).held_ashore.size != 952 { panic("everyone should be held ashore") }
  visit = Job { ..@job("low", 1_152, 48), arrive: @date(15), depart: @date(16) }
  _ = @api.post("/jobs", :json(json.encode(visit)))
  fog = @ground(16)
  if fog.stranded.size != 48 { panic("the team should be stranded") }
  _ = @api.request("/groundings/{fog.id}", web.Request { method: "DELETE" })
}

// Everyone in that job is essential, so losing one of them releases the whole team.
fn Platform.take_off(self, id: Str) {
  from = "{@date(30)}"
  _ = @api.request("/jobs/{id}/team/w1000?from={from}", web.Request { method: "DELETE" })
}

fn main() {
  url = settings.url("URL") else panic("URL isn't set")
  var api = web.Client { site: web.site(url), timeout: 2m }, server = start()
  session = api.post_json<Session>("/login", `{"name":"manager","password":"a long password"}`)
  api.auth = web.bearer_from_secret(copy session.token, url)

  platform = Platform { api, today: time.date(Clock.now()) }
  platform.set_up()
  platform.expect_aboard(1_000)

  // Room for 152 takes two whole teams of 100.
  defer = platform.api.post_json<Proposal>(
    "/jobs/proposal",
    json.encode(platform.job("urgent", 1_000, 152)),
  ).defer
  urgent =
    platform.api.post_json<Booked>("/jobs", json.encode(platform.job("urgent", 1_000, 152, defer)))
  platform.weather_fog()
  platform.expect_aboard(952)
  platform.take_off(urgent.id)

  // It's really on the disk.
  _ = exec.stop(server, :kill, 0s)
  server = start()
  platform.expect_aboard(800)
  if exec.stop(server, :term, 30s) is not :exited(0) { panic("the server didn't stop cleanly") }
}
