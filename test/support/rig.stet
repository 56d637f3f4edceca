// For the scripts that run the built server on real sockets and files. Each starts in an empty
// folder, with the program's path in PROGRAM, a free port in PORT, and its address in URL.
import exec
import json { Json }
import settings
import time
import web

data Session is Json { token: Text }
pub data Place is Json { worker: Text, sleeps: Text, essential: Bool = true }

pub data Job is Json {
  title: Text = "Work",
  department: Text = "deck",
  priority: Text,
  arrive: time.Date,
  depart: time.Date,
  team: List<Place>,
  defer: List<Text> = [],
}

pub data Proposal is Json { defer: List<Text> }
pub data Days is Json { from: time.Date, until: time.Date }

pub data Outage is Json {
  kind: Text = "station",
  name: Text,
  from: time.Date,
  until: time.Date,
  defer: List<Text> = [],
}

pub data Booked is Json { id: Text }
data Night is Json { aboard: Int }

pub const horizon = 730

// A badge or the like, with as many characters as it may have.
pub fn long_name(kind: Str, number: Int) -> Text { "{kind}{number}".pad_end(32, '-') }

// Starts the server, and waits until it says that it's ready.
fn start(data_folder: Str) -> exec.Child {
  program = settings.program("PROGRAM") else panic("PROGRAM isn't set")
  options = exec.Start {
    output: :pipe,
    error: :discard,
    overrides: exec.any_environment(),
    env: [
      exec.Variable { name: "DATA", value: data_folder },
      exec.Variable { name: "MANAGER_NAME", value: "manager" },
      exec.Variable { name: "MANAGER_PASSWORD", value: "a long password" },
    ],
  }

  :started(server) = exec.start(program, options) else panic("the server didn't start")
  if Exec.stream(server, :output)?.next() is none { panic("the server didn't start") }
  server
}

// `api` is logged in as a manager, and fails unless it gets a 2xx.
pub type Platform { pub api: web.Client, today: time.Date, data_folder: Text, server: exec.Child }

pub fn Platform.new(data_folder: Str = "data") -> Platform {
  url = settings.url("URL") else panic("URL isn't set")
  var api = web.Client { site: web.site(url), timeout: 2m }, server = start(data_folder)
  session = api.post_json<Session>("/login", `{"name":"manager","password":"a long password"}`)
  api.auth = web.bearer_from_secret(copy session.token, url)
  Platform { api, today: time.date(Clock.now()), data_folder, server }
}

// It kills the server, so that only what's really on the disk is left.
pub fn Platform.restart(edit self) {
  _ = exec.stop(@server, :kill, 0s)
  @server = start(@data_folder)
}

pub fn Platform.stop(self) {
  if exec.stop(@server, :term, 30s) is not :exited(0) { panic("the server didn't stop cleanly") }
}

pub fn Platform.date(self, days_ahead: Int) -> time.Date {
  @today.plus_days(days_ahead) else panic("that's a date")
}

pub fn Platform.put(self, path: Url, body: json.Whole) {
  _ = @api.request(path, web.Request { method: "PUT", body: :json(body) })
}

pub fn Platform.delete(self, path: Url) { _ = @api.request(path, web.Request { method: "DELETE" }) }

// 1,000 beds in double cabins, with as many lifeboat places. All have long names.
pub fn Platform.set_up(self, stations: Int, workers: Int) {
  for n in 0..stations {
    @put("/stations/{long_name("s", n)}", json.object().put("places", 1_000 / stations).finish())
  }

  for n in 0..500 {
    cabin = json.object().put("beds", 2).put("station", long_name("s", n % stations))
    @put("/cabins/{long_name("c", n)}", cabin.finish())
  }

  for n in 0..workers {
    @put("/workers/{long_name("w", n)}", `{"name":"A worker","department":"deck"}`)
  }
}

// Each has 200 seats.
pub fn Platform.add_flights(self, days_ahead: Int, count: Int) {
  date = "{@date(days_ahead)}"
  for n in 0..count {
    @put("/flights/{date}/{long_name("f", n)}", `{"time":"12:00","seats":200}`)
  }
}

pub fn Platform.book(self, job: Job) -> Booked { @api.post_json<Booked>("/jobs", json.encode(job)) }

pub fn Platform.aboard(self, days_ahead: Int) -> Int {
  date = "{@date(days_ahead)}"
  @api.get_json<Night>("/nights/{date}").aboard
}
