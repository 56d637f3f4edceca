// For the scripts that run the built server on real sockets and files. Each starts in an empty
// folder, with the program's path in PROGRAM, a free port in PORT, and its address in URL.
import exec
import json { Json }
import settings
import time
import web

data Session is Json { token: Text }
pub data Place is Json { worker: Text, sleeps: Text, essential: Bool = true }

pub data Job is Json {
  title: Text = "Work",
  department: Text = "deck",
  priority: Text,
  arrive: time.Date,
  depart: time.Date,
  team: List<Place>,
  defer: List<Text> = [],
}

pub data Proposal is Json { defer: List<Text> }
pub data Days is Json { from: time.Date, until: time.Date }
pub data Booked is Json { id: Text }
data Night is Json { aboard: Int }

pub const horizon = 730

// Starts the server, and waits until it says that it's ready.
fn start() -> exec.Child {
  program = settings.program("PROGRAM") else panic("PROGRAM isn't set")
  options = exec.Start {
    output: :pipe,
    error: :discard,
    overrides: exec.any_environment(),
    env: [
      exec.Variable { name: "MANAGER_NAME", value: "manager" },
      exec.Variable { name: "MANAGER_PASSWORD", value: "a long password" },
    ],
  }

  :started(server) = exec.start(program, options) else panic("the server didn't start")
  if Exec.stream(server, :output)?.next() is none { panic("the server didn't start") }
  server
}

// `api` is logged in as the manager, and fails unless it gets a 2xx.
pub type Platform { pub api: web.Client, today: time.Date, server: exec.Child }

pub fn Platform.new() -> Platform {
  url = settings.url("URL") else panic("URL isn't set")
  var api = web.Client { site: web.site(url), timeout: 2m }, server = start()
  session = api.post_json<Session>("/login", `{"name":"manager","password":"a long password"}`)
  api.auth = web.bearer_from_secret(copy session.token, url)
  Platform { api, today: time.date(Clock.now()), server }
}

// It kills the server, so that only what's really on the disk is left.
pub fn Platform.restart(edit self) {
  _ = exec.stop(@server, :kill, 0s)
  @server = start()
}

pub fn Platform.stop(self) {
  if exec.stop(@server, :term, 30s) is not :exited(0) { panic("the server didn't stop cleanly") }
}

pub fn Platform.date(self, days_ahead: Int) -> time.Date {
  @today.plus_days(days_ahead) else panic("that's a date")
}

pub fn Platform.put(self, path: Url, body: json.Whole) {
  _ = @api.request(path, web.Request { method: "PUT", body: :json(body) })
}

pub fn Platform.aboard(self, days_ahead: Int) -> Int {
  date = "{@date(days_ahead)}"
  @api.get_json<Night>("/nights/{date}").aboard
}
