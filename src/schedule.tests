// Random days on the platform, through the server's routes.
import json
import random { Rng }
import time
import server/scenarios { Reply, TestClient, wait }
import ./bodies { grounding_json, job_json, march, outage_json }
import ./bumping
import ./duty
import ./grounding
import ./people
import ./proposal
import ./samples { day_sleepers, job_for }
import ./scenes {
  aboard, book, flights, ground, outcome, request_absence, set_cabin, set_duty, set_flight, subsets,
  take_off, with_platform,
}
import ./site

const badges = ["ann", "bo", "cy", "di", "ed", "flo"]
const medics = ["ann", "bo", "ed"]

fn pick(edit rng: Rng, choices: [Str]) -> Text { copy choices[rng.below(choices.size)] }

// A few nights from today on, before the last flight.
fn some_dates(edit rng: Rng, today: Int) -> (Int, Int) {
  first = today + rng.below(10 - today)
  (first, min(first + 1 + rng.below(5), 10))
}

// A job as the model sees it. It runs on the nights from `first` to just before `end`.
data Booking {
  id: Text = "",
  essential: List<Text>,
  others: List<Text>,
  first: Int,
  end: Int,
  priority: Text,
  missed: Set<(Text, Int)> = Set(),  // by those who were held ashore, or taken off
}

fn some_booking(edit rng: Rng, today: Int, is_urgent: Bool) -> Booking {
  var team = badges.map<Text>(badge => badge)
  rng.shuffle(edit team)
  (first, end) = some_dates(edit rng, today)
  others = team[1..1 + rng.below(3)]
  priority: Text = if is_urgent { "urgent" } else { pick(edit rng, ["low", "normal", "high"]) }
  Booking { essential: team[..1], others, first, end, priority }
}

fn Booking.is_urgent(self) -> Bool { @priority == "urgent" }

fn Booking.body(self, defer: List<Text>? = none) -> Text {
  team = (@essential + @others).map(badge => {
    "{badge}{if @others.has(badge) { "?" } else { "" }}{if day_sleepers.has(badge) { "*" } else { "" }}"
  })

  job_json(team.join(" "), @first, @end, @priority, defer: defer)
}

// Asks for a proposal, and accepts it. One that's given has to work, and has to need every job in
// it. `body` makes the request, given its `defer`.
fn accept_proposal(
  manager: TestClient,
  path: Str,
  body: fn(List<Text>?) -> Text,
) -> (List<Text>, Reply) {
  proposal = manager.post("{path}/proposal", body(none))
  if proposal.status() != 200 {
    expect manager.post(path, body(none)).status() == proposal.status()
    return ([], proposal)
  }

  ids = json.decode<List<Text>>(proposal.json_at("defer"))
  for spared in ids {
    expect manager.post(path, body(ids.filter(id => id != spared))).status() == 409
  }

  accepted = manager.post(path, body(ids))
  expect accepted.status() == 201 and accepted.json_at("deferred") == proposal.json_at("deferred")
  (ids, accepted)
}

// The spec, for a platform of two double cabins that always has enough seats. `lists` is who was
// aboard on each night before this step.
data Model {
  today: Int = 1,
  jobs: List<Booking> = [],
  away: Set<(Text, Int)> = Set(),
  groundings: Map<Text, (Int, Int)> = Map(),
  lists: List<List<Text>> = List<List<Text>>.filled(11, []),
}

fn Model.stop(edit self, id: Str, from: Int) {
  for edit job in @jobs {
    if job.id == id {
      job.end = if job.first > @today { job.first } else { min(job.end, from) }
    }
  }
}

fn Model.is_grounded(self, night: Int) -> Bool {
  @groundings.any((_, (from, until)) => from <= night < until)
}

// Each list that would be right for the night, given the one before. There's a choice only of which
// idle medic stays.
fn Model.right_lists(self, night: Int, last_night: List<Text>) -> List<List<Text>> {
  teams = @jobs
    .filter(job => job.first <= night < job.end)
    .flat_map(job => job.essential + job.others.filter(badge => not job.missed.has((badge, night))))
  working = Set.of(teams).keys().filter(badge => not @away.has((badge, night))).sorted()
  if @is_grounded(night) {
    has_medic = last_night.any(badge => medics.has(badge) and not @away.has((badge, night)))
    is_right = working.all(badge => last_night.has(badge)) and (has_medic or last_night.is_empty())
    return if is_right { [last_night] } else { [] }
  }

  if working.is_empty() or working.any(badge => medics.has(badge)) { return [working] }
  idle_medics = @lists[night].filter(badge => medics.has(badge) and not @away.has((badge, night)))
  idle_medics.map(medic => (working + [medic]).sorted())
}

fn fits(list: [Text]) -> Bool {
  by_day = list.count(badge => day_sleepers.has(badge))
  by_day.ceil_div(2) + (list.size - by_day).ceil_div(2) <= 2
}

fn Model.works(self) -> Bool {
  var ways: List<List<Text>> = [@lists[@today - 1]]
  for night in @today..10 {
    ways =
      Set.of(ways.flat_map(last => @right_lists(night, last))).keys().filter(list => fits(list))
  }

  not ways.is_empty()
}

// Grounds the flights or lifts a grounding, as `step` takes other steps.
fn Model.change_weather(edit self, edit rng: Rng, manager: TestClient) -> Bool {
  if rng.below(3) == 0 and rng.choice(@groundings.keys()) is some(id) {
    _ = @groundings.swap_remove(id)
    return manager.delete("/groundings/{id}").status() == 204
  }

  from = @today + rng.below(10 - @today)
  until = min(from + 1 + rng.below(2), 10)
  reply = ground(manager, from, until)
  is_done = reply.status() == 201
  @groundings[if is_done { reply.text_at("id") } else { "refused" }] = (from, until)

  var clear_day = until, delayed = List<Text>(), deferred = List<Text>()
  while @is_grounded(clear_day) { clear_day += 1 }
  on_board = @lists[from - 1]
  for edit job in @jobs {
    if max(job.first, from) >= min(job.end, clear_day) { continue }
    for badge in job.others.filter(it => not on_board.has(it)) {
      for night in from..clear_day { job.missed.add((badge, night)) }
    }

    if job.essential.all(badge => on_board.has(badge)) { continue }
    if job.end > clear_day { delayed.push(job.id) } else { deferred.push(job.id) }
    job.first = min(clear_day, job.end)  // Any job that started earlier has its team aboard.
  }

  if not is_done { return false }
  held =
    Set.of(@lists[from..clear_day].flat_map(list => list)).keys().filter(it => not on_board.has(it))
  expect reply.json_at("held_ashore") == json.encode(held.sorted())
  expect reply.json_at("delayed") == json.encode(delayed)
  expect List.filled_by(reply.int_at("deferred.size"), n => reply.text_at("deferred.{n}.job"))
    == deferred
  true
}

// Takes anyone off any job, as `step` takes other steps.
fn Model.take_off(edit self, edit rng: Rng, manager: TestClient) -> Bool {
  if @jobs.is_empty() { return true }
  edit job = @jobs[rng.below(@jobs.size)]
  team = job.essential + job.others
  badge = if rng.below(8) == 0 { pick(edit rng, badges) } else { copy team[rng.below(team.size)] }
  from = @today + rng.below(max(job.end - @today, 0) + 1)
  reply = take_off(manager, job.id, badge, from)

  has_night = team.has(badge) and any night in max(from, job.first)..job.end {
    not job.missed.has((badge, night)) and not @away.has((badge, night))
  }

  expect (outcome(reply) == "409 not_on_job") == not has_night
  if not has_night { return true }
  for night in from..job.end { job.missed.add((badge, night)) }
  if job.essential.has(badge) { job.end = max(from, job.first) }
  reply.status() == 200
}

// Takes one step on the server and in the model, and returns whether the server agreed to it.
fn Model.step(edit self, edit rng: Rng, manager: TestClient) -> Bool {
  match rng.below(10) {
    0..=5 => {
      var job = some_booking(edit rng, @today, is_urgent: rng.below(4) == 0)
      team = job.essential + job.others
      if @away.any(((badge, night)) => team.has(badge) and job.first <= night < job.end) {
        return true
      }

      (ids, reply) = if job.is_urgent() {
        accept_proposal(manager, "/jobs", defer => job.body(defer))
      } else {
        (List<Text>(), manager.post("/jobs", job.body()))
      }

      is_booked = reply.status() == 201
      for other in copy @jobs {
        // If there's no proposal, deferring everything that could be mustn't work either.
        may_go = job.is_urgent()
          and not other.is_urgent()
          and max(other.first, job.first) < min(other.end, job.end)
        expect may_go or not ids.has(other.id)
        if ids.has(other.id) or (may_go and not is_booked) { @stop(other.id, job.first) }
      }

      if is_booked { job.id = reply.text_at("id") }
      @jobs.push(job)
      is_booked
    }
    6 => {
      job = rng.choice(@jobs.filter(it => max(it.first, @today) < it.end)) else return true
      @stop(job.id, @today)
      manager.post("/jobs/{job.id}/cancel", "").status() == 200
    }
    7 | 8 => @take_off(edit rng, manager)
    else => {
      (badge, (from, until)) = (pick(edit rng, badges), some_dates(edit rng, @today))
      for night in from..until { @away.add((badge, night)) }
      for job in copy @jobs {
        if job.essential.has(badge) and max(from, job.first) < min(until, job.end) {
          @stop(job.id, max(from, job.first))
        }
      }

      request_absence(manager, badge, from, until).status() == 201
    }
  }
}

fn compare_with_model(seed: u32, has_fog: Bool) {
  with_platform(manager => {
    _ = set_duty(manager, "medic", medics.join(" "))
    var rng = random.new(seed), model = Model {}
    for step in 1..=40 {
      var next = copy model
      is_done = if has_fog and rng.below(4) == 0 {
        next.change_weather(edit rng, manager)
      } else {
        next.step(edit rng, manager)
      }

      expect is_done == next.works()
      if is_done { model = next }

      for night in 1..10 {
        list = aboard(manager, night).words().map<Text>(badge => badge)
        expect if is_done and night >= model.today {
          model.right_lists(night, model.lists[night - 1]).has(list)
        } else {
          list == model.lists[night]
        }

        model.lists[night] = list
      }

      if step % 10 == 0 {
        wait(24h)
        model.today += 1
      }
    }
  })
}

test "the server agrees with a plain model of the spec" (seed: u32) with scenarios {
  set_time_limit(5m)
  compare_with_model(seed, has_fog: false)
}

test "the server agrees with the model as groundings come and go" (seed: u32) with scenarios {
  set_time_limit(5m)
  compare_with_model(seed, has_fog: true)
}

fn any_outage(edit rng: Rng, manager: TestClient, from: Int, until: Int) -> Reply {
  (name, usable) = (pick(edit rng, ["a", "c", "east", "west"]), rng.below(3))
  kind = if name.size == 1 { "cabin" } else { "station" }
  accept_proposal(
    manager,
    "/outages",
    defer => outage_json(kind, name, from, until, usable, defer),
  ).1
}

// Whatever the answer, no other job changes, and nor does any day before `from`.
fn take_anyone_off(edit rng: Rng, manager: TestClient, from: Int) -> Reply {
  jobs = manager.get("/jobs")
  if jobs.int_at("items.size") == 0 { return jobs }
  job = "items.{rng.below(jobs.int_at("items.size"))}"
  badge = jobs.text_at("{job}.team.{rng.below(jobs.int_at("{job}.team.size"))}.worker")
  id = jobs.text_at("{job}.id")

  untouched = all_but(manager, id, from)
  reply = take_off(manager, id, badge, from)
  expect all_but(manager, id, from) == untouched
  reply
}

// All that's shown of the other jobs, and of the days before `from`.
fn all_but(manager: TestClient, id: Str, from: Int) -> List<Text> {
  var shown = List<Text>()
  for status in job.Status.all {
    page = manager.get("/jobs?status={status.name}&limit=100")
    for n in 0..page.int_at("items.size") {
      if page.text_at("items.{n}.id") != id { shown.push(page.json_at("items.{n}")) }
    }
  }

  for day in 1..from {
    for list in ["nights", "flights"] { shown.push(manager.get("/{list}/{march(day)}").body) }
  }

  shown
}

fn any_change(edit rng: Rng, manager: TestClient, today: Int) -> Reply {
  (from, until) = some_dates(edit rng, today)
  (badge, other) = (pick(edit rng, badges), pick(edit rng, badges))
  (flight, hour) =
    (pick(edit rng, ["noon", "early", "late"]), pick(edit rng, ["07:00", "12:00", "18:00"]))
  match rng.below(17) {
    0..=3 => {
      job = some_booking(edit rng, today, is_urgent: false)
      manager.post("/jobs", job.body())
    }
    4 | 5 => {
      job = some_booking(edit rng, today, is_urgent: true)
      accept_proposal(manager, "/jobs", defer => job.body(defer)).1
    }
    6 => any_outage(edit rng, manager, from, until)
    7 => request_absence(manager, badge, from, until)
    8 => request_absence(manager, badge, from, until, other)
    9 | 10 => set_flight(manager, from, flight, hour, 1 + rng.below(3))
    11 => {
      third = pick(edit rng, ["ann", "bo"])  // so that nobody need hold both duties
      set_duty(manager, pick(edit rng, ["medic", "coxswain"]), "{badge} {other} {third}")
    }
    12 => {
      (beds, station) = (1 + rng.below(3), pick(edit rng, ["east", "west"]))
      set_cabin(manager, pick(edit rng, ["a", "b", "c"]), beds, station)
    }
    13 => manager.put(
      "/workers/{badge}",
      json.object().put("name", other).put("department", "deck").finish(),
    )
    14 | 15 => take_anyone_off(edit rng, manager, from)
    else => {
      jobs = manager.get("/jobs")
      if jobs.int_at("items.size") == 0 { return jobs }
      id = jobs.text_at("items.{rng.below(jobs.int_at("items.size"))}.id")
      manager.post("/jobs/{id}/cancel?from={march(from)}", "")
    }
  }
}

// It's most often for today or soon after, when flights may have left.
fn any_weather(edit rng: Rng, manager: TestClient, today: Int) -> Reply {
  list = manager.get("/groundings")
  count = list.int_at("groundings.size")
  if rng.below(3) < count {
    return manager.delete("/groundings/{list.text_at("groundings.{rng.below(count)}.id")}")
  }

  from = today + rng.below(1 + rng.below(4))
  body = grounding_json(from, from + 1 + rng.below(2))
  (asked, sent) = (manager.post("/groundings/proposal", body), manager.post("/groundings", body))
  if sent.status() == 201 {
    expect sent.body == "\{\"id\":{sent.json_at("id")},{asked.body[1..]}"
  } else {
    expect sent.body == asked.body
  }

  sent
}

// A change that the audit has to stop gets a 500, so this fails if the scheduler ever breaks a
// rule.
fn make_any_changes(seed: u32, has_fog: Bool) {
  with_platform(manager => {
    _ = manager.put("/stations/west", `{"places":2}`)
    _ = set_cabin(manager, "c", 3, "west")
    var rng = random.new(seed), past = Map<Text, Text>()
    for step in 0..100 {
      today = 1 + (9 + step) / 24
      expect any_change(edit rng, manager, today).status() is 200 | 201 | 409
      if has_fog and rng.below(4) == 0 {
        expect any_weather(edit rng, manager, today).status() is 201 | 204 | 409
      }

      // All that's shown of a day stays the same once it has passed.
      for list in ["nights", "flights"] {
        path = "/{list}/{march(max(today - 1 - step % 2, 1))}"
        shown = manager.get(path).body
        expect today == 1 or past.get_or_insert(path, shown) == shown
      }

      wait(1h)
    }
  })
}

test "no mix of small flights, outages, duties and passing hours breaks a rule" (seed: u32)
    with scenarios {
  set_time_limit(5m)
  make_any_changes(seed, has_fog: false)
}

test "nor does any such mix with groundings and liftings" (seed: u32) with scenarios {
  set_time_limit(5m)
  make_any_changes(seed, has_fog: true)
}

fn all_lists(manager: TestClient) -> List<Text> {
  List.filled_by(10, n => manager.get("/nights/{march(n + 1)}").body + flights(manager, n + 1))
}

test "whatever has happened, saving a flight again or a minute later changes no list" (seed: u32)
    with scenarios {
  set_time_limit(5m)
  with_platform(manager => {
    _ = manager.put("/stations/west", `{"places":2}`)
    _ = set_cabin(manager, "c", 3, "west")
    var rng = random.new(seed)
    for date in 1..=10 {
      _ = set_flight(manager, date, "noon", "12:00", 1 + rng.below(2))
      _ = set_flight(manager, date, "last", "20:00", 3)
    }

    for _ in 0..30 { _ = any_change(edit rng, manager, 1) }
    _ = any_weather(edit rng, manager, 1)
    wait(1h * rng.below(10))

    lists = all_lists(manager)
    for date in 1..=10 {
      for flight in json.parse(manager.get("/flights/{march(date)}").body).at("flights").items() {
        (name, hour) = (flight.at("name").text(), flight.at("time").text())
        reply = set_flight(manager, date, name, hour, flight.at("seats").int())
        expect reply.status() == 200 or (date == 1 and outcome(reply) == "409 flight_left")
      }

      expect set_flight(manager, date, "last", "20:01", 3).status() == 200
    }

    expect all_lists(manager) == lists
  })
}

// Whether these people could stay for the rest of the plan. `crews` is who works on each night.
fn could_stay(people: [Text], crews: [List<Text>], duties: [List<Text>]) -> Bool {
  holders = duties.map(duty => duty.filter(badge => people.has(badge)))
  fits(people)
    and holders.all(aboard_now => not aboard_now.is_empty())
    and crews.all(
      crew => crew.all(badge => people.has(badge))
        and people.all(badge => crew.has(badge) or holders.any(list => list == [badge]))
    )
}

test "a job is stopped whenever some choice of holders to keep works" (seed: u32) with scenarios {
  set_time_limit(5m)
  with_platform(manager => {
    var rng = random.new(seed)
    duties = List.filled_by<List<Text>>(1 + rng.below(3), _ => {
      var holders: List<Text> = ["ann", "bo", "ed", "flo"]
      rng.shuffle(edit holders)
      copy holders[..2 + rng.below(2)]
    })

    for n, holders in duties { _ = set_duty(manager, "duty-{n}", holders.join(" ")) }
    _ = manager.put("/stations/east", `{"places":6}`)
    _ = set_cabin(manager, "c", 2, "east")
    for date in [1, 2, 8] { _ = set_flight(manager, date, "noon", "12:00", 6) }
    for date in 3..8 { _ = manager.delete("/flights/{march(date)}/noon") }

    id = book(manager, "ann bo ed* flo*", 1, 8)
    _ = book(manager, "cy di", 1, 8)
    var crews: List<List<Text>> = [["cy", "di"]]
    if rng.below(2) == 0 {
      _ = book(manager, "ann", 4, 6)
      crews.push(["ann", "cy", "di"])
    }

    has_way =
      subsets(badges.map<Text>(badge => badge)).any(people => could_stay(people, crews, duties))
    expect manager.post("/outages", outage_json("cabin", "c", 2, 8, defer: [id])).status()
      == if has_way { 201 } else { 409 }
  })
}

const long_stay = Span { first: 1, end: 729 }

// Bo works for two years, and so does a team of 200. Each of those has 999 absences after that.
fn with_many_absences(team: [Text]) -> State {
  var state = State {}
  state.stations.put("east", site.Station { places: 300 })
  for n in 0..13 {
    state.cabins.put("{n}", site.Cabin { beds: 16, station: "east" })
  }

  for day in [long_stay.first, long_stay.end] {
    for name in ["a", "b"] {
      state.flights.put((day, name), Flight { time: time.time_of_day(Moment.epoch()), seats: 200 })
    }
  }

  for worker in team {
    for id in 0..999 {
      state.absences.put((worker, "{id}"), people.Absence { nights: Span.only(long_stay.end) })
    }
  }

  state.jobs.put("bo", job_for("bo", long_stay))
  state.jobs.put("team", job_for(team.join(" "), long_stay))
  replan(edit state, Moment.epoch(), long_stay)
  state
}

test "a team's absences don't slow stopping its job" {
  booked = with_many_absences(List.filled_by(200, n => "w{n}"))
  for _ in 0..20 {
    var state = copy booked
    _ = state.jobs.update("team", it => it.halt(1, 0, :canceled))
    replan(edit state, Moment.epoch(), long_stay)
    expect state.night(700).berths.keys() == ["bo"]
  }
}

test "absences don't slow a lost worker, a proposal or an outage, though all hold a duty" {
  team = List.filled_by(200, n => "w{n}")
  var booked = with_many_absences(team)
  booked.duties.put("medic", duty.Duty { holders: team })
  now = Moment.epoch()
  for _ in 0..3 {
    var ill = copy booked
    ill.absences.put(("w99", "ill"), people.Absence { nights: long_stay })
    _ = ill.jobs.update("team", it => it.lose("w99", long_stay, 0))
    replan(edit ill, now, long_stay)
    expect ill.night(700).kept_for_duty == ["w98"]

    var damaged = copy booked
    outage = site.Outage { kind: :station, name: "east", usable: 2, nights: long_stay }
    damaged.outages.put("1", outage)
    need: bumping.Need = :outage("1", long_stay)
    _ = bumping.make_room(edit damaged, now, need, proposal.propose(damaged, now, need).defer)
    expect damaged.night(700).kept_for_duty == ["w99"]
  }
}

test "absences don't slow a grounding, though all who are stranded hold every duty and most are away" {
  team = List.filled_by(200, n => "w{n}")
  var booked = with_many_absences(team)
  for n in 0..50 { booked.duties.put("{n}", duty.Duty { holders: team }) }
  fog = Span { first: long_stay.end, end: long_stay.end + 14 }
  for worker in team[..199] {
    booked.absences.put((worker, "ill"), people.Absence { nights: fog })
  }

  for id in 0..999 {
    booked.absences.put(("w199", "{id}"), people.Absence { nights: Span.only(0) })
  }

  for (name, flight) in booked.flights_on(fog.first) { booked.flights.put((fog.end, name), flight) }

  effects = grounding.ground(edit booked, Moment.epoch(), "fog", fog)
  expect effects.stranded.size == 201 and booked.night(fog.end - 1).on_duty["49"] == "w199"
}
