import random
import time
import server/scenarios { Reply, TestClient, day, wait }
import ./bodies { job_json, outage_json }
import ./cabins
import ./duty
import ./flight
import ./samples { job_for }
import ./scenes {
  aboard, book, ground, new_planner, request_absence, request_job, set_duty, set_flight, subsets,
  with_platform,
}
import ./schedule
import ./site
import ./weather

fn ask(client: TestClient, team: Str, arrive: Int, depart: Int) -> Reply {
  client.post("/jobs/proposal", job_json(team, arrive, depart, "urgent"))
}

// The teams of the jobs that are proposed, as in "ann bo, cy".
fn proposed(client: TestClient, team: Str, arrive: Int, depart: Int) -> Text {
  reply = ask(client, team, arrive, depart)
  List.filled_by(reply.int_at("defer.size"), n => reply.text_at("deferred.{n}.title")).join(", ")
}

test "the lowest priority goes first, and then the latest request" with scenarios {
  with_platform(manager => {
    _ = book(manager, "ann", 2, 8, "low")
    _ = book(manager, "bo", 2, 8, "low")
    _ = book(manager, "cy", 2, 8, "high")
    expect proposed(manager, "ed", 4, 6) == ""
    _ = book(manager, "di", 2, 8, "normal")
    expect proposed(manager, "ed", 4, 6) == "bo"
    expect proposed(manager, "ed flo", 4, 6) == "bo, ann"

    expect aboard(manager, 4) == "ann bo cy di"  // A proposal changes nothing.
    expect ask(new_planner(manager, "deck"), "ed", 4, 6).status() == 403
  })
}

test "a job is spared if another has to go anyway" with scenarios {
  with_platform(manager => {
    _ = book(manager, "ann", 2, 8, "low")
    _ = book(manager, "bo cy di", 2, 8, "high")
    expect proposed(manager, "ed flo", 4, 6) == "bo cy di"
  })
}

test "both of a worker's jobs have to go to free their bed" with scenarios {
  with_platform(manager => {
    _ = book(manager, "ann", 2, 8, "low")
    _ = book(manager, "ann", 3, 7, "normal")
    _ = book(manager, "bo cy di", 2, 8, "high")
    expect proposed(manager, "ed", 4, 6) == "ann, ann"
  })
}

test "the last medic's job isn't proposed for her bed, since she'd stay" with scenarios {
  with_platform(manager => {
    _ = set_duty(manager, "medic", "ann flo")
    _ = book(manager, "ann", 2, 8, "low")
    _ = book(manager, "bo cy di", 2, 8, "high")
    expect proposed(manager, "ed", 4, 6) == "bo cy di"
    expect proposed(manager, "flo", 4, 6) == "ann"
  })
}

test "jobs are proposed for their seats, and for a worker who has to change shift" with scenarios {
  with_platform(manager => {
    _ = book(manager, "ann", 2, 8, "low")
    _ = book(manager, "bo", 3, 7, "low")
    for date in [2, 7] { _ = set_flight(manager, date, "noon", "12:00", 1) }
    expect proposed(manager, "ed", 2, 5) == "ann"
    expect proposed(manager, "ed", 4, 7) == "bo"
    expect proposed(manager, "ann*", 4, 5) == "ann"
  })
}

test "a team that has no seats home is passed over" with scenarios {
  with_platform(manager => {
    _ = book(manager, "ann bo cy", 1, 8, "low")
    _ = book(manager, "di", 1, 8, "high")
    wait(day)
    _ = set_flight(manager, 4, "noon", "12:00", 2)
    expect proposed(manager, "ed", 4, 6) == "di"
    expect ask(manager, "ed flo", 4, 6).text_at("error") == "no_seats_home"
  })
}

test "urgent work is never proposed" with scenarios {
  with_platform(manager => {
    _ = book(manager, "ann bo cy di", 2, 8, "urgent")
    expect ask(manager, "ed", 4, 6).text_at("error") == "no_beds"
  })
}

test "a proposal of thousands of jobs can be sent back" with scenarios {
  with_platform(manager => {
    ids = List.filled(2_600, book(manager, "ann", 2, 8, "low"))
    expect manager.post("/outages", outage_json("station", "east", 4, 6, defer: ids)).status()
      == 201
  })
}

test "there's no proposal for work that replaces a job which isn't deferred" with scenarios {
  with_platform(manager => {
    id = book(manager, "ann", 2, 8, "low")
    body = job_json("ed", 4, 6, "urgent", replaces: id)
    expect manager.post("/jobs/proposal", body).status() == 409
  })
}

test "a request can name a job for every bed on every night" with scenarios {
  set_time_limit(120s)
  with_platform(manager => {
    ids = List.filled(730_000, book(manager, "ann", 2, 8, "low"))
    path = each("/jobs", "/outages")
    body = if path == "/jobs" {
      job_json("ed", 4, 6, "urgent", defer: ids)
    } else {
      outage_json("station", "east", 4, 6, defer: ids)
    }

    expect manager.post(path, body).status() == 201
  })
}

test "a proposal is refused just when its request is, whatever job it replaces" with scenarios {
  with_platform(manager => {
    ids = ["ann", "bo", "cy"].map(team => book(manager, team, 2, 8))
    _ = manager.post("/jobs/{ids[0]}/cancel", "")
    _ = request_absence(manager, "bo", 2, 4)

    // The deferred job has been rebooked by the second time round.
    for id in ids + ids + ["unknown"] {
      body = job_json("ed", 4, 6, "urgent", replaces: id)
      (asked, sent) = (manager.post("/jobs/proposal", body), manager.post("/jobs", body))
      expect if sent.status() == 201 { asked.status() == 200 } else { asked.body == sent.body }
    }
  })
}

test "a job is proposed if it would do alone, though not with one that was tried first"
    with scenarios {
  with_platform(manager => {
    _ = book(manager, "ann", 1, 8, "low")
    _ = book(manager, "ann bo", 1, 8, "normal")
    _ = book(manager, "cy di", 2, 8, each("high", "urgent"))
    _ = set_flight(manager, 4, "noon", "12:00", 1)
    expect proposed(manager, "ed", 4, 6) == "ann bo"
  })
}

test "work that fits if another holder is kept gets a proposal, though no job could be deferred"
    with scenarios {
  with_platform(manager => {
    _ = set_duty(manager, "medic", "ann ed")
    _ = set_duty(manager, "coxswain", "ann di")
    _ = set_duty(manager, "radio", "ed di")
    id = book(manager, "ann ed*", 1, 8)
    _ = book(manager, "bo", 1, 8, "urgent")
    expect manager.post("/jobs/{id}/cancel", "").status() == 200

    // Once Di is aboard, either medic may go. Ed would need a cabin to himself.
    expect ask(manager, "cy di", 3, 5).status() == 200 and proposed(manager, "cy di", 3, 5) == ""
    _ = book(manager, "cy di", 3, 5, "urgent")
    expect aboard(manager, 3) == "ann bo cy di"
  })
}

// Some of the workers, with the days that they arrive and depart. They stay for some of the first
// six nights. Many such jobs are under way at once.
fn some_job(edit rng: random.Rng, is_urgent: Bool) -> (Text, Int, Int) {
  var team = "ann bo cy di ed flo".words().map<Text>(badge => badge)
  rng.shuffle(edit team)
  arrive = if not is_urgent and rng.below(3) > 0 { 1 } else { 2 + rng.below(3) }
  (team[..1 + rng.below(2)].join(" "), arrive, 5 + rng.below(3))
}

test "no choice of jobs works with a lower priority than a proposal's, or if there's none" (
  seed: u32,
) with scenarios {
  set_time_limit(5m)
  with_platform(manager => {
    var rng = random.new(seed), ranks = Map<Text, Int>()
    for date in 2..5 { _ = set_flight(manager, date, "noon", "12:00", 1) }
    for _ in 0..20 {
      rank = rng.below(3)
      (team, arrive, depart) = some_job(edit rng, is_urgent: false)
      reply = request_job(manager, team, arrive, depart, ["low", "normal", "high"][rank])
      if reply.status() == 201 { ranks[reply.text_at("id")] = rank }
      if ranks.size == 5 { break }
    }

    for round in 0..18 {
      if round == 12 {
        from = 3 + rng.below(3)
        _ = ground(manager, from, from + 1 + rng.below(2))
      }

      (team, arrive, depart) = some_job(edit rng, is_urgent: true)
      reply = ask(manager, team, arrive, depart)
      var highest = 3
      if reply.status() == 200 {
        highest =
          json.decode<List<Text>>(reply.json_at("defer")).map(id => ranks[id]).max() else continue
      }

      for ids in subsets(ranks.keys().filter(id => ranks[id] < highest)) {
        expect request_job(manager, team, arrive, depart, "urgent", defer: ids).status() == 409
      }
    }
  })
}

// Two small cabins, where Bo is at work and others are kept for some duties. It's none if they
// don't fit.
fn with_kept_holders(edit rng: random.Rng, now: Moment, nights: Span) -> State? {
  var state = State {}, holders: List<Text> = ["ann", "di", "ed", "flo"]
  state.stations.put("east", site.Station { places: 9 })
  for name in ["a", "b"] {
    state.cabins.put(name, site.Cabin { beds: 2 + rng.below(2), station: "east" })
  }

  for date in nights.first..=nights.end {
    state.flights.put((date, "am"), flight.Flight { time: time.time_of_day(now), seats: 9 })
  }

  for n in 0..2 + rng.below(3) {
    rng.shuffle(edit holders)
    state.duties.put("{n}", duty.Duty { holders: holders[..2] })
  }

  state.jobs.put("work", job_for("bo", nights, if rng.below(2) == 0 { :low } else { :urgent }))
  state.jobs.put("holders", job_for(holders[..3].join(" "), nights))
  schedule.replan(edit state, now, nights) catch _ { return none }
  _ = state.jobs.update("holders", it => it.halt(nights.first, 0, :canceled))
  schedule.replan(edit state, now, nights) catch _ { return none }
  state
}

// With no effort to spend, a proposal is made as it is on a large platform.
test "a proposal defers nothing just when its request works as it is" (seed: u32) {
  set_time_limit(120s)
  var rng = random.new(seed)
  (now, nights) = (Moment.epoch(), Span { first: 1, end: 3 })
  for _ in 0..100 {
    booked = with_kept_holders(edit rng, now, nights) else continue
    for team in ["cy", "cy ann", "cy di", "cy ed", "cy flo"] {
      var wished = copy booked
      wished.jobs.put("urgent", job_for(team, nights, :urgent))
      need: Need = :work("urgent", :urgent, nights)
      var requested = copy wished
      works = bumping.make_room(edit requested, now, need, []).is_empty() catch _ { false }
      for effort in [usual_effort, 0] {
        expect works == (propose(wished, now, need, effort).defer.is_empty() catch _ { false })
      }
    }
  }
}

// Four beds, and fog on the days 4 and 5. Each job is named after its team, and has its dates.
fn in_fog(jobs: [(Str, job.Priority, Int, Int)]) -> State {
  var state = State {}
  state.stations.put("east", site.Station { places: 9 })
  for name in ["a", "b"] {
    state.cabins.put(name, site.Cabin { beds: 2, station: "east" })
  }

  for date in 1..=9 {
    state.flights.put((date, "am"), flight.Flight {
      time: time.time_of_day(Moment.epoch()),
      seats: 4,
    })
  }

  state.groundings.put("fog", weather.Grounding { days: Span { first: 4, end: 6 } })
  for (team, priority, first, end) in jobs {
    state.jobs.put(team, job_for(team, Span { first, end }, priority))
  }

  schedule.replan(edit state, Moment.epoch(), Span { first: 1, end: 9 })
  state
}

// What's proposed for urgent work by Flo on the nights 2 and 3, which leaves her stranded.
fn proposed_in_fog(state: State) -> List<Text> {
  var wished = copy state
  nights = Span { first: 2, end: 4 }
  wished.jobs.put("urgent", job_for("flo", nights, :urgent))
  propose(wished, Moment.epoch(), :work("urgent", :urgent, nights), each(usual_effort, 0)).defer
}

test "a job is proposed for the bed or the seat that its team would take once it's stranded" {
  var state = in_fog([("ann", :low, 1, 3), ("bo", :normal, 1, 4), ("cy", :high, 1, 4)])
  if each(true, false) {
    outage = site.Outage { kind: :station, name: "east", usable: 2, nights: Span.only(5) }
    state.outages.put("1", outage)
  } else {
    _ = state.flights.update((6, "am"), it => it.seats = 2)
  }

  expect proposed_in_fog(state) == ["bo"]
}

test "a job isn't proposed if its worker would be left ashore for other work" {
  state = in_fog([
    ("ann", :low, 1, 4),
    ("ann bo", :low, 5, 6),
    ("bo", :high, 1, 4),
    ("cy", :normal, 1, 4),
  ])
  expect proposed_in_fog(state) == ["cy"]
}

test "no proposal counts on the bed of someone who'd be stranded" with scenarios {
  with_platform(manager => {
    _ = book(manager, "ann bo cy", 1, 9, "low")
    expect ground(manager, 4, 6).status() == 201
    expect proposed(manager, "ed flo", 3, 5) == "ann bo cy"
    outage = outage_json("cabin", "a", 4, 5)
    expect manager.post("/outages/proposal", outage).text_at("error") == "no_beds"
    expect ask(manager, "ed", 5, 7).text_at("error") == "grounded"

    // A job that hasn't begun is deferred altogether, so its team never comes.
    _ = manager.post("/jobs/{manager.get("/jobs").text_at("items.0.id")}/cancel", "")
    later = book(manager, "ann bo cy", 2, 9, "low")
    expect manager.post("/outages/proposal", outage).json_at("defer") == json.encode([later])
  })
}

// A platform of double cabins that's full until the day `end`. In each cabin, two pairs take turns
// on 14-night jobs of any priority. The first `day_cabins` sleep by day, and the pairs in each of
// the first `duties` have a duty to themselves. If it's `short_of_seats`, every third cabin has one
// pair who stay on, and there are few seats to spare for them after day 20.
data Rotas {
  cabins: Int = 500,
  end: Int = 730,
  day_cabins: Int = 0,
  duties: Int = 0,
  short_of_seats: Bool = false,
}

fn Rotas.booked(self, edit rng: random.Rng) -> State {
  var state = State {}
  for n in 0..4 {
    state.stations.put("s{n}", site.Station { places: @cabins / 2 })
  }

  for date in 1..=@end {
    seats = if @short_of_seats and 20 < date < @end { 1 + @cabins / 29 } else { 200 }
    for n in 0..if date == @end { 6 } else { 3 } {
      state.flights.put((date, "f{n}"), flight.Flight {
        time: time.time_of_day(Moment.epoch()),
        seats,
      })
    }
  }

  for n in 0..@cabins {
    state.cabins.put("c{n}", site.Cabin { beds: 2, station: "s{n % 4}" })
    if n < @duties {
      state.duties.put("{n}", duty.Duty { holders: ["a{n}-0", "a{n}-1"] })
    }

    for first in (if n < @duties { 1 } else { 1 + n % 14 })..@end by 14 {
      turn = if @short_of_seats and n % 3 == 0 { 0 } else { first / 14 % 2 }
      nights = Span { first, end: min(first + 14, @end) }
      sleeps: cabins.Shift = if n < @day_cabins { :day } else { :night }
      work = job_for("a{n}-{turn} b{n}-{turn}", nights, job.Priority.all[rng.below(3)], sleeps)
      state.jobs.put("{rng.below(1_000_000)}-{n}-{first}", work)
    }
  }

  schedule.replan(edit state, Moment.epoch(), Span { first: 1, end: @end })
  state
}

// Records the loss of a whole station from day 20 on.
fn Rotas.lose_station(self, edit state: State) -> Need {
  nights = Span { first: 20, end: @end }
  state.outages.put("lost", site.Outage { kind: :station, name: "s0", usable: 0, nights })
  :outage("lost", nights)
}

test "a proposal among 26,036 small jobs takes seconds, and works" {
  set_time_limit(120s)
  var rng = random.new(1), state = Rotas {}.booked(edit rng)
  expect state.jobs.size() == 26_036
  need = Rotas {}.lose_station(edit state)
  _ = bumping.make_room(
    edit state,
    Moment.epoch(),
    need,
    propose(state, Moment.epoch(), need).defer,
  )
  for night in 20..730 { expect state.night(night).berths.size <= 750 }
}

// Loses the station, or else adds urgent work for a fifth of the beds on those nights.
fn Rotas.add_need(self, edit state: State, is_outage: Bool) -> Need {
  if is_outage { return @lose_station(edit state) }
  nights = Span { first: 20, end: @end }
  team = List.filled_by(@cabins * 2 / 5, n => "u{n}").join(" ")
  state.jobs.put("urgent", job_for(team, nights, :urgent))
  :work("urgent", :urgent, nights)
}

fn works(state: State, need: Need, ids: [Text]) -> Bool {
  var trial = copy state
  _ = bumping.make_room(edit trial, Moment.epoch(), need, ids) catch _ { return false }
  true
}

test "a large proposal takes seconds and works, with both shifts, holders to keep or few seats" {
  set_time_limit(120s)
  rotas = each(Rotas { day_cabins: 251 }, Rotas { duties: 50 }, Rotas { short_of_seats: true })
  var rng = random.new(2), state = rotas.booked(edit rng)
  need = rotas.add_need(edit state, is_outage: each(true, false))
  expect works(state, need, propose(state, Moment.epoch(), need).defer)
}

// With no effort to spend, a proposal is made as it is on a large platform.
test "a proposal among rotas works, and needs every job in it" (seed: u32) {
  set_time_limit(120s)
  var rng = random.new(seed)
  rotas = Rotas {
    cabins: 12,
    end: 30 + rng.below(30),
    day_cabins: rng.below(12),
    duties: rng.below(4),
    short_of_seats: rng.below(2) == 0,
  }

  var state = rotas.booked(edit rng) catch _ { return }  // The seats may be too few to book it.
  need = rotas.add_need(edit state, is_outage: rng.below(2) == 0)
  ids = propose(state, Moment.epoch(), need, effort: 0).defer
  expect works(state, need, ids)
  for spared in ids {
    expect not works(state, need, ids.filter(id => id != spared))
  }
}
