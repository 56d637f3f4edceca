// Compares the server's nightly lists with a plain model of the spec, over random days. The model
// calls none of the program's code, so that a slip there can't also be a slip here.
import json
import random { Rng }
import server/scenarios { Reply, TestClient, wait }
import ./draws { Booking, accept_proposal, badges, fits, pick, some_booking, some_dates }
import ./scenes { aboard, ground, outcome, request_absence, set_duty, take_off, with_platform }

const medics = ["ann", "bo", "ed"]

// The spec, for a platform of two double cabins that always has enough seats. `lists` is who was
// aboard on each night before this step.
data Model {
  today: Int = 1,
  jobs: List<Booking> = [],
  away: Set<(Text, Int)> = Set(),
  groundings: Map<Text, (Int, Int)> = Map(),
  lists: List<List<Text>> = List<List<Text>>.filled(11, []),
}

fn Model.stop(edit self, id: Str, from: Int) {
  for edit job in @jobs {
    if job.id == id {
      job.end = if job.first > @today { job.first } else { min(job.end, from) }
    }
  }
}

fn Model.is_grounded(self, night: Int) -> Bool {
  @groundings.any((_, (from, until)) => from <= night < until)
}

// Each list that would be right for the night, given the one before. There's a choice only of which
// idle medic stays.
fn Model.right_lists(self, night: Int, last_night: List<Text>) -> List<List<Text>> {
  teams = @jobs
    .filter(job => job.first <= night < job.end)
    .flat_map(job => job.essential + job.others.filter(badge => not job.missed.has((badge, night))))
  working = Set.of(teams).keys().filter(badge => not @away.has((badge, night))).sorted()
  if @is_grounded(night) {
    has_medic = last_night.any(badge => medics.has(badge) and not @away.has((badge, night)))
    is_right = working.all(badge => last_night.has(badge)) and (has_medic or last_night.is_empty())
    return if is_right { [last_night] } else { [] }
  }

  if working.is_empty() or working.any(badge => medics.has(badge)) { return [working] }
  idle_medics = @lists[night].filter(badge => medics.has(badge) and not @away.has((badge, night)))
  idle_medics.map(medic => (working + [medic]).sorted())
}

fn Model.works(self) -> Bool {
  var ways: List<List<Text>> = [@lists[@today - 1]]
  for night in @today..10 {
    ways =
      Set.of(ways.flat_map(last => @right_lists(night, last))).keys().filter(list => fits(list))
  }

  not ways.is_empty()
}

// Grounds the flights or lifts a grounding, as `step` takes other steps.
fn Model.change_weather(edit self, edit rng: Rng, manager: TestClient) -> Bool {
  if rng.below(3) == 0 and rng.choice(@groundings.keys()) is some(id) {
    _ = @groundings.swap_remove(id)
    return manager.delete("/groundings/{id}").status() == 204
  }

  from = @today + rng.below(10 - @today)
  until = min(from + 1 + rng.below(2), 10)
  reply = ground(manager, from, until)
  is_done = reply.status() == 201
  @groundings[if is_done { reply.text_at("id") } else { "refused" }] = (from, until)

  var clear_day = until, delayed = List<Text>(), deferred = List<Text>()
  while @is_grounded(clear_day) { clear_day += 1 }
  on_board = @lists[from - 1]
  for edit job in @jobs {
    if max(job.first, from) >= min(job.end, clear_day) { continue }
    for badge in job.others.filter(it => not on_board.has(it)) {
      for night in from..clear_day { job.missed.add((badge, night)) }
    }

    if job.essential.all(badge => on_board.has(badge)) { continue }
    if job.end > clear_day { delayed.push(job.id) } else { deferred.push(job.id) }
    job.first = min(clear_day, job.end)  // Any job that started earlier has its team aboard.
  }

  if not is_done { return false }
  held =
    Set.of(@lists[from..clear_day].flat_map(list => list)).keys().filter(it => not on_board.has(it))
  expect reply.json_at("held_ashore") == json.encode(held.sorted())
  expect reply.json_at("delayed") == json.encode(delayed)
  expect List.filled_by(reply.int_at("deferred.size"), n => reply.text_at("deferred.{n}.job"))
    == deferred
  true
}

// Takes anyone off any job, as `step` takes other steps.
fn Model.take_off(edit self, edit rng: Rng, manager: TestClient) -> Bool {
  if @jobs.is_empty() { return true }
  edit job = @jobs[rng.below(@jobs.size)]
  team = job.essential + job.others
  badge = if rng.below(8) == 0 { pick(edit rng, badges) } else { copy team[rng.below(team.size)] }
  from = @today + rng.below(max(job.end - @today, 0) + 1)
  reply = take_off(manager, job.id, badge, from)

  has_night = team.has(badge) and any night in max(from, job.first)..job.end {
    not job.missed.has((badge, night)) and not @away.has((badge, night))
  }

  expect (outcome(reply) == "409 not_on_job") == not has_night
  if not has_night { return true }
  for night in from..job.end { job.missed.add((badge, night)) }
  if job.essential.has(badge) { job.end = max(from, job.first) }
  reply.status() == 200
}

// Takes one step on the server and in the model, and returns whether the server agreed to it.
fn Model.step(edit self, edit rng: Rng, manager: TestClient) -> Bool {
  match rng.below(10) {
    0..=5 => {
      var job = some_booking(edit rng, @today, is_urgent: rng.below(4) == 0)
      team = job.essential + job.others
      if @away.any(((badge, night)) => team.has(badge) and job.first <= night < job.end) {
        return true
      }

      (ids, reply) = if job.is_urgent() {
        accept_proposal(manager, "/jobs", defer => job.body(defer))
      } else {
        (List<Text>(), manager.post("/jobs", job.body()))
      }

      is_booked = reply.status() == 201
      for other in copy @jobs {
        // If there's no proposal, deferring everything that could be mustn't work either.
        may_go = job.is_urgent()
          and not other.is_urgent()
          and max(other.first, job.first) < min(other.end, job.end)
        expect may_go or not ids.has(other.id)
        if ids.has(other.id) or (may_go and not is_booked) { @stop(other.id, job.first) }
      }

      if is_booked { job.id = reply.text_at("id") }
      @jobs.push(job)
      is_booked
    }
    6 => {
      job = rng.choice(@jobs.filter(it => max(it.first, @today) < it.end)) else return true
      @stop(job.id, @today)
      manager.post("/jobs/{job.id}/cancel", "").status() == 200
    }
    7 | 8 => @take_off(edit rng, manager)
    else => {
      (badge, (from, until)) = (pick(edit rng, badges), some_dates(edit rng, @today))
      for night in from..until { @away.add((badge, night)) }
      for job in copy @jobs {
        if job.essential.has(badge) and max(from, job.first) < min(until, job.end) {
          @stop(job.id, max(from, job.first))
        }
      }

      request_absence(manager, badge, from, until).status() == 201
    }
  }
}

fn compare_with_model(seed: u32, has_fog: Bool) {
  with_platform(manager => {
    _ = set_duty(manager, "medic", medics.join(" "))
    var rng = random.new(seed), model = Model {}
    for step in 1..=40 {
      var next = copy model
      is_done = if has_fog and rng.below(4) == 0 {
        next.change_weather(edit rng, manager)
      } else {
        next.step(edit rng, manager)
      }

      expect is_done == next.works()
      if is_done { model = next }

      for night in 1..10 {
        list = aboard(manager, night).words().map<Text>(badge => badge)
        expect if is_done and night >= model.today {
          model.right_lists(night, model.lists[night - 1]).has(list)
        } else {
          list == model.lists[night]
        }

        model.lists[night] = list
      }

      if step % 10 == 0 {
        wait(24h)
        model.today += 1
      }
    }
  })
}

test "the server agrees with a plain model of the spec" (seed: u32) with scenarios {
  set_time_limit(5m)
  compare_with_model(seed, has_fog: false)
}

test "the server agrees with the model as groundings come and go" (seed: u32) with scenarios {
  set_time_limit(5m)
  compare_with_model(seed, has_fog: true)
}
