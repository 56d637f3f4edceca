// Helpers for the tests that draw their requests at random, for the platform of `with_platform`.
import json
import random { Rng }
import server/scenarios { Reply, TestClient }
import ./bodies { job_json }
import ./samples { day_sleepers }

pub const badges = ["ann", "bo", "cy", "di", "ed", "flo"]

pub fn pick(edit rng: Rng, choices: [Str]) -> Text { copy choices[rng.below(choices.size)] }

// A few nights from today on, before the last flight.
pub fn some_dates(edit rng: Rng, today: Int) -> (Int, Int) {
  first = today + rng.below(10 - today)
  (first, min(first + 1 + rng.below(5), 10))
}

// A job that was drawn. It runs on the nights from `first` to just before `end`.
pub data Booking {
  id: Text = "",
  essential: List<Text>,
  others: List<Text>,
  first: Int,
  end: Int,
  priority: Text,
  missed: Set<(Text, Int)> = Set(),  // by those who were held ashore, or taken off
}

pub fn some_booking(edit rng: Rng, today: Int, is_urgent: Bool) -> Booking {
  var team = badges.map<Text>(badge => badge)
  rng.shuffle(edit team)
  (first, end) = some_dates(edit rng, today)
  others = team[1..1 + rng.below(3)]
  priority: Text = if is_urgent { "urgent" } else { pick(edit rng, ["low", "normal", "high"]) }
  Booking { essential: team[..1], others, first, end, priority }
}

pub fn Booking.is_urgent(self) -> Bool { @priority == "urgent" }

pub fn Booking.body(self, defer: List<Text>? = none) -> Text {
  team = (@essential + @others).map(badge => {
    "{badge}{if @others.has(badge) { "?" } else { "" }}{if day_sleepers.has(badge) { "*" } else { "" }}"
  })

  job_json(team.join(" "), @first, @end, @priority, defer: defer)
}

// Asks for a proposal, and accepts it. One that's given has to work, and has to need every job in
// it. `body` makes the request, given its `defer`.
pub fn accept_proposal(
  manager: TestClient,
  path: Str,
  body: fn(List<Text>?) -> Text,
) -> (List<Text>, Reply) {
  proposal = manager.post("{path}/proposal", body(none))
  if proposal.status() != 200 {
    expect manager.post(path, body(none)).status() == proposal.status()
    return ([], proposal)
  }

  ids = json.decode<List<Text>>(proposal.json_at("defer"))
  for spared in ids {
    expect manager.post(path, body(ids.filter(id => id != spared))).status() == 409
  }

  accepted = manager.post(path, body(ids))
  expect accepted.status() == 201 and accepted.json_at("deferred") == proposal.json_at("deferred")
  (ids, accepted)
}

// Whether these people fit in the two double cabins of `with_platform`.
pub fn fits(list: [Text]) -> Bool {
  by_day = list.count(badge => day_sleepers.has(badge))
  by_day.ceil_div(2) + (list.size - by_day).ceil_div(2) <= 2
}
