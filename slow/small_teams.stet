// With 1,000 beds full of two-person jobs for two years, a proposal comes within 20 seconds, and
// works. Booking the 26,036 jobs takes about seven minutes. README.md says how to run it.
import json
import random
import /test/support/rig { Job, Outage, Place, Platform, Proposal, horizon, long_name }

// In each cabin, two pairs take turns on 14-night jobs.
fn book_rotas(platform: Platform) {
  var rng = random.new(1)
  for first in 1..horizon {
    for n in (first - 1) % 14..500 by 14 {
      pair = 4 * n + 2 * ((first - 1) / 14 % 2)
      _ = platform.book(Job {
        priority: ["low", "normal", "high"][rng.below(3)],
        arrive: platform.date(first),
        depart: platform.date(min(first + 14, horizon)),
        team: List.filled_by(2, at => Place { worker: long_name("w", pair + at), sleeps: "night" }),
      })
    }
  }
}

fn main() {
  platform = Platform.new()
  platform.set_up(stations: 4, workers: 2_000)
  for day in 1..=horizon {
    platform.add_flights(day, if day == horizon { 6 } else { 3 })
  }

  book_rotas(platform)

  var outage = Outage {
    name: long_name("s", 0),
    from: platform.date(20),
    until: platform.date(horizon),
  }

  asked = Clock.monotonic()
  outage.defer = platform.api.post_json<Proposal>("/outages/proposal", json.encode(outage)).defer
  taken = Clock.monotonic() - asked
  Console.print("a proposal of {outage.defer.size} jobs took {taken}")
  if taken > 20s { panic("the proposal should come within 20 seconds") }

  _ = platform.api.post("/outages", :json(json.encode(outage)))
  for night in 20..horizon {
    if platform.aboard(night) > 750 { panic("the lifeboat's places should be out of use") }
  }

  platform.stop()
}
