// A platform that's full for two years, and whose names are all as long as they may be, still
// records a duty, an absence, a lost lifeboat and two-year bookings.
import json
import ./support/rig { Days, Job, Outage, Place, Platform, Proposal, horizon, long_name }

fn empty_platform(data_folder: Str) -> Platform {
  platform = Platform.new(data_folder)
  platform.set_up(stations: 20, workers: 1_000)
  for day in [1, 5, 365, horizon] { platform.add_flights(day, 6) }
  platform
}

// Only the first of each team is essential.
fn book_teams(platform: Platform, arrive: Int, depart: Int) {
  for team in 0..20 {
    _ = platform.book(Job {
      priority: "normal",
      arrive: platform.date(arrive),
      depart: platform.date(depart),
      team: List.filled_by(50, n => Place {
        worker: long_name("w", 50 * team + n),
        sleeps: "night",
        essential: n == 0,
      }),
    })
  }
}

fn main() {
  var platform = empty_platform("yearly")
  book_teams(platform, 1, 365)
  book_teams(platform, 365, horizon)
  platform.put("/duties/medic", json.object().put("holders", [long_name("w", 0)]).finish())

  (from, until) = (platform.date(5), platform.date(horizon))
  absence = json.encode(Days { from, until })
  _ = platform.api.post("/workers/{long_name("w", 1)}/absences", :json(absence))

  var outage = Outage { name: long_name("s", 0), from, until }
  outage.defer = platform.api.post_json<Proposal>("/outages/proposal", json.encode(outage)).defer
  _ = platform.api.post("/outages", :json(json.encode(outage)))
  if platform.aboard(10) > 950 { panic("the lifeboat's places should be out of use") }
  platform.restart()
  if platform.aboard(10) > 950 { panic("the outage should have been saved") }
  platform.stop()

  afresh = empty_platform("two-yearly")
  book_teams(afresh, 1, horizon)
  afresh.stop()
}
