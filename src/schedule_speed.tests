// Replans two years for a team with the most absences that it can have. These tests run out of time
// if the scheduler reads them all.
import time
import ./bumping
import ./calendar { Span }
import ./duty
import ./flight { Flight }
import ./grounding
import ./people
import ./proposal
import ./samples { job_for }
import ./schedule { replan }
import ./site
import ./state { State }

const long_stay = Span { first: 1, end: 729 }

// Bo works for two years, and so does a team of 200. Each of those has 999 absences after that.
fn with_many_absences(team: [Text]) -> State {
  var state = State {}
  state.stations.put("east", site.Station { places: 300 })
  for n in 0..13 {
    state.cabins.put("{n}", site.Cabin { beds: 16, station: "east" })
  }

  for day in [long_stay.first, long_stay.end] {
    for name in ["a", "b"] {
      state.flights.put((day, name), Flight { time: time.time_of_day(Moment.epoch()), seats: 200 })
    }
  }

  for worker in team {
    for id in 0..999 {
      state.absences.put((worker, "{id}"), people.Absence { nights: Span.only(long_stay.end) })
    }
  }

  state.jobs.put("bo", job_for("bo", long_stay))
  state.jobs.put("team", job_for(team.join(" "), long_stay))
  replan(edit state, Moment.epoch(), long_stay)
  state
}

test "a team's absences don't slow stopping its job" {
  booked = with_many_absences(List.filled_by(200, n => "w{n}"))
  for _ in 0..20 {
    var state = copy booked
    _ = state.jobs.update("team", it => it.halt(1, 0, :canceled))
    replan(edit state, Moment.epoch(), long_stay)
    expect state.night(700).berths.keys() == ["bo"]
  }
}

test "absences don't slow a lost worker, a proposal or an outage, though all hold a duty" {
  team = List.filled_by(200, n => "w{n}")
  var booked = with_many_absences(team)
  booked.duties.put("medic", duty.Duty { holders: team })
  now = Moment.epoch()
  for _ in 0..3 {
    var ill = copy booked
    ill.absences.put(("w99", "ill"), people.Absence { nights: long_stay })
    _ = ill.jobs.update("team", it => it.lose("w99", long_stay, 0))
    replan(edit ill, now, long_stay)
    expect ill.night(700).kept_for_duty == ["w98"]

    var damaged = copy booked
    outage = site.Outage { kind: :station, name: "east", usable: 2, nights: long_stay }
    damaged.outages.put("1", outage)
    need: bumping.Need = :outage("1", long_stay)
    _ = bumping.make_room(edit damaged, now, need, proposal.propose(damaged, now, need).defer)
    expect damaged.night(700).kept_for_duty == ["w99"]
  }
}

test "absences don't slow a grounding, though all who are stranded hold every duty and most are away" {
  team = List.filled_by(200, n => "w{n}")
  var booked = with_many_absences(team)
  for n in 0..50 { booked.duties.put("{n}", duty.Duty { holders: team }) }
  fog = Span { first: long_stay.end, end: long_stay.end + 14 }
  for worker in team[..199] {
    booked.absences.put((worker, "ill"), people.Absence { nights: fog })
  }

  for id in 0..999 {
    booked.absences.put(("w199", "{id}"), people.Absence { nights: Span.only(0) })
  }

  for (name, flight) in booked.flights_on(fog.first) { booked.flights.put((fog.end, name), flight) }

  effects = grounding.ground(edit booked, Moment.epoch(), "fog", fog)
  expect effects.stranded.size == 201 and booked.night(fog.end - 1).on_duty["49"] == "w199"
}
