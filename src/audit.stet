// Checks the rules in NOTES.md on every change, before it's saved. This reads only the stored rows,
// and shares no code with the scheduler, so that a slip there can't also be a slip here.
import server/saved_state { Tx }
import ./cabins { Shift }
import ./calendar { Day, Span }
import ./job { Job }
import ./night { Night }
import ./state { State }

pub fn guard_plan(before: State, after: State, edit tx: Tx) {
  today = calendar.day_of(tx.now)
  past_is_kept = after.nights.all_changes(before.nights, (day, _, _) => day >= today)
  tx.guard_rule("a past night's list never changes", past_is_kept)

  days = affected_days(before, after, today) else return
  jobs = after.jobs_during(days).map(((_, job)) => job)
  for day in days.first..days.end {
    night = after.night(day)
    tx.guard_rule("everyone has a usable bed and lifeboat place", has_room(after, night))
    tx.guard_rule("a cabin has one sleeping shift", keeps_shifts_apart(night))
    tx.guard_rule("just those who are needed are aboard", has_whole_teams(jobs, day, night))
  }
}

// A span that has every day to come on which the change could have broken a rule.
fn affected_days(before: State, after: State, today: Day) -> Span? {
  var spans = List<Span>()
  same_platform = after.stations.all_changes(before.stations, (_, _, _) => false)
    and after.cabins.all_changes(before.cabins, (_, _, _) => false)
  if not same_platform { spans.push(calendar.nights_ahead(today)) }

  _ = after.nights.all_changes(before.nights, (day, _, _) => {
    spans.push(Span { first: day, end: day + 1 })
    true
  })

  _ = after.jobs.all_changes(before.jobs, (_, was, now) => {
    if was is some(job) { spans.push(job.nights) }
    if now is some(job) { spans.push(job.nights) }
    true
  })

  first = try spans.map(span => span.first).min()
  end = try spans.map(span => span.end).max()
  Span.of(max(first, today), end)
}

fn has_room(state: State, night: Night) -> Bool {
  var in_cabin = Map<(Str, Str), Int>(), at_station = Map<Str, Int>()
  for _, berth in night.berths {
    in_cabin.increment((berth.cabin, berth.station))
    at_station.increment(berth.station)
  }

  in_cabin.all(
    ((name, station), people) => state.cabins.get(name) is some(cabin)
      and cabin.station == station
      and people <= cabin.beds
  )
    and at_station.all(
      (name, people) => state.stations.get(name) is some(station) and people <= station.places
    )
}

fn keeps_shifts_apart(night: Night) -> Bool {
  var shifts = Map<Str, Shift>()
  for _, berth in night.berths {
    if shifts.get_or_insert(berth.cabin, berth.sleeps) != berth.sleeps { return false }
  }

  true
}

fn has_whole_teams(jobs: [Job], day: Day, night: Night) -> Bool {
  var working = Set<Str>()
  for job in jobs {
    if day < job.nights.first or day >= job.nights.end { continue }
    for place in job.team {
      if day < place.nights.first or day >= place.nights.end { continue }
      if night.berths.get(place.worker)?.sleeps != place.sleeps { return false }
      working.add(place.worker)
    }
  }

  night.berths.all((worker, _) => working.has(worker))
}
