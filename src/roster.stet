// Works out who has to be aboard on a night.
import ./cabins { Shift }
import ./calendar { Day }
import ./duty { Duties }
import ./job { Job }
import ./trouble { Trouble }

// Returns the workers that the jobs need, and when each sleeps. Someone on several jobs counts
// once.
pub fn needed_for_jobs(jobs: [Job], night: Day) -> Map<Text, Shift> {
  claim if succeeds {
    every worker: Text {
      result.has(worker) == (any job in jobs { job.needs(worker, night) })
    }
  }

  // Each of them sleeps when every one of their jobs says.
  claim if succeeds {
    every worker: Text {
      every sleeps: Shift {
        (result.get(worker) == some(sleeps)) == is_wanted(jobs, worker, sleeps, night)
      }
    }
  }

  // It refuses only a night on which someone is wanted on both shifts.
  claim if fails {
    any worker: Text {
      is_wanted(jobs, worker, :day, night) and is_wanted(jobs, worker, :night, night)
    }
  }

  var crew = Map<Text, Shift>()
  for done, job in jobs {
    invariant every worker, sleeps in crew { is_wanted(jobs, worker, sleeps, night) }
    invariant every earlier in jobs[..done] {
      every place in earlier.team {
        if earlier.runs_on(night) and place.nights.has(night) {
          crew.get(place.worker) == some(place.sleeps)
        }
      }
    }

    if not job.runs_on(night) { continue }
    for place in job.team {
      if not place.nights.has(night) { continue }
      if crew.get_or_insert(place.worker, place.sleeps) != place.sleeps {
        fail Trouble { day: night, cause: :two_shifts(place.worker) }
      }
    }
  }

  crew
}

pub spec fn is_wanted(jobs: [Job], worker: Str, sleeps: Shift, night: Day) -> Bool {
  any job in jobs { job.wants(worker, sleeps, night) }
}

// Returns who is aboard: the `working`, and any of the `idle` who is a duty's last holder. The idle
// are those who were booked for the night but have no job on it now, with the first to go first.
pub fn with_last_holders(working: Set<Text>, idle: [Text], duties: Duties) -> Set<Text> {
  claim every worker in working { result.has(worker) }
  claim every worker in result {
    working.has(worker)
      or (idle.has(worker) and any _, duty in duties { duty.rests_on(worker, result) })
  }

  claim if working.is_empty() { result.is_empty() }

  // The harm: letting the idle go never leaves a duty unfilled while anyone is still at work.
  claim working.is_empty() or every _, duty in duties {
    if idle.any(worker => duty.holders.has(worker)) { duty.is_filled_by(result) }
  }

  var aboard = copy working
  if working.is_empty() { return aboard }
  at_risk =
    duties.filter_map((_, duty) => if duty.is_filled_by(working) { none } else { some(duty) })
  aboard.extend(idle)
  for done, worker in idle {
    invariant every kept in aboard {
      working.has(kept)
        or idle[done..].has(kept)
        or (idle.has(kept) and any _, duty in duties { duty.rests_on(kept, aboard) })
    }

    if working.has(worker) or at_risk.any(duty => duty.rests_on(worker, aboard)) { continue }
    _ = aboard.swap_remove(worker)
  }

  aboard
}

// Names a holder for each duty from among those aboard who aren't off duty. An empty platform needs
// none.
pub fn fill_duties(
  duties: Duties,
  aboard: Set<Text>,
  night: Day,
  off_duty: Set<Text> = Set(),
) -> Map<Text, Text> {
  claim succeeds
    == (aboard.is_empty() or every _, duty in duties {
      any holder in duty.holders { aboard.has(holder) and not off_duty.has(holder) }
    })

  claim if succeeds and not aboard.is_empty() {
    every name, duty in duties {
      result.get(name) is some(holder)
        and duty.holders.has(holder)
        and aboard.has(holder)
        and not off_duty.has(holder)
    }
  }

  var on_duty = Map<Text, Text>()
  if aboard.is_empty() { return on_duty }
  for name, duty in duties {
    on_duty[name] = duty.holders.first_where(
      holder => aboard.has(holder) and not off_duty.has(holder)
    ) else fail Trouble { day: night, cause: :duty_unfilled(name) }
  }

  on_duty
}
