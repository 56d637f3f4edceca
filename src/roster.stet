// Works out who has to be aboard on a night.
import ./cabins { Shift }
import ./calendar { Day }
import ./job { Job }
import ./trouble { Trouble }

// Returns the workers that the jobs need, and when each sleeps. Someone on several jobs counts
// once.
pub fn needed_for_jobs(jobs: [Job], night: Day) -> Map<Text, Shift> {
  claim if succeeds {
    every worker: Text {
      result.has(worker) == (any job in jobs { job.needs(worker, night) })
    }
  }

  var crew = Map<Text, Shift>()
  for job in jobs {
    if not job.runs_on(night) { continue }
    for place in job.team {
      if not place.nights.has(night) { continue }
      if crew.get_or_insert(place.worker, place.sleeps) != place.sleeps {
        fail Trouble { day: night, cause: :two_shifts(place.worker) }
      }
    }
  }

  crew
}
