// Tells a caller what stopping a job does to its team.
import json { Json }
import time { Date }
import ./calendar { date_of }
import ./job { Job, Priority }
import ./state { State }

// What becomes of the nights that a worker no longer spends on the job.
pub data WorkerRelease is Json {
  worker: Text,
  nights_released: Int = 0,
  nights_on_other_jobs: Int = 0,
  nights_kept_for_duty: Int = 0,
  nights_stranded: Int = 0,
}

pub data Release is Json {
  job: Text,
  title: Text,
  department: Text,
  priority: Priority,
  from: Date,
  team: List<WorkerRelease>,
}

// `state` has the job stopped and the nights replanned, and `booked` is the job as it was before.
pub fn describe(state: State, id: Str, booked: Job) -> Release {
  stop = state.jobs.get(id)?.stop else panic("the job was stopped")
  var team = Map<Text, WorkerRelease>()
  for day in stop.from..booked.nights.end {
    if not booked.runs_on(day) { continue }
    night = state.night(day)
    places = booked.team.filter(place => place.nights.has(day))
    for worker in Set.of(places.map(place => place.worker)) {
      edit counts = team.get_or_insert(worker, WorkerRelease { worker })
      if night.kept_for_duty.has(worker) {
        counts.nights_kept_for_duty += 1
      } else if night.stranded.has(worker) {
        counts.nights_stranded += 1
      } else if night.berths.has(worker) {
        counts.nights_on_other_jobs += 1
      } else {
        counts.nights_released += 1
      }
    }
  }

  Release {
    job: id,
    title: booked.title,
    department: booked.department,
    priority: booked.priority,
    from: date_of(stop.from),
    team: team.values(),
  }
}
