// Stops the flights for bad weather, and fits the jobs to who is aboard by then.
import json { Json }
import ./calendar { Span }
import ./job { Job }
import ./night { Night }
import ./release { Release }
import ./schedule
import ./state { State }
import ./weather { Grounding, Weather }

// What a grounding does, on any night up to the clear day.
pub data Effects is Json {
  stranded: List<Text>,
  held_ashore: List<Text>,
  delayed: List<Text>,
  deferred: List<Release>,
}

// It fails if that leaves no safe plan.
pub fn ground(edit state: State, now: Moment, id: Str, days: Span) -> Effects {
  clear_day = Weather.new(state, calendar.day_of(now)).clear_day(days.end)
  fog = Span { first: days.first, end: clear_day }
  aboard = state.aboard_on(days.first, now)
  held_ashore = listed_during(state, fog, night => night.people()).filter(it => not aboard.has(it))
  state.groundings.insert(id, Grounding { days })

  var affected = fog, delayed = List<Text>(), deferred = List<(Text, Job)>()
  for (job_id, booked) in state.jobs_during(fog).sorted_by(((job_id, _)) => job_id[..]) {
    var job = copy booked
    job.wait_out(fog, aboard, id)
    if job == booked { continue }
    if job.nights != booked.nights { delayed.push(job_id) }
    if job.stop != booked.stop {
      affected = affected.joined(Span { first: job.end(), end: booked.end() })
      deferred.push((job_id, booked))
    }

    state.jobs.put(job_id, job)
  }

  schedule.replan(edit state, now, affected)
  Effects {
    stranded: listed_during(state, fog, night => night.stranded),
    held_ashore,
    delayed,
    deferred: deferred.map(((job_id, booked)) => release.describe(state, job_id, booked)),
  }
}

// The badges that are on that part of the list on any of those nights, in order.
fn listed_during(state: State, nights: Span, part: fn(Night) -> Set<Text>) -> List<Text> {
  var badges = Set<Text>()
  for day in nights.first..nights.end { badges.add_all(part(state.night(day))) }
  badges.keys().sorted()
}
