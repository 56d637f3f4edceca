// Stops the flights for bad weather, and fits the jobs to who is aboard by then.
import json { Json }
import ./calendar { Day, Span }
import ./job { Job }
import ./night { Night }
import ./release { Release }
import ./schedule
import ./state {
  State, have_same_crews, is_grounded, only_waits, other_days_keep_weather, other_nights_stay_safe,
}
import ./weather { Grounding, Weather }

// What a grounding does, on any night up to the clear day.
pub data Effects is Json {
  stranded: List<Text>,
  held_ashore: List<Text>,
  delayed: List<Text>,
  deferred: List<Release>,
}

// It fails if that leaves no safe plan.
pub fn ground(edit state: State, now: Moment, id: Str, days: Span) -> Effects {
  // No grounding changes a night before it begins.
  claim if succeeds {
    every day: Day { day >= days.first or state.has_same_night(old state, day) }
  }

  claim if succeeds {
    schedule.keeps_nights_safe(state, old state, calendar.day_of(now), days)
  }

  claim if succeeds { state.keeps_essentials(old state) }
  claim every day: Day {
    if succeeds and (old state).keeps_absences(day) { state.keeps_absences(day) }
  }

  clear_day = Weather.new(state, calendar.day_of(now)).clear_day(days.end)
  fog = Span { first: days.first, end: clear_day }
  aboard = state.aboard_on(days.first, now)
  held_ashore = listed_during(state, fog, night => night.people()).filter(it => not aboard.has(it))
  state.groundings.insert(id, Grounding { days })
  proof other_days_keep_weather(state, old state, days)

  spec unfitted = state
  changes = fit_jobs(edit state, fog, aboard, id)
  proof other_nights_stay_safe(state, unfitted, changes.nights)
  schedule.replan(edit state, now, changes.nights)
  Effects {
    stranded: listed_during(state, fog, night => night.stranded),
    held_ashore,
    delayed: changes.delayed,
    deferred: changes.deferred.map(((job_id, booked)) => release.describe(state, job_id, booked)),
  }
}

// `nights` are those that have to be replanned. `deferred` has each job as it was before.
data Changes { nights: Span, delayed: List<Text> = [], deferred: List<(Text, Job)> = [] }

fn fit_jobs(edit state: State, fog: Span, aboard: Set<Text>, grounding: Str) -> Changes {
  proved require every day: Day {
    if fog.has(day) { is_grounded(state.groundings, day) }
  }

  claim identical(state, State { ..old state, jobs: state.jobs })
  claim result.nights.first == fog.first and result.nights.end >= fog.end
  claim every day: Day {
    result.nights.has(day) or have_same_crews(state.jobs, (old state).jobs, day)
  }

  claim state.keeps_essentials(old state)
  claim every day: Day {
    if (old state).keeps_absences(day) { state.keeps_absences(day) }
  }

  var changes = Changes { nights: fog }
  for (id, booked) in state.jobs_during(fog).sorted_by(((id, _)) => id[..]) {
    invariant changes.nights.first == fog.first and changes.nights.end >= fog.end

    // This is why the other nights needn't be replanned.
    invariant every day: Day {
      changes.nights.has(day) or have_same_crews(state.jobs, (old state).jobs, day)
    }

    // This is why no job drops an essential worker, or gains someone who is away.
    invariant every any_id: Text {
      state.jobs.row(any_id) == (old state).jobs.row(any_id)
        or (state.jobs.row(any_id) is some(job)
          and (old state).jobs.row(any_id) is some(earlier)
          and job.end() <= earlier.end()
          and only_waits(job, earlier, state.groundings)
          and adds_nobody(job, earlier))
    }

    var job = copy booked
    job.wait_out(fog, aboard, grounding)
    if job == booked { continue }
    if job.nights != booked.nights { changes.delayed.push(id) }
    if job.stop != booked.stop {
      changes.nights = Span { first: fog.first, end: max(changes.nights.end, booked.end()) }
      changes.deferred.push((id, booked))
    }

    state.jobs.put(id, job)
  }

  changes
}

spec fn adds_nobody(job: Job, earlier: Job) -> Bool {
  every worker: Text {
    every day: Day {
      if job.needs(worker, day) { earlier.needs(worker, day) }
    }
  }
}

// The badges that are on that part of the list on any of those nights, in order.
fn listed_during(state: State, nights: Span, part: fn(Night) -> Set<Text>) -> List<Text> {
  var badges = Set<Text>()
  for day in nights.first..nights.end { badges.add_all(part(state.night(day))) }
  badges.keys().sorted()
}
