// Proposes which jobs to defer. A proposal changes nothing: the manager sends its jobs back with
// the request, and they're checked again then.
import json { Json }
import ./bumping { Need }
import ./calendar { Day, Span }
import ./job { Job }
import ./release { Release }
import ./schedule
import ./state { State }
import ./trouble { Trouble }

pub data Proposal is Json { defer: List<Text>, deferred: List<Release> }

// Defers the least valuable job that bears on each trouble, until there's none. Then it spares any
// that turn out not to matter. It fails with the trouble that it couldn't get past.
pub fn propose(state: State, now: Moment, need: Need) -> Proposal {
  search = Search.new(state, now, need)
  chosen = search.spare(search.choose_enough() catch trouble { fail trouble.error() })
  ids = chosen.map(at => search.candidates[at].0)
  var trial = copy state

  // allow(lost-edit): a proposal is a dry run
  Proposal { deferred: bumping.make_room(edit trial, now, need, ids), defer: ids }
}

// `candidates` has the least valuable first. A choice is a list of positions in it.
type Search {
  state: read State,
  now: Moment,
  today: Day,
  need: Need,
  candidates: List<(Text, Job)>,
}

// Within a priority, a job that hasn't begun goes before one that has, and then the later request.
fn Search.new(state: State, now: Moment, need: Need) -> Search {
  today = calendar.day_of(now)
  candidates = state.jobs_during(need.nights())
    .filter(((_, job)) => need.may_defer(job))
    .sorted_by(((id, _)) => id[..])
    .reversed()
    .sorted_by(((_, job)) => (job.priority.rank, job.nights.first <= today))
  Search { state, now, today, need, candidates }
}

fn Search.trouble_with(self, chosen: [Size]) -> Trouble? {
  var trial = copy @state

  // allow(lost-edit): a proposal is a dry run
  affected = bumping.defer_all(edit trial, @need, chosen.map(at => @candidates[at]), @today)
  schedule.try_out(edit trial, @now, affected)
}

// A deferral can cause trouble of its own, as when its team has no flight home. That job is then
// put back, and not tried again.
fn Search.choose_enough(self) -> List<Size> {
  var chosen = List<Size>(), untried = List.filled_by<Size>(@candidates.size, at => at)
  var side_effect: Trouble? = none
  while @trouble_with(chosen) is some(trouble) {
    if untried.find_where(at => @would_ease(@candidates[at].1, trouble)) is some(next) {
      chosen.push(untried.remove(next))
    } else if chosen.find_last_where(at => may_have_caused(@candidates[at].1, trouble))
        is some(culprit) {
      _ = chosen.remove(culprit)
      side_effect = trouble
    } else {
      fail side_effect else trouble
    }
  }

  chosen.sorted()
}

// Puts back every job that can be, starting with the most valuable.
fn Search.spare(self, enough: [Size]) -> List<Size> {
  var chosen = copy enough
  loop {
    count_before = chosen.size
    for spared in chosen.reversed() {
      fewer = chosen.filter(at => at != spared)
      if @trouble_with(fewer) is none { chosen = fewer }
    }

    // A job that's put back may bring a holder or free a seat, and so let another be spared.
    if chosen.size == count_before { return chosen }
  }
}

fn Search.would_ease(self, job: Job, trouble: Trouble) -> Bool {
  deferred = @need.deferred(job, @today)
  day = trouble.day
  match trouble.cause {
    :no_beds(_, _) | :no_lifeboat_places(_, _) | :no_cabins_for_shifts =>
      job.runs_on(day) and not deferred.runs_on(day)
    :two_shifts(worker) => job.needs(worker, day) and not deferred.runs_on(day)
    :no_seats_out(passengers, _) =>
      passengers.any(worker => job.needs(worker, day)) and not deferred.runs_on(day)
    :no_seats_home(passengers, _) =>
      passengers.any(worker => job.needs(worker, day - 1)) and not deferred.runs_on(day - 1)
    :duty_unfilled(_) | :no_handover => false
  }
}

fn may_have_caused(job: Job, trouble: Trouble) -> Bool {
  match trouble.cause {
    :no_seats_out(passengers, _) | :no_seats_home(passengers, _) =>
      job.team.any(place => passengers.has(place.worker))
    :no_handover => job.nights.first <= trouble.day <= job.end()
    :no_beds(_, _)
      | :no_lifeboat_places(_, _)
      | :no_cabins_for_shifts
      | :two_shifts(_)
      | :duty_unfilled(_) => false
  }
}
