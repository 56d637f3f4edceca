// Proposes which jobs to defer. A proposal changes nothing: a manager sends its jobs back with
// the request, and they're checked again then.
//
// There are two ways to judge a choice of jobs, and `propose` says when each is used:
// - The search (proposal_search.stet) changes one job at a time in a tally. That's quick enough for
//   any platform, but it may miss a way.
// - A trial (proposal_trials.stet) puts a whole choice through the scheduler, just as a request
//   would. That's exact but slow, so only a few are made. Every proposal has passed one.
part proposal_search, proposal_trials

import json { Json }
import server/http
import ./bumping { Need }
import ./calendar { Day, Span }
import ./job { Job }
import ./proposal_tally { Tally }
import ./release { Release }
import ./state { State }
import ./trouble { Trouble }
import ./weather { Weather }

// A search may replan the whole horizon several times.
pub const route_options = http.Options { time_limit: 2m }

// For the routes that a proposal is sent back to. It may name a job for every bed on every night.
pub const accept_options = http.Options { max_body: 32_000_000 }

pub data Proposal is Json { defer: List<Text>, deferred: List<Release> }

// If it finds no way, it fails with the trouble that the search couldn't get past.
pub fn propose(state: State, now: Moment, need: Need, effort: Int = usual_effort) -> Proposal {
  candidates = candidates_for(state, need, calendar.day_of(now))
  trials = Trials.new(state, now, need, candidates, effort)

  // 1. The request may work as it is by keeping other holders, which the search doesn't try.
  if trials.attempt([]) is some(as_it_is) { return as_it_is }

  // 2. The search chooses some jobs. If it gets stuck, trials may still find a way.
  chosen = search_among(state, now, need, candidates) catch trouble {
    return trials.lowest_of(candidates) else fail trouble.error()
  }

  // 3. Trials look for a way with lower priorities than the search's, or else with fewer of its
  //    jobs.
  highest = chosen.last()?.booked.priority.rank else 0
  better = trials.lowest_of(candidates.filter(it => it.booked.priority.rank < highest))
    else trials.fewest_of(chosen)

  // 4. Otherwise the search's choice stands, once it has passed a trial of its own.
  better else trials.run(chosen.map(it => it.id))
}

// A job that may be deferred. `freed` is the nights that it would give up.
data Candidate { id: Text, booked: Job, freed: Span }

// The least valuable is first. Within a priority, a job that hasn't begun goes before one that has,
// and then the later request.
fn candidates_for(state: State, need: Need, today: Day) -> List<Candidate> {
  var candidates = List<Candidate>()
  for (id, booked) in state.jobs_during(need.nights()) {
    if not need.may_defer(booked) { continue }
    freed = Span { first: need.deferred(booked, today).end(), end: booked.end() }
    candidates.push(Candidate { id, booked, freed })
  }

  candidates.sort_by(it => it.id[..])
  candidates.reverse()
  candidates.sort_by(it => (it.booked.priority.rank, it.booked.nights.first <= today))
  candidates
}

// Every night that's needed, or that deferring one of the candidates would change.
fn nights_at_stake(need: Need, candidates: [Candidate]) -> Span {
  var nights = need.nights()
  for it in candidates { nights = nights.joined(it.freed) }
  nights
}
