// Proposes which jobs to defer. A proposal changes nothing: a manager sends its jobs back with
// the request, and they're checked again then.
import json { Json }
import server/http
import ./bumping { Need }
import ./calendar { Day, Span }
import ./job { Job }
import ./proposal_tally { Tally }
import ./release { Release }
import ./state { State }
import ./trouble { Trouble }
import ./weather { Weather }

// A search may replan the whole horizon several times.
pub const route_options = http.Options { time_limit: 2m }

// For the routes that a proposal is sent back to. It may name a job for every bed on every night.
pub const accept_options = http.Options { max_body: 32_000_000 }

pub data Proposal is Json { defer: List<Text>, deferred: List<Release> }

// Defers the least valuable job that bears on each trouble, until there's none. Then it spares any
// that turn out not to matter, and tries for a way with lower priorities. If it finds no way, it
// fails with the trouble that it couldn't get past.
pub fn propose(state: State, now: Moment, need: Need, effort: Int = usual_effort) -> Proposal {
  var search = Search.new(state, now, need)
  trials = Trials.new(state, now, need, search.candidates, effort)

  // The request may work as it is by keeping other holders, which the search doesn't try.
  if trials.attempt([]) is some(as_it_is) { return as_it_is }

  // allow(lost-edit): a proposal is a dry run
  search.choose_enough() catch trouble {
    return trials.lowest_of(search.candidates) else fail trouble.error()
  }

  search.spare()
  chosen = search.candidates.filter(it => it.fate is :chosen(_))
  highest = chosen.last()?.booked.priority.rank else 0
  better = trials.lowest_of(search.candidates.filter(it => it.booked.priority.rank < highest))
    else trials.fewest_of(chosen)
  better else trials.dry_run(chosen.map(it => it.id))
}

// Tries choices of jobs just as a request would. That finds ways which the search misses, as when
// one job's team has seats home only if another job isn't deferred.
type Trials { state: State, now: Moment, need: Need, most_choices: Int }

// How much work one round of trials may do, counted roughly in nights of one person or cabin.
const usual_effort = 1_000_000

fn Trials.new(
  state: State,
  now: Moment,
  need: Need,
  candidates: [Candidate],
  effort: Int,
) -> Trials {
  nights = Weather.new(state, calendar.day_of(now)).around(nights_at_stake(need, candidates))
  places = state.jobs_during(nights).sum(((_, job)) => job.team.size)
  one_trial = (nights.end - nights.first) * (1 + places + state.cabins.size())

  // 256 is every choice among eight jobs.
  Trials { state: copy state, now, need, most_choices: min(effort / one_trial, 256) }
}

fn Trials.dry_run(self, take ids: List<Text>) -> Proposal {
  var trial = copy @state

  // allow(lost-edit): a proposal is a dry run
  Proposal { deferred: bumping.make_room(edit trial, @now, @need, ids), defer: ids }
}

fn Trials.attempt(self, take ids: List<Text>) -> Proposal? {
  @dry_run(ids) catch _ { return none }
}

// Lets in one more priority at a time.
fn Trials.lowest_of(self, candidates: [Candidate]) -> Proposal? {
  for rank in Set.of(candidates.map(it => it.booked.priority.rank)) {
    if @fewest_of(candidates.filter(it => it.booked.priority.rank <= rank)) is some(found) {
      return found
    }
  }

  none
}

// Tries none of the candidates, then each alone, then each pair, and so on.
fn Trials.fewest_of(self, candidates: [Candidate]) -> Proposal? {
  var choices: List<List<Size>> = [[]]
  for tried in 0..@most_choices {
    choice = try choices.get(tried)
    for next in (choice.last() else -1) + 1..candidates.size {
      if choices.size < @most_choices { choices.push(choice + [next]) }
    }

    if @attempt(choice.map(at => candidates[at].id)) is some(found) { return found }
  }

  none
}

// A job is `chosen` for the trouble on some day.
type Fate = untried | chosen(Day) | put_back

// `freed` is the nights that the job gives up if it's deferred.
data Candidate { id: Text, booked: Job, freed: Span, fate: Fate = :untried }

// Every night that's needed, or that deferring one of the candidates would change.
fn nights_at_stake(need: Need, candidates: [Candidate]) -> Span {
  var nights = need.nights()
  for it in candidates { nights = nights.joined(it.freed) }
  nights
}

// `tally` has the chosen jobs deferred. `affected` has the nights that are needed, and those of any
// job that has been tried. `candidates` has the least valuable first.
type Search { tally: Tally, weather: Weather, affected: Span, candidates: List<Candidate> }

// Within a priority, a job that hasn't begun goes before one that has, and then the later request.
fn Search.new(state: State, now: Moment, need: Need) -> Search {
  today = calendar.day_of(now)
  var candidates = List<Candidate>()
  for (id, booked) in state.jobs_during(need.nights()) {
    if not need.may_defer(booked) { continue }
    freed = Span { first: need.deferred(booked, today).end(), end: booked.end() }
    candidates.push(Candidate { id, booked, freed })
  }

  candidates.sort_by(it => it.id[..])
  candidates.reverse()
  candidates.sort_by(it => (it.booked.priority.rank, it.booked.nights.first <= today))
  Search {
    tally: Tally.new(state, now, nights_at_stake(need, candidates)),
    weather: Weather.new(state, today),
    affected: need.nights(),
    candidates,
  }
}

fn Search.choose(edit self, at: Size, day: Day) {
  edit candidate = @candidates[at]
  candidate.fate = :chosen(day)
  @tally.count_team(candidate.booked, candidate.freed, -1)
  @affected = @affected.joined(candidate.freed)
}

fn Search.put_back(edit self, at: Size) {
  edit candidate = @candidates[at]
  candidate.fate = :put_back
  @tally.count_team(candidate.booked, candidate.freed, 1)
}

// The next trouble is most likely on the day of the last or after it, so it looks there first.
fn Search.next_trouble(self, last: Day) -> Trouble? {
  later = @affected.overlap(Span { first: last - 1, end: max(last, @affected.end) })
  if later is some(rest) and @tally.trouble_in(rest) is some(trouble) { return trouble }
  if later == @affected { none } else { @tally.trouble_in(@affected) }
}

// A deferral can cause trouble of its own, as when its team has no flight home. That job is then
// put back, and not tried again.
fn Search.choose_enough(edit self) {
  var day = @affected.first, side_effect: Trouble? = none
  while @next_trouble(day) is some(trouble) {
    day = trouble.day
    if @ease(trouble) { continue }
    culprit = @candidates.find_last_where(
      it => it.fate is :chosen(_) and it.may_have_caused(trouble, @weather)
    ) else fail side_effect else trouble
    @put_back(culprit)
    side_effect = trouble
  }
}

// Chooses the least valuable job that bears on the trouble, and more while its night is overfull.
// Returns false if there's none left.
fn Search.ease(edit self, trouble: Trouble) -> Bool {
  var has_chosen = false
  for at in 0..@candidates.size {
    if @candidates[at].fate is not :untried or not @candidates[at].would_ease(trouble, @weather) {
      continue
    }

    @choose(at, trouble.day)
    has_chosen = true

    // A team that has no seats on the day before is best put back before any more are chosen.
    if @tally.has_flyer(@candidates[at].booked, trouble.day - 1)
        or not @tally.is_overfull(Span.only(trouble.day)) {
      break
    }
  }

  has_chosen
}

// Puts back every job that can be, starting with the most valuable. One that's put back may bring
// a holder or free a seat, so it goes round again until there are no more.
fn Search.spare(edit self) {
  var has_spared = true
  while has_spared {
    has_spared = false
    for at in reverse 0..@candidates.size {
      :chosen(day) = @candidates[at].fate else continue
      freed = @candidates[at].freed
      @put_back(at)
      is_needed = @tally.is_overfull(freed)
        or @tally.trouble_in(Span.only(day)) is not none
        or @tally.trouble_in(freed) is not none
      if is_needed { @choose(at, day) } else { has_spared = true }
    }
  }
}

// A job frees no bed on a grounded night, unless its team is gone before flights stop.
fn Candidate.would_ease(self, trouble: Trouble, weather: Weather) -> Bool {
  day = trouble.day
  since_flights = Span { first: weather.deciding_night(day), end: day + 1 }
  match trouble.cause {
    :no_beds(_, _) | :no_lifeboat_places(_, _) => @freed.has(since_flights.first)
    :no_cabins_for_shifts => @freed.overlap(since_flights) is not none
    :two_shifts(worker) | :grounded(worker) => @frees_any([worker], day)
    :no_seats_out(passengers, _) => @frees_any(passengers, day)
    :no_seats_home(passengers, _) => @frees_any(passengers, weather.deciding_night(day - 1))
    :duty_unfilled(_) | :no_handover => false
  }
}

fn Candidate.frees_any(self, workers: [Text], night: Day) -> Bool {
  @freed.has(night) and workers.any(worker => @booked.needs(worker, night))
}

fn Candidate.may_have_caused(self, trouble: Trouble, weather: Weather) -> Bool {
  is_near = @freed.first <= trouble.day <= weather.clear_day(@freed.end)
  match trouble.cause {
    :no_seats_out(passengers, _) | :no_seats_home(passengers, _) =>
      is_near and @booked.team.any(place => passengers.has(place.worker))
    :grounded(worker) => @frees_any([worker], weather.deciding_night(trouble.day))
    :no_handover => is_near

    // Otherwise a last holder is kept, and those who are idle take no cabin.
    :duty_unfilled(_) | :no_cabins_for_shifts => is_near and weather.is_grounded(trouble.day)
    :no_beds(_, _) | :no_lifeboat_places(_, _) | :two_shifts(_) => false
  }
}
