// Tries choices of jobs just as a request would. That finds ways which the search misses, as when
// one job's team has seats home only if another job isn't deferred.
part of proposal

type Trials { state: State, now: Moment, need: Need, most_choices: Int }

// How much work one round of trials may do, counted roughly in nights of one person or cabin.
const usual_effort = 1_000_000

fn Trials.new(
  state: State,
  now: Moment,
  need: Need,
  candidates: [Candidate],
  effort: Int,
) -> Trials {
  nights = Weather.new(state, calendar.day_of(now)).around(nights_at_stake(need, candidates))
  places = state.jobs_during(nights).sum(((_, job)) => job.team.size)
  one_trial = (nights.end - nights.first) * (1 + places + state.cabins.size())

  // 256 is every choice among eight jobs.
  Trials { state: copy state, now, need, most_choices: min(effort / one_trial, 256) }
}

fn Trials.run(self, take ids: List<Text>) -> Proposal {
  var trial = copy @state

  // allow(lost-edit): a proposal is a dry run
  Proposal { deferred: bumping.make_room(edit trial, @now, @need, ids), defer: ids }
}

fn Trials.attempt(self, take ids: List<Text>) -> Proposal? {
  @run(ids) catch _ { return none }
}

// Lets in one more priority at a time.
fn Trials.lowest_of(self, candidates: [Candidate]) -> Proposal? {
  for rank in Set.of(candidates.map(it => it.booked.priority.rank)) {
    if @fewest_of(candidates.filter(it => it.booked.priority.rank <= rank)) is some(found) {
      return found
    }
  }

  none
}

// Tries none of the candidates, then each alone, then each pair, and so on.
fn Trials.fewest_of(self, candidates: [Candidate]) -> Proposal? {
  var choices: List<List<Size>> = [[]]
  for tried in 0..@most_choices {
    choice = try choices.get(tried)
    for next in (choice.last() else -1) + 1..candidates.size {
      if choices.size < @most_choices { choices.push(choice + [next]) }
    }

    if @attempt(choice.map(at => candidates[at].id)) is some(found) { return found }
  }

  none
}
