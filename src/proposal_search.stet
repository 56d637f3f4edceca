// The quick way to choose jobs. It defers the least valuable job that bears on each trouble, until
// there's none, and then spares any that turn out not to matter.
part of proposal

// Returns the candidates that it chooses, in the same order, or fails with the trouble that it
// couldn't get past.
fn search_among(state: State, now: Moment, need: Need, candidates: [Candidate]) -> List<Candidate> {
  var search = Search {
    tally: Tally.new(state, now, nights_at_stake(need, candidates)),
    weather: Weather.new(state, calendar.day_of(now)),
    affected: need.nights(),
    candidates,
    fates: List<Fate>.filled(candidates.size, :untried),
  }

  // allow(lost-edit): a proposal is a dry run
  search.choose_enough()
  search.spare()
  var chosen = List<Candidate>()
  for at, fate in search.fates {
    if fate is :chosen(_) { chosen.push(candidates[at]) }
  }

  chosen
}

// A job is `chosen` for the trouble on some day.
type Fate = untried | chosen(Day) | put_back

// `tally` has the chosen jobs deferred. `affected` has the nights that are needed, and those of any
// job that has been tried. There's a fate for each candidate.
type Search {
  tally: Tally,
  weather: Weather,
  affected: Span,
  candidates: [Candidate],
  fates: List<Fate>,
}

fn Search.choose(edit self, at: Size, day: Day) {
  candidate = @candidates[at]
  @fates[at] = :chosen(day)
  @tally.count_team(candidate.booked, candidate.freed, -1)
  @affected = @affected.joined(candidate.freed)
}

fn Search.put_back(edit self, at: Size) {
  candidate = @candidates[at]
  @fates[at] = :put_back
  @tally.count_team(candidate.booked, candidate.freed, 1)
}

// The next trouble is most likely on the day of the last or after it, so it looks there first.
fn Search.next_trouble(self, last: Day) -> Trouble? {
  later = @affected.overlap(Span { first: last - 1, end: max(last, @affected.end) })
  if later is some(rest) and @tally.trouble_in(rest) is some(trouble) { return trouble }
  if later == @affected { none } else { @tally.trouble_in(@affected) }
}

// A deferral can cause trouble of its own, as when its team has no flight home. That job is then
// put back, and not tried again.
fn Search.choose_enough(edit self) {
  var day = @affected.first, side_effect: Trouble? = none
  while @next_trouble(day) is some(trouble) {
    day = trouble.day
    if @ease(trouble) { continue }
    culprit = @likely_cause(trouble) else fail side_effect else trouble
    @put_back(culprit)
    side_effect = trouble
  }
}

// The most valuable of the chosen jobs whose deferral may have caused the trouble.
fn Search.likely_cause(self, trouble: Trouble) -> Size? {
  for at, candidate in reverse @candidates {
    if @fates[at] is :chosen(_) and candidate.may_have_caused(trouble, @weather) { return at }
  }

  none
}

// Chooses the least valuable job that bears on the trouble, and more while its night is overfull.
// Returns false if there's none left.
fn Search.ease(edit self, trouble: Trouble) -> Bool {
  var has_chosen = false
  for at in 0..@candidates.size {
    if @fates[at] is not :untried or not @candidates[at].would_ease(trouble, @weather) { continue }

    @choose(at, trouble.day)
    has_chosen = true

    // A team that has no seats on the day before is best put back before any more are chosen.
    if @tally.has_flyer(@candidates[at].booked, trouble.day - 1)
        or not @tally.is_overfull(Span.only(trouble.day)) {
      break
    }
  }

  has_chosen
}

// Puts back every job that can be, starting with the most valuable. One that's put back may bring
// a holder or free a seat, so it goes round again until there are no more.
fn Search.spare(edit self) {
  var has_spared = true
  while has_spared {
    has_spared = false
    for at in reverse 0..@candidates.size {
      :chosen(day) = @fates[at] else continue
      freed = @candidates[at].freed
      @put_back(at)
      is_needed = @tally.is_overfull(freed)
        or @tally.trouble_in(Span.only(day)) is not none
        or @tally.trouble_in(freed) is not none
      if is_needed { @choose(at, day) } else { has_spared = true }
    }
  }
}

// A job frees no bed on a grounded night, unless its team is gone before flights stop.
fn Candidate.would_ease(self, trouble: Trouble, weather: Weather) -> Bool {
  day = trouble.day
  since_flights = Span { first: weather.deciding_night(day), end: day + 1 }
  match trouble.cause {
    :no_beds(_, _) | :no_lifeboat_places(_, _) => @freed.has(since_flights.first)
    :no_cabins_for_shifts => @freed.overlap(since_flights) is not none
    :two_shifts(worker) | :grounded(worker) => @frees_any([worker], day)
    :no_seats_out(passengers, _) => @frees_any(passengers, day)
    :no_seats_home(passengers, _) => @frees_any(passengers, weather.deciding_night(day - 1))
    :duty_unfilled(_) | :no_handover => false
  }
}

fn Candidate.frees_any(self, workers: [Text], night: Day) -> Bool {
  @freed.has(night) and workers.any(worker => @booked.needs(worker, night))
}

fn Candidate.may_have_caused(self, trouble: Trouble, weather: Weather) -> Bool {
  is_near = @freed.first <= trouble.day <= weather.clear_day(@freed.end)
  match trouble.cause {
    :no_seats_out(passengers, _) | :no_seats_home(passengers, _) =>
      is_near and @booked.team.any(place => passengers.has(place.worker))
    :grounded(worker) => @frees_any([worker], weather.deciding_night(trouble.day))
    :no_handover => is_near

    // Otherwise a last holder is kept, and those who are idle take no cabin.
    :duty_unfilled(_) | :no_cabins_for_shifts => is_near and weather.is_grounded(trouble.day)
    :no_beds(_, _) | :no_lifeboat_places(_, _) | :two_shifts(_) => false
  }
}
