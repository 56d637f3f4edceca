// A tally of who is wanted on each night, for a proposal's search. Deferring a job only changes the
// tally, so trying that costs the same however many other jobs there are.
import ./cabins { Shift }
import ./calendar { Day, Span }
import ./dry_run { DryRun }
import ./housing { Headcount, Space }
import ./job { Job, Place }
import ./outlook { Outlook }
import ./state { State }
import ./trouble { Trouble }
import ./weather { Weather }

// `nights` and `spaces` are by night.
pub type Tally {
  dry_run: DryRun,
  holders: Set<Text>,
  nights: Map<Day, NightTally>,
  spaces: Map<Day, Space>,
}

const nobody = Headcount {}

// How many places one worker has in the teams that are at work, on either shift.
data TeamPlaces { day: Size = 0, night: Size = 0 }

// `places` is by worker, and `people` counts those who have any.
// `kept` counts the idle holders who stay for a duty, once that's been worked out.
data NightTally {
  places: Map<Text, TeamPlaces> = Map(),
  people: Headcount = nobody,
  kept: Headcount? = none,
}

fn NightTally.count(edit self, place: Place, change: Int, is_holder: Bool) {
  edit theirs = @places.get_or_insert(place.worker, TeamPlaces {})
  was = theirs
  if place.sleeps is :day { theirs.day += change } else { theirs.night += change }
  @people.day += theirs.day.sign() - was.day.sign()
  @people.night += theirs.night.sign() - was.night.sign()
  if theirs.day + theirs.night == 0 { _ = @places.swap_remove(place.worker) }

  // Who is kept depends only on which holders are at work, and on whether anyone is.
  if is_holder or @places.size <= 1 { @kept = none }
}

// As `roster.needed_for_jobs` would give them.
fn NightTally.working(self, night: Day) -> Map<Text, Shift> {
  var working = Map<Text, Shift>()
  working.reserve(@places.size)
  for worker, theirs in @places {
    if theirs.day > 0 and theirs.night > 0 {
      fail Trouble { day: night, cause: :two_shifts(worker) }
    }

    working[worker] = if theirs.day > 0 { :day } else { :night }
  }

  working
}

// Jobs may be changed on these nights.
pub fn Tally.new(state: State, now: Moment, nights: Span) -> Tally {
  outlook = Outlook.new(state, now, Weather.new(state, calendar.day_of(now)).around(nights))
  known = Span { first: outlook.first - 1, end: outlook.end + 1 }
  var tally = Tally {
    holders: Set.of(outlook.duties.values().flat_map(duty => duty.holders)),
    nights: Map(),
    spaces: outlook.housing.spaces(outlook.first, outlook.end),
    dry_run: DryRun.new(outlook, copy state),
  }

  for night in known.first..known.end { tally.nights[night] = NightTally {} }
  for (_, job) in state.jobs_during(known) { tally.count_team(job, known, 1) }
  tally
}

// A `change` of -1 takes the job's team off those of its nights, and 1 puts them on.
pub fn Tally.count_team(edit self, job: Job, nights: Span, change: Int) {
  (first, end) = (max(nights.first, job.nights.first), min(nights.end, job.end()))
  for place in job.team {
    is_holder = @holders.has(place.worker)
    for night in max(first, place.nights.first)..min(end, place.nights.end) {
      @nights[night].count(place, change, is_holder)
    }
  }
}

// Whether any of the job's team starts or stops work on that day, counting their other jobs too.
pub fn Tally.has_flyer(self, job: Job, day: Day) -> Bool {
  last_night = @nights.get(day - 1) else return false
  tonight = @nights[day]
  job.team.any(place => last_night.places.has(place.worker) != tonight.places.has(place.worker))
}

// Whether those at work, and those kept for a duty, are too many for one of these nights. That's
// quick to tell, and sure to be trouble.
pub fn Tally.is_overfull(edit self, nights: Span) -> Bool {
  // It takes longer to work out who is kept, so it first looks without them.
  for with_kept in [false, true] {
    for night in nights.first..min(nights.end, @dry_run.outlook.end) {
      kept = if with_kept { @kept_on(night) } else { nobody }
      people = @nights[night].people
      all = Headcount { day: people.day + kept.day, night: people.night + kept.night }
      if not @spaces[night].fits(all) { return true }
    }
  }

  false
}

// It leaves the stranded, and a night that has some other trouble, to `trouble_in`.
fn Tally.kept_on(edit self, night: Day) -> Headcount {
  if @nights[night].kept is some(known) { return known }
  if @holders.is_empty() or @dry_run.outlook.weather.is_grounded(night) { return nobody }
  crew = @dry_run.crew(night, @nights[night].working(night)) catch _ { return nobody }
  by_day = crew.kept_for_duty.count(worker => crew.sleepers[worker] is :day)
  kept = Headcount { day: by_day, night: crew.kept_for_duty.size - by_day }
  @nights[night].kept = kept
  kept
}

// Returns the first trouble that replanning would meet on these nights, or on their flights. It
// doesn't try keeping other holders, as `replan` would.
pub fn Tally.trouble_in(self, nights: Span) -> Trouble? {
  @dry_run.trouble(
    nights,
    favored: Set(),
    night => @nights[night].working(night),
    (night, sleepers) => @spaces[night].require_berths(night, sleepers),
  )
}
