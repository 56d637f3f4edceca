// A job and its team.
import ./cabins { Shift }
import ./calendar { Day, Span }
import ./people { Name }
import ./site { Code }

pub table Priority | rank: Int {
  low              | 1
  normal           | 2
  high             | 3
  urgent           | 4
}

// One worker's part in a job, which may be for only some of its nights.
pub data Place { worker: Text, sleeps: Shift, is_essential: Bool, nights: Span }

// The parts of the place that are before and after those nights.
fn Place.outside(self, away: Span) -> List<Place> {
  claim every part in result { part == Place { ..self, nights: part.nights } }
  claim every night: Day {
    (any part in result { part.nights.has(night) }) == (@nights.has(night) and not away.has(night))
  }

  var parts = List<Place>()
  if Span.of(@nights.first, min(@nights.end, away.first)) is some(nights) {
    parts.push(Place { ..self, nights })
  }

  if Span.of(max(@nights.first, away.end), @nights.end) is some(nights) {
    parts.push(Place { ..self, nights })
  }

  parts
}

pub type Reason =
  | canceled
  | lost_worker(badge: Text)
  | bumped_by(job: Text)
  | outage(id: Text)
  | grounding(id: Text)

// The job doesn't run on the night `from` or after it. The earlier nights stay on record.
pub data Stop { from: Day, reason: Reason }

pub data Job {
  title: Name,
  department: Code,
  priority: Priority,
  nights: Span,
  team: List<Place>,
  stop: Stop? = none,
  rebooked_as: Text? = none,  // the id of the job that took its place, once it was deferred
  delayed_from: Day? = none,  // the first night that was booked, if weather has put it off
}

pub type Status = booked | deferred | rebooked | canceled

pub fn Job.status(self) -> Status {
  stop = @stop else return :booked
  if stop.reason is :canceled {
    :canceled
  } else if @rebooked_as is none {
    :deferred
  } else {
    :rebooked
  }
}

// The day on which the job ends, or is stopped.
pub fn Job.end(self) -> Day { min(@nights.end, @stop?.from else @nights.end) }

pub fn Job.runs_on(self, night: Day) -> Bool {
  claim result
    == (@nights.first <= night < @nights.end and not (@stop is some(stop) and stop.from <= night))

  @nights.first <= night < @end()
}

pub fn Job.needs(self, worker: Str, night: Day) -> Bool {
  claim result
    == (@runs_on(night) and any place in @team {
      place.worker == worker and place.nights.first <= night < place.nights.end
    })

  @runs_on(night) and @team.any(place => place.worker == worker and place.nights.has(night))
}

pub spec fn Job.wants(self, worker: Str, sleeps: Shift, night: Day) -> Bool {
  @runs_on(night) and any place in @team {
    place.worker == worker and place.sleeps == sleeps and place.nights.has(night)
  }
}

pub spec fn Job.has_same_crew(self, other: Job, night: Day) -> Bool {
  every worker: Text {
    every sleeps: Shift {
      @wants(worker, sleeps, night) == other.wants(worker, sleeps, night)
    }
  }
}

// The parts of `nights` for which the job needs the worker.
pub fn Job.nights_of(self, worker: Str, nights: Span) -> List<Span> {
  claim every night: Day {
    if nights.has(night) and @needs(worker, night) {
      any part in result { part.has(night) }
    }
  }

  running = Span.of(nights.first, min(nights.end, @end())) else return []
  @team.filter_map(place => if place.worker == worker {
    place.nights.overlap(running)
  } else {
    none
  })
}

// A job that has lost nights is listed as deferred, for that reason, so its planner can rebook it.
pub spec fn Job.accounts_for_loss(self, was: Job, reason: Reason) -> Bool {
  every night: Day {
    if was.runs_on(night) and not @runs_on(night) {
      @status() is :deferred and @stop?.reason == some(reason)
    }
  }
}

pub spec fn Job.has_lost_nights(self, was: Job) -> Bool {
  any night: Day { was.runs_on(night) and not @runs_on(night) }
}

// Why a job can't go on as it was booked. A `halt` is a cancellation, a bump or an absence.
type Setback = halt(today: Day) | worker_taken_off(today: Day, from: Day) | fog(first: Day)

// Whether the job is put off altogether, instead of running until it has to stop.
fn Job.is_put_off_by(self, setback: Setback) -> Bool {
  match setback {
    // Nobody is flown out to begin a job that can't be finished. It begins on its arrival day.
    :halt(today) => @nights.first > today

    // Likewise, but the nights before `from` have to stay as they are.
    :worker_taken_off(today, from) => @nights.first > today and @nights.first >= from

    // The nights before the fog have to stay too. A job that arrives today is no exception, since
    // some of its team may be held ashore, and it can then be delayed.
    :fog(first) => @nights.first >= first
  }
}

// Stops the job for its whole team. One that's under way runs until the day `from`, and one that
// hasn't begun doesn't begin.
pub fn Job.halt(edit self, from: Day, today: Day, take reason: Reason) {
  claim every night: Day {
    @runs_on(night) == ((old self).runs_on(night) and night < from and @nights.first <= today)
  }

  claim self == Job { ..old self, stop: @stop, rebooked_as: @rebooked_as }

  // A rebooking is forgotten just when the job is deferred afresh.
  claim @rebooked_as
    == if reason is not :canceled and @has_lost_nights(old self) { none } else { old @rebooked_as }

  @stop_from(if @is_put_off_by(:halt(today)) { @nights.first } else { from }, reason)
}

fn Job.stop_from(edit self, from: Day, take reason: Reason) {
  loses_nights = @runs_on(max(from, @nights.first))
  @stop = Stop { from: min(from, @stop?.from else from), reason }

  // An earlier rebooking didn't make up for the nights that are lost now.
  if reason is not :canceled and loses_nights { @rebooked_as = none }
}

// Takes a worker off the job for the nights that they're away. If they're essential on any of
// those, the job is deferred.
pub fn Job.lose(edit self, worker: Str, away: Span, today: Day) {
  // The job never runs on a night when someone essential to it is away.
  claim every night: Day {
    if @runs_on(night) and away.has(night) { not (old self).depends_on(worker, night) }
  }

  // It isn't deferred for anyone else.
  claim @stop == old @stop or any night: Day {
    away.has(night) and night < (old self).end() and (old self).depends_on(worker, night)
  }

  claim @accounts_for_loss(old self, :lost_worker(worker))

  // A rebooked job stays rebooked, unless it loses more nights.
  claim @rebooked_as == if @has_lost_nights(old self) { none } else { old @rebooked_as }

  // The worker is off it, and nobody else's part has changed.
  claim every night: Day {
    if away.has(night) { not @needs(worker, night) }
  }

  claim every place in old @team { place.worker == worker or @team.has(place) }

  // The worker keeps their other nights, and any place that's essential.
  claim every place in old @team {
    every night: Day {
      if place.nights.has(night) and (place.is_essential or not away.has(night)) {
        is_filled(@team, place, place.worker, night)
      }
    }
  }

  // Nobody is added, and the job gains no nights.
  claim every place in @team {
    every night: Day {
      if place.nights.has(night) { is_filled(old @team, place, place.worker, night) }
    }
  }

  claim every night: Day {
    if @runs_on(night) { (old self).runs_on(night) }
  }

  claim self == Job { ..old self, stop: @stop, rebooked_as: @rebooked_as, team: @team }
  claim every night: Day {
    if @stop == old @stop and not away.has(night) { @has_same_crew(old self, night) }
  }

  if @first_night_without(worker, away) is some(night) and night < @end() {
    @halt(night, today, :lost_worker(worker))
  }

  // An essential place stays, as a record of who the job was waiting for.
  @team = @team.flat_map(place => if place.worker == worker and not place.is_essential {
    place.outside(away)
  } else {
    [place]
  })
}

// Takes a worker off the job from the night `from` to its end. If they're essential on any of those
// that it runs, the job is deferred. The nights before `from` go ahead, even if it hasn't begun.
pub fn Job.take_off(edit self, worker: Str, from: Day, today: Day) {
  claim every night: Day { night < from or not @needs(worker, night) }
  claim every night: Day { night >= from or @has_same_crew(old self, night) }

  // The harm: the job never goes on without someone essential to it, on that night or a later one.
  claim every night: Day {
    if night >= from and (old self).runs_on(night) and (old self).depends_on(worker, night) {
      @end() <= night and @status() is :deferred and @stop?.reason == some(:lost_worker(worker))
    }
  }

  // It's otherwise as it was, but for its team.
  claim self == Job { ..old self, team: @team } or any night: Day {
    night >= from and (old self).runs_on(night) and (old self).depends_on(worker, night)
  }

  claim self == Job { ..old self, stop: @stop, rebooked_as: @rebooked_as, team: @team }
  claim @end() <= (old self).end()
  claim @rebooked_as == if @has_lost_nights(old self) { none } else { old @rebooked_as }

  // Nobody else's part has changed, the worker keeps their earlier nights, and nobody is added.
  claim every place in old @team { place.worker == worker or @team.has(place) }
  claim every place in old @team {
    every night: Day {
      if place.nights.has(night) and night < from { is_filled(@team, place, place.worker, night) }
    }
  }

  claim every place in @team {
    every night: Day {
      if place.nights.has(night) { is_filled(old @team, place, place.worker, night) }
    }
  }

  rest = Span.of(from, @nights.end) else return
  if @running_nights(rest) is some(lost) and @first_night_without(worker, lost) is some(night) {
    is_put_off = @is_put_off_by(:worker_taken_off(today, from))
    @stop_from(if is_put_off { @nights.first } else { night }, :lost_worker(worker))
  }

  @team =
    @team.flat_map(place => if place.worker == worker { place.outside(rest) } else { [place] })
}

pub spec fn Job.depends_on(self, worker: Str, night: Day) -> Bool {
  any place in @team {
    place.worker == worker and place.is_essential and place.nights.has(night)
  }
}

// Whether the worker is essential on a night that the job runs.
pub spec fn Job.relies_on(self, worker: Str) -> Bool {
  any night: Day { @runs_on(night) and @depends_on(worker, night) }
}

// The first of those nights on which the worker is essential.
fn Job.first_night_without(self, worker: Str, away: Span) -> Day? {
  claim if result is some(first) { away.has(first) and @depends_on(worker, first) }
  claim every night: Day {
    if away.has(night) and @depends_on(worker, night) { result is some(first) and first <= night }
  }

  @first_night_needing(away, it => it == worker)
}

// The first of those nights on which someone is essential who `is_missing`.
fn Job.first_night_needing(self, nights: Span, is_missing: fn(Text) -> Bool) -> Day? {
  var earliest: Day? = none
  for place in @team {
    if not place.is_essential or not is_missing(place.worker) { continue }
    lost = place.nights.overlap(nights) else continue
    earliest = min(lost.first, earliest else lost.first)
  }

  earliest
}

// Whether both are essential on one of those nights, so that neither could stand in for the other.
pub fn Job.depends_on_both(self, worker: Str, other: Str, nights: Span) -> Bool {
  claim result == any night: Day {
    nights.has(night)
      and night < @end()
      and @depends_on(worker, night)
      and @depends_on(other, night)
  }

  for place in @team {
    if place.worker != worker or not place.is_essential { continue }
    both = place.nights.overlap(nights) else continue
    if @first_night_without(other, both) is some(night) and night < @end() { return true }
  }

  false
}

// Gives the worker's part in the job to the replacement, for the nights that they're away.
pub fn Job.hand_over(edit self, worker: Str, replacement: Str, away: Span) {
  // Every place is still filled on each of its nights, on the same shift.
  claim every place in old @team {
    every night: Day {
      if place.nights.has(night) {
        is_filled(
          @team,
          place,
          if place.worker == worker and away.has(night) { replacement } else { place.worker },
          night,
        )
      }
    }
  }

  // The worker is off the job for those nights.
  claim replacement == worker or every night: Day {
    if away.has(night) { not @needs(worker, night) }
  }

  // Nobody else is added, and nobody is given a night, a shift or a part that they didn't have.
  claim every place in @team {
    every night: Day {
      if place.nights.has(night) {
        any earlier in old @team {
          earlier.nights.has(night)
            and earlier.sleeps == place.sleeps
            and earlier.is_essential == place.is_essential
            and place.worker
              == if earlier.worker == worker and away.has(night) {
                replacement
              } else {
                earlier.worker
              }
        }
      }
    }
  }

  claim self == Job { ..old self, team: @team }
  claim every night: Day { away.has(night) or @has_same_crew(old self, night) }

  var team = List<Place>()
  for place in @team {
    if place.worker == worker and place.nights.overlap(away) is some(nights) {
      team.append(place.outside(away))
      team.push(Place { ..place, worker: replacement, nights })
    } else {
      team.push(place)
    }
  }

  @team = team
}

spec fn is_filled(team: [Place], place: Place, by: Str, night: Day) -> Bool {
  any other in team {
    other.worker == by
      and other.nights.has(night)
      and other.sleeps == place.sleeps
      and other.is_essential == place.is_essential
  }
}

// Fits the job to the grounding `id`. On the nights of `fog`, which end on the clear day, only
// those who are `aboard` can work.
pub fn Job.wait_out(edit self, fog: Span, aboard: Set<Text>, id: Str) {
  // The harm: the job never runs with anyone who is held ashore.
  claim every worker: Text {
    every night: Day {
      if fog.has(night) and @needs(worker, night) { aboard.has(worker) }
    }
  }

  // Nobody is given a night.
  claim @end() <= (old self).end()
  claim every worker: Text {
    every night: Day {
      if @needs(worker, night) { (old self).needs(worker, night) }
    }
  }

  // The nights before the fog are as they were, and so are those after it, unless it's deferred.
  claim every night: Day {
    if night < fog.first or (night >= fog.end and @stop == old @stop) {
      @has_same_crew(old self, night)
    }
  }

  // It's delayed or deferred only if it needs an essential worker who is held ashore.
  claim (@nights == old @nights and @stop == old @stop)
    or any night: Day { fog.has(night) and (old self).is_short(night, aboard) }

  // One that starts before the fog loses no night until it's short of an essential worker.
  claim every night: Day {
    if (old self).nights.first < fog.first and (old self).runs_on(night) and not @runs_on(night) {
      any short: Day {
        short <= night and fog.has(short) and (old self).is_short(short, aboard)
      }
    }
  }

  // A delayed job was to start in the fog, now starts on the clear day, and keeps its status.
  claim if @nights == old @nights {
    @delayed_from == old @delayed_from
  } else {
    fog.has((old self).nights.first)
      and @nights.first == fog.end
      and @nights.end == (old self).nights.end
      and @delayed_from == some((old self).delayed_from else (old self).nights.first)
      and @stop == old @stop
      and @rebooked_as == old @rebooked_as
  }

  claim @stop == old @stop or (@status() is :deferred and @stop?.reason == some(:grounding(id)))

  // An essential worker loses nights only to a delay, and never all of them.
  claim every worker: Text {
    every night: Day {
      if (old self).runs_on(night)
          and (old self).depends_on(worker, night)
          and not @depends_on(worker, night) {
        fog.has(night) and night < @nights.first and @relies_on(worker)
      }
    }
  }

  if @first_night_short(fog, aboard) is some(night) {
    if not @is_put_off_by(:fog(fog.first)) {
      @stop_from(night, :grounding(id))
    } else if @can_wait_until(fog.end) {
      @delay_until(fog.end)
    } else {
      @stop_from(@nights.first, :grounding(id))
    }
  }

  if @running_nights(fog) is some(missed) { @leave_helpers_ashore(missed, aboard) }
}

// Those who aren't essential, and aren't aboard, miss those nights.
fn Job.leave_helpers_ashore(edit self, missed: Span, aboard: Set<Text>) {
  claim self == Job { ..old self, team: @team }
  claim every place in old @team {
    every night: Day {
      if place.nights.has(night)
          and (place.is_essential or aboard.has(place.worker) or not missed.has(night)) {
        is_filled(@team, place, place.worker, night)
      }
    }
  }

  claim every place in @team {
    every night: Day {
      if place.nights.has(night) {
        is_filled(old @team, place, place.worker, night)
          and (place.is_essential or aboard.has(place.worker) or not missed.has(night))
      }
    }
  }

  @team = @team.flat_map(place => if place.is_essential or aboard.has(place.worker) {
    [place]
  } else {
    place.outside(missed)
  })
}

// Those of the nights on which the job runs.
fn Job.running_nights(self, nights: Span) -> Span? {
  Span.of(max(@nights.first, nights.first), min(@end(), nights.end))
}

// Whether the job needs an essential worker on that night who isn't aboard.
pub spec fn Job.is_short(self, night: Day, aboard: Set<Text>) -> Bool {
  @runs_on(night) and any place in @team {
    place.is_essential and place.nights.has(night) and not aboard.has(place.worker)
  }
}

fn Job.first_night_short(self, nights: Span, aboard: Set<Text>) -> Day? {
  claim if result is some(first) { nights.has(first) and @is_short(first, aboard) }
  claim every night: Day {
    if nights.has(night) and @is_short(night, aboard) { result is some(first) and first <= night }
  }

  @first_night_needing(try @running_nights(nights), it => not aboard.has(it))
}

// Whether each essential worker would have a night left, if the job started on that day.
fn Job.can_wait_until(self, day: Day) -> Bool {
  claim if result {
    day < @end() and every worker: Text {
      if @relies_on(worker) {
        any night in day..@end() { @depends_on(worker, night) }
      }
    }
  }

  rest = Span.of(day, @end()) else return false
  @team.all(
    place => not place.is_essential
      or place.nights.first >= @end()
      or @first_night_without(place.worker, rest) is not none
  )
}

fn Job.delay_until(edit self, day: Day) {
  require @nights.first < day < @nights.end
  claim self == Job { ..old self, nights: @nights, team: @team, delayed_from: @delayed_from }
  claim @nights.first == day and @nights.end == (old self).nights.end
  claim @delayed_from == some((old self).delayed_from else (old self).nights.first)
  claim every place in old @team {
    every night: Day {
      if place.nights.has(night) and night >= day { is_filled(@team, place, place.worker, night) }
    }
  }

  claim every place in @team {
    every night: Day {
      if place.nights.has(night) { is_filled(old @team, place, place.worker, night) }
    }
  }

  missed = Span { first: @nights.first, end: day }
  @delayed_from = @delayed_from else @nights.first
  @nights = Span { first: day, end: @nights.end }
  @team = @team.flat_map(place => place.outside(missed))
}
