// A job and its team.
import ./cabins { Shift }
import ./calendar { Day, Span }
import ./people { Name }
import ./site { Code }

pub table Priority | rank: Int {
  low              | 1
  normal           | 2
  high             | 3
  urgent           | 4
}

// One worker's part in a job, which may be for only some of its nights.
pub data Place { worker: Text, sleeps: Shift, is_essential: Bool, nights: Span }

pub type Reason = canceled

// The job doesn't run on the night `from` or after it. The earlier nights stay on record.
pub data Stop { from: Day, reason: Reason }

pub data Job {
  title: Name,
  department: Code,
  priority: Priority,
  nights: Span,
  team: List<Place>,
  stop: Stop? = none,
}

pub type Status = booked | canceled

pub fn Job.status(self) -> Status {
  if @stop is none { :booked } else { :canceled }
}

pub fn Job.runs_on(self, night: Day) -> Bool {
  claim result
    == (@nights.first <= night < @nights.end and not (@stop is some(stop) and stop.from <= night))

  @nights.has(night) and night < (@stop?.from else @nights.end)
}

pub fn Job.needs(self, worker: Str, night: Day) -> Bool {
  @runs_on(night) and @team.any(place => place.worker == worker and place.nights.has(night))
}

// Stops the job for its whole team. One that's under way runs until the day `from`, and one that
// hasn't begun doesn't begin.
pub fn Job.halt(edit self, from: Day, today: Day, take reason: Reason) {
  claim every night: Day {
    @runs_on(night) == ((old self).runs_on(night) and night < from and @nights.first <= today)
  }

  claim self == Job { ..old self, stop: @stop }

  wanted = if @nights.first > today { @nights.first } else { from }
  @stop = Stop { from: min(wanted, @stop?.from else wanted), reason }
}
