// A job and its team.
import ./cabins { Shift }
import ./calendar { Day, Span }
import ./people { Name }
import ./site { Code }

pub table Priority | rank: Int {
  low              | 1
  normal           | 2
  high             | 3
  urgent           | 4
}

// One worker's part in a job, which may be for only some of its nights.
pub data Place { worker: Text, sleeps: Shift, is_essential: Bool, nights: Span }

pub data Job { title: Name, department: Code, priority: Priority, nights: Span, team: List<Place> }

pub fn Job.runs_on(self, night: Day) -> Bool { @nights.has(night) }

pub fn Job.needs(self, worker: Str, night: Day) -> Bool {
  @runs_on(night) and @team.any(place => place.worker == worker and place.nights.has(night))
}
