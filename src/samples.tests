// Sample rows, for the tests that call the program's functions without a server.
import ./cabins { Shift }
import ./calendar { Span }
import ./job { Job, Place, Priority }

pub const day_sleepers = ["ed", "flo"]

// A job for a team such as "ann ed", who are all essential. Unless `sleeps` gives them all one
// shift, just the `day_sleepers` sleep by day.
pub fn job_for(team: Str, nights: Span, priority: Priority = :low, sleeps: Shift? = none) -> Job {
  places = team.words().map(worker => Place {
    worker,
    sleeps: sleeps else if day_sleepers.has(worker) { :day } else { :night },
    is_essential: true,
    nights,
  })

  Job { title: "Work", department: "deck", priority, nights, team: places }
}
