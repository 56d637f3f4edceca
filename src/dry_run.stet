// Finds the trouble that replanning would meet if certain people were at work, and saves nothing.
// It takes the same steps as schedule.stet. But that saves each night for the next to read, and
// this has to try a few nights of a plan that was never saved, so it carries the crew along itself.
import server/store
import ./cabins { Shift }
import ./calendar { Day, Span }
import ./crew { Crew }
import ./loading
import ./outlook { Outlook }
import ./state { State }
import ./trouble { Trouble }

// The caller says who is at work on each night. The saved jobs might not agree, so `state` has
// none.
pub type DryRun { pub readonly outlook: Outlook, state: State }

pub fn DryRun.new(take outlook: Outlook, take state: State) -> DryRun {
  DryRun { outlook, state: State { ..state, jobs: store.Table() } }
}

// For a day on which flights can leave, since a grounded one depends on the night before.
pub fn DryRun.crew(
  self,
  day: Day,
  take working: Map<Text, Shift>,
  favored: Set<Text> = Set(),
) -> Crew {
  require not @outlook.weather.is_grounded(day)

  Crew.choose(@outlook, @state, day, working, Map(), favored)
}

// The first trouble on those of the outlook's nights, or on their flights. Who is aboard on one
// night depends on the others only while flights are grounded, so they may be just part of a
// change. `working` says who the jobs need on a night, and `house` fails unless its sleepers fit.
pub fn DryRun.trouble(
  self,
  nights: Span,
  favored: Set<Text>,
  working: fn(Day) -> Map<Text, Shift> fails Trouble,
  house: fn(Day, Map<Text, Shift>) fails Trouble,
) -> Trouble? {
  whole = @outlook.weather.around(nights)
  (first, end) = (max(whole.first, @outlook.first), min(whole.end, @outlook.end))
  {
    var last_night = if first == @outlook.today or @outlook.weather.is_grounded(first - 1) {
      saved = @state.night(first - 1)
      Crew { people: saved.people(), sleepers: saved.shifts(), on_duty: saved.on_duty }
    } else {
      @crew(first - 1, working(first - 1), favored)
    }

    for day in first..=end {
      crew = Crew.choose(@outlook, @state, day, working(day), last_night.sleepers, favored)
      if day < end { house(day, crew.sleepers) }
      _ = loading.flights(@outlook, @state, day, take last_night.people, crew.people)
      last_night = crew
    }
  } catch found {
    return found
  }

  none
}
