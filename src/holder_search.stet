// Searches for other holders to keep for the duties. Those who'd be kept first may have no cabin or
// no seat, where others would.
import ./berthing
import ./calendar { Day, Span }
import ./crew { idle_workers }
import ./dry_run { DryRun }
import ./job { Job }
import ./outlook { Outlook }
import ./roster
import ./state { State }
import ./trouble { Trouble }

// It's enough for every choice among five holders.
const most_choices = 32

// Returns some holders to favor with whom there's no trouble, given the day of the trouble that's
// met with none. `jobs` are those on the outlook's nights, and on the night to either side.
pub fn better_holders(outlook: Outlook, state: State, jobs: [Job], troubled: Day) -> Set<Text>? {
  search = Search { dry_run: DryRun.new(outlook, copy state), state, jobs }
  var choices: List<(Set<Text>, Day)> = [(Set(), troubled)]
  for at in 0..most_choices {
    (favored, day) = copy (try choices.get(at))
    found = search.trouble(Span.only(day), favored)
      else search.trouble(try Span.of(outlook.first, outlook.end), favored)
    trouble = found else return favored
    for holder in search.passed_over(outlook.weather.deciding_night(trouble.day - 1), favored)
        + search.passed_over(outlook.weather.deciding_night(trouble.day), favored) {
      var more = copy favored
      more.add(holder)
      if choices.size < most_choices and not choices.any(choice => choice.0 == more) {
        choices.push((more, trouble.day))
      }
    }
  }

  none
}

type Search { dry_run: DryRun, state: read State, jobs: [Job] }

fn Search.trouble(self, nights: Span, favored: Set<Text>) -> Trouble? {
  @dry_run.trouble(
    nights,
    favored,
    day => roster.needed_for_jobs(@jobs, day),
    (day, sleepers) => { _ = berthing.assign(@dry_run.outlook, @state, day, sleepers) },
  )
}

// The idle who are let go on that night, though they hold a duty that someone else is kept for.
fn Search.passed_over(self, day: Day, favored: Set<Text>) -> List<Text> {
  outlook = @dry_run.outlook
  if not outlook.first <= day < outlook.end { return [] }

  // No choice of holders mends that.
  crew = @dry_run.crew(day, roster.needed_for_jobs(@jobs, day), favored) catch _ { return [] }
  working = crew.people.difference(Set.of(crew.kept_for_duty))
  at_risk = outlook.duties.values().filter(duty => not duty.is_filled_by(working))
  if working.is_empty() or at_risk.is_empty() { return [] }
  idle_workers(@state.night(day), crew.sleepers, favored).filter(
    worker => at_risk.any(duty => duty.holders.has(worker))
      and not @state.is_away(worker, Span.only(day))
  )
}
