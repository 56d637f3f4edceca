// Stops the flights for bad weather.
import json { Json }
import ./calendar { Span }
import ./schedule
import ./state { State }
import ./weather { Grounding, Weather }

// What a grounding does, on any night up to the clear day.
pub data Effects is Json { stranded: List<Text> }

// It fails if that leaves no safe plan.
pub fn ground(edit state: State, now: Moment, id: Str, days: Span) -> Effects {
  state.groundings.insert(id, Grounding { days })
  clear_day = Weather.new(state, calendar.day_of(now)).clear_day(days.end)
  fog = Span { first: days.first, end: clear_day }
  schedule.replan(edit state, now, fog)
  Effects { stranded: stranded_during(state, fog) }
}

fn stranded_during(state: State, nights: Span) -> List<Text> {
  var stranded = Set<Text>()
  for day in nights.first..nights.end { stranded.add_all(state.night(day).stranded) }
  stranded.keys().sorted()
}
