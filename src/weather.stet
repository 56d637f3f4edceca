// The days on which no flight can leave.
import ./calendar { Day, Span }
import ./state { State }

// Flights are stopped on these days. The row is removed if it's lifted.
pub data Grounding { days: Span }

pub const most_days = 14

// The days from today on that any grounding covers.
pub type Weather { grounded: Set<Day> }

pub fn Weather.new(state: State, today: Day) -> Weather {
  var grounded = Set<Day>()
  for (_, grounding) in state.groundings_from(today) {
    for day in max(grounding.days.first, today)..grounding.days.end { grounded.add(day) }
  }

  Weather { grounded }
}

pub fn Weather.is_grounded(self, day: Day) -> Bool { @grounded.has(day) }

// The first day from this one on when flights can leave.
pub fn Weather.clear_day(self, from: Day) -> Day {
  var day = from
  while @is_grounded(day) { day += 1 }
  day
}

// The night that decides who is aboard on this one. That's the last before flights stop, or else
// the night itself.
pub fn Weather.deciding_night(self, night: Day) -> Day {
  var day = night
  while @is_grounded(day) { day -= 1 }
  day
}

// These nights, with the grounded ones that lead up to them or follow on from them.
pub fn Weather.around(self, nights: Span) -> Span {
  Span { first: @deciding_night(nights.first - 1) + 1, end: @clear_day(nights.end) }
}
