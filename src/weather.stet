// The days on which no flight can leave.
import ./calendar { Day, Span }
import ./state { State, is_grounded }

// Flights are stopped on these days. The row is removed if it's lifted.
pub data Grounding { days: Span }

pub const most_days = 14

// The days from today on that any grounding covers.
pub type Weather { grounded: Set<Day> }

pub spec fn Weather.describes(self, state: State, today: Day) -> Bool {
  every day: Day {
    @is_grounded(day) == (day >= today and is_grounded(state.groundings, day))
  }
}

pub fn Weather.new(state: State, today: Day) -> Weather {
  claim result.describes(state, today)

  var grounded = Set<Day>()
  rows = state.groundings_from(today)
  for done, (_, grounding) in rows {
    invariant every day: Day {
      grounded.has(day) == (day >= today and any (_, seen) in rows[..done] { seen.days.has(day) })
    }

    spec earlier = grounded
    first = max(grounding.days.first, today)
    for next in first..grounding.days.end {
      invariant every day: Day {
        grounded.has(day) == (earlier.has(day) or first <= day < next)
      }

      grounded.add(next)
    }
  }

  Weather { grounded }
}

pub fn Weather.is_grounded(self, day: Day) -> Bool { @grounded.has(day) }

// The first day from this one on when flights can leave.
pub fn Weather.clear_day(self, from: Day) -> Day {
  claim result >= from and not @is_grounded(result)
  claim every day in from..result { @is_grounded(day) }

  var day = from
  while @is_grounded(day) { day += 1 }
  day
}

// The night that decides who is aboard on this one. That's the last before flights stop, or else
// the night itself.
pub fn Weather.deciding_night(self, night: Day) -> Day {
  var day = night
  while @is_grounded(day) { day -= 1 }
  day
}

// These nights, with the grounded ones that lead up to them or follow on from them.
pub fn Weather.around(self, nights: Span) -> Span {
  Span { first: @deciding_night(nights.first - 1) + 1, end: @clear_day(nights.end) }
}
