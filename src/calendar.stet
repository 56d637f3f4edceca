// Days and nights, in UTC. A night has the number of the day on which it begins.
import error
import time { Date }

// A count of days since 1970.
pub type Day = Int

// How many days ahead anything can be planned.
pub const horizon = 730

pub fn day_of(moment: Moment) -> Day { time.date(moment).day_number() }

pub fn date_of(day: Day) -> Date { Date.from_day_number(day) }

// The nights of someone who arrives on the day `first`, and leaves on the day `end`.
pub data Span { first: Day, end: Day } where first < end

pub fn Span.of(first: Day, end: Day) -> Span? {
  if first < end { Span { first, end } } else { none }
}

pub fn Span.only(night: Day) -> Span { Span { first: night, end: night + 1 } }

pub fn Span.has(self, night: Day) -> Bool { @first <= night < @end }

pub fn Span.overlap(self, other: Span) -> Span? {
  claim every night: Day {
    (result is some(both) and both.has(night)) == (@has(night) and other.has(night))
  }

  Span.of(max(@first, other.first), min(@end, other.end))
}

// The shortest span that has the nights of both.
pub fn Span.joined(self, other: Span) -> Span {
  Span { first: min(@first, other.first), end: max(@end, other.end) }
}

// Checks a day that a caller asked for.
pub fn day_ahead(date: Date, today: Day) -> Day {
  day = date.day_number()
  error.check(day >= today, "that date has passed", code: "bad_dates")
  error.check(day <= today + horizon, "that date is over {horizon} days ahead", code: "bad_dates")
  day
}

// Checks the nights that a caller asked for.
pub fn span_ahead(first: Date, end: Date, today: Day) -> Span {
  Span.of(day_ahead(first, today), day_ahead(end, today))
    else fail error.bad_request("the dates must cover at least one night", code: "bad_dates")
}
