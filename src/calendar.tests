fn date(text: Str) -> Date { Date.parse(text) else panic("that's a date") }

test "dates run from today to the horizon, and cover at least one night" {
  today = date("2027-03-01").day_number()
  expect span_ahead(date("2027-03-01"), date("2029-02-28"), today)
    == Span { first: today, end: today + 730 }

  (first, end) = each(
    ("2027-02-28", "2027-03-02"),
    ("2027-03-02", "2027-03-02"),
    ("2027-03-03", "2027-03-02"),
    ("2027-03-02", "2029-03-01"),
    ("0000-01-01", "9999-12-31"),
  )

  expect span_ahead(date(first), date(end), today) fails error.Error { status: 400, .. }
}
