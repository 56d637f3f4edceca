// What every step of planning needs to know. Replanning changes none of it, so it's read from the
// state just once. It has no jobs, so it stays true while a proposal tries deferring some.
import ./calendar { Day, Span }
import ./duty { Duties }
import ./housing { Housing }
import ./state { State }
import ./weather { Weather }

// The nights to be planned are from `first` to just before `end`, which isn't a grounded day.
pub data Outlook {
  now: Moment,
  today: Day,
  first: Day,
  end: Day,
  weather: Weather,
  housing: Housing,
  landed: Set<Text>,  // who is aboard right now
  duties: Duties,
}

pub spec fn Outlook.describes(self, state: State) -> Bool {
  @today <= @first
    and @weather.describes(state, @today)
    and not @weather.is_grounded(@end)
    and @housing.describes(state, @today)
    and every name: Text { identical(@duties.get(name), state.duties.row(name)) }
}

// For those of the `nights` that haven't passed, and any grounded nights that follow on from them.
pub fn Outlook.new(state: State, now: Moment, nights: Span) -> Outlook {
  claim result.describes(state) and result.today == calendar.day_of(now)
  claim result.first == max(nights.first, result.today) and result.end >= nights.end

  today = calendar.day_of(now)
  weather = Weather.new(state, today)
  Outlook {
    now,
    today,
    first: max(nights.first, today),
    end: weather.clear_day(nights.end),
    weather,
    housing: Housing.new(state, today),
    landed: state.aboard_on(today, now),
    duties: state.duties.all().to_map(),
  }
}
