// The rules about the saved nights, as they're proved of every route (see `State.rules`). None of
// this runs. It reads the stored rows, and calls none of the scheduler's functions.
part of state

// By worker.
pub type Berths = Map<Text, Berth>

pub spec fn State.berths_on(self, day: Day) -> Berths {
  if @nights.row(day) is some(night) { night.berths } else { Map() }
}

pub spec fn State.is_safe(self, day: Day) -> Bool { @allows(day, @berths_on(day)) }

// Whether these berths would keep the rules on that night.
pub spec fn State.allows(self, _day: Day, berths: Berths) -> Bool { fills_duties(@duties, berths) }

pub proof fn new_state_is_safe(day: Day) { claim State {}.is_safe(day) }

// ## Duties

pub spec fn fills_duties(duties: store.Table<Text, Duty>, berths: Berths) -> Bool {
  berths.is_empty() or every name: Text {
    if duties.row(name) is some(duty) {
      any holder in duty.holders { berths.has(holder) }
    }
  }
}

// ## What replanning leaves alone

pub spec fn State.has_same_plan(self, was: State) -> Bool {
  identical(self, State { ..was, nights: @nights, flights: @flights })
}

pub spec fn State.has_same_night(self, was: State, day: Day) -> Bool {
  identical(@nights.row(day), was.nights.row(day))
}
