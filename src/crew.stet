// Decides who is aboard on a night: those whom the jobs need, any who are kept as a duty's last
// holder, and any who are stranded. It's told who is at work, and never reads the jobs itself.
import ./cabins { Shift }
import ./calendar { Day, Span }
import ./duty { Duties }
import ./night { Night }
import ./outlook { Outlook }
import ./roster
import ./state { State, is_absent }
import ./trouble { Trouble }

// Who is to be aboard on one night. `sleepers` has the shift of each of the `people`.
pub data Crew {
  people: Set<Text>,
  sleepers: Map<Text, Shift>,
  on_duty: Map<Text, Text>,
  kept_for_duty: List<Text> = [],
  stranded: Set<Text> = Set(),
  kept_if_lifted: List<Text> = [],
}

// `working` has the shifts of those whom the jobs need. `last_night` has the shifts of those who
// were aboard the night before, and matters only on a grounded day. If any of the `favored` are
// idle, they're kept for a duty ahead of other holders.
pub fn Crew.choose(
  outlook: Outlook,
  state: State,
  day: Day,
  take working: Map<Text, Shift>,
  last_night: Map<Text, Shift>,
  favored: Set<Text>,
) -> Crew {
  if outlook.weather.is_grounded(day) {
    grounded_crew(outlook, state, day, working, last_night, favored)
  } else {
    flying_crew(outlook, state, day, working, favored)
  }
}

// For a day on which flights can leave.
fn flying_crew(
  outlook: Outlook,
  state: State,
  day: Day,
  take working: Map<Text, Shift>,
  favored: Set<Text>,
) -> Crew {
  claim if succeeds {
    result.sleepers.is_empty() or every _, duty in outlook.duties {
      any holder in duty.holders { result.sleepers.has(holder) }
    }
  }

  claim if succeeds {
    every worker, sleeps in working { result.sleepers.get(worker) == some(sleeps) }
  }

  claim if succeeds {
    every worker, _ in result.sleepers {
      working.has(worker)
        or (is_only_holder(outlook.duties, worker, result.sleepers)
          and not is_absent(state.absences, day, worker)
          and not working.is_empty())
    }
  }

  // A duty gets a night refused only if no holder is at work, or is booked for it and isn't away.
  claim if fails {
    any _, duty in outlook.duties {
      every holder in duty.holders {
        not working.has(holder)
          and (not state.berths_on(day).has(holder) or is_absent(state.absences, day, holder))
      }
    }
  }

  spec at_work = working
  var sleepers = working
  booked = state.night(day)
  idle = idle_workers(booked, sleepers, favored)
  people = with_available_holders(outlook.duties, state, day, Set.of(sleepers.keys()), idle)
  kept_for_duty = idle.filter(worker => people.has(worker))
  for done, worker in kept_for_duty {
    invariant every anyone: Text {
      sleepers.get(anyone)
        == if kept_for_duty[..done].has(anyone) {
          booked.berths.get(anyone)?.sleeps
        } else {
          at_work.get(anyone)
        }
    }

    sleepers[worker] = booked.berths[worker].sleeps
  }

  prove every worker in kept_for_duty { booked.berths.has(worker) and not at_work.has(worker) }
  prove every worker in people { at_work.has(worker) or kept_for_duty.has(worker) }
  prove every worker: Text { sleepers.has(worker) == people.has(worker) }
  prove every worker in kept_for_duty {
    any _, duty in outlook.duties { duty.rests_on(worker, people) }
  }

  prove every worker in kept_for_duty { is_only_holder(outlook.duties, worker, sleepers) }
  Crew { on_duty: roster.fill_duties(outlook.duties, people, day), people, sleepers, kept_for_duty }
}

// For a grounded day, when everyone who is aboard stays.
fn grounded_crew(
  outlook: Outlook,
  state: State,
  day: Day,
  take working: Map<Text, Shift>,
  last_night: Map<Text, Shift>,
  favored: Set<Text>,
) -> Crew {
  claim if succeeds and day != outlook.today {
    every worker: Text { result.sleepers.has(worker) == last_night.has(worker) }
  }

  claim if succeeds {
    result.sleepers.is_empty() or every _, duty in outlook.duties {
      any holder in duty.holders {
        result.sleepers.has(holder) and not is_absent(state.absences, day, holder)
      }
    }
  }

  claim if succeeds {
    every worker, sleeps in working { result.sleepers.get(worker) == some(sleeps) }
  }

  people = if day == outlook.today { copy outlook.landed } else { Set.of(last_night.keys()) }
  spec at_work = working
  var sleepers = working
  for worker, _ in sleepers {
    if not people.has(worker) { fail Trouble { day, cause: :grounded(worker) } }
  }

  stranded = people.filter(worker => not sleepers.has(worker))
  tonight = state.night(day)
  idle = idle_workers(tonight, sleepers, favored).filter(worker => people.has(worker))
  needed = with_available_holders(outlook.duties, state, day, Set.of(sleepers.keys()), idle)
  kept_if_lifted = idle.filter(worker => needed.has(worker))
  for worker in stranded {
    invariant every anyone: Text {
      if stranded.has(anyone) {
        _rest.has(anyone) or sleepers.has(anyone)
      } else {
        sleepers.get(anyone) == at_work.get(anyone)
      }
    }

    sleepers[worker] = last_night.get(worker) else tonight.shift_of_arrival(worker)
  }

  prove every worker: Text { sleepers.has(worker) == people.has(worker) }
  prove sleepers.is_empty() or not people.is_empty()
  Crew {
    on_duty: name_available_holders(outlook.duties, state, day, people),
    people,
    sleepers,
    stranded,
    kept_if_lifted,
  }
}

// Names a holder who isn't away for each duty. It looks only at the absences of those who'd be
// named.
fn name_available_holders(
  duties: Duties,
  state: State,
  day: Day,
  people: Set<Text>,
) -> Map<Text, Text> {
  claim if succeeds and not people.is_empty() {
    every name, duty in duties {
      result.get(name) is some(holder)
        and duty.holders.has(holder)
        and people.has(holder)
        and not is_absent(state.absences, day, holder)
    }
  }

  // It refuses only a night on which a duty has no holder aboard, or all of those are away.
  claim if fails {
    any _, duty in duties {
      every holder in duty.holders {
        not people.has(holder) or is_absent(state.absences, day, holder)
      }
    }
  }

  var away = Set<Text>(), available = Set<Text>()
  loop {
    invariant every worker in away { is_absent(state.absences, day, worker) }
    invariant every worker in available { not is_absent(state.absences, day, worker) }

    on_duty = roster.fill_duties(duties, people, day, off_duty: away)
    if on_duty.all((_, holder) => available.has(holder)) { return on_duty }
    for _, holder in on_duty {
      if available.has(holder) or away.has(holder) { continue }
      if state.is_away(holder, Span.only(day)) { away.add(holder) } else { available.add(holder) }
    }
  }
}

pub spec fn is_only_holder(duties: Duties, worker: Str, sleepers: Map<Text, Shift>) -> Bool {
  any _, duty in duties {
    duty.holders.has(worker)
      and every holder in duty.holders { holder == worker or not sleepers.has(holder) }
  }
}

// Those who were booked for the night, but have no job on it now. The first to be let go is first.
pub fn idle_workers(booked: Night, working: Map<Text, Shift>, favored: Set<Text>) -> List<Text> {
  claim every worker: Text {
    result.has(worker) == (booked.berths.has(worker) and not working.has(worker))
  }

  idle = booked.berths.keys().filter(worker => not working.has(worker))
  idle.sorted().sorted_by(worker => (favored.has(worker), not booked.is_due_home(worker)))
}

// Adds the last holders from among the idle who aren't away. It looks only at the absences of those
// who'd be kept, since a whole team may be idle, each with many.
fn with_available_holders(
  duties: Duties,
  state: State,
  day: Day,
  working: Set<Text>,
  idle: [Text],
) -> Set<Text> {
  claim every worker in working { result.has(worker) }
  claim every worker in result {
    working.has(worker)
      or (idle.has(worker)
        and not is_absent(state.absences, day, worker)
        and any _, duty in duties { duty.rests_on(worker, result) })
  }

  claim if working.is_empty() { result.is_empty() }
  claim working.is_empty() or every _, duty in duties {
    if any worker in idle {
      duty.holders.has(worker) and not is_absent(state.absences, day, worker)
    } {
      duty.is_filled_by(result)
    }
  }

  var left: List<Text> = copy idle
  loop {
    invariant every worker in left { idle.has(worker) }
    invariant every worker in idle { left.has(worker) or is_absent(state.absences, day, worker) }

    people = roster.with_last_holders(working, left, duties)
    away = left.find_where(worker => people.has(worker) and state.is_away(worker, Span.only(day)))
      else return people
    _ = left.remove(away)
  }
}
