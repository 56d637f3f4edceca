// Says which cabin each person had best keep on a night, and how firmly they hold it. cabins.stet
// then grants as many of those wishes as it can.
import ./cabins { Shift }
import ./calendar { Day }
import ./housing { Housing }
import ./night { Berth, Night }
import ./outlook { Outlook }
import ./site { most_beds }
import ./state { State }

// `wish` is the position of the cabin that they'd best stay in, and `next_wish` of another, which
// weighs no more than if they were `due`.
pub data Sleeper {
  worker: Text,
  sleeps: Shift,
  wish: Size? = none,
  next_wish: Size? = none,
  standing: Standing = :due,
}

// How firmly someone holds the cabin that they wish for:
// - One who is `due` hasn't moved in.
// - One who is `staying` will have moved in by that night.
// - One who has `landed` is aboard now. That counts the same as `staying`, except in a tie.
// - One who is `held_over` was to go home today, and a grounding has just kept them aboard.
pub table Standing | weight: Int {
  due              | 1
  staying          | aboard_weight
  landed           | aboard_weight + landed_weight
  held_over        | held_over_weight
}

// Each of these is more than a full platform's worth of the weights before it, so that no number of
// weaker wishes can outweigh a stronger one. Everyone has a bed, and at most two wishes.
const most_due_weight = 2 * most_beds
const landed_weight = most_due_weight + 1
const aboard_weight = most_beds * landed_weight + most_due_weight + 1
const held_over_weight = most_beds * (aboard_weight + landed_weight) + most_due_weight + 1

// How far people can count on the list that was planned for a night:
// - They haven't been told their cabins for a `later_night`.
// - They have for `tonight`.
// - They have for `tonight_in_new_fog` too, but its list counted on the beds of the `held_over`.
type Occasion = later_night | tonight | tonight_in_new_fog

fn occasion_of(outlook: Outlook, day: Day, planned: Night, crew: Map<Text, Shift>) -> Occasion {
  if day != outlook.today {
    :later_night
  } else if outlook.weather.is_grounded(day) and crew.any((it, _) => not planned.berths.has(it)) {
    :tonight_in_new_fog
  } else {
    :tonight
  }
}

// `had_cabin` is about the night before, and `is_listed` about the list that was planned.
table standing_of(
  occasion: Occasion,
  has_landed: Bool,
  had_cabin: Bool,
  is_listed: Bool,
) -> Standing {
  :later_night        | _     | false | _     => :due
  :later_night        | false | _     | _     => :staying
  _                   | false | _     | _     => :due
  :tonight_in_new_fog | true  | _     | false => :held_over
  _                   | true  | _     | _     => :landed
}

// Last night's cabin comes before the one that was planned, so that nobody moves during a stay.
// It's the other way round once people can count on the plan.
fn in_order(occasion: Occasion, last_night: Size?, planned: Size?) -> (Size?, Size?) {
  if occasion is :tonight { (planned, last_night) } else { (last_night, planned) }
}

// Those who have only their second choice to wish for come last, so they give way in a tie.
pub fn sleepers(outlook: Outlook, state: State, day: Day, crew: Map<Text, Shift>) -> List<Sleeper> {
  claim every sleeper in result { crew.get(sleeper.worker) == some(sleeper.sleeps) }
  claim every worker, _ in crew {
    any sleeper in result { sleeper.worker == worker }
  }

  (last_night, planned) = (state.night(day - 1), state.night(day))
  occasion = occasion_of(outlook, day, planned, crew)
  var preferred = List<Sleeper>(), others = List<Sleeper>()
  for worker, sleeps in crew {
    listed = planned.berths.get(worker)
    was = cabin_of(outlook.housing, last_night.berths.get(worker), sleeps)
    (first, second) = in_order(occasion, was, cabin_of(outlook.housing, listed, sleeps))
    standing = standing_of(
      occasion,
      has_landed: outlook.landed.has(worker),
      had_cabin: was is not none,
      is_listed: listed is not none,
    )
    if first is none {
      others.push(Sleeper { worker, sleeps, wish: second, standing })
    } else {
      next_wish = if second == first { none } else { second }
      preferred.push(Sleeper { worker, sleeps, wish: first, next_wish, standing })
    }
  }

  preferred + others
}

// Someone who changes shift gives up their cabin, so that they don't turn a cabin mate out.
fn cabin_of(housing: Housing, listed: read Berth?, sleeps: Shift) -> Size? {
  berth = try listed
  if berth.sleeps == sleeps { housing.position_of(berth.cabin) } else { none }
}
