// Shares out one night's cabins and lifeboat places.
import ./cabin_division { Division, Share }
import ./cabin_wishes { Sleeper }

// When someone sleeps. Those who work at night sleep by day.
pub type Shift = day | night

// What can be used on one night. A cabin's `station` is a position in `stations`.
pub data UsableCabin { name: Text, beds: Size, station: Size }
pub data UsableStation { name: Text, places: Size }

pub data Quarters { cabins: List<UsableCabin>, stations: List<UsableStation> }
  where cabins.all(cabin => cabin.station < stations.size)

pub fn Quarters.beds(self) -> Int { @cabins.sum(cabin => cabin.beds) }

// How many could sleep aboard if all were on one shift. A bed is no use without a place at its
// station, and nor is a place without a bed.
pub fn Quarters.capacity(self) -> Int {
  claim result
    == range_list(0, @stations.size).sum(at => min(beds_at(@cabins, at), @stations[at].places))
  claim result <= @cabins.sum(cabin => cabin.beds)
    and result <= @stations.sum(station => station.places)

  var beds = List.filled(@stations.size, 0), total = 0
  for done, cabin in @cabins {
    invariant beds.size == @stations.size and beds.sum() == @cabins[..done].sum(it => it.beds)
    invariant every at, count in beds { count == beds_at(@cabins[..done], at) }

    beds[cabin.station] += cabin.beds
  }

  for at, station in @stations {
    invariant total == range_list(0, at).sum(n => min(beds_at(@cabins, n), @stations[n].places))
    invariant total <= beds[..at].sum() and total <= @stations[..at].sum(it => it.places)

    total += min(beds[at], station.places)
  }

  total
}

spec fn beds_at(cabins: [UsableCabin], station: Int) -> Int {
  cabins.sum(cabin => if cabin.station == station { cabin.beds } else { 0 })
}

// `cabin` and `station` are positions in the Quarters.
pub data Bunk { worker: Text, sleeps: Shift, cabin: Size, station: Size }

// Returns a bunk for each sleeper, or none if they don't all fit. It moves as few as it can of
// those who are aboard. Where wishes clash, the higher standing wins, then someone with no other
// wish, and then the earlier sleeper.
pub fn assign(quarters: Quarters, sleepers: [Sleeper]) -> List<Bunk>? {
  claim if result is some(bunks) {
    bunks.size == sleepers.size
      and (every sleeper in sleepers { has_bunk(bunks, sleeper) })
      and is_safe(quarters, bunks)
  }

  // Nobody else gets one.
  claim if result is some(bunks) { are_for(bunks, sleepers) }

  // The harm: there are never more people than beds, or than lifeboat places.
  claim if result is not none {
    sleepers.size <= quarters.cabins.sum(cabin => cabin.beds)
      and sleepers.size <= quarters.stations.sum(station => station.places)
  }

  in_turn = sleepers.sorted_by(sleeper => (-sleeper.standing.weight, sleeper.next_wish is not none))
  var first_try = Filling.new(quarters)
  if first_try.place_all(in_turn) and not in_turn.any(it => first_try.has_turned_out(it)) {
    return first_try.bunks
  }

  var second_try = Filling.divided(quarters, try cabin_division.divide(quarters, sleepers))
  if not second_try.place_all(in_turn) { panic("a division has room for everyone") }
  second_try.bunks
}

spec fn has_bunk(bunks: [Bunk], sleeper: Sleeper) -> Bool {
  any bunk in bunks {
    bunk.worker == sleeper.worker and bunk.sleeps == sleeper.sleeps
  }
}

spec fn are_for(bunks: [Bunk], sleepers: [Sleeper]) -> Bool {
  every bunk in bunks {
    any sleeper in sleepers {
      bunk.worker == sleeper.worker and bunk.sleeps == sleeper.sleeps
    }
  }
}

spec fn is_safe(quarters: Quarters, bunks: [Bunk]) -> Bool {
  (every at, cabin in quarters.cabins { bunks.count(bunk => bunk.cabin == at) <= cabin.beds })
    and (every at, station in quarters.stations {
      bunks.count(bunk => bunk.station == at) <= station.places
    })
    and (every bunk in bunks {
      bunk.cabin < quarters.cabins.size and bunk.station == quarters.cabins[bunk.cabin].station
    })
    and (every one in bunks {
      every other in bunks {
        if one.cabin == other.cabin { one.sleeps == other.sleeps }
      }
    })
}

// A night's cabins as they fill up. A cabin with no shift takes that of the first person to be put
// in it. `shares` is what each shift may still use of each station's free places.
type Filling {
  quarters: Quarters,
  bunks: List<Bunk>,
  free_beds: List<Size>,
  free_places: List<Size>,
  shifts: List<Shift?>,
  shares: List<Share>,
}
  claim @free_beds.size == @quarters.cabins.size and @shifts.size == @quarters.cabins.size
  claim @free_places.size == @quarters.stations.size
  claim every at, cabin in @quarters.cabins {
    @bunks.count(bunk => bunk.cabin == at) + @free_beds[at] == cabin.beds
  }
  claim every at, station in @quarters.stations {
    @bunks.count(bunk => bunk.station == at) + @free_places[at] == station.places
  }
  claim @bunks.size + @free_beds.sum() == @quarters.cabins.sum(cabin => cabin.beds)
  claim @bunks.size + @free_places.sum() == @quarters.stations.sum(station => station.places)
  claim every bunk in @bunks {
    bunk.cabin < @quarters.cabins.size
      and bunk.station == @quarters.cabins[bunk.cabin].station
      and @shifts[bunk.cabin] == some(bunk.sleeps)
  }

fn Filling.new(quarters: Quarters) -> Filling {
  Filling {
    quarters,
    bunks: [],
    free_beds: quarters.cabins.map(cabin => cabin.beds),
    free_places: quarters.stations.map(station => station.places),
    shifts: List<Shift?>.filled(quarters.cabins.size, none),
    shares: quarters.stations.map(station => Share { day: station.places, night: station.places }),
  }
}

fn Filling.divided(quarters: Quarters, division: Division) -> Filling {
  require division.shifts.size == quarters.cabins.size

  Filling {
    ..Filling.new(quarters),
    shifts: division.shifts.map(shift => some(shift)),
    shares: division.shares,
  }
}

fn Filling.has_room(self, cabin: Size, sleeps: Shift) -> Bool {
  station = @quarters.cabins[cabin].station
  share = if sleeps is :day { @shares[station].day } else { @shares[station].night }
  @free_beds[cabin] > 0
    and @free_places[station] > 0
    and share > 0
    and (@shifts[cabin] is none or @shifts[cabin] == some(sleeps))
}

// Whether they're aboard, and their cabin has gone to the other shift.
fn Filling.has_turned_out(self, sleeper: Sleeper) -> Bool {
  cabin = sleeper.wish else return false
  sleeper.standing is not :due
    and @shifts.get(cabin) is some(some(shift))
    and shift != sleeper.sleeps
}

// Returns false if the cabin can't take them.
fn Filling.place(edit self, sleeper: Sleeper, cabin: Size) -> Bool {
  claim @quarters == old @quarters
  claim if result {
    @bunks.size == (old @bunks).size + 1 and has_bunk(@bunks, sleeper)
  } else {
    @bunks == old @bunks
  }

  claim every other: Sleeper {
    if has_bunk(old @bunks, other) { has_bunk(@bunks, other) }
  }

  claim every bunk in @bunks {
    (old @bunks).has(bunk) or (bunk.worker == sleeper.worker and bunk.sleeps == sleeper.sleeps)
  }

  if not @has_room(cabin, sleeper.sleeps) { return false }
  station = @quarters.cabins[cabin].station
  @bunks.push(Bunk { worker: sleeper.worker, sleeps: sleeper.sleeps, cabin, station })
  @free_beds[cabin] -= 1
  @free_places[station] -= 1
  @shifts[cabin] = sleeper.sleeps
  if sleeper.sleeps is :day { @shares[station].day -= 1 } else { @shares[station].night -= 1 }
  true
}

// Prefers a cabin that already has this shift, to keep the empty ones for either.
fn Filling.best_cabin(self, sleeps: Shift) -> Size? {
  var empty: Size? = none
  for cabin, shift in @shifts {
    if not @has_room(cabin, sleeps) { continue }
    if shift is not none { return cabin }
    if empty is none { empty = cabin }
  }

  empty
}

// Grants the wishes first, so that a newcomer doesn't take someone's bed. Returns false if anyone
// is left over.
fn Filling.place_all(edit self, sleepers: [Sleeper]) -> Bool {
  claim @quarters == old @quarters
  claim if result {
    @bunks.size == (old @bunks).size + sleepers.size
      and every sleeper in sleepers { has_bunk(@bunks, sleeper) }
  }

  claim if (old @bunks).is_empty() { are_for(@bunks, sleepers) }

  var waiting = List<Sleeper>()
  for done, sleeper in sleepers {
    invariant every seen in sleepers[..done] { has_bunk(@bunks, seen) or waiting.has(seen) }

    is_placed = sleeper.wish is some(cabin) and cabin < @shifts.size and @place(sleeper, cabin)
    if not is_placed { waiting.push(sleeper) }
  }

  for done, sleeper in waiting {
    invariant @bunks.size + waiting.size == (old @bunks).size + sleepers.size + done

    if sleeper.next_wish is some(next) and @place(sleeper, next) { continue }
    cabin = @best_cabin(sleeper.sleeps) else return false
    if not @place(sleeper, cabin) { panic("the best cabin has room") }
  }

  true
}
