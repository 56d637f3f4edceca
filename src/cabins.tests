import random
import ./cabin_wishes { Standing }
import ./housing { Headcount }

// Each cabin is given as its beds and its station.
fn quarters_of(cabins: [(Size, Size)], places: [Size]) -> Quarters {
  Quarters {
    cabins: cabins.map(((beds, station)) => UsableCabin { name: "", beds, station }),
    stations: places.map(count => UsableStation { name: "", places: count }),
  }
}

// Returns each sleeper's cabin. Each is given as their shift and their wish.
fn cabins_for(quarters: Quarters, people: [(Shift, Size?)]) -> List<Size>? {
  sleepers = List.filled_by(people.size, n => Sleeper {
    worker: "{n}",
    sleeps: people[n].0,
    wish: people[n].1,
  })

  bunks = try assign(quarters, sleepers)
  sleepers.filter_map(sleeper => bunks.first_where(bunk => bunk.worker == sleeper.worker)?.cabin)
}

test "a cabin is shared only by those who sleep at the same time" {
  two_cabins = quarters_of([(2, 0), (2, 0)], [9])
  expect cabins_for(two_cabins, [(:day, none), (:night, none), (:day, none)]) == [0, 1, 0]
  expect cabins_for(quarters_of([(2, 0)], [9]), [(:day, none), (:night, none)]) is none
}

test "a bed can't be used once its station's lifeboat is full" {
  quarters = quarters_of([(2, 0), (1, 1)], [1, 9])
  expect cabins_for(quarters, [(:day, none), (:day, none)]) == [0, 1]
  expect cabins_for(quarters, [(:day, none), (:day, none), (:day, none)]) is none
}

test "a newcomer doesn't take a cabin that someone is staying in" {
  singles = quarters_of([(1, 0), (1, 0)], [9])
  expect cabins_for(singles, [(:day, none), (:night, 0)]) == [1, 0]
  expect cabins_for(singles, [(:day, 1), (:day, 1)]) == [1, 0]
}

test "two half-empty cabins are merged to make room for the other shift, and only one person moves" {
  quarters = quarters_of([(2, 0), (2, 0), (2, 0)], [9])
  expect cabins_for(quarters, [(:day, 0), (:day, 0), (:day, 1), (:day, 2), (:night, none)])
    == [0, 0, 1, 1, 2]
}

test "a small shift is moved out of the large cabin" {
  quarters = quarters_of([(3, 0), (1, 0)], [9])
  expect cabins_for(quarters, [(:day, 0), (:night, none), (:night, none)]) == [1, 0, 0]
}

// Tries every number of people of either shift in every cabin.
fn could_fit(cabins: [(Size, Size)], places: [Size], day: Int, night: Int) -> Bool {
  [(beds, station), ..] = cabins else return day <= 0 and night <= 0
  for people in 0..=min(beds, places[station]) {
    var left = copy places
    left[station] -= people
    if could_fit(cabins[1..], left, day - people, night)
        or could_fit(cabins[1..], left, day, night - people) {
      return true
    }
  }

  false
}

type Few = Int where 0 <= it <= 4
type Several = Int where 0 <= it <= 8

test "people are turned away only if there's no way to fit them" (
  beds: [(Few, Bool); 4],
  places: [Several; 2],
  people: List<(Shift, Few?)>,
) {
  cabins = beds.map<(Size, Size)>(((count, is_west)) => (count, if is_west { 1 } else { 0 }))
  limits = places.map<Size>(count => count)
  some_people = people.first_items(12).map<(Shift, Size?)>(
    ((sleeps, wish)) => (sleeps, wish.map<Size>(cabin => cabin))
  )
  day = some_people.count(((sleeps, _)) => sleeps is :day)

  fits = cabins_for(quarters_of(cabins, limits), some_people) is not none
  expect fits == could_fit(cabins, limits, day, some_people.size - day)
}

// Tries every number of people of either shift in every cabin from `at` on. Returns the most who
// are aboard that could have their wish.
fn most_kept(
  quarters: Quarters,
  at: Size,
  places: [Size],
  left: Headcount,
  sleepers: [Sleeper],
) -> Int? {
  cabin = quarters.cabins.get(at) else return if left.day + left.night == 0 { 0 } else { none }
  var most: Int? = none
  for shift in Shift.all {
    inside = sleepers.count(it => it.standing is not :due and it.sleeps == shift and it.wish == at)
    wanting = if shift is :day { left.day } else { left.night }
    for people in 0..=min(min(cabin.beds, places[cabin.station]), wanting) {
      var free = copy places, rest = left
      free[cabin.station] -= people
      if shift is :day { rest.day -= people } else { rest.night -= people }
      kept = most_kept(quarters, at + 1, free, rest, sleepers) else continue
      most = max(most else 0, kept + min(people, inside))
    }
  }

  most
}

// Cabins and lifeboats may have shrunk under those who are aboard. Both shifts are aboard with a
// wish for one cabin only if the lifeboats are ample, since the search is otherwise not exact.
test "the fewest who are aboard are moved, and assigning again moves nobody else" (seed: u32) {
  var rng = random.new(seed)
  for _ in 0..30 {
    is_mixed = rng.below(4) == 0
    places = List.filled_by<Size>(2, _ => if is_mixed { 20 } else { 2 + rng.below(7) })
    cabins = List.filled_by<(Size, Size)>(3 + rng.below(3), _ => (rng.below(5), rng.below(2)))
    quarters = quarters_of(cabins, places)
    shifts = cabins.map(_ => Shift.all[rng.below(2)])
    sleepers = List.filled_by(max(quarters.capacity() - rng.below(2), 0), n => {
      (cabin, standing) = (rng.below(cabins.size), Standing.all[rng.below(3)])
      sleeps = if is_mixed or standing is :due { Shift.all[rng.below(2)] } else { shifts[cabin] }
      Sleeper { worker: "{n}", sleeps, wish: cabin, standing }
    })

    by_day = sleepers.count(it => it.sleeps is :day)
    most = most_kept(
      quarters,
      0,
      places,
      Headcount { day: by_day, night: sleepers.size - by_day },
      sleepers,
    )
    given = assign(quarters, sleepers).map(bunks => Map.of(bunks, it => (copy it.worker, it.cabin)))
    expect given.map(
      all => sleepers.count(it => it.standing is not :due and it.wish == all[it.worker])
    ) == most

    planned = given else continue
    again = sleepers.map(it => if it.standing is :due {
      Sleeper { ..it, wish: planned[it.worker] }
    } else {
      Sleeper {
        ..it,
        next_wish: if it.wish == planned[it.worker] { none } else { planned[it.worker] },
      }
    })

    expect assign(quarters, again)?.all(it => it.cabin == planned[it.worker]) == true
  }
}
