// Each cabin is given as its beds and its station.
fn quarters_of(cabins: [(Size, Size)], places: [Size]) -> Quarters {
  Quarters {
    cabins: cabins.map(((beds, station)) => UsableCabin { name: "", beds, station }),
    stations: places.map(count => UsableStation { name: "", places: count }),
  }
}

// Returns each sleeper's cabin. Each is given as their shift and their wish.
fn cabins_for(quarters: Quarters, people: [(Shift, Size?)]) -> List<Size>? {
  sleepers = List.filled_by(people.size, n => Sleeper {
    worker: "{n}",
    sleeps: people[n].0,
    wish: people[n].1,
  })

  bunks = try assign(quarters, sleepers)
  sleepers.filter_map(sleeper => bunks.first_where(bunk => bunk.worker == sleeper.worker)?.cabin)
}

test "a cabin is shared only by those who sleep at the same time" {
  two_cabins = quarters_of([(2, 0), (2, 0)], [9])
  expect cabins_for(two_cabins, [(:day, none), (:night, none), (:day, none)]) == [0, 1, 0]
  expect cabins_for(quarters_of([(2, 0)], [9]), [(:day, none), (:night, none)]) is none
}

test "a bed can't be used once its station's lifeboat is full" {
  quarters = quarters_of([(2, 0), (1, 1)], [1, 9])
  expect cabins_for(quarters, [(:day, none), (:day, none)]) == [0, 1]
  expect cabins_for(quarters, [(:day, none), (:day, none), (:day, none)]) is none
}

test "a newcomer doesn't take a cabin that someone is staying in" {
  singles = quarters_of([(1, 0), (1, 0)], [9])
  expect cabins_for(singles, [(:day, none), (:night, 0)]) == [1, 0]
  expect cabins_for(singles, [(:day, 1), (:day, 1)]) == [1, 0]
}
