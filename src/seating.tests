import random { Rng }

fn names(text: Str) -> List<Text> { text.words().map(word => copy word) }

// Each duty is given as its holders. The platform is as full as it can be, before or after.
fn travel(arriving: Str, leaving: Str, staying: Str = "", duties: [Str] = []) -> Travel {
  Travel {
    day: 1,
    aboard: Set.of(names(leaving) + names(staying)),
    arriving: names(arriving),
    leaving: names(leaving),
    duties: duties.map(holders => Duty { holders: names(holders) }),
    capacity: names(staying).size + max(names(arriving).size, names(leaving).size),
  }
}

// Each flight as "who goes out / who comes home".
fn loads(travel: Travel, seats: [Size]) -> List<Text> {
  seat(travel, seats).map(load => "{load.outbound.join(" ")} / {load.homebound.join(" ")}")
}

test "the earliest flights are filled first, both ways" {
  expect loads(travel("ann bo cy", "di"), [2, 2, 2]) == ["ann bo / di", "cy / ", " / "]
}

test "everyone needs a seat" {
  expect seat(travel("ann bo", ""), [1]) fails Trouble { cause: :no_seats_out(_, 1), .. }
  expect seat(travel("", "ann"), []) fails Trouble { cause: :no_seats_home(_, 0), .. }
  expect seat(travel("", ""), []) == []
}

test "a relief flies out no later than the holder flies home" {
  expect loads(travel("bo cy", "ann", "di", ["ann cy"]), [1, 1]) == ["cy / ann", "bo / "]
}

test "when everyone leaves, the holders go together on the last flight" {
  everyone = travel("", "ann bo cy", duties: ["ann", "bo"])
  expect loads(everyone, [2, 2]) == [" / cy", " / ann bo"]
  expect seat(everyone, [2, 1]) fails Trouble { cause: :no_handover, .. }
}

test "the first flight to an empty platform stays empty if it can't bring every duty's holder" {
  first_day = travel("ann bo cy", "", duties: ["ann", "bo"])
  expect loads(first_day, [1, 5]) == [" / ", "ann bo cy / "]
  expect loads(first_day, [2, 5]) == ["ann bo / ", "cy / "]
  expect seat(first_day, [1, 2]) fails Trouble { cause: :no_handover, .. }
}

test "someone who holds both duties goes home last, and comes out first" {
  duties = ["ann bo", "ann cy"]
  expect loads(travel("", "ann bo cy", duties: duties), [2, 1]) == [" / bo cy", " / ann"]
  expect loads(travel("bo cy ann", "", duties: duties), [1, 2]) == ["ann / ", "bo cy / "]
}

test "a holder isn't kept waiting if that would overfill the platform" {
  swap = travel("cy di", "ann bo", duties: ["ann bo cy", "ann di", "bo di"])
  expect loads(swap, [2]) == ["cy di / ann bo"]
  expect loads(swap, [1, 1]) == ["di / ann", "cy / bo"]

  // Here, no mix of one from each crew holds every duty.
  whole_swap = travel("cy di", "ann bo", duties: ["ann cy", "ann di", "bo cy", "bo di"])
  expect seat(whole_swap, [1, 1]) fails Trouble { cause: :no_handover, .. }
  expect loads(whole_swap, [1, 2]) == [" / ", "cy di / ann bo"]
  expect loads(Travel { ..whole_swap, capacity: 3 }, [1, 1, 1]) == ["di / ", "cy / ann", " / bo"]
}

// Whether the rules hold if each passenger takes the flight at that position.
fn is_allowed(day: Travel, seats: [Size], flight_of: Map<Text, Int>) -> Bool {
  var aboard = day.aboard.keys()
  for at, count in seats {
    outbound = day.arriving.filter(worker => flight_of[worker] == at)
    homebound = day.leaving.filter(worker => flight_of[worker] == at)
    after = aboard.filter(worker => not homebound.has(worker)) + outbound
    if outbound.size > count or homebound.size > count { return false }
    if after.size > aboard.size and after.size > day.capacity { return false }
    if after.size > 0 and day.duties.any(duty => not after.any(it => duty.holders.has(it))) {
      return false
    }

    aboard = after
  }

  true
}

// Tries every flight for every passenger.
fn could_seat(day: Travel, seats: [Size]) -> Bool {
  passengers = day.arriving + day.leaving
  for code in 0..seats.size.pow(passengers.size) {
    var flight_of = Map<Text, Int>()
    for at, worker in passengers { flight_of[worker] = code / seats.size.pow(at) % seats.size }
    if is_allowed(day, seats, flight_of) { return true }
  }

  false
}

fn flights_of(found: [Load]) -> Map<Text, Int> {
  var flight_of = Map<Text, Int>()
  for at, load in found {
    for worker in load.outbound + load.homebound { flight_of[worker] = at }
  }

  flight_of
}

fn compare_with_every_seating(day: Travel, seats: [Size]) {
  found = seat(day, seats) catch _ {
    expect not could_seat(day, seats)
    return
  }

  expect found.flat_map(load => load.outbound).sorted() == day.arriving.sorted()
  expect found.flat_map(load => load.homebound).sorted() == day.leaving.sorted()
  expect is_allowed(day, seats, flights_of(found))
}

// Two to six passengers, and up to four duties. The platform may start over its capacity, as it
// does on the first day of an outage.
fn some_day(edit rng: Rng) -> Travel {
  people = names("ann bo cy di ed flo").first_items(2 + rng.below(5))
  split = rng.below(people.size + 1)
  staying = names(if rng.below(4) == 0 { "gus" } else { "" })
  (arriving, leaving) = (people[..split], people[split..])
  duties = List.filled_by(1 + rng.below(4), _ => {
    var holders = people.filter(_ => rng.below(4) == 0)
    for crew in [arriving + staying, leaving + staying] {
      if rng.choice(crew) is some(holder) { holders.push_unique(holder) }
    }

    Duty { holders }
  })

  Travel {
    day: 1,
    aboard: Set.of(leaving + staying),
    arriving,
    leaving,
    duties,
    capacity: staying.size + arriving.size + rng.below(3),
  }
}

test "a day is refused only if no seating at all keeps the rules" (seed: u32) {
  var rng = random.new(seed)
  for _ in 0..100 {
    day = some_day(edit rng)
    flights = 2 + rng.below(if day.arriving.size + day.leaving.size > 4 { 2 } else { 3 })
    compare_with_every_seating(day, List.filled_by<Size>(flights, _ => 1 + rng.below(3)))
  }
}

// The day as it is once those loads have been saved.
fn booked_as(day: Travel, booked: List<Load>) -> Travel {
  (arriving, leaving) = (Set.of(day.arriving), Set.of(day.leaving))
  Travel {
    ..day,
    arriving: in_turn(arriving, Set(), booked.flat_map(load => load.outbound)),
    leaving: in_turn(leaving, Set(), booked.flat_map(load => load.homebound)),
    booked,
  }
}

test "a relief who has a seat is moved only if the duty would go unfilled" {
  booked: List<Load> = [Load { outbound: ["bo"] }, Load { outbound: ["cy"] }]
  var day = Travel { ..travel("bo cy", "ann di", "ed", ["ann cy"]), booked }
  expect loads(day, [1, 1]) == ["cy / ann", "bo / di"]
  day.leaving.reverse()
  expect loads(day, [1, 1]) == ["bo / di", "cy / ann"]
}

test "a seat that's lost moves one passenger, though a holder has to keep theirs" {
  day = travel("", "bo cy di ed ann", duties: ["ann"])
  booked = seat(day, [2, 2, 2])
  expect loads(booked_as(day, booked), [1, 2, 2]) == [" / bo", " / di ed", " / cy ann"]
  expect loads(booked_as(day, booked), [3, 2, 2]) == [" / bo cy di", " / ed ann", " / "]
}

test "a seating that works is changed only to fly people sooner, and no move could be undone" (
  seed: u32,
) {
  var rng = random.new(seed)
  for _ in 0..100 {
    day = some_day(edit rng)
    var seats = List.filled_by<Size>(2 + rng.below(3), _ => 1 + rng.below(3))
    booked = seat(day, seats) catch _ { continue }
    seats[rng.below(seats.size)] = 1 + rng.below(3)
    again = seat(booked_as(day, booked), seats) catch _ { continue }
    (was, now) = (flights_of(booked), flights_of(again))
    expect is_allowed(day, seats, now)
    if now != was and is_allowed(day, seats, was) { expect now.values().sum() < was.values().sum() }

    for passengers in [day.arriving, day.leaving] {
      moved = passengers.filter(worker => now[worker] != was[worker])
      for worker in moved {
        for other in moved.filter(it => now[it] == was[worker]) {
          var undone = copy now
          (undone[worker], undone[other]) = (now[other], now[worker])
          expect not is_allowed(day, seats, undone)
        }
      }
    }
  }
}

// A crew of `size`, named from `first` on.
fn crew(first: Int, size: Size) -> List<Text> { List.filled_by(size, n => "w{first + n}") }

test "a full platform's last day keeps 50 duties filled" {
  set_time_limit(120s)
  everyone = crew(0, 1_000)
  duties = List.filled_by(50, n => Duty { holders: crew(4 * n, 4) })
  day = Travel {
    day: 1,
    aboard: Set.of(everyone),
    arriving: [],
    leaving: everyone,
    duties,
    capacity: 1_000,
  }

  last = seat(day, [190, 190, 190, 190, 190, 50])[5].homebound
  expect duties.all(duty => duty.holders.any(holder => last.has(holder)))
  expect seat(day, [191, 190, 190, 190, 190, 49]) fails Trouble { cause: :no_handover, .. }
}

test "a search that's too long gives up" {
  set_time_limit(120s)

  // In each of 16 trios, every two share a duty, so 32 must stay. There are 3^16 ways to pick them.
  everyone = crew(0, 48)
  duties =
    List.filled_by(48, n => Duty { holders: [everyone[n], everyone[n / 3 * 3 + (n + 1) % 3]] })
  day = Travel {
    day: 1,
    aboard: Set.of(everyone),
    arriving: [],
    leaving: everyone,
    duties,
    capacity: 48,
  }

  expect seat(day, [17, 32])[1].homebound.size <= 32
  expect seat(day, [17, 31]) fails Trouble { cause: :no_handover, .. }
}
