import random
import server/scenarios { TestClient, day, wait }
import ./bodies { march, outage_json }
import ./scenes {
  add_workers, book, cabins_on, flights, request_job, set_cabin, set_duty, set_flight, take_off,
  with_ample_seats, with_platform, with_server,
}

fn people_on(client: TestClient, night: Int) -> Map<Text, PersonView> {
  people =
    json.parse(client.get("/nights/{march(night)}").body).at("people").decode<List<PersonView>>()
  Map.of(people, person => (copy person.worker, copy person))
}

fn cabin_of(client: TestClient, worker: Str, night: Int) -> Text {
  people_on(client, night).get(worker)?.cabin else ""
}

test "a night's list has everyone's cabin, station and jobs" with scenarios {
  with_platform(manager => {
    (first, second) = (book(manager, "ann bo*", 2, 5), book(manager, "bo*", 3, 7))
    list = manager.get("/nights/2027-03-03")
    expect list.int_at("aboard") == 2
    expect list.json_at("people.0") == json.encode(PersonView {
      worker: "ann",
      name: "ANN",
      sleeps: :night,
      cabin: "a",
      station: "east",
      jobs: [first],
      kept_for_duty: false,
      stranded: false,
    })

    expect list.text_at("people.1.cabin") == "b"
    expect list.json_at("people.1.jobs") == json.encode([first, second])
  })
}

test "the longest job is on its first night's list" with scenarios {
  with_platform(manager => {
    _ = set_flight(manager, 731, "noon", "12:00", 4)
    id = book(manager, "ann", 1, 731)
    expect manager.get("/nights/2027-03-01").text_at("people.0.jobs.0") == id
  })
}

test "people keep their cabins for a whole stay, in whatever order they were booked"
    with scenarios {
  with_platform(manager => {
    _ = book(manager, "ann", 4, 9)
    _ = book(manager, "bo*", 2, 6)
    for night in 2..6 { expect cabin_of(manager, "bo", night) == "a" }
    for night in 4..9 { expect cabin_of(manager, "ann", night) == "b" }
  })
}

test "removing a cabin moves its people from tonight, unless they'd have nowhere to go"
    with scenarios {
  with_platform(manager => {
    _ = book(manager, "ann bo", 1, 5)
    wait(day)
    expect manager.delete("/cabins/a").status() == 204
    expect cabin_of(manager, "ann", 1) == "a" and cabin_of(manager, "ann", 2) == "b"

    expect manager.delete("/cabins/b").text_at("error") == "no_beds"
    expect set_cabin(manager, "b", 1, "east").text_at("error") == "no_beds"
    expect manager.put("/stations/east", `{"places":1}`).text_at("error") == "no_lifeboat_places"
  })
}

test "someone aboard isn't moved if the newcomers can be fitted around them" with scenarios {
  with_platform(manager => {
    _ = manager.put("/stations/west", `{"places":9}`)
    _ = set_cabin(manager, "a", 1, "west")
    _ = set_cabin(manager, "b", 3, "east")
    _ = set_cabin(manager, "c", 2, "west")
    _ = book(manager, "ann", 1, 8)
    for date in [3, 6] { _ = set_flight(manager, date, "noon", "12:00", 5) }
    _ = book(manager, "bo cy di* ed* flo*", 3, 6)
    expect cabin_of(manager, "ann", 2) == "a" and cabin_of(manager, "ann", 3) == "a"
  })
}

test "one person moves to make room for a day sleeper, and the other eight stay" with scenarios {
  with_ample_seats(manager => {
    expect manager.put("/stations/west", `{"places":20}`).status() == 200
    for (name, beds, station) in [("b", 4, "east"), ("c", 2, "east"), ("d", 4, "west")] {
      expect set_cabin(manager, name, beds, station).status() == 200
    }

    add_workers(manager, "gus hal max d1 d2 d3 d4 n1 n2 n3 n4")
    for team in ["ann bo:-4", "d1* d2* d3* d4*", "gus hal:-4", "n1 n2 n3 n4"] {
      _ = book(manager, team, 1, 10)
    }

    expect cabins_on(manager, 1) == "a: ann bo, b: d1 d2 d3 d4, c: gus hal, d: n1 n2 n3 n4"
    wait(4h)
    _ = book(manager, "max*", 4, 10)
    for night in 4..10 {
      expect cabins_on(manager, night) == "a: ann gus, b: d1 d2 d3 d4, c: max, d: n1 n2 n3 n4"
    }
  })
}

test "someone who is still ashore gives up their cabin ahead of someone who has landed"
    with scenarios {
  with_ample_seats(manager => {
    expect set_flight(manager, 1, "early", "10:00", 1).status() == 200
    expect set_duty(manager, "medic", "ann").status() == 200
    id = book(manager, "bo cy? ann", 1, 10)
    expect take_off(manager, id, "cy", 1).status() == 200
    expect cabins_on(manager, 1) == "a: bo, b: ann" and flights(manager, 1) == "+ann, +bo"

    wait(2h)
    _ = book(manager, "di*", 1, 10)
    for night in 1..10 { expect cabins_on(manager, night) == "a: di, b: ann bo" }
  })
}

test "in a tie on a later night, someone who is yet to land is the one to move" with scenarios {
  with_ample_seats(manager => {
    _ = book(manager, "bo", 2, 10)
    _ = book(manager, "cy", 2, 3)
    expect manager.post("/outages", outage_json("cabin", "a", 1, 2)).status() == 201
    _ = book(manager, "ann", 1, 10)
    expect cabins_on(manager, 3) == "a: bo, b: ann"
    wait(4h)
    _ = book(manager, "di*", 3, 10)
    expect cabins_on(manager, 3) == "a: di, b: ann bo"
  })
}

test "cabins are planned a night at a time, so someone may move who could have been spared"
    with scenarios {
  with_ample_seats(manager => {
    for (team, arrive, depart) in [
      ("ann", 2, 10),
      ("bo", 2, 4),
      ("cy", 2, 10),
      ("di* ed*", 4, 10),
    ] {
      _ = book(manager, team, arrive, depart)
    }

    for night in 2..4 { expect cabins_on(manager, night) == "a: ann bo, b: cy" }
    for night in 4..10 { expect cabins_on(manager, night) == "a: ann cy, b: di ed" }
  })
}

test "one who has landed moves on a later night, in place of two who will have landed by then"
    with scenarios {
  with_ample_seats(manager => {
    for name in ["a", "b"] { expect set_cabin(manager, name, 3, "east").status() == 200 }
    for (team, arrive, depart) in [("ann", 1, 10), ("ed flo", 1, 3), ("bo cy", 2, 10)] {
      _ = book(manager, team, arrive, depart)
    }

    expect cabins_on(manager, 2) == "a: ann ed flo, b: bo cy"
    wait(4h)
    _ = book(manager, "di*", 4, 10)
    expect cabins_on(manager, 3) == "a: ann, b: bo cy"
    for night in 4..10 { expect cabins_on(manager, night) == "a: di, b: ann bo cy" }
  })
}

test "someone who stays on keeps their cabin, though it was to go to someone still ashore"
    with scenarios {
  with_ample_seats(manager => {
    _ = book(manager, "ann", 1, 2)
    _ = book(manager, "bo*", 2, 5)
    wait(day)
    expect cabins_on(manager, 1) == "a: ann" and cabins_on(manager, 2) == "a: bo"
    _ = book(manager, "ann", 2, 5)
    for night in 2..5 { expect cabins_on(manager, night) == "a: ann, b: bo" }
  })
}

// Tries every way to give each cabin a shift. The cabins are named by their positions in `beds`.
fn could_all_stay(beds: [Int], staying: [PersonView], tonight: [PersonView]) -> Bool {
  for code in 0..1 << beds.size {
    shifts =
      List.filled_by<Shift>(beds.size, at => if ((code >> at) & 1) == 1 { :day } else { :night })
    var day_beds = 0, night_beds = 0, all_stay = true
    for at, count in beds {
      if shifts[at] is :day { day_beds += count } else { night_beds += count }
      inside = staying.filter(person => person.cabin == "{at}")
      if inside.size > count or inside.any(person => person.sleeps != shifts[at]) {
        all_stay = false
      }
    }

    by_day = tonight.count(person => person.sleeps is :day)
    if all_stay and by_day <= day_beds and tonight.size - by_day <= night_beds { return true }
  }

  false
}

test "someone changes cabin only on a night when they couldn't all have stayed" (seed: u32)
    with scenarios {
  set_time_limit(5m)
  with_server(manager => {
    var rng = random.new(seed)
    beds = List.filled_by<Int>(5, _ => 1 + rng.below(4))
    for name in ["s0", "s1"] { _ = manager.put("/stations/{name}", `{"places":20}`) }
    for at, count in beds { _ = set_cabin(manager, "{at}", count, "s{rng.below(2)}") }

    for date in 1..=5 { _ = set_flight(manager, date, "noon", "12:00", 20) }
    outage = outage_json("cabin", "{rng.below(5)}", 3, 4)
    called_off = manager.post("/outages", outage).text_at("id")
    for n in 0..20 {
      add_workers(manager, "w{n}")
      team = "w{n}{if rng.below(2) == 0 { "*" } else { "" }}"
      _ = request_job(manager, team, 1 + rng.below(3), 4 + rng.below(2))
      if n == 8 { _ = manager.delete("/outages/{called_off}") }
      if n != 8 and n != 19 { continue }

      for night in 2..5 {
        (before, tonight) = (people_on(manager, night - 1), people_on(manager, night))
        staying = before.values().filter(person => tonight.has(person.worker))
        expect staying.all(person => tonight[person.worker].cabin == person.cabin)
          == could_all_stay(beds, staying, tonight.values())
      }
    }
  })
}

// Tries every number of people of either shift in every cabin from `at` on, and returns the most of
// `staying` who could keep theirs. Cabins are named by their positions, and each is given as its
// beds and its station.
fn most_who_stay(
  layout: [(Int, Size)],
  at: Size,
  places: [Int; 2],
  by_day: Int,
  by_night: Int,
  staying: [PersonView],
) -> Int? {
  (beds, station) = layout.get(at) else return if by_day + by_night == 0 { 0 } else { none }
  name = "{at}"
  var most: Int? = none
  for shift in Shift.all {
    inside = staying.count(person => person.cabin == name and person.sleeps == shift)
    wanting = if shift is :day { by_day } else { by_night }
    for people in 0..=min(min(beds, places[station]), wanting) {
      var left = places
      left[station] -= people
      (days, nights) = if shift is :day { (people, 0) } else { (0, people) }
      rest =
        most_who_stay(layout, at + 1, left, by_day - days, by_night - nights, staying) else continue
      most = max(most else 0, rest + min(people, inside))
    }
  }

  most
}

test "each night moves the fewest who are aboard, counting those who landed today" (seed: u32)
    with scenarios {
  set_time_limit(5m)
  with_server(manager => {
    var rng = random.new(seed)
    places: [Int; 2] = [3 + rng.below(8), 3 + rng.below(8)]
    layout = List.filled_by<(Int, Size)>(4, _ => (1 + rng.below(4), rng.below(2)))
    for at, count in places {
      _ = manager.put("/stations/s{at}", json.object().put("places", count).finish())
    }

    for at, (beds, station) in layout {
      expect set_cabin(manager, "{at}", beds, "s{station}").status() == 200
    }

    for hour in 10..18 { _ = set_flight(manager, 1, "{hour}", "{hour}:00", 1) }
    for date in 1..=4 { _ = set_flight(manager, date, "last", "23:00", 20) }

    var hour = 9
    for n in 0..16 {
      flown = flights(manager, 1).split(',').list().first_items(min(hour - 9, 8))
      landed =
        people_on(manager, 1).values().filter(it => flown.any(list => list.contains(it.worker)))
      badge = "w{n.zero_pad(2)}"
      add_workers(manager, badge)
      arrive = 1 + rng.below(1 + n / 6)
      team = "{badge}{if rng.below(2) == 0 { "*" } else { "" }}"
      reply = request_job(manager, team, arrive, arrive + 1 + rng.below(4 - arrive))
      if reply.status() != 201 { continue }

      var before = landed
      for night in 1..4 {
        tonight = people_on(manager, night)
        staying = before.filter(person => tonight.has(person.worker))
        by_day = tonight.count((_, person) => person.sleeps is :day)
        expect staying.count(person => tonight[person.worker].cabin == person.cabin)
          == most_who_stay(layout, 0, places, by_day, tonight.size - by_day, staying)
        before = tonight.values()
      }

      if rng.below(3) == 0 and hour < 20 {
        wait(1h)
        hour += 1
      }
    }
  })
}

test "a past night's list keeps its order of jobs when one of them is stopped" with scenarios {
  with_platform(manager => {
    (first, second) = (book(manager, "ann", 1, 5), book(manager, "ann", 1, 7))
    wait(day)
    expect manager.post("/jobs/{second}/cancel", "").status() == 200
    expect manager.get("/nights/2027-03-01").json_at("people.0.jobs")
      == json.encode([first, second])
  })
}
