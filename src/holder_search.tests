import random
import server/scenarios
import ./bodies { march, outage_json }
import ./draws { badges, fits }
import ./scenes { book, set_cabin, set_duty, set_flight, subsets, with_platform }

// Whether these people could stay for the rest of the plan. `crews` is who works on each night.
fn could_stay(people: [Text], crews: [List<Text>], duties: [List<Text>]) -> Bool {
  holders = duties.map(duty => duty.filter(badge => people.has(badge)))
  fits(people)
    and holders.all(aboard_now => not aboard_now.is_empty())
    and crews.all(
      crew => crew.all(badge => people.has(badge))
        and people.all(badge => crew.has(badge) or holders.any(list => list == [badge]))
    )
}

test "a job is stopped whenever some choice of holders to keep works" (seed: u32) with scenarios {
  set_time_limit(5m)
  with_platform(manager => {
    var rng = random.new(seed)
    duties = List.filled_by<List<Text>>(1 + rng.below(3), _ => {
      var holders: List<Text> = ["ann", "bo", "ed", "flo"]
      rng.shuffle(edit holders)
      copy holders[..2 + rng.below(2)]
    })

    for n, holders in duties { _ = set_duty(manager, "duty-{n}", holders.join(" ")) }
    _ = manager.put("/stations/east", `{"places":6}`)
    _ = set_cabin(manager, "c", 2, "east")
    for date in [1, 2, 8] { _ = set_flight(manager, date, "noon", "12:00", 6) }
    for date in 3..8 { _ = manager.delete("/flights/{march(date)}/noon") }

    id = book(manager, "ann bo ed* flo*", 1, 8)
    _ = book(manager, "cy di", 1, 8)
    var crews: List<List<Text>> = [["cy", "di"]]
    if rng.below(2) == 0 {
      _ = book(manager, "ann", 4, 6)
      crews.push(["ann", "cy", "di"])
    }

    has_way =
      subsets(badges.map<Text>(badge => badge)).any(people => could_stay(people, crews, duties))
    expect manager.post("/outages", outage_json("cabin", "c", 2, 8, defer: [id])).status()
      == if has_way { 201 } else { 409 }
  })
}
