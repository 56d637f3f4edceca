fn names(text: Str) -> List<Text> { text.words().map(word => copy word) }

// Each duty is given as its holders. The platform is as full as it can be, before or after.
fn travel(arriving: Str, leaving: Str, staying: Str = "", duties: [Str] = []) -> Travel {
  Travel {
    day: 1,
    aboard: Set.of(names(leaving) + names(staying)),
    arriving: names(arriving),
    leaving: names(leaving),
    duties: duties.map(holders => Duty { holders: names(holders) }),
    capacity: names(staying).size + max(names(arriving).size, names(leaving).size),
  }
}

// Each flight as "who goes out / who comes home".
fn loads(travel: Travel, seats: [Size]) -> List<Text> {
  seat(travel, seats).map(load => "{load.outbound.join(" ")} / {load.homebound.join(" ")}")
}

test "the earliest flights are filled first, both ways" {
  expect loads(travel("ann bo cy", "di"), [2, 2, 2]) == ["ann bo / di", "cy / ", " / "]
}

test "everyone needs a seat" {
  expect seat(travel("ann bo", ""), [1]) fails Trouble { cause: :no_seats_out(_, 1), .. }
  expect seat(travel("", "ann"), []) fails Trouble { cause: :no_seats_home(_, 0), .. }
  expect seat(travel("", ""), []) == []
}

test "a relief flies out no later than the holder flies home" {
  expect loads(travel("bo cy", "ann", "di", ["ann cy"]), [1, 1]) == ["cy / ann", "bo / "]
}

test "when everyone leaves, the holders go together on the last flight" {
  everyone = travel("", "ann bo cy", duties: ["ann", "bo"])
  expect loads(everyone, [2, 2]) == [" / cy", " / ann bo"]
  expect seat(everyone, [2, 1]) fails Trouble { cause: :no_handover, .. }
}

test "a holder isn't kept waiting if that would overfill the platform" {
  swap = travel("cy di", "ann bo", duties: ["ann bo cy", "ann di", "bo di"])
  expect loads(swap, [2]) == ["cy di / ann bo"]
  expect seat(swap, [1, 1]) fails Trouble { cause: :no_handover, .. }
}
