fn names(text: Str) -> List<Text> { text.words().map(word => copy word) }

fn travel(arriving: Str, leaving: Str) -> Travel {
  Travel { day: 1, arriving: names(arriving), leaving: names(leaving) }
}

// Each flight as "who goes out / who comes home".
fn loads(travel: Travel, seats: [Size]) -> List<Text> {
  seat(travel, seats).map(load => "{load.outbound.join(" ")} / {load.homebound.join(" ")}")
}

test "the earliest flights are filled first, both ways" {
  expect loads(travel("ann bo cy", "di"), [2, 2, 2]) == ["ann bo / di", "cy / ", " / "]
}

test "everyone needs a seat" {
  expect seat(travel("ann bo", ""), [1]) fails Trouble { cause: :no_seats_out(_, 1), .. }
  expect seat(travel("", "ann"), []) fails Trouble { cause: :no_seats_home(_, 0), .. }
  expect seat(travel("", ""), []) == []
}
