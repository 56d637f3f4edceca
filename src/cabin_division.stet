// Divides the cabins and the lifeboat places between the two shifts, for a night on which first
// come, first served leaves someone over. It finds a way whenever there is one.
import ./cabin_wishes { Sleeper, Standing }
import ./cabins { Quarters, Shift }

// How many of a station's places each shift may use.
pub data Share { day: Size, night: Size }

// A shift for each cabin, and a share for each station.
pub data Division { shifts: List<Shift>, shares: List<Share> }

// Returns a division with room for the sleepers, in which the wishes that can't be granted weigh
// the least.
pub fn divide(quarters: Quarters, sleepers: [Sleeper]) -> Division? {
  rooms = rooms_of(quarters, sleepers)
  blocks = List.filled_by(quarters.stations.size, station => Block.new(quarters, station, rooms))
  capacity = blocks.sum(block => block.capacity)
  if sleepers.size > capacity { return none }
  by_day = sleepers.count(sleeper => sleeper.sleeps is :day)
  day_shares =
    try choose(blocks.map(block => block.day_shares()), by_day, by_day + capacity - sleepers.size)

  var division = Division { shifts: List<Shift>.filled(quarters.cabins.size, :night), shares: [] }
  for station, block in blocks {
    day = day_shares[station]
    division.shares.push(Share { day, night: block.capacity - day })
    for cabin in block.day_cabins(day) { division.shifts[cabin] = :day }
  }

  division
}

// For each number up to the capacity, whether the day sleepers can have that much of it while the
// night sleepers have the rest.
pub fn day_shares(quarters: Quarters) -> List<Bool> {
  rooms = rooms_of(quarters, [])
  shares = List.filled_by(quarters.stations.size, at => Block.new(quarters, at, rooms).day_shares())
  least_losses(shares, quarters.capacity())[0].map(loss => loss is not none)
}

// `day` and `night` are the weights of each shift's wishes for the cabin, as far as it has beds.
data Room { cabin: Size, beds: Size, day: List<Int> = [], night: List<Int> = [] }

fn rooms_of(quarters: Quarters, sleepers: [Sleeper]) -> List<Room> {
  var rooms =
    List.filled_by(quarters.cabins.size, at => Room { cabin: at, beds: quarters.cabins[at].beds })
  for sleeper in sleepers {
    for (wish, standing) in [(sleeper.wish, sleeper.standing), (sleeper.next_wish, Standing.due)] {
      edit room = rooms.get(wish else continue) else continue
      edit weights = if sleeper.sleeps is :day { room.day } else { room.night }
      weights.push(standing.weight)
      weights.sort_by(weight => -weight)
      weights.truncate(room.beds)
    }
  }

  rooms
}

// One station's cabins. They can take `capacity` people, which leaves `spare_beds` that the
// lifeboat has no places for.
type Block { rooms: List<Room>, capacity: Size, spare_beds: Size }

fn Block.new(quarters: Quarters, station: Size, all_rooms: [Room]) -> Block {
  rooms = all_rooms.filter(room => quarters.cabins[room.cabin].station == station)
  beds = rooms.sum(room => room.beds)
  capacity = min(beds, quarters.stations[station].places)
  Block { rooms, capacity, spare_beds: beds - capacity }
}

// Some beds or places for the day sleepers, and the weight of the wishes that are then lost.
data Choice { amount: Size, loss: Int }

// For each room, the beds that it can give the day sleepers: all or none, with the better first.
fn Block.day_bed_choices(self) -> List<List<Choice>> {
  @rooms.map(room => {
    choices = [
      Choice { amount: 0, loss: room.day.sum() },
      Choice { amount: room.beds, loss: room.night.sum() },
    ]

    choices.sorted_by(choice => choice.loss)
  })
}

// Every share of the capacity that the day sleepers can have while the night sleepers have the
// rest.
//
// Wishes are lost to a cabin's shift, or for want of a place, and it's the greater loss that
// counts. If a shift keeps more people than it has places for, it has beds to spare, so the best
// choice of cabins takes none from the other shift. That holds unless both wish for one cabin.
fn Block.day_shares(self) -> List<Choice> {
  by_day_beds = least_losses(@day_bed_choices(), @capacity + @spare_beds)[0]
  day = @rooms.flat_map(room => room.day).sorted_by(weight => -weight)
  night = @rooms.flat_map(room => room.night).sorted_by(weight => -weight)
  var shares = List<Choice>()
  for share in 0..=@capacity {
    to_cabins = by_day_beds[share..=share + @spare_beds].filter_map(it => it).min() else continue
    to_places = beyond(day, share) + beyond(night, @capacity - share)
    shares.push(Choice { amount: share, loss: max(to_cabins, to_places) })
  }

  shares
}

// The weight of the wishes that are left over once the places are gone.
fn beyond(weights: [Int], places: Size) -> Int { weights[min(places, weights.size)..].sum() }

fn Block.day_cabins(self, share: Size) -> List<Size> {
  day_beds =
    choose(@day_bed_choices(), share, share + @spare_beds) else panic("it's one of day_shares")
  var found = List<Size>()
  for at, room in @rooms {
    if day_beds[at] > 0 { found.push(room.cabin) }
  }

  found
}

// Picks an amount from each group, so that they add up to between `low` and `high` with the least
// loss. Each group in turn gets the earliest of its choices that still allows that.
fn choose(groups: [List<Choice>], low: Size, high: Size) -> List<Size>? {
  least = least_losses(groups, high)
  lowest = try least[0][low..].filter_map(it => it).min()
  var chosen = List<Size>(), sum = low + (try least[0][low..].find(lowest))
  for at, group in groups {
    choice = group.first_where(
      it => it.amount <= sum
        and least[at + 1][sum - it.amount].map(rest => rest + it.loss) == least[at][sum]
    ) else panic("each least loss comes from some choice")
    chosen.push(choice.amount)
    sum -= choice.amount
  }

  chosen
}

// `result[at][sum]` is the least loss with which one choice from each of `groups[at..]` adds up to
// `sum`, if any do.
fn least_losses(groups: [List<Choice>], high: Size) -> List<List<Int?>> {
  var least = List.filled(groups.size + 1, List<Int?>.filled(high + 1, none))
  least[groups.size][0] = 0
  for at, group in reverse groups {
    for choice in group {
      for sum in choice.amount..=high {
        loss = choice.loss + (least[at + 1][sum - choice.amount] else continue)
        least[at][sum] = min(loss, least[at][sum] else loss)
      }
    }
  }

  least
}
