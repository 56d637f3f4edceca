// Divides the cabins and the lifeboat places between the two shifts, for a night on which first
// come, first served leaves someone over. It finds a way whenever there is one.
import ./cabins { Bunk, Quarters, Shift }

// How many of a station's places each shift may use.
pub data Share { day: Size, night: Size }

// A shift for each cabin, and a share for each station.
pub data Division { shifts: List<Shift>, shares: List<Share> }

// Returns a division with room for `wanted`. It stays close to `current`, so that few have to move.
// Those of them that are `fixed` don't move at all.
pub fn divide(quarters: Quarters, wanted: Share, current: [Bunk], fixed: [Bunk]) -> Division? {
  blocks =
    List.filled_by(quarters.stations.size, station => Block.new(quarters, station, current, fixed))
  capacity = blocks.sum(block => block.capacity)
  if wanted.day + wanted.night > capacity { return none }
  day_shares =
    try choose(blocks.map(block => block.day_shares()), wanted.day, capacity - wanted.night)

  var division = Division { shifts: List<Shift>.filled(quarters.cabins.size, :night), shares: [] }
  for station, block in blocks {
    day = day_shares[station]
    division.shares.push(Share { day, night: block.capacity - day })
    for cabin in block.day_cabins(day) { division.shifts[cabin] = :day }
  }

  division
}

// `sleeps` and `occupants` are from the current bunks, and `fixed` of those have to stay.
data Room { cabin: Size, beds: Size, sleeps: Shift, occupants: Size, fixed: Size }

// One station's cabins, fullest first. They can take `capacity` people, which leaves `spare_beds`
// that the lifeboat has no places for.
type Block { rooms: List<Room>, capacity: Size, spare_beds: Size }

fn Block.new(quarters: Quarters, station: Size, current: [Bunk], fixed: [Bunk]) -> Block {
  bunks = current.filter(bunk => bunk.station == station)
  var rooms = List<Room>()
  for at, cabin in quarters.cabins {
    if cabin.station != station { continue }
    sleeps: Shift = bunks.first_where(bunk => bunk.cabin == at)?.sleeps else :night
    rooms.push(Room {
      cabin: at,
      beds: cabin.beds,
      sleeps,
      occupants: bunks.count(bunk => bunk.cabin == at),
      fixed: fixed.count(bunk => bunk.cabin == at),
    })
  }

  rooms.sort_by(room => -room.occupants)
  beds = rooms.sum(room => room.beds)
  capacity = min(beds, quarters.stations[station].places)
  Block { rooms, capacity, spare_beds: beds - capacity }
}

// For each room, the beds that it can give the day sleepers: all or none, with what it does now
// first.
fn Block.day_bed_options(self) -> List<List<Size>> {
  @rooms.map<List<Size>>(room => {
    now: Size = if room.sleeps is :day { room.beds } else { 0 }
    if room.fixed > 0 { [now] } else { [now, room.beds - now] }
  })
}

// Every share of the capacity that the day sleepers can have while the night sleepers have the
// rest, with the least disturbing first.
fn Block.day_shares(self) -> List<Size> {
  day_beds = reachable_sums(@day_bed_options(), @capacity + @spare_beds)[0]
  var shares = List<Size>()
  for share in @fixed_on(:day)..=@capacity - @fixed_on(:night) {
    if day_beds[share..=share + @spare_beds].has(true) { shares.push(share) }
  }

  day_beds_now = @rooms.sum(room => if room.sleeps is :day { room.beds } else { 0 })
  night_sleepers = @rooms.sum(room => if room.sleeps is :night { room.occupants } else { 0 })
  best = min(day_beds_now, @capacity - night_sleepers)
  shares.sorted_by(share => (share - best).abs())
}

fn Block.fixed_on(self, shift: Shift) -> Int {
  @rooms.sum(room => if room.sleeps == shift { room.fixed } else { 0 })
}

fn Block.day_cabins(self, share: Size) -> List<Size> {
  day_beds =
    choose(@day_bed_options(), share, share + @spare_beds) else panic("it's one of day_shares")
  var found = List<Size>()
  for at, room in @rooms {
    if day_beds[at] > 0 { found.push(room.cabin) }
  }

  found
}

// Picks one number from each group, so that their sum is from `low` to `high`. Each group in turn
// gets the earliest of its numbers that still allows that.
fn choose(groups: [List<Size>], low: Size, high: Size) -> List<Size>? {
  reachable = reachable_sums(groups, high)
  var chosen = List<Size>(), sum = 0
  for at, group in groups {
    number = try group.first_where(option => {
      sum + option <= high
        and reachable[at + 1][max(low - sum - option, 0)..=high - sum - option].has(true)
    })

    chosen.push(number)
    sum += number
  }

  if sum >= low { chosen } else { none }
}

// `result[at][sum]` says whether one number from each of `groups[at..]` can add up to `sum`.
fn reachable_sums(groups: [List<Size>], high: Size) -> List<List<Bool>> {
  var reachable = List.filled(groups.size + 1, List.filled(high + 1, false))
  reachable[groups.size][0] = true
  for at, group in reverse groups {
    for option in group {
      for sum in option..=high {
        if reachable[at + 1][sum - option] { reachable[at][sum] = true }
      }
    }
  }

  reachable
}
