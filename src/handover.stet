// Searches for a way to keep every duty filled between a day's flights, when taking the passengers
// in turn leaves a gap. It only suggests who should fly when. seat_filling.stet loads the flights,
// and decides whether that worked.
//
// A gap can only be closed if a holder has landed by then, a holder hasn't left yet, or nobody is
// aboard. It tries each of those, so it finds a way whenever there is one, unless it runs out of
// tries. It needs a limit since picking a few people who hold every duty is the set cover problem.
import ./duty { Duty }

// After the flight at this position, `aboard` people are on the platform, and none holds the duty.
pub data Gap { flight: Size, duty: Size, aboard: Size }

// What's been decided so far, by the flights' positions. Whoever isn't named may take any flight.
pub data Pins {
  latest_out: Map<Text, Size> = Map(),
  earliest_home: Map<Text, Size> = Map(),
  empty_after: List<Size> = [],
}

pub spec fn Pins.are_none(self) -> Bool {
  @latest_out.is_empty() and @earliest_home.is_empty() and @empty_after.is_empty()
}

pub fn Pins.may_leave(self, worker: Str, flight: Size) -> Bool {
  (@earliest_home.get(worker) else 0) <= flight
}

pub fn Pins.may_land(self, flight: Size) -> Bool { @empty_after.all(empty => empty < flight) }

// Whether it's too late for any of those who are still waiting after this flight. They're in order
// of their pins.
pub fn Pins.are_missed(self, flight: Size, arriving: [Text], leaving: [Text]) -> Bool {
  (arriving.first() is some(next) and @latest_out.get(next) is some(latest) and latest <= flight)
    or (@empty_after.has(flight) and not leaving.is_empty())
}

type Pin =
  | out_by(worker: Text, flight: Size)
  | stays_past(worker: Text, flight: Size)
  | empty_after(Size)

// A duty's holders who are worth pinning, with the most promising first.
data Holders { arriving: List<Text>, leaving: List<Text> }

fn Holders.count(self) -> Int { @arriving.size + @leaving.size }

// `choices` has the untried ways to close each gap that was met. The last of each is in force.
pub type Search {
  holders: List<Holders>,
  can_empty: Bool,
  choices: List<List<Pin>>,
  tries_left: Int,
}

// How much work one day's search may do, counted roughly in lookups of a worker.
const effort = 20_000_000

// `duties` are those that nobody who stays aboard holds.
pub fn Search.new(
  duties: [Duty],
  arriving: [Text],
  leaving: [Text],
  can_empty: Bool,
  flights: Size,
) -> Search {
  (reliefs, keepers) = (best_holders(duties, arriving), best_holders(duties, leaving.reversed()))
  holders = duties.map(duty => Holders {
    arriving: reliefs.filter(worker => duty.holders.has(worker)),
    leaving: keepers.filter(worker => duty.holders.has(worker)),
  })

  one_try =
    100 + 10 * (arriving.size + leaving.size) + flights * duties.sum(duty => duty.holders.size)
  Search { holders, can_empty, choices: [], tries_left: max(effort / one_try, 200) }
}

// Puts those with the most duties first. It leaves out anyone whose duties are all held by one
// other passenger, since those two could always swap seats.
fn best_holders(duties: [Duty], passengers: [Text]) -> List<Text> {
  var held = Map.of(passengers, worker => (copy worker, Set<Size>()))
  for at, duty in duties {
    for holder in duty.holders {
      if edit held.get(holder) is some(theirs) { theirs.add(at) }
    }
  }

  var best = List<Text>()
  for worker in passengers.sorted_by(it => -held[it].size) {
    if held[worker].is_empty() { break }
    if not best.any(other => held[other].has_all(held[worker])) { best.push(worker) }
  }

  best
}

// Returns the next pins to try, given the gaps that the last ones left. There are no gaps if the
// flights couldn't be loaded with those at all.
pub fn Search.next(edit self, gaps: [Gap]) -> Pins? {
  if @tries_left == 0 { return none }
  @tries_left -= 1

  // The hardest gap goes first, since closing it tends to close the others.
  if gaps.min_by(gap => (gap.aboard, @holders[gap.duty].count())) is some(gap) {
    @choices.push(@ways_to_close(gap).reversed())
  } else {
    @drop_choice()
  }

  while @choices.last() is some([]) {
    _ = @choices.pop()
    @drop_choice()
  }

  if @choices.is_empty() { none } else { @pins() }
}

fn Search.drop_choice(edit self) {
  if edit @choices.last() is some(ways) { _ = ways.pop() }
}

// An empty platform comes first, since it closes every duty's gap at once.
fn Search.ways_to_close(self, gap: Gap) -> List<Pin> {
  var ways = List<Pin>()
  if @can_empty { ways.push(:empty_after(gap.flight)) }
  for worker in @holders[gap.duty].arriving { ways.push(:out_by(worker, gap.flight)) }
  for worker in @holders[gap.duty].leaving { ways.push(:stays_past(worker, gap.flight)) }
  ways
}

// A later pin for a worker is always the tighter, since the earlier one still left its gap.
fn Search.pins(self) -> Pins {
  var pins = Pins {}
  for ways in @choices {
    match ways[ways.size - 1] {
      :out_by(worker, flight) => pins.latest_out[worker] = flight
      :stays_past(worker, flight) => pins.earliest_home[worker] = flight + 1
      :empty_after(flight) => pins.empty_after.push(flight)
    }
  }

  pins
}
