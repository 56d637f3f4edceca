// The list of everyone aboard on one night.
import ./cabins { Shift }

// The station is saved too, so that a past list stays right when its cabin is linked to another.
pub data Berth { sleeps: Shift, cabin: Text, station: Text }

// `berths` is by worker, so nobody has two. `on_duty` names a holder for each duty.
// `kept_for_duty` is those who have no job that night, and are aboard as a duty's last holder. On a
// grounded night, those who have no job are `stranded` instead, and `kept_if_lifted` is those of
// them who'd have been kept anyway.
pub data Night {
  berths: Map<Text, Berth> = Map(),
  on_duty: Map<Text, Text> = Map(),
  kept_for_duty: List<Text> = [],
  stranded: Set<Text> = Set(),
  kept_if_lifted: List<Text> = [],
  // The shifts of those who landed that day and are to fly home again, in case they're stranded.
  visitors: Map<Text, Shift> = Map(),
}

pub fn Night.people(self) -> Set<Text> { Set.of(@berths.keys()) }

// Whether the worker is aboard only because of the weather.
pub fn Night.is_due_home(self, worker: Str) -> Bool {
  @stranded.has(worker) and not @kept_if_lifted.has(worker)
}

// The shift of someone who landed that day. Nights that were saved before there were groundings
// have no visitors, and those are taken to sleep at night.
pub fn Night.shift_of_arrival(self, worker: Str) -> Shift {
  @berths.get(worker)?.sleeps else @visitors.get(worker) else :night
}

pub fn Night.shifts(self) -> Map<Text, Shift> {
  claim every worker: Text { result.get(worker) == @berths.get(worker)?.sleeps }

  var shifts = Map<Text, Shift>()
  for worker, berth in @berths { shifts[worker] = berth.sleeps }
  shifts
}
