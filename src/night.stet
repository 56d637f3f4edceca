// The list of everyone aboard on one night.
import ./cabins { Shift }

// The station is saved too, so that a past list stays right when its cabin is linked to another.
pub data Berth { sleeps: Shift, cabin: Text, station: Text }

// `berths` is by worker, so nobody has two. `on_duty` names a holder for each duty.
// `kept_for_duty` is those who have no job that night, and are aboard as a duty's last holder.
pub data Night {
  berths: Map<Text, Berth> = Map(),
  on_duty: Map<Text, Text> = Map(),
  kept_for_duty: List<Text> = [],
}

pub fn Night.people(self) -> Set<Text> { Set.of(@berths.keys()) }
