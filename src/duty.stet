// Emergency duties, such as medic or lifeboat coxswain.

// Any of the `holders` can fill the duty. The first of them who is aboard is named for it.
pub data Duty { holders: List<Text> }

pub fn Duty.is_filled_by(self, people: Set<Text>) -> Bool {
  claim result == any holder in @holders { people.has(holder) }

  @holders.any(holder => people.has(holder))
}

// Whether the worker holds this duty, and none of the other people do.
pub fn Duty.rests_on(self, worker: Str, people: Set<Text>) -> Bool {
  claim result
    == (@holders.has(worker)
      and every holder in @holders { holder == worker or not people.has(holder) })

  @holders.has(worker) and @holders.all(holder => holder == worker or not people.has(holder))
}

// By name.
pub type Duties = Map<Text, Duty>
