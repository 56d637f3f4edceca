// Why a plan can't be carried out.
import error
import ./calendar { Day, date_of }
import ./refusal

pub data Trouble { day: Day, cause: Cause }

pub type Cause =
  | two_shifts(worker: Text)
  | no_beds(people: Int, beds: Int)
  | no_lifeboat_places(people: Int, places: Int)
  | no_cabins_for_shifts
  | duty_unfilled(duty: Text)
  | no_seats_out(passengers: List<Text>, seats: Int)
  | no_seats_home(passengers: List<Text>, seats: Int)
  | no_handover
  | grounded(worker: Text)

pub fn Trouble.error(self) -> error.Error {
  date = date_of(@day)
  match @cause {
    :two_shifts(worker) => conflict("two_shifts", "{worker} would be on both shifts on {date}")
    :no_beds(people, beds) =>
      conflict("no_beds", "{people} would be aboard on {date}, with usable beds for {beds}")
    :no_lifeboat_places(people, places) => conflict(
      "no_lifeboat_places",
      "{people} would be aboard on {date}, with lifeboat places at the cabins' stations for {places}",
    )
    :no_cabins_for_shifts => conflict(
      "no_cabins_for_shifts",
      "day and night sleepers would have to share a cabin on {date}",
    )
    :duty_unfilled(duty) =>
      conflict("duty_unfilled", "nobody aboard would hold the duty {duty} on {date}")
    :no_seats_out(passengers, seats) =>
      conflict("no_seats_out", "{passengers.size} would fly out on {date}, with seats for {seats}")
    :no_seats_home(passengers, seats) => conflict(
      "no_seats_home",
      "{passengers.size} would fly home on {date}, with seats for {seats}",
    )
    :no_handover => conflict(
      "no_handover",
      "the flights on {date} are too small to keep every duty filled between them",
    )
    :grounded(worker) =>
      conflict("grounded", "{worker} would fly out on {date}, when flights are grounded")
  }
}

fn conflict(code: error.Sentence, explanation: Str) -> error.Error {
  refusal.explain(error.conflict("the plan wouldn't work", code: code), explanation)
}
