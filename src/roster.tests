import ./calendar { Span }
import ./duty { Duty }
import ./samples { job_for }

test "someone on two jobs is counted once, and isn't aboard on the night of the day they leave" {
  jobs = [job_for("ann bo", Span { first: 1, end: 3 }), job_for("bo cy", Span { first: 2, end: 4 })]
  expect needed_for_jobs(jobs, 0).is_empty()
  expect needed_for_jobs(jobs, 2).keys() == ["ann", "bo", "cy"]
  expect needed_for_jobs(jobs, 3).keys() == ["bo", "cy"]
}

test "nobody is on both shifts in one night" {
  jobs = [
    job_for("ann", Span { first: 1, end: 3 }),
    job_for("ann", Span { first: 2, end: 4 }, sleeps: :day),
  ]
  expect needed_for_jobs(jobs, 2) fails Trouble { day: 2, cause: :two_shifts("ann") }
  expect needed_for_jobs(jobs, 3).get("ann") == :day
}

test "of the idle, just enough are kept to fill the duties" {
  duties: Duties = Map.of_pairs([
    ("medic", Duty { holders: ["ann", "bo"] }),
    ("coxswain", Duty { holders: ["bo", "cy"] }),
  ])
  idle: List<Text> = ["ann", "cy", "bo", "di"]
  expect with_last_holders(Set<Text>.of(["ed"]), idle, duties) == Set<Text>.of(["ed", "bo"])
  expect with_last_holders(Set(), idle, duties).is_empty()
}
