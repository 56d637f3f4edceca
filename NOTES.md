# Notes

## Rules that must always hold
1. Everyone aboard has a usable bed of their own and a usable place in their cabin's lifeboat, so the
   number aboard never exceeds either.
2. Nobody shares a cabin with someone who sleeps on the other shift.
3. Nobody comes or goes without a helicopter seat, and no flight has more people than seats.
4. A job never goes on without an essential worker. It is deferred with its whole team, except those
   who are needed for other jobs or under rule 5, or are stranded. A grounding may delay it instead.
5. While anyone is aboard, by night or between flights, every emergency duty is filled, and its last
   holder never leaves unreplaced. No change is saved that leaves one unfilled, without exception.
6. Urgent work defers only jobs of a lower priority, and only those that a manager agreed to.
7. The list of a night that has passed, or of a flight that has left, never changes.
8. Only a manager cancels or rebooks urgent work, by any route.
9. Only a manager removes a manager, and at least one always remains.
10. Nobody flies while flights are grounded, so each grounded night lists exactly those who were aboard
    when they stopped. Rules 1, 2 and 5 cover the stranded, and one who is away fills no duty.
11. A grounding, or taking a worker off a job, changes no night before its `from`. Taking a worker off
    one job changes no other job.
12. Saving a flight with the same seats, in the same place in the day's order, changes nobody's flight or
    cabin.
13. A date that was sent for canceling a job, or for taking a worker off one, is never silently replaced
    by today.
14. A change that's within the limits below, and leaves a safe plan, is saved whole, however large it is.

## Other rules

### Bookings
- A job that fits is booked at once, first come, first served. Only urgent work or an outage bumps.
- A planner may book any department's workers, and name anyone as their own worker's replacement in
  any job.
- A team is requested with at least one essential worker. Someone may be on several jobs at once, on
  one shift.
- A job that needs more nights is extended by requesting another. Someone whose jobs follow on without a
  gap stays aboard, and takes no seats between them.
- A refusal says what's missing. An event that was refused, such as the only medic's illness or a lost
  lifeboat, can be recorded once that's been added, such as a replacement or a flight.
- The searches for seats, for holders to keep and for jobs to defer each have a limit, since other
  changes wait for them. They may give up, and refuse a plan that could work.

### Jobs that lose nights
- A job that hasn't begun is deferred or canceled altogether, unless rule 11 leaves it its earlier nights.
  One that has begun, as from its arrival day, runs until the first night on which it lacks any of its
  essential workers. If it's bumped, it runs until the first night of the urgent work or the outage, even
  if room is short only later.
- A deferred job isn't booked again by itself, even if its cause is removed. Its planner replaces it,
  or a manager if it's urgent.
- A rebooked job stays rebooked, unless it's canceled or loses more nights. A job that was canceled or
  rebooked from a later day is deferred afresh if it loses earlier nights.
- Someone who is taken off a job has their stay cut even if they're essential, so a deferred job's team may
  be empty. The nights after a job is stopped aren't left to work, so nobody can be taken off just those.
- A worker who isn't essential just misses the nights that they're away. Removing an absence lets the
  worker be booked again, but doesn't put them back on any job.
- Someone else in the team can step up for an essential worker only if they're on the same shift, and
  aren't essential on those nights already. They're then in `team` twice, once for each part.
- An outage may defer a job of any priority. A job whose team would only be stranded on the nights that
  are needed can't be bumped, and has to be canceled.
- A proposal goes by lowest priority, then jobs that haven't begun, then the latest request. Where
  that order misses a way, as when seats are short, it's the fewest jobs of the lowest priorities.
  A manager may send any other jobs that may be deferred and make enough room.

### Duties
- A duty needs one holder. One person may fill several, on either shift. An empty platform needs none,
  so the last holder may leave when everyone does.
- A duty can't be added or changed unless someone who is aboard at that moment holds it, or nobody is.
- A job is deferred even if its team has a duty's last holder, who stays aboard for the duty alone. They
  have no job to hand over, so they're relieved by booking a job for another holder.
- Of several idle holders of a duty, the one whose badge sorts last is kept. After a lifting, one who was
  to be kept anyway is kept ahead of one who was due home. If that leaves too few beds or seats, up to 32
  choices are tried.

### Cabins
- Beds and lifeboat places count by the night. On the day that some are lost, those who are aboard may
  outnumber them until that day's flights take them home, but nobody is added.
- Cabins are planned a night at a time. People keep theirs from one night to the next, unless it goes out
  of use, they change shift, or that night's two shifts can't otherwise fit. So someone may be moved whom
  other cabins from the start would have spared. Until they arrive, their cabin may change.
- On a night when someone has to move, as few as will do are moved of those who are aboard, and the cabins
  of those who haven't arrived give way first. Tonight, anyone who has landed is aboard. On a later night
  it's everyone who is to sleep aboard the night before. So one who has landed may be moved in place of two
  who will have landed by then, but in a tie someone who is yet to land is the one to move.
- When today is grounded, the stranded keep their cabins ahead of those who landed today, even if that
  moves more people.

### Flights
- Passengers keep their flight unless a move is called for by seats, by filling the day's earliest flight
  first, by room aboard or by a duty. A seat that's freed or lost moves just one of them, and the last to
  be listed on a flight loses theirs first. Flights at the same time count in order of name.
- A duty's relief is booked on the first flight out. If a duty would be unfilled between flights, passengers
  are moved or held back, even if a flight goes empty.
- A flight can be removed or shrunk only if its passengers fit on that day's other flights.
- There's no check-in. A flight counts as flown, with its listed passengers, once its time passes, so
  one that's held by weather has to be grounded or moved before then.

### Bad weather
- A grounding's `stranded` has everyone with no job on a night from its `from` to the clear day, even
  if another grounding had stranded them. Its `held_ashore` has those who were still due on one.
- In deciding whether a delay would take all of a worker's essential nights, only the nights that the job
  was still to run count.
- An absence that would need a flight out on a grounded day gets 409 `grounded`, even if the worker isn't
  essential. Reporting it until the clear day works.
- The stranded keep the shift of the night before, or the one that they flew out for that day. If that
  wasn't saved, as for someone taken off their job before groundings were added, they sleep at night.
- A stranded holder who is away on the nights both before and after a day fills no duty between that
  day's flights either.

### Names and limits
- A worker's new name shows from tonight. Past lists keep the old one, even if it was a mistake.
- There's no password reset: the account is removed, and another is added. A manager's needs a new name.
- Limits: 730 days ahead, 1,000 beds, 16 to a cabin, 20 stations of 1,000 places, 50 duties of 200
  holders, 50 flights a day of 200 seats, 200 in a team, 100,000 workers with 1,000 absences each,
  and 1,000 outages to come. Planners can take the jobs that aren't over up to 100,000 places, for
  3,000,000 nights, and only a manager past that. An absence that splits a place adds to them.
  A grounding has to end within those 730 days too. A `defer` list may have 900,000 jobs, which is more
  than one for every bed on every night.
- Departments have no quotas. One planner can use up those limits for the others, or fill the server's
  memory with absences and canceled jobs, which are kept.
