# Beds on the Platform

An HTTP service that books work teams onto an offshore platform against cabins, lifeboat places and
flights. Planners request jobs, and each is booked whole or refused with the reason. When the manager
adds urgent work or loses a cabin or a lifeboat, the service proposes jobs to defer. In bad weather,
the manager grounds the flights. It keeps a list of everyone aboard for every night. NOTES.md has the
rules.

## Running it

    stet build
    MANAGER_NAME=manager MANAGER_PASSWORD='a long password' tmp/main

It listens on 127.0.0.1:8080 (`HOST`, `PORT`), and keeps its data in data/ (`DATA`). The manager's
account is made the first time that its name is seen. Starting with another name adds another manager.
Managers rank equally, and any may remove another. That ends their tokens and password at once, and
keeps what they booked. Starting with a removed manager's name doesn't add them again.

This sets up a platform of two beds, fills it, and then bumps that job for an urgent one:

```sh
json() { python3 -c "import json, sys; print(json.load(sys.stdin)$1)"; }
token=$(curl -s 127.0.0.1:8080/login --json '{"name":"manager","password":"a long password"}' | json '["token"]')
api() { curl -s -X "$1" "127.0.0.1:8080$2" -H "Authorization: Bearer $token" ${3:+--json "$3"}; echo; }
out=$(date -u -d '+2 days' +%F) home=$(date -u -d '+9 days' +%F)

api PUT /stations/east '{"places":20}'
api PUT /cabins/101 '{"beds":2,"station":"east"}'
for w in ann bo cy; do api PUT /workers/$w '{"name":"'$w'","department":"deck"}'; done
for d in $out $home; do api PUT /flights/$d/am '{"time":"08:30","seats":19}'; done
api PUT /duties/medic '{"holders":["ann"]}'

when='"department":"deck","arrive":"'$out'","depart":"'$home'"'
api POST /jobs '{"title":"Painting","priority":"low",'$when',"team":[
  {"worker":"ann","sleeps":"night"},{"worker":"bo","sleeps":"night","essential":false}]}'

leak='"title":"Leak","priority":"urgent",'$when',"team":[{"worker":"cy","sleeps":"night"}]'
bumped=$(api POST /jobs/proposal "{$leak}" | json '["defer"][0]')
api POST /jobs "{$leak,\"defer\":[\"$bumped\"]}"
api GET /nights/$out    # Cy is aboard, and so is Ann, who is kept as the only medic.
```

## Routes

Everyone who is logged in can read the plan. A planner changes their own department's workers,
absences and routine jobs. Routes marked * are for managers, who can also act for any department.

| Route | Body, and what it does |
|-|-|
| `POST /login`, `POST /logout` | `name`, `password`. Send the `token` back as a bearer token |
| `POST /password` | `old_password`, `new_password` |
| `GET`*, `POST`* `/planners`, `DELETE`* `/planners/:name` | `name`, `password`, `department` |
| `GET`* `/managers`, `DELETE`* `/managers/:name` | The list is in order of name, ignoring case. Removing yourself gets 409 `own_account` |
| `GET /platform` | The stations and cabins |
| `PUT`*, `DELETE`* `/stations/:name` | `places` |
| `PUT`*, `DELETE`* `/cabins/:name` | `beds`, `station` |
| `GET /duties`, `PUT`*, `DELETE`* `/duties/:name` | `holders`, a list of badges |
| `GET /flights/:date` | The day's flights, with who goes `outbound` and `homebound`, and whether each is `grounded` |
| `PUT`*, `DELETE`* `/flights/:date/:name` | `time`, `seats`. A flight is a round trip, with that many seats each way |
| `GET /workers`, `PUT /workers/:badge` | `name`, `department` |
| `GET`, `POST /workers/:badge/absences`, `DELETE …/:id` | `from`, `until`, and optionally a `replacement` who takes over their jobs for those nights |
| `POST /jobs` | `title`, `department`, `priority`, `arrive`, `depart`, `team`, and optionally `replaces`, the id of a deferred job, and `defer`* |
| `POST`* `/jobs/proposal` | An urgent job. Changes nothing, and replies with the ids to send as `defer` |
| `GET /jobs/:id`, `GET /jobs?status=&department=` | The status is `booked` (the default), `deferred`, `rebooked` or `canceled` |
| `POST /jobs/:id/cancel?from=` | `from` is the day that a team at work goes home, or else today |
| `DELETE /jobs/:id/team/:badge?from=` | Takes the worker off that job from the night `from`, or else tonight, and replies with the job |
| `GET /outages`, `POST`* `/outages`, `DELETE`* `/outages/:id` | `kind` (`cabin` or `station`), `name`, `from`, `until`, and optionally `usable`, the beds or places left (0), and `defer` |
| `POST`* `/outages/proposal` | An outage. Like a job's proposal |
| `GET /groundings`, `POST`* `/groundings` | `from`, `until`: 1 to 14 days. Replies with who is `stranded` and `held_ashore`, and the jobs that are `delayed` and `deferred`. The list has those that aren't over, earliest first |
| `POST`* `/groundings/proposal` | A grounding. Changes nothing, and gives the same reply but for the `id` |
| `DELETE`* `/groundings/:id` | Lifts it |
| `GET /nights/:date` | Everyone aboard, with their cabin, station and jobs, whether they're `kept_for_duty` or `stranded`, and who has each duty |

- A priority is `low`, `normal` (the default), `high` or `urgent`*. Only a manager may cancel an urgent
  job, take a worker off it or name it in `replaces`, whatever its status. A planner of its department
  gets 403 `manager_only`, and any other gets 403 `other_department`.
- Each member of a `team` has `worker` and `sleeps` (`day` or `night`). They may have `essential`
  (true by default), and an `arrive` and `depart` of their own within the job's.
- A worker who is taken off a job keeps their earlier nights and their other jobs, and no absence is
  recorded. If they're essential on a night that they lose, the job is deferred, and shows them as
  `lost_worker`. One who has no night left to work on it from `from` on gets 409 `not_on_job`.
- Canceling a job, or taking a worker off one, gets 400 if the query has any name but `from`, if `from` is
  empty or repeated, or if there's a body other than `{}`.
- Dates and times are in UTC. The night of `depart` or `until` isn't included.
- Badges, departments, and the names in paths are up to 32 lower-case letters, digits or hyphens.
  A manager's name may have other characters, which are percent-encoded in a path.
- Jobs, workers and planners come in pages. Pass a page's `next` as `cursor`.
- A change that would break a rule saves nothing. It gets 409, with a `message` that names the day
  and an `error`: `no_beds`, `no_lifeboat_places`, `no_cabins_for_shifts`, `two_shifts`,
  `duty_unfilled`, `no_seats_out`, `no_seats_home`, `no_handover` or `grounded`. A replacement who
  can't stand in gets `worker_away` or `already_essential`.

## Bad weather

A grounding stops every flight on its days that hasn't left. Groundings may overlap or adjoin, and the
*clear day* is the first afterwards that none covers. The backlog flies then, and the grounding is
refused like any other change if that leaves no safe plan.

- Everyone aboard stays until the clear day, on their shift and in their cabin. On a night when they
  have no job they're `stranded`, and a stopped team's reply counts those as `nights_stranded`. They can
  be booked for jobs and fill duties, unless they're reported away.
- Anyone else who's due aboard is held ashore. One who isn't essential just misses those nights.
- A job that needs an essential worker who is held is delayed, if it starts on or after `from`. It then
  starts on the clear day, ends as booked, keeps its status, and shows the date first booked as
  `delayed_from`. If that would take all of an essential worker's nights, it's deferred altogether.
- Such a job that starts earlier is deferred from the first night that it's short. A job that's
  deferred either way shows the `grounding`, and can be rebooked.
- Later changes meet the same weather. They strand anyone whom they'd send home on a grounded day, and
  get 409 `grounded` if someone would have to fly out.
- After a lifting, the flights still to come fly again, unless another grounding covers them. The
  stranded go home when they were due to, or else today. No job or worker regains a night.

## What's proved, and what isn't

**Proved of the saved data,** for every route, including any that's added later (src/safety.stet, and
the end of `State.rules`). For tonight and every night to come:
- The number aboard never exceeds the usable beds or lifeboat places. Everyone is in a cabin that
  exists and at its station, and neither has more people than it was built for, or than an outage leaves.
- No cabin has people of both shifts.
- If anyone is aboard, every duty has a holder aboard who isn't away.
- Every running job has its whole team aboard, each on their shift, and none of them is away.
- Unless flights are grounded, anyone aboard with no job is a duty's last holder, isn't away, and is kept
  only while someone is at work. So the rest of a deferred job's team is gone, but for those on other jobs.
- A grounded night after tonight has exactly the people of the night before. Tonight's depends on which
  flights had left, and is only checked, as below.
- A job never goes on without an essential worker, unless they're away and replaced by someone who wasn't
  already essential to it that night. A job may be delayed past grounded nights, but only if each
  essential worker keeps a later night.
- A job that's stopped never resumes.

No change alters who was aboard on a past night, or their cabins, stations or duties. The names and jobs
that are shown beside them are only tested. These proofs stop here:
- They show that a new server starts that way, and that each change keeps it so. They trust the store,
  and take "today" from a clock that isn't set back.
- They're about the saved plan. An event that leaves no safe plan is refused, even if it has really
  happened, and the lists then don't show it.
- They're about nights. The saved passenger lists are only checked, as below.
- They don't say that a request is accepted, that what's saved is what was asked for, or that a reply
  shows what's saved. That's tested.

**Proved of every route:** a request removes an account only after a check that its caller is a manager.

**Proved of the functions that make each decision.** That a route gives them the right job, worker and
dates is only tested.
- Those who have to fly are just those who are aboard and not wanted, or wanted and not aboard. When a
  day is seated, each of them flies once, nobody else does, and no flight is over its seats.
- No flight takes the number aboard above the capacity, which is within the usable beds and lifeboat
  places. A platform that starts the day above it, as when an outage begins, gains nobody while it is.
- A day can always be seated if it has enough seats and room, and every duty has a holder who stays
  aboard all day and isn't away.
- A cabin or a station keeps exactly what that night's worst outage leaves it.
- A night is refused for `two_shifts` only if someone is wanted on both.
- A night's duties are accepted exactly when each has a holder aboard, or nobody is aboard, and a holder
  is named for each. A duty gets a night refused only if no holder is at work, and none who was booked for
  that night is free to stay. On a grounded night, a holder counts if they're aboard and aren't away.
- An absence stops a job only if the worker is essential to it on one of those nights, and it stops by the
  first such night. A replacement takes over the worker's places for just those nights, and nobody else is
  added or changed.
- Taking a worker off a job changes no other job, no absence, and no list of a night before `from`. The
  worker is off it from then on and keeps their earlier nights, and nobody else's place changes. The job
  is deferred just when they're essential on a night that they lose, and stops by the first of those.
- Making room for urgent work or an outage defers just the jobs that were named. A job may be named exactly
  when it runs on one of the nights that are needed and, if the room is for work, has a lower priority.
  It's deferred altogether if it hasn't begun, and otherwise from the first of those nights.
- The exact day on which an absence, a cancellation or taking a worker off stops a job is only tested.
- A job that loses nights to an absence, urgent work or an outage is marked as deferred, for that reason.
- A grounding changes no list of a night before its `from`. It delays or defers a job only if that needs
  an essential worker who is held ashore. A job that starts before the grounding is never delayed, and
  runs until the first such night. A delayed job starts on the clear day, ends as booked and keeps its
  status. Working out who is held is only tested, and so is that a job is delayed, and not deferred,
  whenever it can be.
- A job that loses a worker or is stopped keeps its `rebooked_as`, unless it's deferred for more nights.
  For a grounding, that's proved only of a job that it delays.

**Checked on every call,** with a proof that the check is right and is never skipped: after each flight
of a day's seating, every duty has a holder aboard, or nobody is aboard.

**Checked on every change,** before it's saved: src/audit.stet goes over the plan again from the stored
rows. It's all that covers the code that feeds the seating and saves its answer. It checks that everyone
who comes or goes has a seat, that the duties are filled right now and between the flights to come, that
no flight overfills the platform, and that a flight which has left never changes. It checks that the
flights to come are grounded on just the grounded days, and then carry nobody. src/state.stet checks who
may set up the platform, register a worker, report an absence, request or cancel a job, and take a
worker off one. It checks that only a manager cancels or rebooks urgent work, and that a manager always
remains. A planner who reports their worker's absence can still take them off any job, and so defer even
urgent work.

**Only tested:**
- That nobody is turned away who could have been given a cabin, against a search of every way.
- That a day is refused only if no seating keeps the duties filled, against a search of every seating
  of up to six passengers. With many overlapping duties and small flights, the server's search may give
  up and refuse a day that has a way.
- That bookings, cancellations, absences, taking workers off, bumps, groundings and liftings give the
  lists that a plain model of the spec does.
- That the stranded keep their shifts and cabins.
- That a proposal works when it's accepted, needs every job in it, and starts with the lowest priority.
  It may not be the fewest jobs. That nothing of a lower priority would do, or nothing at all if it's
  refused, is tested against every choice among five jobs. With more than eight, or months of a large
  platform, it may miss a way when seats are short or it matters which holder is kept.
- That a proposal's search, which keeps its own tally of who is wanted on each night, judges a night as the
  scheduler does. The jobs that it proposes are then put through the scheduler itself.
- That a proposal defers nothing just when its request works as it is.
- That a job is stopped if some choice of holders to keep works, against every choice among four.
- That people change cabins only on a night when they couldn't all stay, and that the fewest who are aboard
  then move, against a search of every way. The server's search has no limit, and goes a night at a time. It
  may miss the fewest only tonight, at a station with fewer lifeboat places than beds, if a stay is extended
  or someone is stranded after their cabin has gone to the other shift. Nobody is turned away for that.
- That passengers keep their flights unless a move is called for, and that saving a flight again changes no
  flight or cabin. Where a duty calls for moves, no swap of two people would undo one, but they may not be
  the fewest.
- That a manager of any name can be removed, and stays out after a restart.
- That a date for canceling or taking a worker off is either used or refused, however it's sent.
- The replies, simultaneous requests, crashes and full disks.
- Size, with 1,000 beds full for two years and names of 32 characters. The scripts in test/ save changes to
  all of those nights. These figures were measured by hand, on four cores:

  | The platform has | A change to all nights | A proposal for two years | Memory |
  |-|-|-|-|
  | Teams of 100 | 1 to 2 s | 1 s | 450 MB |
  | 26,000 two-person jobs | 1 to 2 s | 2 to 3 s, or 4 s with both shifts and 20 duties | 450 MB |
  | A whole new crew each day on 50 flights, 50 duties and 1,000 outages | 5 to 15 s | 15 s | 750 MB |
  | 98,000 jobs, which one change defers | 4 to 9 s | 4 to 12 s | 1.1 GB |

  With teams of 100, a two-week booking, a grounding or a lifting takes under 0.1 s, and two years of fog count
  as a change to all nights. A change is stopped after a minute of work, and a proposal after two.

The gate doesn't run slow/small_teams.stet, which books the 26,000 jobs through the built server in about
seven minutes. Run it in an empty folder, with `PROGRAM` set to the build, and `PORT` and `URL` to a free port.
