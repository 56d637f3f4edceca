# Beds on the Platform

Everyone who stays on an offshore platform needs a bed, a lifeboat place and a helicopter seat each way.
This HTTP service books work teams against all three, and keeps a list of everyone aboard for every night.

Planners request jobs for their departments, and each job is booked whole or refused with the reason.
When a manager adds urgent work, or loses a cabin or a lifeboat, the service proposes which jobs to
defer. In bad weather, a manager can ground the flights. SPEC.md is the owner's brief, and NOTES.md has
the detailed rules and the limits.

## Running it

Build the server and start it:

```sh
stet build
MANAGER_NAME=manager MANAGER_PASSWORD='a long password' tmp/main
```

It listens on 127.0.0.1:8080 and keeps its data in data/. Set `HOST`, `PORT` or `DATA` to change those.

Then run this in another terminal, with curl and Python 3 installed. It sets up a platform of two beds,
fills them with a painting job, and bumps that job for an urgent leak.

```sh
json() { python3 -c "import json, sys; reply = json.load(sys.stdin); print($1)"; }
day() { python3 -c "import time; print(time.strftime('%F', time.gmtime(time.time() + $1 * 86400)))"; }
token=$(curl -s 127.0.0.1:8080/login --json '{"name":"manager","password":"a long password"}' | json 'reply["token"]')
api() { curl -s -X "$1" "127.0.0.1:8080$2" -H "Authorization: Bearer $token" ${3:+--json "$3"}; echo; }
out=$(day 2) home=$(day 9)

api PUT /stations/east '{"places":20}'
api PUT /cabins/101 '{"beds":2,"station":"east"}'
for w in ann bo cy; do api PUT /workers/$w '{"name":"'$w'","department":"deck"}'; done
for d in $out $home; do api PUT /flights/$d/am '{"time":"08:30","seats":19}'; done
api PUT /duties/medic '{"holders":["ann"]}'

when='"department":"deck","arrive":"'$out'","depart":"'$home'"'
api POST /jobs '{"title":"Painting","priority":"low",'$when',"team":[
  {"worker":"ann","sleeps":"night"},{"worker":"bo","sleeps":"night","essential":false}]}'

leak='"title":"Leak","priority":"urgent",'$when',"team":[{"worker":"cy","sleeps":"night"}]'
bumped=$(api POST /jobs/proposal "{$leak}" | json 'reply["defer"][0]')
api POST /jobs "{$leak,\"defer\":[\"$bumped\"]}"
api GET /nights/$out | json '[(p["worker"], p["kept_for_duty"]) for p in reply["people"]]'
```

The last line prints `[('ann', True), ('cy', False)]`. Cy is aboard for the leak, and Bo stays ashore.
Ann's job is deferred too, but she's kept aboard as the only medic.

### Managers
A manager's account is made the first time that the server starts with its name, so starting with another
name adds another manager. Starting with a planner's name doesn't make them a manager, and starting with
a removed manager's name doesn't add them again. Managers rank equally, and any may remove another. That
ends their tokens and password at once, and keeps what they booked.

### Size and memory
A request's body may be 64 KiB, but `POST /jobs` and `POST /outages` take 32 MB, for a long `defer` list.
So any planner can send `POST /jobs` that much. A request has no memory limit of its own, and only the
process's limit, `STET_MEMORY`, bounds it. A change is stopped after a minute of work, and a proposal
after two.

These figures were measured by hand on four cores, with 1,000 beds full for two years:

| The platform has | A change to all nights | A proposal for two years | Memory |
|-|-|-|-|
| Teams of 100 | 1 to 2 s | 1 s | 450 MB |
| 26,000 two-person jobs | 1 to 2 s | 2 to 3 s, or 4 s with both shifts and 20 duties | 450 MB |
| A whole new crew each day on 50 flights, 50 duties and 1,000 outages | 5 to 15 s | 15 s | 750 MB |
| 98,000 jobs, which one change defers | 4 to 9 s | 4 to 12 s | 1.1 GB |

With teams of 100, a two-week booking, a grounding or a lifting takes under 0.1 s. Two years of fog count
as a change to all nights.

## Routes

Everyone who is logged in can read the plan. A planner changes their own department's workers,
absences and routine jobs. Routes marked * are for managers, who can also act for any department.

| Route | Body, and what it does |
|-|-|
| `GET /healthz` | Replies with 200 while the server is up, and needs no token |
| `POST /login`, `POST /logout` | `name`, `password`. Send the `token` back as a bearer token |
| `POST /password` | `old_password`, `new_password` |
| `GET`*, `POST`* `/planners`, `DELETE`* `/planners/:name` | `name`, `password`, `department` |
| `GET`* `/managers`, `DELETE`* `/managers/:name` | The list is in order of name, ignoring case. Removing yourself gets 409 `own_account` |
| `GET /platform` | The stations and cabins |
| `PUT`*, `DELETE`* `/stations/:name` | `places` |
| `PUT`*, `DELETE`* `/cabins/:name` | `beds`, `station` |
| `GET /duties`, `PUT`*, `DELETE`* `/duties/:name` | `holders`, a list of badges |
| `GET /flights/:date` | The day's flights, with who goes `outbound` and `homebound`, and whether each is `grounded` |
| `PUT`*, `DELETE`* `/flights/:date/:name` | `time`, `seats`. A flight is a round trip, with that many seats each way |
| `GET /workers`, `PUT /workers/:badge` | `name`, `department` |
| `GET`, `POST /workers/:badge/absences`, `DELETE …/:id` | `from`, `until`, and optionally a `replacement` who takes over their jobs for those nights |
| `POST /jobs` | `title`, `department`, `priority`, `arrive`, `depart`, `team`, and optionally `replaces`, the id of a deferred job, and `defer`* |
| `POST`* `/jobs/proposal` | An urgent job. Changes nothing, and replies with the ids to send as `defer` |
| `GET /jobs/:id`, `GET /jobs?status=&department=` | The status is `booked` (the default), `deferred`, `rebooked` or `canceled` |
| `POST /jobs/:id/cancel?from=` | `from` is the day that a team at work goes home, or else today |
| `DELETE /jobs/:id/team/:badge?from=` | Takes the worker off that job from the night `from`, or else tonight, and replies with the job |
| `GET /outages`, `POST`* `/outages`, `DELETE`* `/outages/:id` | `kind` (`cabin` or `station`), `name`, `from`, `until`, and optionally `usable`, the beds or places left (0), and `defer` |
| `POST`* `/outages/proposal` | An outage. Like a job's proposal |
| `GET /groundings`, `POST`* `/groundings` | `from`, `until`: 1 to 14 days. Replies with who is `stranded` and `held_ashore`, and the jobs that are `delayed` and `deferred`. The list has those that aren't over, earliest first |
| `POST`* `/groundings/proposal` | A grounding. Changes nothing, and gives the same reply but for the `id` |
| `DELETE`* `/groundings/:id` | Lifts it |
| `GET /nights/:date` | Everyone aboard, with their cabin, station and jobs, whether they're `kept_for_duty` or `stranded`, and who has each duty |

- A priority is `low`, `normal` (the default), `high` or `urgent`*. Only a manager may cancel an urgent
  job, take a worker off it or name it in `replaces`, whatever its status. A planner of its department
  gets 403 `manager_only`, and any other gets 403 `other_department`. A planner may still report their
  own worker's absence, with or without a replacement, even if that defers urgent work.
- Each member of a `team` has `worker` and `sleeps` (`day` or `night`). They may have `essential`
  (true by default), and an `arrive` and `depart` of their own within the job's.
- A job may be named in `defer` only if it runs on one of the nights of the urgent work or the outage.
  Where outages overlap, the one that leaves least counts.
- A worker who is taken off a job keeps their earlier nights and their other jobs, and no absence is
  recorded. If they're essential on a night that they lose, the job is deferred, and shows them as
  `lost_worker`. One who has no night left to work on it from `from` on gets 409 `not_on_job`.
- Canceling a job, or taking a worker off one, gets 400 if the query has any name but `from`, if `from` is
  empty or repeated, or if there's a body other than `{}`.
- Dates and times are in UTC, and a day begins at midnight. The night of `depart` or `until` isn't included.
- Badges, departments, and the names in paths are up to 32 lower-case letters, digits or hyphens.
  A manager's name may have other characters, which are percent-encoded in a path.
- Jobs, workers and planners come in pages. A page has up to `limit` items, which is from 1 to 200, or 50
  if it's left out. Pass a page's `next` as `cursor` to get the one after. The last page's `next` is null.
- A change that would break a rule saves nothing, even if it reports something that has really happened.
  It gets 409, with a `message` that names the day and an `error`: `no_beds`, `no_lifeboat_places`,
  `no_cabins_for_shifts`, `two_shifts`, `duty_unfilled`, `no_seats_out`, `no_seats_home`, `no_handover` or
  `grounded`. A replacement who can't stand in gets `worker_away` or `already_essential`.

## Bad weather

A grounding stops every flight on its days that hasn't left. Groundings may overlap or adjoin, and the
*clear day* is the first afterwards that none covers. The backlog flies then, and the grounding is
refused like any other change if that leaves no safe plan. It never defers a job to make room.

- Everyone aboard stays until the clear day, on their shift and in their cabin. On a night when they
  have no job they're `stranded`, and a stopped team's reply counts those as `nights_stranded`. They can
  be booked for jobs and fill duties, unless they're reported away.
- Anyone else who's due aboard is held ashore. One who isn't essential just misses those nights.
- A job that needs an essential worker who is held is delayed, if it starts on or after `from`. It then
  starts on the clear day, ends as booked, keeps its status, and shows the date first booked as
  `delayed_from`. If that would take all of an essential worker's nights, it's deferred altogether.
- Such a job that starts earlier is deferred from the first night that it's short. A job that's
  deferred either way shows the `grounding`, and can be rebooked.
- Later changes meet the same weather. They strand anyone whom they'd send home on a grounded day, and
  get 409 `grounded` if someone would have to fly out.
- After a lifting, the flights still to come fly again, unless another grounding covers them. The
  stranded go home when they were due to, or else today. No job or worker regains a night.

## What's proved, and what's only tested

### The brief's three rules
These are proved of the saved lists for tonight and every night to come, whichever route changes them.
src/safety.stet states them.

1. **The number aboard never exceeds the usable beds or lifeboat places.** Nor is any one cabin or
   lifeboat station overfilled.
2. **A job never goes on without an essential worker.** It stops, unless the worker is replaced while
   they're away, or the job is delayed past grounded nights. Its team is then off the lists, except for
   those who are on other jobs, are kept as a duty's last holder, or are stranded by a grounding.
3. **The last holder of an emergency duty never leaves unreplaced.** On any night when someone is aboard,
   every duty has a holder aboard who isn't away.

The proofs trust the store, and a clock that isn't set back. They're about nights, so the hours between
flights are checked as the server runs, as described below. They're also about the saved plan, which won't
show an event that was refused. They don't say that a request is accepted, that what's saved is what was
asked for, or that a reply shows what's saved. Those things are only tested.

### Also proved
These hold for every route too:
- No cabin has people of both shifts, and a running job has its whole team aboard, with none of them away.
- A job that has stopped never resumes, and a past night keeps its people, cabins, stations and duties.
- A grounded night after tonight has exactly the people of the night before.
- An account is removed only after a check that the caller is a manager.

The next are proved of the functions that make each decision. It's only tested that the routes give those
functions the right job, worker and dates.
- When a day is seated, everyone who has to fly does so once, and nobody else does. No flight is over its
  seats, or adds people beyond the platform's capacity.
- An absence stops a job only if the worker is essential on one of its nights. A replacement takes over
  just those nights.
- Taking a worker off a job changes no other job. Neither that nor a grounding changes a night before its
  `from`.
- Urgent work or an outage defers just the jobs that were named, and urgent work only those of a lower
  priority.
- A grounding delays or defers a job only if it needs an essential worker who is held ashore. Working out
  who is held is only tested.

`stet prove --list-claims` lists every claim, including the finer ones that are left out here.

### Checked as the server runs
Each day's seating is checked for a duty that would be unfilled between flights, and that check is proved
to be right and never skipped. Before a change is saved, src/audit.stet also goes over the plan again from
the stored rows. It's what ensures that the saved passenger lists match the nights, that a flight which has
left never changes, and that nobody flies on a grounded day. src/state.stet checks that the caller may
make the change, and that a manager always remains.

### Only tested
- The nightly lists agree with a plain model of the spec, over random bookings, absences and groundings.
  The exact day on which an absence, a cancellation or taking a worker off stops a job is only tested.
- A request isn't refused if some choice of cabins, seats or holders would work. Small cases are compared
  with a search of every way. On large ones, the searches for seats and holders may give up.
- A proposal works when it's accepted, needs every job in it, and starts with the lowest priority. It may
  not have the fewest jobs. With more than eight jobs to choose from, or months of a large platform, it may
  miss a way when seats are short or it matters which holder is kept.
- People keep their cabins and flights unless a move is called for, and the stranded keep their shifts.
  Where a duty calls for passengers to move, they may not be the fewest.
- Each night moves the fewest who are aboard from their cabins. It may miss the fewest only tonight, at a
  station with fewer lifeboat places than beds, if a stay is extended or someone is stranded after their
  cabin has gone to the other shift.
- The tests also cover the replies, accounts, mistyped dates, simultaneous requests, crashes and full disks.
  The scripts in test/ run the built server with 1,000 beds full for two years.

To run all of this, use `stet prove --thorough` and then `stet test --thorough --scripts`. Those leave out
slow/small_teams.stet, which books 26,000 jobs through the built server in about seven minutes. Run it in
an empty folder, with `PROGRAM` set to the build, and `PORT` and `URL` to a free port.
