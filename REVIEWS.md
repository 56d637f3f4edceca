# Reviews

## 2027-01-09, at 3856d0a
Two bugs, both on the largest platform. None was found in taking a worker off a job. Day 0 is today.

### Bugs
**1. With long names, a full platform refuses bookings, duties, absences and outages with 413.**
- Input: 20 stations of 50 places, 500 cabins of 2 beds spread over them, and 1,000 workers. Every badge,
  cabin name and station name has 32 characters. Days 1, 5, 365 and 730 have six flights of 200 seats.
  Book 20 jobs of 50 for days 1 to 365, and the same teams for days 365 to 730. All sleep at night, and
  only the first of each team is essential. All 40 get 201. Then send any of:
  - `PUT /duties/medic`, with one holder who is aboard throughout;
  - an absence for a helper, from day 5 until day 730;
  - `POST /outages` for one station or one cabin, from day 5 until day 730, with the `defer` that its
    proposal gave.
- Right answer: 200 or 201. Each is within the limits in NOTES.md and leaves a safe plan. README.md says
  that a change to all of those nights takes a second or two, and that a proposal works when it's accepted.
- It did: 413 `too_large`, "a change can write at most 67108864 bytes", and saved nothing. The lost
  lifeboat isn't recorded, and night 10 still lists 1,000 people. The proposals got 200.
- Booking the 20 jobs for days 1 to 730 instead, the 17th gets the same 413, with 200 beds free. With cabin
  and station names of 24 characters, the 20th does. With 20 characters, all are booked.

**2. With small teams, a proposal takes minutes, or times out.**
- Input: 4 stations of 250 places, 500 cabins of 2 beds, and three flights of 200 seats a day (six on day
  730). Keep it full from day 14 to day 730 with teams of two on 14-night jobs, back to back, whose start
  days are spread over the fortnight and whose priorities are random. That's 26,036 jobs, and about half of
  the limit on places. Send `POST /outages/proposal` for one whole station, from day 20 until day 730.
- Right answer: the jobs to defer, in seconds. README.md gives about five for a proposal of 2,600 small jobs.
- It did: 504 `unavailable` after 120 s, on an otherwise idle machine. An outage of a year took 111 s, for
  3,447 jobs, and one of 30 nights took 8 s.
- With teams of five, the proposal until day 730 took 40 s, for 2,684 jobs, while other work shared the
  machine. Accepting it took 0.6 s.

### For the owner to decide
Each was seen. All but the last two follow from README.md or NOTES.md, and could still hurt someone.
1. **A real event can't always be recorded, and the lists are then wrong.** Three are due home on day 1, when
   an outage leaves two beds. Fog on days 1 and 2 gets 409 `no_beds`, so the flight still has them going
   home and night 1 lists nobody. There's no check-in to correct that later. Fog with no flight on its clear
   day is refused too, as are a lifeboat that's lost in fog and the only medic's illness.
2. **Taking off a worker who is essential, as all are by default, sends the whole team home,** with 200.
   This is the open question in NOTES.md. Rebooking the others from that day keeps them aboard.
3. **A planner can undo urgent work by an absence, and then remove the absence.** One who gets 403
   `manager_only` for taking a helper off gets the same result that way. An absence on just the last night
   of another department's urgent job, which hadn't begun, deferred all of it. A planner can also put
   another department's worker on that job as a replacement.
4. **`from` means different things to canceling and to taking a worker off.** Canceling a job of days 1 to 9
   from day 6 cancels nights 1 to 5 too, since it hasn't begun. Taking a worker off keeps them.
5. **A canceled job can become `deferred`.** Cancel one that's under way from day 6, and take an essential
   worker off from day 4. It then shows as work to rebook.
6. **A job is bumped sooner than it need be.** Urgent work from day 2 that's short of a bed only on night 7
   sends a working team home on day 2.
7. **Urgent work may be refused although there's a way.** With 9 or 10 jobs, 14 or 16 beds and few seats, 5
   of 9,446 random proposals got 409 `no_seats_home` where some `defer` list got 201. And bumping a team of
   40 medics, of whom only the 36th by badge has the right shift to stay, gets 409 `no_cabins_for_shifts`.
8. **Any planner can tie up another department's worker.** A low job that has them on the other shift gets
   their own planner's high job refused with `two_shifts`, and that planner can't take them off it.
9. **A misplaced `from` means today.** `?form=…`, `?From=…`, an empty `?from=`, or `from` in a JSON body takes
   the worker off the whole job, with 200. Canceling ignores a body too. Neither can be undone.
10. **The only medic flies out for the duty alone,** if he's taken off his only job before it begins. The
    reply shows him gone from the team, and doesn't say that he's still to travel.

### What was tried
- About 140,000 random changes of jobs, teams, absences, groundings, outages, duties and flights, against a
  model that was written for this review. It had part stays, both shifts, two duties and small flights,
  and searched every way to check each refusal. They ran on a copy whose days last three seconds, so that
  flights left and nights passed. Nothing differed, and nothing got a 500.
- On the program as it's committed: odd dates, badges and queries, a stranger, another department, a repeated
  idempotency key, 16 callers taking both medics off at once, a flight that had just left, a removed
  manager, restarts after a kill, and the sizes above. Full disks and the limits on memory weren't tried.
- Three slips were put in a copy, and `stet prove` still passed: an absence that stops a job from today, a
  cancellation that ignores `from`, and a grounding that forgets `rebooked_as`. The program has none of
  them. README.md no longer reads as if they were ruled out by proof.

## 2027-01-09, second review, at 0c28083
This one looked where the first didn't: who gets which seat and cabin, accounts, storage and upgrades. It
found three bugs. None breaks a limit on beds, lifeboats or duties. The code hasn't changed since the first
review, so its two bugs are still open. Day 0 is today, and everyone sleeps at night unless it says otherwise.

### Bugs
**1. Saving a flight again, or moving it by minutes, swaps its passengers with a later flight's.**
- Input: a station of 20 places and two cabins of 2 beds. Days 1 and 9 have flights `am` at 08:30 and `pm`
  at 16:00, of 2 seats each. Book Ann and Bo for days 1 to 9, and then Cy and Di. `am` has Ann and Bo. Send
  day 1's `PUT /flights/:date/am` again, with the same `{"time":"08:30","seats":2}`, or with 08:40.
- Right answer: Ann and Bo are still on `am`. NOTES.md lets passengers be moved so that the earliest flight
  is filled first, but it was full already, and no seat, booking or duty changed. A repeated PUT should
  leave things as they are.
- It did: 200, with Cy and Di on `am`, and Ann and Bo on `pm`. Each repeat swaps them again. The same goes
  for those flying home. With two full flights of 19 seats, all 38 were swapped.
- It also happens seconds before takeoff, which is when NOTES.md says to move a flight that's held. Today's
  `am` was put back a little and left, and the rest of the day was grounded. Tonight's list then had Cy and
  Di aboard, and Ann and Bo held ashore. If Ann and Bo flew as first listed, the muster list names the wrong
  people, and the flight can't be changed any more.

**2. Booking one person moves nine of the ten aboard, and changes six people's lifeboat, where one move would do.**
- Input: stations `east` and `west` of 20 places. Cabins `a` (2 beds), `b` (4) and `c` (2) are at `east`, and
  `d` (4) is at `west`. Days 0, 3 and 9 have a flight of 19 seats. Book four jobs for days 0 to 9, in this
  order: two people, of whom one departs on day 3; four day sleepers; two more, of whom one departs on day 3;
  and four more. They fill `a` to `d` in turn. Once they've landed, book one day sleeper for days 3 to 9.
- Right answer: the one who is left in `c` joins the one in `a`, and the newcomer has `c`. NOTES.md says that
  people keep their cabin unless moving someone is the only way to fit both shifts, and the other eight
  needn't move for that.
- It did: 201, with no word of any move. On night 3 it makes that move, and also sends all four from `d` to
  `b`, two from `b` to `c`, and two from `b` to `d`.
- On 150 random platforms of three to eight cabins, 27 of the 166 nights with a move had more than were needed.

**3. Someone who is aboard loses their cabin, so that someone who hasn't arrived can keep theirs.**
- Input: a station of 20 places, and cabins `a` and `b` of 2 beds. Today has a flight of 1 seat and a later
  one of 19, and day 9 has one of 19. Ann is the only medic. Book Bo, Cy (not essential) and Ann for days 0
  to 9, and take Cy off. Bo has `a`, and Ann has `b`. Once Ann has landed on the first flight, and while Bo
  is still ashore, book Di, a day sleeper, for days 0 to 9.
- Right answer: Ann keeps `b`, Bo joins her, and Di has `a`. NOTES.md says that people keep their cabin for a
  whole stay, and that it may change until they arrive.
- It did: 201. Ann is moved to `a` for the rest of her stay, and Di has `b`.

### For the owner to decide
Each was seen.
1. **A move in mid-stay is planned although nobody has arrived, and other cabins would avoid it.** With two
   cabins of 2 beds, book Ann for days 1 to 9, Bo for 1 to 3, Cy for 1 to 9, and two day sleepers for 3 to 9.
   Cy moves on night 3, though he could have shared with Ann from the start. README.md's test goes night
   by night, but NOTES.md reads as if this couldn't happen.
2. **A helper on the other shift can't step up.** Naming one as an essential worker's replacement gets 409
   `two_shifts`, though NOTES.md says that anyone else in the team may. One on the same shift can, and is
   then in `team` twice on those nights. Sending that team back to `POST /jobs` gets 400 `bad_team`.
3. **One planner can stop another department from reporting an illness.** 500 one-night jobs for the same 200
   people used up the 100,000 places in six seconds. Another planner's booking then got 409, and so did a
   helper's absence in the middle of a stay. The manager could still report it.
4. **One planner can fill the memory for good.** With `STET_MEMORY=256M`, booking and canceling a team of 200
   got 507 after 10,204 rounds, in 38 s. No route removes a canceled job. Reads, a restart, an absence, a
   grounding and a small urgent job still worked.
5. **A planner can't be made a manager under the same name.** Starting with their name as `MANAGER_NAME` adds
   no manager, with only a warning in the log. After that, removing the planner and starting again doesn't either.
6. **A medic who is kept for the duty can't be replaced in their absence report.** It gets 409 `duty_unfilled`
   though the `replacement` holds the duty, and the message doesn't say to book that holder a job first.

### What was tried, and found sound
All of it was on the program as it's committed, with the real clock. So flights left, but no night passed.
- Accounts: odd names and passwords, a change of password, logging out, a removed planner, and one
  idempotency key from two callers. Also odd times, dates and cursors, paging through 5,159 jobs, and
  README.md's example.
- Storage: data from the builds at e90e0df and 2dccaed, each data file cut short, damaged or missing, a
  linked folder, two servers on one folder, a limit on file size, and kills during a large outage. Each time
  it had every saved change, or refused to start.
- Sending a cabin, station or duty again, on 120 random platforms. No passenger was moved, and 3 repeats of a
  cabin changed which cabins some people get on later nights, without adding a move.
- Two years of fortnightly rotas on both shifts with 19-seat flights, at 200 and 1,000 beds. Also 999
  outages, 50 duties of 200 holders, and eight proposals at once beside reads and writes. No change took
  over 3 s. The slowest proposal took 13 s, for a year without a station, like the first review's bug 2.
