# Reviews

## 2027-01-09, at 3856d0a
Two bugs, both on the largest platform. None was found in taking a worker off a job. Day 0 is today.

### Bugs
**1. With long names, a full platform refuses bookings, duties, absences and outages with 413.**
- Input: 20 stations of 50 places, 500 cabins of 2 beds spread over them, and 1,000 workers. Every badge,
  cabin name and station name has 32 characters. Days 1, 5, 365 and 730 have six flights of 200 seats.
  Book 20 jobs of 50 for days 1 to 365, and the same teams for days 365 to 730. All sleep at night, and
  only the first of each team is essential. All 40 get 201. Then send any of:
  - `PUT /duties/medic`, with one holder who is aboard throughout;
  - an absence for a helper, from day 5 until day 730;
  - `POST /outages` for one station or one cabin, from day 5 until day 730, with the `defer` that its
    proposal gave.
- Right answer: 200 or 201. Each is within the limits in NOTES.md and leaves a safe plan. README.md says
  that a change to all of those nights takes a second or two, and that a proposal works when it's accepted.
- It did: 413 `too_large`, "a change can write at most 67108864 bytes", and saved nothing. The lost
  lifeboat isn't recorded, and night 10 still lists 1,000 people. The proposals got 200.
- Booking the 20 jobs for days 1 to 730 instead, the 17th gets the same 413, with 200 beds free. With cabin
  and station names of 24 characters, the 20th does. With 20 characters, all are booked.

**2. With small teams, a proposal takes minutes, or times out.**
- Input: 4 stations of 250 places, 500 cabins of 2 beds, and three flights of 200 seats a day (six on day
  730). Keep it full from day 14 to day 730 with teams of two on 14-night jobs, back to back, whose start
  days are spread over the fortnight and whose priorities are random. That's 26,036 jobs, and about half of
  the limit on places. Send `POST /outages/proposal` for one whole station, from day 20 until day 730.
- Right answer: the jobs to defer, in seconds. README.md gives about five for a proposal of 2,600 small jobs.
- It did: 504 `unavailable` after 120 s, on an otherwise idle machine. An outage of a year took 111 s, for
  3,447 jobs, and one of 30 nights took 8 s.
- With teams of five, the proposal until day 730 took 40 s, for 2,684 jobs, while other work shared the
  machine. Accepting it took 0.6 s.

### For the owner to decide
Each was seen. All but the last two follow from README.md or NOTES.md, and could still hurt someone.
1. **A real event can't always be recorded, and the lists are then wrong.** Three are due home on day 1, when
   an outage leaves two beds. Fog on days 1 and 2 gets 409 `no_beds`, so the flight still has them going
   home and night 1 lists nobody. There's no check-in to correct that later. Fog with no flight on its clear
   day is refused too, as are a lifeboat that's lost in fog and the only medic's illness.
2. **Taking off a worker who is essential, as all are by default, sends the whole team home,** with 200.
   This is the open question in NOTES.md. Rebooking the others from that day keeps them aboard.
3. **A planner can undo urgent work by an absence, and then remove the absence.** One who gets 403
   `manager_only` for taking a helper off gets the same result that way. An absence on just the last night
   of another department's urgent job, which hadn't begun, deferred all of it. A planner can also put
   another department's worker on that job as a replacement.
4. **`from` means different things to canceling and to taking a worker off.** Canceling a job of days 1 to 9
   from day 6 cancels nights 1 to 5 too, since it hasn't begun. Taking a worker off keeps them.
5. **A canceled job can become `deferred`.** Cancel one that's under way from day 6, and take an essential
   worker off from day 4. It then shows as work to rebook.
6. **A job is bumped sooner than it need be.** Urgent work from day 2 that's short of a bed only on night 7
   sends a working team home on day 2.
7. **Urgent work may be refused although there's a way.** With 9 or 10 jobs, 14 or 16 beds and few seats, 5
   of 9,446 random proposals got 409 `no_seats_home` where some `defer` list got 201. And bumping a team of
   40 medics, of whom only the 36th by badge has the right shift to stay, gets 409 `no_cabins_for_shifts`.
8. **Any planner can tie up another department's worker.** A low job that has them on the other shift gets
   their own planner's high job refused with `two_shifts`, and that planner can't take them off it.
9. **A misplaced `from` means today.** `?form=…`, `?From=…`, an empty `?from=`, or `from` in a JSON body takes
   the worker off the whole job, with 200. Canceling ignores a body too. Neither can be undone.
10. **The only medic flies out for the duty alone,** if he's taken off his only job before it begins. The
    reply shows him gone from the team, and doesn't say that he's still to travel.

### What was tried
- About 140,000 random changes of jobs, teams, absences, groundings, outages, duties and flights, against a
  model that was written for this review. It had part stays, both shifts, two duties and small flights,
  and searched every way to check each refusal. They ran on a copy whose days last three seconds, so that
  flights left and nights passed. Nothing differed, and nothing got a 500.
- On the program as it's committed: odd dates, badges and queries, a stranger, another department, a repeated
  idempotency key, 16 callers taking both medics off at once, a flight that had just left, a removed
  manager, restarts after a kill, and the sizes above. Full disks and the limits on memory weren't tried.
- Three slips were put in a copy, and `stet prove` still passed: an absence that stops a job from today, a
  cancellation that ignores `from`, and a grounding that forgets `rebooked_as`. The program has none of
  them. README.md no longer reads as if they were ruled out by proof.
