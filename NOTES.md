# Notes

## Open questions about the spec
- **What does "by sleeping shift" mean?** Taken as: those who share a cabin sleep at the same time,
  and nobody shares a bed. Some platforms pair opposite shifts instead.
- **What if a deferred job's team has the last holder of a duty?** The spec says both that the whole
  team goes and that the last holder stays. The job is deferred, and the holder stays aboard for the
  duty alone, until another holder is booked.
- **May the last holder leave when everyone does?** Taken as yes: an empty platform needs no duties.

## Rules that must always hold
1. Everyone aboard has a usable bed of their own and a usable place in their cabin's lifeboat, so the
   number aboard never exceeds either.
2. Nobody shares a cabin with someone who sleeps on the other shift.
3. Nobody comes or goes without a helicopter seat, and no flight has more people than seats.
4. A job never goes on without an essential worker. It is deferred with its whole team, except those
   who are needed for other jobs or under rule 5.
5. While anyone is aboard, every emergency duty is filled, and its last holder never leaves
   unreplaced.
6. Urgent work defers only jobs of a lower priority, and only those that the manager agreed to.
7. The list of a night that has passed, or of a flight that has left, never changes.
