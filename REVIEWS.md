# Reviews

## 2027-01-07, at d42bc45
I read all of the code and its claims, and tried the built server over HTTP:
- Odd names, summaries, zones, times and bodies, and paging across a restart.
- Handovers by strangers, to people with no hours or on leave, retried, and followed by a removal.
- Callers at the same moment, repeats with one `idempotency-key`, kills, and who can remove whom.
- Failures, clearings and cancellations of releases that had really begun.
- A chain of 1,000 followers, and `slow/largest.sh`, whose slowest request took 0.44 s.

I saw no overlap, lost data, panic or slow request, and nobody could act on another's release.

Below, api depends on db, and blog stands alone. Ida is the admin, and hours are 09:00 to 17:00 on
weekdays. Day 0 is a Monday ahead, and a release takes an hour, unless it says otherwise.

### Bugs
**1. Late reports of failure use up the room for emergencies, so one developer can shut out an
admin's.** It takes a full calendar, so it's unlikely by accident.
- Input: Ann works at all hours. She books 100 two-minute releases on systems s0 to s99, and reports
  that each succeeded. She books 1,000 on blog, and her next gets 409 `over_quota`, as it should. Then
  she reports the first 100 failed. Ida asks for an emergency on db, and for one on s0, which has failed.
- Right answer: 201 for both. NOTES.md gives "1,000 open releases, with room for 100 more emergencies",
  and no emergency is open. It limits each person to 10 awaiting approval, so that nobody can use up
  that room.
- What it did: both got 409 `over_quota`, "too many releases are open". Once Ida had cleared one of the
  failures, her emergency on db was accepted.

### For the owner to decide
Each of these was seen, and looks deliberate. The worst are first.

1. **Should a developer's handover be able to put off someone else's booking for months?** Ann has db
   on day 0, Cy has blog after it, and Bo has api on day 1. Cy is away for days 1 to 181, and Ida for
   day 0. Ann hands hers to Ida, and it takes Bo's slot. Cy's moves to day 182, and so does Bo's, to keep
   their order, though day 1 is free from 10:00. Handing it back undoes nothing, and nobody is notified.
2. **Should a waiting release go back behind an unrelated one that may never run?** Ann has P and X on
   blog, and F after both, all on day 0. Bo's db on day 1 is waiting on a failure. Ann cancels X, so F
   waits, and hands P to Cy, who is away until day 182. The reply's `moved` has only P. When the failure
   is cleared, Bo's is booked on day 182, while F is still held. No reply showed that it had gone back.
   NOTES.md says both that those behind F go back with it, and that a freed release doesn't wait for
   one that's held by a prerequisite.
3. **Should a release be booked for the very next minute without its owner's knowing?** It counts as
   begun then, and the owner can no longer cancel it or hand it on. That happened to a waiting release
   that was handed to Bo, and to one of his that a clearing freed. His emergency also came forward by
   59 minutes, to the next one, when Ida canceled what it was waiting for.
4. **Should clearing or canceling give up the rollback time?** db failed, with its rollback due to end
   at 20:07. Ida cleared it at 19:46, and api was booked for 19:47. In the same way, an emergency on api
   began a minute after she had canceled db in mid-rollout. When db was then reported failed, its
   rollback overlapped the emergency, which was listed as `at_risk`.
5. **Should one person be able to book the whole year?** Ann's requests for whole days on db were
   accepted until none was left. Bo's hour on api then got 409 `no_opening`.
6. **Should requests that were made during a failure keep their order?** Bo's api at 10:00 is waiting
   on one. Ann asks for two hours on db, and then for one hour. After the clearing her second runs at
   09:00, and her first at 11:00. That's the earliest opening, but NOTES.md says without exception that
   waiting releases keep their order.
7. **Should `GET /calendar` show what's at risk?** Only the reply to a write does. When Cy was removed
   in mid-rollout, that reply listed his release, and the calendar gave no warning.
8. **Should suspects go by the dependencies at the time?** Once api no longer depended on db, db's
   failed release was no longer a suspect for api.
