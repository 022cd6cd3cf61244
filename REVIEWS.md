# Reviews
The three bugs below have been mended, and the owner has answered all fourteen questions. 9 and 10
changed the program, and the rest kept their answers. NOTES.md has the rules as they are today.

## 2027-01-07, at d42bc45
I read all of the code and its claims, and tried the built server over HTTP:
- Odd names, summaries, zones, times and bodies, and paging across a restart.
- Handovers by strangers, to people with no hours or on leave, retried, and followed by a removal.
- Callers at the same moment, repeats with one `idempotency-key`, kills, and who can remove whom.
- Failures, clearings and cancellations of releases that had really begun.
- A chain of 1,000 followers, and `slow/largest.sh`, whose slowest request took 0.44 s.

I saw no overlap, lost data, panic or slow request, and nobody could act on another's release.

Below, api depends on db, and blog stands alone. Ida is the admin, and hours are 09:00 to 17:00 on
weekdays. Day 0 is a Monday ahead, and a release takes an hour, unless it says otherwise.

### Bugs
**1. Late reports of failure use up the room for emergencies, so one developer can shut out an
admin's.** It takes a full calendar, so it's unlikely by accident.
- Input: Ann works at all hours. She books 100 two-minute releases on systems s0 to s99, and reports
  that each succeeded. She books 1,000 on blog, and her next gets 409 `over_quota`, as it should. Then
  she reports the first 100 failed. Ida asks for an emergency on db, and for one on s0, which has failed.
- Right answer: 201 for both. NOTES.md gives "1,000 open releases, with room for 100 more emergencies",
  and no emergency is open. It limits each person to 10 awaiting approval, so that nobody can use up
  that room.
- What it did: both got 409 `over_quota`, "too many releases are open". Once Ida had cleared one of the
  failures, her emergency on db was accepted.

### For the owner to decide
Each of these was seen, and looks deliberate. The worst are first.

1. **Should a developer's handover be able to put off someone else's booking for months?** Ann has db
   on day 0, Cy has blog after it, and Bo has api on day 1. Cy is away for days 1 to 181, and Ida for
   day 0. Ann hands hers to Ida, and it takes Bo's slot. Cy's moves to day 182, and so does Bo's, to keep
   their order, though day 1 is free from 10:00. Handing it back undoes nothing, and nobody is notified.
2. **Should a waiting release go back behind an unrelated one that may never run?** Ann has P and X on
   blog, and F after both, all on day 0. Bo's db on day 1 is waiting on a failure. Ann cancels X, so F
   waits, and hands P to Cy, who is away until day 182. The reply's `moved` has only P. When the failure
   is cleared, Bo's is booked on day 182, while F is still held. No reply showed that it had gone back.
   NOTES.md says both that those behind F go back with it, and that a freed release doesn't wait for
   one that's held by a prerequisite.
3. **Should a release be booked for the very next minute without its owner's knowing?** It counts as
   begun then, and the owner can no longer cancel it or hand it on. That happened to a waiting release
   that was handed to Bo, and to one of his that a clearing freed. His emergency also came forward by
   59 minutes, to the next one, when Ida canceled what it was waiting for.
4. **Should clearing or canceling give up the rollback time?** db failed, with its rollback due to end
   at 20:07. Ida cleared it at 19:46, and api was booked for 19:47. In the same way, an emergency on api
   began a minute after she had canceled db in mid-rollout. When db was then reported failed, its
   rollback overlapped the emergency, which was listed as `at_risk`.
5. **Should one person be able to book the whole year?** Ann's requests for whole days on db were
   accepted until none was left. Bo's hour on api then got 409 `no_opening`.
6. **Should requests that were made during a failure keep their order?** Bo's api at 10:00 is waiting
   on one. Ann asks for two hours on db, and then for one hour. After the clearing her second runs at
   09:00, and her first at 11:00. That's the earliest opening, but NOTES.md says without exception that
   waiting releases keep their order.
7. **Should `GET /calendar` show what's at risk?** Only the reply to a write does. When Cy was removed
   in mid-rollout, that reply listed his release, and the calendar gave no warning.
8. **Should suspects go by the dependencies at the time?** Once api no longer depended on db, db's
   failed release was no longer a suspect for api.

## 2027-01-07, a second review, at 295e462
The code hasn't changed, so all that's above still stands. I read it, and tried what that review didn't:
- Data saved by three older builds (22eb116, f2dda1f and f31abc0). It read the same, and its releases
  could be followed and handed over. Each older build then refused the newer data, and left it alone.
- 1,473 bookings in all 598 time zones, around each change of the clocks. All matched a separate
  calculation from the same zone data.
- Data files cut short, damaged, removed or replaced while in use, and a second server on the same
  folder, also through a link. After a kill, a journal that's cut short opens with what's left, as the
  store treats a torn write, and only the log says so.
- Every size quota at once, with random dependencies, freezes and absences. The slowest write that I
  timed took 0.4 s. Forty callers at a time were all served within 9 s, even with `STET_MEMORY=256M`.
- Writes at the turn of a minute, restarts with used and removed admins' names, the case of names in
  other alphabets, misspelled fields, and README.md's example.
- On the simulated clock: late failures, a clock that's set back, and 400 days with no write.

The names and systems are as above, and web depends on api. The numbers go on from that review's.

### Bugs
**2. A release that's shown as `rolling_out` can still be displaced.** It takes a write that's in
progress as the release's minute begins, so it's rare. But a deploy script that polls for that status
would then run together with the emergency.
- Input: Ann works at all hours, and has api booked for 20:21. Ida has asked for an emergency on db.
  Ann reads `GET /releases/:id` in a loop, and Ida sends her approval 1.5 ms before 20:21.
- Right answer: either Ann never sees `rolling_out`, or her release stays and the emergency waits until
  21:21. Rule 6 of NOTES.md says that nothing moves a release that has begun.
- What it did: Ann read `rolling_out` from 20:21, and then `booked` for 21:21. The emergency got 20:21,
  and `at_risk` was empty. That happened in all three tries. The wrong status lasts as long as the
  write: about 1 ms on an empty calendar, 12 ms with 900 releases, and 0.26 s near the quotas.

**3. Every ordinary restart warns that the admin doesn't work.** It's only a line in the log.
- Input: start it with `ADMIN_NAME=ida`, as README.md does. Stop it, and start it again in the same way.
- Right answer: no warning, as at 22eb116, since Ida still logs in and acts as an admin.
- What it did: it logged "WARNING: no working admin has the admin's name. A member has it or once had
  it, so it isn't added again. To add an admin, give a new name". Whoever takes that advice adds an
  admin who can remove Ida.

### For the owner to decide
Each of these was seen, and looks deliberate. The worst are first.

9. **Should a rollback count as the latest change among the suspects?** Ann's db ran on Monday, and ten
   web releases followed. On Thursday at 11:00 she reported it failed, which began its rollback. At
   11:05 api's suspects were the ten web releases, with no sign that there were more. db, the only
   system that was changing, came eleventh, and so needed a higher `limit`.
10. **Should removing someone say what it canceled?** Bo had an approved emergency on db, which had
    failed, and another emergency in mid-rollout. Removing him canceled the fix, and left the other
    running with no owner. The reply was `{"moved": [], "at_risk": []}`.
11. **Should a late failure warn that its rollback is in a freeze, or outside its owner's hours?** db was
    reported failed at 23:00, during a freeze. Its rollback ran until 23:21, and `at_risk` was empty.
12. **Should the calendar's time be able to go back?** Five minutes into db's rollout, the clock was set
    back by ten. Ann could then cancel it, and api was booked for the same slot. Once the clock was right
    again, db wasn't among the suspects, and a report of its failure got 409.
13. **Should a waiting release be tried again as time passes?** Ann's api waited out more than a year's
    leave. With no writes, it was still waiting a month after her return. Bo's new request for db got
    the next minute, and lost it to hers as soon as Ida recorded an unrelated system.
14. **Should a name be given out twice?** Ann was removed, and another ann was added. The first one's
    release still showed `owner` ann, and the second got 403 for reporting on it. Nothing in a release
    tells the two apart.
