# Notes

## Rules that must always hold
1. Two systems are never booked to change together if either depends on the other, however
   indirectly. Nor are two releases of one system. Observation and rollback time count.
2. My routine release is booked only where its rollout, observation and a full rollback all fit in
   my hours, and outside every freeze.
3. I get the earliest opening that there is, and my routine request moves nobody else.
4. Nothing related to a failed release begins until the failure is cleared, apart from an approved
   emergency on a system that has itself failed, and that waits for every related rollback.
5. Displaced releases keep their relative order, and none is lost.
6. An emergency displaces nothing until an admin approves it, and nothing moves a release that has
   begun. Once any reply has shown one as begun, even as a suspect, every write treats it as begun. This
   assumes that the clock isn't set back past a release's start.
7. Only I or an admin can cancel or report on my release. Only an admin clears a failure or undoes
   that, or changes systems, freezes, hours and people.
8. A release stays the request that was made, apart from dropped prerequisites and handovers. Its
   history has each action that was taken on it, under the name of whoever took it.
9. My routine booking moves only if its time is taken or no longer allowed, or to stay behind a
   prerequisite or a related booking of my own.
10. My release is never booked to begin before each of its prerequisites has ended, nor at all while
    one has no time, has failed or was canceled. Only I or an admin can drop one.
11. Only I or an admin can hand my release over, and its history says who did, and to whom. A handover
    changes who owns a release, and nothing else that was asked for.
12. No related rollout or rollback is left out of the suspects in favor of an earlier change.
13. Neither routine work nor failures can use up the room for 100 emergencies.

## Other rules
Booking
- A release books its rollout, observation and rollback as one slot. It's taken to begin at its booked
  time, and nobody starts it.
- As a minute begins, a read of releases waits up to 2 seconds for the writes that are in progress. If
  they take longer, or the disk can't say what became of one, reads stay at the earlier minute until
  that's settled. So a release may read as `booked` after its start.
- Slots are whole minutes, from the next minute up to 366 days ahead. A freeze or an absence covers
  each minute that it touches, and `not_before` is rounded up.
- Two systems that only share a dependency aren't related. Dependencies may form cycles.
- A freeze covers every system.
- One person may own two unrelated releases at the same time.
- A routine request with no opening is refused, as it is from someone who has no hours. One that a
  failure blocks is accepted, and waits behind the releases that had bookings.
- Shifts are on the person's own clocks, and those that touch count as one. A shift whose `until`
  isn't after its `from` ends on the next day.
- New hours replace the zone and the shifts. Leaving out `away` keeps the person's absences, and the
  reply shows them. A list that's sent replaces them, so `[]` erases them. A null gets 400.

Emergencies
- An emergency ignores freezes and staff hours, so its approver has to know that its owner is on hand.
  It still waits for a related release that has begun, and for related emergencies that were approved
  before it.
- An admin may approve her own emergency.

Prerequisites
- A routine request may name up to 10 releases in `after`, whoever owns them and whether or not they're
  related. An unknown or repeated id, an eleventh, a null, or any on an emergency gets 400. Failing
  that, one that stands failed, cleared or canceled gets 409 `wrong_stage`.
- A follower gets the earliest opening at or after the `end` of every prerequisite. Nobody has to report
  on them, and their own prerequisites don't count.
- Whatever moves a prerequisite displaces each follower that would now begin before it ends, and their
  followers in turn. One that still fits stays.
- A follower waits, and its time is freed, while a prerequisite is waiting, awaiting approval, failed,
  cleared or canceled. `waiting_for` lists those, in the order of `after`. The write that frees it
  books it, as it would any waiting release.
- A request that has to wait for a prerequisite is accepted, as one that a failure blocks is. It's still
  refused if it has no opening after those of its prerequisites that have times.
- A waiting follower stays behind its prerequisites in line. Its place goes back to the end of one
  that's booked, even an emergency, and doesn't come forward again if that moves up or is dropped.
- A follower that's under way is `at_risk` while a prerequisite stands failed, cleared or canceled.
- Dropping a prerequisite gets 403 unless it's by the follower's owner or an admin, then 404 if it isn't
  in `after`, and then 409 if the follower has begun or been canceled. A booked follower stays, and a
  waiting one is tried again from its place in line. Nothing adds a prerequisite later.

Handovers
- A handover gets 404 for an unknown release, then 403 unless it's by the owner or an admin, whatever
  its body is. A bad body, or a name that's unknown or the owner's, then gets 400. Last, an emergency,
  or a release that has begun or been canceled, gets 409 `wrong_stage`. A name's case doesn't matter.
- The new owner needn't accept. Whoever asked for the release keeps no rights to it, unless she's an
  admin. A release can be handed on any number of times.
- From the handover on, the new owner's hours are the ones that count. A booking that fits them stays,
  and one that doesn't is displaced from its place in line, which can move other people's. If it has no
  opening, as with someone who has no hours, the handover is still made, and it and its followers wait.
- A waiting release is tried again from its place in line, in the new owner's hours.
- It takes along, and stays behind, the new owner's related releases, even in the move that the handover
  causes. It's no longer tied to the old owner's, except by `after`.

Displacement
- An emergency, a freeze, a failure, new hours, a new dependency and a handover all displace in the same
  way.
- A routine booking that moves takes along its owner's related routine releases that are behind it.
  Someone else's booking behind it is displaced only if the two would overlap, or it's a follower.
  Otherwise it stays, even on the same system, and runs first.
- Of the bookings that one change moves, none starts before one that was ahead of it, whoever owns
  them and whether or not they're related. A later change may move just one of them past another that
  it doesn't take along.
- Routine releases that end up at the same minute stay in the order that they had, whichever of them
  moved. A new request goes behind those that are at its minute already.
- A routine booking never moves earlier, even if what displaced it goes away, since its owner wouldn't
  know. To get an earlier slot, cancel and ask again. An emergency does move up when it can.
- A displaced release that's blocked or has no opening waits, and keeps its place in line. It's tried
  again at each write whose reply has `moved`. It holds up only its followers, and when it gets a
  time, it displaces only the bookings behind it that overlap that time.
- A waiting release stays behind its owner's related bookings that are ahead of it, and so goes back
  when they do. No other booking that moves in a later change takes it along, except a prerequisite.
- Waiting releases that once had bookings keep their order, whoever owns them and whether or not they're
  related. So when one goes back, even with its owner's booking or a prerequisite, or gets a later time,
  those behind it go back too. A failure blocks and frees the routine releases of one system together.
- So a waiting release goes back when a held follower that's ahead of it does, and no reply shows that.
  Once it's freed it stays back, and is booked from that later place. It doesn't wait any longer for one
  that's still blocked, or held by a prerequisite.
- A request that has never had a booking takes the first gap that fits it once it's freed. It may run
  before releases that had bookings, and before an earlier request.
- New facts may cut into a release that has begun. A freeze, a change of hours or a failure is saved
  anyway, and the reply lists the release as `at_risk`. An emergency on a failed system is at risk
  just while a related failure's rollback time overlaps what's left of it. A dependency that would
  relate two releases that are both under way is refused until one ends.

Outcomes
- Reporting success gives back the unused rollback time. A release that nobody reports on frees its
  neighbors when its slot ends.
- A release can be reported failed at any time after it has begun, even after it has succeeded or been
  canceled. While that failure is uncleared, another report gets 409.
- A failed release's neighbors are all the systems that it depends on or that depend on it, however
  indirectly. Routine releases of the failed system itself are blocked too.
- An admin may report a cleared release failed again, and an owner who isn't one gets 403. It's a fresh
  failure, with its rollback time from that moment, and the history keeps every report and clearing.
- Clearing a failure frees its neighbors at once, even if its rollback time hasn't passed. Once a
  system has no failure of its own, a neighbor's failure blocks its emergencies again.
- Only an admin can cancel a release that has begun. It stays among the suspects.
- Suspects are ordered by their latest change as of `at`: the start, or the latest report of failure by
  then, even if it has since been cleared. At the same minute a rollback comes first, and other ties go
  by the system's name and then newest request first. Each is listed once, and its `start` stays.
- Suspects go by today's dependencies, so a release stops being one when the dependency that related it
  is removed.

People and sizes
- Nobody signs up. An admin can remove, or reset the password of, only a developer. But one who is
  added through the settings can do so to any admin, except one who is added that way after her.
- A start with an `ADMIN_NAME` that's a developer's or a removed person's logs a warning, and one with a
  current admin's doesn't. None of those adds anyone, or changes a rank or a password. Someone who was
  removed by a build that didn't yet save removed names is remembered only if her name was ever in
  `ADMIN_NAME`.
- A removal cancels the person's releases that haven't begun, even an approved emergency. Its reply lists
  them in `canceled`, as they now stand, with the oldest request first. Any of theirs that's under way,
  routine or not, is `at_risk` in that reply and later ones, even if the name is given to someone new.
- A system's name is up to 64 lower-case letters, digits, hyphens and underscores.
- Rollout and rollback take 1 minute to a week each, and observation 0 minutes to a week. A summary
  or a reason has up to 200 characters.
- The quotas are 1,000 systems, 100 dependencies each and 10,000 in all, 500 freezes ahead, 14 shifts
  and 100 absences a person, and 1,000 open releases, with room for 100 more emergencies.
- Uncleared failures count as open against a routine request, and not against an emergency, which is
  refused for the calendar's size only when 1,100 other releases are open. No quota refuses a report of
  failure.
- Each person, admins too, may have 10 emergencies awaiting approval, and one more gets 409
  `over_quota`. Approving or canceling one makes room. Someone who already has more keeps them. Nobody
  has a quota of routine releases.
