# Notes

## Rules that must always hold
1. Two systems are never booked to change together if either depends on the other, however
   indirectly. Nor are two releases of one system. Observation and rollback time count.
2. My routine release is booked only where its rollout, observation and a full rollback all fit in
   my hours, and outside every freeze.
3. I get the earliest opening that there is, and my routine request moves nobody else.
4. Nothing related to a failed release begins until the failure is cleared, apart from an approved
   emergency on a system that has itself failed, and that waits for every related rollback.
5. Displaced releases keep their relative order, and none is lost.
6. An emergency displaces nothing until an admin approves it, and nothing moves a release that has
   begun. Once any reply has shown one as begun, even as a suspect, every write treats it as begun. This
   assumes that the clock isn't set back past a release's start.
7. Only I or an admin can cancel or report on my release. Only an admin clears a failure or undoes
   that, or changes systems, freezes, hours and people.
8. A release stays the request that was made, apart from dropped prerequisites and handovers. Its
   history has each action that was taken on it, under the name of whoever took it.
9. My routine booking moves only if its time is taken or no longer allowed, or to stay behind a
   prerequisite or a related booking of my own.
10. My release is never booked to begin before each of its prerequisites has ended, nor at all while
    one has no time, has failed or was canceled. Only I or an admin can drop one.
11. Only I or an admin can hand my release over, and its history says who did, and to whom. A handover
    changes who owns a release, and nothing else that was asked for.
12. No related rollout or rollback is left out of the suspects in favor of an earlier change.
13. Neither routine work nor failures can use up the room for 100 emergencies.

## Other rules
These use the words that README.md explains.

Times, systems and hours
- Slots are whole minutes, from the next minute up to 366 days ahead. A freeze or an absence covers
  each minute that it touches, and `not_before` is rounded up.
- A freeze covers every system.
- Dependencies may form cycles.
- Shifts are on the person's own clocks, and those that touch count as one. A shift whose `until`
  isn't after its `from` ends on the next day.
- New hours replace the zone and the shifts, and the reply shows the absences too. An `away` that's
  sent replaces those, so `[]` erases them. A null gets 400.
- As a minute begins, a read of releases waits up to 2 seconds for the writes that are in progress. If
  they take longer, or the disk can't say what became of one, reads stay at the earlier minute until
  that's settled. So a release may read as `booked` after its start.

Requests
- A routine request with no opening gets 409 `no_opening`, as it does from someone who has no hours. One
  that a failure blocks or a prerequisite holds is accepted and waits, unless it would have no opening
  anyway, after those of its prerequisites that have times.
- One person may own two unrelated releases at the same time.
- An emergency ignores freezes and staff hours, so its approver has to know that its owner is on hand.
  It still waits for a related release that has begun, and for related emergencies that were approved
  before it.
- An admin may approve her own emergency.

Prerequisites
- A prerequisite may be anyone's, on any system. An unknown or repeated id in `after`, an eleventh, a
  null, or any on an emergency gets 400. Failing that, one that stands failed, cleared or canceled gets
  409 `wrong_stage`.
- A follower gets the earliest opening at or after the `end` of every prerequisite. Nobody has to report
  on them, and their own prerequisites don't count.
- A prerequisite holds its follower while it's waiting, awaiting approval, failed, cleared or canceled.
  `waiting_for` is in the order of `after`.
- Dropping a prerequisite gets 403 unless it's by the follower's owner or an admin, then 404 if it isn't
  in `after`, and then 409 if the follower has begun or been canceled. Nothing adds a prerequisite later.

Handovers
- A handover gets 404 for an unknown release, then 403 unless it's by the owner or an admin, whatever
  its body is. A bad body, or a name that's unknown or the owner's, then gets 400. Last, an emergency,
  or a release that has begun or been canceled, gets 409 `wrong_stage`. A name's case doesn't matter.
- The new owner needn't accept, or even have an opening for it. Whoever asked for the release keeps no
  rights to it, unless she's an admin. A release can be handed on any number of times.
- Every rule about an owner's hours or other releases goes by the new owner, even in the move that the
  handover causes.

Displacement
- An emergency, a freeze, a failure, new hours, a new dependency and a handover all displace in the same
  way. A displaced release gets the earliest time from its place in line that keeps it in order.
- A booking that moves displaces each follower that would now begin before it ends, and theirs in turn.
  A routine one also takes along its owner's related routine releases that are behind it. Any other
  booking behind it is displaced only if the two are related and would overlap. Otherwise it stays,
  even on the same system, and runs first.
- Of the bookings that one change moves, none starts before one that was ahead of it, whoever owns
  them and whether or not they're related, even if that puts it off for months. A later change may move
  just one of them past another that it doesn't take along.
- Routine releases that end up at the same minute stay in the order that they had, whichever of them
  moved. A new request goes behind those that are at its minute already.
- A routine booking never moves earlier, even if what displaced it goes away, since its owner wouldn't
  know. To get an earlier slot, cancel and ask again. An emergency does move up when it can.

Waiting
- A release waits, and its time is freed, while a failure blocks it, a prerequisite holds it or it has
  no opening. Only its followers wait for it, so others that are behind it may run first.
- It's tried again from its place in line at each write whose reply has `moved`, so the write that frees
  it books it. It then displaces only the related bookings behind it that overlap its new time.
- Waiting releases that once had bookings keep their order. Each one's place is at first the start that
  it lost. The place never comes forward, and no reply shows it. It goes back just to stay behind:
  - a prerequisite, which means the end of one that's booked, even an emergency;
  - a related booking of its owner's that's ahead of it;
  - another waiting release that's ahead of it and goes back or gets a later time, whoever owns that
    and whether or not it's related, even a held follower that may never run.
- A request that has never had a booking takes the first gap that fits it once it's freed. It may run
  before releases that had bookings, and before an earlier request.

Releases that are under way
- A freeze, a change of hours, a failure or a removal is saved even if it cuts into one. But a dependency
  that would relate two that are both under way is refused until one ends.
- One is `at_risk` for just as long as any of these is true:
  - It's routine, and what's left of it is partly in a freeze or outside its owner's hours.
  - A related failure is uncleared. For an emergency on a failed system, that counts only while the
    failure's rollback time overlaps what's left of it.
  - A prerequisite stands failed, cleared or canceled.
  - Its owner has been removed, even if the name is given to someone new.
- Only an admin can cancel a release that has begun. It stays among the suspects.

Outcomes
- Success can be reported once the observation is over, and gives back the unused rollback time. A
  release that nobody reports on frees the related systems when its slot ends.
- A release can be reported failed at any time after it has begun, even after it has succeeded or been
  canceled or cleared. Each report is a fresh failure, with a whole rollback time from that moment.
  While it's uncleared, another report gets 409.
- Clearing a failure frees the related systems at once, even if its rollback time hasn't passed. Once a
  system has no failure of its own, a related failure blocks its emergencies again.

Suspects
- Each is listed once, by its latest change as of `at`: its start, or the latest report of failure by
  then, even if it has since been cleared. At the same minute a rollback comes first, and other ties go
  by the system's name and then newest request first.
- They go by today's dependencies, so a release stops being one when the dependency that related it is
  removed.

People
- An admin can remove, or reset the password of, only a developer. But one who is added through the
  settings can do so to any admin, except one who is added that way after her.
- A start with an `ADMIN_NAME` that's a developer's or a removed person's logs a warning, and one with a
  current admin's doesn't. None of those adds anyone, or changes a rank or a password. Someone who was
  removed by a build that didn't yet save removed names is remembered only if her name was ever in
  `ADMIN_NAME`.
- A removal cancels even an approved emergency that hasn't begun. `canceled` shows the releases as they
  now stand, with the oldest request first.

Sizes
- A system's name is up to 64 lower-case letters, digits, hyphens and underscores.
- Rollout and rollback take 1 minute to a week each, and observation 0 minutes to a week. A summary
  or a reason has 1 to 200 characters.
- The quotas are 1,000 systems, 100 dependencies each and 10,000 in all, 500 freezes ahead, 14 shifts
  and 100 absences a person, and 1,000 open releases, with room for 100 more emergencies.
- Uncleared failures count as open against a routine request, and not against an emergency, which is
  refused for the calendar's size only when 1,100 other releases are open. No quota refuses a report of
  failure.
- Each person, admins too, may have 10 emergencies awaiting approval, and one more gets 409
  `over_quota`. Nobody has a quota of routine releases.
