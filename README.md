# Production Change Calendar

An HTTP service that books software releases so that related systems never change together, and a
routine release's owner is there for a rollback. When something breaks, it says which releases could
have done it. NOTES.md has its rules, and the choices that SPEC.md left open.

## Run it

    stet build
    ADMIN_NAME=ida ADMIN_PASSWORD='a long password' tmp/main

It listens on 127.0.0.1:8080 and saves its data in data/. `HOST`, `PORT` and `DATA` change those. The
first admin logs in, records systems and hours, and asks for two related releases:

    log_in='{"name": "ida", "password": "a long password"}'
    token=$(curl -s 127.0.0.1:8080/login --json "$log_in" | sed 's/.*"token":"\([^"]*\)".*/\1/')
    api() { curl -s -w '\n' -X "$1" "127.0.0.1:8080$2" -H "Authorization: Bearer $token" ${3:+--json "$3"}; }

    api PUT /systems/db '{"depends_on": []}'
    api PUT /systems/shop '{"depends_on": ["db"]}'
    api PUT /people/ida/hours '{"zone": "Europe/Berlin", "shifts":
      [{"days": ["mon", "tue", "wed", "thu", "fri"], "from": "09:00", "until": "17:00"}]}'

    times='"rollout_minutes": 10, "observation_minutes": 30, "rollback_minutes": 20'
    api POST /releases '{"system": "shop", "summary": "New checkout", '"$times"'}'
    api POST /releases '{"system": "db", "summary": "Add an index", '"$times"'}'

Then an emergency, which displaces them if they're in its way:

    fix=$(api POST /releases '{"system": "db", "summary": "Patch", "emergency": true, '"$times"'}')
    api POST "/releases/$(echo "$fix" | cut -d '"' -f 4)/approve"
    api GET /calendar

If the first admin leaves or loses her password, restart with an `ADMIN_NAME` that hasn't been used.
The new admin can remove her, or reset her password.

## The API
Bodies are JSON, and times are RFC 3339. Fields marked ? may be left out. Every route but /login and
/healthz needs a token, and everyone who has one can use every `GET`. An error looks like
`{"error": "no_opening", "message": "…"}`. Send an `idempotency-key` header to retry a write safely.

| Route | Who | Body, or what it does |
|-|-|-|
| `POST /releases` | anyone | `system`, `summary`, `rollout_minutes`, `observation_minutes`, `rollback_minutes`, `not_before`?, `emergency`?, `after`? (the ids of up to 10 prerequisites) |
| `DELETE /releases/:id/after/:other` | owner, admin | Drops one prerequisite, until the release begins |
| `POST /releases/:id/handover` | owner, admin | `to` (the new owner's name). For a routine release, until it begins |
| `POST /releases/:id/approve` | admin | Books an emergency, and returns the new `order` |
| `POST /releases/:id/cancel` | owner, admin | Also how an admin turns an emergency down |
| `POST /releases/:id/succeed` | owner, admin | Once the observation is over |
| `POST /releases/:id/fail` | owner, admin | Blocks the related systems. Once it has been cleared, only an admin can |
| `POST /releases/:id/clear` | admin | Unblocks them |
| `GET /calendar` | | The `order` of bookings, and the `waiting`, `awaiting_approval` and `failures` |
| `GET /releases`, `/releases/:id` | | Newest first, with `?limit=`, and `?cursor=` from the last page's `next` |
| `GET /systems/:name/suspects` | | Related releases that had begun by `?at=` (or now), latest rollout or rollback first, up to `?limit=`. `more` says whether that left any out |
| `PUT /systems/:name` | admin | `depends_on` |
| `DELETE /systems/:name` | admin | Only if no release or dependency names it |
| `GET /systems`, `/systems/:name` | | The second also lists what's `related` |
| `POST /freezes` | admin | `from`, `until`, `reason` |
| `DELETE /freezes/:id` | admin | Lifts it |
| `GET /freezes` | | Those that haven't ended |
| `PUT /people/:name/hours` | admin | `zone`, `shifts` (each has `days`, `from`, `until`), `away`? (each has `from`, `until`; kept if left out) |
| `POST /people` | admin | `name`, `password`, `admin`? |
| `PUT /people/:name/password` | admin | `password` |
| `DELETE /people/:name` | admin | Cancels their releases that haven't begun, and lists those in `canceled` |
| `GET /people`, `/people/:name/hours` | | |
| `POST /login`, `/logout` | | The first takes `name` and `password`, and returns a `token` |
| `POST /password` | anyone | `old_password`, `new_password` |

A release's `status` is `awaiting_approval`, `waiting` (with `blocked_by` if a failure is why),
`booked`, `rolling_out`, `observing` or `awaiting_report`, and then `succeeded`, `failed`, `cleared` or
`canceled`. A write that can move bookings replies with `moved`, where each release has the start
that it `was` booked for, and with `at_risk`. Nobody is notified, so owners have to look.

A routine release begins only after the releases in its `after` have ended, whoever owns them, and it
moves when it has to for that. While any is waiting, awaiting approval, failed, cleared or canceled, it
waits, and lists those in `waiting_for`. Its `history` shows a prerequisite that was `dropped` as that
action's `release`.

A handover gives a release a new `owner`, and its `history` shows that as `handed_over`, with `by` and
`to`. It keeps its slot if that fits the new owner's hours. Otherwise it moves later, or waits, so look at
the reply's `moved`. **Hand a release over before your leave is recorded.** The leave would move it, and
a handover never moves it back.

## How sure it is
**Proved of the saved data, for every route,** including any that's added later:
- No two releases are booked for the same minute, now or later, if they're on one system or a chain
  of dependencies of any length joins theirs. Rollout, observation and rollback all count, until a
  release is canceled, cleared or reported a success.
- A routine booking that's yet to begin lies wholly in its owner's shifts, on their own clocks, and
  outside their absences and every freeze.
- No booking that's yet to begin is related to an uncleared failure, except an emergency on a system
  that has one of its own. That stays clear of each related failure's rollback time.
- A booking that's yet to begin starts no sooner than the end of each of its prerequisites, and none of
  those is waiting, awaiting approval, failed, cleared or canceled. A follower that waits stays behind
  its prerequisites in line.
- The bookings that one change displaces keep their order, even if they land on the same minute. One
  that has to wait keeps only its place in line, so the others may run before it.
- A routine booking never moves earlier. It moves later only if its time is taken or no longer
  allowed, or to stay behind a prerequisite, or a related booking of its owner's that was ahead of it.
  Two related routine bookings keep their order for as long as one person owns both and neither has to
  wait. In a handover, the owner that counts is the new one.
- Releases that have lost their bookings keep their order in line while they wait. One goes further
  back only to stay behind another of them, a prerequisite or a related booking of its owner's. A request
  that has never had a booking waits behind them all, but takes the first gap that fits it, so it may
  run before them or before an earlier request.
- A request moves nobody else. No release is lost, none moves once it has begun, and what was asked
  for never changes, except that prerequisites can be dropped, one at a time, until it begins.
- A release changes hands only if it's routine and yet to begin, and its owner or an admin does it. Its
  history then says who did, and to whom, and nothing else that was asked for changes.
- Only an admin approves an emergency, which can't be booked until then, clears a failure, reports a
  cleared one again, or changes systems, freezes and hours. Only its owner or an admin cancels or
  reports on a release or drops a prerequisite, and the history has each action and who took it.

**Proved of booking and replanning,** so that the rules above aren't met by booking nothing:
- A routine request gets the earliest opening after its prerequisites, or waits if a failure blocks it
  or a prerequisite has no time. It gets `no_opening` only if the next 366 days have no such opening.
- Each replanning gives an emergency the earliest time that's left by what has begun, by failures and
  by earlier emergencies. No failure blocks one on a failed system.
- Each replanning gives a displaced release the earliest time that keeps it in order, unless a failure
  or a prerequisite holds it. That can be months away, if one that's ahead of it has gone that far, even
  someone else's on an unrelated system.
- Systems with no chain between them never count as related, and each minute of a shift counts as on
  duty. Each release whose start changes is among the moves that replanning returns.
- Success can be reported just when a booked release's observation is over. Failure can be reported
  at any time after it has begun, unless it has an uncleared one, and each report leaves a whole
  rollback time. A routine release can be handed over until it begins or is canceled.
- Leaving failures aside, the quota of open releases never lets in a routine one past 1,000. With up to
  that many, it lets in an emergency while fewer than 100 are open, however many releases have failed.
- Times are rounded as NOTES.md says, once anything finer than a microsecond has been dropped.

**Where the proofs stop.** They take the word of Stet's store, its accounts and its time zone data.
They show that a new calendar keeps the rules about bookings and order, and that each change and the
passing of time keep them too. So they don't cover rows that were already wrong, or a clock that's set
back past a release's start, which lets it be moved or canceled as if it hadn't begun. They don't see
requests or replies. New facts can still cut into a release that has begun, as NOTES.md says, and so
can the rollback of a failure that's reported late.

**Checked on every change as well,** which isn't saved if it fails: that bookings which are yet to
begin are apart, leave time for a rollback, respect failures and come after their prerequisites, and
the last three rules of the first list. The check of bookings shares the code for slots, hours and
relations with the planner, and that code is proved against separate definitions. Order isn't checked
as the server runs. That nobody adds an eleventh emergency awaiting approval is checked in this way,
and isn't proved.

**Only tested:**
- That a route passes on what was asked for, accepts a valid request, lets an owner or an admin act,
  refuses a bad `after`, and replans when it has freed some time or a follower.
- The remaining quotas, and that a request is put to the quota of open releases.
- That a read shows a release as begun only once no write can move it. package.stet keeps the modules
  that show releases from reading the clock themselves.
- That a handover goes to the person who was named, and which refusal it gets.
- That leaving out `away` keeps a person's absences.
- What replies show, including their order, `blocked_by`, `waiting_for`, `at_risk`, the suspects, and the
  names in `owner`, `by` and `to`. The proofs know people by their accounts, and not by their names.
- Accounts, what `ADMIN_NAME` does, that only an admin manages people, and which releases a removal
  cancels and lists.
- Recovery from crashes.

Random changes are compared with a plain model of the line, and random days of requests
are judged by a referee. `test/load.py` loads the built server, and `slow/largest.sh` takes it to every
quota at once, without prerequisites and with 10 on each release. Either way, the slowest request took
0.6 s.
