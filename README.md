# Production Change Calendar

This is an HTTP service for a team that wants to know which release broke something. An admin records
which systems depend on which, when people work, and any freezes. Developers ask for releases, and the
service books each one a quiet time, in which nothing that it could be confused with is changing.

## How it works
Two systems are **related** if either depends on the other, however indirectly, and a system is
related to itself. Two that only share a dependency aren't. Related systems are never booked to change
together.

A release books its rollout, its observation and a full rollback as one **slot**. It's taken to begin
at its booked time, so nobody starts it. A **routine** release gets the earliest slot that's within its
owner's hours and outside every freeze. It may name other releases as **prerequisites**. It's then
their **follower**, and begins only after they've ended.

An **emergency** is booked once an admin approves it, and **displaces** the routine releases in its way
to later times. A release that's reported failed blocks the related systems until an admin clears it.

The releases that are booked or waiting for a time are **in line** until they begin, and one that's
ahead gets the first choice of times when something changes. Approved emergencies come first. Routine
releases follow in the order of their starts, and one that loses its slot and has to wait keeps a place
among them. Requests that have never had a slot come last.

When a system breaks, its **suspects** are the related releases that have begun, latest change first.

## Try it
You need `stet`, curl 7.82 or later, and two terminals. In the first, build the server, start it with
an empty calendar, and leave it running:

    stet build
    DATA=$(mktemp -d) ADMIN_NAME=ida ADMIN_PASSWORD='a long password' tmp/main

Run the rest in the second. The example works at any hour. The replies below are cut down to the parts
that matter, and their times are those of a run at 22:00 UTC.

Log in as Ida, the admin. Record three systems, of which shop depends on db, and give her a shift that
lasts all day, every day:

```sh
log_in='{"name": "ida", "password": "a long password"}'
token=$(curl -s 127.0.0.1:8080/login --json "$log_in" | sed 's/.*"token":"\([^"]*\)".*/\1/')
api() { curl -s -w '\n' -X "$1" "127.0.0.1:8080$2" -H "Authorization: Bearer $token" ${3:+--json} ${3:+"$3"}; }
id_of() { echo "$1" | cut -d '"' -f 4; }

api PUT /systems/db '{"depends_on": []}'
api PUT /systems/shop '{"depends_on": ["db"]}'
api PUT /systems/blog '{"depends_on": []}'
api PUT /people/ida/hours '{"zone": "UTC", "shifts":
  [{"days": ["mon", "tue", "wed", "thu", "fri", "sat", "sun"], "from": "00:00", "until": "00:00"}]}'
```

**Book three releases.** The first is an announcement on the blog, and shop's has to follow it:

```sh
half_hour='"rollout_minutes": 5, "observation_minutes": 20, "rollback_minutes": 5'
hour='"rollout_minutes": 10, "observation_minutes": 30, "rollback_minutes": 20'

news=$(api POST /releases '{"system": "blog", "summary": "Announce the checkout", '"$half_hour"'}')
echo "$news"
api POST /releases '{"system": "shop", "summary": "New checkout", "after": ["'"$(id_of "$news")"'"], '"$hour"'}'
api POST /releases '{"system": "db", "summary": "Add an index", '"$hour"'}'
```

The announcement gets the next minute, and the checkout begins when it ends. The index goes last,
since db is related to shop and there isn't a free hour before the checkout.

    {"summary": "Announce the checkout", "status": "booked", "start": "…T22:01:00Z", "end": "…T22:31:00Z"}
    {"summary": "New checkout",          "status": "booked", "start": "…T22:31:00Z", "end": "…T23:31:00Z"}
    {"summary": "Add an index",          "status": "booked", "start": "…T23:31:00Z", "end": "…T00:31:00Z"}

**Displace them.** In the half hour before the checkout begins, ask for an emergency on db, and approve it:

```sh
patch=$(api POST /releases '{"system": "db", "summary": "Patch", "emergency": true, '"$hour"'}')
api POST "/releases/$(id_of "$patch")/approve"
```

The patch takes the next minute, and the two related releases move back in the order that they had.
The blog isn't related to db, so its release stays. The reply also has the whole new `order`.

    {"summary": "Patch", "status": "booked", "moved": [
      {"summary": "Patch",        "start": "…T22:01:00Z"},
      {"summary": "New checkout", "start": "…T23:01:00Z", "was": "…T22:31:00Z"},
      {"summary": "Add an index", "start": "…T00:01:00Z", "was": "…T23:31:00Z"}]}

**Ask what broke.** Wait for the patch to begin, and suppose that the shop then stops working:

```sh
sleep 60
api GET /systems/shop/suspects
```

The announcement has begun too, but only the patch is related to the shop:

    {"suspects": [{"system": "db", "summary": "Patch", "status": "rolling_out"}], "more": false}

## Settings
The server listens on 127.0.0.1:8080 and saves its data in data/, unless `HOST`, `PORT` or `DATA` says
otherwise. `ADMIN_NAME` and `ADMIN_PASSWORD` add the first admin. Nobody signs up, so admins add
everyone else. If she leaves or loses her password, restart with an `ADMIN_NAME` that hasn't been used.
The new admin can remove her, or reset her password.

## The API
Bodies are JSON, and times are RFC 3339. Fields marked ? may be left out. Every route but /login and
/healthz needs a token, and everyone who has one can use every `GET`. An error looks like
`{"error": "no_opening", "message": "…"}`. Send an `idempotency-key` header to retry a write safely.

| Route | Who | Body, or what it does |
|-|-|-|
| `POST /releases` | anyone | `system`, `summary`, `rollout_minutes`, `observation_minutes`, `rollback_minutes`, `not_before`?, `emergency`?, `after`? (the ids of up to 10 prerequisites) |
| `DELETE /releases/:id/after/:other` | owner, admin | Drops one prerequisite, until the release begins |
| `POST /releases/:id/handover` | owner, admin | `to` (the new owner's name). For a routine release, until it begins |
| `POST /releases/:id/approve` | admin | Books an emergency, and returns the new `order` |
| `POST /releases/:id/cancel` | owner, admin | Also how an admin turns an emergency down |
| `POST /releases/:id/succeed` | owner, admin | Once the observation is over |
| `POST /releases/:id/fail` | owner, admin | Blocks the related systems. Once it has been cleared, only an admin can |
| `POST /releases/:id/clear` | admin | Unblocks them |
| `GET /calendar` | | The `order` of bookings, and the `waiting`, `awaiting_approval` and `failures` |
| `GET /releases`, `/releases/:id` | | Newest first, with `?limit=`, and `?cursor=` from the last page's `next` |
| `GET /systems/:name/suspects` | | Related releases that had begun by `?at=` (or now), latest rollout or rollback first, up to `?limit=`. `more` says whether that left any out |
| `PUT /systems/:name` | admin | `depends_on` |
| `DELETE /systems/:name` | admin | Only if no release or dependency names it |
| `GET /systems`, `/systems/:name` | | The second also lists what's `related` |
| `POST /freezes` | admin | `from`, `until`, `reason` |
| `DELETE /freezes/:id` | admin | Lifts it |
| `GET /freezes` | | Those that haven't ended |
| `PUT /people/:name/hours` | admin | `zone`, `shifts` (each has `days`, `from`, `until`), `away`? (each has `from`, `until`; kept if left out) |
| `POST /people` | admin | `name`, `password`, `admin`? |
| `PUT /people/:name/password` | admin | `password` |
| `DELETE /people/:name` | admin | Cancels their releases that haven't begun, and lists those in `canceled` |
| `GET /people`, `/people/:name/hours` | | |
| `POST /login`, `/logout` | | The first takes `name` and `password`, and returns a `token` |
| `POST /password` | anyone | `old_password`, `new_password` |

A release's `status` is `awaiting_approval`, `waiting`, `booked`, `rolling_out`, `observing` or
`awaiting_report`, and then `succeeded`, `failed`, `cleared` or `canceled`. One that's waiting names a
failure that blocks it in `blocked_by`, and the prerequisites that hold it in `waiting_for`. Its
`history` lists each `action`, with `by` and `at`. A `dropped` action also has the prerequisite, as
`release`, and a `handed_over` has the new `owner`, as `to`.

A write that can move bookings replies with `moved`, where each release has the start that it `was`
booked for. It also lists as `at_risk` the releases that are under way and that new facts, such as a
freeze, have cut into. Nobody is notified, so owners have to look.

**Hand a release over before your leave is recorded.** The leave would move it, and a handover never
moves it back.

## How sure it is
`stet prove` checks the proofs, and `stet test --scripts` runs the tests.

**These are proved** of the saved data, whichever route changes it:
- Related releases are never booked for the same minute, now or later.
- A routine booking that's yet to begin lies within its owner's hours and outside every freeze, and
  comes after its prerequisites, each of which is booked or has succeeded.
- No booking that's yet to begin is related to an uncleared failure, except an emergency on a system
  that has itself failed.
- The bookings that one change moves keep their order, though one that has to wait keeps only its place
  in line.
- A routine booking never moves earlier. It moves later only if its time is taken or no longer allowed,
  or to stay behind a prerequisite or a related booking of its owner's.
- A request moves nobody else, no release is lost, and none moves once it has begun.
- Only its owner or an admin cancels, reports on or hands over a release, or drops a prerequisite, and
  its history records whose account did. Only an admin approves an emergency, clears a failure, or
  changes systems, freezes and hours.

It's also proved that the booking code gives a routine request the earliest opening unless it has to
wait, and refuses it only if there's none in the next 366 days. Replanning gives emergencies and
displaced releases the earliest times that the rules and their order allow.

The proofs trust Stet's store, accounts and time zone data. They don't cover data that was already
wrong, or **a clock that's set back** past a release's start, which lets it be moved or canceled as if
it hadn't begun. New facts can still cut into a release that has begun, and so can the rollback of a
failure that's reported late. As a second defense, the server checks each change's bookings, though not
their order, before it saves them.

**These are only tested:**
- Reading requests, choosing refusals and writing replies, among them the suspects and `at_risk`.
- Replanning after each write that frees some time or a follower.
- Showing a release as begun only once no write can move it.
- Accounts, `ADMIN_NAME`, removing people, enforcing the quotas and recovering from crashes.

The tests also compare random changes with a plain model, and have a referee judge random days of
requests. `test/load.py` loads the built server, and `slow/largest.sh` takes it to every quota at once,
where the slowest request took under a second.
