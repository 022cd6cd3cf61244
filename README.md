# Production Change Calendar

An HTTP service that books software releases so that related systems never change together, and a
routine release's owner is there for a rollback. When something breaks, it says which releases could
have done it. NOTES.md has its rules, and the choices that SPEC.md left open.

## Run it

    stet build
    ADMIN_NAME=ida ADMIN_PASSWORD='a long password' tmp/main

It listens on 127.0.0.1:8080 and saves its data in data/. `HOST`, `PORT` and `DATA` change those. The
first admin logs in, records systems and hours, and asks for two related releases:

    log_in='{"name": "ida", "password": "a long password"}'
    token=$(curl -s 127.0.0.1:8080/login --json "$log_in" | sed 's/.*"token":"\([^"]*\)".*/\1/')
    api() { curl -s -w '\n' -X "$1" "127.0.0.1:8080$2" -H "Authorization: Bearer $token" ${3:+--json "$3"}; }

    api PUT /systems/db '{"depends_on": []}'
    api PUT /systems/shop '{"depends_on": ["db"]}'
    api PUT /people/ida/hours '{"zone": "Europe/Berlin", "shifts":
      [{"days": ["mon", "tue", "wed", "thu", "fri"], "from": "09:00", "until": "17:00"}]}'

    times='"rollout_minutes": 10, "observation_minutes": 30, "rollback_minutes": 20'
    api POST /releases '{"system": "shop", "summary": "New checkout", '"$times"'}'
    api POST /releases '{"system": "db", "summary": "Add an index", '"$times"'}'

Then an emergency, which displaces them if they're in its way:

    fix=$(api POST /releases '{"system": "db", "summary": "Patch", "emergency": true, '"$times"'}')
    api POST "/releases/$(echo "$fix" | cut -d '"' -f 4)/approve"
    api GET /calendar

## The API
Bodies are JSON, and times are RFC 3339. Fields marked ? may be left out. Every route but /login and
/healthz needs a token, and everyone who has one can use every `GET`. An error looks like
`{"error": "no_opening", "message": "…"}`. Send an `idempotency-key` header to retry a write safely.

| Route | Who | Body, or what it does |
|-|-|-|
| `POST /releases` | anyone | `system`, `summary`, `rollout_minutes`, `observation_minutes`, `rollback_minutes`, `not_before`?, `emergency`? |
| `POST /releases/:id/approve` | admin | Books an emergency, and returns the new `order` |
| `POST /releases/:id/cancel` | owner, admin | Also how an admin turns an emergency down |
| `POST /releases/:id/succeed` | owner, admin | Once the observation is over |
| `POST /releases/:id/fail` | owner, admin | Blocks the related systems |
| `POST /releases/:id/clear` | admin | Unblocks them |
| `GET /calendar` | | The `order` of bookings, and the `waiting`, `awaiting_approval` and `failures` |
| `GET /releases`, `/releases/:id` | | Newest first, with `?limit=`, and `?cursor=` from the last page's `next` |
| `GET /systems/:name/suspects` | | Related releases that had begun by `?at=` (or now), latest first, up to `?limit=` |
| `PUT /systems/:name` | admin | `depends_on` |
| `DELETE /systems/:name` | admin | Only if no release or dependency names it |
| `GET /systems`, `/systems/:name` | | The second also lists what's `related` |
| `POST /freezes` | admin | `from`, `until`, `reason` |
| `DELETE /freezes/:id` | admin | Lifts it |
| `GET /freezes` | | Those that haven't ended |
| `PUT /people/:name/hours` | admin | `zone`, `shifts` (each has `days`, `from`, `until`), `away`? (each has `from`, `until`) |
| `POST /people` | admin | `name`, `password`, `admin`? |
| `PUT /people/:name/password` | admin | `password` |
| `DELETE /people/:name` | admin | Cancels their releases that haven't begun |
| `GET /people`, `/people/:name/hours` | | |
| `POST /login`, `/logout` | | The first takes `name` and `password`, and returns a `token` |
| `POST /password` | anyone | `old_password`, `new_password` |

A release's `status` is `awaiting_approval`, `waiting` (with `blocked_by` if a failure is why),
`booked`, `rolling_out`, `observing` or `awaiting_report`, and then `succeeded`, `failed`, `cleared` or
`canceled`. A write that can move bookings replies with `moved`, where each release has the start
that it `was` booked for, and with `at_risk`. Nobody is notified, so owners have to look.

## How sure it is
**Proved,** of the planner, for any facts and any line of releases that it's given:
- The two ends of a chain of dependencies count as related, however long the chain is.
- It books no two related releases together, and none over a related one that has begun.
- A routine booking lies wholly outside the freezes and its owner's time off duty.
- It books nothing related to an uncleared failure, except an emergency on the failed system.
- The opening that it finds for a new request is the earliest that those rules allow.
- The releases that a change displaces keep their order and a place in line, and no routine booking
  moves earlier.

It's also proved that success can be reported just when a booked release's observation is over.

**Checked on every change,** which isn't saved if it fails: bookings that are yet to begin are apart,
leave time for a rollback and respect failures; no release is lost, or moved once it has begun; an
emergency is approved before it's booked; and only an admin changes systems, freezes and hours, or
acts on someone else's release.

**Only tested:** reading the planner's facts and line from the store and saving its answer, which
includes putting emergencies first and ordering ties; turning weekly hours and time zones into time
off duty; that systems with no chain between them aren't related; the suspects; accounts; and
recovery from crashes. `test/load.py` loads the built server, and `slow/largest.sh` takes it to every
quota at once, where the slowest request took half a second.
