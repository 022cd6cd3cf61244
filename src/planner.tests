const db = 0
const api = 1
const reports = 2

// api and reports both depend on db.
fn facts_with(freezes: List<Span> = []) -> Facts {
  Facts { horizon: Span { start: 0, end: 1_000 }, relations: Relations([[], [db], [db]]), freezes }
}

fn job_on(system: Int, length: Int, off_duty: List<Span> = []) -> Job {
  Job {
    system,
    owner: "ann",
    length,
    not_before: 0,
    off_duty: Frozen.of(off_duty),
    standing: :unplaced,
  }
}

test "only a related release takes an opening" {
  taken = [Slot { system: api, span: Span { start: 20, end: 50 } }]
  expect first_opening(facts_with(), job_on(db, 20), taken, 0) == 0
  expect first_opening(facts_with(), job_on(db, 21), taken, 0) == 50
  expect first_opening(facts_with(), job_on(api, 21), taken, 0) == 50
  expect first_opening(facts_with(), job_on(reports, 21), taken, 0) == 0
}

test "all of a release fits before a freeze, its owner's leaving and the horizon" {
  facts = facts_with([Span { start: 30, end: 100 }])
  night: List<Span> = [Span { start: 140, end: 900 }]
  expect first_opening(facts, job_on(db, 30, night), [], 0) == 0
  expect first_opening(facts, job_on(db, 40, night), [], 0) == 100
  expect first_opening(facts, job_on(db, 41, night), [], 0) == 900
  expect first_opening(facts, job_on(db, 101, night), [], 0) is none
}

fn booked(system: Int, start: Minute, length: Int, off_duty: List<Span> = []) -> Job {
  Job { ..job_on(system, length, off_duty), standing: :booked(start) }
}

test "a displaced job pushes its owner's related ones behind it, as far as it has to" {
  line = [booked(api, 0, 20), booked(db, 20, 20), booked(api, 45, 10), booked(api, 90, 10)]
  expect plan(facts_with(), [], line) == line.map(job => job.standing)
  expect plan(facts_with([Span { start: 0, end: 10 }]), [], line)
    == [:booked(10), :booked(30), :booked(50), :booked(90)]
}

test "a displaced job pushes someone else's only if they would overlap" {
  hers = booked(api, 0, 10, off_duty: [Span { start: 0, end: 200 }])
  his = [10, 190, 209, 300].map(start => Job { ..booked(api, start, 10), owner: "bo" })
  expect plan(facts_with(), [], [hers, his[0], his[1], his[2], his[3]])
    == [:booked(200), :booked(10), :booked(190), :booked(210), :booked(300)]
}

test "waiting jobs keep their order, even if the first goes back with its owner's booking" {
  facts = Facts { ..facts_with(), failed_systems: [reports] }
  booking = booked(api, 0, 10, off_duty: [Span { start: 0, end: 200 }])
  hers = Job { ..job_on(db, 10), standing: :displaced(10) }
  his = Job { ..job_on(db, 10), owner: "bo", standing: :displaced(20) }
  expect plan(facts, [], [booking, his]) == [:booked(200), :displaced(20)]
  expect plan(facts, [], [booking, hers, his]) == [:booked(200), :displaced(210), :displaced(210)]
}

test "a displaced job doesn't overtake another, even an unrelated one" {
  late_riser = booked(api, 0, 10, off_duty: [Span { start: 10, end: 200 }])
  line = [late_riser, booked(reports, 5, 10), booked(reports, 500, 10)]
  expect plan(facts_with([Span { start: 0, end: 10 }]), [], line)
    == [:booked(200), :booked(200), :booked(500)]
}

test "a job with no opening keeps its place, and holds up nobody" {
  absent = booked(api, 0, 10, off_duty: [Span { start: 0, end: 1_000 }])
  expect plan(facts_with(), [], [absent, booked(api, 10, 10)]) == [:displaced(0), :booked(10)]

  returned = Job { ..job_on(api, 10), standing: :displaced(0) }
  expect plan(facts_with(), [], [returned, booked(api, 5, 10)]) == [:booked(0), :booked(10)]

  late = Job { ..job_on(api, 10, off_duty: [Span { start: 0, end: 900 }]), standing: :displaced(0) }
  expect plan(facts_with(), [], [late, booked(api, 5, 10)]) == [:booked(900), :booked(5)]
}

test "a job with no place in line fills the first gap" {
  begun = [Slot { system: db, span: Span { start: -5, end: 10 } }]
  expect plan(facts_with(), begun, [booked(api, 25, 10), job_on(api, 20), job_on(api, 15)])
    == [:booked(25), :booked(35), :booked(10)]
}

test "a failure takes the bookings of related jobs only" {
  facts = Facts { ..facts_with(), failed_systems: [api] }
  expect plan(
    facts,
    [],
    [booked(db, 0, 10), booked(reports, 10, 10), booked(api, 20, 10), job_on(db, 5)],
  ) == [:displaced(0), :booked(10), :displaced(20), :unplaced]
}

test "an emergency waits only for what has begun, and routine work goes around it" {
  facts = facts_with([Span { start: 30, end: 40 }])
  begun = [Slot { system: api, span: Span { start: -5, end: 20 } }]
  emergency = Job { ..booked(db, 500, 15, off_duty: [facts.horizon]), is_emergency: true }
  expect plan(facts, begun, [
    emergency,
    booked(reports, 0, 10),
    booked(reports, 10, 20),
    booked(db, 50, 5),
  ]) == [:booked(20), :booked(0), :booked(40), :booked(60)]
}

// Someone else's job on reports, which isn't related to api.
fn follower(standing: Standing, after: List<Prerequisite>) -> Job {
  Job { ..job_on(reports, 10), owner: "bo", standing, after }
}

test "a job that moves pushes its followers and theirs, as far as it has to" {
  line = [
    booked(api, 0, 10),
    follower(:booked(10), [:in_line(0)]),
    Job { ..follower(:booked(20), [:in_line(1)]), system: api, owner: "cy" },
    follower(:booked(90), [:in_line(0), :ends(5)]),
  ]

  expect plan(facts_with(), [], line) == line.map(job => job.standing)
  expect plan(facts_with([Span { start: 0, end: 5 }]), [], line)
    == [:booked(5), :booked(15), :booked(25), :booked(90)]
}

test "a follower waits while a prerequisite has no time, and frees its own" {
  absent = booked(api, 0, 10, off_duty: [Span { start: 0, end: 1_000 }])
  expect plan(
    facts_with(),
    [],
    [
      absent,
      follower(:booked(10), [:in_line(0)]),
      follower(:booked(20), [:ends(0), :no_time]),
      follower(:unplaced, [:in_line(1)]),
      follower(:unplaced, [:ends(15)]),
    ],
  ) == [:displaced(0), :displaced(10), :displaced(20), :unplaced, :booked(15)]
}

test "a waiting follower goes back with its prerequisite, and so do those that wait behind it" {
  late = booked(api, 0, 10, off_duty: [Span { start: 0, end: 200 }])
  (held, behind) =
    (follower(:displaced(10), [:in_line(0), :no_time]), follower(:displaced(20), [:no_time]))
  expect plan(facts_with(), [], [late, held, behind])
    == [:booked(200), :displaced(210), :displaced(210)]
}

test "a waiting follower stays behind a prerequisite that goes back and has to wait" {
  late = booked(api, 0, 10, off_duty: [Span { start: 0, end: 200 }])
  stopped = Job { ..booked(api, 10, 10), after: [:no_time] }
  expect plan(facts_with(), [], [late, stopped, follower(:displaced(20), [:in_line(1)])])
    == [:booked(200), :displaced(210), :displaced(210)]
}
