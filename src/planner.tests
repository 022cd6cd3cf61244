const db = 0
const api = 1
const reports = 2

// api and reports both depend on db.
fn facts_with(freezes: List<Span> = []) -> Facts {
  Facts { horizon: Span { start: 0, end: 1_000 }, relations: Relations([[], [db], [db]]), freezes }
}

fn job_on(system: Int, length: Int, off_duty: List<Span> = []) -> Job {
  Job { system, length, not_before: 0, off_duty: Frozen.of(off_duty) }
}

test "only a related release takes an opening" {
  taken = [Slot { system: api, span: Span { start: 20, end: 50 } }]
  expect first_opening(facts_with(), job_on(db, 20), taken, 0) == 0
  expect first_opening(facts_with(), job_on(db, 21), taken, 0) == 50
  expect first_opening(facts_with(), job_on(api, 21), taken, 0) == 50
  expect first_opening(facts_with(), job_on(reports, 21), taken, 0) == 0
}

test "all of a release fits before a freeze, its owner's leaving and the horizon" {
  facts = facts_with([Span { start: 30, end: 100 }])
  night: List<Span> = [Span { start: 140, end: 900 }]
  expect first_opening(facts, job_on(db, 30, night), [], 0) == 0
  expect first_opening(facts, job_on(db, 40, night), [], 0) == 100
  expect first_opening(facts, job_on(db, 41, night), [], 0) == 900
  expect first_opening(facts, job_on(db, 101, night), [], 0) is none
}
