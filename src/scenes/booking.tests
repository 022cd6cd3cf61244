// Asking for a routine release.
import tasks
import server/scenarios { wait }
import ./helpers {
  Company, Length, ask, book, freeze, give_leave, lasting, march, starts_in, status_of,
  with_company,
}

with scenarios

test "related systems take turns, and others don't have to" {
  with_company((Company { ann, bo, .. }) => {
    _ = book(ann, "web", "01T10:00")
    _ = book(bo, "db", "01T10:00", gets: "01T11:00")
    _ = book(bo, "reports", "01T10:00")
    _ = book(ann, "blog", "01T10:00")
    _ = book(ann, "blog", "01T10:00", gets: "01T11:00")
    _ = book(ann, "api", "01T14:00")
    _ = book(bo, "api", "01T10:00", gets: "01T12:00")
  })
}

test "a rollback has to fit before the owner leaves or a freeze begins" {
  with_company((Company { ida, ann, .. }) => {
    _ = book(ann, "api", "01T16:00")
    _ = book(ann, "blog", "01T16:01", gets: "02T09:00")
    _ = freeze(ida, "03T12:00", "05T16:30")
    _ = book(ann, "api", "03T11:00")
    _ = book(ann, "blog", "03T11:01", gets: "08T09:00")
  })
}

test "a request that can't be met is refused" {
  with_company((Company { ida, ann, .. }) => {
    expect ask(ida, "api").text_at("error") == "no_opening"  // She has no hours.
    expect ask(ann, "mail").text_at("field") == "system"
    expect ask(ann, "api", length: lasting(8 * 60 + 1)).text_at("error") == "no_opening"
    expect ask(ann, "api", "9999-03-01T10:00:00Z").text_at("error") == "no_opening"
    expect ask(ann, "api", length: Length { rollback: 0 }).text_at("field") == "rollback_minutes"
    expect ann.get("/releases/none").status() == 404
  })
}

test "a request's minutes and summary may be as long as their limits, and no longer" {
  with_company((Company { ann, .. }) => {
    for (field, longest, too_long) in [
      ("rollout_minutes", Length { rollout: 10_080 }, Length { rollout: 10_081 }),
      ("observation_minutes", Length { observation: 10_080 }, Length { observation: 10_081 }),
      ("rollback_minutes", Length { rollback: 10_080 }, Length { rollback: 10_081 }),
    ] {
      expect ask(ann, "db", length: longest, emergency: true).status() == 201
      refused = ask(ann, "db", length: too_long, emergency: true)
      expect refused.status() == 400 and refused.text_at("field") == field
    }

    expect ask(ann, "db", emergency: true, summary: "é".repeat(200)).status() == 201
    for refused in [
      ask(ann, "db", emergency: true, summary: "é".repeat(201)),
      ask(ann, "db", emergency: true, summary: ""),
      ask(ann, "db", emergency: true, summary: none),
    ] {
      expect refused.status() == 400 and refused.text_at("field") == "summary"
    }
  })
}

test "`not_before` is rounded up, and an absence covers each minute that it touches" {
  with_company((Company { ida, ann, bo }) => {
    _ = book(ann, "blog", "2027-03-08T09:00:01Z", gets: "08T09:01")
    expect give_leave(ida, "bo", "2027-03-08T09:59:30Z", "2027-03-08T10:00:30Z").status() == 200
    _ = book(bo, "db", "08T09:00", gets: "08T10:01")
  })
}

test "a release begins no sooner than the next minute, and its status follows the clock" {
  with_company((Company { ann, .. }) => {
    id = book(ann, "api", "01T00:00", gets: "01T09:01")
    for (pause, status) in [
      (0m, "booked"),
      (1m, "rolling_out"),
      (10m, "observing"),
      (30m, "awaiting_report"),
    ] {
      wait(pause)
      expect status_of(ann, id) == status
    }
  })
}

test "developers who ask at the same moment get different slots" {
  with_company((Company { ann, bo, .. }) => {
    asks = [(ann, "web"), (bo, "db"), (bo, "api")]
    starts =
      simulate(only: [], () => tasks.map_index(3, i => ask(asks[i].0, asks[i].1).text_at("start")))
    expect starts.sorted() == ["01T10:00", "01T11:00", "01T12:00"].map(start => march(start))
  })
}

test "whatever fails, a retried request is booked once" {
  with_company((Company { ann, .. }) => {
    with_key = ann.with_header("idempotency-key", "once")
    _ = simulate(() => ask(with_key, "api"))
    id = book(with_key, "api", "01T10:00")
    expect starts_in(ann.get("/calendar"), "order") == [(id, "01T10:00")]
  })
}
