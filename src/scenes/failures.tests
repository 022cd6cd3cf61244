// Reporting and clearing failures, and what they block.
import server/scenarios { wait }
import ./helpers {
  Company, act, ask, ask_emergency, book, history_in, march, release_in, starts_in, status_of,
  with_company, with_night_owls,
}

with scenarios

test "a failure blocks its neighbors until an admin clears it, and they resume in order" {
  with_company((Company { ida, ann, bo }) => {
    broken = book(ann, "web", "01T10:00")
    (db, web) =
      (book(bo, "db", "01T10:00", gets: "01T11:00"), book(bo, "web", "01T10:00", gets: "01T12:00"))
    _ = book(bo, "reports", "01T12:00")
    expect act(ann, broken, "fail").text_at("error") == "wrong_stage"

    wait(65m)
    expect act(bo, broken, "fail").status() == 403
    failed = act(ann, broken, "fail")
    expect starts_in(failed, "moved") == [(db, "waiting"), (web, "waiting")]
    expect failed.text_at("moved.0.blocked_by") == broken
    late = ask(ann, "api")
    expect late.text_at("status") == "waiting" and late.text_at("blocked_by") == broken
    expect ask(ida, "api").text_at("error") == "no_opening"
    _ = book(ann, "reports", "01T10:00", gets: "01T10:06")

    wait(24h)
    expect status_of(bo, db) == "waiting"
    expect act(ann, broken, "clear").status() == 403
    cleared = act(ida, broken, "clear")
    expect starts_in(cleared, "moved")
      == [(db, "02T10:06"), (web, "02T11:06"), (late.text_at("id"), "02T12:06")]
    expect not cleared.contains("blocked_by")
    expect act(ida, broken, "clear").text_at("error") == "wrong_stage"
  })
}

test "a release stays blocked until every failure around it is cleared" {
  with_company((Company { ida, ann, bo }) => {
    (api, reports) = (book(ann, "api", "01T10:00"), book(bo, "reports", "01T10:00"))
    db = book(bo, "db", "01T10:00", gets: "01T11:00")
    wait(65m)
    _ = act(ann, api, "fail")
    _ = act(bo, reports, "fail")
    expect starts_in(act(ida, api, "clear"), "moved") == []
    expect bo.get("/releases/{db}").text_at("blocked_by") == reports
    expect starts_in(act(ida, reports, "clear"), "moved") == [(db, "01T11:00")]
  })
}

test "clearing a failure gives back what's left of its rollback time" {
  with_night_owls((Company { ida, ann, bo }) => {
    db = book(ann, "db", "01T09:01")
    wait(2m)
    expect act(ann, db, "fail").text_at("end") == march("01T09:23")
    api = release_in(ask(bo, "api", not_before: none))
    expect api.status == "waiting"

    cleared = act(ida, db, "clear")
    expect cleared.text_at("end") == march("01T09:02")
    expect starts_in(cleared, "moved") == [(api.id, "01T09:03")]
  })
}

test "a release can be found to have failed after its success was reported" {
  with_company((Company { ann, bo, .. }) => {
    api = book(ann, "api", "01T10:00")
    (begun, next) =
      (book(bo, "db", "01T10:00", gets: "01T11:00"), book(bo, "db", "01T10:00", gets: "01T12:00"))
    wait(2h)
    _ = act(ann, api, "succeed")
    failed = act(ann, api, "fail")
    expect starts_in(failed, "moved") == [(next, "waiting")]
    expect starts_in(failed, "at_risk") == [(begun, "01T11:00")]
  })
}

test "a release that an admin stopped partway can be found to have failed" {
  with_company((Company { ida, ann, bo }) => {
    (api, db) = (book(ann, "api", "01T10:00"), book(bo, "db", "01T10:00", gets: "01T11:00"))
    never_began = book(ann, "api", "01T10:00", gets: "01T12:00")
    _ = act(ann, never_began, "cancel")
    wait(65m)
    _ = act(ida, api, "cancel")
    expect act(bo, api, "fail").status() == 403
    failed = act(ann, api, "fail")
    expect failed.status() == 200 and starts_in(failed, "moved") == [(db, "waiting")]
    expect failed.text_at("start") == march("01T10:00")
    expect starts_in(act(ida, api, "clear"), "moved") == [(db, "01T11:00")]

    wait(3h)
    expect act(ann, never_began, "fail").text_at("error") == "wrong_stage"
  })
}

test "an admin can report a cleared release failed again, and its owner can't" {
  with_company((Company { ida, ann, bo }) => {
    db = book(ann, "db", "01T10:00")
    wait(65m)
    _ = act(ann, db, "fail")
    _ = act(ida, db, "clear")
    reports = book(bo, "reports", "08T09:00")

    wait(2h)
    expect act(ann, db, "fail").status() == 403 and act(bo, db, "fail").status() == 403
    failed = act(ida, db, "fail")
    expect failed.status() == 200 and starts_in(failed, "moved") == [(reports, "waiting")]
    expect bo.get("/releases/{reports}").text_at("blocked_by") == db
    expect history_in(failed) == ["failed by ann", "cleared by ida", "failed by ida"]
    expect act(ida, db, "fail").status() == 409

    // Its rollback time runs from this report.
    expect failed.text_at("start") == march("01T10:00")
    expect act(ida, ask_emergency(ann, "db"), "approve").text_at("start") == march("01T12:26")
    expect starts_in(act(ida, db, "clear"), "moved").has((reports, "08T09:00"))
  })
}

test "only an emergency on the failed system goes before the failure is cleared" {
  with_company((Company { ida, ann, bo }) => {
    broken = book(ann, "api", "01T10:00")
    wait(65m)
    _ = act(ann, broken, "fail")
    (neighbor, fix) = (ask_emergency(bo, "db"), ask_emergency(ann, "api"))
    expect act(ida, neighbor, "approve").text_at("blocked_by") == broken
    expect act(ida, fix, "approve").text_at("start") == march("01T10:26")  // after the rollback

    wait(30m)
    expect starts_in(act(ida, broken, "clear"), "moved") == [(neighbor, "01T11:26")]
  })
}

test "related systems that have both failed each get their fix, after both rollbacks" {
  with_company((Company { ida, ann, bo }) => {
    (db, api) = (book(ann, "db", "01T10:00"), book(ann, "api", "01T10:00", gets: "01T11:00"))
    wait(3h)
    _ = act(ann, db, "fail")
    wait(5m)
    expect act(ann, api, "fail").text_at("end") == march("01T12:26")

    (db_fix, api_fix, web_fix) =
      (ask_emergency(bo, "db"), ask_emergency(bo, "api"), ask_emergency(bo, "web"))
    for fix in [db_fix, api_fix, web_fix] { expect act(ida, fix, "approve").status() == 200 }
    calendar = ida.get("/calendar")
    expect starts_in(calendar, "order") == [(db_fix, "01T12:26"), (api_fix, "01T13:26")]
    expect starts_in(calendar, "waiting") == [(web_fix, "waiting")]

    cleared = act(ida, db, "clear")
    expect starts_in(cleared, "moved") == [(db_fix, "waiting"), (api_fix, "01T12:26")]
    expect cleared.text_at("moved.0.blocked_by") == api
  })
}
