// Handing a release to a new owner.
import tasks
import server/scenarios { wait }
import ./helpers {
  Company, act, ask, ask_emergency, book, drop, freeze, give_leave, hand_over, history_in,
  is_wrong_stage, lasting, march, owner_and_start, set_hours, starts_in, texts_at, with_company,
  with_finished_release, with_night_owls, with_team,
}

with scenarios

test "a handover keeps a release's slot and followers, and frees it from its old owner's hours" {
  with_team((Company { ida, ann, .. }) => {
    db = book(ann, "db", "08T09:00")
    api = book(ida, "api", "08T09:00", after: [db], gets: "08T10:00")
    (hers, follower) = (ann.get("/releases/{db}").body, ida.get("/releases/{api}").body)
    handed = hand_over(ann, db, "bo")
    expect handed.status() == 200 and handed.text_at("id") == db
    expect owner_and_start(handed) == "bo 08T09:00"
    expect starts_in(handed, "moved") == [] and starts_in(handed, "at_risk") == []

    event = `{"action":"handed_over","by":"ann","at":"2027-03-01T09:00:00Z","to":"bo"}`
    expect ann.get("/releases/{db}").body == hers
      .replace(`"owner":"ann"`, `"owner":"bo"`)
      .replace(`"history":[]`, "\"history\":[{event}]")
    expect ida.get("/releases/{api}").body == follower
    expect starts_in(give_leave(ida, "ann", "08T00:00", "22T00:00"), "moved") == []
  })
}

test "only a release's present owner or an admin hands it over" {
  with_team((Company { ida, ann, bo }) => {
    db = book(ann, "db", "08T09:00")
    expect hand_over(bo, db, "bo").status() == 403
    expect hand_over(ida, db, "bo").status() == 200
    expect act(ann, db, "cancel").status() == 403 and hand_over(ann, db, "ann").status() == 403
    expect owner_and_start(hand_over(bo, db, "ann")) == "ann 08T09:00"
    expect history_in(ann.get("/releases/{db}"))
      == ["handed_over by ida to bo", "handed_over by bo to ann"]
  })
}

test "a follower that's handed over goes on waiting for its prerequisite" {
  with_team((Company { ida, ann, .. }) => {
    fix = ask_emergency(ida, "db", "08T13:00")
    blog = book(ann, "blog", "08T09:00", after: [fix], gets: "waiting")
    handed = hand_over(ann, blog, "bo")
    expect owner_and_start(handed) == "bo waiting" and texts_at(handed, "waiting_for") == [fix]
    _ = act(ida, fix, "approve")
    expect owner_and_start(ida.get("/releases/{blog}")) == "bo 08T14:00"
  })
}

test "a release that leave has moved doesn't come back when it's handed over" {
  with_team((Company { ida, ann, .. }) => {
    db = book(ann, "db", "08T09:00")
    expect starts_in(give_leave(ida, "ann", "08T00:00", "22T00:00"), "moved") == [(db, "22T09:00")]
    expect owner_and_start(hand_over(ida, db, "bo")) == "bo 22T09:00"
  })
}

test "a handover is refused for who asks, then for who it names, and then for the stage" {
  with_team((Company { ida, ann, bo }) => {
    db = book(ann, "db", "08T09:00")
    bad_bodies = [
      `{"to":"nobody"}`,
      `{"to":"ann"}`,
      `{"to":"Ann"}`,
      `{"to":""}`,
      `{"to":null}`,
      `{}`,
      "to",
    ]
    for is_canceled in [false, true] {
      if is_canceled { _ = act(ann, db, "cancel") }
      for body in bad_bodies {
        expect ann.post("/releases/{db}/handover", body).status() == 400
        expect ida.post("/releases/{db}/handover", body).status() == 400
        expect bo.post("/releases/{db}/handover", body).status() == 403
        expect ann.post("/releases/unknown/handover", body).status() == 404
      }
    }

    expect hand_over(ann, "unknown", "bo").status() == 404
    fix = ask_emergency(ann, "api", "08T09:00")
    for id in [db, fix] {
      expect is_wrong_stage(hand_over(ann, id, "bo")) and hand_over(bo, id, "bo").status() == 403
      expect ann.get("/releases/{id}").text_at("owner") == "ann"
    }

    expect history_in(ann.get("/releases/{db}")) == ["canceled by ann"]
      and history_in(ann.get("/releases/{fix}")) == []
    _ = act(ida, fix, "approve")
    expect is_wrong_stage(hand_over(ida, fix, "bo"))
  })
}

test "a release can be handed over until it begins, and its new owner reports on it" {
  with_night_owls((Company { ann, bo, .. }) => {
    (db, blog) = (book(ann, "db", "01T09:01"), book(ann, "blog", "01T09:01"))
    expect owner_and_start(hand_over(ann, db, "bo")) == "bo 01T09:01"
    wait(1m)
    expect is_wrong_stage(hand_over(ann, blog, "bo"))
    expect act(ann, db, "fail").status() == 403 and act(bo, db, "fail").status() == 200
    expect is_wrong_stage(hand_over(bo, db, "ann"))
  })
}

test "the new owner, and not the old one, drops a prerequisite or cancels" {
  with_team((Company { ida, ann, bo }) => {
    db = book(ida, "db", "08T09:00")
    blog = book(ann, "blog", "08T09:00", after: [db], gets: "08T10:00")
    expect hand_over(ann, blog, "Bo").text_at("owner") == "bo"
    expect drop(ann, blog, db).status() == 403 and drop(bo, blog, db).status() == 200
    expect act(bo, blog, "cancel").status() == 200
  })
}

test "a booking that doesn't fit its new owner's hours moves later, with its followers" {
  with_team((Company { ida, ann, .. }) => {
    db = book(ann, "db", "08T15:00")
    blog = book(ida, "blog", "08T09:00", after: [db], gets: "08T16:00")
    _ = set_hours(ida, "bo", "09:00", "15:59")  // He'd leave a minute before a rollback ends.
    handed = hand_over(ann, db, "bo")
    expect starts_in(handed, "moved") == [(db, "09T09:00"), (blog, "09T10:00")]
    expect owner_and_start(handed) == "bo 09T09:00"
    expect handed.text_at("moved.0.was") == march("08T15:00")
    expect owner_and_start(hand_over(ida, db, "ann")) == "ann 09T09:00"
  })
}

test "a booking that a handover moves takes along its new owner's bookings, and not its old one's" {
  with_team((Company { ida, ann, bo }) => {
    _ = give_leave(ida, "bo", "09T00:00", "11T00:00")
    _ = set_hours(ida, "ann", "08:00", "18:00")
    db = book(ann, "db", "08T08:00", lasting(120))
    _ = freeze(ida, "08T10:30", "08T16:00")
    (his, hers) = (book(bo, "api", "08T16:00"), book(ann, "api", "09T09:00"))
    overlapped = book(ida, "reports", "11T10:00")
    moved: List<(Text, Text)> = [(db, "11T09:00"), (his, "11T11:00"), (overlapped, "11T11:00")]
    expect starts_in(hand_over(ann, db, "bo"), "moved") == moved
    expect starts_in(ann.get("/calendar"), "order") == [(hers, "09T09:00")] + moved
  })
}

test "a release that's handed to someone with no hours waits, and keeps its place in line" {
  with_company((Company { ida, ann, bo }) => {
    db = book(ann, "db", "08T09:00")
    blog = book(bo, "blog", "08T09:00", after: [db], gets: "08T10:00")
    handed = hand_over(ann, db, "ida")
    expect starts_in(handed, "moved") == [(db, "waiting"), (blog, "waiting")]

    api = book(ann, "api", "08T09:00")
    expect starts_in(hand_over(ida, db, "bo"), "moved")
      == [(db, "08T09:00"), (api, "08T10:00"), (blog, "08T10:00")]
  })
}

test "a release that a failure blocks is still blocked, and still first, after a handover" {
  was_booked = each(true, false)
  with_finished_release((Company { ida, ann, .. }, db) => {
    if not was_booked { _ = act(ann, db, "fail") }
    first = ask(ann, "api", "08T09:00").text_at("id")
    second = ask(ann, "api", "08T09:00").text_at("id")
    if was_booked { _ = act(ann, db, "fail") }

    handed = hand_over(ann, first, "bo")
    expect owner_and_start(handed) == "bo waiting" and handed.text_at("blocked_by") == db
    expect starts_in(act(ida, db, "clear"), "moved") == [(first, "08T09:00"), (second, "08T10:00")]
  })
}

test "a release that's handed to two people at the same moment goes to one" {
  with_team((Company { ann, .. }) => {
    (db, names) = (book(ann, "db", "08T09:00"), ["bo", "ida"])
    statuses =
      simulate(only: [], () => tasks.map_index(2, i => hand_over(ann, db, names[i]).status()))
    expect statuses.sorted() == [200, 403]
    owner = if statuses[0] == 200 { "bo" } else { "ida" }
    expect ann.get("/releases/{db}").text_at("owner") == owner
    expect history_in(ann.get("/releases/{db}")) == ["handed_over by ann to {owner}"]
  })
}

test "whatever fails, a retried handover is made once, together with its move" {
  with_company((Company { ida, ann, .. }) => {
    _ = set_hours(ida, "bo", "13:00", "17:00")
    (api, with_key) = (book(ann, "api", "01T10:00"), ann.with_header("idempotency-key", "once"))
    first_try = simulate(() => hand_over(with_key, api, "bo"))
    shown = owner_and_start(ann.get("/releases/{api}"))
    expect shown == "bo 01T13:00" or (shown == "ann 01T10:00" and first_try.end is not :status(200))
    expect owner_and_start(hand_over(with_key, api, "bo")) == "bo 01T13:00"
    expect history_in(ann.get("/releases/{api}")) == ["handed_over by ann to bo"]
  })
}
