// Followers, and the releases that they name in `after`.
import json
import tasks
import server/scenarios { kill, start, wait }
import ./helpers {
  Company, act, ask, ask_emergency, book, drop, give_leave, march, release_in, set_hours, starts_in,
  texts_at, waiting_for, with_company, with_finished_release, with_team,
}

with scenarios

test "a follower is booked after its prerequisite, whoever owns it" {
  with_team((Company { ida, ann, bo }) => {
    db = book(ann, "db", "08T15:00")
    blog = book(bo, "blog", "08T09:00", after: [db], gets: "08T16:00")
    _ = book(ida, "web", "08T09:00", after: [blog], gets: "09T09:00")
    reports = ask(bo, "reports", "08T09:00")
    expect release_in(reports).when() == "08T09:00"
    expect texts_at(reports, "after") == [] and texts_at(reports, "waiting_for") == []
  })
}

test "a request names up to 10 different releases that still stand" {
  with_team((Company { bo, .. }) => {
    blogs = List.filled_by(11, _ => ask(bo, "blog", "08T09:00").text_at("id"))
    expect ask(bo, "api", "08T09:00", after: blogs).status() == 400
    api = book(bo, "api", "08T09:00", after: copy blogs[..10], gets: "09T11:00")
    with_null = `{"system":"api","summary":"a release","rollout_minutes":10,"observation_minutes":30,"rollback_minutes":20,"after":null}`
    for (field, refused) in [
      ("after[0]", ask(bo, "api", "08T09:00", after: ["unknown"])),
      ("after[1]", ask(bo, "api", "08T09:00", after: [blogs[0], blogs[0]])),
      ("after", ask(bo, "api", "08T09:00", after: [blogs[0]], emergency: true)),
      ("after", bo.post("/releases", with_null)),
    ] {
      expect refused.status() == 400 and refused.text_at("field") == field
    }

    _ = act(bo, blogs[10], "cancel")
    refused = ask(bo, "api", "08T09:00", after: [blogs[10]])
    expect refused.status() == 409 and refused.text_at("error") == "wrong_stage"
    expect ask(bo, "api", "08T09:00", after: [blogs[10], "unknown"]).status() == 400
    expect ask(bo, "api", "08T09:00", after: [api]).status() == 201
    expect ask(bo, "api", "08T09:00", after: [], emergency: true).status() == 201
    expect bo.get("/releases").int_at("releases.size") == 14
  })
}

test "leave moves a release, its followers and theirs, and they don't come back" {
  with_team((Company { ida, ann, bo }) => {
    db = book(ann, "db", "08T09:00")
    api = book(bo, "api", "08T09:00", after: [db], gets: "08T10:00")
    blog = book(ida, "blog", "08T09:00", after: [api], gets: "08T11:00")
    _ = book(ida, "reports", "09T09:00")
    expect starts_in(give_leave(ida, "ann", "08T00:00", "22T00:00"), "moved")
      == [(db, "22T09:00"), (api, "22T10:00"), (blog, "22T11:00")]
    expect starts_in(set_hours(ida, "ann", "09:00", "17:00", away: []), "moved") == []
  })
}

test "a follower that still fits stays when its prerequisite is displaced" {
  with_team((Company { ida, ann, bo }) => {
    db = book(ann, "db", "08T09:00")
    his = book(bo, "blog", "08T09:00", after: [db], gets: "08T10:00")
    hers = book(ida, "blog", "08T14:00", after: [db])
    fix = ask_emergency(ann, "api", "08T09:00")
    approved = act(ida, fix, "approve")
    moved: List<(Text, Text)> = [(fix, "08T09:00"), (db, "08T10:00"), (his, "08T11:00")]
    expect starts_in(approved, "moved") == moved
    expect starts_in(approved, "order") == moved + [(hers, "08T14:00")]
  })
}

test "a follower of an emergency waits when it does, and doesn't move up with it" {
  with_team((Company { ida, ann, bo }) => {
    broken = book(ann, "web", "01T10:00")
    first = ask_emergency(ann, "api", "08T09:00")
    second = ask_emergency(ann, "api", "08T09:00")
    for fix in [first, second] { _ = act(ida, fix, "approve") }
    blog = book(bo, "blog", "08T09:00", after: [second], gets: "08T11:00")
    expect starts_in(act(ida, first, "cancel"), "moved") == [(second, "08T09:00")]

    wait(65m)
    expect starts_in(act(ann, broken, "fail"), "moved") == [(second, "waiting"), (blog, "waiting")]
    expect starts_in(act(ida, broken, "clear"), "moved")
      == [(second, "08T09:00"), (blog, "08T11:00")]
  })
}

test "a prerequisite only has to be over, and its success frees its rollback time" {
  with_team((Company { ann, bo, .. }) => {
    db = book(ann, "db", "01T10:00")
    wait(100m)
    _ = book(bo, "blog", "01T00:00", after: [db], gets: "01T11:00")
    expect starts_in(act(ann, db, "succeed"), "moved") == []
    unreported = book(bo, "web", "01T00:00", after: [db], gets: "01T10:41")
    wait(2h)
    _ = book(bo, "blog", "01T00:00", after: [unreported], gets: "01T12:41")
  })
}

test "followers wait for an emergency's approval, which books them" {
  with_team((Company { ida, ann, bo }) => {
    fix = ask_emergency(ann, "db", "08T13:00")
    blog = book(bo, "blog", "08T09:00", after: [fix], gets: "waiting")
    reports = book(ida, "reports", "08T09:00", after: [blog], gets: "waiting")
    expect waiting_for(bo, blog) == [fix] and waiting_for(bo, reports) == [blog]

    approved = act(ida, fix, "approve")
    expect starts_in(approved, "moved")
      == [(fix, "08T13:00"), (blog, "08T14:00"), (reports, "08T15:00")]
    expect texts_at(approved, "moved.1.waiting_for") == []
  })
}

test "a follower that would wait is still refused if it would have no opening" {
  with_company((Company { ida, ann, bo }) => {
    fix = ask_emergency(ann, "db")

    // She has no hours.
    expect ask(ida, "blog", "08T09:00", after: [fix]).text_at("error") == "no_opening"

    // This ends with the last of Bo's shifts that can be booked.
    last = ask(ann, "db", "2028-02-29T16:00:00Z")
    expect last.text_at("end") == "2028-02-29T17:00:00Z"
    expect ask(bo, "blog", "08T09:00", after: [last.text_at("id")]).text_at("error") == "no_opening"
    expect ask(bo, "blog", "08T09:00", after: [fix, last.text_at("id")]).text_at("error")
      == "no_opening"
  })
}

test "only a waiting release lists what holds it, in the order of `after`" {
  with_team((Company { ida, ann, bo }) => {
    (first, booked) = (ask_emergency(ann, "db"), book(ann, "db", "08T09:00"))
    second = ask_emergency(ann, "api")
    blog = book(bo, "blog", "08T09:00", after: [second, booked, first], gets: "waiting")
    _ = act(ida, first, "cancel")
    expect texts_at(bo.get("/calendar"), "waiting.0.waiting_for") == [second, first]
    expect texts_at(act(bo, blog, "cancel"), "waiting_for") == []
  })
}

test "a follower of a failed release waits, even once that's cleared, until it drops it" {
  with_finished_release((Company { ida, ann, bo }, db) => {
    blog = book(bo, "blog", "08T09:00", after: [db])
    expect starts_in(act(ann, db, "fail"), "moved") == [(blog, "waiting")]
    expect waiting_for(bo, blog) == [db] and not bo.get("/releases/{blog}").contains("blocked_by")
    expect starts_in(act(ida, db, "clear"), "moved") == [] and waiting_for(bo, blog) == [db]

    expect drop(ann, blog, db).status() == 403
    dropped = drop(bo, blog, db)
    expect dropped.status() == 200 and release_in(dropped).when() == "08T09:00"
    expect texts_at(dropped, "after") == [] and starts_in(dropped, "at_risk") == []
    expect starts_in(dropped, "moved") == [(blog, "08T09:00")]
    event = json.object().put("action", "dropped").put("by", "bo").put("at", march("01T11:00"))
    expect dropped.json_at("history") == "[{event.put("release", db).finish()}]"
    expect drop(bo, blog, db).status() == 404
  })
}

test "a follower that has begun stays, and doesn't pass on its prerequisite's failure" {
  with_finished_release((Company { ida, ann, bo }, db) => {
    blog = book(bo, "blog", "01T00:00", after: [db], gets: "01T11:01")
    wait(5m)
    (web, reports) =
      (book(ida, "web", "08T09:00", after: [blog]), book(ida, "reports", "08T09:00", after: [db]))
    failed = act(ann, db, "fail")
    expect starts_in(failed, "at_risk") == [(blog, "01T11:01")]
    expect starts_in(failed, "moved") == [(web, "waiting"), (reports, "waiting")]
    expect failed.text_at("moved.0.blocked_by") == db and waiting_for(ida, web) == []
    expect failed.text_at("moved.1.blocked_by") == db and waiting_for(ida, reports) == [db]
    expect drop(bo, blog, db).status() == 409
      and drop(ida, blog, db).text_at("error") == "wrong_stage"
  })
}

test "a follower of a canceled release keeps its place in line, even through a restart" {
  with_team((Company { ida, ann, bo }) => {
    (db, blog) = (book(ann, "db", "08T09:00"), book(ida, "blog", "08T13:00"))
    api = book(bo, "api", "08T09:00", after: [db, blog], gets: "08T14:00")
    expect starts_in(ida.delete("/people/ann"), "moved") == [(api, "waiting")]
    expect waiting_for(bo, api) == [db]
    web = book(ida, "web", "08T14:00")

    saved = ida.get("/releases").body
    kill()
    start([])
    expect ida.get("/releases").body == saved

    dropped = drop(ida, api, db)
    expect texts_at(dropped, "after") == [blog] and dropped.text_at("history.0.by") == "ida"
    expect starts_in(dropped, "moved") == [(api, "08T14:00"), (web, "08T15:00")]
  })
}

test "a booked follower stays when it drops a prerequisite, and no longer moves with it" {
  with_team((Company { ida, ann, bo }) => {
    db = book(ann, "db", "08T15:00")
    blog = book(bo, "blog", "08T09:00", after: [db], gets: "08T16:00")
    dropped = drop(bo, blog, db)
    expect release_in(dropped).when() == "08T16:00" and starts_in(dropped, "moved") == []
    expect starts_in(give_leave(ida, "ann", "08T00:00", "22T00:00"), "moved") == [(db, "22T09:00")]
  })
}

test "a drop is refused for who asks, then for what it names, and then for the stage" {
  with_team((Company { ida, ann, bo }) => {
    db = book(ann, "db", "08T09:00")
    blog = book(bo, "blog", "08T09:00", after: [db], gets: "08T10:00")
    _ = act(bo, blog, "cancel")
    expect drop(ann, blog, "unknown").status() == 403 and drop(ann, blog, db).status() == 403
    expect drop(bo, blog, blog).status() == 404 and drop(ida, "unknown", db).status() == 404
    expect drop(bo, blog, db).text_at("error") == "wrong_stage"
    expect texts_at(bo.get("/releases/{blog}"), "after") == [db]
  })
}

test "prerequisites that are dropped at the same moment are each dropped once" {
  with_team((Company { ida, ann, bo }) => {
    (first, second) = (ask_emergency(ann, "db"), ask_emergency(ann, "api"))
    blog = book(bo, "blog", "08T09:00", after: [first, second], gets: "waiting")
    drops = [(bo, first), (ida, first), (bo, second)]
    statuses =
      simulate(only: [], () => tasks.map_index(3, i => drop(drops[i].0, blog, drops[i].1).status()))
    expect statuses.sorted() == [200, 200, 404]
    shown = bo.get("/releases/{blog}")
    expect release_in(shown).when() == "08T09:00" and shown.int_at("history.size") == 2
  })
}

test "a follower that's asked for as its prerequisite is canceled isn't booked" {
  with_team((Company { ann, bo, .. }) => {
    db = book(ann, "db", "08T09:00")
    statuses = simulate(only: [], () => tasks.map_index(2, i => {
      if i == 0 {
        act(ann, db, "cancel").status()
      } else {
        ask(bo, "blog", "08T09:00", after: [db]).status()
      }
    }))

    calendar = bo.get("/calendar")
    expect starts_in(calendar, "order") == []
    expect statuses == if calendar.int_at("waiting.size") == 1 { [200, 201] } else { [200, 409] }
  })
}
