// Which of the releases that are under way a reply lists as `at_risk`. Those that have lost their
// owners are in removals.tests.
import server/scenarios { wait }
import ./helpers {
  Company, act, ask, ask_emergency, book, freeze, set_hours, starts_in, with_company, with_team,
}

with scenarios

test "a release that has begun stays, and is reported if a freeze or new hours cut into it" {
  with_company((Company { ida, ann, .. }) => {
    api = book(ann, "api", "01T10:00")
    wait(1h)
    expect starts_in(freeze(ida, "01T11:00", "01T12:00"), "at_risk") == []
    expect starts_in(set_hours(ida, "ann", "09:00", "10:59"), "at_risk") == [(api, "01T10:00")]
    expect starts_in(set_hours(ida, "ann", "09:00", "11:00"), "at_risk") == []
    frozen = freeze(ida, "01T10:59", "01T12:00")
    expect starts_in(frozen, "at_risk") == [(api, "01T10:00")] and starts_in(frozen, "moved") == []
  })
}

test "an emergency that's under way is at risk while a failure on its system is rolled back" {
  with_company((Company { ida, ann, .. }) => {
    broken = book(ann, "api", "01T10:00")
    fix = ask_emergency(ann, "api", "01T11:00")
    _ = act(ida, fix, "approve")
    wait(125m)
    expect starts_in(act(ann, broken, "fail"), "at_risk") == [(fix, "01T11:00")]

    wait(21m)
    expect starts_in(set_hours(ida, "ann", "09:00", "17:00"), "at_risk") == []
  })
}

test "a fix that's under way is at risk just while a related failure is rolled back" {
  with_company((Company { ida, ann, .. }) => {
    (db, api) = (book(ann, "db", "01T10:00"), book(ann, "api", "01T10:00", gets: "01T11:00"))
    blog = book(ann, "blog", "01T10:00")
    wait(3h)
    _ = act(ann, db, "fail")
    fix = ask_emergency(ann, "db")
    _ = act(ida, fix, "approve")
    wait(30m)
    expect starts_in(act(ann, blog, "fail"), "at_risk") == []
    expect starts_in(act(ann, api, "fail"), "at_risk") == [(fix, "01T12:21")]

    wait(20m)
    expect starts_in(set_hours(ida, "ann", "09:00", "17:00"), "at_risk") == [(fix, "01T12:21")]
    wait(1m)
    expect starts_in(set_hours(ida, "ann", "09:00", "17:00"), "at_risk") == []

    // Without a failure of its own, it's no longer a fix.
    expect starts_in(act(ida, db, "clear"), "at_risk") == [(fix, "01T12:21")]
  })
}

test "a follower that's under way is at risk once a prerequisite has fallen through" {
  actions: List<Text> = each(["fail"], ["fail", "clear"], ["cancel"])
  with_team((Company { ida, ann, bo }) => {
    db = book(ann, "db", "01T10:00")
    blog = book(bo, "blog", "01T00:00", after: [db], gets: "01T11:00")
    wait(125m)
    expect starts_in(set_hours(ida, "bo", "09:00", "17:00"), "at_risk") == []
    for action in actions {
      reply = act(ida, db, action)
      expect starts_in(reply, "at_risk") == [(blog, "01T11:00")] and starts_in(reply, "moved") == []
      expect ask(bo, "blog", "08T09:00", after: [db]).text_at("error") == "wrong_stage"
    }

    wait(55m)
    expect starts_in(set_hours(ida, "bo", "09:00", "17:00"), "at_risk") == []
  })
}
