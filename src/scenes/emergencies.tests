// Approving emergencies, and the times that they get.
import server/scenarios { wait }
import ./helpers { Company, act, ask_emergency, book, freeze, march, starts_in, with_company }

with scenarios

test "an emergency displaces routine work once it's approved, and returns the new order" {
  with_company((Company { ida, ann, bo }) => {
    (web, api, blog) = (
      book(ann, "web", "01T10:00"),
      book(bo, "api", "01T10:00", gets: "01T11:00"),
      book(bo, "blog", "01T10:00"),
    )
    last = book(ann, "web", "01T10:00", gets: "01T12:00")
    fix = ask_emergency(bo, "db")
    _ = freeze(ida, "09T00:00", "10T00:00")
    expect ann.get("/releases/{web}").text_at("start") == march("01T10:00")
    expect ann.get("/calendar").text_at("awaiting_approval.0.id") == fix
    expect act(bo, fix, "approve").status() == 403
    expect act(ida, web, "approve").text_at("error") == "wrong_stage"

    approved = act(ida, fix, "approve")
    expect approved.text_at("history.0.by") == "ida"
    expect starts_in(approved, "order") == [
      (fix, "01T10:00"),
      (blog, "01T10:00"),
      (web, "01T11:00"),
      (api, "01T12:00"),
      (last, "01T13:00"),
    ]
    expect act(ida, fix, "approve").text_at("error") == "wrong_stage"
  })
}

test "an emergency goes in a freeze and at night, and behind those approved before it" {
  with_company((Company { ida, ann, .. }) => {
    _ = freeze(ida, "01T09:00", "09T00:00")
    (second, first) = (ask_emergency(ann, "api", "01T23:00"), ask_emergency(ida, "db", "01T23:00"))
    _ = act(ida, first, "approve")
    expect starts_in(act(ida, second, "approve"), "order")
      == [(first, "01T23:00"), (second, "02T00:00")]
    expect starts_in(act(ida, first, "cancel"), "moved") == [(second, "01T23:00")]
  })
}

test "an emergency waits for a release that has begun, and moves up if that ends early" {
  with_company((Company { ida, ann, bo }) => {
    begun = book(ann, "api", "01T10:00")
    wait(100m)
    fix = ask_emergency(bo, "db")
    expect starts_in(act(ida, fix, "approve"), "order") == [(begun, "01T10:00"), (fix, "01T11:00")]
    expect starts_in(act(ann, begun, "succeed"), "moved") == [(fix, "01T10:41")]
  })
}

// `simulate` tries a crash, a power loss, a full disk and a failed sync at each write in turn.
test "whatever fails, an approval is saved together with what it displaces" {
  with_company((Company { ida, ann, bo }) => {
    (api, fix) = (book(ann, "api", "01T10:00"), ask_emergency(bo, "db"))
    approval = simulate(() => act(ida, fix, "approve"))
    order = starts_in(ann.get("/calendar"), "order")
    if order != [(fix, "01T10:00"), (api, "01T11:00")] {
      expect order == [(api, "01T10:00")] and approval.end is not :status(200)
    }
  })
}
