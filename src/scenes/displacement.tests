// Which bookings move when the facts change, and in what order.
import server/scenarios { wait }
import ./helpers {
  Company, act, ask, ask_emergency, book, freeze, give_leave, lasting, march, record_system,
  set_hours, starts_in, with_company,
}

with scenarios

test "a freeze displaces releases in order, and lifting it moves none of them earlier" {
  with_company((Company { ida, ann, bo }) => {
    (api, db) = (book(ann, "api", "01T10:00"), book(bo, "db", "01T10:00", gets: "01T11:00"))
    _ = book(bo, "web", "01T14:00")
    frozen = freeze(ida, "01T10:59", "01T11:30")
    expect starts_in(frozen, "moved") == [(api, "01T11:30"), (db, "01T12:30")]
    expect frozen.text_at("moved.0.was") == march("01T10:00")
    expect starts_in(ida.delete("/freezes/{frozen.text_at("id")}"), "moved") == []
  })
}

test "releases that are displaced to the same minute stay in order" {
  with_company((Company { ida, ann, bo }) => {
    second = book(bo, "blog", "01T10:30")
    first = book(ann, "api", "01T10:00")
    expect starts_in(freeze(ida, "01T10:00", "01T12:00"), "moved")
      == [(first, "01T12:00"), (second, "01T12:00")]

    _ = set_hours(ida, "ann", "12:00", "13:00")
    expect starts_in(freeze(ida, "01T12:00", "01T13:00"), "moved")
      == [(first, "02T12:00"), (second, "02T12:00")]
  })
}

test "a release that's displaced to the start of one behind it stays ahead of that one" {
  with_company((Company { ida, ann, bo }) => {
    first = book(ann, "api", "01T10:00")
    second = book(bo, "blog", "01T12:00")
    _ = freeze(ida, "01T10:00", "01T12:00")
    expect starts_in(record_system(ida, "blog", ["api"]), "moved") == [(second, "01T13:00")]
    expect starts_in(ann.get("/calendar"), "order") == [(first, "01T12:00"), (second, "01T13:00")]
  })
}

test "a release moves when its owner will be away" {
  with_company((Company { ida, ann, .. }) => {
    api = book(ann, "api", "01T10:00")
    expect starts_in(give_leave(ida, "ann", "01T10:50", "03T00:00"), "moved") == [(api, "03T09:00")]
  })
}

test "a new dependency separates releases, unless both are under way" {
  with_company((Company { ida, ann, bo }) => {
    _ = book(ann, "db", "01T10:00")
    blog = book(bo, "blog", "01T10:00")
    expect starts_in(record_system(ida, "blog", ["web"]), "moved") == [(blog, "01T11:00")]

    _ = book(ann, "reports", "01T10:00", gets: "01T11:00")
    wait(2h)
    expect record_system(ida, "reports", ["blog"]).text_at("error") == "under_way"
    wait(1h)
    expect record_system(ida, "reports", ["blog"]).status() == 200
  })
}

test "one person's leave moves only the bookings of others that hers would overlap" {
  system = each("web", "api")
  with_company((Company { ida, ann, bo }) => {
    hers = book(ann, "api", "08T09:00")
    starts: List<Text> = ["08T11:00", "09T11:00", "10T11:00", "11T11:00", "12T11:00"]
    his = starts.map(start => (book(bo, system, start), start))
    last = book(bo, system, "22T09:30")

    moved: List<(Text, Text)> = [(hers, "22T09:00"), (last, "22T10:00")]
    expect starts_in(give_leave(ida, "ann", "08T00:00", "22T00:00"), "moved") == moved
    expect starts_in(bo.get("/calendar"), "order") == his + moved
  })
}

test "a booking that moves takes along its owner's related bookings, and nobody else's" {
  is_hers = each(true, false)
  with_company((Company { ida, ann, bo }) => {
    db = book(ann, "db", "08T13:00", lasting(180))
    api = book(if is_hers { ann } else { bo }, "api", "08T16:00")
    _ = freeze(ida, "08T13:00", "08T15:00")
    order = starts_in(ann.get("/calendar"), "order")
    if is_hers {
      expect order == [(db, "09T09:00"), (api, "09T12:00")]
    } else {
      expect order == [(api, "08T16:00"), (db, "09T09:00")]
    }
  })
}

test "displaced work still fits its owner's day, and isn't overtaken" {
  with_company((Company { ida, ann, bo }) => {
    _ = set_hours(ida, "ann", "09:00", "11:00")
    (api, reports) = (book(ann, "api", "01T10:00"), book(bo, "reports", "01T10:30"))
    fix = ask_emergency(bo, "db")
    expect starts_in(act(ida, fix, "approve"), "order")
      == [(fix, "01T10:00"), (api, "02T09:00"), (reports, "02T09:00")]
  })
}

test "a release that an emergency pushes into leave is followed only by what was displaced too" {
  minutes = each(60, 120)
  with_company((Company { ida, ann, bo }) => {
    _ = give_leave(ida, "ann", "15T00:00", "29T00:00")
    hers = book(ann, "api", "12T15:00", lasting(90))
    his = book(bo, "web", "12T16:30", lasting(30))
    fix = ask(ida, "db", "12T15:00", lasting(minutes), emergency: true).text_at("id")
    order = starts_in(act(ida, fix, "approve"), "order")
    if minutes == 60 {
      expect order == [(fix, "12T15:00"), (his, "12T16:30"), (hers, "29T09:00")]
    } else {
      expect order == [(fix, "12T15:00"), (hers, "29T09:00"), (his, "29T10:30")]
    }
  })
}
