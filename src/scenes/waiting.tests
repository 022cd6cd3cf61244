// Releases that have no time, and their places in line.
import server/scenarios { wait }
import ./helpers {
  Company, act, ask, ask_emergency, book, freeze, give_leave, hand_over, lasting, march, set_hours,
  starts_in, waiting_for, with_company, with_finished_release,
}

with scenarios

test "releases wait out an endless freeze, and then get their times back" {
  with_company((Company { ida, ann, bo }) => {
    (api, db) = (book(ann, "api", "01T10:00"), book(bo, "db", "01T10:00", gets: "01T11:00"))
    frozen = freeze(ida, "01T09:30", "9999-01-01T00:00:00Z")
    expect starts_in(frozen, "moved") == [(api, "waiting"), (db, "waiting")]
    expect starts_in(ida.delete("/freezes/{frozen.text_at("id")}"), "moved")
      == [(api, "01T10:00"), (db, "01T11:00")]
  })
}

test "a waiting release keeps its place in line while unrelated work is booked" {
  with_company((Company { ida, ann, bo }) => {
    first = book(ann, "api", "01T10:00")
    expect starts_in(set_hours(ida, "ann", "09:00", "09:30"), "moved") == [(first, "waiting")]
    second = book(bo, "api", "01T10:00")
    expect act(ida, ask_emergency(bo, "blog", "01T15:00"), "approve").status() == 200
    expect starts_in(set_hours(ida, "ann", "09:00", "17:00"), "moved")
      == [(first, "01T10:00"), (second, "01T11:00")]
  })
}

test "a release that waited out a year's leave doesn't take this month's bookings with it" {
  with_company((Company { ida, ann, bo }) => {
    api = book(ann, "api", "01T10:00")
    leave = give_leave(ida, "ann", "01T00:00", "2028-03-03T00:00:00Z")
    expect starts_in(leave, "moved") == [(api, "waiting")]
    db = book(bo, "db", "08T10:00")
    blog = book(bo, "blog", "08T10:00")

    // Her return is now within 366 days, so the next write books her release.
    wait(72h)
    canceled = act(bo, blog, "cancel")
    expect starts_in(canceled, "moved") == [(api, "03T09:00")]
    expect canceled.text_at("moved.0.start") == "2028-03-03T09:00:00Z"
    expect bo.get("/releases/{db}").text_at("start") == march("08T10:00")
  })
}

test "a blocked release isn't put off by an unrelated booking that moves" {
  with_company((Company { ida, ann, bo }) => {
    broken = book(bo, "blog", "01T10:00")
    api = book(ann, "api", "01T12:00")
    blog = book(bo, "blog", "01T13:00")
    wait(65m)
    _ = act(bo, broken, "fail")
    leave = give_leave(ida, "ann", "01T00:00", "29T00:00")
    expect starts_in(leave, "moved") == [(api, "29T09:00")]
    expect starts_in(act(ida, broken, "clear"), "moved") == [(blog, "01T13:00")]
  })
}

test "a waiting release doesn't put off a booking that's displaced behind it" {
  with_company((Company { ida, ann, bo }) => {
    api = book(ann, "api", "01T11:00")
    blog = book(bo, "blog", "01T11:30")
    expect starts_in(set_hours(ida, "ann", "09:00", "09:30"), "moved") == [(api, "waiting")]

    // This runs until 16:30, over the place where Ann's waits.
    expect ask(bo, "db", "01T10:00", lasting(390)).text_at("end") == march("01T16:30")
    expect starts_in(act(ida, ask_emergency(bo, "blog", "01T11:00"), "approve"), "moved")[1..]
      == [(blog, "01T12:00")]
  })
}

test "a waiting release goes back with its owner's related booking, and with nobody else's" {
  is_hers = each(true, false)
  with_company((Company { ida, ann, bo }) => {
    broken = book(bo, "reports", "01T10:00")
    api = book(ann, "api", "08T13:00", lasting(180))
    db = book(if is_hers { ann } else { bo }, "db", "08T16:00")
    wait(65m)
    expect starts_in(act(bo, broken, "fail"), "moved") == [(db, "waiting")]
    expect starts_in(freeze(ida, "08T13:00", "08T15:00"), "moved") == [(api, "09T09:00")]
    expect starts_in(act(ida, broken, "clear"), "moved")
      == [(db, if is_hers { "09T12:00" } else { "08T16:00" })]
  })
}

test "a waiting release goes back unseen with a held follower that's ahead of it, and stays back" {
  with_finished_release((Company { ida, ann, bo }, broken) => {
    (first, second) = (book(ann, "blog", "08T09:00"), book(ann, "blog", "08T10:00"))
    follower = book(ann, "blog", "08T09:00", after: [first, second], gets: "08T11:00")
    db = book(bo, "db", "09T09:00")
    _ = act(ann, broken, "fail")
    _ = act(ann, second, "cancel")

    _ = give_leave(ida, "ida", "08T00:00", "22T00:00")
    expect starts_in(hand_over(ann, first, "ida"), "moved") == [(first, "22T09:00")]
    expect starts_in(act(ida, broken, "clear"), "moved") == [(db, "22T10:00")]
    expect waiting_for(ann, follower) == [second]
  })
}

test "a request that never had a booking takes the first gap that fits, even before an earlier one" {
  with_finished_release((Company { ida, ann, bo }, broken) => {
    api = book(bo, "api", "08T10:00")
    _ = act(ann, broken, "fail")
    longer = ask(ann, "db", "08T09:00", lasting(120)).text_at("id")
    shorter = ask(ann, "db", "08T09:00").text_at("id")
    _ = act(ida, broken, "clear")
    expect starts_in(ann.get("/calendar"), "order")
      == [(shorter, "08T09:00"), (api, "08T10:00"), (longer, "08T11:00")]
  })
}
