// The quotas of open releases, and of emergencies that await approval.
import tasks
import server/scenarios { Reply, TestClient, wait }
import ./helpers {
  Company, act, ask, ask_emergency, book, is_over_quota, record_system, set_hours, short,
  with_company, with_night_owls,
}

with scenarios

fn try_emergency(by: TestClient) -> Reply { ask(by, "db", "08T10:00", emergency: true) }

test "each person may have 10 emergencies awaiting approval" {
  (is_admin, makes_room) = (each(false, true), each("approve", "cancel"))
  with_company((Company { ida, bo, .. }) => {
    (asker, other) = if is_admin { (ida, bo) } else { (bo, ida) }
    _ = set_hours(ida, "ida", "09:00", "17:00")
    asked = List.filled_by(10, _ => ask_emergency(asker, "db"))
    expect is_over_quota(try_emergency(asker))
    expect ask(asker, "api").status() == 201 and try_emergency(other).status() == 201

    expect act(ida, asked[3], makes_room).status() == 200
    expect try_emergency(asker).status() == 201
    expect is_over_quota(try_emergency(asker))
  })
}

test "emergencies that are asked for at the same moment don't get past the quota" {
  with_company((Company { bo, .. }) => {
    for _ in 0..8 { _ = ask_emergency(bo, "db") }
    statuses = simulate(only: [], () => tasks.map_index(3, _ => try_emergency(bo).status()))
    expect statuses.sorted() == [201, 201, 409]
  })
}

test "a failure counts against the quota of routine releases until it's cleared" {
  set_time_limit(10m)
  with_night_owls((Company { ida, ann, bo }) => {
    db = book(ann, "db", "01T09:01", short)
    wait(2m)
    expect act(ann, db, "succeed").status() == 200
    for _ in 0..999 { expect ask(ann, "blog", "08T00:00", short).status() == 201 }
    expect act(ann, db, "fail").status() == 200
    expect is_over_quota(ask(bo, "blog"))

    expect act(ida, db, "clear").status() == 200
    expect ask(bo, "blog").status() == 201
    expect is_over_quota(ask(bo, "blog"))
  })
}

test "late failures don't use up the room for emergencies" {
  set_time_limit(10m)
  with_night_owls((Company { ida, ann, bo }) => {
    succeeded = List.filled_by(100, number => {
      expect record_system(ida, "s{number}").status() == 200
      book(ann, "s{number}", "01T09:01", short)
    })

    wait(2m)
    for id in succeeded { expect act(ann, id, "succeed").status() == 200 }
    for _ in 0..1_000 { expect ask(ann, "blog", "08T00:00", short).status() == 201 }

    for id in succeeded { expect act(ann, id, "fail").status() == 200 }

    for number in 0..100 {
      fix = ask_emergency(ida, if number == 0 { "s0" } else { "db" }, "08T00:00")
      expect act(ida, fix, "approve").status() == 200
    }

    expect is_over_quota(try_emergency(ida)) and is_over_quota(ask(bo, "db"))
  })
}
