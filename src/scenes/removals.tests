// What becomes of the releases of someone who is removed.
import random
import tasks
import server/scenarios { TestClient, kill, move_clock, start, wait }
import ./helpers {
  Company, act, add_person, ask, ask_emergency, book, hand_over, history_in, lasting, log_in,
  owner_and_start, read_calendar, record_system, release_ids_in, set_daily_hours, starts_in,
  status_of, with_company, with_night_owls, with_team,
}

with scenarios

test "when someone leaves, their releases that haven't begun are canceled" {
  with_company((Company { ida, ann, .. }) => {
    (begun, later) = (book(ann, "api", "01T10:00"), book(ann, "api", "01T10:00", gets: "01T11:00"))
    wait(1h)
    expect starts_in(ida.delete("/people/ann"), "at_risk") == [(begun, "01T10:00")]
    expect status_of(ida, later) == "canceled"

    // A newcomer with the same name doesn't inherit them.
    _ = add_person(ida, "ann")
    wait(1h)
    expect act(log_in("ann"), begun, "succeed").status() == 403
  })
}

test "a removal lists what it cancels, and leaves an emergency that's under way at risk" {
  with_night_owls((Company { ida, ann, bo }) => {
    (broken, running) = (book(ann, "db", "01T09:01"), ask_emergency(bo, "blog", "01T09:00"))
    _ = act(ida, running, "approve")
    wait(2m)
    _ = act(ann, broken, "fail")
    routine = book(bo, "blog", "08T09:00")
    (fix, unapproved) = (ask_emergency(bo, "db", "01T09:00"), ask_emergency(bo, "web", "01T09:00"))
    expect act(ida, fix, "approve").text_at("status") == "booked"
    follower = book(ann, "blog", "08T09:00", after: [routine], gets: "08T10:00")

    removed = ida.delete("/people/bo")
    expect release_ids_in(removed, "at_risk") == [running]
    expect release_ids_in(removed, "canceled") == [routine, fix, unapproved]
    for at in 0..3 { expect removed.text_at("canceled.{at}.status") == "canceled" }
    expect release_ids_in(removed, "moved") == [follower]

    expect add_person(ida, "bo").status() == 201
    start([])
    expect release_ids_in(record_system(ida, "mail"), "at_risk") == [running]
    expect ida.delete("/people/bo").json_at("canceled") == "[]"
    expect release_ids_in(act(ida, running, "cancel"), "at_risk") == []
  })
}

test "a release that was handed over is canceled when its new owner leaves, and not its old one" {
  with_team((Company { ida, ann, .. }) => {
    (db, blog) = (book(ann, "db", "08T09:00"), book(ann, "blog", "08T09:00"))
    _ = hand_over(ann, db, "bo")
    _ = ida.delete("/people/ann")
    expect status_of(ida, blog) == "canceled"
    expect owner_and_start(ida.get("/releases/{db}")) == "bo 08T09:00"

    saved = ida.get("/releases").body
    kill()
    start([])
    expect ida.get("/releases").body == saved

    _ = ida.delete("/people/bo")
    expect status_of(ida, db) == "canceled"
    expect history_in(ida.get("/releases/{db}")) == ["handed_over by ann to bo", "canceled by ida"]
  })
}

test "a release that's handed to someone as he's removed isn't left without an owner" {
  with_team((Company { ida, ann, .. }) => {
    db = book(ann, "db", "08T09:00")
    statuses = simulate(only: [], () => tasks.map_index(2, i => {
      if i == 0 { ida.delete("/people/bo").status() } else { hand_over(ann, db, "bo").status() }
    }))

    if status_of(ann, db) == "canceled" {
      expect statuses == [200, 200]
    } else {
      expect statuses == [200, 400] and owner_and_start(ann.get("/releases/{db}")) == "ann 08T09:00"
    }
  })
}

// Every release as it's shown, by its id.
fn all_releases(by: TestClient) -> Map<Text, Text> {
  page = by.get("/releases?limit=200")
  Map.of_pairs(List.filled_by(page.int_at("releases.size"), at => {
    (page.text_at("releases.{at}.id"), page.json_at("releases.{at}"))
  }))
}

// Ida has no hours, but she's still here, so that doesn't put her emergencies at risk.
test "a removal's reply has every release that it changed or left with no owner, and no other" {
  var rng = random.new(each(0..16))
  with_night_owls((Company { ida, ann, bo }) => {
    var asked = List<Text>()
    for _ in 0..16 {
      (who, system) = (rng.below(4), ["web", "reports", "blog"][rng.below(3)])
      (asker, emergency) = ([ida, ann, bo, bo][who], who == 0 or rng.below(2) == 0)
      asked.push(ask(asker, system, "01T09:00", lasting(30), emergency: emergency).text_at("id"))
      if rng.below(4) > 0 { _ = act(ida, asked[asked.size - 1], "approve") }
      action = ["fail", "clear", "succeed", "cancel"][rng.below(4)]
      _ = act(ida, asked[rng.below(asked.size)], action)
      move_clock(1m * rng.below(10))
    }

    (before, now) = (all_releases(ida), Clock.now())
    at_risk = release_ids_in(record_system(ida, "mail"), "at_risk")
      + read_calendar(ida).order
        .filter(each => each.owner == "bo" and each.start is some(start) and start <= now)
        .map(each => each.id)

    removed = ida.delete("/people/bo")
    expect Set.of(release_ids_in(removed, "at_risk")) == Set.of(at_risk)
    (after, moved) = (all_releases(ida), release_ids_in(removed, "moved"))
    changed = asked.filter(id => after[id] != before[id] and not moved.has(id))
    expect removed.json_at("canceled") == "[{changed.map(id => after[id]).join(",")}]"

    _ = add_person(ida, "bo")
    _ = set_daily_hours(ida, "bo", 0, 0)
    expect Set.of(release_ids_in(record_system(ida, "mail"), "at_risk")) == Set.of(at_risk)
  })
}
