// These tests run the real server on a simulated network, disk and clock. Each starts just after
// 09:00 UTC on Monday 2027-03-01.
import json
import random
import tasks
import server/access_test { Customer }
import server/request_search
import server/scenarios {
  Reply, TestClient, kill, move_clock, power_loss, set_disk_fault, start, wait,
}
import ./referee { Calendar, Listed, Referee }
import ./scenes/helpers {
  Company, Length, act, add_person, ask, ask_emergency, book, drop, freeze, hand_over,
  is_wrong_stage, lasting, log_in, march, read_calendar, record_system, release_ids_in, release_in,
  releases_in, set_daily_hours, starts_in, status_of, with_company, with_night_owls,
}

pub fn with_server(scene: fn()) {
  scenarios.run(main, settings: ["ADMIN_NAME=ida", "ADMIN_PASSWORD=ida password"], scene)
}

test "the calendar shows what's booked in order, what waits and what failed" with scenarios {
  with_company((Company { ann, bo, .. }) => {
    later = book(bo, "blog", "01T14:00")
    (blog, api, db) = (
      book(bo, "blog", "01T10:00"),
      book(ann, "api", "01T10:00"),
      book(ann, "db", "01T10:00", gets: "01T11:00"),
    )
    wait(65m)
    _ = act(ann, api, "fail")
    calendar = bo.get("/calendar")
    expect starts_in(calendar, "order") == [(blog, "01T10:00"), (later, "01T14:00")]
    expect starts_in(calendar, "waiting") == [(db, "waiting")]
    expect starts_in(calendar, "failures") == [(api, "01T10:00")]

    page = bo.get("/releases?limit=3")
    expect release_ids_in(page, "releases") == [db, api, blog]
    expect starts_in(bo.get("/releases?cursor={page.text_at("next")}"), "releases")
      == [(later, "01T14:00")]
  })
}

fn until_next_minute() -> Duration { Clock.now().round_down(1m) + 1m - Clock.now() }

// The routes that can show a release of api as begun.
fn reads_of(id: Str) -> List<Text> {
  ["/releases/{id}", "/calendar", "/releases", "/systems/api/suspects"]
}

// The id and the start of each release that a read shows as begun. Every suspect has begun.
fn shown_begun(by: TestClient, path: Str) -> List<(Text, Text)> {
  reply = by.get(path)
  shown = match path {
    "/systems/api/suspects" => return starts_in(reply, "suspects")
    "/calendar" => releases_in(reply, "order")
    "/releases" => releases_in(reply, "releases")
    else => [release_in(reply)]
  }

  shown.filter(each => each.status == "rolling_out").map(each => (each.id, each.when()))
}

// Makes a write a second before the next minute, on a disk that takes `delay` to save it, and keeps
// reading meanwhile. Returns its reply, and whatever the reads showed as begun.
fn write_as_minute_turns(
  reader: TestClient,
  paths: [Text],
  delay: Duration,
  write: fn() -> Reply,
) -> (Reply, List<(Text, Text)>) {
  move_clock(until_next_minute() - 1s)
  set_disk_fault(:slow(delay))
  (reply, seen) = tasks.all(
    () => write(),
    () => tasks.map_index(paths.size, at => {
      var begun = List<(Text, Text)>()
      for _ in 0..8 {
        _ = tasks.sleep(400ms)
        begun.append(shown_begun(reader, paths[at]))
      }

      begun
    }),
  )

  set_disk_fault(:ok)
  (reply, seen.flat_map(begun => begun))
}

test "a release that an approval is displacing as its minute comes isn't shown as begun"
    with scenarios {
  read = each(0..4)
  with_night_owls((Company { ida, ann, .. }) => {
    (api, fix) = (book(ann, "api", "01T09:01"), ask_emergency(ida, "db", "01T09:00"))
    (approved, seen) =
      write_as_minute_turns(ann, [reads_of(api)[read]], 2s, () => act(ida, fix, "approve"))
    expect starts_in(approved, "order") == [(fix, "01T09:01"), (api, "01T10:01")]
    expect not seen.has((api, "01T09:01"))
  })
}

test "a release that's being canceled as its minute comes isn't shown as begun" with scenarios {
  with_night_owls((Company { ann, .. }) => {
    api = book(ann, "api", "01T09:01")
    (canceled, seen) = write_as_minute_turns(ann, reads_of(api), 2s, () => act(ann, api, "cancel"))
    expect canceled.status() == 200 and seen == []
  })
}

test "with no write in progress, a release shows as begun at once, and then stays" with scenarios {
  read = each(0..4)
  with_night_owls((Company { ida, ann, .. }) => {
    (api, fix) = (book(ann, "api", "01T09:01"), ask_emergency(ida, "db", "01T09:00"))
    wait(until_next_minute() - 50ms)
    expect shown_begun(ann, reads_of(api)[read]) == []
    wait(until_next_minute() + 1ms)
    expect shown_begun(ann, reads_of(api)[read]) == [(api, "01T09:01")]
    expect until_next_minute() > 59900ms

    expect act(ann, api, "cancel").status() == 403
    expect starts_in(act(ida, fix, "approve"), "order") == [(api, "01T09:01"), (fix, "01T10:01")]
  })
}

// Each kind of write that can move, cancel or hand on a booking.
type Upset = approval | cancellation | freeze | hours | dependency | failure | handover | removal

// Ann's api is booked for 10:01, which is the next minute. Her db release has just ended, Bo's on
// blog is under way, and Ida has asked for an emergency on db.
data Stakes { api: Text, db: Text, fix: Text }

fn with_stakes(scene: fn(Company, Stakes)) {
  with_night_owls(company => {
    Company { ida, ann, bo } = company
    (db, api) = (book(ann, "db", "01T09:01", lasting(30)), book(ann, "api", "01T10:01"))
    _ = book(bo, "blog", "01T09:30")
    move_clock(1h)
    scene(company, Stakes { api, db, fix: ask_emergency(ida, "db", "01T09:00") })
  })
}

fn Stakes.upset(self, company: Company, how: Upset) -> Reply {
  Company { ida, ann, .. } = company
  match how {
    :approval => act(ida, @fix, "approve")
    :cancellation => act(ann, @api, "cancel")
    :freeze => freeze(ida, "01T10:00", "01T11:00")
    :hours => set_daily_hours(ida, "ann", 12, 18)
    :dependency => record_system(ida, "blog", ["api"])
    :failure => act(ann, @db, "fail")
    :handover => hand_over(ann, @api, "ida")
    :removal => ida.delete("/people/ann")
  }
}

// Rule 6, from a reader's side.
fn expect_unmoved(by: TestClient, seen: [(Text, Text)]) {
  for (id, start) in Set.of(seen) {
    release = by.get("/releases/{id}")
    expect release.contains("\"start\":\"{march(start)}\"")
  }
}

test "whatever is being saved, and for however long, what's been shown as begun stays"
    with scenarios {
  (how, delay) = (each(Upset.all), each(2s, 10s))
  with_stakes((company, stakes) => {
    (reply, seen) = write_as_minute_turns(
      company.bo,
      reads_of(stakes.api),
      delay,
      () => stakes.upset(company, how),
    )
    expect reply.status() is 200 | 201
    expect not company.bo.get("/releases/{stakes.api}").contains(march("01T10:01"))
    expect_unmoved(company.bo, seen)
  })
}

test "in any order of a write and reads, what's been shown as begun stays" with scenarios {
  lead = 1ms * each(1, 3, 5)
  with_stakes((company, stakes) => {
    move_clock(until_next_minute() - lead)
    (approved, seen) = simulate(
      only: [],
      () => tasks.all(
        () => stakes.upset(company, :approval),
        () => reads_of(stakes.api).flat_map(path => shown_begun(company.bo, path)),
      ),
    )

    (api, fix) = (stakes.api, stakes.fix)
    order = starts_in(approved, "order")[1..]
    expect order == [(fix, "01T10:01"), (api, "01T11:01")]
      or order == [(api, "01T10:01"), (fix, "01T11:01")]
    expect_unmoved(company.bo, seen)
  })
}

// The store can't say whether such a write was saved, and a restart may find that it was.
test "reads go on while the disk is failing, and what they show as begun stays" with scenarios {
  loses_power = each(false, true)
  with_stakes((company, stakes) => {
    set_disk_fault(:error)
    expect stakes.upset(company, :approval).text_at("error") == "unsure"
    move_clock(1m)
    seen = reads_of(stakes.api).flat_map(path => shown_begun(company.bo, path))
    if loses_power { power_loss() } else { kill() }
    set_disk_fault(:ok)
    start([])
    expect_unmoved(company.bo, seen)
  })
}

test "a release shows as begun on a full disk, and on one that has recovered" with scenarios {
  is_full = each(true, false)
  with_stakes((company, stakes) => {
    set_disk_fault(if is_full { :full } else { :error })
    expect stakes.upset(company, :cancellation).status() == if is_full { 507 } else { 503 }
    wait(1m)
    if not is_full { set_disk_fault(:ok) }
    expect status_of(company.bo, stakes.api) == "rolling_out"
  })
}

type Step =
  | request
  | emergency
  | report
  | clear
  | freeze
  | lift
  | change_hours
  | change_dependency
  | follow
  | drop
  | hand_over

// Requests and reports come most often, so that the calendar fills up.
const plain_steps: List<Step> = Step.all.filter(step => step is not :follow | :drop | :hand_over)
  + [:request, :request, :request, :request, :emergency, :report]

const steps_with_followers: List<Step> = plain_steps + [:follow, :follow, :follow, :follow, :drop]
const steps_with_handovers: List<Step> = steps_with_followers + List.filled(5, Step.hand_over)

// Returns the id of the release that the step ended, if it ended one.
fn take_step(
  company: Company,
  edit referee: Referee,
  edit rng: random.Rng,
  steps: [Step],
  before: Calendar,
  now: Moment,
) -> Text {
  ida = company.ida
  systems = referee.depends_on.keys()
  system = systems[rng.below(systems.size)]
  (owner, client) = if rng.below(2) == 0 { ("ann", company.ann) } else { ("bo", company.bo) }
  soon = now + 1m * rng.below(240)
  step = steps[rng.below(steps.size)]
  match step {
    :request | :emergency | :follow => {
      (observation, emergency) = (rng.below(100), step is :emergency)
      listed = (before.order + before.waiting).map(each => each.id)
      after = listed.filter(_ => step is :follow and rng.below(listed.size) < 2)
      length = Length { rollout: 5, observation, rollback: 15 }
      var reply = ask(client, system, "{soon}", length, copy after.first_items(10), emergency)
      if emergency { reply = act(ida, reply.text_at("id"), "approve") }
      release = json.decode<Listed>(reply.body)
      expect release.start == referee.earliest(release, 1m * (observation + 20), soon, before, now)
      expect emergency
        or read_calendar(ida).order.filter(each => each.id != release.id) == before.order
    }
    :report => if not before.order.is_empty() {
      id = before.order[rng.below(min(before.order.size, 3))].id
      action = ["fail", "fail", "succeed", "cancel"][rng.below(4)]
      if act(ida, id, action).status() == 200 {
        if action != "succeed" { referee.fallen_through.add(id) }
        return id
      }
    }
    :drop => if before.waiting.first_where(each => not each.waiting_for.is_empty()) is some(held) {
      expect drop(ida, held.id, held.after[rng.below(held.after.size)]).status() == 200
    }
    :hand_over => {
      listed = before.order + before.waiting
      release = listed.get(rng.below(listed.size + 1)) else return ""
      to = if release.owner == "ann" { "bo" } else { "ann" }
      reply = hand_over(client, release.id, to)
      if release.owner != owner {
        expect reply.status() == 403
      } else if release.emergency or (release.start is some(start) and start <= now) {
        expect is_wrong_stage(reply)
      } else {
        expect reply.status() == 200 and reply.text_at("owner") == to
      }
    }
    :clear => if before.failures.first() is some(failed) {
      expect act(ida, failed.id, "clear").status() == 200
    }
    :freeze => {
      until = soon + 1m * (1 + rng.below(180))
      referee.freezes.push((freeze(ida, "{soon}", "{until}").text_at("id"), soon, until))
    }
    :lift => if referee.freezes.pop() is some((id, _, _)) {
      expect ida.delete("/freezes/{id}").status() == 200
    }
    :change_hours => {
      (from, until) = (6 + rng.below(6), 14 + rng.below(6))
      expect set_daily_hours(ida, owner, from, until).status() == 200
      referee.hours[owner] = (from, until)
    }
    :change_dependency => {
      depends_on = systems.filter(_ => rng.below(5) == 0)
      reply = record_system(ida, system, depends_on)
      if reply.status() == 200 {
        referee.depends_on[system] = depends_on
      } else {
        expect reply.text_at("error") == "under_way"
      }
    }
  }

  ""
}

test "a busy day or two passes the referee" with scenarios {
  set_time_limit(5m)
  steps = each(plain_steps, steps_with_followers, steps_with_handovers)
  var rng = random.new(each(0..8))
  with_company(company => {
    var referee = Referee {
      depends_on: Map.of_pairs([
        ("db", []),
        ("api", ["db"]),
        ("web", ["api"]),
        ("reports", ["db"]),
        ("blog", []),
      ]),
      hours: Map.of_pairs([("ann", (9, 17)), ("bo", (9, 17))]),
    }

    for name in ["ann", "bo"] { _ = set_daily_hours(company.ida, name, 9, 17) }
    for _ in 0..100 {
      wait(1m * rng.below(40))
      (now, before) = (Clock.now().round_down(1m), read_calendar(company.ida))
      closed = take_step(company, edit referee, edit rng, steps, before, now)
      referee.judge(before, read_calendar(company.ida), closed, now)
    }
  })
}

// One company shares everything, so each of these is a pair of colleagues. Their releases pass
// through every stage.
fn set_up_colleagues(name: Str) -> Customer {
  ida = log_in("ida")
  for person in ["{name}", "{name}2"] {
    _ = add_person(ida, person)
    _ = set_daily_hours(ida, person, 0, 0)
  }

  _ = ida.put("/people/{name}/password", json.object().put("password", "{name} password").finish())
  same_password =
    json.object().put("old_password", "{name} password").put("new_password", "{name} password")
  _ = log_in(name).post("/password", same_password.finish())

  (developer, leaver) = (log_in(name), log_in("{name}2"))
  (system, neighbor) = ("{name}-db", "{name}-api")
  _ = record_system(ida, "{name}-typo")
  _ = ida.delete("/systems/{name}-typo")
  _ = record_system(ida, system)
  _ = record_system(ida, neighbor, [system])
  _ = freeze(ida, "20T00:00", "21T00:00")
  broken = ask(developer, system, "01T00:00").text_at("id")
  wait(41m)
  for action in ["succeed", "fail", "clear"] { _ = act(ida, broken, action) }
  _ = ask(developer, neighbor, "01T00:00")
  _ = act(developer, ask(developer, system, "02T00:00").text_at("id"), "cancel")
  _ = act(ida, ask_emergency(developer, system), "approve")
  (patch, booked) = (ask_emergency(developer, neighbor), ask(developer, system).text_at("id"))
  follower = ask(developer, neighbor, "08T09:00", after: [patch, booked]).text_at("id")
  _ = drop(developer, follower, booked)
  _ = hand_over(leaver, ask(leaver, neighbor, "03T00:00").text_at("id"), name)
  _ = ida.delete("/people/{name}2")

  Customer {
    people: [ida, developer],
    refused: [
      (
        developer,
        "POST PUT DELETE /systems/* /freezes/* /people/* /releases/:id/approve /releases/:id/clear",
      ),
      (leaver, "/* except /login /healthz"),
    ],
  }
}

test "no route serves a stranger or a leaver, or lets a developer act as an admin" with scenarios {
  set_time_limit(5m)
  access_test.run(with_server, set_up_colleagues, [:shared("/*")])
}

test "no sequence of requests breaks a rule, panics or gets a 500" (seed: request_search.Seed)
    with scenarios {
  set_time_limit(5m)
  request_search.run(with_server, seed, set_up_colleagues)
}
