// What the reads of releases show, even as a minute turns during a write.
import tasks
import server/scenarios {
  Reply, TestClient, kill, move_clock, power_loss, set_disk_fault, start, wait,
}
import ./helpers {
  Company, act, ask_emergency, book, freeze, hand_over, lasting, march, record_system,
  release_ids_in, release_in, releases_in, set_daily_hours, starts_in, status_of, with_company,
  with_night_owls,
}

with scenarios

test "the calendar shows what's booked in order, what waits and what failed" {
  with_company((Company { ann, bo, .. }) => {
    later = book(bo, "blog", "01T14:00")
    (blog, api, db) = (
      book(bo, "blog", "01T10:00"),
      book(ann, "api", "01T10:00"),
      book(ann, "db", "01T10:00", gets: "01T11:00"),
    )
    wait(65m)
    _ = act(ann, api, "fail")
    calendar = bo.get("/calendar")
    expect starts_in(calendar, "order") == [(blog, "01T10:00"), (later, "01T14:00")]
    expect starts_in(calendar, "waiting") == [(db, "waiting")]
    expect starts_in(calendar, "failures") == [(api, "01T10:00")]

    page = bo.get("/releases?limit=3")
    expect release_ids_in(page, "releases") == [db, api, blog]
    expect starts_in(bo.get("/releases?cursor={page.text_at("next")}"), "releases")
      == [(later, "01T14:00")]
  })
}

fn until_next_minute() -> Duration { Clock.now().round_down(1m) + 1m - Clock.now() }

// The routes that can show a release of api as begun.
fn reads_of(id: Str) -> List<Text> {
  ["/releases/{id}", "/calendar", "/releases", "/systems/api/suspects"]
}

// The id and the start of each release that a read shows as begun. Every suspect has begun.
fn shown_begun(by: TestClient, path: Str) -> List<(Text, Text)> {
  reply = by.get(path)
  shown = match path {
    "/systems/api/suspects" => return starts_in(reply, "suspects")
    "/calendar" => releases_in(reply, "order")
    "/releases" => releases_in(reply, "releases")
    else => [release_in(reply)]
  }

  shown.filter(each => each.status == "rolling_out").map(each => (each.id, each.when()))
}

// Makes a write a second before the next minute, on a disk that takes `delay` to save it, and keeps
// reading meanwhile. Returns its reply, and whatever the reads showed as begun.
fn write_as_minute_turns(
  reader: TestClient,
  paths: [Text],
  delay: Duration,
  write: fn() -> Reply,
) -> (Reply, List<(Text, Text)>) {
  move_clock(until_next_minute() - 1s)
  set_disk_fault(:slow(delay))
  (reply, seen) = tasks.all(
    () => write(),
    () => tasks.map_index(paths.size, at => {
      var begun = List<(Text, Text)>()
      for _ in 0..8 {
        _ = tasks.sleep(400ms)
        begun.append(shown_begun(reader, paths[at]))
      }

      begun
    }),
  )

  set_disk_fault(:ok)
  (reply, seen.flat_map(begun => begun))
}

test "a release that an approval is displacing as its minute comes isn't shown as begun" {
  read = each(0..4)
  with_night_owls((Company { ida, ann, .. }) => {
    (api, fix) = (book(ann, "api", "01T09:01"), ask_emergency(ida, "db", "01T09:00"))
    (approved, seen) =
      write_as_minute_turns(ann, [reads_of(api)[read]], 2s, () => act(ida, fix, "approve"))
    expect starts_in(approved, "order") == [(fix, "01T09:01"), (api, "01T10:01")]
    expect not seen.has((api, "01T09:01"))
  })
}

test "a release that's being canceled as its minute comes isn't shown as begun" {
  with_night_owls((Company { ann, .. }) => {
    api = book(ann, "api", "01T09:01")
    (canceled, seen) = write_as_minute_turns(ann, reads_of(api), 2s, () => act(ann, api, "cancel"))
    expect canceled.status() == 200 and seen == []
  })
}

test "with no write in progress, a release shows as begun at once, and then stays" {
  read = each(0..4)
  with_night_owls((Company { ida, ann, .. }) => {
    (api, fix) = (book(ann, "api", "01T09:01"), ask_emergency(ida, "db", "01T09:00"))
    wait(until_next_minute() - 50ms)
    expect shown_begun(ann, reads_of(api)[read]) == []
    wait(until_next_minute() + 1ms)
    expect shown_begun(ann, reads_of(api)[read]) == [(api, "01T09:01")]
    expect until_next_minute() > 59900ms

    expect act(ann, api, "cancel").status() == 403
    expect starts_in(act(ida, fix, "approve"), "order") == [(api, "01T09:01"), (fix, "01T10:01")]
  })
}

// Each kind of write that can move, cancel or hand on a booking.
type Upset = approval | cancellation | freeze | hours | dependency | failure | handover | removal

// Ann's api is booked for 10:01, which is the next minute. Her db release has just ended, Bo's on
// blog is under way, and Ida has asked for an emergency on db.
data Stakes { api: Text, db: Text, fix: Text }

fn with_stakes(scene: fn(Company, Stakes)) {
  with_night_owls(company => {
    Company { ida, ann, bo } = company
    (db, api) = (book(ann, "db", "01T09:01", lasting(30)), book(ann, "api", "01T10:01"))
    _ = book(bo, "blog", "01T09:30")
    move_clock(1h)
    scene(company, Stakes { api, db, fix: ask_emergency(ida, "db", "01T09:00") })
  })
}

fn Stakes.upset(self, company: Company, how: Upset) -> Reply {
  Company { ida, ann, .. } = company
  match how {
    :approval => act(ida, @fix, "approve")
    :cancellation => act(ann, @api, "cancel")
    :freeze => freeze(ida, "01T10:00", "01T11:00")
    :hours => set_daily_hours(ida, "ann", 12, 18)
    :dependency => record_system(ida, "blog", ["api"])
    :failure => act(ann, @db, "fail")
    :handover => hand_over(ann, @api, "ida")
    :removal => ida.delete("/people/ann")
  }
}

// Rule 6, from a reader's side.
fn expect_unmoved(by: TestClient, seen: [(Text, Text)]) {
  for (id, start) in Set.of(seen) {
    release = by.get("/releases/{id}")
    expect release.contains("\"start\":\"{march(start)}\"")
  }
}

test "whatever is being saved, and for however long, what's been shown as begun stays" {
  (how, delay) = (each(Upset.all), each(2s, 10s))
  with_stakes((company, stakes) => {
    (reply, seen) = write_as_minute_turns(
      company.bo,
      reads_of(stakes.api),
      delay,
      () => stakes.upset(company, how),
    )
    expect reply.status() is 200 | 201
    expect not company.bo.get("/releases/{stakes.api}").contains(march("01T10:01"))
    expect_unmoved(company.bo, seen)
  })
}

test "in any order of a write and reads, what's been shown as begun stays" {
  lead = 1ms * each(1, 3, 5)
  with_stakes((company, stakes) => {
    move_clock(until_next_minute() - lead)
    (approved, seen) = simulate(
      only: [],
      () => tasks.all(
        () => stakes.upset(company, :approval),
        () => reads_of(stakes.api).flat_map(path => shown_begun(company.bo, path)),
      ),
    )

    (api, fix) = (stakes.api, stakes.fix)
    order = starts_in(approved, "order")[1..]
    expect order == [(fix, "01T10:01"), (api, "01T11:01")]
      or order == [(api, "01T10:01"), (fix, "01T11:01")]
    expect_unmoved(company.bo, seen)
  })
}

// The store can't say whether such a write was saved, and a restart may find that it was.
test "reads go on while the disk is failing, and what they show as begun stays" {
  loses_power = each(false, true)
  with_stakes((company, stakes) => {
    set_disk_fault(:error)
    expect stakes.upset(company, :approval).text_at("error") == "unsure"
    move_clock(1m)
    seen = reads_of(stakes.api).flat_map(path => shown_begun(company.bo, path))
    if loses_power { power_loss() } else { kill() }
    set_disk_fault(:ok)
    start([])
    expect_unmoved(company.bo, seen)
  })
}

test "a release shows as begun on a full disk, and on one that has recovered" {
  is_full = each(true, false)
  with_stakes((company, stakes) => {
    set_disk_fault(if is_full { :full } else { :error })
    expect stakes.upset(company, :cancellation).status() == if is_full { 507 } else { 503 }
    wait(1m)
    if not is_full { set_disk_fault(:ok) }
    expect status_of(company.bo, stakes.api) == "rolling_out"
  })
}
