// The helpers that scenes share. A scene runs the real server on a simulated network, disk and
// clock, and starts just after 09:00 UTC on Monday 2027-03-01.
import json
import server/scenarios { Reply, TestClient, anonymous, as_user, wait }
import ../hours { Shift, Weekday }
import ../main { with_server }
import ../referee { Calendar }
import ../times { Period }

// ---- Settings for a scene

// Ida is the admin. Ann and Bo are developers who work from 09:00 to 17:00.
pub data Company { ida: TestClient, ann: TestClient, bo: TestClient }

pub fn with_company(scene: fn(Company)) {
  with_server(() => {
    ida = log_in("ida")
    record_systems(ida)
    for name in ["ann", "bo"] {
      expect add_person(ida, name).status() == 201
      expect set_hours(ida, name, "09:00", "17:00").status() == 200
    }

    scene(Company { ida, ann: log_in("ann"), bo: log_in("bo") })
  })
}

// Here Ida works from 09:00 to 17:00 too.
pub fn with_team(scene: fn(Company)) {
  with_company(company => {
    expect set_hours(company.ida, "ida", "09:00", "17:00").status() == 200
    scene(company)
  })
}

// Here Ann and Bo work at all hours, so a release can be booked for the next minute, 09:01.
pub fn with_night_owls(scene: fn(Company)) {
  with_company(company => {
    for name in ["ann", "bo"] {
      expect set_daily_hours(company.ida, name, 0, 0).status() == 200
    }

    scene(company)
  })
}

// Ann and Bo work at all hours, and Ida from 09:00 to 17:00. It's 11:00, and the scene gets the id
// of Ann's db release, which has just ended.
pub fn with_finished_release(scene: fn(Company, Text)) {
  with_night_owls(company => {
    expect set_hours(company.ida, "ida", "09:00", "17:00").status() == 200
    db = book(company.ann, "db", "01T10:00")
    wait(2h)
    scene(company, db)
  })
}

// web depends on api, which depends on db. So does reports, and blog stands alone.
pub fn record_systems(ida: TestClient) {
  expect record_system(ida, "db").status() == 200
  expect record_system(ida, "api", ["db"]).status() == 200
  expect record_system(ida, "web", ["api"]).status() == 200
  expect record_system(ida, "reports", ["db"]).status() == 200
  expect record_system(ida, "blog").status() == 200
}

// ---- Times

// A time in March 2027, such as "01T09:30".
pub fn march(day_and_time: Str) -> Text { "2027-03-{day_and_time}:00Z" }

// The helpers take a time either as `march` does, or written out in full.
fn in_full(time: Str) -> Text {
  if time.contains("-") { time } else { march(time) }
}

// ---- Requests about people, systems and freezes

pub fn log_in(name: Str) -> TestClient {
  as_user(name)
    .with_login(anonymous().post("/login", "name={name}&password={name}+password", :form))
}

pub fn add_person(by: TestClient, name: Str, admin: Bool = false) -> Reply {
  person = json.object().put("name", name).put("password", "{name} password").put("admin", admin)
  by.post("/people", person.finish())
}

// Gives someone the same hours from Monday to Friday, in UTC.
pub fn set_hours(
  by: TestClient,
  name: Str,
  from: Str,
  until: Str,
  away: List<Period> = [],
) -> Reply {
  shifts: List<Shift> = [Shift { days: [:mon, :tue, :wed, :thu, :fri], from, until }]
  by.put(
    "/people/{name}/hours",
    json.object().put("zone", "UTC").put("shifts", shifts).put("away", away).finish(),
  )
}

// Gives someone the same whole hours every day, and leaves out `away`. From 0 until 0 is all day.
pub fn set_daily_hours(by: TestClient, name: Str, from: Int, until: Int) -> Reply {
  shifts: List<Shift> = [
    Shift { days: Weekday.all, from: "{from.zero_pad(2)}:00", until: "{until.zero_pad(2)}:00" },
  ]
  by.put("/people/{name}/hours", json.object().put("zone", "UTC").put("shifts", shifts).finish())
}

// Makes this the only absence of someone who works from 09:00 to 17:00.
pub fn give_leave(by: TestClient, name: Str, from: Str, until: Str) -> Reply {
  period = json.object().put("from", in_full(from)).put("until", in_full(until))
  set_hours(by, name, "09:00", "17:00", [json.decode<Period>(period.finish())])
}

pub fn record_system(by: TestClient, name: Str, depends_on: List<Text> = []) -> Reply {
  by.put("/systems/{name}", json.object().put("depends_on", depends_on).finish())
}

pub fn freeze(by: TestClient, from: Str, until: Str) -> Reply {
  period = json.object().put("from", in_full(from)).put("until", in_full(until))
  by.post("/freezes", period.put("reason", "launch").finish())
}

// ---- Requests about releases

// A release's minutes, which come to an hour unless a test says otherwise.
pub data Length { rollout: Int = 10, observation: Int = 30, rollback: Int = 20 }

pub const short = Length { rollout: 1, observation: 0, rollback: 1 }

pub fn lasting(minutes: Int) -> Length { Length { observation: minutes - 30 } }

// Asks for a release. A field that's none is left out of the body.
pub fn ask(
  by: TestClient,
  system: Str,
  not_before: Str? = "01T10:00",
  length: Length = Length {},
  after: List<Text>? = none,
  emergency: Bool = false,
  summary: Str? = "a release",
) -> Reply {
  body = ReleaseBody {
    system,
    summary,
    rollout_minutes: length.rollout,
    observation_minutes: length.observation,
    rollback_minutes: length.rollback,
    not_before: not_before.map(time => in_full(time)),
    emergency,
    after,
  }

  by.post("/releases", json.encode(body))
}

data ReleaseBody is json.Json {
  system: Text,
  summary: Text?,
  rollout_minutes: Int,
  observation_minutes: Int,
  rollback_minutes: Int,
  not_before: Text?,
  emergency: Bool,
  after: List<Text>?,
}

// Asks for a routine release, and returns its id. It has to get just the time that was asked for,
// unless `gets` names another, or is "waiting".
pub fn book(
  by: TestClient,
  system: Str,
  not_before: Str,
  length: Length = Length {},
  after: List<Text>? = none,
  gets: Str? = none,
) -> Text {
  reply = ask(by, system, not_before, length, after)
  expect reply.status() == 201 and texts_at(reply, "after") == (after else [])
  if gets == "waiting" {
    expect reply.text_at("status") == "waiting"
  } else {
    expect reply.text_at("start") == in_full(gets else not_before)
  }

  reply.text_at("id")
}

// Asks for an emergency, expects it to await approval, and returns its id.
pub fn ask_emergency(by: TestClient, system: Str, not_before: Str = "01T10:00") -> Text {
  reply = ask(by, system, not_before, emergency: true)
  expect reply.status() == 201 and reply.text_at("status") == "awaiting_approval"
  reply.text_at("id")
}

pub fn act(by: TestClient, id: Str, action: Str) -> Reply { by.post("/releases/{id}/{action}", "") }

pub fn drop(by: TestClient, id: Str, other: Str) -> Reply {
  by.delete("/releases/{id}/after/{other}")
}

pub fn hand_over(by: TestClient, id: Str, to: Str) -> Reply {
  by.post("/releases/{id}/handover", json.object().put("to", to).finish())
}

pub fn status_of(by: TestClient, id: Str) -> Text { by.get("/releases/{id}").text_at("status") }

pub fn waiting_for(by: TestClient, id: Str) -> List<Text> {
  texts_at(by.get("/releases/{id}"), "waiting_for")
}

pub fn read_calendar(by: TestClient) -> Calendar { json.decode<Calendar>(by.get("/calendar").body) }

// ---- Reading a reply

// A release, as a reply shows it.
pub data Seen is json.Json { id: Text, status: Text, start: Text? }

// Its start, such as "01T09:30", or else "waiting".
pub fn Seen.when(self) -> Text {
  if @status == "waiting" { return "waiting" }
  time = @start else panic("it isn't waiting, and has no start")
  time[8..16]
}

// The release that a reply is about.
pub fn release_in(reply: Reply) -> Seen { json.decode<Seen>(reply.body) }

// The releases in one of a reply's lists, such as "moved".
pub fn releases_in(reply: Reply, list: Str) -> List<Seen> {
  json.decode<List<Seen>>(reply.json_at(list))
}

pub fn release_ids_in(reply: Reply, list: Str) -> List<Text> {
  releases_in(reply, list).map(release => release.id)
}

// The id and the `when` of each release in a list.
pub fn starts_in(reply: Reply, list: Str) -> List<(Text, Text)> {
  releases_in(reply, list).map(release => (release.id, release.when()))
}

// A field that's a list of plain strings, such as "after".
pub fn texts_at(reply: Reply, field: Str) -> List<Text> {
  json.decode<List<Text>>(reply.json_at(field))
}

// A release's owner and start, such as "bo 08T09:00".
pub fn owner_and_start(reply: Reply) -> Text {
  "{reply.text_at("owner")} {release_in(reply).when()}"
}

// Each entry of a release's history, such as "canceled by ann" or "handed_over by ann to bo".
pub fn history_in(reply: Reply) -> List<Text> {
  json.parse(reply.body).at("history").items().map(event => {
    to = if event.at("to").opt_text() is some(name) { " to {name}" } else { "" }
    "{event.at("action").text()} by {event.at("by").text()}{to}"
  })
}

pub fn is_wrong_stage(reply: Reply) -> Bool {
  reply.status() == 409 and reply.text_at("error") == "wrong_stage"
}

pub fn is_over_quota(reply: Reply) -> Bool {
  reply.status() == 409 and reply.text_at("error") == "over_quota"
}
