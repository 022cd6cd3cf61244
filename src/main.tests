// Starts the server for a scene, and tests every route at once. The other scenes are in scenes/,
// with a file for each subject.
import json
import server/access_test { Customer }
import server/request_search
import server/scenarios { wait }
import ./scenes/helpers {
  act, add_person, ask, ask_emergency, drop, freeze, hand_over, log_in, record_system,
  set_daily_hours,
}

pub fn with_server(scene: fn()) {
  scenarios.run(main, settings: ["ADMIN_NAME=ida", "ADMIN_PASSWORD=ida password"], scene)
}

// One company shares everything, so each of these is a pair of colleagues. Their releases pass
// through every stage.
fn set_up_colleagues(name: Str) -> Customer {
  ida = log_in("ida")
  for person in ["{name}", "{name}2"] {
    _ = add_person(ida, person)
    _ = set_daily_hours(ida, person, 0, 0)
  }

  _ = ida.put("/people/{name}/password", json.object().put("password", "{name} password").finish())
  same_password =
    json.object().put("old_password", "{name} password").put("new_password", "{name} password")
  _ = log_in(name).post("/password", same_password.finish())

  (developer, leaver) = (log_in(name), log_in("{name}2"))
  (system, neighbor) = ("{name}-db", "{name}-api")
  _ = record_system(ida, "{name}-typo")
  _ = ida.delete("/systems/{name}-typo")
  _ = record_system(ida, system)
  _ = record_system(ida, neighbor, [system])
  _ = freeze(ida, "20T00:00", "21T00:00")
  broken = ask(developer, system, "01T00:00").text_at("id")
  wait(41m)
  for action in ["succeed", "fail", "clear"] { _ = act(ida, broken, action) }
  _ = ask(developer, neighbor, "01T00:00")
  _ = act(developer, ask(developer, system, "02T00:00").text_at("id"), "cancel")
  _ = act(ida, ask_emergency(developer, system), "approve")
  (patch, booked) = (ask_emergency(developer, neighbor), ask(developer, system).text_at("id"))
  follower = ask(developer, neighbor, "08T09:00", after: [patch, booked]).text_at("id")
  _ = drop(developer, follower, booked)
  _ = hand_over(leaver, ask(leaver, neighbor, "03T00:00").text_at("id"), name)
  _ = ida.delete("/people/{name}2")

  Customer {
    people: [ida, developer],
    refused: [
      (
        developer,
        "POST PUT DELETE /systems/* /freezes/* /people/* /releases/:id/approve /releases/:id/clear",
      ),
      (leaver, "/* except /login /healthz"),
    ],
  }
}

test "no route serves a stranger or a leaver, or lets a developer act as an admin" with scenarios {
  set_time_limit(5m)
  access_test.run(with_server, set_up_colleagues, [:shared("/*")])
}

test "no sequence of requests breaks a rule, panics or gets a 500" (seed: request_search.Seed)
    with scenarios {
  set_time_limit(5m)
  request_search.run(with_server, seed, set_up_colleagues)
}
