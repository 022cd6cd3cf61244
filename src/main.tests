// These tests run the real server on a simulated network, disk and clock. Each starts just after
// 09:00 UTC on Monday 2027-03-01.
import json
import server/scenarios { Reply, TestClient, anonymous, as_user, kill, start }

fn with_server(scene: fn()) {
  scenarios.run(main, settings: ["ADMIN_NAME=ida", "ADMIN_PASSWORD=ida password"], scene)
}

fn log_in(name: Str) -> TestClient {
  as_user(name)
    .with_login(anonymous().post("/login", "name={name}&password={name}+password", :form))
}

fn record_system(by: TestClient, name: Str, depends_on: List<Text> = []) -> Reply {
  by.put("/systems/{name}", json.object().put("depends_on", depends_on).finish())
}

test "a system depends on recorded systems, which survive a crash" with scenarios {
  with_server(() => {
    ida = log_in("ida")
    expect record_system(ida, "api", ["db"]).text_at("field") == "depends_on[0]"
    expect record_system(ida, "db").status() == 200
    kill()
    start([])
    expect record_system(ida, "api", ["db", "db"]).json_at("depends_on") == `["db"]`
    expect record_system(ida, "API").status() == 400
    expect ida.put("/systems/api", `{}`).status() == 400
    expect record_system(anonymous(), "web").status() == 401
  })
}
