// Recording systems and their dependencies.
import server/scenarios { anonymous, kill, start }
import ../main { with_server }
import ./helpers { Company, ask_emergency, log_in, record_system, record_systems, with_company }

with scenarios

test "a system depends on recorded systems, which survive a crash" {
  with_server(() => {
    ida = log_in("ida")
    expect record_system(ida, "api", ["db"]).text_at("field") == "depends_on[0]"
    expect record_system(ida, "db").status() == 200
    kill()
    start([])
    expect record_system(ida, "api", ["db", "db"]).json_at("depends_on") == `["db"]`
    expect record_system(ida, "API").status() == 400
    expect ida.put("/systems/api", `{}`).status() == 400
    expect record_system(anonymous(), "web").status() == 401
  })
}

test "a system's name has up to 64 letters" {
  with_server(() => {
    ida = log_in("ida")
    expect record_system(ida, "a".repeat(64)).status() == 200
    expect record_system(ida, "a".repeat(65)).status() == 400
  })
}

test "a system shows what it's related to, even through a cycle" {
  with_server(() => {
    ida = log_in("ida")
    record_systems(ida)
    expect ida.get("/systems").int_at("systems.size") == 5
    expect ida.get("/systems/web").json_at("related") == `["api","db"]`
    expect ida.get("/systems/db").json_at("related") == `["api","reports","web"]`
    expect ida.get("/systems/mail").status() == 404

    expect record_system(ida, "db", ["web"]).status() == 200
    expect ida.get("/systems/web").json_at("related") == `["api","db","reports"]`
  })
}

test "a system can be removed only while nothing names it" {
  with_company((Company { ida, ann, .. }) => {
    _ = ask_emergency(ann, "blog")
    expect ida.delete("/systems/blog").text_at("error") == "in_use"
    expect ida.delete("/systems/api").text_at("error") == "in_use"
    expect ida.delete("/systems/web").status() == 204
    expect ida.delete("/systems/web").status() == 404
    expect ida.delete("/systems/api").status() == 204
  })
}
