// Adding people, logging in and passwords.
import server/scenarios { anonymous, kill, start }
import ../main { with_server }
import ./helpers { Company, add_person, log_in, record_system, with_company }

with scenarios

test "admins add and remove people, and nobody else does" {
  with_server(() => {
    ida = log_in("ida")
    expect add_person(ida, "ann").status() == 201
    expect add_person(ida, "Ann").status() == 409
    expect add_person(ida, "a/b@example.com").text_at("field") == "name"
    expect add_person(ida, "cy@example.com").status() == 201
    expect ida.delete("/people/cy@example.com").status() == 200
    expect add_person(ida, "max", admin: true).status() == 201
    (ann, deputy) = (log_in("ann"), log_in("max"))
    expect ann.get("/people").json_at("people.2") == `{"name":"max","admin":true}`

    expect add_person(ann, "eve").status() == 403
    expect record_system(ann, "db").status() == 403
    expect ann.delete("/people/max").status() == 403
    expect deputy.delete("/people/ida").status() == 403
    expect ida.delete("/people/ida").status() == 403

    expect deputy.delete("/people/ann").status() == 200
    expect ida.delete("/people/max").status() == 200
    expect ann.get("/people").status() == 401
  })
}

test "logging out ends just that login, even through a restart" {
  with_company((Company { ann, .. }) => {
    second_login = log_in("ann")
    expect ann.post("/logout", "").status() == 204
    expect ann.get("/calendar").status() == 401 and second_login.get("/calendar").status() == 200

    kill()
    start([])
    expect ann.get("/calendar").status() == 401 and second_login.get("/calendar").status() == 200
  })
}

test "a person replaces the password that an admin gave them" {
  with_server(() => {
    _ = add_person(log_in("ida"), "ann")
    change = `{"old_password":"ann password","new_password":"known only to her"}`
    expect log_in("ann").post("/password", change).status() == 200
    expect anonymous().post("/login", "name=ann&password=ann+password", :form).status() == 401
    expect anonymous().post("/login", "name=ann&password=known+only+to+her", :form).status() == 200
  })
}

test "an admin resets a forgotten password, but not another admin's" {
  with_server(() => {
    ida = log_in("ida")
    _ = add_person(ida, "ann")
    _ = add_person(ida, "max", admin: true)
    (ann, deputy, reset) = (log_in("ann"), log_in("max"), `{"password":"a fresh start"}`)
    expect deputy.put("/people/ida/password", reset).status() == 403
    expect deputy.put("/people/ann/password", reset).status() == 204
    expect ann.get("/people").status() == 401
    expect anonymous().post("/login", "name=ann&password=a+fresh+start", :form).status() == 200
  })
}
