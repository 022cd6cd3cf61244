// The admin whom ADMIN_NAME names.
import json
import server/scenarios { Reply, TestClient, anonymous, as_user, checkpoint, start }
import ../main { with_server }
import ./helpers { Company, add_person, log_in, record_system, with_company }

with scenarios

fn restart_with_admin(name: Str) -> TestClient {
  start(["ADMIN_NAME={name}", "ADMIN_PASSWORD={name} password"])
  log_in(name)
}

test "when the first admin leaves, her successor in the settings can remove her" {
  with_server(() => {
    ida = log_in("ida")
    expect restart_with_admin("zoe").delete("/people/ida").status() == 200
    expect ida.get("/people").status() == 401
  })
}

// Each admin in turn appoints a deputy, and hands over. Those before her may have stayed on.
test "after any handovers, the admin in the settings can shut out everyone else, and nobody her" {
  line_of_admins: List<Text> = ["ida", "zoe", "eve", "kim"]
  (admins, restarts) = (line_of_admins[..each(1..=4)], each(1..=2))
  with_server(() => {
    var others = List<Text>()
    for name in admins {
      for _ in 1..restarts { _ = restart_with_admin(name) }
      expect add_person(restart_with_admin(name), "{name}-deputy", admin: true).status() == 201
      others.extend([name, "{name}-deputy"])
    }

    latest = others.remove(others.size - 2)
    (admin, reset) = (log_in(latest), `{"password":"a fresh start"}`)
    for name in others {
      other = log_in(name)
      expect other.put("/people/{latest}/password", reset).status() == 403
      expect other.delete("/people/{latest}").status() == 403
      expect admin.put("/people/{name}/password", reset).status() == 204
      expect other.get("/people").status() == 401
      expect admin.delete("/people/{name}").status() == 200
    }
  })
}

// Restarts the server with a password that nobody has had, and returns whether it warned.
fn warns_about_admin(name: Str) -> Bool {
  since = checkpoint()
  start(["ADMIN_NAME={name}", "ADMIN_PASSWORD=from the settings"])
  since.was_logged("no working admin")
}

fn try_log_in(name: Str, password: Str) -> Reply {
  anonymous().post("/login", json.object().put("name", name).put("password", password).finish())
}

test "a restart warns about the admin's name only if it's a developer's or a leaver's" {
  with_company((Company { ida, ann, .. }) => {
    expect not warns_about_admin("ida") and not warns_about_admin("ida")
    expect warns_about_admin("ann") and record_system(ann, "mail").status() == 403
    expect not warns_about_admin("joy")
    joy = as_user("joy").with_login(try_log_in("joy", "from the settings"))

    expect not warns_about_admin("ida") and ida.delete("/people/joy").status() == 403
    expect joy.delete("/people/ida").status() == 200
    expect warns_about_admin("ida") and not joy.get("/people").contains(`"ida"`)
  })
}

// Everyone's name and rank, as a login with their own password shows them.
fn ranks(by: TestClient) -> List<(Text, Int)> {
  everyone = by.get("/people")
  List.filled_by(everyone.int_at("people.size"), at => {
    name = everyone.text_at("people.{at}.name")
    (name, try_log_in(name, "{name} password").int_at("role"))
  })
}

type Joined = never_joined | as_developer | as_deputy | by_settings

type Since = stayed | removed | back_as_developer | back_as_deputy

test "whoever has or had the admin's name, a restart warns unless she's an admin, and changes nobody" {
  set_time_limit(5m)
  (joined, since) = (each(Joined.all), each(Since.all))
  (spelling, was_named) = each(("zoë", false), ("zoë", true), ("ZOE\u{308}", false))
  if joined is :never_joined and (since is not :stayed or was_named) { return }
  with_server(() => {
    match joined {
      :never_joined => {}
      :as_developer | :as_deputy =>
        expect add_person(log_in("ida"), "zoë", admin: joined is :as_deputy).status() == 201
      :by_settings => _ = restart_with_admin("zoë")
    }

    if was_named { _ = warns_about_admin("zoë") }
    kim = restart_with_admin("kim")
    if since is not :stayed { expect kim.delete("/people/zo%C3%AB").status() == 200 }
    if since is :back_as_developer | :back_as_deputy {
      expect add_person(kim, "zoë", admin: since is :back_as_deputy).status() == 201
    }

    before = ranks(kim)
    if joined is :never_joined {
      expect not warns_about_admin(spelling) and not warns_about_admin(spelling)
      added = try_log_in("zoë", "from the settings")
      expect before.all(((_, rank)) => rank < added.int_at("role"))
      return
    }

    is_admin = before.any(((name, rank)) => name == "zoë" and rank > 0)
    for _ in 0..2 { expect warns_about_admin(spelling) == not is_admin }
    expect ranks(kim) == before
  })
}
