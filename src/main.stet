// A calendar of production changes. NOTES.md lists the rules that must always hold, and README.md
// says how each one is checked.

import cores
import settings
import system
import server/auth
import server/config
import server/http
import server/members
import server/saved_state
import ./accounts
import ./actions
import ./freezes
import ./people
import ./present
import ./reads
import ./removals
import ./requests
import ./settings_admin
import ./staff_hours
import ./state { database }
import ./suspects
import ./systems

fn add_routes(edit router: http.Router<Text>) {
  accounts.add_routes(edit router)
  removals.add_routes(edit router)
  staff_hours.add_routes(edit router)
  systems.add_routes(edit router)
  freezes.add_routes(edit router)
  requests.add_routes(edit router)
  actions.add_routes(edit router)
  reads.add_routes(edit router)
  suspects.add_routes(edit router)
  router.health("/healthz", () => true)
  router.background(present.keep_up)
}

fn sign_in(request: http.SignInRequest) -> auth.SignIn<Text> {
  members.identify_caller(request, database.members())
}

fn main() {
  system.private_file_modes()  // so that this machine's other users can't read what it saves
  host = settings.host("HOST") else "127.0.0.1"
  port = settings.port("PORT") else 8080
  http_config = http.Config {
    max_body: 65_536,
    staff_role: people.admin_role,
    logged_params: ["id", "name", "other"],
  }

  // Check the settings first, since opening the data may upgrade it, and that can't be undone.
  http_config.validate(host)
  with saved_state.Store = database.open(), present.Settled = present.Mark() {
    settings_admin.add_if_new()
    cores.each(config.core_count(port), _ => {
      http.serve(
        host,
        port,
        http_config,
        sign_in,
        http.coded_errors,
        add_routes,
        store: database.upkeep(),
      )
    })
  }
}
