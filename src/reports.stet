// The routes by which a release's owner, or an admin, says what became of it.
import error
import server/http { Request, Response, SignedIn, Staff }
import server/saved_state { Tx }
import server/verbs { Verbs }
import ./effects
import ./people
import ./release { Action, Release }
import ./state { database, State }
import ./times
import ./views { ReleaseView }

pub fn add_routes(edit router: http.Router<Text>) {
  router.write("POST /releases/:id/cancel", cancel)
  router.write("POST /releases/:id/succeed", succeed)
  router.write("POST /releases/:id/fail", report_failure)
  router.write("POST /releases/:id/clear", clear)
}

fn cancel(caller: SignedIn<Text>, request: Request, id: Str) -> Response {
  database.write(request, caller, (state, tx) => act(edit state, tx, id, :canceled))
}

fn succeed(caller: SignedIn<Text>, request: Request, id: Str) -> Response {
  database.write(request, caller, (state, tx) => act(edit state, tx, id, :succeeded))
}

fn report_failure(caller: SignedIn<Text>, request: Request, id: Str) -> Response {
  database.write(request, caller, (state, tx) => act(edit state, tx, id, :failed))
}

fn clear(admin: Staff<Text>, request: Request, id: Str) -> Response {
  database.write(request, admin, (state, tx) => act(edit state, tx, id, :cleared))
}

fn act(edit state: State, tx: Tx, id: Str, action: Action) -> Response {
  now = times.minute_of(tx.now)
  var release = state.release(id)
  if not people.is_admin(tx) and not release.owner_may(tx.user_id, action, now) {
    fail error.forbidden("only an admin can do that to this release", code: "not_allowed")
  }

  release.apply(action, people.author(tx), now)
  state.releases.put(id, release)
  effects.settle(edit state, now).respond(200, ReleaseView(id, state.release(id), now))
}
