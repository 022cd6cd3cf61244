// The routes by which a release's owner, or an admin, takes an action on it.
import error
import format { Flat }
import json { Json }
import server/http { Request, Response, SignedIn, Staff }
import server/saved_state { Tx }
import server/verbs { Verbs }
import ./effects
import ./people
import ./refusals { bad_field }
import ./release { Action, Person, Release }
import ./state { database, State }
import ./times
import ./views { CalendarView, ReleaseView }

pub fn add_routes(edit router: http.Router<Text>) {
  router.write("POST /releases/:id/approve", approve)
  router.write("POST /releases/:id/cancel", cancel)
  router.write("POST /releases/:id/succeed", succeed)
  router.write("POST /releases/:id/fail", report_failure)
  router.write("POST /releases/:id/clear", clear)
  router.write("DELETE /releases/:id/after/:other", drop_prerequisite)
  router.write("POST /releases/:id/handover", hand_over)
}

data Approval is Json { release: Flat<ReleaseView>, order: List<ReleaseView> }

fn approve(admin: Staff<Text>, request: Request, id: Str) -> Response {
  database.write(request, admin, (state, tx) => {
    now = times.minute_of(tx.now)
    apply(edit state, tx, id, :approved)

    // An emergency joins the line only now. The newest turn puts it behind those that were approved
    // before it, whenever they were asked for.
    turn = state.take_turn()
    _ = state.releases.update(id, release => { release.turn = turn })

    settled = effects.settle(edit state, tx.members, now)
    release = Flat(ReleaseView(state, id, state.release(id), now))
    settled.respond(200, Approval { release, order: CalendarView(state, now).order })
  })
}

fn cancel(caller: SignedIn<Text>, request: Request, id: Str) -> Response {
  database.write(request, caller, (state, tx) => act(edit state, tx, id, :canceled))
}

fn succeed(caller: SignedIn<Text>, request: Request, id: Str) -> Response {
  database.write(request, caller, (state, tx) => act(edit state, tx, id, :succeeded))
}

fn report_failure(caller: SignedIn<Text>, request: Request, id: Str) -> Response {
  database.write(request, caller, (state, tx) => act(edit state, tx, id, :failed))
}

fn clear(admin: Staff<Text>, request: Request, id: Str) -> Response {
  database.write(request, admin, (state, tx) => act(edit state, tx, id, :cleared))
}

fn drop_prerequisite(caller: SignedIn<Text>, request: Request, id: Str, other: Str) -> Response {
  database.write(request, caller, (state, tx) => act(edit state, tx, id, :dropped(other)))
}

data Handover is Json { to: Text }

// The body is read late, so that someone who may not send it gets 403 whatever it says.
fn hand_over(
  caller: SignedIn<Text>,
  request: Request,
  id: Str,
  sent: http.Later<Handover>,
) -> Response {
  database.write(request, caller, (state, tx) => {
    release = release_to_act_on(state, tx, id)
    to = tx.members.any_by_name(sent.read().to) else fail bad_field("to", "there is no such person")
    if to.id == release.owner.id { fail bad_field("to", "already owns it") }

    act(edit state, tx, id, :handed_over(Person { id: to.id, name: to.name }))
  })
}

fn act(edit state: State, tx: Tx, id: Str, action: Action) -> Response {
  now = times.minute_of(tx.now)
  apply(edit state, tx, id, action)
  effects.settle(edit state, tx.members, now)
    .respond(200, ReleaseView(state, id, state.release(id), now))
}

fn apply(edit state: State, tx: Tx, id: Str, action: Action) {
  now = times.minute_of(tx.now)
  var release = release_to_act_on(state, tx, id)
  if release.needs_admin(action, now) and not people.is_admin(tx) { fail not_allowed() }
  release.apply(action, people.author(tx), now)
  state.releases.put(id, release)
}

// Fails with 404 if there's no such release, and with 403 unless the caller owns it or is an admin.
fn release_to_act_on(state: State, tx: Tx, id: Str) -> Release {
  release = state.release(id)
  if release.owner.id != tx.user_id and not people.is_admin(tx) { fail not_allowed() }
  release
}

fn not_allowed() -> error.Error {
  error.forbidden("only an admin can do that to this release", code: "not_allowed")
}
