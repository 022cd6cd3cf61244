// The routes for freezes, during which no routine release is booked on any system.
import error
import json { Json }
import time { Timestamp }
import server/http { Request, Response, SignedIn, Staff }
import server/verbs { Verbs }
import ./effects
import ./refusals { bad_field, over_quota }
import ./state { database, Freeze, Remark }
import ./times { Period }

const max_freezes = 500

pub fn add_routes(edit router: http.Router<Text>) {
  router.read("GET /freezes", list)
  router.write("POST /freezes", add)
  router.write("DELETE /freezes/:id", lift)
}

data FreezeView is Json { id: Text, from: Timestamp, until: Timestamp, reason: Text }

fn view(id: Str, freeze: Freeze) -> FreezeView {
  Period { from, until } = Period(freeze.span)
  FreezeView { id, from, until, reason: freeze.reason }
}

data FreezesView is Json { freezes: List<FreezeView> }

fn list(_: SignedIn<Text>, request: Request) -> FreezesView {
  now = times.minute_of(Clock.now())
  database.read(request, state => {
    rows = state.freezes_after(now).sorted_by(((_, freeze)) => freeze.span.start)
    FreezesView { freezes: rows.map(((id, freeze)) => view(id, freeze)) }
  })
}

data NewFreeze is Json { from: Timestamp, until: Timestamp, reason: Remark }

fn add(admin: Staff<Text>, request: Request, new: NewFreeze) -> Response {
  span = Period { from: new.from, until: new.until }.span("until")
  database.write(request, admin, (state, tx) => {
    now = times.minute_of(tx.now)
    if span.end <= now { fail bad_field("until", "has passed") }

    if state.freezes_after(now).size >= max_freezes {
      fail over_quota("at most {max_freezes} freezes can lie ahead")
    }

    (id, freeze) = (tx.new_id(), Freeze { span, reason: new.reason })
    state.freezes.insert(id, freeze)
    effects.settle(edit state, tx.members, now).respond(201, view(id, freeze))
  })
}

fn lift(admin: Staff<Text>, request: Request, id: Str) -> Response {
  database.write(request, admin, (state, tx) => {
    _ = error.found(state.freezes.get(id))
    state.freezes.remove(id)
    http.json_of(200, effects.settle(edit state, tx.members, times.minute_of(tx.now)))
  })
}
