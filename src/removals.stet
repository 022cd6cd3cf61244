// The route that removes a person, and cancels their releases that haven't begun.
import json { Json }
import server/http { Request, Response, Staff }
import server/members
import server/verbs { Verbs }
import ./effects
import ./people { author, name_key, named }
import ./release { Event, Person, Release }
import ./spans { Minute }
import ./state { database, State }
import ./times
import ./views { ReleaseView }

pub fn add_routes(edit router: http.Router<Text>) { router.write("DELETE /people/:name", remove) }

data Removal is Json { canceled: List<ReleaseView> }

fn remove(admin: Staff<Text>, request: Request, name: Str) -> Response {
  database.write(request, admin, (state, tx) => {
    now = times.minute_of(tx.now)
    member = named(tx.members, name)
    members.remove_account(edit tx, member.id, members.as_staff(admin), database)
    state.hours.remove(member.id)
    state.removed_names.put(name_key(member.name), ())
    ids = cancel_upcoming(edit state, member.id, author(tx), now)
    settled = effects.settle(edit state, tx.members, now)
    canceled = ids.map(id => ReleaseView(state, id, state.release(id), now))
    settled.respond(200, Removal { canceled })
  })
}

// Returns the ids of what it canceled, with the oldest request first.
fn cancel_upcoming(edit state: State, owner_id: Str, by: Person, now: Minute) -> List<Text> {
  // This tells the proofs of State.rules what the loop does to each row.
  claim every id: Text {
    is_kept_or_canceled((old state).releases.row(id), state.releases.row(id), by, now)
  }

  open = state.open_releases(now)
  var canceled = List<Text>()
  for at, (id, release) in open {
    invariant every other: Text {
      is_kept_or_canceled((old state).releases.row(other), state.releases.row(other), by, now)
    }

    invariant every later in at..open.size {
      identical(state.releases.row(open[later].0), some(open[later].1))
    }

    if release.owner.id == owner_id and not release.has_begun(now) {
      _ = state.releases.update(id, each => each.apply(:canceled, by, now))
      canceled.push(id)
    }
  }

  canceled.sorted()  // Later ids sort after earlier ones.
}

spec fn is_kept_or_canceled(old_row: Release?, new_row: Release?, by: Person, now: Minute) -> Bool {
  identical(new_row, old_row)
    or ((old_row, new_row) is (some(was), some(release))
      and (was.is_in_line(now) or was.stage is :awaiting_approval)
      and release.history == was.history + [Event { action: :canceled, by, at: now }]
      and identical(release, Release {
        ..was,
        stage: :canceled(none),
        blocked_by: none,
        history: release.history,
      }))
}
