// The route that says which releases could have broken a system.
import error
import json { Json }
import time { Timestamp }
import server/http { Request, SignedIn }
import server/verbs { Verbs }
import ./present
import ./release { Release }
import ./spans { Minute }
import ./state { State }
import ./system_map { SystemMap }
import ./times
import ./views { PageSize, ReleaseView }

pub fn add_routes(edit router: http.Router<Text>) {
  router.read("GET /systems/:name/suspects", suspects)
}

data SuspectsQuery is http.Query { at: Timestamp? = none, limit: PageSize = 10 }
data SuspectsView is Json { suspects: List<ReleaseView>, more: Bool }

// The releases that could have broken a system at some time: those on it or on a related system
// that had begun by then, beginning with the one whose rollout or rollback was the latest.
fn suspects(_: SignedIn<Text>, request: Request, name: Str, query: SuspectsQuery) -> SuspectsView {
  present.read(request, (state, now) => {
    _ = error.found(state.systems.get(name))
    broke_at = if query.at is some(at) { min(times.minute_of(at.moment()), now) } else { now }
    wanted = query.limit + 1  // The last only shows that there are more.

    // The sort is stable, so changes that tie stay in the order in which they're gathered. That's
    // by the system's name, from `related_to`, and then newest request first, from
    // `recent_changes`.
    var found = List<(Text, Change)>()
    for system in SystemMap(state).related_to(name) {
      found.append(recent_changes(state, system, broke_at, wanted))
      found.sort_with((a, b) => a.1 > b.1)
      found.truncate(wanted)
    }

    listed = found.first_items(query.limit)
    SuspectsView {
      suspects: listed.map(((id, _)) => ReleaseView(state, id, state.release(id), now)),
      more: found.size > query.limit,
    }
  })
}

// When a rollout or a rollback began. At the same minute, a rollback is the later change.
data Change { at: Minute, is_rollback: Bool }
Change is Ordered

fn latest_change(release: Release, by: Minute) -> Change? {
  rollout = Change { at: (try release.slot()).start, is_rollback: false }
  rollbacks = release.failures().map(at => Change { at, is_rollback: true })
  (rollbacks + [rollout]).filter(change => change.at <= by).max()
}

// Releases of one system, with the newest request first, and each one's latest change by a minute.
// They include the last `count` to have changed by then.
fn recent_changes(state: State, system: Str, by: Minute, count: Int) -> List<(Text, Change)> {
  started = state.releases.all_by(it => it.start).under(system).through((system, by))
  failed = state.releases.all_by(it => it.last_failure).under(system).through((system, by))

  // One that has failed since may have failed before as well.
  failed_since = state.releases.all_by(it => it.last_failure).under(system).after((system, by))

  var ids = started.reversed().limit(count).keys()
    + failed.reversed().limit(count).keys()
    + failed_since.keys()
  ids.sort()
  ids.dedup()
  ids.reversed().filter_map(id => {
    change =
      state.releases.read(id, release => latest_change(release, by)) else panic("it's in an index")
    (id, try change)
  })
}
