// The routes that show the calendar, and what has been on it.
import error
import json { Json }
import time { Timestamp }
import server/http { Request, SignedIn }
import server/verbs { Verbs }
import ./present
import ./release { Change }
import ./spans { Minute }
import ./state { State }
import ./system_map { SystemMap }
import ./times
import ./views { CalendarView, ReleaseView }

pub fn add_routes(edit router: http.Router<Text>) {
  router.read("GET /calendar", show_calendar)
  router.read("GET /releases", list)
  router.read("GET /systems/:name/suspects", suspects)
}

fn show_calendar(_: SignedIn<Text>, request: Request) -> CalendarView {
  present.read(request, (state, now) => CalendarView(state, now))
}

type PageSize = Int where 1 <= it <= 200
data PageQuery is http.Query { cursor: Text = "", limit: PageSize = 50 }
data ReleasesView is Json { releases: List<ReleaseView>, next: Text? }

// Every release, beginning with the last that was asked for.
fn list(_: SignedIn<Text>, request: Request, query: PageQuery) -> ReleasesView {
  present.read(request, (state, now) => {
    rows = state.releases.all().reversed()
    page =
      rows.page(query.cursor, query.limit, (id, release) => ReleaseView(state, id, release, now))
    ReleasesView { releases: page.items, next: page.next }
  })
}

data SuspectsQuery is http.Query { at: Timestamp? = none, limit: PageSize = 10 }
data SuspectsView is Json { suspects: List<ReleaseView>, more: Bool }

// The releases that could have broken a system at some time: those on it or on a related system
// that had begun by then, beginning with the one whose rollout or rollback was the latest.
fn suspects(_: SignedIn<Text>, request: Request, name: Str, query: SuspectsQuery) -> SuspectsView {
  present.read(request, (state, now) => {
    _ = error.found(state.systems.get(name))
    broke_at = if query.at is some(at) { min(times.minute_of(at.moment()), now) } else { now }
    wanted = query.limit + 1  // The last only shows that there are more.
    var found = List<(Text, Change)>()
    for system in SystemMap(state).related_to(name) {
      found.append(latest_changes(state, system, broke_at, wanted))
      found.sort_with((a, b) => a.1 > b.1)
      found.truncate(wanted)
    }

    listed = found.first_items(query.limit)
    SuspectsView {
      suspects: listed.map(((id, _)) => ReleaseView(state, id, state.release(id), now)),
      more: found.size > query.limit,
    }
  })
}

// The last `count` releases to have changed a system by the minute `at`, each with its last change.
fn latest_changes(state: State, system: Str, at: Minute, count: Int) -> List<(Text, Change)> {
  last = Change { at, is_rollback: true }
  on_system = state.releases.all_by(it => it.change).under(system)
  var latest = Map<Text, Change>()
  for row in on_system.through((system, last)).reversed() {
    if latest.size == count { break }
    if latest.has(row.key()) { continue }
    latest[row.key()] = row.value().changes().filter(change => change <= last).max()
      else panic("it was found by one of its changes")
  }

  latest.map((id, change) => (id, change))
}
