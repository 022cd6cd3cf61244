// The routes that show the calendar, and what has been on it.
import error
import json { Json }
import time { Timestamp }
import server/http { Request, SignedIn }
import server/verbs { Verbs }
import ./present
import ./release { Release }
import ./system_map { SystemMap }
import ./times
import ./views { CalendarView, ReleaseView }

pub fn add_routes(edit router: http.Router<Text>) {
  router.read("GET /calendar", show_calendar)
  router.read("GET /releases", list)
  router.read("GET /systems/:name/suspects", suspects)
}

fn show_calendar(_: SignedIn<Text>, request: Request) -> CalendarView {
  present.read(request, (state, now) => CalendarView(state, now))
}

type PageSize = Int where 1 <= it <= 200
data PageQuery is http.Query { cursor: Text = "", limit: PageSize = 50 }
data ReleasesView is Json { releases: List<ReleaseView>, next: Text? }

// Every release, beginning with the last that was asked for.
fn list(_: SignedIn<Text>, request: Request, query: PageQuery) -> ReleasesView {
  present.read(request, (state, now) => {
    rows = state.releases.all().reversed()
    page =
      rows.page(query.cursor, query.limit, (id, release) => ReleaseView(state, id, release, now))
    ReleasesView { releases: page.items, next: page.next }
  })
}

data SuspectsQuery is http.Query { at: Timestamp? = none, limit: PageSize = 10 }
data SuspectsView is Json { suspects: List<ReleaseView> }

// The releases that could have broken a system at some time: those on it or on a related system
// that had begun by then, with the latest first.
fn suspects(_: SignedIn<Text>, request: Request, name: Str, query: SuspectsQuery) -> SuspectsView {
  present.read(request, (state, now) => {
    broke_at = if query.at is some(at) { min(times.minute_of(at.moment()), now) } else { now }
    _ = error.found(state.systems.get(name))
    var found = List<(Text, Release)>()
    for system in SystemMap(state).related_to(name) {
      on_system = state.releases.all_by(it => it.start).under(system)
      found.append(on_system.through((system, broke_at)).reversed().limit(query.limit).to_list())
      found.sort_by(((_, release)) => -(release.slot() else panic("it has a start")).start)
      found.truncate(query.limit)
    }

    SuspectsView { suspects: found.map(((id, release)) => ReleaseView(state, id, release, now)) }
  })
}
