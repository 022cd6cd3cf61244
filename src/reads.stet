// The routes that show the calendar and its releases.
import json { Json }
import server/http { Request, SignedIn }
import server/verbs { Verbs }
import ./present
import ./views { CalendarView, PageSize, ReleaseView }

pub fn add_routes(edit router: http.Router<Text>) {
  router.read("GET /calendar", show_calendar)
  router.read("GET /releases", list)
  router.read("GET /releases/:id", show)
}

fn show_calendar(_: SignedIn<Text>, request: Request) -> CalendarView {
  present.read(request, (state, now) => CalendarView(state, now))
}

data PageQuery is http.Query { cursor: Text = "", limit: PageSize = 50 }
data ReleasesView is Json { releases: List<ReleaseView>, next: Text? }

// Every release, beginning with the last that was asked for.
fn list(_: SignedIn<Text>, request: Request, query: PageQuery) -> ReleasesView {
  present.read(request, (state, now) => {
    rows = state.releases.all().reversed()
    page =
      rows.page(query.cursor, query.limit, (id, release) => ReleaseView(state, id, release, now))
    ReleasesView { releases: page.items, next: page.next }
  })
}

fn show(_: SignedIn<Text>, request: Request, id: Str) -> ReleaseView {
  present.read(request, (state, now) => ReleaseView(state, id, state.release(id), now))
}
