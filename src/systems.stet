// The routes that record which systems depend on which.
import error
import json { Json }
import server/http { Request, Response, SignedIn, Staff }
import server/verbs { Verbs }
import ./calendar
import ./effects
import ./promises
import ./refusals { bad_field, over_quota }
import ./state { database, State, System, SystemName }
import ./system_map { SystemMap, are_related }
import ./times

// Each change works out the relations afresh, in time that goes with the product of these two.
const max_systems = 1_000
const max_dependencies = 10_000

pub fn add_routes(edit router: http.Router<Text>) {
  router.read("GET /systems", list)
  router.read("GET /systems/:name", show)
  router.write("PUT /systems/:name", record)
  router.write("DELETE /systems/:name", remove)
}

type Dependencies = List<SystemName> where it.size <= 100, "can have at most 100 systems"

// The list has no default, so that a body which leaves it out can't erase the dependencies.
data NewSystem is Json { depends_on: Dependencies }
data SystemView is Json { name: Text, depends_on: List<SystemName> }

fn record(admin: Staff<Text>, request: Request, name: Str, new: NewSystem) -> Response {
  if SystemName.of(name) is none {
    fail error.bad_request(
      "a system's name is 1 to 64 lower-case letters, digits, hyphens or underscores"
    )
  }

  database.write(request, admin, (state, tx) => {
    if new.depends_on.find_where(other => not state.systems.has(other)) is some(at) {
      fail bad_field("depends_on[{at}]", "no such system is recorded")
    }

    var depends_on = new.depends_on.sorted()
    depends_on.dedup()
    state.systems.put(name, System { depends_on })
    if state.systems.size() > max_systems {
      fail over_quota("there can be at most {max_systems} systems")
    }

    if state.systems.all().values().sum(system => system.depends_on.size) > max_dependencies {
      fail over_quota("there can be at most {max_dependencies} dependencies")
    }

    now = times.minute_of(tx.now)
    if calendar.clash_until(state, now) is some(end) {
      fail error.conflict(
        "that would relate releases which are under way together until {times.moment_of(end)}",
        code: "under_way",
      )
    }

    effects.settle(edit state, tx.members, now).respond(200, SystemView { name, depends_on })
  })
}

// This is for a system that was recorded by mistake. One that has had a release stays, since the
// release could still turn out to have failed.
fn remove(admin: Staff<Text>, request: Request, name: Str) -> Response {
  database.write(request, admin, (state, _) => {
    _ = error.found(state.systems.get(name))
    forget(edit state, name)
    if state.mentions(name) {
      fail error.conflict("the system has releases, or another depends on it", code: "in_use")
    }

    http.empty(204)
  })
}

// Removing a system relates nothing that wasn't related, so no booking has to move.
fn forget(edit state: State, name: Str) {
  claim every now: Int {
    if promises.is_sound(old state, now) { promises.is_sound(state, now) }
  }

  state.systems.remove(name)
  prove every a: Text {
    every b: Text {
      if are_related(state.systems, a, b) { are_related((old state).systems, a, b) }
    }
  }
}

data SystemsView is Json { systems: List<SystemView> }

fn list(_: SignedIn<Text>, request: Request) -> SystemsView {
  database.read(request, state => {
    rows = state.systems.all().to_list()
    SystemsView {
      systems: rows.map(((name, system)) => SystemView { name, depends_on: system.depends_on }),
    }
  })
}

data SystemDetails is Json { name: Text, depends_on: List<SystemName>, related: List<Text> }

fn show(_: SignedIn<Text>, request: Request, name: Str) -> SystemDetails {
  database.read(request, state => {
    system = error.found(state.systems.get(name))
    related = SystemMap(state).related_to(name).filter(other => other != name)
    SystemDetails { name, depends_on: system.depends_on, related }
  })
}
