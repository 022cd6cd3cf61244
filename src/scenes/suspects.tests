// Asking which releases could have broken a system.
import json
import random
import server/scenarios { TestClient, start, wait }
import ../referee { Listed }
import ./helpers {
  Company, act, ask, book, march, record_system, release_ids_in, short, starts_in, with_company,
  with_night_owls,
}

with scenarios

test "the suspects are the related releases that had begun, with the latest first" {
  with_company((Company { ann, bo, .. }) => {
    (db, web) = (book(ann, "db", "01T10:00"), book(bo, "web", "01T10:00", gets: "01T11:00"))
    _ = book(ann, "reports", "01T10:00", gets: "01T11:00")
    _ = act(ann, book(ann, "api", "01T10:00", gets: "01T12:00"), "cancel")
    _ = book(ann, "api", "01T15:00")
    wait(4h)

    both: List<(Text, Text)> = [(web, "01T11:00"), (db, "01T10:00")]
    for (query, count) in [("", 2), ("?limit=1", 1), ("?at=2030-01-01T00:00:00Z", 2)] {
      expect starts_in(bo.get("/systems/api/suspects{query}"), "suspects") == both[..count]
    }

    expect starts_in(bo.get("/systems/api/suspects?at=2027-03-01T10:59:59Z"), "suspects")
      == both[1..]
    expect bo.get("/systems/mail/suspects").status() == 404
  })
}

// The ids of api's suspects, and whether there are more.
fn suspects_of_api(by: TestClient, query: Str = "") -> (List<Text>, Bool) {
  reply = by.get("/systems/api/suspects?{query}")
  (release_ids_in(reply, "suspects"), json.decode<Bool>(reply.json_at("more")))
}

test "a rollback is a suspect's latest change, even once its failure is cleared" {
  with_night_owls((Company { ida, ann, bo }) => {
    db = book(ann, "db", "01T09:01", short)
    webs = List.filled_by(10, number => {
      expect record_system(ida, "web{number}", ["api"]).status() == 200
      book(bo, "web{number}", "01T09:03", short)
    })

    wait(5m)
    expect act(ann, db, "fail").status() == 200
    expect ann.get("/systems/api/suspects").text_at("suspects.0.id") == db
    expect suspects_of_api(ann) == ([db] + webs[..9], true)
    expect suspects_of_api(ann, "limit=11") == ([db] + webs, false)
    expect suspects_of_api(ann, "at={march("01T09:04")}") == (webs, true)
    expect suspects_of_api(ann, "at={march("01T09:04")}&limit=11") == (webs + [db], false)

    expect act(ida, db, "clear").status() == 200
    api = book(bo, "api", "01T09:06", short)
    wait(1m)
    expect suspects_of_api(ann, "limit=20") == ([api, db] + webs, false)
    expect act(ida, db, "fail").status() == 200
    if each(false, true) { start([]) }
    expect suspects_of_api(ann, "limit=20") == ([db, api] + webs, false)
    expect ann.get("/systems/api/suspects").text_at("suspects.0.start") == march("01T09:01")
    expect suspects_of_api(ann, "at={march("01T09:05")}") == ([db] + webs[..9], true)
  })
}

test "suspects that changed in the same minute go by system, and then newest request first" {
  with_night_owls((Company { ann, .. }) => {
    api = book(ann, "api", "01T09:01", short)
    first_db = book(ann, "db", "01T09:01", short, gets: "01T09:03")
    second_db = book(ann, "db", "01T09:01", short, gets: "01T09:05")
    wait(5m)
    path = "/systems/web/suspects"
    expect release_ids_in(ann.get(path), "suspects") == [second_db, first_db, api]

    for id in [second_db, api, first_db] { expect act(ann, id, "fail").status() == 200 }
    expect release_ids_in(ann.get(path), "suspects") == [api, second_db, first_db]
  })
}

test "a failure is a suspect, and blocks, just while a dependency relates it" {
  with_night_owls((Company { ida, ann, bo }) => {
    (db, api) = (book(ann, "db", "01T09:01"), book(bo, "api", "08T09:00"))
    wait(1m)
    failed = act(ann, db, "fail")
    expect starts_in(failed, "moved") == [(api, "waiting")]
    expect failed.text_at("moved.0.blocked_by") == db and suspects_of_api(bo) == ([db], false)

    expect starts_in(record_system(ida, "api", []), "moved") == [(api, "08T09:00")]
    expect suspects_of_api(bo) == ([], false)

    related = record_system(ida, "api", ["db"])
    expect starts_in(related, "moved") == [(api, "waiting")]
    expect related.text_at("moved.0.blocked_by") == db and suspects_of_api(bo) == ([db], false)
  })
}

// A rollout or a rollback. Of two, the later one has the greater `when`.
data Change { id: Text, system: Text, when: (Moment, Bool) }

// Runs short releases for a while, and fails, clears and cancels them at random, often several
// times in a minute. Returns every change that has begun.
fn run_eventful_morning(company: Company, edit rng: random.Rng, systems: [Text]) -> List<Change> {
  Company { ida, ann, .. } = company
  var asked = List<(Text, Text)>(), changes = List<Change>()
  for _ in 0..25 {
    system = systems[rng.below(systems.size)]
    id = ask(ann, system, "01T09:00", short, emergency: rng.below(3) == 0).text_at("id")
    asked.push((id, system))
    _ = act(ida, id, "approve")
    wait(1m * rng.below(3))
    for _ in 0..rng.below(4) {
      (other, its_system) = asked[rng.below(asked.size)]
      action = ["fail", "fail", "clear", "succeed", "cancel"][rng.below(5)]
      if act(ida, other, action).status() == 200 and action == "fail" {
        changes.push(Change {
          id: other,
          system: its_system,
          when: (Clock.now().round_down(1m), true),
        })

        if rng.below(5) > 0 { _ = act(ida, other, "clear") }
      }
    }
  }

  for (id, system) in asked {
    start = json.decode<Listed>(ann.get("/releases/{id}").body).start else continue
    if start <= Clock.now() { changes.push(Change { id, system, when: (start, false) }) }
  }

  changes
}

test "no related rollout or rollback is left out of the suspects in favor of an earlier change" {
  set_time_limit(5m)
  systems: List<Text> = each(["db", "api", "web", "reports", "blog"], ["db"])
  var rng = random.new(each(0..8))
  with_night_owls(company => {
    began = Clock.now().round_down(1m)
    changes = run_eventful_morning(company, edit rng, systems)
    expect changes.any(change => change.when.1)
    for minutes in 0..(Clock.now() - began).seconds() / 60 + 3 {
      at = began + 1m * minutes
      var latest = Map<Text, (Moment, Bool)>()
      for change in changes.sorted_by(change => change.when) {
        if change.system is "db" | "api" | "web" and change.when.0 <= at {
          latest[change.id] = change.when
        }
      }

      expected = latest.values().sorted().reversed()
      for limit in [1 + rng.below(4), max(expected.size, 1), 1 + rng.below(expected.size + 2)] {
        listed = company.bo.get("/systems/api/suspects?at={at + 59s}&limit={limit}")
        ids = release_ids_in(listed, "suspects")
        expect Set.of(ids).size == ids.size
        expect ids.map(id => latest[id]) == expected.first_items(limit)
        expect listed.json_at("more") == "{expected.size > limit}"
      }
    }
  })
}
