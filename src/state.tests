// These tests break each rule in `State.rules` on purpose. The routes never do, so nothing else
// would notice if a rule were weakened.
import ./hours { Shift }
import ./release { Action, Event, Person, Stage }

const now = 100

fn release_on(system: SystemName, stage: Stage) -> Release {
  Release {
    system,
    summary: "a release",
    owner: Person { id: "ann", name: "ann" },
    rollout: 10,
    observation: 30,
    rollback: 20,
    not_before: 0,
    is_emergency: false,
    stage,
  }
}

// api depends on db. Ann works until minute 600, and has a release under way, two to come
// and an emergency that awaits approval.
fn starting_state() -> State {
  var state = State {}
  state.systems.put("db", System { depends_on: [] })
  state.systems.put("api", System { depends_on: ["db"] })
  state.systems.put("blog", System { depends_on: [] })
  shift = Shift { days: [:thu], from: "00:00", until: "10:00" }
  state.hours.put("ann", Hours { zone: "UTC", shifts: [shift], away: [] })
  state.releases.put("begun", release_on("db", :booked(90)))
  state.releases.put("api", release_on("api", :booked(200)))
  state.releases.put("blog", release_on("blog", :booked(200)))
  state.releases.put("patch", Release {
    ..release_on("db", :awaiting_approval),
    is_emergency: true,
  })

  state
}

// Returns the name of the rule that the edit breaks, or "". Ida is an admin.
fn broken_by(user_id: Str, make_edit: fn(edit State)) -> Text {
  broken_from(starting_state(), user_id, make_edit)
}

fn broken_from(before: State, user_id: Str, make_edit: fn(edit State)) -> Text {
  role = if user_id == "ida" { people.admin_role } else { 0 }
  var after = copy before, tx = saved_state.fake_tx(user_id, times.moment_of(now), role: role)
  make_edit(edit after)
  saved_state.run_rules(before, after, edit tx)
  if tx.broken_rule is some(rule) { "{rule.text()}" } else { "" }
}

fn restage(edit state: State, id: Str, stage: Stage) {
  _ = state.releases.update(id, release => { release.stage = stage })
}

// Gives a release a new stage, and says in its history that someone took an action.
fn record(edit state: State, id: Str, stage: Stage, action: Action, by: Str) {
  _ = state.releases.update(id, release => {
    release.stage = stage
    release.history.push(Event { action, by: Person { id: by, name: by }, at: now })
  })
}

fn add_freeze(edit state: State, start: Minute) {
  state.freezes.put("f", Freeze { span: Span { start, end: start + 10 }, reason: "launch" })
}

test "related releases can't be saved together" {
  rule = "related systems never change together"
  expect broken_by("ann", state => restage(edit state, "api", :booked(150))) == ""
  expect broken_by("ann", state => restage(edit state, "api", :booked(149))) == rule
  expect broken_by("ida", state => state.systems.put("blog", System { depends_on: ["api"] }))
    == rule
}

test "a routine release can't be saved without time for its rollback" {
  rule = "a routine release leaves time for a rollback"
  expect broken_by("ann", state => restage(edit state, "api", :booked(540))) == ""
  expect broken_by("ann", state => restage(edit state, "api", :booked(541))) == rule
  expect broken_by("ida", state => add_freeze(edit state, 260)) == ""
  expect broken_by("ida", state => add_freeze(edit state, 259)) == rule
  expect broken_by("ida", state => state.hours.remove("ann")) == rule
}

test "a failure can't be saved with a neighbor still booked" {
  failed: Stage = :failed(Span { start: 90, end: 121 })
  expect broken_by("ann", state => record(edit state, "begun", failed, :failed, "ann"))
    == "a failure blocks its neighbors"
}

test "a fix passes a neighbor's failure only after its rollback, and while its own is uncleared" {
  var outage = starting_state()
  slot = Span { start: 90, end: 121 }
  restage(edit outage, "begun", :failed(slot))
  restage(edit outage, "api", :failed(Span { start: 30, end: 130 }))
  expect broken_from(
    outage,
    "ida",
    state => record(edit state, "patch", :booked(130), :approved, "ida"),
  ) == ""
  expect broken_from(
    outage,
    "ida",
    state => record(edit state, "patch", :booked(129), :approved, "ida"),
  ) == "related systems never change together"

  record(edit outage, "patch", :booked(130), :approved, "ida")
  expect broken_from(
    outage,
    "ida",
    state => record(edit state, "begun", :cleared(slot), :cleared, "ida"),
  ) == "a failure blocks its neighbors"
}

test "a release that has begun can't be moved, and none can be removed" {
  rule = "no release is lost, or moved once it has begun"
  expect broken_by("ida", state => restage(edit state, "begun", :booked(300))) == rule
  expect broken_by("ida", state => restage(edit state, "begun", :canceled(none))) == rule
  expect broken_by("ida", state => state.releases.remove("blog")) == rule
}

test "an emergency can't be booked without approval" {
  emergency = Release { ..release_on("db", :booked(700)), is_emergency: true }
  expect broken_by("ann", state => state.releases.put("fix", emergency))
    == "an emergency is booked only once it's approved"
}

test "an emergency can't be added to a full quota, but those beyond it can be dealt with" {
  count = each(9, 10, 12)
  emergency = Release { ..release_on("db", :awaiting_approval), is_emergency: true }
  var before = starting_state()
  for number in 1..count { before.releases.put("patch {number}", emergency) }

  rule = "nobody adds to a full quota of emergencies"
  expect broken_from(before, "ann", state => state.releases.put("new", emergency))
    == if count < 10 { "" } else { rule }
  expect broken_from(before, "ann", state => {
    for id in ["new", "newer"] { state.releases.put(id, emergency) }
  }) == rule

  his = Release { ..emergency, owner: Person { id: "bo", name: "bo" } }
  expect broken_from(before, "bo", state => state.releases.put("new", his)) == ""
  expect broken_from(
    before,
    "ann",
    state => state.releases.put("new", release_on("blog", :booked(101))),
  ) == ""
  expect broken_from(
    before,
    "ida",
    state => record(edit state, "patch", :booked(700), :approved, "ida"),
  ) == ""
}

test "only an admin changes the facts, or acts on someone else's release" {
  expect broken_by("ann", state => add_freeze(edit state, 900))
    == "only an admin changes systems, freezes and hours"

  for (user_id, is_allowed) in [("ann", true), ("ida", true), ("bo", false)] {
    broken = broken_by(user_id, state => {
      by = Person { id: user_id, name: user_id }
      _ = state.releases.update("api", release => release.apply(:canceled, by, now) catch _ {
        panic("refused")
      })
    })

    expect (broken == "") == is_allowed
  }
}

test "a developer can't act on someone else's release by leaving its history alone" {
  rule = "only its owner or an admin acts on a release"
  expect broken_by("bo", state => restage(edit state, "api", :canceled(none))) == rule
  expect broken_by("bo", state => restage(edit state, "begun", :failed(Span {
    start: 90,
    end: 121,
  }))) == rule
}

test "an owner can't cancel a release that has begun, or approve her own emergency" {
  rule = "only its owner or an admin acts on a release"
  canceled: Stage = :canceled(Span { start: 90, end: now })
  for (user_id, broken) in [("ann", rule), ("ida", "")] {
    expect broken_by(user_id, state => record(edit state, "begun", canceled, :canceled, user_id))
      == broken
    expect broken_by(
      user_id,
      state => record(edit state, "patch", :booked(700), :approved, user_id),
    ) == broken
  }
}

test "only an admin undoes a clearing, and that takes a whole new rollback time" {
  var before = starting_state()
  before.releases.put("old", release_on("blog", :cleared(Span { start: 10, end: 30 })))
  restage(edit before, "blog", :displaced(200))
  (user_id, end, broken) = each(
    ("ida", 121, ""),
    ("ida", 120, "a release goes through its stages in order"),
    ("ann", 121, "only its owner or an admin acts on a release"),
  )

  failed: Stage = :failed(Span { start: 10, end })
  expect broken_from(before, user_id, state => record(edit state, "old", failed, :failed, user_id))
    == broken
}

test "nobody changes a release's system, summary, times or urgency, even in a handover" {
  var handed = state_with_colleague()
  if each(false, true) { hand_over(edit handed, "api", "bo", by: "ida") }
  api = handed.release("api")
  changed = each(
    Release { ..api, system: "db" },
    Release { ..api, summary: "another release" },
    Release { ..api, observation: 0 },
    Release { ..api, rollback: 1 },
    Release { ..api, not_before: 1 },
    Release { ..api, is_emergency: true, stage: :unplaced },
  )

  expect broken_from(state_with_colleague(), "ida", state => state.releases.put("api", changed))
    == "a request changes only by a drop or a handover"
}

// Ann's blog release follows the one that's under way, and that follows two that are over.
fn state_with_followers() -> State {
  var state = starting_state()
  for id in ["old", "older"] {
    state.releases.put(id, release_on("blog", :succeeded(Span { start: 0, end: 60 })))
  }

  set_after(edit state, "begun", ["old"])
  set_after(edit state, "blog", ["begun", "old", "older"])
  state
}

fn set_after(edit state: State, id: Str, after: List<Text>) {
  state.releases.put(id, Release { ..state.release(id) catch _ { panic("it's missing") }, after })
}

test "a follower can't be saved before its prerequisite ends, or booked while that has no time" {
  rule = "a follower is booked only after its prerequisites"
  var before = starting_state()
  restage(edit before, "blog", :booked(300))
  set_after(edit before, "blog", ["begun", "api"])
  expect broken_from(before, "ann", state => restage(edit state, "blog", :booked(260))) == ""
  expect broken_from(before, "ann", state => restage(edit state, "blog", :booked(259))) == rule
  expect broken_from(before, "ann", state => restage(edit state, "api", :booked(241))) == rule
  expect broken_from(before, "ann", state => restage(edit state, "api", :displaced(200))) == rule
  expect broken_from(before, "ida", state => {
    record(edit state, "begun", :canceled(Span { start: 90, end: now }), :canceled, "ida")
  }) == rule

  for id in ["patch", "unknown"] {
    follower = Release { ..release_on("blog", :booked(400)), after: [id] }
    expect broken_from(before, "ann", state => state.releases.put("new", follower)) == rule
  }
}

test "only its owner or an admin drops one prerequisite of a release that's yet to begin" {
  (unrecorded, changed) = (
    "the history has each action, and who took it",
    "a request changes only by a drop or a handover",
  )
  (user_id, id, after, named, broken): (Str, Str, List<Text>, Text?, Str) = each(
    ("ann", "blog", ["begun", "older"], "old", ""),
    ("ida", "blog", ["begun", "older"], "old", ""),
    ("bo", "blog", ["begun", "older"], "old", "only its owner or an admin acts on a release"),
    ("bo", "blog", ["begun", "older"], none, "only its owner or an admin acts on a release"),
    ("ann", "blog", ["begun", "older"], none, unrecorded),
    ("ann", "blog", ["begun", "older"], "older", unrecorded),
    ("ann", "blog", ["older", "begun"], "old", unrecorded),
    ("ann", "blog", ["begun"], "old", unrecorded),
    ("ann", "blog", ["begun", "old", "older"], "api", unrecorded),
    ("ida", "begun", [], "old", changed),
    ("ida", "api", ["old"], none, changed),
  )

  expect broken_from(state_with_followers(), user_id, state => {
    set_after(edit state, id, after)
    if named is some(other) {
      record(
        edit state,
        id,
        :booked(if id == "begun" { 90 } else { 200 }),
        :dropped(other),
        user_id,
      )
    }
  }) == broken
}

fn person(name: Str) -> Person { Person { id: name, name } }

// Bo works from minute 200, which just covers Ann's bookings.
fn state_with_colleague(from: Str = "03:20") -> State {
  var state = state_with_followers()
  shift = Shift { days: [:thu], from, until: "10:00" }
  state.hours.put("bo", Hours { zone: "UTC", shifts: [shift], away: [] })
  state
}

fn set_owner(edit state: State, id: Str, name: Str) {
  _ = state.releases.update(id, release => { release.owner = person(name) })
}

fn hand_over(edit state: State, id: Str, to: Str, by: Str) {
  _ = state.releases.update(id, release => {
    release.owner = person(to)
    release.history.push(Event { action: :handed_over(person(to)), by: person(by), at: now })
  })
}

test "only its owner or an admin hands over a routine release that's yet to begin" {
  changed = "a request changes only by a drop or a handover"
  (user_id, id, broken): (Str, Str, Str) = each(
    ("ann", "api", ""),
    ("ida", "api", ""),
    ("bo", "api", "only its owner or an admin acts on a release"),
    ("ida", "begun", changed),
    ("ida", "old", changed),
    ("ida", "patch", changed),
  )

  expect broken_from(state_with_colleague(), user_id, state => {
    hand_over(edit state, id, "bo", by: user_id)
  }) == broken
}

test "a release can't change hands unless its history says just who did that, and to whom" {
  (before, rule) = (state_with_colleague(), "the history has each action, and who took it")
  expect broken_from(before, "bo", state => set_owner(edit state, "api", "bo"))
    == "only its owner or an admin acts on a release"
  expect broken_from(before, "ida", state => set_owner(edit state, "api", "bo")) == rule
  expect broken_from(before, "ida", state => hand_over(edit state, "api", "bo", by: "ann")) == rule
  expect broken_from(before, "ida", state => hand_over(edit state, "api", "ann", by: "ida")) == rule

  // Nor can it share an entry with another action.
  to_bo = Action.handed_over(person("bo"))
  (stage, after, action): (Stage, List<Text>, Action) = each(
    (:booked(200), ["begun", "old", "older"], :handed_over(person("cy"))),
    (:booked(200), ["begun", "older"], to_bo),
    (:booked(200), ["begun", "older"], :dropped("old")),
    (:canceled(none), ["begun", "old", "older"], to_bo),
    (:canceled(none), ["begun", "old", "older"], :canceled),
  )

  expect broken_from(before, "ida", state => {
    set_owner(edit state, "blog", "bo")
    set_after(edit state, "blog", after)
    record(edit state, "blog", stage, action, "ida")
  }) == rule
}

test "a booking can't be handed over and left outside its new owner's hours" {
  (before, to) = (state_with_colleague(from: "03:21"), each("bo", "cy"))
  expect broken_from(before, "ann", state => hand_over(edit state, "api", to, by: "ann"))
    == "a routine release leaves time for a rollback"
}

test "a new release can't be someone else's, or begin in the past" {
  rule = "a new release is the caller's own request"
  expect broken_by("ann", state => state.releases.put("new", release_on("blog", :booked(101))))
    == ""
  expect broken_by("ida", state => state.releases.put("new", release_on("blog", :booked(101))))
    == rule
  expect broken_by("ann", state => state.releases.put("new", release_on("db", :booked(100))))
    == rule

  emergency = Release { ..release_on("db", :unplaced), is_emergency: true }
  expect broken_by("ann", state => state.releases.put("new", emergency)) == rule
}

test "a release can't skip a stage, or cut its observation or its rollback short" {
  slot = Span { start: 90, end: 120 }
  (id, stage, action) = each(
    ("begun", Stage.succeeded(slot), Action.succeeded),
    ("begun", Stage.failed(slot), Action.failed),
    ("begun", Stage.cleared(slot), Action.cleared),
    ("blog", Stage.failed(Span { start: 200, end: 300 }), Action.failed),
    ("blog", Stage.booked(now), Action.approved),
    ("blog", Stage.awaiting_approval, Action.approved),
  )

  expect broken_by("ida", state => record(edit state, id, stage, action, "ida"))
    == "a release goes through its stages in order"
}

test "the history can't leave an action out, misname it or make one up" {
  rule = "the history has each action, and who took it"
  expect broken_by("ida", state => record(edit state, "api", :canceled(none), :canceled, "ida"))
    == ""
  expect broken_by("ida", state => restage(edit state, "api", :canceled(none))) == rule
  expect broken_by("ida", state => record(edit state, "api", :canceled(none), :canceled, "ann"))
    == rule
  expect broken_by("ida", state => record(edit state, "api", :canceled(none), :failed, "ida"))
    == rule
  expect broken_by("ann", state => record(edit state, "api", :booked(200), :approved, "ann"))
    == rule
}

test "a request can't be saved together with a move" {
  expect broken_by("ann", state => {
    restage(edit state, "api", :booked(260))
    state.releases.put("new", release_on("api", :booked(200)))
  }) == "a request moves nobody else"
}

test "a system can't depend on one that isn't recorded" {
  expect broken_by("ida", state => state.systems.put("web", System { depends_on: ["mail"] }))
    == "a system depends only on recorded systems"
}

test "a system that's in use can't be removed" {
  expect broken_by("ida", state => state.systems.remove("blog"))
    == "a system that's in use isn't removed"
}
