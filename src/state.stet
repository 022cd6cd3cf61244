// The stored data, and the rules that every change to it has to pass.
import error
import server/saved_state { Tx }
import server/store
import ./audit
import ./conduct
import ./hours { Hours }
import ./order
import ./people
import ./promises
import ./release { Release }
import ./spans { Minute, Span }
import ./times

pub type SystemName = Text
  where is_system_name(it), "must be 1 to 64 lower-case letters, digits, hyphens or underscores"

// Names are lower case, so that "API" can't be booked as a system that's unrelated to "api".
fn is_system_name(name: Str) -> Bool {
  1 <= name.size <= 64 and name.bytes.all(c => c is 'a'..='z' | '0'..='9' | '-' | '_')
}

pub data System { depends_on: List<SystemName> }
pub type Systems = store.Table<Text, System>

pub type Remark = Text where 1 <= it.char_count() <= 200, "must be 1 to 200 characters"

pub data Freeze { span: Span, reason: Remark }
pub data FreezeIndexes { end: store.Index<Minute> }

pub FreezeIndexes is store.Indexes<Text, Freeze> {
  fn add_keys(edit self, _id: Text, freeze: Freeze) { @end.add(freeze.span.end) }
}

pub data ReleaseIndexes {
  system: store.Index<Text>,
  open_until: store.Index<Minute>,
  start: store.Index<(Text, Minute)>,
  last_failure: store.Index<(Text, Minute)>,
}

pub ReleaseIndexes is store.Indexes<Text, Release> {
  fn add_keys(edit self, _id: Text, release: Release) {
    @system.add(release.system)
    @open_until.add(release.open_until())
    if release.slot() is some(slot) { @start.add((release.system, slot.start)) }

    // With a loop here, to add each failure, proofs would know nothing of any of these indexes.
    if release.failures().max() is some(at) { @last_failure.add((release.system, at)) }
  }
}

pub type Releases = store.Table<Text, Release, store.InMemory, ReleaseIndexes>

pub type State {
  pub systems: store.Table<Text, System> = store.Table(),  // by name
  pub freezes: store.Table<Text, Freeze, store.InMemory, FreezeIndexes> = store.Table(),
  pub hours: store.Table<Text, Hours> = store.Table(),  // by member id
  pub releases: store.Table<Text, Release, store.InMemory, ReleaseIndexes> = store.Table(),
  pub readonly last_turn: Int = 0,
  pub removed_names: store.Table<Text, ()> = store.Table(),  // as `people.name_key` gives them
}

pub State is store.Tables

pub fn State.new() -> State { State {} }

// The freezes that haven't ended, with their ids.
pub fn State.freezes_after(self, now: Minute) -> List<(Text, Freeze)> {
  claim every (id, freeze) in result { @freezes.row(id) == freeze }
  claim every id: Text {
    if @freezes.row(id) is some(freeze) and now < freeze.span.end {
      any row in result { row.0 == id }
    }
  }

  @freezes.all_by(it => it.end).after(now).to_list()
}

// The releases that still bear on others, with their ids. The rest are history.
pub fn State.open_releases(self, now: Minute) -> List<(Text, Release)> {
  require now < Int.max_value()  // which stands for "never" in the index
  claim lists_open(@releases, now, result)

  // A proof can't tell that an index has each row just once, but it knows that a Map does.
  @releases.all_by(it => it.open_until).after(now).to_map().map((id, release) => (id, release))
}

// Whether `open` has each stored release that's open, once, and nothing else.
pub spec fn lists_open(releases: Releases, now: Minute, open: [(Text, Release)]) -> Bool {
  (every (id, release) in open {
    identical(releases.row(id), some(release)) and release.is_open(now)
  })
    and (every id: Text {
      if releases.row(id) is some(release) and release.is_open(now) {
        any row in open { row.0 == id }
      }
    })
    and every later in 0..open.size {
      every earlier in 0..later { open[earlier].0 != open[later].0 }
    }
}

pub fn State.release(self, id: Str) -> Release { error.found(@releases.get(id)) }

pub fn State.prerequisite(self, id: Str) -> Release {
  @releases.get(id) else panic("a prerequisite was there when it was named, and no release is lost")
}

// So that no one person can use up the room that's kept for emergencies.
pub const max_awaiting_approval = 10

pub fn State.count_awaiting_approval(self, owner_id: Str, now: Minute) -> Int {
  @open_releases(now).count(((_, release)) => {
    release.stage is :awaiting_approval and release.owner.id == owner_id
  })
}

// Returns a number that's greater than every release's `turn`.
pub fn State.take_turn(edit self) -> Int {
  @last_turn += 1
  @last_turn
}

// Whether a release or a dependency names this system.
pub fn State.mentions(self, name: Str) -> Bool {
  @releases.count_by(it => it.system, name) > 0
    or @systems.all().values().any(system => system.depends_on.any(other => other == name))
}

pub fn State.has_facts_of(self, other: State) -> Bool {
  @systems.all_changes(other.systems, (_, _, _) => false)
    and @freezes.all_changes(other.freezes, (_, _, _) => false)
    and @hours.all_changes(other.hours, (_, _, _) => false)
}

// Whether `rule` is true of each release that was there before, and has changed.
inline fn State.all_edits(self, before: State, rule: fn(Release, Release) -> Bool) -> Bool {
  @releases.all_changes(before.releases, (_, old_row, new_row) => {
    (some(was), some(release)) = (old_row, new_row) else return true
    rule(was, release)
  })
}

pub proof fn a_new_calendar_is_sound(now: Minute) {
  claim promises.is_sound(State {}, now) and order.are_turns_unique(State {})
  claim order.followers_are_behind(State {}, now)
}

pub const database = saved_state.Database<State>.new()

pub State is saved_state.Stored {
  keeps_members = true

  fn rules(before: State, after: State, edit tx: Tx) {
    // A new table won't compile until it's listed here.
    State { systems, freezes: _, hours: _, releases, last_turn: _, removed_names: _ } = after

    dependencies_exist = systems.all_new_values(
      before.systems,
      system => system.depends_on,
      names => names.all(name => systems.has(name)),
    )

    kept_dependencies_exist =
      tx.keeps_rule("a system depends only on recorded systems", dependencies_exist)
    proved require kept_dependencies_exist

    used_systems_stay = systems.all_changes(
      before.systems,
      (name, _, _) => systems.has(name) or not after.mentions(name),
    )
    kept_used_systems_stay =
      tx.keeps_rule("a system that's in use isn't removed", used_systems_stay)
    proved require kept_used_systems_stay

    // The audit couldn't follow a name that leads nowhere.
    if not (dependencies_exist and used_systems_stay) { return }

    now = times.minute_of(tx.now)
    is_admin = people.is_admin(tx)
    kept_by_admins = tx.keeps_rule(
      "only an admin changes systems, freezes and hours",
      is_admin or after.has_facts_of(before),
    )
    proved require kept_by_admins

    by_owners = after.all_edits(before, (was, release) => {
      conduct.developer_may(tx.user_id, was, release, now)
    })

    kept_by_owners =
      tx.keeps_rule("only its owner or an admin acts on a release", is_admin or by_owners)
    proved require kept_by_owners

    keeps_the_past = releases.all_changes(before.releases, (_, old_row, new_row) => {
      was = old_row else return true
      new_row is some(release)
        and (not was.has_begun(now) or release.slot()?.start == was.slot()?.start)
    })

    kept_the_past = tx.keeps_rule("no release is lost, or moved once it has begun", keeps_the_past)
    proved require kept_the_past

    are_approved = releases.all_changes(before.releases, (_, _, new_row) => {
      release = new_row else return true
      not release.is_emergency
        or release.slot() is none
        or release.history.any(event => event.action is :approved)
    })

    tx.guard_rule("an emergency is booked only once it's approved", are_approved)

    are_own_requests = releases.all_changes(before.releases, (_, old_row, new_row) => {
      (none, some(release)) = (old_row, new_row) else return true
      conduct.is_own_request(release, tx.user_id, now)
    })

    kept_are_own_requests =
      tx.keeps_rule("a new release is the caller's own request", are_own_requests)
    proved require kept_are_own_requests

    // Someone who had more before there was a quota keeps them.
    are_within_quota = releases.all_changes(before.releases, (_, old_row, new_row) => {
      (none, some(release)) = (old_row, new_row) else return true
      release.stage is not :awaiting_approval
        or after.count_awaiting_approval(release.owner.id, now) <= max_awaiting_approval
    })

    tx.guard_rule("nobody adds to a full quota of emergencies", are_within_quota)

    requests_stay =
      after.all_edits(before, (was, release) => conduct.keeps_the_request(was, release, now))
    kept_requests_stay =
      tx.keeps_rule("a request changes only by a drop or a handover", requests_stay)
    proved require kept_requests_stay

    stages_follow =
      after.all_edits(before, (was, release) => conduct.follows_its_stages(was, release.stage, now))
    kept_stages_follow = tx.keeps_rule("a release goes through its stages in order", stages_follow)
    proved require kept_stages_follow

    are_recorded =
      after.all_edits(before, (was, release) => conduct.is_recorded(was, release, tx.user_id, now))
    kept_are_recorded = tx.keeps_rule("the history has each action, and who took it", are_recorded)
    proved require kept_are_recorded

    adds_none = releases.all_changes(before.releases, (_, old_row, _) => old_row is not none)
    moves_none = after.all_edits(before, (_, _) => false)
    kept_moves_none = tx.keeps_rule("a request moves nobody else", adds_none or moves_none)
    proved require kept_moves_none

    findings = audit.check_bookings(before, after, now)
    tx.guard_rule("related systems never change together", findings.are_apart)
    tx.guard_rule("a routine release leaves time for a rollback", findings.leave_time)
    tx.guard_rule("a failure blocks its neighbors", findings.respect_failures)
    tx.guard_rule(
      "a follower is booked only after its prerequisites",
      audit.are_after_prerequisites(before, after, now),
    )

    // These never run, but every route has to prove them. `stet prove` counts them as steps, so
    // each has a comment, which keeps `--prune` from removing it.
    if not tx.skips_proof {
      // No route makes a booking that the audit should refuse.
      proved require if promises.is_sound(before, now) { promises.is_sound(after, now) }

      // The line has no ties.
      proved require if order.are_turns_unique(before) { order.are_turns_unique(after) }

      // Nobody jumps the line by joining it.
      proved require if order.are_turns_unique(before) { order.newcomers_go_last(before, after) }

      // Displaced releases keep their order.
      proved require if order.are_turns_unique(before) { order.is_kept(before, after, now) }

      // A follower stays behind its prerequisites in line, even while it waits.
      proved require if order.are_turns_unique(before) and order.followers_are_behind(before, now) {
        order.followers_are_behind(after, now)
      }

      // Nobody can put off someone's release for no reason.
      proved require order.bookings_stay(before, after, now)

      // Nor can they put off one that's waiting.
      proved require order.places_stay(before, after, now)
    }
  }
}
