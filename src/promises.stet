// What the calendar promises, said of the stored rows. Nothing here runs, and nothing here calls
// the code that it judges. State.rules has each route prove these.
import ./release { Release }
import ./spans { Minute }
import ./state { Releases, State }
import ./system_map { are_related }

// Whether the release could be booked for `start`, if no other release were in its way. The 366
// days are written out, so that a slip in the code's limit would be noticed.
pub spec fn fits(state: State, release: Release, start: Minute, now: Minute) -> Bool {
  end = release.end_from(start)
  now < start
    and release.not_before <= start
    and end <= now + 1 + 366 * 24 * 60
    and (release.is_emergency
      or (is_thawed(state, start, end) and is_on_duty(state, release.owner.id, start, end)))
}

pub spec fn is_thawed(state: State, start: Minute, end: Minute) -> Bool {
  every id: Text {
    if state.freezes.row(id) is some(freeze) {
      end <= freeze.span.start or freeze.span.end <= start
    }
  }
}

pub spec fn is_on_duty(state: State, member_id: Str, start: Minute, end: Minute) -> Bool {
  state.hours.contents().get(member_id) is some(hours) and hours.is_on_duty(start, end)
}

pub spec fn is_blocked(state: State, release: Release) -> Bool {
  not is_a_fix(state, release) and any id: Text {
    state.releases.row(id) is some(other)
      and other.stage is :failed(_)
      and are_related(state.systems, release.system, other.system)
  }
}

// Whether it's an emergency on a system that has an uncleared failure of its own.
pub spec fn is_a_fix(state: State, release: Release) -> Bool {
  release.is_emergency and has_failed(state.releases, release.system)
}

pub spec fn has_failed(releases: Releases, system: Str) -> Bool {
  any id: Text {
    releases.row(id) is some(release) and release.stage is :failed(_) and release.system == system
  }
}

// Whether the two would be changing related systems together, if `release` began at `start`.
pub spec fn collides(state: State, release: Release, start: Minute, other: Release) -> Bool {
  are_related(state.systems, release.system, other.system) and match other.stage {
    :booked(begins) => start < other.end_from(begins) and begins < release.end_from(start)
    :failed(slot) => start < slot.end and slot.start < release.end_from(start)
    :awaiting_approval | :unplaced | :displaced(_) | :succeeded(_) | :cleared(_) | :canceled(_) =>
      false
  }
}

// Whether no release but the one with this id is in the way.
pub spec fn is_free(state: State, id: Str, release: Release, start: Minute) -> Bool {
  every other_id: Text {
    if other_id != id and state.releases.row(other_id) is some(other) {
      not collides(state, release, start, other)
    }
  }
}

// Whether its followers can count on it. It hasn't failed or been canceled, and isn't waiting for a
// time or for approval.
pub spec fn has_time(release: Release) -> Bool { release.stage is :booked(_) | :succeeded(_) }

pub spec fn ends_after(release: Release, minute: Minute) -> Bool {
  (release.stage is :booked(start) and minute < release.end_from(start))
    or (release.stage is :succeeded(slot) and minute < slot.end)
}

// Whether one of its prerequisites has no time.
pub spec fn is_held(releases: Releases, release: Release) -> Bool {
  any id in release.after { not (releases.row(id) is some(other) and has_time(other)) }
}

// Whether each of its prerequisites that has a time is over by `start`.
pub spec fn is_after_prerequisites(releases: Releases, release: Release, start: Minute) -> Bool {
  every id in release.after {
    if releases.row(id) is some(other) { not ends_after(other, start) }
  }
}

// Rules 1, 2, 4 and 10 of NOTES.md, for each booking that's yet to begin.
pub spec fn are_well_booked(state: State, now: Minute) -> Bool {
  opaque
  every id: Text {
    if state.releases.row(id) is some(release) and release.stage is :booked(start) and now < start {
      fits(state, release, start, now)
        and not is_blocked(state, release)
        and is_free(state, id, release, start)
        and not is_held(state.releases, release)
        and is_after_prerequisites(state.releases, release, start)
    }
  }
}

// Rule 1, for the releases that are under way.
pub spec fn have_no_clash(state: State, now: Minute) -> Bool {
  opaque
  every mine: Text {
    every yours: Text {
      if mine != yours
          and state.releases.row(mine) is some(a)
          and state.releases.row(yours) is some(b) {
        not (is_changing(a, now)
          and is_changing(b, now)
          and are_related(state.systems, a.system, b.system))
      }
    }
  }
}

pub spec fn is_changing(release: Release, minute: Minute) -> Bool {
  release.stage is :booked(start) and start <= minute < release.end_from(start)
}

pub spec fn is_sound(state: State, now: Minute) -> Bool {
  are_well_booked(state, now) and have_no_clash(state, now)
}

// So there's no minute to come at which my release and a related one are both under way.
pub proof fn time_keeps_it_sound(state: State, now: Minute, later: Minute) {
  require is_sound(state, now), now <= later
  claim is_sound(state, later)
}

// The harm that prerequisites are for. When my release's time comes, whatever it needs has had its
// whole rollout and observation, and isn't known to have failed or been called off.
pub proof fn nothing_runs_before_what_it_needs(
  state: State,
  now: Minute,
  mine: Text,
  needed: Text,
) {
  require is_sound(state, now)
  claim if state.releases.row(mine) is some(release)
      and release.stage is :booked(begins)
      and begins == now + 1
      and release.after.has(needed) {
    state.releases.row(needed) is some(other) and match other.stage {
      :booked(start) => start + other.rollout + other.observation <= now
      :succeeded(_) => true
      else => false
    }
  }
}
