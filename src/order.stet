// What the calendar promises about the order of the line, said of the stored rows before and after
// a change. Like promises.stet, it never runs, and calls none of the code that it judges.
import ./promises { collides, ends_after, fits, is_after_prerequisites, is_blocked, is_held }
import ./release { Release }
import ./spans { Minute }
import ./state { State }
import ./system_map { are_related }

// A routine release's booked time, or the time that it waits for. An emergency has no place.
pub spec fn place_of(release: Release) -> Minute? {
  (:displaced(place) | :booked(place)) = release.stage else return none
  if release.is_emergency { none } else { place }
}

// Emergencies come first, then routine releases by their places, and then those that have none.
// Turns settle the rest.
pub spec fn is_ahead(mine: Release, yours: Release) -> Bool {
  if mine.is_emergency != yours.is_emergency { return mine.is_emergency }
  match (place_of(mine), place_of(yours)) {
    (some(a), some(b)) => a < b or (a == b and mine.turn < yours.turn)
    (some(_), none) => true
    (none, some(_)) => false
    (none, none) => mine.turn < yours.turn
  }
}

// Whether it had a place, and now has anything but the booking that it had.
pub spec fn is_displaced(was: Release, release: Release) -> Bool {
  place_of(was) is not none and not (was.stage is :booked(_) and release.stage == was.stage)
}

// Whether the two are one person's releases of related systems. It's asked of the rows that a
// change leaves, so a release that's handed over goes with its new owner's.
pub spec fn go_together(state: State, a: Release, b: Release) -> Bool {
  a.owner.id == b.owner.id and are_related(state.systems, a.system, b.system)
}

// Whether a release that's displaced has to stay behind one that was ahead of it, and is displaced
// too. A booking never waits for a release that had none. A release that was waiting has nothing to
// do with an unrelated booking, or with someone else's.
pub spec fn has_to_follow(
  after: State,
  was: Release,
  release: Release,
  other_was: Release,
  other: Release,
) -> Bool {
  if was.stage is :booked(_) {
    other_was.stage is :booked(_)
  } else {
    other_was.stage is :displaced(_) or go_together(after, release, other)
  }
}

pub spec fn has_turn(release: Release) -> Bool {
  release.stage is :unplaced | :displaced(_) | :booked(_)
}

// No two releases have the same turn, so of any two in line, one is ahead.
pub spec fn are_turns_unique(state: State) -> Bool {
  every mine: Text {
    if state.releases.row(mine) is some(a) and has_turn(a) {
      a.turn <= state.last_turn and every yours: Text {
        if yours != mine and state.releases.row(yours) is some(b) and has_turn(b) {
          a.turn != b.turn
        }
      }
    }
  }
}

// A new request, or an emergency that has just been approved, gets a later turn than any so far.
pub spec fn newcomers_go_last(before: State, after: State) -> Bool {
  every id: Text {
    if after.releases.row(id) is some(release) and has_turn(release) {
      (before.releases.row(id) is some(was) and has_turn(was)) or before.last_turn < release.turn
    }
  }
}

// Each release in line is behind those of its prerequisites that are in line too.
pub spec fn followers_are_behind(state: State, now: Minute) -> Bool {
  opaque
  every id: Text {
    if state.releases.row(id) is some(release) and release.is_in_line(now) {
      every other_id in release.after {
        state.releases.row(other_id) is some(other)
          and if other.is_in_line(now) { is_ahead(other, release) }
      }
    }
  }
}

pub proof fn time_keeps_followers_behind(state: State, now: Minute, later: Minute) {
  require followers_are_behind(state, now), now <= later
  claim followers_are_behind(state, later)
}

// Rule 5 of NOTES.md, for the releases that are in line both before and after a change.
pub spec fn is_kept(before: State, after: State, now: Minute) -> Bool {
  every mine: Text {
    if before.releases.row(mine) is some(was)
        and after.releases.row(mine) is some(release)
        and was.is_in_line(now)
        and release.is_in_line(now) {
      keeps_its_place(was, release) and every yours: Text {
        if before.releases.row(yours) is some(other_was)
            and after.releases.row(yours) is some(other)
            and other_was.is_in_line(now)
            and other.is_in_line(now)
            and is_ahead(was, other_was) {
          isnt_overtaken(after, was, release, other_was, other)
        }
      }
    }
  }
}

pub spec fn keeps_its_place(was: Release, release: Release) -> Bool {
  (if place_of(was) is some(place) { place_of(release) is some(later) and place <= later })
    and (if place_of(release) is none { release.turn == was.turn })
}

// What becomes of two releases, of which `mine` was ahead.
pub spec fn isnt_overtaken(
  after: State,
  mine_was: Release,
  mine: Release,
  yours_was: Release,
  yours: Release,
) -> Bool {
  are_displaced = is_displaced(mine_was, mine) and is_displaced(yours_was, yours)
  if_both_displaced = if are_displaced and has_to_follow(after, yours_was, yours, mine_was, mine) {
    is_ahead(mine, yours)
  }

  if_tied = if place_of(mine) is not none and place_of(mine) == place_of(yours) {
    is_ahead(mine, yours)
  }

  if_own = if place_of(mine_was) is not none
      and place_of(yours_was) is not none
      and mine_was.stage is :booked(_)
      and mine.stage is :booked(_)
      and go_together(after, mine, yours) {
    is_ahead(mine, yours)
  }

  if_both_displaced and if_tied and if_own
}

// Whether a change left `start` open to the release with this id, which was as `was` before it.
// Releases that were behind it in line have to give way, so they don't count. It goes by the owner
// and the prerequisites that the change left it with.
pub spec fn is_open_to(
  before: State,
  after: State,
  id: Str,
  was: Release,
  start: Minute,
  now: Minute,
) -> Bool {
  release = after.releases.row(id) else return false
  is_allowed = fits(after, release, start, now)
    and not is_blocked(after, was)
    and is_ready(after, release, start)
  is_allowed and every other_id: Text {
    if other_id != id
        and before.releases.row(other_id) is some(other_was)
        and after.releases.row(other_id) is some(other)
        and not (other_was.is_in_line(now) and is_ahead(was, other_was)) {
      not collides(after, was, start, other)
        and not (other_was.is_in_line(now)
          and would_overtake(after, was, release, start, other_was, other))
    }
  }
}

// Whether all the prerequisites that the release still has are over by `start`.
pub spec fn is_ready(after: State, release: Release, start: Minute) -> Bool {
  not is_held(after.releases, release) and is_after_prerequisites(after.releases, release, start)
}

// Whether `start` is no earlier than each prerequisite's end, or than its place if it's waiting.
pub spec fn is_behind_prerequisites(after: State, release: Release, start: Minute) -> Bool {
  every id in release.after {
    if after.releases.row(id) is some(other) {
      not ends_after(other, start) and if other.stage is :displaced(place) { place <= start }
    }
  }
}

// Apart from its prerequisites, only its owner's related bookings hold up a release. One that was
// waiting held up nobody, so going before it isn't overtaking it.
pub spec fn would_overtake(
  after: State,
  was: Release,
  release: Release,
  start: Minute,
  other_was: Release,
  other: Release,
) -> Bool {
  place_of(was) is not none
    and place_of(other_was) is not none
    and other_was.stage is :booked(_)
    and go_together(after, release, other)
    and other.stage is :booked(begins)
    and start < other.end_from(begins)
}

// Whether `start` is no earlier than the release's place, or than a displaced one that it follows.
pub spec fn is_in_turn(
  before: State,
  after: State,
  id: Str,
  was: Release,
  start: Minute,
  now: Minute,
) -> Bool {
  release = after.releases.row(id) else return false
  place = place_of(was) else return true
  place <= start and every other_id: Text {
    if other_id != id
        and before.releases.row(other_id) is some(other_was)
        and after.releases.row(other_id) is some(other)
        and other_was.is_in_line(now)
        and not is_ahead(was, other_was)
        and is_displaced(other_was, other)
        and has_to_follow(after, was, release, other_was, other)
        and place_of(other) is some(ahead) {
      ahead <= start
    }
  }
}

pub spec fn overtakes_nobody(
  before: State,
  after: State,
  id: Str,
  was: Release,
  start: Minute,
  now: Minute,
) -> Bool {
  after.releases.row(id) is some(release) and every other_id: Text {
    if other_id != id
        and before.releases.row(other_id) is some(other_was)
        and after.releases.row(other_id) is some(other)
        and other_was.is_in_line(now)
        and not is_ahead(was, other_was) {
      not would_overtake(after, was, release, start, other_was, other)
    }
  }
}

// My release waits no further back in line than its turn requires. Its place decides how soon it
// can come back, and no reply shows that.
pub spec fn places_stay(before: State, after: State, now: Minute) -> Bool {
  every id: Text {
    if before.releases.row(id) is some(was)
        and after.releases.row(id) is some(release)
        and place_of(was) is not none
        and release.stage is :displaced(place) {
      every start: Int {
        if is_in_turn(before, after, id, was, start, now)
            and overtakes_nobody(before, after, id, was, start, now)
            and is_behind_prerequisites(after, release, start) {
          place <= start
        }
      }
    }
  }
}

// My routine booking moves only if its time is taken or no longer allowed, or to stay behind a
// prerequisite or a related booking of my own.
pub spec fn bookings_stay(before: State, after: State, now: Minute) -> Bool {
  every id: Text {
    if before.releases.row(id) is some(was)
        and after.releases.row(id) is some(release)
        and release.is_in_line(now)
        and not was.is_emergency
        and was.stage is :booked(start) {
      release.stage == was.stage or not is_open_to(before, after, id, was, start, now)
    }
  }
}

// Each release in line is booked no later than the first time that's open to it, and in its turn.
pub spec fn all_go_promptly(before: State, after: State, now: Minute) -> Bool {
  every id: Text {
    if before.releases.row(id) is some(was)
        and after.releases.row(id) is some(release)
        and was.is_in_line(now) {
      every start: Int {
        if is_open_to(before, after, id, was, start, now)
            and is_in_turn(before, after, id, was, start, now) {
          release.stage is :booked(found) and found <= start
        }
      }
    }
  }
}
