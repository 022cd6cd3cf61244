// The releases that haven't begun, in the order in which the planner takes them. The order isn't
// stored as a list, but follows from each release's stage and turn.
import ./order { are_turns_unique, is_ahead, place_of }
import ./planner { Standing }
import ./release { Release, Stage }
import ./spans { Minute }
import ./state { Releases, State }

pub data InLine { id: Text, release: Release, standing: Standing }

// Returns none for a release that the planner may not move.
pub fn standing_of(release: Release, now: Minute) -> Standing? {
  claim (result is not none) == release.is_in_line(now)
  claim if result is some(standing) { stage_of(standing) == release.stage }

  match release.stage {
    :unplaced => :unplaced
    :displaced(place) => :displaced(place)
    :booked(start) => if start > now { :booked(start) } else { none }
    :awaiting_approval | :succeeded(_) | :failed(_) | :cleared(_) | :canceled(_) => none
  }
}

pub fn stage_of(standing: Standing) -> Stage {
  match standing {
    :unplaced => :unplaced
    :displaced(place) => :displaced(place)
    :booked(start) => :booked(start)
  }
}

// Whether `line` has each stored release that's in line, once, and nothing else.
pub spec fn is_line_of(releases: Releases, now: Minute, line: [InLine]) -> Bool {
  (every entry in line {
    identical(releases.row(entry.id), some(entry.release))
      and entry.release.is_in_line(now)
      and stage_of(entry.standing) == entry.release.stage
  })
    and (every id: Text {
      if releases.row(id) is some(release) and release.is_in_line(now) {
        any entry in line { entry.id == id }
      }
    })
    and every later in 0..line.size {
      every earlier in 0..later { line[earlier].id != line[later].id }
    }
}

pub spec fn is_in_order(line: [InLine]) -> Bool {
  every later in 0..line.size {
    every earlier in 0..later { not is_ahead(line[later].release, line[earlier].release) }
  }
}

pub fn line_up(state: State, now: Minute) -> List<InLine> {
  claim is_line_of(state.releases, now, result)
  claim is_in_order(result)

  var line = state.open_releases(now).filter_map(((id, release)) => {
    InLine { id, release, standing: try standing_of(release, now) }
  })

  line.sort_by(entry => entry.release.priority())
  line
}

// Whether the release is as it was, but for what the planner decides.
pub spec fn is_saved(entry: InLine, standing: Standing, row: Release?) -> Bool {
  row is some(release) and identical(release, Release {
    ..entry.release,
    stage: stage_of(standing),
    turn: release.turn,
    blocked_by: release.blocked_by,
  })
}

// Whether the saved turns of the first `count` releases in `line` keep any that tie in its order.
pub spec fn keeps_ties(state: State, line: [InLine], count: Int) -> Bool {
  every later, entry in line {
    if later < count and state.releases.row(entry.id) is some(yours) {
      entry.release.turn <= yours.turn
        and (place_of(yours) is not none or yours.turn == entry.release.turn)
        and every earlier in 0..later {
          if state.releases.row(line[earlier].id) is some(mine)
              and place_of(mine) is not none
              and place_of(mine) == place_of(yours) {
            mine.turn < yours.turn
          }
        }
    }
  }
}

pub fn save(
  edit state: State,
  line: [InLine],
  standings: [Standing],
  blockers: [Text?],
  now: Minute,
) {
  require standings.size == line.size, blockers.size == line.size
  proved require is_line_of(state.releases, now, line)
  claim every at, entry in line { is_saved(entry, standings[at], state.releases.row(entry.id)) }
  claim every id: Text {
    identical(state.releases.row(id), (old state).releases.row(id))
      or any entry in line { entry.id == id }
  }

  claim if are_turns_unique(old state) {
    are_turns_unique(state) and keeps_ties(state, line, line.size)
  }

  var last_turn_at = Map<Minute, Int>()
  for at, entry in line {
    // Those that are done are saved as they were planned.
    invariant every done in 0..at {
      is_saved(line[done], standings[done], state.releases.row(line[done].id))
    }

    // No other row has changed.
    invariant every id: Text {
      identical(state.releases.row(id), (old state).releases.row(id))
        or any done in 0..at { line[done].id == id }
    }

    invariant every later in at..line.size {
      identical(state.releases.row(line[later].id), some(line[later].release))
    }

    invariant if are_turns_unique(old state) { are_turns_unique(state) }

    invariant if are_turns_unique(old state) {
      every done in 0..at {
        if state.releases.row(line[done].id) is some(saved) and place_of(saved) is some(place) {
          last_turn_at.get(place) is some(turn) and saved.turn <= turn
        }
      }
    }

    invariant if are_turns_unique(old state) { keeps_ties(state, line, at) }

    standing = standings[at]
    var release = Release { ..entry.release, stage: stage_of(standing), blocked_by: blockers[at] }

    // Releases may end up at the same minute, where their turns have to keep the order of the line.
    if not release.is_emergency and standing.place() is some(place) {
      if last_turn_at.get(place) is some(ahead) and release.turn <= ahead {
        release.turn = state.take_turn()
      }

      last_turn_at[place] = release.turn
    }

    if release != entry.release { state.releases.put(entry.id, release) }
  }
}
