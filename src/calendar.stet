// Puts the stored releases to the planner, and saves what it decides.
part proofs/calendar

import error
import ./line { InLine }
import ./order { are_turns_unique }
import ./planner { Job, Slot, Standing }
import ./promises { fits, is_after_prerequisites, is_blocked, is_free, is_held }
import ./release { Release, Stage }
import ./spans { Minute }
import ./state { State }
import ./survey { Survey, horizon_days, off_duty }
import ./system_map { SystemMap }

// Books a routine release in the earliest opening between the others, which all stay as they are.
// If a failure blocks it or a prerequisite begun it, it waits, but it's still refused if it would
// have no opening afterward.
pub fn book(edit state: State, id: Str, take release: Release, now: Minute) {
  claim if succeeds {
    state.releases.row(id) is some(saved)
      and identical(saved, Release {
        ..release,
        turn: saved.turn,
        stage: saved.stage,
        blocked_by: saved.blocked_by,
      })
      and if is_blocked(old state, release) or is_held((old state).releases, release) {
        saved.stage is :unplaced
      } else {
        saved.stage is :booked(start)
          and is_opening(old state, id, release, start, now)
          and every earlier in now..start { not is_opening(old state, id, release, earlier, now) }
      }
  }

  claim if fails and (old state).releases.row(id) is none {
    every start: Int { not is_opening(old state, id, release, start, now) }
  }

  claim if succeeds {
    (old state).releases.row(id) is none
      and state.releases.differs_only_at((old state).releases, id)
  }

  claim if succeeds {
    state.releases.row(id)?.turn == state.last_turn and (old state).last_turn < state.last_turn
  }

  claim if succeeds and promises.is_sound(old state, now) { promises.is_sound(state, now) }
  claim if succeeds and are_turns_unique(old state) and order.followers_are_behind(old state, now) {
    order.followers_are_behind(state, now)
  }

  survey = Survey(state, now)
  job = survey.job(release, :unplaced, off_duty(state, release.owner.id, survey.facts.horizon))
  blocked_by = survey.blocker(job.system, job.is_emergency)
  taken = survey.slots(with_line: true)
  proof survey.rules_agree(state, job, release)
  spec has_no_row = state.releases.row(id) is none
  prove every start: Int {
    if now < start and has_no_row {
      planner.is_apart(survey.facts, job, taken, start) == is_free(state, id, release, start)
    }
  } by {
    survey.slots_agree(state, true, taken, job, release, start)
  }

  prove every start: Int {
    if has_no_row {
      planner.is_gap(survey.facts, job, taken, start)
        == (fits(state, release, start, now) and is_free(state, id, release, start))
    }
  }

  ends = release.after.map(other => state.prerequisite(other).frees_followers_at())
  from = ends.filter_map(end => end).max() else now
  prove ends.has(none) == is_held(state.releases, release)
  prove every start: Int {
    if now < start {
      (from <= start) == is_after_prerequisites(state.releases, release, start)
    }
  }

  // A gap takes no account of a failure's block, which makes a request wait and doesn't refuse it.
  start = planner.first_gap(survey.facts, job, taken, from) else fail error.conflict(
    "the next {horizon_days} days have no {job.length} free minutes in a row within your hours",
    code: "no_opening",
  )

  stage: Stage = if blocked_by is none and not ends.has(none) { :booked(start) } else { :unplaced }
  state.releases.insert(id, Release { ..release, turn: state.take_turn(), stage, blocked_by })
  prove every system: Text {
    promises.has_failed(state.releases, system) == promises.has_failed((old state).releases, system)
  }
}

spec fn is_opening(state: State, id: Str, release: Release, start: Minute, now: Minute) -> Bool {
  fits(state, release, start, now)
    and is_free(state, id, release, start)
    and is_after_prerequisites(state.releases, release, start)
}

// Saves an emergency, which has no effect on the bookings until it's approved.
pub fn propose(edit state: State, id: Str, take release: Release) {
  // The route's proof needs this, and doesn't find it by itself.
  claim every now: Int {
    if succeeds and promises.is_sound(old state, now) { promises.is_sound(state, now) }
  }

  state.releases.insert(id, Release { ..release, stage: :awaiting_approval })
}

// A release whose booking has changed, and the start that it had.
pub data Move { id: Text, was: Minute? }

// The moves are in the order of the line. The survey is from before them, and saves the caller from
// working out the relations again, which is slow.
pub data Replanned { moves: List<Move>, survey: Survey }

// Gives each release that hasn't begun the booking that the facts now allow.
pub fn replan(edit state: State, now: Minute) -> Replanned {
  claim every id: Text {
    is_only_moved((old state).releases.row(id), state.releases.row(id), now)
  }

  claim order.bookings_stay(old state, state, now) and order.all_go_promptly(old state, state, now)
  claim order.places_stay(old state, state, now)

  // Whatever else has failed, the fix for a broken system is booked if there's free time for it.
  claim every id: Text {
    if (old state).releases.row(id) is some(was)
        and was.is_in_line(now)
        and promises.is_a_fix(state, was) {
      every start: Int {
        if is_opening(state, id, was, start, now) {
          state.releases.row(id)?.stage is some(:booked(found)) and found <= start
        }
      }
    }
  }

  claim every id: Text {
    if (old state).releases.row(id) is some(was) and state.releases.row(id) is some(release) {
      (start_of(release) != start_of(was))
        == any move in result.moves { move.id == id and move.was == start_of(was) }
    }
  }

  claim promises.are_well_booked(state, now)
  claim if promises.have_no_clash(old state, now) { promises.have_no_clash(state, now) }
  claim if are_turns_unique(old state) {
    are_turns_unique(state)
      and order.is_kept(old state, state, now)
      and order.followers_are_behind(state, now)
  }

  claim if are_turns_unique(old state) {
    every id: Text {
      if (old state).releases.row(id) is some(was) and state.releases.row(id) is some(release) {
        was.turn <= release.turn
      }
    }
  }

  survey = Survey(state, now)
  in_line = line.line_up(state, now)
  jobs = survey.jobs(state, in_line)
  begun = survey.slots(with_line: false)
  standings = planner.plan(survey.facts, begun, jobs)
  blockers = jobs.map(job => survey.blocker(job.system, job.is_emergency))
  spec before = state
  line.save(edit state, in_line, standings, blockers, now)
  spec run = Replanning { before, after: state, survey, in_line, jobs, begun, standings }
  proof is_well_booked(run)
  proof is_prompt(run)
  prove if are_turns_unique(before) { order.is_kept(before, state, now) } by { keeps_order(run) }
  prove if are_turns_unique(before) { order.followers_are_behind(state, now) } by {
    keeps_followers_behind(run)
  }

  moves = in_line.filter_map(entry => {
    was = entry.release.slot()
    saved = state.releases.get(entry.id) else panic("it has just been saved")
    if saved.slot() == was { none } else { Move { id: entry.id, was: was?.start } }
  })

  Replanned { moves, survey }
}

spec fn start_of(release: Release) -> Minute? {
  if release.stage is :booked(start) { start } else { none }
}

// A release in line may get another time, or none. Any other stays just as it is.
pub spec fn is_only_moved(old_row: Release?, new_row: Release?, now: Minute) -> Bool {
  if old_row is some(was) and was.is_in_line(now) {
    new_row is some(release) and release.is_in_line(now) and identical(release, Release {
      ..was,
      stage: release.stage,
      turn: release.turn,
      blocked_by: release.blocked_by,
    })
  } else {
    identical(new_row, old_row)
  }
}

// If related releases are under way together, returns when the first of them ends.
pub fn clash_until(state: State, now: Minute) -> Minute? {
  claim (result is none) == promises.have_no_clash(state, now)

  systems = SystemMap(state)
  under_way = state.open_releases(now).filter(((_, release)) => release.is_under_way(now))
  slots = under_way.map(((_, release)) => (systems.number(release.system), release.open_until()))
  for at, (system, end) in slots {
    invariant every done in 0..at {
      every later in done + 1..slots.size {
        not systems.relations.relates(slots[done].0, slots[later].0)
      }
    }

    if slots[at + 1..].any(((other, _)) => systems.relations.are_related(system, other)) {
      return end
    }
  }

  none
}
