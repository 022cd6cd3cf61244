// What one change may do to one release. State.rules asks this of each row that changes. It goes by
// the row as it was and as it is, and uses none of Release's methods, so one slip can't fool both.
import ./release { Action, Release, Stage }
import ./spans { Minute }

// A new release is the caller's own, and has been through nothing yet.
pub fn is_own_request(release: Release, user_id: Str, now: Minute) -> Bool {
  release.owner.id == user_id and release.history.is_empty() and match release.stage {
    :awaiting_approval => release.is_emergency
    :unplaced => not release.is_emergency
    :booked(start) => not release.is_emergency and now < start
    :displaced(_) | :succeeded(_) | :failed(_) | :cleared(_) | :canceled(_) => false
  }
}

// Whether it's still a release of the same thing, with the same times. Until it begins, it may lose
// a prerequisite, and a routine one may get a new owner.
pub fn keeps_the_request(was: Release, release: Release, now: Minute) -> Bool {
  Release { owner, turn, stage, blocked_by, history, after, .. } = release
  release.is_emergency == was.is_emergency
    and release == Release { ..was, owner, turn, stage, blocked_by, history, after }
    and (after == was.after or (is_to_come(was.stage, now) and after.all(id => was.after.has(id))))
    and (owner == was.owner or (is_to_come(was.stage, now) and not was.is_emergency))
}

pub fn follows_its_stages(was: Release, stage: Stage, now: Minute) -> Bool {
  stage == was.stage or match (was.stage, stage) {
    (_, :unplaced | :displaced(_) | :canceled(none)) => is_to_come(was.stage, now)
    (_, :booked(start)) => is_to_come(was.stage, now) and now < start
    (:booked(start), :canceled(some(_))) => start <= now
    (:booked(start), :succeeded(_)) => start + was.rollout + was.observation <= now
    (:booked(start), :failed(slot)) => start <= now and now + was.rollback < slot.end
    (:succeeded(_) | :cleared(_) | :canceled(some(_)), :failed(slot)) =>
      now + was.rollback < slot.end
    (:failed(_), :cleared(_)) => true
    else => false
  }
}

fn is_to_come(stage: Stage, now: Minute) -> Bool {
  match stage {
    :awaiting_approval | :unplaced | :displaced(_) => true
    :booked(start) => now < start
    :succeeded(_) | :failed(_) | :cleared(_) | :canceled(_) => false
  }
}

// What someone has to have done, for a release to get from one stage to the other. Moving a booking
// is the planner's doing, and is nobody's action.
fn action_between(was: Stage, stage: Stage) -> Action? {
  if stage == was { return none }
  match stage {
    :awaiting_approval => none
    :unplaced | :displaced(_) | :booked(_) => if was is :awaiting_approval {
      :approved
    } else {
      none
    }
    :succeeded(_) => :succeeded
    :failed(_) => :failed
    :cleared(_) => :cleared
    :canceled(_) => :canceled
  }
}

fn is_amended(was: Release, release: Release) -> Bool {
  release.after != was.after or release.owner != was.owner
}

// Whether someone who isn't an admin may give the release this stage, owner and prerequisites.
pub fn developer_may(user_id: Str, was: Release, release: Release, now: Minute) -> Bool {
  action = action_between(was.stage, release.stage)
    else return not is_amended(was, release) or was.owner.id == user_id

  was.owner.id == user_id and match action {
    :canceled => is_to_come(was.stage, now)
    :succeeded | :dropped(_) | :handed_over(_) => true
    :failed => was.stage is not :cleared(_)
    :approved | :cleared => false
  }
}

// Whether the history has gained just what was done, in the name of the person who did it.
pub fn is_recorded(was: Release, release: Release, user_id: Str, now: Minute) -> Bool {
  action = action_between(was.stage, release.stage)
  if action is none and not is_amended(was, release) { return release.history == was.history }
  event = release.history.last() else return false
  is_what_was_done = match event.action {
    :dropped(id) => action is none
      and release.owner == was.owner
      and release.after == was.after.filter(other => other != id)
    :handed_over(to) => action is none
      and release.owner == to
      and to.id != was.owner.id
      and release.after == was.after
    :approved | :canceled | :succeeded | :failed | :cleared =>
      action == event.action and not is_amended(was, release)
  }

  release.history[..release.history.size - 1] == was.history
    and is_what_was_done
    and event.by.id == user_id
    and event.at == now
}

// The harms that a handover could do, which the rules above have to rule out between them. Nobody
// but an admin takes my release or gives it away, it never changes hands without a trace, and its
// new owner gets just what I asked for.
pub proof fn a_release_changes_hands_openly(
  was: Release,
  release: Release,
  user_id: Str,
  is_admin: Bool,
  now: Minute,
) {
  require is_admin or developer_may(user_id, was, release, now)
  require keeps_the_request(was, release, now), is_recorded(was, release, user_id, now)
  require release.owner != was.owner
  claim is_admin or user_id == was.owner.id
  claim release.history.size == was.history.size + 1
    and release.history.last() is some(event)
    and event.by.id == user_id
    and event.action == :handed_over(release.owner)

  claim release.system == was.system
    and release.summary == was.summary
    and (release.rollout, release.observation, release.rollback)
      == (was.rollout, was.observation, was.rollback)
    and release.not_before == was.not_before
    and release.after == was.after

  claim not release.is_emergency and not was.has_begun(now)
}
