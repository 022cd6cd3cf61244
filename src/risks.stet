// Nothing moves a release that's under way, so new facts may cut into one. It's then at risk.
import server/members { Members }
import ./release { Release }
import ./spans { Span }
import ./state { State }
import ./survey { Survey, off_duty }

// The ids of the releases that are at risk. The survey may be from before a replanning, since that
// changes no fact, and nothing that has begun.
pub fn at_risk(survey: Survey, state: State, everyone: Members) -> List<Text> {
  survey.open.filter_map(((id, release)) => {
    if not release.is_under_way(survey.now) { return none }
    if is_at_risk(survey, state, everyone, release) { id } else { none }
  })
}

fn is_at_risk(survey: Survey, state: State, everyone: Members, release: Release) -> Bool {
  system = survey.systems.number(release.system)
  rest = Span { start: survey.now, end: release.open_until() }
  is_blocked = survey.blocker(system, release.is_emergency) is not none
  has_lost_its_owner = everyone.get(release.owner.id) is none

  is_blocked
    or has_lost_its_owner
    or is_cut_short(survey, state, release, rest)
    or meets_a_rollback(survey, system, rest)
    or has_lost_a_prerequisite(state, release)
}

// Whether a freeze or its owner's leaving falls in the rest of a routine release.
fn is_cut_short(survey: Survey, state: State, release: Release, rest: Span) -> Bool {
  if release.is_emergency { return false }
  survey.facts.freezes.any(freeze => freeze.overlaps(rest))
    or off_duty(state, release.owner.id, rest).any(off => off.overlaps(rest))
}

// No failure blocks an emergency on a failed system, but a related rollback is still a change.
fn meets_a_rollback(survey: Survey, system: Int, rest: Span) -> Bool {
  survey.open.any(((_, other)) => {
    other.stage is :failed(slot)
      and slot.overlaps(rest)
      and survey.facts.relations.are_related(system, survey.systems.number(other.system))
  })
}

fn has_lost_a_prerequisite(state: State, release: Release) -> Bool {
  release.after.any(id => state.prerequisite(id).has_fallen_through())
}
