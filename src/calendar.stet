// Puts the stored releases to the planner, and saves what it decides.
import error
import ./planner { Facts, Job, Slot }
import ./release { Release }
import ./spans { Minute, Span }
import ./state { State }
import ./system_map { SystemMap }

pub const horizon_days = 366

// The minutes that can be booked. The one that has begun can't.
fn horizon(now: Minute) -> Span { Span { start: now + 1, end: now + 1 + horizon_days * 1_440 } }

// What the planner has to know about the state, at one minute.
type Survey { systems: SystemMap, facts: Facts, open: List<(Text, Release)> }

fn Survey.new(state: State, now: Minute) -> Survey {
  systems = SystemMap(state)
  facts = Facts {
    horizon: horizon(now),
    relations: systems.relations,
    freezes: state.freezes_after(now).map(((_, freeze)) => freeze.span),
  }

  Survey { systems, facts, open: state.open_releases(now) }
}

fn Survey.slot(self, release: Release) -> Slot? {
  Slot { system: @systems.number(release.system), span: try release.slot() }
}

fn Survey.job(self, release: Release, take off_duty: Frozen<List<Span>>) -> Job {
  Job {
    system: @systems.number(release.system),
    length: release.length(),
    not_before: release.not_before,
    off_duty,
    standing: :unplaced,
  }
}

// Someone who has no hours is never on duty.
fn off_duty(state: State, member_id: Str, within: Span) -> Frozen<List<Span>> {
  hours = state.hours.get(member_id) else return Frozen.of([within])
  Frozen.of(hours.off_duty(within))
}

// Books a routine release in the earliest opening between the others, which all stay as they are.
pub fn book(edit state: State, id: Str, take release: Release, now: Minute) {
  survey = Survey(state, now)
  job = survey.job(release, off_duty(state, release.owner.id, horizon(now)))
  taken = survey.open.filter_map(((_, other)) => survey.slot(other))
  start = planner.first_opening(survey.facts, job, taken, now) else fail error.conflict(
    "the owner's hours have no opening of {job.length} minutes in the next {horizon_days} days",
    code: "no_opening",
  )

  state.releases.put(id, Release { ..release, turn: state.take_turn(), stage: :booked(start) })
}
