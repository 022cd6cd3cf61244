// Tests a booking against the stored facts, without the planner. State.rules runs this on every
// change, for the day that a route forgets to replan or gives the planner the wrong facts.
import ./release { Release }
import ./spans { Minute, Span }
import ./state { State }
import ./system_map { SystemMap }

pub data Findings { are_apart: Bool = true, leave_time: Bool = true, respect_failures: Bool = true }

// Looks at each booking that hasn't begun, if it or the facts around it have changed.
pub fn check_bookings(before: State, after: State, now: Minute) -> Findings {
  // Clearing a failure counts too, since another may then block its fix.
  has_same_failures = after.releases.all_changes(before.releases, (_, old_row, new_row) => {
    old_row?.stage is not some(:failed(_)) and new_row?.stage is not some(:failed(_))
  })

  has_new_facts = not has_same_failures or not after.has_facts_of(before)
  open = after.open_releases(now)
  to_check = open.filter(((id, release)) => {
    :booked(start) = release.stage else return false
    if start <= now { return false }
    was = before.releases.get(id) else return true
    has_new_facts or was.stage != release.stage or was.owner != release.owner
  })

  var findings = Findings {}
  if to_check.is_empty() { return findings }

  systems = SystemMap(after)
  numbers = open.map(((_, release)) => systems.number(release.system))
  freezes = after.freezes_after(now).map(((_, freeze)) => freeze.span)
  for (id, release) in to_check {
    slot = release.slot() else panic("a booked release has a slot")
    if not release.is_emergency and not leaves_time(after, freezes, release, slot) {
      findings.leave_time = false
    }

    system = systems.number(release.system)
    is_a_fix = release.is_emergency
      and open.any(((_, other)) => { other.stage is :failed(_) and other.system == release.system })

    for at, (other_id, other) in open {
      if other_id == id or not systems.relations.are_related(system, numbers[at]) { continue }
      if other.slot() is some(taken) and taken.overlaps(slot) { findings.are_apart = false }
      if other.stage is :failed(_) and not is_a_fix { findings.respect_failures = false }
    }
  }

  findings
}

// Whether each booking that hasn't begun is after the end of all its prerequisites.
pub fn are_after_prerequisites(before: State, after: State, now: Minute) -> Bool {
  if after.releases.all_changes(before.releases, (_, _, _) => false) { return true }
  after.open_releases(now).all(((_, release)) => {
    :booked(start) = release.stage else return true
    start <= now or release.after.all(id => {
      other = after.releases.get(id) else return false
      other.stage is :booked(_) | :succeeded(_) and other.slot() is some(slot) and slot.end <= start
    })
  })
}

fn leaves_time(state: State, freezes: [Span], release: Release, slot: Span) -> Bool {
  hours = state.hours.get(release.owner.id) else return false
  not freezes.any(freeze => freeze.overlaps(slot))
    and not hours.off_duty(slot).any(off => off.overlaps(slot))
}
