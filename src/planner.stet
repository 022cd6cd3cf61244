// Decides when releases go. It works on plain values, which calendar.stet reads from the store.
import ./relations { Relations }
import ./spans { Minute, Span, is_clear }

// What every booking has to respect. Bookings lie within `horizon`.
pub data Facts { horizon: Span, relations: Relations, freezes: List<Span> }

// A release that hasn't begun. Its `length` is its rollout, observation and rollback together, and
// `off_duty` is its owner's.
pub data Job { system: Int, length: Int, not_before: Minute, off_duty: Frozen<List<Span>> }

// Time that a release has taken on a system.
pub data Slot { system: Int, span: Span }

// Whether the job may begin at `start`, given the slots that others have taken.
spec fn may_start(facts: Facts, job: Job, taken: [Slot], start: Minute) -> Bool {
  is_allowed(facts, job, start) and is_apart(facts, job, taken, start)
}

spec fn is_allowed(facts: Facts, job: Job, start: Minute) -> Bool {
  end = start + job.length
  facts.horizon.start <= start
    and end <= facts.horizon.end
    and job.not_before <= start
    and is_clear(start, end, facts.freezes)
    and is_clear(start, end, job.off_duty)
}

spec fn is_apart(facts: Facts, job: Job, taken: [Slot], start: Minute) -> Bool {
  every slot in taken {
    if facts.relations.relates(job.system, slot.system) {
      start + job.length <= slot.span.start or slot.span.end <= start
    }
  }
}

// Returns the earliest time, from `from` on, at which the job may begin.
pub fn first_opening(facts: Facts, job: Job, taken: [Slot], from: Minute) -> Minute? {
  claim if result is some(start) { from <= start and may_start(facts, job, taken, start) }
  claim every start: Int {
    if from <= start and may_start(facts, job, taken, start) {
      result is some(found) and found <= start
    }
  }

  related = taken.filter(slot => facts.relations.are_related(job.system, slot.system))
  var busy = related.map(slot => slot.span)
  busy.extend(facts.freezes)
  busy.extend(job.off_duty)
  start = max(from, max(job.not_before, facts.horizon.start))
  spans.earliest_opening(Span { start, end: facts.horizon.end }, job.length, busy)
}
