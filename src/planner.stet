// Decides when releases go. It works on plain values, which calendar.stet reads from the store.
import ./relations { Relations }
import ./spans { Minute, Span, is_clear }

// What every booking has to respect. Bookings lie within `horizon`.
pub data Facts {
  horizon: Span,
  relations: Relations,
  freezes: List<Span>,
  failed_systems: List<Int> = [],  // one for each failure that hasn't been cleared
}

pub type Standing =
  | unplaced                  // It has no time, and no place in line.
  | displaced(place: Minute)  // It has lost its time, and waits in line for one from `place` on.
  | booked(start: Minute)

pub fn Standing.place(self) -> Minute? {
  match self {
    :unplaced => none
    :displaced(place) | :booked(place) => place
  }
}

// A release that has to be over before a job begins.
pub type Prerequisite =
  | in_line(at: Int)   // It's the job at this position, which has to be ahead of its follower.
  | ends(end: Minute)  // It has begun, so it won't move.
  | no_time            // It awaits approval, or stands failed, cleared or canceled.

// A release that hasn't begun. Its `length` is its rollout, observation and rollback together, and
// `off_duty` is its owner's.
pub data Job {
  system: Int,
  owner: Text,
  length: Int,
  not_before: Minute,
  off_duty: Frozen<List<Span>>,
  standing: Standing,
  is_emergency: Bool = false,
  after: List<Prerequisite> = [],
}

// The job's place in line, which it never moves ahead of. An emergency has none, since it always
// goes as early as it can.
pub fn Job.place(self) -> Minute? {
  if @is_emergency { none } else { @standing.place() }
}

// Whether the job has a routine booking, which its owner's related jobs behind it may not overtake.
// One that was waiting has none, so it doesn't push them if it comes back later than they go.
pub fn Job.has_routine_booking(self) -> Bool { not @is_emergency and @standing is :booked(_) }

// Whether the two are one owner's jobs on related systems. A booking takes only those along.
pub spec fn Job.goes_with(self, facts: Facts, other: Job) -> Bool {
  @owner == other.owner and facts.relations.relates(@system, other.system)
}

// Whether the job had a place in line, and gets anything but the booking that it had.
pub fn Job.is_displaced(self, now_stands: Standing) -> Bool {
  @place() is not none and not (@standing is :booked(_) and now_stands == @standing)
}

// Whether the job stays behind `other`, which is ahead of it in line, if both are displaced.
// Bookings keep their order, and so do waiting jobs, whoever owns them. A waiting job also follows
// a related booking of its owner's.
pub spec fn Job.follows(self, facts: Facts, other: Job) -> Bool {
  if @standing is :booked(_) { return other.standing is :booked(_) }
  other.standing is :displaced(_) or @goes_with(facts, other)
}

// Time that a release has taken on a system.
pub data Slot { system: Int, span: Span }

// Whether the job may begin at `start`, given the slots that others have taken.
pub spec fn may_start(facts: Facts, job: Job, taken: [Slot], start: Minute) -> Bool {
  is_gap(facts, job, taken, start) and not is_blocked(facts, job.system, job.is_emergency)
}

pub spec fn is_gap(facts: Facts, job: Job, taken: [Slot], start: Minute) -> Bool {
  fits(facts, job, start) and is_apart(facts, job, taken, start)
}

pub spec fn fits(facts: Facts, job: Job, start: Minute) -> Bool {
  end = start + job.length
  facts.horizon.start <= start
    and end <= facts.horizon.end
    and job.not_before <= start
    and (job.is_emergency or is_clear(start, end, facts.freezes))
    and (job.is_emergency or is_clear(start, end, job.off_duty))
}

// An emergency on a failed system may be its fix, so no failure blocks it.
pub spec fn is_blocked(facts: Facts, system: Int, is_emergency: Bool) -> Bool {
  not (is_emergency and facts.failed_systems.has(system))
    and any failed in facts.failed_systems { facts.relations.relates(system, failed) }
}

pub spec fn is_apart(facts: Facts, job: Job, taken: [Slot], start: Minute) -> Bool {
  every slot in taken {
    if facts.relations.relates(job.system, slot.system) {
      start + job.length <= slot.span.start or slot.span.end <= start
    }
  }
}

// Returns the position in `failed_systems` of the first failure that blocks a release on `system`.
pub fn blocking_failure(facts: Facts, system: Int, is_emergency: Bool) -> Int? {
  claim (result is not none) == is_blocked(facts, system, is_emergency)

  if is_emergency and facts.failed_systems.has(system) { return none }
  facts.failed_systems.find_where(failed => facts.relations.are_related(system, failed))
}

// Returns the earliest time, from `from` on, at which the job may begin.
fn first_opening(facts: Facts, job: Job, taken: [Slot], from: Minute) -> Minute? {
  claim if result is some(start) { from <= start and may_start(facts, job, taken, start) }
  claim every start: Int {
    if from <= start and may_start(facts, job, taken, start) {
      result is some(found) and found <= start
    }
  }

  if blocking_failure(facts, job.system, job.is_emergency) is not none { return none }
  first_gap(facts, job, taken, from)
}

// Returns the earliest time, from `from` on, at which the job could begin if no failure blocked it.
pub fn first_gap(facts: Facts, job: Job, taken: [Slot], from: Minute) -> Minute? {
  claim if result is some(start) { from <= start and is_gap(facts, job, taken, start) }
  claim every start: Int {
    if from <= start and is_gap(facts, job, taken, start) {
      result is some(found) and found <= start
    }
  }

  related = taken.filter(slot => facts.relations.are_related(job.system, slot.system))
  var busy = related.map(slot => slot.span)
  if not job.is_emergency {
    busy.extend(facts.freezes)
    busy.extend(job.off_duty)
  }

  start = max(from, max(job.not_before, facts.horizon.start))
  spans.earliest_opening(Span { start, end: facts.horizon.end }, job.length, busy)
}

// Returns the new standing of each job in `line`, where earlier jobs have priority. `begun` is the
// time that's taken by releases which have begun.
pub fn plan(facts: Facts, begun: [Slot], line: [Job]) -> List<Standing> {
  claim result.size == line.size
  claim every at in 0..line.size { is_sound(facts, begun, line[at], result[at]) }
  claim every later in 0..line.size {
    every earlier in 0..later {
      get_along(facts, line[earlier], result[earlier], line[later], result[later])
    }
  }

  // If your release and mine both move, yours doesn't overtake mine.
  claim every yours in 0..line.size {
    every mine in 0..yours {
      if new_start(line[mine], result[mine]) is some(a)
          and new_start(line[yours], result[yours]) is some(b) {
        a <= b
      }
    }
  }

  claim every at in 0..line.size {
    heeds_prerequisites(line[..at], result[..at], line[at], result[at])
  }

  // Nothing moves or waits for longer than it has to.
  claim every at in 0..line.size {
    is_prompt(facts, begun, line[..at], result[..at], line[at], result[at])
  }

  // So if nothing is wrong with the bookings, planning again doesn't disturb mine.
  claim if is_settled(facts, begun, line) {
    every at in 0..line.size { result[at] == line[at].standing }
  }

  var standings = List<Standing>(), taken = copy begun
  for at, job in line {
    invariant if is_settled(facts, begun, line) {
      every done in 0..at { standings[done] == line[done].standing }
    }

    invariant every slot in taken {
      begun.has(slot) or any done in 0..at { is_slot_of(slot, line[done], standings[done]) }
    }

    // A job's standing depends only on those ahead of it, so it's still the best that it could get.
    invariant every done in 0..at {
      is_prompt(facts, begun, line[..done], standings[..done], line[done], standings[done])
    }

    // Prerequisites are ahead of their followers, so no later job changes what one has heeded.
    invariant every done in 0..at {
      heeds_prerequisites(line[..done], standings[..done], line[done], standings[done])
    }

    invariant every done in 0..at {
      if standings[done] is :booked(start) { has_slot(taken, line[done], start) }
    }

    last_own = end_of_own(facts, job, line[..at], standings)
    last_displaced = place_of_displaced(facts, job, line[..at], standings)
    ready = readiness(job, line[..at], standings)
    standing = next_standing(facts, job, taken, ready, last_own, last_displaced)
    prove is_prompt(facts, begun, line[..at], standings, job, standing)
    if standing is :booked(start) {
      taken.push(Slot { system: job.system, span: Span { start, end: start + job.length } })
    }

    standings.push(standing)
  }

  standings
}

// Where a routine job's booking has moved to, if it has moved.
spec fn new_start(job: Job, standing: Standing) -> Minute? {
  (:booked(was), :booked(start)) = (job.standing, standing) else return none
  if job.is_emergency or start == was { none } else { start }
}

// A booking is allowed and clear of what has begun, and a job never loses its place or moves ahead
// of it.
pub spec fn is_sound(facts: Facts, begun: [Slot], job: Job, standing: Standing) -> Bool {
  (if standing is :booked(start) { may_start(facts, job, begun, start) })
    and (if job.place() is some(was) { standing.place() is some(place) and was <= place })
}

// What begun between two jobs, of which the first is ahead in line.
pub spec fn get_along(
  facts: Facts,
  first: Job,
  first_stands: Standing,
  second: Job,
  second_stands: Standing,
) -> Bool {
  are_related = facts.relations.relates(second.system, first.system)
  is_held_up =
    first.has_routine_booking() and second.place() is not none and second.goes_with(facts, first)

  never_together = if are_related and first_stands is :booked(a) and second_stands is :booked(b) {
    a + first.length <= b or b + second.length <= a
  }

  are_displaced = first.is_displaced(first_stands) and second.is_displaced(second_stands)
  displaced_in_order = if are_displaced and second.follows(facts, first) {
    first_stands.place() is some(a) and second_stands.place() is some(b) and a <= b
  }

  own_in_order = if is_held_up and first_stands is :booked(a) {
    second_stands.place() is some(b) and a + first.length <= b
  }

  never_together and displaced_in_order and own_in_order
}

// A job is booked only once each prerequisite has a time, and it's behind them even while it waits.
pub spec fn heeds_prerequisites(
  ahead: [Job],
  standings: [Standing],
  job: Job,
  standing: Standing,
) -> Bool {
  opaque
  (if standing is :booked(_) { not is_held(standings, job) })
    and (if standing is :displaced(_) { job.place() is not none })
    and if standing.place() is some(place) { is_behind_prerequisites(ahead, standings, job, place) }
}

// Whether one of the job's prerequisites has no time.
pub spec fn is_held(standings: [Standing], job: Job) -> Bool {
  any prerequisite in job.after { not prerequisite.has_time(standings) }
}

pub spec fn Prerequisite.has_time(self, standings: [Standing]) -> Bool {
  match self {
    :in_line(at) => standings.get(at) is some(:booked(_))
    :ends(_) => true
    :no_time => false
  }
}

pub spec fn is_behind_prerequisites(
  ahead: [Job],
  standings: [Standing],
  job: Job,
  start: Minute,
) -> Bool {
  every prerequisite in job.after { prerequisite.is_passed_by(ahead, standings, start) }
}

// Whether `start` is no earlier than its end, or than its place if it's waiting.
pub spec fn Prerequisite.is_passed_by(
  self,
  ahead: [Job],
  standings: [Standing],
  start: Minute,
) -> Bool {
  match self {
    :in_line(at) => match (ahead.get(at), standings.get(at)) {
      (some(other), some(:booked(begins))) => begins + other.length <= start
      (some(_), some(:displaced(place))) => place <= start
      else => true
    }
    :ends(end) => end <= start
    :no_time => true
  }
}

// Whether the job gets the best that's left once those `ahead` of it in line have their
// `standings`.
pub spec fn is_prompt(
  facts: Facts,
  begun: [Slot],
  ahead: [Job],
  standings: [Standing],
  job: Job,
  standing: Standing,
) -> Bool {
  opaque
  stays_if_it_can = if not job.is_emergency and job.standing is :booked(start) {
    if is_open(facts, begun, ahead, standings, job, start)
        and is_behind_own(facts, ahead, standings, job, start)
        and is_behind_prerequisites(ahead, standings, job, start) {
      standing == job.standing
    }
  }

  gets_the_earliest = every start: Int {
    if is_behind_own(facts, ahead, standings, job, start)
        and is_behind_prerequisites(ahead, standings, job, start)
        and is_behind_displaced(facts, ahead, standings, job, start) {
      (if is_open(facts, begun, ahead, standings, job, start) {
        standing is :booked(found) and found <= start
      }) and (if standing is :displaced(place) { job.place() is not none and place <= start })
    }
  }

  stays_if_it_can and gets_the_earliest
}

// Whether the job may begin at `start`, between what has begun and the bookings ahead of it.
pub spec fn is_open(
  facts: Facts,
  begun: [Slot],
  ahead: [Job],
  standings: [Standing],
  job: Job,
  start: Minute,
) -> Bool {
  may_start(facts, job, begun, start) and not is_held(standings, job) and every at, other in ahead {
    if standings.get(at) is some(:booked(booked))
        and facts.relations.relates(job.system, other.system) {
      start + job.length <= booked or booked + other.length <= start
    }
  }
}

// A job with a place in line goes no earlier than that, and after its owner's related bookings that
// are ahead of it.
pub spec fn is_behind_own(
  facts: Facts,
  ahead: [Job],
  standings: [Standing],
  job: Job,
  start: Minute,
) -> Bool {
  place = job.place() else return true
  place <= start and every at, other in ahead {
    if standings.get(at) is some(standing) { is_over_by(facts, job, other, standing, start) }
  }
}

// If it has to move, it also goes no earlier than the displaced ones that it follows.
pub spec fn is_behind_displaced(
  facts: Facts,
  ahead: [Job],
  standings: [Standing],
  job: Job,
  start: Minute,
) -> Bool {
  job.place() is none or every at, other in ahead {
    if standings.get(at) is some(standing) { is_placed_by(facts, job, other, standing, start) }
  }
}

// Whether each job is routine, has a booking that's allowed, and follows its prerequisites and the
// related ones ahead.
spec fn is_settled(facts: Facts, begun: [Slot], line: [Job]) -> Bool {
  every at, job in line {
    not job.is_emergency
      and job.standing is :booked(start)
      and may_start(facts, job, begun, start)
      and (every prerequisite in job.after { prerequisite.is_settled_by(line[..at], start) })
      and every other in line[..at] {
        if other.standing is :booked(begins) and facts.relations.relates(job.system, other.system) {
          begins + other.length <= start
        }
      }
  }
}

spec fn Prerequisite.is_settled_by(self, ahead: [Job], start: Minute) -> Bool {
  match self {
    :in_line(at) => ahead.get(at) is some(other)
      and other.standing is :booked(begins)
      and begins + other.length <= start
    :ends(end) => end <= start
    :no_time => false
  }
}

spec fn is_slot_of(slot: Slot, job: Job, standing: Standing) -> Bool {
  standing is :booked(start)
    and slot.system == job.system
    and slot.span.start == start
    and slot.span.end == start + job.length
}

spec fn has_slot(taken: [Slot], job: Job, start: Minute) -> Bool {
  any slot in taken { is_slot_of(slot, job, :booked(start)) }
}

// When the last of its owner's related jobs ends, of those ahead in line that had a routine booking
// and still have one. One that's waiting delays nobody, since it might wait for good.
fn end_of_own(facts: Facts, job: Job, ahead: [Job], standings: [Standing]) -> Minute {
  require ahead.size == standings.size
  claim every at in 0..ahead.size { is_over_by(facts, job, ahead[at], standings[at], result) }
  claim every minute: Int {
    if every at in 0..ahead.size { is_over_by(facts, job, ahead[at], standings[at], minute) } {
      result <= minute
    }
  }

  var end = Int.min_value()
  for at, other in ahead {
    :booked(start) = standings[at] else continue
    if other.has_routine_booking() and is_own_and_related(facts, job, other) {
      end = max(end, start + other.length)
    }
  }

  end
}

// `Job.goes_with` says the same for the claims, and is kept apart so that they'd notice a slip.
fn is_own_and_related(facts: Facts, job: Job, other: Job) -> Bool {
  other.owner == job.owner and facts.relations.are_related(job.system, other.system)
}

spec fn is_over_by(facts: Facts, job: Job, other: Job, standing: Standing, end: Minute) -> Bool {
  if standing is :booked(start) and other.has_routine_booking() and job.goes_with(facts, other) {
    start + other.length <= end
  }
}

// The last place in line of the displaced jobs that this one follows.
fn place_of_displaced(facts: Facts, job: Job, ahead: [Job], standings: [Standing]) -> Minute {
  require ahead.size == standings.size
  claim every at in 0..ahead.size { is_placed_by(facts, job, ahead[at], standings[at], result) }
  claim every minute: Int {
    if every at in 0..ahead.size { is_placed_by(facts, job, ahead[at], standings[at], minute) } {
      result <= minute
    }
  }

  var last = Int.min_value()
  for at, other in ahead {
    place = standings[at].place() else continue
    if other.is_displaced(standings[at]) and stays_behind(facts, job, other) {
      last = max(last, place)
    }
  }

  last
}

// Whether a job that has to move stays behind `other`, which is ahead of it and is displaced too.
// The claims judge this by `Job.follows`.
fn stays_behind(facts: Facts, job: Job, other: Job) -> Bool {
  match (job.was_waiting(), other.was_waiting()) {
    (false, false) => true  // Bookings keep their order.
    (true, true) => true    // So do waiting jobs.
    (false, true) => false  // A booking never waits for a job that had none.
    (true, false) => is_own_and_related(facts, job, other)
  }
}

fn Job.was_waiting(self) -> Bool { @standing is not :booked(_) }

spec fn is_placed_by(facts: Facts, job: Job, other: Job, standing: Standing, last: Minute) -> Bool {
  if standing.place() is some(place)
      and other.is_displaced(standing)
      and job.follows(facts, other) {
    place <= last
  }
}

// What a job's prerequisites ask of it: to go no earlier than `from`, and perhaps to wait.
data Readiness { from: Minute, is_held: Bool }

fn readiness(job: Job, ahead: [Job], standings: [Standing]) -> Readiness {
  require ahead.size == standings.size
  claim result.is_held == is_held(standings, job)
  claim every start: Minute {
    is_behind_prerequisites(ahead, standings, job, start) == (result.from <= start)
  }

  var ready = Readiness { from: Int.min_value(), is_held: false }
  for prerequisite in job.after {
    match prerequisite {
      :in_line(at) => match standings[at] {
        :booked(start) => ready.from = max(ready.from, start + ahead[at].length)
        :displaced(place) => ready = Readiness { from: max(ready.from, place), is_held: true }
        :unplaced => ready.is_held = true
      }
      :ends(end) => ready.from = max(ready.from, end)
      :no_time => ready.is_held = true
    }
  }

  ready
}

// A job keeps its booking if it can. Otherwise it goes behind its prerequisites, its owner's
// related bookings and the displaced jobs that it follows.
fn next_standing(
  facts: Facts,
  job: Job,
  taken: [Slot],
  ready: Readiness,
  last_own: Minute,
  last_displaced: Minute,
) -> Standing {
  claim is_sound(facts, taken, job, result)
  claim if ready.is_held { result is not :booked(_) }
  claim if result.place() is some(place) { ready.from <= place }
  claim if job.place() is not none { result.place() is some(place) and last_own <= place }
  claim if job.is_displaced(result) { result.place() is some(place) and last_displaced <= place }
  claim if not job.is_emergency and job.standing is :booked(start) and last_own <= start {
    if not ready.is_held and ready.from <= start and may_start(facts, job, taken, start) {
      result == job.standing
    }
  }

  claim if result is :displaced(waits_at) {
    job.place() is some(place)
      and waits_at == max(max(place, ready.from), max(last_own, last_displaced))
  }

  claim every start: Int {
    is_in_turn = if job.place() is some(place) {
      place <= start and last_own <= start and last_displaced <= start
    }

    is_ready = not ready.is_held and ready.from <= start
    if is_in_turn and is_ready and may_start(facts, job, taken, start) {
      result is :booked(found) and found <= start
    }
  }

  place = job.place() else {
    if ready.is_held { return :unplaced }
    start = first_opening(facts, job, taken, ready.from) else return :unplaced
    return :booked(start)
  }

  from = max(place, max(last_own, ready.from))
  new_place = max(from, last_displaced)
  if ready.is_held { return :displaced(new_place) }
  if job.standing is :booked(_) and first_opening(facts, job, taken, from) == place {
    return job.standing
  }

  start = first_opening(facts, job, taken, new_place) else return :displaced(new_place)
  :booked(start)
}
