// Turns the stored rows into the planner's facts, jobs and slots, and claims that they say the
// same.
import ./line { InLine }
import ./planner { Facts, Job, Prerequisite, Slot, Standing }
import ./promises
import ./release { Release }
import ./spans { Minute, Span, is_clear }
import ./state { State, lists_open }
import ./system_map { SystemMap }

pub const horizon_days = 366

// The minutes that can be booked. The one that has begun can't.
pub fn horizon(now: Minute) -> Span { Span { start: now + 1, end: now + 1 + horizon_days * 1_440 } }

// What the planner has to know about the state, at one minute.
pub data Survey {
  now: Minute,
  systems: SystemMap,
  facts: Facts,
  failures: List<Text>,  // the id of the release behind each of `facts.failed_systems`
  open: List<(Text, Release)>,
}

pub spec fn Survey.describes(self, state: State) -> Bool {
  lists_open(state.releases, @now, @open)
    and @systems.describes(state.systems)
    and identical(@facts.relations, @systems.relations)
    and @facts.horizon.start == @now + 1
    and @facts.horizon.end == @now + 1 + 366 * 24 * 60
    and @has_the_freezes(state)
    and @has_the_failures(state)
}

spec fn Survey.has_the_freezes(self, state: State) -> Bool {
  (every span in @facts.freezes {
    any id: Text { state.freezes.row(id)?.span == span }
  })
    and every id: Text {
      if state.freezes.row(id) is some(freeze) and @now < freeze.span.end {
        @facts.freezes.has(freeze.span)
      }
    }
}

spec fn Survey.has_the_failures(self, state: State) -> Bool {
  (every system in @facts.failed_systems {
    any id: Text {
      state.releases.row(id) is some(release)
        and release.stage is :failed(_)
        and @systems.numbers.get(release.system) == system
    }
  })
    and every id: Text {
      if state.releases.row(id) is some(release) and release.stage is :failed(_) {
        @systems.numbers.get(release.system) is some(system) and @facts.failed_systems.has(system)
      }
    }
}

pub fn Survey.new(state: State, now: Minute) -> Survey {
  claim result.now == now and result.describes(state)

  systems = SystemMap(state)
  open = state.open_releases(now)
  failed = open.filter(((_, release)) => release.stage is :failed(_))
  facts = Facts {
    horizon: horizon(now),
    relations: systems.relations,
    freezes: state.freezes_after(now).map(((_, freeze)) => freeze.span),
    failed_systems: failed.map(((_, release)) => systems.number(release.system)),
  }

  Survey { now, systems, facts, failures: failed.map(((id, _)) => id), open }
}

// The id of a failed release that blocks one on `system`.
pub fn Survey.blocker(self, system: Int, is_emergency: Bool) -> Text? {
  claim (result is not none) == planner.is_blocked(@facts, system, is_emergency)

  @failures[try planner.blocking_failure(@facts, system, is_emergency)]
}

// The slots that open releases have taken. Without `with_line`, it's just those that have begun.
pub fn Survey.slots(self, with_line: Bool) -> List<Slot> {
  claim @has_slots(with_line, result)

  @open.filter_map(((_, release)) => {
    if not with_line and line.standing_of(release, @now) is not none { return none }
    Slot { system: @systems.number(release.system), span: try release.slot() }
  })
}

pub spec fn Survey.has_slots(self, with_line: Bool, slots: [Slot]) -> Bool {
  (every slot in slots {
    any (_, release) in @open {
      (with_line or not release.is_in_line(@now)) and @is_slot_of(slot, release)
    }
  })
    and every (_, release) in @open {
      if (with_line or not release.is_in_line(@now)) and release.stage is :booked(_) | :failed(_) {
        any slot in slots { @is_slot_of(slot, release) }
      }
    }
}

spec fn Survey.is_slot_of(self, slot: Slot, release: Release) -> Bool {
  @systems.numbers.get(release.system) == slot.system and match release.stage {
    :booked(start) => slot.span.start == start and slot.span.end == release.end_from(start)
    :failed(span) | :succeeded(span) | :cleared(span) | :canceled(some(span)) => slot.span == span
    :awaiting_approval | :unplaced | :displaced(_) | :canceled(none) => false
  }
}

pub fn Survey.job(
  self,
  release: Release,
  standing: Standing,
  take off_duty: Frozen<List<Span>>,
) -> Job {
  Job {
    system: @systems.number(release.system),
    owner: release.owner.id,
    length: release.length(),
    not_before: release.not_before,
    off_duty,
    standing,
    is_emergency: release.is_emergency,
  }
}

pub spec fn Survey.is_job_of(self, state: State, job: Job, release: Release) -> Bool {
  @systems.numbers.get(release.system) == job.system
    and job.owner == release.owner.id
    and job.length == release.end_from(0)
    and job.not_before == release.not_before
    and job.is_emergency == release.is_emergency
    and is_off_duty(state, release.owner.id, @facts.horizon, job.off_duty)
}

pub fn Survey.jobs(self, state: State, in_line: [InLine]) -> List<Job> {
  claim result.size == in_line.size
  claim every at, entry in in_line {
    @is_job_of(state, result[at], entry.release) and result[at].standing == entry.standing
  }

  claim every at in 0..in_line.size { @has_prerequisites(state, in_line, at, result[at].after) }

  var off_duty_of = Map<Text, Frozen<List<Span>>>(), jobs = List<Job>()
  var positions = Map<Text, Int>()
  for at, entry in in_line {
    invariant every id, spans in off_duty_of { is_off_duty(state, id, @facts.horizon, spans) }
    invariant every id, position in positions { 0 <= position < at and in_line[position].id == id }
    invariant jobs.size == at

    owner = entry.release.owner.id
    spans = off_duty_of.get_or_insert_by(owner, () => off_duty(state, owner, @facts.horizon))
    after = entry.release.after.map(id => @prerequisite(state, positions, id))
    jobs.push(Job { ..@job(entry.release, entry.standing, spans), after })
    positions[entry.id] = at
  }

  jobs
}

// Whether `after` describes the prerequisites of the release that's at `at` in line.
pub spec fn Survey.has_prerequisites(
  self,
  state: State,
  in_line: [InLine],
  at: Int,
  after: [Prerequisite],
) -> Bool {
  opaque
  0 <= at < in_line.size
    and after.size == in_line[at].release.after.size
    and every index, id in in_line[at].release.after {
      match after[index] {
        :in_line(position) => 0 <= position < at and in_line[position].id == id
        else => @is_out_of_line(state, id, after[index])
      }
    }
}

// Whether the release with this id isn't in line, and is as `prerequisite` says.
pub spec fn Survey.is_out_of_line(self, state: State, id: Str, prerequisite: Prerequisite) -> Bool {
  state.releases.row(id) is some(release)
    and not release.is_in_line(@now)
    and match (prerequisite, release.stage) {
      (:ends(end), :booked(start)) => end == release.end_from(start)
      (:ends(end), :succeeded(slot)) => end == slot.end
      (:no_time, _) => not promises.has_time(release)
      else => false
    }
}

// `ahead` has the position of each release that's ahead of the follower in line.
fn Survey.prerequisite(self, state: State, ahead: Map<Text, Int>, id: Str) -> Prerequisite {
  claim if result is :in_line(at) {
    ahead.get(id) == at
  } else {
    @is_out_of_line(state, id, result)
  }

  if ahead.get(id) is some(at) { return :in_line(at) }
  release = state.prerequisite(id)
  if line.standing_of(release, @now) is not none { panic("a follower is behind its prerequisites") }
  :ends(release.frees_followers_at() else return :no_time)
}

// Someone who has no hours is never on duty.
pub fn off_duty(state: State, member_id: Str, within: Span) -> Frozen<List<Span>> {
  claim is_off_duty(state, member_id, within, result)

  hours = state.hours.get(member_id) else return Frozen.of([within])
  Frozen.of(hours.off_duty(within))
}

spec fn is_off_duty(state: State, member_id: Str, within: Span, spans: [Span]) -> Bool {
  opaque
  every start in within.start..within.end {
    every end in start + 1..=within.end {
      is_clear(start, end, spans) == promises.is_on_duty(state, member_id, start, end)
    }
  }
}

// The planner's rules for a job say just what the promises say of its release.
pub proof fn Survey.rules_agree(self, state: State, job: Job, release: Release) {
  require @describes(state), @is_job_of(state, job, release)
  claim planner.is_blocked(@facts, job.system, job.is_emergency)
    == promises.is_blocked(state, release)
  claim every start: Int {
    planner.fits(@facts, job, start) == promises.fits(state, release, start, @now)
  }
}

pub proof fn Survey.slots_agree(
  self,
  state: State,
  with_line: Bool,
  slots: [Slot],
  job: Job,
  release: Release,
  start: Minute,
) {
  require @describes(state), @is_job_of(state, job, release), @has_slots(with_line, slots)
  claim if @now < start {
    planner.is_apart(@facts, job, slots, start) == every id: Text {
      if state.releases.row(id) is some(other) and (with_line or not other.is_in_line(@now)) {
        not promises.collides(state, release, start, other)
      }
    }
  }
}
