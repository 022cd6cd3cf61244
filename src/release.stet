// One release, and the stages that it goes through. A booked release is taken to begin at its
// booked time, so nobody has to start it.
import error
import ./promises
import ./refusals { wrong_stage }
import ./spans { Minute, Span }
import ./state { Remark, SystemName }

// The name is kept with the id, so that the history still has it once the person has left.
pub data Person { id: Text, name: Text }

pub type Minutes = Int where 0 <= it <= 10_080
pub type SomeMinutes = Int where 1 <= it <= 10_080

pub type Stage =
  | awaiting_approval         // It's an emergency, and so far has no effect on others.
  | unplaced                  // It hasn't been given a time yet.
  | displaced(place: Minute)  // It has lost its time, and waits in line for one from `place` on.
  | booked(start: Minute)
  | succeeded(slot: Span)
  | failed(slot: Span)  // The slot ends when the rollback should.
  | cleared(slot: Span)
  | canceled(slot: Span?)  // It has a slot if it had begun.

pub type Action =
  | approved
  | canceled
  | succeeded
  | failed
  | cleared
  | dropped(prerequisite: Text)
  | handed_over(to: Person)

pub data Event { action: Action, by: Person, at: Minute }

pub data Release {
  system: SystemName,
  summary: Remark,
  owner: Person,
  rollout: SomeMinutes,
  observation: Minutes,
  rollback: SomeMinutes,
  not_before: Minute,
  is_emergency: Bool,
  turn: Int = 0,  // Orders releases that their times don't.
  stage: Stage = :unplaced,
  blocked_by: Text? = none,  // The id of a failed release that it's waiting for.
  history: List<Event> = [],
  after: List<Text> = [],  // The ids of its prerequisites.
} where not is_emergency or after.is_empty()

// A rollback is a change too, so a release books the time for one after its observation.
pub fn Release.length(self) -> Int { @rollout + @observation + @rollback }

// When a rollback would be over, if it began at the very end of the observation. Claims use this,
// and not `length`, so that they'd notice a slip there.
pub spec fn Release.end_from(self, start: Minute) -> Minute {
  start + @rollout + @observation + @rollback
}

// The time for which it keeps related systems from changing.
pub fn Release.slot(self) -> Span? {
  claim if @stage is :booked(start) {
    result is some(slot) and slot.start == start and slot.end == @end_from(start)
  }

  claim if @stage is :failed(slot) { result == slot }

  match @stage {
    :awaiting_approval | :unplaced | :displaced(_) => none
    :booked(start) => Span { start, end: start + @length() }
    :succeeded(slot) | :failed(slot) | :cleared(slot) => slot
    :canceled(slot) => slot
  }
}

// From this minute on, it has no bearing on other releases.
pub fn Release.open_until(self) -> Minute {
  match @stage {
    :awaiting_approval | :unplaced | :displaced(_) | :failed(_) => Int.max_value()
    :booked(start) => start + @length()
    :succeeded(_) | :cleared(_) | :canceled(_) => Int.min_value()
  }
}

pub spec fn Release.is_open(self, now: Minute) -> Bool {
  match @stage {
    :awaiting_approval | :unplaced | :displaced(_) | :failed(_) => true
    :booked(start) => now < @end_from(start)
    :succeeded(_) | :cleared(_) | :canceled(_) => false
  }
}

// Emergencies go first, in the order of their approval. Then come the releases that have a place in
// line, and then those that have never had one.
pub fn Release.priority(self) -> (Int, Minute, Int) {
  if @is_emergency { return (0, 0, @turn) }
  (:displaced(place) | :booked(place)) = @stage else return (2, 0, @turn)
  (1, place, @turn)
}

// Whether it's the planner's to move.
pub spec fn Release.is_in_line(self, now: Minute) -> Bool {
  @stage is :unplaced | :displaced(_) or (@stage is :booked(start) and now < start)
}

// Whether it has begun, and its slot has yet to end.
pub fn Release.is_under_way(self, now: Minute) -> Bool {
  @stage is :booked(start) and start <= now < start + @length()
}

pub fn Release.has_begun(self, now: Minute) -> Bool { @slot() is some(slot) and slot.start <= now }

// When each report of its failure began a rollback, even if the failure has been cleared.
pub fn Release.failures(self) -> List<Minute> {
  @history.filter_map(event => if event.action is :failed { event.at } else { none })
}

// The minute from which its followers may begin. While it has none, they wait.
pub fn Release.frees_followers_at(self) -> Minute? {
  claim (result is not none) == promises.has_time(self)
  claim every minute: Minute {
    promises.ends_after(self, minute) == (result is some(end) and minute < end)
  }

  match @stage {
    :booked(start) => start + @length()
    :succeeded(slot) => slot.end
    :awaiting_approval | :unplaced | :displaced(_) | :failed(_) | :cleared(_) | :canceled(_) => none
  }
}

// Whether its work was rolled back or called off, so that its followers can't count on it.
pub fn Release.has_fallen_through(self) -> Bool {
  @stage is :failed(_) | :cleared(_) | :canceled(_)
}

// Whether only an admin may do this, and not its owner. Canceling a release that has begun cuts its
// observation short, so that takes an admin. So does undoing an admin's clearing.
pub fn Release.needs_admin(self, action: Action, now: Minute) -> Bool {
  match action {
    :canceled => @has_begun(now)
    :succeeded | :dropped(_) | :handed_over(_) => false
    :failed => @stage is :cleared(_)
    :approved | :cleared => true
  }
}

// Fails with 404 if it has no such prerequisite to drop, and with 409 if it isn't at a stage that
// allows the action.
pub fn Release.apply(edit self, take action: Action, take by: Person, now: Minute) {
  if action is :dropped(id) { _ = error.found(@after.find(id)) }
  @stage = @stage_after(action, now)
  if action is :dropped(id) { @after.retain(other => other != id) }
  if action is :handed_over(to) { @owner = to }
  @blocked_by = none
  @history.push(Event { action, by, at: now })
}

fn Release.stage_after(self, action: Action, now: Minute) -> Stage {
  // A report of success never cuts the observation short.
  claim if succeeds and result is :succeeded(slot) {
    slot.start + @rollout + @observation <= min(slot.end, now)
  }

  claim if action is :succeeded {
    succeeds == (@stage is :booked(start) and start + @rollout + @observation <= now)
  }

  claim if succeeds { (result is :succeeded(_)) == (action is :succeeded) }

  // Whatever has begun could have broken something, so it can be reported failed unless it stands
  // as a failure already.
  claim if action is :failed {
    has_run = if @stage is :booked(start) { start <= now } else { @slot() is not none }
    succeeds == (has_run and @stage is not :failed(_))
  }

  // It then has time for all its rollback.
  claim if succeeds and action is :failed { result is :failed(slot) and now + @rollback < slot.end }

  claim if action is :dropped(_) {
    succeeds == @is_in_line(now) and if succeeds { result == @stage }
  }

  claim if action is :handed_over(_) {
    succeeds == (not @is_emergency and @is_in_line(now)) and if succeeds { result == @stage }
  }

  match (action, @stage) {
    (:approved, :awaiting_approval) => :unplaced
    (:approved, _) => fail wrong_stage("only an emergency that awaits approval can be approved")
    (:canceled, :booked(start)) if start <= now => :canceled(@slot_until(start, now))
    (:canceled, :awaiting_approval | :unplaced | :displaced(_) | :booked(_)) => :canceled(none)
    (:canceled, _) => fail wrong_stage("only a release with no outcome can be canceled")
    (:succeeded, :booked(start)) if start + @rollout + @observation <= now =>
      :succeeded(@slot_until(start, now))
    (:succeeded, _) => fail wrong_stage("a release succeeds once, after its observation")

    // Trouble may only be traced to a release after it was stopped, thought to have succeeded, or
    // cleared.
    (:failed, :booked(start)) if start <= now => :failed(@slot_with_rollback(start, now))
    (:failed, :succeeded(slot) | :cleared(slot) | :canceled(some(slot))) =>
      :failed(@slot_with_rollback(slot.start, now))
    (:failed, _) =>
      fail wrong_stage("only a release that has begun, and has no uncleared failure, can fail")
    (:cleared, :failed(slot)) => :cleared(Span { start: slot.start, end: min(slot.end, now) })
    (:cleared, _) => fail wrong_stage("only a failed release can be cleared")
    (:dropped(_), :booked(start)) if now < start => @stage
    (:dropped(_), :unplaced | :displaced(_)) => @stage
    (:dropped(_), _) =>
      fail wrong_stage("only a release that's yet to begin can drop a prerequisite")
    (:handed_over(_), :booked(start)) if not @is_emergency and now < start => @stage
    (:handed_over(_), :unplaced | :displaced(_)) if not @is_emergency => @stage
    (:handed_over(_), _) =>
      fail wrong_stage("only a routine release that's yet to begin can be handed over")
  }
}

// Gives back what's left of the slot.
fn Release.slot_until(self, start: Minute, now: Minute) -> Span {
  Span { start, end: min(start + @length(), now) }
}

// The rollback begins now, so it may end before or after the time that was booked for it.
fn Release.slot_with_rollback(self, start: Minute, now: Minute) -> Span {
  Span { start, end: now + 1 + @rollback }
}
