// One release, and the stages that it goes through. A booked release is taken to begin at its
// booked time, so nobody has to start it.
import ./spans { Minute, Span }
import ./state { Remark, SystemName }

// The name is kept with the id, so that the history still has it once the person has left.
pub data Person { id: Text, name: Text }

pub type Minutes = Int where 0 <= it <= 10_080
pub type SomeMinutes = Int where 1 <= it <= 10_080

pub type Stage =
  | unplaced                  // It hasn't been given a time yet.
  | displaced(place: Minute)  // It has lost its time, and waits in line for one from `place` on.
  | booked(start: Minute)

pub data Release {
  system: SystemName,
  summary: Remark,
  owner: Person,
  rollout: SomeMinutes,
  observation: Minutes,
  rollback: SomeMinutes,
  not_before: Minute,
  turn: Int = 0,  // Orders releases that their times don't.
  stage: Stage = :unplaced,
}

// A rollback is a change too, so a release books the time for one after its observation.
pub fn Release.length(self) -> Int { @rollout + @observation + @rollback }

// The time for which it keeps related systems from changing.
pub fn Release.slot(self) -> Span? {
  match @stage {
    :unplaced | :displaced(_) => none
    :booked(start) => Span { start, end: start + @length() }
  }
}

// From this minute on, it has no bearing on other releases.
pub fn Release.open_until(self) -> Minute {
  match @stage {
    :unplaced | :displaced(_) => Int.max_value()
    :booked(start) => start + @length()
  }
}

// Whether it has begun, and its slot has yet to end.
pub fn Release.is_under_way(self, now: Minute) -> Bool {
  @stage is :booked(start) and start <= now < start + @length()
}
