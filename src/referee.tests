// Judges what GET /calendar shows, minute by minute, from the words of SPEC.md and NOTES.md. It
// calls none of the server's code, so that one slip can't change both.
import json { Json }

pub data Listed is Json {
  id: Text,
  system: Text,
  owner: Text,
  emergency: Bool,
  start: Moment? = none,
  end: Moment? = none,
  after: List<Text>,
  waiting_for: List<Text>,
}

pub data Calendar is Json {
  order: List<Listed>,
  waiting: List<Listed>,
  failures: List<Listed>,
  awaiting_approval: List<Listed>,
}

// What the admin has recorded. A person's hours are the same every day, in UTC.
pub data Referee {
  depends_on: Map<Text, List<Text>>,
  hours: Map<Text, (Int, Int)>,
  freezes: List<(Text, Moment, Moment)> = [],
  last_starts: Map<Text, Moment> = Map(),  // of every release that has been booked
  fallen_through: Set<Text> = Set(),       // the releases that have failed or been canceled
  once_held: Set<Text> = Set(),            // those that have had to wait for a prerequisite
}

fn slot(release: Listed) -> (Moment, Moment) {
  (some(start), some(end)) = (release.start, release.end) else panic("it has no slot")
  (start, end)
}

fn overlap(a: (Moment, Moment), b: (Moment, Moment)) -> Bool { a.0 < b.1 and b.0 < a.1 }

fn Referee.needs(self, a: Str, b: Str, depth: Int) -> Bool {
  a == b or (depth > 0 and @depends_on[a].any(next => @needs(next, b, depth - 1)))
}

fn Referee.are_related(self, a: Listed, b: Listed) -> Bool {
  @needs(a.system, b.system, @depends_on.size) or @needs(b.system, a.system, @depends_on.size)
}

fn Referee.leaves_time(self, release: Listed, time: (Moment, Moment)) -> Bool {
  (start, end) = time
  (arrives, leaves) = @hours[release.owner]
  for minute in start.seconds() / 60..end.seconds() / 60 {
    if not arrives <= minute / 60 % 24 < leaves { return false }
  }

  not @freezes.any(((_, from, until)) => overlap((from, until), (start, end)))
}

fn Referee.is_blocked(self, release: Listed, calendar: Calendar) -> Bool {
  has_failed = calendar.failures.any(failed => failed.system == release.system)
  not (release.emergency and has_failed)
    and calendar.failures.any(failed => @are_related(release, failed))
}

// The prerequisites that are waiting or awaiting approval, or have failed or been canceled.
fn Referee.holders(self, release: Listed, calendar: Calendar) -> List<Text> {
  release.after.filter(id => {
    @fallen_through.has(id)
      or (calendar.waiting + calendar.awaiting_approval).any(each => each.id == id)
  })
}

// Whether each prerequisite that's booked or under way ends by `start`.
fn is_after_prerequisites(release: Listed, calendar: Calendar, start: Moment) -> Bool {
  calendar.order.all(other => not release.after.has(other.id) or slot(other).1 <= start)
}

// Tries each minute in turn. An emergency gives way only to emergencies and to what has begun.
pub fn Referee.earliest(
  self,
  release: Listed,
  length: Duration,
  not_before: Moment,
  before: Calendar,
  now: Moment,
) -> Moment? {
  if @is_blocked(release, before) or not @holders(release, before).is_empty() { return none }
  in_the_way = (before.order + before.failures).filter(other => {
    @are_related(release, other)
      and (not release.emergency or other.emergency or slot(other).0 <= now)
  })

  var start = max(not_before, now + 1m)
  while in_the_way.any(other => overlap(slot(other), (start, start + length)))
      or not is_after_prerequisites(release, before, start)
      or not (release.emergency or @leaves_time(release, (start, start + length))) {
    start += 1m
  }

  start
}

// Checks the calendar after one request, which ended the release `closed` if it ended any.
pub fn Referee.judge(edit self, before: Calendar, after: Calendar, closed: Str, now: Moment) {
  @judge_bookings(after, now)
  @judge_moves(before, after, closed, now)
  for release in after.order { @last_starts[release.id] = slot(release).0 }
  for release in after.waiting {
    if not release.waiting_for.is_empty() { @once_held.add(release.id) }
  }
}

fn Referee.judge_bookings(self, calendar: Calendar, now: Moment) {
  for at, release in calendar.order {
    for earlier in calendar.order[..at] {
      expect not @are_related(release, earlier) or slot(earlier).1 <= slot(release).0

      // Routine releases of one system stay in order, even through a failure. But one that keeps
      // its time may be left ahead of someone else's, and any may pass one that a prerequisite
      // held. That one still goes ahead of a release that was given the very minute it had.
      if earlier.system == release.system and not earlier.emergency and not release.emergency {
        if (@last_starts.get(earlier.id), @last_starts.get(release.id)) is (some(a), some(b)) {
          expect a < b
            or (earlier.owner != release.owner and slot(earlier).0 == a)
            or @once_held.has(release.id)
            or (a == b and @once_held.has(earlier.id))
        }
      }
    }

    expect release.waiting_for.is_empty()
    if slot(release).0 > now {
      expect @holders(release, calendar).is_empty()
      expect is_after_prerequisites(release, calendar, slot(release).0)
      expect release.emergency or @leaves_time(release, slot(release))
      expect not @is_blocked(release, calendar)
      for failed in calendar.failures {
        expect not @are_related(release, failed) or slot(failed).1 <= slot(release).0
      }
    }
  }

  // The freezes here are short and everyone has hours, so only a failure or a prerequisite is a
  // reason to wait.
  for at, release in calendar.waiting {
    expect release.waiting_for == @holders(release, calendar)
    expect @is_blocked(release, calendar) or not release.waiting_for.is_empty()
    expect not calendar.waiting[at..].any(behind => release.after.has(behind.id))
  }
}

fn Referee.judge_moves(self, before: Calendar, after: Calendar, closed: Str, now: Moment) {
  var new_positions = List<Int>()
  for was in before.order + before.waiting {
    if was.id == closed { continue }
    at = after.order.find_where(release => release.id == was.id) else {
      expect after.waiting.any(release => release.id == was.id)
      expect was.start is none or slot(was).0 > now
      continue
    }

    release = after.order[at]
    if was.start is none or release.start == was.start { continue }
    expect slot(was).0 > now
    if release.emergency { continue }

    expect slot(release).0 > slot(was).0
    new_positions.push(at)

    // Its time was taken or is no longer allowed, or it stays behind a prerequisite or a booking of
    // its owner's.
    is_pushed = (after.order[..at] + after.failures).any(other => {
      is_behind_own =
        other.owner == release.owner and not other.emergency and slot(other).1 > slot(was).0
      @are_related(release, other) and (overlap(slot(other), slot(was)) or is_behind_own)
    })

    expect is_pushed
      or not @leaves_time(release, slot(was))
      or not is_after_prerequisites(release, after, slot(was).0)
  }

  expect new_positions.is_sorted()
}
