// Runs random changes on the stored calendar and on a plain one, and compares them after each. The
// plain one keeps its line as a list, has no turns, and tries each minute. Times are small, so that
// releases often tie, wait and come back.
import json
import random
import ./hours { Hours, Shift, Weekday }
import ./referee { Calendar }
import ./release { Action, Person }
import ./spans { Span }
import ./state { Freeze, System, SystemName }
import ./views { CalendarView }

const system_names: List<SystemName> = ["a", "b", "c", "d"]
const owners: List<Text> = ["ann", "bo", "cy"]

// Nothing here is booked this far ahead, so a release that would have to be has no opening.
const search_minutes = 1_000

data Plain {
  id: Text,
  system: Int,
  owner: Int,
  length: Int,
  not_before: Int,
  is_emergency: Bool,
  start: Int? = none,
  place: Int? = none,  // A routine release has one once it has been booked.
  after: List<Text> = [],
}

data PlainCalendar {
  now: Int = 0,
  depends_on: List<List<Int>> = [[], [0], [0], []],
  has_hours: List<Bool> = [true, true, true],
  freezes: List<(Int, Int)> = [],
  line: List<Plain> = [],
  begun: List<Plain> = [],
  over: List<Plain> = [],    // Each has ended or been cleared, and can still be reported failed.
  failed: List<Plain> = [],  // Their starts and lengths are those of their rollbacks.
  awaiting_approval: List<Plain> = [],
  fallen_through: Set<Text> = Set(),  // the releases that have failed or been canceled
}

fn Plain.overlaps(self, from: Int, until: Int) -> Bool {
  @start is some(start) and start < until and from < start + @length
}

fn PlainCalendar.needs(self, a: Int, b: Int, depth: Int = 3) -> Bool {
  a == b or (depth > 0 and @depends_on[a].any(next => @needs(next, b, depth - 1)))
}

fn PlainCalendar.are_related(self, a: Plain, b: Plain) -> Bool {
  @needs(a.system, b.system) or @needs(b.system, a.system)
}

fn PlainCalendar.takes_along(self, ahead: Plain, behind: Plain) -> Bool {
  ahead.owner == behind.owner and @are_related(ahead, behind)
}

fn PlainCalendar.is_blocked(self, release: Plain) -> Bool {
  if release.is_emergency and @failed.any(failed => failed.system == release.system) {
    return false
  }

  @failed.any(failed => @are_related(release, failed))
}

// The prerequisites that hold a release, where `others` is the line.
fn PlainCalendar.holders(self, release: Plain, others: [Plain]) -> List<Text> {
  release.after.filter(id => {
    @fallen_through.has(id)
      or (@awaiting_approval + others).any(other => other.id == id and other.start is none)
  })
}

fn PlainCalendar.opening(self, release: Plain, from: Int, others: [Plain]) -> Int? {
  if @is_blocked(release) or not (release.is_emergency or @has_hours[release.owner]) { return none }
  if not @holders(release, others).is_empty() { return none }
  prerequisites = (@begun + others).filter(other => release.after.has(other.id))
  related = (@begun + @failed + others).filter(other => @are_related(release, other))
  for start in max(from, max(release.not_before, @now + 1))..@now + search_minutes {
    if prerequisites.any(other => other.overlaps(start, @now + search_minutes)) { continue }
    end = start + release.length
    is_frozen = not release.is_emergency and @freezes.any(((a, b)) => a < end and start < b)
    if not is_frozen and not related.any(other => other.overlaps(start, end)) { return start }
  }

  none
}

// The sort is stable, so releases that tie stay in the order that they had.
fn PlainCalendar.sort_line(edit self) {
  @line.sort_by(release => (not release.is_emergency, release.place is none, release.place else 0))
}

// Returns the id of each release whose start has changed, with the start that it had.
fn PlainCalendar.replan(edit self) -> List<(Text, Int?)> {
  var done = List<Plain>(), moves = List<(Text, Int?)>()
  var displaced = List<(Plain, Int)>()  // each as it was, with its new place
  for was in @line {
    expect not @line[done.size..].any(behind => was.after.has(behind.id))
    var release = was
    if was.place is some(place) {
      ends = done.filter_map(ahead => {
        was_waiting = @line.any(each => each.id == ahead.id and each.start is none)
        if ahead.is_emergency or was_waiting or not @takes_along(ahead, was) {
          none
        } else {
          (try ahead.start) + ahead.length
        }
      })

      // Even while it waits, it stays behind its prerequisites.
      behind = (@begun + done).filter(ahead => was.after.has(ahead.id)).filter_map(ahead => {
        if ahead.start is some(start) { start + ahead.length } else { ahead.place }
      })

      from = max(place, (ends + behind).max() else place)
      if was.start is none or @opening(was, from, done) != was.start {
        followed = displaced.filter(((ahead, _)) => match (was.start, ahead.start) {
          (some(_), some(_)) | (none, none) => true
          (some(_), none) => false
          (none, some(_)) => @takes_along(ahead, was)
        })

        waits_from = max(from, followed.map(((_, new_place)) => new_place).max() else from)
        release.start = @opening(was, waits_from, done)
        release.place = release.start else waits_from
        displaced.push((was, release.start else waits_from))
      }
    } else {
      release.start = @opening(was, 0, done)
      if not was.is_emergency { release.place = release.start }
    }

    if release.start != was.start { moves.push((was.id, was.start)) }
    done.push(release)
  }

  @line = done
  @sort_line()
  moves
}

fn PlainCalendar.pass_a_minute(edit self) {
  @now += 1
  @over.extend(@begun.filter(release => not release.overlaps(@now, @now + 1)))
  @begun.retain(release => release.overlaps(@now, @now + 1))
  @begun.extend(@line.filter(release => release.start == @now))
  @line.retain(release => release.start != @now)
}

fn set_hours(edit state: State, owner: Int, has_hours: Bool) {
  always: List<Shift> = [Shift { days: Weekday.all, from: "00:00", until: "00:00" }]
  state.hours.put(owners[owner], Hours {
    zone: "UTC",
    shifts: if has_hours { always } else { [] },
    away: [],
  })
}

fn set_system(edit state: State, system: Int, depends_on: [Int]) {
  state.systems.put(system_names[system], System {
    depends_on: depends_on.map(other => system_names[other]),
  })
}

fn act(edit state: State, id: Str, action: Action, now: Minute) {
  _ = state.releases.update(id, release => release.apply(action, release.owner, now))
}

fn request(edit state: State, edit plain: PlainCalendar, take new: Plain, is_approved: Bool) {
  release = Release {
    system: system_names[new.system],
    summary: "a release",
    owner: Person { id: owners[new.owner], name: owners[new.owner] },
    rollout: 1,
    observation: new.length - 2,
    rollback: 1,
    not_before: new.not_before,
    is_emergency: new.is_emergency,
    after: new.after,
  }

  if new.is_emergency and not is_approved {
    state.releases.insert(new.id, Release { ..release, stage: :awaiting_approval })
    plain.awaiting_approval.push(new)
  } else if new.is_emergency {
    state.releases.insert(new.id, Release { ..release, turn: state.take_turn() })
    plain.line.push(new)
  } else if plain.has_hours[new.owner] {
    book(edit state, new.id, release, plain.now)
    start = plain.opening(new, 0, plain.line)
    plain.line.push(Plain { ..new, start, place: start })
  } else {
    expect book(edit state, new.id, release, plain.now) fails error.Error { status: 409, .. }
  }

  plain.sort_line()
}

type Step =
  | request
  | emergency
  | cancel
  | report_failure
  | clear
  | freeze
  | lift
  | change_hours
  | change_dependency
  | wait
  | follow
  | drop
  | propose_emergency
  | approve
  | hand_over

const follower_steps: List<Step> = [
  :follow,
  :follow,
  :follow,
  :drop,
  :drop,
  :propose_emergency,
  :approve,
]

const plain_steps: List<Step> = Step.all.filter(
  step => not follower_steps.has(step) and step is not :hand_over
) + [:request, :request, :request, :request, :clear, :wait]

fn take_step(
  edit state: State,
  edit plain: PlainCalendar,
  edit rng: random.Rng,
  step: Step,
  id: Str,
) {
  (now, system, owner) = (plain.now, rng.below(system_names.size), rng.below(owners.size))
  (soon, length) = (now + rng.below(6), 2 + rng.below(2))
  match step {
    :request | :follow | :emergency | :propose_emergency => {
      ids = (plain.line + plain.begun + plain.over + plain.awaiting_approval)
        .map(release => release.id)
        .filter(other => not plain.fallen_through.has(other))
      after = ids.filter(_ => step is :follow and rng.below(ids.size) < 2)
      is_emergency = step is :emergency | :propose_emergency
      new = Plain { id, system, owner, length, not_before: soon, is_emergency, after }
      request(edit state, edit plain, new, is_approved: step is :emergency)
    }
    :approve => if plain.awaiting_approval.pop() is some(release) {
      act(edit state, release.id, :approved, now)
      turn = state.take_turn()
      _ = state.releases.update(release.id, saved => { saved.turn = turn })
      plain.line.push(release)
      plain.sort_line()
    }
    :drop => if plain.line.find_last_where(each => not each.after.is_empty() and rng.below(2) == 0)
        is some(at) {
      edit release = plain.line[at]
      act(
        edit state,
        release.id,
        :dropped(release.after.remove(rng.below(release.after.size))),
        now,
      )
    }
    :hand_over => if plain.line.find_last_where(each => {
      not each.is_emergency and each.owner != owner and rng.below(3) == 0
    }) is some(at) {
      plain.line[at].owner = owner
      to = Person { id: owners[owner], name: owners[owner] }
      act(edit state, plain.line[at].id, :handed_over(to), now)
    }
    :cancel => if not plain.line.is_empty() {
      release = plain.line.remove(rng.below(plain.line.size))
      act(edit state, release.id, :canceled, now)
      plain.fallen_through.add(release.id)
    }
    :report_failure => if (plain.begun.pop() else plain.over.pop()) is some(release) {
      act(edit state, release.id, :failed, now)
      plain.fallen_through.add(release.id)
      plain.failed.push(Plain { ..release, start: now, length: 2 })
    }
    :clear => if not plain.failed.is_empty() {
      release = plain.failed.remove(rng.below(plain.failed.size))
      act(edit state, release.id, :cleared, now)
      plain.over.insert(rng.below(plain.over.size + 1), release)
    }
    :freeze => {
      span = Span { start: soon, end: soon + 1 + rng.below(6) }
      state.freezes.put("{plain.freezes.size}", Freeze { span, reason: "launch" })
      plain.freezes.push((span.start, span.end))
    }
    :lift => if plain.freezes.pop() is not none { state.freezes.remove("{plain.freezes.size}") }
    :change_hours => {
      plain.has_hours[owner] = rng.below(3) > 0
      set_hours(edit state, owner, plain.has_hours[owner])
    }
    :change_dependency => if plain.begun.size < 2 {
      plain.depends_on[system] = List.filled_by(rng.below(2), _ => rng.below(system_names.size))
      set_system(edit state, system, plain.depends_on[system])
    }
    :wait => for _ in 0..length { plain.pass_a_minute() }
  }
}

test "the calendar agrees with a plain list, through waits and ties" {
  handover_steps: List<Step> = [:hand_over, :hand_over, :hand_over, :hand_over, :change_hours]
  steps =
    each(plain_steps, plain_steps + follower_steps, plain_steps + follower_steps + handover_steps)
  var state = State(), plain = PlainCalendar {}, rng = random.new(each(0..200))
  for system, depends_on in plain.depends_on { set_system(edit state, system, depends_on) }
  for owner in 0..owners.size { set_hours(edit state, owner, true) }

  for count in 0..80 {
    // Ids go down, so that the store's order is no help.
    step = steps[rng.below(steps.size)]
    take_step(edit state, edit plain, edit rng, step, "{999 - count}")
    if step is not :request | :follow | :propose_emergency | :wait {
      moves = replan(edit state, plain.now).moves
      expect moves.map(move => (move.id, move.was)) == plain.replan()
    }

    shown = json.decode<Calendar>(json.encode(CalendarView(state, plain.now)))
    booked = plain.line.filter(each => each.start is not none).sorted_by(each => each.start else 0)
    to_come = shown.order.filter(each => not plain.begun.any(begun => begun.id == each.id))
    expect to_come.map(each => (each.id, each.owner, each.start.map(start => start.seconds() / 60)))
      == booked.map(each => (each.id, owners[each.owner], each.start))
    waiting = plain.line.filter(each => each.start is none)
    expect shown.waiting.map(each => (each.id, each.owner, each.waiting_for))
      == waiting.map(each => (each.id, owners[each.owner], plain.holders(each, plain.line)))
  }
}
