// Puts the stored releases to the planner, and saves what it decides.
import error
import ./line { InLine }
import ./planner { Facts, Job, Slot, Standing }
import ./release { Release, Stage }
import ./spans { Minute, Span }
import ./state { State }
import ./system_map { SystemMap }

pub const horizon_days = 366

// The minutes that can be booked. The one that has begun can't.
fn horizon(now: Minute) -> Span { Span { start: now + 1, end: now + 1 + horizon_days * 1_440 } }

// What the planner has to know about the state, at one minute.
type Survey {
  now: Minute,
  systems: SystemMap,
  facts: Facts,
  failures: List<Text>,  // the id of the release behind each of `facts.failed_systems`
  open: List<(Text, Release)>,
}

fn Survey.new(state: State, now: Minute) -> Survey {
  systems = SystemMap(state)
  open = state.open_releases(now)
  failed = open.filter(((_, release)) => release.stage is :failed(_))
  facts = Facts {
    horizon: horizon(now),
    relations: systems.relations,
    freezes: state.freezes_after(now).map(((_, freeze)) => freeze.span),
    failed_systems: failed.map(((_, release)) => systems.number(release.system)),
  }

  Survey { now, systems, facts, failures: failed.map(((id, _)) => id), open }
}

fn Survey.blocker(self, job: Job) -> Text? { @failures[try planner.blocking_failure(@facts, job)] }

fn Survey.slot(self, release: Release) -> Slot? {
  Slot { system: @systems.number(release.system), span: try release.slot() }
}

fn Survey.job(
  self,
  release: Release,
  standing: Standing,
  take off_duty: Frozen<List<Span>>,
) -> Job {
  Job {
    system: @systems.number(release.system),
    length: release.length(),
    not_before: release.not_before,
    off_duty,
    standing,
    is_emergency: release.is_emergency,
  }
}

// Someone who has no hours is never on duty.
fn off_duty(state: State, member_id: Str, within: Span) -> Frozen<List<Span>> {
  hours = state.hours.get(member_id) else return Frozen.of([within])
  Frozen.of(hours.off_duty(within))
}

// Books a routine release in the earliest opening between the others, which all stay as they are.
// If a failure blocks it, it waits, but it's still refused if it would have no opening afterward.
pub fn book(edit state: State, id: Str, take release: Release, now: Minute) {
  var survey = Survey(state, now)
  job = survey.job(release, :unplaced, off_duty(state, release.owner.id, horizon(now)))
  blocked_by = survey.blocker(job)
  survey.facts.failed_systems.clear()

  taken = survey.open.filter_map(((_, other)) => survey.slot(other))
  start = planner.first_opening(survey.facts, job, taken, now) else fail error.conflict(
    "the next {horizon_days} days have no {job.length} free minutes in a row within your hours",
    code: "no_opening",
  )

  stage: Stage = if blocked_by is none { :booked(start) } else { :unplaced }
  state.releases.insert(id, Release { ..release, turn: state.take_turn(), stage, blocked_by })
}

// A release whose booking has changed, and the start that it had.
pub data Move { id: Text, was: Minute? }

// The moves are in the order of the line.
pub data Replanned { moves: List<Move>, at_risk: List<Text> }

// Gives each release that hasn't begun the booking that the facts now allow.
pub fn replan(edit state: State, now: Minute) -> Replanned {
  claim every id: Text {
    is_only_moved((old state).releases.row(id), state.releases.row(id), now)
  }

  survey = Survey(state, now)
  in_line = line.line_up(state, now)
  jobs = survey.jobs(state, in_line)
  standings = planner.plan(survey.facts, survey.holds(), jobs)
  line.save(edit state, in_line, standings, jobs.map(job => survey.blocker(job)), now)

  moves = in_line.filter_map(entry => {
    was = entry.release.slot()
    saved = state.releases.get(entry.id) else panic("it has just been saved")
    if saved.slot() == was { none } else { Move { id: entry.id, was: was?.start } }
  })

  Replanned { moves, at_risk: survey.at_risk(state) }
}

// A release in line may get another time, or none. Any other stays just as it is.
pub spec fn is_only_moved(old_row: Release?, new_row: Release?, now: Minute) -> Bool {
  if old_row is some(was) and was.is_in_line(now) {
    new_row is some(release) and release.is_in_line(now) and identical(release, Release {
      ..was,
      stage: release.stage,
      turn: release.turn,
      blocked_by: release.blocked_by,
    })
  } else {
    identical(new_row, old_row)
  }
}

// The slots of the open releases that have begun.
fn Survey.holds(self) -> List<Slot> {
  @open.filter_map(((_, release)) => {
    if line.standing_of(release, @now) is none { @slot(release) } else { none }
  })
}

fn Survey.jobs(self, state: State, in_line: [InLine]) -> List<Job> {
  var off_duty_of = Map<Text, Frozen<List<Span>>>(), jobs = List<Job>()
  for entry in in_line {
    owner = entry.release.owner.id
    spans = off_duty_of.get_or_insert_by(owner, () => off_duty(state, owner, horizon(@now)))
    jobs.push(@job(entry.release, entry.standing, spans))
  }

  jobs
}

// The ids of the releases that are under way, and that the facts would no longer let finish.
fn Survey.at_risk(self, state: State) -> List<Text> {
  @open.filter_map(((id, release)) => {
    if not release.is_under_way(@now) { return none }
    rest = Span { start: @now, end: release.open_until() }
    job = @job(release, :unplaced, off_duty(state, release.owner.id, rest))
    is_cut_short = @facts.freezes.any(freeze => freeze.overlaps(rest))
      or job.off_duty.any(off => off.overlaps(rest))

    if (is_cut_short and not job.is_emergency) or @blocker(job) is not none { id } else { none }
  })
}

// If related releases are under way together, returns when the first of them ends.
pub fn clash_until(state: State, now: Minute) -> Minute? {
  systems = SystemMap(state)
  under_way = state.open_releases(now).filter(((_, release)) => release.is_under_way(now))
  slots = under_way.map(((_, release)) => (systems.number(release.system), release.open_until()))
  for at, (system, end) in slots {
    if slots[at + 1..].any(((other, _)) => systems.relations.are_related(system, other)) {
      return end
    }
  }

  none
}
