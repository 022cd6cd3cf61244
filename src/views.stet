// How releases are shown to callers.
import json { Json }
import time { Timestamp }
import ./release { Action, Event, Release }
import ./spans { Minute }
import ./state { State }
import ./times { timestamp_of }

// How many releases a caller may ask for at once.
pub type PageSize = Int where 1 <= it <= 200

type Status =
  | awaiting_approval
  | waiting
  | booked
  | rolling_out
  | observing
  | awaiting_report
  | succeeded
  | failed
  | cleared
  | canceled

fn status(release: Release, now: Minute) -> Status {
  match release.stage {
    :awaiting_approval => :awaiting_approval
    :unplaced | :displaced(_) => :waiting
    :booked(start) if now < start => :booked
    :booked(start) if now < start + release.rollout => :rolling_out
    :booked(start) if now < start + release.rollout + release.observation => :observing
    :booked(_) => :awaiting_report
    :succeeded(_) => :succeeded
    :failed(_) => :failed
    :cleared(_) => :cleared
    :canceled(_) => :canceled
  }
}

fn waiting_for(state: State, release: Release) -> List<Text> {
  if release.stage is not :unplaced | :displaced(_) { return [] }
  release.after.filter(id => state.prerequisite(id).frees_followers_at() is none)
}

// `release` is the prerequisite that was dropped, and `to` is who a handover made the owner.
data EventView is Json { action: Text, by: Text, at: Timestamp, release: Text?, to: Text? }

fn EventView.new(event: Event) -> EventView {
  EventView {
    action: name_of(event.action),
    by: event.by.name,
    at: timestamp_of(event.at),
    release: if event.action is :dropped(id) { id } else { none },
    to: if event.action is :handed_over(person) { person.name } else { none },
  }
}

table name_of(action: Action) -> Str {
  :approved       => "approved"
  :canceled       => "canceled"
  :succeeded      => "succeeded"
  :failed         => "failed"
  :cleared        => "cleared"
  :dropped(_)     => "dropped"
  :handed_over(_) => "handed_over"
}

pub data ReleaseView is Json {
  id: Text,
  system: Text,
  summary: Text,
  owner: Text,
  emergency: Bool,
  status: Status,
  rollout_minutes: Int,
  observation_minutes: Int,
  rollback_minutes: Int,
  start: Timestamp?,
  end: Timestamp?,
  after: List<Text>,
  waiting_for: List<Text>,
  blocked_by: Text?,
  history: List<EventView>,
}

pub fn ReleaseView.new(state: State, id: Str, release: Release, now: Minute) -> ReleaseView {
  slot = release.slot()
  ReleaseView {
    id,
    system: release.system,
    summary: release.summary,
    owner: release.owner.name,
    emergency: release.is_emergency,
    status: status(release, now),
    rollout_minutes: release.rollout,
    observation_minutes: release.observation,
    rollback_minutes: release.rollback,
    start: slot.map(span => timestamp_of(span.start)),
    end: slot.map(span => timestamp_of(span.end)),
    after: release.after,
    waiting_for: waiting_for(state, release),
    blocked_by: release.blocked_by,
    history: release.history.map(event => EventView(event)),
  }
}

// `order` has the releases that are booked or under way, by their starts.
pub data CalendarView is Json {
  order: List<ReleaseView> = [],
  waiting: List<ReleaseView> = [],
  awaiting_approval: List<ReleaseView> = [],
  failures: List<ReleaseView> = [],
}

pub fn CalendarView.new(state: State, now: Minute) -> CalendarView {
  var calendar = CalendarView {}
  open = state.open_releases(now)
    .sorted_by(((_, release)) => (release.slot()?.start else 0, release.priority()))
  for (id, release) in open {
    view = ReleaseView(state, id, release, now)
    match release.stage {
      :booked(_) => calendar.order.push(view)
      :unplaced | :displaced(_) => calendar.waiting.push(view)
      :awaiting_approval => calendar.awaiting_approval.push(view)
      :failed(_) => calendar.failures.push(view)
      :succeeded(_) | :cleared(_) | :canceled(_) => panic("a release that's over isn't open")
    }
  }

  calendar
}
