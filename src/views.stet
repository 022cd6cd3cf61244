// How releases are shown to callers.
import json { Json }
import time { Timestamp }
import ./release { Action, Release }
import ./spans { Minute }
import ./times { timestamp_of }

type Status =
  | waiting
  | booked
  | rolling_out
  | observing
  | awaiting_report
  | succeeded
  | failed
  | cleared
  | canceled

fn status(release: Release, now: Minute) -> Status {
  match release.stage {
    :unplaced | :displaced(_) => :waiting
    :booked(start) if now < start => :booked
    :booked(start) if now < start + release.rollout => :rolling_out
    :booked(start) if now < start + release.rollout + release.observation => :observing
    :booked(_) => :awaiting_report
    :succeeded(_) => :succeeded
    :failed(_) => :failed
    :cleared(_) => :cleared
    :canceled(_) => :canceled
  }
}

data EventView is Json { action: Action, by: Text, at: Timestamp }

pub data ReleaseView is Json {
  id: Text,
  system: Text,
  summary: Text,
  owner: Text,
  status: Status,
  rollout_minutes: Int,
  observation_minutes: Int,
  rollback_minutes: Int,
  start: Timestamp?,
  end: Timestamp?,
  blocked_by: Text?,
  history: List<EventView>,
}

pub fn ReleaseView.new(id: Str, release: Release, now: Minute) -> ReleaseView {
  slot = release.slot()
  ReleaseView {
    id,
    system: release.system,
    summary: release.summary,
    owner: release.owner.name,
    status: status(release, now),
    rollout_minutes: release.rollout,
    observation_minutes: release.observation,
    rollback_minutes: release.rollback,
    start: slot.map(span => timestamp_of(span.start)),
    end: slot.map(span => timestamp_of(span.end)),
    blocked_by: release.blocked_by,
    history: release.history.map(event => {
      EventView { action: event.action, by: event.by.name, at: timestamp_of(event.at) }
    }),
  }
}
