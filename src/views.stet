// How releases are shown to callers.
import json { Json }
import time { Timestamp }
import ./release { Release }
import ./spans { Minute }
import ./times { timestamp_of }

type Status = waiting | booked | rolling_out | observing | awaiting_report

fn status(release: Release, now: Minute) -> Status {
  match release.stage {
    :unplaced | :displaced(_) => :waiting
    :booked(start) if now < start => :booked
    :booked(start) if now < start + release.rollout => :rolling_out
    :booked(start) if now < start + release.rollout + release.observation => :observing
    :booked(_) => :awaiting_report
  }
}

pub data ReleaseView is Json {
  id: Text,
  system: Text,
  summary: Text,
  owner: Text,
  status: Status,
  rollout_minutes: Int,
  observation_minutes: Int,
  rollback_minutes: Int,
  start: Timestamp?,
  end: Timestamp?,
}

pub fn ReleaseView.new(id: Str, release: Release, now: Minute) -> ReleaseView {
  slot = release.slot()
  ReleaseView {
    id,
    system: release.system,
    summary: release.summary,
    owner: release.owner.name,
    status: status(release, now),
    rollout_minutes: release.rollout,
    observation_minutes: release.observation,
    rollback_minutes: release.rollback,
    start: slot.map(span => timestamp_of(span.start)),
    end: slot.map(span => timestamp_of(span.end)),
  }
}
