// The route by which developers ask for releases.
import json { Json }
import time { Timestamp }
import server/http { Created, Reply, Request, Response, SignedIn }
import server/verbs { Verbs }
import ./calendar
import ./people
import ./refusals { bad_field, over_quota, wrong_stage }
import ./release { Minutes, Person, Release, SomeMinutes }
import ./state { database, max_awaiting_approval, Remark, State, SystemName }
import ./times
import ./views { ReleaseView }
import ./spans { Minute }

const max_open_releases = 1_000
const room_for_emergencies = 100

pub fn add_routes(edit router: http.Router<Text>) {
  router.write("POST /releases", request_release)
}

type Prerequisites = List<Text> where it.size <= 10, "can have at most 10 releases"

data NewRelease is Json {
  system: SystemName,
  summary: Remark,
  rollout_minutes: SomeMinutes,
  observation_minutes: Minutes,
  rollback_minutes: SomeMinutes,
  not_before: Timestamp? = none,
  emergency: Bool = false,
  after: Prerequisites = [],
}

fn request_release(caller: SignedIn<Text>, request: Request, new: NewRelease) -> Response {
  database.write(request, caller, (state, tx) => {
    now = times.minute_of(tx.now)
    if not state.systems.has(new.system) { fail bad_field("system", "no such system is recorded") }
    check_prerequisites(state, new)
    check_quotas(state, new, tx.user_id, now)

    id = tx.new_id()
    release = new.to_release(people.author(tx), now)
    if release.is_emergency {
      calendar.propose(edit state, id, release)
    } else {
      calendar.book(edit state, id, release, now)
    }

    Created(ReleaseView(state, id, state.release(id), now)).respond()
  })
}

fn NewRelease.to_release(self, take owner: Person, now: Minute) -> Release {
  Release {
    system: @system,
    summary: @summary,
    owner,
    rollout: @rollout_minutes,
    observation: @observation_minutes,
    rollback: @rollback_minutes,
    is_emergency: @emergency,
    after: @after,
    not_before: if @not_before is some(sent) { times.minute_from(sent, "not_before") } else { now },
  }
}

fn check_prerequisites(state: State, new: NewRelease) {
  if new.emergency and not new.after.is_empty() {
    fail bad_field("after", "an emergency can't have prerequisites")
  }

  for at, id in new.after {
    if not state.releases.has(id) { fail bad_field("after[{at}]", "there is no such release") }
    if new.after[..at].has(id) { fail bad_field("after[{at}]", "is named twice") }
  }

  if new.after.any(id => state.prerequisite(id).has_fallen_through()) {
    fail wrong_stage("a release that stands failed, cleared or canceled can't be followed")
  }
}

fn check_quotas(state: State, new: NewRelease, owner_id: Str, now: Minute) {
  if not has_room(state.open_releases(now), new.emergency) {
    fail over_quota("too many releases are open")
  }

  if new.emergency and state.count_awaiting_approval(owner_id, now) >= max_awaiting_approval {
    fail over_quota(
      "each person can have at most {max_awaiting_approval} emergencies awaiting approval"
    )
  }
}

// Whether a request may be added to the releases that are open.
fn has_room(open: [(Text, Release)], is_emergency: Bool) -> Bool {
  spec routine = count_unfailed(open, is_emergency: false)
  spec emergencies = count_unfailed(open, is_emergency: true)

  // Routine work is never let past 1,000, and up to there, neither it nor any number of failures
  // takes the room of 100 emergencies.
  claim if result and not is_emergency { routine < 1_000 }
  claim if is_emergency and routine <= 1_000 and emergencies < 100 { result }

  if not is_emergency { return open.size < max_open_releases }

  // No quota refuses a report of failure, so there can be any number of those.
  unfailed = open.count(((_, release)) => release.stage is not :failed(_))
  proof unfailed_add_up(open)
  unfailed < max_open_releases + room_for_emergencies
}

spec fn count_unfailed(open: [(Text, Release)], is_emergency: Bool) -> Int {
  open.count(((_, each)) => each.is_emergency == is_emergency and each.stage is not :failed(_))
}

proof fn unfailed_add_up(open: [(Text, Release)]) {
  claim open.count(((_, release)) => release.stage is not :failed(_))
    == count_unfailed(open, false) + count_unfailed(open, true)

  if not open.is_empty() { unfailed_add_up(open[..open.size - 1]) }
}
