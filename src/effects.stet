// Brings the calendar into line after a change, and tells the caller what that did to releases.
import format { Flat }
import json { Json }
import time { Timestamp }
import server/http { Response }
import server/members { Members }
import ./calendar
import ./risks
import ./spans { Minute }
import ./state { State }
import ./times { timestamp_of }
import ./views { ReleaseView }

// `was` is left out if the release had no booking.
data MoveView is Json { release: Flat<ReleaseView>, was: Timestamp? }

pub data Effects is Json { moved: List<MoveView>, at_risk: List<ReleaseView> }

// Every change to what a booking depends on has to end with this.
pub fn settle(edit state: State, everyone: Members, now: Minute) -> Effects {
  calendar.Replanned { moves, survey } = calendar.replan(edit state, now)
  at_risk = risks.at_risk(survey, state, everyone)
  Effects {
    moved: moves.map(move => MoveView {
      release: Flat(ReleaseView(state, move.id, state.release(move.id), now)),
      was: move.was.map(start => timestamp_of(start)),
    }),
    at_risk: at_risk.map(id => ReleaseView(state, id, state.release(id), now)),
  }
}

data Outcome<T> { subject: Flat<T>, effects: Flat<Effects> }
Outcome<T: Json> is Json

// Replies with one object, which has the fields of both.
pub fn Effects.respond<T: Json + Owned>(take self, status: u16, take subject: T) -> Response {
  http.json_of(status, Outcome { subject: Flat(subject), effects: Flat(self) })
}
