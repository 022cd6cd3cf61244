// The routes that record and show a person's shifts and absences.
import error
import json { Json }
import tzdata
import server/http { Request, Response, SignedIn, Staff }
import server/verbs { Verbs }
import ./effects
import ./hours { Hours, Shift }
import ./people { named }
import ./refusals { bad_field }
import ./state { database }
import ./times { Period }

pub fn add_routes(edit router: http.Router<Text>) {
  router.read("GET /people/:name/hours", show_hours)
  router.write("PUT /people/:name/hours", set_hours)
}

type Shifts = List<Shift> where it.size <= 14, "can have at most 14 shifts"
type Absences = List<Period> where it.size <= 100, "can have at most 100 periods"

// A request that leaves out `away` keeps the person's absences. A reply always has them.
data HoursBody { zone: Text, shifts: Shifts, away: Absences? }
HoursBody is Json { null_is_none = false }

fn HoursBody.new(hours: Hours) -> HoursBody {
  HoursBody { zone: hours.zone, shifts: hours.shifts, away: hours.away.map(span => Period(span)) }
}

fn show_hours(_: SignedIn<Text>, name: Str) -> HoursBody {
  member = named(database.members(), name)
  HoursBody(error.found(database.state().hours.get(member.id)))
}

fn set_hours(admin: Staff<Text>, request: Request, name: Str, sent: HoursBody) -> Response {
  if tzdata.load(sent.zone) is none {
    fail bad_field("zone", "must be a time zone, such as Europe/Berlin")
  }

  sent_away = sent.away.map(periods => {
    List.filled_by(periods.size, at => periods[at].span("away[{at}].until"))
  })

  database.write(request, admin, (state, tx) => {
    id = named(tx.members, name).id
    away = sent_away else state.hours.get(id)?.away else []
    hours = Hours { zone: sent.zone, shifts: sent.shifts, away }
    state.hours.put(id, hours)
    effects.settle(edit state, tx.members, times.minute_of(tx.now)).respond(200, HoursBody(hours))
  })
}
