// The company's people, their accounts and their hours. Nobody joins by themselves, since everyone
// who has an account can read the whole calendar and book any system.
import error
import json { Json }
import settings
import tzdata
import unicode
import server/account
import server/http { Anyone, Created, NoLimit, Reply, Request, Response, SignedIn, Staff }
import server/members { Member }
import server/saved_state { Tx }
import server/verbs { Verbs }
import ./effects
import ./hours { Hours, Shift }
import ./refusals { bad_field }
import ./release { Event, Person, Release }
import ./spans { Minute }
import ./state { database, State }
import ./times { Period }
import ./views { ReleaseView }

pub const admin_role = 1

// Adds the admin whom the settings name, unless the name has been used.
pub fn add_admin_from_settings() {
  name = settings.text("ADMIN_NAME") else ""
  everyone = database.members()
  role = match everyone.any_by_name(name) {
    // The library warns if she has less than the role that's asked for.
    some(member) => max(member.role, admin_role)

    // It remembers a leaver's name only if that was once in the settings.
    none if database.state().removed_names.has(name_key(name)) => return Log.line(
      "WARNING: no working admin has the admin's name. Someone who was removed had it, so it isn't added again. To add an admin, give a new name"
    )
    none => role_above(everyone)
  }

  members.add_admin_from_env("ADMIN_NAME", "ADMIN_PASSWORD", database, role)
}

// Two spellings have the same key if an account takes them for one name.
fn name_key(name: Str) -> Text { unicode.fold_simple(unicode.nfc(name)) }

// An admin who is added through the settings outranks everyone before her, so that she can remove
// them, even if they were added that way too.
fn role_above(everyone: members.Members) -> Int {
  highest = everyone.list().items.map(member => member.role).max() else admin_role
  highest + 1
}

pub fn is_admin(tx: Tx) -> Bool {
  // The routes and the rules both call this, so no rule would notice a slip here. Developers
  // have 0.
  claim result == (tx.role > 0)

  tx.role >= admin_role
}

// Who a change is made by.
pub fn author(tx: Tx) -> Person {
  member = tx.members.get(tx.user_id) else panic("a removed member's writes are refused")
  Person { id: tx.user_id, name: member.name }
}

pub fn add_routes(edit router: http.Router<Text>) {
  router.write("POST /logout", log_out)
  router.read("GET /people", list)
  router.write("DELETE /people/:name", remove)
  router.read("GET /people/:name/hours", show_hours)
  router.write("PUT /people/:name/hours", set_hours)

  // These hash a password, so they get a longer time limit.
  router.with(members.slow, group => {
    group.write("POST /login", log_in)
    group.write("POST /password", change_password)
    group.write("POST /people", add)
    group.write("PUT /people/:name/password", reset_password)
  })
}

// server/members limits this itself.
fn log_in(_: Anyone<NoLimit>, request: Request) -> Response {
  members.log_in_by_name(request, database)
}

fn log_out(caller: SignedIn<Text>, request: Request) -> Response {
  members.log_out(request, caller, database)
}

data NewPassword is Json { old_password: account.Password, new_password: account.Password }

fn change_password(caller: SignedIn<Text>, request: Request, sent: NewPassword) -> Response {
  members.new_password(
    request,
    caller,
    sent.old_password,
    sent.new_password,
    database,
    (_, member) => { member.to_response() },
  )
}

data PersonView is Json { name: Text, admin: Bool }
data PeopleView is Json { people: List<PersonView> }

fn list(_: SignedIn<Text>) -> PeopleView {
  everyone = database.members().list().items
  PeopleView {
    people: everyone.map(member => PersonView {
      name: member.name,
      admin: member.role >= admin_role,
    }),
  }
}

// server/members would allow a slash in an email address, but no path here could name its owner.
type PersonName = Text where not it.contains("/"), "can't have a slash"

data NewPerson is Json { name: PersonName, password: Text, admin: Bool = false }

fn add(admin: Staff<Text>, request: Request, new: NewPerson) -> Response {
  password = members.hash_password(new.password, database)
  database.write(request, admin, (_, tx) => {
    member = members.add_account(edit tx, new.name, password, database)
    if new.admin {
      members.set_role(edit tx, member.id, admin_role, members.as_staff(admin), database)
    }

    Created(PersonView { name: member.name, admin: new.admin }).respond()
  })
}

data ResetPassword is Json { password: Text }

fn reset_password(
  admin: Staff<Text>,
  request: Request,
  name: Str,
  sent: ResetPassword,
) -> Response {
  password = members.hash_password(sent.password, database)
  database.write(request, admin, (_, tx) => {
    member = named(tx.members, name)
    members.set_password(edit tx, member.id, password, members.as_staff(admin), database)
    http.empty(204)
  })
}

data Removal is Json { canceled: List<ReleaseView> }

// Their releases that haven't begun are canceled.
fn remove(admin: Staff<Text>, request: Request, name: Str) -> Response {
  database.write(request, admin, (state, tx) => {
    now = times.minute_of(tx.now)
    member = named(tx.members, name)
    members.remove_account(edit tx, member.id, members.as_staff(admin), database)
    state.hours.remove(member.id)
    state.removed_names.put(name_key(member.name), ())
    ids = cancel_upcoming(edit state, member.id, author(tx), now)
    settled = effects.settle(edit state, tx.members, now)
    canceled = ids.map(id => ReleaseView(state, id, state.release(id), now))
    settled.respond(200, Removal { canceled })
  })
}

// Returns the ids of what it canceled, with the oldest request first.
fn cancel_upcoming(edit state: State, owner_id: Str, by: Person, now: Minute) -> List<Text> {
  claim every id: Text {
    is_kept_or_canceled((old state).releases.row(id), state.releases.row(id), by, now)
  }

  open = state.open_releases(now)
  var canceled = List<Text>()
  for at, (id, release) in open {
    invariant every other: Text {
      is_kept_or_canceled((old state).releases.row(other), state.releases.row(other), by, now)
    }

    invariant every later in at..open.size {
      identical(state.releases.row(open[later].0), some(open[later].1))
    }

    if release.owner.id == owner_id and not release.has_begun(now) {
      _ = state.releases.update(id, each => each.apply(:canceled, by, now))
      canceled.push(id)
    }
  }

  canceled.sorted()  // Later ids sort after earlier ones.
}

spec fn is_kept_or_canceled(old_row: Release?, new_row: Release?, by: Person, now: Minute) -> Bool {
  identical(new_row, old_row)
    or ((old_row, new_row) is (some(was), some(release))
      and (was.is_in_line(now) or was.stage is :awaiting_approval)
      and release.history == was.history + [Event { action: :canceled, by, at: now }]
      and identical(release, Release {
        ..was,
        stage: :canceled(none),
        blocked_by: none,
        history: release.history,
      }))
}

type Shifts = List<Shift> where it.size <= 14, "can have at most 14 shifts"
type Absences = List<Period> where it.size <= 100, "can have at most 100 periods"

// A request that leaves out `away` keeps the person's absences. A reply always has them.
data HoursBody { zone: Text, shifts: Shifts, away: Absences? }
HoursBody is Json { null_is_none = false }

fn HoursBody.new(hours: Hours) -> HoursBody {
  HoursBody { zone: hours.zone, shifts: hours.shifts, away: hours.away.map(span => Period(span)) }
}

fn show_hours(_: SignedIn<Text>, name: Str) -> HoursBody {
  member = named(database.members(), name)
  HoursBody(error.found(database.state().hours.get(member.id)))
}

fn set_hours(admin: Staff<Text>, request: Request, name: Str, sent: HoursBody) -> Response {
  if tzdata.load(sent.zone) is none {
    fail bad_field("zone", "must be a time zone, such as Europe/Berlin")
  }

  sent_away = sent.away.map(periods => {
    List.filled_by(periods.size, at => periods[at].span("away[{at}].until"))
  })

  database.write(request, admin, (state, tx) => {
    id = named(tx.members, name).id
    away = sent_away else state.hours.get(id)?.away else []
    hours = Hours { zone: sent.zone, shifts: sent.shifts, away }
    state.hours.put(id, hours)
    effects.settle(edit state, tx.members, times.minute_of(tx.now)).respond(200, HoursBody(hours))
  })
}

// Only admins add people, so a name that's an email address needs no confirming.
fn named(everyone: members.Members, name: Str) -> Member { error.found(everyone.any_by_name(name)) }
