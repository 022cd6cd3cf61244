// The routes that add people, log them in and change their passwords. Nobody joins by themselves,
// since everyone who has an account can read the whole calendar and book any system.
import json { Json }
import server/account
import server/http { Anyone, Created, NoLimit, Reply, Request, Response, SignedIn, Staff }
import server/members
import server/verbs { Verbs }
import ./people { admin_role, named }
import ./state { database }

pub fn add_routes(edit router: http.Router<Text>) {
  router.write("POST /logout", log_out)
  router.read("GET /people", list)

  // These hash a password, so they get a longer time limit.
  router.with(members.slow, group => {
    group.write("POST /login", log_in)
    group.write("POST /password", change_password)
    group.write("POST /people", add)
    group.write("PUT /people/:name/password", reset_password)
  })
}

// server/members limits this itself.
fn log_in(_: Anyone<NoLimit>, request: Request) -> Response {
  members.log_in_by_name(request, database)
}

fn log_out(caller: SignedIn<Text>, request: Request) -> Response {
  members.log_out(request, caller, database)
}

data NewPassword is Json { old_password: account.Password, new_password: account.Password }

fn change_password(caller: SignedIn<Text>, request: Request, sent: NewPassword) -> Response {
  members.new_password(
    request,
    caller,
    sent.old_password,
    sent.new_password,
    database,
    (_, member) => { member.to_response() },
  )
}

data PersonView is Json { name: Text, admin: Bool }
data PeopleView is Json { people: List<PersonView> }

fn list(_: SignedIn<Text>) -> PeopleView {
  everyone = database.members().list().items
  PeopleView {
    people: everyone.map(member => PersonView {
      name: member.name,
      admin: member.role >= admin_role,
    }),
  }
}

// server/members would allow a slash in an email address, but no path here could name its owner.
type PersonName = Text where not it.contains("/"), "can't have a slash"

data NewPerson is Json { name: PersonName, password: Text, admin: Bool = false }

fn add(admin: Staff<Text>, request: Request, new: NewPerson) -> Response {
  password = members.hash_password(new.password, database)
  database.write(request, admin, (_, tx) => {
    member = members.add_account(edit tx, new.name, password, database)
    if new.admin {
      members.set_role(edit tx, member.id, admin_role, members.as_staff(admin), database)
    }

    Created(PersonView { name: member.name, admin: new.admin }).respond()
  })
}

data ResetPassword is Json { password: Text }

fn reset_password(
  admin: Staff<Text>,
  request: Request,
  name: Str,
  sent: ResetPassword,
) -> Response {
  password = members.hash_password(sent.password, database)
  database.write(request, admin, (_, tx) => {
    member = named(tx.members, name)
    members.set_password(edit tx, member.id, password, members.as_staff(admin), database)
    http.empty(204)
  })
}
