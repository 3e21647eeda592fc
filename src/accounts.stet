// The people in the group. Nobody signs up by themselves: a lead adds them.
import error
import json { Json }
import server/account
import server/http { Anyone, Created, NoLimit, Reply, Request, Response, SignedIn }
import server/members
import server/verbs { Verbs }
import ./access { Lead, Role }
import ./state { database }

pub fn add_routes(edit router: http.Router<Text>) {
  router.write("POST /logout", log_out)
  router.read("GET /people", list)
  router.write("DELETE /people/:id", dismiss)

  // These hash a password, so they get a longer time limit.
  router.with(members.slow, group => {
    group.write("POST /login", log_in)
    group.write("POST /password", change_password)
    group.write("POST /people", add)
  })
}

// server/members limits this route's rate itself.
fn log_in(_: Anyone<NoLimit>, request: Request) -> Response {
  members.log_in_by_name(request, database)
}

fn log_out(caller: SignedIn<Text>, request: Request) -> Response {
  members.log_out(request, caller, database)
}

data Passwords is Json { old_password: account.Password, new_password: account.Password }

fn change_password(caller: SignedIn<Text>, request: Request, given: Passwords) -> Response {
  members.new_password(
    request,
    caller,
    given.old_password,
    given.new_password,
    database,
    (_, member) => http.json_of(200, view(member)),
  )
}

data Person is Json { id: Text, name: Text, role: Role, is_dismissed: Bool }
data People is Json { people: List<Person> }

fn view(member: members.Member) -> Person {
  role = access.role_of(member.role)
  Person { id: member.id, name: member.name, role, is_dismissed: member.disabled }
}

fn list(_: SignedIn<Text>) -> People {
  People { people: database.members().list().items.map(member => view(member)) }
}

data NewPerson is Json { name: Text, password: Text, role: Role }

fn add(caller: Lead, request: Request, new: NewPerson) -> Response {
  password = members.hash_password(new.password, database)
  database.write(request, caller, (_, tx) => {
    id = members.add_account(edit tx, new.name, password, database).id
    members.set_role(edit tx, id, new.role.rank, members.as_staff(caller), database)
    Created(view(error.found(tx.members.get(id)))).respond()
  })
}

// The account is kept, so that the records of who reviewed and committed what still name someone.
fn dismiss(caller: Lead, request: Request, id: Str) -> Response {
  database.write(request, caller, (_, tx) => {
    members.disable(edit tx, id, members.as_staff(caller), database)
    http.empty(204)
  })
}
