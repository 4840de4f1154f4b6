// Logging in and out, and the accounts, which planners manage.
import error
import json
import server/http { Anyone, Created, NoLimit, Reply, Request, Response, SignedIn, Staff }
import server/members
import server/saved_state { Tx }
import server/verbs { Verbs }
import ./state { database }

// Planners are the server's staff.
pub const planner_role = 1

pub fn add_routes(edit router: http.Router<Text>) {
  router.write("POST /logout", log_out)
  router.read("GET /crews", list_crews)
  router.write("DELETE /crews/:name", remove_crew)
  router.write("DELETE /planners/:name", remove_planner)

  // Hashing a password needs a longer time limit.
  router.with(members.slow, group => {
    group.write("POST /login", log_in)
    group.write("POST /crews", add_crew)
  })
}

// server/members limits the rate of this itself.
fn log_in(_: Anyone<NoLimit>, request: Request) -> Response {
  members.log_in_by_name(request, database)
}

fn log_out(caller: SignedIn<Text>, request: Request) -> Response {
  members.log_out(request, caller, database)
}

data CrewsView is json.Json { crews: List<Text> }

fn list_crews(_: Staff<Text>, request: Request) -> CrewsView {
  everyone = database.members()
  request.compute(() => {
    crews = everyone.list().items.filter(member => member.role < planner_role)
    CrewsView { crews: crews.map(crew => crew.name).sorted() }
  })
}

data NewCrew is json.Json { name: Text, password: Text }

fn add_crew(planner: Staff<Text>, request: Request, new: NewCrew) -> Response {
  password = members.hash_password(new.password, database)
  database.write(request, planner, (_, tx) => {
    members.add_account(edit tx, new.name, password, database).to_member().to_response(201)
  })
}

// `by_name` skips names that look like email addresses, in case a stranger signed up with one.
// Here a planner or the operator chose them all.
fn member_called(tx: Tx, name: Str) -> members.Member { error.found(tx.members.any_by_name(name)) }

fn remove_crew(planner: Staff<Text>, request: Request, name: Str) -> Response {
  database.write(request, planner, (_, tx) => {
    crew = member_called(tx, name)
    if crew.role >= planner_role { fail error.not_found() }
    members.remove_account(edit tx, crew.id, members.as_staff(planner), database)
    http.empty(204)
  })
}

// The caller always remains. If they've just been removed themselves, the store refuses the write.
fn remove_planner(planner: Staff<Text>, request: Request, name: Str) -> Response {
  claim before members.remove_account(_, id, _, _) { id != planner.id }

  database.write(request, planner, (_, tx) => {
    leaver = member_called(tx, name)
    if leaver.role < planner_role { fail error.not_found() }
    if leaver.id == planner.id {
      fail error.conflict("a planner can't remove their own account", code: "own_account")
    }

    // `as_staff` only covers members of a lower role.
    members.remove_account(edit tx, leaver.id, members.allowed_by_app(), database)
    http.empty(204)
  })
}
