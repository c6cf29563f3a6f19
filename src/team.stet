// The routes for a dashboard's members.
import error
import json { Json }
import server/http { Request, Response, SignedIn }
import server/verbs { Verbs }
import ./access
import ./state { Role, database }

pub fn add_routes(edit router: http.Router<Text>) {
  router.read("GET /dashboards/:id/members", list)
  router.write("POST /dashboards/:id/members", set_role)
  router.write("DELETE /dashboards/:id/members/:user", remove)
}

data MemberView is Json { id: Text, name: Text, role: Role }
data Team is Json { members: List<MemberView> }

fn list(caller: SignedIn<Text>, request: Request, id: Str) -> Team {
  seats = database.read(request, state => access.reader_of(state, caller, id).seats(state))
  accounts = database.members()
  members = seats.map(((user, role)) => {
    account = accounts.get(user) else panic("accounts are never removed")
    MemberView { id: user, name: account.name, role }
  })

  Team { members }
}

data NewRole is Json { name: Text, role: Role }

// Adds a member, or changes the role of one.
fn set_role(caller: SignedIn<Text>, request: Request, id: Str, new: NewRole) -> Response {
  database.write(request, caller, (state, tx) => {
    access.writer_of(state, tx, id).permit(:manage)
    account = tx.members.by_name(new.name)
      else fail error.new(422, "Nobody has that name.", code: "unknown_user")
    state.seats.put((id, account.id), new.role)
    http.json_of(200, MemberView { id: account.id, name: account.name, role: new.role })
  })
}

fn remove(caller: SignedIn<Text>, request: Request, id: Str, user: Str) -> Response {
  database.write(request, caller, (state, tx) => {
    access.writer_of(state, tx, id).permit_removal_of(user)
    _ = error.found(state.role(id, user))
    state.seats.remove((id, user))
    tx.withhold_stored_responses(user)  // A repeated request mustn't show them the dashboard.
    http.empty(204)
  })
}
