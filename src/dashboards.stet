// The routes for whole dashboards.
import json { Json }
import server/http { Created, Reply, Request, Response, SignedIn }
import server/private_rows { Private }
import server/verbs { Verbs }
import ./state { Dashboard, Name, database }

pub fn add_routes(edit router: http.Router<Text>) { router.write("POST /dashboards", create) }

data NewDashboard is Json { name: Name }
data Summary is Json { id: Text, name: Text }

fn create(caller: SignedIn<Text>, request: Request, new: NewDashboard) -> Response {
  database.write(request, caller, (state, tx) => {
    id = tx.new_id()
    state.dashboards.insert(id, Private(id, Dashboard { name: new.name, creator: tx.user_id }))
    Created(Summary { id, name: new.name }).respond()
  })
}
