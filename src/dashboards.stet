// The routes for whole dashboards.
import json { Json }
import server/http { Created, Request, Response, SignedIn }
import server/private_rows { Private }
import server/verbs { Verbs }
import ./access
import ./board { Board, Screen }
import ./history { Listed }
import ./state { Dashboard, Name, Role, database }
import ./view { View }

pub fn add_routes(edit router: http.Router<Text>) {
  router.write("POST /dashboards", create)
  router.read("GET /dashboards", list)
  router.read("GET /dashboards/:id", show)
  router.read("GET /dashboards/:id/history", show_history)
  router.write("DELETE /dashboards/:id", delete)
}

data NewDashboard is Json { name: Name }
data Summary is Json { id: Text, name: Text, role: Role }

fn create(caller: SignedIn<Text>, request: Request, new: NewDashboard) -> Response {
  database.write(request, caller, (state, tx) => {
    id = tx.new_id()
    state.dashboards.insert(id, Private(id, Dashboard { name: new.name, creator: tx.user_id }))
    state.boards.insert(id, Private(id, Board()))
    state.seats.insert((id, tx.user_id), :owner)
    Created(Summary { id, name: new.name, role: :owner }).respond()
  })
}

type PageSize = Int where 1 <= it <= 200
data Wanted is http.Query { from: Text = "", limit: PageSize = 50 }

data Listing { dashboards: List<Summary>, next: Text? }
Listing is Json { writes_null = true }

fn list(caller: SignedIn<Text>, request: Request, wanted: Wanted) -> Listing {
  database.read(request, state => {
    seats = state.seats.all_with_key(it => it.user, caller.id)
    page = seats.page(wanted.from, wanted.limit, ((id, _), role) => {
      Summary { id, name: access.reader_of(state, caller, id).dashboard(state).name, role }
    })

    Listing { dashboards: page.items, next: page.next }
  })
}

fn show(caller: SignedIn<Text>, request: Request, id: Str) -> View {
  database.read(request, state => {
    member = access.reader_of(state, caller, id)
    View(id, member.dashboard(state), member.board(state))
  })
}

data EntryView {
  revision: Int,
  by: Text,
  at: Int,
  screen: Screen?,
  undoes: Size?,
  changes: List<Listed>,
}

EntryView is Json { writes_null = true }
data HistoryView is Json { history: List<EntryView> }

fn show_history(caller: SignedIn<Text>, request: Request, id: Str) -> HistoryView {
  entries = database.read(request, state => access.reader_of(state, caller, id).history(state))
  accounts = database.members()
  var views = entries.map(entry => {
    account = accounts.get(entry.by) else panic("accounts are never removed")
    EntryView {
      revision: entry.revision,
      by: account.name,
      at: entry.at.seconds(),
      screen: entry.screen,
      undoes: entry.undoes,
      changes: history.listed(entry.effects),
    }
  })

  views.reverse()
  HistoryView { history: views }
}

fn delete(caller: SignedIn<Text>, request: Request, id: Str) -> Response {
  database.write(request, caller, (state, tx) => {
    access.writer_of(state, tx, id).permit(:manage)
    state.remove_dashboard(id)
    http.empty(204)
  })
}
