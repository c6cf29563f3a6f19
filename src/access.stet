// Who may do what. Handlers look inside rows only through these functions, and don't test the
// caller themselves.
import error
import server/http
import server/private_rows { Reader }
import server/saved_state { Tx }
import ./board { Board }
import ./history { Entry }
import ./state { Dashboard, Role, State }

// A member of one dashboard. The fields are private, so that only this module can make one.
pub check Member { reader: Reader, user: Text, role: Role }

// A stranger gets 404, as if the dashboard didn't exist.
pub fn reader_of(state: State, caller: http.SignedIn<Text>, dashboard_id: Str) -> Member {
  claim if succeeds { state.role(result.reader.owner, caller.id) == result.role }

  role = error.found(state.role(dashboard_id, caller.id))
  Member { reader: private_rows.read_as(dashboard_id), user: caller.id, role }
}

// The member whom a change is for. Their role is read in the change, so it can't be out of date.
pub fn writer_of(state: State, tx: Tx, dashboard_id: Str) -> Member {
  claim if succeeds { state.role(result.reader.owner, tx.user_id) == result.role }

  role = error.found(state.role(dashboard_id, tx.user_id))
  Member { reader: private_rows.read_as(dashboard_id), user: tx.user_id, role }
}

// What takes more than being a member.
pub type Right = rearrange | pin | manage

table has_right(role: Role, right: Right) -> Bool {
  :owner  | _          => true
  :editor | :rearrange => true
  _       | _          => false
}

pub fn Member.permit(self, right: Right) {
  if not has_right(@role, right) { fail error.forbidden(code: "not_allowed") }
}

// Any member may leave.
pub fn Member.permit_removal_of(self, user: Str) {
  if user != @user { @permit(:manage) }
}

// Returns the user id and the role of each member.
pub fn Member.seats(self, state: State) -> List<(Text, Role)> {
  state.seats.all().under(@reader.owner).to_list().map((((_, user), role)) => (user, role))
}

pub fn Member.dashboard(self, state: State) -> Dashboard {
  stored = state.dashboards.get(@reader.owner) else panic("a seat has no dashboard")
  stored.read(@reader) else panic("a dashboard is stored under another's id")
}

pub fn Member.board(self, state: State) -> Board {
  stored = state.boards.get(@reader.owner) else panic("a seat has no board")
  stored.read(@reader) else panic("a board is stored under another's id")
}

// Returns the history from that revision on, oldest first.
pub fn Member.history(self, state: State, from: Size = 0) -> List<Entry> {
  rows = state.entries.all().under(@reader.owner).from((@reader.owner, from)).values()
  rows.map(row => copy (row.read(@reader) else panic("an entry is stored under another's id")))
}

// Returns the board that an edit or an undo in the history was made from.
pub fn Member.board_before(self, state: State, revision: Size) -> Board {
  stored =
    state.earlier_boards.get((@reader.owner, revision)) else panic("an edit has no earlier board")
  stored.read(@reader) else panic("a board is stored under another's id")
}
