// The stored data, and the rules that every change to it has to pass.
import json { Json }
import server/private_rows { Private, Reader }
import server/saved_state { Tx }
import server/store
import ./board { Board, Tile }
import ./history { Entry, max_entries }

pub type Name = Text where 1 <= it.char_count() <= 200

pub data Dashboard { name: Name, creator: Text }

data DashboardIndexes { creator: store.Index<Text> }

DashboardIndexes is store.Indexes<Text, Private<Dashboard>> {
  fn add_keys(edit self, _id: Text, stored: Private<Dashboard>) {
    @creator.add(stored.read_for_index(@creator).creator)
  }
}

pub type Role = owner | editor | viewer
pub Role is Json

pub data SeatIndexes { user: store.Index<Text> }

SeatIndexes is store.Indexes<(Text, Text), Role> {
  fn add_keys(edit self, key: (Text, Text), _role: Role) { @user.add(key.1) }
}

// The owner of a Private row is the id of the dashboard that it belongs to.
pub type State {
  pub dashboards: store.Table<Text, Private<Dashboard>, store.InMemory, DashboardIndexes> =
    store.Table(),
  pub boards: store.Table<Text, Private<Board>> = store.Table(),
  // Each member's role, by dashboard and user.
  pub seats: store.Table<(Text, Text), Role, store.InMemory, SeatIndexes> = store.Table(),
  // The latest revisions, by dashboard and number.
  pub entries: store.Table<(Text, Int), Private<Entry>> = store.Table(),
  // The board that each of those was made from, if it can be undone.
  pub earlier_boards: store.Table<(Text, Int), Private<Board>> = store.Table(),
}

pub State is store.Tables

pub const database = saved_state.Database<State>.new()

pub fn State.role(self, dashboard_id: Str, user: Str) -> Role? { @seats.get((dashboard_id, user)) }

pub fn State.remove_dashboard(edit self, id: Str) {
  // A new table won't compile until it's listed here.
  State { dashboards: _, boards: _, seats: _, entries: _, earlier_boards: _ } = self
  @dashboards.remove(id)
  @boards.remove(id)
  _ = @seats.remove_range(:under(id))
  _ = @entries.remove_range(:under(id))
  _ = @earlier_boards.remove_range(:under(id))
}

// Adds a revision to a dashboard's history, in place of the oldest if that's full.
pub fn State.record(edit self, id: Str, take entry: Entry, take earlier: Board? = none) {
  claim identical(self, State { ..old self, entries: @entries, earlier_boards: @earlier_boards })

  revision = entry.revision
  @entries.insert((id, revision), Private(id, entry))
  @entries.remove((id, revision - max_entries))
  if take earlier is some(board) { @earlier_boards.insert((id, revision), Private(id, board)) }
  @earlier_boards.remove((id, revision - max_entries))
}

const max_dashboards = 1_000
const max_members = 1_000

fn State.count_created_by(self, user: Str) -> Int { @dashboards.count_by(it => it.creator, user) }

fn board_in(row: Private<Board>?, reader: Reader) -> read Board? {
  (try row).read(reader) else panic("a board is stored under another's id")
}

fn pinned_tiles(row: Private<Board>?, reader: Reader) -> List<Tile> {
  board = board_in(row, reader) else return []
  board.tiles.filter(tile => tile.is_pinned)
}

fn keeps_pinned_tiles(earlier: Board, later: Board) -> Bool {
  earlier.tiles.all(was => {
    not was.is_pinned
      or later.tiles.any(now => now.id == was.id and (now == was or not now.is_pinned))
  })
}

pub State is saved_state.Stored {
  keeps_members = true

  fn rules(before: State, after: State, edit tx: Tx) {
    // A new table won't compile until it's listed here.
    State { dashboards, boards, seats, entries, earlier_boards } = after

    by_owner = dashboards.all_changes(before.dashboards, (id, was, _) => {
      was is none or before.role(id, tx.user_id) == :owner
    })

    kept_by_owner = tx.keeps_rule("only an owner changes or deletes a dashboard", by_owner)
    proved require kept_by_owner

    by_editor = boards.all_changes(before.boards, (id, was, _) => {
      was is none or before.role(id, tx.user_id) is some(:owner | :editor)
    })

    kept_by_editor = tx.keeps_rule("only an editor or an owner changes a layout", by_editor)
    proved require kept_by_editor

    pins_by_owner = boards.all_changes(before.boards, (id, was, now) => {
      reader = private_rows.read_as(id)
      before.role(id, tx.user_id) == :owner
        or pinned_tiles(was, reader) == pinned_tiles(now, reader)
    })

    kept_pins_by_owner = tx.keeps_rule("only an owner changes what's pinned", pins_by_owner)
    proved require kept_pins_by_owner

    pins_stay = boards.all_changes(before.boards, (id, was, now) => {
      reader = private_rows.read_as(id)
      earlier = board_in(was, reader) else return true
      later = board_in(now, reader) else return true
      keeps_pinned_tiles(earlier, later)
    })

    kept_pins_stay = tx.keeps_rule("a pinned tile stays as it is, until it's unpinned", pins_stay)
    proved require kept_pins_stay

    // So no edit is lost to a board that was read before it, or that starts again from nothing.
    in_sequence = boards.all_changes(before.boards, (id, was, now) => {
      reader = private_rows.read_as(id)
      earlier = board_in(was, reader) else return true
      later = board_in(now, reader) else return not dashboards.has(id)
      later.revision - 1 == earlier.revision or later == earlier
    })

    kept_in_sequence = tx.keeps_rule("a board only changes to its next revision", in_sequence)
    proved require kept_in_sequence

    is_recorded = boards.all_changes(before.boards, (id, was, now) => {
      reader = private_rows.read_as(id)
      earlier = board_in(was, reader) else return true
      later = board_in(now, reader)
        else return entries.count_under(id) == 0 and earlier_boards.count_under(id) == 0
      if later.revision == earlier.revision { return true }
      row = entries.get((id, later.revision)) else return false
      row.read(reader)?.by == tx.user_id
    })

    tx.guard_rule("the history says who made each revision, and goes with its board", is_recorded)

    seated_by_owner = seats.all_changes(before.seats, ((id, user), _, role) => {
      is_leaving = user == tx.user_id and role is none
      is_leaving or not before.dashboards.has(id) or before.role(id, tx.user_id) == :owner
    })

    kept_seated_by_owner =
      tx.keeps_rule("only an owner changes who is a member, but anyone may leave", seated_by_owner)
    proved require kept_seated_by_owner

    keeps_owner = seats.all_changes(before.seats, ((id, _), _, _) => {
      not dashboards.has(id) or seats.all().under(id).values().has(:owner)
    })

    tx.guard_rule("a dashboard has an owner", keeps_owner, message: "A dashboard needs an owner.")

    tx.guard_rule(
      "a dashboard has at most 1,000 members",
      seats.all_changes(before.seats, ((id, _), _, _) => seats.count_under(id) <= max_members),
      message: "The dashboard has too many members.",
    )

    created = after.count_created_by(tx.user_id)
    tx.guard_rule(
      "a user has created at most 1,000 dashboards",
      created <= max_dashboards or created <= before.count_created_by(tx.user_id),
      message: "You have too many dashboards.",
    )
  }
}
