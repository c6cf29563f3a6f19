// The stored data, and the rules that every change to it has to pass.
import server/private_rows { Private }
import server/saved_state { Tx }
import server/store

pub type Name = Text where 1 <= it.char_count() <= 200

pub data Dashboard { name: Name, creator: Text }

data DashboardIndexes { creator: store.Index<Text> }

DashboardIndexes is store.Indexes<Text, Private<Dashboard>> {
  fn add_keys(edit self, _id: Text, stored: Private<Dashboard>) {
    @creator.add(stored.read_for_index(@creator).creator)
  }
}

// The owner of a Private row is the id of the dashboard that it belongs to.
pub type State {
  pub dashboards: store.Table<Text, Private<Dashboard>, store.InMemory, DashboardIndexes> =
    store.Table(),
}

pub State is store.Tables

pub const database = saved_state.Database<State>.new()

const max_dashboards = 1_000

fn State.count_created_by(self, user: Str) -> Int { @dashboards.count_by(it => it.creator, user) }

pub State is saved_state.Stored {
  keeps_members = true

  fn rules(before: State, after: State, edit tx: Tx) {
    State { dashboards: _ } = after  // A new table won't compile until it's listed here.

    created = after.count_created_by(tx.user_id)
    tx.guard_rule(
      "a user has created at most 1,000 dashboards",
      created <= max_dashboards or created <= before.count_created_by(tx.user_id),
      message: "You have too many dashboards.",
    )
  }
}
