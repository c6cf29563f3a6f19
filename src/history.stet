// What each revision did to a dashboard.
import json { Json }
import ./board { Identity, Screen, TileId }

pub type Kind = added | removed | moved | resized | reset | pinned | unpinned

// A deliberate change that took effect.
pub data Effect { tile: Identity, kind: Kind }

pub const max_entries = 50

pub data Entry {
  revision: Size,
  by: Text,  // A user's id.
  at: Moment,
  screen: Screen?,  // A pin or an unpin has none.
  undoes: Size? = none,
  effects: List<Effect>,
}

// An effect, as a client is shown it.
pub data Listed is Json { tile: TileId, change: Kind }

pub fn listed(effects: [Effect]) -> List<Listed> {
  var changes = effects.map(effect => Listed { tile: effect.tile.id, change: effect.kind })
  changes.sort_by(each => (each.tile[..], each.change.name))
  changes.dedup()
  changes
}
