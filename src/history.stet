// What each revision did to a dashboard, and which of those changes still stand.
import json { Json }
import ./board { Identity, Screen, TileId }

pub type Kind = added | removed | moved | resized | reset | pinned | unpinned | retitled

// A deliberate change that took effect.
pub data Effect { tile: Identity, kind: Kind }

// Returns the change as its undoing lists it.
pub fn Effect.undone(self) -> Effect {
  match @kind {
    :added => Effect { ..self, kind: :removed }
    :removed => Effect { ..self, kind: :added }
    else => self
  }
}

pub const max_entries = 50

pub data Entry {
  revision: Size,
  by: Text,  // A user's id.
  at: Moment,
  screen: Screen?,  // A pin or an unpin has none.
  undoes: Size? = none,
  effects: List<Effect>,
}

// The changes that stand after some revision, each with the screen that it was made on.
pub data Standing { changes: Set<(Effect, Screen?)> }

// A change and its undoing cancel out, if both came after `revision`. It goes from the newest back,
// since an undoing that was itself undone cancels nothing.
pub fn Standing.new(revision: Size, later: [Entry]) -> Standing {
  var changes = Set<(Effect, Screen?)>(), canceled = Set<(Size, Effect)>()
  for entry in reverse later {
    for effect in entry.effects {
      if canceled.has((entry.revision, effect)) { continue }
      if entry.undoes is some(undone) and undone > revision {
        canceled.add((undone, effect.undone()))
      } else {
        changes.add((effect, entry.screen))
      }
    }
  }

  Standing { changes }
}

pub fn Standing.has(self, tile: Identity, kind: Kind, screen: Screen) -> Bool {
  @changes.has((Effect { tile, kind }, screen))
}

// An effect, as a client is shown it.
pub data Listed is Json { tile: TileId, change: Kind }

pub fn listed(effects: [Effect]) -> List<Listed> {
  var changes = effects.map(effect => Listed { tile: effect.tile.id, change: effect.kind })
  changes.sort_by(each => (each.tile[..], each.change.name))
  changes.dedup()
  changes
}
