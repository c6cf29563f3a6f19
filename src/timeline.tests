// A dashboard with all of its revisions, for testing edits, pins and undos with no server.
import ./board { Board, Screen }
import ./helpers { added }
import ./history { Effect, Entry, Standing }
import ./merge { Edit, Outcome, Skipped, Step }
import ./undo { Undo }

// Entry `i` made revision `i + 1` from `earlier[i]`.
pub data Timeline {
  board: Board = Board(),
  earlier: List<Board> = [],
  entries: List<Entry> = [],
  skips: List<Skipped> = [],  // What the latest revision skipped.
}

// At revision 1, with the usual size: aaaaaabbbbbb/ccccccdddddd
pub fn four_tiles(w: Int = 6, h: Int = 1) -> Timeline {
  var line = Timeline {}
  line.send(["a", "b", "c", "d"].map(id => added(id, w, h)))
  line
}

fn Timeline.record(edit self, screen: Screen?, undoes: Size?, change: fn(edit Board) -> Outcome) {
  @earlier.push(@board)
  outcome = change(edit @board)
  expect @board.revision == @earlier.size
  @entries.push(Entry {
    revision: @board.revision,
    by: "",
    at: Moment.epoch(),
    screen,
    undoes,
    effects: outcome.effects,
  })

  @skips = outcome.skipped
}

// Without a `base`, the edit is from the latest revision.
pub fn Timeline.send(edit self, steps: List<Step>, screen: Screen = :wide, base: Size? = none) {
  given = Edit { base: base else @board.revision, screen, steps }
  @record(screen, none, board => merge.merge(edit board, given))
}

pub fn Timeline.toggle_pin(edit self, id: Str) {
  index = @board.find(id) else panic("there's no such tile")
  @set_pinned(index, not @board.tiles[index].is_pinned)
}

pub fn Timeline.set_pinned(edit self, index: Size, is_pinned: Bool) {
  // Asking for what's already so makes no revision.
  if @board.tiles[index].is_pinned == is_pinned {
    return merge.set_pinned(edit @board, index, is_pinned)
  }

  effect = Effect {
    tile: @board.tiles[index].identity(),
    kind: if is_pinned { :pinned } else { :unpinned },
  }

  @record(none, none, board => {
    merge.set_pinned(edit board, index, is_pinned)
    Outcome { effects: [effect], skipped: [] }
  })
}

// Returns what was skipped.
pub fn Timeline.undo(edit self, revision: Size) -> Text {
  entry = @entries[revision - 1]
  given = Undo {
    screen: entry.screen else panic("a pin can't be undone"),
    effects: Set.of(entry.effects),
    earlier: @earlier[revision - 1],
    later: Standing(revision, @entries[revision..]),
  }

  @record(given.screen, revision, board => undo.undo(edit board, given))
  @skipped()
}

// Lists what the latest revision skipped, as in "a missing, b pinned".
pub fn Timeline.skipped(self) -> Text {
  @skips.map(skip => "{skip.tile} {skip.reason.name}").join(", ")
}
