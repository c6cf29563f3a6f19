// A dashboard with all of its revisions, for testing undo with no server.
import ./board { Board, Screen }
import ./history { Effect, Entry, Standing }
import ./merge { Edit, Outcome, Step }
import ./undo { Undo }

// Entry `i` made revision `i + 1` from `earlier[i]`.
pub data Timeline { board: Board = Board(), earlier: List<Board> = [], entries: List<Entry> = [] }

fn Timeline.record(
  edit self,
  screen: Screen?,
  undoes: Size?,
  change: fn(edit Board) -> Outcome,
) -> Outcome {
  @earlier.push(@board)
  outcome = change(edit @board)
  expect @board.revision == @earlier.size
  @entries.push(Entry {
    revision: @board.revision,
    by: "",
    at: Moment.epoch(),
    screen,
    undoes,
    effects: outcome.effects,
  })

  outcome
}

// Without a `base`, the edit is from the latest revision.
pub fn Timeline.send(edit self, steps: List<Step>, screen: Screen = :wide, base: Size? = none) {
  given = Edit { base: base else @board.revision, screen, steps }
  _ = @record(screen, none, board => merge.merge(edit board, given))
}

pub fn Timeline.toggle_pin(edit self, id: Str) {
  index = @board.find(id) else panic("there's no such tile")
  is_pinned = not @board.tiles[index].is_pinned
  effect = Effect {
    tile: @board.tiles[index].identity(),
    kind: if is_pinned { :pinned } else { :unpinned },
  }

  _ = @record(none, none, board => {
    merge.set_pinned(edit board, index, is_pinned)
    Outcome { effects: [effect], skipped: [] }
  })
}

// Returns what was skipped.
pub fn Timeline.undo(edit self, revision: Size) -> Text {
  entry = @entries[revision - 1]
  given = Undo {
    screen: entry.screen else panic("a pin can't be undone"),
    effects: Set.of(entry.effects),
    earlier: @earlier[revision - 1],
    later: Standing(revision, @entries[revision..]),
  }

  outcome = @record(given.screen, revision, board => undo.undo(edit board, given))
  outcome.skipped.map(skip => "{skip.tile} {skip.reason.name}").join(", ")
}
