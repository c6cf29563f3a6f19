import ./board { Board, Change, Extent, Position, Screen }
import ./helpers { added, moved, resized }
import ./merge { Edit, NewTile, Step }

// Lists an edit's changes to a board whose editor hasn't seen that b was moved and p was pinned.
fn changes_of(steps: List<Step>, screen: Screen = :wide, is_whole_layout: Bool = false) -> Text {
  var board = Board()
  for base, earlier in [["a", "b", "p"].map(id => added(id, 2)), [moved("b", 0, 0)]] {
    _ = merge.merge(edit board, Edit { base, screen, steps: earlier })
  }

  merge.set_pinned(edit board, 2, true)
  outcome = merge.merge(edit board, Edit { base: 1, screen, steps, is_whole_layout })
  listed(outcome.effects).map(each => "{each.tile} {each.change.name}").join(", ")
}

test "changes are sorted, and have no repeats" {
  steps: List<Step> = [resized("b", 1, 1), moved("a", 0, 0), :reset("b"), moved("a", 0, 5)]
  expect changes_of(steps, :narrow) == "a moved, b reset, b resized"
  expect changes_of([moved("a", 4, 0), :remove("a"), added("a", 1), moved("a", 0, 0)])
    == "a added, a moved, a removed"
}

test "pushed tiles and skipped steps aren't listed" {
  expect changes_of([moved("a", 0, 0), moved("z", 0, 0)]) == "a moved"
  expect changes_of([added("a", 1), :remove("p"), :reset("z"), resized("p", 1, 1)], :narrow) == ""
}

test "a guess is a move, unless it gives way" {
  guess = Change { position: Position { x: 0, y: 3 }, is_guess: true }
  expect changes_of([:place([("a", guess), ("b", guess)])]) == "a moved"
  expect changes_of([:place([("b", Change { ..guess, extent: Extent { w: 1, h: 1 } })])])
    == "b resized"
}

test "an add at a position is just an add" {
  new = NewTile {
    id: "n",
    title: "",
    extent: Extent { w: 1, h: 1 },
    position: Position { x: 0, y: 0 },
  }

  expect changes_of([:add(new)]) == "n added"
  expect changes_of([added("n", 1), moved("n", 0, 0)], is_whole_layout: true) == "n added"
}

// Lists what stands after revision 1. Each later one, from 2 on, has what it undoes and a change.
fn standing_after(later: [(Size?, Kind)]) -> Text {
  entries = List.filled_by(later.size, i => {
    effect = Effect { tile: Identity { id: "a", first_added_in: 1 }, kind: later[i].1 }
    Entry {
      revision: i + 2,
      by: "",
      at: Moment.epoch(),
      screen: :wide,
      undoes: later[i].0,
      effects: [effect],
    }
  })

  Standing(1, entries).changes.map(((effect, _)) => Text(effect.kind.name)).sorted().join(" ")
}

test "a later change and its undoing cancel out, and all else stands" {
  expect standing_after([(none, :moved), (none, :removed), (3, :added)]) == "moved"
  expect standing_after([(1, :moved)]) == "moved"
  expect standing_after([(1, :moved), (2, :moved)]) == ""
  expect standing_after([(none, :pinned), (none, :unpinned)]) == "pinned unpinned"
}

test "a change stands again once its undoing is undone, until it's undone a second time" {
  expect standing_after([(none, :removed), (2, :added), (3, :removed)]) == "removed"
  expect standing_after([(none, :removed), (2, :added), (3, :removed), (2, :added)]) == ""
}
