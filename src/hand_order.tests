import ./board { Board, Screen }
import ./helpers { added, moved, order_on, picture, resized }
import ./merge { Edit, Step }

fn send(edit board: Board, steps: List<Step>, screen: Screen = :wide) {
  _ = merge.merge(edit board, Edit { base: board.revision, screen, steps })
}

// "ad" says that a is set above d on medium.
fn pairs_of(board: Board) -> Text {
  order_on(board, :medium).map(((upper, lower)) => upper + lower).join(" ")
}

// Medium is aaabbb/aaaccc/ddd..., and d was moved between a and c before a grew.
fn side_by_side() -> Board {
  var board = Board()
  send(edit board, ["a", "b", "c", "d"].map(id => added(id, 3)))
  send(edit board, [moved("d", 0, 1)], :medium)
  send(edit board, [resized("a", 3, 2)])
  board
}

test "a pair is kept until its screen is rearranged, or a tile of it goes or takes a new place" {
  for (screen, step, pairs) in [
    (Screen.medium, moved("gone", 0, 0), "ad dc"),
    (Screen.medium, Step.reset("b"), "ad dc"),
    (Screen.narrow, moved("c", 0, 0), "ad dc"),
    (Screen.wide, moved("d", 0, 0), "ad dc"),
    (Screen.wide, moved("c", 6, 0), "ad dc"),  // It's already there.
    (Screen.wide, moved("c", 3, 0), "ad"),
    (Screen.wide, Step.remove("c"), "ad"),
    (Screen.medium, Step.reset("c"), "ad"),
    (Screen.medium, Step.reset("d"), ""),
    (Screen.medium, resized("b", 2, 1), "ad"),
    (Screen.medium, moved("c", 3, 0), "ad cb"),
  ] {
    var board = side_by_side()
    send(edit board, [step], screen)
    expect pairs_of(board) == pairs
  }
}

test "an edit sets the order that it leaves, after its last reset" {
  var board = side_by_side()
  send(edit board, [moved("c", 3, 0), :reset("d")], :medium)
  expect picture(board, :medium) == "aaaccc/aaabbb/ddd..." and pairs_of(board) == "cb"
}

test "a pin releases a pair only once the other tile has passed it" {
  var board = side_by_side()
  merge.set_pinned(edit board, 3, true)
  send(edit board, [added("e", 3)])
  expect pairs_of(board) == "ad dc"
  send(edit board, [resized("a", 3, 1)])
  merge.set_pinned(edit board, 3, false)
  expect picture(board, :medium) == "aaabbb/ccceee/ddd..." and pairs_of(board) == "ad"
}
