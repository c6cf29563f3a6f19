import bytes
import ./board { Board, Screen, Tile }
import ./helpers { added, moved, order_on, picture, rect, resized }
import ./merge { Step }
import ./timeline { Timeline, four_tiles }

// "ad" says that a is set above d on medium.
fn pairs_of(board: Board) -> Text {
  order_on(board, :medium).map(((upper, lower)) => upper + lower).join(" ")
}

// Medium is aaabbb/aaaccc/ddd..., and d was moved between a and c before a grew.
fn side_by_side() -> Timeline {
  var line = four_tiles(3)
  line.send([moved("d", 0, 1)], :medium)
  line.send([resized("a", 3, 2)])
  line
}

test "a pair is kept until its screen is rearranged, or a tile of it goes or takes a new place" {
  for (screen, step, pairs) in [
    (Screen.medium, moved("gone", 0, 0), "ad dc"),
    (Screen.medium, Step.reset("b"), "ad dc"),
    (Screen.narrow, moved("c", 0, 0), "ad dc"),
    (Screen.wide, moved("d", 0, 0), "ad dc"),
    (Screen.wide, moved("c", 6, 0), "ad dc"),  // It's already there.
    (Screen.wide, moved("c", 3, 0), "ad"),
    (Screen.wide, Step.remove("c"), "ad"),
    (Screen.medium, Step.reset("c"), "ad"),
    (Screen.medium, Step.reset("d"), ""),
    (Screen.medium, resized("b", 2, 1), "ad"),
    (Screen.medium, moved("c", 3, 0), "ad cb"),
  ] {
    var line = side_by_side()
    line.send([step], screen)
    expect pairs_of(line.board) == pairs
  }
}

test "an edit sets the order that it leaves, after its last reset" {
  var line = side_by_side()
  line.send([moved("c", 3, 0), :reset("d")], :medium)
  expect picture(line.board, :medium) == "aaaccc/aaabbb/ddd..." and pairs_of(line.board) == "cb"
}

test "a pin releases a pair only once the other tile has passed it" {
  var line = side_by_side()
  line.toggle_pin("d")
  line.send([added("e", 3)])
  expect pairs_of(line.board) == "ad dc"
  line.send([resized("a", 3, 1)])
  line.toggle_pin("d")
  expect picture(line.board, :medium) == "aaabbb/ccceee/ddd..." and pairs_of(line.board) == "ad"
}

test "an order outlasts a pin of either tile, if neither passes the other" {
  var line = side_by_side()
  id = each("c", "d")
  for _ in 0..2 { line.toggle_pin(id) }
  line.send([resized("a", 3, 1)])
  expect picture(line.board, :medium) == "aaabbb/dddccc"
}

test "a tile that's too wide to stand beside a hand-moved one returns to its side of it" {
  var line = side_by_side()
  line.send([resized("c", 4, 1)])
  expect picture(line.board, :medium) == "aaabbb/aaa.../ddd.../cccc.."
}

test "a tile that has risen to the top row leaves it only when the order needs it to" {
  var line = four_tiles(3)
  line.send([moved("a", 0, 1)], :medium)
  line.send([resized("d", 3, 2)])
  line.send([:remove("b")])
  line.send([resized("c", 2, 1)])
  line.send([resized("c", 3, 1)])
  expect picture(line.board, :medium) == "aaaccc/ddd.../ddd..."
  line.send([resized("c", 4, 1)])
  expect picture(line.board, :medium) == "cccc../aaaddd/...ddd"
}

test "a wider tile goes under the top-row tile that it's set under, and lets the other stay" {
  (left, right) = (rect(2, 0, 1, 2), rect(4, 0, 1, 2))
  items: List<Item> = [
    Item { rect: rect(0, 0, 3, 2), was: rect(0, 0, 2, 3), is_hand_moved: false, is_fixed: false },
    Item { rect: left, was: left, is_hand_moved: true, is_fixed: true },
    Item { rect: right, was: right, is_hand_moved: true, is_fixed: true },
  ]

  imposed =
    imposed_on(items, [Pair { upper: 0, lower: 1 }, Pair { upper: 2, lower: 0 }], 6, [0, 3, 0])
  expect imposed[0].rect.x == 3 and imposed[1].is_fixed and imposed[2].is_fixed
}

test "the order that's set outranks the rule for a single edit, if no column suits both" {
  var line = Timeline {}
  line.send([added("a", 6, 2), added("b", 4), added("d", 2), added("c", 5)])
  line.send([moved("c", 1, 2), moved("b", 0, 2)], :medium)
  expect picture(line.board, :medium) == "aaaaaa/aaaaaa/bbbb../.ccccc/....dd"

  // Now d is above b, though it's set under c, which is set under b.
  line.send([resized("a", 6, 1), resized("d", 1, 1)])
  expect picture(line.board, :medium) == "aaaaaa/d...../bbbb../.ccccc"

  (w, last_row) = each((2, "....dd"), (3, "ddd..."))
  line.send([resized("d", w, 1)])
  expect picture(line.board, :medium) == "aaaaaa/bbbb../.ccccc/{last_row}"
}

test "a tile that has gone under a pin doesn't go back over it for the sake of an order" {
  var line = Timeline {}
  line.send(["a", "b", "c", "d"].map(id => added(id, 3)) + [added("e", 6), moved("e", 6, 1)])
  line.send([moved("d", 0, 1)], :medium)
  line.toggle_pin("e")
  line.send([resized("a", 3, 3)])
  expect picture(line.board, :medium) == "aaabbb/aaaccc/aaa.../eeeeee/ddd..."
  line.send([resized("a", 3, 1)])
  expect picture(line.board, :medium) == "aaabbb/...ccc/....../eeeeee/ddd..."
}

// A board as it was saved before orders were.
data EarlierBoard { revision: Size, tiles: List<Tile> }

test "a board that was saved without an order has the one that it stands in" {
  var line = side_by_side(), row = List<u8>()
  line.send([resized("c", 4, 1)])
  saved = EarlierBoard { revision: line.board.revision, tiles: line.board.tiles }
  bytes.write_row(saved, edit row)
  line.board = bytes.read_row<Board>(row) else panic("it can't be read")
  expect line.board.tiles == saved.tiles and pairs_of(line.board) == "ad dc"
  line.send([resized("c", 3, 1)])
  line.send([resized("a", 3, 1)])
  expect picture(line.board, :medium) == "aaabbb/dddccc"
}

test "an earlier pair isn't set again if it would lead in a circle" {
  pairs = [(0, 1), (1, 2), (2, 0), (2, 3)].map(((upper, lower)) => Pair {
    upper: u8(upper),
    lower: u8(lower),
  })

  expect clear_of_circles(pairs[..1], pairs[1..], 4) == [pairs[3]]
  expect as_many_as_fit(pairs[..1], pairs[1..], 4) == [pairs[1], pairs[3]]
}
