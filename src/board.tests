import ./helpers { picture }

// Tiles a, b, c and so on, with these widths and one row each.
fn board_of(widths: [Width]) -> Board {
  var board = Board()
  for i, w in widths { board.add("{Char(u8(97 + i))}", "", w, 1) }
  board
}

test "a new tile takes the highest place at the bottom, and is narrowed to fit a screen" {
  board = board_of([8, 4, 1, 12])
  expect picture(board) == "aaaaaaaabbbb/c.........../dddddddddddd"
  expect picture(board, :medium) == "aaaaaa/bbbbc./dddddd"
  expect picture(board, :narrow) == "aa/bb/c./dd"
}

test "removing a tile closes its gap on every screen" {
  var board = board_of([12, 6, 6])
  board.remove(0)
  expect picture(board) == "bbbbbbcccccc"
  expect picture(board, :medium) == "bbbbbb/cccccc"
  expect picture(board, :narrow) == "bb/cc"
}
