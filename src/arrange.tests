import ./helpers { rect }

// A tile that's two rows high, and as wide as the grid.
fn bar(y: Size, stance: Stance = :loose) -> Piece { Piece { rect: rect(0, y, 12, 2), stance } }

fn rows(pieces: [Piece]) -> List<Int> { arrange(pieces).map(placed => Int(placed.y)) }

test "a move pushes a stack down in order, and leaves other columns alone" {
  expect rows([bar(0), bar(2), bar(0, :moved)]) == [2, 4, 0]

  left = Piece { rect: rect(0, 0, 6, 2), stance: :loose }
  right = Piece { rect: rect(6, 0, 6, 2), stance: :loose }
  expect rows([left, right, Piece { rect: rect(2, 0, 2, 3), stance: :moved }]) == [3, 0, 0]
}

test "a tile that's pushed takes along what was under it" {
  under = Piece { rect: rect(6, 2, 6, 1), stance: :loose }
  tall = Piece { rect: rect(0, 0, 2, 5), stance: :moved }
  expect rows([bar(0), under, tall]) == [5, 7, 0]
}

test "a tile that's moved down a stack trades places with the next" {
  expect rows([bar(2, :moved), bar(2), bar(4)]) == [2, 0, 4]
}

test "a tile that grows pushes its neighbor down" {
  grown = Piece { rect: rect(0, 0, 8, 2), stance: :resized }
  expect rows([Piece { rect: rect(6, 0, 6, 2), stance: :loose }, grown]) == [2, 0]
}

test "a pushed tile goes around one that's pinned or held" {
  expect rows([bar(0), bar(2, each(:pinned, :held)), bar(0, :moved)]) == [4, 2, 0]
}

test "a move onto a pin lands under it, and under a held tile there too" {
  expect rows([bar(0, :pinned), bar(2), bar(0, :moved)]) == [0, 4, 2]
  expect rows([bar(0, :pinned), bar(2, :held), bar(0, :moved)]) == [0, 2, 4]
}

test "a move onto a held tile wins, and the held tile gets the next place" {
  expect rows([bar(0), bar(2, :held), bar(4), bar(2, :moved)]) == [0, 4, 6, 2]

  tall = Piece { rect: rect(0, 0, 12, 3), stance: :moved }
  expect rows([bar(0), bar(2, :held), tall]) == [5, 3, 0]
}

test "a move to a tile's own place doesn't let the one under it jump into a gap above" {
  expect rows([
    Piece { rect: rect(1, 0, 1, 1), stance: :loose },
    Piece { rect: rect(0, 1, 2, 1), stance: :moved },
    Piece { rect: rect(0, 2, 1, 1), stance: :loose },
  ]) == [0, 1, 2]
}

test "arranging a layout again changes nothing" (pieces: List<Piece>) {
  // Pins are left out of the first round, since generated ones may overlap each other.
  rects = arrange(pieces.map(piece => Piece {
    rect: piece.rect.at_row(piece.rect.y % 20),
    stance: :moved,
  }))

  expect arrange(List.filled_by(rects.size, i => Piece { ..pieces[i], rect: rects[i] })) == rects
}
