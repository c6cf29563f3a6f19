// The lemmas that the board's proofs use. None of this runs.
part of board

proof fn same_are_pinned(before: [Tile], after: [Tile]) {
  require after.size == before.size
    and every i, was in before { after[i] == was or not (was.is_pinned or after[i].is_pinned) }
  claim pinned(after) == pinned(before)

  if before.size > 0 {
    same_are_pinned(before[..before.size - 1], after[..after.size - 1])
  }
}

proof fn renumbered(before: Board, after: Board, screen: Screen, index: Size) {
  require index < before.tiles.size and after.tiles.size == before.tiles.size - 1
  require every i, tile in after.tiles {
    tile.id == before.tiles[if i < index { i } else { i + 1 }].id
  }

  require screen is :wide or after.order(screen).is_without(before.order(screen), index)
  claim keeps_set_order(before, after, screen)

  if screen is :wide { return }
}

proof fn same_pairs(before: Board, after: Board, screen: Screen) {
  require after.tiles.size == before.tiles.size
    and every i, was in before.tiles { after.tiles[i].id == was.id }
  require screen is :wide or after.order(screen) == before.order(screen)
  claim keeps_set_order(before, after, screen)
}

proof fn pairs_by_id(board: Board, screen: Screen) {
  require screen is not :wide
  claim every i, upper in board.tiles {
    every j, lower in board.tiles {
      board.is_set_as_it_stands(screen)
        or board.has_set_above(upper.id, lower.id, screen)
          == board.order(screen).pairs().has(Pair { upper: u8(i), lower: u8(j) })
    }
  }
}
