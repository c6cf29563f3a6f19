import ./helpers { rect }

fn staying(place: Rect, rank: Rank = :other) -> Layer { Layer { rect: place, was: place, rank } }

// Returns the row of each layer, and last that of one more, which is 2 by 1 and asks for `row`.
fn rows_with(layers: List<Layer>, row: Size, wanted: [(u8, u8)] = []) -> List<Size> {
  returning = Layer { rect: rect(0, row, 2, 1), was: none, rank: :put_back }
  pairs = wanted.map(((upper, lower)) => Pair { upper, lower })
  restack(layers + [returning], pairs).map(place => place.y)
}

test "a tile goes by its row, and under a hand-moved one that has that row" {
  expect rows_with([staying(rect(0, 0, 2, 3)), staying(rect(0, 3, 2, 1))], each(1, 3)) == [0, 4, 3]
  expect rows_with([staying(rect(0, 0, 2, 3), :hand_moved)], 0) == [0, 3]
}

test "it goes between the tiles that it's paired with, even if those stand side by side" {
  beside: List<Layer> = [staying(rect(0, 0, 1, 1)), staying(rect(1, 0, 1, 1))]
  expect rows_with(beside, each(0, 9), [(1, 2), (2, 0)]) == [2, 0, 1]
}

test "the others keep their order, whatever the pairs say" {
  stack: List<Layer> = [staying(rect(0, 0, 2, 1)), staying(rect(0, 1, 2, 1))]
  expect rows_with(stack, 1, [(1, 2), (2, 0)]) == [0, 1, 2]
}

test "a tile that's pushed past a pin stays above those under it" {
  stack = List.filled_by(3, y => staying(rect(0, y, 2, 1), if y == 1 { :pinned } else { :other }))
  expect rows_with(stack, 0) == [2, 1, 3, 0]
}
