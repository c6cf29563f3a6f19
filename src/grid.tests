import ./helpers { rect }

fn settled_rows(take rects: List<Rect>, pinned: [Int] = []) -> List<Int> {
  settle(edit rects, List.filled_by(rects.size, i => pinned.has(i)))
  rects.map(each_rect => Int(each_rect.y))
}

test "rectangles that only touch don't overlap" {
  square = rect(2, 2, 2, 2)
  expect not square.overlaps(
    each(rect(0, 2, 2, 2), rect(4, 2, 2, 2), rect(2, 0, 2, 2), rect(2, 4, 2, 2))
  )
  expect square.overlaps(each(square, rect(3, 3, 2, 2), rect(0, 0, 12, 9)))
}

expect reading_order([rect(0, 2, 1, 1), rect(6, 0, 1, 1), rect(0, 0, 1, 1)]) == [2, 1, 0]

test "tiles rise until they meet another" {
  expect settled_rows([]) == []
  expect settled_rows([rect(0, 9, 12, 1), rect(0, 3, 6, 2), rect(6, 4, 6, 3)]) == [3, 0, 0]
}

test "a pinned tile stays over a gap, and nothing rises through it" {
  expect settled_rows([rect(0, 5, 6, 1), rect(0, 9, 6, 1), rect(6, 9, 6, 1)], pinned: [0])
    == [5, 6, 0]
}
