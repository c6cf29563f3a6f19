// Rectangles on a grid, and how they rise into gaps. Rows count down from 0, without end.

pub const max_columns = 12

pub type Column = Int where 0 <= it < max_columns
pub type Width = Int where 1 <= it <= max_columns
pub type Height = Int where 1 <= it <= 100

pub data Rect { x: Column, y: Size, w: Width, h: Height }

pub fn Rect.bottom(self) -> Int { @y + @h }

pub fn Rect.at_row(self, y: Size) -> Rect { Rect { ..self, y } }

pub fn Rect.shares_columns(self, other: Rect) -> Bool {
  @x < other.x + other.w and other.x < @x + @w
}

pub fn Rect.overlaps(self, other: Rect) -> Bool {
  @shares_columns(other) and @y < other.bottom() and other.y < @bottom()
}

pub fn Rect.is_over(self, other: Rect) -> Bool { @shares_columns(other) and @bottom() <= other.y }

pub fn Rect.count_in_columns(self, others: [Rect]) -> Int {
  others.count(other => @shares_columns(other))
}

// The claims use these words, and not the methods above, so that a slip can't be in both.

// One of the two is wholly left of the other, or wholly above it.
pub spec fn apart(a: Rect, b: Rect) -> Bool {
  a.x + a.w <= b.x or b.x + b.w <= a.x or a.y + a.h <= b.y or b.y + b.h <= a.y
}

pub spec fn all_apart(rects: [Rect]) -> Bool {
  every i in 0..rects.size {
    every j in 0..rects.size { i == j or apart(rects[i], rects[j]) }
  }
}

// The two differ at most in their row.
pub spec fn same_but_row(a: Rect, b: Rect) -> Bool { a.x == b.x and a.w == b.w and a.h == b.h }

// The two share a column, and `a` is higher in it.
pub spec fn is_above(a: Rect, b: Rect) -> Bool {
  a.x < b.x + b.w and b.x < a.x + a.w and a.y + a.h <= b.y
}

// The two share no column.
pub spec fn are_beside(a: Rect, b: Rect) -> Bool { a.x + a.w <= b.x or b.x + b.w <= a.x }

// It's in the top row, or directly under another rectangle, so it has no gap to rise into.
pub spec fn is_at_top_of_gap(rects: [Rect], rect: Rect) -> Bool {
  rect.y == 0 or any above in rects {
    above.y + above.h == rect.y and above.x < rect.x + rect.w and rect.x < above.x + above.w
  }
}

// Returns the indexes of `rects`, from top to bottom and then from left to right.
pub fn reading_order(rects: [Rect]) -> List<Size> {
  claim every i in result { i < rects.size }
  claim every i in 0..rects.size { result.has(i) }

  var order = List<Size>()
  for i in 0..rects.size { order.push(i) }
  order.sort_by_int(i => rects[i].y * max_columns + rects[i].x)
  order
}

// Returns the highest row that `rect` can slide up to.
pub fn ceiling(rects: [Rect], rect: Rect) -> Size {
  claim result <= rect.y
  claim every other in rects {
    if apart(rect, other) { apart(Rect { ..rect, y: result }, other) }
  }

  claim every other in rects {
    if is_above(other, rect) { is_above(other, Rect { ..rect, y: result }) }
  }

  claim is_at_top_of_gap(rects, Rect { ..rect, y: result })

  var row: Size = 0
  for other in rects {
    if other.shares_columns(rect) and row < other.bottom() <= rect.y { row = other.bottom() }
  }

  row
}

// Each rectangle is in its column and has its size, and has either stayed or risen.
pub spec fn has_only_risen(before: [Rect], after: [Rect], is_pinned: [Bool]) -> Bool {
  after.size == before.size and is_pinned.size == before.size and every i in 0..before.size {
    same_but_row(after[i], before[i])
      and if is_pinned[i] { after[i].y == before[i].y } else { after[i].y <= before[i].y }
  }
}

// No rectangle has passed another.
pub spec fn keeps_order(before: [Rect], after: [Rect]) -> Bool {
  after.size == before.size and every i in 0..before.size {
    every j in 0..before.size {
      if is_above(before[i], before[j]) { is_above(after[i], after[j]) }
    }
  }
}

// Slides each rectangle that isn't pinned straight up, until it meets another or the top row.
pub fn settle(edit rects: List<Rect>, is_pinned: [Bool]) {
  require is_pinned.size == rects.size
  claim has_only_risen(old rects, rects, is_pinned)
  claim if all_apart(old rects) { all_apart(rects) }
  claim keeps_order(old rects, rects)
  claim every i, rect in rects { is_pinned[i] or is_at_top_of_gap(rects, rect) }

  // Going from the top, one pass moves everything, and the second finds nothing left to move.
  order = reading_order(rects)
  loop {
    var has_risen = false
    for at, i in order {
      invariant has_risen
        or every j in order[..at] { is_pinned[j] or is_at_top_of_gap(rects, rects[j]) }

      if is_pinned[i] { continue }
      row = ceiling(rects, rects[i])
      if row < rects[i].y {
        rects[i].y = row
        has_risen = true
      }
    }

    if not has_risen { return }
  }
}

// Returns the highest place that a new rectangle can slide up to from below, the leftmost of
// equals.
pub fn place_at_bottom(rects: [Rect], columns: Width, w: Width, h: Height) -> Rect {
  require w <= columns
  claim result.w == w and result.h == h and result.x + w <= columns
  claim every other in rects { apart(result, other) }

  var best = under_all(rects, Rect { x: 0, y: 0, w, h })
  for x in 1..columns - w + 1 {
    candidate = under_all(rects, Rect { x, y: 0, w, h })
    if candidate.y < best.y { best = candidate }
  }

  best
}

// Moves `rect` under everything else in its columns.
pub fn under_all(rects: [Rect], rect: Rect) -> Rect {
  claim same_but_row(result, rect)
  claim every other in rects { apart(result, other) and not is_above(result, other) }

  var row: Size = 0
  for other in rects {
    if other.shares_columns(rect) { row = max(row, other.bottom()) }
  }

  rect.at_row(row)
}
