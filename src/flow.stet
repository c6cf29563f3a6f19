// Wraps tiles onto a narrower screen, as words are wrapped onto lines, while each hand-moved tile
// keeps its column and its place among the others.
import ./arrange { placed_are_apart }
import ./grid { Rect, Width, all_apart, apart, are_beside, is_above, same_but_row }

pub data Item {
  // Its size. A fixed or hand-moved tile asks for this place, and any other can fall back on its
  // column.
  rect: Rect,
  was: Rect?,  // Where it has been, or none if it may go on either side of a hand-moved tile.
  is_hand_moved: Bool,
  is_fixed: Bool,                // It stays where it is, and the others may pass it to find room.
  set_under: Set<Size> = Set(),  // The items that it mustn't end up above, wherever it has been.
}

// The row that it has been in. One that may go on either side of others counts as above them all.
pub fn Item.row(self) -> Int { @was?.y else -1 }

// Testing for an empty set first saves hashing, in the usual wrap that has no pairs to keep.
fn Item.is_set_under(self, upper: Size) -> Bool {
  not @set_under.is_empty() and @set_under.has(upper)
}

// Whether, if the two share a column, the one whose turn comes later has to go under the other.
fn Item.is_tied_to(self, other: Item) -> Bool {
  (@is_hand_moved or other.is_hand_moved)
    and (@was is not some(mine) or other.was is not some(theirs) or mine.shares_columns(theirs))
}

fn Item.goes_before(self, other: Item) -> Bool {
  @is_tied_to(other)
    and @was is some(mine)
    and other.was is some(theirs)
    and mine.bottom() <= theirs.y
}

// The order of the two is set, and the columns that they fall back on don't keep them apart.
fn is_bound(items: [Item], upper: Size, lower: Size) -> Bool {
  require upper < items.size and lower < items.size

  items[lower].is_set_under(upper) and items[upper].rect.shares_columns(items[lower].rect)
}

fn holds_up(items: [Item], upper: Size, lower: Size) -> Bool {
  require upper < items.size and lower < items.size

  items[upper].goes_before(items[lower]) or is_bound(items, upper, lower)
}

// The two shared a column, `upper` was higher in it, and one of them was moved by hand.
pub spec fn was_above(upper: Item, lower: Item) -> Bool {
  (upper.is_hand_moved or lower.is_hand_moved)
    and upper.was is some(a)
    and lower.was is some(b)
    and is_above(a, b)
}

// The order that's set agrees with where the items have been, wherever they can't keep apart.
pub spec fn has_no_conflict(items: [Item]) -> Bool {
  every i, upper in items {
    every lower in items {
      if lower.set_under.has(i) {
        not was_above(lower, upper)
          and (are_beside(upper.rect, lower.rect) or upper.row() < lower.row())
      }
    }
  }
}

// Item `i` is set above item `j`, which either isn't fixed or leaves it a column.
pub spec fn can_stay_above(items: [Item], i: Size, j: Size) -> Bool {
  i < items.size
    and j < items.size
    and items[j].set_under.has(i)
    and (not items[j].is_fixed or are_beside(items[i].rect, items[j].rect))
}

// Returns where each item ends up, once the gaps have closed. `order` is the wide layout's.
pub fn flow(items: [Item], order: [Size], columns: Width) -> List<Rect> {
  require every item in items { item.rect.x + item.rect.w <= columns }
  proved require lists_all(order, items.size)
  proved require placed_are_apart(items.map(item => item.rect), items.map(item => item.is_fixed))
  claim result.size == items.size and all_apart(result)
  claim every i, item in items { is_placed_as_asked(item, result[i], columns) }
  claim every i in 0..items.size {
    every j in 0..items.size {
      if can_stay_above(items, i, j) { not is_above(result[j], result[i]) }
    }
  }

  claim every i, upper in items {
    every j, lower in items {
      if has_no_conflict(items)
          and was_above(upper, lower)
          and not upper.is_fixed
          and not lower.is_fixed {
        not is_above(result[j], result[i])
      }
    }
  }

  var rects = items.map(item => item.rect), is_placed = items.map(item => item.is_fixed)
  var previous: Rect? = none
  sequence = turns(items, order)
  for at, i in sequence {
    invariant every j, item in items {
      is_placed[j] == (item.is_fixed or sequence[..at].has(j))
        and is_placed_as_asked(item, rects[j], columns)
        and (is_placed[j] or rects[j] == item.rect)
    }

    invariant placed_are_apart(rects, is_placed)

    invariant every j in 0..items.size {
      every k in 0..items.size {
        if can_stay_above(items, j, k) and is_placed[k] {
          if is_placed[j] {
            not is_above(rects[k], rects[j])
          } else {
            are_beside(rects[j], rects[k])
          }
        }
      }
    }

    invariant every j, upper in items {
      every k, lower in items {
        if has_no_conflict(items)
            and was_above(upper, lower)
            and not upper.is_fixed
            and not lower.is_fixed
            and is_placed[k] {
          is_placed[j] and not is_above(rects[k], rects[j])
        }
      }
    }

    if is_placed[i] { continue }
    room = room_for(items, rects, is_placed, i)
    if items[i].is_hand_moved {
      rects[i] =
        room.first_place(rects, rects[i].at_row(first_row_to_try(items, rects, is_placed, i)))
    } else {
      rects[i] = room.next_place(rects, previous, rects[i], columns)
      previous = rects[i]
    }

    is_placed[i] = true
  }

  grid.settle(edit rects, items.map(item => item.is_fixed))
  rects
}

pub spec fn is_placed_as_asked(item: Item, rect: Rect, columns: Int) -> Bool {
  rect.w == item.rect.w
    and rect.h == item.rect.h
    and rect.x + rect.w <= columns
    and (not item.is_hand_moved or rect.x == item.rect.x)
    and (not item.is_fixed or rect == item.rect)
}

pub spec fn lists_all(order: [Size], size: Int) -> Bool {
  (every i in order { i < size }) and every i in 0..size { order.has(i) }
}

spec fn must_go_first(items: [Item], upper: Size, lower: Size) -> Bool {
  upper < items.size
    and lower < items.size
    and (is_bound(items, upper, lower)
      or (has_no_conflict(items) and was_above(items[upper], items[lower])))
}

// Returns the order in which to place the items. It's the wide order, except that an item waits for
// those that have to stay above it, and a hand-moved one goes as soon as it can. Only a newcomer
// that's next in the wide order gets ahead of it.
fn turns(items: [Item], order: [Size]) -> List<Size> {
  proved require lists_all(order, items.size)
  claim lists_all(result, items.size)
  claim every at, i in result {
    every j in 0..items.size {
      if must_go_first(items, j, i) { result[..at].has(j) }
    }
  }

  var taken = List<Size>(), left = copy order
  var waits = List.filled_by(items.size, i => left.count(j => holds_up(items, j, i)))
  while not left.is_empty() {
    invariant waits.size == items.size
    invariant every i in left { i < items.size }
    invariant every i in taken { i < items.size }
    invariant every i in 0..items.size { taken.has(i) or left.has(i) }
    invariant every i in 0..items.size { waits[i] == left.count(j => holds_up(items, j, i)) }
    invariant every turn, i in taken {
      every j in 0..items.size {
        if must_go_first(items, j, i) { taken[..turn].has(j) }
      }
    }

    at = if items[left[0]].was is none and waits[left[0]] == 0 {
      0
    } else {
      left.find_where(i => waits[i] == 0 and items[i].is_hand_moved)
        else left.find_where(i => waits[i] == 0)
        else out_of_turn(items, left)
    }

    // With no conflict, the highest item waits for no other, so none goes out of turn.
    spec highest = left[left.find_min_by(i => items[i].row()) else 0]
    prove if has_no_conflict(items) { waits[highest] == 0 }
    prove if has_no_conflict(items) { waits[left[at]] == 0 }

    prove every j in left { not must_go_first(items, j, left[at]) }
    prove every j in 0..items.size {
      if must_go_first(items, j, left[at]) { taken.has(j) }
    }

    next = left.remove(at)
    taken.push(next)
    for i in 0..items.size {
      if holds_up(items, next, i) { waits[i] -= 1 }
    }
  }

  taken
}

// Every item that's left waits for another, so the order that's set conflicts with where they have
// been. Returns the position of one that can go first without breaking that order.
fn out_of_turn(items: [Item], left: [Size]) -> Size {
  proved require left.size > 0 and every i in left { i < items.size }
  claim result < left.size and every j in left { not is_bound(items, j, left[result]) }

  // It's best if that one is pinned, or can stand beside all that it waits for.
  harmless =
    left.find_where(i => not left.any(j => is_bound(items, j, i) or items[i].would_pass(items[j])))
  var at = harmless else highest_in_circle(items, left)
  while left.find_where(j => is_bound(items, j, left[at])) is some(upper) { at = upper }
  at
}

fn Item.would_pass(self, upper: Item) -> Bool {
  not @is_fixed and upper.goes_before(self) and upper.rect.shares_columns(@rect)
}

// Finds items that all wait for each other and for no others, and returns the highest one's
// position. Going from the top, that's the last item that no earlier one holds up, however
// indirectly.
fn highest_in_circle(items: [Item], left: [Size]) -> Size {
  var is_held_up = List.filled(left.size, false), highest: Size = 0
  for start in List.filled_by(left.size, at => Size(at)).sorted_by(at => items[left[at]].row()) {
    if is_held_up[start] { continue }
    highest = start
    var pending: List<Size> = [left[start]]
    while pending.pop() is some(upper) {
      for at, i in left {
        if not is_held_up[at] and holds_up(items, upper, i) {
          is_held_up[at] = true
          pending.push(i)
        }
      }
    }
  }

  highest
}

// A hand-moved item leaves the rows above it open while there's an item that could fill them.
// Otherwise it rises at once, so that it doesn't crowd those under it past a pin.
fn first_row_to_try(items: [Item], rects: [Rect], is_placed: [Bool], i: Size) -> Size {
  item = items[i]
  var row: Size = 0
  for j, other in items {
    if not is_placed[j] {
      could_fill = not (other.is_hand_moved or other.is_tied_to(item) or other.is_set_under(i))
      if could_fill { return item.rect.y }
    } else if rects[j].shares_columns(item.rect) and rects[j].bottom() <= item.rect.y {
      row = max(row, rects[j].bottom())
    }
  }

  row
}

// Where one item may go.
data Room {
  is_in_way: List<Bool>,     // It goes around these,
  uppers: List<Rect> = [],   // and under these if it shares a column with them,
  lowers: List<Rect> = [],   // but never under these,
  avoided: List<Rect> = [],  // and out of these ones' columns if it can.
}

// The place that a hand-moved item asks for is kept free of all but those that are tied to it.
fn room_for(items: [Item], rects: [Rect], is_placed: [Bool], i: Size) -> Room {
  require rects.size == items.size, is_placed.size == items.size, i < items.size
  claim result.is_in_way.size == items.size
  claim every j in 0..items.size {
    if is_placed[j] { result.is_in_way[j] }
  }

  claim every j, other in items {
    is_upper = items[i].set_under.has(j)
      or (was_above(other, items[i]) and not other.is_fixed and not other.set_under.has(i))
    if is_placed[j] and is_upper { result.uppers.has(rects[j]) }
  }

  claim every j, other in items {
    if is_placed[j] and other.set_under.has(i) { result.lowers.has(rects[j]) }
  }

  claim every j in 0..items.size {
    if not is_placed[j] and items[i].set_under.has(j) {
      result.lowers.has(Rect { ..rects[j], y: 0 })
    }
  }

  item = items[i]
  var room = Room { is_in_way: copy is_placed }
  for j, other in items {
    is_set_above = other.is_set_under(i)
    if is_set_above and is_placed[j] { room.lowers.push(rects[j]) }
    if item.is_set_under(j) {
      // One with no place yet may end up in any row, so all of its columns are out of bounds.
      if is_placed[j] { room.uppers.push(rects[j]) } else { room.lowers.push(rects[j].at_row(0)) }
    } else if is_set_above {
      continue
    } else if not other.is_tied_to(item) {
      if other.is_hand_moved { room.is_in_way[j] = true }
    } else if not other.is_fixed {
      if is_placed[j] { room.uppers.push(rects[j]) }
      is_out_of_turn = if is_placed[j] { item.goes_before(other) } else { other.goes_before(item) }
      if is_out_of_turn { room.avoided.push(rects[j]) }
    }
  }

  room
}

spec fn Room.allows(self, rects: [Rect], place: Rect) -> Bool {
  @is_in_way.size == rects.size
    and (every j, other in rects {
      if @is_in_way[j] { apart(place, other) }
    })
    and every upper in @uppers { not is_above(place, upper) }
}

// Returns the first place for `rect` in its own columns, from its own row downward.
fn Room.first_place(self, rects: [Rect], rect: Rect) -> Rect {
  claim same_but_row(result, rect) and @allows(rects, result)

  start = max(rect.y, grid.under_all(@uppers, rect).y)
  rect.at_row(arrange.first_free_row(rects, @is_in_way, rect.at_row(start)))
}

// Returns the first place for `rect` that's read after `previous`.
fn Room.next_place(self, rects: [Rect], previous: Rect?, rect: Rect, columns: Width) -> Rect {
  require rect.w <= columns
  claim result.w == rect.w and result.h == rect.h and result.x + result.w <= columns
  claim @allows(rects, result)
  claim every lower in @lowers { are_beside(result, lower) or is_above(result, lower) }

  var best: Rect? = none
  for x in 0..columns - rect.w + 1 {
    start = match previous {
      none => 0
      some(last) => if x > last.x { last.y } else { last.y + 1 }
    }

    place = @first_place(rects, Rect { ..rect, x, y: start })
    if @lowers.any(lower => place.shares_columns(lower) and not place.is_over(lower)) { continue }
    if best is not some(found) or @cost(place) < @cost(found) { best = place }
  }

  best else panic("a tile can always take the column that it falls back on")
}

fn Room.cost(self, place: Rect) -> (Int, Int) { (place.count_in_columns(@avoided), place.y) }
