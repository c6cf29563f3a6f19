// Wraps tiles onto a narrower screen, as words are wrapped onto lines, while each hand-moved tile
// keeps its column and its place among the others.
import ./arrange { placed_are_apart }
import ./grid { Rect, Width, all_apart, apart, is_above, same_but_row }

pub data Item {
  rect: Rect,  // Its size. A fixed or hand-moved tile also asks for this place.
  was: Rect?,  // Where it has been, or none if it may go on either side of a hand-moved tile.
  is_hand_moved: Bool,
  is_fixed: Bool,  // It stays where it is, and the others may pass it to find room.
}

// Whether, if the two share a column, the one whose turn comes later has to go under the other.
fn Item.is_tied_to(self, other: Item) -> Bool {
  (@is_hand_moved or other.is_hand_moved)
    and (@was is not some(mine) or other.was is not some(theirs) or mine.shares_columns(theirs))
}

fn Item.goes_before(self, other: Item) -> Bool {
  @is_tied_to(other)
    and @was is some(mine)
    and other.was is some(theirs)
    and mine.bottom() <= theirs.y
}

// The two shared a column, `upper` was higher in it, and one of them was moved by hand.
pub spec fn was_set_above(upper: Item, lower: Item) -> Bool {
  (upper.is_hand_moved or lower.is_hand_moved)
    and upper.was is some(a)
    and lower.was is some(b)
    and is_above(a, b)
}

// Returns where each item ends up, once the gaps have closed. `order` is the wide layout's.
pub fn flow(items: [Item], order: [Size], columns: Width) -> List<Rect> {
  require every item in items { item.rect.x + item.rect.w <= columns }
  proved require lists_all(order, items.size)
  proved require placed_are_apart(items.map(item => item.rect), items.map(item => item.is_fixed))
  claim result.size == items.size and all_apart(result)
  claim every i, item in items { is_placed_as_asked(item, result[i], columns) }
  claim every i, upper in items {
    every j, lower in items {
      if was_set_above(upper, lower) and not upper.is_fixed and not lower.is_fixed {
        not is_above(result[j], result[i])
      }
    }
  }

  var rects = items.map(item => item.rect), is_placed = items.map(item => item.is_fixed)
  var previous: Rect? = none
  sequence = turns(items, order)
  for at, i in sequence {
    invariant every j, item in items {
      is_placed[j] == (item.is_fixed or sequence[..at].has(j))
        and is_placed_as_asked(item, rects[j], columns)
    }

    invariant placed_are_apart(rects, is_placed)

    invariant every j, upper in items {
      every k, lower in items {
        if was_set_above(upper, lower)
            and not upper.is_fixed
            and not lower.is_fixed
            and is_placed[k] {
          is_placed[j] and not is_above(rects[k], rects[j])
        }
      }
    }

    if is_placed[i] { continue }
    room = room_for(items, rects, is_placed, i)
    if items[i].is_hand_moved {
      rects[i] =
        room.first_place(rects, rects[i].at_row(first_row_to_try(items, rects, is_placed, i)))
    } else {
      rects[i] = room.next_place(rects, previous, rects[i], columns)
      previous = rects[i]
    }

    is_placed[i] = true
  }

  grid.settle(edit rects, items.map(item => item.is_fixed))
  rects
}

pub spec fn is_placed_as_asked(item: Item, rect: Rect, columns: Int) -> Bool {
  rect.w == item.rect.w
    and rect.h == item.rect.h
    and rect.x + rect.w <= columns
    and (not item.is_hand_moved or rect.x == item.rect.x)
    and (not item.is_fixed or rect == item.rect)
}

pub spec fn lists_all(order: [Size], size: Int) -> Bool {
  (every i in order { i < size }) and every i in 0..size { order.has(i) }
}

// Returns the order in which to place the items. It's the wide order, except that an item waits for
// those that have to stay above it, and a hand-moved one goes as soon as it can. Only a newcomer
// that's next in the wide order gets ahead of it.
fn turns(items: [Item], order: [Size]) -> List<Size> {
  proved require lists_all(order, items.size)
  claim lists_all(result, items.size)
  claim every at, i in result {
    every j, item in items {
      if was_set_above(item, items[i]) { result[..at].has(j) }
    }
  }

  var taken = List<Size>(), left = copy order
  var waits = items.map(item => left.count(j => items[j].goes_before(item)))
  while not left.is_empty() {
    invariant waits.size == items.size
    invariant every i in left { i < items.size }
    invariant every i in taken { i < items.size }
    invariant every i in 0..items.size { taken.has(i) or left.has(i) }
    invariant every i, item in items { waits[i] == left.count(j => items[j].goes_before(item)) }
    invariant every turn, i in taken {
      every j, item in items {
        if was_set_above(item, items[i]) { taken[..turn].has(j) }
      }
    }

    at = if items[left[0]].was is none {
      0
    } else {
      left.find_where(i => waits[i] == 0 and items[i].is_hand_moved)
        else left.find_where(i => waits[i] == 0)
        else panic("the highest item waits for no other")
    }

    prove every j in left { not was_set_above(items[j], items[left[at]]) }
    prove every j, item in items {
      if was_set_above(item, items[left[at]]) { taken.has(j) }
    }

    next = left.remove(at)
    taken.push(next)
    for i, item in items {
      if items[next].goes_before(item) { waits[i] -= 1 }
    }
  }

  taken
}

// A hand-moved item leaves the rows above it open while there's an item that could fill them.
// Otherwise it rises at once, so that it doesn't crowd those under it past a pin.
fn first_row_to_try(items: [Item], rects: [Rect], is_placed: [Bool], i: Size) -> Size {
  item = items[i]
  var row: Size = 0
  for j, other in items {
    if not is_placed[j] {
      if not other.is_hand_moved and not other.is_tied_to(item) { return item.rect.y }
    } else if rects[j].shares_columns(item.rect) and rects[j].bottom() <= item.rect.y {
      row = max(row, rects[j].bottom())
    }
  }

  row
}

// What one item has to go around, and what it has to go under.
data Room { is_in_way: List<Bool>, uppers: List<Rect> }

// The place that a hand-moved item asks for is kept free of all but those that are tied to it.
fn room_for(items: [Item], rects: [Rect], is_placed: [Bool], i: Size) -> Room {
  require rects.size == items.size, is_placed.size == items.size, i < items.size
  claim result.is_in_way.size == items.size
  claim every j in 0..items.size {
    if is_placed[j] { result.is_in_way[j] }
  }

  claim every j, other in items {
    if is_placed[j] and not other.is_fixed and was_set_above(other, items[i]) {
      result.uppers.has(rects[j])
    }
  }

  var is_in_way = copy is_placed, uppers = List<Rect>()
  for j, other in items {
    if not other.is_tied_to(items[i]) {
      if other.is_hand_moved { is_in_way[j] = true }
    } else if is_placed[j] and not other.is_fixed {
      uppers.push(rects[j])
    }
  }

  Room { is_in_way, uppers }
}

spec fn Room.allows(self, rects: [Rect], place: Rect) -> Bool {
  @is_in_way.size == rects.size
    and (every j, other in rects {
      if @is_in_way[j] { apart(place, other) }
    })
    and every upper in @uppers { not is_above(place, upper) }
}

// Returns the first place for `rect` in its own columns, from its own row downward.
fn Room.first_place(self, rects: [Rect], rect: Rect) -> Rect {
  claim same_but_row(result, rect) and @allows(rects, result)

  start = max(rect.y, grid.under_all(@uppers, rect).y)
  rect.at_row(arrange.first_free_row(rects, @is_in_way, rect.at_row(start)))
}

// Returns the first place for `rect` that's read after `previous`.
fn Room.next_place(self, rects: [Rect], previous: Rect?, rect: Rect, columns: Width) -> Rect {
  require rect.w <= columns
  claim result.w == rect.w and result.h == rect.h and result.x + result.w <= columns
  claim @allows(rects, result)

  var best: Rect? = none
  for x in 0..columns - rect.w + 1 {
    start = match previous {
      none => 0
      some(last) => if x > last.x { last.y } else { last.y + 1 }
    }

    place = @first_place(rects, Rect { ..rect, x, y: start })
    if best is not some(found) or place.y < found.y { best = place }
  }

  best else panic("a tile fits in at least one column")
}
