// Wraps tiles onto a narrower screen, as words are wrapped onto lines, while each hand-moved tile
// keeps its column and its place among the others.
import ./arrange
import ./grid { Rect, Width, all_apart, apart, is_above, same_but_row }

pub data Item {
  rect: Rect,  // Its size. A fixed or hand-moved tile also asks for this place.
  was: Rect?,  // Where it has been, or none if it may go on either side of a hand-moved tile.
  is_hand_moved: Bool,
  is_fixed: Bool,  // It stays where it is, and the others may pass it to find room.
}

// Whether, if the two share a column, the one whose turn comes later has to go under the other.
fn Item.is_tied_to(self, other: Item) -> Bool {
  (@is_hand_moved or other.is_hand_moved)
    and (@was is not some(mine) or other.was is not some(theirs) or mine.shares_columns(theirs))
}

fn Item.goes_before(self, other: Item) -> Bool {
  @is_tied_to(other)
    and @was is some(mine)
    and other.was is some(theirs)
    and mine.bottom() <= theirs.y
}

// Returns where each item ends up, once the gaps have closed. `order` is the wide layout's.
pub fn flow(items: [Item], order: [Size], columns: Width) -> List<Rect> {
  require every item in items { item.rect.x + item.rect.w <= columns }

  var rects = items.map(item => item.rect), is_placed = items.map(item => item.is_fixed)
  var previous: Rect? = none
  for i in turns(items, order) {
    if is_placed[i] { continue }
    room = room_for(items, rects, is_placed, i)
    if items[i].is_hand_moved {
      rects[i] =
        room.first_place(rects, rects[i].at_row(first_row_to_try(items, rects, is_placed, i)))
    } else {
      rects[i] = room.next_place(rects, previous, rects[i], columns)
      previous = rects[i]
    }

    is_placed[i] = true
  }

  grid.settle(edit rects, items.map(item => item.is_fixed))
  rects
}

// Returns the order in which to place the items. It's the wide order, except that an item waits for
// those that have to stay above it, and a hand-moved one goes as soon as it can. Only a newcomer
// that's next in the wide order gets ahead of it.
fn turns(items: [Item], order: [Size]) -> List<Size> {
  var taken = List<Size>(), left = copy order
  var waits = items.map(item => left.count(j => items[j].goes_before(item)))
  while not left.is_empty() {
    at = if items[left[0]].was is none {
      0
    } else {
      left.find_where(i => waits[i] == 0 and items[i].is_hand_moved)
        else left.find_where(i => waits[i] == 0)
        else panic("the highest item waits for no other")
    }

    next = left.remove(at)
    taken.push(next)
    for i, item in items {
      if items[next].goes_before(item) { waits[i] -= 1 }
    }
  }

  taken
}

// A hand-moved item leaves the rows above it open while there's an item that could fill them.
// Otherwise it rises at once, so that it doesn't crowd those under it past a pin.
fn first_row_to_try(items: [Item], rects: [Rect], is_placed: [Bool], i: Size) -> Size {
  item = items[i]
  var row: Size = 0
  for j, other in items {
    if not is_placed[j] {
      if not other.is_hand_moved and not other.is_tied_to(item) { return item.rect.y }
    } else if rects[j].shares_columns(item.rect) and rects[j].bottom() <= item.rect.y {
      row = max(row, rects[j].bottom())
    }
  }

  row
}

// What one item has to go around, and what it has to go under.
data Room { is_in_way: List<Bool>, uppers: List<Rect> }

// The place that a hand-moved item asks for is kept free of all but those that are tied to it.
fn room_for(items: [Item], rects: [Rect], is_placed: [Bool], i: Size) -> Room {
  var is_in_way = copy is_placed, uppers = List<Rect>()
  for j, other in items {
    if not other.is_tied_to(items[i]) {
      if other.is_hand_moved { is_in_way[j] = true }
    } else if is_placed[j] and not other.is_fixed {
      uppers.push(rects[j])
    }
  }

  Room { is_in_way, uppers }
}

// Returns the first place for `rect` in its own columns, from its own row downward.
fn Room.first_place(self, rects: [Rect], rect: Rect) -> Rect {
  start = max(rect.y, grid.under_all(@uppers, rect).y)
  rect.at_row(arrange.first_free_row(rects, @is_in_way, rect.at_row(start)))
}

// Returns the first place for `rect` that's read after `previous`.
fn Room.next_place(self, rects: [Rect], previous: Rect?, rect: Rect, columns: Width) -> Rect {
  require rect.w <= columns
  claim result.w == rect.w and result.h == rect.h and result.x + result.w <= columns

  var best: Rect? = none
  for x in 0..columns - rect.w + 1 {
    start = match previous {
      none => 0
      some(last) => if x > last.x { last.y } else { last.y + 1 }
    }

    place = @first_place(rects, Rect { ..rect, x, y: start })
    if best is not some(found) or place.y < found.y { best = place }
  }

  best else panic("a tile fits in at least one column")
}
