// The order that was set by hand on a narrower screen. It has to be stored, since a layout doesn't
// show it while two tiles stand side by side.
import ./flow { Item }
import ./grid { Column, Rect, Width, is_above }

// Two tiles, by their indexes on the board. Those are bytes, since a screen may have 19,900 pairs.
pub data Pair { upper: u8, lower: u8 }

pub type HandOrder =
  // The latest revision set it, or was saved before orders were. The next revision records it.
  | as_it_stands
  | recorded(List<Pair>)

// Returns the pairs that are recorded.
pub fn HandOrder.pairs(self) -> [Pair] {
  match self {
    :as_it_stands => []
    :recorded(pairs) => pairs
  }
}

// Pairs each hand-moved tile with every other that shares a column with it.
pub fn stacked_pairs(rects: [Rect], is_hand_moved: [Bool]) -> List<Pair> {
  require is_hand_moved.size == rects.size and rects.size <= 256

  var pairs = List<Pair>()
  for i, upper in rects {
    for j, lower in rects {
      if (is_hand_moved[i] or is_hand_moved[j]) and upper.is_over(lower) {
        pairs.push(Pair { upper: u8(i), lower: u8(j) })
      }
    }
  }

  pairs
}

pub fn Pair.is_reversed(self, rects: [Rect]) -> Bool { rects[@lower].is_over(rects[@upper]) }

// Releases the other pairs, for good.
pub fn HandOrder.retain(edit self, is_kept: fn(Pair) -> Bool) {
  if edit self is :recorded(pairs) { pairs.retain(is_kept) }
}

// Releases a removed tile's pairs, and renumbers the tiles after it.
pub fn HandOrder.remove_tile(edit self, index: Size) {
  if edit self is :recorded(pairs) { pairs = pairs.filter_map(pair => pair.without(index)) }
}

fn Pair.without(self, index: Size) -> Pair? {
  if @upper == index or @lower == index { return none }
  Pair {
    upper: if @upper > index { @upper - 1 } else { @upper },
    lower: if @lower > index { @lower - 1 } else { @lower },
  }
}

// Returns the items, changed so that wrapping them reverses none of these pairs. No tile of a pair
// may be pinned.
pub fn imposed_on(take items: List<Item>, pairs: [Pair], columns: Width) -> List<Item> {
  for pair in pairs { items[pair.lower].set_under.add(pair.upper) }
  for i in 0..items.size { items[i].rect.x = fallback_column(items, i, columns) }

  // A tile leaves the top row only for one that's set above it, and can't stand beside it.
  for pair in pairs {
    if items[pair.upper].rect.shares_columns(items[pair.lower].rect) {
      items[pair.lower].is_fixed = false
    }
  }

  items
}

// A tile can keep its column, unless it has got wider. Then it may reach tiles that were beside it
// and in rows on the wrong side of it. So it looks for the column with the fewest, above all in the
// top row.
fn fallback_column(items: [Item], i: Size, columns: Width) -> Column {
  item = items[i]
  was = item.was else return item.rect.x
  if item.rect.w <= was.w { return was.x }

  var on_wrong_side = List<Rect>(), in_top_row = List<Rect>()
  for j, other in items {
    if item.is_set_under(j) and other.row() >= was.y { on_wrong_side.push(other.rect) }
    if other.is_set_under(i) and other.row() <= was.y { on_wrong_side.push(other.rect) }
    if other.is_set_under(i) and other.is_fixed { in_top_row.push(other.rect) }
  }

  places = List.filled_by(columns - item.rect.w + 1, x => Rect { ..item.rect, x })
  best = places.min_by(
    place => (place.count_in_columns(in_top_row), place.count_in_columns(on_wrong_side))
  )
  best?.x else panic("a tile fits in at least one column")
}
