// The order that was set by hand on a narrower screen. It has to be stored, since a layout doesn't
// show it while two tiles stand side by side.
import ./arrange { placed_are_apart }
import ./flow { Item, is_placed_as_asked, lists_all, was_above }
import ./grid { Rect, Width, all_apart, are_beside, is_above, same_but_row }

// Two tiles, by their indexes on the board. Those are bytes, since a screen may have 19,900 pairs.
pub data Pair { upper: u8, lower: u8 }

pub type HandOrder =
  // The latest revision set it, or was saved before orders were. The next revision records it.
  | as_it_stands
  | recorded(List<Pair>)

// Returns the pairs that are recorded.
pub fn HandOrder.pairs(self) -> [Pair] {
  match self {
    :as_it_stands => []
    :recorded(pairs) => pairs
  }
}

// Pairs each hand-moved tile with every other that shares a column with it.
pub fn stacked_pairs(rects: [Rect], is_hand_moved: [Bool]) -> List<Pair> {
  require is_hand_moved.size == rects.size and rects.size <= 256
  claim every pair: Pair { result.has(pair) == pair.is_stacked(rects, is_hand_moved) }

  var pairs = List<Pair>()
  for i, upper in rects {
    for j, lower in rects {
      invariant every pair: Pair {
        is_done = pair.upper < i or (pair.upper == i and pair.lower < j)
        pairs.has(pair) == (is_done and pair.is_stacked(rects, is_hand_moved))
      }

      if (is_hand_moved[i] or is_hand_moved[j]) and upper.is_over(lower) {
        pairs.push(Pair { upper: u8(i), lower: u8(j) })
      }
    }
  }

  pairs
}

pub spec fn Pair.is_stacked(self, rects: [Rect], is_hand_moved: [Bool]) -> Bool {
  @upper < rects.size
    and @lower < rects.size
    and is_hand_moved.size == rects.size
    and (is_hand_moved[@upper] or is_hand_moved[@lower])
    and is_above(rects[@upper], rects[@lower])
}

pub fn Pair.is_reversed(self, rects: [Rect]) -> Bool { rects[@lower].is_over(rects[@upper]) }

// Releases the other pairs, for good.
pub fn HandOrder.retain(edit self, is_kept: fn(Pair) -> Bool) {
  if edit self is :recorded(pairs) { pairs.retain(is_kept) }
}

// Releases a removed tile's pairs, and renumbers the tiles after it.
pub fn HandOrder.remove_tile(edit self, index: Size) {
  claim @is_without(old self, index)

  if edit self is :recorded(pairs) { pairs = pairs.filter_map(pair => pair.without(index)) }
}

pub spec fn HandOrder.is_without(self, before: HandOrder, index: Size) -> Bool {
  (self is :recorded(_)) == (before is :recorded(_))
    and (every pair in @pairs() {
      any was in before.pairs() { was.without(index) == pair }
    })
    and every was in before.pairs() {
      if was.without(index) is some(pair) { @pairs().has(pair) }
    }
}

pub fn Pair.without(self, index: Size) -> Pair? {
  if @upper == index or @lower == index { return none }
  Pair {
    upper: if @upper > index { @upper - 1 } else { @upper },
    lower: if @lower > index { @lower - 1 } else { @lower },
  }
}

// A set order mustn't lead in a circle, as a over b over c over a does, since no wrap could lay
// that out. These two pick which `wanted` pairs may join those that are `kept`, and differ where
// several would only make a circle together.

// Leaves out every pair that's on a circle, and so favors none of them.
pub fn clear_of_circles(kept: [Pair], wanted: [Pair], size: Size) -> List<Pair> {
  claim every pair in result { wanted.has(pair) }

  if wanted.is_empty() { return [] }
  chains = Chains(kept + wanted, size)
  wanted.filter(pair => not chains.oppose(pair))
}

// Leaves out only the pair that would close a circle, and any that's already kept. So each one
// that's missing is opposed by pairs that do hold.
pub fn as_many_as_fit(kept: [Pair], wanted: [Pair], size: Size) -> List<Pair> {
  claim every pair in result { wanted.has(pair) }

  if wanted.is_empty() { return [] }
  known = Set.of(kept)
  var chains = Chains(kept, size), added = List<Pair>()
  for pair in wanted {
    if known.has(pair) or chains.oppose(pair) { continue }
    chains.add(pair)
    added.push(pair)
  }

  added
}

// For each tile, which tiles a chain of pairs leads down to, counting itself.
data Chains { leads_to: List<List<Bool>> }

fn Chains.new(pairs: [Pair], size: Size) -> Chains {
  var chains = Chains { leads_to: List.filled_by(size, i => List.filled_by(size, j => i == j)) }
  for pair in pairs { chains.add(pair) }
  chains
}

fn Chains.add(edit self, pair: Pair) {
  if @leads_to[pair.upper][pair.lower] { return }
  onward = copy @leads_to[pair.lower]
  for edit reached in @leads_to {
    if not reached[pair.upper] or reached[pair.lower] { continue }
    for i, is_reached in onward { reached[i] = reached[i] or is_reached }
  }
}

fn Chains.oppose(self, pair: Pair) -> Bool { @leads_to[pair.lower][pair.upper] }

// Wraps the items as `flow` does, but so that none of these pairs is reversed. `anchor_row` gives
// the row that a hand-moved item would return to.
pub fn wrap(
  items: [Item],
  order: [Size],
  columns: Width,
  pairs: [Pair],
  anchor_row: fn(Size) -> Size,
) -> List<Rect> {
  proved require every item in items { is_plain(item, columns) }
  proved require lists_all(order, items.size)
  proved require placed_are_apart(items.map(item => item.rect), items.map(item => item.is_fixed))
  proved require every pair in pairs { pair.has_held(items) }
  claim result.size == items.size and all_apart(result)
  claim every pair in pairs { not is_above(result[pair.lower], result[pair.upper]) }
  claim every i, item in items {
    is_placed_as_asked(Item { ..item, is_fixed: false }, result[i], columns)
  }

  claim every i, item in items {
    if item.is_fixed {
      result[i] == item.rect or any pair in pairs { pair.lower == i and pair.is_crowded(items) }
    }
  }

  claim if every pair in pairs { not pair.is_crowded(items) } {
    every i, upper in items {
      every j, lower in items {
        if was_above(upper, lower) and not upper.is_fixed and not lower.is_fixed {
          not is_above(result[j], result[i])
        }
      }
    }
  }

  rects = flow.flow(items, order, columns)
  if not pairs.any(pair => pair.is_reversed(rects)) { return rects }
  wrap_imposing(items, order, columns, pairs, anchor_row)
}

// Wraps the items with the pairs imposed from the start, wherever the items have been.
pub fn wrap_imposing(
  items: [Item],
  order: [Size],
  columns: Width,
  pairs: [Pair],
  anchor_row: fn(Size) -> Size,
) -> List<Rect> {
  proved require every item in items { is_plain(item, columns) }
  proved require lists_all(order, items.size)
  proved require placed_are_apart(items.map(item => item.rect), items.map(item => item.is_fixed))
  proved require every pair in pairs { pair.upper < items.size and pair.lower < items.size }

  imposed = imposed_on(items, pairs, columns, List.filled_by(items.size, anchor_row))
  flow.flow(imposed, order, columns)
}

// The item fits the screen, as it did before, and has no order imposed on it yet.
pub spec fn is_plain(item: Item, columns: Int) -> Bool {
  item.set_under.is_empty()
    and item.rect.x + item.rect.w <= columns
    and if item.was is some(was) {
      was.x + was.w <= columns
        and (same_but_row(was, item.rect) or not (item.is_hand_moved or item.is_fixed))
    }
}

// The two were side by side, or else in this order, with the lower one free to be pushed down.
pub spec fn Pair.has_held(self, items: [Item]) -> Bool {
  @upper < items.size
    and @lower < items.size
    and items[@upper].was is some(upper)
    and items[@lower].was is some(lower)
    and (are_beside(upper, lower) or (is_above(upper, lower) and not items[@lower].is_fixed))
}

// The two were side by side, and one has got wider.
pub spec fn Pair.is_crowded(self, items: [Item]) -> Bool {
  @upper < items.size
    and @lower < items.size
    and items[@upper].was is some(upper)
    and items[@lower].was is some(lower)
    and are_beside(upper, lower)
    and (items[@upper].rect.w > upper.w or items[@lower].rect.w > lower.w)
}

// Returns the items, changed so that `flow` reverses none of the pairs. A hand-moved one asks for
// its anchor's row, so that the rows it was pushed down from don't go to a tile that's set under
// it.
fn imposed_on(items: [Item], pairs: [Pair], columns: Width, anchor_rows: [Size]) -> List<Item> {
  proved require every item in items { is_plain(item, columns) }
  proved require every pair in pairs { pair.upper < items.size and pair.lower < items.size }
  claim result.size == items.size and every i, item in items {
    Item { rect, was, is_hand_moved, is_fixed, .. } = result[i]
    was == item.was
      and is_hand_moved == item.is_hand_moved
      and (not is_fixed or (item.is_fixed and rect == item.rect))
      and has_fallback_column(item, rect, columns)
  }

  claim every i, item in result {
    every j in item.set_under {
      any pair in pairs { pair.upper == j and pair.lower == i }
    }
  }

  claim every pair in pairs { flow.can_stay_above(result, pair.upper, pair.lower) }
  claim every i, item in items {
    if item.is_fixed and not result[i].is_fixed {
      any pair in pairs {
        pair.lower == i and not are_beside(result[pair.upper].rect, result[i].rect)
      }
    }
  }

  claim if every pair in pairs { pair.has_held(items) and not pair.is_crowded(items) } {
    flow.has_no_conflict(result)
  }

  var set_under = List.filled(items.size, Set<Size>())
  for done, pair in pairs {
    invariant every each in pairs[..done] { set_under[each.lower].has(each.upper) }
    invariant every i, uppers in set_under {
      every j in uppers {
        any each in pairs { each.upper == j and each.lower == i }
      }
    }

    set_under[pair.lower].add(pair.upper)
  }

  places = List.filled_by(items.size, i => fallback_place(items, set_under, i, columns))
  List.filled_by(items.size, i => {
    (item, place) = (items[i], places[i])

    // A tile leaves the top row only for one that's set above it, and can't stand beside it.
    is_fixed = item.is_fixed and not set_under[i].any(j => places[j].shares_columns(place))
    rect = if item.is_hand_moved and not is_fixed { place.at_row(anchor_rows[i]) } else { place }
    Item { ..item, rect, is_fixed, set_under: set_under[i] }
  })
}

spec fn has_fallback_column(item: Item, rect: Rect, columns: Int) -> Bool {
  rect.w == item.rect.w
    and rect.h == item.rect.h
    and rect.x + rect.w <= columns
    and match item.was {
      none => rect.x == item.rect.x
      some(was) => rect.x == was.x or rect.w > was.w
    }
}

// A tile can keep its column, unless it has got wider. Then it may reach tiles that were beside it
// and in rows on the wrong side of it. So it looks for the column with the fewest, above all in the
// top row.
fn fallback_place(items: [Item], set_under: [Set<Size>], i: Size, columns: Width) -> Rect {
  proved require i < items.size and is_plain(items[i], columns)
  claim has_fallback_column(items[i], result, columns) and result.y == items[i].rect.y

  item = items[i]
  was = item.was else return item.rect
  if item.rect.w <= was.w { return Rect { ..item.rect, x: was.x } }

  var on_wrong_side = List<Rect>(), in_top_row = List<Rect>()
  for j, other in items {
    if set_under[i].has(j) and other.row() >= was.y { on_wrong_side.push(other.rect) }
    if set_under[j].has(i) and other.row() <= was.y { on_wrong_side.push(other.rect) }
    if set_under[j].has(i) and other.is_fixed { in_top_row.push(other.rect) }
  }

  places = List.filled_by(columns - item.rect.w + 1, x => Rect { ..item.rect, x })
  best = places.min_by(
    place => (place.count_in_columns(in_top_row), place.count_in_columns(on_wrong_side))
  )
  best else panic("a tile fits in at least one column")
}
