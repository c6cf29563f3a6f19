// How a board wraps a narrower screen, so that it follows the wide one.
part of board

// Forgets what was done by hand to a tile on a narrower screen, so that it can follow the wide one.
pub fn Board.reset(edit self, screen: Screen, index: Size) {
  require screen is not :wide and index < @tiles.size and not @tiles[index].is_pinned
  claim only_screen_differs(old @tiles, @tiles, screen)
  claim @tiles[index].on(screen).adjustment is :automatic and @tiles[index].on(screen).moved_in == 0
  claim every other: Screen { keeps_set_order(old self, self, other) }
  claim every id: Str {
    was = (old @tiles)[index]
    @tile(id)
      == if id == was.id {
        some(was.with_slot(screen, Slot { rect: was.on(screen).rect }))
      } else {
        (old self).tile(id)
      }
  }

  @tiles[index] = @tiles[index].with_slot(screen, Slot { rect: @tiles[index].on(screen).rect })
}

// Lays a narrower screen out again, with the tiles in the wide layout's order and at its sizes,
// apart from what was adjusted by hand. Only the `newcomers` may change sides of a hand-moved tile.
pub fn Board.follow_wide(edit self, screen: Screen, newcomers: Set<TileId>) {
  require screen is not :wide
  claim only_rects_differ(old @tiles, @tiles, screen)
  claim every i, tile in @tiles {
    tile.is_pinned or is_in_step((old @tiles)[i], screen, tile.on(screen).rect)
  }

  claim keeps_each_tile(old self, self, screen)
  claim keeps_sides(old self, self, screen, newcomers)
  claim every id: Str { keeps_top_row(old self, self, screen, id) }
  claim releases_only_exceptions(old self, self, screen, newcomers)

  held = @held_pairs(screen, newcomers)
  rects = @wrapped(screen, newcomers, held)
  @set_wrapped(screen, newcomers, rects)
  prove every pair in held {
    (a, b) = ((old @tiles)[pair.upper].id, (old @tiles)[pair.lower].id)
    (old self).has_set_above(a, b, screen)
      and if crowds(old @tiles, rects, screen, pair) { is_crowded(old self, self, screen, a, b) }
  }
}

// Like `follow_wide`, for an undo. The `released` pairs end up in order too, wherever their tiles
// have been, as far as the set order allows. Returns those that it imposed, which aren't set yet.
pub fn Board.follow_wide_in_order(
  edit self,
  screen: Screen,
  newcomers: Set<TileId>,
  released: [Pair],
  earlier: Board,
) -> List<Pair> {
  require screen is not :wide
  proved require has_no_pin(@tiles, released)
  claim only_rects_differ(old @tiles, @tiles, screen)
  claim keeps_each_tile(old self, self, screen)
  claim releases_only_exceptions(old self, self, screen, newcomers)

  held = @held_pairs(screen, newcomers)
  imposed = hand_order.as_many_as_fit(held, released, @tiles.size)
  if imposed.is_empty() {
    @follow_wide(screen, newcomers)
    return []
  }

  items = @tiles.map(tile => tile.item_to_put_back(screen, newcomers.has(tile.id), earlier))
  rects = hand_order.wrap_imposing(
    items,
    @wide_order(),
    screen.columns,
    held + imposed,
    i => @anchor_row(i, screen),
  )
  @set_wrapped(screen, newcomers, rects)
  imposed
}

// Returns the set pairs that a wrap has to keep, which are those that neither exception covers.
fn Board.held_pairs(self, screen: Screen, newcomers: Set<TileId>) -> List<Pair> {
  require screen is not :wide

  is_free = @tiles.map(tile => tile.is_pinned or tile.is_placed_anew(screen, newcomers))
  @order(screen).pairs().filter(pair => not is_free[pair.upper] and not is_free[pair.lower])
}

fn Board.wide_order(self) -> List<Size> { grid.reading_order(@rects(:wide)) }

// Returns a narrower screen's new layout, in which none of these pairs is reversed.
fn Board.wrapped(self, screen: Screen, newcomers: Set<TileId>, pairs: [Pair]) -> List<Rect> {
  proved require screen is not :wide and is_in_order(@tiles, screen, pairs)
  proved require every pair in pairs {
    not wrap_may_reorder(@tiles[pair.upper], screen, newcomers)
      and not wrap_may_reorder(@tiles[pair.lower], screen, newcomers)
  }

  claim result.size == @tiles.size and all_apart(result)
  claim every i, tile in @tiles {
    fits(result[i], screen)
      and if tile.is_pinned {
        result[i] == tile.on(screen).rect
      } else {
        is_in_step(tile, screen, result[i])
      }
  }

  claim every pair in pairs { not is_above(result[pair.lower], result[pair.upper]) }
  claim every i, tile in @tiles {
    if is_hand_moved(tile, screen) and tile.on(screen).rect.y == 0 {
      result[i].y == 0
        or any pair in pairs { pair.lower == i and crowds(@tiles, result, screen, pair) }
    }
  }

  claim (any pair in pairs { crowds(@tiles, result, screen, pair) }) or every i, upper in @tiles {
    every j, lower in @tiles {
      if (is_hand_moved(upper, screen) or is_hand_moved(lower, screen))
          and not wrap_may_reorder(upper, screen, newcomers)
          and not wrap_may_reorder(lower, screen, newcomers)
          and is_above(upper.on(screen).rect, lower.on(screen).rect) {
        not is_above(result[j], result[i])
      }
    }
  }

  items = @tiles.map(tile => tile.item_to_flow(screen, newcomers.has(tile.id)))
  hand_order.wrap(items, @wide_order(), screen.columns, pairs, i => @anchor_row(i, screen))
}

// Moves the tiles, and releases the pairs that the two exceptions cover.
fn Board.set_wrapped(edit self, screen: Screen, newcomers: Set<TileId>, rects: [Rect]) {
  proved require screen is not :wide and rects.size == @tiles.size and all_apart(rects)
  proved require every i, tile in @tiles {
    fits(rects[i], screen) and if tile.is_pinned { rects[i] == tile.on(screen).rect }
  }

  proved require every pair in @order(screen).pairs() {
    wrap_may_reorder(@tiles[pair.upper], screen, newcomers)
      or wrap_may_reorder(@tiles[pair.lower], screen, newcomers)
      or not is_above(rects[pair.lower], rects[pair.upper])
  }

  claim only_rects_differ(old @tiles, @tiles, screen)
  claim every i, tile in @tiles { tile.on(screen).rect == rects[i] }
  claim releases_only_exceptions(old self, self, screen, newcomers)

  is_new = @tiles.map(tile => tile.is_placed_anew(screen, newcomers))
  var order = copy @order(screen)
  order.retain(pair => not (is_new[pair.upper] or is_new[pair.lower] or pair.is_reversed(rects)))
  @set_order(screen, order)
  @set_rects(screen, rects)
  proof pairs_by_id(old self, screen)
  proof pairs_by_id(self, screen)
  prove every other: Screen {
    if other != screen { keeps_set_order(old self, self, other) }
  } by {
    same_pairs(old self, self, other)
  }
}

// Whether a wrap gives the tile a new place. A hand-moved one keeps its own, even as a newcomer.
pub fn Tile.is_placed_anew(self, screen: Screen, newcomers: Set<TileId>) -> Bool {
  newcomers.has(@id) and not @on(screen).is_hand_moved()
}

fn Tile.item_to_flow(self, screen: Screen, is_newcomer: Bool) -> Item {
  Slot { rect: now, adjustment, .. } = @on(screen)
  is_hand_moved = adjustment is :hand_moved(_)
  is_fixed = @is_pinned or (is_hand_moved and now.y == 0)
  rect = match adjustment {
    _ if is_fixed => now
    :automatic => Rect { x: 0, y: 0, w: min(@wide.rect.w, screen.columns), h: @wide.rect.h }
    :sized => now
    :hand_moved(anchor) => now.at_row(max(now.y, anchor.y))
  }

  keeps_side = is_hand_moved or not (@is_pinned or is_newcomer)
  Item { rect, was: if keeps_side { now } else { none }, is_hand_moved, is_fixed }
}

// A newcomer falls back on its old column, so a tile that has risen there makes way for it.
fn Tile.item_to_put_back(self, screen: Screen, is_newcomer: Bool, earlier: Board) -> Item {
  var item = @item_to_flow(screen, is_newcomer)
  if item.was is none and not item.is_fixed and earlier.find_same(@identity()) is some(index) {
    item.rect.x = min(earlier.tiles[index].on(screen).rect.x, screen.columns - item.rect.w)
  }

  item
}

// Returns the row that a hand-moved tile returns to. It stays under any pinned tile that it's
// under.
fn Board.anchor_row(self, index: Size, screen: Screen) -> Size {
  slot = @tiles[index].on(screen)
  :hand_moved(anchor) = slot.adjustment else return slot.rect.y
  pins = @tiles.filter_map(tile => if tile.is_pinned { some(tile.on(screen).rect) } else { none })
  max(anchor.y, grid.ceiling(pins, slot.rect))
}
