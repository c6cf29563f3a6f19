// The terms that the board's claims are written in. None of this runs, but for the test of a stored
// board against the claims of its type.
part of board

// What holds of every board.

pub spec fn ids_differ(tiles: [Tile]) -> Bool {
  every i in 0..tiles.size {
    every j in 0..tiles.size { i == j or tiles[i].id != tiles[j].id }
  }
}

// No tile extends past the grid, or overlaps another.
pub spec fn is_sound(tiles: [Tile], screen: Screen) -> Bool {
  every i in 0..tiles.size {
    fits(tiles[i].on(screen).rect, screen) and every j in 0..tiles.size {
      i == j or apart(tiles[i].on(screen).rect, tiles[j].on(screen).rect)
    }
  }
}

pub spec fn fits(rect: Rect, screen: Screen) -> Bool { rect.x + rect.w <= screen.columns }

// Each hand-moved tile could return to its anchor, since no pin or other anchor is in the way.
spec fn anchors_are_sound(tiles: [Tile], screen: Screen) -> Bool {
  every i in 0..tiles.size {
    if reserved(tiles[i], screen) is some(place) {
      fits(place, screen) and every j in 0..tiles.size {
        if i != j and reserved(tiles[j], screen) is some(other) { apart(place, other) }
      }
    }
  }
}

spec fn reserved(tile: Tile, screen: Screen) -> Rect? {
  slot = tile.on(screen)
  if tile.is_pinned {
    slot.rect
  } else if slot.adjustment is :hand_moved(anchor) {
    anchor
  } else {
    none
  }
}

// None of the pairs is reversed.
pub spec fn is_in_order(tiles: [Tile], screen: Screen, pairs: [Pair]) -> Bool {
  opaque

  every pair in pairs {
    pair.upper < tiles.size
      and pair.lower < tiles.size
      and pair.upper != pair.lower
      and not is_above(tiles[pair.lower].on(screen).rect, tiles[pair.upper].on(screen).rect)
  }
}

// Tiles and their order.

pub spec fn pinned(tiles: [Tile]) -> [Tile] { tiles.filter(tile => tile.is_pinned) }

pub spec fn is_hand_moved(tile: Tile, screen: Screen) -> Bool {
  tile.on(screen).adjustment is :hand_moved(_)
}

// Claims that span several operations find a tile by its id, since a removal shifts the indexes.
pub spec fn Board.tile(self, id: Str) -> Tile? {
  opaque

  claim if result is some(tile) { tile.id == id and @tiles.has(tile) }
  claim every tile in @tiles {
    if tile.id == id { result == tile }
  }

  @tiles[try @tiles.find_where(tile => tile.id == id)]
}

// Both tiles are there, they share a column on that screen, and `upper` is higher in it.
pub spec fn Board.has_above(self, upper: Str, lower: Str, screen: Screen) -> Bool {
  @tile(upper) is some(a)
    and @tile(lower) is some(b)
    and is_above(a.on(screen).rect, b.on(screen).rect)
}

// The order that's set by hand on that screen has `upper` above `lower`. So whenever the two share
// a column, it is.
pub spec fn Board.has_set_above(self, upper: Str, lower: Str, screen: Screen) -> Bool {
  opaque

  claim if result {
    @tile(upper) is not none and @tile(lower) is not none and not @has_above(lower, upper, screen)
  }

  if screen is :wide { return false }
  match @order(screen) {
    :as_it_stands => @has_above(upper, lower, screen)
      and @tile(upper) is some(a)
      and @tile(lower) is some(b)
      and (is_hand_moved(a, screen) or is_hand_moved(b, screen))
    :recorded(pairs) => any pair in pairs {
      @tiles[pair.upper].id == upper and @tiles[pair.lower].id == lower
    }
  }
}

// The order that's set on that screen is just the one that it's in now.
pub spec fn Board.is_set_as_it_stands(self, screen: Screen) -> Bool {
  screen is not :wide and @order(screen) is :as_it_stands
}

// That's so from the start of a revision, until a move or a resize sets an order anew.
pub spec fn has_recorded_order(board: Board) -> Bool {
  every screen: Screen { not board.is_set_as_it_stands(screen) }
}

pub spec fn has_no_pin(tiles: [Tile], pairs: [Pair]) -> Bool {
  every pair in pairs {
    pair.upper < tiles.size
      and pair.lower < tiles.size
      and not (tiles[pair.upper].is_pinned or tiles[pair.lower].is_pinned)
  }
}

// What a change leaves alone.

// The two differ at most in their slots, and not at all if they're pinned.
pub spec fn is_same_tile(was: Tile, now: Tile) -> Bool {
  now.title == was.title and is_same_but_title(was, now)
}

pub spec fn is_same_but_title(was: Tile, now: Tile) -> Bool {
  now.id == was.id
    and now.added_in == was.added_in
    and now.first_added_in == was.first_added_in
    and now.is_pinned == was.is_pinned
    and (not was.is_pinned or now == was)
}

pub spec fn only_titles_differ(before: [Tile], after: [Tile]) -> Bool {
  after.size == before.size
    and every i, was in before { after[i] == Tile { ..was, title: after[i].title } }
}

// Every tile has the same place, size and adjustments, and every screen the same set order.
pub spec fn changes_only_titles(before: Board, after: Board) -> Bool {
  only_titles_differ(before.tiles, after.tiles) and every screen: Screen {
    every a: Str {
      every b: Str {
        after.has_set_above(a, b, screen) == before.has_set_above(a, b, screen)
      }
    }
  }
}

pub spec fn only_screen_differs(before: [Tile], after: [Tile], screen: Screen) -> Bool {
  after.size == before.size and every i in 0..before.size {
    after[i] == before[i].with_slot(screen, after[i].on(screen))
      and (not before[i].is_pinned or after[i] == before[i])
  }
}

pub spec fn only_rects_differ(before: [Tile], after: [Tile], screen: Screen) -> Bool {
  after.size == before.size and every i in 0..before.size {
    after[i] == before[i].with_slot(screen, Slot {
      ..before[i].on(screen),
      rect: after[i].on(screen).rect,
    }) and (not before[i].is_pinned or after[i] == before[i])
  }
}

pub spec fn only_row_differs(before: Slot, after: Slot) -> Bool {
  same_but_row(before.rect, after.rect)
    and after.moved_in == before.moved_in
    and match before.adjustment {
      :hand_moved(_) => after.adjustment is :hand_moved(_)
      else => after.adjustment == before.adjustment
    }
}

// Nothing about the tile differs, but that it may be higher if it isn't pinned.
pub spec fn has_only_risen(was: Tile, now: Tile) -> Bool {
  is_same_tile(was, now)
    and every screen: Screen { has_only_risen_on(was.on(screen), now.on(screen)) }
}

pub spec fn has_only_risen_on(was: Slot, now: Slot) -> Bool {
  now == Slot { ..was, rect: Rect { ..was.rect, y: now.rect.y } } and now.rect.y <= was.rect.y
}

// Each tile that was above another still is.
pub spec fn keeps_all_order(before: [Tile], after: [Tile], screen: Screen) -> Bool {
  after.size == before.size and every i, upper in before {
    every j, lower in before {
      if is_above(upper.on(screen).rect, lower.on(screen).rect) {
        is_above(after[i].on(screen).rect, after[j].on(screen).rect)
      }
    }
  }
}

// A recorded order is the same as before, for the tiles that are still there.
pub spec fn keeps_set_order(before: Board, after: Board, screen: Screen) -> Bool {
  after.is_set_as_it_stands(screen) == before.is_set_as_it_stands(screen) and every a: Str {
    every b: Str {
      before.is_set_as_it_stands(screen)
        or after.has_set_above(a, b, screen)
          == (before.has_set_above(a, b, screen)
            and after.tile(a) is not none
            and after.tile(b) is not none)
    }
  }
}

// Placing.

// Guesses aside, tile `i` isn't changed, and no other is moved or resized onto its cells. A guess
// at a tile that was moved after `base` still resizes it, where it is.
pub spec fn is_not_aimed_at(
  tiles: [Tile],
  screen: Screen,
  base: Int,
  changes: [Change],
  i: Int,
) -> Bool {
  0 <= i < tiles.size
    and changes.size == tiles.size
    and changes[i].certain_part() == Change {}
    and every j, change in changes {
      change.certain_part() == Change {}
        or (change.is_guess and tiles[j].on(screen).moved_in <= base)
        or apart(
          change.certain_part().applied_to(tiles[j].on(screen).rect, screen),
          tiles[i].on(screen).rect,
        )
    }
}

// Wrapping.

pub spec fn is_in_step(tile: Tile, screen: Screen, rect: Rect) -> Bool {
  slot = tile.on(screen)
  match slot.adjustment {
    :automatic => rect.w == min(tile.wide.rect.w, screen.columns) and rect.h == tile.wide.rect.h
    :sized => rect.w == slot.rect.w and rect.h == slot.rect.h
    :hand_moved(_) => same_but_row(rect, slot.rect)
  }
}

// Everything on wide counts as having been put there by hand.
pub spec fn is_still_as_adjusted(was: Slot, now: Slot, screen: Screen) -> Bool {
  (from, to) = (was.rect, now.rect)
  now.adjustment == was.adjustment and now.moved_in == was.moved_in and match was.adjustment {
    _ if screen is :wide => same_but_row(from, to) and to.y <= from.y
    :automatic => true
    :sized => to.w == from.w and to.h == from.h
    :hand_moved(_) => same_but_row(from, to)
  }
}

// The same tiles are there, with what was done to them by hand, and only that screen differs.
pub spec fn keeps_each_tile(before: Board, after: Board, screen: Screen) -> Bool {
  every id: Str {
    if before.tile(id) is some(was) {
      after.tile(id) is some(now)
        and is_same_tile(was, now)
        and is_still_as_adjusted(was.on(screen), now.on(screen), screen)
        and every other: Screen { other == screen or now.on(other) == was.on(other) }
    } else {
      after.tile(id) is none
    }
  }
}

// The `newcomers` are the tiles that a wrap is told may take a new place. merge_terms.stet says
// which those are, for a whole edit.
spec fn wrap_places_anew(tile: Tile, screen: Screen, newcomers: Set<TileId>) -> Bool {
  newcomers.has(tile.id) and not is_hand_moved(tile, screen)
}

spec fn wrap_may_reorder(tile: Tile, screen: Screen, newcomers: Set<TileId>) -> Bool {
  tile.is_pinned or wrap_places_anew(tile, screen, newcomers)
}

// No tile that was above a hand-moved one is now below it, nor the other way round, unless that
// could conflict with the order that's set.
pub spec fn keeps_sides(
  before: Board,
  after: Board,
  screen: Screen,
  newcomers: Set<TileId>,
) -> Bool {
  every a: Str {
    every b: Str {
      if before.tile(a) is some(upper)
          and before.tile(b) is some(lower)
          and (is_hand_moved(upper, screen) or is_hand_moved(lower, screen))
          and not wrap_may_reorder(upper, screen, newcomers)
          and not wrap_may_reorder(lower, screen, newcomers)
          and before.has_above(a, b, screen) {
        not after.has_above(b, a, screen) or has_crowded_pair(before, after, screen)
      }
    }
  }
}

// If the tile was hand-moved and in the top row, it leaves only for one that's set above it.
pub spec fn keeps_top_row(before: Board, after: Board, screen: Screen, id: Str) -> Bool {
  if before.tile(id) is some(was)
      and after.tile(id) is some(now)
      and is_hand_moved(was, screen)
      and was.on(screen).rect.y == 0 {
    now.on(screen).rect.y == 0 or any upper: Str { is_crowded(before, after, screen, upper, id) }
  }
}

// A recorded pair is released just if one of the two takes a new place, or passes the other's pin.
pub spec fn releases_only_exceptions(
  before: Board,
  after: Board,
  screen: Screen,
  newcomers: Set<TileId>,
) -> Bool {
  after.is_set_as_it_stands(screen) == before.is_set_as_it_stands(screen)
    and (every other: Screen { other == screen or keeps_set_order(before, after, other) })
    and every a: Str {
      every b: Str {
        lasts = before.has_set_above(a, b, screen)
          and before.tile(a) is some(upper)
          and before.tile(b) is some(lower)
          and not wrap_places_anew(upper, screen, newcomers)
          and not wrap_places_anew(lower, screen, newcomers)
          and not ((upper.is_pinned or lower.is_pinned) and after.has_above(b, a, screen))
        after.is_set_as_it_stands(screen) or after.has_set_above(a, b, screen) == lasts
      }
    }
}

// The two have a set order and stood side by side, and one has got wider. Only then can that order
// conflict with where the tiles were.
pub spec fn is_crowded(
  before: Board,
  after: Board,
  screen: Screen,
  upper: Str,
  lower: Str,
) -> Bool {
  after.has_set_above(upper, lower, screen)
    and not before.has_above(upper, lower, screen)
    and (is_wider(before, after, screen, upper) or is_wider(before, after, screen, lower))
}

pub spec fn is_wider(before: Board, after: Board, screen: Screen, id: Str) -> Bool {
  before.tile(id) is some(was)
    and after.tile(id) is some(now)
    and now.on(screen).rect.w > was.on(screen).rect.w
}

pub spec fn has_crowded_pair(before: Board, after: Board, screen: Screen) -> Bool {
  any a: Str {
    any b: Str { is_crowded(before, after, screen, a, b) }
  }
}

// `is_crowded`, for a layout that isn't on the board yet.
spec fn crowds(tiles: [Tile], rects: [Rect], screen: Screen, pair: Pair) -> Bool {
  if pair.upper >= tiles.size or pair.lower >= tiles.size or rects.size != tiles.size {
    return false
  }

  (upper, lower) = (tiles[pair.upper].on(screen).rect, tiles[pair.lower].on(screen).rect)
  not is_above(upper, lower) and (rects[pair.upper].w > upper.w or rects[pair.lower].w > lower.w)
}

// Restoring.

// Titles aside, the two have the same layouts, with the same adjustments and the same order set by
// hand.
pub spec fn looks_like(board: Board, earlier: Board) -> Bool {
  board.tiles.size == earlier.tiles.size and every screen: Screen {
    (screen is :wide or board.order(screen) == earlier.order(screen))
      and every i, was in earlier.tiles {
        now = board.tiles[i]
        now.identity() == was.identity()
          and now.is_pinned == was.is_pinned
          and now.on(screen).rect == was.on(screen).rect
          and now.on(screen).adjustment == was.on(screen).adjustment
      }
  }
}

// The tile has the column and size that were chosen for it, as far as any were on this screen.
pub spec fn keeps_choices(was: Slot, now: Slot, screen: Screen) -> Bool {
  match was.adjustment {
    _ if screen is :wide => same_but_row(was.rect, now.rect)
    :automatic => now.adjustment is :automatic
    :sized => now.adjustment is :sized and now.rect.w == was.rect.w and now.rect.h == was.rect.h
    :hand_moved(_) => now.adjustment is :hand_moved(_) and same_but_row(was.rect, now.rect)
  }
}

pub spec fn releases_no_pair(before: Board, after: Board) -> Bool {
  has_recorded_order(after) and every screen: Screen {
    every a: Str {
      every b: Str {
        if before.has_set_above(a, b, screen) { after.has_set_above(a, b, screen) }
      }
    }
  }
}
