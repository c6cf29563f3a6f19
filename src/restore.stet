// How a board puts tiles back as they were, for an undo.
part of board

pub fn Board.find_same(self, tile: Identity) -> Size? {
  index = try @find(tile.id)
  if @tiles[index].identity() == tile { index } else { none }
}

// Makes a new revision in which every screen is as it was on the `earlier` board. The `moved` tiles
// count as deliberately moved on that screen, and the `retitled` ones keep the titles that they
// have.
// allow(slow-guard): an undo compares the pins once, and there are at most `max_tiles`
pub fn Board.go_back_to(
  edit self,
  earlier: Board,
  screen: Screen,
  moved: Set<Identity>,
  retitled: Set<Identity>,
) {
  require earlier.tiles.filter(tile => tile.is_pinned) == @tiles.filter(tile => tile.is_pinned)
  claim @revision == old @revision + 1 and looks_like(self, earlier)
  claim every i, was in earlier.tiles {
    if retitled.has(was.identity())
        and not was.is_pinned
        and (old self).find_same(was.identity()) is some(index) {
      @tiles[i].title == (old @tiles)[index].title
    } else {
      @tiles[i].title == was.title
    }
  }

  revision = @revision + 1
  tiles = earlier.tiles.map(was => {
    tile = was.identity()
    @restored(was, revision, if moved.has(tile) { screen } else { none }, retitled.has(tile))
  })

  proof same_are_pinned(earlier.tiles, tiles)
  self = Board { ..earlier, revision, tiles }
}

// Returns a tile as it was, but with the revisions that a stale edit has to be compared with.
fn Board.restored(self, was: Tile, revision: Size, moved_on: Screen?, keeps_title: Bool) -> Tile {
  if was.is_pinned { return was }
  index = @find_same(was.identity()) else return was.dated(revision, _ => revision)

  now = @tiles[index]
  titled = Tile { ..was, title: if keeps_title { now.title } else { was.title } }
  titled.dated(now.added_in, screen => if screen == moved_on {
    revision
  } else {
    now.on(screen).moved_in
  })
}

fn Tile.dated(self, added_in: Size, moved_in: fn(Screen) -> Size) -> Tile {
  Tile {
    ..self,
    added_in,
    first_added_in: @identity().first_added_in,
    wide: @wide.dated(:wide, moved_in(:wide)),
    medium: @medium.dated(:medium, moved_in(:medium)),
    narrow: @narrow.dated(:narrow, moved_in(:narrow)),
  }
}

// A tile that follows wide doesn't count as moved.
fn Slot.dated(self, screen: Screen, moved_in: Size) -> Slot {
  Slot { ..self, moved_in: if screen is :wide or @is_hand_moved() { moved_in } else { 0 } }
}

// Adds a removed tile again, at the bottom of each screen.
pub fn Board.bring_back(edit self, was: Tile) {
  require @find(was.id) is none and @tiles.size < max_tiles
  proved require has_recorded_order(self)
  claim @tile(was.id) is some(new)
    and new.identity() == was.identity()
    and new.title == was.title
    and new.added_in == @revision
  claim every other: Str { other == was.id or @tile(other) == (old self).tile(other) }
  claim releases_no_pair(old self, self)

  @add(was.id, was.title, was.wide.rect.w, was.wide.rect.h)
  @tiles[@tiles.size - 1].first_added_in = was.identity().first_added_in
}

// What an undo gives back to a tile on one screen, from the slot that it had. A place includes the
// size.
pub type Wish = stay | size(Slot) | place(Slot)

pub fn Wish.slot(self) -> Slot? {
  match self {
    :stay => none
    :size(was) | :place(was) => was
  }
}

pub fn Wish.follows_wide(self) -> Bool { @slot() is some(was) and not was.is_hand_moved() }

// A size comes with its column, since a resize may have shifted the tile.
fn Wish.applied_to(self, rect: Rect, screen: Screen) -> Rect {
  asked = match self {
    :stay => rect
    :size(was) => was.rect.at_row(rect.y)
    :place(was) => was.rect
  }

  if asked.x + asked.w > screen.columns { panic("a slot is from another screen") }
  asked
}

// Whether the tile is to get a size that reaches other columns.
pub fn Wish.widens(self, rect: Rect) -> Bool {
  self is :size(was) and (was.rect.x < rect.x or was.rect.x + was.rect.w > rect.x + rect.w)
}

// Records what was given back, once the tile is in its new place.
fn Tile.granted(self, screen: Screen, wish: Wish, revision: Size) -> Tile {
  if @is_pinned { return self }
  now = @on(screen)
  slot = match wish {
    :stay => now
    :size(was) => Slot { ..was, rect: now.rect }.dated(screen, now.moved_in)
    :place(was) => Slot { ..was, rect: now.rect }.dated(screen, revision)
  }

  @with_slot(screen, slot.with_anchor_here())
}

// Grants a wish for each tile. They push others as usual, but go around the firm ones as around
// pins. The `wanted` pairs end up in order, as far as they agree with each other.
pub fn Board.put_back_on_wide(edit self, wishes: [Wish], is_firm: [Bool], wanted: [Pair]) {
  require wishes.size == @tiles.size, is_firm.size == @tiles.size
  proved require has_recorded_order(self)
  claim only_screen_differs(old @tiles, @tiles, :wide)
  claim releases_no_pair(old self, self)
  claim every i, was in old @tiles {
    if was.is_pinned or is_firm[i] {
      @tiles[i].wide.rect == was.wide.rect
    } else {
      keeps_choices(wishes[i].slot() else was.wide, @tiles[i].wide, :wide)
    }
  }

  pieces = List.filled_by(wishes.size, i => {
    (now, wish) = (@tiles[i].wide.rect, wishes[i])
    if @tiles[i].is_pinned or is_firm[i] { return Piece { rect: now, stance: :pinned } }
    stance: Stance = if wish is :place(_) {
      :moved
    } else if wish.widens(now) {
      :resized
    } else {
      :loose
    }

    Piece { rect: wish.applied_to(now, :wide), stance }
  })

  @set_rects(:wide, restack.arrange_in_order(pieces, wanted))
  @tiles = List.filled_by(wishes.size, i => @tiles[i].granted(:wide, wishes[i], @revision))
  proof same_are_pinned(old @tiles, @tiles)
  proof same_pairs(old self, self, :wide)
  proof same_pairs(old self, self, :medium)
  proof same_pairs(old self, self, :narrow)
}

// Grants a wish for each tile, on a narrower screen. Those that get a place back swap their pairs
// for the `earlier` ones, as far as the other tiles' order allows.
pub fn Board.put_back(edit self, screen: Screen, wishes: [Wish], earlier: [Pair]) {
  require screen is not :wide and wishes.size == @tiles.size
  proved require has_recorded_order(self)
  claim has_recorded_order(self)
  claim only_screen_differs(old @tiles, @tiles, screen)
  claim every i, was in old @tiles {
    was.is_pinned
      or keeps_choices(wishes[i].slot() else was.on(screen), @tiles[i].on(screen), screen)
  }

  claim every other: Screen {
    every i, upper in old @tiles {
      every j, lower in old @tiles {
        is_kept =
          other != screen or (wishes[i] is :stay and wishes[j] is :stay and not lower.is_pinned)
        if is_kept and (old self).has_set_above(upper.id, lower.id, other) {
          @has_set_above(upper.id, lower.id, other)
        }
      }
    }
  }

  kept = @ordered_pairs(screen).filter(pair => not places_either(wishes, pair))
  returning = earlier.filter(pair => places_either(wishes, pair))
  layers = List.filled_by(wishes.size, i => @tiles[i].layer(screen, wishes[i]))
  rects = restack.restack(layers, kept + returning)
  @set_order(screen, :recorded(kept.filter(pair => not pair.is_reversed(rects))))

  prove every pair in kept {
    if wishes[pair.upper] is :stay
        and wishes[pair.lower] is :stay
        and not @tiles[pair.lower].is_pinned {
      @order(screen).pairs().has(pair)
    }
  }

  @set_rects(screen, rects)
  @tiles = List.filled_by(wishes.size, i => @tiles[i].granted(screen, wishes[i], @revision))
  proof same_are_pinned(old @tiles, @tiles)
  proof pairs_by_id(self, screen)
  prove every other: Screen {
    if other != screen { keeps_set_order(old self, self, other) }
  } by {
    same_pairs(old self, self, other)
  }

  @set_again(screen, returning)
}

// Sets these pairs too, without moving a tile. It leaves out any that's reversed or on a circle.
// allow(slow-guard): it goes through the pairs that it requires to be valid anyway
pub fn Board.set_again(edit self, screen: Screen, earlier: [Pair]) {
  require screen is not :wide
  require earlier.all(
    pair => pair.upper < @tiles.size and pair.lower < @tiles.size and pair.upper != pair.lower
  )
  proved require has_recorded_order(self)
  claim @tiles == old @tiles and releases_no_pair(old self, self)

  (kept, rects) = (@ordered_pairs(screen), @rects(screen))
  known = Set.of(kept)
  missing = earlier.filter(pair => not known.has(pair) and not pair.is_reversed(rects))
  @set_order(screen, :recorded(kept + hand_order.clear_of_circles(kept, missing, @tiles.size)))
  proof pairs_by_id(self, screen)
  prove every other: Screen {
    if other != screen { keeps_set_order(old self, self, other) }
  }
}

pub fn places_either(wishes: [Wish], pair: Pair) -> Bool {
  wishes[pair.upper] is :place(_) or wishes[pair.lower] is :place(_)
}

fn Tile.layer(self, screen: Screen, wish: Wish) -> Layer {
  Slot { rect: now, adjustment, .. } = @on(screen)
  if @is_pinned { return Layer { rect: now, was: now, rank: :pinned } }
  rank: Rank = if wish is not :stay {
    :put_back
  } else if adjustment is :hand_moved(_) {
    :hand_moved
  } else {
    :other
  }

  Layer {
    rect: wish.applied_to(now, screen),
    was: if wish is :place(_) { none } else { now },
    rank,
  }
}
