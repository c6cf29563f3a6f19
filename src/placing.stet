// How a board moves and resizes tiles on one screen, and pushes others aside for them.
part of board

pub data Position { x: Column, y: Size }
pub data Extent { w: Width, h: Height }

// What an editor deliberately did to one tile.
pub data Change {
  position: Position? = none,
  extent: Extent? = none,
  // The tile changed rows, and may only have been pushed. So its size is sure, but not its place.
  is_guess: Bool = false,
}

pub fn Change.certain_part(self) -> Change {
  claim result.extent == @extent and not result.is_guess
  claim result.position == if @is_guess { none } else { @position }

  if @is_guess { Change { extent: @extent } } else { self }
}

// A move and a resize may each fit and not both together, so the result is shifted left to fit.
pub fn Change.applied_to(self, rect: Rect, screen: Screen) -> Rect {
  claim fits(result, screen)
  claim if @extent is some(asked) {
    result.h == asked.h and (asked.w > screen.columns or result.w == asked.w)
  }

  claim if @position is some(asked) {
    result.y == asked.y and (asked.x + result.w > screen.columns or result.x == asked.x)
  }

  claim if @extent is none and fits(rect, screen) { result.w == rect.w and result.h == rect.h }
  claim if @position is none {
    result.y == rect.y and (rect.x + result.w > screen.columns or result.x == rect.x)
  }

  w = min(@extent?.w else rect.w, screen.columns)
  x = min(@position?.x else rect.x, screen.columns - w)
  Rect { x, y: @position?.y else rect.y, w, h: @extent?.h else rect.h }
}

// Whether someone moved the tile after revision `base`, which this revision's editor started from.
pub fn Board.has_unseen_move(self, slot: Slot, base: Size) -> Bool {
  base < slot.moved_in < @revision
}

// A guess gives way to a move of the same tile that the editor hadn't seen.
pub fn Board.accepted_part(self, slot: Slot, base: Size, change: Change) -> Change {
  if @has_unseen_move(slot, base) { change.certain_part() } else { change }
}

// Makes the changes together, on one screen. There's one for each tile, and most are empty.
pub fn Board.place(edit self, screen: Screen, base: Size, changes: [Change]) {
  require changes.size == @tiles.size
  claim only_screen_differs(old @tiles, @tiles, screen)

  // A step that changes no tile leaves even the anchors alone.
  claim self == old self or any i, was in old @tiles {
    (old self).accepted_part(was.on(screen), base, changes[i]) != Change {}
  }

  // Any other sets the order on its own screen, and on that alone.
  claim every other: Screen {
    (other == screen and screen is not :wide) or keeps_set_order(old self, self, other)
  }

  claim every i, was in old @tiles {
    if screen is not :wide
        and (old self).accepted_part(was.on(screen), base, changes[i]) != Change {} {
      @is_set_as_it_stands(screen)
    }
  }

  // A deliberate change gives its tile the column and size that were asked for, and a move is
  // recorded.
  claim every i, was in old @tiles {
    if not was.is_pinned and not changes[i].is_guess {
      same_but_row(@tiles[i].on(screen).rect, changes[i].applied_to(was.on(screen).rect, screen))
        and (changes[i].position is none or @tiles[i].on(screen).moved_in == @revision)
    }
  }

  // A size is never in doubt.
  claim every i, tile in @tiles {
    if not tile.is_pinned and changes[i].extent is some(extent) {
      tile.on(screen).rect.w == min(extent.w, screen.columns) and tile.on(screen).rect.h == extent.h
    }
  }

  // A tile that the editor didn't touch keeps its column and size, and doesn't count as moved.
  claim every i, was in old @tiles {
    if changes[i] == Change {} { only_row_differs(was.on(screen), @tiles[i].on(screen)) }
  }

  // Nor does a guess take a tile from where an unseen move put it.
  claim every i, was in old @tiles {
    if base < was.on(screen).moved_in < @revision and changes[i].certain_part() == Change {} {
      only_row_differs(was.on(screen), @tiles[i].on(screen))
    }
  }

  // On a narrower screen, a tile that's moved is hand-moved, with its anchor where it lands.
  claim every i, tile in @tiles {
    if screen is not :wide
        and changes[i].certain_part().position is not none
        and not tile.is_pinned {
      tile.on(screen).adjustment == :hand_moved(tile.on(screen).rect)
    }
  }

  // Any change there, but for a guess that gave way, marks its tile as adjusted by hand.
  claim every i, was in old @tiles {
    is_accepted = not changes[i].is_guess or not base < was.on(screen).moved_in < @revision
    if screen is not :wide and not was.is_pinned {
      (changes[i].extent is none or @tiles[i].on(screen).adjustment is not :automatic)
        and (changes[i].position is none
          or not is_accepted
          or @tiles[i].on(screen).adjustment is :hand_moved(_))
    }
  }

  // A move that the editor hadn't seen isn't pushed down, unless they aimed a tile right at it.
  claim every i, was in old @tiles {
    if base < was.on(screen).moved_in < @revision
        and is_not_aimed_at(old @tiles, screen, base, changes, i) {
      @tiles[i].on(screen).rect.y <= was.on(screen).rect.y
    }
  }

  accepted =
    List.filled_by(changes.size, i => @accepted_part(@tiles[i].on(screen), base, changes[i]))
  if accepted.all(change => change == Change {}) { return }

  @set_order(screen, :as_it_stands)
  pieces = List.filled_by(changes.size, i => @piece_for(@tiles[i], screen, base, accepted[i]))

  // An unseen move that nothing was aimed at has no rival for its cells.
  prove every i, tile in @tiles {
    if base < tile.on(screen).moved_in < @revision
        and is_not_aimed_at(@tiles, screen, base, changes, i) {
      pieces[i].rect == tile.on(screen).rect
        and arrange.is_deliberate(pieces[i])
        and arrange.is_uncontested(pieces, i)
    }
  }

  @set_rects(screen, arrange.arrange(pieces))
  @tiles = List.filled_by(changes.size, i => @tiles[i].noting(screen, accepted[i], @revision))
  proof same_are_pinned(old @tiles, @tiles)  // Without this, the search takes far longer.

  // Without these, the order needs the prover's longer search.
  proof same_pairs(old self, self, :wide)
  prove every other: Screen {
    if other != screen { keeps_set_order(old self, self, other) }
  } by {
    same_pairs(old self, self, other)
  }

  // This screen's anchors are now where their tiles are, and the other screens' haven't changed.
  prove every i, tile in @tiles {
    every other: Screen {
      if other != screen {
        reserved(tile, other) == reserved((old @tiles)[i], other)
      } else if reserved(tile, screen) is some(place) {
        place == tile.on(screen).rect
      }
    }
  }
}

fn Board.piece_for(self, tile: Tile, screen: Screen, base: Size, change: Change) -> Piece {
  slot = tile.on(screen)
  if tile.is_pinned { return Piece { rect: slot.rect, stance: :pinned } }

  stance: Stance = if change.position is not none {
    if change.is_guess { :guessed } else { :moved }
  } else if change.extent is not none and not change.is_guess {
    :resized
  } else if @has_unseen_move(slot, base) {
    :held
  } else {
    :loose
  }

  Piece { rect: change.applied_to(slot.rect, screen), stance }
}

// Records what was deliberate about a change, once the tile is in its new place. Being pushed only
// takes an anchor along.
fn Tile.noting(self, screen: Screen, change: Change, revision: Size) -> Tile {
  if @is_pinned { return self }
  var slot = @on(screen).with_anchor_here()
  if change.position is not none { slot.moved_in = revision }
  if screen is not :wide {
    if change.position is not none {
      slot.adjustment = :hand_moved(slot.rect)
    } else if change.extent is not none and slot.adjustment is :automatic {
      slot.adjustment = :sized
    }
  }

  @with_slot(screen, slot)
}
