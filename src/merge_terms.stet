// The terms that the claims in merge.stet are written in. None of this runs.
//
// `before` is the board that the edit arrived at, and `steps` are those that have been replayed.
part of merge

// An editor can't change a tile that's pinned, or that their copy didn't have.
spec fn may_change(before: Board, base: Int, tile: Tile) -> Bool {
  not tile.is_pinned and not base < tile.added_in <= before.revision
}

spec fn Step.removes(self, id: Str) -> Bool { self is :remove(named) and named == id }

spec fn Step.adds(self, tile: Tile) -> Bool {
  self is :add(new) and new.id == tile.id and new.title == tile.title and not tile.is_pinned
}

// The tile that had this id before the edit, unless the edit removes it.
spec fn survivor(before: Board, base: Int, steps: [Step], id: Str) -> Tile? {
  was = try before.tile(id)
  if may_change(before, base, was) and steps.any(step => step.removes(id)) { none } else { was }
}

// A tile is gone just if the edit removes it, and any other that's there is one that the edit adds.
spec fn has_the_right_tiles(before: Board, after: Board, base: Int, steps: [Step]) -> Bool {
  every id: Str {
    if survivor(before, base, steps, id) is some(was) {
      after.tile(id) is some(now) and is_same_tile(was, now)
    } else if after.tile(id) is some(new) {
      new.added_in == after.revision and steps.any(step => step.adds(new))
    }
  }
}

// An id that the edit adds is there, unless it removes that id too, or says that there was no room.
spec fn has_each_new_tile(after: Board, steps: [Step], skipped: [Skipped]) -> Bool {
  every step in steps {
    if step is :add(new) {
      after.tile(new.id) is not none
        or steps.any(other => other.removes(new.id))
        or skipped.has(Skipped { tile: new.id, reason: :full })
    }
  }
}

spec fn Step.resets(self, id: Str) -> Bool { self is :reset(named) and named == id }

spec fn Step.surely_moves(self, id: Str) -> Bool {
  self is :place(wanted) and any (named, change) in wanted {
    named == id and change.position is not none and not change.is_guess
  }
}

spec fn Step.places_a_tile(self) -> Bool {
  (self is :add(new) and new.position is not none) or (self is :place(wanted) and wanted.size > 0)
}

// The edit is for another screen, or only adds at the bottom, removes and resets.
spec fn Edit.places_nothing_on(self, screen: Screen) -> Bool {
  screen != @screen or not @steps.any(step => step.places_a_tile())
}

spec fn is_reset(before: Board, given: Edit, steps: [Step], was: Tile) -> Bool {
  may_change(before, given.base, was) and steps.any(step => step.resets(was.id))
}

spec fn is_moved_on_wide(before: Board, given: Edit, steps: [Step], was: Tile) -> Bool {
  given.screen is :wide
    and may_change(before, given.base, was)
    and steps.any(step => step.surely_moves(was.id))
}

// On a screen where the edit places nothing, only a reset undoes what was done by hand.
spec fn keeps_adjustments(before: Board, after: Board, given: Edit, steps: [Step]) -> Bool {
  every screen: Screen {
    every id: Str {
      if given.places_nothing_on(screen)
          and survivor(before, given.base, steps, id) is some(was)
          and not (screen == given.screen and is_reset(before, given, steps, was)) {
        after.tile(id) is some(now) and is_still_as_adjusted(was.on(screen), now.on(screen), screen)
      }
    }
  }
}

// README.md's two exceptions to the order that was set by hand. A new tile has no order to keep.
spec fn may_change_sides(before: Board, given: Edit, was: Tile, screen: Screen) -> Bool {
  was.is_pinned
    or (screen == given.screen and is_reset(before, given, given.steps, was))
    or (is_moved_on_wide(before, given, given.steps, was) and not is_hand_moved(was, screen))
}

// On such a screen, no other tile changes sides of a hand-moved one, or on wide of any.
spec fn keeps_order_set_by_hand(before: Board, after: Board, given: Edit, screen: Screen) -> Bool {
  every a: Str {
    every b: Str {
      if given.places_nothing_on(screen)
          and survivor(before, given.base, given.steps, a) is some(upper)
          and survivor(before, given.base, given.steps, b) is some(lower)
          and (screen is :wide or is_hand_moved(upper, screen) or is_hand_moved(lower, screen))
          and not may_change_sides(before, given, upper, screen)
          and not may_change_sides(before, given, lower, screen)
          and before.has_above(a, b, screen) {
        not after.has_above(b, a, screen)
      }
    }
  }
}

// Until such a screen is wrapped again, no tile on it passes another.
spec fn keeps_all_order(
  before: Board,
  after: Board,
  given: Edit,
  steps: [Step],
  screen: Screen,
) -> Bool {
  every a: Str {
    every b: Str {
      if given.places_nothing_on(screen)
          and survivor(before, given.base, steps, a) is not none
          and survivor(before, given.base, steps, b) is not none
          and before.has_above(a, b, screen) {
        after.has_above(a, b, screen)
      }
    }
  }
}

// `may_change`, partway through an edit, whose own new tiles count as seen.
spec fn is_changeable(board: Board, base: Int, id: Str) -> Bool {
  board.tile(id) is some(tile) and not tile.is_pinned and not base < tile.added_in < board.revision
}
