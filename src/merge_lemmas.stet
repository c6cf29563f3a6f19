// Carries what `Board.follow_wide` claims of one wrap over to a whole edit or unpin. None of this
// runs.
//
// `before` is the board that the change arrived at, `unwrapped` is the one just before a screen is
// wrapped, and `after` is the one just after.
part of merge

spec fn has_followed_wide(
  unwrapped: Board,
  after: Board,
  screen: Screen,
  newcomers: Set<TileId>,
) -> Bool {
  screen is not :wide
    and keeps_each_tile(unwrapped, after, screen)
    and keeps_sides(unwrapped, after, screen, newcomers)
    and (every id: Str { keeps_top_row(unwrapped, after, screen, id) })
    and releases_only_exceptions(unwrapped, after, screen, newcomers)
}

// What a wrap does to each of the other screens.
spec fn is_unchanged_on(unwrapped: Board, after: Board, screen: Screen) -> Bool {
  after.is_set_as_it_stands(screen) == unwrapped.is_set_as_it_stands(screen) and every a: Str {
    is_same = match (unwrapped.tile(a), after.tile(a)) {
      (some(was), some(now)) => is_same_tile(was, now) and now.on(screen) == was.on(screen)
      (was, now) => was is none and now is none
    }

    is_same and every b: Str {
      after.has_set_above(a, b, screen) == unwrapped.has_set_above(a, b, screen)
    }
  }
}

proof fn leaves_other_screen(
  before: Board,
  unwrapped: Board,
  after: Board,
  screen: Screen,
  other: Screen,
) {
  require other != screen and keeps_each_tile(unwrapped, after, screen)
  require keeps_set_order(unwrapped, after, other)
  claim is_unchanged_on(unwrapped, after, other)
  claim every a: Str {
    every b: Str {
      if is_crowded(before, unwrapped, other, a, b) { is_crowded(before, after, other, a, b) }
    }
  }
}

// What `merge` claims of one screen's order.
spec fn has_kept_order(before: Board, after: Board, given: Edit, screen: Screen) -> Bool {
  opaque

  keeps_order_set_by_hand(before, after, given, screen)
    and order_lasts(before, after, given, screen)
}

// The edit's steps have been replayed, and the screen hasn't been wrapped since.
spec fn awaits_wrap(before: Board, unwrapped: Board, given: Edit, screen: Screen) -> Bool {
  opaque

  passes_no_tile(before, unwrapped, given, given.steps, screen)
    and keeps_survivors_order(before, unwrapped, given, given.steps, screen)
}

proof fn replayed(before: Board, unwrapped: Board, given: Edit) {
  claim every screen: Screen {
    if passes_no_tile(before, unwrapped, given, given.steps, screen)
        and keeps_survivors_order(before, unwrapped, given, given.steps, screen) {
      awaits_wrap(before, unwrapped, given, screen)
        and has_kept_order(before, unwrapped, given, screen)
    }
  }
}

proof fn still_merged(
  before: Board,
  unwrapped: Board,
  after: Board,
  given: Edit,
  skipped: [Skipped],
) {
  require is_merged_so_far(before, unwrapped, given, given.steps, skipped)
  require has_only_wrapped(unwrapped, after)
  claim is_merged_so_far(before, after, given, given.steps, skipped)
}

// The screen awaits its wrap, and each of the newcomers is a tile that the edit adds or gives a new
// place.
spec fn is_ready_to_wrap(
  before: Board,
  unwrapped: Board,
  given: Edit,
  screen: Screen,
  newcomers: Set<TileId>,
) -> Bool {
  has_the_right_tiles(before, unwrapped, given.base, given.steps)
    and keeps_adjustments(before, unwrapped, given, given.steps)
    and awaits_wrap(before, unwrapped, given, screen)
    and every id in newcomers {
      if survivor(before, given.base, given.steps, id) is some(was) {
        is_moved_on_wide(before, given, given.steps, was)
          or (screen == given.screen and is_reset(before, given, given.steps, was))
      }
    }
}

proof fn wrap_after_edit(
  before: Board,
  unwrapped: Board,
  after: Board,
  given: Edit,
  screen: Screen,
  newcomers: Set<TileId>,
) {
  claim if has_followed_wide(unwrapped, after, screen, newcomers)
      and is_ready_to_wrap(before, unwrapped, given, screen, newcomers) {
    has_kept_order(before, after, given, screen)
  }

  claim every other: Screen {
    if other != screen and has_followed_wide(unwrapped, after, screen, newcomers) {
      (has_kept_order(before, after, given, other)
          or not has_kept_order(before, unwrapped, given, other))
        and (awaits_wrap(before, after, given, other)
          or not awaits_wrap(before, unwrapped, given, other))
    }
  } by {
    other_screen_after_edit(before, unwrapped, after, given, screen, other)
  }

  if not has_followed_wide(unwrapped, after, screen, newcomers) { return }
  if not is_ready_to_wrap(before, unwrapped, given, screen, newcomers) { return }
  prove every a: Str {
    every b: Str {
      if given.places_nothing_on(screen) and is_crowded(unwrapped, after, screen, a, b) {
        is_crowded(before, after, screen, a, b)
      }
    }
  }

  prove keeps_order_set_by_hand(before, after, given, screen)
  prove order_lasts(before, after, given, screen)
}

proof fn other_screen_after_edit(
  before: Board,
  unwrapped: Board,
  after: Board,
  given: Edit,
  screen: Screen,
  other: Screen,
) {
  require other != screen and keeps_each_tile(unwrapped, after, screen)
  require keeps_set_order(unwrapped, after, other)
  claim if has_kept_order(before, unwrapped, given, other) {
    has_kept_order(before, after, given, other)
  }

  claim if awaits_wrap(before, unwrapped, given, other) { awaits_wrap(before, after, given, other) }

  leaves_other_screen(before, unwrapped, after, screen, other)
}

// What an unpin does to a screen before it's wrapped again.
spec fn has_only_closed_gaps(before: Board, after: Board, screen: Screen) -> Bool {
  opaque

  not after.is_set_as_it_stands(screen) and every a: Str {
    is_no_lower(before, after, screen, a)
      and is_hand_moved_alike(before, after, screen, a)
      and every b: Str {
        after.has_set_above(a, b, screen) == before.has_set_above(a, b, screen)
          and if before.has_above(a, b, screen) { after.has_above(a, b, screen) }
      }
  }
}

spec fn is_hand_moved_alike(before: Board, after: Board, screen: Screen, id: Str) -> Bool {
  if before.tile(id) is some(was) and after.tile(id) is some(now) {
    is_hand_moved(was, screen) == is_hand_moved(now, screen)
  }
}

proof fn pin_changed(before: Board, unwrapped: Board) {
  require every screen: Screen { keeps_all_order(before.tiles, unwrapped.tiles, screen) }
  require unwrapped.tiles.size == before.tiles.size and every i, was in before.tiles {
    now = unwrapped.tiles[i]
    now.id == was.id and every screen: Screen {
      (from, to) = (was.on(screen).rect, now.on(screen).rect)
      same_but_row(from, to)
        and to.y <= from.y
        and is_hand_moved(was, screen) == is_hand_moved(now, screen)
    }
  }

  require every screen: Screen {
    every a: Str {
      every b: Str {
        unwrapped.has_set_above(a, b, screen) == before.has_set_above(a, b, screen)
      }
    }
  }

  claim every screen: Screen { keeps_order_through_pin(before, unwrapped, screen) }
  claim every screen: Screen {
    unwrapped.is_set_as_it_stands(screen) or has_only_closed_gaps(before, unwrapped, screen)
  }
}

proof fn wrap_after_unpin(
  before: Board,
  unwrapped: Board,
  after: Board,
  screen: Screen,
  newcomers: Set<TileId>,
) {
  require has_only_closed_gaps(before, unwrapped, screen)
  require newcomers.is_empty() and has_followed_wide(unwrapped, after, screen, newcomers)
  claim keeps_order_through_pin(before, after, screen)
  claim every other: Screen {
    if other != screen {
      (keeps_order_through_pin(before, after, other)
          or not keeps_order_through_pin(before, unwrapped, other))
        and (has_only_closed_gaps(before, after, other)
          or not has_only_closed_gaps(before, unwrapped, other))
    }
  } by {
    other_screen_after_unpin(before, unwrapped, after, screen, other)
  }

  prove every a: Str {
    every b: Str {
      if is_crowded(unwrapped, after, screen, a, b) { is_crowded(before, after, screen, a, b) }
    }
  }
}

proof fn other_screen_after_unpin(
  before: Board,
  unwrapped: Board,
  after: Board,
  screen: Screen,
  other: Screen,
) {
  require other != screen and keeps_each_tile(unwrapped, after, screen)
  require keeps_set_order(unwrapped, after, other)
  claim if keeps_order_through_pin(before, unwrapped, other) {
    keeps_order_through_pin(before, after, other)
  }

  claim if has_only_closed_gaps(before, unwrapped, other) {
    has_only_closed_gaps(before, after, other)
  }

  leaves_other_screen(before, unwrapped, after, screen, other)
}
