// The terms that the claims in undo.stet are written in. None of this runs.
//
// `before` is the board that the undo arrived at.
part of undo

spec fn did(given: Undo, tile: Identity, kind: Kind) -> Bool {
  given.effects.has(Effect { tile, kind })
}

spec fn stands(given: Undo, tile: Identity, kind: Kind, screen: Screen) -> Bool {
  given.later.changes.has((Effect { tile, kind }, screen))
}

spec fn is_changed_since(given: Undo, tile: Identity, screen: Screen) -> Bool {
  stands(given, tile, :moved, screen)
    or stands(given, tile, :resized, screen)
    or stands(given, tile, :reset, screen)
}

// No later change stands but retitles, and none of those has a tile skipped.
spec fn only_harmless_retitles_stand(given: Undo) -> Bool {
  every (effect, _) in given.later.changes {
    is_new = did(given, effect.tile, :added) and given.earlier.find_same(effect.tile) is none
    effect.kind is :retitled and not is_new and not did(given, effect.tile, :retitled)
  }
}

// Each tile has the title that it had before the revision, unless a later retitle of it stands.
spec fn has_the_right_titles(before: Board, after: Board, given: Undo) -> Bool {
  after.tiles.size == given.earlier.tiles.size and every i, was in given.earlier.tiles {
    is_retitled = any (effect, _) in given.later.changes { effect.tile == was.identity() }
    if is_retitled and not was.is_pinned and before.find_same(was.identity()) is some(index) {
      after.tiles[i].title == before.tiles[index].title
    } else {
      after.tiles[i].title == was.title
    }
  }
}

// The revision added the tile, and no later change to it stands.
spec fn may_go(given: Undo, tile: Identity) -> Bool {
  did(given, tile, :added) and every screen: Screen {
    not is_changed_since(given, tile, screen) and not stands(given, tile, :retitled, screen)
  }
}

// The revision removed a tile with this title, and no later removal of it stands.
spec fn may_return(given: Undo, tile: Tile) -> Bool {
  did(given, tile.identity(), :removed)
    and (every screen: Screen { not stands(given, tile.identity(), :removed, screen) })
    and has_earlier_title(given, tile)
}

// The revision retitled the tile, and no later retitle of it stands.
spec fn may_get_title_back(given: Undo, tile: Identity) -> Bool {
  did(given, tile, :retitled)
    and every screen: Screen { not stands(given, tile, :retitled, screen) }
}

spec fn has_earlier_title(given: Undo, tile: Tile) -> Bool {
  given.earlier.tile(tile.id) is some(was) and was.title == tile.title
}

// Only such a tile's title changes, and then to the one that it had before the revision.
spec fn remains(given: Undo, was: Tile, now: Tile) -> Bool {
  is_same_but_title(was, now)
    and (now.title == was.title
      or (may_get_title_back(given, was.identity()) and has_earlier_title(given, now)))
}

// No other tile comes or goes, and one that returns is newly added.
spec fn has_the_right_tiles(before: Board, after: Board, given: Undo) -> Bool {
  every id: Str {
    (was, now) = (before.tile(id), after.tile(id))
    (was is some(first) and now is some(last) and remains(given, first, last))
      or ((was is not some(gone) or may_go(given, gone.identity()))
        and (now is not some(new) or (may_return(given, new) and new.added_in == after.revision)))
  }
}

// The revision moved, resized or reset the tile on this screen, and no later change to it stands
// there.
spec fn may_put_back(given: Undo, tile: Identity, screen: Screen) -> Bool {
  screen == given.screen
    and (did(given, tile, :moved) or did(given, tile, :resized) or did(given, tile, :reset))
    and not is_changed_since(given, tile, screen)
}

// Otherwise it keeps the column and size that it was given. And if its move on wide stands, it goes
// no lower there.
spec fn overrides_nothing(before: Board, after: Board, given: Undo) -> Bool {
  every id: Str {
    if before.tile(id) is some(was) and not may_go(given, was.identity()) {
      after.tile(id) is some(now)
        and (not stands(given, was.identity(), :moved, :wide) or now.wide.rect.y <= was.wide.rect.y)
        and every screen: Screen {
          may_put_back(given, was.identity(), screen)
            or keeps_choices(was.on(screen), now.on(screen), screen)
        }
    }
  }
}

// The revision changed more than the tile's title.
spec fn names(given: Undo, id: Str) -> Bool {
  any effect in given.effects { effect.tile.id == id and effect.kind is not :retitled }
}

spec fn is_bystander(before: Board, given: Undo, id: Str) -> Bool {
  not names(given, id) and before.tile(id) is some(tile) and not tile.is_pinned
}

// Two tiles keep their set order, if the revision at most retitled them and neither is pinned.
spec fn keeps_others_order(before: Board, after: Board, given: Undo) -> Bool {
  has_recorded_order(after) and every screen: Screen {
    every a: Str {
      every b: Str {
        if before.has_set_above(a, b, screen)
            and is_bystander(before, given, a)
            and is_bystander(before, given, b) {
          after.has_set_above(a, b, screen)
        }
      }
    }
  }
}

spec fn refuses_retitled_since(given: Undo, refused: Map<Identity, Reason>) -> Bool {
  every effect in given.effects {
    effect.kind is not :retitled
      or may_get_title_back(given, effect.tile)
      or refused.has(effect.tile)
  }
}

// The undo has no wish for the tile on this screen.
spec fn stays(given: Undo, refused: Map<Identity, Reason>, tile: Identity, screen: Screen) -> Bool {
  refused.has(tile) or given.wish(tile, screen) is :stay
}

// The same tiles are there, and on this screen those that stay keep what was chosen for them.
spec fn keeps_the_rest(
  before: [Tile],
  after: [Tile],
  given: Undo,
  refused: Map<Identity, Reason>,
  screen: Screen,
) -> Bool {
  after.size == before.size and every i, was in before {
    is_same_tile(was, after[i])
      and if stays(given, refused, was.identity(), screen) {
        keeps_choices(was.on(screen), after[i].on(screen), screen)
      }
  }
}

spec fn lowers_no_move(before: [Tile], after: [Tile], given: Undo) -> Bool {
  after.size == before.size and every i, was in before {
    if stands(given, was.identity(), :moved, :wide) { after[i].wide.rect.y <= was.wide.rect.y }
  }
}

// A set pair lasts, unless it's on this screen and has a pinned tile or a newcomer.
spec fn keeps_held_pairs(
  before: Board,
  after: Board,
  screen: Screen,
  newcomers: Set<TileId>,
) -> Bool {
  has_recorded_order(after) and every other: Screen {
    every a: Str {
      every b: Str {
        if before.has_set_above(a, b, other)
            and before.tile(a) is some(upper)
            and before.tile(b) is some(lower) {
          is_free =
            upper.is_pinned or lower.is_pinned or newcomers.has(upper.id) or newcomers.has(lower.id)
          after.has_set_above(a, b, other) or (other == screen and is_free)
        }
      }
    }
  }
}

proof fn wrap_keeps_others_order(
  before: Board,
  unwrapped: Board,
  after: Board,
  given: Undo,
  screen: Screen,
  newcomers: Set<TileId>,
) {
  require keeps_others_order(before, unwrapped, given)
  require only_screen_differs(before.tiles, unwrapped.tiles, screen)
  require keeps_each_tile(unwrapped, after, screen)
  require keeps_held_pairs(unwrapped, after, screen, newcomers)
  require every id in newcomers { names(given, id) }
  claim keeps_others_order(before, after, given)
}
