// The terms that the claims in merge.stet are written in. None of this runs.
//
// `before` is the board that the edit arrived at, and `steps` are those that have been replayed.
part of merge

// An editor can't change a tile that's pinned, or that their copy didn't have.
spec fn may_change(before: Board, base: Int, tile: Tile) -> Bool {
  not tile.is_pinned and not base < tile.added_in <= before.revision
}

spec fn Step.removes(self, id: Str) -> Bool { self is :remove(named) and named == id }

spec fn Step.adds(self, tile: Tile) -> Bool {
  self is :add(new) and new.id == tile.id and not tile.is_pinned
}

spec fn Step.adds_with(self, id: Str, title: Str) -> Bool {
  self is :add(new) and new.id == id and new.title == title
}

// The tile that had this id before the edit, unless the edit removes it.
spec fn survivor(before: Board, base: Int, steps: [Step], id: Str) -> Tile? {
  was = try before.tile(id)
  if may_change(before, base, was) and steps.any(step => step.removes(id)) { none } else { was }
}

// A tile is gone just if the edit removes it, and any other that's there is one that the edit adds.
spec fn has_the_right_tiles(before: Board, after: Board, base: Int, steps: [Step]) -> Bool {
  every id: Str {
    if survivor(before, base, steps, id) is some(was) {
      after.tile(id) is some(now) and is_same_but_title(was, now)
    } else if after.tile(id) is some(new) {
      new.added_in == after.revision and steps.any(step => step.adds(new))
    }
  }
}

spec fn Step.new_title(self, id: Str) -> Title? {
  if self is :retitle(named, title) and named == id { title } else { none }
}

spec fn last_title(steps: [Step], id: Str) -> Title? {
  (try steps.last()).new_title(id) else last_title(steps[..steps.size - 1], id)
}

// A tile has the title of the edit's last retitle, if the editor may change it, and otherwise its
// own. A new one has that, or the one that it was added with.
spec fn has_the_right_titles(before: Board, after: Board, base: Int, steps: [Step]) -> Bool {
  every id: Str {
    if after.tile(id) is some(now) {
      if survivor(before, base, steps, id) is some(was) {
        asked = if may_change(before, base, was) { last_title(steps, id) } else { none }
        now.title == (asked else was.title)
      } else {
        last_title(steps, id) == now.title or steps.any(step => step.adds_with(id, now.title))
      }
    }
  }
}

// An id that the edit adds is there, unless it removes that id too, or says that there was no room.
spec fn has_each_new_tile(after: Board, steps: [Step], skipped: [Skipped]) -> Bool {
  every step in steps {
    if step is :add(new) {
      after.tile(new.id) is not none
        or steps.any(other => other.removes(new.id))
        or skipped.has(Skipped { tile: new.id, reason: :full })
    }
  }
}

spec fn Step.resets(self, id: Str) -> Bool { self is :reset(named) and named == id }

spec fn surely_moves(wanted: [(TileId, Change)], id: Str) -> Bool {
  any (named, change) in wanted {
    named == id and change.position is not none and not change.is_guess
  }
}

spec fn Step.surely_moves(self, id: Str) -> Bool {
  self is :place(wanted) and surely_moves(wanted, id)
}

spec fn Step.places_a_tile(self) -> Bool {
  (self is :add(new) and new.position is not none) or (self is :place(wanted) and wanted.size > 0)
}

// The edit is for another screen, or only adds at the bottom, removes, resets and retitles.
spec fn Edit.places_nothing_on(self, screen: Screen) -> Bool {
  screen != @screen or not @steps.any(step => step.places_a_tile())
}

spec fn is_reset(before: Board, given: Edit, steps: [Step], was: Tile) -> Bool {
  may_change(before, given.base, was) and steps.any(step => step.resets(was.id))
}

spec fn is_moved_on_wide(before: Board, given: Edit, steps: [Step], was: Tile) -> Bool {
  given.screen is :wide
    and may_change(before, given.base, was)
    and steps.any(step => step.surely_moves(was.id))
}

// On a screen where the edit places nothing, only a reset undoes what was done by hand.
spec fn keeps_adjustments(before: Board, after: Board, given: Edit, steps: [Step]) -> Bool {
  every screen: Screen {
    every id: Str {
      if given.places_nothing_on(screen)
          and survivor(before, given.base, steps, id) is some(was)
          and not (screen == given.screen and is_reset(before, given, steps, was)) {
        after.tile(id) is some(now) and is_still_as_adjusted(was.on(screen), now.on(screen), screen)
      }
    }
  }
}

// README.md's two exceptions to the order that was set by hand. A new tile has no order to keep.
spec fn may_change_sides(before: Board, given: Edit, was: Tile, screen: Screen) -> Bool {
  was.is_pinned or takes_new_place(before, given, was, screen)
}

spec fn takes_new_place(before: Board, given: Edit, was: Tile, screen: Screen) -> Bool {
  (screen == given.screen and is_reset(before, given, given.steps, was))
    or (is_moved_on_wide(before, given, given.steps, was) and not is_hand_moved(was, screen))
}

// On such a screen, no other tile changes sides of a hand-moved one, or on wide of any, and a
// hand-moved one keeps the top row. Both give way to the order that's set.
spec fn keeps_order_set_by_hand(before: Board, after: Board, given: Edit, screen: Screen) -> Bool {
  every a: Str {
    is_left_alone = given.places_nothing_on(screen)
      and survivor(before, given.base, given.steps, a) is some(was)
      and not (screen == given.screen and is_reset(before, given, given.steps, was))
    (not is_left_alone or keeps_top_row(before, after, screen, a)) and every b: Str {
      if given.places_nothing_on(screen)
          and survivor(before, given.base, given.steps, a) is some(upper)
          and survivor(before, given.base, given.steps, b) is some(lower)
          and (screen is :wide or is_hand_moved(upper, screen) or is_hand_moved(lower, screen))
          and not may_change_sides(before, given, upper, screen)
          and not may_change_sides(before, given, lower, screen)
          and before.has_above(a, b, screen) {
        not after.has_above(b, a, screen) or has_crowded_pair(before, after, screen)
      }
    }
  }
}

// The edit is of a narrower screen, and one of its moves or resizes has taken effect.
spec fn sets_order(given: Edit) -> Bool {
  given.screen is not :wide
    and any changes_for(then, _, wanted, _) returned _ { changes_a_tile(then, given, wanted) }
}

spec fn changes_a_tile(board: Board, given: Edit, wanted: [(TileId, Change)]) -> Bool {
  opaque

  any tile in board.tiles {
    takes_effect(board, given, tile, change_to(board, given, wanted, tile.id))
  }
}

// One step keeps each screen's order, but may set it anew on its own if it rearranges that. A wrap
// for the resets before it may release pairs there.
spec fn sets_or_keeps_order(
  before: Board,
  after: Board,
  given: Edit,
  rearranges: Bool,
  may_wrap: Bool,
) -> Bool {
  every screen: Screen {
    is_changed =
      after.is_set_as_it_stands(screen) or (may_wrap and not before.is_set_as_it_stands(screen))
    keeps_set_order(before, after, screen) or (rearranges and screen == given.screen and is_changed)
  }
}

// No pair is new, and one is released only if a tile of it goes, takes a new place, or passes the
// other's pin.
spec fn order_lasts(before: Board, after: Board, given: Edit, screen: Screen) -> Bool {
  every a: Str {
    every b: Str {
      if not before.has_set_above(a, b, screen) {
        not after.has_set_above(a, b, screen)
      } else if survivor(before, given.base, given.steps, a) is some(upper)
          and survivor(before, given.base, given.steps, b) is some(lower) {
        after.has_set_above(a, b, screen)
          or takes_new_place(before, given, upper, screen)
          or takes_new_place(before, given, lower, screen)
          or ((upper.is_pinned or lower.is_pinned) and after.has_above(b, a, screen))
      } else {
        not after.has_set_above(a, b, screen)
      }
    }
  }
}

// Until a screen is rearranged or wrapped again, only a removal releases a pair.
spec fn keeps_survivors_order(
  before: Board,
  after: Board,
  given: Edit,
  steps: [Step],
  screen: Screen,
) -> Bool {
  not after.is_set_as_it_stands(screen) and every a: Str {
    every b: Str {
      after.has_set_above(a, b, screen)
        == (before.has_set_above(a, b, screen)
          and survivor(before, given.base, steps, a) is not none
          and survivor(before, given.base, steps, b) is not none)
    }
  }
}

// Until a screen where the edit places nothing is wrapped again, its tiles only rise, and none
// passes another.
spec fn passes_no_tile(
  before: Board,
  after: Board,
  given: Edit,
  steps: [Step],
  screen: Screen,
) -> Bool {
  opaque

  every a: Str {
    (not given.places_nothing_on(screen)
        or survivor(before, given.base, steps, a) is none
        or is_no_lower(before, after, screen, a))
      and every b: Str {
        if given.places_nothing_on(screen)
            and survivor(before, given.base, steps, a) is not none
            and survivor(before, given.base, steps, b) is not none
            and before.has_above(a, b, screen) {
          after.has_above(a, b, screen)
        }
      }
  }
}

// The tile has its column and size, and has stayed or risen.
spec fn is_no_lower(before: Board, after: Board, screen: Screen, id: Str) -> Bool {
  if before.tile(id) is some(was) {
    after.tile(id) is some(now)
      and same_but_row(was.on(screen).rect, now.on(screen).rect)
      and now.on(screen).rect.y <= was.on(screen).rect.y
  }
}

// `may_change`, partway through an edit, whose own new tiles count as seen.
spec fn is_changeable(board: Board, base: Int, id: Str) -> Bool {
  board.tile(id) is some(tile) and not tile.is_pinned and not base < tile.added_in < board.revision
}

// The change has a size, or a position that isn't a guess.
spec fn is_sure(change: Change) -> Bool {
  change.extent is not none or (change.position is not none and not change.is_guess)
}

spec fn surely_changes(wanted: [(TileId, Change)], id: Str) -> Bool {
  any (named, change) in wanted { named == id and is_sure(change) }
}

spec fn Step.surely_changes(self, id: Str) -> Bool {
  self is :place(wanted) and surely_changes(wanted, id)
}

spec fn Step.asks_for(self, wanted: [(TileId, Change)]) -> Bool {
  match self {
    :add(new) => wanted == [(new.id, Change { position: new.position })]
    :remove(_) | :reset(_) | :retitle(_, _) => false
    :place(asked) => wanted == asked
  }
}

// The slot of a tile that someone else has moved since `given.base`, unless these steps remove,
// reset, resize or surely move that tile.
spec fn unseen_move(before: Board, given: Edit, steps: [Step], id: Str) -> Slot? {
  slot = (try survivor(before, given.base, steps, id)).on(given.screen)
  is_left_alone = not steps.any(step => step.surely_changes(id) or step.resets(id))
  if is_left_alone and given.base < slot.moved_in <= before.revision { slot } else { none }
}

// Such a tile keeps its column and size, and still counts as moved. On a narrower screen, every
// moved tile is marked as hand-moved.
spec fn keeps_unseen_moves(before: Board, after: Board, given: Edit, steps: [Step]) -> Bool {
  every id: Str {
    if unseen_move(before, given, steps, id) is some(was) {
      is_marked = given.screen is :wide or was.adjustment is :hand_moved(_)
      after.tile(id) is some(now)
        and now.on(given.screen).moved_in == was.moved_in
        and (not is_marked or only_row_differs(was, now.on(given.screen)))
    }
  }
}

// Some step surely put another tile on the cells that this one had at that point in the edit.
spec fn has_been_aimed_at(given: Edit, id: Str) -> Bool {
  any changes_for(then, _, wanted, _) returned _ { aims_at(then, given, wanted, id) }
}

spec fn aims_at(board: Board, given: Edit, wanted: [(TileId, Change)], id: Str) -> Bool {
  screen = given.screen
  board.tile(id) is some(target) and any (other, change) in wanted {
    is_sure(change)
      and is_changeable(board, given.base, other)
      and board.tile(other) is some(tile)
      and (not change.is_guess or tile.on(screen).moved_in > given.base)
      and not apart(
        change.certain_part().applied_to(tile.on(screen).rect, screen),
        target.on(screen).rect,
      )
  }
}

// Some move or resize wasn't skipped, so only a reset can have the edit's own screen wrapped again.
spec fn has_placed_a_tile(given: Edit) -> Bool {
  any changes_for(then, _, wanted, _) returned _ { places_a_tile_on(then, given, wanted) }
}

spec fn places_a_tile_on(board: Board, given: Edit, wanted: [(TileId, Change)]) -> Bool {
  any (id, change) in wanted {
    is_changeable(board, given.base, id)
      and board.tile(id) is some(tile)
      and takes_effect(board, given, tile, change)
  }
}

// The step moves or resizes a tile, and isn't skipped.
spec fn Step.rearranges(self, board: Board, given: Edit) -> Bool {
  match self {
    :add(new) =>
      new.position is not none and board.tile(new.id) is none and board.tiles.size < max_tiles
    :remove(_) | :reset(_) | :retitle(_, _) => false
    :place(wanted) => places_a_tile_on(board, given, wanted)
  }
}

// The change asks for something, and isn't just a guess that gives way to an unseen move.
spec fn takes_effect(board: Board, given: Edit, tile: Tile, change: Change) -> Bool {
  is_sure(change)
    or (change != Change {} and not given.base < tile.on(given.screen).moved_in < board.revision)
}

// The edit has nothing but moves, resizes and retitles, so no tile is new in its revision.
spec fn only_places_or_retitles(before: Board, given: Edit) -> Bool {
  given.steps.all(step => step is :place(_) | :retitle(_, _))
    and before.tiles.all(tile => tile.added_in <= before.revision)
}

// A reset has its screen wrapped again, which could take a hand-moved tile lower.
spec fn Edit.resets_nothing(self) -> Bool {
  @screen is :wide or not @steps.any(step => step is :reset(_))
}

// Nor does such a tile end up lower, unless it was aimed at. So no push or guess displaces it.
spec fn pushes_no_unseen_move(before: Board, after: Board, given: Edit, steps: [Step]) -> Bool {
  every id: Str {
    if given.resets_nothing() and unseen_move(before, given, steps, id) is some(was) {
      after.tile(id) is some(now)
        and (now.on(given.screen).rect.y <= was.rect.y or has_been_aimed_at(given, id))
    }
  }
}

// The tile has at most been pushed or risen. If the step first wrapped its screen, for the resets
// before it, the tile keeps just what was chosen for it by hand.
spec fn is_only_displaced(was: Slot, now: Slot, screen: Screen, may_wrap: Bool) -> Bool {
  only_row_differs(was, now)
    or (may_wrap
      and screen is not :wide
      and now.moved_in == was.moved_in
      and keeps_choices(was, now, screen))
}

// Both of those rules, for one step.
spec fn keeps_unseen_move(
  before: Board,
  after: Board,
  given: Edit,
  id: Str,
  may_wrap: Bool,
) -> Bool {
  if before.tile(id) is some(was)
      and after.tile(id) is some(now)
      and given.base < was.on(given.screen).moved_in < before.revision {
    (from, to) = (was.on(given.screen), now.on(given.screen))
    is_only_displaced(from, to, given.screen, may_wrap)
      and (may_wrap or to.rect.y <= from.rect.y or has_been_aimed_at(given, id))
  }
}

spec fn change_in(wanted: [(TileId, Change)], id: Str) -> Change? {
  (named, change) = try wanted.last()
  if named == id { change } else { change_in(wanted[..wanted.size - 1], id) }
}

spec fn change_to(board: Board, given: Edit, wanted: [(TileId, Change)], id: Str) -> Change {
  if is_changeable(board, given.base, id) {
    change_in(wanted, id) else Change {}
  } else {
    Change {}
  }
}

// The edit's last move or resize of a tile, unless it goes on to add or reset that id.
spec fn last_change(steps: [Step], id: Str) -> Change? {
  match try steps.last() {
    :place(wanted) if change_in(wanted, id) is some(change) => change
    :add(new) if new.id == id => none
    :reset(named) if named == id => none
    else => last_change(steps[..steps.size - 1], id)
  }
}

// The slot has the size and column that were asked for, as far as they fit. A move is recorded, and
// on a narrower screen either change is marked as made by hand.
spec fn is_as_asked(slot: Slot, change: Change, screen: Screen, revision: Int) -> Bool {
  (change.extent is not some(extent)
      or (slot.rect.w == min(extent.w, screen.columns)
        and slot.rect.h == extent.h
        and (screen is :wide or slot.adjustment is not :automatic)))
    and (change.position is not some(position)
      or (slot.rect.x == min(position.x, screen.columns - slot.rect.w)
        and slot.moved_in == revision
        and (screen is :wide or slot.adjustment is :hand_moved(_))))
}

// Each tile that the editor may change ends up as they last asked. Of a guess, that is its size.
spec fn does_as_asked(before: Board, after: Board, given: Edit, steps: [Step]) -> Bool {
  every id: Str {
    if last_change(steps, id) is some(change)
        and (before.tile(id) is not some(was) or may_change(before, given.base, was))
        and after.tile(id) is some(now) {
      is_as_asked(now.on(given.screen), change.certain_part(), given.screen, after.revision)
    }
  }
}

// What `merge` claims, apart from the order and from pushing, once these steps have been replayed.
spec fn is_merged_so_far(
  before: Board,
  after: Board,
  given: Edit,
  steps: [Step],
  skipped: [Skipped],
) -> Bool {
  after.revision == before.revision + 1
    and pinned(after.tiles) == pinned(before.tiles)
    and has_the_right_tiles(before, after, given.base, steps)
    and has_the_right_titles(before, after, given.base, steps)
    and has_each_new_tile(after, steps, skipped)
    and does_as_asked(before, after, given, steps)
    and keeps_adjustments(before, after, given, steps)
    and keeps_unseen_moves(before, after, given, steps)
}

// Of the tiles that were there before, it has only those that these steps moved on wide, or reset.
spec fn Progress.is_from(self, before: Board, given: Edit, steps: [Step]) -> Bool {
  (@reset.is_empty() or not given.resets_nothing())
    and (every id in @newcomers {
      if survivor(before, given.base, steps, id) is some(was) {
        is_moved_on_wide(before, given, steps, was)
      }
    })
    and every id in @reset {
      if survivor(before, given.base, steps, id) is some(was) {
        is_reset(before, given, steps, was)
      }
    }
}

// The same tiles are there, with what was done to them by hand, and no order is set anew.
spec fn has_only_wrapped(before: Board, after: Board) -> Bool {
  after.revision == before.revision
    and pinned(after.tiles) == pinned(before.tiles)
    and (every screen: Screen {
      after.is_set_as_it_stands(screen) == before.is_set_as_it_stands(screen)
    })
    and every id: Str {
      match (before.tile(id), after.tile(id)) {
        (some(was), some(now)) => is_same_tile(was, now)
          and every screen: Screen { is_still_as_adjusted(was.on(screen), now.on(screen), screen) }
        (was, now) => was is none and now is none
      }
    }
}

spec fn keeps_slots(before: Board, after: Board, screen: Screen) -> Bool {
  every id: Str {
    if before.tile(id) is some(was) and after.tile(id) is some(now) {
      now.on(screen) == was.on(screen)
    }
  }
}

// One step does as it was asked with a tile, and at most displaces one that it doesn't name.
spec fn applies(
  before: Board,
  after: Board,
  given: Edit,
  change: Change?,
  id: Str,
  may_wrap: Bool,
) -> Bool {
  if before.tile(id) is some(was) and after.tile(id) is some(now) {
    match change {
      none => is_only_displaced(was.on(given.screen), now.on(given.screen), given.screen, may_wrap)
      some(asked) => not is_changeable(before, given.base, id)
        or is_as_asked(now.on(given.screen), asked.certain_part(), given.screen, after.revision)
    }
  }
}

// Only tile `index` is pinned or unpinned. A pin moves nothing, an unpin moves no pinned tile, and
// both keep what was done by hand.
spec fn changes_only_pin(before: [Tile], after: [Tile], index: Int, is_pinned: Bool) -> Bool {
  after.size == before.size and every i, was in before {
    now = after[i]
    now.id == was.id
      and now.title == was.title
      and now.added_in == was.added_in
      and now.is_pinned == (if i == index { is_pinned } else { was.is_pinned })
      and (not (was.is_pinned and now.is_pinned) or now == was)
      and every screen: Screen {
        keeps_mark(was.on(screen), now.on(screen), screen)
          and (not (is_pinned or now.is_pinned) or now.on(screen).rect == was.on(screen).rect)
      }
  }
}

// Like `is_still_as_adjusted`, but an anchor may have been set to where its tile was.
spec fn keeps_mark(was: Slot, now: Slot, screen: Screen) -> Bool {
  is_still_as_adjusted(was, now, screen)
    or (was.adjustment is :hand_moved(_)
      and is_still_as_adjusted(Slot { ..was, adjustment: :hand_moved(was.rect) }, now, screen))
}

// A pin or an unpin keeps the order as an edit of another screen does, for the tiles that aren't
// left pinned.
spec fn keeps_order_through_pin(before: Board, after: Board, screen: Screen) -> Bool {
  opaque

  every a: Str {
    keeps_top_row(before, after, screen, a) and every b: Str {
      if after.tile(a) is some(upper) and after.tile(b) is some(lower) {
        (has_pin, is_reversed) = (upper.is_pinned or lower.is_pinned, after.has_above(b, a, screen))
        keeps_sides = before.has_above(a, b, screen)
          and (screen is :wide or is_hand_moved(upper, screen) or is_hand_moved(lower, screen))
        after.has_set_above(a, b, screen)
            == (before.has_set_above(a, b, screen) and not (has_pin and is_reversed))
          and if keeps_sides and is_reversed { has_pin or has_crowded_pair(before, after, screen) }
      }
    }
  }
}
