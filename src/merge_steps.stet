// Replays an edit's steps one by one, and skips those that can't be.
part of merge

// Starts a revision, and replays the steps in turn. It leaves the last wraps to its caller.
fn replay_steps(edit board: Board, given: Edit, edit progress: Progress) -> Outcome {
  proved require given.base <= board.revision and identical(progress, Progress {})
  claim is_merged_so_far(old board, board, given, given.steps, result.skipped)
  claim if progress.is_rearranged { not given.places_nothing_on(given.screen) }
  claim if only_places_or_retitles(old board, given) and not progress.is_rearranged {
    only_titles_differ((old board).tiles, board.tiles)
  }

  claim every screen: Screen {
    screen == given.screen or keeps_survivors_order(old board, board, given, given.steps, screen)
  }

  claim progress.is_rearranged
    or keeps_survivors_order(old board, board, given, given.steps, given.screen)
  claim every screen: Screen { passes_no_tile(old board, board, given, given.steps, screen) }
  claim progress.is_from(old board, given, given.steps)
  claim pushes_no_unseen_move(old board, board, given, given.steps)
  claim progress.is_rearranged == has_placed_a_tile(given)
  claim if sets_order(given) { board.is_set_as_it_stands(given.screen) }
  claim before changes_for(_, _, wanted, _) { given.steps.any(step => step.asks_for(wanted)) }

  var outcome = Outcome {}
  board.start_revision()
  for done, step in given.steps {
    invariant is_merged_so_far(old board, board, given, given.steps[..done], outcome.skipped)
    invariant if progress.is_rearranged { not given.places_nothing_on(given.screen) }
    invariant if only_places_or_retitles(old board, given) and not progress.is_rearranged {
      only_titles_differ((old board).tiles, board.tiles)
    }

    invariant every screen: Screen {
      (screen == given.screen and progress.is_rearranged)
        or keeps_survivors_order(old board, board, given, given.steps[..done], screen)
    }

    invariant progress.is_from(old board, given, given.steps[..done])
    invariant every screen: Screen {
      passes_no_tile(old board, board, given, given.steps[..done], screen)
    }

    invariant pushes_no_unseen_move(old board, board, given, given.steps[..done])
    invariant progress.is_rearranged == has_placed_a_tile(given)
    invariant if sets_order(given) { board.is_set_as_it_stands(given.screen) }

    Outcome { effects, skipped } = replay(edit board, given, step, edit progress)
    outcome.effects.extend(effects)
    outcome.skipped.extend(skipped)

    // One at a time, these don't need the prover's longer search.
    spec so_far = given.steps[..done + 1]
    prove has_the_right_tiles(old board, board, given.base, so_far)
    prove has_the_right_titles(old board, board, given.base, so_far)
    prove has_each_new_tile(board, so_far, outcome.skipped)
    prove does_as_asked(old board, board, given, so_far)
    prove keeps_adjustments(old board, board, given, so_far)
    prove keeps_unseen_moves(old board, board, given, so_far)
  }

  outcome
}

// Does what the step asks, as far as it may, and says what it did and what it skipped.
fn replay(edit board: Board, given: Edit, step: Step, edit progress: Progress) -> Outcome {
  spec may_wrap = step.places_a_tile() and not (old progress).reset.is_empty()
  claim board.revision == (old board).revision
  claim pinned(board.tiles) == pinned((old board).tiles)
  claim every id: Str {
    if step.removes(id) and is_changeable(old board, given.base, id) {
      board.tile(id) is none
    } else if (old board).tile(id) is some(was) {
      asked = if is_changeable(old board, given.base, id) { step.new_title(id) } else { none }
      board.tile(id) is some(now)
        and is_same_but_title(was, now)
        and now.title == (asked else was.title)
    } else if board.tile(id) is some(new) {
      new.added_in == board.revision and step.adds(new) and step.adds_with(id, new.title)
    }
  }

  claim if step is :add(new) {
    board.tile(new.id) is not none
      or (board.tiles.size == max_tiles
        and result.skipped.has(Skipped { tile: new.id, reason: :full }))
  }

  claim every screen: Screen {
    every id: Str {
      is_undone = step.resets(id) and is_changeable(old board, given.base, id)
      if (screen != given.screen or not step.places_a_tile())
          and (old board).tile(id) is some(was)
          and board.tile(id) is some(now) {
        has_only_risen_on(was.on(screen), now.on(screen))
          or (screen == given.screen and is_undone and now.on(screen).rect == was.on(screen).rect)
      }
    }
  }

  claim every screen: Screen {
    every a: Str {
      every b: Str {
        if (screen != given.screen or not step.places_a_tile())
            and (old board).has_above(a, b, screen)
            and board.tile(a) is not none
            and board.tile(b) is not none {
          board.has_above(a, b, screen)
        }
      }
    }
  }

  claim every id: Str {
    if not step.surely_changes(id) and not step.resets(id) {
      keeps_unseen_move(old board, board, given, id, may_wrap)
    }
  }

  claim every id: Str {
    match step {
      :place(wanted) => applies(old board, board, given, change_in(wanted, id), id, may_wrap)
      else => step.resets(id) or applies(old board, board, given, none, id, may_wrap)
    }
  }

  claim if step is :add(new)
      and (old board).tile(new.id) is none
      and board.tile(new.id) is some(now) {
    slot = now.on(given.screen)
    slot.rect.w == min(new.extent.w, given.screen.columns)
      and slot.rect.h == new.extent.h
      and is_as_asked(slot, Change { position: new.position }, given.screen, board.revision)
  }

  claim sets_or_keeps_order(old board, board, given, step.rearranges(old board, given), may_wrap)
  claim if sets_order(given) { board.is_set_as_it_stands(given.screen) }
  claim (step is :reset(_) and given.screen is not :wide)
    or progress.reset.is_empty()
    or identical(progress.reset, (old progress).reset)
  claim before changes_for(_, _, wanted, _) { step.asks_for(wanted) }
  claim has_placed_a_tile(given) == step.rearranges(old board, given)
  claim progress.is_rearranged
    == ((old progress).is_rearranged or step.rearranges(old board, given))
  claim if step is :place(_) and not has_placed_a_tile(given) { board.tiles == (old board).tiles }

  claim every id in progress.newcomers {
    (old progress).newcomers.has(id)
      or (old board).tile(id) is none
      or (given.screen is :wide
        and step.surely_moves(id)
        and is_changeable(old board, given.base, id))
  }

  claim every id in progress.reset {
    (old progress).reset.has(id) or (step.resets(id) and is_changeable(old board, given.base, id))
  }

  match step {
    :add(new) => {
      add(edit board, given.screen, new, edit progress)
      if new.position is not none {
        wanted: List<(TileId, Change)> = [(new.id, Change { position: new.position })]
        prove change_in(wanted, new.id) == Change { position: new.position }
        prove places_a_tile_on(board, given, wanted)
        _ = place(edit board, given, wanted, edit progress)  // The history has just the add.
      }

      outcome_of(Identity { id: new.id, first_added_in: board.revision }, :added)
    }
    :remove(id) => {
      index = find(board, given.base, id)
      tile = board.tiles[index].identity()
      board.remove(index)
      outcome_of(tile, :removed)
    }
    :reset(id) => {
      index = find(board, given.base, id)
      board.reset(given.screen, index)
      progress.reset.add(id)
      outcome_of(board.tiles[index].identity(), :reset)
    }
    :retitle(id, title) => {
      index = find(board, given.base, id)
      board.retitle(index, title)
      outcome_of(board.tiles[index].identity(), :retitled)
    }
    :place(wanted) => place(edit board, given, wanted, edit progress)
  } catch Skipped(skip) {
    Outcome { skipped: [skip] }
  }
}

fn outcome_of(take tile: Identity, kind: Kind) -> Outcome {
  Outcome { effects: [Effect { tile, kind }] }
}

// Finds the tile that the editor meant, if it may be changed. One that someone else has added since
// `base` isn't it, though it has the same id.
fn find(board: Board, base: Size, id: TileId) -> Size {
  index = board.find(id) else fail Skipped { tile: id, reason: :missing }
  if base < board.tiles[index].added_in < board.revision {
    fail Skipped { tile: id, reason: :missing }
  }

  if board.tiles[index].is_pinned { fail Skipped { tile: id, reason: :pinned } }
  index
}

// Adds the tile at the bottom, on a screen that's ready for it to be placed if it has a position.
fn add(edit board: Board, edited: Screen, tile: NewTile, edit progress: Progress) {
  spec may_wrap = tile.position is not none and not (old progress).reset.is_empty()
  claim fails == ((old board).tile(tile.id) is not none or (old board).tiles.size == max_tiles)
  claim if succeeds {
    board.tile(tile.id) is some(new) and every screen: Screen {
      new.on(screen).rect.w == min(tile.extent.w, screen.columns)
        and new.on(screen).rect.h == tile.extent.h
    }
  }

  claim every screen: Screen {
    (may_wrap and screen == edited) or keeps_set_order(old board, board, screen)
  }

  claim every screen: Screen {
    every a: Str {
      every b: Str {
        if not (may_wrap and screen == edited) and (old board).has_above(a, b, screen) {
          board.has_above(a, b, screen)
        }
      }
    }
  }

  if why_not_added(board, tile.id) is some(reason) { fail Skipped { tile: tile.id, reason } }
  if tile.position is not none { wrap_for_resets(edit board, edited, edit progress) }

  // allow(slow-guard): it looks for the id again, among at most `max_tiles`
  board.add(tile.id, tile.title, tile.extent.w, tile.extent.h)
  progress.newcomers.add(tile.id)
}

pub fn why_not_added(board: Board, id: TileId) -> Reason? {
  if board.find(id) is not none { return :id_taken }
  if board.tiles.size >= max_tiles { :full } else { none }
}

fn place(
  edit board: Board,
  given: Edit,
  wanted: [(TileId, Change)],
  edit progress: Progress,
) -> Outcome {
  spec may_wrap = not (old progress).reset.is_empty()
  claim board.revision == (old board).revision
  claim pinned(board.tiles) == pinned((old board).tiles)
  claim only_screen_differs((old board).tiles, board.tiles, given.screen)
  claim if not places_a_tile_on(old board, given, wanted) { board == old board }
  claim has_placed_a_tile(given) == places_a_tile_on(old board, given, wanted)
  claim progress.is_rearranged
    == ((old progress).is_rearranged or places_a_tile_on(old board, given, wanted))
  claim progress.reset.is_empty() or identical(progress.reset, (old progress).reset)
  claim sets_or_keeps_order(
    old board,
    board,
    given,
    places_a_tile_on(old board, given, wanted),
    may_wrap,
  )
  claim if sets_order(given) { board.is_set_as_it_stands(given.screen) }
  claim every id: Str {
    if (old board).tile(id) is some(was) {
      board.tile(id) is some(now)
        and is_same_tile(was, now)
        and every other: Screen { other == given.screen or now.on(other) == was.on(other) }
    } else {
      board.tile(id) is none
    }
  }

  claim every id: Str {
    if not surely_changes(wanted, id) { keeps_unseen_move(old board, board, given, id, may_wrap) }
  }

  claim every id: Str {
    applies(old board, board, given, change_in(wanted, id), id, may_wrap)
  }

  claim every id: Str {
    if not may_wrap
        and change_to(old board, given, wanted, id) is Change { extent: none, is_guess: false, .. }
        and (old board).tile(id) is some(was)
        and board.tile(id) is some(now) {
      (from, to) = (was.on(given.screen).rect, now.on(given.screen).rect)
      to.w == from.w and to.h == from.h
    }
  }

  claim every id in progress.newcomers {
    (old progress).newcomers.has(id)
      or (given.screen is :wide
        and surely_moves(wanted, id)
        and is_changeable(old board, given.base, id))
  }

  Plan { changes, outcome, rearranges } = changes_for(board, given, wanted, edit progress.newcomers)
  prove every i, tile in board.tiles {
    surely_changes(wanted, tile.id)
      or aims_at(board, given, wanted, tile.id)
      or is_not_aimed_at(board.tiles, given.screen, given.base, changes, i)
  }

  if not rearranges { return outcome }
  wrap_for_resets(edit board, given.screen, edit progress)
  spec wrapped = board
  prove every id: Str {
    is_changeable(board, given.base, id) == is_changeable(old board, given.base, id)
  }

  prove every i, tile in board.tiles { changes[i] == change_to(board, given, wanted, tile.id) }
  prove every id: Str { applies(old board, board, given, none, id, may_wrap) }

  board.place(given.screen, given.base, changes)
  prove every id: Str {
    applies(wrapped, board, given, change_in(wanted, id), id, false)
  }

  prove every i, was in (old board).tiles {
    (from, to) = (was.on(given.screen), board.tiles[i].on(given.screen))
    if not surely_changes(wanted, was.id) and given.base < from.moved_in < board.revision {
      is_only_displaced(from, to, given.screen, may_wrap)
        and (may_wrap or to.rect.y <= from.rect.y or aims_at(old board, given, wanted, was.id))
    }
  }

  prove every id: Str {
    if aims_at(old board, given, wanted, id) { has_been_aimed_at(given, id) }
  }

  progress.is_rearranged = true
  outcome
}

// What a step's moves and resizes come to.
data Plan {
  changes: List<Change>,  // There's one for each of the board's tiles.
  outcome: Outcome = Outcome {},
  rearranges: Bool = false,  // Some change takes effect.
}

fn changes_for(
  board: Board,
  given: Edit,
  wanted: [(TileId, Change)],
  edit newcomers: Set<TileId>,
) -> Plan {
  claim result.changes.size == board.tiles.size
  claim every i, change in result.changes {
    change == Change {} or any (id, asked) in wanted {
      id == board.tiles[i].id and asked == change and is_changeable(board, given.base, id)
    }
  }

  claim every i, tile in board.tiles {
    result.changes[i] == change_to(board, given, wanted, tile.id)
  }

  claim result.rearranges == places_a_tile_on(board, given, wanted)
  claim every id in newcomers {
    (old newcomers).has(id)
      or (given.screen is :wide
        and surely_moves(wanted, id)
        and is_changeable(board, given.base, id))
  }

  var plan = Plan { changes: List.filled(board.tiles.size, Change {}) }
  for done, (id, change) in wanted {
    invariant plan.rearranges == places_a_tile_on(board, given, wanted[..done])
    invariant plan.changes.size == board.tiles.size and every i, tile in board.tiles {
      plan.changes[i] == change_to(board, given, wanted[..done], tile.id)
    }

    index = find(board, given.base, id) catch Skipped(skip) {
      plan.outcome.skipped.push(skip)
      continue
    }

    plan.changes[index] = change
    if given.screen is :wide and change.certain_part().position is not none { newcomers.add(id) }

    tile = board.tiles[index]
    accepted = board.accepted_part(tile.on(given.screen), given.base, change)
    if accepted != Change {} { plan.rearranges = true }
    plan.outcome.note(tile.identity(), change, accepted)
  }

  plan
}

// Notes what's `accepted` of a change. That's all of it, unless it's a guess that gave way.
fn Outcome.note(edit self, tile: Identity, asked: Change, accepted: Change) {
  if accepted.position is not none { @effects.push(Effect { tile, kind: :moved }) }
  if accepted.extent is not none { @effects.push(Effect { tile, kind: :resized }) }
  if accepted != asked {
    @skipped.push(Skipped { tile: tile.id, reason: :moved_by_other })
  }
}

// The editor placed a tile on a screen that showed their resets, so it's wrapped for those first.
// Otherwise they wait, since in two wraps a tile could pass a hand-moved one by way of another
// column.
fn wrap_for_resets(edit board: Board, screen: Screen, edit progress: Progress) {
  if not progress.reset.is_empty() { board.follow_wide(screen, progress.reset) }
  progress.reset.clear()
}
