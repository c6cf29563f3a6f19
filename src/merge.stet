// Replays what an editor did to a stale copy on the board as it is now. merge_steps.stet goes
// through the steps, and the narrower screens are then wrapped here.
part merge_steps, merge_terms, merge_lemmas

import json { Json }
import ./board {
  Board, Change, Extent, Identity, Position, Screen, Slot, Tile, TileId, Title, changes_only_titles,
  has_crowded_pair, has_only_risen_on, is_crowded, is_hand_moved, is_not_aimed_at,
  is_same_but_title, is_same_tile, is_still_as_adjusted, keeps_all_order, keeps_choices,
  keeps_each_tile, keeps_set_order, keeps_sides, keeps_top_row, max_tiles, only_row_differs,
  only_screen_differs, only_titles_differ, pinned, releases_only_exceptions,
}
import ./grid { apart, same_but_row }
import ./history { Effect, Kind }

// Without a position, a new tile goes at the bottom.
pub data NewTile { id: TileId, title: Title, extent: Extent, position: Position? = none }

// One deliberate step. What it pushed aside in the editor's copy is no part of it.
pub type Step =
  | add(NewTile)
  | remove(TileId)
  | reset(TileId)
  | retitle(TileId, Title)
  | place(List<(TileId, Change)>)

// `base` is the revision that the editor's copy was of.
pub data Edit { base: Size, screen: Screen, steps: List<Step>, is_whole_layout: Bool = false }

// An undo gives the first of these that applies.
pub type Reason = missing | pinned | moved_by_other | id_taken | full | changed_since
pub data Skipped is Json { tile: TileId, reason: Reason }

// What a new revision did, and what it couldn't do.
pub data Outcome { effects: List<Effect> = [], skipped: List<Skipped> = [] }

// What an edit's steps have left for its wraps to see to.
data Progress {
  newcomers: Set<TileId> = Set(),  // The tiles that it has added, or surely moved on wide.
  reset: Set<TileId> = Set(),      // Those that it has reset since its screen was last wrapped.
  is_rearranged: Bool = false,     // One of its moves or resizes has taken effect.
}

pub const narrower_screens: List<Screen> = [:medium, :narrow]

// Makes a new revision.
pub fn merge(edit board: Board, given: Edit) -> Outcome {
  require given.base <= board.revision
  claim board.revision == (old board).revision + 1
  claim pinned(board.tiles) == pinned((old board).tiles)

  // The edit does what it says, and no tile comes or goes otherwise.
  claim has_the_right_tiles(old board, board, given.base, given.steps)
  claim has_each_new_tile(board, given.steps, result.skipped)
  claim does_as_asked(old board, board, given, given.steps)

  // It changes just the titles that it names, and if that's all it asks for, nothing else.
  claim has_the_right_titles(old board, board, given.base, given.steps)
  claim if only_places_or_retitles(old board, given) and given.places_nothing_on(given.screen) {
    changes_only_titles(old board, board)
  }

  // It doesn't undo what was done by hand at another width.
  claim keeps_adjustments(old board, board, given, given.steps)
  claim every screen: Screen { keeps_order_set_by_hand(old board, board, given, screen) }

  // A move or a resize sets its own screen's order. Any other order lasts, but for the exceptions.
  claim if sets_order(given) { board.is_set_as_it_stands(given.screen) }
  claim every screen: Screen {
    (screen == given.screen and has_placed_a_tile(given))
      or order_lasts(old board, board, given, screen)
  }

  // It overrides a move that its editor hadn't seen only where one of its own steps aims at it.
  claim keeps_unseen_moves(old board, board, given, given.steps)
  claim if given.screen is :wide
      or has_placed_a_tile(given)
      or only_places_or_retitles(old board, given) {
    pushes_no_unseen_move(old board, board, given, given.steps)
  }

  claim before changes_for(_, _, wanted, _) { given.steps.any(step => step.asks_for(wanted)) }

  spec arrived_at = board
  wide_before = board.rects(:wide)
  var progress = Progress {}
  outcome = replay_steps(edit board, given, edit progress)

  proof replayed(old board, board, given)
  spec unwrapped = board
  is_wide_changed = board.is_wide_changed(wide_before)

  wrap_screens(edit board, given, progress, is_wide_changed, proof_only(arrived_at))
  proof still_merged(old board, unwrapped, board, given, outcome.skipped)

  if given.is_whole_layout { outcome.for_whole_layout(board.revision) } else { outcome }
}

// Has the narrower screens follow wide, once the steps have been replayed on the board `before`.
fn wrap_screens(
  edit board: Board,
  given: Edit,
  progress: Progress,
  is_wide_changed: Bool,
  before: ProofOnly<Board>,
) {
  proved require has_the_right_tiles(before, board, given.base, given.steps)
  proved require keeps_adjustments(before, board, given, given.steps)
  proved require progress.is_from(before, given, given.steps)
  proved require every screen: Screen {
    (screen == given.screen and progress.is_rearranged)
      or (awaits_wrap(before, board, given, screen)
        and has_kept_order(before, board, given, screen))
  }

  claim has_only_wrapped(old board, board)
  claim if progress.reset.is_empty() and not is_wide_changed { board == old board }
  claim if given.screen is :wide or (progress.reset.is_empty() and progress.is_rearranged) {
    keeps_slots(old board, board, given.screen)
  }

  claim every screen: Screen {
    (screen == given.screen and progress.is_rearranged)
      or has_kept_order(before, board, given, screen)
  }

  for done, screen in narrower_screens {
    invariant has_the_right_tiles(before, board, given.base, given.steps)
    invariant keeps_adjustments(before, board, given, given.steps)
    invariant has_only_wrapped(old board, board) and keeps_slots(old board, board, given.screen)
    invariant is_wide_changed or board == old board
    invariant every other: Screen {
      is_done = other != given.screen and narrower_screens[..done].has(other)
      (other == given.screen and progress.is_rearranged)
        or (has_kept_order(before, board, given, other)
          and (is_done or awaits_wrap(before, board, given, other)))
    }

    if is_wide_changed and screen != given.screen {
      prove not narrower_screens[..done].has(screen)
      spec unwrapped = board
      board.follow_wide(screen, progress.newcomers)
      proof wrap_after_edit(before, unwrapped, board, given, screen, progress.newcomers)
    }
  }

  // A screen that the editor has just rearranged stays as they saw it.
  is_behind = not progress.reset.is_empty() or (is_wide_changed and not progress.is_rearranged)
  if given.screen is not :wide and is_behind {
    newcomers = progress.newcomers.union(progress.reset)
    spec unwrapped = board
    board.follow_wide(given.screen, newcomers)
    proof wrap_after_edit(before, unwrapped, board, given, given.screen, newcomers)
  }
}

// A whole layout adds, places and retitles a tile in separate steps, but its editor sent just the
// tile. So a new tile's position isn't listed as a move, and a tile is only skipped once. If it
// wasn't added, that's the reason.
fn Outcome.for_whole_layout(self, revision: Size) -> Outcome {
  claim every skip in @skipped { skip.reason is not :full or result.skipped.has(skip) }

  effects =
    @effects.filter(effect => effect.kind is not :moved or effect.tile.first_added_in != revision)
  not_added =
    Set.of(@skipped.filter(skip => skip.reason is :id_taken | :full).map(skip => copy skip.tile))
  skipped =
    @skipped.filter(skip => skip.reason is :id_taken | :full or not not_added.has(skip.tile))
  Outcome { effects, skipped: Set.of(skipped).keys() }
}

// Makes a new revision, unless the tile is already as asked.
pub fn set_pinned(edit board: Board, index: Size, is_pinned: Bool) {
  require index < board.tiles.size
  claim if (old board).tiles[index].is_pinned == is_pinned {
    board == old board
  } else {
    board.revision == (old board).revision + 1
  }

  claim changes_only_pin((old board).tiles, board.tiles, index, is_pinned)
  claim every screen: Screen { keeps_order_through_pin(old board, board, screen) }

  proof pin_changed(board, board)
  if board.tiles[index].is_pinned == is_pinned { return }
  board.start_revision()
  if is_pinned { board.pin(index) } else { board.unpin(index) }
  proof pin_changed(old board, board)
  if is_pinned { return }
  for done, screen in narrower_screens {
    invariant board.revision == (old board).revision + 1
    invariant changes_only_pin((old board).tiles, board.tiles, index, is_pinned)
    invariant every other: Screen {
      keeps_order_through_pin(old board, board, other)
        and (narrower_screens[..done].has(other) or has_only_closed_gaps(old board, board, other))
    }

    spec unwrapped = board
    board.follow_wide(screen, Set())
    proof wrap_after_unpin(old board, unwrapped, board, screen, Set())
  }
}
