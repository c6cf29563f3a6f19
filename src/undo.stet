// Takes back one revision, and keeps what has been done since.
part undo_narrower, undo_terms

import ./board {
  Board, Change, Extent, Identity, Position, Screen, Slot, Tile, TileId, Wish, changes_only_titles,
  has_recorded_order, is_same_but_title, is_same_tile, keeps_choices, keeps_each_tile,
  keeps_set_order, has_no_pin, looks_like, only_screen_differs, pinned, places_either,
}
import ./hand_order { Pair }
import ./history { Effect, Kind, Standing }
import ./merge { Outcome, Reason, Skipped, narrower_screens }
import ./grid { Rect }

// A revision to take back.
pub data Undo {
  screen: Screen,
  effects: Set<Effect>,
  earlier: Board,  // The board that it was made from.
  later: Standing,
}

// Makes a new revision.
pub fn undo(edit board: Board, given: Undo) -> Outcome {
  claim board.revision == (old board).revision + 1
  claim pinned(board.tiles) == pinned((old board).tiles)
  claim if only_harmless_retitles_stand(given) and not given.is_only_titles() {
    looks_like(board, given.earlier) and has_the_right_titles(old board, board, given)
  } else {
    has_the_right_tiles(old board, board, given)
      and overrides_nothing(old board, board, given)
      and keeps_others_order(old board, board, given)
  }

  claim if given.is_only_titles() { changes_only_titles(old board, board) }

  // A revision that only retitled never goes back exactly, since that could move tiles. Two later
  // moves that were undone oldest first no longer stand, but may have left tiles in new places.
  refused = if given.can_go_back() and not given.is_only_titles() {
    moves = given.effects.keys().filter(effect => effect.kind is :moved | :reset)
    moved = Set.of(moves.map(effect => copy effect.tile))
    retitled = Set.of(given.later.changes.map(((effect, _)) => copy effect.tile))
    board.go_back_to(given.earlier, given.screen, moved, retitled)
    Map<Identity, Reason>()
  } else {
    take_back(edit board, given)
  }

  taken = given.effects.keys().filter(effect => not refused.has(effect.tile))
  Outcome { effects: taken.map(effect => effect.undone()), skipped: once_by_id(refused) }
}

// An edit may have removed one tile and added another with its id.
fn once_by_id(refused: Map<Identity, Reason>) -> List<Skipped> {
  var skipped = refused.map((tile, reason) => Skipped { tile: tile.id, reason })
  skipped.sort_by(skip => (skip.tile[..], Int(skip.reason)))
  skipped.dedup_by(skip => copy skip.tile)
  skipped
}

// Takes back only the revision's own changes. Returns the tiles that it had to leave alone.
fn take_back(edit board: Board, given: Undo) -> Map<Identity, Reason> {
  claim board.revision == (old board).revision + 1
  claim pinned(board.tiles) == pinned((old board).tiles)
  claim has_the_right_tiles(old board, board, given)
  claim overrides_nothing(old board, board, given)
  claim keeps_others_order(old board, board, given)
  claim if given.is_only_titles() { changes_only_titles(old board, board) }

  wide_before = board.rects(:wide)
  board.start_revision()
  refused = remove_and_return(edit board, given)
  restore_titles(edit board, given, refused)
  prove has_the_right_tiles(old board, board, given)
  prove keeps_others_order(old board, board, given)
  prove every was in (old board).tiles {
    may_go(given, was.identity())
      or (board.tile(was.id) is some(now) and now == Tile { ..was, title: now.title })
  }

  if given.is_only_titles() { return refused }

  placed = put_back_on_wide(edit board, given, refused)
  is_wide_changed = board.is_wide_changed(wide_before)
  for screen in narrower_screens {
    invariant has_the_right_tiles(old board, board, given)
    invariant overrides_nothing(old board, board, given)
    invariant keeps_others_order(old board, board, given)

    put_back_on_narrower(edit board, given, refused, screen, placed, is_wide_changed)
  }

  refused
}

// The removals go first, since they free ids and room. Their gaps stay open for now, so that no
// later move rises into the way of a tile that's put back.
fn remove_and_return(edit board: Board, given: Undo) -> Map<Identity, Reason> {
  proved require has_recorded_order(board)
  claim board.revision == (old board).revision and pinned(board.tiles) == pinned((old board).tiles)
  claim has_the_right_tiles(old board, board, given)
  claim keeps_others_order(old board, board, given)
  claim if given.is_only_titles() { board == old board }
  claim refuses_retitled_since(given, result)
  claim every was in (old board).tiles {
    may_go(given, was.identity())
      or (board.tile(was.id) == was and every screen: Screen {
        may_put_back(given, was.identity(), screen) or stays(given, result, was.identity(), screen)
      })
  }

  var refused = Map<Identity, Reason>()
  var tiles = Set.of(given.effects.map(effect => copy effect.tile)).keys()
  tiles.sort_by(tile => (given.has_removed(tile), tile.id[..]))
  for done, tile in tiles {
    invariant has_the_right_tiles(old board, board, given)
    invariant keeps_others_order(old board, board, given)
    invariant if given.is_only_titles() { board == old board }
    invariant every key in tiles[..done] {
      if did(given, key, :retitled) { may_get_title_back(given, key) or refused.has(key) }
    }

    invariant every was in (old board).tiles {
      key = was.identity()
      is_blocked = given.has_removed(key)
        or (is_changed_since(given, key, given.screen) and not given.has_only_retitled(key))
      may_go(given, key)
        or (board.tile(was.id) == was
          and (refused.has(key) or not (is_blocked and tiles[..done].has(key))))
    }

    if given.obstacle(board, tile) is some(reason) {
      refused[tile] = reason
    } else if given.has_removed(tile) and given.earlier.find_same(tile) is some(index) {
      board.bring_back(given.earlier.tiles[index])
    } else if given.has_added(tile) and board.find_same(tile) is some(index) {
      board.take_out(index)
    }
  }

  refused
}

fn restore_titles(edit board: Board, given: Undo, refused: Map<Identity, Reason>) {
  proved require has_recorded_order(board) and refuses_retitled_since(given, refused)
  claim board.revision == (old board).revision and pinned(board.tiles) == pinned((old board).tiles)
  claim has_recorded_order(board) and changes_only_titles(old board, board)
  claim every id: Str {
    match ((old board).tile(id), board.tile(id)) {
      (some(was), some(now)) => now == Tile { ..was, title: now.title } and remains(given, was, now)
      (was, now) => was is none and now is none
    }
  }

  for i in 0..board.tiles.size {
    invariant has_recorded_order(board) and changes_only_titles(old board, board)
    invariant every j, was in (old board).tiles { remains(given, was, board.tiles[j]) }

    tile = board.tiles[i].identity()
    if given.has(tile, :retitled)
        and not refused.has(tile)
        and given.earlier.find_same(tile) is some(index) {
      board.retitle(i, given.earlier.tiles[index].title)
    }
  }
}

fn Undo.has(self, tile: Identity, kind: Kind) -> Bool { @effects.has(Effect { tile, kind }) }

// A revision can both add and remove one tile, so these also ask whether it was there before.
fn Undo.has_added(self, tile: Identity) -> Bool {
  @has(tile, :added) and @earlier.find_same(tile) is none
}

fn Undo.has_removed(self, tile: Identity) -> Bool {
  @has(tile, :removed) and @earlier.find_same(tile) is not none
}

fn Undo.is_only_titles(self) -> Bool {
  not @effects.is_empty() and @effects.all(effect => effect.kind is :retitled)
}

// Such a tile's place is no part of the revision.
fn Undo.has_only_retitled(self, tile: Identity) -> Bool {
  Kind.all.all(kind => @has(tile, kind) == (kind is :retitled))
}

// Taking the tile back would lose any title that it has been given since.
fn Undo.gave_title(self, tile: Identity) -> Bool { @has(tile, :retitled) or @has_added(tile) }

// Nothing stands but retitles, and none of those has a tile skipped.
fn Undo.can_go_back(self) -> Bool {
  @later.changes.all(((effect, _)) => effect.kind is :retitled and not @gave_title(effect.tile))
}

fn Undo.obstacle(self, board: Board, tile: Identity) -> Reason? {
  if Screen.all.any(screen => @later.has(tile, :removed, screen)) { return :missing }
  if board.find_same(tile) is some(index) and board.tiles[index].is_pinned { return :pinned }
  if @has_removed(tile) and merge.why_not_added(board, tile.id) is some(reason) { return reason }

  is_retitled = @gave_title(tile) and Screen.all.any(screen => @later.has(tile, :retitled, screen))
  is_rearranged = not @has_only_retitled(tile) and Screen.all.any(screen => {
    (screen == @screen or @has_added(tile))
      and [Kind.moved, :resized, :reset].any(kind => @later.has(tile, kind, screen))
  })

  if is_retitled or is_rearranged { :changed_since } else { none }
}

// Returns what to do with each of the board's tiles on one screen.
fn Undo.wishes(self, board: Board, screen: Screen, refused: Map<Identity, Reason>) -> List<Wish> {
  board.tiles.map(tile => if refused.has(tile.identity()) {
    Wish.stay
  } else {
    @wish(tile.identity(), screen)
  })
}

fn Undo.wish(self, tile: Identity, screen: Screen) -> Wish {
  was = @earlier.tiles[@earlier.find_same(tile) else return :stay].on(screen)
  if @has(tile, :removed) { return :place(was) }
  if screen != @screen { return :stay }
  if @has(tile, :moved) or @has(tile, :reset) { return :place(was) }
  if @has(tile, :resized) { :size(was) } else { :stay }
}

// Returns the tiles that have asked for their old places.
fn put_back_on_wide(edit board: Board, given: Undo, refused: Map<Identity, Reason>) -> Set<TileId> {
  proved require has_recorded_order(board)
  claim board.revision == (old board).revision and pinned(board.tiles) == pinned((old board).tiles)
  claim every screen: Screen {
    keeps_the_rest((old board).tiles, board.tiles, given, refused, screen)
  }

  claim keeps_others_order(old board, board, given)
  claim every id in result { names(given, id) }
  claim lowers_no_move((old board).tiles, board.tiles, given)

  wishes = given.wishes(board, :wide, refused)
  is_firm = board.tiles.map(tile => given.later.has(tile.identity(), :moved, :wide))
  wanted = given.order_on_wide(board, wishes, is_firm)
  var placed = Set<TileId>()
  for i, wish in wishes {
    invariant only_screen_differs((old board).tiles, board.tiles, :wide)
    invariant keeps_the_rest((old board).tiles, board.tiles, given, refused, :wide)
    invariant keeps_others_order(old board, board, given)
    invariant every id in placed { names(given, id) }
    invariant lowers_no_move((old board).tiles, board.tiles, given)

    if wish is :place(_) { placed.add(board.tiles[i].id) }

    // Such a tile holds its row. So it goes alone, or what the others push would jump past it.
    if wish.widens(board.tiles[i].wide.rect) {
      board.put_back_on_wide(
        List.filled_by(wishes.size, j => if j == i { wish } else { Wish.stay }),
        is_firm,
        [],
      )
    }
  }

  board.put_back_on_wide(wishes, is_firm, wanted)
  board.close_all_gaps()
  placed
}

// Returns the order that wide should have, but for the pinned and the firm tiles. One that gets its
// place back has the order that it had before the revision, and the others keep their own.
fn Undo.order_on_wide(self, board: Board, wishes: [Wish], is_firm: [Bool]) -> List<Pair> {
  now = board.rects(:wide)
  earlier = board.tiles.map(
    tile => @earlier.find_same(tile.identity()).map(i => @earlier.tiles[i].wide.rect)
  )
  free =
    List.filled_by(now.size, i => u8(i)).filter(i => not (board.tiles[i].is_pinned or is_firm[i]))
  free.flat_map(upper => free.map(lower => Pair { upper, lower })).filter(pair => {
    if not places_either(wishes, pair) { return now[pair.upper].is_over(now[pair.lower]) }
    earlier[pair.upper] is some(upper)
      and earlier[pair.lower] is some(lower)
      and upper.is_over(lower)
  })
}
