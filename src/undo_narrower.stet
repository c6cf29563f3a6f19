// How an undo puts a narrower screen back, and gives back the order that was set there.
//
// The pairs from before the revision return by two routes, which treat a circle of pairs
// differently:
// - A hand-moved tile that's put back *carries* its pairs with it. It's stacked among the others
//   first, and a pair is then set if that layout agrees with it. Such pairs only record where the
//   tile went, so of several that make a circle, none is set.
// - The pairs that a removal or a move on wide *released* are imposed on the wrap. README.md
//   promises each one back unless the set order prevents it, so as many are set as fit.
part of undo

// Gives tiles back what was adjusted by hand, and their order, and has the rest follow wide.
fn put_back_on_narrower(
  edit board: Board,
  given: Undo,
  refused: Map<Identity, Reason>,
  screen: Screen,
  placed_on_wide: Set<TileId>,
  is_wide_changed: Bool,
) {
  proved require has_recorded_order(board)
  proved require every id in placed_on_wide { names(given, id) }
  claim keeps_others_order(old board, board, given)
  claim board.revision == (old board).revision and pinned(board.tiles) == pinned((old board).tiles)
  claim only_screen_differs((old board).tiles, board.tiles, screen)
  claim keeps_the_rest((old board).tiles, board.tiles, given, refused, screen)

  asked = given.wishes(board, screen, refused)
  prove every i, tile in board.tiles { asked[i] is :stay or names(given, tile.id) }
  earlier_pairs = given.earlier_pairs(board, screen, refused)
  carried = given.carried_among(earlier_pairs, board, refused)
  released = given.released_among(earlier_pairs, board, screen, refused)

  // A screen that lacks a released pair is wrapped even if wide stays as it is.
  is_behind = is_wide_changed or not Set.of(board.ordered_pairs(screen)).has_all(Set.of(released))
  var newcomers = if is_behind { copy placed_on_wide } else { Set<TileId>() }
  reset_followers(edit board, screen, asked, edit newcomers)
  partners = take_partners(board, asked, carried, edit newcomers)
  wishes = List.filled_by(asked.size, i => {
    given.before_wrap(board.tiles[i], screen, asked[i], partners.has(board.tiles[i].id))
  })

  undisturbed = undisturbed_pairs(board, screen, wishes, newcomers)
  prove every id in newcomers { names(given, id) }
  prove every i, tile in board.tiles { wishes[i] is :stay or names(given, tile.id) }
  if wishes.any(wish => wish is not :stay) { board.put_back(screen, wishes, carried) }
  prove keeps_others_order(old board, board, given)
  prove keeps_the_rest((old board).tiles, board.tiles, given, refused, screen)
  if is_behind or asked.any(wish => wish.follows_wide()) {
    spec unwrapped = board
    wrap_and_give_back(edit board, given, screen, newcomers, released, undisturbed)
    proof wrap_keeps_others_order(old board, unwrapped, board, given, screen, newcomers)
  }
}

// Returns the pairs that were set before the revision, numbered for this board. It leaves out the
// tiles that have gone, or have another place.
fn Undo.earlier_pairs(
  self,
  board: Board,
  screen: Screen,
  refused: Map<Identity, Reason>,
) -> List<Pair> {
  indexes = @earlier.tiles.map(was => {
    if @has_another_place(was, screen, refused) { none } else { board.find_same(was.identity()) }
  })

  @earlier.ordered_pairs(screen).filter_map(pair => {
    some(Pair { upper: u8(try indexes[pair.upper]), lower: u8(try indexes[pair.lower]) })
  })
}

// Whether a change that outlasts the undo has taken the tile from where it `was` on this screen.
// That's a later change that stands, or the revision's own if the tile is skipped.
fn Undo.has_another_place(self, was: Tile, screen: Screen, refused: Map<Identity, Reason>) -> Bool {
  tile = was.identity()
  @outlasts(tile, :moved, screen, refused)
    or @outlasts(tile, :reset, screen, refused)
    or (@outlasts(tile, :moved, :wide, refused) and not was.on(screen).is_hand_moved())
}

fn Undo.outlasts(
  self,
  tile: Identity,
  kind: Kind,
  screen: Screen,
  refused: Map<Identity, Reason>,
) -> Bool {
  @later.has(tile, kind, screen) or (screen == @screen and refused.has(tile) and @has(tile, kind))
}

// Returns the pairs that a tile may carry back. None is with a tile that's skipped, unless only its
// title is.
fn Undo.carried_among(
  self,
  pairs: [Pair],
  board: Board,
  refused: Map<Identity, Reason>,
) -> List<Pair> {
  is_skipped = board.tiles.map(tile => {
    refused.has(tile.identity()) and not @has_only_retitled(tile.identity())
  })

  pairs.filter(pair => not (is_skipped[pair.upper] or is_skipped[pair.lower]))
}

// Returns the pairs of each tile whose removal is taken back, or whose move on wide is if that gave
// it a new place here. A pin rules a pair out, and a later move or resize here rules them all out.
fn Undo.released_among(
  self,
  pairs: [Pair],
  board: Board,
  screen: Screen,
  refused: Map<Identity, Reason>,
) -> List<Pair> {
  claim has_no_pin(board.tiles, result)

  if @later.changes.any(((effect, on)) => on == screen and effect.kind is :moved | :resized) {
    return []
  }

  is_taken_back = board.tiles.map(now => {
    tile = now.identity()
    took_new_place = @screen is :wide and @has(tile, :moved) and not now.on(screen).is_hand_moved()
    not refused.has(tile) and (@has_removed(tile) or took_new_place)
  })

  pairs.filter(pair => {
    (is_taken_back[pair.upper] or is_taken_back[pair.lower])
      and not (board.tiles[pair.upper].is_pinned or board.tiles[pair.lower].is_pinned)
  })
}

// Resets the tiles that are to follow wide again. One that was hand-moved takes a new place.
fn reset_followers(edit board: Board, screen: Screen, asked: [Wish], edit newcomers: Set<TileId>) {
  require asked.size == board.tiles.size
  claim board.revision == (old board).revision and pinned(board.tiles) == pinned((old board).tiles)
  claim only_screen_differs((old board).tiles, board.tiles, screen)
  claim every other: Screen { keeps_set_order(old board, board, other) }
  claim every i, was in (old board).tiles { asked[i] is not :stay or board.tiles[i] == was }
  claim every id in newcomers {
    (old newcomers).has(id)
      or any i, was in (old board).tiles { was.id == id and asked[i] is not :stay }
  }

  for i, wish in asked {
    invariant every j, was in (old board).tiles { asked[j] is not :stay or board.tiles[j] == was }

    if not wish.follows_wide() { continue }
    if board.tiles[i].on(screen).is_hand_moved() { newcomers.add(board.tiles[i].id) }
    board.reset(screen, i)
  }
}

// A hand-moved tile can only get its order back if the newcomers that it's paired with go back to
// their old places too. So those are newcomers no longer, and are returned as its partners.
fn take_partners(
  board: Board,
  asked: [Wish],
  carried: [Pair],
  edit newcomers: Set<TileId>,
) -> Set<TileId> {
  claim every id in result { (old newcomers).has(id) }
  claim every id in newcomers { (old newcomers).has(id) }

  var partners = Set<TileId>()
  for Pair { upper, lower } in carried {
    for (i, j) in [(upper, lower), (lower, upper)] {
      if asked[i] is :place(_)
          and not asked[i].follows_wide()
          and newcomers.swap_remove(board.tiles[j].id) {
        partners.add(board.tiles[j].id)
      }
    }
  }

  partners
}

// The wrap finds the place of a tile that follows wide. Until then it only needs any size that it
// had by hand, and if it's a partner, its old position.
fn Undo.before_wrap(self, tile: Tile, screen: Screen, asked: Wish, is_partner: Bool) -> Wish {
  slot = asked.slot() else tile.on(screen)
  if slot.is_hand_moved() { return asked }

  var change = Change { extent: Extent { w: slot.rect.w, h: slot.rect.h } }
  if is_partner and @earlier.find_same(tile.identity()) is some(index) {
    Rect { x, y, .. } = @earlier.tiles[index].on(screen).rect
    change.position = Position { x, y }
  }

  changed = Slot { ..slot, rect: change.applied_to(tile.on(screen).rect, screen) }
  if is_partner { return :place(changed) }
  if asked is not :stay and slot.adjustment is :sized { :size(changed) } else { :stay }
}

// Returns the set pairs in which neither tile is put back or takes a new place.
fn undisturbed_pairs(
  board: Board,
  screen: Screen,
  wishes: [Wish],
  newcomers: Set<TileId>,
) -> List<Pair> {
  is_new = board.tiles.map(tile => tile.is_placed_anew(screen, newcomers))
  board.ordered_pairs(screen).filter(pair => {
    not (places_either(wishes, pair) or is_new[pair.upper] or is_new[pair.lower])
  })
}

// Has the screen follow wide, and sets the `released` pairs again.
fn wrap_and_give_back(
  edit board: Board,
  given: Undo,
  screen: Screen,
  newcomers: Set<TileId>,
  released: [Pair],
  undisturbed: [Pair],
) {
  proved require has_recorded_order(board) and has_no_pin(board.tiles, released)
  claim board.revision == (old board).revision and pinned(board.tiles) == pinned((old board).tiles)
  claim only_screen_differs((old board).tiles, board.tiles, screen)
  claim keeps_each_tile(old board, board, screen)
  claim keeps_held_pairs(old board, board, screen, newcomers)

  imposed = board.follow_wide_in_order(screen, newcomers, released, given.earlier)

  // A tile that was put back may have pushed another past a pin, and so released their pair, but
  // only until the wrap.
  board.set_again(screen, undisturbed)

  // Those may now make a circle with a pair that was imposed, which then gives way.
  board.set_again(
    screen,
    hand_order.as_many_as_fit(board.ordered_pairs(screen), imposed, board.tiles.size),
  )
}
