// Plays random sessions in which each editor does several things to a stale copy, and then sends
// either those actions or the layout that they ended with. What they meant is worked out here from
// README.md's rules, and not by intent.stet.
import ./board { Board, Change, Extent, Position, Screen, TileId }
import ./helpers { added, columns_of, expect_order_kept, expect_tidy, moved, resized, seen_on }
import ./intent { Seen }
import ./merge { Edit, NewTile, Skipped, Step }
import ./order_model { OrderModel }
import ./view { placements }

type Key = Int where 0 <= it <= 6
type Small = Int where 0 <= it <= 7
type Deed = move | resize | add | add_at | remove | reset | retitle
data Turn { deed: Deed, key: Key, x: Small, y: Small }
type Turns = List<Turn> where 1 <= it.size <= 4

// An owner's visit pins or unpins one of the first two tiles.
type Way = actions | layout | pin
data Visit { way: Way, screen: Screen, age: Small, turns: Turns }

fn Turn.step(self, screen: Screen) -> Step {
  id: TileId = "t{@key}"
  position = Position { x: @x % screen.columns, y: @y }
  new = NewTile { id, title: "{@x} {@y}", extent: Extent { w: @x + 1, h: @y % 3 + 1 } }
  match @deed {
    :add => :add(new)
    :add_at => :add(NewTile { ..new, position })
    :remove => :remove(id)
    :retitle => :retitle(id, "x".repeat(@x))
    :reset if screen is not :wide => :reset(id)
    :move | :reset => moved(id, position.x, position.y)
    :resize => resized(id, @x % screen.columns + 1, @y % 3 + 1)
  }
}

// What's surely deliberate in a whole layout: a tile that came or went, a new title, size or
// column, unless it was widened and the right edge shifted it. A tile that was resized and left its
// row wasn't surely put anywhere. After a removal, though, it may have risen before it was resized.
fn sure_steps(before: [Seen], after: [Seen], screen: Screen) -> List<Step> {
  var steps: List<Step> =
    before.filter(was => not after.any(now => now.id == was.id)).map(was => Step.remove(was.id))
  has_removal = not steps.is_empty()
  for Seen { id, title, rect, .. } in after {
    (position, extent) = (Position { x: rect.x, y: rect.y }, Extent { w: rect.w, h: rect.h })
    was = before.first_where(tile => tile.id == id) else {
      steps.push(:add(NewTile { id, title: title else "", extent, position }))
      continue
    }

    if title is some(new) and was.title != title { steps.push(:retitle(id, new)) }

    var change = Change {}
    is_shifted = rect.w > was.rect.w and rect.x < was.rect.x and rect.x + rect.w == screen.columns
    if was.rect.x != rect.x and not is_shifted { change.position = position }
    if was.rect.w != rect.w or was.rect.h != rect.h { change.extent = extent }
    if change == Change {} { continue }
    change.is_guess = change.position is none and was.rect.y != rect.y and not has_removal
    steps.push(:place([(id, change)]))
  }

  steps
}

// What a tile should come to, on the edit's screen. Rows are left open, and so is the column of a
// tile that was added at the bottom.
data Expected { title: Text, x: Int?, w: Int, h: Int, is_moved: Bool = false }

// The columns that a step put a tile in, and the highest row that it may have been at.
data Aim { columns: Set<Int>, y: Int }

data Model {
  tiles: Map<Text, Expected>,
  touched: Set<Text> = Set(),
  reset: Set<Text> = Set(),
  aims: List<Aim> = [],
  skipped: List<Skipped> = [],
}

// Returns whether the editor may change the tile, or else notes why not.
fn Model.admits(edit self, before: Board, base: Int, id: TileId) -> Bool {
  was = before.tiles.first_where(tile => tile.id == id)
  if not @tiles.has(id) or (was?.added_in else 0) > base {
    @skipped.push(Skipped { tile: id, reason: :missing })
  } else if was?.is_pinned == true {
    @skipped.push(Skipped { tile: id, reason: :pinned })
  } else {
    @touched.add(id)
    return true
  }

  false
}

fn Model.change(edit self, id: TileId, change: Change, columns: Int) {
  edit tile = @tiles[id]
  if change.extent is some(extent) { (tile.w, tile.h) = (extent.w, extent.h) }
  if change.position is some(position) { (tile.x, tile.is_moved) = (position.x, true) }
  tile.x = tile.x.map(x => min(x, columns - tile.w))
  (left, width) = if tile.x is some(x) { (x, tile.w) } else { (0, columns) }
  @aims.push(Aim {
    columns: if change.is_guess { Set() } else { Set.of(List.filled_by(width, i => left + i)) },
    y: change.position?.y else 0,
  })
}

fn model_of(before: Board, given: Edit) -> Model {
  columns = given.screen.columns
  var model = Model {
    tiles: Map.of(placements(before, given.screen), tile => {
      (Text(tile.id), Expected { title: tile.title, x: tile.x, w: tile.w, h: tile.h })
    }),
  }

  for step in given.steps {
    match step {
      :add(NewTile { id, .. }) if model.tiles.has(id) => {
        model.skipped.push(Skipped { tile: id, reason: :id_taken })
      }
      :add(NewTile { id, title, extent, position }) => {
        model.tiles[id] = Expected { title, x: none, w: min(extent.w, columns), h: extent.h }
        model.touched.add(id)
        if position is not none { model.change(id, Change { position }, columns) }
      }
      :remove(id) => if model.admits(before, given.base, id) { _ = model.tiles.swap_remove(id) }
      :reset(id) => if model.admits(before, given.base, id) { model.reset.add(id) }
      :retitle(id, title) => if model.admits(before, given.base, id) {
        model.tiles[id].title = title
      }
      :place(wanted) => for (id, change) in wanted {
        if not model.admits(before, given.base, id) { continue }

        // A tile that someone else has moved is resized where they put it.
        is_held =
          before.tiles.any(tile => tile.id == id and tile.on(given.screen).moved_in > given.base)
        model.change(id, Change { ..change, is_guess: change.is_guess and not is_held }, columns)
      }
    }
  }

  model
}

fn expect_same_tiles(before: Board, after: Board, model: Model) {
  for screen in Screen.all {
    expect_tidy(after, screen, Set.of(model.tiles.keys()))
    for tile in placements(after, screen) {
      was = placements(before, screen)
        .first_where(shown => shown.id == tile.id and shown.pinned)
        .map(shown => copy shown)
      expect tile.title == model.tiles[tile.id].title and tile.pinned == (was is not none)
      if was is some(pinned) { expect tile == pinned }
    }
  }
}

// The editor gets what they asked for, and what they merely pushed overrides no unseen move.
fn expect_moves_kept(before: Board, after: Board, given: Edit, model: Model) {
  for tile in after.tiles {
    (now, expected) = (tile.on(given.screen), model.tiles[tile.id])
    if model.touched.has(tile.id) {
      expect now.rect.w == expected.w and now.rect.h == expected.h
      if expected.is_moved {
        expect now.rect.x == expected.x and now.moved_in == after.revision
      }

      continue
    }

    was = before.tiles[before.find(tile.id) else panic("it wasn't added")].on(given.screen)
    if was.moved_in <= given.base { continue }
    expect now.rect.at_row(0) == was.rect.at_row(0) and now.moved_in == was.moved_in
    is_aimed_at = model.aims.any(aim => {
      aim.y < was.rect.y + was.rect.h and aim.columns.has_any(columns_of(was.rect))
    })

    if not is_aimed_at { expect now.rect.y <= was.rect.y }
  }
}

// What was done by hand on the other screens lasts, and on wide that's everything.
fn expect_other_screens_kept(
  before: Board,
  after: Board,
  given: Edit,
  model: Model,
  order: OrderModel,
) {
  var moved_on_wide = Set<Text>()
  for id, tile in model.tiles {
    if given.screen is :wide and tile.is_moved { moved_on_wide.add(id) }
  }

  for screen in Screen.all.filter(other => other != given.screen) {
    expect_order_kept(before, after, screen, moved_on_wide, order.pairs.get(screen) else Set())
    for tile in after.tiles {
      if tile.added_in == after.revision { continue }
      was = before.tiles[before.find(tile.id) else panic("it wasn't added")].on(screen)
      now = tile.on(screen)
      expect now.adjustment == was.adjustment and now.moved_in == was.moved_in
      if was.adjustment is :sized { expect now.rect.w == was.rect.w and now.rect.h == was.rect.h }
      if screen is :wide {
        expect now.rect.at_row(0) == was.rect.at_row(0) and now.rect.y <= was.rect.y
      }
    }
  }
}

// Each screen has tiles that were moved by hand, and every copy but the last has missed some.
fn first_revisions(edit order: OrderModel) -> List<Board> {
  edits: List<(Screen, List<Step>)> = [
    (:wide, List.filled_by(6, key => added("t{key}", [6, 3, 1, 3, 6, 2][key], key % 2 + 1))),
    (:medium, [moved("t1", 3, 4), resized("t5", 1, 1)]),
    (:narrow, [moved("t0", 0, 4), moved("t2", 1, 1)]),
    (:wide, [moved("t3", 0, 1), moved("t5", 8, 3)]),
  ]

  var board = Board(), revisions = List<Board>()
  for (screen, steps) in edits {
    revisions.push(board)
    _ = order.merge(edit board, Edit { base: board.revision, screen, steps })
  }

  revisions + [board]
}

// The editor of a whole layout sent each tile once, so they're told of it once.
fn expect_listed_once(before: Board, sent: Edit, model: Model) {
  var board = copy before
  skipped = merge.merge(edit board, Edit { ..sent, is_whole_layout: true }).skipped
  expect Set.of(skipped.map(skip => copy skip.tile)).size == skipped.size
  expect model.skipped.all(skip => skipped.has(skip))
}

fn play(edit board: Board, edit order: OrderModel, stale: Board, visit: Visit) {
  (before, screen) = (copy board, visit.screen)
  var sent = Edit {
    base: stale.revision,
    screen,
    steps: visit.turns.map(turn => turn.step(screen)),
  }

  var meant = copy sent
  if visit.way is :layout {
    var edited = copy stale
    _ = merge.merge(edit edited, sent)
    sent.steps = intent.steps_between(seen_on(stale, screen), seen_on(edited, screen), screen)
    meant.steps = sure_steps(seen_on(stale, screen), seen_on(edited, screen), screen)
  }

  (skipped, model) = (order.merge(edit board, sent), model_of(before, meant))
  if visit.way is :actions {
    expect skipped == model.skipped
  } else {
    expect_listed_once(before, sent, model)
  }

  expect model.skipped.all(skip => skipped.has(skip))
  expect_same_tiles(before, board, model)
  expect_other_screens_kept(before, board, meant, model, order)

  // Otherwise the screen is wrapped again, which the sessions in merge.tests check.
  is_rearranged = not model.aims.is_empty() and model.reset.is_empty()
  if screen is :wide or is_rearranged { expect_moves_kept(before, board, meant, model) }
}

test "the rules hold through longer edits and whole layouts, from stale copies" (
  visits: List<Visit>,
) {
  var order = OrderModel(Board())
  var revisions = first_revisions(edit order)
  for visit in visits {
    var board = copy revisions[revisions.size - 1]
    if visit.way is :pin {
      index = board.find("t{visit.turns[0].key % 2}") else continue
      order.set_pinned(edit board, index, not board.tiles[index].is_pinned)
    } else {
      play(edit board, edit order, revisions[max(board.revision - visit.age, 1)], visit)
    }

    expect board.revision == revisions.size
    revisions.push(board)
  }
}
