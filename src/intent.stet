// Tells an editor's deliberate moves from displacement, given only the layouts before and after.
//
// Pushing and rising change nothing but a tile's row, so a new column or size is surely deliberate.
// But a tile that's widened at the right edge shifts left, and that's part of the resize.
// For the rest, it looks for a few moves that give the editor's layout when they're replayed.
import ./arrange { Piece }
import ./board { Change, Extent, Position, Screen, TileId, Title }
import ./grid { Rect, same_but_row }
import ./merge { NewTile, Step }

// A tile in the editor's copy. It has no title if they left that out.
pub data Seen { id: TileId, title: Title? = none, rect: Rect, is_pinned: Bool = false }

// Returns steps that turn `before` into `after`. In each, ids must differ and tiles mustn't
// overlap.
pub fn steps_between(before: [Seen], after: [Seen], screen: Screen) -> List<Step> {
  claim every step in result { is_shown(before, after, screen, step) }
  claim every was in before { has_id(after, was.id) or result.has(:remove(was.id)) }
  claim every tile in after { has_id(before, tile.id) or adds(result, tile.id) }

  now = Map.of(after, tile => (copy tile.id, tile.rect))
  prove every id, rect in now {
    any tile in after { tile.id == id and tile.rect == rect }
  }

  prove every tile in after { now.has(tile.id) }
  var steps: List<Step> =
    before.filter(tile => not now.has(tile.id)).map(tile => Step.remove(tile.id))

  prove every was in before { has_id(after, was.id) or steps.has(:remove(was.id)) }
  prove every step in steps { is_shown(before, after, screen, step) }

  kept = before.filter(tile => now.has(tile.id))
  var ids = kept.map(tile => copy tile.id)
  for done, tile in after {
    invariant every step in steps { is_shown(before, after, screen, step) }
    invariant every was in before { has_id(after, was.id) or steps.has(:remove(was.id)) }
    invariant every earlier in after[..done] { ids.has(earlier.id) }
    invariant every id in ids { has_id(before, id) or adds(steps, id) }
    invariant kept.size <= ids.size and every j, id in ids {
      if j < kept.size { id == kept[j].id } else { not has_id(before, id) }
    }

    if ids.has(tile.id) { continue }
    steps.push(:add(NewTile {
      id: tile.id,
      title: tile.title else "",
      extent: extent_of(tile.rect),
    }))

    ids.push(tile.id)
  }

  // The editor's copy may have gaps, which no replay would leave.
  var goals = ids.map(id => now[id])
  stays =
    List.filled_by(ids.size, i => i < kept.size and kept[i].is_pinned and kept[i].rect == goals[i])
  grid.settle(edit goals, stays)
  prove every j, id in ids { now.get(id) is some(goal) and same_but_row(goals[j], goal) }

  starts = settled(kept)
  pieces = List.filled_by(ids.size, i => first_piece(starts.get(i), goals[i], stays[i], screen))
  prove every j, piece in pieces {
    every tile in after {
      if piece.stance is :moved and tile.id == ids[j] and same_but_row(goals[j], tile.rect) {
        has_left_its_column(before, tile, screen)
      }
    }
  }

  var changes = List<(TileId, Change)>()
  for i, piece in explain(pieces, goals) {
    invariant every (id, change) in changes { is_change_shown(before, after, screen, id, change) }

    var change = Change { is_guess: piece.stance is :guessed | :loose }
    if piece.stance is :moved | :guessed {
      change.position = Position { x: piece.rect.x, y: piece.rect.y }
    }

    if i < kept.size and extent_of(kept[i].rect) != extent_of(piece.rect) {
      change.extent = extent_of(piece.rect)
    }

    if change.position is not none or change.extent is not none { changes.push((ids[i], change)) }
  }

  // They're made together, since a layout doesn't show where a tile was along the way.
  steps.push(:place(changes))
  steps + retitles_between(before, after)
}

fn retitles_between(before: [Seen], after: [Seen]) -> List<Step> {
  claim every screen: Screen {
    every step in result { is_shown(before, after, screen, step) }
  }

  after.filter_map(now => {
    was = try before.first_where(tile => tile.id == now.id)
    (from, to) = (try was.title, try now.title)
    if from != to { some(Step.retitle(now.id, to)) } else { none }
  })
}

spec fn has_id(tiles: [Seen], id: Str) -> Bool {
  any tile in tiles { tile.id == id }
}

spec fn adds(steps: [Step], id: Str) -> Bool {
  any step in steps { step is :add(new) and new.id == id }
}

// The two layouts show that the step was deliberate, or else it's marked as a guess.
spec fn is_shown(before: [Seen], after: [Seen], screen: Screen, step: Step) -> Bool {
  match step {
    :add(new) => new.position is none and not has_id(before, new.id) and any tile in after {
      tile.id == new.id and (tile.title else "") == new.title and has_size(tile, new.extent)
    }
    :remove(id) => has_id(before, id) and not has_id(after, id)
    :reset(_) => false
    :retitle(id, title) => (any now in after { now.id == id and now.title == title })
      and any was in before { was.id == id and was.title is some(other) and other != title }
    :place(wanted) => every (id, change) in wanted {
      is_change_shown(before, after, screen, id, change)
    }
  }
}

// Pushing changes only rows, so nothing is sure of a tile that kept its column and size.
spec fn is_change_shown(
  before: [Seen],
  after: [Seen],
  screen: Screen,
  id: Str,
  change: Change,
) -> Bool {
  (change.position is not some(position) or any now in after {
    now.id == id
      and now.rect.x == position.x
      and (change.is_guess or has_left_its_column(before, now, screen))
  })
    and (change.extent is not some(extent)
      or ((any now in after { now.id == id and has_size(now, extent) })
        and any was in before { was.id == id and not has_size(was, extent) }))
}

// The tile is new, or in a column that neither staying nor a resize action would have left it in.
spec fn has_left_its_column(before: [Seen], now: Seen, screen: Screen) -> Bool {
  not has_id(before, now.id) or any was in before {
    resize = Change { extent: Extent { w: now.rect.w, h: now.rect.h } }
    was.id == now.id
      and was.rect.x != now.rect.x
      and resize.applied_to(was.rect, screen).x != now.rect.x
  }
}

spec fn has_size(tile: Seen, extent: Extent) -> Bool {
  tile.rect.w == extent.w and tile.rect.h == extent.h
}

// Returns where each tile is once the gaps have closed.
fn settled(tiles: [Seen]) -> List<Rect> {
  claim result.size == tiles.size and every i, tile in tiles { same_but_row(result[i], tile.rect) }

  var rects = tiles.map(tile => tile.rect)
  grid.settle(edit rects, tiles.map(tile => tile.is_pinned))
  rects
}

fn extent_of(rect: Rect) -> Extent { Extent { w: rect.w, h: rect.h } }

// What's sure of a tile, before any guess. One that was resized and also left its row may have been
// pushed, so it has its new size, but no claim to a place.
fn first_piece(start: Rect?, goal: Rect, is_pinned: Bool, screen: Screen) -> Piece {
  if is_pinned { return Piece { rect: goal, stance: :pinned } }
  was = start else return Piece { rect: goal, stance: :moved }
  is_shifted = Change { extent: extent_of(goal) }.applied_to(was, screen).x == goal.x
  if was.x != goal.x and not is_shifted { return Piece { rect: goal, stance: :moved } }
  is_resized_in_place = was.y == goal.y and extent_of(was) != extent_of(goal)
  Piece { rect: goal.at_row(was.y), stance: if is_resized_in_place { :resized } else { :loose } }
}

// Adds guessed moves until arranging the pieces gives `goals`, and then drops any that isn't
// needed.
fn explain(starts: [Piece], goals: [Rect]) -> List<Piece> {
  claim adds_only_guesses(starts, goals, result)

  var pieces = copy starts, guesses = List<Size>()
  loop {
    replayed = arrange.arrange(pieces)
    if replayed == goals { break }
    i = likeliest_move(pieces, replayed, goals)
    pieces[i] = Piece { rect: goals[i], stance: :guessed }
    guesses.push(i)
  }

  for i in guesses {
    guess = replace(edit pieces[i], starts[i])
    if arrange.arrange(pieces) != goals { pieces[i] = guess }
  }

  pieces
}

// No move becomes sure or stops being so, and each guess is to its tile's goal.
spec fn adds_only_guesses(starts: [Piece], goals: [Rect], pieces: [Piece]) -> Bool {
  pieces.size == starts.size and every i, piece in pieces {
    piece == starts[i]
      or (starts[i].stance is :loose and piece.stance is :guessed and piece.rect == goals.get(i))
  }
}

// Displacement keeps stacked tiles in order, so this picks the tile that's out of order with the
// most others. Of equals it prefers one that went up, since no push does that.
fn likeliest_move(pieces: [Piece], replayed: [Rect], goals: [Rect]) -> Size {
  claim result < pieces.size and pieces[result].stance is :loose

  candidates = List.filled_by(pieces.size, i => Size(i)).filter(i => pieces[i].stance is :loose)
  best = candidates.max_by(i => {
    (
      crossings(replayed, goals, i),
      replayed[i] != goals[i],
      goals[i].y < pieces[i].rect.y,
      goals[i].y != pieces[i].rect.y,
    )
  })

  best else panic("the layouts match once every tile has been put at its goal")
}

// Counts the tiles in the columns of tile `i` that are above it in one layout, and below in the
// other.
fn crossings(replayed: [Rect], goals: [Rect], i: Size) -> Int {
  var count = 0
  for j, other in goals {
    if other.shares_columns(goals[i])
        and (other.y < goals[i].y) != (replayed[j].y < replayed[i].y) {
      count += 1
    }
  }

  count
}
