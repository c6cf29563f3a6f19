// Tells an editor's deliberate moves from displacement, given only the layouts before and after.
//
// Pushing and rising change nothing but a tile's row, so a new column or size is surely deliberate.
// For the rest, it looks for a few moves that give the editor's layout when they're replayed.
import ./arrange { Piece }
import ./board { Change, Extent, Position, TileId, Title }
import ./grid { Rect, same_but_row }
import ./merge { NewTile, Step }

// A tile in the editor's copy.
pub data Seen { id: TileId, title: Title = "", rect: Rect, is_pinned: Bool = false }

// Returns steps that turn `before` into `after`. In each, ids must differ and tiles mustn't
// overlap.
pub fn steps_between(before: [Seen], after: [Seen]) -> List<Step> {
  claim every step in result { is_shown(before, after, step) }
  claim every was in before { has_id(after, was.id) or result.has(:remove(was.id)) }
  claim every tile in after { has_id(before, tile.id) or adds(result, tile.id) }

  now = Map.of(after, tile => (copy tile.id, tile.rect))
  prove every id, rect in now {
    any tile in after { tile.id == id and tile.rect == rect }
  }

  prove every tile in after { now.has(tile.id) }
  var steps: List<Step> =
    before.filter(tile => not now.has(tile.id)).map(tile => Step.remove(tile.id))

  prove every was in before { has_id(after, was.id) or steps.has(:remove(was.id)) }
  prove every step in steps { is_shown(before, after, step) }

  // Resizing goes before moving, so that a tile can be both resized and pushed.
  kept = before.filter(tile => now.has(tile.id))
  var pieces = List<Piece>(), resizes = List<(TileId, Change)>()
  for i, rect in settled(kept) {
    invariant pieces.size == i and every j, piece in pieces {
      piece.rect.x == kept[j].rect.x and piece.stance is not :moved | :guessed
    }

    invariant every (id, change) in resizes { is_change_shown(before, after, id, change) }

    piece = piece_to_resize(kept[i], rect, now[kept[i].id])
    if piece.stance is :resized {
      resizes.push((kept[i].id, Change { extent: extent_of(piece.rect) }))
    }

    pieces.push(piece)
  }

  steps.push(:place(resizes))
  var ids = kept.map(tile => copy tile.id)
  for i, rect in arrange.arrange(pieces) {
    invariant pieces.size == kept.size and every j, piece in pieces {
      piece.stance is not :guessed
        and (piece.stance is not :moved
          or now.get(ids[j]) is some(goal) and goal.x != kept[j].rect.x)
    }

    pieces[i] = piece_to_move(pieces[i], rect, now[ids[i]])
  }

  for done, tile in after {
    invariant every step in steps { is_shown(before, after, step) }
    invariant every was in before { has_id(after, was.id) or steps.has(:remove(was.id)) }
    invariant every earlier in after[..done] { ids.has(earlier.id) }
    invariant every id in ids { has_id(before, id) or adds(steps, id) }
    invariant kept.size <= ids.size == pieces.size and every j, was in kept { ids[j] == was.id }
    invariant every j, piece in pieces {
      piece.stance is not :guessed
        and (piece.stance is not :moved
          or now.get(ids[j]) is some(goal) and is_new_column(before, ids[j], goal.x))
    }

    if ids.has(tile.id) { continue }
    steps.push(:add(NewTile { id: tile.id, title: tile.title, extent: extent_of(tile.rect) }))
    ids.push(tile.id)
    pieces.push(Piece { rect: tile.rect, stance: :moved })
  }

  // The editor's copy may have gaps, which no replay would leave.
  var goals = ids.map(id => now[id]), moves = List<(TileId, Change)>()
  grid.settle(edit goals, pieces.map(piece => piece.stance is :pinned))
  prove every j, id in ids { now.get(id) is some(goal) and same_but_row(goals[j], goal) }
  for i, piece in explain(pieces, goals) {
    invariant every (id, change) in moves { is_change_shown(before, after, id, change) }

    if piece.stance is not :moved | :guessed { continue }
    is_new_size =
      piece.stance is :moved and i < kept.size and extent_of(kept[i].rect) != extent_of(piece.rect)
    moves.push(
      (
        ids[i],
        Change {
          position: Position { x: piece.rect.x, y: piece.rect.y },
          extent: if is_new_size { extent_of(piece.rect) } else { none },
          is_guess: piece.stance is :guessed,
        },
      )
    )
  }

  steps.push(:place(moves))
  steps
}

spec fn has_id(tiles: [Seen], id: Str) -> Bool {
  any tile in tiles { tile.id == id }
}

spec fn adds(steps: [Step], id: Str) -> Bool {
  any step in steps { step is :add(new) and new.id == id }
}

// The two layouts show that the step was deliberate, or else it's marked as a guess.
spec fn is_shown(before: [Seen], after: [Seen], step: Step) -> Bool {
  match step {
    :add(new) => new.position is none and not has_id(before, new.id) and any tile in after {
      tile.id == new.id and tile.title == new.title and has_size(tile, new.extent)
    }
    :remove(id) => has_id(before, id) and not has_id(after, id)
    :reset(_) => false
    :place(wanted) => every (id, change) in wanted { is_change_shown(before, after, id, change) }
  }
}

// Pushing changes only rows, so nothing is sure of a tile that kept its column and size.
spec fn is_change_shown(before: [Seen], after: [Seen], id: Str, change: Change) -> Bool {
  (change.position is not some(position)
      or ((any now in after { now.id == id and now.rect.x == position.x })
        and (change.is_guess or is_new_column(before, id, position.x))))
    and (change.extent is not some(extent)
      or ((any now in after { now.id == id and has_size(now, extent) })
        and any was in before { was.id == id and not has_size(was, extent) }))
}

spec fn is_new_column(before: [Seen], id: Str, x: Int) -> Bool {
  not has_id(before, id) or any was in before { was.id == id and was.rect.x != x }
}

spec fn has_size(tile: Seen, extent: Extent) -> Bool {
  tile.rect.w == extent.w and tile.rect.h == extent.h
}

// Returns where each tile is once the gaps have closed.
fn settled(tiles: [Seen]) -> List<Rect> {
  claim result.size == tiles.size and every i, tile in tiles { same_but_row(result[i], tile.rect) }

  var rects = tiles.map(tile => tile.rect)
  grid.settle(edit rects, tiles.map(tile => tile.is_pinned))
  rects
}

fn extent_of(rect: Rect) -> Extent { Extent { w: rect.w, h: rect.h } }

// A tile that changed columns gets its new size as it's moved, and not here.
fn piece_to_resize(was: Seen, start: Rect, now: Rect) -> Piece {
  if was.is_pinned and now == was.rect { return Piece { rect: now, stance: :pinned } }
  if now.x != start.x or extent_of(now) == extent_of(start) {
    return Piece { rect: start, stance: :loose }
  }

  Piece { rect: now.at_row(start.y), stance: :resized }
}

fn piece_to_move(resized: Piece, start: Rect, now: Rect) -> Piece {
  if resized.stance is :pinned { return resized }
  if now.x != start.x {
    Piece { rect: now, stance: :moved }
  } else {
    Piece { rect: start, stance: :loose }
  }
}

// Adds guessed moves until arranging the pieces gives `goals`, and then drops any that isn't
// needed.
fn explain(starts: [Piece], goals: [Rect]) -> List<Piece> {
  claim adds_only_guesses(starts, goals, result)

  var pieces = List.filled_by(starts.size, i => {
    if starts[i].stance is :moved { Piece { rect: goals[i], stance: :moved } } else { starts[i] }
  })

  var guesses = List<Size>()
  loop {
    invariant adds_only_guesses(starts, goals, pieces)
    invariant every i in guesses { i < starts.size and starts[i].stance is :loose }

    replayed = arrange.arrange(pieces)
    if replayed == goals { break }
    i = likeliest_move(pieces, replayed, goals)
    pieces[i] = Piece { rect: goals[i], stance: :guessed }
    guesses.push(i)
  }

  for i in guesses {
    guess = replace(edit pieces[i], starts[i])
    if arrange.arrange(pieces) != goals { pieces[i] = guess }
  }

  pieces
}

// No move becomes sure or stops being so, and each one is to its tile's goal.
spec fn adds_only_guesses(starts: [Piece], goals: [Rect], pieces: [Piece]) -> Bool {
  pieces.size == starts.size and every i, piece in pieces {
    if starts[i].stance is :moved {
      piece.stance is :moved and piece.rect == goals.get(i)
    } else {
      piece == starts[i] or (piece.stance is :guessed and piece.rect == goals.get(i))
    }
  }
}

// Displacement keeps stacked tiles in order, so this picks the tile that's out of order with the
// most others. Of equals it prefers one that went up, since no push does that.
fn likeliest_move(pieces: [Piece], replayed: [Rect], goals: [Rect]) -> Size {
  claim result < pieces.size and pieces[result].stance is :loose

  candidates = List.filled_by(pieces.size, i => Size(i)).filter(i => pieces[i].stance is :loose)
  best = candidates.max_by(i => {
    (
      crossings(replayed, goals, i),
      replayed[i] != goals[i],
      goals[i].y < pieces[i].rect.y,
      goals[i].y != pieces[i].rect.y,
    )
  })

  best else panic("the layouts match once every tile has been put at its goal")
}

// Counts the tiles in the columns of tile `i` that are above it in one layout, and below in the
// other.
fn crossings(replayed: [Rect], goals: [Rect], i: Size) -> Int {
  var count = 0
  for j, other in goals {
    if other.shares_columns(goals[i])
        and (other.y < goals[i].y) != (replayed[j].y < replayed[i].y) {
      count += 1
    }
  }

  count
}
