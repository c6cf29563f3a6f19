// Tells an editor's deliberate moves from displacement, given only the layouts before and after.
//
// Pushing and rising change nothing but a tile's row, so a new column or size is surely deliberate.
// For the rest, it looks for a few moves that give the editor's layout when they're replayed.
import ./arrange { Piece }
import ./board { Change, Extent, Position, TileId, Title }
import ./grid { Rect }
import ./merge { NewTile, Step }

// A tile in the editor's copy.
pub data Seen { id: TileId, title: Title = "", rect: Rect, is_pinned: Bool = false }

// Returns steps that turn `before` into `after`. In each, ids must differ and tiles mustn't
// overlap.
pub fn steps_between(before: [Seen], after: [Seen]) -> List<Step> {
  now = Map.of(after, tile => (copy tile.id, tile.rect))
  var steps: List<Step> =
    before.filter(tile => not now.has(tile.id)).map(tile => Step.remove(tile.id))

  // Resizing goes before moving, so that a tile can be both resized and pushed.
  kept = before.filter(tile => now.has(tile.id))
  var pieces = List<Piece>(), resizes = List<(TileId, Change)>()
  for i, rect in settled(kept) {
    piece = piece_to_resize(kept[i], rect, now[kept[i].id])
    if piece.stance is :resized {
      resizes.push((kept[i].id, Change { extent: extent_of(piece.rect) }))
    }

    pieces.push(piece)
  }

  steps.push(:place(resizes))
  var ids = kept.map(tile => copy tile.id)
  for i, rect in arrange.arrange(pieces) { pieces[i] = piece_to_move(pieces[i], rect, now[ids[i]]) }

  for tile in after {
    if ids.has(tile.id) { continue }
    steps.push(:add(NewTile { id: tile.id, title: tile.title, extent: extent_of(tile.rect) }))
    ids.push(tile.id)
    pieces.push(Piece { rect: tile.rect, stance: :moved })
  }

  // The editor's copy may have gaps, which no replay would leave.
  var goals = ids.map(id => now[id]), moves = List<(TileId, Change)>()
  grid.settle(edit goals, pieces.map(piece => piece.stance is :pinned))
  for i, piece in explain(pieces, goals) {
    if piece.stance is not :moved | :guessed { continue }
    is_new_size =
      piece.stance is :moved and i < kept.size and extent_of(kept[i].rect) != extent_of(piece.rect)
    moves.push(
      (
        ids[i],
        Change {
          position: Position { x: piece.rect.x, y: piece.rect.y },
          extent: if is_new_size { extent_of(piece.rect) } else { none },
          is_guess: piece.stance is :guessed,
        },
      )
    )
  }

  steps.push(:place(moves))
  steps
}

// Returns where each tile is once the gaps have closed.
fn settled(tiles: [Seen]) -> List<Rect> {
  var rects = tiles.map(tile => tile.rect)
  grid.settle(edit rects, tiles.map(tile => tile.is_pinned))
  rects
}

fn extent_of(rect: Rect) -> Extent { Extent { w: rect.w, h: rect.h } }

// A tile that changed columns gets its new size as it's moved, and not here.
fn piece_to_resize(was: Seen, start: Rect, now: Rect) -> Piece {
  if was.is_pinned and now == was.rect { return Piece { rect: now, stance: :pinned } }
  if now.x != start.x or extent_of(now) == extent_of(start) {
    return Piece { rect: start, stance: :loose }
  }

  Piece { rect: now.at_row(start.y), stance: :resized }
}

fn piece_to_move(resized: Piece, start: Rect, now: Rect) -> Piece {
  if resized.stance is :pinned { return resized }
  if now.x != start.x {
    Piece { rect: now, stance: :moved }
  } else {
    Piece { rect: start, stance: :loose }
  }
}

// Adds guessed moves until arranging the pieces gives `goals`, and then drops any that isn't
// needed.
fn explain(starts: [Piece], goals: [Rect]) -> List<Piece> {
  var pieces = List.filled_by(starts.size, i => {
    if starts[i].stance is :moved { Piece { rect: goals[i], stance: :moved } } else { starts[i] }
  })

  var guesses = List<Size>()
  loop {
    replayed = arrange.arrange(pieces)
    if replayed == goals { break }
    i = likeliest_move(pieces, replayed, goals)
    pieces[i] = Piece { rect: goals[i], stance: :guessed }
    guesses.push(i)
  }

  for i in guesses {
    guess = replace(edit pieces[i], starts[i])
    if arrange.arrange(pieces) != goals { pieces[i] = guess }
  }

  pieces
}

// Displacement keeps stacked tiles in order, so this picks the tile that's out of order with the
// most others. Of equals it prefers one that went up, since no push does that.
fn likeliest_move(pieces: [Piece], replayed: [Rect], goals: [Rect]) -> Size {
  candidates = List.filled_by(pieces.size, i => Size(i)).filter(i => pieces[i].stance is :loose)
  best = candidates.max_by(i => {
    (
      crossings(replayed, goals, i),
      replayed[i] != goals[i],
      goals[i].y < pieces[i].rect.y,
      goals[i].y != pieces[i].rect.y,
    )
  })

  best else panic("the layouts match once every tile has been put at its goal")
}

// Counts the tiles in the columns of tile `i` that are above it in one layout, and below in the
// other.
fn crossings(replayed: [Rect], goals: [Rect], i: Size) -> Int {
  var count = 0
  for j, other in goals {
    if other.shares_columns(goals[i])
        and (other.y < goals[i].y) != (replayed[j].y < replayed[i].y) {
      count += 1
    }
  }

  count
}
