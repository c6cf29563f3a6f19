// Makes room on a grid for the tiles that an edit put somewhere, by pushing others down.
import ./grid { Rect, all_apart, apart, is_at_top_of_gap, same_but_row }

// Why a tile wants its place. When two want the same cell, the one that's listed first gets it.
pub type Stance =
  | pinned
  | moved    // This edit put it there.
  | resized  // This edit changed its size.
  | held     // Someone put it there, in a move that this editor hadn't seen.
  | guessed  // This edit seems to have put it there, but it may only have been pushed.
  | loose    // It's just there, and may be pushed.

pub data Piece { rect: Rect, stance: Stance }

// Returns where each piece ends up, once all of them have a place and the gaps have closed.
pub fn arrange(pieces: [Piece]) -> List<Rect> {
  claim result.size == pieces.size
  claim if pins_are_apart(pieces) { all_apart(result) }
  claim every i, piece in pieces { same_but_row(result[i], piece.rect) }
  claim every i, piece in pieces {
    if piece.stance is :pinned {
      result[i] == piece.rect
    } else {
      is_at_top_of_gap(result, result[i])
    }
  }

  // Displacement never costs a deliberately placed tile its place. It can only rise.
  claim every i, piece in pieces {
    if is_deliberate(piece) and is_uncontested(pieces, i) { result[i].y <= piece.rect.y }
  }

  var rects = pieces.map(piece => piece.rect)
  make_room(pieces, edit rects, places_kept(pieces))
  grid.settle(edit rects, pieces.map(piece => piece.stance is :pinned))
  rects
}

pub spec fn pins_are_apart(pieces: [Piece]) -> Bool {
  every i, a in pieces {
    every j, b in pieces {
      if i != j and a.stance is :pinned and b.stance is :pinned { apart(a.rect, b.rect) }
    }
  }
}

pub spec fn is_deliberate(piece: Piece) -> Bool {
  piece.stance is :pinned | :moved | :resized | :held
}

// No other tile was deliberately put on any of the cells of piece `i`.
pub spec fn is_uncontested(pieces: [Piece], i: Int) -> Bool {
  0 <= i < pieces.size and every j, other in pieces {
    if j != i and is_deliberate(other) { apart(pieces[i].rect, other.rect) }
  }
}

pub spec fn placed_are_apart(rects: [Rect], is_placed: [Bool]) -> Bool {
  is_placed.size == rects.size and every i in 0..rects.size {
    every j in 0..rects.size {
      if i != j and is_placed[i] and is_placed[j] { apart(rects[i], rects[j]) }
    }
  }
}

// Returns whether each piece gets just the place that it wants.
fn places_kept(pieces: [Piece]) -> List<Bool> {
  claim result.size == pieces.size
  claim if pins_are_apart(pieces) { placed_are_apart(pieces.map(piece => piece.rect), result) }
  claim every i, piece in pieces {
    if piece.stance is :pinned or (is_deliberate(piece) and is_uncontested(pieces, i)) { result[i] }
  }

  var is_kept = List<Bool>()
  for i in 0..pieces.size {
    invariant is_kept.size == i and every j in 0..i { is_kept[j] == keeps_place(pieces, j) }

    is_kept.push(keeps_place(pieces, i))
  }

  is_kept
}

fn keeps_place(pieces: [Piece], i: Size) -> Bool {
  require i < pieces.size

  piece = pieces[i]
  match piece.stance {
    :pinned => true
    :moved | :resized | :held => every j, other in pieces {
      j == i or Int(other.stance) > Int(piece.stance) or not other.rect.overlaps(piece.rect)
    }
    :guessed | :loose => false
  }
}

// Finds a free row for each piece that hasn't kept its place, starting with the strongest stance.
fn make_room(pieces: [Piece], edit rects: List<Rect>, is_kept: [Bool]) {
  require rects.size == pieces.size, is_kept.size == pieces.size
  claim has_changed_only_rows(old rects, rects, is_kept)
  claim if placed_are_apart(old rects, is_kept) { all_apart(rects) }

  var order = grid.reading_order(rects), is_placed = copy is_kept
  order.sort_by_int(i => Int(pieces[i].stance))
  for i in order {
    invariant if placed_are_apart(old rects, is_kept) { placed_are_apart(rects, is_placed) }

    if is_kept[i] { continue }
    wanted = rects[i].at_row(first_row_to_try(pieces, rects, i))
    rects[i].y = first_free_row(rects, is_placed, wanted)
    is_placed[i] = true
  }
}

spec fn has_changed_only_rows(before: [Rect], after: [Rect], is_kept: [Bool]) -> Bool {
  after.size == before.size and is_kept.size == before.size and every i in 0..before.size {
    same_but_row(after[i], before[i]) and (not is_kept[i] or after[i].y == before[i].y)
  }
}

// A tile that was put somewhere starts from there. Any other starts under the tiles that are above
// it, which keeps a stack in order as it's pushed. A tile that was dropped onto it doesn't count,
// so it can take the room that the move has left.
fn first_row_to_try(pieces: [Piece], rects: [Rect], i: Size) -> Size {
  piece = pieces[i]
  if piece.stance is :moved | :guessed { return piece.rect.y }

  var row: Size = 0
  for j, other in pieces {
    is_above = if other.stance is :moved | :guessed {
      other.rect.bottom() <= piece.rect.y
    } else {
      other.rect.y < piece.rect.y
    }

    if is_above and other.rect.shares_columns(piece.rect) { row = max(row, rects[j].bottom()) }
  }

  row
}

// Returns the first row, from `rect`'s own downward, where it's clear of all that has been placed.
pub fn first_free_row(rects: [Rect], is_placed: [Bool], rect: Rect) -> Size {
  require is_placed.size == rects.size
  claim result >= rect.y
  claim every j, other in rects {
    if is_placed[j] { apart(Rect { ..rect, y: result }, other) }
  }

  var in_way = List<Rect>()
  for j, other in rects {
    invariant every k in 0..j {
      if is_placed[k] and rects[k].shares_columns(rect) and rects[k].bottom() > rect.y {
        in_way.has(rects[k])
      }
    }

    if is_placed[j] and other.shares_columns(rect) and other.bottom() > rect.y {
      in_way.push(other)
    }
  }

  // From the top down, one pass is enough, in whatever order the rectangles came.
  in_way.sort_by(other => other.y)
  var row = rect.y
  for at, other in in_way {
    invariant row >= rect.y and every k in 0..at { in_way[k].bottom() <= row }

    if other.y >= row + rect.h { break }
    row = max(row, other.bottom())
  }

  row
}
