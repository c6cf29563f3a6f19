// Puts tiles back among the others, without changing those others' order.
import ./arrange { Piece, pins_are_apart, placed_are_apart }
import ./grid { Rect, all_apart, is_above, same_but_row }
import ./hand_order { Pair }

// Of two tiles that ask for the same row, the one that's listed first goes above the other.
pub type Rank =
  | pinned
  | hand_moved
  | put_back
  | other
  | loose  // As on wide, it only goes above one that's put back if all of it fits there.

pub data Layer {
  rect: Rect,  // It gets these columns and this size, and asks for this row.
  was: Rect?,  // Where it has been, or none if it takes another place.
  rank: Rank,
}

fn Layer.row(self) -> Size { @was?.y else @rect.y }

fn Layer.stays_over(self, other: Layer) -> Bool {
  @was is some(mine) and other.was is some(theirs) and mine.is_over(theirs)
}

spec fn must_stay_above(upper: Layer, lower: Layer) -> Bool {
  lower.rank is not :pinned and upper.was is some(a) and lower.was is some(b) and is_above(a, b)
}

// Returns where each layer ends up, with no gaps. It keeps the `wanted` pairs in order too, unless
// they conflict with where the layers have been.
pub fn restack(layers: [Layer], wanted: [Pair]) -> List<Rect> {
  proved require placed_are_apart(
    layers.map(layer => layer.rect),
    layers.map(layer => layer.rank is :pinned),
  )
  claim result.size == layers.size and all_apart(result)
  claim every i, layer in layers {
    same_but_row(result[i], layer.rect) and (layer.rank is not :pinned or result[i] == layer.rect)
  }

  // Only a pinned layer is ever passed.
  claim every i, upper in layers {
    every j, lower in layers {
      if must_stay_above(upper, lower) { not is_above(result[j], result[i]) }
    }
  }

  var is_wanted_over = List.filled(layers.size, List.filled(layers.size, false))
  for Pair { upper, lower } in wanted {
    is_wanted_over[upper][lower] = layers[upper].rect.shares_columns(layers[lower].rect)
  }

  var rects = layers.map(layer => layer.rect)
  var is_placed = layers.map(layer => layer.rank is :pinned)
  var left = List.filled_by(layers.size, i => Size(i)), uppers = List<Rect>()
  loop {
    invariant rects.size == layers.size and placed_are_apart(rects, is_placed)
    invariant every i, layer in layers {
      same_but_row(rects[i], layer.rect)
        and (layer.rank is not :pinned or (is_placed[i] and rects[i] == layer.rect))
        and (left.has(i) or (is_placed[i] and uppers.has(rects[i])))
    }

    invariant every i, upper in layers {
      every j, lower in layers {
        if must_stay_above(upper, lower) and is_placed[j] {
          is_placed[i] and not is_above(rects[j], rects[i])
        }
      }
    }

    left.sort_by(i => {
      (
        if layers[i].rank is :loose { rects[i].bottom() - 1 } else { rects[i].y },
        Int(layers[i].rank),
      )
    })

    highest = left.find_min_by(i => layers[i].row()) else return rects
    ready = left.find_where(i => {
      not left.any(j => layers[j].stays_over(layers[i]) or is_wanted_over[j][i])
    })

    next = left.remove(ready else highest)
    if not is_placed[next] {
      rects[next].y = arrange.first_free_row(rects, is_placed, grid.under_all(uppers, rects[next]))
      is_placed[next] = true
    }

    // Those that it pushes down ask for their new rows.
    upper = rects[next]
    uppers.push(upper)
    for i in left {
      if not is_placed[i] and upper.shares_columns(rects[i]) {
        rects[i].y = max(rects[i].y, upper.bottom())
      }
    }
  }
}

// Arranges the pieces as usual, unless that would reverse a `wanted` pair. Then they're stacked so
// that a pair is only reversed if the others rule it out.
pub fn arrange_in_order(pieces: [Piece], wanted: [Pair]) -> List<Rect> {
  proved require pins_are_apart(pieces) and pieces.size <= 256
  claim result.size == pieces.size and all_apart(result)
  claim every i, piece in pieces {
    same_but_row(result[i], piece.rect) and (piece.stance is not :pinned or result[i] == piece.rect)
  }

  rects = arrange.arrange(pieces)
  held = wanted.filter(pair => rects[pair.upper].is_over(rects[pair.lower]))
  mended =
    hand_order.as_many_as_fit(held, wanted.filter(pair => pair.is_reversed(rects)), pieces.size)
  if mended.is_empty() { return rects }

  layers = pieces.map(piece => match piece.stance {
    :pinned => Layer { rect: piece.rect, was: none, rank: :pinned }
    :moved => Layer { rect: piece.rect, was: none, rank: :put_back }
    else => Layer { rect: piece.rect.at_row(0), was: none, rank: :loose }
  })

  order = held + mended
  restack(layers, order + hand_order.as_many_as_fit(order, usual_order(pieces), pieces.size))
}

// The pieces that aren't moved stay on their sides of each other, and then one that's moved goes
// under any pinned one that's above it or in its way.
fn usual_order(pieces: [Piece]) -> List<Pair> {
  require pieces.size <= 256

  var staying = List<Pair>(), moved = List<Pair>()
  for i, upper in pieces {
    for j, lower in pieces {
      if upper.stance is :moved or not upper.rect.shares_columns(lower.rect) { continue }
      pair = Pair { upper: u8(i), lower: u8(j) }
      if lower.stance is not :moved {
        if upper.rect.y < lower.rect.y { staying.push(pair) }
      } else if upper.stance is :pinned and upper.rect.y < lower.rect.bottom() {
        moved.push(pair)
      }
    }
  }

  staying + moved
}
