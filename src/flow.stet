// Wraps tiles onto a narrower screen, as words are wrapped onto lines.
import ./arrange { Piece }
import ./grid { Rect, Width }

// Gives each loose piece, in `order`, the next free place from left to right and then downward. The
// other pieces stay, and the loose ones go around them.
pub fn flow(edit pieces: List<Piece>, order: [Size], columns: Width) {
  require every piece in pieces { piece.rect.x + piece.rect.w <= columns }
  claim only_loose_moved(old pieces, pieces, columns)

  var rects = pieces.map(piece => piece.rect)
  var is_placed = pieces.map(piece => piece.stance is not :loose)
  var previous: Rect? = none
  for i in order {
    if pieces[i].stance is not :loose { continue }
    rect = next_place(rects, is_placed, previous, pieces[i].rect, columns)
    pieces[i].rect = rect
    rects[i] = rect
    is_placed[i] = true
    previous = rect
  }
}

pub spec fn only_loose_moved(before: [Piece], after: [Piece], columns: Int) -> Bool {
  after.size == before.size and every i in 0..before.size {
    after[i].stance == before[i].stance
      and after[i].rect.w == before[i].rect.w
      and after[i].rect.h == before[i].rect.h
      and after[i].rect.x + after[i].rect.w <= columns
      and (before[i].stance is :loose or after[i] == before[i])
  }
}

// Returns the first free place for `rect` that's read after `previous`.
fn next_place(
  rects: [Rect],
  is_placed: [Bool],
  previous: Rect?,
  rect: Rect,
  columns: Width,
) -> Rect {
  require rect.w <= columns
  claim result.w == rect.w and result.h == rect.h and result.x + result.w <= columns

  var best: Rect? = none
  for x in 0..columns - rect.w + 1 {
    start = match previous {
      none => 0
      some(last) => if x > last.x { last.y } else { last.y + 1 }
    }

    y = arrange.first_free_row(rects, is_placed, Rect { ..rect, x, y: start })
    if best is not some(found) or y < found.y { best = Rect { ..rect, x, y } }
  }

  best else panic("a tile fits in at least one column")
}
