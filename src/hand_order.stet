// The order that was set by hand on a narrower screen. It has to be stored, since a layout doesn't
// show it while two tiles stand side by side.
import ./grid { Rect, is_above }

// Two tiles, by their indexes on the board. Those are bytes, since a screen may have 19,900 pairs.
pub data Pair { upper: u8, lower: u8 }

pub type HandOrder =
  // The latest revision set it, or was saved before orders were. The next revision records it.
  | as_it_stands
  | recorded(List<Pair>)

// Returns the pairs that are recorded.
pub fn HandOrder.pairs(self) -> [Pair] {
  match self {
    :as_it_stands => []
    :recorded(pairs) => pairs
  }
}

// Pairs each hand-moved tile with every other that shares a column with it.
pub fn stacked_pairs(rects: [Rect], is_hand_moved: [Bool]) -> List<Pair> {
  require is_hand_moved.size == rects.size and rects.size <= 256

  var pairs = List<Pair>()
  for i, upper in rects {
    for j, lower in rects {
      if (is_hand_moved[i] or is_hand_moved[j]) and upper.is_over(lower) {
        pairs.push(Pair { upper: u8(i), lower: u8(j) })
      }
    }
  }

  pairs
}

pub fn Pair.is_reversed(self, rects: [Rect]) -> Bool { rects[@lower].is_over(rects[@upper]) }

// Releases the other pairs, for good.
pub fn HandOrder.retain(edit self, is_kept: fn(Pair) -> Bool) {
  if edit self is :recorded(pairs) { pairs.retain(is_kept) }
}

// Releases a removed tile's pairs, and renumbers the tiles after it.
pub fn HandOrder.remove_tile(edit self, index: Size) {
  if edit self is :recorded(pairs) { pairs = pairs.filter_map(pair => pair.without(index)) }
}

fn Pair.without(self, index: Size) -> Pair? {
  if @upper == index or @lower == index { return none }
  Pair {
    upper: if @upper > index { @upper - 1 } else { @upper },
    lower: if @lower > index { @lower - 1 } else { @lower },
  }
}
