// What the tests of layouts share.
import random
import ./board { Board, Change, Extent, Position, Screen, Tile, TileId }
import ./grid { Column, Height, Rect, Width }
import ./intent { Seen }
import ./merge { NewTile, Step }
import ./view { Placement, placements }

pub fn rect(x: Column, y: Size, w: Width, h: Height) -> Rect { Rect { x, y, w, h } }

// Draws a screen with a letter for each cell, and a "/" between rows. A tile is drawn with the
// first letter of its id.
pub fn picture(board: Board, screen: Screen = :wide) -> Text {
  var rows = List<List<u8>>()
  for tile in placements(board, screen) {
    rows.grow_to(tile.y + tile.h, List.filled(screen.columns, u8('.')))
    for y in tile.y..tile.y + tile.h {
      for x in tile.x..tile.x + tile.w { rows[y][x] = tile.id[0] }
    }
  }

  rows.map(row => row.utf8_lossy()).join("/")
}

// Lists a screen's tiles in reading order, each with its row, and a star if it's manual.
pub fn rows(board: Board, screen: Screen = :wide) -> Text {
  tiles = placements(board, screen).sorted_by(tile => (tile.y, tile.x))
  tiles.map(tile => "{tile.id}{tile.y}{if tile.manual { "*" } else { "" }}").join(" ")
}

pub fn seen_on(board: Board, screen: Screen) -> List<Seen> {
  placements(board, screen).map(tile => {
    Seen { id: tile.id, title: tile.title, rect: tile.rect(), is_pinned: tile.pinned }
  })
}

// The pairs whose order the board has as set, each with its upper tile first.
pub fn order_on(board: Board, screen: Screen) -> List<(Text, Text)> {
  board.ordered_pairs(screen)
    .map(pair => (Text(board.tiles[pair.upper].id), Text(board.tiles[pair.lower].id)))
}

// Every screen shows the same tiles, titles aside, and has the same set order.
pub fn has_same_places(a: Board, b: Board) -> Bool {
  Screen.all.all(screen => {
    placements(a, screen).map(tile => Placement { ..tile, title: "" })
        == placements(b, screen).map(tile => Placement { ..tile, title: "" })
      and (screen is :wide or order_on(a, screen) == order_on(b, screen))
  })
}

pub fn has_same_places_and_titles(a: Board, b: Board) -> Bool {
  has_same_places(a, b) and placements(a, :wide) == placements(b, :wide)
}

// Nor do the records that no layout shows differ: the anchors, and when each tile was added and
// moved. The titles may.
pub fn has_same_places_and_records(a: Board, b: Board) -> Bool {
  a.tiles.map(tile => Tile { ..tile, title: "" }) == b.tiles.map(tile => Tile { ..tile, title: "" })
    and [Screen.medium, :narrow].all(screen => order_on(a, screen) == order_on(b, screen))
}

pub fn added(id: TileId, w: Width, h: Height = 1) -> Step {
  :add(NewTile { id, title: "", extent: Extent { w, h } })
}

pub fn moved(id: TileId, x: Column, y: Size) -> Step {
  :place([(id, Change { position: Position { x, y } })])
}

pub fn resized(id: TileId, w: Width, h: Height) -> Step {
  :place([(id, Change { extent: Extent { w, h } })])
}

pub fn drawn_step(edit rng: random.Rng, screen: Screen, tile_count: Int) -> Step {
  id: TileId = "t{rng.below(tile_count)}"
  (w, h) = ([1, 1, 2, 3, 3, 4, 5, 6][rng.below(8)], rng.below(3) + 1)
  match rng.below(12) {
    0 => :remove(id)
    1..=2 => added(id, w, h)
    3..=4 if screen is not :wide => :reset(id)
    3..=9 if screen is :wide => resized(id, w, h)
    10 => resized(id, min(w, screen.columns), h)
    else => moved(id, rng.below(screen.columns), rng.below(tile_count))
  }
}

// What follows checks the rules cell by cell, with none of the code's geometry.

pub fn cells(rect: Rect) -> Set<(Int, Int)> {
  var covered = Set<(Int, Int)>()
  for x in rect.x..rect.x + rect.w {
    for y in rect.y..rect.y + rect.h { covered.add((x, y)) }
  }

  covered
}

pub fn expect_tidy(board: Board, screen: Screen, live: Set<Text>) {
  layout = placements(board, screen)
  expect layout.size == live.size and Set.of(layout.map(tile => Text(tile.id))) == live

  var taken = Set<(Int, Int)>()
  for tile in layout {
    expect tile.x + tile.w <= screen.columns and not taken.has_any(cells(tile.rect()))
    taken.add_all(cells(tile.rect()))
  }

  for tile in layout {
    expect tile.pinned
      or tile.y == 0
      or any x in tile.x..tile.x + tile.w { taken.has((x, tile.y - 1)) }
  }
}

pub fn is_hand_moved(tile: Tile, screen: Screen) -> Bool {
  tile.on(screen).adjustment is :hand_moved(_)
}

pub fn columns_of(rect: Rect) -> Set<Int> { Set.of(cells(rect).map(((x, _)) => x)) }

// Says whether `a` is above `b`, or none if they share no column.
pub fn is_above(a: Tile, b: Tile, screen: Screen) -> Bool? {
  (first, second) = (a.on(screen).rect, b.on(screen).rect)
  if columns_of(first).has_any(columns_of(second)) { first.y < second.y } else { none }
}

// Each hand-moved tile with each other that shares a column with it, the upper one first.
pub fn stacked(board: Board, screen: Screen) -> Set<(Text, Text)> {
  var pairs = Set<(Text, Text)>()
  for a in board.tiles {
    for b in board.tiles {
      if (is_hand_moved(a, screen) or is_hand_moved(b, screen)) and is_above(a, b, screen) == true {
        pairs.add((Text(a.id), Text(b.id)))
      }
    }
  }

  pairs
}

// Whether a chain of these pairs leads down from one tile to the other.
pub fn leads_down(pairs: Set<(Text, Text)>, from: Str, to: Str) -> Bool {
  var reached = Set.of([Text(from)])
  for _ in pairs {
    for (upper, lower) in pairs {
      if reached.has(upper) { reached.add(lower) }
    }
  }

  reached.has(to)
}

// The rule for a single edit. `exempt` has the tiles that the edit reset on this screen, or
// deliberately moved on wide, and `set` has the pairs whose order is set, which outranks this rule.
// Of those, an undo has just `given_back` some.
pub fn expect_order_kept(
  before: Board,
  after: Board,
  screen: Screen,
  exempt: Set<Text>,
  set: Set<(Text, Text)>,
  given_back: Set<(Text, Text)> = Set(),
) {
  survivors = before.tiles.filter_map(was => {
    now = after.tiles[try after.find(was.id)]
    if now.added_in == was.added_in { some((copy was, copy now)) } else { none }
  })

  // Other pairs can only conflict once a tile gets wider, and may reach one that stood beside it.
  widened = Set.of(survivors.filter_map(((was, now)) => {
    if now.on(screen).rect.w > was.on(screen).rect.w { some(Text(was.id)) } else { none }
  }))

  crowded = set.difference(stacked(before, screen))
    .keys()
    .filter(
      ((upper, lower)) => widened.has(upper) or widened.has(lower) or given_back.has((upper, lower))
    )
  for (was, now) in survivors {
    if not is_hand_moved(was, screen) or (exempt.has(was.id) and not is_hand_moved(now, screen)) {
      continue
    }

    (from, to) = (was.on(screen).rect, now.on(screen).rect)
    expect is_hand_moved(now, screen) and to.at_row(0) == from.at_row(0)
    if from.y == 0 {
      expect to.y == 0 or crowded.any(pair => {
        pair.1 == was.id and (given_back.has(pair) or stacked(after, screen).has(pair))
      })
    }

    for (other_was, other_now) in survivors {
      if other_now.is_pinned and is_above(other_was, was, screen) == true {
        expect is_above(other_now, now, screen) == true
      }

      if now.is_pinned or other_now.is_pinned { continue }
      if exempt.has(other_was.id) and not is_hand_moved(other_now, screen) { continue }
      was_above = is_above(other_was, was, screen) else continue
      if (is_above(other_now, now, screen) else continue) == was_above { continue }
      (upper, lower) = if was_above { (now.id, other_now.id) } else { (other_now.id, now.id) }
      expect not crowded.is_empty() and leads_down(set.union(stacked(before, screen)), upper, lower)
    }
  }
}
