// A dashboard's tiles, and where each one is on every screen. Only this module can move one.
//
// This file has the types, and adds, removes, retitles and pins tiles. Each other job has a part.
part placing, wrapping, restore, board_terms, board_lemmas

import bytes { Bytes }
import json { Json }
import server/store
import ./arrange { Piece, Stance }
import ./flow { Item }
import ./grid { Column, Height, Rect, Width, all_apart, apart, is_above, same_but_row }
import ./hand_order { HandOrder, Pair }
import ./restack { Layer, Rank }

pub table Screen | columns: Width {
  wide           | 12
  medium         | 6
  narrow         | 2
}

pub Screen is Json

const id_characters = ascii_set_where(c => c is 'a'..='z' | 'A'..='Z' | '0'..='9' | '-' | '_')

pub type TileId = Text
  where 1 <= it.size <= 64 and it.bytes.all(c => id_characters.has(c)),
    "must be 1 to 64 letters, digits, - or _"

pub type Title = Text where it.char_count() <= 200

// What was done by hand to a tile on a narrower screen, and so doesn't follow the wide one.
pub type Adjustment =
  | automatic
  | sized  // It keeps its size, and still follows the wide layout's order.
  // It keeps its column, its size and its order among the other tiles, and may go lower to do so.
  // This is its anchor, the place where it was put. If it has risen, it returns when the gap fills.
  | hand_moved(Rect)

pub Adjustment is Bytes { hand_moved as "anchored" }  // That's its name in the saved data.

// A tile's place on one screen.
pub data Slot {
  rect: Rect,
  moved_in: Size = 0,  // The last revision in which someone deliberately moved it.
  adjustment: Adjustment = :automatic,
}

pub fn Slot.is_hand_moved(self) -> Bool { @adjustment is :hand_moved(_) }

pub data Tile {
  id: TileId,
  title: Title,
  added_in: Size,                // A tile that an undo brings back is newly added,
  first_added_in: Size? = none,  // so an undo keeps its first revision here.
  is_pinned: Bool = false,
  wide: Slot,
  medium: Slot,
  narrow: Slot,
}

// Tells a tile from any other that has had its id.
pub data Identity { id: TileId, first_added_in: Size }

pub fn Tile.identity(self) -> Identity {
  Identity { id: @id, first_added_in: @first_added_in else @added_in }
}

pub fn Tile.on(self, screen: Screen) -> Slot {
  match screen {
    :wide => @wide
    :medium => @medium
    :narrow => @narrow
  }
}

fn Tile.with_slot(self, screen: Screen, slot: Slot) -> Tile {
  match screen {
    :wide => Tile { ..self, wide: slot }
    :medium => Tile { ..self, medium: slot }
    :narrow => Tile { ..self, narrow: slot }
  }
}

pub const max_tiles = 200

pub type Board {
  pub readonly revision: Size = 0,
  pub readonly tiles: List<Tile> = [],
  medium_order: HandOrder = :as_it_stands,
  narrow_order: HandOrder = :as_it_stands,
}
  claim @tiles.size <= max_tiles
  // allow(slow-guard): there are at most `max_tiles`
  claim ids_differ(@tiles)
  // allow(slow-guard): there are at most `max_tiles`
  claim is_sound(@tiles, :wide) and is_sound(@tiles, :medium) and is_sound(@tiles, :narrow)
  // allow(slow-guard): there are at most `max_tiles`
  claim anchors_are_sound(@tiles, :medium) and anchors_are_sound(@tiles, :narrow)
  // allow(slow-guard): there's at most a pair for each two tiles
  claim is_in_order(@tiles, :medium, @medium_order.pairs())
    and is_in_order(@tiles, :narrow, @narrow_order.pairs())
  // Nothing about a pinned tile changes, on any screen, until it's unpinned.
  claim every method except [unpin] {
    every tile in (old self).tiles {
      if tile.is_pinned { @tiles.has(tile) }
    }
  }
  // And nothing else pins one.
  claim every method except [pin, unpin] { pinned(@tiles) == pinned((old self).tiles) }

pub Board is store.Row

pub fn Board.new() -> Board { Board {} }

pub fn Board.find(self, id: Str) -> Size? {
  claim match result {
    some(index) => index < @tiles.size and @tiles[index].id == id
    none => every tile in @tiles { tile.id != id }
  }

  @tiles.find_where(tile => tile.id == id)
}

pub fn Board.rects(self, screen: Screen) -> List<Rect> { @tiles.map(tile => tile.on(screen).rect) }

// Whether this revision has changed the wide layout, which was `before`. A new tile counts even if
// it's just where a removed one was.
pub fn Board.is_wide_changed(self, before: [Rect]) -> Bool {
  @rects(:wide) != before or @tiles.any(tile => tile.added_in == @revision)
}

fn Board.order(self, screen: Screen) -> read HandOrder {
  require screen is not :wide

  if screen is :medium { @medium_order } else { @narrow_order }
}

fn Board.set_order(edit self, screen: Screen, take order: HandOrder) {
  proved require is_in_order(@tiles, screen, order.pairs())

  match screen {
    :wide => {}
    :medium => @medium_order = order
    :narrow => @narrow_order = order
  }
}

// Returns the pairs whose order is set on a narrower screen.
pub fn Board.ordered_pairs(self, screen: Screen) -> List<Pair> {
  require screen is not :wide
  claim is_in_order(@tiles, screen, result)
  claim every i, upper in @tiles {
    every j, lower in @tiles {
      result.has(Pair { upper: u8(i), lower: u8(j) }) == @has_set_above(upper.id, lower.id, screen)
    }
  }

  if @order(screen) is :recorded(pairs) { return pairs }
  hand_order.stacked_pairs(@rects(screen), @tiles.map(tile => tile.on(screen).is_hand_moved()))
}

// What follows, up to the next call, belongs to a new revision.
pub fn Board.start_revision(edit self) {
  claim @revision == old @revision + 1 and @tiles == old @tiles
  claim every id: Str { @tile(id) == (old self).tile(id) }
  claim every screen: Screen {
    not @is_set_as_it_stands(screen) and every a: Str {
      every b: Str {
        @has_set_above(a, b, screen) == (old self).has_set_above(a, b, screen)
      }
    }
  }

  (medium, narrow) = (@ordered_pairs(:medium), @ordered_pairs(:narrow))
  @medium_order = :recorded(medium)
  @narrow_order = :recorded(narrow)
  @revision += 1
  proof pairs_by_id(self, :medium)
}

// Adds a tile at the bottom of each screen, where nothing has to move for it.
pub fn Board.add(edit self, id: TileId, title: Title, w: Width, h: Height) {
  require @find(id) is none and @tiles.size < max_tiles
  claim @tiles.size == (old @tiles).size + 1 and (old @tiles).is_prefix_of(@tiles)
  claim @tiles[@tiles.size - 1].id == id
  claim @tile(id) is some(tile)
    and tile.title == title
    and tile.added_in == @revision
    and not tile.is_pinned
    and every screen: Screen {
      tile.on(screen).rect.w == min(w, screen.columns) and tile.on(screen).rect.h == h
    }

  claim every other: Str { other == id or @tile(other) == (old self).tile(other) }
  claim every screen: Screen { keeps_set_order(old self, self, screen) }

  @tiles.push(Tile {
    id,
    title,
    added_in: @revision,
    wide: @slot_at_bottom(:wide, w, h),
    medium: @slot_at_bottom(:medium, w, h),
    narrow: @slot_at_bottom(:narrow, w, h),
  })
}

fn Board.slot_at_bottom(self, screen: Screen, w: Width, h: Height) -> Slot {
  claim fits(result.rect, screen)
  claim every tile in @tiles { apart(result.rect, tile.on(screen).rect) }

  Slot { rect: grid.place_at_bottom(@rects(screen), screen.columns, min(w, screen.columns), h) }
}

pub fn Board.remove(edit self, index: Size) {
  require index < @tiles.size and not @tiles[index].is_pinned
  claim @tiles.size == (old @tiles).size - 1
  claim every i, tile in @tiles {
    tile.id == (old @tiles)[if i < index { i } else { i + 1 }].id
  }

  claim every screen: Screen {
    every a: Str {
      every b: Str {
        if (old self).has_above(a, b, screen) and @tile(a) is not none and @tile(b) is not none {
          @has_above(a, b, screen)
        }
      }
    }
  }

  claim @tile((old @tiles)[index].id) is none
  claim every id: Str {
    id == (old @tiles)[index].id or match ((old self).tile(id), @tile(id)) {
      (some(was), some(now)) => has_only_risen(was, now)
      (was, now) => was is none and now is none
    }
  }

  claim every screen: Screen { keeps_set_order(old self, self, screen) }

  @take_out(index)
  @close_all_gaps()
}

// Removes a tile and its pairs, and leaves its gap open.
pub fn Board.take_out(edit self, index: Size) {
  require index < @tiles.size and not @tiles[index].is_pinned
  claim @tiles == (old @tiles)[..index] + (old @tiles)[index + 1..]
  claim every id: Str {
    @tile(id) == if id == (old @tiles)[index].id { none } else { (old self).tile(id) }
  }

  claim every screen: Screen { keeps_set_order(old self, self, screen) } by {
    renumbered(old self, self, screen, index)
  }

  _ = @tiles.remove(index)
  @medium_order.remove_tile(index)
  @narrow_order.remove_tile(index)
}

pub fn Board.retitle(edit self, index: Size, title: Title) {
  require index < @tiles.size and not @tiles[index].is_pinned
  claim only_titles_differ(old @tiles, @tiles)
  claim every i, was in old @tiles {
    @tiles[i].title == if i == index { title } else { was.title }
  }

  claim every id: Str {
    was = (old @tiles)[index]
    @tile(id) == if id == was.id { some(Tile { ..was, title }) } else { (old self).tile(id) }
  }

  claim every screen: Screen { keeps_set_order(old self, self, screen) }

  @tiles[index].title = title
}

// Fixes a tile where it is now, on every screen.
pub fn Board.pin(edit self, index: Size) {
  require index < @tiles.size
  claim @tiles.size == (old @tiles).size
  claim every i, was in old @tiles {
    @tiles[i].id == was.id
      and @tiles[i].is_pinned == (was.is_pinned or i == index)
      and every screen: Screen { @tiles[i].on(screen).rect == was.on(screen).rect }
  }

  claim every screen: Screen { keeps_set_order(old self, self, screen) }

  // The new pin may be on a place that a hand-moved tile has risen from.
  @tiles = @tiles.map(tile => if tile.is_pinned {
    tile
  } else {
    Tile { ..tile, medium: tile.medium.with_anchor_here(), narrow: tile.narrow.with_anchor_here() }
  })

  @tiles[index].is_pinned = true
}

// Moves the anchor, if there is one, to where the tile is now.
fn Slot.with_anchor_here(self) -> Slot {
  if @is_hand_moved() { Slot { ..self, adjustment: :hand_moved(@rect) } } else { self }
}

pub fn Board.unpin(edit self, index: Size) {
  require index < @tiles.size and @tiles[index].is_pinned
  claim @tiles.size == (old @tiles).size and not @tiles[index].is_pinned
  claim every i, was in old @tiles {
    @tiles[i].id == was.id and if i != index and was.is_pinned { @tiles[i] == was }
  }

  claim every screen: Screen { keeps_all_order(old @tiles, @tiles, screen) }
  claim every i, was in old @tiles {
    released = Tile {
      ..was,
      is_pinned: false,
      medium: was.medium.with_anchor_here(),
      narrow: was.narrow.with_anchor_here(),
    }

    has_only_risen(if i == index { released } else { was }, @tiles[i])
  }

  claim every screen: Screen { keeps_set_order(old self, self, screen) }

  tile = @tiles[index]
  @tiles[index] = Tile {
    ..tile,
    is_pinned: false,
    medium: tile.medium.with_anchor_here(),
    narrow: tile.narrow.with_anchor_here(),
  }

  @close_all_gaps()
}

pub fn Board.close_all_gaps(edit self) {
  claim @medium_order == old @medium_order and @narrow_order == old @narrow_order
  claim every screen: Screen { keeps_all_order(old @tiles, @tiles, screen) }
  claim every i, was in old @tiles { has_only_risen(was, @tiles[i]) }
  claim every screen: Screen { keeps_set_order(old self, self, screen) } by {
    same_pairs(old self, self, screen)
  }

  @close_gaps(:wide)
  @close_gaps(:medium)
  @close_gaps(:narrow)
}

fn Board.close_gaps(edit self, screen: Screen) {
  claim only_rects_differ(old @tiles, @tiles, screen)
  claim keeps_all_order(old @tiles, @tiles, screen)
  claim every i, was in old @tiles { has_only_risen(was, @tiles[i]) }

  var rects = @rects(screen)
  grid.settle(edit rects, @tiles.map(tile => tile.is_pinned))
  @set_rects(screen, rects)
}

fn Board.set_rects(edit self, screen: Screen, rects: [Rect]) {
  require rects.size == @tiles.size
  proved require all_apart(rects) and every rect in rects { fits(rect, screen) }
  proved require every i, tile in @tiles {
    if tile.is_pinned { rects[i] == tile.on(screen).rect }
  }

  proved require screen is :wide
    or every pair in @order(screen).pairs() { not is_above(rects[pair.lower], rects[pair.upper]) }

  claim only_rects_differ(old @tiles, @tiles, screen)
  claim every i, tile in @tiles { tile.on(screen).rect == rects[i] }

  @tiles = List.filled_by(rects.size, i => {
    @tiles[i].with_slot(screen, Slot { ..@tiles[i].on(screen), rect: rects[i] })
  })
}
