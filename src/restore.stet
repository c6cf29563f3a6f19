// How a board puts tiles back as they were, for an undo.
part of board

pub fn Board.find_same(self, tile: Identity) -> Size? {
  index = try @find(tile.id)
  if @tiles[index].identity() == tile { index } else { none }
}

// Makes a new revision in which every screen is as it was on the `earlier` board. The `moved` tiles
// count as deliberately moved on that screen.
pub fn Board.go_back_to(edit self, earlier: Board, screen: Screen, moved: Set<Identity>) {
  require earlier.tiles.filter(tile => tile.is_pinned) == @tiles.filter(tile => tile.is_pinned)

  revision = @revision + 1
  tiles = earlier.tiles.map(
    was => @restored(was, revision, if moved.has(was.identity()) { screen } else { none })
  )
  self = Board { ..earlier, revision, tiles }
}

// Returns a tile as it was, but with the revisions that a stale edit has to be compared with.
fn Board.restored(self, was: Tile, revision: Size, moved_on: Screen?) -> Tile {
  if was.is_pinned { return was }
  index = @find_same(was.identity()) else return was.dated(revision, _ => revision)

  now = @tiles[index]
  was.dated(now.added_in, screen => if screen == moved_on {
    revision
  } else {
    now.on(screen).moved_in
  })
}

fn Tile.dated(self, added_in: Size, moved_in: fn(Screen) -> Size) -> Tile {
  Tile {
    ..self,
    added_in,
    first_added_in: @identity().first_added_in,
    wide: @wide.dated(:wide, moved_in(:wide)),
    medium: @medium.dated(:medium, moved_in(:medium)),
    narrow: @narrow.dated(:narrow, moved_in(:narrow)),
  }
}

// A tile that follows wide doesn't count as moved.
fn Slot.dated(self, screen: Screen, moved_in: Size) -> Slot {
  Slot {
    ..self,
    moved_in: if screen is :wide or @adjustment is :anchored(_) { moved_in } else { 0 },
  }
}
