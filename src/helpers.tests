// What the tests of layouts share.
import ./board { Board, Screen }
import ./grid { Column, Height, Rect, Width }

pub fn rect(x: Column, y: Size, w: Width, h: Height) -> Rect { Rect { x, y, w, h } }

// Draws a screen with a letter for each cell, and a "/" between rows. A tile is drawn with the
// first letter of its id.
pub fn picture(board: Board, screen: Screen = :wide) -> Text {
  var rows = List<List<u8>>()
  for tile in board.layout(screen) {
    rows.grow_to(tile.y + tile.h, List.filled(screen.columns, u8('.')))
    for y in tile.y..tile.y + tile.h {
      for x in tile.x..tile.x + tile.w { rows[y][x] = tile.id[0] }
    }
  }

  rows.map(row => row.utf8_lossy()).join("/")
}
