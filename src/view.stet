// A dashboard as clients are sent it.
import json { Json }
import ./board { Board, Screen, Tile, TileId, Title }
import ./grid { Column, Height, Rect, Width }
import ./state { Dashboard }

// A tile, as a client is shown it on one screen.
pub data Placement is Json {
  id: TileId,
  title: Title,
  x: Column,
  y: Size,
  w: Width,
  h: Height,
  pinned: Bool,
  manual: Bool,
}

pub fn Placement.rect(self) -> Rect { Rect { x: @x, y: @y, w: @w, h: @h } }

// The layout has each tile once, just as it is on that screen.
spec fn shows(layout: [Placement], tiles: [Tile], screen: Screen) -> Bool {
  layout.size == tiles.size and every i, tile in tiles {
    (shown, slot) = (layout[i], tile.on(screen))
    shown.id == tile.id
      and shown.title == tile.title
      and Rect { x: shown.x, y: shown.y, w: shown.w, h: shown.h } == slot.rect
      and shown.pinned == tile.is_pinned
      and shown.manual == (slot.adjustment is :sized | :hand_moved(_))
  }
}

pub fn placements(board: Board, screen: Screen) -> List<Placement> {
  claim shows(result, board.tiles, screen)

  board.tiles.map(tile => {
    Rect { x, y, w, h } = tile.on(screen).rect
    manual = tile.on(screen).adjustment is not :automatic
    Placement { id: tile.id, title: tile.title, x, y, w, h, pinned: tile.is_pinned, manual }
  })
}

pub data Layout { columns: Int, tiles: List<Placement> }
pub data Layouts { wide: Layout, medium: Layout, narrow: Layout }
pub data View { id: Text, name: Text, revision: Int, layouts: Layouts }
pub View is Json

pub spec fn View.is_of(self, board: Board) -> Bool {
  Layouts { wide, medium, narrow } = @layouts
  @revision == board.revision
    and (wide.columns == 12 and shows(wide.tiles, board.tiles, :wide))
    and (medium.columns == 6 and shows(medium.tiles, board.tiles, :medium))
    and (narrow.columns == 2 and shows(narrow.tiles, board.tiles, :narrow))
}

pub fn View.new(id: Str, dashboard: Dashboard, board: Board) -> View {
  claim result.id == id and result.name == dashboard.name and result.is_of(board)

  layouts = Layouts {
    wide: layout_of(board, :wide),
    medium: layout_of(board, :medium),
    narrow: layout_of(board, :narrow),
  }

  View { id, name: dashboard.name, revision: board.revision, layouts }
}

fn layout_of(board: Board, screen: Screen) -> Layout {
  Layout { columns: screen.columns, tiles: placements(board, screen) }
}
