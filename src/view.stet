// A dashboard as clients are sent it.
import json { Json }
import ./board { Board, Placement, Screen, shows }
import ./state { Dashboard }

pub data Layout { columns: Int, tiles: List<Placement> }
pub data Layouts { wide: Layout, medium: Layout, narrow: Layout }
pub data View { id: Text, name: Text, revision: Int, layouts: Layouts }
pub View is Json

pub spec fn View.is_of(self, board: Board) -> Bool {
  Layouts { wide, medium, narrow } = @layouts
  @revision == board.revision
    and (wide.columns == 12 and shows(wide.tiles, board.tiles, :wide))
    and (medium.columns == 6 and shows(medium.tiles, board.tiles, :medium))
    and (narrow.columns == 2 and shows(narrow.tiles, board.tiles, :narrow))
}

pub fn View.new(id: Str, dashboard: Dashboard, board: Board) -> View {
  claim result.id == id and result.name == dashboard.name and result.is_of(board)

  layouts = Layouts {
    wide: layout_of(board, :wide),
    medium: layout_of(board, :medium),
    narrow: layout_of(board, :narrow),
  }

  View { id, name: dashboard.name, revision: board.revision, layouts }
}

fn layout_of(board: Board, screen: Screen) -> Layout {
  Layout { columns: screen.columns, tiles: board.layout(screen) }
}
