// A dashboard as clients are sent it.
import json { Json }
import ./board { Board, Placement, Screen }
import ./state { Dashboard }

pub data Layout { columns: Int, tiles: List<Placement> }
pub data Layouts { wide: Layout, medium: Layout, narrow: Layout }
pub data View { id: Text, name: Text, revision: Int, layouts: Layouts }
pub View is Json

pub fn View.new(id: Str, dashboard: Dashboard, board: Board) -> View {
  layouts = Layouts {
    wide: layout_of(board, :wide),
    medium: layout_of(board, :medium),
    narrow: layout_of(board, :narrow),
  }

  View { id, name: dashboard.name, revision: board.revision, layouts }
}

fn layout_of(board: Board, screen: Screen) -> Layout {
  Layout { columns: screen.columns, tiles: board.layout(screen) }
}
