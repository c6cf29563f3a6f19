// The routes that change a dashboard's layout.
import error
import format
import json { Json }
import server/http { Request, Response, SignedIn }
import server/private_rows { Private }
import server/verbs { Verbs }
import ./access { Member }
import ./board { Board, Change, Extent, Position, Screen, TileId, Title, max_tiles, pinned }
import ./grid { Column, Height, Rect, Width }
import ./history { Effect, Entry, Kind, Standing }
import ./intent { Seen }
import ./merge { Edit, NewTile, Outcome, Skipped, Step }
import ./state { State, database }
import ./undo { Undo }
import ./view { Placement, View }

pub fn add_routes(edit router: http.Router<Text>) {
  router.with(http.Options { max_body: 2 << 20, cpu: 1s }, group => {
    group.write("POST /dashboards/:id/edits", post_actions)
    group.write("POST /dashboards/:id/layouts", post_layout)
    group.write("POST /dashboards/:id/undo", post_undo)
  })

  router.write("PUT /dashboards/:id/pins/:tile", pin)
  router.write("DELETE /dashboards/:id/pins/:tile", unpin)
}

// Far below any real layout, and small enough that sums of rows can't overflow.
type Row = Int where 0 <= it <= 1_000_000_000

data Add { id: TileId, title: Title = "", w: Width, h: Height, x: Column? = none, y: Row? = none }
  where (x is none) == (y is none), "needs both x and y, or neither"

data Move { id: TileId, x: Column, y: Row }
data Resize { id: TileId, w: Width, h: Height }
data Retitle { id: TileId, title: Title }
data Target { id: TileId }

type Action =
  | add(Add)
  | move(Move)
  | resize(Resize)
  | retitle(Retitle)
  | remove(Target)
  | reset(Target)

Action is Json { tag = :member("type") }

type Actions = List<Action> where 1 <= it.size <= 200
data ActionsBody is Json { base: Size, screen: Screen = :wide, actions: Actions }

fn post_actions(caller: SignedIn<Text>, request: Request, id: Str, body: ActionsBody) -> Response {
  claim before revise(_, _, _, command) {
    command is :merge(given)
      and given.base == body.base
      and given.screen == body.screen
      and given.steps.size == body.actions.size
      and every i, action in body.actions { action.means(given.steps[i]) }
  }

  steps = body.actions.map(action => action.to_step(body.screen))
  revise(caller, request, id, :merge(Edit { base: body.base, screen: body.screen, steps }))
}

// An action is never a guess, and asks for nothing but what it names.
spec fn Action.means(self, step: Step) -> Bool {
  match (self, step) {
    (:add(sent), :add(new)) => new.id == sent.id
      and new.title == sent.title
      and new.extent == Extent { w: sent.w, h: sent.h }
      and new.position?.x == sent.x
      and new.position?.y == sent.y
    (:move(Move { id, x, y }), :place(wanted)) =>
      wanted == [(id, Change { position: Position { x, y } })]
    (:resize(Resize { id, w, h }), :place(wanted)) =>
      wanted == [(id, Change { extent: Extent { w, h } })]
    (:retitle(sent), :retitle(id, title)) => id == sent.id and title == sent.title
    (:remove(sent), :remove(id)) | (:reset(sent), :reset(id)) => id == sent.id
    else => false
  }
}

fn Action.to_step(self, screen: Screen) -> Step {
  claim if succeeds { @means(result) }

  match self {
    :add(Add { id, title, w, h, x, y }) => {
      position = if x is some(column) and y is some(row) {
        some(position_on(screen, column, row))
      } else {
        none
      }

      :add(NewTile { id, title, extent: Extent { w, h }, position })
    }
    :move(Move { id, x, y }) => :place([(id, Change { position: position_on(screen, x, y) })])
    :resize(Resize { id, w, h }) => {
      if w > screen.columns { fail outside_grid() }
      :place([(id, Change { extent: Extent { w, h } })])
    }
    :retitle(Retitle { id, title }) => :retitle(id, title)
    :remove(Target { id }) => :remove(id)
    :reset(Target { id }) => {
      if screen is :wide {
        fail error.new(422, "The wide screen follows no other.", code: "nothing_to_reset")
      }

      :reset(id)
    }
  }
}

fn position_on(screen: Screen, x: Column, y: Row) -> Position {
  if x >= screen.columns { fail outside_grid() }
  Position { x, y }
}

fn outside_grid() -> error.Error {
  error.new(422, "That is outside the screen's columns.", code: "outside_grid")
}

// A tile as `view.Placement` shows it, so that a client can send back what it was given.
data SentTile {
  id: TileId,
  title: Title? = none,
  x: Column,
  y: Row,
  w: Width,
  h: Height,
  pinned: Bool?? = none,  // Only this may be null, which is the same as leaving it out.
  manual: Bool = false,
}

SentTile is Json { null_is_none = false }

type SentLayout = List<SentTile> where it.size <= max_tiles

// The client sends the layout that it began with, so a copy can be of any age.
data LayoutBody is Json {
  base: Size,
  screen: Screen = :wide,
  before: SentLayout,
  after: SentLayout,
}

fn post_layout(caller: SignedIn<Text>, request: Request, id: Str, body: LayoutBody) -> Response {
  claim before intent.steps_between(from, to, screen) {
    is_read_from(from, body.before) and is_read_from(to, body.after) and screen == body.screen
  }

  claim before revise(_, _, _, command) {
    command is :merge(given)
      and given.base == body.base
      and given.screen == body.screen
      and any intent.steps_between(_, _, _) returned steps { given.steps == steps }
  }

  current = database.read(request, state => {
    view.placements(access.reader_of(state, caller, id).board(state), body.screen)
  })

  before = checked_layout(body.before, body.screen, current)
  after = checked_layout(body.after, body.screen, current)
  steps = request.compute(() => intent.steps_between(before, after, body.screen))
  given = Edit { base: body.base, screen: body.screen, steps, is_whole_layout: true }
  revise(caller, request, id, :merge(given))
}

spec fn is_read_from(tiles: [Seen], sent: [SentTile]) -> Bool {
  tiles.size == sent.size and every i, tile in sent {
    SentTile { id, title, x, y, w, h, pinned, .. } = tile
    tiles[i] == Seen {
      id,
      title,
      rect: Rect { x, y, w, h },
      is_pinned: (pinned else none) else tiles[i].is_pinned,
    }
  }
}

// A tile that's sent without `pinned` counts as pinned if the `current` layout has it pinned there.
fn checked_layout(sent: [SentTile], screen: Screen, current: [Placement]) -> List<Seen> {
  claim if succeeds { is_read_from(result, sent) }

  var tiles = List<Seen>()
  for tile in sent {
    rect = Rect { x: tile.x, y: tile.y, w: tile.w, h: tile.h }
    if rect.x + rect.w > screen.columns { fail outside_grid() }
    if tiles.any(other => other.id == tile.id) {
      fail error.new(422, "A layout has a tile twice.", code: "duplicate_tile")
    }

    if tiles.any(other => other.rect.overlaps(rect)) {
      fail error.new(422, "Two tiles of a layout overlap.", code: "overlap")
    }

    is_pinned = (tile.pinned else none)
      else current.any(now => now.pinned and now.rect() == rect and now.id == tile.id)
    tiles.push(Seen { id: tile.id, title: tile.title, rect, is_pinned })
  }

  tiles
}

data UndoBody is Json { revision: Size }

fn post_undo(caller: SignedIn<Text>, request: Request, id: Str, body: UndoBody) -> Response {
  revise(caller, request, id, :undo(body.revision))
}

fn pin(caller: SignedIn<Text>, request: Request, id: Str, tile: Str) -> Response {
  revise(caller, request, id, :set_pinned(tile, true))
}

fn unpin(caller: SignedIn<Text>, request: Request, id: Str, tile: Str) -> Response {
  revise(caller, request, id, :set_pinned(tile, false))
}

// What a route asks for.
type Command = merge(Edit) | undo(Size) | set_pinned(Text, Bool)

// What a command did. A pin or an unpin has nothing but its effect.
data Report {
  screen: Screen? = none,
  undoes: Size? = none,
  effects: List<Effect>,
  skipped: List<Skipped>? = none,
}

data Revised is Json { dashboard: format.Flat<View>, skipped: List<Skipped>? }

// Carries out a command on the stored board. It records the revision, if that makes one, stores the
// board, and replies with it.
fn revise(caller: SignedIn<Text>, request: Request, id: Str, command: Command) -> Response {
  claim before merge.merge(_, merged) { command is :merge(given) and merged == given }

  database.write(request, caller, (state, tx) => {
    member = access.writer_of(state, tx, id)
    member.permit(if command is :set_pinned(_, _) { :pin } else { :rearrange })
    current = member.board(state)
    var board = copy current
    Report { screen, undoes, effects, skipped } = command.carry_out(edit board, state, member)
    if board.revision != current.revision {
      entry = Entry {
        revision: board.revision,
        by: tx.user_id,
        at: tx.now,
        screen,
        undoes,
        effects,
      }

      can_be_undone = screen is not none
      state.record(id, entry, if can_be_undone { current } else { none })
    }

    dashboard = format.Flat(store_board(edit state, member, id, board))
    http.json_of(200, Revised { dashboard, skipped })
  })
}

fn Command.carry_out(self, edit board: Board, state: State, member: Member) -> Report {
  claim self is :set_pinned(_, _) or pinned(board.tiles) == pinned((old board).tiles)
  claim board == old board or board.revision == (old board).revision + 1
  claim every was in (old board).tiles {
    not was.is_pinned
      or any now in board.tiles { now.id == was.id and (now == was or not now.is_pinned) }
  }

  match self {
    :merge(given) => {
      if given.base > board.revision {
        fail error.conflict("The dashboard has no such revision.", code: "unknown_base")
      }

      Outcome { effects, skipped } = merge.merge(edit board, given)
      Report { screen: given.screen, effects, skipped }
    }
    :undo(revision) => {
      given = undo_of(state, member, revision, board.revision)
      Outcome { effects, skipped } = undo.undo(edit board, given)
      Report { screen: given.screen, undoes: revision, effects, skipped }
    }
    :set_pinned(tile, is_pinned) => {
      index = error.found(board.find(tile))
      merge.set_pinned(edit board, index, is_pinned)
      kind: Kind = if is_pinned { :pinned } else { :unpinned }
      Report { effects: [Effect { tile: board.tiles[index].identity(), kind }] }
    }
  }
}

fn undo_of(state: State, member: Member, revision: Size, latest: Size) -> Undo {
  claim if revision > latest { fails }

  if revision > latest {
    fail error.conflict("The dashboard has no such revision.", code: "unknown_revision")
  }

  entries = member.history(state, from: revision)
  if entries.first() is not some(undone) or undone.revision != revision {
    fail error.new(410, "That revision isn't in the history.", code: "not_in_history")
  }

  screen = undone.screen
    else fail error.new(422, "A pin or an unpin can't be undone.", code: "not_an_edit")
  Undo {
    screen,
    effects: Set.of(undone.effects),
    earlier: member.board_before(state, revision),
    later: Standing(revision, entries[1..]),
  }
}

// Returns the dashboard to reply with, which is the one that was stored.
fn store_board(edit state: State, member: Member, id: Str, take board: Board) -> View {
  claim state.boards.row(id) == Private(id, old board) and result.is_of(old board)

  dashboard = View(id, member.dashboard(state), board)
  state.boards.put(id, Private(id, board))
  dashboard
}
