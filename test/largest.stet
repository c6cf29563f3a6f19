// Sends the built server the largest and slowest requests that it allows, and then kills it.
import exec
import json { Json }
import random
import settings
import unix
import web

const max_tiles = 200

data Login is Json { name: Text, password: Text }
data Joined is Json { token: Text }
data Created is Json { id: Text }
data Tile is Json { id: Text, title: Text, x: Int, y: Int, w: Int, h: Int }
data Layout { tiles: List<Tile> }
data Layouts { wide: Layout, medium: Layout, narrow: Layout }
data Dashboard is Json { revision: Int, layouts: Layouts }
data Rearranged is Json { base: Int, before: List<Tile>, after: List<Tile> }

data Action {
  kind: Text,
  id: Text = "",
  title: Text? = none,
  x: Int? = none,
  y: Int? = none,
  w: Int? = none,
  h: Int? = none,
}

Action is Json { kind as "type" }
data Edit is Json { base: Int, screen: Text, actions: List<Action> }
data Undo is Json { revision: Int }
data Change { tile: Text }
data Entry { changes: List<Change> }
data History is Json { history: List<Entry> }

// Starts the server, and waits until it says that it's ready.
fn start() -> exec.Child {
  program = settings.program("PROGRAM") else panic("PROGRAM isn't set")
  options = exec.Start { output: :pipe, error: :inherit, overrides: exec.any_environment() }
  :started(server) = exec.start(program, options) else panic("the server didn't start")
  if Exec.stream(server, :output)?.next() is none { panic("the server didn't start") }
  server
}

fn tile_id(i: Int) -> Text { i.zero_pad(64) }

// Returns one column of the tallest tiles, with the longest ids and titles.
fn stack(order: [Int]) -> List<Tile> {
  List.filled_by(order.size, i => {
    Tile {
      id: tile_id(order[i]),
      title: "📈".repeat(200),
      x: 0,
      y: i * 100,
      w: 1 + order[i] % 12,
      h: 100,
    }
  })
}

// A request that's over the server's limit on CPU time fails, and so fails this script.
fn timed<T: Json>(api: web.Client, label: Str, path: Url, body: T) -> Dashboard {
  started = Clock.monotonic()
  dashboard = api.post_json<Dashboard>(path, json.encode(body))
  Console.print("{label}: {(Clock.monotonic() - started).ms()} ms")
  dashboard
}

// The same action for each tile, from a copy that showed none of the moves since revision 1.
fn for_all(screen: Str, action: Action) -> Edit {
  Edit {
    base: 1,
    screen,
    actions: List.filled_by(max_tiles, i => Action { ..action, id: tile_id(i) }),
  }
}

// Returns the best time of an edit that wraps small tiles again and again, beside a tall stack of
// pinned ones. Pin `i` is added under `depth(i)` of the earlier ones.
fn time_beside_pins(api: web.Client, depth: fn(Int) -> Int) -> Duration {
  id = api.post_json<Created>("/dashboards", `{"name":"Pins"}`).id
  edits: Url = "/dashboards/{id}/edits"
  pins = max_tiles / 2

  var adds = for_all("medium", Action { kind: "add", w: 1, h: 1 })
  adds.base = 0
  for i in 0..pins {
    adds.actions[i] = Action { kind: "add", id: tile_id(i), x: 0, y: 100 * depth(i), w: 5, h: 100 }
  }

  _ = api.post_json<Dashboard>(edits, json.encode(adds))
  for i in 0..pins {
    _ = api.request("/dashboards/{id}/pins/{tile_id(i)}", web.Request { method: "PUT" })
  }

  actions = List.filled_by(max_tiles, i => if i % 2 == 0 {
    Action { kind: "reset", id: tile_id(pins) }
  } else {
    Action { kind: "move", id: tile_id(pins), x: 5, y: 0 }
  })

  resets = Edit { base: 1, screen: "medium", actions }
  var times = List<Duration>()
  for _ in 0..3 {
    started = Clock.monotonic()
    _ = timed(api, "reset beside pins", edits, resets)
    times.push(Clock.monotonic() - started)
  }

  times.min() else panic("it was timed")
}

// Every other tile of a stack is moved by hand. The rest shrink, so that they stand beside those,
// and then grow back, so that each has to return to its own place among them.
fn widen_beside_hand_moved(api: web.Client) {
  id = api.post_json<Created>("/dashboards", `{"name":"Order"}`).id
  edits: Url = "/dashboards/{id}/edits"
  adds = List.filled_by(max_tiles, i => Action {
    kind: "add",
    id: tile_id(i),
    x: 0,
    y: i,
    w: [6, 1][i % 2],
    h: 1,
  })

  moves = List.filled_by(max_tiles / 2, i => Action {
    kind: "move",
    id: tile_id(2 * i + 1),
    x: 0,
    y: 2 * i + 1,
  })

  _ = timed(api, "add", edits, Edit { base: 0, screen: "wide", actions: adds })
  _ = timed(api, "order medium", edits, Edit { base: 1, screen: "medium", actions: moves })
  set = timed(api, "order narrow", edits, Edit { base: 2, screen: "narrow", actions: moves })

  _ = timed(api, "shrink", edits, for_all("wide", Action { kind: "resize", w: 1, h: 100 }))
  grown = timed(api, "widen", edits, for_all("wide", Action { kind: "resize", w: 6, h: 1 }))
  if grown.layouts.medium != set.layouts.medium or grown.layouts.narrow != set.layouts.narrow {
    panic("the order that was set by hand is lost")
  }
}

// Takes back a change to every tile of a stack that was all moved by hand, with a later change
// standing. Then it fills the history with revisions that replace every tile.
fn undo_all(api: web.Client) {
  id = api.post_json<Created>("/dashboards", `{"name":"Undo"}`).id
  (edits, layouts, undos): (Url, Url, Url) =
    ("/dashboards/{id}/edits", "/dashboards/{id}/layouts", "/dashboards/{id}/undo")
  var before = stack(List.filled_by(max_tiles, i => Int(i)))
  var set = timed(api, "add all", layouts, Rearranged { base: 0, before: [], after: before })
  to_top = Action { kind: "move", x: 0, y: 0 }
  for screen in ["medium", "narrow"] {
    set = timed(api, "order {screen}", edits, for_all(screen, to_top))
  }

  for (screen, action) in [
    ("wide", Action { kind: "resize", w: 1, h: 1 }),
    ("wide", to_top),
    ("medium", Action { kind: "reset" }),
    ("narrow", Action { kind: "retitle", title: "📉".repeat(200) }),
    ("wide", Action { kind: "remove" }),
  ] {
    revision = timed(api, action.kind, edits, for_all(screen, action)).revision
    if action.kind == "remove" {
      actions: List<Action> = [
        Action { kind: "add", id: "x", w: 1, h: 1 },
        Action { kind: "remove", id: "x" },
      ]
      _ = timed(api, "add and remove", edits, Edit { base: revision, screen, actions })
    } else {
      for method in ["PUT", "DELETE"] {
        _ = api.request("/dashboards/{id}/pins/{tile_id(0)}", web.Request { method })
      }
    }

    if timed(api, "undo {action.kind}", undos, Undo { revision }).layouts != set.layouts {
      panic("an undo didn't put the tiles back")
    }
  }

  for round in 1..=50 {
    after = stack(List.filled_by(max_tiles, i => round * max_tiles + i))
    base = api.get_json<Dashboard>("/dashboards/{id}").revision
    _ = api.post_json<Dashboard>(layouts, json.encode(Rearranged { base, before, after }))
    before = after
  }

  history = api.get_json<History>("/dashboards/{id}/history").history
  if history.sum(entry => entry.changes.size) != 50 * 2 * max_tiles {
    panic("the history isn't whole")
  }

  _ = api.request("/dashboards/{id}", web.Request { method: "DELETE" })
}

// Every other tile of a stack is moved by hand. The rest are moved or removed by mistake, and the
// first tile grows, so that an undo can't put any of them back by its old row.
fn undo_out_of_order(api: web.Client, slip: Action) {
  id = api.post_json<Created>("/dashboards", `{"name":"Slip"}`).id
  (edits, undos): (Url, Url) = ("/dashboards/{id}/edits", "/dashboards/{id}/undo")
  adds = Edit { ..for_all("wide", Action { kind: "add", w: 12, h: 1 }), base: 0 }
  moves =
    List.filled_by(max_tiles / 2, i => Action { kind: "move", id: tile_id(2 * i), x: 0, y: 2 * i })
  slips = List.filled_by(max_tiles / 2, i => Action { ..slip, id: tile_id(2 * i + 1) })
  grow: List<Action> = [Action { kind: "resize", id: tile_id(0), w: 12, h: 100 }]

  _ = timed(api, "add", edits, adds)
  _ = timed(api, "order medium", edits, Edit { base: 1, screen: "medium", actions: moves })
  _ = timed(api, "order narrow", edits, Edit { base: 2, screen: "narrow", actions: moves })
  _ = timed(api, slip.kind, edits, Edit { base: 3, screen: "wide", actions: slips })
  _ = timed(api, "grow", edits, Edit { base: 4, screen: "wide", actions: grow })
  Layouts { wide, medium, narrow } =
    timed(api, "undo {slip.kind} out of order", undos, Undo { revision: 4 }).layouts
  for layout in [wide, medium, narrow] {
    if layout.tiles.sorted_by(tile => tile.y) != layout.tiles.sorted_by(tile => tile.id[..]) {
      panic("an undo didn't give the order back")
    }
  }
}

fn main() {
  url = settings.url("URL") else panic("URL isn't set")
  var api = web.Client { site: web.site(url) }, server = start()
  login = Login { name: "ann", password: "a long password" }
  api.auth = web.bearer_from_secret(api.post_json<Joined>("/join", json.encode(login)).token, url)
  id = api.post_json<Created>("/dashboards", `{"name":"Ops"}`).id

  var order = List.filled_by(max_tiles, i => Int(i)), before = List<Tile>(), rng = random.new(1)
  for base, label in ["add all", "reverse", "shuffle", "shuffle and retitle"] {
    if label == "reverse" { order.reverse() }
    if label.starts_with("shuffle") { rng.shuffle(edit order) }
    var after = stack(order)
    if label == "shuffle and retitle" {
      for edit tile in after { tile.title = "📉".repeat(200) }
    }

    merged = timed(api, label, "/dashboards/{id}/layouts", Rearranged { base, before, after })
    if merged.layouts.wide.tiles.sorted_by(tile => tile.y) != after {
      panic("the layout isn't the editor's")
    }

    before = after
  }

  edits: Url = "/dashboards/{id}/edits"
  for screen in ["wide", "medium", "narrow"] {
    for y in [0, 50, 10_000] {
      _ = timed(api, "move on {screen}", edits, for_all(screen, Action { kind: "move", x: 0, y }))
    }
  }

  _ = timed(api, "resize", edits, for_all("wide", Action { kind: "resize", w: 1, h: 99 }))

  // Each move has the screen laid out again for the reset before it, around the hand-moved tiles.
  var resets = for_all("narrow", Action { kind: "reset" })
  for i in 1..max_tiles by 2 {
    resets.actions[i] = Action { kind: "move", id: tile_id(i), x: 0, y: 0 }
  }

  _ = timed(api, "reset and move", edits, resets)
  saved = timed(api, "reset", edits, for_all("medium", Action { kind: "reset" }))

  _ = exec.stop(server, :kill, 0s)
  server = start()
  if api.get_json<Dashboard>("/dashboards/{id}") != saved { panic("an edit was lost") }

  emptied = timed(api, "remove", edits, for_all("wide", Action { kind: "remove" }))
  if not emptied.layouts.narrow.tiles.is_empty() { panic("a removed tile is still there") }
  undone = timed(api, "undo", "/dashboards/{id}/undo", Undo { revision: emptied.revision })
  if undone.layouts != saved.layouts { panic("an undo didn't bring the tiles back") }

  // Every other team's writes wait for an edit, so no order of the tiles may make it much slower.
  in_order = time_beside_pins(api, i => i)
  reversed = time_beside_pins(api, _ => 0)
  shuffled = time_beside_pins(api, i => rng.below(i + 1))
  if max(reversed, shuffled) > in_order * 4 + 200ms {
    panic("an edit's time depends on the order in which the tiles were added")
  }

  widen_beside_hand_moved(api)
  undo_all(api)
  undo_out_of_order(api, Action { kind: "remove" })
  undo_out_of_order(api, Action { kind: "move", x: 0, y: 0 })

  // On Windows, :term is a kill.
  if exec.stop(server, :term, 10s) is not :exited(0) and Process.system() is not :windows {
    panic("the server didn't stop cleanly")
  }
}
