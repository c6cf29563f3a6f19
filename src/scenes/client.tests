// What the scenes share: setting up people and dashboards, sending requests, and reading replies.
import json
import server/scenarios { Reply, TestClient, anonymous, as_user }

// Setting up.

pub fn sign_up(name: Str) -> TestClient {
  as_user(name).with_login(anonymous().post("/join", "name={name}&password={name}+password", :form))
}

// Signs someone up, and makes them a member.
pub fn invite(owner: TestClient, path: Str, name: Str, role: Str) -> TestClient {
  client = sign_up(name)
  expect set_role(owner, path, name, role).status() == 200
  client
}

// Returns the new dashboard's path. If there are any `adds`, they make its revision 1.
pub fn create_dashboard(owner: TestClient, adds: [Text] = [], name: Str = "Ops") -> Text {
  id = owner.post("/dashboards", json.object().put("name", name).finish()).text_at("id")
  path = "/dashboards/{id}"
  if not adds.is_empty() { expect send(owner, path, 0, adds.join(",")).status() == 200 }
  path
}

// Returns an add for each letter, with that letter as its id and the capital as its title. At the
// usual size, a and b are side by side on wide, over c and d.
pub fn tiles(letters: Str, w: Int = 6, h: Int = 2) -> List<Text> {
  letters.char_list().map(letter => add_action("{letter}", w, h, title: "{letter}".upper_ascii()))
}

pub data Team { ann: TestClient, bob: TestClient, vic: TestClient, path: Text }

// Ann owns a dashboard of the tiles a to d, which Bob edits and Vic views.
pub fn create_team() -> Team {
  ann = sign_up("ann")
  path = create_dashboard(ann, tiles("abcd"))
  Team {
    ann,
    bob: invite(ann, path, "bob", "editor"),
    vic: invite(ann, path, "vic", "viewer"),
    path,
  }
}

// Writing actions and layouts.

pub fn add_action(
  id: Str,
  w: Int = 6,
  h: Int = 2,
  at: (Int, Int)? = none,
  title: Str? = none,
) -> Text {
  var action = json.object().put("type", "add").put("id", id).put("w", w).put("h", h)
  if at is some((x, y)) { action = action.put("x", x).put("y", y) }
  if title is some(text) { action = action.put("title", text) }
  action.finish()
}

pub fn move_action(id: Str, x: Int, y: Int) -> Text {
  json.object().put("type", "move").put("id", id).put("x", x).put("y", y).finish()
}

pub fn resize_action(id: Str, w: Int, h: Int) -> Text {
  json.object().put("type", "resize").put("id", id).put("w", w).put("h", h).finish()
}

pub fn retitle_action(id: Str, title: Str) -> Text {
  json.object().put("type", "retitle").put("id", id).put("title", title).finish()
}

pub fn remove_action(id: Str) -> Text { json.object().put("type", "remove").put("id", id).finish() }

pub fn reset_action(id: Str) -> Text { json.object().put("type", "reset").put("id", id).finish() }

// Writes tiles of one size with only the fields that are required, given each one's id, column and
// row.
pub fn layout(places: [(Str, Int, Int)], w: Int = 6, h: Int = 2) -> Text {
  objects = places.map(((id, x, y)) => {
    json.object().put("id", id).put("x", x).put("y", y).put("w", w).put("h", h).finish()
  })

  "[{objects.join(",")}]"
}

// Sending requests.

pub fn set_role(owner: TestClient, path: Str, name: Str, role: Str) -> Reply {
  owner.post("{path}/members", json.object().put("name", name).put("role", role).finish())
}

// `actions` is JSON objects, with commas between them.
pub fn send(editor: TestClient, path: Str, base: Int, actions: Str, screen: Str = "wide") -> Reply {
  editor.post("{path}/edits", "\{\"base\":{base},\"screen\":\"{screen}\",\"actions\":[{actions}]}")
}

// `before` and `after` are JSON lists of tiles. Without a `screen`, the request names none.
pub fn send_layout(
  editor: TestClient,
  path: Str,
  base: Int,
  before: Str,
  after: Str,
  screen: Str? = none,
) -> Reply {
  named = if screen is some(name) { "\"screen\":\"{name}\"," } else { "" }
  editor.post("{path}/layouts", "\{\"base\":{base},{named}\"before\":{before},\"after\":{after}}")
}

pub fn undo(editor: TestClient, path: Str, revision: Int) -> Reply {
  editor.post("{path}/undo", json.object().put("revision", revision).finish())
}

// Adds "tile-i", with a key that makes the request safe to repeat.
pub fn add_once(editor: TestClient, path: Str, i: Int) -> Reply {
  send(editor.with_header("idempotency-key", "key-{i}"), path, 0, add_action("tile-{i}"))
}

// Reading replies.

// Lists each tile's column and row on one screen.
pub fn corners(reply: Reply, screen: Str = "wide") -> Text {
  List
    .filled_by(reply.int_at("layouts.{screen}.tiles.size"), i => {
      tile = "layouts.{screen}.tiles.{i}"
      "{reply.text_at("{tile}.id")}:{reply.int_at("{tile}.x")},{reply.int_at("{tile}.y")}"
    })
    .join(" ")
}

// Lists a screen's one column of tiles from the top, each with its row, and a star if it's manual.
pub fn stack(reply: Reply, screen: Str) -> Text {
  rows = List.filled_by(reply.int_at("layouts.{screen}.tiles.size"), i => {
    tile = "layouts.{screen}.tiles.{i}"
    expect reply.int_at("{tile}.x") == 0
    row = reply.int_at("{tile}.y")
    star = if reply.json_at("{tile}.manual") == "true" { "*" } else { "" }
    (row, "{reply.text_at("{tile}.id")}{row}{star}")
  })

  rows.sorted().map(((_, text)) => copy text).join(" ")
}

// Lists the tiles' heights on wide.
pub fn heights(reply: Reply) -> List<Int> {
  List.filled_by(
    reply.int_at("layouts.wide.tiles.size"),
    i => reply.int_at("layouts.wide.tiles.{i}.h"),
  )
}

// Lists the tiles' titles, which have to be the same on every screen.
pub fn titles(reply: Reply) -> List<Text> {
  lists = ["wide", "medium", "narrow"].map(screen => {
    listed = "layouts.{screen}.tiles"
    List.filled_by(reply.int_at("{listed}.size"), i => reply.text_at("{listed}.{i}.title"))
  })

  expect lists[1] == lists[0] and lists[2] == lists[0]
  lists[0]
}

// Lists each entry's revision, author, screen, `undoes` and changes.
pub fn history_of(member: TestClient, path: Str) -> List<Text> {
  reply = member.get("{path}/history")
  List.filled_by(reply.int_at("history.size"), i => {
    fields = ["revision", "by", "screen", "undoes"].map(name => reply.json_at("history.{i}.{name}"))
    changes = List.filled_by(reply.int_at("history.{i}.changes.size"), j => {
      ["tile", "change"].map(name => reply.text_at("history.{i}.changes.{j}.{name}")).join(" ")
    })

    "{fields.join(" ").replace(`"`, "")}: {changes.join(", ")}"
  })
}
