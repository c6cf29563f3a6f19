// Scenes about the order that's set by hand on the narrower screens.
import server/scenarios { TestClient, kill, start }
import ../main { with_server }
import ./client {
  add_action, corners, create_dashboard, layout, move_action, remove_action, reset_action,
  resize_action, send, send_layout, sign_up, stack, tiles,
}

with scenarios

test "a move on a narrower screen is kept through a restart and a wide edit, until it's reset" {
  with_server(() => {
    ann = sign_up("ann")
    path = create_dashboard(ann, tiles("abc"))
    moved = send(ann, path, 1, move_action("c", 0, 0), "narrow")
    expect moved.json_at("layouts.narrow.tiles.2.manual") == "true"
    expect corners(moved) == "a:0,0 b:6,0 c:0,2"

    kill()
    start([])
    expect corners(send(ann, path, 1, move_action("b", 0, 0)), "narrow") == "a:0,4 b:0,2 c:0,0"

    reset = reset_action("c")
    expect send(ann, path, 3, reset).text_at("error") == "nothing_to_reset"
    expect corners(send(ann, path, 3, reset, "narrow"), "narrow") == "a:0,2 b:0,0 c:0,4"
  })
}

test "a hand-moved tile stays under one that grows on wide, until it's reset" {
  with_server(() => {
    ann = sign_up("ann")
    path = create_dashboard(ann, tiles("ab"))
    expect send(ann, path, 1, move_action("a", 0, 2), "narrow").status() == 200
    grown = send(ann, path, 2, resize_action("b", 6, 3))
    expect stack(grown, "narrow") == "b0 a3*" and stack(grown, "medium") == "a0 b2"
    expect stack(send(ann, path, 3, reset_action("a"), "narrow"), "narrow") == "a0 b2"
  })
}

test "a hand-moved tile keeps its place when a tile is added at the top on wide" {
  with_server(() => {
    ann = sign_up("ann")
    path = create_dashboard(ann, tiles("ab"))
    expect send(ann, path, 1, move_action("a", 0, 2), "narrow").status() == 200
    added = send(ann, path, 2, add_action("z", 12, 2, at: (0, 0)))
    expect stack(added, "narrow") == "z0 b2 a4*"
  })
}

test "a hand-moved tile keeps its place on medium, after a restart" {
  with_server(() => {
    ann = sign_up("ann")
    path = create_dashboard(ann, tiles("abcd"))
    expect send(ann, path, 1, move_action("a", 0, 6), "medium").status() == 200
    expect stack(ann.get(path), "medium") == "b0 c2 d4 a6*"
    kill()
    start([])
    expect stack(send(ann, path, 2, resize_action("c", 6, 4)), "medium") == "b0 c2 d6 a8*"
  })
}

test "a tile that rises on wide doesn't pass a hand-moved one" {
  with_server(() => {
    ann = sign_up("ann")
    path = create_dashboard(ann, tiles("abcd"))
    expect send(ann, path, 1, move_action("d", 0, 4), "narrow").status() == 200
    expect stack(ann.get(path), "narrow") == "a0 b2 d4* c6"
    expect stack(send(ann, path, 2, remove_action("a")), "narrow") == "b0 d2* c4"
  })
}

test "a tile that was moved by hand to the top row stays there" {
  with_server(() => {
    ann = sign_up("ann")
    path = create_dashboard(ann, tiles("abcd"))
    expect send(ann, path, 1, move_action("d", 0, 0), "narrow").status() == 200
    actions = [move_action("c", 0, 0), add_action("e", 12, 2)]
    expect stack(send(ann, path, 2, actions.join(",")), "narrow") == "d0* c2 b4 a6 e8"
  })
}

test "a hand-moved tile passes a pinned one to find room" {
  with_server(() => {
    ann = sign_up("ann")
    path = create_dashboard(ann, tiles("abc"))
    expect send(ann, path, 1, move_action("a", 0, 2), "narrow").status() == 200
    expect stack(ann.put("{path}/pins/c", ""), "narrow") == "b0 a2* c4"
    expect stack(send(ann, path, 3, resize_action("b", 6, 3)), "narrow") == "b0 c4 a6*"
  })
}

test "a stale wide layout keeps the order that was set by hand since, but for the tile it moves" {
  with_server(() => {
    ann = sign_up("ann")
    path = create_dashboard(ann, tiles("abcd"))
    expect send(ann, path, 1, move_action("a", 0, 4), "narrow").status() == 200
    expect stack(ann.get(path), "narrow") == "b0 c2 a4* d6"

    // In the editor's copy, d goes to the top left, and pushes a and c down.
    before = layout([("a", 0, 0), ("b", 6, 0), ("c", 0, 2), ("d", 6, 2)])
    after = layout([("d", 0, 0), ("b", 6, 0), ("a", 0, 2), ("c", 0, 4)])
    expect stack(send_layout(ann, path, 1, before, after), "narrow") == "d0 b2 c4 a6*"
  })
}

// In what follows, tiles that are 3 columns wide stand two abreast on medium.

// Sends each action on its screen, from the latest revision. Returns the corners on medium.
fn medium_after(editor: TestClient, path: Str, actions: [(Text, Text)]) -> Text {
  for (screen, action) in actions {
    base = editor.get(path).int_at("revision")
    expect send(editor, path, base, action, screen).json_at("skipped") == "[]"
  }

  corners(editor.get(path), "medium")
}

const drag_d: (Text, Text) = ("medium", move_action("d", 0, 1))
const grow: (Text, Text) = ("wide", resize_action("a", 3, 2))
const shrink: (Text, Text) = ("wide", resize_action("a", 3, 1))

test "a tile doesn't get above a hand-moved one by way of another column" {
  with_server(() => {
    ann = sign_up("ann")
    path = create_dashboard(ann, tiles("abcd", 3, 1))
    expect medium_after(ann, path, [drag_d, grow, shrink]) == "a:0,0 b:3,0 c:3,1 d:0,1"
  })
}

test "the order of two tiles that are side by side outlasts a pin, an unpin and a restart" {
  with_server(() => {
    ann = sign_up("ann")
    path = create_dashboard(ann, tiles("abcd", 3, 1))
    expect medium_after(ann, path, [drag_d, grow]) == "a:0,0 b:3,0 c:3,1 d:0,2"
    expect ann.put("{path}/pins/b", "").status() == 200
    expect ann.delete("{path}/pins/b").status() == 200
    kill()
    start([])
    expect medium_after(ann, path, [shrink]) == "a:0,0 b:3,0 c:3,1 d:0,1"
  })
}

test "a tile doesn't end up under a hand-moved one that has risen to the top row" {
  with_server(() => {
    ann = sign_up("ann")
    path = create_dashboard(ann, tiles("abcd", 3, 1))
    expect medium_after(ann, path, [("medium", move_action("a", 0, 1))])
      == "a:0,1 b:3,0 c:0,0 d:3,1"
    expect medium_after(ann, path, [
      ("wide", add_action("z", 3, 2, at: (0, 0))),
      ("wide", remove_action("z")),
    ]) == "a:0,0 b:3,0 c:3,1 d:0,1"
  })
}

test "a hand-moved tile that was pushed down returns, with the tile that was under it" {
  with_server(() => {
    ann = sign_up("ann")
    adds = [("a", 1), ("b", 2), ("c", 1), ("d", 2)].map(((id, h)) => add_action(id, 3, h))
    expect medium_after(ann, create_dashboard(ann, adds), [
      ("medium", move_action("c", 0, 1)),
      ("wide", resize_action("a", 3, 3)),
      shrink,
    ]) == "a:0,0 b:3,0 c:0,1 d:0,2"
  })
}

test "a move on that screen, a move on wide or a reset ends an order that was set by hand" {
  with_server(() => {
    ann = sign_up("ann")
    for (actions, expected) in [
      ([drag_d, ("medium", move_action("c", 0, 1)), grow, shrink], "a:0,0 b:3,0 c:0,1 d:0,2"),
      ([drag_d, grow, ("wide", move_action("c", 0, 0)), shrink], "a:0,1 b:3,0 c:0,0 d:0,2"),
      ([drag_d, grow, ("medium", reset_action("d")), shrink], "a:0,0 b:3,0 c:0,1 d:3,1"),
    ] {
      expect medium_after(ann, create_dashboard(ann, tiles("abcd", 3, 1)), actions) == expected
    }
  })
}
