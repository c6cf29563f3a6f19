// These tests run the real server on a simulated network, disk and clock.
import json
import random
import tasks
import server/access_test { Customer }
import server/request_search
import server/scenarios { Reply, TestClient, anonymous, kill, start }
import server/two_worlds
import ./scenes/client {
  Team, add_action, add_once, corners, create_dashboard, create_team, heights, history_of, invite,
  layout, move_action, remove_action, reset_action, resize_action, retitle_action, send,
  send_layout, set_role, sign_up, stack, tiles, titles, undo,
}

with scenarios

fn with_server(scene: fn()) { scenarios.run(main, scene) }

test "a signed-in user creates a named dashboard" {
  with_server(() => {
    ann = sign_up("ann")
    created = ann.post("/dashboards", `{"name":"Ops"}`)
    expect created.status() == 201 and created.text_at("name") == "Ops"
    expect ann.post("/dashboards", `{"name":""}`).status() == 400
    expect anonymous().post("/dashboards", `{"name":"Ops"}`).status() == 401
  })
}

test "users list their own dashboards in pages, and delete them" {
  with_server(() => {
    (ann, bo) = (sign_up("ann"), sign_up("bo"))
    paths = List.filled_by(3, _ => create_dashboard(ann))
    first = ann.get("/dashboards?limit=2")
    expect first.int_at("dashboards.size") == 2 and first.text_at("dashboards.0.role") == "owner"
    expect ann.get("/dashboards?from={first.text_at("next")}").int_at("dashboards.size") == 1
    expect bo.get("/dashboards").int_at("dashboards.size") == 0

    expect bo.delete(paths[0]).status() == 404
    expect ann.delete(paths[0]).status() == 204
    expect ann.delete(paths[0]).status() == 404
    expect ann.get("/dashboards").int_at("dashboards.size") == 2
  })
}

test "owners add and remove members, and members leave" {
  with_server(() => {
    ann = sign_up("ann")
    path = create_dashboard(ann)
    (bo, cy) = (invite(ann, path, "bo", "editor"), invite(ann, path, "cy", "viewer"))
    expect cy.get("{path}/members").int_at("members.size") == 3
    expect cy.get("/dashboards").text_at("dashboards.0.role") == "viewer"
    expect set_role(ann, path, "nobody", "viewer").text_at("error") == "unknown_user"
    expect set_role(bo, path, "bo", "owner").status() == 403
    expect bo.delete(path).status() == 403

    cy_seat = "{path}/members/{set_role(ann, path, "cy", "editor").text_at("id")}"
    expect bo.delete(cy_seat).status() == 403
    expect cy.delete(cy_seat).status() == 204
    expect cy.get("{path}/members").status() == 404
    expect ann.delete(cy_seat).status() == 404
  })
}

test "when two owners step down at once, one of them stays" {
  with_server(() => {
    ann = sign_up("ann")
    path = create_dashboard(ann)
    owners = [(ann, "ann"), (invite(ann, path, "bo", "owner"), "bo")]
    statuses = simulate(only: [], () => tasks.map_index(2, i => {
      set_role(owners[i].0, path, owners[i].1, "viewer").status()
    }))

    expect statuses.has(200) and statuses.has(409)
  })
}

test "tiles are added, moved, resized and removed, and outlast a crash" {
  with_server(() => {
    ann = sign_up("ann")
    path = create_dashboard(ann, tiles("abc"))
    edited = send(
      ann,
      path,
      1,
      [
        add_action("d", 3, 1, at: (0, 0), title: "Errors"),
        remove_action("b"),
        move_action("c", 6, 9),
        resize_action("d", 12, 3),
        move_action("b", 0, 0),
      ].join(","),
    )

    expect corners(edited) == "a:0,3 c:6,3 d:0,0"
    expect edited.json_at("skipped") == `[{"tile":"b","reason":"missing"}]`

    kill()
    start([])
    shown = ann.get(path)
    expect shown.json_at("layouts") == edited.json_at("layouts") and shown.int_at("revision") == 2
    expect shown.text_at("layouts.narrow.tiles.2.title") == "Errors"
  })
}

test "a bad edit is refused whole" {
  with_server(() => {
    ann = sign_up("ann")
    path = create_dashboard(ann, tiles("abc"))
    good = move_action("c", 0, 0)
    for (bad, status) in [
      (move_action("a", 2, 0), 422),
      (resize_action("a", 3, 1), 422),
      (move_action("a", 0, -1), 400),
      (resize_action("a", 1, 0), 400),
      (`{"type":"add","id":"d","w":1,"h":1,"x":0}`, 400),
      (add_action("not an id"), 400),
    ] {
      expect send(ann, path, 1, "{good},{bad}", "narrow").status() == status
    }

    expect send(ann, path, 2, good).text_at("error") == "unknown_base"
    expect send(invite(ann, path, "cy", "viewer"), path, 1, good).status() == 403
    expect ann.get(path).int_at("revision") == 1
  })
}

test "two editors at once both get their move, though each pushes the other's tile" {
  with_server(() => {
    ann = sign_up("ann")
    path = create_dashboard(ann, tiles("abc"))
    moves = [
      (ann, move_action("a", 6, 0)),
      (invite(ann, path, "bo", "editor"), move_action("b", 0, 0)),
    ]
    replies =
      simulate(only: [], () => tasks.map_index(2, i => send(moves[i].0, path, 1, moves[i].1)))
    expect replies.map(reply => reply.int_at("revision")).sorted() == [2, 3]
    expect corners(ann.get(path)) == "a:6,0 b:0,0 c:0,2"
  })
}

test "an owner pins a tile, and it stays until an owner unpins it" {
  with_server(() => {
    ann = sign_up("ann")
    path = create_dashboard(ann, tiles("abc"))
    bo = invite(ann, path, "bo", "editor")
    expect bo.put("{path}/pins/c", "").status() == 403
    expect ann.put("{path}/pins/nothing", "").status() == 404
    for _ in 0..2 {
      pinned = ann.put("{path}/pins/c", "")
      expect pinned.int_at("revision") == 2
        and pinned.json_at("layouts.narrow.tiles.2.pinned") == "true"
    }

    edited = send(bo, path, 1, "{move_action("c", 6, 0)},{move_action("a", 6, 0)}")
    expect corners(edited) == "a:6,0 b:6,2 c:0,2" and edited.text_at("skipped.0.reason") == "pinned"
    expect bo.delete("{path}/pins/c").status() == 403
    expect corners(ann.delete("{path}/pins/c")) == "a:6,0 b:6,2 c:0,0"
  })
}

test "a move on a narrower screen is kept through a restart and a wide edit, until it's reset" {
  with_server(() => {
    ann = sign_up("ann")
    path = create_dashboard(ann, tiles("abc"))
    moved = send(ann, path, 1, move_action("c", 0, 0), "narrow")
    expect moved.json_at("layouts.narrow.tiles.2.manual") == "true"
    expect corners(moved) == "a:0,0 b:6,0 c:0,2"

    kill()
    start([])
    expect corners(send(ann, path, 1, move_action("b", 0, 0)), "narrow") == "a:0,4 b:0,2 c:0,0"

    reset = reset_action("c")
    expect send(ann, path, 3, reset).text_at("error") == "nothing_to_reset"
    expect corners(send(ann, path, 3, reset, "narrow"), "narrow") == "a:0,2 b:0,0 c:0,4"
  })
}

test "a hand-moved tile stays under one that grows on wide, until it's reset" {
  with_server(() => {
    ann = sign_up("ann")
    path = create_dashboard(ann, tiles("ab"))
    expect send(ann, path, 1, move_action("a", 0, 2), "narrow").status() == 200
    grown = send(ann, path, 2, resize_action("b", 6, 3))
    expect stack(grown, "narrow") == "b0 a3*" and stack(grown, "medium") == "a0 b2"
    expect stack(send(ann, path, 3, reset_action("a"), "narrow"), "narrow") == "a0 b2"
  })
}

test "a hand-moved tile keeps its place when a tile is added at the top on wide" {
  with_server(() => {
    ann = sign_up("ann")
    path = create_dashboard(ann, tiles("ab"))
    expect send(ann, path, 1, move_action("a", 0, 2), "narrow").status() == 200
    added = send(ann, path, 2, add_action("z", 12, 2, at: (0, 0)))
    expect stack(added, "narrow") == "z0 b2 a4*"
  })
}

test "a hand-moved tile keeps its place on medium, after a restart" {
  with_server(() => {
    ann = sign_up("ann")
    path = create_dashboard(ann, tiles("abcd"))
    expect send(ann, path, 1, move_action("a", 0, 6), "medium").status() == 200
    expect stack(ann.get(path), "medium") == "b0 c2 d4 a6*"
    kill()
    start([])
    expect stack(send(ann, path, 2, resize_action("c", 6, 4)), "medium") == "b0 c2 d6 a8*"
  })
}

test "a tile that rises on wide doesn't pass a hand-moved one" {
  with_server(() => {
    ann = sign_up("ann")
    path = create_dashboard(ann, tiles("abcd"))
    expect send(ann, path, 1, move_action("d", 0, 4), "narrow").status() == 200
    expect stack(ann.get(path), "narrow") == "a0 b2 d4* c6"
    expect stack(send(ann, path, 2, remove_action("a")), "narrow") == "b0 d2* c4"
  })
}

test "a tile that was moved by hand to the top row stays there" {
  with_server(() => {
    ann = sign_up("ann")
    path = create_dashboard(ann, tiles("abcd"))
    expect send(ann, path, 1, move_action("d", 0, 0), "narrow").status() == 200
    actions = [move_action("c", 0, 0), add_action("e", 12, 2)]
    expect stack(send(ann, path, 2, actions.join(",")), "narrow") == "d0* c2 b4 a6 e8"
  })
}

test "a hand-moved tile passes a pinned one to find room" {
  with_server(() => {
    ann = sign_up("ann")
    path = create_dashboard(ann, tiles("abc"))
    expect send(ann, path, 1, move_action("a", 0, 2), "narrow").status() == 200
    expect stack(ann.put("{path}/pins/c", ""), "narrow") == "b0 a2* c4"
    expect stack(send(ann, path, 3, resize_action("b", 6, 3)), "narrow") == "b0 c4 a6*"
  })
}

// Sends each action on its screen, from the latest revision. Returns the corners on medium.
fn medium_after(editor: TestClient, path: Str, actions: [(Text, Text)]) -> Text {
  for (screen, action) in actions {
    base = editor.get(path).int_at("revision")
    expect send(editor, path, base, action, screen).json_at("skipped") == "[]"
  }

  corners(editor.get(path), "medium")
}

const drag_d: (Text, Text) = ("medium", move_action("d", 0, 1))
const grow: (Text, Text) = ("wide", resize_action("a", 3, 2))
const shrink: (Text, Text) = ("wide", resize_action("a", 3, 1))

test "a tile doesn't get above a hand-moved one by way of another column" {
  with_server(() => {
    ann = sign_up("ann")
    path = create_dashboard(ann, tiles("abcd", 3, 1))
    expect medium_after(ann, path, [drag_d, grow, shrink]) == "a:0,0 b:3,0 c:3,1 d:0,1"
  })
}

test "the order of two tiles that are side by side outlasts a pin, an unpin and a restart" {
  with_server(() => {
    ann = sign_up("ann")
    path = create_dashboard(ann, tiles("abcd", 3, 1))
    expect medium_after(ann, path, [drag_d, grow]) == "a:0,0 b:3,0 c:3,1 d:0,2"
    expect ann.put("{path}/pins/b", "").status() == 200
    expect ann.delete("{path}/pins/b").status() == 200
    kill()
    start([])
    expect medium_after(ann, path, [shrink]) == "a:0,0 b:3,0 c:3,1 d:0,1"
  })
}

test "a tile doesn't end up under a hand-moved one that has risen to the top row" {
  with_server(() => {
    ann = sign_up("ann")
    path = create_dashboard(ann, tiles("abcd", 3, 1))
    expect medium_after(ann, path, [("medium", move_action("a", 0, 1))])
      == "a:0,1 b:3,0 c:0,0 d:3,1"
    expect medium_after(ann, path, [
      ("wide", add_action("z", 3, 2, at: (0, 0))),
      ("wide", remove_action("z")),
    ]) == "a:0,0 b:3,0 c:3,1 d:0,1"
  })
}

test "a hand-moved tile that was pushed down returns, with the tile that was under it" {
  with_server(() => {
    ann = sign_up("ann")
    adds = [("a", 1), ("b", 2), ("c", 1), ("d", 2)].map(((id, h)) => add_action(id, 3, h))
    expect medium_after(ann, create_dashboard(ann, adds), [
      ("medium", move_action("c", 0, 1)),
      ("wide", resize_action("a", 3, 3)),
      shrink,
    ]) == "a:0,0 b:3,0 c:0,1 d:0,2"
  })
}

test "a move on that screen, a move on wide or a reset ends an order that was set by hand" {
  with_server(() => {
    ann = sign_up("ann")
    for (actions, expected) in [
      ([drag_d, ("medium", move_action("c", 0, 1)), grow, shrink], "a:0,0 b:3,0 c:0,1 d:0,2"),
      ([drag_d, grow, ("wide", move_action("c", 0, 0)), shrink], "a:0,1 b:3,0 c:0,0 d:0,2"),
      ([drag_d, grow, ("medium", reset_action("d")), shrink], "a:0,0 b:3,0 c:0,1 d:3,1"),
    ] {
      expect medium_after(ann, create_dashboard(ann, tiles("abcd", 3, 1)), actions) == expected
    }
  })
}

test "a stale layout brings its own move, and not the displacement that it shows" {
  with_server(() => {
    ann = sign_up("ann")
    path = create_dashboard(ann, tiles("abc"))
    before = ann.get(path).json_at("layouts.wide.tiles")
    expect send(ann, path, 1, "{move_action("c", 6, 0)},{add_action("d")}").status() == 200

    merged = send_layout(ann, path, 1, before, layout([("b", 0, 0), ("a", 0, 2), ("c", 0, 4)]))
    expect corners(merged) == "a:0,2 b:0,0 c:6,0 d:0,4" and merged.int_at("skipped.size") == 0

    merged_again = send_layout(ann, path, 1, before, layout([
      ("c", 0, 0),
      ("a", 0, 2),
      ("e", 6, 2),
      ("b", 6, 0),
    ]))
    expect merged_again.json_at("skipped") == `[{"tile":"c","reason":"moved_by_other"}]`
    expect corners(merged_again) == "a:0,2 b:0,0 c:6,0 d:0,4 e:6,2"
  })
}

test "a stale wide layout keeps the order that was set by hand since, but for the tile it moves" {
  with_server(() => {
    ann = sign_up("ann")
    path = create_dashboard(ann, tiles("abcd"))
    expect send(ann, path, 1, move_action("a", 0, 4), "narrow").status() == 200
    expect stack(ann.get(path), "narrow") == "b0 c2 a4* d6"

    // In the editor's copy, d goes to the top left, and pushes a and c down.
    before = layout([("a", 0, 0), ("b", 6, 0), ("c", 0, 2), ("d", 6, 2)])
    after = layout([("d", 0, 0), ("b", 6, 0), ("a", 0, 2), ("c", 0, 4)])
    expect stack(send_layout(ann, path, 1, before, after), "narrow") == "d0 b2 c4 a6*"
  })
}

test "a tile that's dropped under a pinned one lands there, though the layout leaves `pinned` out" {
  with_server(() => {
    ann = sign_up("ann")
    path = create_dashboard(ann, tiles("abc"))
    expect ann.put("{path}/pins/c", "").status() == 200
    before = layout([("a", 0, 0), ("b", 6, 0), ("c", 0, 2)])
    merged = send_layout(ann, path, 2, before, layout([("a", 0, 4), ("b", 6, 0), ("c", 0, 2)]))
    expect corners(merged) == "a:0,4 b:6,0 c:0,2" and merged.json_at("skipped") == "[]"
  })
}

// Writes a reply's wide layout with only the fields that are required.
fn bare_layout(reply: Reply) -> Text {
  layout(List.filled_by(3, i => {
    tile = "layouts.wide.tiles.{i}"
    (["a", "b", "c"][i], reply.int_at("{tile}.x"), reply.int_at("{tile}.y"))
  }))
}

test "a fresh layout is saved as it was sent, with or without its optional fields" {
  (pinned, is_bare) = (each("a", "b", "c"), each(false, true))
  with_server(() => {
    ann = sign_up("ann")

    // The twin stands in for the editor's own grid.
    (path, twin) = (create_dashboard(ann, tiles("abc")), create_dashboard(ann, tiles("abc")))
    for either in [path, twin] { expect ann.put("{either}/pins/{pinned}", "").status() == 200 }

    var rng = random.new(1)
    for base in 2..42 {
      drag = move_action(["a", "b", "c"][rng.below(3)], 3 * rng.below(3), rng.below(10))
      (was, edited) = (ann.get(path), send(ann, twin, base, drag))
      sent = [was, edited].map(reply => {
        if is_bare { bare_layout(reply) } else { reply.json_at("layouts.wide.tiles") }
      })

      merged = send_layout(ann, path, base, sent[0], sent[1])
      expect corners(merged) == corners(edited) and merged.json_at("skipped") == "[]"
    }
  })
}

test "a layout that no grid could show is refused" {
  with_server(() => {
    ann = sign_up("ann")
    path = create_dashboard(ann)
    for (bad, code) in [
      (layout([("a", 7, 0)]), "outside_grid"),
      (layout([("a", 0, 0), ("a", 6, 0)]), "duplicate_tile"),
      (layout([("a", 0, 0), ("b", 5, 1)]), "overlap"),
    ] {
      expect send_layout(ann, path, 0, "[]", bad).text_at("error") == code
      expect send_layout(ann, path, 0, bad, "[]").text_at("error") == code
    }
  })
}

test "whatever fails, an acknowledged edit is kept and a retry doesn't replay it" {
  with_server(() => {
    ann = sign_up("ann")
    path = create_dashboard(ann)
    replies = simulate(() => tasks.map_index(3, i => add_once(ann, path, i)))
    saved = ann.get(path)
    for i, reply in replies {
      if reply.end is :status(200) { expect saved.contains("tile-{i}") }
    }

    retries = tasks.map_index(3, i => add_once(ann, path, i))
    expect retries.all(reply => reply.int_at("skipped.size") == 0)
    expect ann.get(path).int_at("revision") == 3
  })
}

test "whatever fails, an acknowledged layout, pin and narrow move are all kept" {
  with_server(() => {
    ann = sign_up("ann")
    path = create_dashboard(ann, tiles("abc"))
    before = ann.get(path).json_at("layouts.wide.tiles")
    replies = simulate(() => tasks.map_index(3, i => match i {
      0 => send_layout(ann, path, 1, before, layout([("a", 0, 0), ("b", 6, 0), ("c", 6, 2)]))
      1 => ann.put("{path}/pins/a", "")
      else => send(ann, path, 1, move_action("b", 0, 4), "narrow")
    }))

    // A request with no reply may have been saved too, but each that was is one revision.
    saved = ann.get(path)
    is_saved = [
      saved.int_at("layouts.wide.tiles.2.x") == 6,
      saved.json_at("layouts.wide.tiles.0.pinned") == "true",
      saved.json_at("layouts.narrow.tiles.1.manual") == "true",
    ]

    expect saved.int_at("revision") == 1 + is_saved.count(is_there => is_there)
    expect history_of(ann, path).size == saved.int_at("revision")
    for i, reply in replies {
      if reply.end is :status(200) { expect is_saved[i] }
    }
  })
}

test "when a tile is pinned and moved at once, it stays where the pin's reply showed it" {
  with_server(() => {
    ann = sign_up("ann")
    path = create_dashboard(ann, tiles("abc"))
    bo = invite(ann, path, "bo", "editor")
    replies = simulate(only: [], () => tasks.map_index(2, i => {
      if i == 0 { ann.put("{path}/pins/c", "") } else { send(bo, path, 1, move_action("c", 6, 2)) }
    }))

    (pinned, moved) = (replies[0], replies[1])
    expect corners(ann.get(path)) == corners(pinned)
    if pinned.int_at("revision") == 2 {
      expect corners(pinned) == "a:0,0 b:6,0 c:0,2"
        and moved.text_at("skipped.0.reason") == "pinned"
    } else {
      expect corners(pinned) == "a:0,0 b:6,0 c:6,2" and moved.json_at("skipped") == "[]"
    }
  })
}

test "the history says who changed what and when, and outlasts a restart" {
  with_server(() => {
    Team { ann, bob, vic, path } = create_team()
    expect ann.get("{create_dashboard(ann)}/history").json_at("history") == "[]"
    scenarios.wait(1h)
    sent_at = Clock.now().seconds()
    _ = send(bob, path, 1, "{move_action("d", 0, 0)},{move_action("z", 0, 0)}", "narrow")
    expect sent_at <= vic.get("{path}/history").int_at("history.0.at") <= Clock.now().seconds()

    for _ in 0..2 { _ = ann.put("{path}/pins/a", "") }
    _ = send(bob, path, 3, remove_action("a"))
    before = ann.delete("{path}/pins/a").json_at("layouts.wide.tiles")
    _ = send_layout(bob, path, 5, before, layout([
      ("c", 0, 0),
      ("a", 0, 2),
      ("e", 6, 0),
      ("d", 6, 2),
    ]))
    kill()
    start([])
    expect history_of(vic, path) == [
      "6 bob wide null: b removed, c moved, e added",
      "5 ann null null: a unpinned",
      "4 bob wide null: ",
      "3 ann null null: a pinned",
      "2 bob narrow null: d moved",
      "1 ann wide null: a added, b added, c added, d added",
    ]
  })
}

test "the history has the latest 50 revisions, for members to read and editors to undo" {
  with_server(() => {
    Team { ann, vic, path, .. } = create_team()
    for base in 1..51 { _ = send(ann, path, base, move_action("a", base % 7, 0)) }
    entries = history_of(vic, path)
    expect entries == List.filled_by(50, i => "{51 - i} ann wide null: a moved")
    eve = sign_up("eve")
    expect eve.get("{path}/history").status() == 404
    for (client, revision, status) in [
      (ann, 0, 410),
      (ann, 1, 410),
      (ann, 52, 409),
      (vic, 51, 403),
      (eve, 51, 404),
    ] {
      expect undo(client, path, revision).status() == status
    }

    expect undo(ann, path, 2).int_at("revision") == 52 and undo(ann, path, 2).status() == 410

    expect ann.delete(path).status() == 204
    expect ann.get("{path}/history").status() == 404
  })
}

test "an edit is undone, and so is that undo" {
  with_server(() => {
    Team { ann, bob, path, .. } = create_team()
    first = ann.get(path)
    second = send(bob, path, 1, "{move_action("d", 0, 0)},{move_action("z", 0, 0)}")
    expect undo(ann, path, 2).json_at("layouts") == first.json_at("layouts")
    expect history_of(ann, path) == [
      "3 ann wide 2: d moved",
      "2 bob wide null: d moved",
      "1 ann wide null: a added, b added, c added, d added",
    ]

    expect undo(ann, path, 3).json_at("layouts") == second.json_at("layouts")
  })
}

test "a removed tile returns after a restart, with its title and what was done to it by hand" {
  with_server(() => {
    Team { ann, path, .. } = create_team()
    _ = send(ann, path, 1, move_action("d", 0, 0), "narrow")
    _ = send(ann, path, 2, remove_action("d"))
    _ = send(ann, path, 3, resize_action("a", 6, 3))
    kill()
    start([])
    undone = undo(ann, path, 3)
    expect corners(undone) == "a:0,0 b:6,0 c:0,3 d:6,2"
      and stack(undone, "narrow") == "d0* a2 b5 c7"
    expect heights(undone) == [3, 2, 2, 2] and undone.text_at("layouts.wide.tiles.3.title") == "D"
    expect history_of(ann, path)[0] == "5 ann wide 3: d added"
  })
}

test "undoing a removal after a restart gives back the order that it released, which then lasts" {
  with_server(() => {
    ann = sign_up("ann")
    path = create_dashboard(ann, tiles("abc", 12))
    _ = send(ann, path, 1, move_action("a", 0, 4), "narrow")
    _ = send(ann, path, 2, remove_action("c"))
    _ = send(ann, path, 3, add_action("e", 12, 1))
    kill()
    start([])
    expect stack(undo(ann, path, 3), "narrow") == "b0 c2 a4* e6"
    expect stack(send(ann, path, 5, resize_action("b", 12, 5)), "narrow") == "b0 c5 a7* e9"
  })
}

test "a tile follows wide again when its move on a narrower screen is undone" {
  with_server(() => {
    Team { ann, path, .. } = create_team()
    _ = send(ann, path, 1, move_action("d", 0, 0), "narrow")
    resized = send(ann, path, 2, resize_action("a", 6, 3))
    undone = undo(ann, path, 2)
    expect undone.json_at("layouts.wide") == resized.json_at("layouts.wide")
    expect stack(undone, "narrow") == "a0 b3 d5 c7"
    expect history_of(ann, path)[0] == "4 ann narrow 2: d moved"
  })
}

test "a tile that's put back goes below a later move" {
  with_server(() => {
    Team { ann, bob, path, .. } = create_team()
    _ = send(ann, path, 1, move_action("a", 6, 4))
    _ = send(bob, path, 2, move_action("d", 0, 0))
    undone = undo(ann, path, 2)
    expect corners(undone) == "a:0,2 b:6,0 c:0,4 d:0,0" and undone.json_at("skipped") == "[]"
  })
}

test "a tile that has changed since is skipped, until that change is undone" {
  with_server(() => {
    Team { ann, bob, path, .. } = create_team()
    first = ann.get(path)
    _ = send(ann, path, 1, "{resize_action("a", 6, 3)},{resize_action("b", 6, 3)}")
    _ = send(bob, path, 2, resize_action("a", 6, 4))
    partly = undo(ann, path, 2)
    expect heights(partly) == [4, 2, 2, 2] and history_of(ann, path)[0] == "4 ann wide 2: b resized"
    expect partly.json_at("skipped") == `[{"tile":"a","reason":"changed_since"}]`
    expect heights(undo(ann, path, 3)) == [3, 2, 2, 2]

    again = undo(ann, path, 2)
    expect again.json_at("layouts") == first.json_at("layouts")
    expect again.json_at("skipped") == `[{"tile":"b","reason":"changed_since"}]`
  })
}

test "a tile that returns goes below a pin, which can't be undone" {
  with_server(() => {
    Team { ann, bob, path, .. } = create_team()
    _ = send(ann, path, 1, remove_action("a"))
    pinned = ann.put("{path}/pins/c", "")
    undone = undo(bob, path, 2)
    expect corners(undone) == "b:6,0 c:0,0 d:6,2 a:0,2"
    for screen in ["wide", "medium", "narrow"] {
      expect undone.json_at("layouts.{screen}.tiles.1")
        == pinned.json_at("layouts.{screen}.tiles.1")
    }

    expect undo(ann, path, 3).status() == 422 and ann.get(path).int_at("revision") == 4
  })
}

test "a stale edit doesn't push a tile that an undo has put back" {
  with_server(() => {
    Team { ann, bob, path, .. } = create_team()
    _ = send(ann, path, 1, move_action("d", 0, 0))
    _ = undo(ann, path, 2)
    expect corners(send(bob, path, 1, move_action("a", 6, 0))) == "a:6,0 b:6,4 c:0,0 d:6,2"
  })
}

test "when two editors undo one revision at once, the second is told that it's done" {
  with_server(() => {
    Team { ann, bob, path, .. } = create_team()
    first = ann.get(path)
    _ = send(ann, path, 1, remove_action("a"))
    replies = simulate(only: [], () => tasks.map_index(2, i => undo([ann, bob][i], path, 2)))
    expect replies.map(reply => reply.json_at("skipped")).sorted()
      == ["[]", `[{"tile":"a","reason":"id_taken"}]`]
    expect ann.get(path).json_at("layouts") == first.json_at("layouts")
  })
}

fn undo_once(editor: TestClient, path: Str, revision: Int) -> Reply {
  undo(editor.with_header("idempotency-key", "undo-{revision}"), path, revision)
}

test "whatever fails, an acknowledged undo is kept and a retry doesn't repeat it" {
  with_server(() => {
    ann = sign_up("ann")
    path = create_dashboard(ann)
    for i in 0..2 { _ = add_once(ann, path, i) }
    replies = simulate(() => tasks.map_index(2, i => undo_once(ann, path, i + 1)))
    for i, reply in replies {
      if reply.end is :status(200) { expect not ann.get(path).contains("tile-{i}") }
    }

    for i in 0..2 {
      expect undo_once(ann, path, i + 1).json_at("skipped") == "[]"
    }

    expect history_of(ann, path).size == 4 and corners(ann.get(path)) == ""
  })
}

test "a new title is on every screen after a restart, and nothing else has changed" {
  with_server(() => {
    Team { ann, path, .. } = create_team()
    first = ann.get(path)
    _ = send(ann, path, 1, retitle_action("a", "CPU"))
    kill()
    start([])
    expect titles(ann.get(path)) == ["CPU", "B", "C", "D"]
    expect ann.get(path).json_at("layouts") == first.json_at("layouts").replace(`"A"`, `"CPU"`)
    expect history_of(ann, path)[0] == "2 ann wide null: a retitled"
  })
}

test "a retitle on a narrower screen applies to them all, and keeps what was done by hand" {
  with_server(() => {
    Team { ann, path, .. } = create_team()
    _ = send(ann, path, 1, move_action("d", 0, 0), "narrow")
    edited = send(ann, path, 2, "{retitle_action("d", "Disk")},{retitle_action("b", "")}", "narrow")
    expect titles(edited) == ["A", "", "C", "Disk"] and stack(edited, "narrow") == "d0* a2 b4 c6"
  })
}

test "a retitle merges with a move in either order, and the later of two retitles wins" {
  var actions = [move_action("d", 0, 0), retitle_action("d", "Disk")]
  if each(false, true) { actions.reverse() }
  with_server(() => {
    Team { ann, bob, path, .. } = create_team()
    _ = send(ann, path, 1, actions[0])
    merged = send(bob, path, 1, actions[1])
    expect corners(merged) == "a:0,2 b:6,0 c:0,4 d:0,0" and titles(merged)[3] == "Disk"
    later = send(ann, path, 2, retitle_action("d", "IO"))
    expect titles(later)[3] == "IO" and later.json_at("skipped") == "[]"
  })
}

test "of two retitles at once, the one with the later revision wins" {
  with_server(() => {
    Team { ann, bob, path, .. } = create_team()
    replies = simulate(only: [], () => tasks.map_index(2, i => {
      send(
        [ann, bob][i],
        path,
        1,
        ["a", ["b", "c"][i]].map(id => retitle_action(id, "{i}")).join(","),
      )
    }))

    last = replies.find_where(reply => reply.int_at("revision") == 3) else panic("one was lost")
    expect titles(ann.get(path)) == ["{last}", "0", "1", "D"]
  })
}

test "a retitle of a pinned or missing tile is skipped" {
  with_server(() => {
    Team { ann, bob, path, .. } = create_team()
    _ = send(ann, path, 1, remove_action("c"))
    _ = ann.put("{path}/pins/a", "")
    edited = send(bob, path, 1, ["a", "b", "c"].map(id => retitle_action(id, "X")).join(","))
    expect edited.json_at("skipped")
      == `[{"tile":"a","reason":"pinned"},{"tile":"c","reason":"missing"}]`
    expect titles(edited) == ["A", "X", "D"]
    expect history_of(ann, path)[0] == "4 bob wide null: b retitled"
  })
}

test "a retitle needs an editor, and a title of at most 200 characters" {
  with_server(() => {
    Team { ann, vic, path, .. } = create_team()
    expect send(ann, path, 1, `{"type":"retitle","id":"a"}`).status() == 400
    expect send(ann, path, 1, retitle_action("a", "x".repeat(201))).status() == 400
    expect send(vic, path, 1, retitle_action("a", "CPU")).status() == 403
    expect ann.get(path).int_at("revision") == 1
    expect titles(send(ann, path, 1, retitle_action("a", "é".repeat(200))))[0] == "é".repeat(200)
  })
}

test "a stale layout changes only the titles that its editor changed" {
  with_server(() => {
    Team { ann, bob, path, .. } = create_team()
    before = ann.get(path).json_at("layouts.wide.tiles")
    _ = send(bob, path, 1, retitle_action("b", "Errors"))
    after = before.replace(`"A"`, `"CPU"`).replace(`"title":"C",`, "")
    expect after.count("title") == 3
    expect titles(send_layout(ann, path, 1, before, after)) == ["CPU", "Errors", "C", "D"]
    expect history_of(ann, path)[0] == "3 ann wide null: a retitled"
  })
}

test "a layout's tile that was both retitled and moved is skipped once" {
  with_server(() => {
    Team { ann, bob, path, .. } = create_team()
    before = ann.get(path).json_at("layouts.wide.tiles")
    _ = send(bob, path, 1, remove_action("a"))
    after = before.replace(`"A","x":0`, `"X","x":6`).replace(`"B","x":6`, `"Y","x":0`)
    merged = send_layout(ann, path, 1, before, after)
    expect merged.json_at("skipped") == `[{"tile":"a","reason":"missing"}]`
    expect history_of(ann, path)[0] == "3 ann wide null: b moved, b retitled"
  })
}

test "a stale layout that widens a tile at the right edge keeps a move that its editor hadn't seen" {
  (unseen, expected) = each(
    (move_action("c", 6, 0), "a:0,0 b:4,2 c:6,0"),
    (move_action("b", 0, 4), "a:0,0 b:0,4 c:0,2"),
  )
  with_server(() => {
    ann = sign_up("ann")
    path = create_dashboard(ann, tiles("abc"))
    before = ann.get(path).json_at("layouts.wide.tiles")
    _ = send(ann, path, 1, unseen)
    after = layout([("a", 0, 2), ("b", 4, 0), ("c", 0, 4)])
      .replace(`"x":4,"y":0,"w":6`, `"x":4,"y":0,"w":8`)
    merged = send_layout(ann, path, 1, before, after)
    expect corners(merged) == expected and merged.int_at("layouts.wide.tiles.1.w") == 8
    expect history_of(ann, path)[0] == "3 ann wide null: b resized"
    expect merged.json_at("skipped") == "[]"
  })
}

test "a layout's new tile that's refused is skipped once" {
  (others, reason) =
    each((List.filled(1, Text("z")), "id_taken"), (List.filled_by(199, i => "t{i}"), "full"))
  with_server(() => {
    ann = sign_up("ann")
    path = create_dashboard(ann, tiles("a"))
    _ = send(ann, path, 1, others.map(id => add_action(id)).join(","))
    merged = send_layout(ann, path, 1, layout([("a", 0, 0)]), layout([("a", 0, 0), ("z", 6, 0)]))
    expect merged.json_at("skipped")
      == "[{json.object().put("tile", "z").put("reason", reason).finish()}]"
  })
}

test "a layout's `pinned` may be null, but not its `title`" {
  with_server(() => {
    Team { ann, path, .. } = create_team()
    before = ann.get(path).json_at("layouts.wide.tiles")
    expect send_layout(ann, path, 1, before, before.replace(`"A"`, "null")).status() == 400
    after = before.replace(`"pinned":false`, `"pinned":null`)
    expect after != before and send_layout(ann, path, 1, before, after).status() == 200
  })
}

test "a retitle is undone after its tile has moved, and so is that undo" {
  with_server(() => {
    Team { ann, bob, path, .. } = create_team()
    _ = send(ann, path, 1, retitle_action("d", "Disk"))
    third = send(bob, path, 2, move_action("d", 0, 0)).json_at("layouts")
    undone = undo(ann, path, 2)
    expect titles(undone)[3] == "D" and undone.json_at("layouts") == third.replace("Disk", "D")
    expect undone.json_at("skipped") == "[]"
    expect history_of(ann, path)[0] == "4 ann wide 2: d retitled"
    redone = undo(ann, path, 4)
    expect titles(redone)[3] == "Disk" and redone.json_at("layouts") == third
  })
}

// A customer is one dashboard's team. The access test and the search of requests find each route
// by themselves.
fn set_up_customer(name: Str) -> Customer {
  owner = sign_up(name)
  path = create_dashboard(owner, name: "{name}'s dashboard")
  actions = [
    add_action("a", 6, 1, at: (0, 0), title: name),
    add_action("b"),
    move_action("b", 0, 0),
    resize_action("a", 2, 2),
    retitle_action("b", name),
    reset_action("a"),
    remove_action("b"),
  ]

  expect send(owner, path, 0, actions.join(","), "narrow").status() == 200
  for screen in ["wide", "medium", "narrow"] {
    shown = layout([("a", 0, 0), ("b", 1, 0)], 1, 1)
    expect send_layout(owner, path, 1, shown, shown, screen).status() == 200
  }

  expect undo(owner, path, 4).status() == 200
  expect owner.put("{path}/pins/a", "").status() == 200
  editor = invite(owner, path, "{name}-editor", "editor")
  viewer = invite(owner, path, "{name}-viewer", "viewer")
  spare = sign_up("{name}-spare")
  spare_id = set_role(owner, path, "{name}-spare", "owner").text_at("id")
  Customer {
    people: [owner, editor, viewer],
    refused: [
      (viewer, "POST /dashboards/:id/edits"),
      (viewer, "POST /dashboards/:id/layouts"),
      (viewer, "POST /dashboards/:id/undo"),
      (editor, "PUT DELETE /dashboards/:id/pins/:tile"),
    ],
    leavers: [(spare, owner.new_request("DELETE", "{path}/members/{spare_id}", ""))],
  }
}

// This notes that no edit worked with `x`, `y` or one of the actions. It tries each optional input
// alone, whatever the set-up sends, and the API refuses an `x` without a `y`, and a reset on wide.
// The next test covers those.
test "each route keeps teams apart" {
  set_time_limit(5m)

  // An owner may add any user by name, even one who is also in another team.
  access_test.run(with_server, set_up_customer, [
    :shared_input("POST /dashboards/:id/members", "name"),
  ])
}

test "every kind of action works for an editor, and for nobody with less right" {
  with_server(() => {
    ann = sign_up("ann")
    path = create_dashboard(ann, tiles("abc"))
    (bo, eve) = (invite(ann, path, "bo", "editor"), sign_up("eve"))
    other_path = create_dashboard(eve, tiles("abc"))  // She owns tiles with the same ids.
    others = eve.get(other_path).body
    leaver = invite(ann, path, "di", "owner")
    seat = set_role(ann, path, "di", "owner").text_at("id")
    expect ann.delete("{path}/members/{seat}").status() == 204
    refusals = [
      (invite(ann, path, "cy", "viewer"), 403),
      (eve, 404),
      (leaver, 404),
      (anonymous(), 401),
    ]

    for action in [
      add_action("d"),
      add_action("e", 2, 1, at: (0, 0)),
      move_action("c", 0, 0),
      resize_action("a", 1, 1),
      retitle_action("a", "CPU"),
      reset_action("c"),
      remove_action("b"),
    ] {
      shown = ann.get(path)
      for (client, status) in refusals {
        refused = send(client, path, shown.int_at("revision"), action, "narrow")
        expect refused.status() == status and not refused.contains("layouts")
      }

      expect ann.get(path).body == shown.body
      edited = send(bo, path, shown.int_at("revision"), action, "narrow")
      expect edited.json_at("skipped") == "[]"
        and edited.json_at("layouts") != shown.json_at("layouts")
    }

    expect eve.get(other_path).body == others
  })
}

test "a removed member can't see the dashboard by repeating an edit" {
  with_server(() => {
    ann = sign_up("ann")
    path = create_dashboard(ann)
    bo = invite(ann, path, "bo", "editor")
    expect add_once(bo, path, 0).contains("layouts") and add_once(bo, path, 0).contains("layouts")
    seat = set_role(ann, path, "bo", "editor").text_at("id")
    expect ann.delete("{path}/members/{seat}").status() == 204
    repeated = add_once(bo, path, 0)
    expect repeated.status() == 409 and not repeated.contains("layouts")
  })
}

test "an outsider can't tell that a dashboard exists" {
  two_worlds.run(with_server, worlds => {
    (ann, eve) = (sign_up("ann"), sign_up("eve"))
    expect send_layout(eve, create_dashboard(eve), 0, "[]", layout([("a", 0, 0)])).status() == 200
    shown = worlds.secretly(
      owner: ann,
      outsiders: [eve, anonymous()],
      () => ann.get(create_dashboard(ann, tiles("abc"))),
    )

    path = "/dashboards/{shown.text_at("id")}"
    expect send_layout(eve, path, 0, "[]", layout([("a", 0, 0)])).status() == 404
    worlds.also_get(["/dashboards?limit=1"])
  })
}

test "someone who has left can't tell what's done to the dashboard afterward" {
  set_time_limit(120s)
  two_worlds.run(with_server, worlds => {
    ann = sign_up("ann")
    path = create_dashboard(ann, tiles("abc"))
    (bo, _) = (invite(ann, path, "bo", "owner"), sign_up("cy"))
    seat = set_role(ann, path, "bo", "owner").text_at("id")
    expect bo.delete("{path}/members/{seat}").status() == 204
    _ = worlds.secretly(owner: ann, outsiders: [bo, anonymous()], () => {
      expect send(ann, path, 1, add_action("secret")).status() == 200
      expect set_role(ann, path, "cy", "viewer").status() == 200
      ann.put("{path}/pins/secret", "")
    })

    // Only in one world is there such a revision, or such a tile.
    expect send(bo, path, 3, move_action("secret", 0, 0)).status() == 404
    expect send_layout(bo, path, 3, layout([("secret", 0, 0)]), "[]").status() == 404
    expect send_layout(bo, create_dashboard(bo), 0, "[]", "[]").status() == 200
    expect bo.delete("{path}/pins/secret").status() == 404
    expect undo(bo, path, 2).status() == 404
  })
}

test "no sequence of requests breaks a rule" (seed: request_search.Seed) {
  request_search.run(with_server, seed, set_up_customer)
}
