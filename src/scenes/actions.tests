// Scenes about edits that are sent as actions, and about pins.
import tasks
import server/scenarios { kill, start }
import ../main { with_server }
import ./client {
  Team, add_action, add_once, corners, create_dashboard, create_team, history_of, invite,
  move_action, remove_action, resize_action, send, sign_up, stack, tiles,
}

with scenarios

test "tiles are added, moved, resized and removed, and outlast a crash" {
  with_server(() => {
    ann = sign_up("ann")
    path = create_dashboard(ann, tiles("abc"))
    edited = send(
      ann,
      path,
      1,
      [
        add_action("d", 3, 1, at: (0, 0), title: "Errors"),
        remove_action("b"),
        move_action("c", 6, 9),
        resize_action("d", 12, 3),
        move_action("b", 0, 0),
      ].join(","),
    )

    expect corners(edited) == "a:0,3 c:6,3 d:0,0"
    expect edited.json_at("skipped") == `[{"tile":"b","reason":"missing"}]`

    kill()
    start([])
    shown = ann.get(path)
    expect shown.json_at("layouts") == edited.json_at("layouts") and shown.int_at("revision") == 2
    expect shown.text_at("layouts.narrow.tiles.2.title") == "Errors"
  })
}

test "a tile that's added at a position on narrow goes at the bottom of the other screens" {
  with_server(() => {
    Team { ann, path, .. } = create_team()
    edited = send(ann, path, 1, add_action("e", 2, 1, at: (0, 0)), "narrow")
    expect stack(edited, "narrow") == "e0* a1 b3 c5 d7"
    expect corners(edited) == "a:0,0 b:6,0 c:0,2 d:6,2 e:0,4"
    expect stack(edited, "medium") == "a0 b2 c4 d6 e8"
    for screen in ["wide", "medium"] {
      expect ["w", "h"].map(side => edited.int_at("layouts.{screen}.tiles.4.{side}")) == [2, 1]
    }

    expect history_of(ann, path)[0] == "2 ann narrow null: e added"
  })
}

test "an edit that moves a tile on narrow doesn't wrap that screen, even if it removes the tile" {
  with_server(() => {
    Team { ann, path, .. } = create_team()
    edited = send(ann, path, 1, "{move_action("a", 0, 7)},{remove_action("a")}", "narrow")
    expect corners(edited) == "b:6,0 c:0,0 d:6,2" and stack(edited, "narrow") == "b0 c2 d4"
  })
}

test "a bad edit is refused whole" {
  with_server(() => {
    ann = sign_up("ann")
    path = create_dashboard(ann, tiles("abc"))
    good = move_action("c", 0, 0)
    for (bad, status) in [
      (move_action("a", 2, 0), 422),
      (resize_action("a", 3, 1), 422),
      (move_action("a", 0, -1), 400),
      (resize_action("a", 1, 0), 400),
      (`{"type":"add","id":"d","w":1,"h":1,"x":0}`, 400),
      (add_action("not an id"), 400),
    ] {
      expect send(ann, path, 1, "{good},{bad}", "narrow").status() == status
    }

    expect send(ann, path, 2, good).text_at("error") == "unknown_base"
    expect send(invite(ann, path, "cy", "viewer"), path, 1, good).status() == 403
    expect ann.get(path).int_at("revision") == 1
  })
}

test "an edit that's past a limit is refused, and a move to the last row isn't" {
  with_server(() => {
    Team { ann, path, .. } = create_team()
    for bad in [
      "",
      List.filled(201, move_action("a", 0, 0)).join(","),
      move_action("a", 0, 1_000_000_001),
      resize_action("a", 6, 101),
      add_action("x".repeat(65)),
    ] {
      expect send(ann, path, 1, bad).status() == 400 and ann.get(path).int_at("revision") == 1
    }

    moved = send(ann, path, 1, move_action("a", 0, 1_000_000_000))
    expect corners(moved) == "a:0,2 b:6,0 c:0,0 d:6,2"
  })
}

test "two editors at once both get their move, though each pushes the other's tile" {
  with_server(() => {
    ann = sign_up("ann")
    path = create_dashboard(ann, tiles("abc"))
    moves = [
      (ann, move_action("a", 6, 0)),
      (invite(ann, path, "bo", "editor"), move_action("b", 0, 0)),
    ]
    replies =
      simulate(only: [], () => tasks.map_index(2, i => send(moves[i].0, path, 1, moves[i].1)))
    expect replies.map(reply => reply.int_at("revision")).sorted() == [2, 3]
    expect corners(ann.get(path)) == "a:6,0 b:0,0 c:0,2"
  })
}

test "whatever fails, an acknowledged edit is kept and a retry doesn't replay it" {
  with_server(() => {
    ann = sign_up("ann")
    path = create_dashboard(ann)
    replies = simulate(() => tasks.map_index(3, i => add_once(ann, path, i)))
    saved = ann.get(path)
    for i, reply in replies {
      if reply.end is :status(200) { expect saved.contains("tile-{i}") }
    }

    retries = tasks.map_index(3, i => add_once(ann, path, i))
    expect retries.all(reply => reply.int_at("skipped.size") == 0)
    expect ann.get(path).int_at("revision") == 3
  })
}

test "an owner pins a tile, and it stays until an owner unpins it" {
  with_server(() => {
    ann = sign_up("ann")
    path = create_dashboard(ann, tiles("abc"))
    bo = invite(ann, path, "bo", "editor")
    expect bo.put("{path}/pins/c", "").status() == 403
    expect ann.put("{path}/pins/nothing", "").status() == 404
    for _ in 0..2 {
      pinned = ann.put("{path}/pins/c", "")
      expect pinned.int_at("revision") == 2
        and pinned.json_at("layouts.narrow.tiles.2.pinned") == "true"
    }

    edited = send(bo, path, 1, "{move_action("c", 6, 0)},{move_action("a", 6, 0)}")
    expect corners(edited) == "a:6,0 b:6,2 c:0,2" and edited.text_at("skipped.0.reason") == "pinned"
    expect bo.delete("{path}/pins/c").status() == 403
    expect corners(ann.delete("{path}/pins/c")) == "a:6,0 b:6,2 c:0,0"
  })
}

test "when a tile is pinned and moved at once, it stays where the pin's reply showed it" {
  with_server(() => {
    ann = sign_up("ann")
    path = create_dashboard(ann, tiles("abc"))
    bo = invite(ann, path, "bo", "editor")
    replies = simulate(only: [], () => tasks.map_index(2, i => {
      if i == 0 { ann.put("{path}/pins/c", "") } else { send(bo, path, 1, move_action("c", 6, 2)) }
    }))

    (pinned, moved) = (replies[0], replies[1])
    expect corners(ann.get(path)) == corners(pinned)
    if pinned.int_at("revision") == 2 {
      expect corners(pinned) == "a:0,0 b:6,0 c:0,2"
        and moved.text_at("skipped.0.reason") == "pinned"
    } else {
      expect corners(pinned) == "a:0,0 b:6,0 c:6,2" and moved.json_at("skipped") == "[]"
    }
  })
}
