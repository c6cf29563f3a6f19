// Scenes about the history, and about undoing a revision.
import tasks
import server/scenarios { Reply, TestClient, kill, start }
import ../main { with_server }
import ./client {
  Team, add_action, add_once, corners, create_dashboard, create_team, heights, history_of, layout,
  move_action, remove_action, resize_action, retitle_action, send, send_layout, sign_up, stack,
  tiles, titles, undo,
}

with scenarios

fn undo_once(editor: TestClient, path: Str, revision: Int) -> Reply {
  undo(editor.with_header("idempotency-key", "undo-{revision}"), path, revision)
}

test "the history says who changed what and when, and outlasts a restart" {
  with_server(() => {
    Team { ann, bob, vic, path } = create_team()
    expect ann.get("{create_dashboard(ann)}/history").json_at("history") == "[]"
    scenarios.wait(1h)
    sent_at = Clock.now().seconds()
    _ = send(bob, path, 1, "{move_action("d", 0, 0)},{move_action("z", 0, 0)}", "narrow")
    expect sent_at <= vic.get("{path}/history").int_at("history.0.at") <= Clock.now().seconds()

    for _ in 0..2 { _ = ann.put("{path}/pins/a", "") }
    _ = send(bob, path, 3, remove_action("a"))
    before = ann.delete("{path}/pins/a").json_at("layouts.wide.tiles")
    _ = send_layout(bob, path, 5, before, layout([
      ("c", 0, 0),
      ("a", 0, 2),
      ("e", 6, 0),
      ("d", 6, 2),
    ]))
    kill()
    start([])
    expect history_of(vic, path) == [
      "6 bob wide null: b removed, c moved, e added",
      "5 ann null null: a unpinned",
      "4 bob wide null: ",
      "3 ann null null: a pinned",
      "2 bob narrow null: d moved",
      "1 ann wide null: a added, b added, c added, d added",
    ]
  })
}

test "the history has the latest 50 revisions, for members to read and editors to undo" {
  with_server(() => {
    Team { ann, vic, path, .. } = create_team()
    for base in 1..51 { _ = send(ann, path, base, move_action("a", base % 7, 0)) }
    entries = history_of(vic, path)
    expect entries == List.filled_by(50, i => "{51 - i} ann wide null: a moved")
    eve = sign_up("eve")
    expect eve.get("{path}/history").status() == 404
    for (client, revision, status) in [
      (ann, 0, 410),
      (ann, 1, 410),
      (ann, 52, 409),
      (vic, 51, 403),
      (eve, 51, 404),
    ] {
      expect undo(client, path, revision).status() == status
    }

    expect undo(ann, path, 2).int_at("revision") == 52 and undo(ann, path, 2).status() == 410

    expect ann.delete(path).status() == 204
    expect ann.get("{path}/history").status() == 404
  })
}

test "an edit is undone, and so is that undo" {
  with_server(() => {
    Team { ann, bob, path, .. } = create_team()
    first = ann.get(path)
    second = send(bob, path, 1, "{move_action("d", 0, 0)},{move_action("z", 0, 0)}")
    expect undo(ann, path, 2).json_at("layouts") == first.json_at("layouts")
    expect history_of(ann, path) == [
      "3 ann wide 2: d moved",
      "2 bob wide null: d moved",
      "1 ann wide null: a added, b added, c added, d added",
    ]

    expect undo(ann, path, 3).json_at("layouts") == second.json_at("layouts")
  })
}

test "a retitle is undone after its tile has moved, and so is that undo" {
  with_server(() => {
    Team { ann, bob, path, .. } = create_team()
    _ = send(ann, path, 1, retitle_action("d", "Disk"))
    third = send(bob, path, 2, move_action("d", 0, 0)).json_at("layouts")
    undone = undo(ann, path, 2)
    expect titles(undone)[3] == "D" and undone.json_at("layouts") == third.replace("Disk", "D")
    expect undone.json_at("skipped") == "[]"
    expect history_of(ann, path)[0] == "4 ann wide 2: d retitled"
    redone = undo(ann, path, 4)
    expect titles(redone)[3] == "Disk" and redone.json_at("layouts") == third
  })
}

test "a tile that has changed since is skipped, until that change is undone" {
  with_server(() => {
    Team { ann, bob, path, .. } = create_team()
    first = ann.get(path)
    _ = send(ann, path, 1, "{resize_action("a", 6, 3)},{resize_action("b", 6, 3)}")
    _ = send(bob, path, 2, resize_action("a", 6, 4))
    partly = undo(ann, path, 2)
    expect heights(partly) == [4, 2, 2, 2] and history_of(ann, path)[0] == "4 ann wide 2: b resized"
    expect partly.json_at("skipped") == `[{"tile":"a","reason":"changed_since"}]`
    expect heights(undo(ann, path, 3)) == [3, 2, 2, 2]

    again = undo(ann, path, 2)
    expect again.json_at("layouts") == first.json_at("layouts")
    expect again.json_at("skipped") == `[{"tile":"b","reason":"changed_since"}]`
  })
}

test "a tile that's put back goes below a later move" {
  with_server(() => {
    Team { ann, bob, path, .. } = create_team()
    _ = send(ann, path, 1, move_action("a", 6, 4))
    _ = send(bob, path, 2, move_action("d", 0, 0))
    undone = undo(ann, path, 2)
    expect corners(undone) == "a:0,2 b:6,0 c:0,4 d:0,0" and undone.json_at("skipped") == "[]"
  })
}

test "a tile that returns goes below a pin, which can't be undone" {
  with_server(() => {
    Team { ann, bob, path, .. } = create_team()
    _ = send(ann, path, 1, remove_action("a"))
    pinned = ann.put("{path}/pins/c", "")
    undone = undo(bob, path, 2)
    expect corners(undone) == "b:6,0 c:0,0 d:6,2 a:0,2"
    for screen in ["wide", "medium", "narrow"] {
      expect undone.json_at("layouts.{screen}.tiles.1")
        == pinned.json_at("layouts.{screen}.tiles.1")
    }

    expect undo(ann, path, 3).status() == 422 and ann.get(path).int_at("revision") == 4
  })
}

test "a removed tile returns after a restart, with its title and what was done to it by hand" {
  with_server(() => {
    Team { ann, path, .. } = create_team()
    _ = send(ann, path, 1, move_action("d", 0, 0), "narrow")
    _ = send(ann, path, 2, remove_action("d"))
    _ = send(ann, path, 3, resize_action("a", 6, 3))
    kill()
    start([])
    undone = undo(ann, path, 3)
    expect corners(undone) == "a:0,0 b:6,0 c:0,3 d:6,2"
      and stack(undone, "narrow") == "d0* a2 b5 c7"
    expect heights(undone) == [3, 2, 2, 2] and undone.text_at("layouts.wide.tiles.3.title") == "D"
    expect history_of(ann, path)[0] == "5 ann wide 3: d added"
  })
}

test "undoing a removal after a restart gives back the order that it released, which then lasts" {
  with_server(() => {
    ann = sign_up("ann")
    path = create_dashboard(ann, tiles("abc", 12))
    _ = send(ann, path, 1, move_action("a", 0, 4), "narrow")
    _ = send(ann, path, 2, remove_action("c"))
    _ = send(ann, path, 3, add_action("e", 12, 1))
    kill()
    start([])
    expect stack(undo(ann, path, 3), "narrow") == "b0 c2 a4* e6"
    expect stack(send(ann, path, 5, resize_action("b", 12, 5)), "narrow") == "b0 c5 a7* e9"
  })
}

test "a tile follows wide again when its move on a narrower screen is undone" {
  with_server(() => {
    Team { ann, path, .. } = create_team()
    _ = send(ann, path, 1, move_action("d", 0, 0), "narrow")
    resized = send(ann, path, 2, resize_action("a", 6, 3))
    undone = undo(ann, path, 2)
    expect undone.json_at("layouts.wide") == resized.json_at("layouts.wide")
    expect stack(undone, "narrow") == "a0 b3 d5 c7"
    expect history_of(ann, path)[0] == "4 ann narrow 2: d moved"
  })
}

test "a stale edit doesn't push a tile that an undo has put back" {
  with_server(() => {
    Team { ann, bob, path, .. } = create_team()
    _ = send(ann, path, 1, move_action("d", 0, 0))
    _ = undo(ann, path, 2)
    expect corners(send(bob, path, 1, move_action("a", 6, 0))) == "a:6,0 b:6,4 c:0,0 d:6,2"
  })
}

test "when two editors undo one revision at once, the second is told that it's done" {
  with_server(() => {
    Team { ann, bob, path, .. } = create_team()
    first = ann.get(path)
    _ = send(ann, path, 1, remove_action("a"))
    replies = simulate(only: [], () => tasks.map_index(2, i => undo([ann, bob][i], path, 2)))
    expect replies.map(reply => reply.json_at("skipped")).sorted()
      == ["[]", `[{"tile":"a","reason":"id_taken"}]`]
    expect ann.get(path).json_at("layouts") == first.json_at("layouts")
  })
}

test "whatever fails, an acknowledged undo is kept and a retry doesn't repeat it" {
  with_server(() => {
    ann = sign_up("ann")
    path = create_dashboard(ann)
    for i in 0..2 { _ = add_once(ann, path, i) }
    replies = simulate(() => tasks.map_index(2, i => undo_once(ann, path, i + 1)))
    for i, reply in replies {
      if reply.end is :status(200) { expect not ann.get(path).contains("tile-{i}") }
    }

    for i in 0..2 {
      expect undo_once(ann, path, i + 1).json_at("skipped") == "[]"
    }

    expect history_of(ann, path).size == 4 and corners(ann.get(path)) == ""
  })
}
