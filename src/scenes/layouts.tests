// Scenes about edits that are sent as whole layouts.
import json
import random
import tasks
import server/scenarios { Reply }
import ../main { with_server }
import ./client {
  Team, add_action, corners, create_dashboard, create_team, history_of, layout, move_action,
  remove_action, send, send_layout, sign_up, stack, tiles,
}

with scenarios

// Writes a reply's wide layout with only the fields that are required.
fn bare_layout(reply: Reply) -> Text {
  layout(List.filled_by(3, i => {
    tile = "layouts.wide.tiles.{i}"
    (["a", "b", "c"][i], reply.int_at("{tile}.x"), reply.int_at("{tile}.y"))
  }))
}

test "a fresh layout is saved as it was sent, with or without its optional fields" {
  (pinned, is_bare) = (each("a", "b", "c"), each(false, true))
  with_server(() => {
    ann = sign_up("ann")

    // The twin stands in for the editor's own grid.
    (path, twin) = (create_dashboard(ann, tiles("abc")), create_dashboard(ann, tiles("abc")))
    for either in [path, twin] { expect ann.put("{either}/pins/{pinned}", "").status() == 200 }

    var rng = random.new(1)
    for base in 2..42 {
      drag = move_action(["a", "b", "c"][rng.below(3)], 3 * rng.below(3), rng.below(10))
      (was, edited) = (ann.get(path), send(ann, twin, base, drag))
      sent = [was, edited].map(reply => {
        if is_bare { bare_layout(reply) } else { reply.json_at("layouts.wide.tiles") }
      })

      merged = send_layout(ann, path, base, sent[0], sent[1])
      expect corners(merged) == corners(edited) and merged.json_at("skipped") == "[]"
    }
  })
}

test "a tile that's dropped under a pinned one lands there, though the layout leaves `pinned` out" {
  with_server(() => {
    ann = sign_up("ann")
    path = create_dashboard(ann, tiles("abc"))
    expect ann.put("{path}/pins/c", "").status() == 200
    before = layout([("a", 0, 0), ("b", 6, 0), ("c", 0, 2)])
    merged = send_layout(ann, path, 2, before, layout([("a", 0, 4), ("b", 6, 0), ("c", 0, 2)]))
    expect corners(merged) == "a:0,4 b:6,0 c:0,2" and merged.json_at("skipped") == "[]"
  })
}

test "a stale layout brings its own move, and not the displacement that it shows" {
  with_server(() => {
    ann = sign_up("ann")
    path = create_dashboard(ann, tiles("abc"))
    before = ann.get(path).json_at("layouts.wide.tiles")
    expect send(ann, path, 1, "{move_action("c", 6, 0)},{add_action("d")}").status() == 200

    merged = send_layout(ann, path, 1, before, layout([("b", 0, 0), ("a", 0, 2), ("c", 0, 4)]))
    expect corners(merged) == "a:0,2 b:0,0 c:6,0 d:0,4" and merged.int_at("skipped.size") == 0

    merged_again = send_layout(ann, path, 1, before, layout([
      ("c", 0, 0),
      ("a", 0, 2),
      ("e", 6, 2),
      ("b", 6, 0),
    ]))
    expect merged_again.json_at("skipped") == `[{"tile":"c","reason":"moved_by_other"}]`
    expect corners(merged_again) == "a:0,2 b:0,0 c:6,0 d:0,4 e:6,2"
  })
}

test "a drag down a narrow stack is saved as sent, and the guess marks the tile that went up" {
  with_server(() => {
    Team { ann, path, .. } = create_team()
    first = ann.get(path)
    after = layout([("a", 0, 0), ("c", 0, 2), ("b", 0, 4), ("d", 0, 6)], w: 2)
    merged = send_layout(ann, path, 1, first.json_at("layouts.narrow.tiles"), after, "narrow")
    expect stack(merged, "narrow") == "a0 c2* b4 d6"
    expect merged.json_at("layouts.wide") == first.json_at("layouts.wide")
    expect history_of(ann, path)[0] == "2 ann narrow null: c moved"
  })
}

test "a stale layout that widens a tile at the right edge keeps a move that its editor hadn't seen" {
  (unseen, expected) = each(
    (move_action("c", 6, 0), "a:0,0 b:4,2 c:6,0"),
    (move_action("b", 0, 4), "a:0,0 b:0,4 c:0,2"),
  )
  with_server(() => {
    ann = sign_up("ann")
    path = create_dashboard(ann, tiles("abc"))
    before = ann.get(path).json_at("layouts.wide.tiles")
    _ = send(ann, path, 1, unseen)
    after = layout([("a", 0, 2), ("b", 4, 0), ("c", 0, 4)])
      .replace(`"x":4,"y":0,"w":6`, `"x":4,"y":0,"w":8`)
    merged = send_layout(ann, path, 1, before, after)
    expect corners(merged) == expected and merged.int_at("layouts.wide.tiles.1.w") == 8
    expect history_of(ann, path)[0] == "3 ann wide null: b resized"
    expect merged.json_at("skipped") == "[]"
  })
}

test "a layout's tile that was both retitled and moved is skipped once" {
  with_server(() => {
    Team { ann, bob, path, .. } = create_team()
    before = ann.get(path).json_at("layouts.wide.tiles")
    _ = send(bob, path, 1, remove_action("a"))
    after = before.replace(`"A","x":0`, `"X","x":6`).replace(`"B","x":6`, `"Y","x":0`)
    merged = send_layout(ann, path, 1, before, after)
    expect merged.json_at("skipped") == `[{"tile":"a","reason":"missing"}]`
    expect history_of(ann, path)[0] == "3 ann wide null: b moved, b retitled"
  })
}

test "a layout's new tile that's refused is skipped once" {
  (others, reason) =
    each((List.filled(1, Text("z")), "id_taken"), (List.filled_by(199, i => "t{i}"), "full"))
  with_server(() => {
    ann = sign_up("ann")
    path = create_dashboard(ann, tiles("a"))
    _ = send(ann, path, 1, others.map(id => add_action(id)).join(","))
    merged = send_layout(ann, path, 1, layout([("a", 0, 0)]), layout([("a", 0, 0), ("z", 6, 0)]))
    expect merged.json_at("skipped")
      == "[{json.object().put("tile", "z").put("reason", reason).finish()}]"
  })
}

// README.md gives this as a limit.
test "a tile that `before` leaves out is reported as taken, and still moved" {
  with_server(() => {
    ann = sign_up("ann")
    path = create_dashboard(ann, tiles("ab"))
    merged = send_layout(ann, path, 1, layout([("a", 0, 0)]), layout([("a", 0, 0), ("b", 0, 2)]))
    expect merged.json_at("skipped") == `[{"tile":"b","reason":"id_taken"}]`
    expect corners(merged) == "a:0,0 b:0,2"
  })
}

test "a layout that no grid could show is refused" {
  with_server(() => {
    ann = sign_up("ann")
    path = create_dashboard(ann)
    for (bad, code) in [
      (layout([("a", 7, 0)]), "outside_grid"),
      (layout([("a", 0, 0), ("a", 6, 0)]), "duplicate_tile"),
      (layout([("a", 0, 0), ("b", 5, 1)]), "overlap"),
    ] {
      expect send_layout(ann, path, 0, "[]", bad).text_at("error") == code
      expect send_layout(ann, path, 0, bad, "[]").text_at("error") == code
    }
  })
}

test "a layout's `pinned` may be null, but not its `title`" {
  with_server(() => {
    Team { ann, path, .. } = create_team()
    before = ann.get(path).json_at("layouts.wide.tiles")
    expect send_layout(ann, path, 1, before, before.replace(`"A"`, "null")).status() == 400
    after = before.replace(`"pinned":false`, `"pinned":null`)
    expect after != before and send_layout(ann, path, 1, before, after).status() == 200
  })
}

test "whatever fails, an acknowledged layout, pin and narrow move are all kept" {
  with_server(() => {
    ann = sign_up("ann")
    path = create_dashboard(ann, tiles("abc"))
    before = ann.get(path).json_at("layouts.wide.tiles")
    replies = simulate(() => tasks.map_index(3, i => match i {
      0 => send_layout(ann, path, 1, before, layout([("a", 0, 0), ("b", 6, 0), ("c", 6, 2)]))
      1 => ann.put("{path}/pins/a", "")
      else => send(ann, path, 1, move_action("b", 0, 4), "narrow")
    }))

    // A request with no reply may have been saved too, but each that was is one revision.
    saved = ann.get(path)
    is_saved = [
      saved.int_at("layouts.wide.tiles.2.x") == 6,
      saved.json_at("layouts.wide.tiles.0.pinned") == "true",
      saved.json_at("layouts.narrow.tiles.1.manual") == "true",
    ]

    expect saved.int_at("revision") == 1 + is_saved.count(is_there => is_there)
    expect history_of(ann, path).size == saved.int_at("revision")
    for i, reply in replies {
      if reply.end is :status(200) { expect is_saved[i] }
    }
  })
}
