// Scenes about changing a tile's title.
import tasks
import server/scenarios { kill, start }
import ../main { with_server }
import ./client {
  Team, corners, create_team, history_of, move_action, remove_action, retitle_action, send,
  send_layout, stack, titles,
}

with scenarios

test "a new title is on every screen after a restart, and nothing else has changed" {
  with_server(() => {
    Team { ann, path, .. } = create_team()
    first = ann.get(path)
    _ = send(ann, path, 1, retitle_action("a", "CPU"))
    kill()
    start([])
    expect titles(ann.get(path)) == ["CPU", "B", "C", "D"]
    expect ann.get(path).json_at("layouts") == first.json_at("layouts").replace(`"A"`, `"CPU"`)
    expect history_of(ann, path)[0] == "2 ann wide null: a retitled"
  })
}

test "a retitle on a narrower screen applies to them all, and keeps what was done by hand" {
  with_server(() => {
    Team { ann, path, .. } = create_team()
    _ = send(ann, path, 1, move_action("d", 0, 0), "narrow")
    edited = send(ann, path, 2, "{retitle_action("d", "Disk")},{retitle_action("b", "")}", "narrow")
    expect titles(edited) == ["A", "", "C", "Disk"] and stack(edited, "narrow") == "d0* a2 b4 c6"
  })
}

test "a retitle merges with a move in either order, and the later of two retitles wins" {
  var actions = [move_action("d", 0, 0), retitle_action("d", "Disk")]
  if each(false, true) { actions.reverse() }
  with_server(() => {
    Team { ann, bob, path, .. } = create_team()
    _ = send(ann, path, 1, actions[0])
    merged = send(bob, path, 1, actions[1])
    expect corners(merged) == "a:0,2 b:6,0 c:0,4 d:0,0" and titles(merged)[3] == "Disk"
    later = send(ann, path, 2, retitle_action("d", "IO"))
    expect titles(later)[3] == "IO" and later.json_at("skipped") == "[]"
  })
}

test "of two retitles at once, the one with the later revision wins" {
  with_server(() => {
    Team { ann, bob, path, .. } = create_team()
    replies = simulate(only: [], () => tasks.map_index(2, i => {
      send(
        [ann, bob][i],
        path,
        1,
        ["a", ["b", "c"][i]].map(id => retitle_action(id, "{i}")).join(","),
      )
    }))

    last = replies.find_where(reply => reply.int_at("revision") == 3) else panic("one was lost")
    expect titles(ann.get(path)) == ["{last}", "0", "1", "D"]
  })
}

test "a retitle of a pinned or missing tile is skipped" {
  with_server(() => {
    Team { ann, bob, path, .. } = create_team()
    _ = send(ann, path, 1, remove_action("c"))
    _ = ann.put("{path}/pins/a", "")
    edited = send(bob, path, 1, ["a", "b", "c"].map(id => retitle_action(id, "X")).join(","))
    expect edited.json_at("skipped")
      == `[{"tile":"a","reason":"pinned"},{"tile":"c","reason":"missing"}]`
    expect titles(edited) == ["A", "X", "D"]
    expect history_of(ann, path)[0] == "4 bob wide null: b retitled"
  })
}

test "a retitle needs an editor, and a title of at most 200 characters" {
  with_server(() => {
    Team { ann, vic, path, .. } = create_team()
    expect send(ann, path, 1, `{"type":"retitle","id":"a"}`).status() == 400
    expect send(ann, path, 1, retitle_action("a", "x".repeat(201))).status() == 400
    expect send(vic, path, 1, retitle_action("a", "CPU")).status() == 403
    expect ann.get(path).int_at("revision") == 1
    expect titles(send(ann, path, 1, retitle_action("a", "é".repeat(200))))[0] == "é".repeat(200)
  })
}

test "a stale layout changes only the titles that its editor changed" {
  with_server(() => {
    Team { ann, bob, path, .. } = create_team()
    before = ann.get(path).json_at("layouts.wide.tiles")
    _ = send(bob, path, 1, retitle_action("b", "Errors"))
    after = before.replace(`"A"`, `"CPU"`).replace(`"title":"C",`, "")
    expect after.count("title") == 3
    expect titles(send_layout(ann, path, 1, before, after)) == ["CPU", "Errors", "C", "D"]
    expect history_of(ann, path)[0] == "3 ann wide null: a retitled"
  })
}
