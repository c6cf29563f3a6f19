// A scene runs the real server on a simulated network, disk and clock. Those here try every route
// as every kind of caller. The rest are in scenes/, by subject.
import server/access_test { Customer }
import server/request_search
import server/scenarios { anonymous }
import server/two_worlds
import ./scenes/client {
  add_action, add_once, create_dashboard, invite, layout, move_action, remove_action, reset_action,
  resize_action, retitle_action, send, send_layout, set_role, sign_up, tiles, undo,
}

with scenarios

pub fn with_server(scene: fn()) { scenarios.run(main, scene) }

// A customer is one dashboard's team. The access test and the search of requests find each route
// by themselves.
fn set_up_customer(name: Str) -> Customer {
  owner = sign_up(name)
  path = create_dashboard(owner, name: "{name}'s dashboard")
  actions = [
    add_action("a", 6, 1, at: (0, 0), title: name),
    add_action("b"),
    move_action("b", 0, 0),
    resize_action("a", 2, 2),
    retitle_action("b", name),
    reset_action("a"),
    remove_action("b"),
  ]

  expect send(owner, path, 0, actions.join(","), "narrow").status() == 200
  for screen in ["wide", "medium", "narrow"] {
    shown = layout([("a", 0, 0), ("b", 1, 0)], 1, 1)
    expect send_layout(owner, path, 1, shown, shown, screen).status() == 200
  }

  expect undo(owner, path, 4).status() == 200
  expect owner.put("{path}/pins/a", "").status() == 200
  editor = invite(owner, path, "{name}-editor", "editor")
  viewer = invite(owner, path, "{name}-viewer", "viewer")
  spare = sign_up("{name}-spare")
  spare_id = set_role(owner, path, "{name}-spare", "owner").text_at("id")
  Customer {
    people: [owner, editor, viewer],
    refused: [
      (viewer, "POST /dashboards/:id/edits"),
      (viewer, "POST /dashboards/:id/layouts"),
      (viewer, "POST /dashboards/:id/undo"),
      (editor, "PUT DELETE /dashboards/:id/pins/:tile"),
    ],
    leavers: [(spare, owner.new_request("DELETE", "{path}/members/{spare_id}", ""))],
  }
}

// This notes that no edit worked with `x`, `y` or one of the actions. It tries each optional input
// alone, whatever the set-up sends, and the API refuses an `x` without a `y`, and a reset on wide.
// The next test covers those.
test "each route keeps teams apart" {
  set_time_limit(5m)

  // An owner may add any user by name, even one who is also in another team.
  access_test.run(with_server, set_up_customer, [
    :shared_input("POST /dashboards/:id/members", "name"),
  ])
}

test "every kind of action works for an editor, and for nobody with less right" {
  with_server(() => {
    ann = sign_up("ann")
    path = create_dashboard(ann, tiles("abc"))
    (bo, eve) = (invite(ann, path, "bo", "editor"), sign_up("eve"))
    other_path = create_dashboard(eve, tiles("abc"))  // She owns tiles with the same ids.
    others = eve.get(other_path).body
    leaver = invite(ann, path, "di", "owner")
    seat = set_role(ann, path, "di", "owner").text_at("id")
    expect ann.delete("{path}/members/{seat}").status() == 204
    refusals = [
      (invite(ann, path, "cy", "viewer"), 403),
      (eve, 404),
      (leaver, 404),
      (anonymous(), 401),
    ]

    for action in [
      add_action("d"),
      add_action("e", 2, 1, at: (0, 0)),
      move_action("c", 0, 0),
      resize_action("a", 1, 1),
      retitle_action("a", "CPU"),
      reset_action("c"),
      remove_action("b"),
    ] {
      shown = ann.get(path)
      for (client, status) in refusals {
        refused = send(client, path, shown.int_at("revision"), action, "narrow")
        expect refused.status() == status and not refused.contains("layouts")
      }

      expect ann.get(path).body == shown.body
      edited = send(bo, path, shown.int_at("revision"), action, "narrow")
      expect edited.json_at("skipped") == "[]"
        and edited.json_at("layouts") != shown.json_at("layouts")
    }

    expect eve.get(other_path).body == others
  })
}

test "a removed member can't see the dashboard by repeating an edit" {
  with_server(() => {
    ann = sign_up("ann")
    path = create_dashboard(ann)
    bo = invite(ann, path, "bo", "editor")
    expect add_once(bo, path, 0).contains("layouts") and add_once(bo, path, 0).contains("layouts")
    seat = set_role(ann, path, "bo", "editor").text_at("id")
    expect ann.delete("{path}/members/{seat}").status() == 204
    repeated = add_once(bo, path, 0)
    expect repeated.status() == 409 and not repeated.contains("layouts")
  })
}

test "an outsider can't tell that a dashboard exists" {
  two_worlds.run(with_server, worlds => {
    (ann, eve) = (sign_up("ann"), sign_up("eve"))
    expect send_layout(eve, create_dashboard(eve), 0, "[]", layout([("a", 0, 0)])).status() == 200
    shown = worlds.secretly(
      owner: ann,
      outsiders: [eve, anonymous()],
      () => ann.get(create_dashboard(ann, tiles("abc"))),
    )

    path = "/dashboards/{shown.text_at("id")}"
    expect send_layout(eve, path, 0, "[]", layout([("a", 0, 0)])).status() == 404
    worlds.also_get(["/dashboards?limit=1"])
  })
}

test "someone who has left can't tell what's done to the dashboard afterward" {
  set_time_limit(120s)
  two_worlds.run(with_server, worlds => {
    ann = sign_up("ann")
    path = create_dashboard(ann, tiles("abc"))
    (bo, _) = (invite(ann, path, "bo", "owner"), sign_up("cy"))
    seat = set_role(ann, path, "bo", "owner").text_at("id")
    expect bo.delete("{path}/members/{seat}").status() == 204
    _ = worlds.secretly(owner: ann, outsiders: [bo, anonymous()], () => {
      expect send(ann, path, 1, add_action("secret")).status() == 200
      expect set_role(ann, path, "cy", "viewer").status() == 200
      ann.put("{path}/pins/secret", "")
    })

    // Only in one world is there such a revision, or such a tile.
    expect send(bo, path, 3, move_action("secret", 0, 0)).status() == 404
    expect send_layout(bo, path, 3, layout([("secret", 0, 0)]), "[]").status() == 404
    expect send_layout(bo, create_dashboard(bo), 0, "[]", "[]").status() == 200
    expect bo.delete("{path}/pins/secret").status() == 404
    expect undo(bo, path, 2).status() == 404
  })
}

test "no sequence of requests breaks a rule" (seed: request_search.Seed) {
  request_search.run(with_server, seed, set_up_customer)
}
