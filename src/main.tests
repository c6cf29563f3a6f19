// These tests run the real server on a simulated network, disk and clock.
import json
import tasks
import server/access_test { Customer }
import server/request_search
import server/scenarios { Reply, TestClient, anonymous, as_user }

with scenarios

fn with_server(scene: fn()) { scenarios.run(main, scene) }

fn sign_up(name: Str) -> TestClient {
  as_user(name).with_login(anonymous().post("/join", "name={name}&password={name}+password", :form))
}

test "a signed-in user creates a named dashboard" {
  with_server(() => {
    ann = sign_up("ann")
    created = ann.post("/dashboards", `{"name":"Ops"}`)
    expect created.status() == 201 and created.text_at("name") == "Ops"
    expect ann.post("/dashboards", `{"name":""}`).status() == 400
    expect anonymous().post("/dashboards", `{"name":"Ops"}`).status() == 401
  })
}

// Returns the new dashboard's path.
fn create_dashboard(owner: TestClient, name: Str = "Ops") -> Text {
  id = owner.post("/dashboards", json.object().put("name", name).finish()).text_at("id")
  "/dashboards/{id}"
}

test "users list their own dashboards in pages, and delete them" {
  with_server(() => {
    (ann, bo) = (sign_up("ann"), sign_up("bo"))
    paths = List.filled_by(3, _ => create_dashboard(ann))
    first = ann.get("/dashboards?limit=2")
    expect first.int_at("dashboards.size") == 2 and first.text_at("dashboards.0.role") == "owner"
    expect ann.get("/dashboards?from={first.text_at("next")}").int_at("dashboards.size") == 1
    expect bo.get("/dashboards").int_at("dashboards.size") == 0

    expect bo.delete(paths[0]).status() == 404
    expect ann.delete(paths[0]).status() == 204
    expect ann.delete(paths[0]).status() == 404
    expect ann.get("/dashboards").int_at("dashboards.size") == 2
  })
}

fn set_role(owner: TestClient, path: Str, name: Str, role: Str) -> Reply {
  owner.post("{path}/members", json.object().put("name", name).put("role", role).finish())
}

// Signs someone up, and makes them a member.
fn invite(owner: TestClient, path: Str, name: Str, role: Str) -> TestClient {
  client = sign_up(name)
  expect set_role(owner, path, name, role).status() == 200
  client
}

test "owners add and remove members, and members leave" {
  with_server(() => {
    ann = sign_up("ann")
    path = create_dashboard(ann)
    (bo, cy) = (invite(ann, path, "bo", "editor"), invite(ann, path, "cy", "viewer"))
    expect cy.get("{path}/members").int_at("members.size") == 3
    expect cy.get("/dashboards").text_at("dashboards.0.role") == "viewer"
    expect set_role(ann, path, "nobody", "viewer").text_at("error") == "unknown_user"
    expect set_role(bo, path, "bo", "owner").status() == 403
    expect bo.delete(path).status() == 403

    cy_seat = "{path}/members/{set_role(ann, path, "cy", "editor").text_at("id")}"
    expect bo.delete(cy_seat).status() == 403
    expect cy.delete(cy_seat).status() == 204
    expect cy.get("{path}/members").status() == 404
    expect ann.delete(cy_seat).status() == 404
  })
}

test "when two owners step down at once, one of them stays" {
  with_server(() => {
    ann = sign_up("ann")
    path = create_dashboard(ann)
    owners = [(ann, "ann"), (invite(ann, path, "bo", "owner"), "bo")]
    statuses = simulate(only: [], () => tasks.map_index(2, i => {
      set_role(owners[i].0, path, owners[i].1, "viewer").status()
    }))

    expect statuses.has(200) and statuses.has(409)
  })
}

// A customer is one dashboard's team. The next two tests find each route by themselves.
fn set_up_customer(name: Str) -> Customer {
  owner = sign_up(name)
  path = create_dashboard(owner, "{name}'s dashboard")
  editor = invite(owner, path, "{name}-editor", "editor")
  viewer = invite(owner, path, "{name}-viewer", "viewer")
  spare = sign_up("{name}-spare")
  spare_id = set_role(owner, path, "{name}-spare", "owner").text_at("id")
  Customer {
    people: [owner, editor, viewer],
    leavers: [(spare, owner.new_request("DELETE", "{path}/members/{spare_id}", ""))],
  }
}

test "each route keeps teams apart" {
  set_time_limit(5m)

  // An owner may add any user by name, even one who is also in another team.
  access_test.run(with_server, set_up_customer, [
    :shared_input("POST /dashboards/:id/members", "name"),
  ])
}

test "no sequence of requests breaks a rule" (seed: request_search.Seed) {
  request_search.run(with_server, seed, set_up_customer)
}
