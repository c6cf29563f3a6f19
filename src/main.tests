// These tests run the real server on a simulated network, disk and clock.
import json
import server/scenarios { TestClient, anonymous, as_user }

with scenarios

fn with_server(scene: fn()) { scenarios.run(main, scene) }

fn sign_up(name: Str) -> TestClient {
  as_user(name).with_login(anonymous().post("/join", "name={name}&password={name}+password", :form))
}

test "a signed-in user creates a named dashboard" {
  with_server(() => {
    ann = sign_up("ann")
    created = ann.post("/dashboards", `{"name":"Ops"}`)
    expect created.status() == 201 and created.text_at("name") == "Ops"
    expect ann.post("/dashboards", `{"name":""}`).status() == 400
    expect anonymous().post("/dashboards", `{"name":"Ops"}`).status() == 401
  })
}

// Returns the new dashboard's path.
fn create_dashboard(owner: TestClient, name: Str = "Ops") -> Text {
  id = owner.post("/dashboards", json.object().put("name", name).finish()).text_at("id")
  "/dashboards/{id}"
}

test "users list their own dashboards in pages, and delete them" {
  with_server(() => {
    (ann, bo) = (sign_up("ann"), sign_up("bo"))
    paths = List.filled_by(3, _ => create_dashboard(ann))
    first = ann.get("/dashboards?limit=2")
    expect first.int_at("dashboards.size") == 2 and first.text_at("dashboards.0.role") == "owner"
    expect ann.get("/dashboards?from={first.text_at("next")}").int_at("dashboards.size") == 1
    expect bo.get("/dashboards").int_at("dashboards.size") == 0

    expect bo.delete(paths[0]).status() == 404
    expect ann.delete(paths[0]).status() == 204
    expect ann.delete(paths[0]).status() == 404
    expect ann.get("/dashboards").int_at("dashboards.size") == 2
  })
}
