// These tests run the real server on a simulated network, disk and clock.
import server/scenarios { TestClient, anonymous, as_user }

with scenarios

fn with_server(scene: fn()) { scenarios.run(main, scene) }

fn sign_up(name: Str) -> TestClient {
  as_user(name).with_login(anonymous().post("/join", "name={name}&password={name}+password", :form))
}

test "a signed-in user creates a named dashboard" {
  with_server(() => {
    ann = sign_up("ann")
    created = ann.post("/dashboards", `{"name":"Ops"}`)
    expect created.status() == 201 and created.text_at("name") == "Ops"
    expect ann.post("/dashboards", `{"name":""}`).status() == 400
    expect anonymous().post("/dashboards", `{"name":"Ops"}`).status() == 401
  })
}
