// Scenes about accounts, dashboards and their members.
import tasks
import server/scenarios { anonymous, as_user, kill, start }
import ../main { with_server }
import ./client { create_dashboard, invite, set_role, sign_up }

with scenarios

test "logging out ends just that session, even after a restart" {
  with_server(() => {
    first = sign_up("ann")
    path = create_dashboard(first)
    expect anonymous().post("/login", `{"name":"ann","password":"wrong password"}`).status() == 401
    logged_in = anonymous().post("/login", `{"name":"ann","password":"ann password"}`)
    second = as_user("ann").with_login(logged_in)
    expect first.post("/logout", "").status() == 204
    kill()
    start([])
    expect first.get(path).status() == 401 and second.get(path).status() == 200
  })
}

test "a signed-in user creates a named dashboard" {
  with_server(() => {
    ann = sign_up("ann")
    created = ann.post("/dashboards", `{"name":"Ops"}`)
    expect created.status() == 201 and created.text_at("name") == "Ops"
    expect ann.post("/dashboards", `{"name":""}`).status() == 400
    expect anonymous().post("/dashboards", `{"name":"Ops"}`).status() == 401
  })
}

test "users list their own dashboards in pages, and delete them" {
  with_server(() => {
    (ann, bo) = (sign_up("ann"), sign_up("bo"))
    paths = List.filled_by(3, _ => create_dashboard(ann))
    first = ann.get("/dashboards?limit=2")
    expect first.int_at("dashboards.size") == 2 and first.text_at("dashboards.0.role") == "owner"
    expect ann.get("/dashboards?from={first.text_at("next")}").int_at("dashboards.size") == 1
    expect bo.get("/dashboards").int_at("dashboards.size") == 0

    expect bo.delete(paths[0]).status() == 404
    expect ann.delete(paths[0]).status() == 204
    expect ann.delete(paths[0]).status() == 404
    expect ann.get("/dashboards").int_at("dashboards.size") == 2
  })
}

test "owners add and remove members, and members leave" {
  with_server(() => {
    ann = sign_up("ann")
    path = create_dashboard(ann)
    (bo, cy) = (invite(ann, path, "bo", "editor"), invite(ann, path, "cy", "viewer"))
    expect cy.get("{path}/members").int_at("members.size") == 3
    expect cy.get("/dashboards").text_at("dashboards.0.role") == "viewer"
    expect set_role(ann, path, "nobody", "viewer").text_at("error") == "unknown_user"
    expect set_role(bo, path, "bo", "owner").status() == 403
    expect bo.delete(path).status() == 403

    cy_seat = "{path}/members/{set_role(ann, path, "cy", "editor").text_at("id")}"
    expect bo.delete(cy_seat).status() == 403
    expect cy.delete(cy_seat).status() == 204
    expect cy.get("{path}/members").status() == 404
    expect ann.delete(cy_seat).status() == 404
  })
}

test "when two owners step down at once, one of them stays" {
  with_server(() => {
    ann = sign_up("ann")
    path = create_dashboard(ann)
    owners = [(ann, "ann"), (invite(ann, path, "bo", "owner"), "bo")]
    statuses = simulate(only: [], () => tasks.map_index(2, i => {
      set_role(owners[i].0, path, owners[i].1, "viewer").status()
    }))

    expect statuses.has(200) and statuses.has(409)
  })
}
