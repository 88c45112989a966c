// These tests run the real server on a simulated network, disk and clock.
import json
import server/scenarios { Reply, TestClient, anonymous, as_user, kill, start }

fn with_server(scene: fn()) {
  scenarios.run(main, settings: ["ADMIN_NAME=chair", "ADMIN_PASSWORD=chair password"], scene)
}

fn credentials(name: Str) -> Text { "name={name}&password={name}+password" }

fn sign_up(name: Str) -> TestClient {
  as_user(name).with_login(anonymous().post("/join", credentials(name), :form))
}

fn log_in(name: Str) -> TestClient {
  as_user(name).with_login(anonymous().post("/login", credentials(name), :form))
}

fn set_role(by: TestClient, name: Str, role: Role) -> Reply {
  by.put("/members/{name}/role", json.object().put("role", role.name).finish())
}

fn appoint(name: Str, role: Role) -> TestClient {
  officer = sign_up(name)
  expect set_role(log_in("chair"), name, role).status() == 200
  officer
}

test "only the admin appoints officers, and an office ends at once" with scenarios {
  with_server(() => {
    (admin, treasurer, ann) = (log_in("chair"), appoint("tara", :treasurer), sign_up("ann"))
    expect set_role(ann, "ann", :treasurer).status() == 403
    expect set_role(treasurer, "ann", :secretary).status() == 403
    expect set_role(admin, "ann", :admin).status() == 400
    expect set_role(admin, "chair", :resident).status() == 403
    expect set_role(admin, "nobody", :secretary).status() == 404
    expect admin.get("/members").json_at("members.1") == `{"name":"tara","role":"treasurer"}`
    expect ann.get("/members").status() == 403

    field = `{"name":"area","kind":"number"}`
    expect admin.post("/fields", field).status() == 403
    expect set_role(admin, "tara", :secretary).status() == 200
    expect treasurer.post("/fields", field).status() == 403
  })
}

test "a new password ends the old sessions" with scenarios {
  with_server(() => {
    treasurer = appoint("tara", :treasurer)
    change = `{"old_password":"tara password","new_password":"something else"}`
    renewed = as_user("tara").with_login(treasurer.post("/password", change))
    expect treasurer.get("/fields").status() == 401
    expect renewed.get("/fields").status() == 200
  })
}

test "a field is defined once, and outlasts a crash" with scenarios {
  with_server(() => {
    treasurer = appoint("tara", :treasurer)
    expect treasurer.post("/fields", `{"name":"area","kind":"number"}`).status() == 201
    kill()
    start([])
    expect treasurer.post("/fields", `{"name":"area","kind":"flag"}`).status() == 409
    expect treasurer.get("/fields").json_at("fields") == `[{"name":"area","kind":"number"}]`
  })
}

test "a field's name and default are checked" with scenarios {
  with_server(() => {
    treasurer = appoint("tara", :treasurer)
    for body in [
      `{"name":"Floor Area","kind":"number"}`,
      `{"name":"area","kind":"number","default":true}`,
      `{"name":"area","kind":"number","default":-1}`,
      `{"name":"area","kind":"number","default":0.001}`,
      `{"name":"let_out","kind":"flag","default":0}`,
    ] {
      expect treasurer.post("/fields", body).status() == 400
    }

    expect treasurer.post("/fields", `{"name":"cars","kind":"number","default":0}`).status() == 201
  })
}
