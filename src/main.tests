// These tests run the real server on a simulated network, disk and clock.
import server/scenarios { TestClient, anonymous, as_user, kill, start }

fn with_server(scene: fn()) { scenarios.run(main, scene) }

fn sign_up(name: Str) -> TestClient {
  as_user(name).with_login(anonymous().post("/join", "name={name}&password={name}+password", :form))
}

test "a field is defined once, and outlasts a crash" with scenarios {
  with_server(() => {
    treasurer = sign_up("tara")
    expect treasurer.post("/fields", `{"name":"area","kind":"number"}`).status() == 201
    kill()
    start([])
    expect treasurer.post("/fields", `{"name":"area","kind":"flag"}`).status() == 409
  })
}

test "a field's name and default are checked" with scenarios {
  with_server(() => {
    treasurer = sign_up("tara")
    for body in [
      `{"name":"Floor Area","kind":"number"}`,
      `{"name":"area","kind":"number","default":true}`,
      `{"name":"area","kind":"number","default":-1}`,
      `{"name":"area","kind":"number","default":0.001}`,
      `{"name":"let_out","kind":"flag","default":0}`,
    ] {
      expect treasurer.post("/fields", body).status() == 400
    }

    expect treasurer.post("/fields", `{"name":"cars","kind":"number","default":0}`).status() == 201
  })
}
