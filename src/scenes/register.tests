// Defining fields, and recording the apartments' details.
import server/scenarios { kill, start }
import /src/main { with_server }
import ./steps { Officers, appoint, set_up_society }

test "a field is defined once, and outlasts a crash" with scenarios {
  with_server(() => {
    treasurer = appoint("tara", :treasurer)
    expect treasurer.post("/fields", `{"name":"area","kind":"number"}`).status() == 201
    kill()
    start([])
    expect treasurer.post("/fields", `{"name":"area","kind":"flag"}`).status() == 409
    expect treasurer.get("/fields").json_at("fields") == `[{"name":"area","kind":"number"}]`
  })
}

test "a field's name and default are checked" with scenarios {
  with_server(() => {
    treasurer = appoint("tara", :treasurer)
    for body in [
      `{"name":"Floor Area","kind":"number"}`,
      `{"name":"area","kind":"number","default":true}`,
      `{"name":"area","kind":"number","default":-1}`,
      `{"name":"area","kind":"number","default":0.001}`,
      `{"name":"let_out","kind":"flag","default":0}`,
    ] {
      expect treasurer.post("/fields", body).status() == 400
    }

    expect treasurer.post("/fields", `{"name":"cars","kind":"number","default":0}`).status() == 201
  })
}

test "a detail is recorded from a month, and can be withdrawn" with scenarios {
  with_server(() => {
    Officers { treasurer, secretary } = set_up_society()
    _ = secretary.patch("/apartments/A-1/from/2026-06", `{"details":{"parking":2,"area":510}}`)
    _ = secretary.patch("/apartments/A-1/from/2026-03", `{"details":{"parking":0}}`)
    _ = secretary.patch("/apartments/A-1/from/2026-06", `{"details":{"area":null},"billed":false}`)

    shown = treasurer.get("/apartments/A-1")
    expect shown.json_at("details.area") == `[{"from":"2026-01","value":500.00}]`
    expect shown.int_at("details.parking.size") == 3
    expect shown.json_at("details.parking.2") == `{"from":"2026-06","value":2.00}`
    expect shown.json_at("billed.1") == `{"from":"2026-06","value":false}`

    restored = secretary.patch("/apartments/A-1/from/2026-06", `{"billed":null}`)
    expect restored.int_at("billed.size") == 1
    expect treasurer.get("/apartments").json_at("apartments") == `["A-1","A-2","B-1"]`
  })
}

test "a wrong apartment or detail is refused, and changes nothing" with scenarios {
  with_server(() => {
    Officers { treasurer, secretary } = set_up_society()
    before = secretary.get("/apartments/A-1").body
    path = "/apartments/A-1/from/2026-02"
    expect treasurer.patch(path, `{"details":{"area":1}}`).status() == 403
    unknown = secretary.patch(path, `{"details":{"area":1,"lifts":1}}`)
    expect unknown.status() == 400 and unknown.text_at("field") == "details.lifts"
    expect secretary.patch(path, `{"details":{"area":true}}`).status() == 400
    expect secretary.patch("/apartments/C-1/from/2026-02", `{}`).status() == 404
    expect secretary.post("/apartments", `{"id":"A-1","from":"2026-01"}`).status() == 409
    expect secretary.post("/apartments", `{"id":"a-1","from":"2026-01"}`).status() == 400
    expect secretary.get("/apartments/A-1").body == before
  })
}
