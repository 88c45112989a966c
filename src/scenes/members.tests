// Signing up, sessions, and appointing the officers.
import server/scenarios { anonymous, as_user }
import /src/main { with_server }
import ./steps { appoint, credentials, log_in, set_role, sign_up }

test "only the admin appoints officers, and an office ends at once" with scenarios {
  with_server(() => {
    (admin, treasurer, ann) = (log_in("chair"), appoint("tara", :treasurer), sign_up("ann"))
    expect set_role(ann, "ann", :treasurer).status() == 403
    expect set_role(treasurer, "ann", :secretary).status() == 403
    expect set_role(admin, "ann", :admin).status() == 400
    expect set_role(admin, "chair", :resident).status() == 403
    expect set_role(admin, "nobody", :secretary).status() == 404
    expect admin.get("/members").json_at("members.1") == `{"name":"tara","role":"treasurer"}`
    expect ann.get("/members").status() == 403

    field = `{"name":"area","kind":"number"}`
    expect admin.post("/fields", field).status() == 403
    expect set_role(admin, "tara", :secretary).status() == 200
    expect treasurer.post("/fields", field).status() == 403
  })
}

test "a new password ends the old sessions" with scenarios {
  with_server(() => {
    treasurer = appoint("tara", :treasurer)
    change = `{"old_password":"tara password","new_password":"something else"}`
    renewed = as_user("tara").with_login(treasurer.post("/password", change))
    expect treasurer.get("/fields").status() == 401
    expect renewed.get("/fields").status() == 200
  })
}

test "an e-mail address can't be a member's name" with scenarios {
  with_server(() => {
    refusal = anonymous().post("/join", credentials("ann@example.com"), :form)
    expect refusal.status() == 400
  })
}
