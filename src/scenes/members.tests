// Signing up, sessions, and appointing the officers.
import server/scenarios { Reply, anonymous, as_user }
import /src/main { with_server }
import ./steps { appoint, credentials, log_in, set_role, sign_up }

test "only the admin appoints officers, and an office ends at once" with scenarios {
  with_server(() => {
    (admin, treasurer, ann) = (log_in("chair"), appoint("tara", :treasurer), sign_up("ann"))
    expect set_role(ann, "ann", :treasurer).status() == 403
    expect set_role(treasurer, "ann", :secretary).status() == 403
    expect set_role(admin, "ann", :admin).status() == 400
    expect set_role(admin, "chair", :resident).status() == 403
    expect set_role(admin, "nobody", :secretary).status() == 404
    expect admin.get("/members").json_at("members.1") == `{"name":"tara","role":"treasurer"}`
    expect ann.get("/members").status() == 403

    field = `{"name":"area","kind":"number"}`
    expect admin.post("/fields", field).status() == 403
    expect set_role(admin, "tara", :secretary).status() == 200
    expect treasurer.post("/fields", field).status() == 403
  })
}

fn names(page: Reply) -> List<Text> {
  List.filled_by(page.int_at("members.size"), i => page.text_at("members.{i}.name"))
}

test "the members are listed a page at a time, in the order that they joined" with scenarios {
  with_server(() => {
    for name in ["tara", "sam", "ann"] { _ = sign_up(name) }
    admin = log_in("chair")
    first = admin.get("/members?limit=3")
    expect names(first) == ["chair", "tara", "sam"]
    last = admin.get("/members?limit=3&after={first.text_at("next")}")
    expect last.body == `{"members":[{"name":"ann","role":"resident"}]}`

    for (limit, status) in [(0, 400), (1_000, 200), (1_001, 400)] {
      expect admin.get("/members?limit={limit}").status() == status
    }
  })
}

test "a new password ends the old sessions" with scenarios {
  with_server(() => {
    treasurer = appoint("tara", :treasurer)
    change = `{"old_password":"tara password","new_password":"something else"}`
    renewed = as_user("tara").with_login(treasurer.post("/password", change))
    expect treasurer.get("/fields").status() == 401
    expect renewed.get("/fields").status() == 200
  })
}

test "an e-mail address can't be a member's name" with scenarios {
  with_server(() => {
    refusal = anonymous().post("/join", credentials("ann@example.com"), :form)
    expect refusal.status() == 400
  })
}
