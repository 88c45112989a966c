// Who may call each route, even if their role changes while the request is arriving.
import tasks
import server/access_test { Customer }
import server/request_search
import server/scenarios { Reply, TestClient, as_user, served_routes }
import /src/main { with_server }
import /src/role { Role }
import ./steps {
  Officers, define_head, interest_at_18, issue, log_in, move_in, pay, restart_with_admin,
  reverse_payment, set_role, set_up_flat_rate, set_up_heads, set_up_society, sign_up,
}

test "a resident sees their own apartment, until they move out" with scenarios {
  with_server(() => {
    secretary = set_up_society().secretary
    ann = move_in(secretary, "ann", "A-1")
    expect ann.get("/me").body == `{"name":"ann","role":"resident","apartments":["A-1"]}`
    expect secretary.get("/apartments/A-1/residents").text_at("residents.0.name") == "ann"
    expect ann.get("/apartments/A-1").status() == 200
    expect ann.get("/apartments/A-2").status() == 404
    expect log_in("chair").get("/apartments/A-1").status() == 404
    expect ann.put("/apartments/A-2/residents/ann", "").status() == 403
    expect ann.patch("/apartments/A-1/from/2026-01", `{"details":{"area":1}}`).status() == 403

    expect secretary.delete("/apartments/A-1/residents/ann").status() == 204
    expect ann.get("/apartments/A-1").status() == 404
  })
}

test "after a sale, the new resident sees the old bills and payments, and the seller doesn't"
    with scenarios {
  with_server(() => {
    Officers { treasurer, secretary } = set_up_flat_rate(1)
    ann = move_in(secretary, "ann", "A-1")
    _ = issue(treasurer, "2026-01")
    _ = pay(treasurer, "A-1", "400", "2026-01-10", "Cheque 12")
    paths = ["/apartments/A-1/bills/2026-01", "/apartments/A-1/account"]
    seen = paths.map(path => ann.get(path))
    expect seen[0].json_at("total") == "1000.00" and seen[1].json_at("balance") == "600.00"
    expect seen[1].text_at("payments.0.reference") == "Cheque 12"

    expect secretary.delete("/apartments/A-1/residents/ann").status() == 204
    bo = move_in(secretary, "bo", "A-1")
    for i, path in paths {
      expect bo.get(path).body == seen[i].body
      expect ann.get(path).status() == 404
    }

    expect bo.post("/logout", "").status() == 204
    for path in paths { expect bo.get(path).status() == 401 }
  })
}

// Sends a request whose body takes a while, and does `meanwhile` after its headers have arrived.
// The library refuses a read that takes much longer than this.
fn send_slowly(by: TestClient, method: Str, path: Str, body: Str, meanwhile: fn()) -> Reply {
  replies = tasks.map_index(2, i => {
    if i == 0 {
      return some(by.with_slow_body(1.5s).call(method, path, body))
    }

    _ = tasks.sleep(200ms)
    meanwhile()
    none
  })

  replies[0] else panic("the first task sends it")
}

test "a secretary who is made treasurer can't finish changing an apartment" with scenarios {
  with_server(() => {
    (admin, secretary) = (log_in("chair"), set_up_society().secretary)
    before = secretary.get("/apartments/A-1").body
    path = "/apartments/A-1/from/2026-01"
    reply = send_slowly(secretary, "PATCH", path, `{"details":{"area":1}}`, () => {
      expect set_role(admin, "sam", :treasurer).status() == 200
    })

    expect reply.status() == 403
    expect secretary.get("/apartments/A-1").body == before
  })
}

test "a dismissed officer can't read a bill that's issued afterward" with scenarios {
  with_server(() => {
    Officers { treasurer, secretary } = set_up_heads()
    admin = log_in("chair")
    reply = send_slowly(secretary, "GET", "/apartments/A-1/bills/2026-01", `{}`, () => {
      expect set_role(admin, "sam", :resident).status() == 200
      expect issue(treasurer, "2026-01").status() == 201
    })

    expect reply.status() == 404
  })
}

// These ask for no office.
const account_paths: List<Text> = ["/join", "/login", "/logout", "/password", "/me", "/healthz"]

fn example_path(pattern: Str) -> Text {
  pattern
    .replace(":id", "A-1")
    .replace("heads/:name", "heads/tax")
    .replace(":name", "ann")
    .replace(":receipt", "1")
    .replace("previews/:month", "previews/2026-02")
    .replace(":month", "2026-01")
}

table example_body(route: Str) -> Str {
  "PUT /members/:name/role"          => `{"role":"resident"}`
  "POST /fields"                     => `{"name":"lifts","kind":"number"}`
  "POST /apartments"                 => `{"id":"C-1","from":"2026-01","details":{"area":1}}`
  "POST /heads"                      => `{"name":"gas","label":"Gas","from":"2026-01","terms":{"method":{"type":"stopped"}}}`
  "PATCH /heads/:name"               => `{"label":"Tax"}`
  "PUT /heads/:name/from/:month"     => `{"method":{"type":"stopped"}}`
  "POST /runs"                       => `{"month":"2026-02"}`
  "POST /apartments/:id/payments"    => `{"amount":1,"date":"2026-01-15"}`
  "PUT /interest/from/:month"        => interest_at_18
  "POST /payments/:receipt/reversal" => `{"reason":"Bounced"}`
  else                               => `{}`
}

test "every route goes by the role that a member has once their request has arrived"
    with scenarios {
  (was, now) = (each(Role.secretary, Role.treasurer), each(Role.resident, :secretary, :treasurer))
  with_server(() => {
    Officers { treasurer, secretary } = set_up_heads()
    _ = move_in(secretary, "ann", "A-1")
    expect issue(treasurer, "2026-01").status() == 201
    (admin, member) = (log_in("chair"), sign_up("mo"))

    for (method, pattern) in served_routes() {
      if account_paths.has(pattern) { continue }
      (path, body) = (example_path(pattern), example_body("{method} {pattern}"))
      expect set_role(admin, "mo", now).status() == 200
      status = member.call(method, path, body).status()
      if status < 300 { continue }
      expect status == 403 or (status == 404 and now is :resident)

      expect set_role(admin, "mo", was).status() == 200
      overtaken = send_slowly(member, method, path, body, () => {
        expect set_role(admin, "mo", now).status() == 200
      })

      expect overtaken.status() == status
    }
  })
}

test "every route treats a former admin as it does another member in their role" with scenarios {
  role = each(Role.resident, :secretary, :treasurer)
  with_server(() => {
    Officers { treasurer, secretary } = set_up_heads()
    _ = move_in(secretary, "ann", "A-1")
    expect issue(treasurer, "2026-01").status() == 201
    (former, member) = (log_in("chair"), sign_up("mo"))
    restart_with_admin("meera")
    for name in ["chair", "mo"] { expect set_role(log_in("meera"), name, role).status() == 200 }

    for (method, pattern) in served_routes() {
      if account_paths.has(pattern) { continue }
      (path, body) = (example_path(pattern), example_body("{method} {pattern}"))
      reply = member.call(method, path, body)

      // A write that the role allows can't be made twice.
      if method != "GET" and reply.status() < 300 { continue }
      again = former.call(method, path, body)
      expect again.status() == reply.status() and again.body == reply.body
    }
  })
}

// The two tests below find each route by themselves. A customer here is one apartment. Its share
// rightly depends on the others, so they're all billed before any customer is set up.
fn with_billing_server(scene: fn()) {
  with_server(() => {
    Officers { treasurer, secretary } = set_up_heads()
    expect issue(treasurer, "2026-01").status() == 201
    for name in access_test.names {
      body = `{"id":"ID","from":"2026-01","details":{"area":700}}`
      expect secretary.post("/apartments", body.replace("ID", name.upper_ascii())).status() == 201
    }

    expect issue(treasurer, "2026-02").status() == 201
    scene()
  })
}

fn set_up_customer(name: Str) -> Customer {
  (admin, treasurer, secretary) = (log_in("chair"), log_in("tara"), log_in("sam"))
  id = name.upper_ascii()
  (joined, tenant) = (move_in(secretary, name, id), move_in(secretary, "{name}-tenant", id))
  change = `{"old_password":"NAME password","new_password":"NAME password"}`.replace("NAME", name)
  resident = as_user(name).with_login(joined.post("/password", change))
  _ = set_role(admin, "{name}-tenant", :resident)
  _ = secretary.post("/apartments", `{"id":"ID-2","from":"2027-01"}`.replace("ID", id))
  _ = secretary.patch("/apartments/{id}/from/2026-02", `{"details":{"parking":1,"let_out":false}}`)
  terms =
    `{"method":{"type":"rate","rate":1,"per":"area"},"only_if":["let_out"],"exempt_if":["let_out"]}`
  _ = define_head(treasurer, "head_{treasurer.get("/heads").int_at("heads.size")}", terms)
  for month in ["2026-04", "2026-05"] { _ = treasurer.put("/heads/tax/from/{month}", terms) }
  _ = treasurer.delete("/heads/tax/from/2026-05")
  for month in ["2026-01", "2026-05"] {
    _ = treasurer.put("/interest/from/{month}", interest_at_18)
  }

  _ = treasurer.delete("/interest/from/2026-05")
  cheque = `{"amount":10,"date":"2026-02-01","reference":"From NAME"}`.replace("NAME", name)
  receipt = treasurer.post("/apartments/{id}/payments", cheque).int_at("receipt")
  _ = reverse_payment(treasurer, receipt, "Stopped by {name}")

  // A run bills every customer, so the second only repeats the first one's request.
  _ = issue(treasurer.with_header("idempotency-key", "march"), "2026-03")
  _ = treasurer.get("/previews/2026-04/bills/{id}")
  for path in ["", "/text"] { _ = resident.get("/apartments/{id}/bills/2026-02{path}") }

  Customer {
    people: [resident],
    staff: [treasurer, secretary, admin],
    staff_only: [
      "/members/*",
      "/fields",
      "/heads/*",
      "/runs/*",
      "/previews/*",
      "/apartments",
      "/apartments/:id/from/*",
      "/apartments/:id/residents/*",
      "/apartments/:id/payments",
      "/payments/*",
      "/arrears",
      "/interest/*",
    ],
    leavers: [
      (tenant, secretary.new_request("DELETE", "/apartments/{id}/residents/{name}-tenant", "")),
    ],
  }
}

test "each route keeps apartments apart" with scenarios {
  set_time_limit(5m)
  access_test.run(with_billing_server, set_up_customer)
}

test "no sequence of requests breaks a rule" (seed: request_search.Seed) with scenarios {
  set_time_limit(5m)
  request_search.run(with_billing_server, seed, set_up_customer)
}
