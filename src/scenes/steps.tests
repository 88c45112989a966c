// The requests and the sample societies that the scenes in this folder share.
import json
import time
import server/scenarios { Reply, TestClient, anonymous, as_user, start }
import /src/role { Role }
import /src/routes/bills { BillView }

pub fn credentials(name: Str) -> Text { "name={name}&password={name}+password" }

pub fn sign_up(name: Str) -> TestClient {
  as_user(name).with_login(anonymous().post("/join", credentials(name), :form))
}

pub fn log_in(name: Str) -> TestClient {
  as_user(name).with_login(anonymous().post("/login", credentials(name), :form))
}

pub fn set_role(by: TestClient, name: Str, role: Role) -> Reply {
  by.put("/members/{name}/role", json.object().put("role", role.name).finish())
}

pub fn appoint(name: Str, role: Role) -> TestClient {
  officer = sign_up(name)
  expect set_role(log_in("chair"), name, role).status() == 200
  officer
}

pub fn move_in(secretary: TestClient, name: Str, apartment: Str) -> TestClient {
  resident = sign_up(name)
  expect secretary.put("/apartments/{apartment}/residents/{name}", "").status() == 204
  resident
}

// An empty setting counts as one that isn't set.
pub fn restart_with_admin(name: Str) {
  start(["ADMIN_NAME={name}", "ADMIN_PASSWORD={name} password"])
}

pub fn set_clock(to: Str) {
  scenarios.move_clock((time.parse(to) else panic("that's a time")) - Clock.now())
}

pub const water_terms = `{"method":{"type":"share","total":1000,"by":"area"}}`
pub const tax_terms = `{"method":{"type":"percent","percent":18,"of":["water"]}}`
pub const interest_at_18 = `{"percent":18,"due_day":15}`

// This and the next two are dated from January 2026.
pub fn set_details(secretary: TestClient, id: Str, details: Str) -> Reply {
  secretary.patch("/apartments/{id}/from/2026-01", `{"details":` + details + `}`)
}

pub fn define_head(treasurer: TestClient, name: Str, terms: Str) -> Reply {
  body = `{"name":"NAME","label":"The NAME charge","from":"2026-01","terms":TERMS}`
  treasurer.post("/heads", body.replace("NAME", name).replace("TERMS", terms))
}

pub fn set_interest(treasurer: TestClient, terms: Str = interest_at_18) -> Reply {
  treasurer.put("/interest/from/2026-01", terms)
}

pub fn issue(treasurer: TestClient, month: Str) -> Reply {
  treasurer.post("/runs", json.object().put("month", month).finish())
}

// The body is built as text, so that a test can send an amount that isn't valid.
pub fn pay(
  treasurer: TestClient,
  id: Str,
  amount: Str,
  date: Str,
  reference: Str? = none,
) -> Reply {
  var members = `"amount":AMOUNT,"date":"DATE"`.replace("AMOUNT", amount).replace("DATE", date)
  if reference is some(text) { members.add(`,"reference":` + json.quote(text)) }
  treasurer.post("/apartments/{id}/payments", "\{{members}}")
}

pub fn reverse_payment(treasurer: TestClient, receipt: Int, reason: Str = "Bounced") -> Reply {
  treasurer.post("/payments/{receipt}/reversal", json.object().put("reason", reason).finish())
}

// Issues a month, and outlines the bills of A-1 and on.
pub fn issue_and_outline(treasurer: TestClient, month: Str, count: Int = 3) -> List<Text> {
  expect issue(treasurer, month).status() == 201
  List.filled_by(count, i => outline(treasurer, "A-{i + 1}", month))
}

// A bill's interest, its adjustments by head and month, and what's payable.
fn outline(officer: TestClient, id: Str, month: Str) -> Text {
  bill = json.decode<BillView>(officer.get("/apartments/{id}/bills/{month}").body)
  interest = bill.lines.filter(it => it.head == "late-interest").map(it => "interest {it.amount}")
  adjustments = bill.adjustments.map(it => "{it.head} {it.month} {it.amount}")
  (interest + adjustments + ["payable {bill.payable else panic("the bill is new")}"]).join(", ")
}

pub data Officers { treasurer: TestClient, secretary: TestClient }

// Three apartments, of 500, 500 and 1,000 square feet, which are billed from January 2026.
pub fn set_up_society() -> Officers {
  (treasurer, secretary) = (appoint("tara", :treasurer), appoint("sam", :secretary))
  for field in [
    `{"name":"area","kind":"number"}`,
    `{"name":"parking","kind":"number","default":0}`,
    `{"name":"let_out","kind":"flag","default":false}`,
  ] {
    expect treasurer.post("/fields", field).status() == 201
  }

  for apartment in [
    `{"id":"A-1","from":"2026-01","details":{"area":500,"parking":1}}`,
    `{"id":"A-2","from":"2026-01","details":{"area":500,"let_out":true}}`,
    `{"id":"B-1","from":"2026-01","details":{"area":1000,"parking":2}}`,
  ] {
    expect secretary.post("/apartments", apartment).status() == 201
  }

  Officers { treasurer, secretary }
}

// The society of `set_up_society`, with ₹1,000 of water shared by area and 18% tax on that.
pub fn set_up_heads() -> Officers {
  officers = set_up_society()
  expect define_head(officers.treasurer, "water", water_terms).status() == 201
  expect define_head(officers.treasurer, "tax", tax_terms).status() == 201
  officers
}

// A-1 and on, which each pay ₹1,000 of upkeep a month from January 2026.
pub fn set_up_flat_rate(count: Int = 3) -> Officers {
  (treasurer, secretary) = (appoint("tara", :treasurer), appoint("sam", :secretary))
  for number in 1..=count {
    body = json.object().put("id", "A-{number}").put("from", "2026-01").finish()
    expect secretary.post("/apartments", body).status() == 201
  }

  expect define_head(treasurer, "upkeep", `{"method":{"type":"rate","rate":1000}}`).status() == 201
  Officers { treasurer, secretary }
}

// A-1 and on, with these areas from January 2026. There are no heads yet.
pub fn set_up_areas(areas: [Int]) -> Officers {
  (treasurer, secretary) = (appoint("tara", :treasurer), appoint("sam", :secretary))
  expect treasurer.post("/fields", `{"name":"area","kind":"number"}`).status() == 201
  for i, area in areas {
    body = `{"id":"ID","from":"2026-01","details":{"area":AREA}}`.replace("AREA", "{area}")
    expect secretary.post("/apartments", body.replace("ID", "A-{i + 1}")).status() == 201
  }

  Officers { treasurer, secretary }
}
