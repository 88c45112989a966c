// Setting and withdrawing the dated terms of heads and of interest.
import server/scenarios { Reply }
import /src/main { with_server }
import ./steps {
  Officers, define_head, interest_at_18, move_in, set_interest, set_up_flat_rate, set_up_society,
  tax_terms, water_terms,
}

test "a head's terms are set from a month, and can be withdrawn" with scenarios {
  with_server(() => {
    Officers { treasurer, secretary } = set_up_society()
    expect define_head(secretary, "water", water_terms).status() == 403
    expect define_head(treasurer, "water", water_terms).status() == 201
    expect define_head(treasurer, "water", water_terms).status() == 409

    _ = treasurer.put("/heads/water/from/2026-04", `{"method":{"type":"stopped"}}`)
    expect secretary.get("/heads/water").text_at("terms.1.value.method.type") == "stopped"
    expect treasurer.delete("/heads/water/from/2026-04").int_at("terms.size") == 1
    expect treasurer.delete("/heads/water/from/2026-04").status() == 404

    expect treasurer.patch("/heads/water", `{"label":"two\nlines"}`).status() == 400
    expect treasurer.patch("/heads/water", `{"label":"पाणी"}`).status() == 200
    expect secretary.get("/heads").json_at("heads") == `[{"name":"water","label":"पाणी"}]`
  })
}

test "terms that name the wrong thing are refused" with scenarios {
  with_server(() => {
    treasurer = set_up_society().treasurer
    _ = define_head(treasurer, "water", water_terms)
    for (terms, input) in [
      (`{"method":{"type":"rate","rate":1,"per":"lifts"}}`, "method.per"),
      (`{"method":{"type":"rate","rate":-1}}`, "method.rate"),
      (`{"method":{"type":"share","total":1,"by":"lifts"}}`, "method.by"),
      (`{"method":{"type":"share","total":0.001}}`, "method.total"),
      (`{"method":{"type":"percent","percent":1,"of":["gas"]}}`, "method.of"),
      (`{"method":{"type":"percent","percent":1,"of":["water","water"]}}`, "method.of"),
      (`{"method":{"type":"rate","rate":1},"only_if":["area"]}`, "only_if"),
      (`{"method":{"type":"rate","rate":1},"exempt_if":["lifts"]}`, "exempt_if"),
      (`{"method":{"type":"rate","rate":1},"exempt_apartments":["C-1"]}`, "exempt_apartments"),
    ] {
      refusal = treasurer.put("/heads/water/from/2026-02", terms)
      expect refusal.status() == 400 and refusal.text_at("field") == input
    }
  })
}

test "no edit makes a head a percentage of itself, in any month" with scenarios {
  with_server(() => {
    treasurer = set_up_society().treasurer
    _ = define_head(treasurer, "water", water_terms)
    _ = define_head(treasurer, "tax", tax_terms)
    of_tax = tax_terms.replace("water", "tax")
    expect treasurer.put("/heads/tax/from/2026-02", of_tax).text_at("error") == "circular"
    expect treasurer.put("/heads/water/from/2025-01", of_tax).status() == 200
    expect treasurer.delete("/heads/water/from/2026-01").text_at("error") == "circular"

    // Once the tax has stopped, water may depend on it.
    expect treasurer.put("/heads/water/from/2026-06", of_tax).text_at("error") == "circular"
    _ = treasurer.put("/heads/tax/from/2026-06", `{"method":{"type":"stopped"}}`)
    expect treasurer.put("/heads/water/from/2026-06", of_tax).status() == 200
  })
}

test "interest's terms are checked, are set from a month, and can be withdrawn" with scenarios {
  with_server(() => {
    Officers { treasurer, secretary } = set_up_flat_rate()
    for (terms, input) in [
      (`{"percent":21.0001,"due_day":15}`, "percent"),
      (`{"percent":-1,"due_day":15}`, "percent"),
      (`{"percent":0.00001,"due_day":15}`, "percent"),
      (`{"percent":18,"due_day":0}`, "due_day"),
      (`{"percent":18,"due_day":29}`, "due_day"),
      (`{"percent":18,"due_day":15,"exempt_apartments":["C-1"]}`, "exempt_apartments"),
      (`{"percent":18,"due_day":15,"whole_rupees":2}`, "whole_rupees"),
      (`{"percent":18,"due_day":15,"whole_rupees":"maybe"}`, "whole_rupees"),
    ] {
      refusal = set_interest(treasurer, terms)
      expect refusal.status() == 400 and refusal.text_at("field") == input
    }

    expect set_interest(secretary).status() == 403
    expect secretary.get("/interest").body == `{"terms":[]}`
    terms = `{"percent":21.0000,"due_day":28,"exempt_apartments":["A-2"]}`
    expect set_interest(treasurer, terms).status() == 200
    expect secretary.get("/interest").body == `{"terms":[{"from":"2026-01","value":` + terms + `}]}`
    expect move_in(secretary, "ann", "A-1").get("/interest").status() == 403

    expect secretary.delete("/interest/from/2026-01").status() == 403
    expect treasurer.delete("/interest/from/2026-01").body == `{"terms":[]}`
    expect treasurer.delete("/interest/from/2026-01").status() == 404
  })
}

// Sets A-1's area, the upkeep and interest from January of that year.
fn set_each(officers: Officers, year: Int) -> List<Reply> {
  [
    officers.secretary.patch("/apartments/A-1/from/{year}-01", `{"details":{"area":1}}`),
    officers.treasurer.put("/heads/upkeep/from/{year}-01", `{"method":{"type":"rate","rate":1}}`),
    officers.treasurer.put("/interest/from/{year}-01", interest_at_18),
  ]
}

test "a detail, a head or interest has at most 600 dated entries" with scenarios {
  set_time_limit(120s)
  with_server(() => {
    officers = set_up_flat_rate(1)
    Officers { treasurer, secretary } = officers
    _ = treasurer.post("/fields", `{"name":"area","kind":"number"}`)
    for year in 2026..=2625 {
      expect set_each(officers, year).all(it => it.status() == 200)
    }

    refusals = set_each(officers, 2626)
    expect refusals.all(it => it.status() == 409 and it.text_at("error") == "too_many")
    expect refusals.map(it => it.text_at("message")) == [
      "a detail has at most 600 entries",
      "a head has at most 600 entries",
      "interest has at most 600 entries",
    ]

    // An entry can still be replaced, and one that isn't there gets its usual answer.
    expect set_each(officers, 2625).all(it => it.status() == 200)
    expect treasurer.delete("/heads/upkeep/from/2026-02").status() == 404
    expect treasurer.delete("/interest/from/2026-02").status() == 404
    before = secretary.get("/apartments/A-1").body
    expect secretary.patch("/apartments/A-1/from/2026-02", `{"details":{"area":null}}`).status()
      == 200
    expect secretary.get("/apartments/A-1").body == before
  })
}
