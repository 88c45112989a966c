// Previewing and issuing a month's bills, and adjusting the earlier ones.
import json
import tasks
import server/scenarios { TestClient }
import /src/main { with_server }
import ./steps {
  Officers, define_head, interest_at_18, issue, issue_and_outline, move_in, set_details,
  set_interest, set_up_flat_rate, set_up_heads, water_terms,
}

test "bills are issued in order, and a resident sees the working of their own" with scenarios {
  with_server(() => {
    Officers { treasurer, secretary } = set_up_heads()
    ann = move_in(secretary, "ann", "A-1")
    expect issue(secretary, "2026-01").status() == 403
    expect issue(treasurer, "2025-12").text_at("error") == "nothing_to_bill"
    expect issue(treasurer, "2072-01").text_at("error") == "too_early"
    expect issue(treasurer, "2026-01").status() == 201
    expect issue(treasurer, "2026-01").text_at("error") == "already_issued"
    expect issue(treasurer, "2026-03").text_at("error") == "earlier_month_first"
    expect secretary.get("/runs").int_at("runs.size") == 1

    expect ann.get("/apartments/A-1/bills").body == `{"bills":[{"month":"2026-01","total":295.00}]}`
    bill = ann.get("/apartments/A-1/bills/2026-01")
    expect bill.json_at("lines.0.working.divided_weight") == "2000.00"
    expect bill.json_at("lines.1.working.of") == `[{"head":"water","amount":250.00}]`
    expect ann.get("/apartments/A-1/bills/2026-01/text")
      .contains("Yours is ₹1,000.00 × 500 ÷ 2000.")
    expect ann.get("/apartments/A-1/bills/2026-02").status() == 404
    expect ann.get("/apartments/A-2/bills").status() == 404
    expect ann.get("/apartments/A-2/bills/2026-01").status() == 404
  })
}

test "a month that can't be worked out is refused, with the reason" with scenarios {
  with_server(() => {
    Officers { treasurer, secretary } = set_up_heads()
    _ = secretary.post("/apartments", `{"id":"C-1","from":"2026-01"}`)
    expect issue(treasurer, "2026-01").body
      == `{"error":"missing_detail","message":`
        + `"The head water can't be charged for 2026-01, because C-1 has no area."}`

    _ = set_details(secretary, "C-1", `{"area":1}`)
    _ = treasurer.put(
      "/heads/water/from/2026-01",
      `{"method":{"type":"share","total":1000},"cap":249.99}`,
    )
    expect issue(treasurer, "2026-01").text_at("error") == "cap_too_low"
    expect treasurer.get("/runs").int_at("runs.size") == 0
  })
}

test "a refusal names the run's own month ahead of an issued one" with scenarios {
  with_server(() => {
    Officers { treasurer, secretary } = set_up_heads()
    _ = issue(treasurer, "2026-01")
    _ = secretary.post("/apartments", `{"id":"C-1","from":"2026-01"}`)
    expect issue(treasurer, "2026-02").contains("can't be charged for 2026-02")
    _ = secretary.patch("/apartments/C-1/from/2026-02", `{"details":{"area":1}}`)
    expect issue(treasurer, "2026-02").contains("can't be charged for 2026-01")
  })
}

test "a refusal names an issued month ahead of interest that's too large" with scenarios {
  with_server(() => {
    Officers { treasurer, secretary } = set_up_flat_rate(1)
    for i in 0..60 {
      _ = define_head(treasurer, "head_{i}", `{"method":{"type":"rate","rate":1000000000}}`)
    }

    _ = set_interest(treasurer, `{"percent":21,"due_day":15}`)
    _ = issue(treasurer, "2026-01")
    _ = treasurer.post("/fields", `{"name":"area","kind":"number"}`)
    _ = define_head(treasurer, "water", `{"method":{"type":"rate","rate":1,"per":"area"}}`)
    _ = secretary.patch("/apartments/A-1/from/2026-02", `{"details":{"area":500}}`)
    for refusal in [treasurer.get("/previews/2026-02"), issue(treasurer, "2026-02")] {
      expect refusal.status() == 409 and refusal.text_at("error") == "missing_detail"
      expect refusal.text_at("message")
        == "The head water can't be charged for 2026-01, because A-1 has no area."
    }

    _ = set_details(secretary, "A-1", `{"area":500}`)
    for refusal in [treasurer.get("/previews/2026-02"), issue(treasurer, "2026-02")] {
      expect refusal.status() == 409 and refusal.text_at("error") == "too_large"
    }
  })
}

test "a backdated correction leaves the issued bill alone, and is adjusted once" with scenarios {
  with_server(() => {
    Officers { treasurer, secretary } = set_up_heads()
    ann = move_in(secretary, "ann", "A-1")
    _ = issue(treasurer, "2026-01")
    january = ann.get("/apartments/A-1/bills/2026-01").body

    // This one sorts before the others, and was left out by mistake.
    _ = secretary.post("/apartments", `{"id":"A-0","from":"2026-01","details":{"area":500}}`)
    _ = treasurer.patch("/heads/water", `{"label":"Water"}`)
    for month in ["2026-02", "2026-03"] { expect issue(treasurer, month).status() == 201 }

    expect ann.get("/apartments/A-1/bills/2026-01").body == january
    february = ann.get("/apartments/A-1/bills/2026-02")
    expect february.json_at("adjustments.0")
      == `{"month":"2026-01","head":"water","label":"Water",`
        + `"amount":-50.00,"charged":250.00,"due":200.00,"working":{"type":"share","total":1000.00,`
        + `"by":"area","weight":500.00,"is_capped":false,"divided":1000.00,"divided_weight":2500.00}}`
    expect february.json_at("adjustments.1.amount") == "-9.00"
    expect february.json_at("total") == "177.00"
    expect treasurer.get("/apartments/A-0/bills/2026-02").json_at("total") == "472.00"
    expect ann.get("/apartments/A-1/bills/2026-03").int_at("adjustments.size") == 0
  })
}

test "a head that's stopped is refunded with no working, and counts as 0 in a percentage"
    with scenarios {
  with_server(() => {
    treasurer = set_up_flat_rate(1).treasurer
    _ = define_head(
      treasurer,
      "tax",
      `{"method":{"type":"percent","percent":10,"of":["upkeep"]},"cap":80}`,
    )
    _ = issue(treasurer, "2026-01")
    _ = treasurer.put("/heads/upkeep/from/2026-01", `{"method":{"type":"stopped"}}`)
    expect issue_and_outline(treasurer, "2026-02", 1)
      == ["upkeep 2026-01 -1000.00, tax 2026-01 -80.00, payable 0.00"]

    bill = treasurer.get("/apartments/A-1/bills/2026-02")
    expect bill.int_at("lines.size") == 1
    expect bill.text_at("lines.0.head") == "tax" and bill.json_at("lines.0.amount") == "0.00"
    expect bill.json_at("adjustments.0")
      == `{"month":"2026-01","head":"upkeep","label":"The upkeep charge",`
        + `"amount":-1000.00,"charged":1000.00,"due":0.00}`
    expect bill.json_at("adjustments.1.cap") == "80.00"
    expect bill.json_at("adjustments.1.working.of") == `[{"head":"upkeep","amount":0.00}]`
  })
}

test "a preview shows what will be issued, and its revision guards against changes" with scenarios {
  with_server(() => {
    Officers { treasurer, secretary } = set_up_heads()
    ann = move_in(secretary, "ann", "A-1")
    _ = issue(treasurer, "2026-01")
    stale = treasurer.get("/previews/2026-02").int_at("revision")
    _ = set_details(secretary, "B-1", `{"area":500}`)
    body = `{"month":"2026-02","revision":N}`
    expect treasurer.post("/runs", body.replace("N", "{stale}")).text_at("error") == "changed"

    preview = secretary.get("/previews/2026-02")
    expect preview.json_at("heads") == `{"water":1000.00,"tax":180.00}`
    expect preview.json_at("corrections.1")
      == `{"month":"2026-01","head":"water","apartments":3,"net":0.00}`
    expect preview.json_at("bills") == `{"A-1":491.68,"A-2":491.66,"B-1":196.66}`
    bill = treasurer.get("/previews/2026-02/bills/A-1").body
    for path in ["/previews/2026-02", "/previews/2026-02/bills/A-1", "/runs/2026-01"] {
      expect ann.get(path).status() == 403
    }

    expect treasurer.post("/runs", body.replace("N", preview.json_at("revision"))).status() == 201
    expect ann.get("/apartments/A-1/bills/2026-02").body == bill
    run = treasurer.get("/runs/2026-02")
    for part in ["total", "heads", "corrections", "bills"] {
      expect run.json_at(part) == preview.json_at(part)
    }

    expect treasurer.get("/previews/2026-02").text_at("error") == "already_issued"
  })
}

test "every kind of edit makes an earlier draft stale" with scenarios {
  with_server(() => {
    Officers { treasurer, secretary } = set_up_heads()
    for (officer, method, path, body) in [
      (secretary, "POST", "/apartments", `{"id":"C-1","from":"2026-01","details":{"area":1}}`),
      (secretary, "PATCH", "/apartments/C-1/from/2026-01", `{"details":{"area":2}}`),
      (secretary, "PATCH", "/apartments/C-1/from/2026-01", `{"billed":false}`),
      (treasurer, "POST", "/heads", `{"name":"gas","label":"Gas","from":"2026-01","terms":TERMS}`),
      (treasurer, "PATCH", "/heads/gas", `{"label":"Piped gas"}`),
      (treasurer, "PUT", "/heads/tax/from/2026-01", "TERMS"),
      (treasurer, "DELETE", "/heads/tax/from/2026-01", ""),
      (treasurer, "POST", "/apartments/A-1/payments", `{"amount":1,"date":"2026-01-15"}`),
      (treasurer, "POST", "/payments/1/reversal", `{"reason":"Bounced"}`),
      (treasurer, "PUT", "/interest/from/2026-01", interest_at_18),
      (treasurer, "DELETE", "/interest/from/2026-01", ""),
    ] {
      seen = treasurer.get("/previews/2026-01").int_at("revision")
      expect officer.call(method, path, body.replace("TERMS", water_terms)).status() < 300
      stale = json.object().put("month", "2026-01").put("revision", seen).finish()
      expect treasurer.post("/runs", stale).text_at("error") == "changed"
    }
  })
}

// All that A-1 has been charged for January's water, on whichever bills.
fn january_water(treasurer: TestClient) -> List<Text> {
  january = treasurer.get("/apartments/A-1/bills/2026-01")
  var amounts: List<Text> = [january.json_at("lines.0.amount")]
  for month in ["2026-02", "2026-03"] {
    bill = treasurer.get("/apartments/A-1/bills/{month}")
    if bill.int_at("adjustments.size") > 0 { amounts.push(bill.json_at("adjustments.0.amount")) }
  }

  amounts
}

test "two runs and a correction at once give one set of bills, and one adjustment" with scenarios {
  with_server(() => {
    Officers { treasurer, secretary } = set_up_heads()
    _ = issue(treasurer, "2026-01")
    replies = simulate(only: [], () => tasks.map_index(3, i => {
      if i == 1 {
        set_details(secretary, "A-1", `{"area":1500}`)
      } else {
        issue(treasurer, "2026-02")
      }
    }))

    // A run that the correction overtook is refused, and is tried again.
    issued = replies.count(reply => reply.status() == 201)
    expect issued <= 1 and replies[1].status() == 200
    expect issue(treasurer, "2026-02").status() == if issued == 1 { 409 } else { 201 }
    expect issue(treasurer, "2026-03").status() == 201
    expect january_water(treasurer) == ["250.00", "250.00"]
  })
}

test "whatever fails, a run is saved whole or not at all, and a retry doesn't repeat it"
    with scenarios {
  with_server(() => {
    Officers { treasurer, secretary } = set_up_heads()
    _ = issue(treasurer, "2026-01")
    _ = set_details(secretary, "A-1", `{"area":1500}`)
    keyed = treasurer.with_header("idempotency-key", "february")
    reply = simulate(() => issue(keyed, "2026-02"))

    run = treasurer.get("/runs/2026-02")
    if reply.end is :status(201) { expect run.status() == 200 }
    if run.status() == 200 { expect run.json_at("total") == "1180.00" }
    expect treasurer.get("/apartments/B-1/bills/2026-02").status() == run.status()

    expect issue(keyed, "2026-02").status() == 201
    expect issue(treasurer, "2026-03").status() == 201
    expect january_water(treasurer) == ["250.00", "250.00"]
  })
}
