// Interest on what's overdue, and how payments, corrections and new terms adjust it.
import json
import sim
import tasks
import server/scenarios { TestClient, kill, start }
import /src/main { with_server }
import ./steps {
  Officers, define_head, interest_at_18, issue, issue_and_outline, pay, reverse_payment, set_clock,
  set_details, set_interest, set_up_areas, set_up_flat_rate, water_terms,
}

test "the next run waits until the last month's due date has passed in Mumbai" with scenarios {
  sim.set_max_delay(0ms)  // This needs the very first moment of a day.
  with_server(() => {
    set_clock("2026-01-15T12:00:00+05:30")
    treasurer = set_up_flat_rate().treasurer
    _ = set_interest(treasurer)
    _ = issue(treasurer, "2026-01")

    // January's run has fixed its due date.
    _ = set_interest(treasurer, `{"percent":18,"due_day":5}`)
    set_clock("2026-01-15T23:59:58+05:30")
    previews = ["/previews/2026-02", "/previews/2026-02/bills/A-1"]
    for refusal in previews.map(path => treasurer.get(path)) + [issue(treasurer, "2026-02")] {
      expect refusal.status() == 409 and refusal.text_at("error") == "not_yet_due"
    }

    expect issue(treasurer, "2026-01").text_at("error") == "already_issued"
    expect issue(treasurer, "2026-03").text_at("error") == "earlier_month_first"

    set_clock("2026-01-16T00:00:00+05:30")
    for path in previews { expect treasurer.get(path).status() == 200 }
    expect issue(treasurer, "2026-02").status() == 201
    expect treasurer.get("/apartments/A-1/bills/2026-01").text_at("due_date") == "2026-01-15"
    expect treasurer.get("/apartments/A-1/bills/2026-02").text_at("due_date") == "2026-02-05"
  })
}

test "the next run doesn't wait for a month that bears no interest" with scenarios {
  has_terms = each(true, false)
  with_server(() => {
    set_clock("2026-01-15T12:00:00+05:30")
    treasurer = set_up_flat_rate().treasurer
    if has_terms { _ = set_interest(treasurer, `{"percent":0,"due_day":15}`) }
    _ = treasurer.put("/interest/from/2026-02", interest_at_18)
    _ = issue(treasurer, "2026-01")
    expect treasurer.get("/previews/2026-02").status() == 200
    expect issue(treasurer, "2026-02").status() == 201
  })
}

test "a bill that's issued late bears interest, unless its month's percent is 0" with scenarios {
  with_server(() => {
    set_clock("2026-03-20T12:00:00+05:30")
    treasurer = set_up_flat_rate().treasurer
    _ = set_interest(treasurer, `{"percent":0,"due_day":15}`)
    _ = treasurer.put("/interest/from/2026-02", interest_at_18)
    _ = issue(treasurer, "2026-01")
    expect issue_and_outline(treasurer, "2026-02", 1) == ["payable 2000.00"]
    expect issue_and_outline(treasurer, "2026-03", 1) == ["interest 30.00, payable 3030.00"]
  })
}

test "interest of over ₹100 crore refuses the run, as any line does" with scenarios {
  with_server(() => {
    treasurer = set_up_flat_rate().treasurer
    for i in 0..60 {
      _ = define_head(treasurer, "head_{i}", `{"method":{"type":"rate","rate":1000000000}}`)
    }

    _ = set_interest(treasurer, `{"percent":20,"due_day":15,"exempt_apartments":["A-2","A-3"]}`)
    _ = issue(treasurer, "2026-01")
    expect issue(treasurer, "2026-02").body
      == `{"error":"too_large","message":"The head late-interest can't be charged for 2026-02, `
        + `because a line would be over ₹100 crore."}`

    _ = pay(treasurer, "A-1", "1000", "2026-01-15")
    expect issue_and_outline(treasurer, "2026-02")[0].starts_with("interest 1000000000.00,")
  })
}

// A-1 pays January's bill on its due date, A-2 a day late and A-3 not at all. February is issued.
fn set_up_late_payers() -> Officers {
  officers = set_up_flat_rate()
  treasurer = officers.treasurer
  expect set_interest(treasurer).status() == 200
  expect issue(treasurer, "2026-01").status() == 201
  expect pay(treasurer, "A-1", "1000", "2026-01-15").int_at("receipt") == 1
  expect pay(treasurer, "A-2", "1000", "2026-01-16").int_at("receipt") == 2
  expect issue_and_outline(treasurer, "2026-02")
    == ["payable 1000.00", "interest 15.00, payable 1015.00", "interest 15.00, payable 2015.00"]
  officers
}

test "what's unpaid on the due date bears a month's interest" with scenarios {
  with_server(() => {
    treasurer = set_up_late_payers().treasurer
    for (id, total) in [("A-1", "1000.00"), ("A-2", "1015.00"), ("A-3", "1015.00")] {
      bill = treasurer.get("/apartments/{id}/bills/2026-02")
      expect bill.text_at("due_date") == "2026-02-15" and bill.json_at("total") == total
      expect bill.json_at("previous_balance") == "1000.00"
    }

    expect treasurer.get("/apartments/A-2/bills/2026-02").json_at("lines.1")
      == `{"head":"late-interest","label":"Interest","amount":15.00,"working":`
        + `{"type":"interest","overdue":1000.00,"percent":18.0000,"due_date":"2026-01-15"}}`
    expect treasurer.get("/apartments/A-2/bills/2026-02/text")
      .contains("₹1,000.00 was overdue after 2026-01-15. This is a month's interest at 18% a year.")
    run = treasurer.get("/runs/2026-02")
    expect run.json_at("heads.late-interest") == "30.00" and run.json_at("total") == "3030.00"
  })
}

test "a bounced cheque and an overlooked payment each adjust the interest once" with scenarios {
  with_server(() => {
    treasurer = set_up_late_payers().treasurer
    _ = pay(treasurer, "A-3", "500", "2026-02-10")
    expect pay(treasurer, "A-2", "1015", "2026-02-15").int_at("receipt") == 4
    _ = pay(treasurer, "A-1", "3000", "2026-02-01")
    expect issue_and_outline(treasurer, "2026-03")
      == ["payable -1000.00", "payable 1000.00", "interest 22.73, payable 2537.73"]
    expect treasurer.get("/apartments/A-3/bills/2026-03").json_at("lines.1.working")
      == `{"type":"interest","overdue":1515.00,"percent":18.0000,"due_date":"2026-02-15"}`

    paths = List.filled_by(9, i => "/apartments/A-{i / 3 + 1}/bills/2026-0{i % 3 + 1}")
    earlier = paths.map(path => treasurer.get(path).body)
    expect reverse_payment(treasurer, 4).status() == 201
    _ = pay(treasurer, "A-3", "1000", "2026-01-10")
    expect treasurer.get("/apartments/A-2/account").json_at("balance") == "2015.00"
    kill()
    start([])

    expect issue_and_outline(treasurer, "2026-04") == [
      "payable 0.00",
      "interest 30.23, late-interest 2026-03 15.23, payable 3060.46",
      "interest 22.50, late-interest 2026-02 -15.00, late-interest 2026-03 -15.23, payable 2530.00",
    ]
    expect treasurer.get("/apartments/A-2/bills/2026-04").json_at("payments")
      == `[{"receipt":4,"date":"2026-02-15","amount":-1015.00}]`
    expect treasurer.get("/arrears").body
      == `{"apartments":[{"id":"A-2","balance":3060.46},{"id":"A-3","balance":2530.00}],`
        + `"total":5590.46}`
    expect paths.map(path => treasurer.get(path).body) == earlier
    for id in ["A-1", "A-2", "A-3"] {
      may = treasurer.get("/previews/2026-05/bills/{id}")
      expect may.json_at("adjustments") == "[]" and may.json_at("payments") == "[]"
    }
  })
}

test "a payment that's dated a year early gives back interest, until it's put right"
    with scenarios {
  with_server(() => {
    treasurer = set_up_flat_rate(1).treasurer
    _ = set_interest(treasurer)
    for month in ["2026-01", "2026-02", "2026-03"] { _ = issue(treasurer, month) }
    _ = pay(treasurer, "A-1", "3045", "2025-03-10")
    expect issue_and_outline(treasurer, "2026-04", 1)
      == ["late-interest 2026-02 -15.00, late-interest 2026-03 -30.00, payable 955.00"]

    _ = reverse_payment(treasurer, 1)
    _ = pay(treasurer, "A-1", "3045", "2026-03-10")
    expect issue_and_outline(treasurer, "2026-05", 1) == [
      "interest 15.00, late-interest 2026-02 15.00, late-interest 2026-03 30.00, payable 2015.00",
    ]
  })
}

test "a payment clears backdated interest as if it had been billed on time" with scenarios {
  with_server(() => {
    treasurer = set_up_flat_rate(1).treasurer
    for month in ["2026-01", "2026-02"] { _ = issue(treasurer, month) }
    _ = pay(treasurer, "A-1", "2000", "2026-02-01")
    _ = set_interest(treasurer)
    expect issue_and_outline(treasurer, "2026-03", 1)
      == ["interest 0.23, late-interest 2026-02 15.00, payable 1015.23"]
    expect treasurer.get("/apartments/A-1/bills/2026-03/text")
      .contains("₹15.00 was overdue after 2026-02-28.")
  })
}

test "a payment and a reversal that race with a run are each on just one bill" with scenarios {
  with_server(() => {
    treasurer = set_up_late_payers().treasurer
    replies = simulate(only: [], () => tasks.map_index(3, i => match i {
      0 => issue(treasurer, "2026-03")
      1 => pay(treasurer, "A-1", "400", "2026-01-10")
      else => reverse_payment(treasurer, 1)
    }))

    if replies[0].status() != 201 {
      expect replies[0].text_at("error") == "changed"
      expect issue(treasurer, "2026-03").status() == 201
    }

    expect issue(treasurer, "2026-04").status() == 201
    both = ["2026-03", "2026-04"].map(month => treasurer.get("/apartments/A-1/bills/{month}"))
    expect both.sum(it => it.int_at("payments.size")) == 2

    // In any order, the interest comes to 1.5% of ₹600, ₹1,600 and ₹2,600.
    expect both[1].json_at("payable") == "3672.00"
  })
}

fn change_terms_and_issue_march(officers: Officers) -> List<Text> {
  _ = set_interest(officers.treasurer, `{"percent":12,"due_day":5,"exempt_apartments":["A-2"]}`)
  _ = officers.secretary.patch("/apartments/A-3/from/2026-03", `{"billed":false}`)
  issue_and_outline(officers.treasurer, "2026-03")
}

test "new terms adjust past interest, and move no past due date" with scenarios {
  with_server(() => {
    officers = set_up_late_payers()
    expect change_terms_and_issue_march(officers) == [
      "interest 10.00, payable 2010.00",
      "late-interest 2026-02 -15.00, payable 2000.00",
      "interest 20.00, late-interest 2026-02 -5.00, payable 2030.00",
    ]

    march = officers.treasurer.get("/apartments/A-3/bills/2026-03")
    expect march.int_at("lines.size") == 1 and march.text_at("due_date") == "2026-03-05"
  })
}

test "a payment that's sent twice is recorded once, and is listed before its reversal"
    with scenarios {
  with_server(() => {
    officers = set_up_late_payers()
    _ = change_terms_and_issue_march(officers)
    treasurer = officers.treasurer
    seen = treasurer.get("/previews/2026-04").int_at("revision")
    keyed = treasurer.with_header("idempotency-key", "cheque")
    for _ in 0..2 {
      expect pay(keyed, "A-1", "70", "2026-03-01").int_at("receipt") == 3
    }

    stale =
      treasurer.post("/runs", json.object().put("month", "2026-04").put("revision", seen).finish())
    expect stale.status() == 409 and stale.text_at("error") == "changed"
    expect reverse_payment(treasurer, 3).status() == 201
    again = reverse_payment(treasurer, 3)
    expect again.status() == 409 and again.text_at("error") == "already_reversed"

    expect issue(treasurer, "2026-04").status() == 201
    expect treasurer.get("/apartments/A-1/bills/2026-04").json_at("payments")
      == `[{"receipt":3,"date":"2026-03-01","amount":70.00},`
        + `{"receipt":3,"date":"2026-03-01","amount":-70.00}]`
  })
}

// The society of `set_up_areas`, with interest at 18 percent.
fn set_up_with_interest(areas: [Int]) -> Officers {
  officers = set_up_areas(areas)
  expect set_interest(officers.treasurer).status() == 200
  officers
}

test "a correction that raises charges bears interest only from the bill that it's on"
    with scenarios {
  with_server(() => {
    Officers { treasurer, secretary } = set_up_with_interest([500, 500])
    _ = define_head(treasurer, "water", water_terms)
    for month in ["2026-01", "2026-02"] {
      _ = issue(treasurer, month)
      for id in ["A-1", "A-2"] { _ = pay(treasurer, id, "500", "{month}-10") }
    }

    _ = set_details(secretary, "A-1", `{"area":1500}`)
    expect issue_and_outline(treasurer, "2026-03", 2) == [
      "water 2026-01 250.00, water 2026-02 250.00, payable 1250.00",
      "water 2026-01 -250.00, water 2026-02 -250.00, payable -250.00",
    ]
    expect issue_and_outline(treasurer, "2026-04", 2)
      == ["interest 18.75, payable 2018.75", "payable 0.00"]
  })
}

// A-1's area of 500 is typed as 50000, so January's bill is ₹1,00,000. It pays ₹1,000 on time.
fn set_up_overcharge() -> Officers {
  officers = set_up_with_interest([50_000])
  _ = define_head(officers.treasurer, "upkeep", `{"method":{"type":"rate","rate":2,"per":"area"}}`)
  expect issue(officers.treasurer, "2026-01").status() == 201
  expect pay(officers.treasurer, "A-1", "1000", "2026-01-10").status() == 201
  officers
}

test "an overcharge that's corrected before the next run bears no interest" with scenarios {
  with_server(() => {
    Officers { treasurer, secretary } = set_up_overcharge()
    _ = set_details(secretary, "A-1", `{"area":500}`)
    preview = treasurer.get("/previews/2026-02/bills/A-1").body
    expect issue_and_outline(treasurer, "2026-02", 1)
      == ["upkeep 2026-01 -99000.00, payable 1000.00"]
    bill = treasurer.get("/apartments/A-1/bills/2026-02")
    expect bill.body == preview and bill.json_at("lines.0.amount") == "1000.00"
  })
}

test "interest on an overcharge is given back once, with the overcharge" with scenarios {
  with_server(() => {
    Officers { treasurer, secretary } = set_up_overcharge()
    expect issue_and_outline(treasurer, "2026-02", 1) == ["interest 1485.00, payable 200485.00"]
    _ = pay(treasurer, "A-1", "1000", "2026-02-10")
    _ = set_details(secretary, "A-1", `{"area":500}`)
    kill()
    start([])

    expect issue_and_outline(treasurer, "2026-03", 1) == [
      "upkeep 2026-01 -99000.00, upkeep 2026-02 -99000.00, late-interest 2026-02 -1485.00, "
        + "payable 1000.00",
    ]
    expect treasurer.get("/apartments/A-1/bills/2026-03").json_at("lines.0.amount") == "1000.00"
    expect treasurer.get("/previews/2026-04").json_at("corrections") == "[]"
  })
}

// What a bill's interest, which is at this position among its lines, was charged on.
fn overdue(officer: TestClient, id: Str, month: Str, line: Int = 1) -> Text {
  officer.get("/apartments/{id}/bills/{month}").json_at("lines.{line}.working.overdue")
}

test "a redistribution gives back interest to whoever was overcharged, until it's undone"
    with scenarios {
  with_server(() => {
    Officers { treasurer, secretary } = set_up_with_interest([500, 500])
    _ = define_head(treasurer, "water", water_terms)
    _ = issue(treasurer, "2026-01")
    expect issue_and_outline(treasurer, "2026-02", 2)
      .all(it => it == "interest 7.50, payable 1007.50")

    _ = set_details(secretary, "A-1", `{"area":1500}`)
    expect issue_and_outline(treasurer, "2026-03", 2) == [
      "interest 15.00, water 2026-01 250.00, water 2026-02 250.00, payable 2272.50",
      "interest 7.50, water 2026-01 -250.00, water 2026-02 -250.00, late-interest 2026-02 -3.75, "
        + "payable 761.25",
    ]
    expect ["A-1", "A-2"].map(id => overdue(treasurer, id, "2026-03")) == ["1000.00", "500.00"]

    _ = set_details(secretary, "A-1", `{"area":500}`)
    expect issue_and_outline(treasurer, "2026-04", 2) == [
      "interest 22.50, water 2026-01 -250.00, water 2026-02 -250.00, water 2026-03 -250.00, "
        + "payable 2045.00",
      "interest 11.25, water 2026-01 250.00, water 2026-02 250.00, late-interest 2026-02 3.75, "
        + "water 2026-03 250.00, late-interest 2026-03 7.50, payable 2033.75",
    ]
  })
}

test "corrections to different heads are added up before they count for interest" with scenarios {
  with_server(() => {
    treasurer = set_up_with_interest([500]).treasurer
    terms = `{"method":{"type":"rate","rate":RATE}}`
    for name in ["lift", "guard"] {
      _ = define_head(treasurer, name, terms.replace("RATE", "1000"))
    }

    _ = issue(treasurer, "2026-01")
    _ = treasurer.put("/heads/lift/from/2026-01", terms.replace("RATE", "600"))
    _ = treasurer.put("/heads/guard/from/2026-01", terms.replace("RATE", "1300"))
    expect issue_and_outline(treasurer, "2026-02", 1)
      == ["interest 28.50, guard 2026-01 300.00, lift 2026-01 -400.00, payable 3828.50"]
    expect overdue(treasurer, "A-1", "2026-02", line: 2) == "1900.00"
  })
}
