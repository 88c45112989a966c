// Heads and interest in whole rupees.
import json
import server/scenarios { TestClient, kill, start }
import /src/main { with_server }
import /src/routes/bills
import ./steps {
  Officers, define_head, interest_at_18, issue, issue_and_outline, pay, set_details, set_interest,
  set_up_areas,
}

const sinking_terms = `{"method":{"type":"rate","rate":0.5208,"per":"area"},"whole_rupees":true}`

// A-1 to A-4, which pay into a sinking fund in whole rupees from January 2026.
fn set_up_sinking_fund() -> Officers {
  officers = set_up_areas([450, 650, 625, 673])
  expect define_head(officers.treasurer, "sinking", sinking_terms).status() == 201
  officers
}

// What each of the four bills has for one head: its line, and then any adjustments.
fn amounts_for(officer: TestClient, head: Str, month: Str) -> List<Text> {
  List.filled_by(4, i => {
    bill = json.decode<bills.BillView>(officer.get("/apartments/A-{i + 1}/bills/{month}").body)
    lines = bill.lines.filter(it => it.head == head).map(it => "{it.amount}")
    (lines + bill.adjustments.filter(it => it.head == head).map(it => "{it.amount}")).join(" ")
  })
}

test "a rate in whole rupees is rounded once, and says so" with scenarios {
  with_server(() => {
    treasurer = set_up_sinking_fund().treasurer
    expect treasurer.get("/previews/2026-01").json_at("total") == "1249.00"
    _ = issue(treasurer, "2026-01")
    expect amounts_for(treasurer, "sinking", "2026-01") == ["234.00", "339.00", "326.00", "350.00"]
    expect treasurer.get("/runs/2026-01").json_at("total") == "1249.00"
    for i in 1..=4 {
      path = "/apartments/A-{i}/bills/2026-01"
      expect treasurer.get(path).json_at("lines.0.whole_rupees") == "true"
      expect treasurer.get("{path}/text").contains("in whole rupees")
    }

    bill = treasurer.get("/apartments/A-1/bills/2026-01")
    expect bill.json_at("lines.0.working.before_cap") == "234.00"
  })
}

test "a percentage is of rounded lines, and is in whole rupees only by its own terms"
    with scenarios {
  with_server(() => {
    treasurer = set_up_sinking_fund().treasurer
    _ = issue(treasurer, "2026-01")
    for body in [
      `{"name":"gst","label":"GST","from":"2026-02",`
        + `"terms":{"method":{"type":"percent","percent":18,"of":["sinking"]}}}`,
      `{"name":"repairs","label":"Repairs","from":"2026-02","terms":{"whole_rupees":true,`
        + `"method":{"type":"percent","percent":150,"of":["sinking"]},"exempt_apartments":["A-4"]}}`,
    ] {
      expect treasurer.post("/heads", body).status() == 201
    }

    _ = issue(treasurer, "2026-02")
    expect amounts_for(treasurer, "gst", "2026-02") == ["42.12", "61.02", "58.68", "63.00"]
    expect amounts_for(treasurer, "repairs", "2026-02") == ["351.00", "509.00", "489.00", "0.00"]
    expect treasurer.get("/runs/2026-02").json_at("corrections") == "[]"
    for (id, marked) in [("A-1", 2), ("A-4", 1)] {
      path = "/apartments/{id}/bills/2026-02"
      expect treasurer.get(path).body.count("whole_rupees") == marked
      expect treasurer.get("{path}/text").body.count("in whole rupees") == marked
    }
  })
}

test "a correction under whole rupees is adjusted only if it changes the rupee" with scenarios {
  with_server(() => {
    Officers { treasurer, secretary } = set_up_sinking_fund()
    _ = issue(treasurer, "2026-01")
    _ = set_details(secretary, "A-1", `{"area":451}`)
    _ = set_details(secretary, "A-2", `{"area":651}`)
    kill()
    start([])

    _ = issue(treasurer, "2026-02")
    expect amounts_for(treasurer, "sinking", "2026-02")
      == ["235.00 1.00", "339.00", "326.00", "350.00"]
    path = "/apartments/A-1/bills/2026-02"
    expect treasurer.get(path).json_at("adjustments.0.whole_rupees") == "true"
    expect treasurer.get("{path}/text").body.count("in whole rupees") == 2
  })
}

test "a head's whole_rupees is true or false, and is shown only if it's true" with scenarios {
  with_server(() => {
    treasurer = set_up_sinking_fund().treasurer
    for wrong in ["2", `"maybe"`, "null"] {
      terms = sinking_terms.replace("true", wrong)
      expect treasurer.put("/heads/sinking/from/2026-01", terms).status() == 400
      expect define_head(treasurer, "other", terms).status() == 400
    }

    shown = `[{"from":"2026-01","value":{"method":{"type":"rate","rate":0.5208,"per":"area"},`
      + `"only_if":[],"exempt_if":[],"exempt_apartments":[]`
    expect treasurer.get("/heads").int_at("heads.size") == 1
    expect treasurer.get("/heads/sinking").json_at("terms") == shown + `,"whole_rupees":true}}]`
    unset = treasurer.put("/heads/sinking/from/2026-01", sinking_terms.replace("true", "false"))
    expect unset.json_at("terms") == shown + `}}]`
  })
}

test "interest is in whole rupees by the overdue month's terms, which can be corrected"
    with scenarios {
  with_server(() => {
    treasurer = set_up_sinking_fund().treasurer
    _ = set_interest(treasurer, `{"percent":18,"due_day":15,"whole_rupees":true}`)
    _ = treasurer.put("/interest/from/2026-02", interest_at_18)
    shown = `{"percent":18.0000,"due_day":15,"exempt_apartments":[]`
    expect treasurer.get("/interest").json_at("terms.0.value") == shown + `,"whole_rupees":true}`
    expect treasurer.get("/interest").json_at("terms.1.value") == shown + `}`

    _ = issue(treasurer, "2026-01")
    for (id, amount) in [("A-1", "201"), ("A-2", "239"), ("A-3", "326")] {
      _ = pay(treasurer, id, amount, "2026-01-10")
    }

    expect issue_and_outline(treasurer, "2026-02", 4) == [
      "payable 267.00",
      "interest 2.00, payable 441.00",
      "payable 326.00",
      "interest 5.00, payable 705.00",
    ]
    february = "/apartments/A-2/bills/2026-02"
    expect treasurer.get(february).json_at("lines.1.whole_rupees") == "true"
    expect treasurer.get("{february}/text").contains("interest at 18% a year, in whole rupees.")

    _ = set_interest(treasurer, `{"percent":18,"due_day":15,"whole_rupees":false}`)
    _ = issue(treasurer, "2026-03")
    expect amounts_for(treasurer, "late-interest", "2026-03")
      == ["4.01 0.50", "6.59 -0.50", "4.89", "10.50 0.25"]
    march = treasurer.get("/apartments/A-2/bills/2026-03")
    expect march.text_at("adjustments.0.month") == "2026-02"
    expect march.body.count("whole_rupees") == 1  // That's the sinking fund's.
  })
}
