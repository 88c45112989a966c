import json
import ./examples { month, record, set_terms, three_apartments }

// Each head's amounts, in the order of a bill's lines.
fn due(society: Society, number: Int) -> Text {
  sheet = work_out(society, month(number))
  columns = sheet.order.map(position => {
    amounts = List.filled_by(society.apartments.size, row => "{sheet.amount(position, row)}")
    "{society.heads[position].0} {amounts.join(" ")}"
  })

  columns.join(", ")
}

test "a percentage follows its lines, after their exemptions and caps" {
  var society = three_apartments()
  set_terms(
    edit society,
    "upkeep",
    1,
    `{"method":{"type":"rate","rate":2.5,"per":"area"},"cap":2000}`,
  )
  set_terms(
    edit society,
    "letting",
    1,
    `{"method":{"type":"percent","percent":10,"of":["upkeep"]},"only_if":["let_out"]}`,
  )
  set_terms(
    edit society,
    "gst",
    1,
    `{"method":{"type":"percent","percent":18,"of":["upkeep","letting"]}}`,
  )
  expect due(society, 1)
    == "upkeep 1250.00 1250.00 2000.00, letting 0.00 125.00 0.00, gst 225.00 247.50 360.00"

  sheet = work_out(society, month(1))
  expect sheet.line(1, 0)?.working == some(:exempt(Exemption { flag: "let_out", value: false }))
  expect sheet.line(0, 1)?.working is some(:percent(working))
    and working.base == 1_375
    and working.of
      == [Part { head: "upkeep", amount: 1_250 }, Part { head: "letting", amount: 125 }]
}

test "a share is divided among those who are billed and aren't exempt" {
  var society = three_apartments()
  set_terms(edit society, "lift", 2, `{"method":{"type":"share","total":100}}`)
  set_terms(
    edit society,
    "lift",
    3,
    `{"method":{"type":"share","total":100,"by":"area"},"exempt_if":["let_out"]}`,
  )
  set_terms(
    edit society,
    "lift",
    4,
    `{"method":{"type":"share","total":100},"exempt_apartments":["A-1"]}`,
  )
  society.apartments[2].1.billed.set(month(5), false)
  set_terms(edit society, "lift", 6, `{"method":{"type":"stopped"}}`)

  expect due(society, 1) == "lift 0.00 0.00 0.00"
  expect due(society, 2) == "lift 33.34 33.33 33.33"
  expect due(society, 3) == "lift 33.33 0.00 66.67"
  expect due(society, 4) == "lift 0.00 50.00 50.00"
  expect due(society, 5) == "lift 0.00 100.00 0.00"
  expect work_out(society, month(5)).line(0, 2) is none
  expect work_out(society, month(6)).line(0, 1) is none
}

test "a capped share's working shows what was left for the others" {
  var society = three_apartments()
  set_terms(
    edit society,
    "water",
    1,
    `{"method":{"type":"share","total":1000,"by":"area"},"cap":400}`,
  )
  sheet = work_out(society, month(1))
  expect json.encode(sheet.line(0, 0))
    == `{"head":"water","label":"WATER","amount":300.00,"cap":400.00,`
      + `"working":{"type":"share","total":1000.00,"by":"area","weight":500.00,"is_capped":false,`
      + `"divided":600.00,"divided_weight":1000.00}}`
  expect sheet.line(0, 2)?.working is some(:share(working)) and working.is_capped
}

test "a missing detail isn't taken for zero, unless the apartment doesn't pay" {
  var society = three_apartments()
  record(edit society, 1, "area", 1, none)
  set_terms(edit society, "water", 1, `{"method":{"type":"share","total":3,"by":"area"}}`)
  set_terms(
    edit society,
    "water",
    2,
    `{"method":{"type":"share","total":3,"by":"area"},"exempt_if":["let_out"]}`,
  )
  expect due(society, 1) fails Unbillable { reason: :missing_detail("A-2", "area"), .. }
  expect due(society, 2) == "water 1.00 0.00 2.00"
}

test "a flag that has no value doesn't matter to an apartment that another flag exempts" {
  var society = three_apartments()
  society.fields["is_shop"] = field.Field { kind: :flag }
  record(edit society, 0, "is_shop", 1, :flag(true))
  terms = `{"method":{"type":"rate","rate":5},"only_if":["is_shop"],"exempt_if":["let_out"]}`
  set_terms(edit society, "sign", 1, terms)
  record(edit society, 2, "is_shop", 2, :flag(false))

  expect due(society, 2) == "sign 5.00 0.00 0.00"
  expect due(society, 1) fails Unbillable { reason: :missing_detail("B-1", "is_shop"), .. }
}
