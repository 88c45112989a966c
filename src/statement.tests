import ./billing { draft_month }
import ./examples { month, set_terms, three_apartments }
import ./ledger { Ledger }

expect rupees(0.05) == "₹0.05"
expect rupees(999) == "₹999.00"
expect rupees(-1_000) == "-₹1,000.00"
expect rupees(12_34_56_789.5) == "₹12,34,56,789.50"

test "a statement explains each kind of line" {
  var society = three_apartments(), charged = Ledger(3)
  set_terms(edit society, "club", 1, `{"method":{"type":"rate","rate":200}}`)
  charged.add_bill(2, month(1), draft_month(society, 1, [], charged)[2].1)

  set_terms(edit society, "club", 1, `{"method":{"type":"stopped"}}`)
  for (name, terms) in [
    ("gst", `{"method":{"type":"percent","percent":18,"of":["upkeep","water"]}}`),
    ("letting", `{"method":{"type":"rate","rate":100},"only_if":["let_out"]}`),
    ("upkeep", `{"method":{"type":"rate","rate":2.5,"per":"area"},"cap":2000}`),
    ("water", `{"method":{"type":"share","total":1000,"by":"area"},"cap":400}`),
  ] {
    set_terms(edit society, name, 2, terms)
  }

  bills = draft_month(society, 2, [month(1)], charged)
  expect text("B-1", month(2), bills[2].1, []) == """
    Bill for B-1, 2026-02

    Charges
      UPKEEP                                                    ₹2,000.00
        ₹2.5 × 1000 area is ₹2,500.00, capped at ₹2,000.00.
      WATER                                                       ₹400.00
        ₹1,000.00 is shared by area. ₹600.00 × 1000 ÷ 1000 is over the cap of ₹400.00.
      GST                                                         ₹432.00
        18% of upkeep ₹2,000.00 + water ₹400.00 is ₹432.00.
      LETTING                                                       ₹0.00
        Exempt, since let_out is no.

    Adjustments to earlier months
      CLUB, 2026-01                                              -₹200.00
        Should have been ₹0.00, and ₹200.00 was charged.
        It didn't apply.

      Total                                                     ₹2,632.00

    """

  let_out = text("A-2", month(2), bills[1].1, [])
  expect let_out.contains("at the cap of ₹400.00 have paid, yours is ₹600.00 × 500 ÷ 1000.")
  expect let_out.contains("₹100 an apartment is ₹100.00.")
}

test "a statement says which lines are in whole rupees, and why a share still has paise" {
  var society = three_apartments()
  for (name, terms) in [
    ("upkeep", `{"method":{"type":"rate","rate":2.5005,"per":"area"},"cap":2000.50`),
    ("water", `{"method":{"type":"share","total":1000.50,"by":"area"},"cap":400`),
  ] {
    set_terms(edit society, name, 1, terms + `,"whole_rupees":true}`)
  }

  bills = draft_month(society, 1, [], Ledger(3))
  expect text("B-1", month(1), bills[2].1, []) == """
    Bill for B-1, 2026-01

    Charges
      UPKEEP                                                    ₹2,000.00
        ₹2.5005 × 1000 area is ₹2,501.00, capped at ₹2,000.50, in whole rupees.
      WATER                                                       ₹400.00
        ₹1,000.50 is shared by area, in whole rupees. ₹600.50 × 1000 ÷ 1000 is over the cap of ₹400.00.

      Total                                                     ₹2,400.00

    """

  expect bills.map(it => "{it.1.lines[1].amount}") == ["300.50", "300.00", "400.00"]
  expect text("A-1", month(1), bills[0].1, [])
    .contains("yours is ₹600.50 × 500 ÷ 1000. It has paise so that the shares add up.")
  expect not text("A-2", month(1), bills[1].1, []).contains("paise")
}
