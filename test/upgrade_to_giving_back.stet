// Starts the built server on files from the last release that kept interest on an overcharge. In
// them, A-1's bill for January 2026 was ₹1,00,000 in place of ₹1,000, and it paid ₹1,000 on time.
// February's corrected that, and charged ₹1,485 of interest. A-1 then paid ₹500 twice, as "Cash".
import json { Json }
import ./support/old_release
import ./support/service { Service, check, send, to_json }

const old_files = embed "support/before_giving_back/"

// What that release answered.
const old_json = `{"apartment":"A-1","month":"2026-02","lines":[{"head":"upkeep","label":"Upkeep",`
  + `"amount":1000.00,"working":{"type":"rate","rate":2.0000,"per":"area","quantity":500.00,`
  + `"before_cap":1000.00}},{"head":"late-interest","label":"Interest","amount":1485.00,`
  + `"working":{"type":"interest","overdue":99000.00,"percent":18.0000,"due_date":"2026-01-15"}}],`
  + `"adjustments":[{"month":"2026-01","head":"upkeep","label":"Upkeep","amount":-99000.00,`
  + `"charged":100000.00,"due":1000.00,"working":{"type":"rate","rate":2.0000,"per":"area",`
  + `"quantity":500.00,"before_cap":1000.00}}],"total":-96515.00,"due_date":"2026-02-15",`
  + `"previous_balance":100000.00,"payments":[{"receipt":1,"date":"2026-01-10","amount":1000.00}],`
  + `"payable":2485.00}`

const old_text = """
  Bill for A-1, 2026-02

  Charges
    Upkeep                                                    ₹1,000.00
      ₹2 × 500 area is ₹1,000.00.
    Interest                                                  ₹1,485.00
      ₹99,000.00 was overdue after 2026-01-15. This is a month's interest at 18% a year.

  Adjustments to earlier months
    Upkeep, 2026-01                                         -₹99,000.00
      Should have been ₹1,000.00, and ₹1,00,000.00 was charged.
      ₹2 × 500 area is ₹1,000.00.

    Total                                                   -₹96,515.00
    Previous balance                                       ₹1,00,000.00

  Less payments
    Receipt 1, dated 2026-01-10                               ₹1,000.00

    Payable, due 2026-02-15                                   ₹2,485.00

  """

const march = `{"apartment":"A-1","month":"2026-03","lines":[{"head":"upkeep","label":"Upkeep",`
  + `"amount":1000.00,"working":{"type":"rate","rate":2.0000,"per":"area","quantity":500.00,`
  + `"before_cap":1000.00}}],"adjustments":[{"month":"2026-02","head":"late-interest",`
  + `"label":"Interest","amount":-1485.00,"charged":1485.00,"due":0.00}],"total":-485.00,`
  + `"due_date":"2026-03-15","previous_balance":2485.00,"payments":[`
  + `{"receipt":2,"date":"2026-02-10","amount":500.00},`
  + `{"receipt":3,"date":"2026-02-10","amount":500.00}],"payable":1000.00}`

const cash = "\{'amount':500,'date':'2026-02-10','reference':'Cash'}"

fn check_cash_is_refused(society: Service, receipt: Int) {
  message = "That payment has already been recorded, as receipt {receipt}."
  society.check_conflict("POST", "/apartments/A-1/payments", cash, "already_recorded", message)
}

fn interest_is_given_back() {
  society = old_release.open(old_files, folder: "interest")
  check_cash_is_refused(society, 2)
  society.issue("2026-03")
  check(society.bill_json("A-1", "2026-03") == march, "it's given back, and both payments count")
  old_release.check_bill(society, "A-1", "2026-02", old_json, old_text)
  society.stop()
}

data Receipt is Json { receipt: Int }

fn stored_repeats_are_reversed_in_turn() {
  society = old_release.open(old_files, folder: "repeats")
  for receipt in [2, 3] {
    check_cash_is_refused(society, receipt)
    send(society.treasurer, "POST", "/payments/{receipt}/reversal", "\{'reason':'Entered twice'}")
  }

  again = society.treasurer.post_json<Receipt>("/apartments/A-1/payments", to_json(cash))
  check(again.receipt == 4, "it's recorded again once both are reversed")
  society.stop()
}

fn main() {
  interest_is_given_back()
  stored_repeats_are_reversed_in_turn()
}
