// Starts the built server on files that the last release without payments wrote. In them, A-1 has
// bills of ₹1,000 for January and February 2026.
import ./support/old_release
import ./support/service { Service, check, send }

const old_files = embed "support/before_payments/"

// What that release answered.
const old_json = `{"apartment":"A-1","month":"MONTH","lines":[{"head":"upkeep",`
  + `"label":"The upkeep charge","amount":1000.00,"working":{"type":"rate","rate":1000.0000,`
  + `"quantity":1.00,"before_cap":1000.00}}],"adjustments":[],"total":1000.00}`

const old_text = """
  Bill for A-1, MONTH

  Charges
    The upkeep charge                                         ₹1,000.00
      ₹1000 an apartment is ₹1,000.00.

    Total                                                     ₹1,000.00

  """

fn check_old_bills(society: Service) {
  for month in ["2026-01", "2026-02"] {
    (json, text) = (old_json.replace("MONTH", month), old_text.replace("MONTH", month))
    old_release.check_bill(society, "A-1", month, json, text)
  }
}

fn main() {
  var society = old_release.open(old_files)
  check_old_bills(society)
  account = society.treasurer.get("/apartments/A-1/account").text()
  check(account.contains(`"balance":2000.00,`), "old bills are owed")

  send(
    society.treasurer,
    "POST",
    "/apartments/A-1/payments",
    "\{'amount':1000,'date':'2026-01-31'}",
  )
  send(society.treasurer, "PUT", "/interest/from/2026-01", "\{'percent':18,'due_day':15}")
  society.issue("2026-03")
  society.kill_and_restart()

  ending = `"amount":15.00,"working":{"type":"interest","overdue":1000.00,"percent":18.0000,`
    + `"due_date":"2026-02-28"}}],"adjustments":[],"total":1015.00,"due_date":"2026-03-15",`
    + `"previous_balance":2000.00,"payments":[{"receipt":1,"date":"2026-01-31","amount":1000.00}],`
    + `"payable":2015.00}`
  check(society.bill_json("A-1", "2026-03").ends_with(ending), "old bills bear interest")
  check_old_bills(society)
  society.stop()
}
