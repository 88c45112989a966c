// Starts the built server on files that the last release without payments wrote. In them, A-1 has
// bills of ₹1,000 for January and February 2026.
import io
import ./support/service { Service, check, send }

const old_files = embed "support/before_payments/"

// What that release answered.
const old_json = `{"apartment":"A-1","month":"MONTH","lines":[{"head":"upkeep",`
  + `"label":"The upkeep charge","amount":1000.00,"working":{"type":"rate","rate":1000.0000,`
  + `"quantity":1.00,"before_cap":1000.00}}],"adjustments":[],"total":1000.00}`

const old_text = """
  Bill for A-1, MONTH

  Charges
    The upkeep charge                                         ₹1,000.00
      ₹1000 an apartment is ₹1,000.00.

    Total                                                     ₹1,000.00

  """

fn get(society: Service, path: Url) -> Text { society.treasurer.get(path).text() }

fn check_old_bills(society: Service) {
  for month in ["2026-01", "2026-02"] {
    json = get(society, "/apartments/A-1/bills/{month}")
    check(json == old_json.replace("MONTH", month), "an old bill's JSON is as it was")
    text = get(society, "/apartments/A-1/bills/{month}/text")
    check(text == old_text.replace("MONTH", month), "an old bill's text is as it was")
  }
}

fn main() {
  io.make_folders("data")
  for (name, contents) in old_files { io.save("data/{name}", contents) }
  var society = Service.open("data")
  check_old_bills(society)
  check(
    get(society, "/apartments/A-1/account").contains(`"balance":2000.00,`),
    "old bills are owed",
  )

  send(
    society.treasurer,
    "POST",
    "/apartments/A-1/payments",
    "\{'amount':1000,'date':'2026-01-31'}",
  )
  send(society.treasurer, "PUT", "/interest/from/2026-01", "\{'percent':18,'due_day':15}")
  society.issue("2026-03")
  society.kill_and_restart()

  ending = `"amount":15.00,"working":{"type":"interest","overdue":1000.00,"percent":18.0000,`
    + `"due_date":"2026-02-28"}}],"adjustments":[],"total":1015.00,"due_date":"2026-03-15",`
    + `"previous_balance":2000.00,"payments":[{"receipt":1,"date":"2026-01-31","amount":1000.00}],`
    + `"payable":2015.00}`
  check(get(society, "/apartments/A-1/bills/2026-03").ends_with(ending), "old bills bear interest")
  check_old_bills(society)
  society.stop()
}
