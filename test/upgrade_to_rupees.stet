// Starts the built server on files that the last release without whole rupees wrote. In them, A-1
// to A-4 have been billed for January 2026 at ₹0.5208 per area, and interest is 0 percent.
import json { Json }
import ./support/old_release
import ./support/service { Money, Service, Totals, check }

const old_files = embed "support/before_whole_rupees/"

// What that release answered.
const old_json = `{"apartment":"ID","month":"2026-01","lines":[{"head":"sinking",`
  + `"label":"Sinking fund","amount":AMOUNT,"working":{"type":"rate","rate":0.5208,"per":"area",`
  + `"quantity":AREA.00,"before_cap":AMOUNT}}],"adjustments":[],"total":AMOUNT,`
  + `"due_date":"2026-01-15","previous_balance":0.00,"payments":[],"payable":AMOUNT}`

const old_text = """
  Bill for ID, 2026-01

  Charges
    Sinking fund                                                ₹AMOUNT
      ₹0.5208 × AREA area is ₹AMOUNT.

    Total                                                       ₹AMOUNT
    Previous balance                                              ₹0.00

    Payable, due 2026-01-15                                     ₹AMOUNT

  """

data Apartment { id: Text, area: Int, january: Text, february: Text, adjustment: Text }

const apartments: List<Apartment> = [
  Apartment { id: "A-1", area: 450, january: "234.36", february: "234.00", adjustment: "-0.36" },
  Apartment { id: "A-2", area: 650, january: "338.52", february: "339.00", adjustment: "0.48" },
  Apartment { id: "A-3", area: 625, january: "325.50", february: "326.00", adjustment: "0.50" },
  Apartment { id: "A-4", area: 673, january: "350.50", february: "350.00", adjustment: "-0.50" },
]

fn Apartment.fill(self, form: Str) -> Text {
  form.replace("ID", @id).replace("AREA", "{@area}").replace("AMOUNT", @january)
}

fn check_old_bills(society: Service) {
  for it in apartments {
    old_release.check_bill(society, it.id, "2026-01", it.fill(old_json), it.fill(old_text))
  }
}

data Entry { amount: Money, whole_rupees: Bool }
data Bill is Json { lines: List<Entry>, adjustments: List<Entry> }

fn is_just(entries: [Entry], amount: Str) -> Bool {
  entries is [it] and it.amount.text() == amount and it.whole_rupees
}

fn main() {
  var society = old_release.open(old_files)
  check_old_bills(society)
  unchanged = society.treasurer.get_json<Totals>("/previews/2026-02")
  check(unchanged.total == 1_248.88 and unchanged.corrections == [], "old terms bill in paise")

  terms = "\{'method':\{'type':'rate','rate':0.5208,'per':'area'},'whole_rupees':true}"
  society.set_terms("sinking", "2026-01", terms)
  society.issue("2026-02")
  society.kill_and_restart()

  for it in apartments {
    bill = society.treasurer.get_json<Bill>("/apartments/{it.id}/bills/2026-02")
    check(is_just(bill.lines, it.february), "the new line is in whole rupees")
    check(is_just(bill.adjustments, it.adjustment), "the old line is adjusted to whole rupees")
  }

  check_old_bills(society)
  next = society.treasurer.get_json<Totals>("/previews/2026-03")
  check(next.corrections == [], "it's adjusted once")
  society.stop()
}
