// Long and wide corrections at their real size, on the built server.
import json { Json }
import time { YearMonth }
import ./support/service { Money, Service, Totals, check, send }

data Line { amount: Money }
data Adjustment { month: Text, amount: Money }
data Bill is Json { lines: List<Line>, adjustments: List<Adjustment>, total: Money }

fn Bill.charges(self) -> Money { @lines.sum(it => it.amount) }
fn Bill.adjusted(self) -> Money { @adjustments.sum(it => it.amount) }

fn id(number: Int) -> Text { "A-{number.zero_pad(3)}" }

fn bill(society: Service, number: Int, month: Str) -> Bill {
  society.treasurer.get_json<Bill>("/apartments/{id(number)}/bills/{month}")
}

fn bills(society: Service, count: Int, month: Str) -> List<Bill> {
  List.filled_by(count, i => bill(society, i + 1, month))
}

fn add_apartments(society: Service, count: Int, from: Str, details: Str = "") {
  for number in 1..=count { society.add_apartment(id(number), from, details) }
}

fn rate(rupees: Int) -> Text { "\{'method':\{'type':'rate','rate':{rupees}}}" }

fn percentage(percent: Int, of: [Text]) -> Text {
  "\{'method':\{'type':'percent','percent':{percent},'of':['{of.join("','")}']}}"
}

fn set_rates(society: Service, names: [Text], from: Str, rupees: Int) {
  for name in names { society.set_terms(name, from, rate(rupees)) }
}

// Issues a month in which each of the `count` apartments owes `total`.
fn issue_at(society: Service, month: Str, count: Int, total: Money) {
  society.issue(month)
  totals = society.treasurer.get_json<Totals>("/runs/{month}").bills
  check(totals.size == count and totals.all((_, it) => it == total), "every total is {total}")
}

fn ten_years_of_one_area() {
  var society = Service("ten-years")
  send(society.treasurer, "POST", "/fields", "\{'name':'area','kind':'number'}")
  add_apartments(society, 300, "2017-01", "'area':500")
  costs = List.filled_by(9, i => "cost_{i}")
  for name in costs {
    society.add_head(name, "2017-01", "\{'method':\{'type':'share','total':90300,'by':'area'}}")
  }

  society.add_head("gst", "2017-01", percentage(18, costs))
  for month in YearMonth { year: 2017, month: 1 }.through(YearMonth { year: 2026, month: 12 }) {
    issue_at(society, "{month}", 300, 3_196.62)
  }

  send(society.secretary, "PATCH", "/apartments/A-001/from/2017-01", "\{'details':\{'area':1000}}")
  preview = society.treasurer.get_json<Totals>("/previews/2027-01")
  society.issue("2027-01")
  check(society.treasurer.get_json<Totals>("/runs/2027-01") == preview, "the preview is issued")
  shares = preview.corrections.filter(it => it.head != "gst")
  check(shares.size == 9 * 120 and shares.all(it => it.net == 0), "each share adds up to zero")

  january = bills(society, 300, "2027-01")
  check(january.all(it => it.adjustments.size == 1_200), "every bill has 1,200 adjustments")
  sums = january.map(it => (it.charges(), it.adjusted(), it.total))
  check(sums[0] == (6_372.00, 381_045.60, 387_417.60), "A-001 pays for its larger area")
  check(sums[1] == (3_186.00, -1_274.40, 1_911.60), "A-002 gets its refund")

  society.kill_and_restart()
  check(bills(society, 300, "2027-01") == january, "the bills outlast a kill")
  society.issue("2027-02")
  check(society.treasurer.get_json<Totals>("/runs/2027-02").corrections == [], "it's adjusted once")
  check(bill(society, 2, "2027-02").total == 3_186.00, "A-002 then pays just its lines")
  society.stop()
}

// The month's own lines take 278,000 entries.
fn one_month_of_a_large_society() {
  society = Service("large-society")
  add_apartments(society, 1_000, "2026-01")
  rates = List.filled_by(30, i => "rate_{i}")
  for name in rates { society.add_head(name, "2026-01", rate(10)) }
  for i in 0..8 { society.add_head("tax_{i}", "2026-01", percentage(1, rates)) }

  issue_at(society, "2026-01", 1_000, 324)

  set_rates(society, rates[..1], "2026-01", 110)
  issue_at(society, "2026-02", 1_000, 540)
  for it in bills(society, 1_000, "2026-02") {
    amounts = it.adjustments.map(adjustment => adjustment.amount)
    check(it.charges() == 432 and amounts == [100, 1, 1, 1, 1, 1, 1, 1, 1], "nine are adjusted")
  }

  society.stop()
}

data Run { month: Text }
data Runs is Json { runs: List<Run> }

fn over_the_quota_and_then_at_it() {
  society = Service("at-the-quota")
  add_apartments(society, 1_000, "2026-01")
  rates = List.filled_by(100, i => "rate_{i}")
  for name in rates { society.add_head(name, "2026-01", rate(10)) }
  for month in 1..=11 { society.issue("2026-{month.zero_pad(2)}") }

  set_rates(society, rates, "2026-01", 11)
  message = "A run's adjustments can have 1,000,000 entries. Correct fewer months at a time."
  society.check_conflict("GET", "/previews/2026-12", "", "too_many", message)
  society.check_conflict("POST", "/runs", "\{'month':'2026-12'}", "too_many", message)
  check(society.treasurer.get_json<Runs>("/runs").runs.size == 11, "nothing is issued")

  set_rates(society, rates, "2026-01", 10)
  set_rates(society, rates, "2026-02", 11)
  issue_at(society, "2026-12", 1_000, 2_100)

  set_rates(society, rates, "2026-01", 11)
  issue_at(society, "2027-01", 1_000, 1_200)
  for it in bills(society, 1_000, "2027-01") {
    months = it.adjustments.map(adjustment => adjustment.month)
    check(months == List.filled(100, "2026-01"), "just the month that was held back is adjusted")
  }

  society.stop()
}

fn main() {
  ten_years_of_one_area()
  one_month_of_a_large_society()
  over_the_quota_and_then_at_it()
}
