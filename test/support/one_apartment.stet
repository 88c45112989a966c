// A run whose adjustments all go on one apartment's bill, with the longest names and labels.
import json { Json }
import system
import time { YearMonth }
import web
import ./service { Money, Service, Totals, check, send, to_json }

const area = "floor_area_with_the_longest_name"
const cost = 999_999_937
const corrected = YearMonth { year: 2026, month: 11 }

data BillTotal { total: Money }
data Bills is Json { bills: List<BillTotal> }

fn name(number: Int) -> Text { number.zero_pad(32) }

// A reply may take 650 MB, so this keeps just how often `word` is in it, and how it ends.
fn skim(society: Service, path: Url, word: Str) -> (Int, Text) {
  reply = society.treasurer.request(path, web.Request { max_body: system.no_limit })
  text = reply.text()
  (text.count(word), Text(text.last_bytes(200)))
}

fn check_json(society: Service, path: Url, adjustments: Int, ending: Str) {
  (count, end) = skim(society, path, `"charged":`)
  check(count == adjustments and end.ends_with(ending), "the bill is whole")
}

// Bills ₹1 for each of these months, and then corrects them all to have 100 shared costs.
pub fn check_correction(months: Int) {
  first = corrected.plus_months(-months) else panic("that's too far back")
  var society = Service("data")
  send(society.treasurer, "POST", "/fields", "\{'name':'{area}','kind':'number','default':1000000}")
  society.add_apartment("A", "{first}")
  label = "🏠".repeat(80)
  society.add_head(name(0), "{first}", "\{'method':\{'type':'rate','rate':1}}", label)
  for month in first.through(corrected)[..months] { society.issue("{month}") }

  terms = "\{'method':\{'type':'share','total':{cost},'by':'{area}'},'cap':1000000000}"
  society.set_terms(name(0), "{first}", terms)
  for number in 1..100 { society.add_head(name(number), "{first}", terms, label) }
  (adjustments, owed) = (100 * months, Money(100 * cost * (months + 1) - months))
  dues = "'previous_balance':{Money(months)},'payments':[],'payable':{owed + Money(months)}"
  ending = to_json("'total':{owed},'due_date':'2026-11-30',{dues}}")
  check(skim(society, "/previews/2026-11", `"net":`).0 == adjustments, "it can be previewed")
  check_json(society, "/previews/2026-11/bills/A", adjustments, ending)
  society.issue("2026-11")

  society.kill_and_restart()
  check(skim(society, "/runs/2026-11", `"net":`).0 == adjustments, "the run's totals are whole")
  check_json(society, "/apartments/A/bills/2026-11", adjustments, ending)
  text = skim(society, "/apartments/A/bills/2026-11/text", "Should have been")
  check(text.0 == adjustments, "the bill's text is whole")
  listed = society.treasurer.get_json<Bills>("/apartments/A/bills").bills
  check(listed.last()?.total == some(owed), "the bill is listed")
  balance = "\"balance\":{owed + Money(months)},"
  check(skim(society, "/apartments/A/account", balance).0 == 1, "the account counts it")
  next = society.treasurer.get_json<Totals>("/previews/2026-12")
  check(next.corrections == [], "it's adjusted once")
  society.stop()
}
