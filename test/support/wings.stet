// A society of 1,000 apartments in ten wings. Each wing has ten heads, which exempt the other wings
// by id, and every head's total is set each month.
import json { Json }
import time { YearMonth }
import ./service { Money, Service, Totals, check, send }

pub const first = YearMonth { year: 2023, month: 1 }
pub const second = YearMonth { year: 2023, month: 2 }

const wings: List<Text> = ["A", "B", "C", "D", "E", "F", "G", "H", "I", "J"]

fn ids(wing: Str) -> List<Text> { List.filled_by(100, i => "{wing}-{101 + i}") }

// Visits each head's name and its terms for a month. The totals go up by ₹100 a month.
fn each_head<E>(month: YearMonth, visit: fn(Str, Str) fails E) {
  method = "\{'type':'share','total':{1_000 + 100 * first.months_until(month)}}"
  for wing in wings {
    others = wings.filter(it => it != wing).flat_map(it => ids(it)).join("','")
    terms = "\{'method':{method},'exempt_apartments':['{others}']}"
    for i in 0..10 { visit("{wing.lower_ascii()}{i}", terms) }
  }
}

pub fn set_up() -> Service {
  society = Service("data")
  for id in wings.flat_map(it => ids(it)) { society.add_apartment(id, "{first}") }
  each_head(first, (name, terms) => society.add_head(name, "{first}", terms))
  society
}

pub fn set_terms(society: Service, month: YearMonth) {
  each_head(month, (name, terms) => society.set_terms(name, "{month}", terms))
}

pub fn check_total(society: Service, month: YearMonth, total: Money) {
  run = society.treasurer.get_json<Totals>("/runs/{month}")
  check(run.total == total and run.corrections == [], "{month} comes to {total}")
}

data Name { name: Text }
data Heads is Json { heads: List<Name> }
data Entry { from: YearMonth }
data History is Json { terms: List<Entry> }

// Lists and reads the heads, whose terms are set up to `last`, and withdraws one month's.
pub fn read_and_withdraw(society: Service, last: YearMonth, withdrawn: YearMonth) {
  heads = society.treasurer.get_json<Heads>("/heads").heads
  check(heads.size == 100, "every head is listed")
  count = first.months_until(last) + 1
  for Name { name } in heads {
    check(society.treasurer.get_json<History>("/heads/{name}").terms.size == count, "it's whole")
  }

  send(society.treasurer, "DELETE", "/heads/a0/from/{withdrawn}", "")
  left = society.treasurer.get_json<History>("/heads/a0").terms
  check(left.size == count - 1 and left.all(it => it.from != withdrawn), "the entry is withdrawn")
}
