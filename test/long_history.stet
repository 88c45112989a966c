// Runs the built server with more exemptions in its heads' histories than a request's usual memory
// holds. slow/ten_years_of_terms.stet issues each month too, and goes on for ten years.
import time { YearMonth }
import ./support/wings

const last = YearMonth { year: 2026, month: 10 }

fn main() {
  society = wings.set_up()
  for month in wings.second.through(last) { wings.set_terms(society, month) }
  wings.read_and_withdraw(society, last, withdrawn: YearMonth { year: 2025, month: 1 })
  society.issue("{last}")
  wings.check_total(society, last, 550_000)
  society.stop()
}
