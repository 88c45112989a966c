// Runs the built server with ten years of monthly terms that each exempt 900 apartments. It takes
// minutes, so the gate leaves it out. README.md says how to run it.
import time { YearMonth }
import ../test/support/wings

const last_issued = YearMonth { year: 2026, month: 9 }
const last = YearMonth { year: 2032, month: 12 }

fn main() {
  var society = wings.set_up()
  society.issue("{wings.first}")
  for month in wings.second.through(last) {
    wings.set_terms(society, month)
    if month <= last_issued { society.issue("{month}") }
  }

  wings.check_total(society, last_issued, 540_000)
  society.kill_and_restart()
  wings.read_and_withdraw(society, last, withdrawn: YearMonth { year: 2030, month: 1 })
  society.issue("2026-10")
  wings.check_total(society, YearMonth { year: 2026, month: 10 }, 550_000)
  society.stop()
}
