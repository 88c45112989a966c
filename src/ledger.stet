// What the issued bills have charged for each month and head, adjustments included.
//
// Corrections aren't queued. Each run works out every issued month again and bills the difference
// from this ledger, which is added up afresh from the bills. So once a difference is on a bill, the
// next run finds none.
import time { YearMonth }
import ./bill { Bill }
import ./charge
import ./head { Terms }
import ./money { Amount, Money }
import ./share { Weight }

// Each list has an amount for every apartment, by its row in the Society.
pub type Ledger { rows: Size, charged: Map<(YearMonth, Text), List<Money>> = Map() }

pub fn Ledger.new(rows: Size) -> Ledger { Ledger { rows } }

// Adds the bill that an apartment was issued for `month`.
pub fn Ledger.add_bill(edit self, row: Int, month: YearMonth, bill: Bill) {
  for line in bill.lines { @add(row, month, line.head, line.amount) }
  for it in bill.adjustments { @add(row, it.month, it.head, it.amount) }
}

fn Ledger.add(edit self, row: Int, month: YearMonth, head: Str, amount: Money) {
  rows = @rows
  edit amounts = @charged.get_or_insert_by((month, head), () => List.filled(rows, Money(0)))
  amounts[row] += amount
}

pub fn Ledger.amounts(self, month: YearMonth, head: Str) -> List<Money> {
  @charged.get((month, head)) else List.filled(@rows, Money(0))
}

pub data Difference { row: Int, amount: Money }

// What has to be added to each apartment's charges to make them what's due.
pub fn differences(charged: [Money], due: [Amount]) -> List<Difference> {
  require charged.size == due.size
  claim every row in 0..due.size {
    charged[row].units + total_for(result, row) == due[row].units
  }

  claim every it in result {
    0 <= it.row < due.size
      and it.amount != 0
      and it.amount.units == due[it.row].units - charged[it.row].units
  }

  claim every i in 1..result.size { result[i - 1].row < result[i].row }
  claim result.sum(it => it.amount.units) == due.sum(it => it.units) - charged.sum(it => it.units)

  var found = List<Difference>()
  for row, amount in due {
    if amount != charged[row] {
      found.push(Difference { row, amount: amount - charged[row] })
    }
  }

  found
}

spec fn total_for(found: [Difference], row: Int) -> Int {
  found.sum(it => if it.row == row { it.amount.units } else { 0 })
}

// If a share's total is what was charged before, its adjustments add up to zero, however the
// weights, the exemptions and the cap have changed.
pub proof fn redistribution_adds_up_to_zero(charged: [Money], terms: Terms, weights: [Weight]) {
  require terms.method is :share(by) and charged.sum(it => it.units) == by.total.units
  require charged.size == weights.size
  claim if charge.charge(terms, weights) returns due {
    differences(charged, due.amounts).sum(it => it.amount.units) == 0
  }
}
