// What the issued bills have charged for each month and head, adjustments included.
//
// Corrections aren't queued. Each run works out every issued month again and bills the difference
// from this ledger, which is added up afresh from the bills. So once a difference is on a bill, the
// next run finds none.
import time { YearMonth }
import ./bill { Bill }
import ./money { Amount, Money }

// Each list has an amount for every apartment, by its row in the Society.
pub type Ledger { pub readonly rows: Size, charged: Map<(YearMonth, Text), List<Money>> = Map() }
  claim every _, amounts in @charged { amounts.size == @rows }

// One head of one month, for one apartment.
pub spec data Cell { row: Int, month: YearMonth, head: Text }

pub spec fn Ledger.paise(self, cell: Cell) -> Int {
  amounts = @charged.get((cell.month, cell.head)) else return 0
  if amounts.get(cell.row) is some(amount) { amount.units } else { 0 }
}

pub fn Ledger.new(rows: Size) -> Ledger {
  claim result.rows == rows and every cell: Cell { result.paise(cell) == 0 }

  Ledger { rows }
}

// Adds the bill that an apartment was issued for `month`.
pub fn Ledger.add_bill(edit self, row: Int, month: YearMonth, bill: Bill) {
  claim @rows == old @rows
  claim every cell: Cell {
    @paise(cell) - (old self).paise(cell)
      == if cell.row == row { bill.charges(month, cell.month, cell.head) } else { 0 }
  }

  for at, line in bill.lines {
    invariant @rows == old @rows and every cell: Cell {
      @paise(cell) - (old self).paise(cell)
        == if cell.row == row and cell.month == month {
          bill.lines[..at].filter(it => it.head == cell.head).sum(it => it.amount.units)
        } else {
          0
        }
    }

    @add(row, month, line.head, line.amount)
  }

  spec with_lines = self
  for at, adjustment in bill.adjustments {
    invariant @rows == old @rows and every cell: Cell {
      @paise(cell) - with_lines.paise(cell)
        == if cell.row == row {
          bill.adjustments[..at]
            .filter(it => it.month == cell.month and it.head == cell.head)
            .sum(it => it.amount.units)
        } else {
          0
        }
    }

    @add(row, adjustment.month, adjustment.head, adjustment.amount)
  }
}

fn Ledger.add(edit self, row: Int, month: YearMonth, head: Str, amount: Money) {
  claim @rows == old @rows
  claim every cell: Cell {
    @paise(cell) - (old self).paise(cell)
      == if cell.row == row and cell.month == month and cell.head == head {
        amount.units
      } else {
        0
      }
  }

  rows = @rows
  edit amounts = @charged.get_or_insert_by((month, head), () => List.filled(rows, Money(0)))
  amounts[row] += amount
}

pub fn Ledger.amounts(self, month: YearMonth, head: Str) -> List<Money> {
  claim result.size == @rows
  claim every row, amount in result { amount.units == @paise(Cell { row, month, head }) }

  @charged.get((month, head)) else List.filled(@rows, Money(0))
}

pub data Difference { row: Int, amount: Money }

// What has to be added to each apartment's charges to make them what's due.
pub fn differences(charged: [Money], due: [Amount]) -> List<Difference> {
  require charged.size == due.size
  claim every row in 0..due.size {
    charged[row].units + total_for(result, row) == due[row].units
  }

  claim every it in result {
    0 <= it.row < due.size
      and it.amount != 0
      and it.amount.units == due[it.row].units - charged[it.row].units
  }

  claim every row in 0..due.size { charged[row] == due[row] or result.any(it => it.row == row) }
  claim every j in 0..result.size {
    every i in 0..j { result[i].row < result[j].row }
  }

  claim result.sum(it => it.amount.units) == due.sum(it => it.units) - charged.sum(it => it.units)

  var found = List<Difference>()
  for row, amount in due {
    if amount != charged[row] {
      found.push(Difference { row, amount: amount - charged[row] })
    }
  }

  found
}

spec fn total_for(found: [Difference], row: Int) -> Int {
  found.sum(it => if it.row == row { it.amount.units } else { 0 })
}
