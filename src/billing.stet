// A run: one month's bills for the whole society.
import time { YearMonth }
import ./bill { Adjustment, Bill }
import ./ledger { Difference, Ledger }
import ./sheet
import ./society { Society }

const india_offset = 330m

pub type OutOfTurn = already_issued | earlier_month_first | too_early

// Months are billed in order with no gaps, and at most a month in advance, since a mistyped month
// could never be taken back. The first run may be for any month up to then.
pub fn check_turn(last_issued: YearMonth?, month: YearMonth, now: Moment) {
  if last_issued is some(last) {
    if month <= last { fail OutOfTurn.already_issued }
    if last.months_until(month) > 1 { fail OutOfTurn.earlier_month_first }
  }

  if time.date(now + india_offset).year_month().months_until(month) > 1 { fail OutOfTurn.too_early }
}

// Returns each apartment's bill, leaving out those that have nothing on them. `issued` is the
// months that have been billed, and `charged` is what their bills came to.
pub fn draft(
  society: Society,
  month: YearMonth,
  issued: [YearMonth],
  charged: Ledger,
) -> List<(Text, Bill)> {
  due = sheet.work_out(society, month)
  var bills = List<(Text, Bill)>()
  for row, (id, _) in society.apartments {
    bills.push((id, Bill { lines: due.order.filter_map(position => due.line(position, row)) }))
  }

  for past in issued {
    for (row, adjustment) in take adjustments(society, past, charged) {
      bills[row].1.adjustments.push(adjustment)
    }
  }

  bills.retain(((_, bill)) => bill != Bill {})
  bills
}

// The adjustments that an issued month needs, each with its apartment's row.
fn adjustments(society: Society, month: YearMonth, charged: Ledger) -> List<(Int, Adjustment)> {
  due = sheet.work_out(society, month)
  var found = List<(Int, Adjustment)>()
  for position in due.order {
    (name, head) = society.heads[position]
    (before, after) = (charged.amounts(month, name), due.amounts(position))
    for Difference { row, amount } in ledger.differences(before, after) {
      line = due.line(position, row)
      found.push(
        (
          row,
          Adjustment {
            month,
            head: name,
            label: head.label,
            amount,
            charged: before[row],
            due: after[row],
            cap: line?.cap,
            working: line?.working,
          },
        )
      )
    }
  }

  found
}
