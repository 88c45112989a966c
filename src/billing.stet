// A run: one month's bills for the whole society.
import time { YearMonth }
import ./bill { Bill }
import ./sheet
import ./society { Society }

const india_offset = 330m

pub type OutOfTurn = already_issued | earlier_month_first | too_early

// Months are billed in order with no gaps, and at most a month in advance, since a mistyped month
// could never be taken back. The first run may be for any month up to then.
pub fn check_turn(last_issued: YearMonth?, month: YearMonth, now: Moment) {
  if last_issued is some(last) {
    if month <= last { fail OutOfTurn.already_issued }
    if last.months_until(month) > 1 { fail OutOfTurn.earlier_month_first }
  }

  if time.date(now + india_offset).year_month().months_until(month) > 1 { fail OutOfTurn.too_early }
}

// Returns each apartment's bill, leaving out those that have nothing on them.
pub fn draft(society: Society, month: YearMonth) -> List<(Text, Bill)> {
  due = sheet.work_out(society, month)
  var bills = List<(Text, Bill)>()
  for row, (id, _) in society.apartments {
    lines = due.order.filter_map(position => due.line(position, row))
    if not lines.is_empty() { bills.push((id, Bill { lines })) }
  }

  bills
}
