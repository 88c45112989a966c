// A run: one month's bills for the whole society.
import time { YearMonth }
import ./bill { Adjustment, Bill, Working }
import ./ledger { Difference, Ledger }
import ./sheet
import ./society { Society }

const india_offset = 330m

pub type OutOfTurn = already_issued | earlier_month_first | too_early

// Months are billed in order with no gaps, and at most a month in advance, since a mistyped month
// could never be taken back. The first run may be for any month up to then.
pub fn check_turn(last_issued: YearMonth?, month: YearMonth, now: Moment) {
  if last_issued is some(last) {
    if month <= last { fail OutOfTurn.already_issued }
    if last.months_until(month) > 1 { fail OutOfTurn.earlier_month_first }
  }

  if time.date(now + india_offset).year_month().months_until(month) > 1 { fail OutOfTurn.too_early }
}

// A run is saved in one change, so it has a quota of entries.
pub const max_entries = 300_000
pub data TooManyEntries {}

// The bills so far, one for each apartment, and how many more entries they may have.
type Drafts { bills: List<(Text, Bill)>, room: Int }

fn Drafts.make_room(edit self, working: Working?) {
  @room -= bill.entry_count(working)
  if @room < 0 { fail TooManyEntries {} }
}

// Returns each apartment's bill, leaving out those that have nothing on them. `issued` is the
// months that have been billed, and `charged` is what their bills came to.
pub fn draft(
  society: Society,
  month: YearMonth,
  issued: [YearMonth],
  charged: Ledger,
  room: Int = max_entries,
) -> List<(Text, Bill)> {
  var drafts = Drafts { bills: society.apartments.map(((id, _)) => (id, Bill {})), room }
  drafts.add_lines(society, month)
  for past in issued { drafts.add_adjustments(society, past, charged) }
  drafts.bills.retain(it => it.1 != Bill {})
  drafts.bills
}

fn Drafts.add_lines(edit self, society: Society, month: YearMonth) {
  due = sheet.work_out(society, month)
  for position in due.order {
    for row in 0..society.apartments.size {
      line = due.line(position, row) else continue
      @make_room(line.working)
      @bills[row].1.lines.push(line)
    }
  }
}

fn Drafts.add_adjustments(edit self, society: Society, month: YearMonth, charged: Ledger) {
  due = sheet.work_out(society, month)
  for position in due.order {
    (name, head) = society.heads[position]
    (before, after) = (charged.amounts(month, name), due.amounts(position))
    for Difference { row, amount } in ledger.differences(before, after) {
      line = due.line(position, row)
      @make_room(line?.working)
      @bills[row].1.adjustments.push(Adjustment {
        month,
        head: name,
        label: head.label,
        amount,
        charged: before[row],
        due: after[row],
        cap: line?.cap,
        working: line?.working,
      })
    }
  }
}
