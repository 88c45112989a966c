// A run: one month's bills for the whole society.
import time { YearMonth }
import ./bill { Adjustment, Bill, Line, Working }
import ./interest { Accrued }
import ./ledger { Cell, Difference, Ledger }
import ./money { Money }
import ./sheet { Sheet }
import ./society { Society }

// An issued month, worked out again with every correction so far. It doesn't keep the sheet, since
// a run may have thousands of such months, and few of them need adjusting.
pub data Reworked {
  month: YearMonth,
  // What each apartment's lines should have come to, by its row.
  totals: List<Money>,
  // Whether what's due for any head differs from what has been charged.
  needs_adjusting: Bool,
}

pub fn rework(society: Society, issued: [YearMonth], charged: Ledger) -> List<Reworked> {
  claim if succeeds { months_of(result) == issued and have_totals(result, society) }
  claim if succeeds {
    every it in result { it.is_marked_right(society, charged) }
  }

  issued.map(month => {
    due = sheet.work_out(society, month)
    Reworked {
      month,
      totals: due.totals(),
      needs_adjusting: not is_charged(due, society, month, charged),
    }
  })
}

fn is_charged(due: Sheet, society: Society, month: YearMonth, charged: Ledger) -> Bool {
  proved require due.is_right() and due.is_for(society, month)
  claim if result { has_charged(due, society, month, charged) }

  for position, (name, _) in society.heads {
    if not ledger.differences(charged.amounts(month, name), due.amounts(position)).is_empty() {
      return false
    }
  }

  true
}

pub spec fn months_of(issued: [Reworked]) -> [YearMonth] { issued.map(it => it.month) }

pub spec fn have_totals(issued: [Reworked], society: Society) -> Bool {
  every it in issued {
    it.totals.size == society.apartments.size
      and every row, total in it.totals { total.units == total_due(society, it.month, row) }
  }
}

// Whether the month can be worked out, and is marked unless it has been charged just what's due.
spec fn Reworked.is_marked_right(self, society: Society, charged: Ledger) -> Bool {
  sheet_for(society, @month) is some(due)
    and (@needs_adjusting or has_charged(due, society, @month, charged))
}

spec fn has_charged(due: Sheet, society: Society, month: YearMonth, charged: Ledger) -> Bool {
  every position, (head, _) in society.heads {
    every row in 0..society.apartments.size {
      charged.paise(Cell { row, month, head }) == due.due(position, row)
    }
  }
}

// How many entries a run may have, of each kind. It's limited because it's saved in one change.
pub data Quota { lines: Int, adjustments: Int }

const run_quota = Quota { lines: 300_000, adjustments: 1_000_000 }

// Which quota was passed. The month's own lines go first.
pub type TooManyEntries = lines(YearMonth) | adjustments

pub fn TooManyEntries.message(self) -> Text {
  match self {
    :lines(month) => "A run can have {run_quota.lines.with_commas()} entries, "
      + "and the lines for {month} alone are more."
    :adjustments => "A run's adjustments can have {run_quota.adjustments.with_commas()} entries. "
      + "Correct fewer months at a time."
  }
}

// The bills so far, one for each apartment, and what's left of the quota that's being used.
type Drafts { bills: List<(Text, Bill)>, room: Int }

fn Drafts.make_room(edit self, working: Working?, if_full: TooManyEntries) {
  @room -= bill.entry_count(working)
  if @room < 0 { fail if_full }
}

// Returns each apartment's bill for the month that's `due`, leaving out those that have nothing on
// them. `reworked` is the months that have been billed, and `charged` is what their bills came to.
// `accrued` has each apartment's interest, by its row.
pub fn draft(
  society: Society,
  due: Sheet,
  reworked: [Reworked],
  charged: Ledger,
  accrued: [Accrued],
  quota: Quota = run_quota,
) -> List<(Text, Bill)> {
  spec month = due.month
  spec issued = months_of(reworked)
  require accrued.size == society.apartments.size
  require society.heads.all(it => it.0 != interest.name)
  proved require society.has_no_repeats() and issued.all_distinct(it => it)
  proved require identical(sheet_for(society, month), some(due))
  proved require every it in reworked { it.is_marked_right(society, charged) }
  proved require are_interest_lines(accrued, month)
  claim if succeeds {
    every (id, bill) in result {
      any row, (owner, _) in society.apartments {
        owner == id and is_right(bill, society, month, issued, charged, accrued[row], row)
      }
    }
  }

  claim if succeeds {
    every row, (id, _) in society.apartments {
      result.any(it => it.0 == id)
        or is_right(Bill {}, society, month, issued, charged, accrued[row], row)
    }
  }

  var drafts = Drafts {
    bills: society.apartments.map(((id, _)) => (id, Bill {})),
    room: quota.lines,
  }

  drafts.add_lines(society, due)
  drafts.add_interest_lines(due.month, accrued)
  drafts.room = quota.adjustments
  for at, past in reworked {
    invariant drafts.is_for(society) and every row, (_, bill) in drafts.bills {
      is_right(bill, society, month, issued[..at], charged, accrued[row], row)
    }

    spec was = drafts.bills
    drafts.adjust_month(society, past, charged, accrued)
    prove every row, (_, bill) in drafts.bills {
      is_right(bill, society, month, issued[..at + 1], charged, accrued[row], row)
    } by {
      adjusts_one_more(was[row].1, bill, society, month, issued, at, charged, accrued[row], row)
    }
  }

  drafts.bills.retain(it => it.1 != Bill {})
  drafts.bills
}

// Whether a bill has this month's lines, an adjustment for each difference in an issued month, and
// nothing else.
pub spec fn is_right(
  bill: Bill,
  society: Society,
  month: YearMonth,
  issued: [YearMonth],
  charged: Ledger,
  accrued: Accrued,
  row: Int,
) -> Bool {
  has_lines(bill, society, month, row)
    and has_interest_line(bill, accrued.get(month))
    and (every past in issued { has_adjustments(bill, society, past, charged, row) })
    and (every past in issued { has_interest_adjustment(bill, past, charged, accrued, row) })
    and every it in bill.adjustments { issued.has(it.month) and is_known(society, it.head) }
}

proof fn adjusts_one_more(
  was: Bill,
  bill: Bill,
  society: Society,
  month: YearMonth,
  issued: [YearMonth],
  at: Int,
  charged: Ledger,
  accrued: Accrued,
  row: Int,
) {
  require 0 <= at < issued.size, issued.all_distinct(it => it)
  require is_right(was, society, month, issued[..at], charged, accrued, row)
  require adjusts_month(bill, was, society, issued[at])
  require has_adjustments(bill, society, issued[at], charged, row)
  require has_interest_adjustment(bill, issued[at], charged, accrued, row)
  claim is_right(bill, society, month, issued[..at + 1], charged, accrued, row)
}

pub proof fn ignores_carried(
  bare: Bill,
  bill: Bill,
  society: Society,
  month: YearMonth,
  issued: [YearMonth],
  charged: Ledger,
  accrued: Accrued,
  row: Int,
) {
  require identical(bill.lines, bare.lines), identical(bill.adjustments, bare.adjustments)
  require is_right(bare, society, month, issued, charged, accrued, row)
  claim is_right(bill, society, month, issued, charged, accrued, row)
}

pub spec fn is_known(society: Society, head: Str) -> Bool {
  society.has_head(head) or head == interest.name
}

// The month's sheet, if it can be worked out and keeps to the bylaws.
pub spec fn sheet_for(society: Society, month: YearMonth) -> Sheet? {
  if sheet.work_out(society, month) returns due and due.is_for(society, month) and due.is_right() {
    due
  } else {
    none
  }
}

// What an apartment's lines for a month should come to, apart from interest, in paise.
pub spec fn total_due(society: Society, month: YearMonth, row: Int) -> Int {
  sheet_for(society, month)?.total_due(row) else 0
}

pub spec fn can_work_out(society: Society, months: [YearMonth]) -> Bool {
  every month in months { sheet_for(society, month) is not none }
}

pub spec fn has_lines(bill: Bill, society: Society, month: YearMonth, row: Int) -> Bool {
  sheet_for(society, month) is some(due)
    and (every position, (name, _) in society.heads {
      due.is_shown(position, row, bill.lines_for(name))
    })
    and every line in bill.lines { is_known(society, line.head) }
}

pub spec fn has_adjustments(
  bill: Bill,
  society: Society,
  month: YearMonth,
  charged: Ledger,
  row: Int,
) -> Bool {
  sheet_for(society, month) is some(due) and every position, (head, _) in society.heads {
    due.is_corrected(
      position,
      row,
      charged.paise(Cell { row, month, head }),
      bill.adjustments_for(month, head),
    )
  }
}

// Whether the bill's only interest is `due`, if that's anything, and is its last line.
pub spec fn has_interest_line(bill: Bill, due: Line?) -> Bool {
  found = bill.lines_for(interest.name)
  line = due else return found.size == 0
  found.size == 1 and found[0] == line and bill.lines.last() == due
}

// Whether the bill has exactly one adjustment for the difference between a month's interest and
// what was charged for it, or none if there's no difference.
pub spec fn has_interest_adjustment(
  bill: Bill,
  month: YearMonth,
  charged: Ledger,
  accrued: Accrued,
  row: Int,
) -> Bool {
  line = accrued.get(month)
  due = line?.amount.units else 0
  was = charged.paise(Cell { row, month, head: interest.name })
  found = bill.adjustments_for(month, interest.name)
  if was == due { return found.size == 0 }
  [it] = found else return false
  it.charged.units == was
    and it.due.units == due
    and it.working == line?.working
    and it.whole_rupees == (line?.whole_rupees else false)
}

spec fn are_interest_lines(accrued: [Accrued], month: YearMonth) -> Bool {
  every lines in accrued {
    if lines.get(month) is some(line) { line.head == interest.name }
  }
}

spec fn Drafts.is_for(self, society: Society) -> Bool {
  @bills.size == society.apartments.size
    and every row, (id, _) in @bills { id == society.apartments[row].0 }
}

fn Drafts.add_lines(edit self, society: Society, due: Sheet) {
  spec month = due.month
  proved require identical(sheet_for(society, month), some(due))
  proved require society.has_no_repeats() and @is_for(society)
  proved require every (_, bill) in @bills { bill.lines.size == 0 and bill.adjustments.size == 0 }
  claim if succeeds {
    @is_for(society) and every row, (_, bill) in @bills {
      has_lines(bill, society, month, row)
        and bill.adjustments.size == 0
        and every line in bill.lines { society.has_head(line.head) }
    }
  }

  for at, position in due.order {
    invariant @is_for(society) and every row, (_, bill) in @bills {
      bill.adjustments.size == 0
        and (every line in bill.lines { society.has_head(line.head) })
        and every i, it in due.order {
          found = bill.lines_for(society.heads[it].0)
          if i < at { due.is_shown(it, row, found) } else { found.size == 0 }
        }
    }

    @add_head_lines(society, due.month, due, position)
  }
}

fn Drafts.add_head_lines(edit self, society: Society, month: YearMonth, due: Sheet, position: Int) {
  spec name = society.heads[position].0
  proved require due.is_right() and due.is_for(society, month)
  proved require 0 <= position < society.heads.size and @is_for(society)
  proved require every (_, bill) in @bills { bill.lines_for(name).size == 0 }
  claim if succeeds {
    @is_for(society) and every row, (_, bill) in @bills {
      due.is_shown(position, row, bill.lines_for(name))
        and adds_lines(bill, (old @bills)[row].1, name)
    }
  }

  for row in 0..society.apartments.size {
    line = due.line(position, row) else continue
    @make_room(line.working, if_full: :lines(month))
    @bills[row].1.lines.push(line)
  }
}

// A month's interest may change even if its heads don't, as when a payment is backdated.
fn Drafts.adjust_month(
  edit self,
  society: Society,
  past: Reworked,
  charged: Ledger,
  accrued: [Accrued],
) {
  spec month = past.month
  proved require past.is_marked_right(society, charged)
  proved require society.has_no_repeats() and @is_for(society)
  proved require not society.has_head(interest.name) and accrued.size == @bills.size
  proved require every (_, bill) in @bills {
    every it in bill.adjustments { it.month != month }
  }

  claim if succeeds {
    @is_for(society) and every row, (_, bill) in @bills {
      has_adjustments(bill, society, month, charged, row)
        and has_interest_adjustment(bill, month, charged, accrued[row], row)
        and adjusts_month(bill, (old @bills)[row].1, society, month)
    }
  }

  if past.needs_adjusting { @adjust_heads(society, past.month, charged) }
  @adjust_interest(past.month, charged, accrued)
}

fn Drafts.adjust_heads(edit self, society: Society, month: YearMonth, charged: Ledger) {
  proved require society.has_no_repeats() and @is_for(society)
  proved require not society.has_head(interest.name)
  proved require every (_, bill) in @bills {
    every it in bill.adjustments { it.month != month }
  }

  claim if succeeds {
    @is_for(society) and every row, (_, bill) in @bills {
      has_adjustments(bill, society, month, charged, row)
        and bill.adjustments_for(month, interest.name).size == 0
        and adjusts_month(bill, (old @bills)[row].1, society, month)
    }
  }

  due = sheet.work_out(society, month)
  for at, position in due.order {
    invariant @is_for(society) and every row, (_, bill) in @bills {
      adjusts_month(bill, (old @bills)[row].1, society, month)
        and bill.adjustments_for(month, interest.name).size == 0
        and every i, it in due.order {
          head = society.heads[it].0
          found = bill.adjustments_for(month, head)
          if i < at {
            due.is_corrected(it, row, charged.paise(Cell { row, month, head }), found)
          } else {
            found.size == 0
          }
        }
    }

    @adjust_head(society, month, due, position, charged)
  }
}

fn Drafts.adjust_head(
  edit self,
  society: Society,
  month: YearMonth,
  due: Sheet,
  position: Int,
  charged: Ledger,
) {
  spec key = society.heads[position].0
  proved require due.is_right() and due.is_for(society, month)
  proved require 0 <= position < society.heads.size and @is_for(society)
  proved require every (_, bill) in @bills { bill.adjustments_for(month, key).size == 0 }
  claim if succeeds {
    @is_for(society) and every row, (_, bill) in @bills {
      paid = charged.paise(Cell { row, month, head: key })
      due.is_corrected(position, row, paid, bill.adjustments_for(month, key))
        and adjusts_head(bill, (old @bills)[row].1, month, key)
    }
  }

  (name, head) = society.heads[position]
  (before, after) = (charged.amounts(month, name), due.amounts(position))
  found = ledger.differences(before, after)
  for at, Difference { row, amount } in found {
    invariant @is_for(society) and every i, (_, bill) in @bills {
      was = (old @bills)[i].1
      if found[..at].any(it => it.row == i) {
        due.is_corrected(position, i, before[i].units, bill.adjustments_for(month, key))
          and adjusts_head(bill, was, month, key)
      } else {
        identical(bill, was)
      }
    }

    line = due.line(position, row)
    @make_room(line?.working, if_full: :adjustments)
    @bills[row].1.adjustments.push(Adjustment {
      month,
      head: name,
      label: head.label,
      amount,
      charged: before[row],
      due: after[row],
      cap: line?.cap,
      whole_rupees: line?.whole_rupees else false,
      working: line?.working,
    })
  }
}

fn Drafts.add_interest_lines(edit self, month: YearMonth, accrued: [Accrued]) {
  proved require @bills.size == accrued.size and are_interest_lines(accrued, month)
  proved require every (_, bill) in @bills { bill.lines_for(interest.name).size == 0 }
  claim if succeeds {
    @bills.size == accrued.size and every row, (id, bill) in @bills {
      id == (old @bills)[row].0
        and has_interest_line(bill, accrued[row].get(month))
        and adds_lines(bill, (old @bills)[row].1, interest.name)
    }
  }

  for row, lines in accrued {
    line = lines.get(month) else continue
    @make_room(line.working, if_full: :lines(month))
    @bills[row].1.lines.push(line)
  }
}

fn Drafts.adjust_interest(edit self, month: YearMonth, charged: Ledger, accrued: [Accrued]) {
  proved require @bills.size == accrued.size
  proved require every (_, bill) in @bills { bill.adjustments_for(month, interest.name).size == 0 }
  claim if succeeds {
    @bills.size == accrued.size and every row, (id, bill) in @bills {
      id == (old @bills)[row].0
        and has_interest_adjustment(bill, month, charged, accrued[row], row)
        and adjusts_head(bill, (old @bills)[row].1, month, interest.name)
    }
  }

  before = charged.amounts(month, interest.name)
  for row, lines in accrued {
    line = lines.get(month)
    due = line?.amount else 0
    if due == before[row] { continue }

    @make_room(line?.working, if_full: :adjustments)
    @bills[row].1.adjustments.push(Adjustment {
      month,
      head: interest.name,
      label: interest.label,
      amount: due - before[row],
      charged: before[row],
      due,
      whole_rupees: line?.whole_rupees else false,
      working: line?.working,
    })
  }
}

// These three say that a bill is `was` with additions of just one kind.
spec fn adds_lines(bill: Bill, was: Bill, name: Str) -> Bool {
  identical(bill.adjustments, was.adjustments)
    and (every line in bill.lines { line.head == name or was.lines.has(line) })
    and every other: Text {
      other == name or identical(bill.lines_for(other), was.lines_for(other))
    }
}

spec fn adjusts_head(bill: Bill, was: Bill, month: YearMonth, name: Str) -> Bool {
  identical(bill.lines, was.lines)
    and (every it in bill.adjustments {
      (it.month == month and it.head == name) or was.adjustments.has(it)
    })
    and every past: YearMonth {
      every other: Text {
        (past == month and other == name)
          or identical(bill.adjustments_for(past, other), was.adjustments_for(past, other))
      }
    }
}

spec fn adjusts_month(bill: Bill, was: Bill, society: Society, month: YearMonth) -> Bool {
  identical(bill.lines, was.lines)
    and (every it in bill.adjustments {
      (it.month == month and is_known(society, it.head)) or was.adjustments.has(it)
    })
    and every past: YearMonth {
      every name: Text {
        past == month
          or identical(bill.adjustments_for(past, name), was.adjustments_for(past, name))
      }
    }
}
