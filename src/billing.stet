// A run: one month's bills for the whole society.
import time { YearMonth }
import ./bill { Adjustment, Bill, Line, Working }
import ./interest { Accrued }
import ./ledger { Cell, Difference, Ledger }
import ./money { Money }
import ./sheet { Sheet }
import ./society { Society }

// The issued months, worked out again. `totals` has what each apartment's lines should have come
// to, by month and then by row. `settled` has the months in which no head needs an adjustment.
pub data Review { totals: List<List<Money>> = [], settled: Set<YearMonth> = Set() }

// Interest depends on every month's corrections, so they're found before any bill is drafted.
pub fn review(society: Society, month: YearMonth, issued: [YearMonth], charged: Ledger) -> Review {
  claim if succeeds { are_totals(result.totals, society, issued) }
  claim if succeeds {
    every past in result.settled { is_settled(society, past, charged) }
  }

  // If the month itself can't be worked out, that's the one to name.
  _ = sheet.work_out(society, month)

  var found = Review {}
  for past in issued {
    due = sheet.work_out(society, past)
    found.totals.push(due.totals())
    if is_charged(due, society, past, charged) { found.settled.add(past) }
  }

  found
}

fn is_charged(due: Sheet, society: Society, month: YearMonth, charged: Ledger) -> Bool {
  proved require due.is_right() and due.is_for(society, month)
  claim if result { has_charged(due, society, month, charged) }

  for position, (name, _) in society.heads {
    if not ledger.differences(charged.amounts(month, name), due.amounts(position)).is_empty() {
      return false
    }
  }

  true
}

pub spec fn are_totals(totals: [List<Money>], society: Society, months: [YearMonth]) -> Bool {
  totals.size == months.size and every at, by_row in totals {
    by_row.size == society.apartments.size
      and every row, total in by_row { total.units == total_due(society, months[at], row) }
  }
}

pub spec fn is_settled(society: Society, month: YearMonth, charged: Ledger) -> Bool {
  sheet_for(society, month) is some(due) and has_charged(due, society, month, charged)
}

spec fn has_charged(due: Sheet, society: Society, month: YearMonth, charged: Ledger) -> Bool {
  every position, (head, _) in society.heads {
    every row in 0..society.apartments.size {
      charged.paise(Cell { row, month, head }) == due.due(position, row)
    }
  }
}

// How many entries a run may have, of each kind. It's limited because it's saved in one change.
pub data Quota { lines: Int, adjustments: Int }

const run_quota = Quota { lines: 300_000, adjustments: 1_000_000 }

// Which quota was passed. The month's own lines go first.
pub type TooManyEntries = lines(YearMonth) | adjustments

pub fn TooManyEntries.message(self) -> Text {
  match self {
    :lines(month) => "A run can have {run_quota.lines.with_commas()} entries, "
      + "and the lines for {month} alone are more."
    :adjustments => "A run's adjustments can have {run_quota.adjustments.with_commas()} entries. "
      + "Correct fewer months at a time."
  }
}

// The bills so far, one for each apartment, and what's left of the quota that's being used.
type Drafts { bills: List<(Text, Bill)>, room: Int }

fn Drafts.make_room(edit self, working: Working?, if_full: TooManyEntries) {
  @room -= bill.entry_count(working)
  if @room < 0 { fail if_full }
}

// Returns each apartment's bill, leaving out those that have nothing on them. `issued` is the
// months that have been billed, and `charged` is what their bills came to. `accrued` has each
// apartment's interest, by its row. The `settled` months aren't worked out again.
pub fn draft(
  society: Society,
  month: YearMonth,
  issued: [YearMonth],
  charged: Ledger,
  accrued: [Accrued],
  quota: Quota = run_quota,
  settled: Set<YearMonth> = Set(),
) -> List<(Text, Bill)> {
  require accrued.size == society.apartments.size
  require society.heads.all(it => it.0 != interest.name)
  proved require society.has_no_repeats() and issued.all_distinct(it => it)
  proved require is_interest(accrued, month)
  proved require every past in settled { is_settled(society, past, charged) }
  claim if succeeds { can_work_out(society, issued + [month]) }
  claim if succeeds {
    every (id, bill) in result {
      any row, (owner, _) in society.apartments {
        owner == id and is_right(bill, society, month, issued, charged, accrued[row], row)
      }
    }
  }

  claim if succeeds {
    every row, (id, _) in society.apartments {
      result.any(it => it.0 == id)
        or is_right(Bill {}, society, month, issued, charged, accrued[row], row)
    }
  }

  var drafts = Drafts {
    bills: society.apartments.map(((id, _)) => (id, Bill {})),
    room: quota.lines,
  }

  drafts.add_lines(society, month)
  drafts.add_interest_lines(month, accrued)
  drafts.room = quota.adjustments
  for at, past in issued {
    invariant can_work_out(society, issued[..at])
    invariant drafts.is_for(society) and every row, (_, bill) in drafts.bills {
      is_right(bill, society, month, issued[..at], charged, accrued[row], row)
    }

    spec was = drafts.bills
    drafts.add_adjustments(society, past, charged, accrued, settled.has(past))
    prove every row, (_, bill) in drafts.bills {
      is_right(bill, society, month, issued[..at + 1], charged, accrued[row], row)
    } by {
      adjusts_one_more(was[row].1, bill, society, month, issued, at, charged, accrued[row], row)
    }
  }

  drafts.bills.retain(it => it.1 != Bill {})
  drafts.bills
}

// Whether a bill has this month's lines, an adjustment for each difference in an issued month, and
// nothing else.
pub spec fn is_right(
  bill: Bill,
  society: Society,
  month: YearMonth,
  issued: [YearMonth],
  charged: Ledger,
  accrued: Accrued,
  row: Int,
) -> Bool {
  has_lines(bill, society, month, row)
    and has_interest_line(bill, accrued.get(month))
    and (every past in issued { has_adjustments(bill, society, past, charged, row) })
    and (every past in issued { has_interest_adjustment(bill, past, charged, accrued, row) })
    and every it in bill.adjustments { issued.has(it.month) and is_known(society, it.head) }
}

proof fn adjusts_one_more(
  was: Bill,
  bill: Bill,
  society: Society,
  month: YearMonth,
  issued: [YearMonth],
  at: Int,
  charged: Ledger,
  accrued: Accrued,
  row: Int,
) {
  require 0 <= at < issued.size, issued.all_distinct(it => it)
  require is_right(was, society, month, issued[..at], charged, accrued, row)
  require adjusts_month(bill, was, society, issued[at])
  require has_adjustments(bill, society, issued[at], charged, row)
  require has_interest_adjustment(bill, issued[at], charged, accrued, row)
  claim is_right(bill, society, month, issued[..at + 1], charged, accrued, row)
}

pub proof fn ignores_carried(
  bare: Bill,
  bill: Bill,
  society: Society,
  month: YearMonth,
  issued: [YearMonth],
  charged: Ledger,
  accrued: Accrued,
  row: Int,
) {
  require identical(bill.lines, bare.lines), identical(bill.adjustments, bare.adjustments)
  require is_right(bare, society, month, issued, charged, accrued, row)
  claim is_right(bill, society, month, issued, charged, accrued, row)
}

pub spec fn is_known(society: Society, head: Str) -> Bool {
  society.has_head(head) or head == interest.name
}

// The month's sheet, if it can be worked out and keeps to the bylaws.
pub spec fn sheet_for(society: Society, month: YearMonth) -> Sheet? {
  if sheet.work_out(society, month) returns due and due.is_for(society, month) and due.is_right() {
    due
  } else {
    none
  }
}

// What an apartment's lines for a month should come to, apart from interest, in paise.
pub spec fn total_due(society: Society, month: YearMonth, row: Int) -> Int {
  sheet_for(society, month)?.total_due(row) else 0
}

pub spec fn can_work_out(society: Society, months: [YearMonth]) -> Bool {
  every month in months { sheet_for(society, month) is not none }
}

pub spec fn has_lines(bill: Bill, society: Society, month: YearMonth, row: Int) -> Bool {
  sheet_for(society, month) is some(due)
    and (every position, (name, _) in society.heads {
      due.is_shown(position, row, bill.lines_for(name))
    })
    and every line in bill.lines { is_known(society, line.head) }
}

pub spec fn has_adjustments(
  bill: Bill,
  society: Society,
  month: YearMonth,
  charged: Ledger,
  row: Int,
) -> Bool {
  sheet_for(society, month) is some(due) and every position, (head, _) in society.heads {
    due.is_corrected(
      position,
      row,
      charged.paise(Cell { row, month, head }),
      bill.adjustments_for(month, head),
    )
  }
}

// Whether the bill's only interest is `due`, if that's anything, and is its last line.
pub spec fn has_interest_line(bill: Bill, due: Line?) -> Bool {
  found = bill.lines_for(interest.name)
  line = due else return found.size == 0
  found.size == 1 and found[0] == line and bill.lines.last() == due
}

// Whether the bill has exactly one adjustment for the difference between a month's interest and
// what was charged for it, or none if there's no difference.
pub spec fn has_interest_adjustment(
  bill: Bill,
  month: YearMonth,
  charged: Ledger,
  accrued: Accrued,
  row: Int,
) -> Bool {
  line = accrued.get(month)
  due = line?.amount.units else 0
  was = charged.paise(Cell { row, month, head: interest.name })
  found = bill.adjustments_for(month, interest.name)
  if was == due { return found.size == 0 }
  [it] = found else return false
  it.charged.units == was
    and it.due.units == due
    and it.working == line?.working
    and it.whole_rupees == (line?.whole_rupees else false)
}

spec fn is_interest(accrued: [Accrued], month: YearMonth) -> Bool {
  every lines in accrued {
    if lines.get(month) is some(line) { line.head == interest.name }
  }
}

spec fn Drafts.is_for(self, society: Society) -> Bool {
  @bills.size == society.apartments.size
    and every row, (id, _) in @bills { id == society.apartments[row].0 }
}

fn Drafts.add_lines(edit self, society: Society, month: YearMonth) {
  proved require society.has_no_repeats() and @is_for(society)
  proved require every (_, bill) in @bills { bill.lines.size == 0 and bill.adjustments.size == 0 }
  claim if succeeds { sheet_for(society, month) is not none }
  claim if succeeds {
    @is_for(society) and every row, (_, bill) in @bills {
      has_lines(bill, society, month, row)
        and bill.adjustments.size == 0
        and every line in bill.lines { society.has_head(line.head) }
    }
  }

  due = sheet.work_out(society, month)
  for at, position in due.order {
    invariant @is_for(society) and every row, (_, bill) in @bills {
      bill.adjustments.size == 0
        and (every line in bill.lines { society.has_head(line.head) })
        and every i, it in due.order {
          found = bill.lines_for(society.heads[it].0)
          if i < at { due.is_shown(it, row, found) } else { found.size == 0 }
        }
    }

    @add_head_lines(society, month, due, position)
  }
}

fn Drafts.add_head_lines(edit self, society: Society, month: YearMonth, due: Sheet, position: Int) {
  spec name = society.heads[position].0
  proved require due.is_right() and due.is_for(society, month)
  proved require 0 <= position < society.heads.size and @is_for(society)
  proved require every (_, bill) in @bills { bill.lines_for(name).size == 0 }
  claim if succeeds {
    @is_for(society) and every row, (_, bill) in @bills {
      due.is_shown(position, row, bill.lines_for(name))
        and adds_lines(bill, (old @bills)[row].1, name)
    }
  }

  for row in 0..society.apartments.size {
    line = due.line(position, row) else continue
    @make_room(line.working, if_full: :lines(month))
    @bills[row].1.lines.push(line)
  }
}

fn Drafts.add_adjustments(
  edit self,
  society: Society,
  month: YearMonth,
  charged: Ledger,
  accrued: [Accrued],
  is_known_settled: Bool,
) {
  proved require if is_known_settled { is_settled(society, month, charged) }
  proved require society.has_no_repeats() and @is_for(society)
  proved require not society.has_head(interest.name) and accrued.size == @bills.size
  proved require every (_, bill) in @bills {
    every it in bill.adjustments { it.month != month }
  }

  claim if succeeds { sheet_for(society, month) is not none }
  claim if succeeds {
    @is_for(society) and every row, (_, bill) in @bills {
      has_adjustments(bill, society, month, charged, row)
        and has_interest_adjustment(bill, month, charged, accrued[row], row)
        and adjusts_month(bill, (old @bills)[row].1, society, month)
    }
  }

  if is_known_settled { return @add_interest_adjustments(month, charged, accrued) }

  due = sheet.work_out(society, month)
  for at, position in due.order {
    invariant @is_for(society) and every row, (_, bill) in @bills {
      adjusts_month(bill, (old @bills)[row].1, society, month)
        and bill.adjustments_for(month, interest.name).size == 0
        and every i, it in due.order {
          head = society.heads[it].0
          found = bill.adjustments_for(month, head)
          if i < at {
            due.is_corrected(it, row, charged.paise(Cell { row, month, head }), found)
          } else {
            found.size == 0
          }
        }
    }

    @add_head_adjustments(society, month, due, position, charged)
  }

  @add_interest_adjustments(month, charged, accrued)
}

fn Drafts.add_head_adjustments(
  edit self,
  society: Society,
  month: YearMonth,
  due: Sheet,
  position: Int,
  charged: Ledger,
) {
  spec key = society.heads[position].0
  proved require due.is_right() and due.is_for(society, month)
  proved require 0 <= position < society.heads.size and @is_for(society)
  proved require every (_, bill) in @bills { bill.adjustments_for(month, key).size == 0 }
  claim if succeeds {
    @is_for(society) and every row, (_, bill) in @bills {
      paid = charged.paise(Cell { row, month, head: key })
      due.is_corrected(position, row, paid, bill.adjustments_for(month, key))
        and adjusts_head(bill, (old @bills)[row].1, month, key)
    }
  }

  (name, head) = society.heads[position]
  (before, after) = (charged.amounts(month, name), due.amounts(position))
  found = ledger.differences(before, after)
  for at, Difference { row, amount } in found {
    invariant @is_for(society) and every i, (_, bill) in @bills {
      was = (old @bills)[i].1
      if found[..at].any(it => it.row == i) {
        due.is_corrected(position, i, before[i].units, bill.adjustments_for(month, key))
          and adjusts_head(bill, was, month, key)
      } else {
        identical(bill, was)
      }
    }

    line = due.line(position, row)
    @make_room(line?.working, if_full: :adjustments)
    @bills[row].1.adjustments.push(Adjustment {
      month,
      head: name,
      label: head.label,
      amount,
      charged: before[row],
      due: after[row],
      cap: line?.cap,
      whole_rupees: line?.whole_rupees else false,
      working: line?.working,
    })
  }
}

fn Drafts.add_interest_lines(edit self, month: YearMonth, accrued: [Accrued]) {
  proved require @bills.size == accrued.size and is_interest(accrued, month)
  proved require every (_, bill) in @bills { bill.lines_for(interest.name).size == 0 }
  claim if succeeds {
    @bills.size == accrued.size and every row, (id, bill) in @bills {
      id == (old @bills)[row].0
        and has_interest_line(bill, accrued[row].get(month))
        and adds_lines(bill, (old @bills)[row].1, interest.name)
    }
  }

  for row, lines in accrued {
    line = lines.get(month) else continue
    @make_room(line.working, if_full: :lines(month))
    @bills[row].1.lines.push(line)
  }
}

fn Drafts.add_interest_adjustments(
  edit self,
  month: YearMonth,
  charged: Ledger,
  accrued: [Accrued],
) {
  proved require @bills.size == accrued.size
  proved require every (_, bill) in @bills { bill.adjustments_for(month, interest.name).size == 0 }
  claim if succeeds {
    @bills.size == accrued.size and every row, (id, bill) in @bills {
      id == (old @bills)[row].0
        and has_interest_adjustment(bill, month, charged, accrued[row], row)
        and adjusts_head(bill, (old @bills)[row].1, month, interest.name)
    }
  }

  before = charged.amounts(month, interest.name)
  for row, lines in accrued {
    line = lines.get(month)
    due = line?.amount else 0
    if due == before[row] { continue }

    @make_room(line?.working, if_full: :adjustments)
    @bills[row].1.adjustments.push(Adjustment {
      month,
      head: interest.name,
      label: interest.label,
      amount: due - before[row],
      charged: before[row],
      due,
      whole_rupees: line?.whole_rupees else false,
      working: line?.working,
    })
  }
}

// These three say that a bill is `was` with additions of just one kind.
spec fn adds_lines(bill: Bill, was: Bill, name: Str) -> Bool {
  identical(bill.adjustments, was.adjustments)
    and (every line in bill.lines { line.head == name or was.lines.has(line) })
    and every other: Text {
      other == name or identical(bill.lines_for(other), was.lines_for(other))
    }
}

spec fn adjusts_head(bill: Bill, was: Bill, month: YearMonth, name: Str) -> Bool {
  identical(bill.lines, was.lines)
    and (every it in bill.adjustments {
      (it.month == month and it.head == name) or was.adjustments.has(it)
    })
    and every past: YearMonth {
      every other: Text {
        (past == month and other == name)
          or identical(bill.adjustments_for(past, other), was.adjustments_for(past, other))
      }
    }
}

spec fn adjusts_month(bill: Bill, was: Bill, society: Society, month: YearMonth) -> Bool {
  identical(bill.lines, was.lines)
    and (every it in bill.adjustments {
      (it.month == month and is_known(society, it.head)) or was.adjustments.has(it)
    })
    and every past: YearMonth {
      every name: Text {
        past == month
          or identical(bill.adjustments_for(past, name), was.adjustments_for(past, name))
      }
    }
}
