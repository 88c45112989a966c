// Interest on what's overdue.
import json { Json }
import time { Date, YearMonth }
import ./account { Account }
import ./bill { InterestWorking, Line }
import ./bylaws { Period }
import ./head { FourPlaces }
import ./money { Amount, Money }
import ./society { Unbillable }
import ./timeline { Timeline }

// No head can have this name, so no percentage can include interest.
pub const name = "late-interest"
pub const label = "Interest"

pub type YearlyPercent = FourPlaces where 0 <= it <= 21
pub type DueDay = Int where 1 <= it <= 28

pub data Terms {
  percent: YearlyPercent,
  due_day: DueDay,
  exempt_apartments: Set<Text> = Set(),
  whole_rupees: Bool = false,
}

pub Terms is Json

// When a month would be due if it were issued now.
pub fn due_date(terms: Timeline<Terms>, month: YearMonth) -> Date {
  if terms.at(month) is some(it) {
    month.first_day().with_day(it.due_day)
  } else {
    month.last_day()
  }
}

fn percent_for(terms: Timeline<Terms>, id: Str, month: YearMonth) -> YearlyPercent {
  if terms.at(month) is some(it) and not it.exempt_apartments.has(id) { it.percent } else { 0 }
}

// The line of interest that an apartment should have on each month's bill, where it's above zero.
pub type Accrued = Map<YearMonth, Line>

// `months` is the issued months and then the next. For each issued one, `corrected` has what the
// apartment's lines should have come to, and `due_dates` has when it was due.
pub fn accrue(
  terms: Timeline<Terms>,
  id: Str,
  account: Account,
  corrected: [Money],
  months: [YearMonth],
  due_dates: [Date],
) -> Accrued {
  require months.size == due_dates.size + 1 and account.charges.size == due_dates.size
  require corrected.size == due_dates.size
  spec history = periods(terms, id, account, corrected, months, due_dates)
  proved require months.all_distinct(it => it)
  claim if succeeds { is_accrued(result, months, history) }

  var accrued: Accrued = Map()
  var as_issued = Money(0), as_corrected = Money(0)
  var unpaid_interest = Money(0), counted = Money(0), toward_charges = Money(0)
  for at, due in due_dates {
    spec so_far = bylaws.unpaid(history[..at])

    invariant as_issued.units == history[..at].sum(it => it.charges)
      and as_corrected.units == history[..at].sum(it => it.corrected)
    invariant unpaid_interest.units == so_far.interest + so_far.next_interest
      and bylaws.chargeable(history[..at]) - toward_charges.units == so_far.charges
      and counted.units == so_far.counted
    invariant every i, it in months {
      if i <= at { is_line(accrued.get(it), history[..i]) } else { accrued.get(it) is none }
    }

    paid = account.paid_by(due) - counted
    cleared = min(paid, unpaid_interest)
    counted += paid
    unpaid_interest -= cleared
    toward_charges += paid - cleared

    // An overcharge was never owed, and an undercharge is owed only once it's billed.
    as_issued += account.charges[at]
    as_corrected += corrected[at]
    unpaid_charges = min(as_issued, as_corrected) - toward_charges

    percent = percent_for(terms, id, months[at])
    whole_rupees = terms.at(months[at])?.whole_rupees else false
    working = InterestWorking { overdue: max(unpaid_charges, 0), percent, due_date: due }
    month = months[at + 1]
    amount = amount_of(working, whole_rupees)
      else fail Unbillable { month, head: name, reason: :too_large }
    unpaid_interest += amount
    if amount > 0 {
      accrued[month] = Line { head: name, label, amount, whole_rupees, working: :interest(working) }
    }
  }

  accrued
}

// A month's interest to the nearest paisa or rupee, or none if that's more than a line can be.
fn amount_of(working: InterestWorking, whole_rupees: Bool) -> Amount? {
  claim if result is some(amount) and working.overdue >= 0 {
    amount.units == bylaws.monthly(working.overdue.units, working.percent.units, whole_rupees)
  }

  scale = FourPlaces(1_200).units
  Amount.of(try money.nearest(working.overdue.units, working.percent.units, scale, whole_rupees))
}

pub spec fn periods(
  terms: Timeline<Terms>,
  id: Str,
  account: Account,
  corrected: [Money],
  months: [YearMonth],
  due_dates: [Date],
) -> [Period] {
  count = min(min(months.size, due_dates.size), min(account.charges.size, corrected.size))
  range_list(0, count).map(at => {
    (charges, due) = (account.charges[at].units, corrected[at].units)
    bylaws.period(terms, id, months[at], due_dates[at], charges, due, account.postings)
  })
}

// Whether each month has the interest that the periods before it give.
pub spec fn is_accrued(accrued: Accrued, months: [YearMonth], history: [Period]) -> Bool {
  months.size == history.size + 1
    and every at, month in months { is_line(accrued.get(month), history[..at]) }
}

pub spec fn is_line(found: Line?, history: [Period]) -> Bool {
  line = found else return bylaws.is_interest(history, 0, none, false)
  line.head == name
    and line.label == label
    and bylaws.is_interest(history, line.amount.units, line.working, line.whole_rupees)
}
