// Interest on what's overdue.
import json { Json }
import time { Date, YearMonth }
import ./bill { InterestWorking, Line }
import ./bylaws { Period }
import ./money { Amount, FourPlaces, Money }
import ./payment { Posting }
import ./society { Unbillable }
import ./timeline { Timeline }

// No head can have this name, so no percentage can include interest.
pub const name = "late-interest"
pub const label = "Interest"

pub type YearlyPercent = FourPlaces where 0 <= it <= 21
pub type DueDay = Int where 1 <= it <= 28

pub data Terms {
  percent: YearlyPercent,
  due_day: DueDay,
  exempt_apartments: Set<Text> = Set(),
  whole_rupees: Bool = false,
}

pub Terms is Json

// When a month would be due if it were issued now.
pub fn due_date(terms: Timeline<Terms>, month: YearMonth) -> Date {
  if terms.at(month) is some(it) {
    month.first_day().with_day(it.due_day)
  } else {
    month.last_day()
  }
}

fn percent_for(terms: Timeline<Terms>, id: Str, month: YearMonth) -> YearlyPercent {
  if terms.at(month) is some(it) and not it.exempt_apartments.has(id) { it.percent } else { 0 }
}

// The line of interest that an apartment should have on each month's bill, where it's above zero.
pub type Accrued = Map<YearMonth, Line>

// One of an apartment's issued months: what its bill charged, and what its lines should have come
// to with every correction so far. Neither includes interest.
pub data IssuedMonth { month: YearMonth, due_date: Date, as_issued: Money, as_corrected: Money }

// An apartment's interest for each of the issued months, and for the `next`.
pub fn accrue(
  terms: Timeline<Terms>,
  id: Str,
  postings: [Posting],
  issued: [IssuedMonth],
  next: YearMonth,
) -> Accrued {
  spec months = issued.map(it => it.month) + [next]
  spec history = periods(terms, id, postings, issued)
  proved require months.all_distinct(it => it)
  claim if succeeds { is_accrued(result, months, history) }

  var accrued: Accrued = Map()
  var as_issued = Money(0), as_corrected = Money(0)
  var unpaid_interest = Money(0), counted = Money(0), toward_charges = Money(0)
  for at, past in issued {
    spec so_far = bylaws.unpaid(history[..at])

    invariant as_issued.units == history[..at].sum(it => it.charges)
      and as_corrected.units == history[..at].sum(it => it.corrected)
    invariant unpaid_interest.units == so_far.interest + so_far.next_interest
      and bylaws.chargeable(history[..at]) - toward_charges.units == so_far.charges
      and counted.units == so_far.counted
    invariant every i, it in months {
      if i <= at { is_line(accrued.get(it), history[..i]) } else { accrued.get(it) is none }
    }

    paid = payment.paid_by(postings, past.due_date) - counted
    cleared = min(paid, unpaid_interest)
    counted += paid
    unpaid_interest -= cleared
    toward_charges += paid - cleared

    // An overcharge was never owed, and an undercharge is owed only once it's billed.
    as_issued += past.as_issued
    as_corrected += past.as_corrected
    unpaid_charges = min(as_issued, as_corrected) - toward_charges

    percent = percent_for(terms, id, past.month)
    whole_rupees = terms.at(past.month)?.whole_rupees else false
    working = InterestWorking { overdue: max(unpaid_charges, 0), percent, due_date: past.due_date }

    // What's overdue for one month bears interest on the following month's bill.
    month = issued.get(at + 1)?.month else next
    amount = amount_of(working, whole_rupees)
      else fail Unbillable { month, head: name, reason: :too_large }
    unpaid_interest += amount
    if amount > 0 {
      accrued[month] = Line { head: name, label, amount, whole_rupees, working: :interest(working) }
    }
  }

  accrued
}

// A month's interest to the nearest paisa or rupee, or none if that's more than a line can be.
fn amount_of(working: InterestWorking, whole_rupees: Bool) -> Amount? {
  claim if result is some(amount) and working.overdue >= 0 {
    amount.units == bylaws.monthly(working.overdue.units, working.percent.units, whole_rupees)
  }

  scale = FourPlaces(1_200).units
  Amount.of(try money.nearest(working.overdue.units, working.percent.units, scale, whole_rupees))
}

pub spec fn periods(
  terms: Timeline<Terms>,
  id: Str,
  postings: [Posting],
  issued: [IssuedMonth],
) -> [Period] {
  issued.map(it => {
    (charges, corrected) = (it.as_issued.units, it.as_corrected.units)
    bylaws.period(terms, id, it.month, it.due_date, charges, corrected, postings)
  })
}

// Whether each month has the interest that the periods before it give.
pub spec fn is_accrued(accrued: Accrued, months: [YearMonth], history: [Period]) -> Bool {
  months.size == history.size + 1
    and every at, month in months { is_line(accrued.get(month), history[..at]) }
}

pub spec fn is_line(found: Line?, history: [Period]) -> Bool {
  line = found else return bylaws.is_interest(history, 0, none, false)
  line.head == name
    and line.label == label
    and bylaws.is_interest(history, line.amount.units, line.working, line.whole_rupees)
}
