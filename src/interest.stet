// Interest on what's overdue.
import json { Json }
import time { Date, YearMonth }
import ./account { Account }
import ./bill { InterestWorking, Line }
import ./head { FourPlaces }
import ./money { Amount, Money }
import ./society { Unbillable }
import ./timeline { Timeline }

// No head can have this name, so no percentage can include interest.
pub const name = "late-interest"
pub const label = "Interest"

pub type YearlyPercent = FourPlaces where 0 <= it <= 21
pub type DueDay = Int where 1 <= it <= 28

pub data Terms { percent: YearlyPercent, due_day: DueDay, exempt_apartments: Set<Text> = Set() }
pub Terms is Json

// When a month would be due if it were issued now.
pub fn due_date(terms: Timeline<Terms>, month: YearMonth) -> Date {
  if terms.at(month) is some(it) {
    month.first_day().with_day(it.due_day)
  } else {
    month.last_day()
  }
}

fn percent_for(terms: Timeline<Terms>, id: Str, month: YearMonth) -> YearlyPercent {
  if terms.at(month) is some(it) and not it.exempt_apartments.has(id) { it.percent } else { 0 }
}

// The line of interest that an apartment should have on each month's bill, where it's above zero.
pub type Accrued = Map<YearMonth, Line>

// `months` is the issued months and then the next, and `due_dates` has the issued months' own.
pub fn accrue(
  terms: Timeline<Terms>,
  id: Str,
  account: Account,
  months: [YearMonth],
  due_dates: [Date],
) -> Accrued {
  var accrued: Accrued = Map()
  var unpaid_interest = Money(0), unpaid_charges = Money(0), counted = Money(0)
  for at, due in due_dates {
    paid = account.paid_by(due) - counted
    cleared = min(paid, unpaid_interest)
    counted += paid
    unpaid_interest -= cleared
    unpaid_charges += account.charges[at] - (paid - cleared)

    percent = percent_for(terms, id, months[at])
    working = InterestWorking { overdue: max(unpaid_charges, 0), percent, due_date: due }
    month = months[at + 1]
    amount = amount_of(working) else fail Unbillable { month, head: name, reason: :too_large }
    unpaid_interest += amount
    if amount > 0 {
      accrued[month] = Line { head: name, label, amount, working: :interest(working) }
    }
  }

  accrued
}

// A month's interest to the nearest paisa, or none if that's more than a line can be.
fn amount_of(working: InterestWorking) -> Amount? {
  paise =
    try working.overdue.units.mul_div(working.percent.units, FourPlaces(1_200).units, :half_up)
  Amount.of(Money.units(paise))
}
