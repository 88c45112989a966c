// The society's date, and which month it may bill next.
import time { Date, YearMonth }

const india_offset = 330m

// The date in Mumbai.
pub fn today(now: Moment) -> Date { time.date(now + india_offset) }

pub type OutOfTurn = already_issued | earlier_month_first | too_early

// Months are billed in order with no gaps, and at most a month in advance, since a mistyped month
// could never be taken back. The first run may be for any month up to then.
pub fn check_turn(last_issued: YearMonth?, month: YearMonth, now: Moment) {
  if last_issued is some(last) {
    if month <= last { fail OutOfTurn.already_issued }
    if last.months_until(month) > 1 { fail OutOfTurn.earlier_month_first }
  }

  if today(now).year_month().months_until(month) > 1 { fail OutOfTurn.too_early }
}
